# Reviews

## 2027-01-07, at 3af4545

One small bug was found. There was no panic, no WAV of the wrong length and nothing slow.

### What was tried
- **`--length`.** 200 random tunes, tempos, seeds and knits, of which 15 were too short. The other
  185 had just the right samples and note counts, ended in silence and could be typed back. Each was
  sung as often as the typed-out tune fits, and each note was the strongest head's pitch at its
  time. Also 20 edge or malformed lengths, and `360:00` in rib, which was exact and took 2 min 19 s.
- **ABC.** About 130 hand-written cases of keys, clefs, meters, tempos, ties, chords and endings,
  with odd line ends, byte order marks, text that looks like music and the same book twice. Also
  20,000 jumbles, lines of up to 1 MB, and the last tune of an 84 MB book, which was found in 0.2 s.
- **Files.** A link, a folder, a full disk, named pipes, a reader or a writer that stalls for 75 s,
  two runs saving one file, the WAV piped back in as ABC, Ctrl-C and `nohup`.
- **Sound,** by measuring and not by ear. Notes against a head a semitone, an octave or a twelfth
  above, and the peaks of 88 heads and of the lowest 12.

### Bug
1. **A refusal can advise a length that's refused too.** This is minor, since it takes a tune within
   about 15 s of six hours.
   - Input: `tmp/main C:21590 --tempo 60 --length 360:00`.
   - Right answer: a refusal that says no `--length` can hold this tune. NOTES.md says that "the
     message gives a length that would do", and here none would.
   - What it did: it said `--length is too short: it takes 360:05 to wake, sing this tune once and
     fall asleep`. Then `--length 360:05` was refused for being over `360:00`.

### For the owner to decide
None of these breaks a written rule, but each could hurt or surprise a user. The ABC examples follow
`X:1`, `L:1/4` and `K:C`.

1. **The WAV can replace its own book.** `--abc book.abc -o book.abc` exits with 0, and every tune
   in the book is gone. README.md does say that `-o` replaces what's there. Should this be refused?
2. **Stray marks can lose notes without warning.** `AB!cd!ef` sings A B e f, since two `!` are only
   refused with a space or a `|` between them. Two chord names that lack their closing quotes hide
   what's between them, even a bar line: `C "Am D | E "G F|` sings C G F.
3. **An ending that starts in mid-bar loses the bar's accidentals on the second pass.**
   `|: ^F [1 F :| [2 F |]` sings F# F# F# F. A player could well hold the sharp to the end.
4. **Short clips are refused,** which is NOTES.md's open question. `--seed 6 --length 0:30` needs
   0:32, so it misses a 30-second video unless the tempo is raised.
5. **A long WAV can have just one sleeve visit.** `C E G --length 20:00` leaves no head idle for
   long enough, so the only visit follows the last note. SPEC.md says "now and then".
6. **A head a twelfth above a note can be stronger than the note.** NOTES.md only allows that for
   the octave. During the F#3 of `F#3 C#5:2 --seed 7`, the left ear has C#5 36% stronger than F#3.
   That happened in one ear or both for 9 of 828 pairs of pitch and seed, and 36% was the most.
7. **Joining books can hide a tune.** A byte order mark is only passed over at the file's start.
   After `cat a.abc b.abc`, where b.abc begins with one and then `X:2`, `--number 2` is refused.
