# Reviews

Nothing below is still open. Both bugs are fixed, and the owner has settled every question.
README.md and NOTES.md say what holds today.

## 2027-01-07, at 3af4545

One small bug was found. There was no panic, no WAV of the wrong length and nothing slow.

### What was tried
- **`--length`.** 200 random tunes, tempos, seeds and knits, of which 15 were too short. The other
  185 had just the right samples and note counts, ended in silence and could be typed back. Each was
  sung as often as the typed-out tune fits, and each note was the strongest head's pitch at its
  time. Also 20 edge or malformed lengths, and `360:00` in rib, which was exact and took 2 min 19 s.
- **ABC.** About 130 hand-written cases of keys, clefs, meters, tempos, ties, chords and endings,
  with odd line ends, byte order marks, text that looks like music and the same book twice. Also
  20,000 jumbles, lines of up to 1 MB, and the last tune of an 84 MB book, which was found in 0.2 s.
- **Files.** A link, a folder, a full disk, named pipes, a reader or a writer that stalls for 75 s,
  two runs saving one file, the WAV piped back in as ABC, Ctrl-C and `nohup`.
- **Sound,** by measuring and not by ear. Notes against a head a semitone, an octave or a twelfth
  above, and the peaks of 88 heads and of the lowest 12.

### Bug
1. **A refusal can advise a length that's refused too.** This is minor, since it takes a tune within
   about 15 s of six hours.
   - Input: `tmp/main C:21590 --tempo 60 --length 360:00`.
   - Right answer: a refusal that says no `--length` can hold this tune. NOTES.md says that "the
     message gives a length that would do", and here none would.
   - What it did: it said `--length is too short: it takes 360:05 to wake, sing this tune once and
     fall asleep`. Then `--length 360:05` was refused for being over `360:00`.

### For the owner to decide
None of these breaks a written rule, but each could hurt or surprise a user. The ABC examples follow
`X:1`, `L:1/4` and `K:C`.

1. **The WAV can replace its own book.** `--abc book.abc -o book.abc` exits with 0, and every tune
   in the book is gone. README.md does say that `-o` replaces what's there. Should this be refused?
2. **Stray marks can lose notes without warning.** `AB!cd!ef` sings A B e f, since two `!` are only
   refused with a space or a `|` between them. Two chord names that lack their closing quotes hide
   what's between them, even a bar line: `C "Am D | E "G F|` sings C G F.
3. **An ending that starts in mid-bar loses the bar's accidentals on the second pass.**
   `|: ^F [1 F :| [2 F |]` sings F# F# F# F. A player could well hold the sharp to the end.
4. **Short clips are refused,** which is NOTES.md's open question. `--seed 6 --length 0:30` needs
   0:32, so it misses a 30-second video unless the tempo is raised.
5. **A long WAV can have just one sleeve visit.** `C E G --length 20:00` leaves no head idle for
   long enough, so the only visit follows the last note. SPEC.md says "now and then".
6. **A head a twelfth above a note can be stronger than the note.** NOTES.md only allows that for
   the octave. During the F#3 of `F#3 C#5:2 --seed 7`, the left ear has C#5 36% stronger than F#3.
   That happened in one ear or both for 9 of 828 pairs of pitch and seed, and 36% was the most.
7. **Joining books can hide a tune.** A byte order mark is only passed over at the file's start.
   After `cat a.abc b.abc`, where b.abc begins with one and then `X:2`, `--number 2` is refused.

## 2027-01-07, a second review, at 380a2b4

One more small bug was found. The code hasn't changed since the review above, and its bug is still
open. There was no panic, no lost file and nothing slow.

### What was tried
- **ABC's rules where they meet.** 1,500 random tunes that mix repeats, endings, ties, chords,
  tuplets, broken rhythms, changes of key and unit, marks and line breaks. Every pitch and length
  matched a separate model. Also about 70 odd cases by hand.
- **Sounding as before** (NOTES.md's rules 8 and 10), against builds of d1bf9df and 3e82404, from
  before ABC and before `--length`. 300 of those tunes, each also typed back, and 50 seeds gave the
  very same bytes. A tune of 32,000 notes could be typed back too, but only without quotes around
  it, since it's more than Linux allows in one argument.
- **Typed tunes and options.** About 60 odd notes, lengths, seeds and tempos, such as `C:5e-324`,
  `C:nan`, `B#0`, the extreme seeds and an option given twice.
- **Saving.** Closed standard streams, a full standard error, a limit on file size, a 255-byte name,
  a name that isn't UTF-8, a private file, a pause and resume, and signals while it plans or reads.
  SIGQUIT and SIGKILL keep the old WAV, and leave a hidden part file that the next save removes.
- **Sound,** by measuring and not by ear. Notes from C1 to C8 against a head up to 29 semitones below
  or above, in 768 WAVs. Also about 4,000 notes in runs, as quick as 150 ms from C3 up, while other
  heads hum and stray. Leaving out the octave above, no head was stronger than the note in either ear.

The ABC examples below follow `X:1`, `L:1/4` and `K:C`, unless they have their own `X:`.

### Bug
1. **A tie is lost when a chord doubles its highest note.** This is minor, since it takes a unison,
   as fiddlers write, with the tie on just the later of the two notes.
   - Input: `[AA-]A`, or `[DAA-]|[DAA]`.
   - Right answer: `A4:2`, which is what `[A-A]A` gives. The tie is on the pitch that sounds highest,
     so by NOTES.md it counts, and by rule 9 no note is added.
   - What it did: it sang `A4 A4`, and exited with 0.

### For the owner to decide
None of these clearly breaks a written rule, but each gives a wrong tune with no warning.

1. **A line of music can be taken for a field, and dropped.** `|: C D |` and then the line
   `Z:| E F |]` sings just C D, and so does `y:| E F |]`. In mid-line, `Z:|` is refused. Likewise a
   bracketed field that lacks its `]` runs on to a closing bar line: `C [M:3/4 D E F |]` sings just C.
2. **Joining books can join two tunes.** If a.abc ends in a line such as `W:the end` with no line
   end, `cat a.abc b.abc` hides b's `X:2`. Then b's first tune is sung as the end of a's last one.
   Should a second `T:` and `K:`, after `|]`, get a warning?
3. **A book's own defaults are ignored.** ABC lets `L:` and `M:` stand before the first tune, for
   the whole book. With `L:1/4` there, `X:1`, `K:C`, `CD` is sung twice as fast as it's meant to be.
   README.md does say that everything outside the tune is ignored.
4. **Some transposing is ignored, and some is refused.** `K:C octave=-1` is refused, but after
   `V:1 octave=-1` or `%%transpose 2`, `C` is sung as C4.
5. **A broken rhythm that runs into a first ending doesn't reach the second.**
   `|: C D> |1 E :|2 G |]` ends with `D4:1.5 G4`, so the second pass is half a beat longer than the
   first. A tuplet does the same, though a tie does follow the order that's sung.
6. **A tie from a chord's lower note doesn't carry its accidental.** `[^FA]-|F` sings A4 F4, where a
   player would hold the F#.
