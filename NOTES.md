# Notes

## Open questions
None.

## Rules that must always hold
1. Only one head is ever through the collar.
2. I can recognize my tune: each note is sung by its own head, in order, in rhythm and over the hum.
3. There's one head for each different pitch, and it keeps its pitch and its voice throughout.
4. Every passage through the wool is smooth and gentle: no head jumps, and no voice clicks or clips.
   Every head brightens on its way out, in every knit.
5. A head that's down a sleeve isn't also on its way through the collar, so it never misses a note.
6. It ends with all the heads inside, falling asleep, and then silence.
7. The same tune, seed, knit, tempo and length always give the same WAV, and any player can open it.
8. Typing back `The tune:`, with the same tempo, seed, knit and length, gives the very same WAV. An
   ABC tune's tempo is the book line's.
9. No note of an ABC tune is lost, added or changed, except as README.md and the rules below say.
10. Without `--length`, typed tunes and seeds sound exactly as they did before the hydra could read
    ABC, and ABC tunes as they did before it had that option.
11. A WAV that's made with `--length` lasts exactly that long, to the sample.
12. Singing from a book that's named by `--abc` never changes that book.
13. Any length that a refusal advises is accepted for that same request.

## Other rules
- Heads sing the piano's range, A0 to C8. Other notes are refused, and so is a tune of only rests.
- Two spellings of one pitch, such as C# and Db, are one head.
- No note is shorter than 150 ms. If one would be, the whole tune is slowed until it isn't,
  which keeps its rhythm, and the hydra says so.
- A head may have a vibrato of up to a quarter of a semitone either way, but never slides, even in
  a yawn.
- The home chord is the triad that's sung longest, with a bonus for being rooted on the last note.
  It needn't include that note.
- A note's own octave may be stronger than it, by about a quarter, as in a real voice. A head a
  twelfth above a note can be stronger than it by about a third.
- A knit changes the hum's tone and not its level. From about C5 up, jersey, cable and rib differ
  mainly in their purr and their rustle.
- A tune of over six hours is refused, since a WAV can't hold much more. That's with each note
  rounded to a millisecond, which can add up to seconds in so long a tune.
- The WAV is 16-bit stereo at 48 kHz, with 2.4 s of humming before the tune and about 12 s of
  bedtime after it.
- With `--length`, the tune is sung the most times that fit. A number of times fits if the tune,
  typed out that often with all its rests, would make a WAV of that length or less. So the seed can
  matter, by a last trip down a sleeve or the pause between yawns.
- A `--length` that's too short to sing the tune once is refused, with the shortest that would do.
  Waking and bedtime aren't cut short, so no clip is under 0:15, and a made-up lullaby needs over
  half a minute.
- Where a tune needs more than `360:00`, a refusal of its `--length` says `no --length can hold this
  tune`, and advises none. That includes a tune of over six hours.
- Time that's left over is a closing rest before bedtime, and can be about as long as the tune.
- Counts of a thousand or more have commas, as in `Sung 1,200 times`.
- To repeat a note, a head ducks to the collar's rim and pops out again. In a rest, nobody is out.
- Heads in the tune's home chord hum louder than the others, give or take their breathing, and are
  the last to fall asleep.
- One head strays at a time, and the sleeves are visited by turns. If nobody has strayed by the end
  of the last note, one goes just after it. Nobody else sets off in a closing rest. So a tune whose
  heads are never idle for long gets only one sleeve visit, however long it's sung.
- A head's name and voice depend only on the seed and its pitch, so it's the same in every tune.
- A made-up lullaby is eight bars on a five-note scale, and ends on its home note.

## Other rules for ABC
- A hard link to the book counts as the book, and so does standard output if it leads there, as in
  `-o - >> book.abc`. The hydra can't stop the shell's `> book.abc` from emptying the book first, or
  `2>> book.abc` from adding messages to it.
- A line of only spaces is blank, and a line of only a comment isn't. A file needn't be UTF-8.
- The title is the first `T:`, even after the header. If it's empty, the tune is `untitled`.
- Music before `K:` is refused. After it, a line that opens with any letter but `w`, `W` or `s`, and
  then `:|` or `::`, is music, and is sung or refused as in mid-line. So `T:|` isn't a title, and
  `X:|` is refused and begins no tune.
- A bracketed field that holds a `|` or a `[` is refused, unless it's the meter `C|`.
- A mode is `m`, or three or more letters of its name, in either case. An empty `K:` is refused.
- A key, even `none`, may be followed by a space and one of `clef=treble`, `clef=alto`, `clef=tenor`
  and `clef=bass`, in lower case, which changes no pitch. Anything else there is refused, such as a
  second clef, and so is a clef with no key.
- `M:2+3/8` counts as 5/8. An `M:` that can't be read counts as a long meter, and isn't replaced by
  the book's.
- A bad `L:` at the top of the book is refused, with its line, only if it's the last one there and
  the tune's header has no `L:`. An `L:` after the tune's `K:` doesn't save it.
- The tempo is from the header's first `Q:` that has more than quoted words. It's refused, even with
  `--tempo`, if it has decimals, has several lengths or rounds to 0.
- A second voice is a `V:` with another name than the first. Music before any `V:` is voice `1`.
- A change of key doesn't end the bar's accidentals. A tie carries an accidental, but not a key.
- A grace note's accidental doesn't last through the bar, so `{^f}f` sings F. An accidental on a
  chord's unsung note does last.
- Every note has the key and unit length in force where it's written, so a `K:` or `L:` in a first
  ending reaches the second ending.
- A `:|` that closes a second ending goes back to the latest `:|`, so `|: A |1 B :|2 C :|` sings
  A B A C C.
- A tuplet or a broken rhythm counts rests and chords, and may cross a bar line. One that lacks its
  notes is refused, and so are a tuplet inside another, `(3:2:3` and a length of zero.
- A chord's highest note is the one that sounds highest. A tie inside it counts on any note at that
  pitch, however it's spelled, and carries that note's accidental. A tie after it is on every note,
  so `[^A_B]-|B` holds the Bb.
- A tie from a rest is ignored. One that opens the tune, or follows a double bar, a repeat sign or
  an ending's number, is refused.
- Bar signs may be run together, as in `:||:` and `:|]`. Repeats don't nest: a second `|:` replaces
  the first. A `|:` or a first ending that no `:|` closes is sung once. A second ending is refused
  unless it comes just after a `:|`.
- Quotes, decorations, grace notes, chords and bracketed fields must close on their own line. A
  decoration has no space or `|` in it, so that notes between two stray `!` aren't lost.
