# Notes

## Rules that must always hold
1. Only one head is ever through the collar.
2. I can recognize my tune: each note is sung by its own head, in order, in rhythm and over the hum.
3. There's one head for each different pitch, however it's spelled, and it keeps its pitch and its
   voice throughout. It may have a vibrato of up to a quarter of a semitone either way, but never
   slides, even in a yawn.
4. Every passage through the wool is smooth and gentle: no head jumps, and no voice clicks or clips.
   Every head brightens on its way out, in every knit.
5. A head that's down a sleeve isn't also on its way through the collar, so it never misses a note.
6. It ends with all the heads inside, falling asleep, and then silence.
7. The same tune, seed, knit, tempo and length always give the very same WAV, and any player can
   open it. That includes typing back `The tune:`, where an ABC tune's tempo is the book line's.
8. No note of an ABC tune is lost, added or changed, except as README.md and the rules below say.
9. A WAV that's made with `--length` lasts exactly that long, to the sample, and any length that a
   refusal advises is accepted for that same request.
10. Singing from a book that's named by `--abc` never changes that book.

## Other rules
- Heads sing the piano's range, A0 to C8. Other notes are refused, and so is a tune of only rests.
- A tune of over six hours is refused, since a WAV can't hold much more. That's with each note
  rounded to a millisecond, which can add up to seconds in so long a tune.
- When the hydra slows a tune to give every note 150 ms, it says so.
- The WAV is 16-bit stereo at 48 kHz, with 2.4 s of humming before the tune and about 12 s of
  bedtime after it.
- A number of times fits a `--length` if the tune, typed out that often with all its rests, would
  make a WAV of that length or less. So the seed can matter, by a last trip down a sleeve or the
  pause between yawns. What's left over is a closing rest, which can be about as long as the tune.
  Waking and bedtime aren't cut short, so no clip is under 0:15, and a made-up lullaby needs over
  half a minute. Any tune that needs more than `360:00`, even one of over six hours, is told that
  `no --length can hold this tune`, and is advised none.
- Counts of a thousand or more have commas, as in `Sung 1,200 times`.
- To repeat a note, a head ducks to the collar's rim and pops out again. In a rest, nobody is out.
- The home chord is the triad that's sung longest, with a bonus for being rooted on the last note.
  It needn't include that note. Its heads hum loudest, give or take their breathing.
- A knit changes the hum's tone and not its level. From about C5 up, jersey, cable and rib differ
  mainly in their purr and their rustle.
- One head strays at a time. If nobody has strayed by the end of the last note, one goes just after
  it. Nobody else sets off in a closing rest. So a tune whose heads are never idle for long gets
  only one sleeve visit, however long it's sung.
- A head's name and voice depend only on the seed and its pitch, so it's the same in every tune.
- A made-up lullaby is eight bars on a five-note scale.

## Other rules for ABC
- A hard link to the book counts as the book, and so does standard output if it leads there, as in
  `-o - >> book.abc`. The hydra can't stop the shell's `> book.abc` from emptying the book first, or
  `2>> book.abc` from adding messages to it.
- A line of only spaces is blank, and a line of only a comment isn't. A file needn't be UTF-8.
- The title is the first `T:`, even after the header. If it's empty, the tune is `untitled`.
- Music before `K:` is refused. After it, a line that opens with any letter but `w`, `W` or `s`, and
  then `:|` or `::`, is music, and is sung or refused as in mid-line. So `T:|` isn't a title, and
  `X:|` is refused and begins no tune.
- A bracketed field that holds a `|` or a `[` is refused, unless it's the meter `C|`.
- A mode is `m`, or three or more letters of its name, in either case. A clef is in lower case, and
  follows a key, even `none`, and a space. Anything else there is refused, such as a second clef,
  and so is a `K:` that's empty or has only a clef.
- `M:2+3/8` counts as 5/8. An `M:` that can't be read counts as a long meter, and isn't replaced by
  the book's.
- A bad `L:` at the top of the book is refused, with its line, only if it's the last one there and
  the tune's header has no `L:`. An `L:` after the tune's `K:` doesn't save it.
- The tempo is from the header's first `Q:` that has more than quoted words. It's refused, even with
  `--tempo`, if it has decimals, has several lengths or rounds to 0.
- A second voice is a `V:` with another name than the first. Music before any `V:` is voice `1`.
- An accidental lasts through the bar even if the key changes, and even if it's on a chord's unsung
  note. A grace note's doesn't last, so `{^f}f` sings F.
- Every note has the key and unit length in force where it's written, so a `K:` or `L:` in a first
  ending reaches the second ending.
- A tuplet or a broken rhythm counts rests and chords, and may cross a bar line. One that lacks its
  notes is refused, and so are a tuplet inside another, `(3:2:3` and a length of zero.
- A chord's highest note is the one that sounds highest. A tie inside it counts on any note at that
  pitch, however it's spelled, and carries that note's accidental. A tie after it is on every note,
  so `[^A_B]-|B` holds the Bb.
- A tie doesn't carry a key, and one from a rest is ignored. One that opens the tune, or follows a
  double bar, a repeat sign or an ending's number, is refused.
- Bar signs may be run together, as in `:||:` and `:|]`. Repeats don't nest: a second `|:` replaces
  the first. A `|:` or a first ending that no `:|` closes is sung once. A second ending is refused
  unless it comes just after a `:|`, and a `:|` that closes it goes back to there, so
  `|: A |1 B :|2 C :|` sings A B A C C.
- Quotes, decorations, grace notes, chords and bracketed fields must close on their own line. A
  decoration has no space or `|` in it, so that notes between two stray `!` aren't lost.
