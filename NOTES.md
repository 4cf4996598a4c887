# Notes

## Open questions
- The brief wants the tune recognizable and every passage gentle. For very quick notes those pull
  against each other. We slow the whole tune down, which keeps its rhythm, and say so.
- "Keeps its own pitch" is taken to allow a singer's slight vibrato, of at most a quarter of a
  semitone either way, but no slide, even in a yawn.
- Should the home chord have to include the tune's last note? It's the triad that's sung longest,
  with a bonus for being rooted on that note. In about 1 lullaby in 200, such as seed 281, another
  chord wins, so the home note hums softly and falls asleep early. Requiring the last note would
  mend that, but would give the wrong chord to a tune that stops away from home.
- Should a note always be stronger than its own octave? In about 1 lullaby note in 1,000, the aah's
  second harmonic is up to a quarter stronger in one ear, where another head has that pitch. Real
  voices do this too, so we allow it. A stronger fundamental would make a duller, less open aah.
- Should thick wool also make the hum quieter? A knit changes its tone and not its level. So from
  about C5 up, where a hum is nearly a pure tone, jersey, cable and rib differ mainly in their purr
  and their rustle.

## Rules that must always hold
1. Only one head is ever through the collar.
2. I can recognize my tune: each note is sung by its own head, in order, in rhythm and over the hum.
3. There's one head for each different pitch, and it keeps its pitch and its voice throughout.
4. Every passage through the wool is smooth and gentle: no head jumps, and no voice clicks or clips.
   Every head brightens on its way out, in every knit.
5. A head that's down a sleeve isn't also on its way through the collar, so it never misses a note.
6. It ends with all the heads inside, falling asleep, and then silence.
7. The same tune, seed, knit and tempo always give the same WAV, and any player can open it.

## Other rules
- Heads sing the piano's range, A0 to C8. Other notes are refused, and so is a tune of only rests.
- Two spellings of one pitch, such as C# and Db, are one head.
- No note is shorter than 150 ms. If one would be, the whole tune is slowed until it isn't.
- A tune of over six hours is refused, since a WAV can't hold much more. That's with each note
  rounded to a millisecond, which can add up to seconds in so long a tune.
- The WAV is 16-bit stereo at 48 kHz, with 2.4 s of humming before the tune and about 12 s of
  bedtime after it.
- To repeat a note, a head ducks to the collar's rim and pops out again. In a rest, nobody is out.
- Heads in the tune's home chord hum louder than the others, give or take their breathing, and are
  the last to fall asleep.
- One head strays at a time, and the sleeves are visited by turns. If nobody has strayed by the end
  of the last note, one goes just after it. Nobody else sets off in a closing rest.
- A head's name and voice depend only on the seed and its pitch, so it's the same in every tune.
- A made-up lullaby is eight bars on a five-note scale, and ends on its home note.
