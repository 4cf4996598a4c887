# Notes

## Open questions
- The brief wants the tune recognizable and every passage gentle. For very quick notes those pull
  against each other. We slow the whole tune down, which keeps its rhythm, and say so.
- "Keeps its own pitch" is taken to allow a singer's slight vibrato, but no slide, even in a yawn.

## Rules that must always hold
1. Only one head is ever through the collar.
2. I can recognize my tune: each note is sung by its own head, in order, in rhythm and over the hum.
3. There's one head for each different pitch, and it keeps its pitch and its voice throughout.
4. Every passage through the wool is smooth and gentle: no head jumps, and no voice clicks or clips.
5. A head that's down a sleeve isn't also on its way through the collar, so it never misses a note.
6. It ends with all the heads inside, falling asleep, and then silence.
7. The same tune, seed, knit and tempo always give the same WAV, and any player can open it.
