# Hydra in a Pullover

A drowsy hydra has one pullover, and the pullover has one neck. Give this command a tune, or just a
seed, and it writes a WAV of the fitting. There's a head for each pitch, and they all hum inside
the wool. When a note is due, its head rustles up the collar and pops out into an "aah". Idle heads
stray down the sleeves and hoot, so try it with headphones. Then they yawn, and fall asleep.

## Running it

Build it with `stet build`, which writes tmp/main.

    tmp/main --seed 6
    tmp/main "C C G G A A G:2 | F F E E D D C:2" --knit lace -o twinkle.wav
    tmp/main "A2:2 C3 E3:1.5 D3:1/2 C3 r B2 G#2 A2:3" --knit rib --tempo 70 -o purr.wav

A note is a letter, an optional `#` or `b`, and an octave, which is 4 if it's left out. `r` is a
rest. Each lasts a beat, or as many as follow its colon. Commas and bar lines are ignored.

| Option | What it does |
|-|-|
| `-s`, `--seed N` | Picks the heads' names and tempers, and makes up a lullaby if there's no tune. The default is 1. |
| `-k`, `--knit NAME` | `lace`, `jersey` (the default), `cable` or `rib`, from airy to purring. |
| `-t`, `--tempo N` | Beats a minute. The default is 88. |
| `-o`, `--out FILE` | Where to save the WAV, replacing what's there. The default is hydra.wav, and `-` prints it. |

The heads are introduced on standard error, along with the tune, in a form that you can edit and
give back. The exit code is 2 for a mistake in the request, and 1 if the WAV couldn't be saved.
If you stop it with Ctrl-C, the old file is kept, and the unfinished one is removed.

## What's proved

The proofs follow a tune from its beats, through the fitting's plan, to where each head is at every
millisecond. One goes on to how loud each head's aah is set. None reaches the samples, so
that any of it can be heard is only tested.

- Only one head is ever through the collar. A head's aah is silent unless it's through, so no two
  heads' aahs share a millisecond. The room's echo of one does ring on under the next.
- There's exactly one head for each different pitch.
- Each note and rest lasts its beats, rounded to a millisecond, at one tempo for the whole tune.
  That's the tempo you asked for, or else the fastest that gives every note 150 ms.
- No note is shorter than 150 ms, if every length is between a billionth of a beat and a billion.
- A note's head is through the collar for just that time, in the tune's order, and no head is
  through at any other time.
- No head jumps. In a millisecond, it goes at most 3% of the way up the collar, out of it or along
  a sleeve.
- At least once, somebody strays down a sleeve. A stray is nowhere near the collar, and the sleeves
  are visited by turns.
- From bedtime, no head is in the collar or a sleeve. The home chord's heads are due to drop off
  after all the others. Every head is asleep for the last 3 s, and faded out for the last 0.5 s.
- No temper's vibrato is set deeper than a quarter of a semitone.
- A made-up lullaby ends on the note that was picked as its home.
- A tune that's accepted is short enough for a WAV, with its waking and its bedtime.

The compiler also checks that nothing reads the clock, an environment variable or a random number
that didn't come from the seed.

## What's only tested

Reading the tune and the options, saving the file or stopping partway, that a tune of up to six
hours is accepted, how often heads stray, finding the home chord, a lullaby's bars and its scale,
and all of turning the heads' movements into sound.

Every pitch, in every temper and knit, is tested to brighten on its way out of the wool. The tests
measure the sound of some chosen tunes and seeds for these:

- All the heads hum, the home chord's loudest. Each note is stronger than the other heads' pitches
  while it's sung, except that its own second harmonic, an octave up, can be about a quarter
  stronger.
- A head's aah is in its samples for exactly its turns. Notes start on time, a repeated note is
  heard as two, and a rest is a lull.
- A head keeps its vowel. It stays within a quarter of a semitone of its pitch in the collar, and
  within a cent elsewhere.
- Voices, rustles and breaths fade in and out. The finished WAV has no clicks but the tiny crackles
  of static, which only come while a head is moving.
- Thicker knits are duller, though hardly so for high heads. The rib purrs, and hoots are soft and
  far to one side.
- The hum dies away to silence, and nothing clips, even with 88 heads.
- The same request gives the same bytes, and Python's WAV reader opens them.

Each sample is also checked to fit in 16 bits as it's written.

slow/longest.sh, with the built program's path in `PROGRAM`, has six hours sung in three minutes.
