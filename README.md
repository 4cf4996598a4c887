# Hydra in a Pullover

A drowsy hydra has one pullover, and the pullover has one neck. Give this command a tune, or just a
seed, and it writes a WAV of the fitting. There's a head for each pitch, and they all hum inside
the wool. When a note is due, its head rustles up the collar and pops out into an "aah". Idle heads
stray down the sleeves and hoot, so try it with headphones. Then they yawn, and fall asleep.

## Running it

Build it with `stet build`, which writes tmp/main.

    tmp/main --seed 6
    tmp/main "C C G G A A G:2 | F F E E D D C:2" --knit lace -o twinkle.wav
    tmp/main "A2:2 C3 E3:1.5 D3:1/2 C3 r B2 G#2 A2:3" --knit rib --tempo 70 -o purr.wav

A note is a letter, an optional `#` or `b`, and an octave, which is 4 if it's left out. `r` is a
rest. Each lasts a beat, or as many as follow its colon. Commas and bar lines are ignored.

| Option | What it does |
|-|-|
| `-s`, `--seed N` | Picks the heads' names and tempers, and makes up a lullaby if there's no tune. The default is 1. |
| `-k`, `--knit NAME` | `lace`, `jersey` (the default), `cable` or `rib`, from airy to purring. |
| `-t`, `--tempo N` | Beats a minute. The default is 88. |
| `-o`, `--out FILE` | Where to save the WAV, replacing what's there. The default is hydra.wav, and `-` prints it. |

The heads are introduced on standard error, along with the tune, in a form that you can edit and
give back. The exit code is 2 for a mistake in the request, and 1 if the WAV couldn't be saved.

## What's proved

These are proved of the fitting's plan, which says where each head is at every millisecond.

- Only one head is ever through the collar.
- There's exactly one head for each different pitch.
- Given each note's length in milliseconds, its head is through the collar for just that time, in
  the tune's order, and no head is through at any other time.
- No head jumps on its way along the collar or a sleeve.
- Somebody always strays down a sleeve, and is nowhere near the collar meanwhile.
- From bedtime, which comes before the end, no head is in the collar or a sleeve.

## What's only tested

Reading the tune, turning beats into milliseconds, making up lullabies, and all of turning the plan
into sound. The tests measure the samples for these:

- All the heads hum. In the tunes tried, each note is stronger than the other heads' pitches while
  it's sung, except that its own second harmonic, an octave up, can be a little stronger still.
- A head keeps its pitch and its vowel, brightens in the collar, and doesn't click.
- Thicker knits are duller, the rib purrs, and hoots are soft and far to one side.
- The hum dies away to silence, and nothing clips, even with 88 heads.
- The same request gives the same bytes, and Python's WAV reader opens them.

slow/longest.sh, with the built program's path in `PROGRAM`, has six hours sung in three minutes.
