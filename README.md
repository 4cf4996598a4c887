# Hydra in a Pullover

This command turns a short tune into a sleepy, woolly piece of humming, and saves it as a WAV file.
You can type the tune, take it from a book of tunes in ABC notation, or let a seed make one up.

The singer is a drowsy hydra, whose one pullover has one neck. It has a head for each pitch, and
they all hum inside the wool. When a note is due, its head rustles up the collar and pops out into
an "aah". Idle heads stray down the sleeves and hoot, so try it with headphones. Then they yawn, and
fall asleep. The whole performance is called a fitting.

## Running it

Build the program, which writes tmp/main, and give it a tune.

    stet build
    tmp/main "C C G G A A G:2 | F F E E D D C:2" --knit lace -o twinkle.wav

That saves twinkle.wav, which is 25 seconds of stereo sound in 4,801,580 bytes. It then says this on
standard error:

    One pullover in airy lace, one neck, 6 heads.
      C4  Mitten, who is grumbly, has 3 notes.
      D4  Clement, who is grumbly, has 2 notes.
      E4  Mabel, who is proud, has 2 notes.
      F4  Little Osbert, who is dreamy, has 2 notes.
      G4  Little Fennel, who is proud, has 3 notes.
      A4  Little Agnes, who is bashful, has 2 notes.
    The sleeves get 2 visits.
    The tune: C4 C4 G4 G4 A4 A4 G4:2 F4 F4 E4 E4 D4 D4 C4:2

The last line is in a form that you can edit and give back. Here are two more to try. The first
makes up a lullaby and saves it as hydra.wav, and the second purrs a low tune.

    tmp/main --seed 6
    tmp/main "A2:2 C3 E3:1.5 D3:1/2 C3 r B2 G#2 A2:3" --knit rib --tempo 70 -o purr.wav

A note is a letter, an optional `#` or `b`, and an octave, which is 4 if it's left out. `r` is a
rest. Each lasts a beat, or as many as follow its colon. Commas and bar lines are ignored.

| Option | What it does |
|-|-|
| `-s`, `--seed N` | Picks the heads' names and tempers, and makes up a lullaby if there's no tune. The default is 1. |
| `-k`, `--knit NAME` | `lace`, `jersey` (the default), `cable` or `rib`, from airy to purring. |
| `-t`, `--tempo N` | Beats a minute. The default is an ABC tune's own, or else 88. |
| `--length M:SS` | Keeps singing, so that the whole WAV lasts exactly this long, up to `360:00`. |
| `--abc FILE` | Sings the first tune of an ABC file, in place of typed notes. `-` is standard input. |
| `--number N` | With `--abc`, sings the first tune whose `X:` is N. |
| `-o`, `--out FILE` | Where to save the WAV, replacing what's there. The default is hydra.wav, and `-` prints it. |

The exit code is 2 for a mistake in the request, and 1 if the WAV couldn't be saved. If you stop the
program with Ctrl-C, the old file is kept, and the unfinished one is removed.

The WAV is never written over the book that `--abc` names. That's refused, whether it's by another
spelling, a link or the default hydra.wav. A book on standard input isn't protected, and a link
that's changed while the hydra runs isn't noticed.

## Singing for a chosen time

Give `--length` to make a WAV that lasts exactly as long as you need.

    tmp/main --seed 6 --length 20:00
    tmp/main "C D E F G:4" --tempo 120 --length 1:00

The tune, whether typed, made up or from ABC, is sung as many whole times as fit between waking and
bedtime, each straight after the last and at its usual tempo. What's left over is hummed away after
the last note. `The tune:` shows it once, the counts of notes and sleeve visits cover the whole WAV,
and one more line says, for the second example:

    Sung 11 times, to fill 1:00.

The minutes are one or more digits, and the seconds are two, under 60. Waking and bedtime take 12 to
17 seconds. If that leaves no room to sing the tune once, the hydra refuses, and says what it needs,
or that no `--length` can hold the tune.

## Tunes from ABC files

With this in book.abc, run `tmp/main --abc book.abc`.

    X:7
    T:The Woolly Jig
    M:6/8
    Q:"Gently" 3/8=45
    K:Ador
    |: "Am"A>Bc {g}F2G |1 [EA]3 :|2 A3- | A3 |]

Standard error then includes these lines. Typing that tune back with `--tempo 68`, and the same
seed and knit, gives the very same WAV.

    From the book: The Woolly Jig, at 68 beats a minute.
    The tune: A4:0.75 B4:0.25 C5:0.5 F#4 G4:0.5 A4:1.5 A4:0.75 B4:0.25 C5:0.5 F#4 G4:0.5 A4:3

A tune runs from its `X:` to a blank line, another `X:` or the end. The hydra reads:

- **Fields.** `K:` ends the header, and is `none` or a major, minor or modal key of up to seven
  sharps or flats. `L:` is the unit length. Without it, that's 1/16 if the header's `M:` is under
  3/4, and otherwise 1/8. `K:` and `L:` may change midway, on their own line or as in `[K:D]`.
- **The book's defaults.** The last `L:` and the last `M:` before the book's first `X:` serve every
  tune whose header lacks that field. So the book's `L:` outranks a tune's `M:`.
- **Pitch.** `C` is C4, `c` is C5, and `,` and `'` change the octave. `^`, `^^`, `_`, `__` and `=`
  override the key, for that letter in that octave, until the bar ends.
- **Length.** A beat is a quarter note. It knows `A2`, `A/`, `A//`, `A3/2`, the broken rhythms `>`,
  `<`, `>>` and `<<`, the tuplets `(2`, `(3` and `(4`, and the rests `z` and `x`.
- **Repeats.** `|:`, `:|`, `::`, `:|:`, and first and second endings. With no `|:` open, a repeat
  goes back to the latest `:|`, `||`, `[|` or `|]`, or else the start. The second pass has the key
  and unit length of the first.
- **Ties.** `-` joins a note to the next one sung, and carries its accidental to that note alone.
- **Chords.** There's only one neck, so the highest note is sung, for the length of the first.
- **Tempo.** The header's `Q:100` or `Q:3/8=60`, rounded to whole beats a minute, halves up.

It ignores everything else outside the tune, other fields, a later `Q:` or `M:`, `%` comments, grace
notes, a chord's lower notes, slurs, quoted text, decorations (`!trill!` and any of `.~HLMOPSTuv`),
a line's closing `\`, and a tie to another pitch, a rest or nothing. After a key, it ignores
`clef=treble`, `clef=alto`, `clef=tenor` or `clef=bass`.

Anything else in the music, a second voice, a bad `K:`, `L:` or `Q:`, or a sung note out of range is
refused, with its text and its line. Then nothing is saved. NOTES.md has the finer points.

These limits can change a tune without a warning:

- Whatever stands between two quotes, or in a decoration, is ignored, even notes.
- Transposing by `V:` or `%%` is ignored.
- Accidentals, broken rhythms and tuplets follow the written order into an ending, and not the order
  that's sung.
- A tie on a chord's lower note carries nothing.
- Joined books need a blank line between them, and no byte order mark.

## What's proved

`stet prove` shows that the rules below hold for every input. Most are about the fitting's plan,
which says when each note is due, and where each head is at every millisecond. Each is proved of the
step that does that job, given what the step is handed. No proof reaches the sound itself.

These are proved of the tune and its timing:

- There's exactly one head for each different pitch.
- Each note and rest lasts its beats, rounded to a millisecond, at one tempo for the whole tune.
  That's the tempo you asked for, or else the fastest that gives every note 150 ms.
- No note is shorter than 150 ms, if every length is between a billionth of a beat and a billion.
- A tune that's accepted is short enough for a WAV, with its waking and its bedtime.
- A made-up lullaby ends on the note that was picked as its home.
- ABC's repeats lose no note, and play none more than twice. Its ties keep the pitches in order, and
  join a note only to the next one, when that has the same pitch.

These are proved of the heads:

- Only one head is ever through the collar. A head's aah is set to silence unless it's through, so
  no two heads' aahs share a millisecond. The room's echo of one does ring on under the next.
- A note's head is through the collar for just that note's time, in the tune's order, and no head is
  through at any other time.
- No head jumps. In a millisecond, it goes at most 3% of the way up the collar, out of it or along
  a sleeve.
- At least one trip down a sleeve is planned, and trips go left and right by turns. A stray is
  nowhere near the collar.
- From bedtime, no head is in the collar or a sleeve. The heads of the chord that was picked as
  the tune's home are due to drop off after all the others. Every head is asleep for the last 3 s,
  and faded out for the last 0.5 s.
- No temper's vibrato is set deeper than a quarter of a semitone.

These are proved of `--length`:

- The plan lasts exactly that long. The tune is sung whole, with its rests, at least once, and each
  time starts just as the last one ends.
- It's sung as many times as fit, and a length is only called too short if no number of times fits.
  Waking and bedtime take up at most 17 s of the length.
- The number of seconds that's advised is the least that holds the tune once. It's at most 360
  minutes, and isn't too short in its turn.

With `--abc FILE`, it's proved that the WAV isn't saved or printed until the system has said that
it's going to another file.

The compiler also checks that nothing but that save changes a file, and that nothing reads the
clock, an environment variable or a random number that didn't come from the seed.

## What's only tested

`stet test --scripts` tries the rest on examples and on generated inputs, which can miss a mistake.

- The options and the tune, typed or in ABC, are read rightly, and a tune of up to six hours is
  accepted.
- Each proved step from beats to movements is handed the answer of the step before. Little of that
  handing on is proved.
- The WAV is saved, or stopped partway, without touching any other file. The system knows a book by
  all its names.
- Heads stray now and then, and get far enough down a sleeve to hoot.
- The right home chord is found, and a lullaby keeps to its bars and its scale.
- In ABC, the right notes repeat, in the right order, and each has the right pitch and length. Keys,
  accidentals, chords, ties and repeats are compared with a plain model on generated tunes, a book's
  defaults on generated books, and every key with its mode's scale.
- ABC's music isn't taken for a field. That's tried with every letter, before generated music.
- A tune that's typed back gives the same WAV, a WAV has just the samples for its `--length`, and
  the counts on standard error are right. These are tried on examples.
- The plan for a `--length` is that of the tune typed out with a closing rest, on generated tunes.
- An advised length is written as M:SS, and reads back the same.

All of turning the heads' movements into sound is only tested, and so is everything that you hear.
Every pitch, in every temper and knit, is tested to brighten on its way out of the wool. The tests
measure the sound of some chosen tunes and seeds for these:

- All the heads hum, the home chord's loudest. Each note is stronger than the other heads' pitches
  while it's sung, except that its own second harmonic, an octave up, can be about a quarter
  stronger. In other tunes, a head a twelfth up can be about a third stronger.
- A head's aah is in its samples for exactly its turns. Notes start on time, a repeated note is
  heard as two, and a rest is a lull.
- A head keeps its vowel. It stays within a quarter of a semitone of its pitch in the collar, and
  within a cent elsewhere.
- Voices, rustles and breaths fade in and out. The finished WAV has no clicks but the tiny crackles
  of static, which only come while a head is moving.
- Thicker knits are duller, though hardly so for high heads. The rib purrs, and hoots are soft and
  far to one side.
- The hum dies away to silence, and nothing clips, even with 88 heads.
- The same request gives the same bytes, and Python's WAV reader opens them.

Each sample is also checked to fit in 16 bits as it's written.

Three slow scripts try the longest WAVs, and are run by hand with the built program's path in
`PROGRAM`. slow/longest.sh has six hours sung, which takes about three minutes.
slow/longest_abc.sh does that from ABC, and checks that the WAV is the typed tune's.
slow/longest_fill.sh fills `--length 360:00` with one quick note, and checks the WAV's size.
