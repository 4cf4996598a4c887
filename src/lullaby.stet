// Makes up a tune from a seed: four phrases, of which the first, second and last open the same way.
// It keeps to a five-note scale, which has no semitones to sour the hum.
import math
import random { Rng }
import ./seeding
import ./tune { Pitch, Step }

// Steps of the scale above the home note.
type Degree = Int

const lowest: Degree = -2
const highest: Degree = 5

// Semitones above the home note, in major and in minor.
const scales: List<List<Int>> = [[0, 2, 4, 7, 9], [0, 3, 5, 7, 10]]

// Rhythms for the bar that opens a phrase, and for the one that closes it.
data Meter { openings: List<List<F64>>, closings: List<List<F64>> }

const meters: List<Meter> = [
  Meter {
    openings: [
      [1.0, 1.0, 1.0, 1.0],
      [1.5, 0.5, 1.0, 1.0],
      [1.0, 0.5, 0.5, 1.0, 1.0],
      [0.5, 0.5, 1.0, 0.5, 0.5, 1.0],
      [1.0, 1.0, 1.5, 0.5],
    ],
    closings: [[1.0, 1.0, 2.0], [1.5, 0.5, 2.0], [0.5, 0.5, 1.0, 2.0]],
  },
  Meter {
    openings: [[1.0, 1.0, 1.0], [1.5, 0.5, 1.0], [1.0, 0.5, 0.5, 1.0], [0.5, 0.5, 1.0, 1.0]],
    closings: [[1.0, 2.0], [0.5, 0.5, 2.0]],
  },
]

data Note { degree: Degree, beats: F64 }

fn pick<T: Copy>(edit rng: Rng, choices: [T]) -> T { choices[rng.below(choices.size)] }

// Wanders from the first degree, mostly by steps, and turns back at the ends of the range.
fn opening(edit rng: Rng, meter: Meter, first: Degree) -> List<Note> {
  var notes = List<Note>(), degree = first
  for beats in pick(edit rng, meter.openings) {
    notes.push(Note { degree, beats })
    leap = pick(edit rng, [-2, -1, -1, -1, 0, 1, 1, 1, 2])
    degree += if lowest <= degree + leap <= highest { leap } else { -leap }
  }

  notes
}

// Follows an opening with a bar that steps to the goal, from the side that the opening ended on.
fn phrase(edit rng: Rng, meter: Meter, start: [Note], goal: Degree) -> List<Note> {
  proved require meters.has(meter)
  claim result.last() is some(last) and last.degree == goal

  rhythm = pick(edit rng, meter.closings)
  direction = if start[start.size - 1].degree < goal { -1 } else { 1 }
  var notes = copy start
  for at, beats in rhythm {
    // A bar with three steps to go starts with a turn, so that it stays within two of its goal.
    distance = [0, 1, 2, 1][rhythm.size - 1 - at]
    notes.push(Note { degree: goal + direction * distance, beats })
  }

  notes
}

pub fn compose(seed: Int) -> List<Step> {
  var rng = seeding.rng_for(:lullaby, seed)
  home = rng.between(55, 64)
  lullaby_on(home, edit rng)
}

fn lullaby_on(home: Pitch, edit rng: Rng) -> List<Step> {
  // It ends on its home note.
  claim result.last() is some(last) and last.pitch == home

  scale = pick(edit rng, scales)
  meter = pick(edit rng, meters)
  theme = opening(edit rng, meter, pick(edit rng, [0, 2, 3]))
  contrast = opening(edit rng, meter, pick(edit rng, [4, 5]))

  var notes = phrase(edit rng, meter, theme, 3)
  notes += phrase(edit rng, meter, theme, pick(edit rng, [0, 2]))
  notes += phrase(edit rng, meter, contrast, pick(edit rng, [1, 3]))
  notes += phrase(edit rng, meter, theme, 0)
  notes.map(note => Step {
    pitch: home + 12 * note.degree.floor_div(5) + scale[note.degree.floor_mod(5)],
    beats: note.beats,
  })
}

test "a lullaby has eight bars, a few heads and no semitones" (seed: Int) {
  steps = compose(seed)
  pitches = Set.of(steps.filter_map(step => step.pitch)).keys()
  expect [24.0, 32.0].has(math.sum(steps.map(step => F64(step.beats))))
  expect 3 <= pitches.size <= 8
  expect pitches.all(low => pitches.all(high => (high - low).floor_mod(12) != 1))
}

test "a lullaby's last note is the root of the five-note scale that it keeps to" (seed: Int) {
  pitches = compose(seed).filter_map(step => step.pitch)
  above_last = pitches.map(pitch => (pitch - pitches[pitches.size - 1]).floor_mod(12))
  is_major = above_last.all(semitones => semitones is 0 | 2 | 4 | 7 | 9)
  is_minor = above_last.all(semitones => semitones is 0 | 3 | 5 | 7 | 10)
  expect is_major or is_minor
}

test "each seed has its own lullaby" {
  expect Set.of(List.filled_by(100, seed => tune.written(compose(seed)))).size == 100
}
