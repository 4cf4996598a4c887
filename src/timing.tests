import ./samples { cues_of }

fn lengths(notes: Str, tempo: Tempo) -> List<Int> { cues_of(notes, tempo).map(cue => Int(cue.ms)) }

expect lengths("C D:2 r:1/2 E:1/3", 100) == [600, 1200, 300, 200]

test "a hurried tune is slowed, and keeps its rhythm" {
  expect lengths("C:1/4 D r:2", 1000) == [150, 600, 1200]
  expect lengths("C:1e-9 D:2e-9", 100) == [150, 300]
}

test "a short rest slows nothing" { expect lengths("C r:1/100 D", 100) == [600, 6, 600] }

test "a tune has to fit in a WAV" {
  expect lengths("C:359 r", 1).sum() == 21_600_000
  expect lengths(each("C:360 r", "C:1e300", "C:1e-320 D"), 1) fails TooLong {}
}

test "no note is ever hurried" (steps: List<Step>, tempo: Tempo) {
  timed = cues(steps, tempo) catch _ { return }
  expect timed.all(cue => cue.pitch is none or cue.ms >= 150)
}

type Twelfths = Int where 1 <= it <= 96
type Pace = Int where 20 <= it <= 600

test "lengths agree with whole-number arithmetic" (notes: List<(Pitch?, Twelfths)>, tempo: Pace) {
  steps = notes.map(((pitch, twelfths)) => Step { pitch, beats: F64(twelfths) / 12.0 })
  shortest = notes.filter(note => note.0 is not none).map(note => Int(note.1)).min() else 1000

  // A twelfth of a beat lasts above / below milliseconds.
  (above, below) = if shortest * 5000 < 150 * tempo { (150, shortest) } else { (5000, Int(tempo)) }
  for at, cue in cues(steps, tempo) {
    expect 2 * (cue.ms * below - notes[at].1 * above).abs() <= below
  }
}
