import ./tune

test "each note is a turn for the head with its pitch" {
  fitting = plan(timing.cues(tune.parse("G C:2 r G"), 120))
  expect fitting.heads == [60, 67]
  expect fitting.collar.turns == [
    Turn { head: 67, start: 2400, end: 2900 },
    Turn { head: 60, start: 2900, end: 3900 },
    Turn { head: 67, start: 4400, end: 4900 },
  ]
}

// Enough pitches that a tune has several heads, and few enough that they repeat.
type Few = Int where 60 <= it <= 63
type Ms = Int where 150 <= it <= 600

fn plan_of(notes: [(Few?, Ms)]) -> Fitting {
  plan(notes.map(((pitch, ms)) => Cue { pitch: pitch.map(few => Pitch(few)), ms }))
}

fn Pose.parts(self) -> List<F64> { [@presence, @up, @out, @basking] }

test "one head at most is out, and every movement is gradual" (notes: List<(Few?, Ms)>) {
  fitting = plan_of(notes.first_items(8))
  var before = fitting.heads.map(head => fitting.pose(head, 0))
  for now in 1..=fitting.end() {
    poses = fitting.heads.map(head => fitting.pose(head, now))
    expect poses.count(pose => pose.out > 0.0) <= 1
    for head, pose in poses {
      was = before[head].parts()
      for at, part in pose.parts() { expect part.is_near(was[at], 0.03) }
    }

    before = poses
  }
}
