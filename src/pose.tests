import ./timing { Cue }

// Enough pitches that a tune has several heads, and few enough that they repeat.
type Few = Int where 60 <= it <= 63
type Ms = Int where 150 <= it <= 600

fn plan_of(notes: [(Few?, Ms)]) -> Fitting {
  fitting.plan(notes.map(((pitch, ms)) => Cue { pitch: pitch.map(few => Pitch(few)), ms }))
}

fn Pose.parts(self) -> List<F64> { [@presence, @up, @out, @basking] }

test "one head at most is out, and every movement is gradual" (notes: List<(Few?, Ms)>) {
  plan = plan_of(notes.first_items(8))
  var before = plan.heads.map(head => Pose.of(plan, head, 0))
  for now in 1..=plan.end() {
    poses = plan.heads.map(head => Pose.of(plan, head, now))
    expect poses.count(pose => pose.out > 0.0) <= 1
    for head, pose in poses {
      was = before[head].parts()
      for at, part in pose.parts() { expect part.is_near(was[at], 0.03) }
    }

    before = poses
  }
}
