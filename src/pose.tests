import ./timing { Cue }

// Enough pitches that a tune has several heads, and few enough that they repeat.
type Few = Int where 60 <= it <= 63
type Ms = Int where 150 <= it <= 600

fn plan_of(notes: [(Few?, Ms)], seed: Int) -> Fitting {
  fitting.plan(notes.map(((pitch, ms)) => Cue { pitch: pitch.map(few => Pitch(few)), ms }), seed)
}

fn Pose.parts(self) -> List<F64> { [@presence, @up, @out, @basking, @sleeve, @hoot] }

test "one head at most is out, and every movement is gradual" (notes: List<(Few?, Ms)>, seed: Int) {
  plan = plan_of(notes.first_items(8), seed)
  var before = plan.heads.map(head => Pose.of(plan, head, 0))
  for now in 1..=plan.end() {
    poses = plan.heads.map(head => Pose.of(plan, head, now))
    expect poses.count(pose => pose.out > 0.0) <= 1
    for head, pose in poses {
      was = before[head].parts()
      for at, part in pose.parts() { expect part.is_near(was[at], 0.03) }
    }

    before = poses
  }
}
