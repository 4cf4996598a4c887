import ./timing { Cue }

// Enough pitches that a tune has several heads, and few enough that they repeat.
type Few = Int where 60 <= it <= 63
type Ms = Int where 150 <= it <= 600

fn plan_of(notes: [(Few?, Ms)], seed: Int) -> Fitting {
  fitting.plan(notes.map(((pitch, ms)) => Cue { pitch: pitch.map(few => Pitch(few)), ms }), seed)
}

fn Pose.parts(self) -> List<F64> {
  [@presence, @up, @out, @basking, @sleeve, @hoot, @yawn, @asleep]
}

test "one head at most is out, and every movement is gradual" (notes: List<(Few?, Ms)>, seed: Int) {
  plan = plan_of(notes.first_items(8), seed)
  var before = plan.heads.map(head => Pose.of(plan, head, 0))
  for now in 1..=plan.end() {
    poses = plan.heads.map(head => Pose.of(plan, head, now))
    expect poses.count(pose => pose.out > 0.0) <= 1
    for head, pose in poses {
      was = before[head].parts()
      for at, part in pose.parts() { expect part.is_near(was[at], 0.03) }
    }

    before = poses
  }
}

test "it ends with everybody inside and asleep" (notes: List<(Few?, Ms)>, seed: Int) {
  plan = plan_of(notes, seed)
  for head in plan.heads {
    expect Pose.of(plan, head, plan.bedtime).asleep == 0.0
    last = Pose.of(plan, head, plan.end() - 3000)
    expect last.asleep == 1.0 and last.presence > 0.0
    expect last.up == 0.0 and last.sleeve == 0.0 and last.yawn == 0.0
  }
}

test "the home chord's heads are the last to fall asleep, and its lowest is last of all" {
  plan = fitting.plan(timing.cues(tune.parse("B3 C D E F G A C5 C:4"), 120), each(1..4))
  var sleepers = List<Text>()
  for now in 0..plan.end() {
    for head in plan.heads {
      if Pose.of(plan, head, now).asleep > 0.5 { sleepers.push_unique(tune.pitch_name(head)) }
    }
  }

  expect sleepers.join(" ") == "A4 F4 D4 B3 C5 G4 E4 C4"
}
