import ./samples { Few, Ms, drawn_cues, plan_of }

// Notes are kept short, since that's when the heads' movements overlap, and since one test visits
// every millisecond.
type QuickMs = Int where 150 <= it <= 600

fn quick_plan(notes: [(Few?, QuickMs)], seed: Int) -> Fitting {
  fitting.plan(drawn_cues(notes.map(((pitch, ms)) => (pitch, Ms(ms)))), seed)
}

fn Pose.parts(self) -> List<F64> {
  [@presence, @up, @out, @basking, @sleeve, @hoot, @yawn, @asleep]
}

test "one head at most is out, and every movement is gradual" (
  notes: List<(Few?, QuickMs)>,
  seed: Int,
) {
  plan = quick_plan(notes.first_items(8), seed)
  var before = plan.heads.map(head => Pose.of(plan, head, 0))
  for now in 1..=plan.end() {
    poses = plan.heads.map(head => Pose.of(plan, head, now))
    expect poses.count(pose => pose.out > 0.0) <= 1
    for head, pose in poses {
      was = before[head].parts()
      for at, part in pose.parts() { expect part.is_near(was[at], 0.03) }
    }

    before = poses
  }
}

test "it ends with everybody inside and asleep" (notes: List<(Few?, QuickMs)>, seed: Int) {
  plan = quick_plan(notes, seed)
  for head in plan.heads {
    expect Pose.of(plan, head, plan.bedtime).asleep == 0.0
    last = Pose.of(plan, head, plan.end() - 3000)
    expect last.asleep == 1.0 and last.presence > 0.0
    expect last.up == 0.0 and last.sleeve == 0.0 and last.yawn == 0.0
  }
}

test "the home chord's heads are the last to fall asleep, and its lowest is last of all" {
  plan = plan_of("B3 C D E F G A C5 C:4", seed: each(1..4))
  var sleepers = List<Text>()
  for now in 0..plan.end() {
    for head in plan.heads {
      if Pose.of(plan, head, now).asleep > 0.5 { sleepers.push_unique(tune.pitch_name(head)) }
    }
  }

  expect sleepers.join(" ") == "A4 F4 D4 B3 C5 G4 E4 C4"
}
