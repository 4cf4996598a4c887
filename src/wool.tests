import ./heads { Temper }
import ./listening { brightness, loudness }
import ./samples { plan_of }

test "a head rustles softly on its way up, and not while it's still" {
  plan = plan_of("C", tempo: 60)  // It climbs from 2180 to 2400.
  wool = each(Knit.all)
  var fidget = Fidget(heads.hatch(60, 1)), sound = List<F64>()
  for now in 0..2400 {
    var block = Block {}
    _ = fidget.stir(Pose.of(plan, 60, now), wool, edit block)
    sound.extend(block.left)
  }

  expect loudness(sound[..2180 * 48]) == 0.0
  expect 0.003 < loudness(sound[2180 * 48..]) < 0.02
  expect brightness(sound[2180 * 48..2290 * 48]) < brightness(sound[2290 * 48..])
}

// The RMS of a temper's noises in each 4 ms of the poses. One head's noise is too uneven to measure
// so briefly, so this listens to a crowd of them.
fn envelope(poses: [Pose], temper: Temper) -> List<F64> {
  crowd = 100
  var power = List.filled(poses.size.ceil_div(4), 0.0)
  for seed in 0..crowd {
    var fidget = Fidget(Head { ..heads.hatch(60, seed), temper })
    for ms, pose in poses {
      var block = Block {}
      _ = fidget.stir(pose, :jersey, edit block)
      power[ms / 4] += math.dot(block.left, block.left) + math.dot(block.right, block.right)
    }
  }

  power.map(total => (total / F64(crowd * 4 * 48)).sqrt())
}

test "rustles and breaths swell and fade softly, in the collar, down a sleeve and in a yawn" {
  set_time_limit(120s)
  plan = plan_of("C C", tempo: 300)
  poses = List.filled_by(plan.yawns.end() + 100, now => Pose.of(plan, 60, now))
  levels = envelope(poses, each(Temper.all))
  expect 0.01 < (levels.max() else 0.0) < 0.025
  for at in 1..levels.size { expect levels[at].is_near(levels[at - 1], 0.003) }
}

fn crackles(wool: Knit, rubbed: F64) -> Int {
  var pullover = Pullover(wool, 1), count = 0
  for _ in 0..20_000 {
    var block = Block {}
    pullover.crackle(rubbed, edit block)
    expect block.left.all(sample => sample.abs() <= 0.05)
    if block.left[0] != 0.0 { count += 1 }
  }

  count
}

test "static is tiny, comes only from rubbing, and there's more of it in thicker wool" {
  expect crackles(:rib, 0.0) == 0
  expect 0 < crackles(:lace, 0.003) < crackles(:rib, 0.003) < 60
}
