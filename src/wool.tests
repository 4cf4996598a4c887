import ./fitting
import ./listening { brightness, loudness }
import ./timing
import ./tune

test "a head rustles softly on its way up, and not while it's still" {
  plan = fitting.plan(timing.cues(tune.parse("C"), 60), 1)  // It climbs from 2180 to 2400.
  wool = each(Knit.all)
  var fidget = Fidget(heads.hatch(60, 1)), sound = List<F64>()
  for now in 0..2400 {
    var block = Block {}
    _ = fidget.stir(Pose.of(plan, 60, now), wool, edit block)
    sound.extend(block.left)
  }

  expect loudness(sound[..2180 * 48]) == 0.0
  expect 0.003 < loudness(sound[2180 * 48..]) < 0.02
  expect brightness(sound[2180 * 48..2290 * 48]) < brightness(sound[2290 * 48..])
}

fn crackles(wool: Knit, rubbed: F64) -> Int {
  var pullover = Pullover(wool, 1), count = 0
  for _ in 0..20_000 {
    var block = Block {}
    pullover.crackle(rubbed, edit block)
    expect block.left.all(sample => sample.abs() <= 0.05)
    if block.left[0] != 0.0 { count += 1 }
  }

  count
}

test "static is tiny, comes only from rubbing, and there's more of it in thicker wool" {
  expect crackles(:rib, 0.0) == 0
  expect 0 < crackles(:lace, 0.003) < crackles(:rib, 0.003) < 60
}
