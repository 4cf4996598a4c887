import ./chord
import ./heads { Temper }
import ./listening { Recording, amplitude, cents_above, loudness, sharpest_click }
import ./samples { plan_of }
import ./timing { Cue }
import ./tune { Pitch }

// One head's whole part, with no other heads and no noises.
fn alone(plan: Fitting, pitch: Pitch, wool: Knit, seed: Int) -> Recording {
  recorded(plan, Singer(heads.hatch(pitch, seed), wool, 1.0))
}

fn recorded(plan: Fitting, take singer: Singer) -> Recording {
  var sound = Recording { left: [], right: [] }
  for now in 1..=plan.end() {
    var block = Block {}
    singer.sing(Pose.of(plan, singer.head.pitch, now), F64(now) / 1000.0, edit block)
    sound.add(block)
  }

  sound
}

// A3 has a long note, the quickest notes that there can be, a rest and another long note.
fn busy_plan(seed: Int) -> Fitting { plan_of("A3:2 A3:0.3 C:0.3 A3:0.3 r:0.4 A3:2", seed: seed) }

test "a head's aah is in the samples for every millisecond of its turns, and for no other" {
  plan = busy_plan(1)
  usual = Singer(heads.hatch(each(57, 60), 1), each(:lace, :rib), 1.0)

  // A head that hoots in place of its aah sounds different just where the aah is.
  var hooter = copy usual
  hooter.waves[Int(Sound.aah)] = usual.waves[Int(Sound.hoot)]
  (sung, hooted) = (recorded(plan, usual), recorded(plan, hooter))
  turns = plan.collar.turns.filter(turn => turn.head == usual.head.pitch)
  for ms in 0..plan.end() {
    has_aah = sung.part(ms, ms + 1) != hooted.part(ms, ms + 1)
    expect (ms, has_aah) == (ms, turns.any(turn => turn.start <= ms < turn.end))
  }
}

test "no voice clicks, in the collar, in a sleeve or in its sleep" {
  set_time_limit(120s)
  sound = alone(busy_plan(1), each(57, 60), each(Knit.all), 1)
  expect sharpest_click(sound.left) < 1e-4 and sharpest_click(sound.right) < 1e-4

  // The same measure does notice a step of a thousandth of full scale.
  expect sharpest_click(List.filled_by(100, at => if at < 50 { 0.0 } else { 0.001 })) > 1e-4
}

// A purr is meant to flutter, so this is in a knit that has none.
test "a head's sounds fade in and out, and it glides between the speakers" (seed: Int) {
  plan = busy_plan(seed)
  for pitch in plan.heads {
    var singer = Singer(heads.hatch(pitch, seed), :jersey, 1.0), block = Block {}
    singer.sing(Pose.of(plan, pitch, 0), 0.0, edit block)
    for now in 1..=plan.end() {
      was = singer.blend
      singer.sing(Pose.of(plan, pitch, now), F64(now) / 1000.0, edit block)
      for sound, level in singer.blend.levels { expect level.is_near(was.levels[sound], 0.01) }
      expect singer.blend.left.is_near(was.left, 0.005)
      expect singer.blend.right.is_near(was.right, 0.005)
    }
  }
}

test "a head stays on its pitch from waking to sleeping" {
  set_time_limit(120s)
  seed = each(1..5)
  plan = busy_plan(seed)
  sound = alone(plan, 57, :jersey, seed)
  for from in 200..plan.end() - 1500 by 400 {
    window = sound.part(from, from + 400).mono()
    expect [213.7, 220.0, 226.4].max_by(hertz => amplitude(window, hertz)) == 220.0
  }
}

test "every temper wobbles slightly around its pitch in the collar, and holds it elsewhere" {
  set_time_limit(120s)
  (pitch, hertz) = each((Pitch(69), 440.0), (Pitch(105), 3520.0))
  plan = fitting.plan([Cue { pitch, ms: 3000 }], 1)  // It's out from 2400 to 5400.
  head = Head { ..heads.hatch(pitch, 1), temper: each(Temper.all) }
  sound = recorded(plan, Singer(head, :jersey, 1.0))
  var wobbles = List<F64>()
  for from in 200..plan.end() - 1000 by 10 {
    window = sound.part(from, from + 20).mono()
    if loudness(window) < 1e-4 { continue }  // It's asleep, and between breaths.
    cents = cents_above(window, hertz)
    if 2400 <= from < 5400 { wobbles.push(cents) } else { expect cents.abs() < 1.0 }
  }

  expect wobbles.all(cents => cents.abs() <= 25.0) and wobbles.any(cents => cents.abs() > 3.0)
  expect (math.sum(wobbles) / F64(wobbles.size)).abs() < 1.0
}

test "a head's last aah has the same voice as its first" {
  plan = busy_plan(1)
  sound = alone(plan, 57, :jersey, 1)
  turns = plan.collar.turns
  vowels = [turns[0], turns[turns.size - 1]].map(turn => {
    aah = sound.part(turn.start + 60, turn.start + 160).mono()
    List.filled_by(6, at => amplitude(aah, 220.0 * F64(at + 1)) / loudness(aah))
  })

  for at, strength in vowels[0] { expect strength.is_near(vowels[1][at], 0.01) }
}

test "any head in the home chord hums louder than any other head, however high it is" {
  set_time_limit(120s)
  home = chord.Chord { root: each(0, 6), third: 4 }
  piano = List.filled_by(88, key => Pitch(21 + key))
  hums = piano.map(pitch => {
    (home.has(pitch), Singer(heads.hatch(pitch, 1), :jersey, home.share(piano, pitch)).hum_level)
  })

  softest_at_home = hums.filter(hum => hum.0).map(hum => hum.1).min() else 0.0
  expect hums.all(((is_home, level)) => is_home or 0.0 < level < softest_at_home)
}
