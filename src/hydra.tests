import math
import ./listening { Recording, amplitude, brightness, loudness }
import ./lullaby
import ./rota { approach_ms }
import ./samples { plan_of }
import ./timing
import ./tune

fn listen(plan: Fitting, wool: Knit = :jersey, seed: Int = 1) -> Recording {
  var bytes = List<u8>()
  record(plan, wool, seed, piece => bytes.extend(piece))
  listening.decode(bytes)
}

test "all the heads hum together, each at its own pitch" {
  chord = listen(plan_of("A3 C#4 E4")).part(1700, 2150).mono()
  for hertz in [220.0, 277.18, 329.63] {
    expect amplitude(chord, hertz) > 0.015
    expect amplitude(chord, hertz * 1.0595) < 0.001
  }

  expect loudness(chord) < 0.1
}

test "the home chord stands out in the hum" {
  hum = listen(plan_of("D3 F3 E3 G3 C3:4"), seed: each(1..4)).part(1700, 2150).mono()
  for at_home in [130.81, 164.81, 196.0] {
    expect amplitude(hum, at_home) > 1.3 * max(amplitude(hum, 146.83), amplitude(hum, 174.61))
  }
}

test "a head brightens and swells on its way up the collar, and dulls on its way back" {
  sound = listen(plan_of("A3:2"))  // It's out from 2400 to 3400.
  stages = [2000, 2360, 2900, 3400, 3800].map(at => sound.part(at, at + 40).mono())
  bright = stages.map(stage => brightness(stage))
  expect bright[0] < bright[1] < bright[2] and bright[2] > bright[3] > bright[4]
  expect bright[2] > 2.0 * bright[0]
  expect loudness(stages[2]) > 2.0 * max(loudness(stages[0]), loudness(stages[4]))
}

test "a high head's aah is brighter than its hum too" {
  sound = listen(plan_of(each("E5:2", "G5:2", "C7:2", "C8:2")), each(:jersey, :lace))
  (hum, aah) = (sound.part(2000, 2040).mono(), sound.part(2900, 2940).mono())
  expect brightness(aah) > 1.1 * brightness(hum)
}

test "in every knit, the strongest pitch during each note is that note" {
  set_time_limit(120s)
  plan = plan_of(each("E D C D E E E:2", "C:1/2 C# D:1/2 G r G:1/2 F#", "C2 C7 G2 G5 A3"))
  sound = listen(plan, each(Knit.all))
  for turn in plan.collar.turns {
    note = sound.part(turn.start, turn.end).mono()
    expect plan.heads.max_by(pitch => amplitude(note, tune.hertz(pitch))) == turn.head
  }
}

// These seeds came closest in a search of 400. With 9 and 304 another head is nearly as strong in
// one ear, and with 73 and 308 a note's own second harmonic is stronger than the note.
test "in both ears, a note is stronger than any other head, but for its own octave" {
  set_time_limit(120s)
  seed = each(9, 73, 304, 308)
  plan = fitting.plan(timing.cues(lullaby.compose(seed), 88), seed)
  sound = listen(plan, each(:lace, :jersey), seed)
  for turn in plan.collar.turns {
    note = sound.part(turn.start, turn.end)
    rivals = plan.heads.filter(head => head - turn.head != 12)
    for ear in [note.left, note.right] {
      expect rivals.max_by(pitch => amplitude(ear, tune.hertz(pitch))) == turn.head
    }
  }
}

test "each knit muffles the chord more than the last, and the rib makes it purr" {
  plan = plan_of("A3 C#4 E4")
  chords = Knit.all.map(wool => listen(plan, wool).part(1700, 2180).mono())
  bright = chords.map(chord => brightness(chord))
  for at in 1..bright.size { expect bright[at] < 0.9 * bright[at - 1] }

  // A purr is a flutter in the sound's power.
  flutters = chords.map(chord => {
    amplitude(chord.map(sample => sample * sample), 25.0) / loudness(chord).powi(2)
  })

  expect flutters[Int(Knit.lace)] < 0.1 and flutters[Int(Knit.rib)] > 1.0
}

test "strays hoot softly at their own pitch, far to one side and then the other" {
  plan = plan_of("C4 r:30 A4")
  sound = listen(plan)
  var sides = List<Bool>()
  for trip in plan.sleeves.turns.filter(trip => trip.end < 17_000) {
    hoot = sound.part(trip.start + 650, trip.start + 850)
    left = amplitude(hoot.left, tune.hertz(trip.head))
    right = amplitude(hoot.right, tune.hertz(trip.head))
    expect 0.06 < max(left, right) < 0.16 and max(left, right) > 5.0 * min(left, right)
    sides.push(left > right)
  }

  expect sides.size >= 2 and sides[0] != sides[1]
}

test "a yawn opens up under the wool, at the head's own pitch" {
  plan = plan_of("A3")
  sound = listen(plan)
  start = plan.yawns.turns[0].start
  yawn = sound.part(start + 600, start + 900).mono()
  expect brightness(yawn) > 1.2 * brightness(sound.part(start - 300, start).mono())
  expect amplitude(yawn, 220.0) > 20.0 * max(amplitude(yawn, 207.65), amplitude(yawn, 233.08))
}

test "the hum dies away, and the sound starts and ends in silence" {
  plan = plan_of("C E G")
  sound = listen(plan, each(Knit.all))
  levels = [plan.bedtime, plan.end() - 6000, plan.end() - 2500].map(
    at => loudness(sound.part(at, at + 2000).mono())
  )
  expect levels[0] > 2.0 * levels[1] and levels[1] > 2.0 * levels[2] > 0.0
  expect loudness(sound.part(0, 2).mono()) == 0.0
  expect loudness(sound.part(plan.end() - 100, plan.end()).mono()) == 0.0
}

// It has long notes and the quickest ones, repeats, a rest, wide leaps and time for a stray.
const busy_tune = "A3:3 A3:0.3 C:0.3 A3:0.3 r:2 E C E C7 A2 E:4"

// Whether any head may be rubbing past the wool, on its way along the collar or a sleeve.
fn is_anybody_moving(plan: Fitting, ms: Int) -> Bool {
  plan.sleeves.turns.any(trip => trip.start <= ms <= trip.end) or plan.collar.turns.any(turn => {
    turn.start - approach_ms <= ms <= turn.start or turn.end <= ms <= turn.end + approach_ms
  })
}

test "the finished WAV has no click, but for tiny crackles while a head is moving" {
  set_time_limit(120s)
  plan = plan_of(busy_tune)
  sound = listen(plan, each(Knit.all), seed: each(1, 2))
  for ms in 1..plan.end() {
    limit = if is_anybody_moving(plan, ms) or is_anybody_moving(plan, ms - 1) {
      0.03
    } else {
      0.003
    }

    expect (ms, sound.part(ms - 1, ms + 1).sharpest_click() < limit) == (ms, true)
  }
}

// The wool's noises as the room hears them, with no voices. wool.tests checks these by themselves.
fn noises(plan: Fitting, wool: Knit) -> Recording {
  var parts = Hydra(plan, wool, 1), sound = Recording { left: [], right: [] }
  for now in 1..=plan.end() {
    poses = plan.heads.map(head => Pose.of(plan, head, now))
    var block = Block {}, rubbed = 0.0
    for at, pose in poses { rubbed += parts.fidgets[at].stir(pose, wool, edit block) }
    awake = math.sum_of(poses, pose => pose.presence * (1.0 - pose.asleep)) / F64(poses.size)
    parts.pullover.purr(awake, F64(now) / 1000.0, edit block)
    parts.pullover.crackle(rubbed, edit block)
    parts.room.ring(edit block)
    sound.add(block)
  }

  sound
}

test "no click in the finished WAV hides behind a rustle or a crackle" {
  set_time_limit(120s)
  (plan, wool) = (plan_of(busy_tune), each(Knit.lace, :rib))
  expect listen(plan, wool).without(noises(plan, wool)).sharpest_click() < 1e-4
}

test "a head has the same voice in every tune" (seed: Int) {
  alone = Hydra(plan_of("E"), :jersey, seed).singers[0]
  in_company = Hydra(plan_of("G C2 E"), :jersey, seed).singers[1]
  pose = Pose.of(plan_of("E"), 64, 2650)
  aahs = [alone, in_company].map(singer => {
    var singing = copy singer, block = Block {}
    for _ in 0..10 { singing.sing(pose, 2.65, edit block) }
    block
  })

  expect loudness(aahs[0].left) > 0.0 and aahs[0] == aahs[1]
}
