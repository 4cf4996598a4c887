// The plan of the whole fitting: which heads there are, and when each one does what.
// Times are in milliseconds.
import random { Rng }
import ./chord { Chord }
import ./rota { Rota, Turn, approach_ms }
import ./seeding
import ./timing { Cue }
import ./tune { Pitch }

// The heads hum by themselves for this long before the first note.
const prelude_ms = 2400

// A trip down a sleeve and back.
pub const stray_ms = 2000

// Bedtime starts with a few yawns. Then the heads drop off one by one, and their snores fade.
pub const yawn_ms = 1500
const most_yawns = 2
const dropping_off_ms = 3000
const snoring_ms = 5000

pub type Fitting {
  pub readonly heads: List<Pitch>,
  pub readonly home: Chord,
  pub readonly collar: Rota,
  pub readonly sleeves: Rota,
  pub readonly bedtime: Size,
  pub readonly yawns: Rota,
  sleepiest_first: List<Pitch>,
}
  claim every turn in @collar.turns { turn.end + approach_ms <= @bedtime }
  claim every trip in @sleeves.turns { trip.end <= @bedtime }
  claim every trip in @sleeves.turns { @collar.is_free(trip.head, trip.start, trip.end) }
  claim @sleepiest_first.size <= 88
  claim every head in @heads { @sleepiest_first.has(head) }
  claim every later in 0..@sleepiest_first.size {
    every earlier in 0..later {
      if @home.has(@sleepiest_first[earlier]) { @home.has(@sleepiest_first[later]) }
    }
  }

fn Fitting.lights_out(self) -> Size { max(@bedtime, @yawns.end()) }

pub fn Fitting.drops_off_at(self, head: Pitch) -> Size {
  claim @bedtime <= result

  place = @sleepiest_first.find(head) else panic("every head gets sleepy")
  @lights_out() + dropping_off_ms * place / @sleepiest_first.size
}

pub fn Fitting.end(self) -> Int {
  claim result > @bedtime

  @lights_out() + dropping_off_ms + snoring_ms
}

// The same fitting, but the heads hum for this much longer before bedtime.
pub fn Fitting.lingering(self, ms: Size) -> Fitting {
  claim result.end() == @end() + ms and result.bedtime == @bedtime + ms

  var yawns = Rota.new()
  yawns.add_delayed(@yawns, ms)
  Fitting { ..self, bedtime: @bedtime + ms, yawns }
}

// The different pitches of the tune, from low to high.
fn heads_for(cues: [Cue]) -> List<Pitch> {
  claim every pitch: Pitch {
    result.has(pitch) == any cue in cues { cue.pitch == pitch }
  }

  claim every at in 1..result.size { result[at - 1] < result[at] }
  claim result.size <= 88

  var heads = List<Pitch>()
  for pitch in 21..109 {
    if cues.any(cue => cue.pitch == pitch) { heads.push(pitch) }
  }

  heads
}

// When the tune reaches the cue at this position.
spec fn due(cues: [Cue], at: Int) -> Int {
  if at <= 0 or at > cues.size { prelude_ms } else { due(cues, at - 1) + cues[at - 1].ms }
}

// The turn is for this cue's head, and lasts from when the cue is due until the next one is, in a
// singing of the tune that starts `delay` after the first.
spec fn sings(turn: Turn, cues: [Cue], at: Int, delay: Int) -> Bool {
  0 <= at < cues.size
    and cues[at].pitch == turn.head
    and turn.start == due(cues, at) + delay
    and turn.end == due(cues, at + 1) + delay
}

fn collar_for(cues: [Cue]) -> Rota {
  claim every at in 0..cues.size {
    cues[at].pitch is none or any turn in result.turns { sings(turn, cues, at, 0) }
  }

  claim every turn in result.turns {
    any at in 0..cues.size { sings(turn, cues, at, 0) }
  }

  claim every turn in result.turns { turn.end <= prelude_ms + cues.sum(cue => cue.ms) }

  var collar = Rota.new(), now: Size = prelude_ms
  for done, cue in cues {
    invariant now == due(cues, done)

    // Each note so far has its turn.
    invariant every at in 0..done {
      cues[at].pitch is none or any turn in collar.turns { sings(turn, cues, at, 0) }
    }

    // Each turn so far is for one of those notes.
    invariant every turn in collar.turns {
      any at in 0..done { sings(turn, cues, at, 0) }
    }

    if cue.pitch is some(head) { collar.add(Turn { head, start: now, end: now + cue.ms }) }
    now += cue.ms
  }

  collar
}

// Now and then, sends a head that isn't needed down a sleeve. If the tune keeps them all too busy,
// one goes just after it.
fn sleeves_for(heads: [Pitch], collar: Rota, edit rng: Rng) -> Rota {
  claim every trip in result.turns { collar.is_free(trip.head, trip.start, trip.end) }
  claim heads.is_empty() or not result.turns.is_empty()
  claim every trip in result.turns { heads.has(trip.head) }
  claim every trip in result.turns { trip.end <= collar.end() + approach_ms + stray_ms }

  var sleeves = Rota.new(), start: Size = prelude_ms + 800 + rng.below(2000)
  while start < collar.end() {
    end = start + stray_ms
    idle = heads.filter(head => collar.is_free(head, start, end))
    if rng.choice(idle) is some(head) {
      sleeves.add(Turn { head, start, end })
      start = end + 2500 + rng.below(4000)
    } else {
      start += 250
    }
  }

  if sleeves.turns.is_empty() and rng.choice(heads) is some(head) {
    after = collar.end() + approach_ms
    sleeves.add(Turn { head, start: after, end: after + stray_ms })
  }

  sleeves
}

// A yawn is catching, so each one sets off the next.
fn yawns_for(heads: [Pitch], bedtime: Size, edit rng: Rng) -> Rota {
  claim every yawn in result.turns { bedtime <= yawn.start and yawn.end <= bedtime + 4000 }

  var yawns = Rota.new(), start: Size = bedtime + 400
  for head in rng.sample(heads, most_yawns) {
    yawns.add(Turn { head, start, end: start + yawn_ms })
    start += yawn_ms + rng.below(200)
  }

  yawns
}

// The tune is sung so many times, each straight after the last.
pub fn plan(cues: [Cue], seed: Int, times: Size = 1) -> Fitting {
  require times >= 1

  spec tune_ms = cues.sum(cue => cue.ms)

  // There's one head for each different pitch.
  claim every pitch: Pitch {
    result.heads.has(pitch) == any cue in cues { cue.pitch == pitch }
  }

  claim every at in 1..result.heads.size { result.heads[at - 1] < result.heads[at] }

  // Each time, every note gets its turn at the collar, on time, and there are no other turns.
  claim every time in 0..times {
    every at in 0..cues.size {
      cues[at].pitch is none
        or any turn in result.collar.turns { sings(turn, cues, at, time * tune_ms) }
    }
  }

  claim every turn in result.collar.turns {
    any time in 0..times {
      any at in 0..cues.size { sings(turn, cues, at, time * tune_ms) }
    }
  }

  // Somebody always finds a sleeve.
  claim result.heads.is_empty() or not result.sleeves.turns.is_empty()
  claim every trip in result.sleeves.turns { result.heads.has(trip.head) }

  // Nobody goes to bed until the last time is over, with any closing rest.
  claim result.bedtime >= prelude_ms + times * tune_ms

  // Waking and bedtime add little to the tune, so the longest one still fits in a WAV.
  claim result.end() <= times * tune_ms + 17_000

  var rng = seeding.rng_for(:plan, seed)
  heads = heads_for(cues)
  collar = collar_for(cues).repeated(times, timing.tune_ms(cues))
  sleeves = sleeves_for(heads, collar, edit rng)
  tune_end = prelude_ms + times * timing.tune_ms(cues)
  bedtime = max(tune_end, max(collar.end() + approach_ms, sleeves.end()))
  yawns = yawns_for(heads, bedtime, edit rng)

  // As the heads drop off, the hum clears to the home chord, and then to its lowest note.
  home = chord.home(collar.turns)
  sleepiest_first = heads.sorted_by(head => (home.has(head), -head))
  Fitting { heads, home, collar, sleeves, bedtime, yawns, sleepiest_first }
}

pub proof fn a_stray_is_nowhere_near_the_collar(fitting: Fitting, head: Pitch, now: Size) {
  require fitting.sleeves.reach(head, now) > 0
  claim fitting.collar.reach(head, now) == -approach_ms
}

pub proof fn it_ends_with_every_head_inside(fitting: Fitting, head: Pitch, now: Size) {
  require now >= fitting.bedtime
  claim fitting.sleeves.reach(head, now) <= 0
  claim fitting.collar.reach(head, now) == -approach_ms
}

pub proof fn the_home_chord_falls_asleep_last(fitting: Fitting, homely: Pitch, other: Pitch) {
  require fitting.heads.has(homely), fitting.home.has(homely)
  require fitting.heads.has(other), not fitting.home.has(other)
  claim if fitting.drops_off_at(other) returns early and fitting.drops_off_at(homely) returns late {
    early < late
  }
}
