// The plan of the whole fitting: which heads there are, and when each one does what.
// Times are in milliseconds.
import ./rota { Rota, Turn, approach_ms }
import ./timing { Cue }
import ./tune { Pitch }

// The heads hum by themselves for this long before the first note.
const prelude_ms = 2400

// From bedtime to the end.
const falling_asleep_ms = 8000

pub type Fitting {
  pub readonly heads: List<Pitch>,
  pub readonly collar: Rota,
  pub readonly bedtime: Size,
}
  claim every turn in @collar.turns { turn.end + approach_ms <= @bedtime }

pub fn Fitting.end(self) -> Size { @bedtime + falling_asleep_ms }

// The different pitches of the tune, from low to high.
fn heads_for(cues: [Cue]) -> List<Pitch> {
  claim every pitch: Pitch {
    result.has(pitch) == any cue in cues { cue.pitch == pitch }
  }

  claim every at in 1..result.size { result[at - 1] < result[at] }

  var heads = List<Pitch>()
  for pitch in 21..109 {
    if cues.any(cue => cue.pitch == pitch) { heads.push(pitch) }
  }

  heads
}

// When the tune reaches the cue at this position.
spec fn due(cues: [Cue], at: Int) -> Int {
  if at <= 0 or at > cues.size { prelude_ms } else { due(cues, at - 1) + cues[at - 1].ms }
}

// The turn is for this cue's head, and lasts from when the cue is due until the next one is.
spec fn sings(turn: Turn, cues: [Cue], at: Int) -> Bool {
  0 <= at < cues.size
    and cues[at].pitch == turn.head
    and turn.start == due(cues, at)
    and turn.end == due(cues, at + 1)
}

fn collar_for(cues: [Cue]) -> Rota {
  var collar = Rota.new(), now: Size = prelude_ms
  for cue in cues {
    if cue.pitch is some(head) { collar.add(Turn { head, start: now, end: now + cue.ms }) }
    now += cue.ms
  }

  collar
}

pub fn plan(cues: [Cue]) -> Fitting {
  // There's one head for each different pitch.
  claim every pitch: Pitch {
    result.heads.has(pitch) == any cue in cues { cue.pitch == pitch }
  }

  claim every at in 1..result.heads.size { result.heads[at - 1] < result.heads[at] }

  // Every note gets its turn at the collar, on time, and there are no other turns.
  claim every at in 0..cues.size {
    cues[at].pitch is none or any turn in result.collar.turns { sings(turn, cues, at) }
  }

  claim every turn in result.collar.turns {
    any at in 0..cues.size { sings(turn, cues, at) }
  }

  collar = collar_for(cues)
  tune_end = prelude_ms + cues.sum(cue => Int(cue.ms))
  Fitting { heads: heads_for(cues), collar, bedtime: max(tune_end, collar.end() + approach_ms) }
}

pub proof fn it_ends_with_every_head_inside(fitting: Fitting, head: Pitch, now: Size) {
  require now >= fitting.bedtime
  claim fitting.collar.reach(head, now) == -approach_ms
}
