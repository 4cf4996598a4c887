// Whose turn it is at something that fits one head at a time, such as the collar.
// Times are in milliseconds from the start of the fitting.
import ./tune { Pitch }

// How long a head takes to get from the middle of the pullover to an opening, or back.
pub const approach_ms = 220

// A head is known by its pitch.
pub data Turn { head: Pitch, start: Size, end: Size } where start < end

// How far into its turn the head is: the time to the nearer end, which is negative outside it.
pub fn Turn.depth(self, now: Size) -> Int { min(now - @start, @end - now) }

pub spec fn Turn.echoes(self, first: Turn, delay: Int) -> Bool {
  @head == first.head and @start == first.start + delay and @end == first.end + delay
}

fn Turn.delayed(self, ms: Size) -> Turn { Turn { ..self, start: @start + ms, end: @end + ms } }

pub type Rota { pub readonly turns: List<Turn> }
  // Each turn is over before any later one starts.
  claim every later in 0..@turns.size {
    every earlier in 0..later { @turns[earlier].end <= @turns[later].start }
  }

pub fn Rota.new() -> Rota { Rota { turns: [] } }

// When the last turn is over.
pub fn Rota.end(self) -> Size {
  claim every turn in @turns { turn.end <= result }

  @turns.last()?.end else 0
}

pub fn Rota.turns_over(self, now: Size) -> Size {
  // During a turn, it's that turn's position.
  claim every at, turn in @turns {
    if turn.start <= now < turn.end { result == at }
  }

  @turns.partition_point(turn => turn.end <= now)
}

pub fn Rota.add(edit self, turn: Turn) {
  require turn.start >= @end()
  claim @turns == old @turns + [turn]

  @turns.push(turn)
}

// Adds all of another rota's turns, each this much later.
pub fn Rota.add_delayed(edit self, other: Rota, ms: Size) {
  spec had = old @turns.size
  claim @turns.size == had + other.turns.size
  claim every at in 0..had { @turns[at] == (old @turns)[at] }
  claim every at in had..@turns.size { @turns[at].echoes(other.turns[at - had], ms) }

  for turn in other.turns { @add(turn.delayed(ms)) }
}

// The same turns, so many times over, with each time starting `period` after the last one started.
pub fn Rota.repeated(self, times: Size, period: Size) -> Rota {
  claim every time in 0..times {
    every first in @turns {
      any turn in result.turns { turn.echoes(first, time * period) }
    }
  }

  claim every turn in result.turns {
    any time in 0..times {
      any first in @turns { turn.echoes(first, time * period) }
    }
  }

  var all = Rota.new()
  for done in 0..times {
    invariant every time in 0..done {
      every first in @turns {
        any turn in all.turns { turn.echoes(first, time * period) }
      }
    }

    spec had = all.turns.size
    all.add_delayed(self, done * period)
    prove every at, first in @turns { all.turns[had + at].echoes(first, done * period) }
  }

  all
}

// How far a head has got, measured in milliseconds of travel. It's above 0 when the head is through
// the opening, 0 at the rim, and -approach_ms when the head is snug in the middle of the pullover.
pub fn Rota.reach(self, head: Pitch, now: Size) -> Int {
  claim result >= -approach_ms
  claim every turn in @turns {
    if turn.head == head { turn.depth(now) <= result }
  }

  claim result == -approach_ms
    or any turn in @turns { turn.head == head and turn.depth(now) == result }

  first = @turns.partition_point(turn => turn.end + approach_ms <= now)
  var reach = -approach_ms
  for at in first..@turns.size {
    turn = @turns[at]
    if turn.start - approach_ms >= now { break }
    if turn.head == head { reach = max(reach, turn.depth(now)) }
  }

  reach
}

// Whether the head stays snug inside for all of this time.
pub fn Rota.is_free(self, head: Pitch, from: Size, until: Size) -> Bool {
  claim result == every turn in @turns {
    turn.head != head or turn.end + approach_ms <= from or turn.start - approach_ms >= until
  }

  first = @turns.partition_point(turn => turn.end + approach_ms <= from)
  for at in first..@turns.size {
    turn = @turns[at]
    if turn.start - approach_ms >= until { break }
    if turn.head == head { return false }
  }

  true
}

pub proof fn only_one_head_is_through(rota: Rota, one: Pitch, other: Pitch, now: Size) {
  claim if rota.reach(one, now) > 0 and rota.reach(other, now) > 0 { one == other }
}

pub proof fn a_head_is_through_for_exactly_its_turns(rota: Rota, head: Pitch, now: Size) {
  claim (rota.reach(head, now) > 0)
    == any turn in rota.turns { turn.head == head and turn.start < now < turn.end }
}

pub proof fn no_head_jumps(rota: Rota, head: Pitch, now: Size, next: Size) {
  require next == now + 1
  claim -1 <= rota.reach(head, next) - rota.reach(head, now) <= 1
}

test "a head comes up, dips to the rim to repeat its note, and slides back" {
  var collar = Rota.new()
  collar.add(Turn { head: 60, start: 1000, end: 1400 })
  collar.add(Turn { head: 60, start: 1400, end: 1800 })
  collar.add(Turn { head: 64, start: 1800, end: 2200 })

  times: List<Size> = [0, 900, 1000, 1200, 1400, 1450, 1800, 1900, 3000]
  expect times.map(now => collar.reach(60, now)) == [-220, -100, 0, 200, 0, 50, 0, -100, -220]
  expect times.map(now => collar.reach(64, now))
    == [-220, -220, -220, -220, -220, -220, 0, 100, -220]
}
