// Fills a chosen length of time with a tune.
import ./fitting { Fitting }
import ./running_time
import ./time_limits { longest_length_ms }
import ./timing { Cue }

pub data Filling { plan: Fitting, times: Size }

// `needed_ms` is how long the fitting would last if the tune were sung once.
pub type TooShort { needed_ms: Int }

fn TooShort.advised_seconds(self) -> Int { @needed_ms.ceil_div(1000) }

pub TooShort is Shown {
  fn text(self) -> LogLine {
    needed = running_time.written(@advised_seconds())
    "--length is too short: it takes {needed} to wake, sing this tune once and fall asleep"
  }
}

pub data NoLengthFits {}

pub NoLengthFits is Shown {
  fn text(self) -> LogLine {
    "no --length can hold this tune: it takes over six hours to wake, sing it once and fall asleep"
  }
}

// Sings the tune as many whole times as fit, and hums away what's left.
pub fn fill(cues: [Cue], seed: Int, ms: Size) -> Filling {
  require cues.any(cue => cue.pitch is not none)
  claim if succeeds { result.plan.end() == ms and result.times >= 1 }

  // It's the usual fitting for that many times, except that bedtime may be later.
  claim if succeeds and fitting.plan(cues, seed, result.times) returns usual {
    result.plan.heads == usual.heads
      and result.plan.collar == usual.collar
      and result.plan.sleeves == usual.sleeves
      and result.plan.bedtime >= usual.bedtime
  }

  // No greater number of times would fit, and it's only refused if none would.
  claim if succeeds {
    every more: Size {
      if more > result.times and fitting.plan(cues, seed, more) returns other { other.end() > ms }
    }
  }

  claim if fails {
    every times: Size {
      if times >= 1 and fitting.plan(cues, seed, times) returns other { other.end() > ms }
    }
  }

  // A refusal advises the shortest length that holds the tune once, and --length must take it.
  claim if fails TooShort(short) {
    0 < short.advised_seconds() <= 360 * 60
      and short.advised_seconds() == fitting.plan(cues, seed).end().ceil_div(1000)
  }

  claim if fails NoLengthFits(_) { fitting.plan(cues, seed).end() > 360 * 60_000 }

  // So nobody waits through a long hum, or is refused, when there's plainly room for the tune.
  spec tune_ms = cues.sum(cue => cue.ms)
  claim if succeeds { ms < (result.times + 1) * tune_ms + 17_000 } else { ms < tune_ms + 17_000 }

  // Strays and yawns fall differently for each number of times, so one time more can even end
  // sooner. Counting down finds the most that fit.
  most = ms / timing.tune_ms(cues)
  for times in reverse 1..most + 1 {
    plan = fitting.plan(cues, seed, times)
    if plan.end() <= ms {
      return Filling { plan: plan.lingering(ms - plan.end()), times }
    }
  }

  needed_ms = fitting.plan(cues, seed).end()
  if needed_ms > longest_length_ms { fail NoLengthFits {} }
  fail TooShort { needed_ms }
}

pub proof fn advice_can_be_taken(cues: [Cue], seed: Int, ms: Size) {
  require cues.any(cue => cue.pitch is not none)
  claim if fitting.plan(cues, seed) returns _ and fill(cues, seed, ms) fails TooShort(short) {
    fill(cues, seed, short.advised_seconds() * 1000) never fails
  }
}
