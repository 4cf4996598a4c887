// Fills a chosen length of time with a tune.
import ./fitting { Fitting }
import ./timing { Cue }

pub data Filling { plan: Fitting, times: Size }

// `needed_ms` is how long the fitting would last if the tune were sung once.
pub type TooShort { needed_ms: Int }

pub TooShort is Shown {
  fn text(self) -> LogLine {
    seconds = @needed_ms.ceil_div(1000)
    needed: LogLine = "{seconds / 60}:{(seconds % 60).zero_pad(2)}"
    "--length is too short: it takes {needed} to wake, sing this tune once and fall asleep"
  }
}

// Sings the tune as many whole times as fit, and hums away what's left.
pub fn fill(cues: [Cue], seed: Int, ms: Size) -> Filling {
  require cues.any(cue => cue.pitch is not none)

  // Strays and yawns fall differently for each number of times, so one time more can even end
  // sooner. Counting down finds the most that fit.
  most = ms / cues.sum(cue => Int(cue.ms))
  for times in reverse 1..most + 1 {
    plan = fitting.plan(cues, seed, times)
    if plan.end() <= ms {
      return Filling { plan: plan.lingering(ms - plan.end()), times }
    }
  }

  fail TooShort { needed_ms: fitting.plan(cues, seed).end() }
}
