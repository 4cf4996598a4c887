// Turns a tune's beats into milliseconds.
import ./time_limits { longest_tune_ms }
import ./tune { Pitch, Step }

// Beats a minute.
pub type Tempo = Int where it >= 1, "must be at least 1"

// The least time in which a head can pop out, be heard and duck back without a jolt.
const shortest_note_ms = 150.0

// A step of the tune, and how long it lasts.
pub data Cue { pitch: Pitch?, ms: Size } where pitch is none or ms > 0

// How long the tune lasts, when it's sung once.
pub fn tune_ms(cues: [Cue]) -> Int {
  claim result == cues.sum(cue => cue.ms)

  cues.sum(cue => Int(cue.ms))
}

pub type TooLong {}

pub TooLong is Shown {
  fn text(self) -> LogLine {
    "that would take over six hours to sing, and wouldn't fit in a WAV"
  }
}

// The tempo that the hydra will really sing at. It won't be hurried, so if any note would be too
// short it slows the whole tune, which keeps the rhythm.
pub fn gentle_tempo(steps: [Step], asked: Tempo) -> F64 {
  // It's the fastest tempo, up to the one asked for, that gives every note 150 ms.
  claim result <= F64(asked)
  claim every step in steps {
    step.pitch is none or result <= step.beats * 60_000.0 / 150.0
  }

  claim result == F64(asked) or any step in steps {
    step.pitch is not none and result == step.beats * 60_000.0 / 150.0
  }

  var tempo = F64(asked)
  for step in steps {
    if step.pitch is not none { tempo = min(tempo, step.beats * 60_000.0 / shortest_note_ms) }
  }

  tempo
}

// The cue is as long as the step's beats at this tempo, to the nearest millisecond.
spec fn keeps_time(cue: Cue, step: Step, tempo: F64) -> Bool {
  opaque
  (F64(cue.ms) - step.beats / tempo * 60_000.0).abs() <= 0.501
}

fn rounded(ms: F64, most: Int) -> Int? {
  require 0 <= most <= longest_tune_ms
  claim if result is some(whole) { 0 <= whole <= most and (F64(whole) - ms).abs() <= 0.501 }

  ms.round().to_int(0, most)
}

pub fn cues(steps: [Step], asked: Tempo) -> List<Cue> {
  claim if succeeds {
    result.size == steps.size and every at in 0..steps.size { result[at].pitch == steps[at].pitch }
  }

  // The whole tune has one tempo, rests and all.
  claim if succeeds {
    every at in 0..steps.size {
      keeps_time(result[at], steps[at], gentle_tempo(steps, asked))
    }
  }

  claim if succeeds { result.sum(cue => cue.ms) <= 6 * 60 * 60 * 1000 }

  tempo = gentle_tempo(steps, asked)
  var timed = List<Cue>(), ms_left = longest_tune_ms
  for done, step in steps {
    invariant timed.size == done

    ms = rounded(step.beats / tempo * 60_000.0, ms_left) else fail TooLong {}
    timed.push(Cue { pitch: step.pitch, ms })
    ms_left -= ms
  }

  timed
}

// The prover only follows rounding for numbers of a moderate size, so the tests try the others.
pub proof fn no_note_is_hurried(steps: [Step], asked: Tempo, at: Size) {
  require at < steps.size, steps[at].pitch is not none
  require every step in steps { 1e-9 <= step.beats <= 1e9 }
  claim if cues(steps, asked) returns timed { timed[at].ms >= 150 }

  spec tempo = gentle_tempo(steps, asked)
  prove 1e-9 <= tempo
  prove steps[at].beats / tempo * 60_000.0 >= 149.9
}
