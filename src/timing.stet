// Turns a tune's beats into milliseconds.
import ./tune { Pitch, Step }

// Beats a minute.
pub type Tempo = Int where it >= 1, "must be at least 1"

// The least time in which a head can pop out, be heard and duck back without a jolt.
const shortest_note_ms = 150.0

// A WAV file can hold a little more than this, which leaves room for waking and for sleep.
const longest_tune_ms = 6 * 60 * 60 * 1000

// A step of the tune, and how long it lasts.
pub data Cue { pitch: Pitch?, ms: Size } where pitch is none or ms > 0

pub type TooLong {}

pub TooLong is Shown {
  fn text(self) -> LogLine {
    "that would take over six hours to sing, and wouldn't fit in a WAV"
  }
}

// The tempo that the hydra will really sing at. It won't be hurried, so if any note would be too
// short it slows the whole tune, which keeps the rhythm.
pub fn gentle_tempo(steps: [Step], asked: Tempo) -> F64 {
  var tempo = F64(asked)
  for step in steps {
    if step.pitch is not none { tempo = min(tempo, step.beats * 60_000.0 / shortest_note_ms) }
  }

  tempo
}

pub fn cues(steps: [Step], asked: Tempo) -> List<Cue> {
  claim if succeeds {
    result.size == steps.size and every at in 0..steps.size { result[at].pitch == steps[at].pitch }
  }

  tempo = gentle_tempo(steps, asked)
  var timed = List<Cue>(), ms_left = longest_tune_ms
  for step in steps {
    ms = (step.beats / tempo * 60_000.0).round().to_int(0, ms_left) else fail TooLong {}
    timed.push(Cue { pitch: step.pitch, ms })
    ms_left -= ms
  }

  timed
}
