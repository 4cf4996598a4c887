// How long a whole WAV lasts, and the way that it's written: "20:00".
import ./time_limits { longest_length_minutes, longest_length_ms }

pub type RunningTime { pub readonly ms: Size, as_given: Text } where 0 < ms <= longest_length_ms

pub RunningTime is Shown {
  fn text(self) -> Text { @as_given }
}

pub RunningTime is FromText {
  misfit = "must be minutes and seconds, like 20:00, above zero and at most 360:00"

  fn read(text: Str) -> RunningTime? {
    (before, some(after)) = text.cut(':') else return none
    minutes = try before.parse_digits_max(10, longest_length_minutes)
    seconds = try after.parse_digits_max(10, 59)
    ms = (minutes * 60 + seconds) * 1000
    if after.size != 2 or ms == 0 or ms > longest_length_ms { return none }
    RunningTime { ms, as_given: text }
  }
}

// Writes a time in the way that `RunningTime.read` reads it.
pub fn written(seconds: Int) -> LogLine { "{seconds / 60}:{(seconds % 60).zero_pad(2)}" }
