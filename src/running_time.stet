// How long a whole WAV lasts, and the way that it's written: "20:00".

const longest_minutes = 360
pub const longest_ms = longest_minutes * 60_000

pub type RunningTime { pub readonly ms: Size, written: Text } where 0 < ms <= longest_ms

pub RunningTime is Shown {
  fn text(self) -> Text { @written }
}

pub RunningTime is FromText {
  misfit = "must be minutes and seconds, like 20:00, above zero and at most 360:00"

  fn read(text: Str) -> RunningTime? {
    (before, some(after)) = text.cut(':') else return none
    minutes = try before.parse_digits_max(10, longest_minutes)
    seconds = try after.parse_digits_max(10, 59)
    ms = (minutes * 60 + seconds) * 1000
    if after.size != 2 or ms == 0 or ms > longest_ms { return none }
    RunningTime { ms, written: text }
  }
}
