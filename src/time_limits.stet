// The three limits on time, and how they relate. Waking and bedtime add at most 17 s to a tune, as
// `fitting.plan` claims.
import ./wav

// The longest tune, by itself. `timing.cues` refuses a longer one.
pub const longest_tune_ms = 6 * 60 * 60 * 1000

// The longest --length, which is for the whole WAV, with its waking and its bedtime.
pub const longest_length_minutes = 360
pub const longest_length_ms = longest_length_minutes * 60_000

// The third is `wav.capacity_ms`, about 6 hours and 12 minutes, which the file's format sets. No
// request is refused by it, since the other two keep every WAV inside it.
claim longest_tune_ms + 17_000 <= wav.capacity_ms
claim longest_length_ms <= wav.capacity_ms

// No --length can hold a tune that's too long by itself. Nor can it hold one that's just short of
// that, which is only sung without --length.
claim longest_length_ms <= longest_tune_ms
