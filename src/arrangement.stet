// Turns the song that was asked for into a plan, with or without --length.
import ./filling { Filling, NoLengthFits }
import ./fitting { Fitting }
import ./running_time { RunningTime }
import ./timing { Tempo }
import ./tune { Step }
import ./wav

// A tune, wherever it came from, and the tempo that's asked of it. Only a book gives a title.
pub data Song { steps: List<Step>, tempo: Tempo, title: Text? = none }

// The song is sung this many times, to fill this length.
pub data Filled { times: Size, length: RunningTime }

pub data Arrangement { plan: Fitting, filled: Filled? = none }

pub fn arrange(song: Song, seed: Int, length: RunningTime?) -> Arrangement {
  claim if succeeds { result.plan.end() <= wav.capacity_ms }
  claim if succeeds and length is some(asked) { result.plan.end() == asked.ms }

  if length is some(asked) { return to_length(song, seed, asked) }
  Arrangement { plan: fitting.plan(timing.cues(song.steps, song.tempo), seed) }
}

fn to_length(song: Song, seed: Int, length: RunningTime) -> Arrangement {
  claim if succeeds { result.plan.end() == length.ms }

  // A tune that's too long by itself is over the longest --length too. It gets the same refusal as
  // one that's only over with its waking and bedtime, since no other length would help either.
  cues = timing.cues(song.steps, song.tempo) catch _ { fail NoLengthFits {} }
  Filling { plan, times } = filling.fill(cues, seed, length.ms)
  Arrangement { plan, filled: Filled { times, length } }
}
