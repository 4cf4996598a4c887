// What the listener is told about the fitting.
import printf
import ./fitting { Fitting }
import ./heads
import ./knit { Knit }
import ./running_time { RunningTime }
import ./timing { Tempo }
import ./tune { Step }

pub fn book_line(title: Str, tempo: Tempo) -> Text {
  // The title is from someone else's file, so it mustn't control the terminal.
  shown = printf.replace_control_chars(title.replace("\t", " "))
  "From the book: {shown}, at {tempo} beats a minute."
}

pub fn length_line(times: Size, length: RunningTime) -> Text {
  "Sung {times.with_noun("time", "times")}, to fill {length}."
}

pub fn notes(steps: [Step], tempo: Tempo, fitting: Fitting, knit: Knit, seed: Int) -> Text {
  var lines: List<Text> = [
    "One pullover in {knit.title}, one neck, {fitting.heads.size.with_noun("head", "heads")}.",
  ]
  for pitch in fitting.heads {
    head = heads.hatch(pitch, seed)
    turns = fitting.collar.turns.count(turn => turn.head == pitch).with_noun("note", "notes")
    lines.push(
      "  {tune.pitch_name(pitch).pad_end(3)} {head.name}, who is {head.temper}, has {turns}."
    )
  }

  lines.push("The sleeves get {fitting.sleeves.turns.size.with_noun("visit", "visits")}.")
  lines.push("The tune: {tune.written(steps)}")
  sung_at = timing.gentle_tempo(steps, tempo)
  if sung_at < F64(tempo) {
    shown = if sung_at < 1.0 { sung_at } else { sung_at.round_to(1) }
    lines.push("The hydra won't be hurried, and takes it at {shown} beats a minute.")
  }

  lines.join("\n")
}
