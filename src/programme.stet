// What the listener is told about the fitting.
import printf
import ./arrangement { Arrangement, Filled, Song }
import ./fitting { Fitting }
import ./heads
import ./knit { Knit }
import ./timing { Tempo }
import ./tune { Pitch }

// The whole report, in its order.
pub fn report(song: Song, arranged: Arrangement, knit: Knit, seed: Int) -> Text {
  plan = arranged.plan
  var lines = List<Text>()
  if song.title is some(title) { lines.push(book_line(title, song.tempo)) }
  lines.push(
    "One pullover in {knit.title}, one neck, {plan.heads.size.with_noun("head", "heads")}."
  )
  for pitch in plan.heads { lines.push(head_line(plan, pitch, seed)) }
  lines.push("The sleeves get {plan.sleeves.turns.size.with_noun("visit", "visits")}.")
  lines.push("The tune: {tune.written(song.steps)}")
  if slowing_line(song) is some(line) { lines.push(line) }
  if arranged.filled is some(filled) { lines.push(length_line(filled)) }
  lines.join("\n")
}

fn book_line(title: Str, tempo: Tempo) -> Text {
  // The title is from someone else's file, so it mustn't control the terminal.
  shown = printf.replace_control_chars(title.replace("\t", " "))
  "From the book: {shown}, at {tempo} beats a minute."
}

fn head_line(plan: Fitting, pitch: Pitch, seed: Int) -> Text {
  head = heads.hatch(pitch, seed)
  turns = plan.collar.turns.count(turn => turn.head == pitch).with_noun("note", "notes")
  "  {tune.pitch_name(pitch).pad_end(3)} {head.name}, who is {head.temper}, has {turns}."
}

// There's only a line if the song is sung slower than was asked.
fn slowing_line(song: Song) -> Text? {
  sung_at = timing.gentle_tempo(song.steps, song.tempo)
  if sung_at >= F64(song.tempo) { return none }
  shown = if sung_at < 1.0 { sung_at } else { sung_at.round_to(1) }
  "The hydra won't be hurried, and takes it at {shown} beats a minute."
}

fn length_line(filled: Filled) -> Text {
  "Sung {filled.times.with_noun("time", "times")}, to fill {filled.length}."
}
