// Tunes, and the way that they're written: "C4 E G:2 r:1/2 Bb3:1.5".

// A key of the piano, by its MIDI number. Middle C is 60.
pub type Pitch = Int where 21 <= it <= 108

pub type Beats = F64 where it > 0.0 and it.is_finite()

// A note, or a rest if it has no pitch.
pub data Step { pitch: Pitch?, beats: Beats }

pub type Tune = List<Step> where it.any(step => step.pitch is not none)

pub type TuneError = not_a_note(Text) | out_of_range(Text) | bad_length(Text) | no_notes

pub TuneError is Shown {
  fn text(self) -> LogLine {
    match self {
      :not_a_note(word) => "{word} isn't a note: write them like C, F#4, Bb3:2, or r for a rest"
      :out_of_range(word) => "no head can reach {word}: they sing from A0 to C8"
      :bad_length(word) => "{word} needs a length above zero after its colon, like 2, 1.5 or 1/3"
      :no_notes => "the tune has no notes, so the hydra has no heads"
    }
  }
}

const names: List<Text> = ["C", "C#", "D", "Eb", "E", "F", "F#", "G", "Ab", "A", "Bb", "B"]
const separators = ascii_set(" \t\r\n,|")

pub table semitones_above_c(letter: u8) -> Int? {
  'c'  => 0
  'd'  => 2
  'e'  => 4
  'f'  => 5
  'g'  => 7
  'a'  => 9
  'b'  => 11
  else => none
}

pub fn hertz(pitch: Pitch) -> F64 { 440.0 * (F64(pitch - 69) / 12.0).exp2() }

pub fn pitch_name(pitch: Pitch) -> Text { "{names[pitch % 12]}{pitch / 12 - 1}" }

// Returns the MIDI number of a name such as "F#4", whether or not the piano has that key.
fn key_number(name: [u8]) -> Int? {
  natural = try semitones_above_c((try name.first()).lower_ascii())
  (shift, rest) = match name.get(1) {
    some('#') => (1, name[2..])
    some('b') => (-1, name[2..])
    else => (0, name[1..])
  }

  octave = match rest {
    [] => 4
    [digit] => Int(try digit.to_digit(10))
    else => return none
  }

  12 * (octave + 1) + natural + shift
}

fn parse_beats(text: Str) -> Beats? {
  (above, below) = text.cut('/')
  numerator = try Beats.of(try above.to_float())
  denominator = try Beats.of(try (below else "1").to_float())
  Beats.of(numerator / denominator)
}

fn parse_step(word: Str) -> Step {
  (name, length) = word.cut(':')
  beats = parse_beats(length else "1") else fail TuneError.bad_length(word)
  if name == "r" or name == "R" { return Step { pitch: none, beats } }
  number = key_number(name) else fail TuneError.not_a_note(word)
  pitch = Pitch.of(number) else fail TuneError.out_of_range(word)
  Step { pitch, beats }
}

pub fn parse(text: Str) -> Tune {
  var steps = List<Step>()
  for word in text.split_in(separators) {
    if not word.is_empty() { steps.push(parse_step(word)) }
  }

  Tune.of(steps) else fail TuneError.no_notes
}

fn Step.written(self) -> Text {
  name: Text = if @pitch is some(pitch) { pitch_name(pitch) } else { "r" }
  if @beats == 1.0 { name } else { "{name}:{@beats}" }
}

// Writes a tune in the way that `parse` reads it.
pub fn written(steps: [Step]) -> Text { steps.map(step => step.written()).join(" ") }
