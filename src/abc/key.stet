// Key signatures, as a K: field names them.

// How many sharps a key has. Flats count as negative.
pub type Signature = Int where -7 <= it <= 7

// Each letter is a fifth above the last. Sharps are added from the left, and flats from the right.
const circle_of_fifths = "FCGDAEB"

// How many sharps each mode has when it starts on C.
table Mode   | sharps: Int {
  lydian     | 1
  major      | 0
  ionian     | 0
  mixolydian | -1
  dorian     | -2
  minor      | -3
  aeolian    | -3
  phrygian   | -4
  locrian    | -5
}

fn parse_mode(word: Str) -> Mode? {
  if word == "" { return :major }
  if word == "m" { return :minor }
  if word.size < 3 { return none }
  Mode.all.first_where(mode => mode.name.starts_with(word))
}

// A clef only says how the notes are drawn.
fn without_clef(value: Str) -> Str {
  last = value.words().last() else return value
  if last is not "clef=treble" | "clef=alto" | "clef=tenor" | "clef=bass" { return value }
  value.trim_suffix(last).trim_end()
}

// Reads a key such as "Bb", "F#m", "D Mixolydian" or "G clef=treble".
pub fn parse(value: Str) -> Signature? {
  name = without_clef(value)
  if name.lower_ascii() == "none" { return 0 }
  fifths_above_c = (try circle_of_fifths.bytes.find(try name.get(0))) - 1
  (sharps, rest) = match name.get(1) {
    some('#') => (7, name[2..])
    some('b') => (-7, name[2..])
    else => (0, name[1..])
  }

  mode = try parse_mode(rest.trim().lower_ascii())
  Signature.of(fifths_above_c + sharps + mode.sharps)
}

// The semitones that a key adds to a letter from A to G.
pub fn shift(signature: Signature, letter: u8) -> Int {
  place = circle_of_fifths.bytes.find(letter) else panic("a note's letter is from A to G")
  if place < signature { 1 } else if place >= 7 + signature { -1 } else { 0 }
}
