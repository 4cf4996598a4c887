// How ABC writes lengths: after a note, and in the M: and Q: fields.
import ../timing { Tempo }
import ./fraction { Fraction }

// ABC counts in whole notes, and the hydra's beat is a quarter note.
pub fn in_beats(whole_notes: Fraction) -> Fraction { whole_notes.times(Fraction(4, 1)) }

// Reads what follows a note, such as "", "2", "3/2" or "//", as a multiple of the unit length.
pub fn parse_multiple(text: Str) -> Fraction? {
  spelled = if text.is_empty() or text.starts_with("/") { "1{text}" } else { "{text}" }
  (digits, slashes) = (spelled.cut('/').0, spelled.count("/"))
  if digits.size + slashes < spelled.size { return fraction.parse(spelled) }
  fraction.parse(digits)?.halved(slashes)
}

// A bar's length in whole notes, for a meter such as "6/8" or "(2+3)/8".
fn parse_meter(meter: Str) -> Fraction? {
  (counts, some(note)) = meter.cut('/') else return none
  var total: Fraction? = none
  for count in counts.trim_chars(ascii_set("() ")).split('+') {
    part = try fraction.parse("{count}/{note}")
    total = total?.plus(part) else part
  }

  total
}

// The unit length of a tune that has no L: field, and gets none from its book.
pub fn default_unit(meter: Str) -> Fraction {
  is_short = parse_meter(meter) is some(bar) and bar.is_under(Fraction(3, 4))
  Fraction(1, if is_short { 16 } else { 8 })
}

// Reads a tempo such as "3/8=60" or "100".
pub fn parse_tempo(text: Str) -> Tempo? {
  (note, count) = match text.cut('=') {
    (before, some(after)) => (before, after)
    (_, none) => ("1/4", text)
  }

  if count.has('/') { return none }
  beats = in_beats(try fraction.parse(note)).times(try fraction.parse(count))
  Tempo.of(try beats.rounded())
}
