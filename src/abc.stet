// Reads a tune from a book in ABC notation.
import ./abc/book { Entry }
import ./abc/fields
import ./abc/melody
import ./abc/score
import ./timing { Tempo }
import ./tune { Tune, TuneError }

pub data Page { title: Text, tempo: Tempo?, steps: Tune }

// Reads the first tune, or the first with this number.
pub fn parse(text: Str, number: Int?) -> Page {
  Entry { lines, defaults } = book.find(text, number)
  header = fields.header(lines, defaults)
  written = score.parse(lines[header.line_count..], header.staff)
  steps = Tune.of(melody.steps(written)) else fail TuneError.no_notes
  Page { title: fields.title(lines), tempo: header.tempo, steps }
}
