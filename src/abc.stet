// Reads a tune from a book in ABC notation.
import ./abc/book
import ./abc/fields
import ./abc/melody
import ./abc/score
import ./timing { Tempo }
import ./tune { Tune, TuneError }

pub data Page { title: Text, tempo: Tempo?, steps: Tune }

// Reads the first tune, or the first with this number.
pub fn parse(text: Str, number: Int?) -> Page {
  entry = book.find(text, number)
  title = fields.title(entry.header, entry.body)
  header = fields.header(entry.header, entry.defaults)
  written = score.parse(entry.body, header.staff)
  steps = Tune.of(melody.steps(written)) else fail TuneError.no_notes
  Page { title, tempo: header.tempo, steps }
}
