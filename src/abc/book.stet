// Finds one tune among those in an ABC file.
import scan
import ./fields
import ./refusal { Source }

pub data MissingTune { number: Int? }

pub MissingTune is Shown {
  fn text(self) -> LogLine {
    number = @number else return "the book has no tune: each begins with a line like X:1"
    "the book has no tune that begins with X:{number}"
  }
}

// A % begins a comment, unless it's in quoted text.
fn without_comment(line: Str) -> Str {
  var scanner = scan.new(line)
  loop {
    _ = scanner.eat_until_one_of(ascii_set("%\""))
    if not scanner.eat("\"") { return line[..scanner.offset()].trim_end() }
    if scanner.rest.has('"') {
      _ = scanner.eat_until('"')
      _ = scanner.eat("\"")
    }
  }
}

fn begins_tune(line: Str, number: Int?) -> Bool {
  value = line.strip_prefix("X:") else return false
  number is none or without_comment(value).trim().to_int() == number
}

// The lines of the first tune, or the first with this number, from its X: on and without comments.
pub fn find(book: Str, number: Int?) -> List<Source> {
  lines = book.lines()
  first = lines.find_where(line => begins_tune(line, number)) else fail MissingTune { number }
  var found = List<Source>(), is_past_header = false
  for at in first..lines.size {
    line = lines[at]
    is_music = is_past_header and fields.is_disguised_music(line)
    if at > first and not is_music and (line.is_blank() or begins_tune(line, none)) { break }
    found.push(Source { line: at + 1, text: without_comment(line) })
    if fields.ends_header(line) { is_past_header = true }
  }

  found
}
