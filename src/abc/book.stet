// Finds one tune among those in an ABC file.
import scan
import ./fields { Field }
import ./refusal { Source }

pub data MissingTune { number: Int? }

pub MissingTune is Shown {
  fn text(self) -> LogLine {
    number = @number else return "the book has no tune: each begins with a line like X:1"
    "the book has no tune that begins with X:{number}"
  }
}

// A % begins a comment, unless it's in quoted text.
fn without_comment(line: Str) -> Str {
  var scanner = scan.new(line)
  loop {
    _ = scanner.eat_until_one_of(ascii_set("%\""))
    if not scanner.eat("\"") { return line[..scanner.offset()].trim_end() }
    if scanner.rest.has('"') {
      _ = scanner.eat_until('"')
      _ = scanner.eat("\"")
    }
  }
}

fn begins_tune(line: Str, number: Int?) -> Bool {
  value = line.strip_prefix("X:") else return false
  number is none or without_comment(value).trim().to_int() == number
}

fn source_at(lines: [Str], at: Size) -> Source {
  Source { line: at + 1, text: without_comment(lines[at]) }
}

// The last L: and the last M: before the book's first tune.
fn defaults_in(lines: [Str]) -> List<Field> {
  top = lines[..lines.find_where(line => begins_tune(line, none)) else lines.size]
  ["L:", "M:"].filter_map(name => {
    fields.parse(source_at(top, try top.find_last_where(line => line.starts_with(name))))
  })
}

// A tune's lines, from its X: on and without comments, and the fields that its book gives it.
pub data Entry { lines: List<Source>, defaults: List<Field> }

// Finds the first tune, or the first with this number.
pub fn find(book: Str, number: Int?) -> Entry {
  lines = book.lines()
  first = lines.find_where(line => begins_tune(line, number)) else fail MissingTune { number }
  var found = List<Source>(), is_past_header = false
  for at in first..lines.size {
    line = lines[at]
    is_music = is_past_header and fields.is_disguised_music(line)
    if at > first and not is_music and (line.is_blank() or begins_tune(line, none)) { break }
    found.push(source_at(lines, at))
    if fields.ends_header(line) { is_past_header = true }
  }

  Entry { lines: found, defaults: defaults_in(lines) }
}
