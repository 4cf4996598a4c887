// Finds one tune among those in an ABC file, and splits it into its header and its body.
import scan
import ./fields { BodyLine, Field }
import ./refusal { Source }

pub data MissingTune { number: Int? }

pub MissingTune is Shown {
  fn text(self) -> LogLine {
    number = @number else return "the book has no tune: each begins with a line like X:1"
    "the book has no tune that begins with X:{number}"
  }
}

// A % begins a comment, unless it's in quoted text.
fn without_comment(line: Str) -> Str {
  var scanner = scan.new(line)
  loop {
    _ = scanner.eat_until_one_of(ascii_set("%\""))
    if not scanner.eat("\"") { return line[..scanner.offset()].trim_end() }
    if scanner.rest.has('"') {
      _ = scanner.eat_until('"')
      _ = scanner.eat("\"")
    }
  }
}

fn begins_tune(line: Str, number: Int?) -> Bool {
  fields.name_of(line) == 'X'
    and (number is none or fields.value_of(without_comment(line)).to_int() == number)
}

fn source_at(lines: [Str], at: Size) -> Source {
  Source { line: at + 1, text: without_comment(lines[at]) }
}

// The last L: and the last M: before the book's first tune.
fn defaults_in(lines: [Str]) -> List<Field> {
  top = lines[..lines.find_where(line => begins_tune(line, none)) else lines.size]
  "LM".bytes.filter_map(name => {
    fields.parse(source_at(top, try top.find_last_where(line => fields.name_of(line) == name)))
  })
}

// Where the K: is that ends the header, for the tune that begins at `first`.
fn find_key(lines: [Str], first: Size) -> Size? {
  for at in first + 1..lines.size {
    if lines[at].is_blank() or begins_tune(lines[at], none) { break }
    if fields.name_of(lines[at]) == 'K' { return at }
  }

  none
}

fn header_in(lines: [Str], first: Size, key_at: Size) -> List<Field> {
  var header = List<Field>()
  for at in first..=key_at {
    line = source_at(lines, at)
    if line.text.is_empty() { continue }
    header.push(fields.parse(line) else fail line.refusal(:before_key))
  }

  header
}

// The body runs to a blank line, the next tune's X: or the end of the book.
fn body_after(lines: [Str], key_at: Size) -> List<BodyLine> {
  var body = List<BodyLine>()
  for at in key_at + 1..lines.size {
    if lines[at].is_blank() { break }
    source = source_at(lines, at)
    if source.text.is_empty() { continue }
    line = fields.body_line(source)
    if line is :field(Field { name: 'X', .. }) { break }
    body.push(line)
  }

  body
}

// A tune without its comments. Its header runs from its X: to its K:, and the defaults are the
// fields that its book gives it.
pub data Entry { header: List<Field>, body: List<BodyLine>, defaults: List<Field> }

// Finds the first tune, or the first with this number.
pub fn find(book: Str, number: Int?) -> Entry {
  lines = book.lines()
  first = lines.find_where(line => begins_tune(line, number)) else fail MissingTune { number }
  key_at = find_key(lines, first) else fail source_at(lines, first).refusal(:no_key)
  Entry {
    header: header_in(lines, first, key_at),
    body: body_after(lines, key_at),
    defaults: defaults_in(lines),
  }
}
