// Fields such as "K:D", and the header that's made of them.
import ../timing { Tempo }
import ./fraction { Fraction }
import ./key { Signature }
import ./length
import ./refusal { Source }

pub data Field { name: u8, value: Text, source: Source }

// The field that a line or a pair of brackets holds, if any. "+:" continues an earlier field.
pub fn parse(source: Source) -> Field? {
  [name, ':', ..] = source.text.bytes else return none
  if not name.is_letter() and name != '+' { return none }
  Field { name, value: source.text[2..].trim(), source }
}

pub fn ends_header(line: Str) -> Bool { line.starts_with("K:") }

// After the header, a line such as "A:|" or "H::" is music with a repeat sign, though it looks like
// a field. Only lines of words or symbols may begin that way.
pub fn is_disguised_music(line: Str) -> Bool {
  line.bytes is [name, ':', '|' | ':', ..] and name.is_letter() and name is not 'w' | 'W' | 's'
}

// The field that a line after the header holds, if any.
pub fn parse_in_music(line: Source) -> Field? {
  if is_disguised_music(line.text) { none } else { parse(line) }
}

// What the fields so far say about the notes that follow them.
pub data Staff { signature: Signature = 0, unit: Fraction, voice: Text? = none }

pub fn Staff.apply(edit self, field: Field) {
  match field.name {
    'K' => @signature = key.parse(field.value) else fail field.source.refusal(:bad_key)
    'L' => @unit = fraction.parse(field.value) else fail field.source.refusal(:bad_unit)
    'V' => {
      name = field.value.words().first() else ""
      if @voice is some(first) and first != name { fail field.source.refusal(:second_voice) }
      @voice = name
    }
    else => {}
  }
}

// The tempo of the first Q: that has more than quoted words.
fn tempo_in(fields: [Field]) -> Tempo? {
  for field in fields {
    if field.name != 'Q' { continue }
    parts = field.value.split('"').list()
    if parts.size % 2 == 0 { fail field.source.refusal(:bad_tempo) }
    unquoted = parts.chunks(2).map(pair => pair[0]).join(" ")
    if unquoted.is_blank() { continue }
    return length.parse_tempo(unquoted) else fail field.source.refusal(:bad_tempo)
  }

  none
}

pub data Header { staff: Staff, tempo: Tempo?, line_count: Size }

// Reads a tune's lines from its X: to its K:. The book's defaults serve for the fields that it
// lacks.
pub fn header(lines: [Source], defaults: [Field] = []) -> Header {
  require not lines.is_empty()

  key_at = lines.find_where(line => ends_header(line.text)) else fail lines[0].refusal(:no_key)
  var fields = List<Field>()
  for line in lines[..=key_at] {
    if not line.text.is_empty() { fields.push(parse(line) else fail line.refusal(:before_key)) }
  }

  fields.append(defaults.filter(field => fields.all(own => own.name != field.name)))
  meter = fields.last_where(field => field.name == 'M')?.value else ""
  var staff = Staff { unit: length.default_unit(meter) }
  for field in fields { staff.apply(field) }
  Header { staff, tempo: tempo_in(fields), line_count: key_at + 1 }
}

pub fn title(lines: [Source]) -> Text {
  key_at = lines.find_where(line => ends_header(line.text)) else lines.size
  fields = lines[..key_at].filter_map(parse) + lines[key_at..].filter_map(parse_in_music)
  first = fields.first_where(field => field.name == 'T')
  if first is some(field) and not field.value.is_empty() { field.value } else { "untitled" }
}
