// Fields such as "K:D", and the header that's made of them.
import ../timing { Tempo }
import ./fraction { Fraction }
import ./key { Signature }
import ./length
import ./refusal { Source }

pub data Field { name: u8, value: Text, source: Source }

// The name of the field that some text begins with, if any. "+:" continues an earlier field.
pub fn name_of(text: Str) -> u8? {
  [name, ':', ..] = text.bytes else return none
  if name.is_letter() or name == '+' { name } else { none }
}

pub fn value_of(text: Str) -> Str {
  require name_of(text) is not none

  text[2..].trim()
}

// The field that a line or a pair of brackets holds, if any.
pub fn parse(source: Source) -> Field? {
  Field { name: try name_of(source.text), value: value_of(source.text), source }
}

// A line that comes after the header.
pub type BodyLine = field(Field) | music(Source)

// A line such as "A:|" or "H::" is music with a repeat sign, though it looks like a field. Only
// lines of words or symbols may begin that way.
fn is_disguised_music(line: Str) -> Bool {
  line.bytes is [name, ':', '|' | ':', ..] and name.is_letter() and name is not 'w' | 'W' | 's'
}

pub fn body_line(line: Source) -> BodyLine {
  if not is_disguised_music(line.text) and parse(line) is some(field) { return :field(field) }
  :music(line)
}

// What the fields so far say about the notes that follow them.
pub data Staff { signature: Signature = 0, unit: Fraction, voice: Text? = none }

pub fn Staff.apply(edit self, field: Field) {
  match field.name {
    'K' => @signature = key.parse(field.value) else fail field.source.refusal(:bad_key)
    'L' => @unit = fraction.parse(field.value) else fail field.source.refusal(:bad_unit)
    'V' => {
      name = field.value.words().first() else ""
      if @voice is some(first) and first != name { fail field.source.refusal(:second_voice) }
      @voice = name
    }
    else => {}
  }
}

// The tempo of the first Q: that has more than quoted words.
fn tempo_in(fields: [Field]) -> Tempo? {
  for field in fields {
    if field.name != 'Q' { continue }
    parts = field.value.split('"').list()
    if parts.size % 2 == 0 { fail field.source.refusal(:bad_tempo) }
    unquoted = parts.chunks(2).map(pair => pair[0]).join(" ")
    if unquoted.is_blank() { continue }
    return length.parse_tempo(unquoted) else fail field.source.refusal(:bad_tempo)
  }

  none
}

pub data Header { staff: Staff, tempo: Tempo? }

// Reads a tune's own header. The book's defaults serve for the fields that it lacks.
pub fn header(take fields: List<Field>, defaults: [Field]) -> Header {
  fields.append(defaults.filter(field => fields.all(own => own.name != field.name)))
  meter = fields.last_where(field => field.name == 'M')?.value else ""
  var staff = Staff { unit: length.default_unit(meter) }
  for field in fields { staff.apply(field) }
  Header { staff, tempo: tempo_in(fields) }
}

// The value of the first T:, which may come after the header.
fn first_title(own: [Field], body: [BodyLine]) -> Text? {
  if own.first_where(field => field.name == 'T') is some(field) { return field.value }
  for line in body {
    if line is :field(field) and field.name == 'T' { return field.value }
  }

  none
}

pub fn title(own: [Field], body: [BodyLine]) -> Text {
  if first_title(own, body) is some(text) and not text.is_empty() { text } else { "untitled" }
}
