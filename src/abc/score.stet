// Reads a tune's music in the order that it's written. Each note keeps what's in force there.
import ./fields { Staff }
import ./fraction { Fraction }
import ./key { Signature }
import ./length
import ./refusal { Source }
import ./symbols { Token, Tone }

// Each tone has its own accidental, or else the one from earlier in its bar. A rest has no tones.
pub data Note { tones: List<Tone>, signature: Signature, beats: Fraction, source: Source }

type Reader {
  staff: Staff,
  accidentals: Map<Int, Int> = Map(),  // Those of this bar, by the natural that they change.
  notes: List<Note> = [],
}

fn Reader.add_note(edit self, take tones: List<Tone>, multiple: Fraction, source: Source) {
  for edit tone in tones {
    if tone.accidental is some(semitones) { @accidentals[tone.natural] = semitones }
    tone.accidental = @accidentals.get(tone.natural)
  }

  // Music that comes before any V: field is in voice 1.
  if @staff.voice is none { @staff.voice = "1" }

  beats = length.in_beats(@staff.unit.times(multiple))
  @notes.push(Note { tones, signature: @staff.signature, beats, source })
}

fn Reader.add(edit self, token: Token) {
  match token.symbol {
    :note(tones, multiple) => @add_note(tones, multiple, token.source)
    :bar => @accidentals.clear()
    :field(field) => @staff.apply(field)
  }
}

pub fn parse(lines: [Source], staff: Staff) -> List<Note> {
  var reader = Reader { staff }
  for line in lines {
    for token in symbols.read_line(line) { reader.add(token) }
  }

  reader.notes
}
