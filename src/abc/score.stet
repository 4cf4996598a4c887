// Reads a tune's music in the order that it's written. Each note keeps what's in force there.
import ./fields { BodyLine, Staff }
import ./fraction { Fraction }
import ./key { Signature }
import ./length
import ./refusal { Source }
import ./symbols { Token, Tone }

// Each tone has its own accidental, or else the one from earlier in its bar. A rest has no tones.
pub data Note { tones: List<Tone>, signature: Signature, beats: Fraction, source: Source }

pub type Item = note(Note) | repeat_start | repeat_end | double_bar | first_ending

// A change to the length of the next `count` notes.
type Stretch { count: Size, scale: Fraction, source: Source }

type Reader {
  staff: Staff,
  accidentals: Map<Int, Int> = Map(),  // Those of this bar, by the natural that they change.
  tuplet: Stretch? = none,
  broken: Stretch? = none,
  items: List<Item> = [],
}

// Returns what a stretch does to the next note, and counts that note off.
fn next_scale(edit pending: Stretch?) -> Fraction {
  stretch = pending.take() else return Fraction(1, 1)
  if stretch.count > 1 { pending = Stretch { ..stretch, count: stretch.count - 1 } }
  stretch.scale
}

fn Reader.add_note(edit self, take tones: List<Tone>, multiple: Fraction, source: Source) {
  for edit tone in tones {
    if tone.accidental is some(semitones) { @accidentals[tone.natural] = semitones }
    tone.accidental = @accidentals.get(tone.natural)
  }

  // Music that comes before any V: field is in voice 1.
  if @staff.voice is none { @staff.voice = "1" }

  scale = next_scale(edit @tuplet).times(next_scale(edit @broken))
  beats = length.in_beats(@staff.unit.times(multiple).times(scale))
  @items.push(:note(Note { tones, signature: @staff.signature, beats, source }))
}

// The note that was just read, with at most plain bar lines after it.
fn Reader.latest_note(self) -> edit Note? {
  if edit @items.last() is some(:note(note)) { note } else { none }
}

fn Reader.add(edit self, token: Token) {
  source = token.source
  match token.symbol {
    :note(tones, multiple) => @add_note(tones, multiple, source)
    :tie => {
      edit note = @latest_note() else fail source.refusal(:lacks_notes)
      for edit tone in note.tones { tone.is_tied = true }
    }
    :broken(before, after) => {
      if @broken is not none { fail source.refusal(:lacks_notes) }
      edit note = @latest_note() else fail source.refusal(:lacks_notes)
      note.beats = note.beats.times(before)
      @broken = Stretch { count: 1, scale: after, source }
    }
    :tuplet(count, scale) => {
      if @tuplet is not none { fail source.refusal(:nested_tuplet) }
      @tuplet = Stretch { count, scale, source }
    }
    :bar(bar) => {
      @accidentals.clear()
      if bar.ends_repeat { @items.push(:repeat_end) }
      if bar.is_double and not bar.ends_repeat { @items.push(:double_bar) }
      if bar.starts_repeat { @items.push(:repeat_start) }
    }
    :first_ending => @items.push(:first_ending)
    // It needs no item, since whatever follows a repeat is sung after its second pass.
    :second_ending => if @items.last() is not some(:repeat_end) {
      fail source.refusal(:stray_ending)
    }
    :field(field) => @staff.apply(field)
  }
}

pub fn parse(body: [BodyLine], staff: Staff) -> List<Item> {
  var reader = Reader { staff }
  for line in body {
    match line {
      :field(field) => reader.staff.apply(field)
      :music(music) => for token in symbols.read_line(music) { reader.add(token) }
    }
  }

  if (reader.tuplet else reader.broken) is some(stretch) {
    fail stretch.source.refusal(:lacks_notes)
  }

  reader.items
}
