// Turns a score into the steps that the hydra sings. A tie leads to the next note that's sung, so
// ties can only be followed once the repeats have been.
import ../tune { Beats, Pitch, Step }
import ./fraction { Fraction }
import ./key { Signature }
import ./refusal { Source }
import ./repeats
import ./score { Item, Note }
import ./symbols { Tone }

// A note or a rest as it's sung, before any tie joins it to the next.
data SungNote { pitch: Pitch?, beats: Fraction, is_tied: Bool, source: Source }

// A tone's MIDI number, whether or not a head can reach it.
fn height(tone: Tone, signature: Signature) -> Int {
  tone.natural + (tone.accidental else key.shift(signature, tone.letter))
}

// Ties carry these accidentals over a bar line, each for the natural that it changes.
fn carried_by(tied: [Tone]) -> Map<Int, Int> {
  Map.of_pairs(tied.filter_map(tone => (tone.natural, try tone.accidental)))
}

fn after_ties(tone: Tone, carried: Map<Int, Int>) -> Tone {
  Tone { ..tone, accidental: tone.accidental else carried.get(tone.natural) }
}

fn sung_notes(items: [Item]) -> List<SungNote> {
  var sung = List<SungNote>(), carried = Map<Int, Int>()
  for at in repeats.order(items) {
    :note(note) = items[at] else continue
    tones = note.tones.map(tone => after_ties(tone, carried))
    highest = tones.map(tone => height(tone, note.signature)).max()
    pitch = highest.map(top => Pitch.of(top) else fail note.source.refusal(:out_of_range))

    // A chord may have its highest pitch more than once, and in more than one spelling.
    tied = tones.filter(tone => tone.is_tied and height(tone, note.signature) == highest)
    sung.push(SungNote {
      pitch,
      beats: note.beats,
      is_tied: not tied.is_empty(),
      source: note.source,
    })

    carried = carried_by(tied)
  }

  sung
}

// The pitches of the notes, apart from those that a tie from the same pitch leads to.
spec fn struck(notes: [SungNote]) -> [Pitch?] {
  last = notes.last() else return []
  earlier = notes[..notes.size - 1]
  is_held = earlier.last() is some(before) and before.is_tied and before.pitch == last.pitch
  if is_held { struck(earlier) } else { struck(earlier) + [last.pitch] }
}

fn join_ties(notes: [SungNote]) -> List<SungNote> {
  claim result.map(note => note.pitch) == struck(notes)

  var joined = List<SungNote>()
  for done, note in notes {
    invariant joined.map(each => each.pitch) == struck(notes[..done])
    invariant if joined.last() is some(last) {
      last.pitch == notes[done - 1].pitch and last.is_tied == notes[done - 1].is_tied
    }

    if edit joined.last() is some(held) and held.is_tied and held.pitch == note.pitch {
      held.beats = held.beats.plus(note.beats)
      held.is_tied = note.is_tied
    } else {
      joined.push(note)
    }
  }

  joined
}

fn SungNote.step(self) -> Step? {
  Step { pitch: @pitch, beats: try Beats.of(try @beats.to_float()) }
}

pub fn steps(items: [Item]) -> List<Step> {
  join_ties(sung_notes(items)).map(note => note.step() else fail note.source.refusal(:bad_length))
}
