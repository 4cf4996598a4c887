// Turns a score into the steps that the hydra sings.
import ../tune { Beats, Pitch, Step }
import ./fraction { Fraction }
import ./key { Signature }
import ./repeats
import ./score { Item, Note }
import ./symbols { Tone }

// A tone's MIDI number, whether or not a head can reach it.
fn height(tone: Tone, signature: Signature) -> Int {
  tone.natural + (tone.accidental else key.shift(signature, tone.letter))
}

fn pitch_of(tone: Tone, note: Note) -> Pitch {
  Pitch.of(height(tone, note.signature)) else fail note.source.refusal(:out_of_range)
}

fn as_beats(exact: Fraction) -> Beats? { Beats.of(try exact.to_float()) }

pub fn steps(items: [Item]) -> List<Step> {
  var sung = List<Step>()
  for at in repeats.order(items) {
    :note(note) = items[at] else continue
    pitch =
      note.tones.max_by(tone => height(tone, note.signature)).map(tone => pitch_of(tone, note))
    beats = as_beats(note.beats) else fail note.source.refusal(:bad_length)
    sung.push(Step { pitch, beats })
  }

  sung
}
