// Turns a score into the steps that the hydra sings. A tie leads to the next note that's sung, so
// ties can only be followed once the repeats have been.
import ../tune { Beats, Pitch, Step }
import ./fraction { Fraction }
import ./key { Signature }
import ./refusal { Source }
import ./repeats
import ./score { Item, Note }
import ./symbols { Tone }

// A note or a rest as it's sung, before any tie joins it to the next.
data Sound { pitch: Pitch?, beats: Fraction, is_tied: Bool, source: Source }

// A tone's MIDI number, whether or not a head can reach it.
fn height(tone: Tone, signature: Signature) -> Int {
  tone.natural + (tone.accidental else key.shift(signature, tone.letter))
}

// Ties carry these accidentals over a bar line, each for the natural that it changes.
fn carried_by(tied: [Tone]) -> Map<Int, Int> {
  Map.of_pairs(tied.filter_map(tone => (tone.natural, try tone.accidental)))
}

fn after_ties(tone: Tone, carried: Map<Int, Int>) -> Tone {
  Tone { ..tone, accidental: tone.accidental else carried.get(tone.natural) }
}

fn sounds_of(items: [Item]) -> List<Sound> {
  var sounds = List<Sound>(), carried = Map<Int, Int>()
  for at in repeats.order(items) {
    :note(note) = items[at] else continue
    tones = note.tones.map(tone => after_ties(tone, carried))
    highest = tones.map(tone => height(tone, note.signature)).max()
    pitch = highest.map(top => Pitch.of(top) else fail note.source.refusal(:out_of_range))

    // A chord may have its highest pitch more than once, and in more than one spelling.
    tied = tones.filter(tone => tone.is_tied and height(tone, note.signature) == highest)
    sounds.push(Sound {
      pitch,
      beats: note.beats,
      is_tied: not tied.is_empty(),
      source: note.source,
    })

    carried = carried_by(tied)
  }

  sounds
}

// The pitches of the sounds, apart from those that a tie from the same pitch leads to.
spec fn struck(sounds: [Sound]) -> [Pitch?] {
  last = sounds.last() else return []
  earlier = sounds[..sounds.size - 1]
  is_held = earlier.last() is some(before) and before.is_tied and before.pitch == last.pitch
  if is_held { struck(earlier) } else { struck(earlier) + [last.pitch] }
}

fn join_ties(sounds: [Sound]) -> List<Sound> {
  claim result.map(sound => sound.pitch) == struck(sounds)

  var joined = List<Sound>()
  for done, sound in sounds {
    invariant joined.map(each => each.pitch) == struck(sounds[..done])
    invariant if joined.last() is some(last) {
      last.pitch == sounds[done - 1].pitch and last.is_tied == sounds[done - 1].is_tied
    }

    if edit joined.last() is some(held) and held.is_tied and held.pitch == sound.pitch {
      held.beats = held.beats.plus(sound.beats)
      held.is_tied = sound.is_tied
    } else {
      joined.push(sound)
    }
  }

  joined
}

fn Sound.step(self) -> Step? {
  Step { pitch: @pitch, beats: try Beats.of(try @beats.to_float()) }
}

pub fn steps(items: [Item]) -> List<Step> {
  join_ties(sounds_of(items)).map(sound => sound.step() else fail sound.source.refusal(:bad_length))
}
