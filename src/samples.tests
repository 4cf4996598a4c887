// Cues and plans for the tests, from typed notes or from drawn ones.
import ./fitting { Fitting }
import ./timing { Cue, Tempo }
import ./tune { Pitch }

pub fn cues_of(notes: Str, tempo: Tempo) -> List<Cue> { timing.cues(tune.parse(notes), tempo) }

// At the default tempo, a beat is 500 ms.
pub fn plan_of(notes: Str, tempo: Tempo = 120, seed: Int = 1) -> Fitting {
  fitting.plan(cues_of(notes, tempo), seed)
}

// Enough pitches that a tune has several heads, and few enough that they repeat.
pub type Few = Int where 60 <= it <= 63

// From the quickest note to one that leaves the other heads time for a sleeve.
pub type Ms = Int where 150 <= it <= 3000

pub fn drawn_cues(notes: [(Few?, Ms)]) -> List<Cue> {
  notes.map(((pitch, ms)) => Cue { pitch: pitch.map(few => Pitch(few)), ms })
}
