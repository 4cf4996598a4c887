// Finds the chord that a tune is at home in. All of a tune's pitches at once would make a sour
// cluster, so the heads that belong to this chord hum louder than the others.
import ./rota { Turn }
import ./tune { Pitch }

// The root and the third are in semitones, above C and above the root.
pub data Chord { root: Int, third: Int } where 0 <= root < 12 and 3 <= third <= 4

pub fn Chord.has(self, pitch: Pitch) -> Bool {
  claim never panics
  claim result == any step in [0, @third, 7] { (@root + step) % 12 == pitch % 12 }

  above_root = (pitch - @root).floor_mod(12)
  above_root == 0 or above_root == @third or above_root == 7
}

// The major or minor triad that's sung for longest. Tunes tend to end at home, so one that's rooted
// on the last note counts for half as much again.
pub fn home(turns: [Turn]) -> Chord {
  var best = Chord { root: 0, third: 4 }, best_score = 0
  for third in [4, 3] {
    for root in 0..12 {
      chord = Chord { root, third }
      sung_ms = turns.sum(turn => if chord.has(turn.head) { turn.end - turn.start } else { 0 })
      is_ending = turns.last() is some(last) and last.head % 12 == root
      score = sung_ms * if is_ending { 3 } else { 2 }
      if score > best_score { (best, best_score) = (chord, score) }
    }
  }

  best
}

// A head's part in the power of the hum.
pub fn Chord.share(self, heads: [Pitch], head: Pitch) -> F64 {
  F64(@weight(head)) / F64(heads.sum(other => @weight(other)))
}

fn Chord.weight(self, pitch: Pitch) -> Int {
  if @has(pitch) { 5 } else { 1 }
}
