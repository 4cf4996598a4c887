// One head as it sounds: turns where it is into a blend of its voice's sounds.
import math { pi, tau }
import ./fitting { Pose }
import ./heads { Head }
import ./tune
import ./voice { Sound, Wave }
import ./wav { Block, Samples, frames_per_ms, frames_per_second }

// The RMS of all the heads humming together.
const chord_level = 0.075

// How loud each of `Sound.all` is, and how much of the head each speaker gets.
data Blend {
  levels: [F64; Sound.all.size] = [0.0; Sound.all.size],
  left: F64 = 0.0,
  right: F64 = 0.0,
}

pub type Singer {
  pub readonly head: Head,
  waves: List<Wave>,
  hertz: F64,
  hum_level: F64,
  phase: F64 = 0.0,
  blend: Blend = Blend {},  // as it was at the end of the last block
}

// `share` is this head's part of the chord's power.
pub fn Singer.new(head: Head, share: F64) -> Singer {
  hertz = tune.hertz(head.pitch)

  // A high hum would whistle above the rest, so it's softer.
  hum_level = chord_level * (share * min(1.0, 400.0 / hertz)).sqrt()
  Singer { head, waves: voice.waves(head), hertz, hum_level }
}

fn mix(from: F64, to: F64, part: F64) -> F64 { from + (to - from) * part }

// How far through its block a frame is.
fn progress(frame: Int) -> F64 { F64(frame + 1) / F64(frames_per_ms) }

fn Singer.blend_for(self, pose: Pose, seconds: F64) -> Blend {
  breath = (tau * (seconds / @head.breath_seconds + @head.nook)).sin()
  var blend = Blend {}
  blend.levels[Int(Sound.hum)] = @hum_level * pose.presence * (1.0 + 0.2 * breath)

  angle = (@head.nook + 1.0) * pi / 4.0
  Blend { ..blend, left: angle.cos(), right: angle.sin() }
}

// Moves the voice on by one block, and returns its phase at each frame.
fn Singer.advance(edit self, hertz: F64) -> Samples {
  var phases = [0.0; frames_per_ms]
  for edit phase in phases {
    @phase += hertz / F64(frames_per_second)
    if @phase >= 1.0 { @phase -= 1.0 }
    phase = @phase
  }

  phases
}

// Adds the next millisecond of this head's voice to the block. Every level slides from its last
// value to its new one, so that nothing clicks.
pub fn Singer.sing(edit self, pose: Pose, seconds: F64, edit block: Block) {
  blend = @blend_for(pose, seconds)
  phases = @advance(@hertz)
  var samples = [0.0; frames_per_ms]
  for sound, wave in @waves {
    (from, to) = (@blend.levels[sound], blend.levels[sound])
    if from == 0.0 and to == 0.0 { continue }
    for at, phase in phases { samples[at] += wave.at(phase) * mix(from, to, progress(at)) }
  }

  for at, sample in samples {
    block.left[at] += sample * mix(@blend.left, blend.left, progress(at))
    block.right[at] += sample * mix(@blend.right, blend.right, progress(at))
  }

  @blend = blend
}
