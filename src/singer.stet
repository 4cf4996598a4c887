// One head as it sounds: turns where it is into a blend of its voice's sounds.
import math { tau }
import ./fitting { Fitting }
import ./heads { Head }
import ./knit { Knit }
import ./pose { Pose }
import ./tune
import ./voice { Sound, Wave }
import ./wav { Block, Samples, frames_per_ms, frames_per_second, mix, progress, speaker_gains }

// The RMS of all the heads humming together.
const chord_level = 0.075

// The RMS of one head at the collar's rim, and then out of it.
const murmur_level = 0.075
const aah_level = 0.2

const hoot_level = 0.052
const yawn_level = 0.09

// How loud each of `Sound.all` is, and how much of the head each speaker gets.
data Blend {
  levels: [F64; Sound.all.size] = [0.0; Sound.all.size],
  left: F64 = 0.0,
  right: F64 = 0.0,
}

pub type Singer {
  head: Head,
  knit: Knit,
  waves: List<Wave>,
  hertz: F64,
  hum_level: F64,
  solo_gain: F64,
  phase: F64 = 0.0,
  relaxed: F64 = 0.0,       // lags behind the pose's `out`, so it's low just after a pop
  blend: Blend = Blend {},  // as it was at the end of the last block
}

// `share` is this head's part of the chord's power.
pub fn Singer.new(head: Head, knit: Knit, share: F64) -> Singer {
  hertz = tune.hertz(head.pitch)

  // High voices carry further, so they hold back, most of all in the chord. They don't go under a
  // quarter of their power, since a head in the home chord only has five times another's share.
  hum_level = chord_level * (share * (400.0 / hertz).clamp(0.25, 1.0)).sqrt()
  solo_gain = min(1.0, 600.0 / hertz).pow(0.3)
  Singer { head, knit, waves: voice.waves(head, knit), hertz, hum_level, solo_gain }
}

spec fn Blend.has_aah(self) -> Bool { @levels[Int(Sound.aah)].abs() > 0.0 }

fn Singer.blend_for(self, pose: Pose, seconds: F64) -> Blend {
  // Only a head that's out sings "aah".
  claim if pose.out == 0.0 { not result.has_aah() }

  breath = (tau * (seconds / @head.breath_seconds + @head.nook)).sin()
  in_collar = pose.up * pose.up
  in_body = (1.0 - in_collar) * (1.0 - 0.8 * pose.sleeve.abs())

  // A waking head hardly pauses for breath. A sleeping one only hums as it breathes out.
  swell = mix(1.0 + 0.2 * breath, 0.55 * (0.5 + 0.5 * breath).powi(3), pose.asleep)

  // An aah starts with a little pop, settles, and trails off into a sigh.
  contour = 0.72 + 0.28 * pose.basking + 0.5 * (1.0 - @relaxed)
  var blend = Blend {}
  for sound in Sound.all {
    blend.levels[Int(sound)] = pose.presence * match sound {
      :hum => @hum_level * in_body * swell * (1.0 - pose.yawn * pose.yawn)
      :murmur => murmur_level * @solo_gain * in_collar * (1.0 - pose.out)
      :aah => aah_level * @solo_gain * pose.out * contour
      :hoot => hoot_level * @solo_gain * pose.hoot
      :yawn => yawn_level * @solo_gain * pose.yawn * pose.yawn
    }
  }

  // A head that's out still has its throat in the wool, so it purrs too, but much less. In its
  // sleep, a head snores in any knit.
  purr = max(@knit.purr * mix(1.0, 0.2, pose.out), 0.6 * pose.asleep)
  gain = mix(1.0, knit.flutter(seconds), purr)
  for edit level in blend.levels { level *= gain }

  (left, right) = speaker_gains(pose.pan(@head.nook))
  Blend { ..blend, left, right }
}

// A head wobbles evenly around its own pitch, and only once it's enjoying a long note.
fn Singer.hertz_for(self, pose: Pose, seconds: F64) -> F64 {
  if pose.basking == 0.0 { return @hertz }
  cents = @head.temper.wobble * pose.basking * (tau * @head.temper.vibrato * seconds).sin()
  @hertz * (cents / 1200.0).exp2()
}

// Moves the voice on by one block, and returns its phase at each frame.
fn Singer.advance(edit self, hertz: F64) -> Samples {
  var phases = [0.0; frames_per_ms]
  for edit phase in phases {
    @phase += hertz / F64(frames_per_second)
    if @phase >= 1.0 { @phase -= 1.0 }
    phase = @phase
  }

  phases
}

// Adds the next millisecond of this head's voice to the block. Every level slides from its last
// value to its new one, so that nothing clicks.
pub fn Singer.sing(edit self, pose: Pose, seconds: F64, edit block: Block) {
  @relaxed = mix(@relaxed, pose.out, 0.008)
  blend = @blend_for(pose, seconds)
  phases = @advance(@hertz_for(pose, seconds))
  var samples = [0.0; frames_per_ms]
  for sound, wave in @waves {
    (from, to) = (@blend.levels[sound], blend.levels[sound])
    if from == 0.0 and to == 0.0 { continue }
    for at, phase in phases { samples[at] += wave.at(phase) * mix(from, to, progress(at)) }
  }

  for at, sample in samples {
    block.left[at] += sample * mix(@blend.left, blend.left, progress(at))
    block.right[at] += sample * mix(@blend.right, blend.right, progress(at))
  }

  @blend = blend
}

// A block slides from one millisecond's blend to the next, so this covers neighboring ones too.
pub proof fn two_heads_never_sing_aah_at_once(
  fitting: Fitting,
  one: Singer,
  other: Singer,
  now: Size,
  then: Size,
) {
  require one.head.pitch != other.head.pitch, now <= then <= now + 1
  claim if Pose.of(fitting, one.head.pitch, now) returns first
      and Pose.of(fitting, other.head.pitch, then) returns second {
    every seconds: F64 { not one.blend_for(first, seconds).has_aah() }
      or every seconds: F64 { not other.blend_for(second, seconds).has_aah() }
  }
}
