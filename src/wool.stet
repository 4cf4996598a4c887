// The noises of the fitting: rustles, breaths, the rumble under a purr and crackles of static.
import math { pi }
import random { Rng }
import ./heads { Head }
import ./knit { Knit }
import ./pose { Pose }
import ./seeding
import ./wav { Block, frames_per_ms, frames_per_second, mix, progress, speaker_gains }

// A band of noise, from a state-variable filter.
type Hiss { rng: Rng, softened: F64 = 0.0, low: F64 = 0.0, band: F64 = 0.0, level: F64 = 0.0 }

// Adds a millisecond of noise around `hertz`. Its RMS slides to about `level`.
fn Hiss.add(edit self, level: F64, hertz: F64, pan: F64, edit block: Block) {
  if level == 0.0 and @level == 0.0 { return }
  step = 2.0 * (pi * hertz / F64(frames_per_second)).sin()
  gain = 4.0 / step.sqrt()  // A lower band is narrower, and lets less through.
  (left, right) = speaker_gains(pan)
  for at in 0..frames_per_ms {
    @softened = mix(@softened, 2.0 * @rng.float() - 1.0, step)
    @low += step * @band
    @band += step * (@softened - @low - @band)
    sample = @band * gain * mix(@level, level, progress(at))
    block.left[at] += sample * left
    block.right[at] += sample * right
  }

  @level = level
}

// The noises that one head makes.
pub type Fidget { head: Head, rustle: Hiss, breath: Hiss, grain: F64 = 1.0, before: Pose? = none }

pub fn Fidget.new(head: Head) -> Fidget {
  Fidget {
    head,
    rustle: Hiss { rng: random.stream(head.seed, 0) },
    breath: Hiss { rng: random.stream(head.seed, 1) },
  }
}

// Adds a millisecond of the head's noises, and returns how much wool it rubbed past. A whole
// passage along the collar or a sleeve comes to 1.
pub fn Fidget.stir(edit self, pose: Pose, knit: Knit, edit block: Block) -> F64 {
  before = @before else pose
  @before = pose
  climbed = pose.up - before.up
  rubbed = climbed.abs() + (pose.sleeve - before.sleeve).abs()
  pan = pose.pan(@head.nook)

  // Stitches catch and let go, so the rustle is uneven. Pushing up is noisier than sliding back.
  if rubbed > 0.0 {
    @grain = mix(@grain, 3.0 * @rustle.rng.float().powi(2), 0.25)
  }

  effort = if climbed < 0.0 { 1.2 } else { 2.4 }
  @rustle.add(effort * rubbed * @grain, knit.rustle * (0.6 + 0.9 * pose.up), pan, edit block)

  air = @head.temper.breathiness * pose.out + 0.012 * (pose.hoot + pose.yawn)
  @breath.add(air, @head.temper.throat * mix(700.0, 1500.0, pose.up), pan, edit block)
  rubbed
}

// The noises of the pullover itself.
pub type Pullover { knit: Knit, rumble: Hiss, sparks: Rng, charge: F64 = 0.0 }

pub fn Pullover.new(knit: Knit, seed: Int) -> Pullover {
  Pullover {
    knit,
    rumble: Hiss { rng: seeding.rng_for(:rumble, seed) },
    sparks: seeding.rng_for(:sparks, seed),
  }
}

// `awake` is the part of the hydra that's awake and humming.
pub fn Pullover.purr(edit self, awake: F64, seconds: F64, edit block: Block) {
  @rumble.add(0.028 * @knit.purr * awake * knit.flutter(seconds), 110.0, 0.0, edit block)
}

// Rubbing builds up a charge, which goes off in little flurries.
pub fn Pullover.crackle(edit self, rubbed: F64, edit block: Block) {
  @charge += rubbed * @knit.static
  if not @sparks.chance(rubbed * (@charge - 1.0)) { return }
  @charge -= 0.4
  (left, right) = speaker_gains(1.6 * @sparks.float() - 0.8)
  var size = 0.015 + 0.035 * @sparks.float()
  for at in 0..frames_per_ms {
    sample = size * (2.0 * @sparks.float() - 1.0)
    block.left[at] += sample * left
    block.right[at] += sample * right
    size *= 0.88
  }
}
