// A head's voice: one cycle of each sound that it can make. They're all built once, from harmonics
// of its one pitch, and in step with each other, so that any blend of them is the same voice.
import math { tau }
import random
import ./heads { Head }
import ./knit { Knit }
import ./tune

pub type Sound =
  | hum     // deep inside the wool
  | murmur  // in the collar, with its lips just parting
  | aah     // out in the air
  | hoot    // down a sleeve
  | yawn    // wide open, but under the wool

const cycle_size = 2048
const sines: List<F64> = List.filled_by(cycle_size, at => (tau * F64(at) / F64(cycle_size)).sin())

// Harmonics stop here, which keeps every voice soft and far from aliasing. But even the highest
// head needs two, or its sounds would all be the same.
const highest_hertz = 5500.0
const fewest_harmonics = 2

// Lips muffle what's above these, so a head brightens as they part, however airy the knit is.
const closed_lips_hertz = 1200.0
const parting_lips_hertz = 2200.0

// The last point repeats the first, so that `at` can always look one ahead.
pub type Wave { points: List<F64> }

// `phase` is the fraction of a cycle, from 0 up to 1.
pub fn Wave.at(self, phase: F64) -> F64 {
  place = phase * F64(cycle_size)
  index = place.to_int(0, cycle_size - 1) else panic("a phase stays inside its cycle")
  @points[index] + (@points[index + 1] - @points[index]) * (place - F64(index))
}

// A peak of height 1 at `center`, which has fallen by half at `width` to either side.
fn resonance(hertz: F64, center: F64, width: F64) -> F64 {
  1.0 / (1.0 + ((hertz - center) / width).powi(2))
}

// How much of a frequency gets through something that starts to muffle at `cutoff`.
fn muffled(hertz: F64, cutoff: F64) -> F64 { 1.0 / (1.0 + (hertz / cutoff).powi(4)).sqrt() }

// The resonances of an open mouth.
fn open_vowel(hertz: F64) -> F64 {
  0.16 * muffled(hertz, 2000.0)
    + resonance(hertz, 760.0, 130.0)
    + 0.8 * resonance(hertz, 1180.0, 140.0)
    + 0.45 * resonance(hertz, 2750.0, 190.0)
    + 0.18 * resonance(hertz, 3500.0, 220.0)
}

// How far a head's resonances are scaled up. A high head has a small throat whatever its temper, so
// that they stay among its overtones. One that fell on the fundamental would dull the voice.
fn throat(head: Head) -> F64 { max(head.temper.throat, tune.hertz(head.pitch) / 460.0) }

// The strength of a harmonic in one of a head's sounds.
fn strength(head: Head, knit: Knit, sound: Sound, harmonic: Int) -> F64 {
  hertz = tune.hertz(head.pitch) * F64(harmonic)
  in_mouth = hertz / throat(head)
  shaped = match sound {
    :hum => (1.0 + 0.5 * resonance(in_mouth, 270.0, 180.0)) * muffled(in_mouth, closed_lips_hertz)
      * muffled(hertz, knit.cutoff)
    :murmur => {
      lips = 0.8 * muffled(in_mouth, parting_lips_hertz) + resonance(in_mouth, 480.0, 200.0)
      (lips + open_vowel(in_mouth)) * muffled(hertz, knit.cutoff + 400.0)
    }

    // The fundamental is kept strong, so that the tune is easy to follow in any octave.
    :aah => open_vowel(in_mouth) + if harmonic == 1 { 0.55 } else { 0.0 }

    // A sleeve is a pipe that's stopped at one end, so it favors the odd harmonics.
    :hoot => (if harmonic % 2 == 1 { 1.0 } else { 0.15 }) / F64(harmonic).pow(1.4)

    // A yawn drops the throat, which darkens the vowel.
    :yawn => (0.1 + open_vowel(in_mouth * 1.25)) * muffled(hertz, knit.cutoff + 500.0)
  }

  shaped / F64(harmonic).pow(head.temper.softness)
}

// Every wave has an RMS of 1, so the mix alone decides how loud a sound is.
fn wave(head: Head, knit: Knit, sound: Sound) -> Wave {
  in_range = (highest_hertz / tune.hertz(head.pitch)).to_int() else panic("a pitch is above zero")
  harmonics = max(in_range, fewest_harmonics)
  strengths = List.filled_by(harmonics, at => strength(head, knit, sound, at + 1))
  rms = (math.dot(strengths, strengths) / 2.0).sqrt()

  // Scattering the harmonics' phases keeps the peaks low. Each sound scatters them the same way.
  var rng = random.new(head.seed), points = List.filled(cycle_size + 1, 0.0)
  for index, amount in strengths {
    offset = rng.below(cycle_size)
    for at, edit point in points {
      point += amount / rms * sines[(at * (index + 1) + offset) % cycle_size]
    }
  }

  Wave { points }
}

// A wave for each of `Sound.all`.
pub fn waves(head: Head, knit: Knit) -> List<Wave> {
  Sound.all.map(sound => wave(head, knit, sound))
}

test "every sound of every head is equally loud, and joins up with itself" {
  for each_wave in waves(heads.hatch(each(21, 45, 60, 84, 108), 1), each(Knit.all)) {
    cycle = each_wave.points[..cycle_size]
    expect (math.dot(cycle, cycle) / F64(cycle_size)).is_near(1.0, 1e-9)
    expect each_wave.points[cycle_size] == cycle[0]
  }
}
