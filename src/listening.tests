// An ear for the tests. It measures a WAV's bytes, and knows nothing of how they were made.
import math { tau }
import ./wav { Block }

pub data Recording { left: List<F64>, right: List<F64> }

pub fn Recording.add(edit self, block: Block) {
  @left.extend(block.left)
  @right.extend(block.right)
}

pub fn decode(bytes: [u8]) -> Recording {
  var left = List<F64>(), right = List<F64>()
  for at in 44..bytes.size by 4 {
    left.push(F64(i16.wrap(bytes.load_le16(at))) / 32767.0)
    right.push(F64(i16.wrap(bytes.load_le16(at + 2))) / 32767.0)
  }

  Recording { left, right }
}

pub fn Recording.part(self, from_ms: Int, to_ms: Int) -> Recording {
  Recording { left: @left[from_ms * 48..to_ms * 48], right: @right[from_ms * 48..to_ms * 48] }
}

pub fn Recording.without(self, other: Recording) -> Recording {
  Recording {
    left: List.filled_by(@left.size, at => @left[at] - other.left[at]),
    right: List.filled_by(@right.size, at => @right[at] - other.right[at]),
  }
}

pub fn Recording.mono(self) -> List<F64> {
  List.filled_by(@left.size, at => (@left[at] + @right[at]) / 2.0)
}

pub fn loudness(samples: [F64]) -> F64 { (math.dot(samples, samples) / F64(samples.size)).sqrt() }

// One frequency's part in the samples, through a Hann window, as a complex number.
fn component(samples: [F64], hertz: F64) -> (F64, F64) {
  var real = 0.0, imaginary = 0.0
  for at, sample in samples {
    windowed = sample * (1.0 - (tau * F64(at) / F64(samples.size)).cos())
    real += windowed * (tau * hertz * F64(at) / 48_000.0).cos()
    imaginary += windowed * (tau * hertz * F64(at) / 48_000.0).sin()
  }

  (real, imaginary)
}

pub fn amplitude(samples: [F64], hertz: F64) -> F64 {
  (real, imaginary) = component(samples, hertz)
  2.0 * real.hypot(imaginary) / F64(samples.size)
}

// How far above `hertz` a tone near it is, going by how its phase moves on in a millisecond.
pub fn cents_above(samples: [F64], hertz: F64) -> F64 {
  early = component(samples[..samples.size - 48], hertz)
  late = component(samples[48..], hertz)
  cycles = (early.1.atan2(early.0) - late.1.atan2(late.0)) / tau - hertz / 1000.0
  1200.0 * (1.0 + 1000.0 * (cycles - cycles.round()) / hertz).log2()
}

test "the ear knows how sharp or flat a tone is" {
  cents = each(-60.0, 0.0, 10.0)
  tone = List.filled_by(1000, at => (tau * 440.0 * (cents / 1200.0).exp2() * F64(at) / 48e3).sin())
  expect cents_above(tone, 440.0).is_near(cents, 0.1)
}

// The RMS frequency, in hertz, which is higher for a brighter sound.
pub fn brightness(samples: [F64]) -> F64 {
  slopes = List.filled_by(samples.size - 1, at => samples[at + 1] - samples[at])
  loudness(slopes) / loudness(samples) * 48_000.0 / tau
}

// A voice up to E7 has nothing above 5.5 kHz, and a click has every frequency. Each difference
// between neighboring samples cuts the first and keeps the second, so after eight only a click is
// left. It comes out at about a quarter of a spike's height, or an eighth of a step's.
pub fn sharpest_click(samples: [F64]) -> F64 {
  var rest = copy samples
  for _ in 0..8 {
    rest = List.filled_by(rest.size - 1, at => (rest[at + 1] - rest[at]) / 2.0)
  }

  rest.map(sample => sample.abs()).max() else 0.0
}

pub fn Recording.sharpest_click(self) -> F64 { max(sharpest_click(@left), sharpest_click(@right)) }
