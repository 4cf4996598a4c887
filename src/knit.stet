// What the pullover is made of, and what that does to a voice inside it.
import math { tau }

// The wool muffles what's above `cutoff` hertz. At a `purr` of 1, it chops a hum into pulses.
// It rustles at around `rustle` hertz, and each passage through it builds up `static` charge.
pub table Knit | title: Str         | cutoff: F64 | purr: F64 | rustle: F64 | static: F64 {
  lace         | "airy lace"        | 1500.0      | 0.0       | 3200.0      | 0.08
  jersey       | "soft jersey"      | 700.0       | 0.0       | 2300.0      | 0.15
  cable        | "chunky cable"     | 450.0       | 0.3       | 1700.0      | 0.22
  rib          | "thick winter rib" | 240.0       | 0.95      | 1200.0      | 0.3
}

// A cat's flutter, with an RMS of 1. It's about 25 pulses a second, and a little quicker on the way
// out than on the way in. It comes from the wool, so everybody purrs in step.
pub fn flutter(seconds: F64) -> F64 {
  pulses = 25.0 * seconds + 0.6 * (tau * seconds / 2.6).sin()
  1.91 * (0.5 + 0.5 * (tau * pulses).sin()).powi(2)
}
