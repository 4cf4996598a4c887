// What the pullover is made of, and what that does to a voice inside it.
import math { tau }

// The wool muffles what's above `cutoff` hertz. At a `purr` of 1, it chops a hum into pulses.
pub table Knit | title: Str         | cutoff: F64 | purr: F64 {
  lace         | "airy lace"        | 1500.0      | 0.0
  jersey       | "soft jersey"      | 700.0       | 0.0
  cable        | "chunky cable"     | 450.0       | 0.3
  rib          | "thick winter rib" | 240.0       | 0.95
}

// A cat's flutter, with an RMS of 1. It's about 25 pulses a second, and a little quicker on the way
// out than on the way in. It comes from the wool, so everybody purrs in step.
pub fn flutter(seconds: F64) -> F64 {
  pulses = 25.0 * seconds + 0.6 * (tau * seconds / 2.6).sin()
  1.91 * (0.5 + 0.5 * (tau * pulses).sin()).powi(2)
}
