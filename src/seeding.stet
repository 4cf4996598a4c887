// Shares out the seed's streams of random numbers. Two uses of one stream get the same numbers, so
// their choices are linked. A new use takes a stream of its own, and 3 to 20 are free. Changing an
// existing number would change the WAV that a seed gives.
import random { Rng }
import ./tune { Pitch }

// The lullaby and the plan do share a stream, each from its start. That only links a made-up tune
// with its strays and yawns, and parting them now would change how seeds sound.
pub table Use | stream: Int {
  lullaby     | 0
  plan        | 0
  rumble      | 1
  sparks      | 2
}

// No other two uses share a stream, and none has a head's.
claim every one: Use {
  every other: Use {
    one == other or one.stream != other.stream or [one, other].all(use => use is :lullaby | :plan)
  }
}

claim every use: Use { Pitch.of(use.stream) is none }

pub fn rng_for(use: Use, seed: Int) -> Rng { random.stream(seed, use.stream) }

// Each head has the stream of its pitch, from 21 to 108, so it's the same in every tune.
pub fn rng_for_head(pitch: Pitch, seed: Int) -> Rng { random.stream(seed, pitch) }
