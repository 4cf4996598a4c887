// The whole creature: performs a fitting, a millisecond at a time.
import ./fitting { Fitting }
import ./heads
import ./knit { Knit }
import ./pose { Pose }
import ./singer { Singer }
import ./wav { Block }

pub type Hydra { singers: List<Singer> }

pub fn Hydra.new(fitting: Fitting, knit: Knit, seed: Int) -> Hydra {
  singers = fitting.heads.map(pitch => {
    Singer(heads.hatch(pitch, seed), knit, fitting.home.share(fitting.heads, pitch))
  })

  Hydra { singers }
}

// The sound of the millisecond that ends at `now`.
pub fn Hydra.perform(edit self, fitting: Fitting, now: Size) -> Block {
  var block = Block {}
  for edit singer in @singers {
    singer.sing(Pose.of(fitting, singer.head.pitch, now), F64(now) / 1000.0, edit block)
  }

  block
}

// Passes the fitting's WAV to `add` in pieces, so that a long one takes no more memory.
pub fn record<E>(fitting: Fitting, knit: Knit, seed: Int, add: fn([u8]) fails E) {
  var hydra = Hydra(fitting, knit, seed)
  add(wav.header(fitting.end()))
  for now in 1..=fitting.end() { add(hydra.perform(fitting, now).encoded()) }
}
