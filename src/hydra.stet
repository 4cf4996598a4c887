// The whole creature: performs a fitting, a millisecond at a time.
import ./fitting { Fitting }
import ./heads
import ./knit { Knit }
import ./pose { Pose }
import ./room { Room }
import ./singer { Singer }
import ./wav { Block }
import ./wool { Fidget, Pullover }

type Hydra {
  knit: Knit,
  singers: List<Singer>,
  fidgets: List<Fidget>,
  pullover: Pullover,
  room: Room,
}

fn Hydra.new(fitting: Fitting, knit: Knit, seed: Int) -> Hydra {
  cast = fitting.heads.map(pitch => heads.hatch(pitch, seed))
  Hydra {
    knit,
    singers: cast.map(head => Singer(head, knit, fitting.home.share(fitting.heads, head.pitch))),
    fidgets: cast.map(head => Fidget(head)),
    pullover: Pullover(knit, seed),
    room: Room(),
  }
}

// The sound of the millisecond that ends at `now`.
fn Hydra.perform(edit self, fitting: Fitting, now: Size) -> Block {
  seconds = F64(now) / 1000.0
  var block = Block {}, rubbed = 0.0, awake = 0.0
  for at, head in fitting.heads {
    pose = Pose.of(fitting, head, now)
    @singers[at].sing(pose, seconds, edit block)
    rubbed += @fidgets[at].stir(pose, @knit, edit block)
    awake += pose.presence * (1.0 - pose.asleep) / F64(fitting.heads.size)
  }

  @pullover.purr(awake, seconds, edit block)
  @pullover.crackle(rubbed, edit block)
  @room.ring(edit block)
  block
}

// Passes the fitting's WAV to `add` in pieces, so that a long one takes no more memory.
pub fn record<E>(fitting: Fitting, knit: Knit, seed: Int, add: fn([u8]) fails E) {
  proved require fitting.end() <= wav.capacity_ms

  var hydra = Hydra(fitting, knit, seed)
  add(wav.header(fitting.end()))
  for now in 1..=fitting.end() { add(hydra.perform(fitting, now).encoded()) }
}
