// Reads a fitting's plan as smooth movement.
import ./fitting { Fitting, stray_ms, yawn_ms }
import ./rota { approach_ms }
import ./tune { Pitch }

part proofs/pose

// From the collar's rim to the open air.
const pop_ms = 55

// From the middle of the pullover to a cuff.
const sleeve_ms = 480

// The fitting ends with this much silence.
const silence_ms = 600

// Where a head is and what it's doing. Each part moves smoothly, and is at most 1.
pub data Pose {
  presence: F64,  // 0 before it wakes, and again once it's too deeply asleep to hear
  up: F64,        // 1 at the collar's rim, and beyond it
  out: F64,       // above 0 only when it's through the collar
  basking: F64,   // nears 1 in the middle of a long note
  sleeve: F64,    // -1 at the left cuff, and 1 at the right one
  hoot: F64,
  yawn: F64,  // how wide its mouth is, inside the wool
  asleep: F64,
}

// Goes from 0 to 1 as `elapsed` goes from 0 to `length`, and starts and stops gently.
fn ease(elapsed: Int, length: Int) -> F64 {
  require 1 <= length <= 4000
  claim if elapsed <= 0 { result == 0.0 } else { 0.0 < result < 1.000001 }
  claim if elapsed >= length { result == 1.0 }

  curve(F64(elapsed.clamp(0, length)) / F64(length))
}

fn curve(part: F64) -> F64 { part * part * (3.0 - 2.0 * part) }

pub fn Pose.of(fitting: Fitting, head: Pitch, now: Size) -> Pose {
  // A head is out during its own turns at the collar, and at no other time.
  claim if any turn in fitting.collar.turns { turn.head == head and turn.start < now < turn.end } {
    result.out > 0.0
  } else {
    result.out == 0.0
  }

  // A head that's down a sleeve is nowhere near the collar.
  claim result.sleeve == 0.0 or result.up == 0.0

  // It ends with everybody inside, then fast asleep, and then silent.
  claim if now >= fitting.bedtime { result.up == 0.0 and result.sleeve == 0.0 }
  claim if now >= fitting.end() - 3000 { result.asleep == 1.0 }
  claim if now >= fitting.end() - 500 { result.presence == 0.0 }

  // The heads wake from low to high, so the chord builds up from the bottom.
  wakes_at = 1000 * fitting.heads.partition_point(other => other < head) / fitting.heads.size
  reach = fitting.collar.reach(head, now)
  strayed = fitting.sleeves.reach(head, now)
  down_sleeve = ease(strayed, sleeve_ms)

  // The sleeves are visited by turns. Adding the number of heads makes the first visit go left in
  // some tunes and right in others, which matters since many tunes get only one.
  is_left = (fitting.sleeves.turns_over(now) + fitting.heads.size) % 2 == 0
  Pose {
    presence: ease(now - wakes_at, 900) * ease(fitting.end() - silence_ms - now, 4000),
    up: ease(reach + approach_ms, approach_ms),
    out: ease(reach, pop_ms),
    basking: ease(reach - pop_ms, 300),
    sleeve: if is_left { -down_sleeve } else { down_sleeve },

    // There's a breath in the middle of the trip, which makes it "hoo-hoo".
    hoot: ease(strayed - sleeve_ms, 170) * ease(stray_ms / 2 - 30 - strayed, 110),
    yawn: ease(fitting.yawns.reach(head, now), yawn_ms / 2),
    asleep: if now > fitting.bedtime { ease(now - fitting.drops_off_at(head), 1400) } else { 0.0 },
  }
}

// From -1 on the left to 1 on the right, for a head that rests at `nook`. The collar is in the
// middle, and the cuffs are far out.
pub fn Pose.pan(self, nook: F64) -> F64 {
  nook * (1.0 - @up) * (1.0 - @sleeve.abs()) + 0.95 * @sleeve
}
