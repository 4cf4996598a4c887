// Reads a fitting's plan as smooth movement.
import ./fitting { Fitting }
import ./rota { approach_ms }
import ./tune { Pitch }

// From the collar's rim to the open air.
const pop_ms = 55

// The fitting ends with this much silence.
const silence_ms = 600

// Where a head is and what it's doing. Each part moves smoothly between 0 and 1.
pub data Pose {
  presence: F64,  // 0 before it wakes, and again once it's too deeply asleep to hear
  up: F64,        // 1 at the collar's rim, and beyond it
  out: F64,       // above 0 only when it's through the collar
  basking: F64,   // nears 1 in the middle of a long note
}

// Goes from 0 to 1 as `elapsed` goes from 0 to `length`, and starts and stops gently.
fn ease(elapsed: Int, length: Int) -> F64 {
  part = F64(elapsed.clamp(0, length)) / F64(length)
  part * part * (3.0 - 2.0 * part)
}

pub fn Pose.of(fitting: Fitting, head: Pitch, now: Size) -> Pose {
  // The heads wake from low to high, so the chord builds up from the bottom.
  wakes_at = 1000 * fitting.heads.partition_point(other => other < head) / fitting.heads.size
  reach = fitting.collar.reach(head, now)
  Pose {
    presence: ease(now - wakes_at, 900) * ease(fitting.end() - silence_ms - now, 3000),
    up: ease(reach + approach_ms, approach_ms),
    out: ease(reach, pop_ms),
    basking: ease(reach - pop_ms, 300),
  }
}
