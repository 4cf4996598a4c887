// Why every passage through the wool is smooth.
part of pose

// The slope of the curve that `ease` follows is at most 1.5.
proof fn the_curve_is_gentle(p: F64, q: F64) {
  require 0.0 <= p <= 1.0, 0.0 <= q <= 1.0, (p - q).abs() <= 0.0182
  claim (curve(p) - curve(q)).abs() <= 0.0295

  spec slope = 3.0 * (p + q) - 2.0 * (p * p + p * q + q * q)
  prove -0.1 <= slope <= 1.6

  // That's the slope between the two points, apart from rounding.
  prove (curve(p) - curve(q) - (p - q) * slope).abs() <= 1e-9
}

proof fn ease_is_gentle(from: Int, to: Int, length: Int) {
  require pop_ms <= length <= 4000, -1 <= to - from <= 1
  require -approach_ms <= from <= 1 << 57
  claim (ease(to, length) - ease(from, length)).abs() <= 0.0295

  spec p = F64(to.clamp(0, length)) / F64(length)
  spec q = F64(from.clamp(0, length)) / F64(length)
  the_curve_is_gentle(p, q)
}

// In a millisecond, a head goes at most 3% of the way up the collar, or out of it.
pub proof fn the_collar_is_passed_gradually(fitting: Fitting, head: Pitch, now: Size, next: Size) {
  require next == now + 1
  claim if Pose.of(fitting, head, now) returns was and Pose.of(fitting, head, next) returns pose {
    (pose.up - was.up).abs() <= 0.03 and (pose.out - was.out).abs() <= 0.03
  }

  spec from = fitting.collar.reach(head, now)
  spec to = fitting.collar.reach(head, next)

  // The reach changes by 1 at most, and `ease` keeps a small step small.
  rota.no_head_jumps(fitting.collar, head, now, next)
  ease_is_gentle(from + approach_ms, to + approach_ms, approach_ms)
  ease_is_gentle(from, to, pop_ms)
}

pub proof fn a_sleeve_is_passed_gradually(fitting: Fitting, head: Pitch, now: Size, next: Size) {
  require next == now + 1
  claim if Pose.of(fitting, head, now) returns was and Pose.of(fitting, head, next) returns pose {
    (pose.sleeve - was.sleeve).abs() <= 0.03
  }

  spec from = fitting.sleeves.reach(head, now)
  spec to = fitting.sleeves.reach(head, next)
  ease_is_gentle(from, to, sleeve_ms)

  // A head can only change sides while it's in the middle.
  prove if from > 0 and to > 0 {
    fitting.sleeves.turns_over(now) == fitting.sleeves.turns_over(next)
  }

  either_side_is_gentle(ease(from, sleeve_ms), ease(to, sleeve_ms))
}

proof fn either_side_is_gentle(from: F64, to: F64) {
  require 0.0 <= from <= 2.0, 0.0 <= to <= 2.0, (to - from).abs() <= 0.0295
  claim (to - from).abs() <= 0.03 and (-to - -from).abs() <= 0.03
  claim if from == 0.0 or to == 0.0 { (-to - from).abs() <= 0.03 and (to - -from).abs() <= 0.03 }
}

pub proof fn the_sleeves_are_visited_by_turns(fitting: Fitting, at: Size, now: Size, later: Size) {
  require at + 1 < fitting.sleeves.turns.size

  spec trip = fitting.sleeves.turns[at]
  spec next = fitting.sleeves.turns[at + 1]
  claim if trip.start < now < trip.end
      and next.start < later < next.end
      and Pose.of(fitting, trip.head, now) returns one
      and Pose.of(fitting, next.head, later) returns other {
    one.sleeve < 0.0 < other.sleeve or other.sleeve < 0.0 < one.sleeve
  }
}
