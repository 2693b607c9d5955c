// A test by floats that rules out nearly every cell, and never one that could be flagged. The cells
// that it leaves are *suspects*.
import ./detector { Threshold }

// This is more than all the rounding in the test, which is 2^-24 for each step.
const float_slack: F32 = 1.000002

pub type Count = Int where 0 <= it <= 129 * 129
pub type Total = Int where 0 <= it <= 129 * 129 * 0xffff_ffff
pub type Error = Int where 0 <= it <= 999
pub type Room = Int where 0 <= it <= 1 << 62

// How far a cell's neighbors may fall: their total is divided by `gain`, and then lowered by
// `drop`.
pub type Leeway {
  gain: F32,
  drop: F32,
  pub readonly error: ProofOnly<Error>,
  pub readonly room: ProofOnly<Room>,
}
  claim identical(@gain, gain_for(@error)) and identical(@drop, F32(@room))

// Each neighbor may be too high by `error` thousandths, and all together by `room` more.
pub inline fn Leeway.new(error: Error, room: Room) -> Leeway {
  claim result.error == error and result.room == room

  Leeway {
    gain: gain_for(error),
    drop: F32(room),
    error: proof_only(error),
    room: proof_only(room),
  }
}

inline fn gain_for(error: Error) -> F32 { F32(1000 + error) / 1000.0 }

// The least that a power can be, if this one is too high by up to `error` thousandths of it.
pub spec fn lowered(power: Int, error: Error) -> Int {
  opaque

  claim 1000 * power <= (1000 + error) * result < 1000 * power + 1000 + error
  claim if power >= 0 { 0 <= result <= power }

  (1000 * power).ceil_div(1000 + error)
}

// A cell with `count` neighbors isn't flagged, even if their total falls by all of the leeway.
pub spec fn Leeway.is_safe(self, threshold: Int, count: Int, power: Int, total: Int) -> Bool {
  100 * count * power <= threshold * (lowered(total, @error) - @room)
}

// What a cell's power is multiplied by, if it has no more than this many neighbors.
pub fn weight_for(threshold: Threshold, most_neighbors: Count) -> F32 {
  // With no threshold, any power outweighs any total.
  each: F32 = if threshold == 0 { 1e20 } else { float_slack * 100.0 / F32(threshold) }
  each * F32(most_neighbors)
}

pub inline fn is_suspect(power: u32, weight: F32, least_total: F32, leeway: Leeway) -> Bool {
  F32(power) * (leeway.gain * weight) + leeway.gain * leeway.drop * float_slack > least_total
}

// The float is no more than the total, apart from its rounding.
pub spec fn is_under(least: F32, total: Total) -> Bool {
  opaque
  0.0 <= least and F64(least) <= 1.0000002 * F64(total)
}

pub proof fn rounded_is_under(part: Total, top: u32, total: Total) {
  require part <= total
  claim is_under(F32(part), total)
  claim if 65_536 * top <= total { is_under(max(F32(part), 65_536.0 * F32(top)), total) }
}

pub proof fn stays_under(least: F32, part: Total, total: Total) {
  require is_under(least, part), part <= total
  claim is_under(least, total)
}

pub proof fn only_safe_cells_are_ruled_out(
  threshold: Threshold,
  count: Count,
  most: Count,
  power: u32,
  total: Total,
  least: F32,
  leeway: Leeway,
) {
  require count <= most, is_under(least, total)
  claim is_suspect(power, weight_for(threshold, most), least, leeway)
    or leeway.is_safe(threshold, count, power, total)

  Leeway { gain, drop, error, room } = leeway
  (own, spare, lowest) = (
    F32(power) * (gain * weight_for(threshold, most)),
    gain * drop * float_slack,
    lowered(total, error),
  )
  if not leeway.is_safe(threshold, count, power, total) {
    room_covers(gain, room)
    mul_monotonic(count, most, power)
    if most >= 1 and power >= 1 {
      // The room stands for part of the lowest total, and the cell's own term for the rest.
      rest = max(lowest - room, 0)
      weight_covers(threshold, most, power, gain, rest)
      sum_is_over(own, spare, gain, rest, min(room, lowest), total, least)
    } else {
      prove 0.0 <= own <= 1e35
      sum_is_over(own, spare, gain, 0, lowest, total, least)
    }
  }
}

// The term is a little more than the gain times this amount.
spec fn exceeds(term: F32, gain: F32, amount: Room) -> Bool {
  0.0 <= term <= 1e35 and F64(term) >= 1.000001 * F64(gain) * F64(amount)
}

proof fn room_covers(gain: F32, room: Room) {
  require 1.0 <= gain <= 2.0

  spare = gain * F32(room) * float_slack
  claim every part: Total { part > room or exceeds(spare, gain, part) }
  claim room == 0 or spare >= 1e-4
}

proof fn weight_covers(threshold: Threshold, most: Count, power: u32, gain: F32, total: Total) {
  require most >= 1, power >= 1, 1.0 <= gain <= 2.0, threshold * total <= 100 * most * power

  own = F32(power) * (gain * weight_for(threshold, most))
  claim own >= 1e-4 and exceeds(own, gain, total)

  if threshold > 0 { product_fits(threshold, total, 100 * most * power) }
}

type Product = Int where 0 <= it < 1 << 53

proof fn product_fits(threshold: Threshold, total: Total, product: Product) {
  require threshold >= 1, threshold * total <= product
  claim F64(total) * F64(threshold) <= 1.00000001 * F64(product)
}

proof fn sum_is_over(
  own: F32,
  spare: F32,
  gain: F32,
  rest: Total,
  room: Total,
  total: Total,
  least: F32,
) {
  require 1.0 <= gain <= 2.0, exceeds(own, gain, rest), exceeds(spare, gain, room)
  require own >= 1e-4 or spare >= 1e-4, is_under(least, total)
  require F64(total) <= 1.0000002 * F64(gain) * F64(rest + room)
  claim own + spare > least
}
