// A search for the few cells that pass a test, which becomes vector code in a `simd fn`.
import masks

// How many indexes one mask covers.
pub const span = 64

const lanes = 16

// Returns a bit for each index under `size`, which is set if it matches.
pub inline fn mask_of(size: Size, matches: fn(Size) -> Bool) -> u64 {
  require size <= span

  var mask = u64(0), at: Size = 0
  if size == span {
    for part in 0..span / lanes {
      mask |= u64(masks.bitmask_x16(k => matches(part * lanes + k))) << (part * lanes)
    }

    return mask
  }

  while at + lanes <= size {
    mask |= u64(masks.bitmask_x16(k => matches(at + k))) << at
    at += lanes
  }

  for k in at..size { mask |= u64(matches(k)) << k }
  mask
}

// Calls visit with the position of each bit that's set, from the lowest.
pub inline fn each_bit(mask: u64, visit: fn(masks.Lane64)) {
  var rest = mask
  while rest != 0 {
    visit(masks.first_set_bit(rest))
    rest = masks.clear_first_set_bit(rest)
  }
}

// Calls visit with the index of each power that's over the limit, in order.
pub inline fn each_over(power: [u32], limit: u32, visit: fn(Size)) {
  for start in 0..power.size by span {
    part = power[start..min(start + span, power.size)]
    each_bit(mask_of(part.size, k => part[k] > limit), k => visit(start + k))
  }
}
