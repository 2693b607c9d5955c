// A search for the few cells that pass a test, which becomes vector code in a `simd fn`.
import masks

// How many indexes one mask covers.
pub const span = 64

const lanes = 16

// Returns a bit for each index under `size`, which is set if it matches.
pub inline fn mask_of(size: Size, matches: fn(Size) -> Bool) -> u64 {
  require size <= span
  claim every k in 0..span { has_bit(result, k) == (k < size and matches(k)) }

  var mask = u64(0), at: Size = 0
  if size == span {
    for part in 0..span / lanes {
      invariant every k in 0..span { has_bit(mask, k) == (k < part * lanes and matches(k)) }

      mask = with_lanes(mask, part * lanes, masks.bitmask_x16(k => matches(part * lanes + k)))
    }

    return mask
  }

  while at + lanes <= size {
    invariant at <= size
    invariant every k in 0..span { has_bit(mask, k) == (k < at and matches(k)) }

    mask = with_lanes(mask, at, masks.bitmask_x16(k => matches(at + k)))
    at += lanes
  }

  for next in at..size {
    invariant every k in 0..span { has_bit(mask, k) == (k < next and matches(k)) }

    mask = with_bit(mask, next, matches(next))
  }

  mask
}

inline fn with_lanes(mask: u64, at: Size, bits: u16) -> u64 {
  require at + lanes <= span
  claim never panics
  claim every k in 0..span {
    has_bit(result, k) == (has_bit(mask, k) or has_bit(bits, k - at))
  }

  mask | (u64(bits) << at)
}

// Sets a bit if `is_set` is true, and otherwise leaves it.
pub inline fn with_bit(mask: u64, bit: masks.Lane64, is_set: Bool) -> u64 {
  claim every k in 0..span {
    has_bit(result, k) == (has_bit(mask, k) or (k == bit and is_set))
  }

  mask | (u64(is_set) << bit)
}

// Either end may lie outside the mask.
pub inline fn bits_between(first: Int, end: Int) -> u64 {
  claim every k in 0..span { has_bit(result, k) == (first <= k < end) }

  bits_below(end) & ~bits_below(first)
}

pub inline fn bits_below(end: Int) -> u64 {
  if end >= span { ~u64(0) } else { (u64(1) << max(end, 0)) - 1 }
}

// The positions of a mask's set bits, from the lowest. `left` has those that are still to come.
pub type SetBits { pub readonly left: u64 }

pub inline fn set_bits(mask: u64) -> SetBits { SetBits { left: mask } }

pub SetBits is Iterator {
  inline fn next(edit self) -> masks.Lane64? {
    if @left == 0 { return none }
    bit = masks.first_set_bit(@left)
    @left = masks.clear_first_set_bit(@left)
    bit
  }
}

// How many of a mask's bits are set below this one.
pub spec fn rank(mask: u64, bit: Int) -> Int {
  claim 0 <= result <= max(bit, 0)

  if bit <= 0 { 0 } else { rank(mask, bit - 1) + Int(has_bit(mask, bit - 1)) }
}

pub proof fn rank_is_count(mask: u64, bit: Int) {
  require 0 <= bit < span
  decreases bit
  claim (mask & ((u64(1) << bit) - 1)).count_ones() == rank(mask, bit)

  if bit > 0 {
    rank_is_count(mask, bit - 1)
    count_grows(mask, bit - 1)
  }
}

proof fn count_grows(mask: u64, bit: Int) {
  require 0 <= bit < span - 1
  claim (mask & ((u64(1) << (bit + 1)) - 1)).count_ones()
    == (mask & ((u64(1) << bit) - 1)).count_ones() + Int(has_bit(mask, bit))
}

proof fn rank_grows(mask: u64, low: Int, high: Int) {
  require 0 <= low < high
  decreases high
  claim rank(mask, low) + Int(has_bit(mask, low)) <= rank(mask, high)

  if low < high - 1 { rank_grows(mask, low, high - 1) }
}

pub proof fn rank_is_inside(mask: u64, bit: Int) {
  about rank(mask, bit), has_bit(mask, bit)
  claim if has_bit(mask, bit) { rank(mask, bit) < rank(mask, span) }
}

pub proof fn ranks_differ(mask: u64, bit: Int) {
  require has_bit(mask, bit)
  claim rank(mask, bit) < rank(mask, span)
  claim every k in 0..span {
    if has_bit(mask, k) and k != bit { rank(mask, k) != rank(mask, bit) }
  }

  rank_grows(mask, bit, span)
}
