// Finds a noise ceiling for each distance, from the noise at that distance.
//
// A ceiling is its aim, rounded down to four significant bits. There are 240 such powers, and a
// snapshot stores which of them it is, as a *step*.
import cpu/simd512
import ./grid { Grid }
import ./scale { Multiple }

// A row's median, or the lower of the two in the middle.
pub spec fn middle_power(row: [u32]) -> u32 {
  opaque
  row.sorted().get((row.size - 1) / 2) else 0
}

pub spec fn aim_of(row: [u32], multiple: Multiple, cap: u32) -> u32 {
  u32(min(middle_power(row) * multiple / 100, cap))
}

// Returns the ceiling of each distance.
pub simd fn following_noise(grid: Grid, multiple: Multiple, cap: u32) -> List<u32> {
  claim never panics
  claim terminates
  claim result.size == grid.distances and every distance, ceiling in result {
    ceiling == power_of_step(step_under(aim_of(grid.row(distance), multiple, cap)))
  }

  simd512.enable()
  var ceilings = List<u32>()
  ceilings.reserve_exact(grid.distances)
  for distance in 0..grid.distances {
    aim = u32(min(Int(find_middle(grid.row(distance))) * multiple / 100, cap))
    ceilings.push(u32(power_of_step(step_under(aim))))
  }

  ceilings
}

// Halves the range of powers 32 times. Counting is vector code, and takes the same time for any
// row, which a sort wouldn't.
inline fn find_middle(row: [u32]) -> u32 {
  require 1 <= row.size <= 65_535
  claim never panics
  claim terminates
  claim result == middle_power(row)

  var low = u32(0), high = u32.max_value()
  while low < high {
    invariant low <= middle_power(row) <= high

    guess = low + (high - low) / 2
    proof half_is_up_to_middle(row, guess)
    if 2 * count_up_to(row, guess) >= row.size { high = guess } else { low = guess + 1 }
  }

  low
}

inline fn count_up_to(row: [u32], limit: u32) -> Int {
  require row.size <= 65_535
  claim result == row.count(power => power <= limit)

  // This can't wrap, and a vector holds twice as many as it would of Ints.
  var count = u32(0)
  for power in row { count +%= u32(power <= limit) }
  count
}

proof fn half_is_up_to_middle(row: [u32], limit: u32) {
  require 1 <= row.size <= 65_535
  claim (2 * row.count(power => power <= limit) >= row.size) == (middle_power(row) <= limit)

  (sorted, middle) = (row.sorted(), (row.size - 1) / 2)
  unfold middle_power(row)
  prove sorted.count(power => power <= limit) == row.count(power => power <= limit)
  if sorted[middle] <= limit {
    count_join(sorted[..middle + 1], sorted[middle + 1..], power => power <= limit)
    prove sorted[..middle + 1].count(power => power <= limit) == middle + 1
  } else {
    count_join(sorted[..middle], sorted[middle..], power => power <= limit)
    prove sorted[middle..].count(power => power <= limit) == 0
  }
}

// The highest step whose power isn't above this one.
pub fn step_under(power: u32) -> u8 {
  claim never panics
  claim power_of_step(result) <= power and 7 * power <= 8 * power_of_step(result)

  shift = max(power.bit_width() - 4, 0)
  u8(8 * shift + (power >> shift))
}

// The steps from 240 up are past any ceiling.
pub fn power_of_step(step: u8) -> Int {
  if step < 8 { step } else { (8 + Int(step) % 8) << (step / 8 - 1) }
}
