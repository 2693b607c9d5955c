// Finds a noise ceiling for each distance, from the noise at that distance.
//
// A ceiling is its aim, rounded down to four significant bits. There are 240 such powers, and a
// snapshot stores which of them it is, as a *step*.
import cpu/simd512
import ./grid { Extent, Grid }
import ./scale { Scale }
import ./tolerance { Multiple, Tolerance }

// A row's median, or the lower of the two in the middle.
pub spec fn middle_power(row: [u32]) -> u32 {
  opaque
  row.sorted().get((row.size - 1) / 2) else 0
}

pub spec fn aim_of(row: [u32], multiple: Multiple, cap: u32) -> u32 {
  u32(min(middle_power(row) * multiple / 100, cap))
}

// The ceiling of each distance, for a grid with these powers.
pub spec fn ceilings_for(
  power: [u32],
  distances: Extent,
  speeds: Extent,
  tolerance: Tolerance,
) -> [u32] {
  opaque

  claim result.size == distances and every distance, ceiling in result {
    ceiling
      == ceiling_for(power.slice(distance * speeds, (distance + 1) * speeds) else [], tolerance)
  }

  range_list(0, distances).map(distance => {
    ceiling_for(power.slice(distance * speeds, (distance + 1) * speeds) else [], tolerance)
  })
}

pub spec fn ceiling_for(row: [u32], tolerance: Tolerance) -> u32 {
  multiple = tolerance.multiple_percent else return tolerance.noise_ceiling
  u32(power_of_step(step_under(aim_of(row, multiple, tolerance.noise_ceiling))))
}

// Returns the ceiling of each distance. Without a multiple, they're all the caller's.
pub fn ceilings_of(grid: Grid, tolerance: Tolerance) -> List<u32> {
  claim never panics
  claim terminates
  claim result == ceilings_for(grid.power, grid.distances, grid.speeds, tolerance)

  multiple =
    tolerance.multiple_percent else return List.filled(grid.distances, tolerance.noise_ceiling)
  following_noise(grid, multiple, tolerance.noise_ceiling)
}

// Returns what a payload stores of the ceilings, which is nothing without a multiple.
pub fn steps_of(ceilings: [u32], tolerance: Tolerance) -> List<u8> {
  claim never panics
  claim terminates
  claim result.size == if tolerance.multiple_percent is none { 0 } else { ceilings.size }
  claim every row, step in result { step == step_under(ceilings[row]) }

  if tolerance.multiple_percent is none { [] } else { ceilings.map(ceiling => step_under(ceiling)) }
}

// Reading these steps gives these ceilings.
pub spec fn are_steps_of(steps: [u8], ceilings: [u32], tolerance: Tolerance) -> Bool {
  if tolerance.multiple_percent is none {
    return steps.size == 0 and every ceiling in ceilings { ceiling == tolerance.noise_ceiling }
  }

  steps.size == ceilings.size and every row, ceiling in ceilings {
    power_of_step(steps[row]) == ceiling and ceiling <= tolerance.noise_ceiling
  }
}

pub proof fn steps_give_ceilings(steps: [u8], ceilings: [u32], grid: Grid, tolerance: Tolerance) {
  require ceilings == ceilings_for(grid.power, grid.distances, grid.speeds, tolerance)
  require steps.size == if tolerance.multiple_percent is none { 0 } else { ceilings.size }
  require every row, step in steps { step == step_under(ceilings[row]) }
  claim are_steps_of(steps, ceilings, tolerance)

  if tolerance.multiple_percent is some(multiple) {
    prove every row, ceiling in ceilings { power_of_step(step_under(ceiling)) == ceiling } by {
      step_is_found(step_under(aim_of(grid.row(row), multiple, tolerance.noise_ceiling)))
    }
  }
}

proof fn step_is_found(step: u8) {
  require power_of_step(step) <= u32.max_value()
  claim step_under(u32(power_of_step(step))) == step
}

// All rows share one scale, which starts from the lowest of their ceilings.
pub fn scale_for(ceilings: [u32], tolerance: Tolerance) -> Scale {
  require ceilings.size >= 1

  error = tolerance.error_permille
  if tolerance.multiple_percent is none { return Scale.new(error, tolerance.noise_ceiling) }
  Scale.new(error, ceilings.min() else panic("a grid has a row"))
}

simd fn following_noise(grid: Grid, multiple: Multiple, cap: u32) -> List<u32> {
  claim never panics
  claim terminates
  claim result.size == grid.distances and every distance, ceiling in result {
    ceiling == power_of_step(step_under(aim_of(grid.row(distance), multiple, cap)))
  }

  simd512.enable()
  var ceilings = List<u32>()
  ceilings.reserve_exact(grid.distances)
  for distance in 0..grid.distances {
    aim = u32(min(Int(find_middle(grid.row(distance))) * multiple / 100, cap))
    ceilings.push(u32(power_of_step(step_under(aim))))
  }

  ceilings
}

// Halves the range of powers 32 times. Counting is vector code, and takes the same time for any
// row, which a sort wouldn't.
inline fn find_middle(row: [u32]) -> u32 {
  require 1 <= row.size <= 65_535
  claim never panics
  claim terminates
  claim result == middle_power(row)

  var low = u32(0), high = u32.max_value()
  while low < high {
    invariant low <= middle_power(row) <= high

    guess = low + (high - low) / 2
    proof half_is_up_to_middle(row, guess)
    if 2 * count_up_to(row, guess) >= row.size { high = guess } else { low = guess + 1 }
  }

  low
}

inline fn count_up_to(row: [u32], limit: u32) -> Int {
  require row.size <= 65_535
  claim result == row.count(power => power <= limit)

  // This can't wrap, and a vector holds twice as many as it would of Ints.
  var count = u32(0)
  for power in row { count +%= u32(power <= limit) }
  count
}

proof fn half_is_up_to_middle(row: [u32], limit: u32) {
  require 1 <= row.size <= 65_535
  claim (2 * row.count(power => power <= limit) >= row.size) == (middle_power(row) <= limit)

  (sorted, middle) = (row.sorted(), (row.size - 1) / 2)

  // Sorting doesn't change the count.
  prove sorted.count(power => power <= limit) == row.count(power => power <= limit)
  if sorted[middle] <= limit {
    prove sorted[..middle + 1].count(power => power <= limit) == middle + 1
  } else {
    count_join(sorted[..middle], sorted[middle..], power => power <= limit)

    // Nothing from the middle on is counted.
    prove sorted[middle..].count(power => power <= limit) == 0
  }
}

// The highest step whose power isn't above this one.
fn step_under(power: u32) -> u8 {
  claim never panics
  claim power_of_step(result) <= power and 7 * power <= 8 * power_of_step(result)

  shift = max(power.bit_width() - 4, 0)
  u8(8 * shift + (power >> shift))
}

// The steps from 240 up are past any ceiling.
pub fn power_of_step(step: u8) -> Int {
  if step < 8 { step } else { (8 + Int(step) % 8) << (step / 8 - 1) }
}
