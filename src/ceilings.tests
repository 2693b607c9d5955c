import random
import ../tests/plain
import ../tests/samples

test "the middle power is the median, or the lower of two" {
  expect find_middle([7]) == 7 and find_middle([9, 1, 5]) == 5
  expect find_middle([900, 100, 700, 300]) == 300 and find_middle([0, 0, 5, 9]) == 0
  expect find_middle([4, 4, 4, 1]) == 4
  expect find_middle([u32.max_value(), 0, u32.max_value()]) == u32.max_value()
}

test "ceilings, worked by hand" {
  // The aims are 1,800, 0 and the cap.
  grid = Grid.new(3, 4, [900, 100, 700, 300, 0, 0, 5, 9, 20_000, 10_000, 40_000, 30_000])
  expect following_noise(grid, 600, 50_000) == [14 * 128, 0, 12 * 4096]
  expect following_noise(grid, 600, 0) == [0, 0, 0]
}

test "an aim is rounded down, and may be too large for a power until it's capped" {
  expect following_noise(Grid.new(1, 1, [9]), 155, 1000) == [13]
  expect following_noise(Grid.new(1, 1, [u32.max_value()]), 10_000, u32.max_value()) == [15 << 28]
}

test "each step is found from both ends of its powers" {
  for step in u8(0)..240 {
    expect step_under(u32(power_of_step(step))) == step
    expect step_under(u32(power_of_step(step + 1) - 1)) == step
  }

  expect power_of_step(0) == 0 and power_of_step(240) == 1 << 32
}

test "each ceiling is from seven eighths of its aim up to it" (seed: u64, multiple: Multiple) {
  var rng = random.new(seed)
  grid = if rng.chance(0.5) { samples.any_scene(edit rng).0 } else { samples.any_grid(edit rng) }
  cap = samples.any_tolerance(edit rng, grid).noise_ceiling
  for distance, ceiling in following_noise(grid, multiple, cap) {
    aim = plain.aim(grid, distance, multiple, cap)
    expect 7 * aim <= 8 * Int(ceiling) <= 8 * aim
  }
}
