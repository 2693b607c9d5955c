import random
import ../tests/samples
import ./scale { Scale, Tolerance }

fn approximate(grid: Grid, tolerance: Tolerance) -> List<u32> {
  finder = LevelFinder.new(Scale.new(tolerance))
  round(grid, finder).grid.power
}

test "each row's background becomes its mean, and an echo is rounded" {
  grid = Grid.new(3, 3, [10, 300, 30, 255, 0, 45, 256, 256, 256])
  expect approximate(grid, Tolerance { error_permille: 100, noise_ceiling: 255 })
    == [20, 281, 20, 100, 100, 100, 281, 281, 281]
}

test "with no ceiling, silence and small powers are kept" {
  grid = Grid.new(1, 4, [0, 1, 2, 9])
  expect approximate(grid, Tolerance { error_permille: 100 }) == [0, 1, 2, 9]
}

test "every cell stays within its error" (seed: u64) {
  var rng = random.new(seed)
  grid = samples.any_grid(edit rng)
  tolerance = samples.any_tolerance(edit rng, grid)
  for i, power in approximate(grid, tolerance) { expect tolerance.allows(grid.power[i], power) }
}

test "every cell of a scene stays within its error, however many are echoes" (seed: u64) {
  var rng = random.new(seed)
  (grid, _) = samples.any_scene(edit rng)
  tolerance = samples.any_tolerance(edit rng, grid)
  for i, power in approximate(grid, tolerance) { expect tolerance.allows(grid.power[i], power) }
}

test "the vector code finds both ends of every bucket, for every error" {
  set_time_limit(120s)
  for error_permille in 1..=999 {
    noise_ceiling = [u32(0), 1, 4000, 1 << 24, 0xffff_ff00][error_permille % 5]
    finder = LevelFinder.new(Scale.new(Tolerance { error_permille, noise_ceiling }))
    buckets = finder.scale.buckets[1..]
    power = buckets.map(bucket => bucket.low) + buckets.map(bucket => bucket.high)
    var levels = List.filled(power.size, Level(0)), rounded = List.filled(power.size, u32(0))
    values = finder.scale.buckets.map(bucket => bucket.value)
    expect round_all(power, finder, values, edit levels, edit rounded) == power.size
    expect rounded == values[1..].repeat(2)
    expect levels == List.filled_by(power.size, i => Level(1 + i % buckets.size))
  }
}
