import random
import ../tests/samples
import ./scale { Tolerance }

fn approximate(grid: Grid, tolerance: Tolerance) -> List<u32> {
  finder = LevelFinder.new(Scale.new(tolerance))
  round(grid, finder).expand(finder.scale).power
}

test "each row's background becomes its mean, and an echo is rounded" {
  grid = Grid.new(3, 3, [10, 300, 30, 255, 0, 45, 256, 256, 256])
  expect approximate(grid, Tolerance { error_permille: 100, noise_ceiling: 255 })
    == [20, 281, 20, 100, 100, 100, 281, 281, 281]
}

test "with no ceiling, silence and small powers are kept" {
  grid = Grid.new(1, 4, [0, 1, 2, 9])
  expect approximate(grid, Tolerance { error_permille: 100 }) == [0, 1, 2, 9]
}

test "every cell stays within its error" (seed: u64) {
  var rng = random.new(seed)
  grid = samples.any_grid(edit rng)
  tolerance = samples.any_tolerance(edit rng, grid)
  for i, power in approximate(grid, tolerance) { expect tolerance.allows(grid.power[i], power) }
}
