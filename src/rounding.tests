import random
import ../tests/samples
import ./scale { Scale }
import ./tolerance { Tolerance }

fn approximate(grid: Grid, tolerance: Tolerance) -> List<u32> {
  finder = LevelFinder.new(Scale.new(tolerance.error_permille, tolerance.noise_ceiling))
  round(grid, finder, List.filled(grid.distances, tolerance.noise_ceiling)).grid.power
}

test "each row's background becomes its mean, and an echo is rounded" {
  grid = Grid.new(3, 3, [10, 300, 30, 255, 0, 45, 256, 256, 256])
  expect approximate(grid, Tolerance { error_permille: 100, noise_ceiling: 255 })
    == [20, 281, 20, 100, 100, 100, 281, 281, 281]
}

test "each row has its own ceiling, even one that's inside a bucket" {
  finder = LevelFinder.new(Scale.new(100, 255))
  grid = Grid.new(3, 3, [u32(100), 300, 301].repeat(3))
  rounded = round(grid, finder, [255, 510, 300])
  expect rounded.grid.power == [100, 281, 281, 234, 234, 234, 200, 200, 281]
  expect rounded.levels[3..] == [0, 1, 1, 0, 0, 0, 0, 0, 1]
}

test "every cell stays within the error of its own row" (seed: u64) {
  var rng = random.new(seed)
  grid = if rng.chance(0.5) { samples.any_scene(edit rng).0 } else { samples.any_grid(edit rng) }
  Tolerance { error_permille, .. } = samples.any_tolerance(edit rng, grid)
  choices = List.filled_by(3, _ => grid.power[rng.below(grid.power.size)]).sorted()
  ceilings = List.filled_by(grid.distances, _ => choices[rng.below(3)])
  finder = LevelFinder.new(Scale.new(error_permille, choices[0]))
  for i, power in round(grid, finder, ceilings).grid.power {
    own = Tolerance { error_permille, noise_ceiling: ceilings[i / grid.speeds] }
    expect own.allows(grid.power[i], power)
  }
}

test "with no ceiling, silence and small powers are kept" {
  grid = Grid.new(1, 4, [0, 1, 2, 9])
  expect approximate(grid, Tolerance { error_permille: 100 }) == [0, 1, 2, 9]
}

test "every cell stays within its error" (seed: u64) {
  var rng = random.new(seed)
  grid = samples.any_grid(edit rng)
  tolerance = samples.any_tolerance(edit rng, grid)
  for i, power in approximate(grid, tolerance) { expect tolerance.allows(grid.power[i], power) }
}

test "every cell of a scene stays within its error, however many are echoes" (seed: u64) {
  var rng = random.new(seed)
  (grid, _) = samples.any_scene(edit rng)
  tolerance = samples.any_tolerance(edit rng, grid)
  for i, power in approximate(grid, tolerance) { expect tolerance.allows(grid.power[i], power) }
}

test "the vector code finds both ends of every bucket, for every error" {
  set_time_limit(120s)
  for error_permille in 1..=999 {
    noise_ceiling = [u32(0), 1, 4000, 1 << 24, 0xffff_ff00][error_permille % 5]
    finder = LevelFinder.new(Scale.new(error_permille, noise_ceiling))
    buckets = finder.scale.buckets[1..]
    power = buckets.map(bucket => bucket.low) + buckets.map(bucket => bucket.high)
    var levels = List.filled(power.size, Level(0)), rounded = List.filled(power.size, u32(0))
    values = finder.scale.buckets.map(bucket => bucket.value)
    expect round_all(power, finder, noise_ceiling, edit levels, edit rounded) == power.size
    expect rounded == values[1..].repeat(2)
    expect levels == List.filled_by(power.size, i => Level(1 + i % buckets.size))
  }
}

test "each echo is rounded once, and nothing else is, at any size" (pattern: [Bool; 140]) {
  finder = LevelFinder.new(Scale.new(100, 255))
  power = pattern.map(is_echo => 255 + u32(is_echo))
  for size in 0..=140 {
    var levels = List.filled(size, Level(0)), rounded = List.filled(size, u32(7))
    expect round_echoes(power[..size], finder, 255, edit levels, edit rounded)
      == pattern[..size].count(is_echo => is_echo)
    expect rounded == pattern[..size].map(is_echo => u32(if is_echo { 281 } else { 7 }))
  }
}

// Vector code that always gave up would keep every claim, and only be slow.
test "the vector code answers ordinary powers itself, and gives up on a key that's rounded up" {
  finder = LevelFinder.new(Scale.new(50, 4000))
  buckets = finder.scale.buckets
  ends =
    buckets.filter(bucket => bucket.high < 1 << 24).flat_map(bucket => [bucket.low, bucket.high])
  expect vectors_answer(ends.repeat(lanes), finder)
  expect vectors_answer(buckets.map(bucket => bucket.value).repeat(lanes), finder)
  expect not vectors_answer(List.filled(lanes, buckets[buckets.size - 2].high), finder)
}

fn vectors_answer(power: [u32], finder: LevelFinder) -> Bool {
  var levels = List.filled(power.size, Level(0)), rounded = List.filled(power.size, u32(0))
  round_vectors(power, finder, finder.scale.lowest_ceiling, edit levels, edit rounded) is not none
}
