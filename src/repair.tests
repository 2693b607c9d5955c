import random
import ../tests/plain
import ../tests/samples
import ./detector { Band }
import ./rounding
import ./scale { LevelFinder, Scale }
import ./tolerance { Tolerance }

// In one row, this flags a cell that's more than the two beside it put together.
const beside = Detector {
  distance: Band { guard: 0, training: 0 },
  speed: Band { guard: 0, training: 1 },
  threshold_percent: 200,
}

fn repair(
  original: Grid,
  rounded: Grid,
  floors: [u32],
  detector: Detector,
  tolerance: Tolerance,
  effort: Effort,
) -> Repairs {
  flags = flags_of(original, detector)
  var repairer = Repairer.new(original, flags, rounded, detector, tolerance.error_permille)
  repairer.repair(List.filled(original.distances, tolerance.noise_ceiling), floors, effort)
}

fn repair_row(
  original: List<u32>,
  rounded: List<u32>,
  ceiling: u32 = 0,
  effort: Effort = 256,
) -> Repairs {
  repair(
    Grid.new(1, original.size, original),
    Grid.new(1, rounded.size, rounded),
    [0],
    beside,
    Tolerance { error_permille: 100, noise_ceiling: ceiling },
    effort,
  )
}

test "nothing is restored if the same cells are flagged" {
  expect repair_row([10, 50, 10, 10], [11, 45, 9, 12], effort: 0)
    == Repairs { cells: [], fell_back: false }
}

test "a lost or invented detection is mended by the cell that's most to blame" {
  expect repair_row([10, 23, 10, 10], [10, 19, 11, 10]).cells == [1]
  expect repair_row([10, 18, 10, 10], [10, 19, 6, 10]).cells == [2]
}

test "a repair that only reaches the threshold isn't enough" {
  expect repair_row([10, 21, 10, 10], [10, 19, 11, 10]).cells == [1, 2]
}

test "a repair that spoils a neighbor is followed by another" {
  original: List<u32> = [10, 41, 30, 12, 15]
  rounded: List<u32> = [10, 41, 33, 12, 15]
  expect repair_row(original, rounded).cells == [2]

  // Cell 3 is only wrong once cell 2 has come down, and cell 4 is to blame for that.
  expect repair_row([10, 41, 30, 50, 21, 30], [10, 41, 33, 50, 18, 30]).cells == [2, 4]
}

test "a detection under the ceiling is restored, even if it would still be flagged" {
  expect repair_row([1, 50, 1, 1], [1, 40, 1, 1], ceiling: 50).cells == [1]
  expect repair_row([1, 50, 1, 1], [1, 40, 1, 1], ceiling: 49).cells == []
}

test "a detection is faint by its own row's ceiling" {
  original = Grid.new(2, 4, [1, 50, 1, 1, 1, 50, 1, 1])
  rounded = Grid.new(2, 4, [1, 46, 1, 1, 1, 46, 1, 1])
  flags = flags_of(original, beside)
  var repairer = Repairer.new(original, flags, rounded, beside, 100)
  expect repairer.repair([49, 50], [1, 1], 256).cells == [5]
}

test "when the effort runs out, every cell is made exact" {
  expect repair_row([10, 21, 10, 10], [10, 19, 11, 9], effort: 0)
    == Repairs { cells: [1, 2, 3], fell_back: true }
}

test "an effort of 1 allows a repair for each window's worth of cells" {
  expect repair_row([10, 23, 10, 10], [10, 19, 11, 10], effort: 1)
    == Repairs { cells: [1], fell_back: false }
  expect repair_row([10, 21, 10, 10], [10, 19, 11, 10], effort: 1).fell_back
}

test "after repairs, the plain detector flags the same cells" (seed: u64) {
  var rng = random.new(seed)
  for effort in [u16(0), 1, 65_535, 65_535] {
    grid = samples.any_grid(edit rng)
    detector = samples.any_detector(edit rng)
    tolerance = samples.any_tolerance(edit rng, grid)
    finder = LevelFinder.new(Scale.new(tolerance.error_permille, tolerance.noise_ceiling))
    ceilings = List.filled(grid.distances, tolerance.noise_ceiling)
    var rounded = rounding.round(grid, finder, ceilings).grid
    floors = List.filled(grid.distances, rounded.power[0])
    repairs = repair(grid, rounded, floors, detector, tolerance, effort)
    expect repairs.cells.is_sorted()
    for cell in repairs.cells {
      expect rounded.power[cell] != grid.power[cell]
      rounded.power[cell] = grid.power[cell]
    }

    expect plain.detect(detector, rounded) == plain.detect(detector, grid)
    if repairs.fell_back { expect rounded == grid and effort < 65_535 }
  }
}

test "the hints on which cells to watch don't change the repairs" (seed: u64) {
  var rng = random.new(seed)
  (grid, noise) = samples.any_scene(edit rng)
  detector = samples.any_radar(edit rng)
  tolerance = Tolerance { error_permille: 50, noise_ceiling: u32(4 * noise) }
  finder = LevelFinder.new(Scale.new(tolerance.error_permille, tolerance.noise_ceiling))
  rounded = rounding.round(grid, finder, List.filled(grid.distances, tolerance.noise_ceiling)).grid

  // With these floors every cell is watched, and with those below, room soon runs out.
  highest = List.filled(grid.distances, u32.max_value())
  expected = repair(grid, rounded, highest, detector, tolerance, 256)
  for floor in [0, noise / 4, noise] {
    floors = List.filled(grid.distances, u32(floor))
    hint = Tolerance { ..tolerance, error_permille: 1 + rng.below(100) }
    expect repair(grid, rounded, floors, detector, hint, 256) == expected
  }
}
