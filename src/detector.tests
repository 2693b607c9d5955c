import random
import ../tests/plain
import ../tests/samples

const off = Band { guard: 0, training: 0 }

fn flagged_speeds(power: List<u32>, speed: Band, wraps_speed: Bool) -> List<Int> {
  detector = Detector { distance: off, speed, threshold_percent: 200, wraps_speed }
  detector.detect(Grid.new(1, power.size, power)).map(cell => Int(cell.speed))
}

test "a cell has to be above the threshold, and not just on it" {
  band = Band { guard: 0, training: 1 }
  expect flagged_speeds([10, 20, 10], band, false) == []
  expect flagged_speeds([10, 21, 10], band, false) == [1]
}

test "guard cells keep a wide echo from hiding itself" {
  echo: List<u32> = [1, 1, 50, 50, 1, 1]
  expect flagged_speeds(echo, Band { guard: 0, training: 1 }, false) == []
  expect flagged_speeds(echo, Band { guard: 1, training: 1 }, false) == [2, 3]
}

test "the last speed is next to the first only if speeds wrap" {
  band = Band { guard: 0, training: 1 }
  expect flagged_speeds([30, 10, 10, 30], band, false) == [0, 3]
  expect flagged_speeds([30, 10, 10, 30], band, true) == []
}

test "a cell with no neighbors isn't flagged" {
  expect flagged_speeds([9], Band { guard: 0, training: 4 }, true) == []
  expect flagged_speeds([0, 9, 0], off, true) == []
}

test "the largest window, threshold and power don't overflow" {
  band = Band { guard: 32, training: 32 }
  grid = Grid.new(129, 129, List.filled(129 * 129, u32.max_value()))
  strict = Detector { distance: band, speed: band, threshold_percent: 100_000 }
  expect strict.detect(grid) == []
  expect Detector { ..strict, threshold_percent: 99 }.detect(grid).size == 129 * 129
}

test "sliding sums flag the same cells as the plain detector" (seed: u64) {
  var rng = random.new(seed)
  for _ in 0..10 {
    grid = samples.any_grid(edit rng)
    detector = samples.any_detector(edit rng)
    expect detector.detect(grid) == plain.detect(detector, grid)
  }
}

test "a window's runs hold each neighbor once" (seed: u64) {
  var rng = random.new(seed)
  grid = samples.any_grid(edit rng)
  detector = samples.any_detector(edit rng)
  window = Window.new(detector, grid)
  cells = plain.all_cells(grid)
  for cell in cells {
    var found = List<Cell>()
    (first_row, end_row) = window.rows_near(cell)
    for row in first_row..end_row {
      window.each_run(
        cell,
        row,
        (first, end) => found.extend(cells[row * grid.speeds..][first..end]),
      )
    }

    found.sort_by(other => (other.distance, other.speed))
    expect found == cells.filter(other => plain.are_neighbors(detector, grid.speeds, cell, other))
    expect window.neighbor_count(cell) == found.size
  }
}
