import random
import ../tests/plain
import ../tests/samples
import ./detector { Band }

// Checks every margin against a plain sum, and that each cell with a positive one is flagged.
fn check(detector: Detector, grid: Grid, first_row: Size = 0) {
  window = Window.new(detector, grid)
  var sweep = Sweep.new(detector, grid, first_row)
  for distance in first_row..grid.distances {
    sweep.next_row(grid)
    var expected = List<Int>(), flagged = List<Int>()
    for speed, power in grid.row(distance) {
      var margin = 0
      (top, bottom) = window.rows_near(Cell { distance, speed })
      for row in top..bottom {
        window.each_run(Cell { distance, speed }, row, (first, end) => {
          for other in grid.row(row)[first..end] {
            margin += 100 * Int(power) - detector.threshold_percent * other
          }
        })
      }

      expect sweep.margin(speed, power, sweep.total(grid, speed)) == margin
      if margin > 0 { expected.push(speed) }
    }

    for start in 0..grid.speeds by span {
      for bit in set_bits(sweep.flags(grid, start)) { flagged.push(start + bit) }
    }

    expect flagged == expected
  }
}

test "margins are exact in scenes of any strength" (seed: u64) {
  var rng = random.new(seed)
  (grid, _) = samples.any_scene(edit rng)
  detector = if rng.chance(0.7) {
    samples.any_radar(edit rng)
  } else {
    samples.any_detector(edit rng)
  }

  check(detector, grid, first_row: rng.below(2) * rng.below(grid.distances))
}

test "margins are exact as sums start and stop wrapping" (seed: u64) {
  var rng = random.new(seed), power = List<u32>()
  speeds = [3, 16][rng.below(2)]
  for _ in 0..8 {
    top = 1 << [8, 8, 27 + rng.below(6)][rng.below(3)]
    for _ in 0..speeds * (1 + rng.below(12)) { power.push(u32(top - 1 - rng.below(top / 4))) }
  }

  check(samples.any_radar(edit rng), Grid.new(power.size / speeds, speeds, power))
}

test "a column that stays at exactly 2^32 isn't taken for an empty one" {
  // The window has 17 rows. One in 17 is silent, and the others add up to 2^32.
  power = List.filled_by(120, row => u32(if row % 17 == 0 { 0 } else { 1 << 28 }))
  detector = Detector {
    distance: Band { guard: 0, training: 8 },
    speed: Band { guard: 0, training: 0 },
    threshold_percent: 200,
  }

  check(detector, Grid.new(120, 1, power))
}

test "a margin that's too small for a float to see is still flagged" {
  band = Band { guard: 0, training: 1 }
  detector = Detector { distance: band, speed: band, threshold_percent: 100 }
  level = u32(each(1 << 24, 123_456_789, (1 << 32) - 2))
  grid = Grid.new(3, 70, List.filled_by(210, cell => level + u32(cell % 7 == 0)))
  expect detector.detect(grid).size == 30 and detector.detect(grid) == plain.detect(detector, grid)
}

test "a window wider than a vector gets exact margins in groups, wherever it wraps" {
  var rng = random.new(1)
  (speeds, wraps_speed) = (each(16, 17, 30, 45), each(true, false))
  grid = Grid.new(14, speeds, List.filled_by(14 * speeds, _ => u32(rng.below(1 << rng.below(33)))))
  detector = Detector {
    distance: Band { guard: 1, training: 4 },
    speed: Band { guard: 9, training: 6 },
    threshold_percent: 2000,
    wraps_speed,
  }

  expect Sweep.new(detector, grid).group_size == full_group
  check(detector, grid)
}
