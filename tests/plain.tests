// Slow, obvious versions of the package's rules, which call none of its code.
import ../src/detector { Detector }
import ../src/grid { Cell, Grid }
import ../src/tolerance { Tolerance }

pub fn all_cells(grid: Grid) -> List<Cell> {
  var cells = List<Cell>()
  for distance in 0..grid.distances {
    for speed in 0..grid.speeds { cells.push(Cell { distance, speed }) }
  }

  cells
}

pub fn are_neighbors(detector: Detector, speeds: Int, a: Cell, b: Cell) -> Bool {
  rows = (a.distance - b.distance).abs()
  direct = (a.speed - b.speed).abs()
  columns = if detector.wraps_speed { min(direct, speeds - direct) } else { direct }
  is_near = rows <= detector.distance.guard + detector.distance.training
    and columns <= detector.speed.guard + detector.speed.training
  is_near and (rows > detector.distance.guard or columns > detector.speed.guard)
}

// Compares each cell with every other.
pub fn detect(detector: Detector, grid: Grid) -> List<Cell> {
  cells = all_cells(grid)
  cells.filter(cell => {
    var count: i128 = 0, total: i128 = 0
    for i, other in cells {
      if are_neighbors(detector, grid.speeds, cell, other) {
        count += 1
        total += grid.power[i]
      }
    }

    power = grid.power[cell.distance * grid.speeds + cell.speed]
    100 * count * power > total * detector.threshold_percent
  })
}

// Whether a cell came back within its stated error. A detection never counts as background.
pub fn is_close(tolerance: Tolerance, original: Int, decoded: Int, is_flagged: Bool) -> Bool {
  if original <= tolerance.noise_ceiling {
    return if is_flagged { decoded == original } else { decoded <= tolerance.noise_ceiling }
  }

  original * (1000 - tolerance.error_permille)
    <= 1000 * decoded
    <= original * (1000 + tolerance.error_permille)
}

// That percent of a distance's middle power, or the cap if that's lower.
pub fn aim(grid: Grid, distance: Int, multiple: Int, cap: Int) -> Int {
  powers = grid.power[distance * grid.speeds..][..grid.speeds].sorted()
  middle = if powers.size % 2 == 1 { powers[powers.size / 2] } else { powers[powers.size / 2 - 1] }
  min(multiple * middle / 100, cap)
}
