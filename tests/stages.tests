// Runs the encoder's stages without its repairs, so that a test can choose which cells are exact.
import ../src/ceilings as row_ceilings { ceilings_of, scale_for, steps_of }
import ../src/detector { Band, Detector }
import ../src/grid { Grid }
import ../src/header
import ../src/payload
import ../src/rounding
import ../src/scale { LevelFinder }
import ../src/sealing
import ../src/snapshot { Snapshot }
import ../src/tolerance { Tolerance }

// Its buckets begin 0 to 255, 256 to 312, and 313 to 382.
pub const tenth = Tolerance { error_permille: 100, noise_ceiling: 255 }
pub const tenth_with_multiple = Tolerance { ..tenth, multiple_percent: 600 }

// No two of its numbers are the same, so a header shows their order.
pub const row_detector = Detector {
  distance: Band { guard: 1, training: 2 },
  speed: Band { guard: 3, training: 4 },
  threshold_percent: 0x105,
}

// Returns the payload, after any bytes in `before`, and the grid and ceilings that it should be
// read as.
pub fn write_payload(
  grid: Grid,
  tolerance: Tolerance,
  exact: [Size],
  before: List<u8> = [],
) -> (List<u8>, Grid, List<u32>) {
  ceilings = ceilings_of(grid, tolerance)
  finder = LevelFinder.new(scale_for(ceilings, tolerance))
  rounded = rounding.round(grid, finder, ceilings)
  steps = steps_of(ceilings, tolerance)
  draft = payload.begin(before, steps, rounded.floors, rounded.levels, grid.speeds)

  var expected = rounded.grid
  for cell in exact { expected.power[cell] = grid.power[cell] }
  (draft.finish(grid, ceilings, finder, exact), expected, ceilings)
}

// A whole snapshot of one distance.
pub fn row_snapshot(power: List<u32>, exact: [Size], tolerance: Tolerance = tenth) -> List<u8> {
  grid = Grid.new(1, power.size, power)
  before = header.write(grid, row_detector, tolerance)
  (bytes, _, _) = write_payload(grid, tolerance, exact, before)
  sealing.seal(bytes, grid, proof_only(Snapshot { grid, detector: row_detector, tolerance }))
}

// Three are background, and the second is an echo that's exact.
pub fn four_cells() -> List<u8> { row_snapshot([2, 318, 3, 4], [1]) }
