// Runs the encoder's stages without its repairs, so that a test can choose which cells are exact.
import ../src/ceilings as row_ceilings { ceilings_of, scale_for, steps_of }
import ../src/grid { Grid }
import ../src/payload
import ../src/rounding
import ../src/scale { LevelFinder, Tolerance }

// Returns the payload, after any bytes in `before`, and the grid and ceilings that it should be
// read as.
pub fn write_payload(
  grid: Grid,
  tolerance: Tolerance,
  exact: [Size],
  before: List<u8> = [],
) -> (List<u8>, Grid, List<u32>) {
  ceilings = ceilings_of(grid, tolerance)
  finder = LevelFinder.new(scale_for(ceilings, tolerance))
  rounded = rounding.round(grid, finder, ceilings)
  steps = steps_of(ceilings, tolerance)
  draft = payload.begin(before, steps, rounded.floors, rounded.levels, grid.speeds)

  var expected = rounded.grid
  for cell in exact { expected.power[cell] = grid.power[cell] }
  (draft.finish(grid, ceilings, finder, exact), expected, ceilings)
}
