import random
import ../tests/samples

test "the vector search finds the same neighbor as one in order, ties included" (seed: u64) {
  var rng = random.new(seed)
  (grid, _) = samples.any_scene(edit rng)
  window = Window.new(samples.any_detector(edit rng), grid)
  top = [2, 50, 1 << 32][rng.below(3)]
  higher = grid.power.map(_ => u32(rng.below(top)))
  lower = grid.power.map(_ => u32(rng.below(top)))
  for _ in 0..20 {
    cell = Cell { distance: rng.below(grid.distances), speed: rng.below(grid.speeds) }
    (first_row, end_row) = window.rows_near(cell)
    to_beat = u32(rng.below(top))
    search = Search { window, cell, higher, lower }
    expect search.widest(to_beat) == search.widest_in_rows(to_beat, first_row, end_row)
  }
}
