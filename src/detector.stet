// A cell-averaging detector, with a constant false alarm rate (CA-CFAR).
//
// A cell's neighbors are the n's, and the dots are guard cells, which keep a wide echo from raising
// its own threshold:
//
//     n n n n n n n
//     n n . . . n n
//     n n . X . n n
//     n n . . . n n
//     n n n n n n n
//
// A cell's margin is `100 * power * neighbors - threshold_percent * the neighbors' total power`,
// and it's flagged if that's positive. All of this is in exact integers.
import ./grid { Cell, Extent, Grid }
import ./scan

// These limits keep a margin within 64 bits: 129 * 129 neighbors * 2^32 * 100,000 is under 2^63.
pub type Depth = Int where 0 <= it <= 32
pub type Threshold = Int where 0 <= it <= 100_000

// How many cells on each side are skipped, and how many beyond those are averaged.
pub data Band { guard: Depth, training: Depth }

pub data Detector {
  distance: Band,
  speed: Band,
  // A cell is flagged if its power is more than this share of its neighbors' mean.
  threshold_percent: Threshold,
  // Whether the last speed is next to the first, as it is in the output of an FFT.
  wraps_speed: Bool = true,
}

// Returns the flagged cells, in order of distance and then speed.
pub fn Detector.detect(self, grid: Grid) -> List<Cell> {
  var cells = List<Cell>(), sweep = Sweep.new(self, grid), margins = List.filled(grid.speeds, 0)
  for distance in 0..grid.distances {
    sweep.next_row(grid, edit margins)
    push_flagged(edit cells, distance, margins)
  }

  cells
}

simd fn push_flagged(edit cells: List<Cell>, distance: Size, margins: [Int]) {
  scan.each_where(
    margins.size,
    speed => margins[speed] > 0,
    speed => cells.push(Cell { distance, speed }),
  )
}

// A detector's window, placed on grids of one shape. Cells are named by their index in `power`.
// If one cell is another's neighbor, then that one is its neighbor too.
pub type Window { distances: Extent, speeds: Extent, outer: Rectangle, guard: Rectangle }

pub fn Window.new(detector: Detector, grid: Grid) -> Window {
  Window {
    distances: grid.distances,
    speeds: grid.speeds,
    outer: detector.outer_box(grid.speeds),
    guard: detector.guard_box(grid.speeds),
  }
}

// The most cells that the window covers anywhere on the grid, counting its center and guard cells.
pub fn Window.area(self) -> Int {
  claim result >= 1

  min(2 * @outer.rows + 1, @distances) * min(@outer.left + 1 + @outer.right, @speeds)
}

pub fn Window.neighbor_count(self, cell: Size) -> Int {
  (distance, speed) = (cell / @speeds, cell % @speeds)
  @outer.height_at(distance, @distances) * @outer.width_at(speed, @speeds)
    - @guard.height_at(distance, @distances) * @guard.width_at(speed, @speeds)
}

// Calls visit with the start and end of each run of adjacent neighbors.
pub inline fn Window.each_run(self, cell: Size, visit: fn(Size, Size)) {
  (distance, speed) = (cell / @speeds, cell % @speeds)
  (first, end) = (speed - @outer.left, speed + @outer.right + 1)
  for row in max(distance - @outer.rows, 0)..min(distance + @outer.rows + 1, @distances) {
    if (row - distance).abs() > @guard.rows {
      @each_run_in_row(row, first, end, visit)
    } else {
      @each_run_in_row(row, first, speed - @guard.left, visit)
      @each_run_in_row(row, speed + @guard.right + 1, end, visit)
    }
  }
}

// The speeds from `first` up to `end` may hang over either side of the grid.
inline fn Window.each_run_in_row(self, row: Size, first: Int, end: Int, visit: fn(Size, Size)) {
  start = row * @speeds
  if max(first, 0) < min(end, @speeds) { visit(start + max(first, 0), start + min(end, @speeds)) }
  if not @outer.wraps { return }
  if first < 0 {
    visit(start + @speeds + first, start + @speeds + min(end, 0))
  }

  if end > @speeds {
    visit(start + max(first - @speeds, 0), start + end - @speeds)
  }
}

type Radius = Int where 0 <= it <= 64

// How far a rectangle reaches from the cell at its center. A cell's neighbors are those in its
// outer box that aren't in its guard box.
type Rectangle { rows: Radius, left: Radius, right: Radius, wraps: Bool }

fn Detector.outer_box(self, speeds: Extent) -> Rectangle {
  @box(@distance.guard + @distance.training, @speed.guard + @speed.training, speeds)
}

fn Detector.guard_box(self, speeds: Extent) -> Rectangle {
  @box(@distance.guard, @speed.guard, speeds)
}

// A box that would wrap all the way around stops short, so that no cell is counted twice.
fn Detector.box(self, rows: Radius, columns: Radius, speeds: Extent) -> Rectangle {
  if not @wraps_speed {
    return Rectangle { rows, left: columns, right: columns, wraps: false }
  }

  Rectangle {
    rows,
    left: min(columns, (speeds - 1) / 2),
    right: min(columns, speeds / 2),
    wraps: true,
  }
}

// How many of the grid's rows the box covers when it's centered on this one.
fn Rectangle.height_at(self, distance: Size, distances: Extent) -> Int {
  min(distance + @rows + 1, distances) - max(distance - @rows, 0)
}

fn Rectangle.width_at(self, speed: Size, speeds: Extent) -> Int {
  if @wraps { return @left + 1 + @right }
  min(speed + @right + 1, speeds) - max(speed - @left, 0)
}

// Works out a grid's margins a row at a time, by sliding sums, so that the time doesn't depend on
// the window's area.
//
// Its loops use wrapping operators only so that they become vector code. Nothing does wrap, given
// the limits on Depth and Threshold.
pub type Sweep {
  window: Window,
  threshold: Threshold,
  // The next row.
  distance: Size,
  // Each column's total over the rows of each box. Both have room for `outer.left + 1` more before
  // the first speed and `outer.right` after the last. Those repeat the other end if speeds wrap,
  // and are 0 if not.
  outer_columns: List<Int>,
  guard_columns: List<Int>,
  // For each speed, 100 times the number of neighbors, when the boxes have these heights.
  weights: List<u32>,
  heights: (Int, Int),
}

// Starts with the window centered just above the first row.
pub fn Sweep.new(detector: Detector, grid: Grid) -> Sweep {
  window = Window.new(detector, grid)
  first = window.outer.left + 1
  var outer_columns = List.filled(first + grid.speeds + window.outer.right, 0)
  var guard_columns = List.filled(outer_columns.size, 0)
  for distance in 0..min(window.outer.rows, grid.distances) {
    add_row(edit outer_columns[first..], grid.row(distance), 1)
    if distance < window.guard.rows { add_row(edit guard_columns[first..], grid.row(distance), 1) }
  }

  Sweep {
    window,
    threshold: detector.threshold_percent,
    distance: 0,
    outer_columns,
    guard_columns,
    weights: List.filled(grid.speeds, u32(0)),
    heights: (0, 0),
  }
}

// Writes the next row's margins.
pub simd fn Sweep.next_row(edit self, grid: Grid, edit margins: [Int]) {
  require margins.size == grid.speeds

  Window { outer, guard, .. } = @window
  slide_down(edit @outer_columns, outer.rows, outer, grid, @distance)
  slide_down(edit @guard_columns, guard.rows, outer, grid, @distance)
  @update_weights()

  // Each step to the right takes in a column of each box, and lets one go.
  size = margins.size
  guard_start = outer.left - guard.left
  outer_out = @outer_columns[..size]
  outer_in = @outer_columns[outer.left + 1 + outer.right..][..size]
  guard_out = @guard_columns[guard_start..][..size]
  guard_in = @guard_columns[outer.left + 1 + guard.right..][..size]
  for speed in 0..size {
    margins[speed] = (outer_in[speed] -% outer_out[speed]) -% (guard_in[speed] -% guard_out[speed])
  }

  var total = 0
  for column in @outer_columns[..outer.left + 1 + outer.right] { total +%= column }
  for column in @guard_columns[guard_start..outer.left + 1 + guard.right] { total -%= column }
  for edit step in margins {
    total +%= step
    step = total
  }

  (row, weights, threshold) = (grid.row(@distance), @weights[..size], @threshold)
  for speed in 0..size {
    margins[speed] = Int(row[speed]) *% Int(weights[speed]) -% threshold *% margins[speed]
  }

  @distance += 1
}

// The weights only change near the first and last rows.
fn Sweep.update_weights(edit self) {
  Window { distances, speeds, outer, guard } = @window
  heights = (outer.height_at(@distance, distances), guard.height_at(@distance, distances))
  if heights == @heights { return }
  @heights = heights
  for speed in 0..speeds {
    @weights[speed] = u32(
      100 * (heights.0 * outer.width_at(speed, speeds) - heights.1 * guard.width_at(speed, speeds))
    )
  }
}

// Moves totals that reach `rows` above and below down one row, to `distance`.
inline fn slide_down(
  edit columns: [Int],
  rows: Radius,
  outer: Rectangle,
  grid: Grid,
  distance: Size,
) {
  first = outer.left + 1
  if distance + rows < grid.distances {
    add_row(edit columns[first..], grid.row(distance + rows), 1)
  }

  if distance > rows {
    add_row(edit columns[first..], grid.row(distance - rows - 1), -1)
  }

  if outer.wraps {
    columns.copy_items(grid.speeds, 0, first)
    columns.copy_items(first, first + grid.speeds, outer.right)
  }
}

inline fn add_row(edit columns: [Int], row: [u32], sign: Int) {
  require row.size <= columns.size

  for speed, power in row { columns[speed] +%= sign *% Int(power) }
}
