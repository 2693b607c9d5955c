// A cell-averaging detector, with a constant false alarm rate (CA-CFAR).
//
// A cell's neighbors are the n's, and the dots are guard cells, which keep a wide echo from raising
// its own threshold:
//
//     n n n n n n n
//     n n . . . n n
//     n n . X . n n
//     n n . . . n n
//     n n n n n n n
//
// A cell's margin is `100 * power * neighbors - threshold_percent * the neighbors' total power`,
// and it's flagged if that's positive. All of this is in exact integers.
import ./grid { Cell, Extent, Grid }

// These limits keep a margin within 64 bits: 129 * 129 neighbors * 2^32 * 100,000 is under 2^63.
pub type Depth = Int where 0 <= it <= 32
pub type Threshold = Int where 0 <= it <= 100_000

// How many cells on each side are skipped, and how many beyond those are averaged.
pub data Band { guard: Depth, training: Depth }

pub data Detector {
  distance: Band,
  speed: Band,
  // A cell is flagged if its power is more than this share of its neighbors' mean.
  threshold_percent: Threshold,
  // Whether the last speed is next to the first, as it is in the output of an FFT.
  wraps_speed: Bool = true,
}

// Returns the flagged cells, in order of distance and then speed.
pub fn Detector.detect(self, grid: Grid) -> List<Cell> {
  var cells = List<Cell>()
  @each_row_of_margins(grid, (distance, margins) => {
    for speed, margin in margins {
      if margin > 0 { cells.push(Cell { distance, speed }) }
    }
  })

  cells
}

// Calls visit with each row's margins, in order. The time doesn't depend on the window's area.
internal fn Detector.each_row_of_margins(self, grid: Grid, visit: fn(Size, [Int])) {
  var outer = SlidingBox.new(@outer_box(grid.speeds), grid)
  var guard = SlidingBox.new(@guard_box(grid.speeds), grid)
  var margins = List.filled(grid.speeds, 0)
  for distance in 0..grid.distances {
    outer.move_to(distance, grid)
    guard.move_to(distance, grid)
    for speed, power in grid.row(distance) {
      count = outer.height * outer.widths[speed] - guard.height * guard.widths[speed]
      total = outer.sums[speed] - guard.sums[speed]
      margins[speed] = 100 * Int(power) * count - @threshold_percent * total
    }

    visit(distance, margins)
  }
}

// A detector's window, placed on grids of one shape. Cells are named by their index in `power`.
// If one cell is another's neighbor, then that one is its neighbor too.
pub type Window { distances: Extent, speeds: Extent, outer: Rectangle, guard: Rectangle }

pub fn Window.new(detector: Detector, grid: Grid) -> Window {
  Window {
    distances: grid.distances,
    speeds: grid.speeds,
    outer: detector.outer_box(grid.speeds),
    guard: detector.guard_box(grid.speeds),
  }
}

pub fn Window.neighbor_count(self, cell: Size) -> Int {
  (distance, speed) = (cell / @speeds, cell % @speeds)
  @outer.height_at(distance, @distances) * @outer.width_at(speed, @speeds)
    - @guard.height_at(distance, @distances) * @guard.width_at(speed, @speeds)
}

// Calls visit with the start and end of each run of adjacent neighbors.
pub inline fn Window.each_run(self, cell: Size, visit: fn(Size, Size)) {
  (distance, speed) = (cell / @speeds, cell % @speeds)
  (first, end) = (speed - @outer.left, speed + @outer.right + 1)
  for row in max(distance - @outer.rows, 0)..min(distance + @outer.rows + 1, @distances) {
    if (row - distance).abs() > @guard.rows {
      @each_run_in_row(row, first, end, visit)
    } else {
      @each_run_in_row(row, first, speed - @guard.left, visit)
      @each_run_in_row(row, speed + @guard.right + 1, end, visit)
    }
  }
}

// The speeds from `first` up to `end` may hang over either side of the grid.
inline fn Window.each_run_in_row(self, row: Size, first: Int, end: Int, visit: fn(Size, Size)) {
  start = row * @speeds
  if max(first, 0) < min(end, @speeds) { visit(start + max(first, 0), start + min(end, @speeds)) }
  if not @outer.wraps { return }
  if first < 0 {
    visit(start + @speeds + first, start + @speeds + min(end, 0))
  }

  if end > @speeds {
    visit(start + max(first - @speeds, 0), start + end - @speeds)
  }
}

type Radius = Int where 0 <= it <= 64

// How far a rectangle reaches from the cell at its center. A cell's neighbors are those in its
// outer box that aren't in its guard box.
type Rectangle { rows: Radius, left: Radius, right: Radius, wraps: Bool }

fn Detector.outer_box(self, speeds: Extent) -> Rectangle {
  @box(@distance.guard + @distance.training, @speed.guard + @speed.training, speeds)
}

fn Detector.guard_box(self, speeds: Extent) -> Rectangle {
  @box(@distance.guard, @speed.guard, speeds)
}

// A box that would wrap all the way around stops short, so that no cell is counted twice.
fn Detector.box(self, rows: Radius, columns: Radius, speeds: Extent) -> Rectangle {
  if not @wraps_speed {
    return Rectangle { rows, left: columns, right: columns, wraps: false }
  }

  Rectangle {
    rows,
    left: min(columns, (speeds - 1) / 2),
    right: min(columns, speeds / 2),
    wraps: true,
  }
}

// How many of the grid's rows the box covers when it's centered on this one.
fn Rectangle.height_at(self, distance: Size, distances: Extent) -> Int {
  min(distance + @rows + 1, distances) - max(distance - @rows, 0)
}

fn Rectangle.width_at(self, speed: Size, speeds: Extent) -> Int {
  if @wraps { return @left + 1 + @right }
  min(speed + @right + 1, speeds) - max(speed - @left, 0)
}

// The total power in a box around each cell of one row, as that row moves down the grid.
type SlidingBox {
  box: Rectangle,
  // Each column's total over the box's rows. There are `box.left` more before the first speed and
  // `box.right` after the last, which repeat the other end if the box wraps, and are 0 if not.
  columns: List<Int>,
  sums: List<Int>,
  widths: List<Int>,
  height: Int = 0,
}

// Starts with the box centered just above the first row.
fn SlidingBox.new(box: Rectangle, grid: Grid) -> SlidingBox {
  var columns = List.filled(box.left + grid.speeds + box.right, 0)
  for distance in 0..min(box.rows, grid.distances) {
    for speed, power in grid.row(distance) { columns[box.left + speed] += power }
  }

  widths = List.filled_by(grid.speeds, speed => box.width_at(speed, grid.speeds))
  SlidingBox { box, columns, sums: List.filled(grid.speeds, 0), widths }
}

// Moves down one row, to `distance`.
fn SlidingBox.move_to(edit self, distance: Size, grid: Grid) {
  (left, right) = (@box.left, @box.right)
  if distance + @box.rows < grid.distances {
    for speed, power in grid.row(distance + @box.rows) { @columns[left + speed] += power }
  }

  if distance > @box.rows {
    for speed, power in grid.row(distance - @box.rows - 1) { @columns[left + speed] -= power }
  }

  if @box.wraps {
    @columns.copy_items(grid.speeds, 0, left)
    @columns.copy_items(left, left + grid.speeds, right)
  }

  var sum = @columns[..left + right].sum()
  for speed in 0..grid.speeds {
    sum += @columns[speed + left + right]
    @sums[speed] = sum
    sum -= @columns[speed]
  }

  @height = @box.height_at(distance, grid.distances)
}
