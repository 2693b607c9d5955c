// A cell-averaging detector, with a constant false alarm rate (CA-CFAR).
//
// A cell's neighbors are the n's, and the dots are guard cells, which keep a wide echo from raising
// its own threshold:
//
//     n n n n n n n
//     n n . . . n n
//     n n . X . n n
//     n n . . . n n
//     n n n n n n n
//
// A cell's margin is `100 * power * neighbors - threshold_percent * the neighbors' total power`,
// and it's flagged if that's positive. All of this is in exact integers.
import cpu/simd512
import ./grid { Cell, Extent, Grid }
import ./margins
import ./scan { set_bits, span }
import ./sweep { Sweep }

// These limits keep a margin within 64 bits: 129 * 129 neighbors * 2^32 * 100,000 is under 2^63.
pub type Depth = Int where 0 <= it <= 32
pub type Threshold = Int where 0 <= it <= 100_000

// How many cells on each side are skipped, and how many beyond those are averaged.
pub data Band { guard: Depth, training: Depth }

pub data Detector {
  distance: Band,
  speed: Band,
  // A cell is flagged if its power is more than this share of its neighbors' mean.
  threshold_percent: Threshold,
  // Whether the last speed is next to the first, as it is in the output of an FFT.
  wraps_speed: Bool = true,
}

// The detector's definition, which compares a cell with every other.
pub spec fn is_flagged(detector: Detector, speeds: Extent, power: [u32], cell: Int) -> Bool {
  opaque

  require 0 <= cell < power.size

  cells = range_list(0, power.size)
  count = cells.count(other => are_neighbors(detector, speeds, cell, other))
  total =
    cells.sum(other => if are_neighbors(detector, speeds, cell, other) { power[other] } else { 0 })
  100 * count * power[cell] > detector.threshold_percent * total
}

pub spec fn are_neighbors(detector: Detector, speeds: Extent, a: Int, b: Int) -> Bool {
  Detector { distance, speed, wraps_speed, .. } = detector
  (rows, direct) = ((a / speeds - b / speeds).abs(), (a % speeds - b % speeds).abs())
  columns = if wraps_speed { min(direct, speeds - direct) } else { direct }
  rows <= distance.guard + distance.training
    and columns <= speed.guard + speed.training
    and (rows > distance.guard or columns > speed.guard)
}

// The flagged cells among a grid's first few, in order.
pub spec fn detections(detector: Detector, grid: Grid, count: Int) -> [Cell] {
  require 0 <= count <= grid.power.size

  if count == 0 { return [] }
  (earlier, last) = (detections(detector, grid, count - 1), count - 1)
  if not is_flagged(detector, grid.speeds, grid.power, last) { return earlier }
  earlier + [Cell { distance: last / grid.speeds, speed: last % grid.speeds }]
}

// Returns the flagged cells, in order of distance and then speed.
pub simd fn Detector.detect(self, grid: Grid) -> List<Cell> {
  claim never panics
  claim terminates
  claim result == detections(self, grid, grid.power.size)

  simd512.enable()
  var cells = List<Cell>(), sweep = Sweep.new(self, grid)
  for distance in 0..grid.distances {
    invariant sweep.is_ready(grid) and sweep.distance == distance - 1
    invariant cells == detections(self, grid, distance * grid.speeds)

    sweep.next_row(grid)
    for block in 0..grid.speeds.ceil_div(span) {
      invariant cells
        == detections(self, grid, distance * grid.speeds + min(block * span, grid.speeds))

      flags = sweep.flags(grid, block * span)
      proof margins.flags_by_margins(sweep.window, self, grid.power, distance, block * span, flags)
      @list_flagged(grid, Cell { distance, speed: block * span }, flags, edit cells)
    }
  }

  cells
}

// The mask has a bit for each of up to 64 cells of a row, which is set if the cell is flagged.
pub spec fn are_flags(
  mask: u64,
  detector: Detector,
  speeds: Extent,
  power: [u32],
  distance: Int,
  start: Int,
) -> Bool {
  every k in 0..span {
    cell = distance * speeds + start + k
    has_bit(mask, k)
      == (start + k < speeds
        and 0 <= cell < power.size
        and is_flagged(detector, speeds, power, cell))
  }
}

inline fn Detector.list_flagged(self, grid: Grid, first: Cell, flags: u64, edit cells: List<Cell>) {
  spec start = first.distance * grid.speeds + first.speed
  spec size = min(span, grid.speeds - first.speed)

  proved require first.distance < grid.distances, first.speed < grid.speeds
  proved require are_flags(flags, self, grid.speeds, grid.power, first.distance, first.speed)
  proved require cells == detections(self, grid, start)
  claim never panics
  claim cells == detections(self, grid, start + size)

  spec var done = 0
  for bit in set_bits(flags) {
    invariant 0 <= done <= size and cells == detections(self, grid, start + done)
    invariant every k in 0..span { has_bit(_rest.left, k) == (k >= done and has_bit(flags, k)) }

    prove every k in done..bit { not has_bit(flags, k) }
    proof none_between(self, grid, start, done, bit)
    proof index_splits(first.distance, first.speed + bit, grid.speeds)
    cells.push(Cell { ..first, speed: first.speed + bit })
    spec done = bit + 1
  }

  prove every k in done..size { not has_bit(flags, k) }
  proof none_between(self, grid, start, done, size)
}

proof fn none_between(detector: Detector, grid: Grid, start: Int, first: Int, end: Int) {
  require 0 <= start, 0 <= first <= end, start + end <= grid.power.size
  require every k in first..end { not is_flagged(detector, grid.speeds, grid.power, start + k) }
  decreases end - first
  claim detections(detector, grid, start + end) == detections(detector, grid, start + first)

  if first < end { none_between(detector, grid, start, first, end - 1) }
}

// A detector's window, placed on grids of one shape. If one cell is another's neighbor, then that
// one is its neighbor too.
pub type Window {
  pub readonly distances: Extent,
  pub readonly speeds: Extent,
  pub readonly outer: Rectangle,
  pub readonly guard: Rectangle,
}
  claim is_centered(@outer, @speeds) and is_centered(@guard, @speeds)
  claim @guard.rows <= @outer.rows and @guard.left <= @outer.left and @guard.right <= @outer.right
  claim @guard.wraps == @outer.wraps

// A box that wraps counts no speed twice, and is lopsided only if it has them all.
spec fn is_centered(box: Rectangle, speeds: Int) -> Bool {
  if not box.wraps { return box.left == box.right }
  (box.left == box.right and 2 * box.left < speeds)
    or (box.right == box.left + 1 and 2 * box.right == speeds)
}

pub fn Window.new(detector: Detector, grid: Grid) -> Window {
  claim never panics
  claim result.distances == grid.distances and result.speeds == grid.speeds
  claim margins.is_window_of(result, detector)

  Window {
    distances: grid.distances,
    speeds: grid.speeds,
    outer: detector.outer_box(grid),
    guard: detector.guard_box(grid),
  }
}

// The most cells that the window covers anywhere on the grid, counting its center and guard cells.
pub fn Window.area(self) -> Int {
  claim result >= 1

  min(2 * @outer.rows + 1, @distances) * min(@outer.width(), @speeds)
}

// No cell in this row has more neighbors.
pub inline fn Window.most_neighbors(self, distance: Size) -> Int {
  claim if distance < @distances { result == margins.most_of(self, distance) }

  height = @outer.height_at(distance, @distances)
  guard_height = @guard.height_at(distance, @distances)
  (height - guard_height) * min(@outer.width(), @speeds)
    + guard_height * min(@outer.width() - @guard.width(), @speeds)
}

pub inline fn Window.neighbor_count(self, cell: Cell) -> Int {
  proved require cell.distance < @distances, cell.speed < @speeds
  claim never panics
  claim result == margins.count_of(self, cell.distance, cell.speed) and 0 <= result <= 129 * 129

  proof unfold margins.count_of(self, cell.distance, cell.speed)
  @outer.height_at(cell.distance, @distances) * @outer.width_at(cell.speed, @speeds)
    - @guard.height_at(cell.distance, @distances) * @guard.width_at(cell.speed, @speeds)
}

// A speed, or one that's a whole turn before or after it.
pub type Center = Int where -65_535 <= it <= 2 * 65_535

// Calls visit with a speed, and again a turn away if its window wraps around. The boxes at those
// centers, cut off at the grid's sides, make up the window.
pub inline fn Window.each_center(self, speed: Size, visit: fn(Center)) {
  visit(speed)
  if @outer.wraps and not (@outer.left <= speed < @speeds - @outer.right) {
    visit(if speed < @outer.left { speed + @speeds } else { speed - @speeds })
  }
}

// Calls visit with the first speed and the end of each run of a cell's neighbors in one of its
// window's rows. Their order breaks ties between repairs, so a change to it changes the snapshots.
pub inline fn Window.each_run(self, cell: Cell, row: Size, visit: fn(Size, Size)) {
  (first, end) = (cell.speed - @outer.left, cell.speed + @outer.right + 1)
  if @guard.covers_row(cell, row) {
    @each_run_between(first, cell.speed - @guard.left, visit)
    @each_run_between(cell.speed + @guard.right + 1, end, visit)
  } else {
    @each_run_between(first, end, visit)
  }
}

// The first of the rows that a cell's window covers, and their end.
pub inline fn Window.rows_near(self, cell: Cell) -> (Size, Size) {
  (max(cell.distance - @outer.rows, 0), min(cell.distance + @outer.rows + 1, @distances))
}

// The speeds from `first` up to `end` may hang over either side of the grid.
inline fn Window.each_run_between(self, first: Int, end: Int, visit: fn(Size, Size)) {
  if max(first, 0) < min(end, @speeds) { visit(max(first, 0), min(end, @speeds)) }
  if not @outer.wraps { return }
  if first < 0 { visit(@speeds + first, @speeds + min(end, 0)) }
  if end > @speeds { visit(max(first - @speeds, 0), end - @speeds) }
}

pub type Radius = Int where 0 <= it <= 64

// How far a rectangle reaches from the cell at its center. A cell's neighbors are those in its
// outer box that aren't in its guard box.
pub data Rectangle { rows: Radius, left: Radius, right: Radius, wraps: Bool }

fn Detector.outer_box(self, grid: Grid) -> Rectangle {
  @box(@distance.guard + @distance.training, @speed.guard + @speed.training, grid)
}

fn Detector.guard_box(self, grid: Grid) -> Rectangle { @box(@distance.guard, @speed.guard, grid) }

// A box that would wrap all the way around stops short, so that no cell is counted twice.
fn Detector.box(self, rows: Radius, columns: Radius, grid: Grid) -> Rectangle {
  (left, right) = if @wraps_speed {
    (min(columns, (grid.speeds - 1) / 2), min(columns, grid.speeds / 2))
  } else {
    (columns, columns)
  }

  Rectangle { rows: min(rows, grid.distances - 1), left, right, wraps: @wraps_speed }
}

pub inline fn Rectangle.width(self) -> Int { @left + 1 + @right }

pub inline fn Rectangle.covers_row(self, cell: Cell, row: Size) -> Bool {
  (row - cell.distance).abs() <= @rows
}

// The first of the speeds that the box covers without wrapping around, and their end.
pub inline fn Rectangle.speeds_near(self, center: Center, speeds: Extent) -> (Int, Int) {
  (max(center - @left, 0), min(center + @right + 1, speeds))
}

// How many of the grid's rows the box covers when it's centered on this one.
pub inline fn Rectangle.height_at(self, distance: Size, distances: Extent) -> Int {
  min(distance + @rows + 1, distances) - max(distance - @rows, 0)
}

pub inline fn Rectangle.width_at(self, speed: Size, speeds: Extent) -> Int {
  if @wraps { return @width() }
  min(speed + @right + 1, speeds) - max(speed - @left, 0)
}
