// Runs a detector's window down a grid by sliding sums, so that the time hardly depends on the
// window's area.
//
// Where it can, it takes rows in groups of four, and sums just the neighbors that the four cells in
// a column have in common. That rules out nearly every cell. Each *suspect* that's left has its few
// other neighbors added, and gets an exact margin.
//
// The sums are kept modulo 2^32, so that a vector holds 16 of them. Near a power so large that they
// may have wrapped, a second set of sums, of each power's top half, says how often they did.
import cpu/simd512
import ./detector { Center, Detector, Threshold, Window }
import ./grid { Cell, Grid }
import ./scan { each_bit, mask_of, span }
import ./sums { Rows, Sums }

const lanes = 16
const full_group = 4

// This is more than all the rounding in a test by floats, which is 2^-24 for each step.
const float_slack: F32 = 1.000002

// A sweep starts above the grid.
type Row = Int where -100 <= it < 65_535
type GroupSize = Int where 1 <= it <= full_group

pub type Sweep {
  window: Window,
  threshold: Threshold,
  // The current row, and the group that the sums are for.
  distance: Row,
  group_start: Row,
  group_size: GroupSize,
  // The first row that the sums take in, and what stands for those before it and past the grid.
  top_row: Size,
  silence: List<u32>,
  sums: Sums,
  // The sums of `power >> 16`, which are kept only while `large_rows_left` is above 0.
  top_sums: Sums = Sums.empty(),
  large_rows_left: Int = 0,
  // A cell can be flagged only if its power times `weight` is over its speed's least total.
  weight: F32 = 0.0,
  least_totals: List<F32>,
  // For each place in a group.
  uncommon: [Uncommon; full_group],
}

// Starts just above `first_row`. Without `may_group`, every cell's margin is quick to get.
pub simd fn Sweep.new(
  detector: Detector,
  grid: Grid,
  first_row: Size = 0,
  may_group: Bool = true,
) -> Sweep {
  simd512.enable()
  window = Window.new(detector, grid)
  group_size = if may_group and suits_groups(window, detector.threshold_percent) {
    full_group
  } else {
    1
  }

  top_row = max(first_row - window.outer.rows, 0)
  var sweep = Sweep {
    window,
    threshold: detector.threshold_percent,
    distance: first_row - 1,
    group_start: top_row - window.outer.rows - group_size,
    group_size,
    top_row,
    silence: List.filled(grid.speeds, u32(0)),
    sums: Sums.new(window),
    least_totals: List.filled(grid.speeds, F32(0)),
    uncommon: uncommon_rows(window),
  }

  while sweep.group_start < first_row - group_size { sweep.slide_down<1>(grid) }
  sweep
}

// Groups pay if a cell has to be at least five times the mean to be a suspect, and a suspect's
// other neighbors take few vectors.
fn suits_groups(window: Window, threshold: Threshold) -> Bool {
  Window { outer, guard, speeds, .. } = window
  neighbors = (2 * outer.rows + 1) * outer.width() - (2 * guard.rows + 1) * guard.width()
  common = neighbors - (full_group - 1) * (outer.width() + guard.width())
  speeds >= lanes
    and outer.width() <= 2 * lanes
    and outer.rows - guard.rows >= full_group - 1
    and common * threshold >= 500 * neighbors
}

pub inline fn Sweep.next_row(edit self, grid: Grid) {
  @distance += 1
  if @distance == @group_start + @group_size { @next_group(grid) }
}

// Calls visit with each speed in the row that's flagged, in order.
pub inline fn Sweep.each_flagged(self, grid: Grid, visit: fn(Size)) {
  row = grid.row(@distance)
  for start in 0..row.size by span {
    each_bit(@suspects(row, row, start, Leeway {}), k => {
      if @margin(start + k, row[start + k], @total(grid, start + k)) > 0 { visit(start + k) }
    })
  }
}

// How far a cell's neighbors may fall: their total is divided by `gain`, and then lowered by
// `drop`.
pub data Leeway { gain: F32 = 1.0, drop: F32 = 0.0 }

// It's true if a cell in this row could be flagged, and of a few other cells.
pub inline fn Sweep.is_suspect(self, power: u32, total: F32, leeway: Leeway) -> Bool {
  F32(power) * (leeway.gain * @weight) + leeway.gain * leeway.drop * float_slack > total
}

// Returns a bit for each of up to 64 cells from `start`, which is set if the cell is a suspect with
// its power in either row.
pub inline fn Sweep.suspects(
  self,
  row: [u32],
  other_row: [u32],
  start: Size,
  leeway: Leeway,
) -> u64 {
  end = min(start + span, row.size)
  (power, other_power, totals) = (row[start..end], other_row[start..end], @least_totals[start..end])
  mask_of(end - start, k => @is_suspect(max(power[k], other_power[k]), totals[k], leeway))
}

// The margin of a cell in this row, given its power and its neighbors' total.
pub inline fn Sweep.margin(self, speed: Size, power: u32, total: Int) -> Int {
  100 * @window.neighbor_count(Cell { distance: @distance, speed }) * power - @threshold * total
}

// The total of the neighbors of a cell in this row.
pub inline fn Sweep.total(self, grid: Grid, speed: Size) -> Int {
  var total = Int(@sums.totals()[speed])
  if @large_rows_left > 0 {
    // The bottom halves add up to less than 2^32, so their sum is what's left of the wrapped total.
    top = Int(@top_sums.totals()[speed]) << 16
    total = top + u32.wrap(total - top)
  }

  if @group_size == 1 { return total }
  @window.each_center(speed, center => { total += @uncommon_total(grid.power, center) })
  total
}

// Where the rows are that a cell doesn't share with its whole group, counted in cells from the
// start of its own row. There are three at the ends of its outer box, and three beside its guard
// box.
type Uncommon { outer: [i32; 3] = [0; 3], guard: [i32; 3] = [0; 3] }

fn uncommon_rows(window: Window) -> [Uncommon; full_group] {
  Window { outer, guard, speeds, .. } = window
  var places = [Uncommon {}; full_group]
  for place, edit rows in places {
    for i in 0..3 {
      (outer_row, guard_row) = if i < place {
        (outer.rows + 1, -guard.rows)
      } else {
        (-outer.rows, guard.rows + 1)
      }

      rows.outer[i] = i32((i - place + outer_row) * speeds)
      rows.guard[i] = i32((i - place + guard_row) * speeds)
    }
  }

  places
}

// Adds up a cell's neighbors in those rows, without wrapping around.
inline fn Sweep.uncommon_total(self, power: [u32], speed: Center) -> Int {
  Window { outer, guard, speeds, .. } = @window
  rows = @uncommon[@distance - @group_start]
  (first, end) = outer.speeds_near(speed, speeds)
  var at = first, total = 0
  loop {
    start = min(at, speeds - lanes)
    cell = @distance * speeds + start
    var outer_sums = [u64(0); lanes], guard_sums = [u64(0); lanes]
    for i in 0..3 {
      add_cells(edit outer_sums, power, cell + rows.outer[i])
      add_cells(edit guard_sums, power, cell + rows.guard[i])
    }

    // A lane that's before a box has an offset that wraps, and so is past the box's width too.
    (guard_offset, guard_width) = (u32.wrap(start - speed + guard.left), u32(guard.width()))
    (outer_offset, outer_width) = (u32.wrap(start - at), u32(end - at))
    var sum = u64(0)  // It has under 100 powers, and so can't wrap.
    for k in 0..lanes {
      beside_guard = if guard_offset +% u32(k) < guard_width { guard_sums[k] } else { 0 }
      sum +%= if outer_offset +% u32(k) < outer_width { outer_sums[k] +% beside_guard } else { 0 }
    }

    total += Int(sum)
    at += lanes
    if at >= end { return total }
  }
}

// Rows outside the grid add nothing.
inline fn add_cells(edit sums: [u64; lanes], power: [u32], start: Int) {
  if 0 <= start <= power.size - lanes {
    for k in 0..lanes { sums[k] +%= power[start + k] }
  }
}

simd fn Sweep.next_group(edit self, grid: Grid) {
  simd512.enable()
  (first, last) =
    (@group_start - @window.outer.rows, @group_start + @window.outer.rows + full_group)
  if @group_size == full_group and first >= @top_row and last < grid.distances {
    @slide_down<full_group>(grid)
  } else {
    for _ in 0..@group_size { @slide_down<1>(grid) }
  }

  @sums.slide_across(@window)
  edit least = @least_totals[..]
  totals = @sums.totals()[..least.size]
  for speed in 0..least.size { least[speed] = F32(totals[speed]) }
  if @large_rows_left > 0 {
    @top_sums.slide_across(@window)
    tops = @top_sums.totals()[..least.size]
    for speed in 0..least.size {
      least[speed] = max(least[speed], 65_536.0 * F32(tops[speed]))
    }
  }

  // Away from the first and last rows, every window is as high as the one before.
  if first < @top_row + full_group or last >= grid.distances { @update_weight() }
}

fn Sweep.update_weight(edit self) {
  var most_neighbors = 0
  for row in @group_start..min(@group_start + @group_size, @window.distances) {
    most_neighbors = max(most_neighbors, @window.most_neighbors(row))
  }

  // With no threshold, any power outweighs any total.
  each: F32 = if @threshold == 0 { 1e20 } else { float_slack * 100.0 / F32(@threshold) }
  @weight = each * F32(most_neighbors)
}

// The first row that the group's outer boxes all cover and the one after the last, and the same for
// the rows that any of its guard boxes cover.
type Edges { outer_start: Int, outer_end: Int, guard_start: Int, guard_end: Int }

inline fn Sweep.edges(self) -> Edges {
  (first, last) = (@group_start, @group_start + @group_size - 1)
  Edges {
    outer_start: last - @window.outer.rows,
    outer_end: first + @window.outer.rows + 1,
    guard_start: first - @window.guard.rows,
    guard_end: last + @window.guard.rows + 1,
  }
}

// Moves the columns down by n rows. If n is over 1, the rows that enter and leave are in the grid.
inline fn Sweep.slide_down<n>(edit self, grid: Grid) {
  edges = @edges()
  rows = Rows {
    entering: rows_at(grid, edges.outer_end, n, @top_row, @silence),
    leaving: rows_at(grid, edges.outer_start, n, @top_row, @silence),
    entering_guard: rows_at(grid, edges.guard_end, n, @top_row, @silence),
    leaving_guard: rows_at(grid, edges.guard_start, n, @top_row, @silence),
  }

  @group_start += n

  // A new column is at most an old one and four powers, and a total is at most a column for each of
  // the window's, so neither has wrapped while this is false.
  bound = @sums.slide_down<n>(rows, grid.speeds, 0)
  var is_large = bound * max(@window.outer.width(), 1 + full_group) >= 1 << 32
  if @large_rows_left > 0 {
    // A column that has wrapped already may look small, but its top half doesn't.
    if @top_sums.slide_down<n>(rows, grid.speeds, 16) >= 1 << 14 { is_large = true }
    @large_rows_left -= n
  } else if is_large {
    @start_top_sums(grid)
  }

  // Starting the top sums takes a pass for each of the window's rows, so they go on for as many.
  if is_large { @large_rows_left = 2 * @window.outer.rows + 1 }
}

simd fn Sweep.start_top_sums(edit self, grid: Grid) {
  simd512.enable()
  @top_sums = Sums.new(@window)
  (edges, silence) = (@edges(), @silence[..grid.speeds])
  for row in edges.outer_start..edges.outer_end {
    entering = rows_at(grid, row, 1, @top_row, silence)
    entering_guard = if edges.guard_start <= row < edges.guard_end { entering } else { silence }
    rows = Rows { entering, leaving: silence, entering_guard, leaving_guard: silence }
    _ = @top_sums.slide_down<1>(rows, grid.speeds, 16)
  }
}

inline fn rows_at(grid: Grid, row: Int, count: Size, top_row: Size, silence: [u32]) -> [u32] {
  if top_row <= row < grid.distances {
    grid.power[row * grid.speeds..(row + count) * grid.speeds]
  } else {
    silence
  }
}
