// Runs a detector's window down a grid a row at a time, by sliding sums, so that the time doesn't
// depend on the window's area.
//
// The sums are kept modulo 2^32, so that a vector holds 16 of them. Near a power so large that they
// may have wrapped, a second set of sums, of each power's top half, says how often they did. Floats
// then rule out nearly every cell, and those that are left get an exact margin.
import cpu/simd512
import ./detector { Detector, Rectangle, Threshold, Window }
import ./grid { Grid }
import ./scan { each_bit, mask_of, span }

const lanes = 16

// This is more than all the rounding in a test by floats, which is 2^-24 for each step.
const float_slack: F32 = 1.000002

pub type Sweep {
  window: Window,
  threshold: Threshold,
  // The row that the sums are for.
  distance: Int,
  // The first row that the sums take in, and what stands for those before it and past the grid.
  top_row: Size,
  silence: List<u32>,
  sums: Sums,
  // The sums of `power >> 16`, which are kept only while `large_rows_left` is above 0.
  top_sums: Sums = Sums {},
  large_rows_left: Size = 0,
  // How many rows the outer box and the guard box cover.
  heights: (Int, Int) = (0, 0),
  // A cell can be flagged only if its power times this is over its neighbors' total.
  weight: F32 = 0.0,
}

// Starts just above `first_row`.
pub simd fn Sweep.new(detector: Detector, grid: Grid, first_row: Size = 0) -> Sweep {
  simd512.enable()
  window = Window.new(detector, grid)
  top_row = max(first_row - window.outer.rows, 0)
  var sweep = Sweep {
    window,
    threshold: detector.threshold_percent,
    distance: top_row - window.outer.rows - 1,
    top_row,
    silence: List.filled(grid.speeds, u32(0)),
    sums: Sums.new(window),
  }

  for _ in sweep.distance + 1..first_row { sweep.slide_down(grid) }
  sweep
}

pub simd fn Sweep.next_row(edit self, grid: Grid) {
  simd512.enable()
  @slide_down(grid)
  @update_weight()
  @sums.slide_across(@window)
  if @large_rows_left > 0 { @top_sums.slide_across(@window) }
}

// Calls visit with each speed in the row that's flagged, in order.
pub inline fn Sweep.each_flagged(self, row: [u32], visit: fn(Size)) {
  for start in 0..row.size by span {
    each_bit(@suspects(row, row, start, 1.0, 0.0), k => {
      if @margin(start + k, row[start + k]) > 0 { visit(start + k) }
    })
  }
}

// Returns a bit for each of up to 64 cells from `start`. It's set if the cell would be flagged with
// its power in either row, and its neighbors' total divided by `gain` and then lowered by `drop`. A
// few others are set too.
pub inline fn Sweep.suspects(
  self,
  row: [u32],
  other_row: [u32],
  start: Size,
  gain: F32,
  drop: F32,
) -> u64 {
  size = min(span, row.size - start)
  (power, other_power) = (row[start..][..size], other_row[start..][..size])
  (weight, extra) = (gain * @weight, gain * drop * float_slack)
  totals = @sums.totals()[start..][..size]
  if @large_rows_left == 0 {
    return mask_of(size, k => F32(max(power[k], other_power[k])) * weight + extra > F32(totals[k]))
  }

  tops = @top_sums.totals()[start..][..size]
  mask_of(size, k => {
    F32(max(power[k], other_power[k])) * weight + extra
      > max(F32(totals[k]), 65_536.0 * F32(tops[k]))
  })
}

// The margin that a cell in this row has with the given power.
pub inline fn Sweep.margin(self, speed: Size, power: u32) -> Int {
  var total = Int(@sums.totals()[speed])
  if @large_rows_left > 0 {
    // The bottom halves add up to less than 2^32, so their sum is what's left of the wrapped total.
    top = Int(@top_sums.totals()[speed]) << 16
    total = top + u32.wrap(total - top)
  }

  100 * @neighbor_count(speed) * power - @threshold * total
}

inline fn Sweep.neighbor_count(self, speed: Size) -> Int {
  Window { speeds, outer, guard, .. } = @window
  @heights.0 * outer.width_at(speed, speeds) - @heights.1 * guard.width_at(speed, speeds)
}

// The weight only changes near the first and last rows.
inline fn Sweep.update_weight(edit self) {
  Window { distances, speeds, outer, guard } = @window
  heights = (outer.height_at(@distance, distances), guard.height_at(@distance, distances))
  if heights == @heights { return }
  @heights = heights

  // With no threshold, any power outweighs any total.
  each: F32 = if @threshold == 0 { 1e20 } else { float_slack * 100.0 / F32(@threshold) }
  (width, guard_width) = (outer.left + 1 + outer.right, guard.left + 1 + guard.right)
  most_neighbors =
    (heights.0 - heights.1) * min(width, speeds) + heights.1 * min(width - guard_width, speeds)
  @weight = each * F32(most_neighbors)
}

inline fn Sweep.slide_down(edit self, grid: Grid) {
  @distance += 1
  Window { outer, guard, .. } = @window
  rows = Rows {
    entering: row_or(grid, @distance + outer.rows, @top_row, @silence),
    leaving: row_or(grid, @distance - outer.rows - 1, @top_row, @silence),
    entering_guard: row_or(grid, @distance + guard.rows, @top_row, @silence),
    leaving_guard: row_or(grid, @distance - guard.rows - 1, @top_row, @silence),
  }

  // If neither a column nor the power that's added to it reaches 2^31, the column can't wrap. And
  // a total is at most a column's worth for each of the window's columns.
  var is_large = @sums.slide_down(rows, 0) * max(outer.left + 1 + outer.right, 2) >= 1 << 32
  if @large_rows_left > 0 {
    // A column that has wrapped already may look small, but its top half doesn't.
    if @top_sums.slide_down(rows, 16) >= 1 << 14 { is_large = true }
    @large_rows_left -= 1
  } else if is_large {
    @top_sums = Sums.of_top_halves(@window, grid, @distance, @top_row, @silence)
  }

  // Starting the top sums takes a pass for each of the window's rows, so they go on for as many.
  if is_large { @large_rows_left = 2 * outer.rows + 1 }
}

inline fn row_or(grid: Grid, distance: Int, top_row: Size, silence: [u32]) -> [u32] {
  if top_row <= distance < grid.distances { grid.row(distance) } else { silence }
}

// The rows that the two boxes take in and let go, as they move down by one.
type Rows { entering: [u32], leaving: [u32], entering_guard: [u32], leaving_guard: [u32] }

// Each list has `lead` items before the first speed, so that the window can slide in from the left,
// and some after the last speed. In the columns, those repeat the other end if speeds wrap.
type Sums {
  lead: Size = 0,
  // Each column's total over the rows of each box.
  outer_columns: List<u32> = [],
  guard_columns: List<u32> = [],
  // The total of each cell's neighbors.
  window_totals: List<u32> = [],
}

fn Sums.new(window: Window) -> Sums {
  reach = (window.outer.left + 1 + window.outer.right).round_up(lanes)
  size = 3 * reach + window.speeds.round_up(lanes)
  Sums {
    lead: 2 * reach,
    outer_columns: List.filled(size, u32(0)),
    guard_columns: List.filled(size, u32(0)),
    window_totals: List.filled(size, u32(0)),
  }
}

simd fn Sums.of_top_halves(
  window: Window,
  grid: Grid,
  distance: Int,
  top_row: Size,
  silence: [u32],
) -> Sums {
  simd512.enable()
  var sums = Sums.new(window)
  for row in distance - window.outer.rows..=distance + window.outer.rows {
    entering = row_or(grid, row, top_row, silence)
    entering_guard = if (row - distance).abs() <= window.guard.rows { entering } else { silence }
    _ = sums.slide_down(
      Rows { entering, leaving: silence, entering_guard, leaving_guard: silence },
      16,
    )
  }

  sums
}

inline fn Sums.totals(self) -> [u32] { @window_totals[@lead..] }

// Moves the columns down a row, and returns a bound on them and on the powers that entered.
inline fn Sums.slide_down(edit self, rows: Rows, shift: Int) -> Int {
  size = rows.entering.size
  (entering, leaving) = (rows.entering, rows.leaving[..size])
  (entering_guard, leaving_guard) = (rows.entering_guard[..size], rows.leaving_guard[..size])
  edit outer = @outer_columns[@lead..][..size]
  edit guard = @guard_columns[@lead..][..size]
  var bound = u32(0)
  for speed in 0..size {
    column = outer[speed] +% (entering[speed] >> shift) -% (leaving[speed] >> shift)
    bound |= column | (entering[speed] >> shift)
    outer[speed] = column
    guard[speed] +%= (entering_guard[speed] >> shift) -% (leaving_guard[speed] >> shift)
  }

  Int(bound)
}

// Works out the totals from the columns. Each step to the right takes in a column of each box, and
// lets one go.
inline fn Sums.slide_across(edit self, window: Window) {
  Window { speeds, outer, guard, .. } = window
  if outer.wraps {
    wrap_around(edit @outer_columns, @lead, speeds, outer)
    wrap_around(edit @guard_columns, @lead, speeds, guard)
  }

  first = @lead / 2
  size = first + speeds.round_up(lanes)
  outer_in = @outer_columns[first + outer.right..][..size]
  outer_out = @outer_columns[first - outer.left - 1..][..size]
  guard_in = @guard_columns[first + guard.right..][..size]
  guard_out = @guard_columns[first - guard.left - 1..][..size]
  edit totals = @window_totals[first..][..size]
  var before = [u32(0); lanes], at: Size = 0
  while at + lanes <= size {
    var a = [u32(0); lanes], b = [u32(0); lanes]
    for k in 0..lanes {
      a[k] = outer_in[at + k] -% outer_out[at + k] -% guard_in[at + k] +% guard_out[at + k]
    }

    for k in 0..lanes {
      b[k] = a[k] +% (if k >= 1 { a[k - 1] } else { 0 })
    }

    for k in 0..lanes {
      a[k] = b[k] +% (if k >= 2 { b[k - 2] } else { 0 })
    }

    for k in 0..lanes {
      b[k] = a[k] +% (if k >= 4 { a[k - 4] } else { 0 })
    }

    for k in 0..lanes {
      a[k] = b[k] +% (if k >= 8 { b[k - 8] } else { 0 }) +% before[k]
    }

    for k in 0..lanes { totals[at + k] = a[k] }
    for k in 0..lanes { before[k] = a[lanes - 1] }
    at += lanes
  }
}

// Copies the columns that a box reaches beyond each end, from the other end.
inline fn wrap_around(edit columns: [u32], lead: Size, speeds: Size, box: Rectangle) {
  for done in 0..box.right by lanes {
    var block = [u32(0); lanes]
    source = columns[lead + done..][..lanes]
    for k in 0..lanes { block[k] = source[k] }
    edit after = columns[lead + speeds + done..][..lanes]
    for k in 0..lanes { after[k] = block[k] }
  }

  for done in 0..box.left by lanes {
    var block = [u32(0); lanes]
    source = columns[lead + speeds - done - lanes..][..lanes]
    unused = i32(done + lanes - box.left)
    for k in 0..lanes {
      block[k] = if i32(k) >= unused { source[k] } else { 0 }
    }

    edit before = columns[lead - done - lanes..][..lanes]
    for k in 0..lanes { before[k] = block[k] }
  }
}
