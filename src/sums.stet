// Sliding sums of a window's two boxes, for each speed of a row. They're kept modulo 2^32, so that
// a vector holds 16 of them.
import ./detector { Rectangle, Window }

const lanes = 16

// The rows that the two boxes take in and let go, as they move down.
pub data Rows { entering: [u32], leaving: [u32], entering_guard: [u32], leaving_guard: [u32] }

// Each list has `lead` items before the first speed, so that the window can slide in from the left,
// and some after the last speed. In the columns, those repeat the other end if speeds wrap.
pub type Sums {
  lead: Size = 0,
  // Each column's total over the rows of each box.
  outer_columns: List<u32> = [],
  guard_columns: List<u32> = [],
  // The total of each cell's neighbors.
  window_totals: List<u32> = [],
}

pub fn Sums.empty() -> Sums { Sums {} }

pub fn Sums.new(window: Window) -> Sums {
  reach = window.outer.width().round_up(lanes)
  size = 3 * reach + window.speeds.round_up(lanes)
  Sums {
    lead: 2 * reach,
    outer_columns: List.filled(size, u32(0)),
    guard_columns: List.filled(size, u32(0)),
    window_totals: List.filled(size, u32(0)),
  }
}

pub inline fn Sums.totals(self) -> [u32] { @window_totals[@lead..] }

// Moves the columns down by n rows, and returns a bound on them and on the powers that entered.
pub inline fn Sums.slide_down<n>(edit self, rows: Rows, speeds: Size, shift: Int) -> Int {
  _ = slide_columns<n>(
    edit @guard_columns[@lead..@lead + speeds],
    rows.entering_guard,
    rows.leaving_guard,
    shift,
  )
  slide_columns<n>(edit @outer_columns[@lead..@lead + speeds], rows.entering, rows.leaving, shift)
}

inline fn slide_columns<n>(
  edit columns: [u32],
  entering: [u32],
  leaving: [u32],
  shift: Int,
) -> Int {
  size = columns.size
  (ins, outs) = (entering[..n * size], leaving[..n * size])
  var bound = u32(0)
  for speed in 0..size {
    var column = columns[speed]
    for row in 0..n {
      power = ins[row * size + speed] >> shift
      column +%= power -% (outs[row * size + speed] >> shift)
      bound |= power
    }

    bound |= column
    columns[speed] = column
  }

  Int(bound)
}

// Works out the totals from the columns. Each step to the right takes in a column of each box, and
// lets one go.
pub inline fn Sums.slide_across(edit self, window: Window) {
  Window { speeds, outer, guard, .. } = window
  if speeds <= 3 {
    edit few_totals = @window_totals[@lead..@lead + speeds]
    (outer_columns, guard_columns) = (@outer_columns[@lead..], @guard_columns[@lead..])
    for speed, edit total in few_totals {
      total = box_total(outer_columns[..speeds], outer, speed)
        -% box_total(guard_columns[..speeds], guard, speed)
    }

    return
  }

  if outer.wraps {
    wrap_around(edit @outer_columns, @lead, speeds, outer)
    wrap_around(edit @guard_columns, @lead, speeds, guard)
  }

  first = @lead / 2
  size = first + speeds.round_up(lanes)
  outer_in = @outer_columns[first + outer.right..][..size]
  outer_out = @outer_columns[first - outer.left - 1..][..size]
  guard_in = @guard_columns[first + guard.right..][..size]
  guard_out = @guard_columns[first - guard.left - 1..][..size]
  edit totals = @window_totals[first..][..size]
  var before = [u32(0); lanes], at: Size = 0
  while at + lanes <= size {
    // Four shifts turn the steps into running totals.
    var a = [u32(0); lanes], b = [u32(0); lanes]
    for k in 0..lanes {
      a[k] = outer_in[at + k] -% outer_out[at + k] -% guard_in[at + k] +% guard_out[at + k]
    }

    for k in 0..lanes {
      b[k] = a[k] +% (if k >= 1 { a[k - 1] } else { 0 })
    }

    for k in 0..lanes {
      a[k] = b[k] +% (if k >= 2 { b[k - 2] } else { 0 })
    }

    for k in 0..lanes {
      b[k] = a[k] +% (if k >= 4 { a[k - 4] } else { 0 })
    }

    for k in 0..lanes {
      a[k] = b[k] +% (if k >= 8 { b[k - 8] } else { 0 }) +% before[k]
    }

    for k in 0..lanes { totals[at + k] = a[k] }
    for k in 0..lanes { before[k] = a[lanes - 1] }
    at += lanes
  }
}

// A row that's far narrower than a vector is quicker to add up plainly.
inline fn box_total(columns: [u32], box: Rectangle, speed: Size) -> u32 {
  var total = u32(0)
  for other, column in columns {
    ahead = if box.wraps and other < speed { other - speed + columns.size } else { other - speed }
    is_inside = -box.left <= ahead <= box.right or (box.wraps and ahead >= columns.size - box.left)
    total +%= if is_inside { column } else { 0 }
  }

  total
}

// Copies the columns that a box reaches beyond each end, from the other end.
inline fn wrap_around(edit columns: [u32], lead: Size, speeds: Size, box: Rectangle) {
  for done in 0..box.right by lanes {
    var block = [u32(0); lanes]
    source = columns[lead + done..][..lanes]
    for k in 0..lanes { block[k] = source[k] }
    edit after = columns[lead + speeds + done..][..lanes]
    for k in 0..lanes { after[k] = block[k] }
  }

  for done in 0..box.left by lanes {
    var block = [u32(0); lanes]
    source = columns[lead + speeds - done - lanes..][..lanes]
    unused = i32(done + lanes - box.left)
    for k in 0..lanes {
      block[k] = if i32(k) >= unused { source[k] } else { 0 }
    }

    edit before = columns[lead - done - lanes..][..lanes]
    for k in 0..lanes { before[k] = block[k] }
  }
}
