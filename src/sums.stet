// Sliding sums of a window's two boxes, for each speed of a row. They're kept modulo 2^32, so that
// a vector holds 16 of them.
part proofs/sums

import ./detector { Rectangle, Window }
import ./margins { corner, covers, reaches }

const lanes = 16

// How many of each power's low bits are left out.
pub type Shift = Int where 0 <= it <= 16

// The first row that the outer box covers and the one after the last, and the same for the guard
// box.
pub data Edges { outer_start: Int, outer_end: Int, guard_start: Int, guard_end: Int }

// The rows that the two boxes take in and let go, as they move down.
pub data Rows { entering: [u32], leaving: [u32], entering_guard: [u32], leaving_guard: [u32] }

// Each list has `lead` items before the first speed, so that the window can slide in from the left,
// and some after the last speed. In the columns, those repeat the other end if speeds wrap.
pub type Sums {
  lead: Size = 0,
  // Each column's total over the rows of each box.
  outer_columns: List<u32> = [],
  guard_columns: List<u32> = [],
  // The total of each cell's neighbors.
  window_totals: List<u32> = [],
  // What's being added up, and over which rows.
  pub readonly values: ProofOnly<List<u32>> = proof_only([]),
  pub readonly edges: ProofOnly<Edges> =
    proof_only(Edges { outer_start: 0, outer_end: 0, guard_start: 0, guard_end: 0 }),
}

pub spec fn Sums.outer_strip(self, window: Window) -> Strip {
  Strip { window, values: @values, top: @edges.outer_start, bottom: @edges.outer_end }
}

pub spec fn Sums.guard_strip(self, window: Window) -> Strip {
  Strip { window, values: @values, top: @edges.guard_start, bottom: @edges.guard_end }
}

pub spec fn Sums.has_columns(self, window: Window) -> Bool {
  opaque
  @has_shape(window)
    and @outer_strip(window).is_valid()
    and @guard_strip(window).is_valid()
    and @outer_strip(window).has_columns(@outer_columns, @lead, window.outer)
    and @guard_strip(window).has_columns(@guard_columns, @lead, window.guard)
}

// The exact total of what's in the outer box and not in the guard box.
pub spec fn Sums.ring(self, window: Window, speed: Int) -> Int {
  @outer_strip(window).around(window.outer, speed)
    - @guard_strip(window).around(window.guard, speed)
}

pub spec fn Sums.has_totals(self, window: Window) -> Bool {
  opaque
  @has_shape(window) and every speed in 0..window.speeds {
    @window_totals[@lead + speed] == low_bits(@ring(window, speed))
  }
}

pub fn Sums.empty() -> Sums { Sums {} }

// Both boxes start with no rows.
pub fn Sums.new(window: Window, values: ProofOnly<List<u32>>, edges: ProofOnly<Edges>) -> Sums {
  proved require covers(window, values)
  proved require edges.outer_start == edges.outer_end, edges.guard_start == edges.guard_end
  claim never panics
  claim result.has_columns(window) and result.values == values and result.edges == edges

  reach = window.outer.width().round_up(lanes)
  size = 3 * reach + window.speeds.round_up(lanes)
  Sums {
    lead: 2 * reach,
    outer_columns: List.filled(size, u32(0)),
    guard_columns: List.filled(size, u32(0)),
    window_totals: List.filled(size, u32(0)),
    values,
    edges,
  }
}

pub inline fn Sums.totals(self, window: Window) -> [u32] {
  proved require @has_totals(window)
  claim never panics
  claim result.size >= window.speeds
  claim every speed in 0..window.speeds { result[speed] == low_bits(@ring(window, speed)) }

  @window_totals[@lead..]
}

// These are the rows between where each of the sums' edges is and where it's going.
pub spec fn Rows.lead_to(
  self,
  sums: Sums,
  edges: Edges,
  window: Window,
  n: Int,
  shift: Shift,
) -> Bool {
  (values, now) = (sums.values, sums.edges)
  edges.outer_start <= edges.outer_end
    and edges.guard_start <= edges.guard_end
    and Strip { window, values, top: now.outer_end, bottom: edges.outer_end }.is_in(
      @entering, n, shift,
    )
    and Strip { window, values, top: now.outer_start, bottom: edges.outer_start }.is_in(
      @leaving, n, shift,
    )
    and Strip { window, values, top: now.guard_end, bottom: edges.guard_end }.is_in(
      @entering_guard, n, shift,
    )
    and Strip { window, values, top: now.guard_start, bottom: edges.guard_start }.is_in(
      @leaving_guard, n, shift,
    )
}

// Moves the columns down by n rows, and returns a bound on them and on the powers that entered.
pub inline fn Sums.slide_down<n>(
  edit self,
  rows: Rows,
  window: Window,
  shift: Shift,
  edges: ProofOnly<Edges>,
) -> u32 {
  proved require @has_columns(window), rows.lead_to(self, edges, window, n, shift)
  claim never panics
  claim @has_columns(window) and @values == old @values and @edges == edges
  claim every speed in 0..window.speeds { low_bits(@outer_strip(window).column(speed)) <= result }
  claim every speed in 0..window.speeds {
    Strip { window, values: @values, top: (old @edges).outer_end, bottom: edges.outer_end }.column(
      speed
    ) <= n * result
  }

  spec before = self
  (first, end) = (@lead, @lead + window.speeds)
  _ = slide_columns<n>(
    edit @guard_columns[first..end],
    rows.entering_guard,
    rows.leaving_guard,
    shift,
  )
  bound = slide_columns<n>(edit @outer_columns[first..end], rows.entering, rows.leaving, shift)
  @edges = edges
  proof {
    strip_slides(
      before.outer_strip(window),
      @outer_strip(window),
      before.outer_columns,
      @outer_columns,
      @lead,
      window.outer,
      rows.entering,
      rows.leaving,
      n,
      shift,
    )
  }

  bound
}

inline fn slide_columns<n>(
  edit columns: [u32],
  entering: [u32],
  leaving: [u32],
  shift: Shift,
) -> u32 {
  spec speeds = (old columns).size

  proved require entering.size >= n * speeds, leaving.size >= n * speeds
  claim never panics
  claim every i, column in columns {
    column == low_bits(
      (old columns)[i]
        + stacked(entering, n, speeds, i, shift)
        - stacked(leaving, n, speeds, i, shift)
    )
      and column <= result
      and stacked(entering, n, speeds, i, shift) <= n * result
  }

  size = columns.size
  (ins, outs) = (entering[..n * size], leaving[..n * size])
  var bound = u32(0)
  for speed in 0..size {
    var column = columns[speed]
    spec earlier = bound
    for row in 0..n {
      invariant column == low_bits(
        columns[speed]
          + stacked(entering, row, size, speed, shift)
          - stacked(leaving, row, size, speed, shift)
      )
      invariant bound >= earlier and stacked(entering, row, size, speed, shift) <= row * bound

      power = ins[row * size + speed] >> shift
      column +%= power -% (outs[row * size + speed] >> shift)
      bound |= power
    }

    bound |= column
    columns[speed] = column
  }

  bound
}

// Works out the totals from the columns. Each step to the right takes in a column of each box, and
// lets one go.
pub inline fn Sums.slide_across(edit self, window: Window) {
  proved require @has_columns(window)
  claim never panics
  claim @has_columns(window) and @has_totals(window)
  claim @values == old @values and @edges == old @edges

  Window { speeds, outer, guard, .. } = window
  spec (outer_strip, guard_strip) = (@outer_strip(window), @guard_strip(window))
  if speeds <= 3 {
    for speed in 0..speeds {
      @window_totals[@lead + speed] = box_total(
        @outer_columns,
        @lead,
        speeds,
        outer,
        speed,
        proof_only(outer_strip),
      ) -% box_total(@guard_columns, @lead, speeds, guard, speed, proof_only(guard_strip))
    }

    return
  }

  if outer.wraps {
    wrap_around(edit @outer_columns, @lead, speeds, outer)
    wrap_around(edit @guard_columns, @lead, speeds, guard)
  }

  prove guard_strip.has_columns(@guard_columns, @lead, guard)
  proof ends_are_wrapped(outer_strip, @outer_columns, @lead, outer)

  first = @lead / 2
  size = first + speeds.round_up(lanes)
  steps = Steps {
    outer_in: @outer_columns[first + outer.right..][..size],
    outer_out: @outer_columns[first - outer.left - 1..][..size],
    guard_in: @guard_columns[first + guard.right..][..size],
    guard_out: @guard_columns[first - guard.left - 1..][..size],
  }

  steps.add_up(edit @window_totals[first..][..size])
  prove every speed in 0..speeds {
    @window_totals[@lead + speed] == low_bits(@ring(window, speed))
  } by {
    steps_add_up(steps, self, window, first + speed + 1)
  }
}

// The columns that each box takes in and lets go, at each step to the right.
type Steps { outer_in: [u32], outer_out: [u32], guard_in: [u32], guard_out: [u32] }

inline fn Steps.add_up(self, edit totals: [u32]) {
  proved require totals.size % lanes == 0
  proved require @outer_in.size == totals.size, @outer_out.size == totals.size
  proved require @guard_in.size == totals.size, @guard_out.size == totals.size
  claim never panics
  claim every i, total in totals { total == low_bits(@total(i + 1)) }

  Steps { outer_in, outer_out, guard_in, guard_out } = self
  var before = [u32(0); lanes], at: Size = 0
  while at + lanes <= totals.size {
    invariant at % lanes == 0 and at <= totals.size

    // `before` carries the running total from one vector to the next.
    invariant every k in 0..lanes { before[k] == low_bits(@total(at)) }

    // Four shifts turn the steps into running totals.
    var a = [u32(0); lanes], b = [u32(0); lanes]
    for k in 0..lanes {
      a[k] = outer_in[at + k] -% outer_out[at + k] -% guard_in[at + k] +% guard_out[at + k]
    }

    prove @are_summed(a, at, 1)
    for k in 0..lanes {
      b[k] = a[k] +% (if k >= 1 { a[k - 1] } else { 0 })
    }

    prove @are_summed(b, at, 2)
    for k in 0..lanes {
      a[k] = b[k] +% (if k >= 2 { b[k - 2] } else { 0 })
    }

    prove @are_summed(a, at, 4)
    for k in 0..lanes {
      b[k] = a[k] +% (if k >= 4 { a[k - 4] } else { 0 })
    }

    prove @are_summed(b, at, 8)
    for k in 0..lanes {
      a[k] = b[k] +% (if k >= 8 { b[k - 8] } else { 0 }) +% before[k]
    }

    prove every k in 0..lanes { a[k] == low_bits(@total(at + k + 1)) }
    for k in 0..lanes { totals[at + k] = a[k] }
    for k in 0..lanes { before[k] = a[lanes - 1] }
    at += lanes
  }
}

// A row that's far narrower than a vector is quicker to add up plainly.
inline fn box_total(
  padded: [u32],
  lead: Size,
  speeds: Size,
  box: Rectangle,
  speed: Size,
  strip: ProofOnly<Strip>,
) -> u32 {
  proved require strip.is_valid(), box == strip.window.outer or box == strip.window.guard
  proved require speed < speeds, speeds == strip.window.speeds, lead + speeds <= padded.size
  proved require strip.has_columns(padded, lead, box)
  claim never panics
  claim result == low_bits(strip.around(box, speed))

  proof reach_ends(strip, box, speed)
  columns = padded[lead..lead + speeds]
  var total = u32(0)
  for other, column in columns {
    invariant total == low_bits(strip.reached(box, speed, other))

    proof reach_grows(strip, box, speed, other)
    ahead = if box.wraps and other < speed { other - speed + columns.size } else { other - speed }
    is_inside = -box.left <= ahead <= box.right or (box.wraps and ahead >= columns.size - box.left)
    total +%= if is_inside { column } else { 0 }
  }

  total
}

// Copies the columns that a box reaches beyond each end, from the other end.
inline fn wrap_around(edit columns: [u32], lead: Size, speeds: Size, box: Rectangle) {
  proved require box.left + lanes <= lead, lead + speeds + box.right.round_up(lanes) <= columns.size
  proved require box.left <= speeds, box.right <= speeds
  claim never panics
  claim repeats_ends(columns, lead, speeds, box)
  claim every i in lead..lead + speeds { columns[i] == (old columns)[i] }
  claim every i in 0..lead - box.left { columns[i] == 0 or columns[i] == (old columns)[i] }

  for done in 0..box.right by lanes {
    var block = [u32(0); lanes]
    source = columns[lead + done..][..lanes]
    for k in 0..lanes { block[k] = source[k] }
    edit after = columns[lead + speeds + done..][..lanes]
    for k in 0..lanes { after[k] = block[k] }
  }

  for done in 0..box.left by lanes {
    invariant every i in lead - min(done, box.left)..lead { columns[i] == columns[i + speeds] }

    var block = [u32(0); lanes]
    source = columns[lead + speeds - done - lanes..][..lanes]
    unused = i32(done + lanes - box.left)
    for k in 0..lanes {
      block[k] = if i32(k) >= unused { source[k] } else { 0 }
    }

    edit before = columns[lead - done - lanes..][..lanes]
    for k in 0..lanes { before[k] = block[k] }
  }
}
