part of sweep

// Why a sweep's totals are exact.

// The top half of each power.
spec fn tops_of(power: [u32]) -> [u32] {
  opaque

  claim result.size == power.size
  claim every i in 0..power.size { result[i] == power[i] >> 16 }

  power.map(each => each >> 16)
}

// Rows before the top one count as empty.
spec fn cut_at(edges: Edges, top_row: Size) -> Edges {
  Edges {
    outer_start: max(edges.outer_start, top_row),
    outer_end: max(edges.outer_end, top_row),
    guard_start: max(edges.guard_start, top_row),
    guard_end: max(edges.guard_end, top_row),
  }
}

// What never changes as a sweep goes down its grid.
spec fn Sweep.is_for(self, grid: Grid) -> Bool {
  Window { distances, speeds, outer, guard } = @window
  distances == grid.distances
    and speeds == grid.speeds
    and @top_row < distances
    and @least_totals.size == speeds
    and is_silence(@silence, speeds)
    and are_uncommon(@uncommon, @window)
    and (@group_size == 1
      or (@group_size == full_group and speeds >= lanes and outer.rows - guard.rows >= 3))
}

spec fn is_silence(row: [u32], speeds: Int) -> Bool {
  row.size == speeds and every power in row { power == 0 }
}

// The sums have the group's rows, and either none has wrapped, or the top sums have those rows too.
spec fn Sweep.has_columns(self, grid: Grid) -> Bool {
  edges = cut_at(@edges(), @top_row)
  @sums.has_columns(@window)
    and @sums.values == grid.power
    and @sums.edges == edges
    and -full_group <= @large_rows_left <= 129
    and if @large_rows_left > 0 {
      @top_sums.has_columns(@window)
        and @top_sums.values == tops_of(grid.power)
        and @top_sums.edges == edges
    } else {
      is_small(@sums.outer_strip(@window))
    }
}

spec fn is_small(strip: Strip) -> Bool {
  opaque
  every speed in 0..strip.window.speeds {
    strip.column(speed) * max(strip.window.outer.width(), 1 + full_group) < 1 << 32
  }
}

// The sums are those of a whole group's windows.
spec fn Sweep.has_totals(self) -> Bool {
  @group_start >= 0
    and (@top_row == 0 or @top_row <= @group_start - @window.outer.rows)
    and @sums.has_totals(@window)
    and (@large_rows_left <= 0 or @top_sums.has_totals(@window))
    and are_under(@least_totals, @sums, @window)
}

spec fn are_under(least_totals: [F32], sums: Sums, window: Window) -> Bool {
  opaque
  every speed, least in least_totals {
    0 <= sums.ring(window, speed) <= 129 * 129 * 0xffff_ffff
      and is_under(least, sums.ring(window, speed))
  }
}

spec fn Sweep.has_weight(self) -> Bool {
  identical(@weight, weight_for(@threshold, @most_neighbors))
    and every row in @group_start..min(@group_start + @group_size, @window.distances) {
      most_of(@window, row) <= @most_neighbors
    }
}

// The sweep is just above its first row.
spec fn Sweep.is_at_start(self) -> Bool {
  @distance + 1 == @group_start + @group_size
    and @distance >= -1
    and @top_row == max(@distance + 1 - @window.outer.rows, 0)
}

// These rows have the strip's powers, and their top halves have those of the strip's.
spec fn are_rows(
  rows: [u32],
  count: Int,
  window: Window,
  power: [u32],
  top: Int,
  bottom: Int,
) -> Bool {
  Strip { window, values: power, top, bottom }.is_in(rows, count, 0)
    and Strip { window, values: tops_of(power), top, bottom }.is_in(rows, count, 16)
}

proof fn silence_is_empty(silence: [u32], window: Window, power: [u32], top: Int, bottom: Int) {
  require covers(window, power), is_silence(silence, window.speeds)
  require top == bottom or (bottom == top + 1 and top >= window.distances)
  claim are_rows(silence, 1, window, power, top, bottom)

  prove every speed in 0..window.speeds {
    stacked(silence, 1, window.speeds, speed, 0)
        == box_of(window, power, top, bottom, speed, speed + 1)
      and stacked(silence, 1, window.speeds, speed, 16)
        == box_of(window, tops_of(power), top, bottom, speed, speed + 1)
  } by {
    margins.box_of_one(window, power, top, speed)
    margins.box_of_one(window, tops_of(power), top, speed)
  }
}

proof fn rows_stack_up(
  rows: [u32],
  window: Window,
  power: [u32],
  top: Int,
  count: Int,
  speed: Int,
) {
  speeds = window.speeds

  require covers(window, power),
    0 <= top,
    0 <= count,
    top + count <= window.distances,
    0 <= speed < speeds
  require rows.size >= count * speeds, top * speeds + rows.size <= power.size
  require rows == power[top * speeds..top * speeds + rows.size]
  decreases count

  claim stacked(rows, count, speeds, speed, 0)
    == box_of(window, power, top, top + count, speed, speed + 1)
  claim stacked(rows, count, speeds, speed, 16)
    == box_of(window, tops_of(power), top, top + count, speed, speed + 1)

  if count > 0 {
    rows_stack_up(rows, window, power, top, count - 1, speed)
    margins.box_of_one(window, power, top + count - 1, speed)
    margins.box_of_one(window, tops_of(power), top + count - 1, speed)
  }
}

proof fn slice_has_rows(window: Window, power: [u32], top: Int, count: Int) {
  require covers(window, power), 0 <= top, 0 <= count, top + count <= window.distances

  speeds = window.speeds
  claim 0 <= top * speeds <= (top + count) * speeds <= power.size
  claim are_rows(
    power[top * speeds..(top + count) * speeds],
    count,
    window,
    power,
    top,
    top + count,
  )

  rows = power[top * speeds..(top + count) * speeds]
  prove every speed in 0..speeds {
    stacked(rows, count, speeds, speed, 0)
        == box_of(window, power, top, top + count, speed, speed + 1)
      and stacked(rows, count, speeds, speed, 16)
        == box_of(window, tops_of(power), top, top + count, speed, speed + 1)
  } by {
    rows_stack_up(rows, window, power, top, count, speed)
  }
}

// The bottom half of each power.
spec fn bottoms_of(power: [u32]) -> [u32] {
  opaque

  claim result.size == power.size
  claim every i in 0..power.size { result[i] == power[i] % 65_536 }

  power.map(each => each % 65_536)
}

proof fn corner_has_halves(window: Window, power: [u32], row: Int, column: Int) {
  claim corner(window, power, row, column)
    == 65_536 * corner(window, tops_of(power), row, column)
      + corner(window, bottoms_of(power), row, column)

  prove every i, whole in power { whole == 65_536 * tops_of(power)[i] + bottoms_of(power)[i] }

  unfold corner(window, power, row, column)
  unfold corner(window, tops_of(power), row, column)
  unfold corner(window, bottoms_of(power), row, column)
}

proof fn box_has_halves(strip: Strip, first: Int, end: Int) {
  (tops, bottoms) = (
    Strip { ..strip, values: tops_of(strip.values) },
    Strip { ..strip, values: bottoms_of(strip.values) },
  )
  claim strip.between(first, end) == 65_536 * tops.between(first, end) + bottoms.between(first, end)

  Strip { window, values, top, bottom } = strip
  corner_has_halves(window, values, top, first)
  corner_has_halves(window, values, top, end)
  corner_has_halves(window, values, bottom, first)
  corner_has_halves(window, values, bottom, end)
}

spec fn is_low(strip: Strip) -> Bool {
  covers(strip.window, strip.values) and 0 <= strip.bottom - strip.top <= 129
}

// Small columns that take in a few small powers don't wrap.
proof fn small_grows(before: Strip, after: Strip, bound: Int, n: Int) {
  window = before.window

  require is_small(before), is_low(before), is_low(after), 1 <= n <= full_group
  require after.window == window, after.values == before.values, before.top <= after.top
  require 0 <= bound, bound * max(window.outer.width(), 1 + full_group) < 1 << 32
  require every speed in 0..window.speeds { low_bits(after.column(speed)) <= bound }
  require every speed in 0..window.speeds {
    Strip { ..before, top: before.bottom, bottom: after.bottom }.column(speed) <= n * bound
  }

  claim is_small(after)

  factor = max(window.outer.width(), 1 + full_group)
  prove every speed in 0..window.speeds { after.column(speed) * factor < 1 << 32 } by {
    margins.box_is_positive(window, before.values, before.top, after.top, speed, speed + 1)
    prove 5 * before.column(speed) < 1 << 32 and 5 * bound < 1 << 32
    prove Strip { ..before, top: before.bottom, bottom: after.bottom }.column(speed) <= 4 * bound
  }
}

// Nor does a column whose top half is small.
proof fn small_by_tops(strip: Strip, bound: Int) {
  (window, tops) = (strip.window, Strip { ..strip, values: tops_of(strip.values) })

  require is_low(strip), bound * max(window.outer.width(), 1 + full_group) < 1 << 32
  require every speed in 0..window.speeds { low_bits(strip.column(speed)) <= bound }
  require every speed in 0..window.speeds { low_bits(tops.column(speed)) < 1 << 14 }

  claim is_small(strip)

  factor = max(window.outer.width(), 1 + full_group)
  prove every speed in 0..window.speeds { strip.column(speed) * factor < 1 << 32 } by {
    box_has_halves(strip, speed, speed + 1)
    margins.box_fits(window, tops.values, strip.top, strip.bottom, speed, speed + 1, 65_535)
    margins.box_fits(
      window,
      bottoms_of(strip.values),
      strip.top,
      strip.bottom,
      speed,
      speed + 1,
      65_535,
    )
    prove tops.column(speed) == low_bits(tops.column(speed))
  }
}

spec fn are_nested(outer: Strip, guard: Strip) -> Bool {
  is_low(outer)
    and guard.window == outer.window
    and guard.values == outer.values
    and outer.top <= guard.top <= guard.bottom <= outer.bottom
}

spec fn ring_of(outer: Strip, guard: Strip, speed: Int) -> Int {
  outer.around(outer.window.outer, speed) - guard.around(outer.window.guard, speed)
}

proof fn ring_fits(outer: Strip, guard: Strip, speed: Int, most: u32) {
  require are_nested(outer, guard), margins.is_between(outer.values, 0, most)
  claim 0
    <= ring_of(outer, guard, speed)
    <= outer.around(outer.window.outer, speed)
    <= 129 * 129 * most

  Strip { window, values, top, bottom } = outer
  (first, end) = (speed - window.outer.left, speed + window.outer.right + 1)
  (guard_first, guard_end) = (speed - window.guard.left, speed + window.guard.right + 1)
  margins.box_fits(window, values, top, bottom, first, end, most)
  margins.box_is_positive(window, values, top, guard.top, first, end)
  margins.box_is_positive(window, values, guard.bottom, bottom, first, end)
  margins.box_is_positive(window, values, guard.top, guard.bottom, first, guard_first)
  margins.box_is_positive(window, values, guard.top, guard.bottom, guard_first, guard_end)
  margins.box_is_positive(window, values, guard.top, guard.bottom, guard_end, end)
}

// The top halves leave out less than 2^32 of a total.
proof fn ring_by_tops(outer: Strip, guard: Strip, speed: Int) {
  require are_nested(outer, guard)

  tops = ring_of(
    Strip { ..outer, values: tops_of(outer.values) },
    Strip { ..guard, values: tops_of(outer.values) },
    speed,
  )
  claim 0 <= tops < 1 << 32 and 0 <= ring_of(outer, guard, speed) - 65_536 * tops < 1 << 32

  (window, power) = (outer.window, outer.values)
  box_has_halves(outer, speed - window.outer.left, speed + window.outer.right + 1)
  box_has_halves(guard, speed - window.guard.left, speed + window.guard.right + 1)
  ring_fits(
    Strip { ..outer, values: tops_of(power) },
    Strip { ..guard, values: tops_of(power) },
    speed,
    65_535,
  )
  ring_fits(
    Strip { ..outer, values: bottoms_of(power) },
    Strip { ..guard, values: bottoms_of(power) },
    speed,
    65_535,
  )
}

proof fn small_ring(outer: Strip, guard: Strip, speed: Int) {
  require are_nested(outer, guard), is_small(outer)
  claim 0 <= ring_of(outer, guard, speed) < 1 << 32

  Strip { window, values, top, bottom } = outer
  (width, first, end) =
    (window.outer.width(), speed - window.outer.left, speed + window.outer.right + 1)
  most = 0xffff_ffff / width
  ring_fits(outer, guard, speed, 0xffff_ffff)
  prove every other in 0..window.speeds {
    0 <= box_of(window, values, top, bottom, other, other + 1) <= most
  } by {
    unfold is_small(outer)
    margins.box_is_positive(window, values, top, bottom, other, other + 1)
    prove outer.column(other) * width <= 0xffff_ffff
  }

  margins.box_is_between(window, values, top, bottom, first, end, 0, most)
}

// A cell's row, and its place in a full group.
spec data Place { window: Window, power: List<u32>, distance: Int, place: Int }

spec fn Sweep.place(self, power: [u32]) -> Place {
  Place { window: @window, power, distance: @distance, place: @distance - @group_start }
}

// The total of some columns, in the three rows at the ends of a cell's outer box.
spec fn Place.outer_rest(self, first: Int, end: Int) -> Int {
  (top, bottom) = (@distance - @window.outer.rows, @distance + @window.outer.rows + 1)
  box_of(@window, @power, top, top + 3 - @place, first, end)
    + box_of(@window, @power, bottom - @place, bottom, first, end)
}

// The same in the three rows beside its guard box.
spec fn Place.guard_rest(self, first: Int, end: Int) -> Int {
  (top, bottom) = (@distance - @window.guard.rows, @distance + @window.guard.rows + 1)
  box_of(@window, @power, top - @place, top, first, end)
    + box_of(@window, @power, bottom, bottom + 3 - @place, first, end)
}

// The total of a cell's neighbors in those rows, for boxes that are cut off at the grid's sides and
// before the column `end`.
spec fn Place.rest(self, center: Int, end: Int) -> Int {
  opaque
  Window { outer, guard, .. } = @window
  @outer_rest(cut(center - outer.left, end), cut(center + outer.right + 1, end))
    + @guard_rest(cut(center - guard.left, end), cut(center + guard.right + 1, end))
}

spec fn cut(column: Int, end: Int) -> Int { min(max(column, 0), end) }

spec fn outer_row(window: Window, place: Int, i: Int) -> Int {
  i - place + if i < place { window.outer.rows + 1 } else { -window.outer.rows }
}

spec fn guard_row(window: Window, place: Int, i: Int) -> Int {
  i - place + if i < place { -window.guard.rows } else { window.guard.rows + 1 }
}

spec fn is_uncommon(rows: Uncommon, window: Window, place: Int, count: Int) -> Bool {
  every i in 0..min(count, 3) {
    rows.outer[i] == outer_row(window, place, i) * window.speeds
      and rows.guard[i] == guard_row(window, place, i) * window.speeds
  }
}

spec fn are_uncommon(places: [Uncommon; full_group], window: Window) -> Bool {
  opaque
  every place, rows in places { is_uncommon(rows, window, place, 3) }
}

spec fn Place.outer_cell(self, i: Int, column: Int) -> Int {
  value_at(@window, @power, @distance + outer_row(@window, @place, i), column)
}

spec fn Place.guard_cell(self, i: Int, column: Int) -> Int {
  value_at(@window, @power, @distance + guard_row(@window, @place, i), column)
}

// The totals of a column's cells in the first few of those rows.
spec fn Place.outer_cells(self, count: Int, column: Int) -> Int {
  claim 0 <= result <= max(count, 0) * 0xffff_ffff

  if count <= 0 {
    0
  } else {
    @outer_cells(count - 1, column) + @outer_cell(count - 1, column)
  }
}

spec fn Place.guard_cells(self, count: Int, column: Int) -> Int {
  claim 0 <= result <= max(count, 0) * 0xffff_ffff

  if count <= 0 {
    0
  } else {
    @guard_cells(count - 1, column) + @guard_cell(count - 1, column)
  }
}

spec fn Place.is_valid(self) -> Bool { covers(@window, @power) and 0 <= @place < full_group }

proof fn outer_cells_add_up(at: Place, column: Int) {
  require at.is_valid(), 0 <= column < at.window.speeds
  claim at.outer_rest(column, column + 1) == at.outer_cells(3, column)

  Place { window, power, distance, place } = at
  margins.box_of_one(window, power, distance + outer_row(window, place, 0), column)
  margins.box_of_one(window, power, distance + outer_row(window, place, 1), column)
  margins.box_of_one(window, power, distance + outer_row(window, place, 2), column)
}

proof fn guard_cells_add_up(at: Place, column: Int) {
  require at.is_valid(), 0 <= column < at.window.speeds
  claim at.guard_rest(column, column + 1) == at.guard_cells(3, column)

  Place { window, power, distance, place } = at
  margins.box_of_one(window, power, distance + guard_row(window, place, 0), column)
  margins.box_of_one(window, power, distance + guard_row(window, place, 1), column)
  margins.box_of_one(window, power, distance + guard_row(window, place, 2), column)
}

proof fn rest_grows(at: Place, center: Int, column: Int) {
  (outer, guard) = (at.window.outer, at.window.guard)

  require at.is_valid(),
    0 <= column < at.window.speeds,
    -outer.left <= column - center <= outer.right

  claim at.rest(center, column + 1)
    == at.rest(center, column)
      + at.outer_cells(3, column)
      + if -guard.left <= column - center <= guard.right { at.guard_cells(3, column) } else { 0 }

  outer_cells_add_up(at, column)
  guard_cells_add_up(at, column)
}

proof fn rest_ends(at: Place, center: Int) {
  (outer, speeds) = (at.window.outer, at.window.speeds)
  claim at.rest(center, cut(center - outer.left, speeds)) == 0
  claim at.rest(center, cut(center + outer.right + 1, speeds)) == at.rest(center, speeds)
}

// The total of the columns in the grid and in its two copies, from the grid's own.
proof fn corner_has_copies(window: Window, power: [u32], row: Int, column: Int) {
  speeds = window.speeds
  claim corner(window, power, row, column)
      + (if window.outer.wraps { 3 } else { 1 }) * corner(window, power, row, 0)
    == corner(window, power, row, cut(column, speeds))
      + if window.outer.wraps {
        corner(window, power, row, cut(column + speeds, speeds))
          + corner(window, power, row, cut(column - speeds, speeds))
      } else {
        0
      }

  corner_is_copies(window, power, row, 0)
  corner_is_copies(window, power, row, column)
  corner_is_copies(window, power, row, cut(column + speeds, speeds))
  corner_is_copies(window, power, row, cut(column - speeds, speeds))
}

// The total of the grid's own cells before a row and a column, with no copies.
spec fn own_corner(window: Window, power: [u32], row: Int, column: Int) -> Int {
  opaque
  range_list(0, power.size)
    .sum(i => if i / window.speeds < row and i % window.speeds < column { power[i] } else { 0 })
}

proof fn corner_is_copies(window: Window, power: [u32], row: Int, column: Int) {
  speeds = window.speeds
  (own, left, right) =
    (cut(column, speeds), cut(column + speeds, speeds), cut(column - speeds, speeds))
  claim corner(window, power, row, column)
    == own_corner(window, power, row, own)
      + if window.outer.wraps {
        own_corner(window, power, row, left) + own_corner(window, power, row, right)
      } else {
        0
      }

  claim own_corner(window, power, row, 0) == 0

  unfold own_corner(window, power, row, own)
}

spec fn inside(strip: Strip, first: Int, end: Int) -> Int {
  strip.between(cut(first, strip.window.speeds), cut(end, strip.window.speeds))
}

proof fn box_has_copies(strip: Strip, first: Int, end: Int) {
  speeds = strip.window.speeds
  claim strip.between(first, end)
    == inside(strip, first, end)
      + if strip.window.outer.wraps {
        inside(strip, first + speeds, end + speeds) + inside(strip, first - speeds, end - speeds)
      } else {
        0
      }

  Strip { window, values, top, bottom } = strip
  corner_has_copies(window, values, top, first)
  corner_has_copies(window, values, top, end)
  corner_has_copies(window, values, bottom, first)
  corner_has_copies(window, values, bottom, end)
}

spec fn Place.whole_rest(self, speed: Int) -> Int {
  Window { outer, guard, .. } = @window
  @outer_rest(speed - outer.left, speed + outer.right + 1)
    + @guard_rest(speed - guard.left, speed + guard.right + 1)
}

// The boxes at a speed's centers make up its window.
proof fn rest_has_centers(at: Place, speed: Int) {
  (outer, guard, speeds) = (at.window.outer, at.window.guard, at.window.speeds)

  require 0 <= speed < speeds

  claim at.whole_rest(speed)
    == at.rest(speed, speeds)
      + (if outer.wraps and speed < outer.left { at.rest(speed + speeds, speeds) } else { 0 })
      + (if outer.wraps and speed >= speeds - outer.right {
        at.rest(speed - speeds, speeds)
      } else {
        0
      })

  Place { window, power, distance, place } = at
  (top, bottom, first, end) =
    (distance - outer.rows, distance + outer.rows + 1, speed - outer.left, speed + outer.right + 1)
  (guard_top, guard_bottom) = (distance - guard.rows, distance + guard.rows + 1)
  (guard_first, guard_end) = (speed - guard.left, speed + guard.right + 1)
  prove at.whole_rest(speed)
      == at.rest(speed, speeds)
        + if outer.wraps {
          at.rest(speed + speeds, speeds) + at.rest(speed - speeds, speeds)
        } else {
          0
        } by {
    box_has_copies(Strip { window, values: power, top, bottom: top + 3 - place }, first, end)
    box_has_copies(Strip { window, values: power, top: bottom - place, bottom }, first, end)
    box_has_copies(
      Strip { window, values: power, top: guard_top - place, bottom: guard_top },
      guard_first,
      guard_end,
    )
    box_has_copies(
      Strip { window, values: power, top: guard_bottom, bottom: guard_bottom + 3 - place },
      guard_first,
      guard_end,
    )
  }
}

proof fn rest_is_positive(at: Place, speed: Int) {
  require at.is_valid()
  claim at.whole_rest(speed) >= 0

  Place { window, power, distance, place } = at
  Window { outer, guard, .. } = window
  (top, bottom, first, end) =
    (distance - outer.rows, distance + outer.rows + 1, speed - outer.left, speed + outer.right + 1)
  (guard_top, guard_bottom) = (distance - guard.rows, distance + guard.rows + 1)
  (guard_first, guard_end) = (speed - guard.left, speed + guard.right + 1)
  margins.box_is_positive(window, power, top, top + 3 - place, first, end)
  margins.box_is_positive(window, power, bottom - place, bottom, first, end)
  margins.box_is_positive(window, power, guard_top - place, guard_top, guard_first, guard_end)
  margins.box_is_positive(
    window,
    power,
    guard_bottom,
    guard_bottom + 3 - place,
    guard_first,
    guard_end,
  )
}

// A cell's neighbors are its group's common ones, and the rest.
proof fn total_has_parts(sweep: Sweep, grid: Grid, speed: Int) {
  (window, at) = (sweep.window, sweep.place(grid.power))

  require sweep.is_in_row(grid), 0 <= speed < window.speeds

  total = total_of(window, grid.power, sweep.distance, speed)
  claim total
    == sweep.sums.ring(window, speed) + if sweep.group_size == 1 { 0 } else { at.whole_rest(speed) }
  claim sweep.sums.ring(window, speed) <= total <= 129 * 129 * 0xffff_ffff

  margins.total_is_two_boxes(window, grid.power, sweep.distance, speed)
  margins.total_fits(window, grid.power, sweep.distance, speed)
  rest_is_positive(at, speed)
}

// A cell that isn't a suspect by this bound on its total is safe.
proof fn cell_is_screened(sweep: Sweep, grid: Grid, speed: Int, power: u32, leeway: Leeway) {
  require sweep.is_in_row(grid), 0 <= speed < grid.speeds
  claim is_suspect(power, sweep.weight, sweep.least_totals[speed], leeway)
    or sweep.is_safe(grid, speed, power, leeway)

  Sweep { window, distance, .. } = sweep
  (least, total) = (sweep.least_totals[speed], total_of(window, grid.power, distance, speed))
  total_has_parts(sweep, grid, speed)
  margins.count_is_under_most(window, distance, speed)
  unfold are_under(sweep.least_totals, sweep.sums, window)
  suspects.stays_under(least, sweep.sums.ring(window, speed), total)
  suspects.only_safe_cells_are_ruled_out(
    sweep.threshold,
    count_of(window, distance, speed),
    sweep.most_neighbors,
    power,
    total,
    least,
    leeway,
  )
}

// The part of each box that's before this row.
spec fn up_to(edges: Edges, row: Int) -> Edges {
  Edges {
    ..edges,
    outer_end: min(row, edges.outer_end),
    guard_end: min(max(row, edges.guard_start), edges.guard_end),
  }
}

// A lane of the vector at an index, or 0 if that isn't all in the grid.
spec fn lane_at(power: [u32], start: Int, k: Int) -> Int {
  if 0 <= start <= power.size - lanes { power.get(start + k) else 0 } else { 0 }
}

proof fn lanes_are_cells(window: Window, power: [u32], row: Int, column: Int, start: Int) {
  require covers(window, power),
    0 <= column <= window.speeds - lanes,
    start == row * window.speeds + column
  claim every k in 0..lanes {
    lane_at(power, start, k) == value_at(window, power, row, column + k)
  }
}
