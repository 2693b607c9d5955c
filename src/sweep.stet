// Runs a detector's window down a grid by sliding sums, so that the time hardly depends on the
// window's area.
//
// Where it can, it takes rows in groups of four, and sums just the neighbors that the four cells in
// a column have in common. That rules out nearly every cell. Each *suspect* that's left has its few
// other neighbors added, and gets an exact margin.
//
// The sums are kept modulo 2^32, so that a vector holds 16 of them. Near a power so large that they
// may have wrapped, a second set of sums, of each power's top half, says how often they did.
part proofs/sweep

import cpu/simd512
import ./detector { Center, Detector, Threshold, Window }
import ./grid { Cell, Grid }
import ./margins { box_of, corner, count_of, covers, margin_of, most_of, total_of, value_at }
import ./scan { mask_of, set_bits, span }
import ./sums { Edges, Rows, Strip, Sums, low_bits, stacked }
import ./suspects { Count, Leeway, Total, is_suspect, is_under, weight_for }

const lanes = 16
const full_group = 4

// A sweep starts above the grid.
type Row = Int where -100 <= it < 65_535
type GroupSize = Int where 1 <= it <= full_group

pub type Sweep {
  pub readonly window: Window,
  pub readonly threshold: Threshold,
  // The current row, and the group that the sums are for.
  pub readonly distance: Row,
  group_start: Row,
  group_size: GroupSize,
  // The first row that the sums take in, and what stands for those before it and past the grid.
  top_row: Size,
  silence: List<u32>,
  sums: Sums,
  // The sums of `power >> 16`, which are kept only while `large_rows_left` is above 0.
  top_sums: Sums = Sums.empty(),
  large_rows_left: Int = 0,
  // A cell can be flagged only if its power times `weight` is over its speed's least total.
  weight: F32 = 0.0,
  most_neighbors: ProofOnly<Count> = proof_only(0),
  least_totals: List<F32>,
  // For each place in a group.
  uncommon: [Uncommon; full_group],
}

// The sweep has the totals of its current row.
spec fn Sweep.is_in_row(self, grid: Grid) -> Bool {
  @is_for(grid)
    and @has_columns(grid)
    and @has_totals()
    and @has_weight()
    and @group_start <= @distance < min(@group_start + @group_size, grid.distances)
}

// The sweep can go on to its next row.
pub spec fn Sweep.is_ready(self, grid: Grid) -> Bool {
  opaque
  @is_in_row(grid) or (@is_for(grid) and @has_columns(grid) and @is_at_start())
}

// The same as `is_in_row`, for callers, who needn't look inside.
pub spec fn Sweep.has_row(self, grid: Grid) -> Bool {
  opaque

  claim if result {
    0 <= @distance < grid.distances
      and @window.distances == grid.distances
      and @window.speeds == grid.speeds
  }

  @is_in_row(grid)
}

// A cell in this row wouldn't be flagged with this power, even if its neighbors fell by the leeway.
pub spec fn Sweep.is_safe(self, grid: Grid, speed: Int, power: Int, leeway: Leeway) -> Bool {
  leeway.is_safe(
    @threshold,
    count_of(@window, @distance, speed),
    power,
    total_of(@window, grid.power, @distance, speed),
  )
}

// Starts just above `first_row`. Without `may_group`, every cell's margin is quick to get.
pub simd fn Sweep.new(
  detector: Detector,
  grid: Grid,
  first_row: Size = 0,
  may_group: Bool = true,
) -> Sweep {
  proved require first_row < grid.distances
  claim never panics
  claim result.is_ready(grid) and result.distance == first_row - 1
  claim result.window == Window.new(detector, grid)
    and result.threshold == detector.threshold_percent

  simd512.enable()
  window = Window.new(detector, grid)
  group_size = if may_group and suits_groups(window, detector.threshold_percent) {
    full_group
  } else {
    1
  }

  top_row = max(first_row - window.outer.rows, 0)
  var sweep = Sweep {
    window,
    threshold: detector.threshold_percent,
    distance: first_row - 1,
    group_start: top_row - window.outer.rows - group_size,
    group_size,
    top_row,
    silence: List.filled(grid.speeds, u32(0)),
    sums: Sums.new(
      window,
      proof_only(grid.power),
      proof_only(
        Edges { outer_start: top_row, outer_end: top_row, guard_start: top_row, guard_end: top_row }
      ),
    ),
    least_totals: List.filled(grid.speeds, F32(0)),
    uncommon: uncommon_rows(window),
  }

  while sweep.group_start < first_row - group_size {
    invariant sweep.is_for(grid) and sweep.has_columns(grid)

    sweep.slide_down<1>(grid)
  }

  sweep
}

// Groups pay if a cell has to be at least five times the mean to be a suspect, and a suspect's
// other neighbors take few vectors.
fn suits_groups(window: Window, threshold: Threshold) -> Bool {
  Window { outer, guard, speeds, .. } = window
  neighbors = (2 * outer.rows + 1) * outer.width() - (2 * guard.rows + 1) * guard.width()
  common = neighbors - (full_group - 1) * (outer.width() + guard.width())
  speeds >= lanes
    and outer.width() <= 2 * lanes
    and outer.rows - guard.rows >= full_group - 1
    and common * threshold >= 500 * neighbors
}

pub inline fn Sweep.next_row(edit self, grid: Grid) {
  proved require @is_ready(grid), @distance + 1 < grid.distances
  claim never panics
  claim @is_ready(grid) and @has_row(grid) and @distance == old @distance + 1
  claim @window == old @window and @threshold == old @threshold

  if @distance + 1 == @group_start + @group_size { @next_group(grid) }
  @distance += 1

  // A group's sums serve each of its rows.
  prove @is_in_row(grid)
}

// Returns a bit for each of up to 64 cells from `start`, which is set if the cell is flagged.
pub inline fn Sweep.flags(self, grid: Grid, start: Size) -> u64 {
  proved require @has_row(grid), start < grid.speeds
  claim never panics
  claim every k in 0..span {
    has_bit(result, k)
      == (start + k < grid.speeds
        and margin_of(@window, @threshold, grid.power, @distance, start + k) > 0)
  }

  row = grid.row(@distance)
  candidates = @suspects(grid, row, start, Leeway.new(0, 0))
  var flagged = u64(0)
  for bit in set_bits(candidates) {
    invariant every k in 0..span {
      if has_bit(_rest.left, k) { has_bit(candidates, k) }
    }

    invariant every k in 0..span {
      has_bit(flagged, k)
        == (has_bit(candidates, k)
          and not has_bit(_rest.left, k)
          and margin_of(@window, @threshold, grid.power, @distance, start + k) > 0)
    }

    flagged = scan.with_bit(
      flagged,
      bit,
      @margin(start + bit, row[start + bit], @total(grid, start + bit)) > 0,
    )
  }

  prove every k in 0..min(span, grid.speeds - start) {
    has_bit(candidates, k) or margin_of(@window, @threshold, grid.power, @distance, start + k) <= 0
  }

  flagged
}

// It's true if a cell in this row could be flagged, and of a few other cells.
pub inline fn Sweep.is_suspect(
  self,
  grid: Grid,
  speed: Size,
  power: u32,
  total: Total,
  leeway: Leeway,
) -> Bool {
  proved require @has_row(grid),
    speed < grid.speeds,
    total == total_of(@window, grid.power, @distance, speed)
  claim result or @is_safe(grid, speed, power, leeway)

  proof {
    margins.count_is_under_most(@window, @distance, speed)
    suspects.only_safe_cells_are_ruled_out(
      @threshold,
      count_of(@window, @distance, speed),
      @most_neighbors,
      power,
      total,
      F32(total),
      leeway,
    )
  }

  is_suspect(power, @weight, F32(total), leeway)
}

// Returns a bit for each of up to 64 cells from `start`, which is set if the cell is a suspect with
// either its own power or that in `other_row`.
pub inline fn Sweep.suspects(
  self,
  grid: Grid,
  other_row: [u32],
  start: Size,
  leeway: Leeway,
) -> u64 {
  proved require @has_row(grid), start < grid.speeds, other_row.size == grid.speeds
  claim never panics
  claim every k in 0..span { start + k < grid.speeds or not has_bit(result, k) }
  claim every k in 0..min(span, grid.speeds - start) {
    has_bit(result, k)
      or @is_safe(
        grid,
        start + k,
        max(value_at(@window, grid.power, @distance, start + k), other_row[start + k]),
        leeway,
      )
  }

  (row, end) = (grid.row(@distance), min(start + span, grid.speeds))
  (power, other_power, totals) = (row[start..end], other_row[start..end], @least_totals[start..end])
  found =
    mask_of(end - start, k => is_suspect(max(power[k], other_power[k]), @weight, totals[k], leeway))
  prove every k in 0..end - start {
    has_bit(found, k)
      or @is_safe(
        grid,
        start + k,
        max(value_at(@window, grid.power, @distance, start + k), other_row[start + k]),
        leeway,
      )
  } by {
    cell_is_screened(self, grid, start + k, max(power[k], other_power[k]), leeway)
  }

  found
}

// The margin of a cell in this row, given its power and its neighbors' total.
pub inline fn Sweep.margin(self, speed: Size, power: u32, total: Total) -> Int {
  proved require 0 <= @distance < @window.distances, speed < @window.speeds
  claim never panics
  claim result == 100 * count_of(@window, @distance, speed) * power - @threshold * total

  100 * @window.neighbor_count(Cell { distance: @distance, speed }) * power - @threshold * total
}

// The total of the neighbors of a cell in this row.
pub inline fn Sweep.total(self, grid: Grid, speed: Size) -> Total {
  proved require @has_row(grid), speed < grid.speeds
  claim never panics
  claim result == total_of(@window, grid.power, @distance, speed)

  proof total_has_parts(self, grid, speed)
  var total = @common_total(grid, speed)
  if @group_size == 1 { return total }
  proof rest_has_centers(@place(grid.power), speed)
  @window.each_center(speed, center => { total += @uncommon_total(grid.power, center) })
  total
}

// The total of the neighbors that a column of the group has in common.
inline fn Sweep.common_total(self, grid: Grid, speed: Size) -> Int {
  proved require @is_in_row(grid), speed < grid.speeds
  claim never panics
  claim result == @sums.ring(@window, speed) and result >= 0

  spec (outer, guard) = (@sums.outer_strip(@window), @sums.guard_strip(@window))
  total = Int(@sums.totals(@window)[speed])
  if @large_rows_left <= 0 {
    proof small_ring(outer, guard, speed)
    return total
  }

  // The bottom halves add up to less than 2^32, so their sum is what's left of the wrapped total.
  proof ring_by_tops(outer, guard, speed)
  top = Int(@top_sums.totals(@window)[speed]) << 16
  top + u32.wrap(total - top)
}

// Where the rows are that a cell doesn't share with its whole group, counted in cells from the
// start of its own row. There are three at the ends of its outer box, and three beside its guard
// box.
type Uncommon { outer: [i32; 3] = [0; 3], guard: [i32; 3] = [0; 3] }

fn uncommon_rows(window: Window) -> [Uncommon; full_group] {
  claim never panics
  claim are_uncommon(result, window)

  Window { outer, guard, speeds, .. } = window
  var places = [Uncommon {}; full_group]
  for place, edit rows in places {
    for i in 0..3 {
      (outer_edge, guard_edge) = if i < place {
        (outer.rows + 1, -guard.rows)
      } else {
        (-outer.rows, guard.rows + 1)
      }

      rows.outer[i] = i32((i - place + outer_edge) * speeds)
      rows.guard[i] = i32((i - place + guard_edge) * speeds)
    }
  }

  places
}

// Adds up a cell's neighbors in those rows, without wrapping around.
inline fn Sweep.uncommon_total(self, power: [u32], speed: Center) -> Int {
  proved require @place(power).is_valid(), are_uncommon(@uncommon, @window), @window.speeds >= lanes
  proved require -@window.outer.right <= speed < @window.speeds + @window.outer.left
  claim never panics
  claim result == @place(power).rest(speed, @window.speeds) and 0 <= result <= 1 << 44

  Window { outer, guard, speeds, .. } = @window
  spec place = @place(power)
  proof rest_ends(place, speed)

  rows = @uncommon[@distance - @group_start]
  (first, end) = outer.speeds_near(speed, speeds)
  var at = first, total = 0
  loop {
    invariant first <= at < end
      and total == place.rest(speed, at)
      and 0 <= total <= (at - first) << 35

    start = min(at, speeds - lanes)
    cell = @distance * speeds + start
    var outer_sums = [u64(0); lanes], guard_sums = [u64(0); lanes]
    for i in 0..3 {
      invariant every k in 0..lanes { outer_sums[k] == place.outer_cells(i, start + k) }
      invariant every k in 0..lanes { guard_sums[k] == place.guard_cells(i, start + k) }

      proof lanes_are_cells(
        @window,
        power,
        @distance + outer_row(@window, place.place, i),
        start,
        cell + rows.outer[i],
      )
      proof lanes_are_cells(
        @window,
        power,
        @distance + guard_row(@window, place.place, i),
        start,
        cell + rows.guard[i],
      )
      add_cells(edit outer_sums, power, cell + rows.outer[i])
      add_cells(edit guard_sums, power, cell + rows.guard[i])
    }

    // A lane that's before a box has an offset that wraps, and so is past the box's width too.
    (guard_offset, guard_width) = (u32.wrap(start - speed + guard.left), u32(guard.width()))
    (outer_offset, outer_width) = (u32.wrap(start - at), u32(end - at))
    var sum = u64(0)
    for k in 0..lanes {
      invariant sum <= k << 35
      invariant total + sum == place.rest(speed, min(max(start + k, at), end))

      proof if at <= start + k < end { rest_grows(place, speed, start + k) }
      prove (guard_offset +% u32(k) < guard_width)
        == (-guard.left <= start + k - speed <= guard.right)
      beside_guard = if guard_offset +% u32(k) < guard_width { guard_sums[k] } else { 0 }
      sum +%= if outer_offset +% u32(k) < outer_width { outer_sums[k] +% beside_guard } else { 0 }
    }

    total += Int(sum)
    at += lanes
    if at >= end { return total }
  }
}

// Rows outside the grid add nothing.
inline fn add_cells(edit sums: [u64; lanes], power: [u32], start: Int) {
  proved require every sum in sums { sum < 1 << 40 }
  claim never panics
  claim every k in 0..lanes { sums[k] == (old sums)[k] + lane_at(power, start, k) }

  if 0 <= start <= power.size - lanes {
    for k in 0..lanes { sums[k] +%= power[start + k] }
  }
}

simd fn Sweep.next_group(edit self, grid: Grid) {
  proved require @is_for(grid), @has_columns(grid), @is_at_start() or @is_in_row(grid)
  proved require @group_start + @group_size < grid.distances
  claim never panics
  claim @is_for(grid) and @has_columns(grid) and @has_totals() and @has_weight()
  claim @group_start == old @group_start + @group_size and @group_size == old @group_size
  claim @distance == old @distance and @window == old @window and @threshold == old @threshold

  simd512.enable()
  (first, last) =
    (@group_start - @window.outer.rows, @group_start + @window.outer.rows + full_group)
  if @group_size == full_group and first >= @top_row and last < grid.distances {
    @slide_down<full_group>(grid)
  } else {
    for done in 0..@group_size {
      invariant @is_for(grid) and @has_columns(grid) and @group_start == old @group_start + done

      @slide_down<1>(grid)
    }
  }

  @slide_across(grid)

  // Away from the first and last rows, every window is as high as the one before.
  if first < @top_row + full_group or last >= grid.distances {
    @update_weight()
  } else {
    prove every row in @group_start..@group_start + @group_size {
      most_of(@window, row) <= @most_neighbors
    } by {
      margins.middle_rows_have_most(@window, old @group_start, row)
    }
  }
}

inline fn Sweep.slide_across(edit self, grid: Grid) {
  proved require @is_for(grid), @has_columns(grid), @group_start >= 0
  proved require @top_row == 0 or @top_row <= @group_start - @window.outer.rows
  claim never panics
  claim @is_for(grid) and @has_columns(grid) and @has_totals()

  @sums.slide_across(@window)
  spec (outer, guard) = (@sums.outer_strip(@window), @sums.guard_strip(@window))
  prove every speed in 0..grid.speeds {
    0 <= @sums.ring(@window, speed) <= 129 * 129 * 0xffff_ffff
  } by {
    ring_fits(outer, guard, speed, 0xffff_ffff)
  }

  edit least = @least_totals[..]
  totals = @sums.totals(@window)[..least.size]
  for speed in 0..least.size { least[speed] = F32(totals[speed]) }

  if @large_rows_left > 0 {
    @top_sums.slide_across(@window)
    tops = @top_sums.totals(@window)[..least.size]
    for speed in 0..least.size {
      invariant every i in 0..speed { is_under(least[i], @sums.ring(@window, i)) }

      proof ring_by_tops(outer, guard, speed)
      proof suspects.rounded_is_under(totals[speed], tops[speed], @sums.ring(@window, speed))
      least[speed] = max(least[speed], 65_536.0 * F32(tops[speed]))
    }
  } else {
    prove every i in 0..least.size { is_under(least[i], @sums.ring(@window, i)) } by {
      suspects.rounded_is_under(totals[i], 0, @sums.ring(@window, i))
    }
  }
}

fn Sweep.update_weight(edit self) {
  proved require @group_start >= 0
  claim never panics
  claim @has_weight()

  var most_neighbors: Count = 0
  for row in @group_start..min(@group_start + @group_size, @window.distances) {
    most_neighbors = max(most_neighbors, @window.most_neighbors(row))
  }

  @weight = weight_for(@threshold, most_neighbors)
  @most_neighbors = proof_only(most_neighbors)
}

// The rows that the group's outer boxes all cover, and those that any of its guard boxes cover.
inline fn Sweep.edges(self) -> Edges {
  (first, last) = (@group_start, @group_start + @group_size - 1)
  Edges {
    outer_start: last - @window.outer.rows,
    outer_end: first + @window.outer.rows + 1,
    guard_start: first - @window.guard.rows,
    guard_end: last + @window.guard.rows + 1,
  }
}

// Moves the columns down by n rows. If n is over 1, the rows that enter and leave are in the grid.
inline fn Sweep.slide_down<n>(edit self, grid: Grid) {
  proved require @is_for(grid), @has_columns(grid), @group_start + n < grid.distances
  proved require n == 1
    or (n == @group_size
      and @top_row <= @edges().outer_start
      and @edges().outer_end + n <= grid.distances)
  claim never panics
  claim @is_for(grid) and @has_columns(grid) and @group_start == old @group_start + n

  edges = @edges()
  rows = Rows {
    entering: rows_at(grid, @window, edges.outer_end, n, @top_row, @silence),
    leaving: rows_at(grid, @window, edges.outer_start, n, @top_row, @silence),
    entering_guard: rows_at(grid, @window, edges.guard_end, n, @top_row, @silence),
    leaving_guard: rows_at(grid, @window, edges.guard_start, n, @top_row, @silence),
  }

  @group_start += n
  next: ProofOnly<Edges> = proof_only(cut_at(@edges(), @top_row))
  spec before = @sums.outer_strip(@window)

  // A new column is at most an old one and four powers, and a total is at most a column for each of
  // the window's, so neither has wrapped while this is false.
  bound = Int(@sums.slide_down<n>(rows, @window, 0, next))
  var is_large = bound * max(@window.outer.width(), 1 + full_group) >= 1 << 32
  if @large_rows_left > 0 {
    // A column that has wrapped already may look small, but its top half doesn't.
    if @top_sums.slide_down<n>(rows, @window, 16, next) >= 1 << 14 { is_large = true }
    @large_rows_left -= n
    proof if not is_large { small_by_tops(@sums.outer_strip(@window), bound) }
  } else if is_large {
    @top_sums = top_sums_of(grid, @window, @edges(), @top_row, @silence)
  } else {
    proof small_grows(before, @sums.outer_strip(@window), bound, n)
  }

  // Starting the top sums takes a pass for each of the window's rows, so they go on for as many.
  if is_large { @large_rows_left = 2 * @window.outer.rows + 1 }
}

simd fn top_sums_of(
  grid: Grid,
  window: Window,
  edges: Edges,
  top_row: Size,
  silence: [u32],
) -> Sums {
  proved require window.distances == grid.distances,
    window.speeds == grid.speeds,
    is_silence(silence, grid.speeds)
  proved require -200
    <= edges.outer_start
    <= edges.guard_start
    <= edges.guard_end
    <= edges.outer_end
    <= 66_000
  claim never panics
  claim result.has_columns(window)
    and result.values == tops_of(grid.power)
    and result.edges == cut_at(edges, top_row)

  simd512.enable()
  var tops = Sums.new(
    window,
    proof_only(tops_of(grid.power)),
    proof_only(cut_at(up_to(edges, edges.outer_start), top_row)),
  )
  for row in edges.outer_start..edges.outer_end {
    invariant tops.edges == cut_at(up_to(edges, row), top_row)

    entering = rows_at(grid, window, row, 1, top_row, silence)
    entering_guard = if edges.guard_start <= row < edges.guard_end { entering } else { silence }
    rows = Rows { entering, leaving: silence, entering_guard, leaving_guard: silence }
    proof {
      silence_is_empty(silence, window, grid.power, tops.edges.outer_start, tops.edges.outer_start)
      silence_is_empty(silence, window, grid.power, tops.edges.guard_start, tops.edges.guard_start)
    }

    _ = tops.slide_down<1>(rows, window, 16, proof_only(cut_at(up_to(edges, row + 1), top_row)))
  }

  tops
}

inline fn rows_at(
  grid: Grid,
  window: Window,
  row: Int,
  count: Size,
  top_row: Size,
  silence: [u32],
) -> [u32] {
  proved require window.distances == grid.distances,
    window.speeds == grid.speeds,
    is_silence(silence, grid.speeds)
  proved require count == 1 or (count >= 1 and top_row <= row and row + count <= grid.distances)
  claim never panics
  claim are_rows(result, count, window, grid.power, max(row, top_row), max(row + count, top_row))

  if top_row <= row < window.distances {
    proof slice_has_rows(window, grid.power, row, count)
    grid.power[row * window.speeds..(row + count) * window.speeds]
  } else {
    proof silence_is_empty(silence, window, grid.power, max(row, top_row), max(row + 1, top_row))
    silence
  }
}
