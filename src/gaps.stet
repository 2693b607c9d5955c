// Searches a cell's window for the neighbor that differs most between two grids.
import cpu/simd512
import ./detector { Center, Window }
import ./grid { Cell }
import ./margins { covers, is_in_box, is_neighbor, value_at }

const lanes = 16

// Two grids' powers, and the cell whose neighbors are searched.
pub data Search { window: Window, cell: Cell, higher: [u32], lower: [u32] }

pub spec fn Search.is_valid(self) -> Bool {
  covers(@window, @higher)
    and covers(@window, @lower)
    and @cell.distance < @window.distances
    and @cell.speed < @window.speeds
}

// How far `higher` is above `lower` at a cell, or 0 if it isn't.
pub spec fn Search.gap(self, row: Int, column: Int) -> Int {
  max(Int(value_at(@window, @higher, row, column)) - value_at(@window, @lower, row, column), 0)
}

// No neighbor in this row has a gap over the limit.
pub spec fn Search.is_within(self, row: Int, limit: Int) -> Bool {
  every column in 0..@window.speeds {
    if is_neighbor(@window, @cell.distance, @cell.speed, row, column) { @gap(row, column) <= limit }
  }
}

// The cell is in the grid, and its gap is over the limit.
pub spec fn Search.is_over(self, cell: Cell, limit: Int) -> Bool {
  cell.distance < @window.distances
    and cell.speed < @window.speeds
    and @gap(cell.distance, cell.speed) > limit
}

// Returns the first neighbor with the widest gap, if that's over `to_beat`.
pub simd fn Search.widest(self, to_beat: u32) -> Cell? {
  proved require @is_valid()
  claim never panics
  claim if result is some(found) { @is_over(found, to_beat) }
  claim if result is none {
    every row in 0..@window.distances { @is_within(row, to_beat) }
  }

  simd512.enable()
  if @window.speeds < lanes {
    (first_row, end_row) = @window.rows_near(@cell)
    return @widest_in_rows(to_beat, first_row, end_row)
  }

  rank = @best_rank()
  (gap, row) = (u32(rank >> 32), Int(~u32.wrap(rank)))
  if gap <= to_beat { return none }
  @widest_in_rows(gap - 1, row, row + 1)
}

inline fn Search.widest_in_rows(self, to_beat: u32, first_row: Size, end_row: Size) -> Cell? {
  proved require @is_valid(), first_row <= end_row <= @window.distances
  claim never panics
  claim if result is some(found) { @is_over(found, to_beat) }
  claim if result is none {
    every row in first_row..end_row { @is_within(row, to_beat) }
  }

  var best = Best { gap: to_beat }
  for distance in first_row..end_row {
    invariant best.beats(self, to_beat)
    invariant every row in first_row..distance { @is_within(row, best.gap) }

    @window.each_run(@cell, distance, (first, end) => best.search_run(self, distance, first, end))
  }

  best.cell
}

// The widest gap so far.
type Best { gap: u32, cell: Cell? = none }

spec fn Best.beats(self, search: Search, to_beat: u32) -> Bool {
  if @cell is some(cell) {
    @gap > to_beat and search.is_over(cell, to_beat)
  } else {
    @gap == to_beat
  }
}

inline fn Best.search_run(edit self, search: Search, distance: Size, first: Size, end: Size) {
  proved require search.is_valid(), distance < search.window.distances, end <= search.window.speeds
  claim never panics
  claim self == old self
    or (@cell is some(cell) and @gap > old @gap and search.is_over(cell, old @gap))
  claim every speed in first..end { search.gap(distance, speed) <= @gap }

  start = distance * search.window.speeds
  for speed in first..end {
    gap = search.higher[start + speed].saturating_sub(search.lower[start + speed])
    if gap > @gap { self = Best { gap, cell: Cell { distance, speed } } }
  }
}

// A *rank* has a gap in its top half, and in its bottom half is higher for an earlier row.
inline fn rank_of(gap: u32, row: u32) -> u64 {
  claim gap_of(result) == gap and row_of(result) == row

  (u64(gap) << 32) | u64(~row)
}

spec fn gap_of(rank: u64) -> Int { rank / (1 << 32) }

spec fn row_of(rank: u64) -> Int { 0xffff_ffff - rank % (1 << 32) }

// A neighbor in the rank's row has a gap that wide, unless it's 0.
spec fn Search.is_found(self, rank: u64) -> Bool {
  opaque
  gap_of(rank) == 0
    or (row_of(rank) < @window.distances and not @is_within(row_of(rank), gap_of(rank) - 1))
}

// No cell before `end` in the boxes at this center has a gap over the limit.
spec fn Search.is_within_at(self, center: Int, first: Int, end: Int, limit: Int) -> Bool {
  every row in 0..@window.distances {
    every column in max(first, 0)..min(end, @window.speeds) {
      if is_in_box(@window, @cell.distance, center, row, column) { @gap(row, column) <= limit }
    }
  }
}

// Returns the rank of the widest gap among the neighbors, and of the first row that has it.
inline fn Search.best_rank(self) -> u64 {
  proved require @is_valid(), @window.speeds >= lanes
  claim never panics
  claim @is_found(result) and every row in 0..@window.distances { @is_within(row, gap_of(result)) }

  var best = u64(0)
  @window.each_center(@cell.speed, center => @rank_box(center, edit best))
  best
}

inline fn Search.rank_box(self, center: Center, edit best: u64) {
  proved require @is_valid(),
    @window.speeds >= lanes,
    margins.is_center(@window, @cell.speed, center)
  proved require @is_found(best)
  claim never panics
  claim @is_found(best)
    and best >= old best
    and @is_within_at(center, 0, @window.speeds, gap_of(best))

  (first, end) = @window.outer.speeds_near(center, @window.speeds)
  var at = first
  while at < end {
    @rank_vector(center, min(at, @window.speeds - lanes), edit best)
    at += lanes
  }
}

// Ranks the boxes' cells in a vector's worth of columns.
inline fn Search.rank_vector(self, center: Center, start: Size, edit best: u64) {
  proved require @is_valid(),
    start + lanes <= @window.speeds,
    margins.is_center(@window, @cell.speed, center)
  proved require @is_found(best)
  claim never panics
  claim @is_found(best)
    and best >= old best
    and @is_within_at(center, start, start + lanes, gap_of(best))

  Search { window, cell, higher, lower } = self
  Window { outer, guard, speeds, .. } = window
  (first_row, end_row) = window.rows_near(cell)
  (first, end) = outer.speeds_near(center, speeds)
  (guard_first, guard_end) = guard.speeds_near(center, speeds)
  var in_outer = [u32(0); lanes], beside_guard = [u32(0); lanes]
  for k in 0..lanes { in_outer[k] = lanes_between(k, first - start, end - start) }
  for k in 0..lanes {
    beside_guard[k] = in_outer[k] & ~lanes_between(k, guard_first - start, guard_end - start)
  }

  prove every k in 0..lanes {
    in_outer[k] == if first <= start + k < end { u32.max_value() } else { 0 }
  }

  prove every k in 0..lanes {
    beside_guard[k] == if guard_first <= start + k < guard_end { 0 } else { in_outer[k] }
  }

  var gaps = [u32(0); lanes], rows = [u32(0); lanes], index = first_row * speeds + start
  for row in first_row..end_row {
    invariant index == row * speeds + start
    invariant every k in 0..lanes {
      gaps[k] == 0 or gaps[k] == @counted_gap(center, rows[k], start + k)
    }

    invariant every k in 0..lanes {
      every done in 0..row { @counted_gap(center, done, start + k) <= gaps[k] }
    }

    proof mul_monotonic(row + 1, window.distances, speeds)
    (high, low) = (higher[index..index + lanes], lower[index..index + lanes])
    is_guard_row = guard.covers_row(cell, row)
    prove every k in 0..lanes {
      high[k].saturating_sub(low[k]) & (if is_guard_row { beside_guard[k] } else { in_outer[k] })
        == @counted_gap(center, row, start + k)
    }

    for k in 0..lanes {
      gap = high[k].saturating_sub(low[k])
        & (if is_guard_row { beside_guard[k] } else { in_outer[k] })
      rows[k] = if gap > gaps[k] { u32.wrap(row) } else { rows[k] }
      gaps[k] = max(gaps[k], gap)
    }

    index += speeds
  }

  for k in 0..lanes {
    invariant every j in 0..k { gaps[j] <= gap_of(best) }

    proof counted_gap_is_found(self, center, rank_of(gaps[k], rows[k]), start + k)
    best = max(best, rank_of(gaps[k], rows[k]))
  }

  proof counted_gaps_are_all(self, center, start, gap_of(best))
}

spec fn Search.counted_gap(self, center: Int, row: Int, column: Int) -> Int {
  opaque

  claim if not (-@window.outer.rows <= row - @cell.distance <= @window.outer.rows) { result == 0 }

  if is_in_box(@window, @cell.distance, center, row, column) { @gap(row, column) } else { 0 }
}

proof fn counted_gap_is_found(search: Search, center: Int, rank: u64, column: Int) {
  require search.is_valid(),
    margins.is_center(search.window, search.cell.speed, center),
    0 <= column < search.window.speeds
  require gap_of(rank) == 0 or gap_of(rank) == search.counted_gap(center, row_of(rank), column)
  claim search.is_found(rank)
}

proof fn counted_gaps_are_all(search: Search, center: Int, start: Int, limit: Int) {
  require every row in 0..search.window.distances {
    every column in start..start + lanes { search.counted_gap(center, row, column) <= limit }
  }

  claim search.is_within_at(center, start, start + lanes, limit)
}

// All of a lane's bits are set if it's in the range, and none if it isn't.
inline fn lanes_between(lane: Int, first: Int, end: Int) -> u32 {
  if (i32(first) <= i32(lane)) & (i32(lane) < i32(end)) { u32.max_value() } else { 0 }
}
