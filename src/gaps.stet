// Searches a cell's window for the neighbor that differs most between two grids.
import cpu/simd512
import ./detector { Window }
import ./grid { Cell }

const lanes = 16

// Returns the first neighbor at which `higher` is furthest above `lower`, if that gap is over
// `to_beat`.
pub simd fn widest(window: Window, cell: Cell, higher: [u32], lower: [u32], to_beat: u32) -> Cell? {
  require higher.size == lower.size

  simd512.enable()
  if window.speeds < lanes {
    (first_row, end_row) = window.rows_near(cell)
    return widest_in_rows(window, cell, higher, lower, to_beat, first_row, end_row)
  }

  (gap, row) = widest_row(window, cell, higher, lower)
  if gap <= to_beat { return none }
  widest_in_rows(window, cell, higher, lower, gap - 1, row, row + 1)
}

inline fn widest_in_rows(
  window: Window,
  cell: Cell,
  higher: [u32],
  lower: [u32],
  to_beat: u32,
  first_row: Size,
  end_row: Size,
) -> Cell? {
  var found: Cell? = none, best = to_beat
  for distance in first_row..end_row {
    start = distance * window.speeds
    window.each_run(cell, distance, (first, end) => {
      for speed in first..end {
        gap = higher[start + speed].saturating_sub(lower[start + speed])
        if gap > best { (found, best) = (Cell { distance, speed }, gap) }
      }
    })
  }

  found
}

// Returns the widest gap among a cell's neighbors, and the first row that has it.
inline fn widest_row(window: Window, cell: Cell, higher: [u32], lower: [u32]) -> (u32, Size) {
  Window { outer, guard, speeds, .. } = window
  (first_row, end_row) = window.rows_near(cell)

  // A rank has a gap in its top half, and in its bottom half is higher for an earlier row.
  var best = u64(0)
  window.each_center(cell.speed, center => {
    (first, end) = outer.speeds_near(center, speeds)
    (guard_first, guard_end) = guard.speeds_near(center, speeds)
    for at in first..end by lanes {
      start = min(at, speeds - lanes)
      var in_outer = [u32(0); lanes], beside_guard = [u32(0); lanes]
      for k in 0..lanes { in_outer[k] = lanes_between(k, first - start, end - start) }
      for k in 0..lanes {
        beside_guard[k] = in_outer[k] & ~lanes_between(k, guard_first - start, guard_end - start)
      }

      var gaps = [u32(0); lanes], rows = [u32(0); lanes], index = first_row * speeds + start
      for row in first_row..end_row {
        (high, low) = (higher[index..index + lanes], lower[index..index + lanes])
        is_guard_row = guard.covers_row(cell, row)
        for k in 0..lanes {
          gap = high[k].saturating_sub(low[k])
            & (if is_guard_row { beside_guard[k] } else { in_outer[k] })
          rows[k] = if gap > gaps[k] { u32.wrap(row) } else { rows[k] }
          gaps[k] = max(gaps[k], gap)
        }

        index += speeds
      }

      for k in 0..lanes { best = max(best, (u64(gaps[k]) << 32) | u64(~rows[k])) }
    }
  })

  (u32(best >> 32), ~u32.wrap(best))
}

// All of a lane's bits are set if it's in the range, and none if it isn't.
inline fn lanes_between(lane: Int, first: Int, end: Int) -> u32 {
  if (i32(first) <= i32(lane)) & (i32(lane) < i32(end)) { u32.max_value() } else { 0 }
}
