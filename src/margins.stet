// What the detector's fast code is proved against: sums over a window, as plain definitions.
//
// `values` has a number for each cell of the window's grid, a row at a time.
import ./detector { Detector, Rectangle, Window, are_flags, are_neighbors, is_flagged }

// Whether a box that's centered on one speed reaches another.
pub spec fn reaches(box: Rectangle, speeds: Int, center: Int, speed: Int) -> Bool {
  -box.left <= speed - center <= box.right
    or (box.wraps and (speed - center >= speeds - box.left or speed - center <= box.right - speeds))
}

pub spec fn is_neighbor(window: Window, distance: Int, speed: Int, row: Int, column: Int) -> Bool {
  Window { outer, guard, speeds, .. } = window
  (-outer.rows <= row - distance <= outer.rows and reaches(outer, speeds, speed, column))
    and not (-guard.rows <= row - distance <= guard.rows and reaches(guard, speeds, speed, column))
}

// Whether `Window.each_center` visits this center.
pub spec fn is_center(window: Window, speed: Int, center: Int) -> Bool {
  Window { outer, speeds, .. } = window
  center == speed
    or (outer.wraps and speed < outer.left and center == speed + speeds)
    or (outer.wraps and speed >= speeds - outer.right and center == speed - speeds)
}

// Whether a cell is between the two boxes at one center, without wrapping around.
pub spec fn is_in_box(window: Window, distance: Int, center: Int, row: Int, column: Int) -> Bool {
  Window { outer, guard, .. } = window
  (-outer.rows <= row - distance <= outer.rows and -outer.left <= column - center <= outer.right)
    and not (-guard.rows <= row - distance <= guard.rows
      and -guard.left <= column - center <= guard.right)
}

// The total of a cell's neighbors.
pub spec fn total_of(window: Window, values: [u32], distance: Int, speed: Int) -> Int {
  opaque
  range_list(0, values.size).sum(i => {
    is_counted = is_neighbor(window, distance, speed, i / window.speeds, i % window.speeds)
    if is_counted { values[i] } else { 0 }
  })
}

// The total of the cells before a row and a column. Rows outside the grid are empty. If speeds
// wrap, the grid has a copy on each side.
pub spec fn corner(window: Window, values: [u32], row: Int, column: Int) -> Int {
  opaque

  claim if row <= 0 { result == 0 }

  range_list(0, values.size)
    .sum(i => share(window, values[i], i / window.speeds, i % window.speeds, row, column))
}

spec fn share(window: Window, value: u32, distance: Int, speed: Int, row: Int, column: Int) -> Int {
  if distance >= row { return 0 }
  (if speed < column { value } else { 0 })
    + (if window.outer.wraps and speed - window.speeds < column { value } else { 0 })
    + (if window.outer.wraps and speed + window.speeds < column { value } else { 0 })
}

// The total of the rows from `top` up to `bottom`, in the columns from `first` up to `end`. It's
// made of corners, so that boxes can be split and joined by plain arithmetic.
pub spec fn box_of(
  window: Window,
  values: [u32],
  top: Int,
  bottom: Int,
  first: Int,
  end: Int,
) -> Int {
  corner(window, values, bottom, end)
    - corner(window, values, top, end)
    - corner(window, values, bottom, first)
    + corner(window, values, top, first)
}

pub spec fn covers(window: Window, values: [u32]) -> Bool {
  values.size == window.distances * window.speeds
}

// A cell's value, or 0 outside the grid.
pub spec fn value_at(window: Window, values: [u32], row: Int, column: Int) -> u32 {
  if 0 <= row < window.distances and 0 <= column < window.speeds {
    values.get(row * window.speeds + column) else 0
  } else {
    0
  }
}

// The speed that a column stands for.
pub spec fn wrapped(window: Window, column: Int) -> Int {
  if not window.outer.wraps { return column }
  if column < 0 {
    column + window.speeds
  } else if column >= window.speeds {
    column - window.speeds
  } else {
    column
  }
}

pub proof fn index_is_inside(distances: Int, speeds: Int, row: Int, column: Int) {
  require 0 <= row < distances, 0 <= column < speeds
  claim 0 <= row * speeds + column < distances * speeds
  claim (row * speeds + column) / speeds == row and (row * speeds + column) % speeds == column
}

pub proof fn place_is_inside(distances: Int, speeds: Int, index: Int) {
  require speeds >= 1, 0 <= index < distances * speeds
  claim 0 <= index / speeds < distances and 0 <= index % speeds < speeds
  claim index / speeds * speeds + index % speeds == index
}

pub proof fn box_of_one(window: Window, values: [u32], row: Int, column: Int) {
  require covers(window, values)
  claim box_of(window, values, row, row + 1, column, column + 1)
    == value_at(window, values, row, wrapped(window, column))

  (speeds, speed, cells) = (window.speeds, wrapped(window, column), range_list(0, values.size))
  prove box_of(window, values, row, row + 1, column, column + 1)
    == cells.sum(i => if i / speeds == row and i % speeds == speed { values[i] } else { 0 })

  only_cell(window, values, row, speed)
}

proof fn only_cell(window: Window, values: [u32], row: Int, speed: Int) {
  require covers(window, values)

  (speeds, cells) = (window.speeds, range_list(0, values.size))
  claim cells.sum(i => if i / speeds == row and i % speeds == speed { values[i] } else { 0 })
    == value_at(window, values, row, speed)

  if 0 <= row < window.distances and 0 <= speed < speeds {
    sum_differs_at(
      cells,
      row * speeds + speed,
      i => if i / speeds == row and i % speeds == speed { values[i] } else { 0 },
      _ => 0,
    )
  }
}

pub proof fn box_is_positive(
  window: Window,
  values: [u32],
  top: Int,
  bottom: Int,
  first: Int,
  end: Int,
) {
  require top <= bottom, first <= end
  claim box_of(window, values, top, bottom, first, end) >= 0
}

pub proof fn total_is_two_boxes(window: Window, values: [u32], distance: Int, speed: Int) {
  require 0 <= speed < window.speeds

  (outer, guard) = (window.outer, window.guard)
  claim total_of(window, values, distance, speed)
    == box_of(
      window,
      values,
      distance - outer.rows,
      distance + outer.rows + 1,
      speed - outer.left,
      speed + outer.right + 1,
    )
      - box_of(
        window,
        values,
        distance - guard.rows,
        distance + guard.rows + 1,
        speed - guard.left,
        speed + guard.right + 1,
      )

  prove total_of(window, values, distance, speed)
      == covered(window, values, outer, distance, speed)
        - covered(window, values, guard, distance, speed) by {
    unfold total_of(window, values, distance, speed)
    unfold covered(window, values, outer, distance, speed)
    unfold covered(window, values, guard, distance, speed)
  }

  box_is_covered(window, values, outer, distance, speed)
  box_is_covered(window, values, guard, distance, speed)
}

// The total of the cells that a box reaches from one cell.
spec fn covered(window: Window, values: [u32], box: Rectangle, distance: Int, speed: Int) -> Int {
  opaque
  range_list(0, values.size).sum(i => {
    is_counted = -box.rows <= i / window.speeds - distance <= box.rows
      and reaches(box, window.speeds, speed, i % window.speeds)
    if is_counted { values[i] } else { 0 }
  })
}

proof fn box_is_covered(window: Window, values: [u32], box: Rectangle, distance: Int, speed: Int) {
  (top, bottom) = (distance - box.rows, distance + box.rows + 1)
  (first, end) = (speed - box.left, speed + box.right + 1)

  require 0 <= speed < window.speeds, box == window.outer or box == window.guard

  claim covered(window, values, box, distance, speed)
    == box_of(window, values, top, bottom, first, end)

  unfold covered(window, values, box, distance, speed)
  unfold corner(window, values, top, first)
  unfold corner(window, values, top, end)
  unfold corner(window, values, bottom, first)
  unfold corner(window, values, bottom, end)
}

// How many of a box's rows are in the grid.
pub spec fn rows_inside(window: Window, top: Int, bottom: Int) -> Int {
  max(min(bottom, window.distances) - max(top, 0), 0)
}

// The same for its columns, which may be in the grid's copies.
pub spec fn columns_inside(window: Window, first: Int, end: Int) -> Int {
  beyond = if window.outer.wraps { window.speeds } else { 0 }
  max(min(end, window.speeds + beyond) - max(first, -beyond), 0)
}

// Each value is from `least` to `most`.
pub spec fn is_between(values: [u32], least: Int, most: Int) -> Bool {
  every value in values { least <= value <= most }
}

pub proof fn column_is_between(
  window: Window,
  values: [u32],
  top: Int,
  bottom: Int,
  column: Int,
  least: u32,
  most: u32,
) {
  require covers(window, values), is_between(values, least, most), top <= bottom
  decreases bottom - top

  rows = if columns_inside(window, column, column + 1) == 1 {
    rows_inside(window, top, bottom)
  } else {
    0
  }

  claim least * rows <= box_of(window, values, top, bottom, column, column + 1) <= most * rows

  if top < bottom {
    column_is_between(window, values, top, bottom - 1, column, least, most)
    box_of_one(window, values, bottom - 1, column)
  }
}

// A box's total is limited by those of the grid's columns.
pub proof fn box_is_between(
  window: Window,
  values: [u32],
  top: Int,
  bottom: Int,
  first: Int,
  end: Int,
  least: Int,
  most: Int,
) {
  require covers(window, values), top <= bottom, first <= end
  require every speed in 0..window.speeds {
    least <= box_of(window, values, top, bottom, speed, speed + 1) <= most
  }

  decreases end - first

  columns = columns_inside(window, first, end)
  claim least * columns <= box_of(window, values, top, bottom, first, end) <= most * columns

  if first < end {
    box_is_between(window, values, top, bottom, first, end - 1, least, most)
    column_wraps(window, values, top, bottom, end - 1)
  }
}

pub proof fn column_wraps(window: Window, values: [u32], top: Int, bottom: Int, column: Int) {
  require covers(window, values), top <= bottom
  decreases bottom - top

  speed = wrapped(window, column)
  claim box_of(window, values, top, bottom, column, column + 1)
    == if 0 <= speed < window.speeds {
      box_of(window, values, top, bottom, speed, speed + 1)
    } else {
      0
    }

  if top < bottom {
    column_wraps(window, values, top, bottom - 1, column)
    box_of_one(window, values, bottom - 1, column)
    box_of_one(window, values, bottom - 1, speed)
  }
}

// The number of a cell's neighbors.
pub spec fn count_of(window: Window, distance: Int, speed: Int) -> Int {
  opaque

  claim 0 <= result <= 129 * 129

  Window { outer, guard, .. } = window
  area_of(window, outer, distance, speed) - area_of(window, guard, distance, speed)
}

pub spec fn area_of(window: Window, box: Rectangle, distance: Int, speed: Int) -> Int {
  rows_inside(window, distance - box.rows, distance + box.rows + 1)
    * columns_inside(window, speed - box.left, speed + box.right + 1)
}

// No cell in this row has more neighbors, as `count_is_under_most` shows.
pub spec fn most_of(window: Window, distance: Int) -> Int {
  opaque

  claim 0 <= result <= 129 * 129

  Window { outer, guard, speeds, .. } = window
  height = rows_inside(window, distance - outer.rows, distance + outer.rows + 1)
  guard_height = rows_inside(window, distance - guard.rows, distance + guard.rows + 1)
  (height - guard_height) * min(outer.width(), speeds)
    + guard_height * min(outer.width() - guard.width(), speeds)
}

pub proof fn count_is_under_most(window: Window, distance: Int, speed: Int) {
  require 0 <= speed < window.speeds
  claim count_of(window, distance, speed) <= most_of(window, distance)

  Window { outer, guard, speeds, .. } = window
  guard_height = rows_inside(window, distance - guard.rows, distance + guard.rows + 1)
  width = columns_inside(window, speed - outer.left, speed + outer.right + 1)
  guard_width = columns_inside(window, speed - guard.left, speed + guard.right + 1)

  mul_monotonic(width - guard_width, min(outer.width() - guard.width(), speeds), guard_height)
}

pub proof fn middle_rows_have_most(window: Window, middle: Int, other: Int) {
  require window.outer.rows <= middle < window.distances - window.outer.rows
  claim most_of(window, other) <= most_of(window, middle)

  Window { outer, guard, speeds, .. } = window
  height = rows_inside(window, other - outer.rows, other + outer.rows + 1)
  guard_height = rows_inside(window, other - guard.rows, other + guard.rows + 1)
  mul_monotonic(height - guard_height, 2 * (outer.rows - guard.rows), min(outer.width(), speeds))
}

proof fn box_of_ones(window: Window, ones: [u32], top: Int, bottom: Int, first: Int, end: Int) {
  require covers(window, ones), is_between(ones, 1, 1), top <= bottom, first <= end

  rows = rows_inside(window, top, bottom)
  claim box_of(window, ones, top, bottom, first, end) == rows * columns_inside(window, first, end)

  prove every speed in 0..window.speeds {
    rows <= box_of(window, ones, top, bottom, speed, speed + 1) <= rows
  } by {
    column_is_between(window, ones, top, bottom, speed, 1, 1)
  }

  box_is_between(window, ones, top, bottom, first, end, rows, rows)
}

proof fn count_is_total(window: Window, ones: [u32], distance: Int, speed: Int) {
  require covers(window, ones), is_between(ones, 1, 1), 0 <= speed < window.speeds
  claim count_of(window, distance, speed) == total_of(window, ones, distance, speed)

  Window { outer, guard, .. } = window
  total_is_two_boxes(window, ones, distance, speed)
  box_of_ones(
    window,
    ones,
    distance - outer.rows,
    distance + outer.rows + 1,
    speed - outer.left,
    speed + outer.right + 1,
  )
  box_of_ones(
    window,
    ones,
    distance - guard.rows,
    distance + guard.rows + 1,
    speed - guard.left,
    speed + guard.right + 1,
  )
}

pub proof fn total_fits(window: Window, values: [u32], distance: Int, speed: Int) {
  require covers(window, values), 0 <= speed < window.speeds
  claim 0 <= total_of(window, values, distance, speed) <= 129 * 129 * 0xffff_ffff

  Window { outer, guard, .. } = window
  total_is_two_boxes(window, values, distance, speed)

  box_is_positive(
    window,
    values,
    distance - guard.rows,
    distance + guard.rows + 1,
    speed - guard.left,
    speed + guard.right + 1,
  )
  box_fits(
    window,
    values,
    distance - outer.rows,
    distance + outer.rows + 1,
    speed - outer.left,
    speed + outer.right + 1,
    0xffff_ffff,
  )
}

pub proof fn box_fits(
  window: Window,
  values: [u32],
  top: Int,
  bottom: Int,
  first: Int,
  end: Int,
  most: u32,
) {
  require covers(window, values),
    is_between(values, 0, most),
    0 <= bottom - top <= 129,
    0 <= end - first <= 129
  claim 0 <= box_of(window, values, top, bottom, first, end) <= 129 * 129 * most

  prove every speed in 0..window.speeds {
    0 <= box_of(window, values, top, bottom, speed, speed + 1) <= 129 * most
  } by {
    column_is_between(window, values, top, bottom, speed, 0, most)
  }

  box_is_between(window, values, top, bottom, first, end, 0, 129 * most)
}

pub spec fn margin_of(
  window: Window,
  threshold: Int,
  values: [u32],
  distance: Int,
  speed: Int,
) -> Int {
  100 * count_of(window, distance, speed) * value_at(window, values, distance, speed)
    - threshold * total_of(window, values, distance, speed)
}

// The window is this detector's.
pub spec fn is_window_of(window: Window, detector: Detector) -> Bool {
  opaque
  Detector { distance, speed, wraps_speed, .. } = detector
  window.outer.wraps == wraps_speed
    and is_box_of(
      window,
      window.outer,
      distance.guard + distance.training,
      speed.guard + speed.training,
    )
    and is_box_of(window, window.guard, distance.guard, speed.guard)
}

spec fn is_box_of(window: Window, box: Rectangle, rows: Int, columns: Int) -> Bool {
  box.rows == min(rows, window.distances - 1)
    and box.left == (if box.wraps { min(columns, (window.speeds - 1) / 2) } else { columns })
    and box.right == (if box.wraps { min(columns, window.speeds / 2) } else { columns })
}

// The detector's definition comes down to the sign of a margin.
pub proof fn flagged_by_margin(window: Window, detector: Detector, power: [u32], cell: Int) {
  speeds = window.speeds

  require is_window_of(window, detector), covers(window, power), 0 <= cell < power.size

  claim is_flagged(detector, speeds, power, cell)
    == (margin_of(window, detector.threshold_percent, power, cell / speeds, cell % speeds) > 0)

  (distance, speed, cells) = (cell / speeds, cell % speeds, range_list(0, power.size))
  ones = power.map(_ => u32(1))
  place_is_inside(window.distances, speeds, cell)
  prove every other in 0..power.size {
    are_neighbors(detector, speeds, cell, other)
      == is_neighbor(window, distance, speed, other / speeds, other % speeds)
  }

  count_is_total(window, ones, distance, speed)
  prove cells.count(other => are_neighbors(detector, speeds, cell, other))
    == total_of(window, ones, distance, speed)
}

pub proof fn flags_by_margins(
  window: Window,
  detector: Detector,
  power: [u32],
  distance: Int,
  start: Int,
  mask: u64,
) {
  speeds = window.speeds

  require is_window_of(window, detector),
    covers(window, power),
    0 <= distance < window.distances,
    0 <= start
  require every k in 0..64 {
    has_bit(mask, k)
      == (start + k < speeds
        and margin_of(window, detector.threshold_percent, power, distance, start + k) > 0)
  }

  claim are_flags(mask, detector, speeds, power, distance, start)

  prove every k in 0..64 {
    cell = distance * speeds + start + k
    has_bit(mask, k)
      == (start + k < speeds
        and 0 <= cell < power.size
        and is_flagged(detector, speeds, power, cell))
  } by {
    if start + k < speeds {
      flagged_by_margin(window, detector, power, distance * speeds + start + k)
    }
  }
}
