// What the repairs are proved against: a rounded grid beside its original, and what restoring one
// cell does to the others.
import ./detector { Threshold, Window }
import ./margins { count_of, covers, is_neighbor, margin_of, total_of, value_at }
import ./suspects { Error, Leeway, lowered }

pub spec data Pair {
  window: Window,
  threshold: Threshold,
  error: Error,
  original: List<u32>,
  rounded: List<u32>,
}

pub spec fn Pair.is_valid(self) -> Bool { covers(@window, @original) and covers(@window, @rounded) }

pub spec fn Pair.has(self, distance: Int, speed: Int) -> Bool {
  0 <= distance < @window.distances and 0 <= speed < @window.speeds
}

pub spec fn Pair.margin(self, distance: Int, speed: Int) -> Int {
  opaque
  margin_of(@window, @threshold, @rounded, distance, speed)
}

// What has to be added to a cell to make it exact.
pub spec fn Pair.error_at(self, distance: Int, speed: Int) -> Int {
  Int(value_at(@window, @original, distance, speed)) - value_at(@window, @rounded, distance, speed)
}

// The more of a cell's two powers.
pub spec fn Pair.peak(self, distance: Int, speed: Int) -> Int {
  max(value_at(@window, @rounded, distance, speed), value_at(@window, @original, distance, speed))
}

// The power that each cell may fall to without using any room.
spec fn Pair.least(self) -> [u32] {
  opaque

  claim result.size == @rounded.size
  claim every i in 0..result.size { result[i] == @least_at(i) }

  range_list(0, @rounded.size).map(i => @least_at(i))
}

spec fn Pair.least_at(self, i: Int) -> u32 {
  power = @rounded.get(i) else 0
  if @original.get(i) == power { power } else { u32(lowered(power, @error)) }
}

// The cell isn't flagged with either of its powers, even if all its neighbors fall to their least,
// and their total falls by `room` more.
pub spec fn Pair.has_room(self, distance: Int, speed: Int, room: Int) -> Bool {
  opaque
  100 * count_of(@window, distance, speed) * @peak(distance, speed)
    <= @threshold * (total_of(@window, @least(), distance, speed) - room)
}

// How much further than its least a cell falls when it's restored.
pub spec fn Pair.room_used(self, distance: Int, speed: Int) -> Int {
  allowed = lowered(value_at(@window, @rounded, distance, speed), @error)
  max(allowed - value_at(@window, @original, distance, speed), 0)
}

// This is the other pair, with one cell restored.
pub spec fn Pair.restores(self, before: Pair, distance: Int, speed: Int) -> Bool {
  index = distance * @window.speeds + speed
  before.is_valid()
    and before.has(distance, speed)
    and 0 <= index < before.rounded.size
    and self
      == Pair { ..before, rounded: before.rounded.with_item_at(index, before.original[index]) }
}

pub proof fn margin_fits(pair: Pair, distance: Int, speed: Int) {
  require pair.is_valid(), pair.has(distance, speed)
  claim pair.margin(distance, speed).abs() <= 7_200_000_000_000_000_000

  margins.total_fits(pair.window, pair.rounded, distance, speed)
}

// A cell that the sweep rules out has its room.
pub proof fn safe_cell_has_room(pair: Pair, leeway: Leeway, distance: Int, speed: Int) {
  total = total_of(pair.window, pair.rounded, distance, speed)

  require pair.is_valid(), leeway.error == pair.error
  require leeway.is_safe(
    pair.threshold,
    count_of(pair.window, distance, speed),
    pair.peak(distance, speed),
    total,
  )

  claim pair.has_room(distance, speed, leeway.room)

  total_scales(pair.window, pair.rounded, pair.least(), 1000 + pair.error, distance, speed)
}

// A cell that has any room isn't flagged.
pub proof fn room_keeps_it_down(pair: Pair, distance: Int, speed: Int, room: Int) {
  require pair.is_valid(), pair.has_room(distance, speed, room), room >= 0
  claim pair.margin(distance, speed) <= 0

  window = pair.window
  total_scales(window, pair.least(), pair.rounded, 1000, distance, speed)
  mul_monotonic(
    total_of(window, pair.least(), distance, speed) - room,
    total_of(window, pair.rounded, distance, speed),
    pair.threshold,
  )
  mul_monotonic(
    value_at(window, pair.rounded, distance, speed),
    pair.peak(distance, speed),
    count_of(window, distance, speed),
  )
}

// Restoring a cell moves its own margin and its neighbors', and no others.
pub proof fn margin_moves(
  before: Pair,
  after: Pair,
  row: Int,
  column: Int,
  distance: Int,
  speed: Int,
) {
  (window, error) = (before.window, before.error_at(row, column))

  require after.restores(before, row, column), before.has(distance, speed)

  claim after.margin(distance, speed)
    == before.margin(distance, speed)
      + (if distance == row and speed == column {
        error * 100 * count_of(window, row, column)
      } else {
        0
      })
      + (if is_neighbor(window, row, column, distance, speed) {
        -error * before.threshold
      } else {
        0
      })

  total_moves(window, before.rounded, after.rounded, row, column, distance, speed)
  unfold before.margin(distance, speed)
}

// It takes no more than `room_used` from a neighbor's room, and none from another cell's.
pub proof fn room_shrinks(
  before: Pair,
  after: Pair,
  row: Int,
  column: Int,
  distance: Int,
  speed: Int,
  room: Int,
  left: Int,
) {
  window = before.window

  require after.restores(before, row, column),
    before.has(distance, speed),
    before.has_room(distance, speed, room)
  require left
    <= room
      - if is_neighbor(window, row, column, distance, speed) {
        before.room_used(row, column)
      } else {
        0
      }

  claim after.has_room(distance, speed, left)

  total_moves(window, before.least(), after.least(), row, column, distance, speed)
  (was, now) = (
    total_of(window, before.least(), distance, speed),
    total_of(window, after.least(), distance, speed),
  )
  mul_monotonic(was - room, now - left, before.threshold)
  mul_monotonic(
    after.peak(distance, speed),
    before.peak(distance, speed),
    count_of(window, distance, speed),
  )
}

// A cell's margin is no higher in one grid than in another, if the cell isn't and its neighbors
// are no lower. So a wrong cell has something in its window to restore.
pub proof fn margins_compare(
  window: Window,
  threshold: Threshold,
  a: [u32],
  b: [u32],
  distance: Int,
  speed: Int,
) {
  count = count_of(window, distance, speed)

  require covers(window, a), covers(window, b)
  require count * value_at(window, a, distance, speed)
    <= count * value_at(window, b, distance, speed)
  require threshold == 0 or every row in 0..window.distances {
    every column in 0..window.speeds {
      if is_neighbor(window, distance, speed, row, column) {
        value_at(window, b, row, column) <= value_at(window, a, row, column)
      }
    }
  }

  claim margin_of(window, threshold, a, distance, speed)
    <= margin_of(window, threshold, b, distance, speed)

  if threshold > 0 {
    prove every i in 0..a.size {
      if is_neighbor(window, distance, speed, i / window.speeds, i % window.speeds) { b[i] <= a[i] }
    }
  }
}

proof fn total_scales(window: Window, a: [u32], b: [u32], factor: Int, distance: Int, speed: Int) {
  require a.size == b.size, every i in 0..a.size { 1000 * a[i] <= factor * b[i] }
  claim 1000 * total_of(window, a, distance, speed) <= factor * total_of(window, b, distance, speed)

  cells = range_list(0, a.size)
  sum_scaled(
    cells,
    1000,
    i => counted(window, a, distance, speed, i),
    i => 1000 * counted(window, a, distance, speed, i),
  )
  sum_scaled(
    cells,
    factor,
    i => counted(window, b, distance, speed, i),
    i => factor * counted(window, b, distance, speed, i),
  )
  sum_le(
    cells,
    i => 1000 * counted(window, a, distance, speed, i),
    i => factor * counted(window, b, distance, speed, i),
  )
  unfold total_of(window, a, distance, speed)
  unfold total_of(window, b, distance, speed)
}

spec fn counted(window: Window, values: [u32], distance: Int, speed: Int, i: Int) -> Int {
  if is_neighbor(window, distance, speed, i / window.speeds, i % window.speeds) {
    values.get(i) else 0
  } else {
    0
  }
}

// The two grids differ only at one cell.
proof fn total_moves(
  window: Window,
  before: [u32],
  after: [u32],
  row: Int,
  column: Int,
  distance: Int,
  speed: Int,
) {
  change = Int(value_at(window, after, row, column)) - value_at(window, before, row, column)

  require covers(window, before), covers(window, after)
  require 0 <= row < window.distances,
    0 <= column < window.speeds,
    0 <= distance < window.distances,
    0 <= speed < window.speeds
  require every i in 0..before.size { i == row * window.speeds + column or after[i] == before[i] }

  claim total_of(window, after, distance, speed)
    == total_of(window, before, distance, speed)
      + if is_neighbor(window, row, column, distance, speed) { change } else { 0 }
  claim (distance == row and speed == column)
    or value_at(window, after, distance, speed) == value_at(window, before, distance, speed)

  margins.index_is_inside(window.distances, window.speeds, row, column)
  prove is_neighbor(window, row, column, distance, speed)
    == is_neighbor(window, distance, speed, row, column)
  sum_differs_at(
    range_list(0, before.size),
    row * window.speeds + column,
    i => counted(window, after, distance, speed, i),
    i => counted(window, before, distance, speed, i),
  )
}
