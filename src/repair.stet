// Restores cells of a rounded grid to their exact power, until the detector flags the same cells in
// it as in the original.
//
// A cell is *wrong* if it's flagged in only one of the two. Restoring it or a neighbor mends that,
// but moves the margins of the cells nearby, so those that become wrong are queued in turn. This
// can't go in circles, since a restored cell stays exact, and a cell whose whole window is exact is
// right.
//
// Only a few cells are *watched*, and have their margins kept. The others are so far under their
// thresholds that they stay there if each neighbor falls by its relative error, and the neighbors
// together by a further amount, their *room*. Where repairs use that up, every cell is watched.
import cpu/simd512
import ./detector { Detector, Window }
import ./gaps { Search }
import ./grid { Cell, Extent, Grid }
import ./scale { Tolerance }
import ./scan { each_bit, span }
import ./suspects { Leeway }
import ./sweep { Sweep }

// How many times over the repairs may cover the grid, where each repair covers one window. This
// keeps the time in proportion to the grid's size, whatever is in it.
pub type Effort = u16

// This is past the rows that a usual window is about to take in.
const prefetch_rows = 20

pub data Repairs {
  // The indexes of the cells that have to be exact, in order.
  cells: List<Size>,
  // Whether the effort ran out, so that every cell is exact.
  fell_back: Bool,
}

// `flags` comes from `flags_of`.
pub fn Repairer.new(
  original: Grid,
  flags: [u64],
  take rounded: Grid,
  detector: Detector,
  tolerance: Tolerance,
) -> Repairer {
  require rounded.distances == original.distances, rounded.speeds == original.speeds

  Repairer {
    detector,
    window: Window.new(detector, original),
    tolerance,
    original,
    rounded,
    flags,
    blocks_per_row: original.speeds.ceil_div(span),
  }
}

// Returns the cells that have to be restored, which include any detection at or under the ceiling.
// `floors` has the power of each row's background. Like the tolerance's error, it only guides which
// cells are watched, and doesn't change the answer.
pub fn Repairer.repair(edit self, floors: [u32], effort: Effort) -> Repairs {
  claim terminates

  @blocks = @flags.map(flagged => Block { flagged })
  @restore_faint_cells()

  // This is about an eighth of a total in the background, or for a small window, up to half.
  cells_of_room = max(@window.area() / 8, min(@window.area() / 2, 12))
  @watch(0, @original.distances, row => cells_of_room * floors[row])
  @queue_all_wrong_cells()

  var repairs_left = Int(effort) * @original.power.size / @window.area()
  while @next_wrong_cell() is some(cell) {
    decreases repairs_left

    if repairs_left == 0 {
      @restore_all()
      return Repairs { cells: @restored.take().sorted(), fell_back: true }
    }

    @restore(@culprit_for(cell))
    repairs_left -= 1
  }

  Repairs { cells: @restored.take().sorted(), fell_back: false }
}

// Returns the cells that the detector flags, as a mask for each block.
pub simd fn flags_of(grid: Grid, detector: Detector) -> List<u64> {
  claim terminates

  simd512.enable()
  blocks_per_row = grid.speeds.ceil_div(span)
  var sweep = Sweep.new(detector, grid)
  var flags = List.filled(grid.distances * blocks_per_row, u64(0))
  for distance in 0..grid.distances {
    grid.prefetch_row(distance + prefetch_rows)
    sweep.next_row(grid)
    for column in 0..blocks_per_row {
      flags[distance * blocks_per_row + column] = sweep.flags(grid, column * span)
    }
  }

  flags
}

// Up to 64 cells of a row, with a bit for each in its masks.
type Block {
  // The cells that the detector flags in the original, which are all watched, and those that it
  // would flag now.
  flagged: u64 = 0,
  flagged_now: u64 = 0,
  watched: u64 = 0,
  queued: u64 = 0,
  // Where the watched cells' margins begin.
  first_margin: Size = 0,
  // The room that its other cells have left.
  room: Int = 0,
}

// No total is this large, so no cell has this much room, and all are watched.
const endless_room = 1 << 62

inline fn Block.wrong(self) -> u64 { @flagged ^ @flagged_now }

// Adds to the margin of each of these cells that's watched.
inline fn Block.add(edit self, cells: u64, change: Int, edit margins: [Int]) {
  each_bit(cells & @watched, bit => {
    edit margin = margins[@first_margin + (@watched & bits_between(0, bit)).count_ones()]
    @flagged_now ^= u64((margin > 0) != (margin + change > 0)) << bit
    margin += change
  })
}

inline fn bit_of(cell: Cell) -> u64 { u64(1) << (cell.speed % span) }

// Either end may lie outside the mask.
inline fn bits_between(first: Int, end: Int) -> u64 { bits_below(end) & ~bits_below(first) }

inline fn bits_below(end: Int) -> u64 {
  if end >= span { ~u64(0) } else { (u64(1) << max(end, 0)) - 1 }
}

pub type Repairer {
  detector: Detector,
  window: Window,
  tolerance: Tolerance,
  original: read Grid,
  // The grid as it would be decoded so far, and the margins of its watched cells.
  rounded: Grid,
  margins: List<Int> = [],
  flags: [u64],
  blocks: List<Block> = [],
  blocks_per_row: Extent,
  // Every wrong cell is in the queue, and none is there twice.
  queue: List<Cell> = [],
  restored: List<Size> = [],
}

inline fn Repairer.block_index(self, cell: Cell) -> Size {
  cell.distance * @blocks_per_row + cell.speed / span
}

// A detection is never flattened, however faint it is.
fn Repairer.restore_faint_cells(edit self) {
  for distance in 0..@original.distances {
    for start in 0..@original.speeds by span {
      each_bit(@blocks[@block_index(Cell { distance, speed: start })].flagged, bit => {
        cell = Cell { distance, speed: start + bit }
        is_faint = @original.at(cell) <= @tolerance.noise_ceiling
        if is_faint and @error_at(cell) != 0 { @make_exact(cell) }
      })
    }
  }
}

// Watches the cells in these rows that have less than the given room.
simd fn Repairer.watch(edit self, first_row: Size, end_row: Size, room_in: fn(Size) -> Int) {
  simd512.enable()
  may_group = room_in(first_row) < endless_room
  var sweep = Sweep.new(@detector, @rounded, first_row, may_group)
  for distance in first_row..end_row {
    sweep.next_row(@rounded)
    (row, exact_row, room) = (@rounded.row(distance), @original.row(distance), room_in(distance))
    leeway = Leeway.new(@tolerance.error_permille, room)
    for start in 0..row.size by span {
      edit block = @blocks[@block_index(Cell { distance, speed: start })]
      block = Block {
        flagged: block.flagged,
        queued: block.queued,
        first_margin: @margins.size,
        room,
      }

      each_bit(block.flagged | sweep.suspects(@rounded, exact_row, start, leeway), bit => {
        speed = start + bit
        (total, peak) = (sweep.total(@rounded, speed), max(row[speed], exact_row[speed]))
        if ((block.flagged >> bit) & 1 == 1)
            | sweep.is_suspect(@rounded, speed, peak, total, leeway) {
          margin = sweep.margin(speed, row[speed], total)
          block.watched |= u64(1) << bit
          block.flagged_now |= u64(margin > 0) << bit
          @margins.push(margin)
        }
      })
    }
  }
}

fn Repairer.queue_all_wrong_cells(edit self) {
  for index in 0..@blocks.size {
    if @blocks[index].wrong() != 0 {
      start = index % @blocks_per_row * span
      @queue_wrong_cells(index / @blocks_per_row, start, start + span)
    }
  }
}

fn Repairer.queue_wrong_cells(edit self, distance: Size, first: Size, end: Size) {
  for start in first / span * span..end by span {
    edit block = @blocks[@block_index(Cell { distance, speed: start })]
    cells = block.wrong() & ~block.queued & bits_between(first - start, end - start)
    block.queued |= cells
    each_bit(cells, bit => @queue.push(Cell { distance, speed: start + bit }))
  }
}

// A cell leaves the queue only once it's right, since it may need several repairs.
fn Repairer.next_wrong_cell(edit self) -> Cell? {
  while @queue.last() is some(cell) {
    edit block = @blocks[@block_index(cell)]
    if block.wrong() & bit_of(cell) != 0 { return cell }
    block.queued &= ~bit_of(cell)
    _ = @queue.pop()
  }

  none
}

// What has to be added to a cell to make it exact.
fn Repairer.error_at(self, cell: Cell) -> Int { Int(@original.at(cell)) - Int(@rounded.at(cell)) }

fn Repairer.make_exact(edit self, cell: Cell) {
  index = cell.distance * @original.speeds + cell.speed
  @rounded.power[index] = @original.power[index]
  @restored.push(index)
}

// Returns the cell whose restoring would move a wrong cell's margin furthest the right way.
fn Repairer.culprit_for(self, cell: Cell) -> Cell {
  is_lost = @blocks[@block_index(cell)].flagged & bit_of(cell) != 0
  own_gain = (if is_lost { 100 } else { -100 }) * @error_at(cell) * @window.neighbor_count(cell)

  // For a lost detection, a neighbor gains the threshold times how far it's too high.
  threshold = @detector.threshold_percent
  if threshold > 0 and u32.of(max(own_gain, 0) / threshold) is some(own_gap) {
    (rounded, original) = (@rounded.power[..], @original.power[..])
    (higher, lower) = if is_lost { (rounded, original) } else { (original, rounded) }
    search = Search { window: @window, cell, higher, lower }
    if search.widest(own_gap) is some(neighbor) { return neighbor }
  }

  // The gains add up to the gap between the margin and the original's, so one of them is positive.
  if own_gain <= 0 { panic("a wrong cell has nothing in its window to restore") }
  cell
}

simd fn Repairer.restore(edit self, cell: Cell) {
  (error, window) = (@error_at(cell), @window)
  allowed = (Int(@rounded.at(cell)) * 1000).ceil_div(1000 + @tolerance.error_permille)
  room_used = max(allowed - @original.at(cell), 0)
  @make_exact(cell)
  @blocks[@block_index(cell)].add(
    bit_of(cell),
    error * 100 * window.neighbor_count(cell),
    edit @margins,
  )

  (first_row, end_row) = window.rows_near(cell)
  change = -error * @detector.threshold_percent
  var least_room = 0, newly_wrong = u64(0)
  window.each_center(cell.speed, center => {
    (first, end) = window.outer.speeds_near(center, window.speeds)
    (guard_first, guard_end) = window.guard.speeds_near(center, window.speeds)
    for start in first / span * span..end by span {
      outer = bits_between(first - start, end - start)
      beside_guard = outer & ~bits_between(guard_first - start, guard_end - start)
      var index = @block_index(Cell { distance: first_row, speed: start })
      for row in first_row..end_row {
        edit block = @blocks[index]
        block.room -= room_used
        least_room = min(least_room, block.room)
        block.add(
          if window.guard.covers_row(cell, row) { beside_guard } else { outer },
          change,
          edit @margins,
        )
        newly_wrong |= block.wrong() & ~block.queued
        index += @blocks_per_row
      }
    }
  })

  if least_room < 0 { @watch_all(first_row, end_row) }
  @queue_wrong_cells(cell.distance, cell.speed, cell.speed + 1)
  if newly_wrong != 0 or least_room < 0 {
    for row in first_row..end_row {
      window.each_run(cell, row, (first, end) => @queue_wrong_cells(row, first, end))
    }
  }
}

// Watches every cell in these rows. It works in whole strips as high as the window, and sweeps each
// once at most, so the time stays in proportion to the grid's size.
fn Repairer.watch_all(edit self, first_row: Size, end_row: Size) {
  height = 2 * @window.outer.rows + 1
  for distance in first_row / height * height..end_row by height {
    if @blocks[@block_index(Cell { distance, speed: 0 })].room < endless_room / 2 {
      @watch(distance, min(distance + height, @window.distances), _ => endless_room)
    }
  }
}

fn Repairer.restore_all(edit self) {
  for cell, power in @rounded.power {
    if power != @original.power[cell] { @restored.push(cell) }
  }
}
