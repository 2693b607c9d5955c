// Restores cells of a rounded grid to their exact power, until the detector flags the same cells in
// it as in the original.
//
// A cell is *wrong* if it's flagged in only one of the two. Restoring it or a neighbor mends that,
// but moves the margins of the cells nearby, so those that become wrong are queued in turn. This
// can't go in circles, since a restored cell stays exact, and a cell whose whole window is exact is
// right.
//
// Only a few cells are *watched*, and have their margins kept. The others are so far under their
// thresholds that they stay there if each neighbor falls by its relative error, and the neighbors
// together by a further amount, their *room*. Where repairs use that up, every cell is watched.
import masks
import cpu/simd512
import ./detector { Detector, Window }
import ./grid { Cell, Grid }
import ./scale { Tolerance }
import ./scan { each_bit, span }
import ./sweep { Leeway, Sweep }

// How many times over the repairs may cover the grid, where each repair covers one window. This
// keeps the time in proportion to the grid's size, whatever is in it.
pub type Effort = u16

pub data Repairs {
  // The indexes of the cells that have to be exact, in order.
  cells: List<Size>,
  // Whether the effort ran out, so that every cell is exact.
  fell_back: Bool,
}

// Returns the cells of `rounded` that have to be restored, which include any detection at or under
// the ceiling. `floors` has the power of each row's background. Like the tolerance's error, it only
// guides which cells are watched, and doesn't change the answer.
pub fn repair(
  original: Grid,
  take rounded: Grid,
  floors: [u32],
  detector: Detector,
  tolerance: Tolerance,
  effort: Effort,
) -> Repairs {
  require rounded.distances == original.distances, rounded.speeds == original.speeds

  blocks_per_row = original.speeds.ceil_div(span)
  var repairer = Repairer {
    detector,
    window: Window.new(detector, original),
    tolerance,
    original,
    rounded,
    blocks: List.filled(original.distances * blocks_per_row, Block {}),
    blocks_per_row,
  }

  repairer.flag_original()

  // This is about an eighth of a total in the background.
  cells_of_room = repairer.window.area() / 8 + 1
  repairer.watch(0, original.distances, row => cells_of_room * floors[row])
  for row in 0..original.distances { repairer.queue_wrong_cells(row, 0, original.speeds) }

  var repairs_left = Int(effort) * original.power.size / repairer.window.area()
  while repairer.next_wrong_cell() is some(cell) {
    decreases repairs_left

    if repairs_left == 0 {
      repairer.restore_all()
      return Repairs { cells: (take repairer.restored).sorted(), fell_back: true }
    }

    repairer.restore(repairer.culprit_for(cell))
    repairs_left -= 1
  }

  Repairs { cells: (take repairer.restored).sorted(), fell_back: false }
}

// Up to 64 cells of a row, with a bit for each in its masks.
type Block {
  // The cells that the detector flags in the original. They're all watched.
  flagged: u64 = 0,
  watched: u64 = 0,
  queued: u64 = 0,
  // Where the watched cells' margins begin.
  first_margin: Size = 0,
  // The room that its other cells have left.
  room: Int = 0,
}

// No total is this large, so a cell can't have this much room, and is watched.
const endless_room = 1 << 62

inline fn Block.margin_index(self, bit: Int) -> Size {
  @first_margin + (@watched & bits_below(bit)).count_ones()
}

inline fn bits_below(bit: Int) -> u64 {
  if bit >= 64 { ~u64(0) } else { (u64(1) << bit) - 1 }
}

type Repairer {
  detector: Detector,
  window: Window,
  tolerance: Tolerance,
  original: read Grid,
  // The grid as it would be decoded so far, and the margins of its watched cells.
  rounded: Grid,
  margins: List<Int> = [],
  blocks: List<Block>,
  blocks_per_row: Size,
  // Every wrong cell is in the queue, and none is there twice.
  queue: List<Cell> = [],
  restored: List<Size> = [],
}

inline fn Repairer.block_index(self, row: Size, speed: Size) -> Size {
  row * @blocks_per_row + speed / span
}

// Calls visit with the index of each block that a run crosses, its first speed, and the run's
// cells.
inline fn each_block(row_start: Size, first: Size, end: Size, visit: fn(Size, Size, u64)) {
  var at = first
  while at < end {
    start = at / span * span
    visit(row_start + at / span, start, bits_below(end - start) & ~bits_below(at % span))
    at = start + span
  }
}

simd fn Repairer.flag_original(edit self) {
  simd512.enable()
  var sweep = Sweep.new(@detector, @original)
  for distance in 0..@original.distances {
    sweep.next_row(@original)
    row = @original.row(distance)
    sweep.each_flagged(@original, speed => {
      @blocks[@block_index(distance, speed)].flagged |= u64(1) << (speed % span)

      // A detection is never flattened, however faint it is.
      cell = Cell { distance, speed }
      if row[speed] <= @tolerance.noise_ceiling and @error_at(cell) != 0 { @make_exact(cell) }
    })
  }
}

// Watches the cells in these rows that have less than the given room.
simd fn Repairer.watch(edit self, first_row: Size, end_row: Size, room_in: fn(Size) -> Int) {
  simd512.enable()
  gain = F32(1000 + @tolerance.error_permille) / 1000.0
  var sweep =
    Sweep.new(@detector, @rounded, first_row, may_group: room_in(first_row) < endless_room)
  for distance in first_row..end_row {
    sweep.next_row(@rounded)
    (row, exact_row, room) = (@rounded.row(distance), @original.row(distance), room_in(distance))
    leeway = Leeway { gain, drop: F32(room) }
    for start in 0..row.size by span {
      edit block = @blocks[@block_index(distance, start)]
      (block.watched, block.first_margin, block.room) = (0, @margins.size, room)
      each_bit(block.flagged | sweep.suspects(row, exact_row, start, leeway), bit => {
        speed = start + bit
        total = sweep.total(@rounded, speed)
        if has_bit(block.flagged, bit)
            or sweep.is_suspect(max(row[speed], exact_row[speed]), F32(total), leeway) {
          block.watched |= u64(1) << bit
          @margins.push(sweep.margin(speed, row[speed], total))
        }
      })
    }
  }
}

inline fn has_bit(mask: u64, bit: Int) -> Bool { (mask >> bit) & 1 == 1 }

simd fn Repairer.queue_wrong_cells(edit self, row: Size, first: Size, end: Size) {
  each_block(row * @blocks_per_row, first, end, (index, start, run) => {
    edit block = @blocks[index]
    var mask = block.watched & run & ~block.queued
    while mask != 0 {
      bit = masks.first_set_bit(mask)
      if (@margins[block.margin_index(bit)] > 0) != ((block.flagged >> bit) & 1 == 1) {
        block.queued |= u64(1) << bit
        @queue.push(Cell { distance: row, speed: start + bit })
      }

      mask = masks.clear_first_set_bit(mask)
    }
  })
}

fn Repairer.is_flagged(self, cell: Cell) -> Bool {
  (@blocks[@block_index(cell.distance, cell.speed)].flagged >> (cell.speed % span)) & 1 == 1
}

// A cell leaves the queue only once it's right, since it may need several repairs.
fn Repairer.next_wrong_cell(edit self) -> Cell? {
  while @queue.last() is some(cell) {
    is_flagged = @is_flagged(cell)
    edit block = @blocks[@block_index(cell.distance, cell.speed)]
    if (@margins[block.margin_index(cell.speed % span)] > 0) != is_flagged { return cell }
    block.queued &= ~(u64(1) << (cell.speed % span))
    _ = @queue.pop()
  }

  none
}

// What has to be added to a cell to make it exact.
fn Repairer.error_at(self, cell: Cell) -> Int { Int(@original.at(cell)) - Int(@rounded.at(cell)) }

fn Repairer.make_exact(edit self, cell: Cell) {
  index = cell.distance * @original.speeds + cell.speed
  @rounded.power[index] = @original.power[index]
  @restored.push(index)
}

// Returns the cell whose restoring would move a wrong cell's margin furthest the right way.
simd fn Repairer.culprit_for(self, cell: Cell) -> Cell {
  simd512.enable()
  is_lost = @is_flagged(cell)
  own_gain = (if is_lost { 100 } else { -100 }) * @error_at(cell) * @window.neighbor_count(cell)
  var culprit: Cell? = if own_gain > 0 { cell } else { none }

  // A neighbor gains the threshold times how far it's too high, for a lost cell, or else too low.
  threshold = @detector.threshold_percent
  (higher, lower) = if is_lost {
    (@rounded.power[..], @original.power[..])
  } else {
    (@original.power[..], @rounded.power[..])
  }

  if threshold > 0 and u32.of(max(own_gain, 0) / threshold) is some(own_gap) {
    var best_gap = own_gap
    @window.each_run(cell, (row, first, end) => {
      start = row * @window.speeds
      for at in first..end by 16 {
        (a, b, size) = (higher[start + at..], lower[start + at..], min(end - at, 16))
        var mask = bits_below(size)
        if a.size >= 16 and b.size >= 16 {
          mask &= masks.bitmask_x16(k => a[k].saturating_sub(b[k]) > best_gap)
        }

        while mask != 0 {
          k = masks.first_set_bit(mask)
          if a[k].saturating_sub(b[k]) > best_gap {
            (culprit, best_gap) = (Cell { distance: row, speed: at + k }, a[k] - b[k])
          }

          mask = masks.clear_first_set_bit(mask)
        }
      }
    })
  }

  // The gains add up to the gap between the margin and the original's, so one of them is positive.
  culprit else panic("a wrong cell has nothing in its window to restore")
}

simd fn Repairer.restore(edit self, cell: Cell) {
  (error, window) = (@error_at(cell), @window)
  least_power = Int(@rounded.at(cell)) * 1000
  room_used = max(least_power.ceil_div(1000 + @tolerance.error_permille) - @original.at(cell), 0)
  @make_exact(cell)

  own = @blocks[@block_index(cell.distance, cell.speed)]
  if (own.watched >> (cell.speed % span)) & 1 == 1 {
    @margins[own.margin_index(cell.speed % span)] += error * 100 * window.neighbor_count(cell)
  }

  change = error * @detector.threshold_percent
  var is_out_of_room = false, is_any_wrong = false
  window.each_run(cell, (row, first, end) => {
    each_block(row * @blocks_per_row, first, end, (index, _, run) => {
      edit block = @blocks[index]
      block.room -= room_used
      is_out_of_room |= block.room < 0
      var mask = block.watched & run
      while mask != 0 {
        bit = masks.first_set_bit(mask)
        edit margin = @margins[block.margin_index(bit)]
        is_any_wrong |= (margin > 0) != (margin > change)
        margin -= change
        mask = masks.clear_first_set_bit(mask)
      }
    })
  })

  if is_out_of_room { @watch_all_near(cell) }
  @queue_wrong_cells(cell.distance, cell.speed, cell.speed + 1)
  if is_any_wrong or is_out_of_room {
    window.each_run(cell, (row, first, end) => @queue_wrong_cells(row, first, end))
  }
}

// Watches every cell in the rows of a cell's window. It works in whole strips as high as the
// window, which are each swept once at most, so the time stays in proportion to the grid's size.
fn Repairer.watch_all_near(edit self, cell: Cell) {
  (rows, distances) = (@window.outer.rows, @window.distances)
  height = 2 * rows + 1
  for strip in max(cell.distance - rows, 0) / height
      ..=min(cell.distance + rows, distances - 1) / height {
    if @blocks[@block_index(strip * height, 0)].room < endless_room / 2 {
      @watch(strip * height, min((strip + 1) * height, distances), _ => endless_room)
    }
  }
}

fn Repairer.restore_all(edit self) {
  for cell, power in @rounded.power {
    if power != @original.power[cell] { @restored.push(cell) }
  }
}
