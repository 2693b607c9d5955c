// Restores cells of a rounded grid to their exact power, until the detector flags the same cells in
// it as in the original.
//
// A cell is *wrong* if it's flagged in only one of the two. Restoring it or a neighbor mends that,
// but moves the margins of the cells nearby, so those that become wrong are queued in turn. This
// can't go in circles, since a restored cell stays exact, and a cell whose whole window is exact is
// right.
//
// Only a few cells are *watched*, and have their margins kept. The others are so far under their
// thresholds that they stay there if each neighbor falls by its relative error, and the neighbors
// together by a further amount, their *room*. Where repairs use that up, every cell is watched.
import cpu/simd512
import ./detector { Center, Detector, Window }
import ./gaps { Search }
import ./grid { Cell, Extent, Grid }
import ./ledger { Ledger }
import ./scale { Tolerance }
import ./scan { bits_between, set_bits, span }
import ./suspects { Leeway, Room }
import ./sweep { Sweep }

// How many times over the repairs may cover the grid, where each repair covers one window. This
// keeps the time in proportion to the grid's size, whatever is in it.
pub type Effort = u16

// This is past the rows that a usual window is about to take in.
const prefetch_rows = 20

pub data Repairs {
  // The indexes of the cells that have to be exact, in order.
  cells: List<Size>,
  // Whether the effort ran out, so that every cell is exact.
  fell_back: Bool,
}

// No total is this large, so no cell has this much room, and all are watched.
const endless_room = 1 << 62

pub type Repairer {
  detector: Detector,
  window: Window,
  tolerance: Tolerance,
  original: read Grid,
  // The grid as it would be decoded so far, and the margins of its watched cells.
  pub readonly rounded: Grid,
  ledger: Ledger,
  queue: Queue,
  restored: List<Size> = [],
}

// `flags` comes from `flags_of`.
pub fn Repairer.new(
  original: Grid,
  flags: [u64],
  take rounded: Grid,
  detector: Detector,
  tolerance: Tolerance,
) -> Repairer {
  require rounded.distances == original.distances, rounded.speeds == original.speeds

  Repairer {
    detector,
    window: Window.new(detector, original),
    tolerance,
    original,
    rounded,
    ledger: Ledger.new(flags),
    queue: Queue { masks: List.filled(flags.size, u64(0)) },
  }
}

// Returns the cells that have to be restored, which include any detection at or under the ceiling.
// `floors` has the power of each row's background. Like the tolerance's error, it only guides which
// cells are watched, and doesn't change the answer.
pub fn Repairer.repair(edit self, floors: [u32], effort: Effort) -> Repairs {
  claim terminates

  @restore_faint_cells()
  @watch(0, @window.distances, floors)

  var repairs_left = Int(effort) * @original.power.size / @window.area()
  while @queue.next_wrong_cell(@ledger, @window) is some(cell) {
    decreases repairs_left

    if repairs_left == 0 {
      @restore_all()
      return Repairs { cells: @restored.take().sorted(), fell_back: true }
    }

    @restore(@culprit_for(cell))
    repairs_left -= 1
  }

  Repairs { cells: @restored.take().sorted(), fell_back: false }
}

// Returns the cells that the detector flags, as a mask for each block.
pub simd fn flags_of(grid: Grid, detector: Detector) -> List<u64> {
  claim terminates

  simd512.enable()
  var sweep = Sweep.new(detector, grid)
  per_row = blocks_per_row(sweep.window)
  var flags = List.filled(grid.distances * per_row, u64(0))
  for distance in 0..grid.distances {
    grid.prefetch_row(distance + prefetch_rows)
    sweep.next_row(grid)
    for column in 0..per_row {
      flags[distance * per_row + column] = sweep.flags(grid, column * span)
    }
  }

  flags
}

inline fn blocks_per_row(window: Window) -> Extent { (window.speeds + span - 1) / span }

inline fn block_index(window: Window, cell: Cell) -> Size {
  cell.distance * blocks_per_row(window) + cell.speed / span
}

inline fn first_cell(window: Window, index: Size) -> Cell {
  Cell { distance: index / blocks_per_row(window), speed: index % blocks_per_row(window) * span }
}

inline fn has_cell(mask: u64, cell: Cell) -> Bool { (mask >> (cell.speed % span)) & 1 == 1 }

// A detection is never flattened, however faint it is.
fn Repairer.restore_faint_cells(edit self) {
  for index in 0..@ledger.blocks.size {
    for bit in set_bits(@ledger.blocks[index].flagged) {
      first = first_cell(@window, index)
      cell = Cell { ..first, speed: first.speed + bit }
      is_faint = @original.at(cell) <= @tolerance.noise_ceiling
      if is_faint and @error_at(cell) != 0 { @make_exact(cell) }
    }
  }
}

// Watches the cells in these rows that have little room above their floor, or with no floors, all
// of their cells.
simd fn Repairer.watch(edit self, first_row: Size, end_row: Size, floors: [u32]?) {
  simd512.enable()

  // This is about an eighth of a total in the background, or for a small window, up to half.
  cells_of_room = max(@window.area() / 8, min(@window.area() / 2, 12))
  var sweep = Sweep.new(@detector, @rounded, first_row, may_group: floors is not none)
  for distance in first_row..end_row {
    sweep.next_row(@rounded)
    room: Room = if floors is some(powers) {
      cells_of_room * powers[distance]
    } else {
      endless_room
    }

    leeway = Leeway.new(@tolerance.error_permille, room)
    for column in 0..blocks_per_row(@window) {
      @watch_block(sweep, Cell { distance, speed: column * span }, room, leeway)
    }
  }
}

inline fn Repairer.watch_block(edit self, sweep: Sweep, first: Cell, room: Room, leeway: Leeway) {
  (index, start) = (block_index(@window, first), first.speed)
  (row, exact_row) = (@rounded.row(first.distance), @original.row(first.distance))
  @ledger.reopen(index, room)
  flagged = @ledger.blocks[index].flagged
  candidates = flagged | sweep.suspects(@rounded, exact_row, start, leeway)
  for bit in set_bits(candidates) {
    speed = start + bit
    (total, peak) = (sweep.total(@rounded, speed), max(row[speed], exact_row[speed]))
    if ((flagged >> bit) & 1 == 1) | sweep.is_suspect(@rounded, speed, peak, total, leeway) {
      @ledger.watch(index, bit, sweep.margin(speed, row[speed], total))
    }
  }
}

// The wrong cells, and a mask of them for each block, so that none is there twice. It sets the
// order of the repairs, but doesn't decide when they're done.
type Queue { cells: List<Cell> = [], masks: List<u64> }

// A cell leaves the queue only once it's right, since it may need several repairs. An empty queue
// is filled from all of the blocks.
fn Queue.next_wrong_cell(edit self, ledger: Ledger, window: Window) -> Cell? {
  while @cells.last() is some(cell) {
    index = block_index(window, cell)
    if has_cell(ledger.blocks[index].wrong(), cell) { return cell }
    @masks[index] &= ~(u64(1) << (cell.speed % span))
    _ = @cells.pop()
  }

  for index, block in ledger.blocks {
    if block.wrong() != 0 { @push_block(index, first_cell(window, index), block.wrong()) }
  }

  @cells.last()
}

fn Queue.push_wrong_cells(
  edit self,
  ledger: Ledger,
  window: Window,
  distance: Size,
  first: Size,
  end: Size,
) {
  for column in first / span..end.ceil_div(span) {
    start = Cell { distance, speed: column * span }
    index = block_index(window, start)
    cells = ledger.blocks[index].wrong() & ~@masks[index]
    @push_block(index, start, cells & bits_between(first - start.speed, end - start.speed))
  }
}

inline fn Queue.push_block(edit self, index: Size, first: Cell, cells: u64) {
  @masks[index] |= cells
  for bit in set_bits(cells) { @cells.push(Cell { ..first, speed: first.speed + bit }) }
}

// What has to be added to a cell to make it exact.
fn Repairer.error_at(self, cell: Cell) -> Int { Int(@original.at(cell)) - Int(@rounded.at(cell)) }

fn Repairer.make_exact(edit self, cell: Cell) {
  index = cell.distance * @original.speeds + cell.speed
  @rounded.power[index] = @original.power[index]
  @restored.push(index)
}

// Returns the cell whose restoring would move a wrong cell's margin furthest the right way.
fn Repairer.culprit_for(self, cell: Cell) -> Cell {
  is_lost = has_cell(@ledger.blocks[block_index(@window, cell)].flagged, cell)
  own_gain = (if is_lost { 100 } else { -100 }) * @error_at(cell) * @window.neighbor_count(cell)

  // For a lost detection, a neighbor gains the threshold times how far it's too high.
  threshold = @detector.threshold_percent
  if threshold > 0 and u32.of(max(own_gain, 0) / threshold) is some(own_gap) {
    (rounded, original) = (@rounded.power[..], @original.power[..])
    (higher, lower) = if is_lost { (rounded, original) } else { (original, rounded) }
    search = Search { window: @window, cell, higher, lower }
    if search.widest(own_gap) is some(neighbor) { return neighbor }
  }

  // The gains add up to the gap between the margin and the original's, so one of them is positive.
  if own_gain <= 0 { panic("a wrong cell has nothing in its window to restore") }
  cell
}

// What restoring a cell does to each of its neighbors' margins, and to their blocks' room.
type Change { cell: Cell, margin: Int, room_used: Int }

// What a change has left to do.
type Upshot { least_room: Int = 0, newly_wrong: u64 = 0 }

simd fn Repairer.restore(edit self, cell: Cell) {
  (error, window) = (@error_at(cell), @window)
  allowed = (Int(@rounded.at(cell)) * 1000).ceil_div(1000 + @tolerance.error_permille)
  change = Change {
    cell,
    margin: -error * @detector.threshold_percent,
    room_used: max(allowed - @original.at(cell), 0),
  }

  @make_exact(cell)
  upshot =
    change.apply(error * 100 * window.neighbor_count(cell), window, @queue.masks, edit @ledger)
  (first_row, end_row) = window.rows_near(cell)
  if upshot.least_room < 0 { @watch_where_full(first_row, end_row) }
  @queue.push_wrong_cells(@ledger, window, cell.distance, cell.speed, cell.speed + 1)
  if upshot.newly_wrong != 0 or upshot.least_room < 0 {
    @queue.push_neighbors(@ledger, window, cell)
  }
}

inline fn Change.apply(
  self,
  own_change: Int,
  window: Window,
  queued: [u64],
  edit ledger: Ledger,
) -> Upshot {
  var upshot = Upshot {}
  ledger.add(block_index(window, @cell), u64(1) << (@cell.speed % span), own_change, 0)
  window.each_center(
    @cell.speed,
    center => @spread(center, window, queued, edit ledger, edit upshot),
  )
  upshot
}

// Changes the neighbors in the boxes at one center, a column of blocks at a time.
inline fn Change.spread(
  self,
  center: Center,
  window: Window,
  queued: [u64],
  edit ledger: Ledger,
  edit upshot: Upshot,
) {
  (first_row, end_row) = window.rows_near(@cell)
  (first, end) = window.outer.speeds_near(center, window.speeds)
  (guard_first, guard_end) = window.guard.speeds_near(center, window.speeds)
  for column in first / span..end.ceil_div(span) {
    start = column * span
    outer = bits_between(first - start, end - start)
    beside_guard = outer & ~bits_between(guard_first - start, guard_end - start)
    var index = block_index(window, Cell { distance: first_row, speed: start })
    for row in first_row..end_row {
      cells = if window.guard.covers_row(@cell, row) { beside_guard } else { outer }
      ledger.add(index, cells, @margin, @room_used)
      upshot.least_room = min(upshot.least_room, ledger.blocks[index].room)
      upshot.newly_wrong |= ledger.blocks[index].wrong() & ~queued[index]
      index += blocks_per_row(window)
    }
  }
}

fn Queue.push_neighbors(edit self, ledger: Ledger, window: Window, cell: Cell) {
  (first_row, end_row) = window.rows_near(cell)
  for row in first_row..end_row {
    window.each_run(cell, row, (first, end) => @push_wrong_cells(ledger, window, row, first, end))
  }
}

// Watches every cell near a block in these rows whose room is used up. It works in whole strips as
// high as the window, and sweeps each once at most, so the time stays in proportion to the grid's
// size.
fn Repairer.watch_where_full(edit self, first_row: Size, end_row: Size) {
  (height, per_row) = (2 * @window.outer.rows + 1, blocks_per_row(@window))
  for index in first_row * per_row..end_row * per_row {
    if @ledger.blocks[index].room < 0 {
      top = first_cell(@window, index).distance / height * height
      @watch(top, min(top + height, @window.distances), none)
    }
  }
}

fn Repairer.restore_all(edit self) {
  for cell, power in @original.power {
    if @rounded.power[cell] != power {
      @rounded.power[cell] = power
      @restored.push(cell)
    }
  }
}
