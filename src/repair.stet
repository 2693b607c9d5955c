// Restores cells of a rounded grid to their exact power, until the detector flags the same cells in
// it as in the original.
//
// A cell is *wrong* if it's flagged in only one of the two. Restoring it or a neighbor mends that,
// but moves the margins of the cells nearby, so those that become wrong are queued in turn. This
// can't go in circles, since a restored cell stays exact, and a cell whose whole window is exact is
// right.
//
// Only a few cells are *watched*, and have their margins kept. The others are so far under their
// thresholds that they stay there if each neighbor falls by its relative error, and the neighbors
// together by a further amount, their *room*. Where repairs use that up, every cell is watched.
part proofs/repair

import cpu/simd512
import ./detector { Center, Detector, Window, is_flagged }
import ./gaps { Search }
import ./grid { Cell, Extent, Grid, are_in_order }
import ./ledger { Ledger, most_margin }
import ./margins { count_of, is_in_box, is_neighbor, is_window_of, margin_of, value_at }
import ./promises { has_same_flags, keeps_faint_cells }
import ./restoring { Pair }
import ./rounding { ceiling_over }
import ./scan { bits_between, set_bits, span }
import ./suspects { Leeway, Room }
import ./sweep { Sweep }
import ./tolerance { Permille }

// `Settings.repair_effort` explains this.
pub type Effort = u16

// This is past the rows that a usual window is about to take in.
const prefetch_rows = 20

pub data Repairs {
  // The indexes of the cells that have to be exact, in order.
  cells: List<Size>,
  // Whether the effort ran out, so that every cell is exact.
  fell_back: Bool,
}

// No total is this large, so no cell has this much room, and all are watched.
const endless_room = 1 << 62

pub type Repairer {
  pub readonly detector: Detector,
  window: Window,
  // How far a rounded power may be from its exact one, unless it's background.
  pub readonly error_permille: Permille,
  pub readonly original: read Grid,
  // The grid as it would be decoded so far, and the margins of its watched cells.
  pub readonly rounded: Grid,
  ledger: Ledger,
  queue: Queue,
  restored: List<Size> = [],
  unrepaired: ProofOnly<List<u32>>,
}

pub spec fn Repairer.is_new(self) -> Bool {
  opaque
  @is_sound() and @unrepaired == @rounded.power
}

// These are the masks of the cells that the detector flags.
pub spec fn are_flags_of(flags: [u64], grid: Grid, detector: Detector) -> Bool {
  window = Window.new(detector, grid)
  flags.size == block_count(window) and every index, mask in flags {
    is_mask_of(mask, window, detector.threshold_percent, grid.power, index)
  }
}

pub fn Repairer.new(
  original: Grid,
  flags: [u64],
  take rounded: Grid,
  detector: Detector,
  error_permille: Permille,
) -> Repairer {
  require rounded.distances == original.distances, rounded.speeds == original.speeds
  proved require are_flags_of(flags, original, detector)
  claim never panics
  claim result.is_new() and result.original == original and result.rounded == rounded
  claim result.detector == detector and result.error_permille == error_permille

  Repairer {
    unrepaired: proof_only(rounded.power),
    detector,
    window: Window.new(detector, original),
    error_permille,
    original,
    rounded,
    ledger: Ledger.new(flags),
    queue: Queue { masks: List.filled(flags.size, u64(0)) },
  }
}

// Returns the cells that have to be restored, which include any detection at or under its row's
// ceiling. `floors` has the power of each row's background. Like `error_permille`, it only guides
// which cells are watched, and doesn't change the answer.
pub fn Repairer.repair(edit self, ceilings: [u32], floors: [u32], effort: Effort) -> Repairs {
  proved require @is_new(), ceilings.size == @original.distances, floors.size == @original.distances
  claim never panics
  claim terminates
  claim @rounded.distances == @original.distances and @rounded.speeds == @original.speeds
  claim has_same_flags(@detector, @original, @rounded.power)
  claim keeps_faint_cells(@detector, ceilings, @original, @rounded.power)
  claim if result.fell_back { @rounded.power == @original.power }

  // The result says just how the grid has changed.
  claim are_in_order(result.cells, @original.power.size)
  claim (old @rounded).power.size == @rounded.power.size and every cell, power in @rounded.power {
    power == if result.cells.has(cell) { @original.power[cell] } else { (old @rounded).power[cell] }
  }

  @restore_faint_cells(ceilings)
  @watch(0, @window.distances, floors)

  proof blocks_are_laid_out(self)
  var repairs_left = Int(effort) * @original.power.size / @window.area()
  while @queue.next_wrong_cell(@ledger, @window) is some(cell) {
    decreases repairs_left

    // The ledger is true of the grid as it is now, so its wrong cells are all that there are.
    invariant @is_watching() and is_laid_out(@ledger, @window)

    if repairs_left == 0 {
      @restore_all()
      return Repairs { cells: @take_restored(), fell_back: true }
    }

    @restore(@culprit_for(cell))

    // Restoring may have watched more cells, but none past a row's end.
    proof blocks_are_laid_out(self)
    repairs_left -= 1
  }

  proof no_block_is_wrong(self)
  Repairs { cells: @take_restored(), fell_back: false }
}

inline fn Repairer.take_restored(edit self) -> List<Size> {
  proved require is_patched(@rounded.power, @unrepaired, @original.power, @restored)
  claim never panics
  claim are_in_order(result, @original.power.size)
  claim @rounded.power.size == @original.power.size and @unrepaired.size == @original.power.size
  claim every cell, power in @rounded.power {
    power == if result.has(cell) { @original.power[cell] } else { @unrepaired[cell] }
  }

  cells = @restored.take().sorted()
  prove every i in 1..cells.size { cells[i - 1] < cells[i] } by { neighbors_differ(cells, i) }
  cells
}

// Returns the cells that the detector flags, as a mask for each block.
pub simd fn flags_of(grid: Grid, detector: Detector) -> List<u64> {
  claim never panics
  claim terminates
  claim are_flags_of(result, grid, detector)

  simd512.enable()
  var sweep = Sweep.new(detector, grid)
  per_row = blocks_per_row(sweep.window)
  var flags = List.filled(grid.distances * per_row, u64(0))
  spec window = sweep.window
  for distance in 0..grid.distances {
    invariant sweep.is_ready(grid) and sweep.distance == distance - 1

    grid.prefetch_row(distance + prefetch_rows)
    sweep.next_row(grid)
    for column in 0..per_row {
      invariant every index in 0..distance * per_row + column {
        is_mask_of(flags[index], window, sweep.threshold, grid.power, index)
      }

      proof cell_has_a_block(window, distance, column * span)
      flags[distance * per_row + column] = sweep.flags(grid, column * span)
    }
  }

  flags
}

inline fn blocks_per_row(window: Window) -> Extent { (window.speeds + span - 1) / span }

inline fn block_index(window: Window, cell: Cell) -> Size {
  proved require cell.distance < window.distances, cell.speed < window.speeds
  claim never panics
  claim result == cell.distance * blocks_per_row(window) + cell.speed / span
  claim is_block_of(window, result, cell.distance, cell.speed)

  cell.distance * blocks_per_row(window) + cell.speed / span
}

inline fn first_cell(window: Window, index: Size) -> Cell {
  claim result.distance == row_of(window, index) and result.speed == start_of(window, index)

  Cell { distance: index / blocks_per_row(window), speed: index % blocks_per_row(window) * span }
}

inline fn has_cell(mask: u64, cell: Cell) -> Bool { (mask >> (cell.speed % span)) & 1 == 1 }

// A detection is never flattened, however faint it is.
fn Repairer.restore_faint_cells(edit self, ceilings: [u32]) {
  proved require @is_sound(), ceilings.size == @original.distances
  claim never panics
  claim @is_sound() and keeps_faint_cells(@detector, ceilings, @original, @rounded.power)

  for index in 0..@ledger.blocks.size {
    for bit in set_bits(@ledger.blocks[index].flagged) {
      invariant @is_sound() and every done in 0..index { @has_faint_cells(ceilings, done, 0) }
      invariant @has_faint_cells(ceilings, index, _rest.left)
      invariant every k in 0..span {
        if has_bit(_rest.left, k) { has_bit(@ledger.blocks[index].flagged, k) }
      }

      first = first_cell(@window, index)
      cell = Cell { ..first, speed: first.speed + bit }
      is_faint = @original.at(cell) <= ceilings[cell.distance]
      if is_faint and @error_at(cell) != 0 { @make_exact(cell) }
    }
  }

  proof faint_cells_are_all(self, ceilings)
}

// Watches the cells in these rows that have little room above their floor, or with no floors, all
// of their cells.
simd fn Repairer.watch(edit self, first_row: Size, end_row: Size, floors: [u32]?) {
  proved require @is_sound(), first_row < end_row <= @window.distances
  proved require if floors is some(powers) { powers.size == @window.distances }
  claim never panics
  claim @is_sound() and @has_watched(old @ledger, first_row, end_row, 0)

  simd512.enable()

  // This is about an eighth of a total in the background, or for a small window, up to half.
  cells_of_room = max(@window.area() / 8, min(@window.area() / 2, 12))
  var sweep = Sweep.new(@detector, @rounded, first_row, may_group: floors is not none)
  for distance in first_row..end_row {
    invariant sweep.is_ready(@rounded) and sweep.distance == distance - 1
    invariant @is_sound() and @has_watched(old @ledger, first_row, distance, 0)

    sweep.next_row(@rounded)
    room: Room = if floors is some(powers) {
      cells_of_room * powers[distance]
    } else {
      endless_room
    }

    leeway = Leeway.new(@error_permille, room)
    for column in 0..blocks_per_row(@window) {
      invariant @is_sound() and @has_watched(old @ledger, first_row, distance, column * span)

      proof cell_has_a_block(@window, distance, column * span)
      @watch_block(sweep, Cell { distance, speed: column * span }, room, leeway)
    }
  }
}

inline fn Repairer.watch_block(edit self, sweep: Sweep, first: Cell, room: Room, leeway: Leeway) {
  spec own = first.distance * blocks_per_row(old @window) + first.speed / span

  proved require @is_sound(), @has(first), first.speed % span == 0
  proved require sweep.has_row(@rounded), sweep.distance == first.distance, sweep.window == @window
  proved require sweep.threshold == @detector.threshold_percent,
    leeway.error == @error_permille,
    leeway.room == room
  claim never panics
  claim @is_sound() and keeps_block(@pair(), @ledger, own) and @ledger.blocks[own].room >= 0
  claim every other in 0..@ledger.blocks.size { other == own or @ledger.agrees(old @ledger, other) }

  (index, start) = (block_index(@window, first), first.speed)
  (row, exact_row) = (@rounded.row(first.distance), @original.row(first.distance))
  @ledger.reopen(index, room)
  flagged = @ledger.blocks[index].flagged
  candidates = flagged | sweep.suspects(@rounded, exact_row, start, leeway)
  spec pair = @pair()
  prove is_mask_of(flagged, @window, pair.threshold, pair.original, index)
  prove every speed in 0..@window.speeds {
    row[speed] == value_at(@window, pair.rounded, first.distance, speed)
      and exact_row[speed] == value_at(@window, pair.original, first.distance, speed)
  }

  prove every k in 0..span {
    has_bit(candidates, k)
      or start + k >= @window.speeds
      or pair.has_room(first.distance, start + k, room)
  } by {
    if start + k < @window.speeds and not has_bit(candidates, k) {
      restoring.safe_cell_has_room(pair, leeway, first.distance, start + k)
    }
  }

  spec var done = 0
  for bit in set_bits(candidates) {
    spec block = @ledger.blocks[index]

    invariant @ledger.blocks.size == block_count(@window) and @ledger.is_open(index)
    invariant block.flagged == flagged and block.room == room
    invariant every other in 0..@ledger.blocks.size {
      other == index or @ledger.agrees(old @ledger, other)
    }

    invariant every k in 0..span {
      has_bit(_rest.left, k) == (k >= done and has_bit(candidates, k))
    }

    invariant every k in 0..span {
      if has_bit(block.watched, k) {
        k < done
          and start + k < @window.speeds
          and @ledger.margin(index, k) == pair.margin(first.distance, start + k)
      } else {
        has_bit(_rest.left, k)
          or (not has_bit(flagged, k)
            and (start + k >= @window.speeds or pair.has_room(first.distance, start + k, room)))
      }
    }

    speed = start + bit
    (total, peak) = (sweep.total(@rounded, speed), max(row[speed], exact_row[speed]))
    if ((flagged >> bit) & 1 == 1) | sweep.is_suspect(@rounded, speed, peak, total, leeway) {
      proof unfold pair.margin(first.distance, speed)
      @ledger.watch(index, bit, sweep.margin(speed, row[speed], total))
    } else {
      proof restoring.safe_cell_has_room(pair, leeway, first.distance, speed)
    }

    spec done = bit + 1
  }
}

// The wrong cells, and a mask of them for each block, so that none is there twice. It sets the
// order of the repairs, but doesn't decide when they're done.
type Queue { cells: List<Cell> = [], masks: List<u64> }

// A cell leaves the queue only once it's right, since it may need several repairs. An empty queue
// is filled from all of the blocks.
fn Queue.next_wrong_cell(edit self, ledger: Ledger, window: Window) -> Cell? {
  proved require @fits(window), is_laid_out(ledger, window)
  claim never panics
  claim @fits(window)
  claim if result is some(cell) { is_wrong(ledger, window, cell) }
  claim if result is none {
    every block in ledger.blocks { block.flagged == block.flagged_now }
  }

  while @cells.last() is some(cell) {
    invariant @fits(window)

    index = block_index(window, cell)
    if has_cell(ledger.blocks[index].wrong(), cell) { return cell }
    @masks[index] &= ~(u64(1) << (cell.speed % span))
    _ = @cells.pop()
  }

  for index, block in ledger.blocks {
    invariant @fits(window) and every cell in @cells { is_wrong(ledger, window, cell) }
    invariant @cells.size > 0 or every done in 0..index {
      ledger.blocks[done].flagged == ledger.blocks[done].flagged_now
    }

    if block.wrong() != 0 {
      @push_block(ledger, window, index, first_cell(window, index), block.wrong())
    }
  }

  @cells.last()
}

fn Queue.push_wrong_cells(
  edit self,
  ledger: Ledger,
  window: Window,
  distance: Size,
  first: Size,
  end: Size,
) {
  proved require @fits(window),
    is_laid_out(ledger, window),
    distance < window.distances,
    end <= window.speeds
  claim never panics
  claim @fits(window)

  for column in first / span..end.ceil_div(span) {
    start = Cell { distance, speed: column * span }
    index = block_index(window, start)
    cells = ledger.blocks[index].wrong() & ~@masks[index]
    @push_block(
      ledger,
      window,
      index,
      start,
      cells & bits_between(first - start.speed, end - start.speed),
    )
  }
}

inline fn Queue.push_block(
  edit self,
  ledger: Ledger,
  window: Window,
  index: Size,
  first: Cell,
  cells: u64,
) {
  proved require @fits(window), is_laid_out(ledger, window), index < block_count(window)
  proved require first.distance == row_of(window, index), first.speed == start_of(window, index)
  proved require every k in 0..span {
    if has_bit(cells, k) { has_bit(ledger.blocks[index].wrong(), k) }
  }

  claim never panics
  claim @fits(window) and @cells.size >= (old @cells).size + Int(cells != 0)
  claim every i, cell in @cells {
    if i < (old @cells).size { cell == (old @cells)[i] } else { is_wrong(ledger, window, cell) }
  }

  @masks[index] |= cells
  for bit in set_bits(cells) {
    invariant every k in 0..span {
      if has_bit(_rest.left, k) { has_bit(cells, k) }
    }

    invariant every i, cell in @cells {
      if i < (old @cells).size { cell == (old @cells)[i] } else { is_wrong(ledger, window, cell) }
    }

    proof cell_has_a_block(window, first.distance, first.speed + bit)
    @cells.push(Cell { ..first, speed: first.speed + bit })
  }
}

// What has to be added to a cell to make it exact.
fn Repairer.error_at(self, cell: Cell) -> Int {
  proved require @is_sound(), @has(cell)
  claim never panics
  claim result == @pair().error_at(cell.distance, cell.speed)

  Int(@original.at(cell)) - Int(@rounded.at(cell))
}

// What making a cell exact adds to its own margin.
inline fn Repairer.own_change(self, cell: Cell) -> Int {
  proved require @is_sound(), @has(cell)
  claim never panics
  claim result
    == @pair().error_at(cell.distance, cell.speed) * 100
      * count_of(@window, cell.distance, cell.speed)
  claim result.abs() <= 1 << 53

  @error_at(cell) * 100 * @window.neighbor_count(cell)
}

fn Repairer.make_exact(edit self, cell: Cell) {
  proved require @is_sound(), @has(cell), @pair().error_at(cell.distance, cell.speed) != 0
  claim never panics
  claim @is_sound() and @pair().restores((old self).pair(), cell.distance, cell.speed)

  index = cell.distance * @original.speeds + cell.speed
  proof patch_grows(@rounded.power, @unrepaired, @original.power, @restored, index)
  @rounded.power[index] = @original.power[index]
  @restored.push(index)
}

// Returns the cell whose restoring would move a wrong cell's margin furthest the right way.
fn Repairer.culprit_for(self, cell: Cell) -> Cell {
  proved require @is_watching(), is_wrong(@ledger, @window, cell)
  claim never panics
  claim @has(result) and @pair().error_at(result.distance, result.speed) != 0

  proof wrong_bit_is_true(self, block_index(@window, cell), cell.speed % span)
  is_lost = has_cell(@ledger.blocks[block_index(@window, cell)].flagged, cell)
  own_change = @own_change(cell)
  own_gain = if is_lost { own_change } else { -own_change }

  // For a lost detection, a neighbor gains the threshold times how far it's too high.
  threshold = @detector.threshold_percent
  if threshold > 0 and u32.of(max(own_gain, 0) / threshold) is some(own_gap) {
    (rounded, original) = (@rounded.power[..], @original.power[..])
    (higher, lower) = if is_lost { (rounded, original) } else { (original, rounded) }
    search = Search { window: @window, cell, higher, lower }
    if search.widest(own_gap) is some(neighbor) { return neighbor }
  }

  // The gains add up to the gap between the margin and the original's, so one of them is positive.
  prove own_gain > 0 by {
    if own_gain <= 0 and is_lost {
      restoring.margins_compare(
        @window, threshold, @original.power, @rounded.power, cell.distance, cell.speed,
      )
    }

    if own_gain <= 0 and not is_lost {
      restoring.margins_compare(
        @window, threshold, @rounded.power, @original.power, cell.distance, cell.speed,
      )
    }
  }

  cell
}

// What restoring a cell does to each of its neighbors' margins, and to their blocks' room.
type Change { cell: Cell, margin: Int, room_used: Int }

// What a change has left to do.
type Upshot { least_room: Int = 0, newly_wrong: u64 = 0 }

simd fn Repairer.restore(edit self, cell: Cell) {
  proved require @is_watching(), @has(cell), @pair().error_at(cell.distance, cell.speed) != 0
  claim never panics
  claim @is_watching() and @pair().restores((old self).pair(), cell.distance, cell.speed)

  (error, window) = (@error_at(cell), @window)
  allowed = (Int(@rounded.at(cell)) * 1000).ceil_div(1000 + @error_permille)
  change = Change {
    cell,
    margin: -error * @detector.threshold_percent,
    room_used: max(allowed - @original.at(cell), 0),
  }

  own_change = @own_change(cell)
  spec (was, before) = (@pair(), @ledger)
  proof margins_fit(was, before)
  prove allowed
    == suspects.lowered(value_at(window, was.rounded, cell.distance, cell.speed), was.error)
  @make_exact(cell)
  upshot = change.apply(own_change, window, @queue.masks, edit @ledger)
  prove every index in 0..@ledger.blocks.size { keeps_block(@pair(), @ledger, index) } by {
    block_is_still_kept(was, @pair(), before, @ledger, change, own_change, index)
  }

  (first_row, end_row) = window.rows_near(cell)
  if upshot.least_room < 0 { @watch_where_full(first_row, end_row) }
  proof blocks_are_laid_out(self)
  @queue.push_wrong_cells(@ledger, window, cell.distance, cell.speed, cell.speed + 1)
  if upshot.newly_wrong != 0 or upshot.least_room < 0 {
    @queue.push_neighbors(@ledger, window, cell)
  }
}

inline fn Change.apply(
  self,
  own_change: Int,
  window: Window,
  queued: [u64],
  edit ledger: Ledger,
) -> Upshot {
  proved require @fits(window),
    own_change.abs() <= 1 << 53,
    is_within(ledger, 7_200_000_000_000_000_000, 0)
  proved require ledger.blocks.size == block_count(window), queued.size == block_count(window)
  claim never panics
  claim ledger.blocks.size == block_count(window)
  claim every index in 0..ledger.blocks.size {
    @is_applied(window, own_change, old ledger, ledger, index)
  }

  claim every index, block in ledger.blocks {
    block.room >= 0 or (result.least_room < 0 and @is_near(window, index))
  }

  var upshot = Upshot {}
  ledger.add(block_index(window, @cell), u64(1) << (@cell.speed % span), own_change, 0)
  window.each_center(
    @cell.speed,
    center => @spread(center, window, queued, edit ledger, edit upshot),
  )
  upshot
}

// Changes the neighbors in the boxes at one center, a column of blocks at a time.
inline fn Change.spread(
  self,
  center: Center,
  window: Window,
  queued: [u64],
  edit ledger: Ledger,
  edit upshot: Upshot,
) {
  proved require @fits(window),
    margins.is_center(window, @cell.speed, center),
    is_within(ledger, most_margin, -(1 << 32))
  proved require ledger.blocks.size == block_count(window), queued.size == block_count(window)
  claim never panics
  claim ledger.blocks.size == block_count(window) and upshot.least_room <= (old upshot).least_room
  claim @has_spread(window, center, old ledger, ledger, upshot.least_room, window.speeds, 0)

  (first_row, end_row) = window.rows_near(@cell)
  (first, end) = window.outer.speeds_near(center, window.speeds)
  (guard_first, guard_end) = window.guard.speeds_near(center, window.speeds)
  for column in first / span..end.ceil_div(span) {
    invariant @has_spread(
      window,
      center,
      old ledger,
      ledger,
      upshot.least_room,
      column * span,
      first_row,
    )

    start = column * span
    outer = bits_between(first - start, end - start)
    beside_guard = outer & ~bits_between(guard_first - start, guard_end - start)
    var index = block_index(window, Cell { distance: first_row, speed: start })
    for row in first_row..end_row {
      invariant index == row * blocks_per_row(window) + column
      invariant @has_spread(window, center, old ledger, ledger, upshot.least_room, start, row)

      proof cell_has_a_block(window, row, start)
      prove ledger.agrees(old ledger, index)
      cells = if window.guard.covers_row(@cell, row) { beside_guard } else { outer }
      ledger.add(index, cells, @margin, @room_used)
      prove @is_spread(window, center, old ledger, ledger, index)
      upshot.least_room = min(upshot.least_room, ledger.blocks[index].room)
      upshot.newly_wrong |= ledger.blocks[index].wrong() & ~queued[index]
      index += blocks_per_row(window)
    }
  }
}

fn Queue.push_neighbors(edit self, ledger: Ledger, window: Window, cell: Cell) {
  proved require @fits(window),
    is_laid_out(ledger, window),
    cell.distance < window.distances,
    cell.speed < window.speeds
  claim never panics
  claim @fits(window)

  (first_row, end_row) = window.rows_near(cell)
  for row in first_row..end_row {
    invariant @fits(window)

    window.each_run(cell, row, (first, end) => @push_wrong_cells(ledger, window, row, first, end))
  }
}

// Watches every cell near a block in these rows whose room is used up. It works in whole strips as
// high as the window, and sweeps each once at most, so the time stays in proportion to the grid's
// size.
fn Repairer.watch_where_full(edit self, first_row: Size, end_row: Size) {
  proved require @is_sound(),
    keeps_blocks(@pair(), @ledger),
    first_row <= end_row <= @window.distances
  proved require every index, block in @ledger.blocks {
    block.room >= 0 or first_row <= row_of(@window, index) < end_row
  }

  claim never panics
  claim @is_watching()

  (height, per_row) = (2 * @window.outer.rows + 1, blocks_per_row(@window))
  proof rows_have_blocks(@window, first_row, end_row)
  for index in first_row * per_row..end_row * per_row {
    invariant @is_sound() and keeps_blocks(@pair(), @ledger)
    invariant every other, block in @ledger.blocks {
      block.room >= 0 or index <= other < end_row * per_row
    }

    if @ledger.blocks[index].room < 0 {
      top = first_cell(@window, index).distance / height * height
      @watch(top, min(top + height, @window.distances), none)
    }
  }
}

fn Repairer.restore_all(edit self) {
  proved require @is_sound()
  claim never panics
  claim is_patched(@rounded.power, @unrepaired, @original.power, @restored)
    and @rounded.power == @original.power

  for cell, power in @original.power {
    if @rounded.power[cell] != power {
      @rounded.power[cell] = power
      @restored.push(cell)
    }
  }
}
