part of repair

// Why the repairs end with the same cells flagged.

spec fn block_count(window: Window) -> Int { window.distances * blocks_per_row(window) }

// A block's row, and its first speed.
spec fn row_of(window: Window, index: Int) -> Int {
  opaque

  claim if 0 <= index < block_count(window) { 0 <= result < window.distances }

  index / blocks_per_row(window)
}

spec fn start_of(window: Window, index: Int) -> Int {
  opaque

  claim if index >= 0 { 0 <= result < window.speeds and result % span == 0 }

  index % blocks_per_row(window) * span
}

// This block has the cell, and no other does.
spec fn is_block_of(window: Window, index: Int, distance: Int, speed: Int) -> Bool {
  0 <= index < block_count(window)
    and row_of(window, index) == distance
    and start_of(window, index) == speed / span * span
    and every other in 0..block_count(window) {
      other == index
        or row_of(window, other) != distance
        or start_of(window, other) != speed / span * span
    }
}

proof fn cell_has_a_block(window: Window, distance: Int, speed: Int) {
  require 0 <= distance < window.distances, 0 <= speed < window.speeds
  claim is_block_of(window, distance * blocks_per_row(window) + speed / span, distance, speed)
}

proof fn rows_have_blocks(window: Window, first_row: Int, end_row: Int) {
  require 0 <= first_row <= end_row <= window.distances

  per_row = blocks_per_row(window)
  claim 0 <= first_row * per_row <= end_row * per_row <= block_count(window)
  claim every index in 0..block_count(window) {
    (first_row <= row_of(window, index) < end_row)
      == (first_row * per_row <= index < end_row * per_row)
  }
}

// The mask has the block's cells that are flagged in this grid.
spec fn is_mask_of(mask: u64, window: Window, threshold: Int, power: [u32], index: Int) -> Bool {
  every k in 0..span {
    speed = start_of(window, index) + k
    has_bit(mask, k)
      == (speed < window.speeds
        and margin_of(window, threshold, power, row_of(window, index), speed) > 0)
  }
}

spec fn Repairer.pair(self) -> Pair {
  Pair {
    window: @window,
    threshold: @detector.threshold_percent,
    error: @error_permille,
    original: @original.power,
    rounded: @rounded.power,
  }
}

// What holds from the start of the repairs to their end.
spec fn Repairer.is_sound(self) -> Bool {
  @window == Window.new(@detector, @original)
    and is_window_of(@window, @detector)
    and @original.distances == @window.distances
    and @original.speeds == @window.speeds
    and @rounded.distances == @window.distances
    and @rounded.speeds == @window.speeds
    and @ledger.blocks.size == block_count(@window)
    and has_flags(@ledger, @window, @detector.threshold_percent, @original.power)
    and @queue.fits(@window)
    and is_patched(@rounded.power, @unrepaired, @original.power, @restored)
}

spec fn has_flags(ledger: Ledger, window: Window, threshold: Int, original: [u32]) -> Bool {
  every index, block in ledger.blocks {
    is_mask_of(block.flagged, window, threshold, original, index)
  }
}

spec fn Queue.fits(self, window: Window) -> Bool {
  @masks.size == block_count(window) and every cell in @cells {
    cell.distance < window.distances and cell.speed < window.speeds
  }
}

// Each listed cell has the original's power, and the others have what they had. None is listed
// twice.
spec fn is_patched(power: [u32], unrepaired: [u32], original: [u32], cells: [Size]) -> Bool {
  opaque
  power.size == original.size
    and unrepaired.size == original.size
    and (every cell in cells { cell < power.size and cells.count_of(cell) == 1 })
    and every i in 0..power.size {
      power[i] == if cells.has(i) { original[i] } else { unrepaired[i] }
    }
}

proof fn patch_grows(power: [u32], unrepaired: [u32], original: [u32], cells: [Size], cell: Size) {
  require is_patched(power, unrepaired, original, cells),
    cell < power.size,
    power.size == original.size,
    power[cell] != original[cell]
  claim is_patched(power.with_item_at(cell, original[cell]), unrepaired, original, cells + [cell])
}

// The ledger has the margin of each watched cell in this block. Each other cell wasn't flagged, and
// has the block's room.
spec fn keeps_block(pair: Pair, ledger: Ledger, index: Int) -> Bool {
  require 0 <= index < ledger.blocks.size

  (block, distance, start) =
    (ledger.blocks[index], row_of(pair.window, index), start_of(pair.window, index))
  every k in 0..span {
    if has_bit(block.watched, k) {
      start + k < pair.window.speeds and ledger.margin(index, k) == pair.margin(distance, start + k)
    } else {
      not has_bit(block.flagged, k)
        and (start + k >= pair.window.speeds or pair.has_room(distance, start + k, block.room))
    }
  }
}

spec fn keeps_blocks(pair: Pair, ledger: Ledger) -> Bool {
  every index in 0..ledger.blocks.size { keeps_block(pair, ledger, index) }
}

// What holds between one repair and the next.
spec fn Repairer.is_watching(self) -> Bool {
  @is_sound()
    and keeps_blocks(@pair(), @ledger)
    and every block in @ledger.blocks { block.room >= 0 }
}

// The blocks in these rows are kept and have room, and the others are as they were.
spec fn Repairer.has_watched(self, before: Ledger, first_row: Int, row: Int, start: Int) -> Bool {
  every index in 0..@ledger.blocks.size {
    own_row = row_of(@window, index)
    if first_row <= own_row
        and (own_row < row or (own_row == row and start_of(@window, index) < start)) {
      keeps_block(@pair(), @ledger, index) and @ledger.blocks[index].room >= 0
    } else {
      @ledger.agrees(before, index)
    }
  }
}

// A cell's bit in `wrong` is set just if it's flagged in only one of the two grids.
proof fn wrong_bit_is_true(repairer: Repairer, index: Int, bit: Int) {
  (window, threshold) = (repairer.window, repairer.detector.threshold_percent)
  (distance, speed) = (row_of(window, index), start_of(window, index) + bit)

  require repairer.is_watching(), 0 <= index < block_count(window), 0 <= bit < span

  block = repairer.ledger.blocks[index]
  claim has_bit(block.flagged, bit)
    == (speed < window.speeds
      and margin_of(window, threshold, repairer.original.power, distance, speed) > 0)
  claim has_bit(block.flagged_now, bit)
    == (speed < window.speeds
      and margin_of(window, threshold, repairer.rounded.power, distance, speed) > 0)

  prove keeps_block(repairer.pair(), repairer.ledger, index)
  prove is_mask_of(block.flagged, window, threshold, repairer.original.power, index)
  ledger.flags_follow_margins(repairer.ledger, index)
  if speed < window.speeds and not has_bit(block.watched, bit) {
    restoring.room_keeps_it_down(repairer.pair(), distance, speed, block.room)
  }

  unfold repairer.pair().margin(distance, speed)
}

proof fn no_block_is_wrong(repairer: Repairer) {
  (detector, original, rounded) = (repairer.detector, repairer.original, repairer.rounded)

  require repairer.is_watching(),
    every block in repairer.ledger.blocks { block.flagged == block.flagged_now }

  claim has_same_flags(detector, original, rounded.power)

  window = repairer.window
  prove every cell in 0..original.power.size {
    is_flagged(detector, original.speeds, rounded.power, cell)
      == is_flagged(detector, original.speeds, original.power, cell)
  } by {
    (distance, speed) = (cell / window.speeds, cell % window.speeds)
    cell_has_a_block(window, distance, speed)
    wrong_bit_is_true(repairer, distance * blocks_per_row(window) + speed / span, speed % span)
    margins.flagged_by_margin(window, detector, original.power, cell)
    margins.flagged_by_margin(window, detector, rounded.power, cell)
  }
}

// The flagged cells of this block that are faint are exact, apart from those in `left`.
spec fn Repairer.has_faint_cells(self, ceilings: [u32], index: Int, left: u64) -> Bool {
  require 0 <= index < @ledger.blocks.size

  (distance, start) = (row_of(@window, index), start_of(@window, index))
  every k in 0..span {
    power = value_at(@window, @original.power, distance, start + k)
    if has_bit(@ledger.blocks[index].flagged, k)
        and not has_bit(left, k)
        and power <= (ceilings.get(distance) else 0) {
      value_at(@window, @rounded.power, distance, start + k) == power
    }
  }
}

proof fn faint_cells_are_all(repairer: Repairer, ceilings: [u32]) {
  (detector, original, window) = (repairer.detector, repairer.original, repairer.window)

  require repairer.is_sound(),
    every index in 0..block_count(window) { repairer.has_faint_cells(ceilings, index, 0) }

  claim keeps_faint_cells(detector, ceilings, original, repairer.rounded.power)

  prove every cell, power in original.power {
    if power <= ceiling_over(ceilings, original.speeds, cell)
        and is_flagged(detector, original.speeds, original.power, cell) {
      repairer.rounded.power[cell] == power
    }
  } by {
    (distance, speed) = (cell / window.speeds, cell % window.speeds)
    index = distance * blocks_per_row(window) + speed / span
    margins.flagged_by_margin(window, detector, original.power, cell)
    prove repairer.has_faint_cells(ceilings, index, 0)
  }
}

spec fn Repairer.has(self, cell: Cell) -> Bool {
  cell.distance < @window.distances and cell.speed < @window.speeds
}

spec fn is_wrong(ledger: Ledger, window: Window, cell: Cell) -> Bool {
  index = cell.distance * blocks_per_row(window) + cell.speed / span
  cell.distance < window.distances
    and cell.speed < window.speeds
    and index < ledger.blocks.size
    and has_bit(ledger.blocks[index].flagged, cell.speed % span)
      != has_bit(ledger.blocks[index].flagged_now, cell.speed % span)
}

// There's a block for each part of a row, and none flags a cell past the row's end.
spec fn is_laid_out(ledger: Ledger, window: Window) -> Bool {
  ledger.blocks.size == block_count(window) and every index, block in ledger.blocks {
    every k in 0..span {
      start_of(window, index) + k < window.speeds
        or not (has_bit(block.flagged, k) or has_bit(block.flagged_now, k))
    }
  }
}

proof fn blocks_are_laid_out(repairer: Repairer) {
  require repairer.is_watching()
  claim is_laid_out(repairer.ledger, repairer.window)
}

spec fn Change.fits(self, window: Window) -> Bool {
  @cell.distance < window.distances
    and @cell.speed < window.speeds
    and @margin.abs() <= 1 << 53
    and 0 <= @room_used < 1 << 32
}

// No margin or room is near enough to the end of its range to overflow.
spec fn is_within(ledger: Ledger, most: Int, least_room: Int) -> Bool {
  every index, block in ledger.blocks {
    block.room >= least_room and every k in 0..span {
      if has_bit(block.watched, k) { ledger.margin(index, k).abs() <= most }
    }
  }
}

spec fn Change.is_near(self, window: Window, index: Int) -> Bool {
  -window.outer.rows <= row_of(window, index) - @cell.distance <= window.outer.rows
}

// Whether the outer box at this center overlaps a block.
spec fn Change.touches(self, window: Window, center: Int, index: Int) -> Bool {
  @is_near(window, index)
    and max(center - window.outer.left, 0) / span * span
      <= start_of(window, index)
      < min(center + window.outer.right + 1, window.speeds)
}

// The block has had the change for the boxes at this center.
spec fn Change.is_spread(
  self,
  window: Window,
  center: Int,
  before: Ledger,
  after: Ledger,
  index: Int,
) -> Bool {
  require 0 <= index < after.blocks.size, index < before.blocks.size

  (was, block, start) = (before.blocks[index], after.blocks[index], start_of(window, index))
  block.flagged == was.flagged
    and block.watched == was.watched
    and block.room == was.room - @room_used
    and every k in 0..span {
      is_changed = start + k < window.speeds
        and is_in_box(window, @cell.distance, center, row_of(window, index), start + k)
      if has_bit(block.watched, k) {
        after.margin(index, k) == before.margin(index, k) + if is_changed { @margin } else { 0 }
      }
    }
}

// So has each block that it touches, up to this start and row, and the others are as they were.
spec fn Change.has_spread(
  self,
  window: Window,
  center: Int,
  before: Ledger,
  after: Ledger,
  least_room: Int,
  start: Int,
  row: Int,
) -> Bool {
  before.blocks.size == after.blocks.size and every index in 0..after.blocks.size {
    is_done = start_of(window, index) < start
      or (start_of(window, index) == start and row_of(window, index) < row)
    if is_done and @touches(window, center, index) {
      @is_spread(window, center, before, after, index) and least_room <= after.blocks[index].room
    } else {
      after.agrees(before, index)
    }
  }
}

// The block has had the whole change.
spec fn Change.is_applied(
  self,
  window: Window,
  own_change: Int,
  before: Ledger,
  after: Ledger,
  index: Int,
) -> Bool {
  require 0 <= index < after.blocks.size, index < before.blocks.size

  (was, block, distance, start) =
    (before.blocks[index], after.blocks[index], row_of(window, index), start_of(window, index))
  block.flagged == was.flagged
    and block.watched == was.watched
    and block.room <= was.room
    and every k in 0..min(span, window.speeds - start) {
      is_own = distance == @cell.distance and start + k == @cell.speed
      is_changed = is_neighbor(window, @cell.distance, @cell.speed, distance, start + k)
      change = (if is_own { own_change } else { 0 }) + if is_changed { @margin } else { 0 }
      (not is_changed or block.room <= was.room - @room_used)
        and (not has_bit(block.watched, k)
          or after.margin(index, k) == before.margin(index, k) + change)
    }
}

proof fn margins_fit(pair: Pair, ledger: Ledger) {
  require pair.is_valid(),
    ledger.blocks.size == block_count(pair.window),
    keeps_blocks(pair, ledger)
  require every block in ledger.blocks { block.room >= 0 }
  claim is_within(ledger, 7_200_000_000_000_000_000, 0)

  prove every index in 0..ledger.blocks.size {
    every k in 0..span {
      if has_bit(ledger.blocks[index].watched, k) {
        ledger.margin(index, k).abs() <= 7_200_000_000_000_000_000
      }
    }
  } by {
    if has_bit(ledger.blocks[index].watched, k) {
      restoring.margin_fits(pair, row_of(pair.window, index), start_of(pair.window, index) + k)
    }
  }
}

// The ledger follows the grid when a cell is restored.
proof fn block_is_still_kept(
  was: Pair,
  pair: Pair,
  before: Ledger,
  after: Ledger,
  change: Change,
  own_change: Int,
  index: Int,
) {
  (window, row, column) = (was.window, change.cell.distance, change.cell.speed)

  require pair.restores(was, row, column),
    0 <= index < block_count(window),
    index < before.blocks.size,
    index < after.blocks.size
  require own_change == was.error_at(row, column) * 100 * count_of(window, row, column)
  require change.margin == -was.error_at(row, column) * was.threshold,
    change.room_used == was.room_used(row, column)
  require keeps_block(was, before, index),
    change.is_applied(window, own_change, before, after, index)

  claim keeps_block(pair, after, index)

  (block, distance, start) = (after.blocks[index], row_of(window, index), start_of(window, index))
  prove every k in 0..min(span, window.speeds - start) {
    if has_bit(block.watched, k) {
      after.margin(index, k) == pair.margin(distance, start + k)
    } else {
      pair.has_room(distance, start + k, block.room)
    }
  } by {
    if has_bit(block.watched, k) {
      restoring.margin_moves(was, pair, row, column, distance, start + k)
    } else {
      restoring.room_shrinks(
        was,
        pair,
        row,
        column,
        distance,
        start + k,
        before.blocks[index].room,
        block.room,
      )
    }
  }
}

proof fn neighbors_differ(cells: [Size], i: Int) {
  require 1 <= i < cells.size, cells.count_of(cells[i]) == 1
  claim cells[i - 1] != cells[i]
}
