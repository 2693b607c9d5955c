part of level_code

proof fn items_grow(plane: Plane, early: Int, late: Int) {
  require early <= late
  decreases late - early
  claim plane.count_before(early) <= plane.count_before(late)
  claim plane.items_before(late)[..plane.count_before(early)] == plane.items_before(early)

  if early < late { items_grow(plane, early, late - 1) }
}

// Where an echo's items are among them all.
pub proof fn items_of_echo(plane: Plane, i: Int) {
  require plane.speeds <= i < plane.levels.size, plane.is_echo(i)

  (items, first, end) = (plane.items(), plane.count_before(i), plane.count_before(i + 1))
  claim end == first + (if plane.is_echo(i - 1) { 1 } else { 3 }) and end <= items.size
  claim items[end - 1] == plane.level_item(i)
  claim plane.is_echo(i - 1)
    or (items[first] == plane.background_item(i) and items[first + 1] == plane.echo_item(i))

  items_grow(plane, i + 1, plane.levels.size)
}

pub proof fn last_item(plane: Plane) {
  size = plane.levels.size
  claim plane.items().size == plane.count_before(size) + Int(not plane.is_echo(size - 1))
  claim plane.is_echo(size - 1)
    or plane.items()[plane.count_before(size)] == plane.background_item(size)
}

// Background has no items, and leaves the latest run as it was.
pub proof fn background_is_passed(plane: Plane, first: Int, end: Int) {
  require plane.speeds <= first <= end, every i in first..end { not plane.is_echo(i) }
  decreases end - first
  claim plane.count_before(end) == plane.count_before(first)
    and plane.latest_end(end) == plane.latest_end(first)

  if first < end { background_is_passed(plane, first, end - 1) }
}

// The first echo from this index on, or the end of the grid.
spec fn Plane.next_echo(self, i: Int) -> Int {
  decreases @levels.size - i
  claim i <= result <= max(i, @levels.size) and (result >= @levels.size or @is_echo(result))
  claim every j in i..result { not @is_echo(j) }

  if i >= @levels.size or @is_echo(i) { i } else { @next_echo(i + 1) }
}

proof fn codes_are_there(bytes: [u8], first: Int, items: [Item], count: Int) {
  require has_bits(bytes, first, codes_of(items, items.size)), 0 <= count <= items.size
  decreases items.size - count
  claim has_bits(bytes, first, codes_of(items, count))

  if count < items.size { codes_are_there(bytes, first, items, count + 1) }
}

// Just the first few items have been read.
spec fn has_read(at: Int, means: [ScaledMean], first: Int, items: [Item], count: Int) -> Bool {
  opaque

  claim if result {
    means.size == model_count and at == first + codes_of(items, count).size
  }

  at == first + codes_of(items, count).size
    and means.size == model_count
    and every model, mean in means { mean == mean_after(items, count, model) }
}

spec fn State.has_read(self, source: Source, plane: Plane, count: Int) -> Bool {
  @is_good and has_read(@at, @means, source.first, plane.items(), count)
}

proof fn item_reads_back(source: Source, plane: Plane, state: State, count: Int) {
  items = plane.items()

  require source.has(plane), state.has_read(source, plane, count), 0 <= count < items.size
  require 0 <= items[count].model < model_count

  next = state.with_number(source.bytes, items[count].model)
  claim next.number == items[count].number and next.has_read(source, plane, count + 1)

  unfold source.has(plane)
  k = low_bits_for(mean_after(items, count, items[count].model))
  codes_are_there(source.bytes, source.first, items, count + 1)
  rice.code_reads_back(source.bytes, state.at, items[count].number, k)
  unfold has_read(next.at, next.means, source.first, items, count + 1)
}

// The lengths of the next run of echoes have been read, or the last run of background.
spec fn State.awaits_run(self, source: Source, plane: Plane, i: Int) -> Bool {
  (start, size) = (plane.next_echo(i), plane.levels.size)
  @start == start - plane.speeds
    and @end == plane.run_end(start) - plane.speeds
    and @has_read(source, plane, plane.count_before(i) + if start == size { 1 } else { 2 })
}

// What the state is after this many cells.
spec fn State.follows(self, source: Source, plane: Plane, count: Int) -> Bool {
  i = plane.speeds + count
  @level == plane.level(i - 1)
    and if count == 0 or plane.is_echo(i - 1) {
      @start < count
        and @end == plane.latest_end(i) - plane.speeds
        and @has_read(source, plane, plane.count_before(i))
    } else {
      @awaits_run(source, plane, i)
    }
}

proof fn run_reads_back(source: Source, plane: Plane, cell: Int) {
  (i, state) = (plane.speeds + cell, source.at_cell(cell))

  require source.has(plane),
    0 <= cell < source.cells,
    source.after(cell).follows(source, plane, cell)

  claim state.level == plane.level(i - 1)
  claim if plane.is_echo(i - 1) and plane.is_echo(i) {
    state == source.after(cell)
  } else {
    state.awaits_run(source, plane, i)
  }

  (before, start, count) = (source.after(cell), plane.next_echo(i), plane.count_before(i))
  if cell == 0 or (plane.is_echo(i - 1) and not plane.is_echo(i)) {
    background_is_passed(plane, i, start)
    if start == plane.levels.size { last_item(plane) } else { items_of_echo(plane, start) }
    item_reads_back(source, plane, before, count)
  }
}

proof fn cell_reads_back(source: Source, plane: Plane, cell: Int) {
  i = plane.speeds + cell

  require source.has(plane),
    0 <= cell < source.cells,
    source.after(cell).follows(source, plane, cell)
  require source.after(cell + 1 - source.speeds).level == plane.level(cell)

  claim source.after(cell + 1).follows(source, plane, cell + 1)

  unfold source.has(plane)
  run_reads_back(source, plane, cell)
  if plane.is_echo(i) {
    items_of_echo(plane, i)
    item_reads_back(source, plane, source.at_cell(cell), plane.count_before(i + 1) - 1)
  }
}

proof fn cells_read_back(source: Source, plane: Plane, count: Int) {
  require source.has(plane), 0 <= count <= source.cells
  decreases count
  claim source.after(count).follows(source, plane, count)

  if count == 0 {} else {
    cells_read_back(source, plane, count - 1)
    if count > source.speeds { cells_read_back(source, plane, count - source.speeds) }

    cell_reads_back(source, plane, count - 1)
  }
}

proof fn number_ignores_rest(state: State, bytes: [u8], longer: [u8], model: Int) {
  require rice.is_prefix(bytes, longer), 0 <= model < state.means.size
  require state.with_number(bytes, model).is_good
  claim state.with_number(longer, model) == state.with_number(bytes, model)

  rice.code_ignores_rest(bytes, longer, state.at, low_bits_for(state.means[model]))
}

// Levels that are good are read the same with more bytes after them.
pub proof fn levels_ignore_rest(source: Source, longer: Source, count: Int) {
  require rice.is_prefix(source.bytes, longer.bytes),
    longer == Source { ..source, bytes: longer.bytes }
  require source.after(count).is_good, count >= 0
  decreases count
  claim every done in -source.speeds..count + 1 { longer.after(done) == source.after(done) }

  if count > 0 {
    state = source.at_cell(count - 1)
    levels_ignore_rest(source, longer, count - 1)
    prove longer.after(count) == source.after(count) by {
      if count - 1 >= state.start {
        guess = guess_from(Int(state.level) + source.after(count - source.speeds).level)
        number_ignores_rest(state, source.bytes, longer.bytes, model_for(guess))
      }
    }
  }
}
