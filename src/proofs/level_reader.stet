part of level_reader

// Why the batches' loops follow the source's states.

// A source, and the cell that a batch begins with.
spec data Batch { source: Source, base: Int }

spec fn Batch.after(self, count: Int) -> State { @source.after(@base + count) }

// The state at a cell of a run of echoes that ends at `end`, or after the run.
spec fn Batch.during(self, cell: Int, end: Int) -> State {
  if cell < end { @source.at_cell(@base + cell) } else { @after(cell) }
}

// From this cell up to `end`, all are echoes of one run.
spec fn Batch.is_run(self, cell: Int, end: Int) -> Bool {
  state = @source.at_cell(@base + cell)
  cell >= end
    or (0 <= @base and state.start <= @base + cell and @base + end <= min(state.end, @source.cells))
}

// The levels are those of the row above and of the first few cells, and then 0s.
spec fn Batch.has_levels(self, levels: [Int], done: Int) -> Bool {
  speeds = @source.speeds
  every i, level in levels {
    level == if i < speeds + done { @source.level(@base - speeds + i) } else { 0 }
  }
}

spec fn is_at(reader: Reader, source: Source, state: State) -> Bool {
  reader.bytes == source.bytes and reader.at() == state.at
}

spec fn RunReader.is_at(self, state: State, base: Int) -> Bool {
  max(@start, 0) == max(state.start - base, 0)
    and @end == state.end - base
    and @background.scaled_mean == state.mean(background_model)
    and @echoes.scaled_mean == state.mean(echo_model)
}

// The two have the same means for levels.
spec fn has_same_means(a: State, b: State) -> Bool {
  every model in 2..model_count { a.mean(model) == b.mean(model) }
}

spec fn has_same_run(a: State, b: State) -> Bool {
  a.start == b.start
    and a.end == b.end
    and a.mean(background_model) == b.mean(background_model)
    and a.mean(echo_model) == b.mean(echo_model)
}

// What's possible in the end was possible all along.
proof fn was_good(source: Source, count: Int) {
  require source.is_good(), 0 <= count <= source.cells
  decreases source.cells - count
  claim source.after(count).is_good and (count == source.cells or source.at_cell(count).is_good)

  if count < source.cells { was_good(source, count + 1) }
}

spec fn is_inside(state: State, source: Source) -> Bool {
  state.at <= 8 * source.bytes.size and state.end <= max(source.cells, -1)
}

proof fn stays_inside(source: Source, count: Int) {
  require 0 <= count
  decreases count
  claim if source.after(count).is_good { is_inside(source.after(count), source) }
  claim if source.at_cell(count).is_good { is_inside(source.at_cell(count), source) }

  if count > 0 { stays_inside(source, count - 1) }
}

// Background reads nothing.
proof fn background_reads_nothing(source: Source, first: Int, end: Int) {
  state = source.at_cell(first)

  require 0 <= first < end <= state.start, state.start <= state.end
  decreases end - first

  claim source.after(end) == State { ..state, level: 0 }
    and (end >= state.end or source.at_cell(end) == source.after(end))
  claim every cell in first..end { source.level(cell) == 0 }

  if first < end - 1 { background_reads_nothing(source, first, end - 1) }
}

// Echoes leave the run as it is.
proof fn echoes_keep_run(source: Source, first: Int, end: Int) {
  state = source.at_cell(first)

  require 0 <= first < end <= state.end, state.start <= first
  decreases end - first

  claim has_same_run(source.after(end), state)
    and (end >= state.end or source.at_cell(end) == source.after(end))

  if first < end - 1 { echoes_keep_run(source, first, end - 1) }
}

spec fn Batch.guess(self, cell: Int) -> u16 {
  guess_from(Int(@source.level(@base + cell - 1)) + @source.level(@base + cell - @source.speeds))
}

// What reading one echo does.
proof fn echo_is_read(batch: Batch, cell: Int, end: Int) {
  (source, guess) = (batch.source, batch.guess(cell))

  require source.is_good(), 0 <= cell < end, batch.is_run(cell, end)

  (state, next, model) = (batch.during(cell, end), batch.during(cell + 1, end), model_for(guess))
  k = low_bits_for(state.mean(model))
  number = number_at(source.bytes, state.at, k)
  claim state.at <= 8 * source.bytes.size
    and next.at == code_end(source.bytes, state.at, k)
    and batch.is_run(cell + 1, end)
  claim number < 1 << 32
    and source.level(batch.base + cell) == 1 + unfold(u32(number), guess)
    and source.level(batch.base + cell) < source.levels
  claim every other in 0..model_count {
    next.mean(other)
      == if other == model { learned(state.mean(model), u32(number)) } else { state.mean(other) }
  }

  at = batch.base + cell
  was_good(source, at + 1)
  echoes_keep_run(source, at, at + 1)
  prove state.level == source.level(at - 1)
}

// Each cell is as it was, or has a level that isn't background, and that level's value.
spec fn is_filled(
  levels: [Int],
  power: [u32],
  old_levels: [Int],
  old_power: [u32],
  values: [u32],
) -> Bool {
  speeds = levels.size - power.size
  speeds >= 0
    and old_levels.size == levels.size
    and old_power.size == power.size
    and every i in 0..power.size {
      level = levels[speeds + i]
      (level == old_levels[speeds + i] and power[i] == old_power[i])
        or (1 <= level < values.size and power[i] == values[level])
    }
}

spec fn values_of(buckets: [Bucket]) -> [u32] {
  opaque

  claim result.size == buckets.size
    and every level in 0..buckets.size { result[level] == buckets[level].value }

  buckets.map(bucket => bucket.value)
}

// The first few cells have their powers.
spec fn is_read(power: [u32], done: Int, source: Source, floors: [u32], buckets: [Bucket]) -> Bool {
  done <= power.size
    and every cell in 0..done { is_power_of(power[cell], cell, source, floors, buckets) }
}

// The last rows have only their floors so far, and no levels.
spec fn is_flat(levels: [Int], power: [u32], start: Int, floors: [u32], speeds: Extent) -> Bool {
  0 <= start < power.size
    and levels.size == speeds + power.size - start
    and (every cell in start..power.size { floors.get(cell / speeds) == some(power[cell]) })
    and every i in speeds..levels.size { levels[i] == 0 }
}

proof fn batch_is_read(
  batch: Batch,
  levels: [Int],
  power: [u32],
  flat_levels: [Int],
  flat: [u32],
  floors: [u32],
  buckets: [Bucket],
  values: [u32],
) {
  (source, start) = (batch.source, batch.base)

  require is_flat(flat_levels, flat, start, floors, source.speeds),
    is_read(flat, start, source, floors, buckets)
  require power.size == flat.size, power[..start] == flat[..start]
  require is_filled(levels, power[start..], flat_levels, flat[start..], values)
  require every level in levels[source.speeds..] { level < buckets.size }
  require every level in 0..min(buckets.size, values.size) { values[level] == buckets[level].value }
  require not source.is_good() or batch.has_levels(levels, power.size - start)

  claim is_read(power, power.size, source, floors, buckets)
}

spec fn has_models(models: [Model; wide_models], state: State) -> Bool {
  every width, model in models { model.scaled_mean == state.mean(32 - width) }
}

// The tables that never change.
spec fn is_laid_out(
  models: [ModelIndex; padded_sums],
  offsets: [GuessOffset; sum_limit],
  count: Int,
) -> Bool {
  every sum in 0..min(count, sum_limit) {
    models[sum] == guess_from(sum).bit_width() and offsets[sum] == 256 * guess_from(sum)
  }
}

spec fn Tables.is_at(self, state: State) -> Bool {
  (every width, kept in @means { kept == state.mean(32 - width) - state.mean(32 - width) / 16 })
    and every sum in 0..sum_limit {
      @low_bits[sum] == low_bits_for(state.mean(32 - @models[sum]))
    }
}

proof fn model_has_its_sums(sum: Int) {
  require 0 <= sum < sum_limit

  model = guess_from(sum).bit_width()
  claim 0 <= model < narrow_models
    and (model == 0 or (1 << model) + 2 <= sum)
    and sum < (2 << model) + 2
}

proof fn table_unfolds(guess: u16, code: Int) {
  require guess < 256, 0 <= code < 256
  claim unfolded.levels[256 * guess + code] == narrow_level(u32(code), guess)
}

proof fn levels_are_on_scale(batch: Batch, levels: [Int], size: Int) {
  source = batch.source

  require source.is_good(),
    source.levels >= 1,
    batch.has_levels(levels, size),
    batch.base + size <= source.cells

  claim every level in levels { level < source.levels }

  prove every i in 0..min(levels.size, source.speeds + size) { levels[i] < source.levels } by {
    count = batch.base - source.speeds + i + 1
    if count > 0 { was_good(source, count) }
  }
}
