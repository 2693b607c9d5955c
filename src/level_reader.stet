// Reads a payload's runs and levels, and turns them into powers.
//
// Each level's code depends on the level before it, so this is one long chain, and its speed is
// set by how few instructions a level takes. If a scale's levels fit in a byte, as they do for
// errors from about 4% up, tables do much of the work.
part proofs/level_reader

import ./grid { Extent }
import ./level_code { Source, State, background_model, echo_model, model_count, model_for }
import ./rice {
  Malformed, Model, Reader, code_end, guess_from, learned, low_bits_for, number_at, unfold,
}
import ./rounding
import ./scale { Bucket, Level, Scale }

// Rows are read in batches of about this many cells, which stay in the fastest cache.
const batch_cells = 2048

// A level's model is chosen by the bit width of its guess. That's from 0 to 16 on a *wide* scale,
// and from 0 to 8 on a *narrow* one, whose levels fit in a byte.
const wide_models = 17
const narrow_models = 9

pub spec fn source_at(reader: Reader, distances: Int, speeds: Extent, scale: Scale) -> Source {
  Source {
    bytes: reader.bytes,
    first: reader.at(),
    speeds,
    cells: distances * speeds,
    levels: scale.buckets.size,
  }
}

// Whatever the bits are, a cell has its row's floor or the value of a level on the scale. If
// they're good, that's the level that they give it.
pub spec fn is_power_of(
  power: u32,
  cell: Int,
  source: Source,
  floors: [u32],
  buckets: [Bucket],
) -> Bool {
  opaque
  any level in 0..buckets.size {
    (not source.is_good() or level == source.level(cell))
      and if level == 0 {
        floors.get(cell / source.speeds) == some(power)
      } else {
        power == buckets[level].value
      }
  }
}

// Returns each cell's power, given that of each row's background.
pub fn read(edit reader: Reader, floors: [u32], speeds: Extent, scale: Scale) -> List<u32>
    fails Malformed {
  spec source = source_at(old reader, floors.size, speeds, scale)

  require floors.size <= 65_535
  claim if succeeds { result.size == floors.size * speeds }
  claim if succeeds {
    every cell, power in result { is_power_of(power, cell, source, floors, scale.buckets) }
  }

  claim if source.is_good() {
    succeeds and reader.bytes == source.bytes and reader.at() == source.after(source.cells).at
  }

  if scale.buckets.size > off_scale {
    read_wide(edit reader, floors, speeds, scale.buckets, proof_only(source))
  } else {
    read_narrow(edit reader, floors, speeds, scale.buckets, proof_only(source))
  }
}

// Reading starts at the reader, for this grid and scale.
spec fn is_source(
  source: Source,
  reader: Reader,
  floors: [u32],
  speeds: Extent,
  buckets: [Bucket],
) -> Bool {
  floors.size <= 65_535
    and buckets.size >= 1
    and source == Source {
      bytes: reader.bytes,
      first: reader.at(),
      speeds,
      cells: floors.size * speeds,
      levels: buckets.size,
    }
}

inline fn read_wide(
  edit reader: Reader,
  floors: [u32],
  speeds: Extent,
  buckets: [Bucket],
  source: ProofOnly<Source>,
) -> List<u32> fails Malformed {
  proved require is_source(source, reader, floors, speeds, buckets)
  claim never panics
  claim if succeeds {
    result.size == source.cells and is_read(result, result.size, source, floors, buckets)
  }

  claim if source.is_good() {
    succeeds and is_at(reader, source, source.after(source.cells))
  }

  var models = [Model {}; wide_models]
  var runs = RunReader { cells_left: floors.size * speeds }, row: Size = 0
  var levels = List.filled(speeds, Level(0)), power = List<u32>()
  power.reserve_exact(floors.size * speeds)
  prove every count in -speeds..1 { source.after(count).level == 0 } by {
    unfold source.after(count)
  }

  proof unfold source.after(0)
  while row < floors.size {
    invariant row <= floors.size
      and power.size == row * speeds
      and is_read(power, power.size, source, floors, buckets)
    invariant runs.has_reached(0, 0)
      and runs.cells_left == source.cells - power.size
      and levels.size >= speeds
    invariant if source.is_good() {
      runs.is_at(source.after(power.size), power.size)
        and is_at(reader, source, source.after(power.size))
        and has_models(models, source.after(power.size))
        and every i, level in levels { level == source.level(power.size - levels.size + i) }
    }

    start = power.size
    batch: ProofOnly<Batch> = proof_only(Batch { source, base: start })
    row = next_batch(floors, row, speeds, Level(0), edit levels, edit power)
    spec (flat_levels, flat) = (levels, power)
    proof mul_monotonic(row, floors.size, speeds)
    read_wide_batch(
      edit reader,
      edit runs,
      edit models,
      buckets,
      edit levels[..],
      edit power[start..],
      batch,
    )
    proof batch_is_read(
      batch,
      levels,
      power,
      flat_levels,
      flat,
      floors,
      buckets,
      values_of(buckets),
    )
  }

  power
}

inline fn read_narrow(
  edit reader: Reader,
  floors: [u32],
  speeds: Extent,
  buckets: [Bucket],
  source: ProofOnly<Source>,
) -> List<u32> fails Malformed {
  proved require is_source(source, reader, floors, speeds, buckets), buckets.size <= off_scale
  claim never panics
  claim if succeeds {
    result.size == source.cells and is_read(result, result.size, source, floors, buckets)
  }

  claim if source.is_good() {
    succeeds and is_at(reader, source, source.after(source.cells))
  }

  var tables = first_tables
  for level, bucket in buckets {
    invariant every done in 0..level { tables.values[done] == buckets[done].value }

    tables.values[level] = bucket.value
  }

  var runs = RunReader { cells_left: floors.size * speeds }, row: Size = 0
  var levels = List.filled(speeds, u8(0)), power = List<u32>()
  power.reserve_exact(floors.size * speeds)
  prove every count in -speeds..1 { source.after(count).level == 0 } by {
    unfold source.after(count)
  }

  proof unfold source.after(0)
  while row < floors.size {
    invariant row <= floors.size
      and power.size == row * speeds
      and is_read(power, power.size, source, floors, buckets)
    invariant runs.has_reached(0, 0)
      and runs.cells_left == source.cells - power.size
      and levels.size >= speeds
    invariant if source.is_good() {
      runs.is_at(source.after(power.size), power.size)
        and is_at(reader, source, source.after(power.size))
        and tables.is_at(source.after(power.size))
        and every i, level in levels { level == source.level(power.size - levels.size + i) }
    }

    start = power.size
    batch: ProofOnly<Batch> = proof_only(Batch { source, base: start })
    row = next_batch(floors, row, speeds, u8(0), edit levels, edit power)
    spec (flat_levels, flat) = (levels, power)
    proof mul_monotonic(row, floors.size, speeds)
    read_narrow_batch(
      edit reader,
      edit runs,
      edit tables,
      edit levels[..],
      edit power[start..],
      batch,
    )
    prove if source.is_good() {
      every level in levels { level < buckets.size }
    } by {
      levels_are_on_scale(batch, levels, power.size - start)
    }

    if highest(levels) >= buckets.size { fail Malformed {} }
    proof batch_is_read(batch, levels, power, flat_levels, flat, floors, buckets, tables.values)
  }

  power
}

// Starts the next batch at `row`, and returns the row after it. Its powers are the floors, and its
// levels are 0, and follow those of the row above.
inline fn next_batch<T: Plain>(
  floors: [u32],
  row: Size,
  speeds: Extent,
  zero: T,
  edit levels: List<T>,
  edit power: List<u32>,
) -> Size {
  spec start = (old power).size

  proved require row < floors.size <= 65_535, power.size == row * speeds, levels.size >= speeds
  claim never panics
  claim row < result <= floors.size
    and power.size == result * speeds
    and start < power.size
    and power[..start] == old power
  claim every cell in start..power.size { floors.get(cell / speeds) == some(power[cell]) }
  claim levels.size == speeds + power.size - start
  claim every i, level in levels {
    identical(level, if i < speeds { (old levels)[(old levels).size - speeds + i] } else { zero })
  }

  end_row = min(row + batch_cells.ceil_div(speeds), floors.size)
  levels.remove_range(0, levels.size - speeds)
  levels.grow_by((end_row - row) * speeds, zero)
  for next in row..end_row {
    invariant power.size == next * speeds and start <= power.size and power[..start] == old power

    power.grow_by(speeds, floors[next])
  }

  end_row
}

// Reads the lengths of the runs. Positions count from the current batch's first cell.
type RunReader {
  cells_left: Int,
  // The latest run of echoes. At first there's none, which ends just before the grid.
  start: Int = -1,
  end: Int = -1,
  background: Model = Model {},
  echoes: Model = Model {},
} where end >= -1

// The runs have got as far as this cell of the batch.
spec fn RunReader.has_reached(self, done: Int, size: Int) -> Bool {
  -1 <= @start <= @end <= 1 << 35
    and 0 <= done <= min(@end + 1, size)
    and size <= @cells_left <= 1 << 32
    and (done <= @end or done == 0)
}

// Passes over any background from `done` on, and returns the first cell and the end of the echoes
// that follow in this batch.
inline fn RunReader.next(
  edit self,
  edit reader: Reader,
  done: Size,
  size: Size,
  batch: ProofOnly<Batch>,
) -> (Size, Size) fails Malformed {
  spec source = batch.source

  proved require done < size,
    @has_reached(done, size),
    @cells_left == source.cells - batch.base,
    batch.base >= 0
  proved require if source.is_good() {
    @is_at(batch.after(done), batch.base) and is_at(reader, source, batch.after(done))
  }

  claim never panics
  claim if succeeds {
    done <= result.0 <= result.1
      and done < result.1
      and @has_reached(result.1, size)
      and @cells_left == old @cells_left
  }

  claim if source.is_good() {
    succeeds
      and (every cell in batch.base + done..batch.base + result.0 { source.level(cell) == 0 })
      and batch.is_run(result.0, result.1)
      and is_at(reader, source, batch.during(result.0, result.1))
      and has_same_means(batch.during(result.0, result.1), batch.after(done))
      and @is_at(batch.after(result.1), batch.base)
  }

  spec cell = batch.base + done
  proof if source.is_good() { was_good(source, cell) }

  if @end <= done {
    reader.refill()
    @start = @end + 1 + @background.read(edit reader)
    @end = if @start == @cells_left { @start } else { @start + 1 + @echoes.read(edit reader) }
  }

  prove if source.is_good() {
    @is_at(source.at_cell(cell), batch.base)
      and is_at(reader, source, source.at_cell(cell))
      and has_same_means(source.at_cell(cell), batch.after(done))
  }

  (first, end) = (min(max(@start, done), size), min(@end, size))
  proof if source.is_good() {
    if done < first { background_reads_nothing(source, cell, batch.base + first) }
    if first < end {
      echoes_keep_run(source, batch.base + first, batch.base + end)
    }
  }

  (first, end)
}

// Makes positions count from the next batch.
inline fn RunReader.end_batch(edit self, reader: Reader, size: Size, batch: ProofOnly<Batch>)
    fails Malformed {
  spec source = batch.source

  proved require size >= 1,
    @has_reached(size, size),
    @cells_left == source.cells - batch.base,
    batch.base >= 0
  proved require if source.is_good() {
    @is_at(batch.after(size), batch.base) and is_at(reader, source, batch.after(size))
  }

  claim never panics
  claim if succeeds { @has_reached(0, 0) and @cells_left == old @cells_left - size }
  claim if source.is_good() { succeeds and @is_at(batch.after(size), batch.base + size) }

  proof if source.is_good() {
    was_good(source, batch.base + size)
    stays_inside(source, batch.base + size)
  }

  if @end > @cells_left or reader.is_past_end() { fail Malformed {} }
  @cells_left -= size
  @start = max(@start - size, 0)
  @end -= size
}

simd fn read_wide_batch(
  edit reader: Reader,
  edit runs: RunReader,
  edit models: [Model; wide_models],
  buckets: [Bucket],
  edit levels: [Level],
  edit power: [u32],
  batch: ProofOnly<Batch>,
) fails Malformed {
  spec source = batch.source

  require levels.size > power.size
  proved require power.size >= 1,
    levels.size == source.speeds + power.size,
    source.levels == buckets.size
  proved require runs.has_reached(0, power.size),
    runs.cells_left == source.cells - batch.base,
    batch.base >= 0
  proved require if source.is_good() {
    runs.is_at(batch.after(0), batch.base)
      and is_at(reader, source, batch.after(0))
      and has_models(models, batch.after(0))
      and batch.has_levels(levels, 0)
  }

  claim never panics
  claim if succeeds {
    is_filled(levels, power, old levels, old power, values_of(buckets))
  }

  claim if succeeds {
    runs.has_reached(0, 0) and runs.cells_left == old runs.cells_left - power.size
  }

  claim if source.is_good() {
    succeeds
      and runs.is_at(batch.after(power.size), batch.base + power.size)
      and is_at(reader, source, batch.after(power.size))
      and has_models(models, batch.after(power.size))
      and batch.has_levels(levels, power.size)
  }

  // Local copies stay in registers.
  var local = runs, bits = reader, done: Size = 0
  while done < power.size {
    invariant local.has_reached(done, power.size) and local.cells_left == runs.cells_left
    invariant if source.is_good() {
      local.is_at(batch.after(done), batch.base)
        and is_at(bits, source, batch.after(done))
        and has_models(models, batch.after(done))
        and batch.has_levels(levels, done)
    }

    (first, end) = local.next(edit bits, done, power.size, batch)
    if end <= done { fail Malformed {} }  // It never is, but this shows a build that the loop ends.
    read_wide_run(edit bits, edit models, buckets, edit levels, edit power, first, end, batch)
    done = end
  }

  local.end_batch(bits, power.size, batch)
  (runs, reader) = (local, bits)
}

inline fn read_wide_run(
  edit reader: Reader,
  edit models: [Model; wide_models],
  buckets: [Bucket],
  edit levels: [Level],
  edit power: [u32],
  first: Size,
  end: Size,
  batch: ProofOnly<Batch>,
) fails Malformed {
  spec source = batch.source

  proved require first <= end <= power.size,
    levels.size == source.speeds + power.size,
    source.levels == buckets.size
  proved require if source.is_good() {
    batch.is_run(first, end)
      and batch.has_levels(levels, first)
      and is_at(reader, source, batch.during(first, end))
      and has_models(models, batch.during(first, end))
  }

  claim never panics
  claim if succeeds {
    is_filled(levels, power, old levels, old power, values_of(buckets))
  }

  claim if source.is_good() {
    succeeds
      and batch.has_levels(levels, end)
      and is_at(reader, source, batch.after(end))
      and has_models(models, batch.after(end))
  }

  speeds = levels.size - power.size
  var before = levels[speeds + first - 1]
  for cell in first..end {
    invariant is_filled(levels, power, old levels, old power, values_of(buckets))
      and before == levels[speeds + cell - 1]
    invariant if source.is_good() {
      batch.is_run(cell, end)
        and batch.has_levels(levels, cell)
        and is_at(reader, source, batch.during(cell, end))
        and has_models(models, batch.during(cell, end))
    }

    proof if source.is_good() { echo_is_read(batch, cell, end) }
    guess = guess_from(Int(before) + levels[cell])
    reader.refill()
    code = models[guess.bit_width()].read(edit reader)
    before = Level.of(1 + Int(unfold(code, guess))) else fail Malformed {}
    power[cell] = (buckets.get(before) else fail Malformed {}).value
    levels[speeds + cell] = before
  }
}

// Stands for any level that's too large for a byte.
const off_scale = 255

// Two levels of a byte add up to less than this.
const sum_limit = 512

// `fold` gives at most twice the guess, or else the value itself, so a narrow scale's codes are all
// under this.
const code_limit = 512

// `set_low_bits` takes this many sums at a time, as one vector, and may run past the last.
const sum_lanes = 32
const padded_sums = sum_limit + sum_lanes

type LowBits = u8 where it < 32
type ModelIndex = u8 where it < narrow_models

// A model's scaled mean, less the sixteenth that it drops before its next number. A scaled mean is
// under sixteen times the limit on its numbers, and this is fifteen sixteenths of one.
type KeptMean = u32 where it <= 15 * code_limit

// Where a guess's 256 levels start in `Unfolding`.
type GuessOffset = u16 where it <= 255 * 256

// The level for each guess and each code under 256, in order of guess. Larger codes are rare.
type Unfolding { levels: [u8; 1 << 16] }
  claim every i, level in @levels { level == narrow_level(u32(i % 256), u16(i / 256)) }

const unfolded = Unfolding.new()

fn Unfolding.new() -> Unfolding {
  var levels = [u8(0); 1 << 16]
  for i, edit level in levels { level = narrow_level(u32(i % 256), u16(i / 256)) }
  Unfolding { levels }
}

inline fn narrow_level(code: u32, guess: u16) -> u8 {
  u8(min(1 + Int(unfold(code, guess)), off_scale))
}

// The first three are indexed by the sum of the level before a cell and the one a row above. The
// defaults are a new `Model`'s, whose scaled mean of 64 gives 2 low bits and keeps 60.
type Tables {
  low_bits: [LowBits; padded_sums] = [2; padded_sums],
  models: [ModelIndex; padded_sums],
  offsets: [GuessOffset; sum_limit],
  means: [KeptMean; narrow_models] = [60; narrow_models],
  values: [u32; 256] = [0; 256],
}
  claim is_laid_out(@models, @offsets, sum_limit)

const first_tables = Tables.new()

fn Tables.new() -> Tables {
  var models = [ModelIndex(0); padded_sums], offsets = [GuessOffset(0); sum_limit]
  for sum in 0..sum_limit {
    models[sum] = u8(guess_from(sum).bit_width())
    offsets[sum] = 256 * guess_from(sum)
  }

  Tables { models, offsets }
}

simd fn read_narrow_batch(
  edit reader: Reader,
  edit runs: RunReader,
  edit tables: Tables,
  edit levels: [u8],
  edit power: [u32],
  batch: ProofOnly<Batch>,
) fails Malformed {
  spec source = batch.source

  require levels.size > power.size
  proved require power.size >= 1,
    levels.size == source.speeds + power.size,
    source.levels <= off_scale
  proved require runs.has_reached(0, power.size),
    runs.cells_left == source.cells - batch.base,
    batch.base >= 0
  proved require if source.is_good() {
    runs.is_at(batch.after(0), batch.base)
      and is_at(reader, source, batch.after(0))
      and tables.is_at(batch.after(0))
      and batch.has_levels(levels, 0)
  }

  claim never panics
  claim if succeeds {
    is_filled(levels, power, old levels, old power, tables.values)
  }

  claim if succeeds {
    runs.has_reached(0, 0) and runs.cells_left == old runs.cells_left - power.size
  }

  claim if source.is_good() {
    succeeds
      and runs.is_at(batch.after(power.size), batch.base + power.size)
      and is_at(reader, source, batch.after(power.size))
      and tables.is_at(batch.after(power.size))
      and batch.has_levels(levels, power.size)
  }

  // Local copies stay in registers.
  var local = runs, bits = reader, done: Size = 0
  while done < power.size {
    invariant local.has_reached(done, power.size) and local.cells_left == runs.cells_left
    invariant if source.is_good() {
      local.is_at(batch.after(done), batch.base)
        and is_at(bits, source, batch.after(done))
        and tables.is_at(batch.after(done))
        and batch.has_levels(levels, done)
    }

    (first, end) = local.next(edit bits, done, power.size, batch)
    if end <= done { fail Malformed {} }  // It never is, but this shows a build that the loop ends.
    read_narrow_run(edit bits, edit tables, edit levels, edit power, first, end, batch)
    done = end
  }

  local.end_batch(bits, power.size, batch)
  (runs, reader) = (local, bits)
}

// The reader and the tables are at this cell of a run, and the levels before it are in place.
spec fn is_in_run(
  reader: Reader,
  tables: Tables,
  levels: [u8],
  batch: Batch,
  cell: Int,
  end: Int,
) -> Bool {
  not batch.source.is_good()
    or (batch.is_run(cell, end)
      and batch.has_levels(levels, cell)
      and is_at(reader, batch.source, batch.during(cell, end))
      and tables.is_at(batch.during(cell, end)))
}

// These two only affect speed, since a read refills for itself when it has to. A refill has 57
// bits, and a level takes about 6 at an error of 5%, so six levels nearly always fit.
const levels_per_refill = 6

// Counting only pays in a long run, since the processor may mispredict whether to start. Anything
// from this to 32 is about as fast, and 6 was slower on noise that's just over its ceiling.
const long_run = 16

inline fn read_narrow_run(
  edit reader: Reader,
  edit tables: Tables,
  edit levels: [u8],
  edit power: [u32],
  first: Size,
  end: Size,
  batch: ProofOnly<Batch>,
) fails Malformed {
  proved require first <= end <= power.size,
    levels.size == batch.source.speeds + power.size,
    batch.source.levels <= off_scale
  proved require is_in_run(reader, tables, levels, batch, first, end)
  claim never panics
  claim if succeeds {
    is_filled(levels, power, old levels, old power, tables.values)
      and is_in_run(reader, tables, levels, batch, end, end)
  }

  claim if batch.source.is_good() { succeeds }

  speeds = levels.size - power.size
  var before = levels[speeds + first - 1], at = first

  // A long run is refilled on a count, which the processor can predict.
  while at + long_run <= end {
    invariant first <= at <= end and before == levels[speeds + at - 1]
    invariant is_filled(levels, power, old levels, old power, tables.values)
      and is_in_run(reader, tables, levels, batch, at, end)

    proof if batch.source.is_good() { echo_is_read(batch, at, end) }
    reader.refill()
    spec from = at
    for done in 0..levels_per_refill {
      invariant at == from + done and before == levels[speeds + at - 1]
      invariant is_filled(levels, power, old levels, old power, tables.values)
        and is_in_run(reader, tables, levels, batch, at, end)

      before = tables.read_level(edit reader, Int(levels[at]) + before, batch, at, end)
      (levels[speeds + at], power[at]) = (before, tables.values[before])
      at += 1
    }
  }

  for cell in at..end {
    invariant is_filled(levels, power, old levels, old power, tables.values)
      and is_in_run(reader, tables, levels, batch, cell, end)

    before = tables.read_level(edit reader, Int(levels[cell]) + before, batch, cell, end)
    (levels[speeds + cell], power[cell]) = (before, tables.values[before])
  }
}

// Does what `Model.read` and `unfold` would, for a cell of a run.
inline fn Tables.read_level(
  edit self,
  edit reader: Reader,
  sum: Int,
  batch: ProofOnly<Batch>,
  cell: Size,
  end: Size,
) -> u8 fails Malformed {
  spec source = batch.source

  require 0 <= sum < sum_limit
  proved require cell < end, source.levels <= off_scale
  proved require if source.is_good() {
    batch.is_run(cell, end)
      and guess_from(sum) == batch.guess(cell)
      and is_at(reader, source, batch.during(cell, end))
      and @is_at(batch.during(cell, end))
  }

  claim never panics
  claim if succeeds { result >= 1 }
  claim if source.is_good() {
    succeeds
      and result == source.level(batch.base + cell)
      and batch.is_run(cell + 1, end)
      and is_at(reader, source, batch.during(cell + 1, end))
      and @is_at(batch.during(cell + 1, end))
  }

  proof {
    model_has_its_sums(sum)
    if source.is_good() { echo_is_read(batch, cell, end) }
  }

  k = Int(@low_bits[sum])
  code = reader.code(k)
  var level = u8(0)
  if code < 256 {
    proof table_unfolds(guess_from(sum), code)
    level = unfolded.levels[Int(@offsets[sum])..][code]
  } else {
    if code >= code_limit { fail Malformed {} }
    level = narrow_level(u32(code), guess_from(sum))
  }

  model = @models[sum]
  mean = @means[model] + u32(code)
  prove if source.is_good() { mean == batch.during(cell + 1, end).mean(32 - model) }
  dropped = mean >> 4
  @means[model] = mean - dropped
  prove (dropped >> 1).bit_width() == low_bits_for(mean)
    and (dropped >> k != 1 or low_bits_for(mean) == k)
  if dropped >> k != 1 { @set_low_bits(model, u8((dropped >> 1).bit_width())) }

  level
}

// A model's sums are next to each other, since a guess is half of a sum, less one. Its low bits
// change for about one code in 25.
inline fn Tables.set_low_bits(edit self, model: ModelIndex, low_bits: LowBits) {
  claim never panics
  claim every sum in 0..sum_limit {
    @low_bits[sum] == if @models[sum] == model { low_bits } else { (old @low_bits)[sum] }
  }

  var start = if model == 0 { 0 } else { (1 << model) + 2 }

  while start < min((2 << model) + 2, sum_limit) {
    for k in 0..sum_lanes {
      @low_bits[start + k] = if @models[start + k] == model {
        low_bits
      } else {
        @low_bits[start + k]
      }
    }

    start += sum_lanes
  }
}

simd fn highest(levels: [u8]) -> u8 {
  claim (result == 0 or levels.has(result)) and every level in levels { level <= result }

  var found = u8(0)
  for level in levels { found = max(found, level) }
  found
}
