part of payload

// The payload as plain definitions, and why it reads back as it was written.

spec fn series_code(items: [u8], row: Int) -> u32 {
  fold(items.get(row) else 0, items.get(row - 1) else 0)
}

spec fn series_mean(items: [u8], rows: Int) -> ScaledMean {
  if rows <= 0 {
    64
  } else {
    learned(series_mean(items, rows - 1), series_code(items, rows - 1))
  }
}

// The bits of the first few items of a series.
pub spec fn series_bits(items: [u8], rows: Int) -> [Bool] {
  if rows <= 0 { return [] }
  series_bits(items, rows - 1)
    + code_bits(series_code(items, rows - 1), low_bits_for(series_mean(items, rows - 1)))
}

// What gives a cell's power the range that it's stored in, if it's exact.
pub spec data Ranges { scale: Scale, ceilings: List<u32>, speeds: Extent }

spec fn Ranges.top(self, cell: Int) -> u32 {
  opaque
  @scale.bucket_for(ceiling_over(@ceilings, @speeds, cell)).high
}

spec fn Ranges.at(self, cell: Int, power: u32) -> Bucket {
  opaque

  claim result.low <= power <= result.high

  if power <= @top(cell) {
    Bucket { low: 0, value: 0, high: @top(cell) }
  } else {
    @scale.bucket_for(power)
  }
}

// Each cell from this one up to the row's end has its top.
spec fn Row.is_from(self, first: Int, ranges: Ranges) -> Bool {
  every cell in first..@end { ranges.top(cell) == @top }
}

// The cells that are stored exactly, with the powers and the ranges that they're stored from.
pub spec data ExactCells { cells: List<Size>, original: List<u32>, ranges: Ranges }

spec fn ExactCells.cell(self, i: Int) -> Int { @cells.get(i) else -1 }

spec fn ExactCells.gap(self, i: Int) -> u32 { u32.of(@cell(i) - @cell(i - 1) - 1) else 0 }

spec fn ExactCells.mean(self, count: Int) -> ScaledMean {
  if count <= 0 { 64 } else { learned(@mean(count - 1), @gap(count - 1)) }
}

spec fn ExactCells.gap_bits(self, i: Int) -> [Bool] { code_bits(@gap(i), low_bits_for(@mean(i))) }

spec fn ExactCells.power_bits(self, i: Int) -> [Bool] {
  power = @original.get(@cell(i)) else 0
  bucket = @ranges.at(@cell(i), power)
  bits_of(power - bucket.low, offset_bits(bucket))
}

// The bits of the count, and of the first few cells.
pub spec fn ExactCells.bits(self, count: Int) -> [Bool] {
  if count <= 0 { return code_bits(u32.of(@cells.size) else 0, 2) }
  @bits(count - 1) + @gap_bits(count - 1) + @power_bits(count - 1)
}

// How far reading a series has got, and whether all so far was possible.
spec data Series { at: Int, mean: ScaledMean, items: List<u8>, is_good: Bool }

spec fn series_in(bytes: [u8], first: Int, rows: Int) -> Series {
  opaque

  claim result.items.size == max(rows, 0) and (not result.is_good or result.at <= 8 * bytes.size)

  if rows <= 0 {
    return Series { at: first, mean: 64, items: [], is_good: first <= 8 * bytes.size }
  }

  Series { at, mean, items, is_good } = series_in(bytes, first, rows - 1)
  (found, end) = (number_at(bytes, at, low_bits_for(mean)), code_end(bytes, at, low_bits_for(mean)))
  code = u32.of(found) else 0
  item = unfold(code, items.last() else 0)
  Series {
    at: end,
    mean: learned(mean, code),
    items: items + [u8.of(item) else 0],
    is_good: is_good and code == found and item < 256 and end <= 8 * bytes.size,
  }
}

// The same for the exact cells.
pub spec data Reading { at: Int, mean: ScaledMean, next: Int, power: List<u32>, is_good: Bool }

spec fn Reading.after(self, bytes: [u8], ranges: Ranges, count: Int) -> Reading {
  opaque

  claim result.power.size == @power.size
    and (count <= 0 or not result.is_good or result.at <= 8 * bytes.size)

  if count <= 0 { return self }
  Reading { at, mean, next, power, is_good } = @after(bytes, ranges, count - 1)
  (found, middle) =
    (number_at(bytes, at, low_bits_for(mean)), code_end(bytes, at, low_bits_for(mean)))
  (gap, cell) = (u32.of(found) else 0, next + found)
  if not (0 <= cell < power.size) { return Reading { at, mean, next, power, is_good: false } }
  bucket = ranges.at(cell, power[cell])
  (exact, end) =
    (bucket.low + field_at(bytes, middle, offset_bits(bucket)), middle + offset_bits(bucket))
  Reading {
    at: end,
    mean: learned(mean, gap),
    next: cell + 1,
    power: power.with_item_at(cell, u32.of(exact) else 0),
    is_good: is_good and gap == found and exact <= bucket.high and end <= 8 * bytes.size,
  }
}

// A payload's bytes, and the shape and the tolerance that they're read for.
pub spec data Payload { bytes: List<u8>, distances: Extent, speeds: Extent, tolerance: Tolerance }

spec fn Payload.steps(self) -> Series {
  series_in(@bytes, 0, if @tolerance.multiple_percent is none { 0 } else { @distances })
}

spec fn Payload.has_good_steps(self) -> Bool {
  opaque
  @steps().is_good
    and every step in @steps().items { power_of_step(step) <= @tolerance.noise_ceiling }
}

spec fn Payload.ceiling(self, row: Int) -> u32 {
  step = @steps().items.get(row) else return @tolerance.noise_ceiling
  u32.of(power_of_step(step)) else 0
}

pub spec fn Payload.ceilings(self) -> [u32] {
  opaque

  claim result.size == @distances and every row, ceiling in result { ceiling == @ceiling(row) }

  range_list(0, @distances).map(row => @ceiling(row))
}

spec fn Payload.scale(self) -> Scale {
  opaque
  scale_for(@ceilings(), @tolerance)
}

spec fn Payload.ranges(self) -> Ranges {
  Ranges { scale: @scale(), ceilings: @ceilings(), speeds: @speeds }
}

spec fn Payload.floors(self) -> Series { series_in(@bytes, @steps().at, @distances) }

spec fn Payload.source(self) -> Source {
  Source {
    bytes: @bytes,
    first: @floors().at,
    speeds: @speeds,
    cells: @distances * @speeds,
    levels: @scale().buckets.size,
  }
}

spec fn Payload.rounded_at(self, cell: Int) -> u32 {
  level = @source().level(cell)
  if level == 0 {
    floor_at(@ceilings(), @floors().items, @speeds, cell)
  } else {
    @scale().buckets.get(level)?.value else 0
  }
}

spec fn Payload.rounded(self) -> [u32] {
  opaque

  claim result.size == @distances * @speeds
    and every cell, power in result { power == @rounded_at(cell) }

  range_list(0, @distances * @speeds).map(cell => @rounded_at(cell))
}

spec fn Payload.levels_end(self) -> Int { @source().after(@distances * @speeds).at }

spec fn Payload.exact_count(self) -> Int { number_at(@bytes, @levels_end(), 2) }

// The reading before any exact cell.
spec fn Payload.start(self) -> Reading {
  at = code_end(@bytes, @levels_end(), 2)
  is_good = @has_good_steps()
    and @floors().is_good
    and @source().is_good()
    and @exact_count() < 1 << 32
    and at <= 8 * @bytes.size
  Reading { at, mean: 64, next: 0, power: @rounded(), is_good }
}

// The reading of a payload that other bytes may follow.
pub spec fn Payload.first_reading(self) -> Reading {
  opaque
  end = @start().after(@bytes, @ranges(), @exact_count())
  Reading { ..end, is_good: end.is_good and is_padded(@bytes, end.at) }
}

// The reading of it all.
pub spec fn Payload.reading(self) -> Reading {
  opaque
  end = @start().after(@bytes, @ranges(), @exact_count())
  Reading { ..end, is_good: end.is_good and is_padding(@bytes, end.at) }
}

proof fn series_was_good(bytes: [u8], first: Int, rows: Int, all: Int) {
  require series_in(bytes, first, all).is_good, 0 <= rows <= all
  decreases all - rows
  claim series_in(bytes, first, rows).is_good

  if rows < all { series_was_good(bytes, first, rows + 1, all) }
}

proof fn cells_were_good(start: Reading, bytes: [u8], ranges: Ranges, count: Int, all: Int) {
  require start.after(bytes, ranges, all).is_good, 0 <= count <= all
  decreases all - count
  claim start.after(bytes, ranges, count).is_good

  if count < all { cells_were_good(start, bytes, ranges, count + 1, all) }
}

proof fn series_reads_back(bytes: [u8], first: Int, items: [u8], rows: Int) {
  require 0 <= rows <= items.size, has_bits(bytes, first, series_bits(items, rows))
  decreases rows
  claim series_in(bytes, first, rows) == Series {
    at: first + series_bits(items, rows).size,
    mean: series_mean(items, rows),
    items: items[..rows],
    is_good: true,
  }

  if rows > 0 {
    (earlier, code, k) = (
      series_bits(items, rows - 1),
      series_code(items, rows - 1),
      low_bits_for(series_mean(items, rows - 1)),
    )
    series_reads_back(bytes, first, items, rows - 1)
    rice.code_reads_back(bytes, first + earlier.size, code, k)
  }
}

// The cells before `next` that are listed have their exact power, and the others their rounded one.
spec fn ExactCells.is_patched(self, power: [u32], rounded: [u32], count: Int) -> Bool {
  0 <= count <= @cells.size
    and power.size == rounded.size
    and @original.size == rounded.size
    and every cell in 0..power.size {
      power[cell] == if @cells[..count].has(cell) { @original[cell] } else { rounded[cell] }
    }
}

proof fn cells_read_back(bytes: [u8], at: Int, exact: ExactCells, start: Reading, count: Int) {
  (ranges, original) = (exact.ranges, exact.original)

  require 0 <= count <= exact.cells.size,
    has_bits(bytes, at, exact.bits(count)),
    are_in_order(exact.cells, original.size),
    original.size <= 1 << 32
  require start.is_good,
    start.at == at + exact.bits(0).size,
    start.mean == 64,
    start.next == 0,
    start.power.size == original.size
  require every cell, power in original {
    ranges.at(cell, start.power[cell]) == ranges.at(cell, power)
  }

  decreases count

  reading = start.after(bytes, ranges, count)
  claim reading.is_good
    and reading.at == at + exact.bits(count).size
    and reading.mean == exact.mean(count)
    and reading.next == exact.cell(count - 1) + 1
  claim exact.is_patched(reading.power, start.power, count)

  if count > 0 {
    (earlier, i) = (exact.bits(count - 1), count - 1)
    cells_read_back(bytes, at, exact, start, i)
    rice.code_reads_back(bytes, at + earlier.size, exact.gap(i), low_bits_for(exact.mean(i)))
    (cell, before) = (exact.cells[i], start.after(bytes, ranges, i))
    bucket = ranges.at(cell, original[cell])
    prove before.next + exact.gap(i) == cell and ranges.at(cell, before.power[cell]) == bucket
    rice.field_reads_back(
      bytes,
      at + earlier.size + exact.gap_bits(i).size,
      original[cell] - bucket.low,
      offset_bits(bucket),
    )
    prove reading.is_good and reading.power == before.power.with_item_at(cell, original[cell])
  }
}

proof fn count_is_first(bytes: [u8], at: Int, exact: ExactCells, count: Int) {
  require has_bits(bytes, at, exact.bits(count)), count >= 0
  decreases count
  claim has_bits(bytes, at, exact.bits(0))

  if count > 0 { count_is_first(bytes, at, exact, count - 1) }
}

proof fn cells_are_few(cells: [Size], size: Int, i: Int) {
  require are_in_order(cells, size), 0 <= i < cells.size
  decreases i
  claim i <= cells[i] < size

  if i > 0 { cells_are_few(cells, size, i - 1) }
}

pub proof fn levels_make_a_plane(rounded: Rounded, original: Grid, scale: Scale, ceilings: [u32]) {
  require rounded.is_of(original, scale, ceilings)
  claim Plane { levels: rounded.levels, speeds: original.speeds }.is_valid()
    and every level in rounded.levels { level < scale.buckets.size }
}

// A cell's rounded power is in the same range as its exact one.
proof fn rounding_keeps_ranges(rounded: Rounded, original: Grid, ranges: Ranges) {
  require rounded.is_of(original, ranges.scale, ranges.ceilings), ranges.speeds == original.speeds
  claim every cell, power in original.power {
    ranges.at(cell, rounded.grid.power[cell]) == ranges.at(cell, power)
  }

  prove every cell, power in original.power {
    ranges.at(cell, rounded.grid.power[cell]) == ranges.at(cell, power)
  } by {
    level = rounded.levels[original.speeds + cell]
    ceiling = ceiling_over(ranges.ceilings, ranges.speeds, cell)
    if level > 0 {
      scales.bucket_is_unique(ranges.scale, level, rounded.grid.power[cell])
      scales.bucket_is_on_one_side(ranges.scale, level, ceiling)
    }
  }
}

proof fn ceilings_read_back(payload: Payload, steps: [u8], ceilings: [u32]) {
  require ceilings.size == payload.distances,
    row_ceilings.are_steps_of(steps, ceilings, payload.tolerance)
  require has_bits(payload.bytes, 0, series_bits(steps, steps.size))
  claim payload.has_good_steps() and payload.steps().at == series_bits(steps, steps.size).size
  claim payload.ceilings() == ceilings

  series_reads_back(payload.bytes, 0, steps, steps.size)
}

// All that comes before the exact cells reads back as the rounded grid.
proof fn rounded_reads_back(
  payload: Payload,
  original: Grid,
  steps: [u8],
  rounded: Rounded,
  ranges: Ranges,
) {
  (scale, ceilings, speeds) = (ranges.scale, ranges.ceilings, ranges.speeds)
  bits = first_bits(steps, rounded.floors, rounded.levels, speeds)

  require payload.speeds == speeds, original.speeds == speeds
  require payload.distances == ceilings.size, original.distances == ceilings.size
  require row_ceilings.are_steps_of(steps, ceilings, payload.tolerance),
    scale == scale_for(ceilings, payload.tolerance)
  require rounded.is_of(original, scale, ceilings), has_bits(payload.bytes, 0, bits)

  claim payload.has_good_steps() and payload.floors().is_good and payload.source().is_good()
  claim payload.ranges() == ranges and payload.levels_end() == bits.size
  claim payload.rounded() == rounded.grid.power

  plane = Plane { levels: rounded.levels, speeds }
  (step_bits, floor_bits) =
    (series_bits(steps, steps.size), series_bits(rounded.floors, rounded.floors.size))
  ceilings_read_back(payload, steps, ceilings)
  series_reads_back(payload.bytes, step_bits.size, rounded.floors, original.distances)

  levels_make_a_plane(rounded, original, scale, ceilings)
  level_code.levels_read_back(payload.source(), plane)
  prove every cell in 0..original.power.size {
    payload.rounded()[cell] == rounded.grid.power[cell]
  } by {
    prove payload.source().level(cell) == rounded.levels[speeds + cell]
  }
}

// The levels that were read give the payload's rounded powers.
proof fn powers_are_rounded(payload: Payload, floors: [u32], power: [u32]) {
  (source, buckets) = (payload.source(), payload.scale().buckets)

  require source.is_good(), floors.size == payload.distances, power.size == source.cells
  require every row, floor in floors {
    floor == floor_power(payload.floors().items[row], payload.ceilings()[row])
  }

  require every cell, found in power {
    level_reader.is_power_of(found, cell, source, floors, buckets)
  }

  claim power == payload.rounded()
}

// The rest reads back as the exact cells.
proof fn exact_reads_back(payload: Payload, exact: ExactCells) {
  (bytes, at, count) = (payload.bytes, payload.levels_end(), exact.cells.size)

  require payload.has_good_steps(), payload.floors().is_good, payload.source().is_good()
  require payload.ranges() == exact.ranges, exact.original.size == payload.rounded().size
  require are_in_order(exact.cells, exact.original.size)
  require has_bits(bytes, at, exact.bits(count)), is_padding(bytes, at + exact.bits(count).size)
  require every cell, power in exact.original {
    exact.ranges.at(cell, payload.rounded()[cell]) == exact.ranges.at(cell, power)
  }

  claim payload.reading().is_good
    and exact.is_patched(payload.reading().power, payload.rounded(), count)

  if count > 0 { cells_are_few(exact.cells, exact.original.size, count - 1) }
  count_is_first(bytes, at, exact, count)
  rice.code_reads_back(bytes, at, u32(count), 2)
  cells_read_back(bytes, at, exact, payload.start(), count)
}

// A payload reads back as the rounded grid, with the listed cells exact.
pub proof fn reads_back(
  bytes: [u8],
  original: Grid,
  tolerance: Tolerance,
  steps: [u8],
  rounded: Rounded,
  exact: ExactCells,
) {
  (scale, ceilings, speeds) = (exact.ranges.scale, exact.ranges.ceilings, exact.ranges.speeds)
  payload = Payload { bytes, distances: original.distances, speeds, tolerance }

  require speeds == original.speeds, ceilings.size == original.distances
  require row_ceilings.are_steps_of(steps, ceilings, tolerance),
    scale == scale_for(ceilings, tolerance)
  require rounded.is_of(original, scale, ceilings),
    exact.original == original.power,
    are_in_order(exact.cells, original.power.size)
  require is_packed(
    bytes,
    first_bits(steps, rounded.floors, rounded.levels, speeds) + exact.bits(exact.cells.size),
  )

  claim payload.ceilings() == ceilings
  claim payload.reading().is_good and payload.reading().power.size == original.power.size
  claim every cell, power in payload.reading().power {
    power == if exact.cells.has(cell) { original.power[cell] } else { rounded.grid.power[cell] }
  }

  rounded_reads_back(payload, original, steps, rounded, exact.ranges)
  rounding_keeps_ranges(rounded, original, exact.ranges)
  exact_reads_back(payload, exact)
}

proof fn series_ignores_rest(bytes: [u8], longer: [u8], first: Int, rows: Int) {
  require is_prefix(bytes, longer), series_in(bytes, first, rows).is_good, rows >= 0
  decreases rows
  claim series_in(longer, first, rows) == series_in(bytes, first, rows)

  if rows > 0 {
    before = series_in(bytes, first, rows - 1)
    series_ignores_rest(bytes, longer, first, rows - 1)
    rice.code_ignores_rest(bytes, longer, before.at, low_bits_for(before.mean))
  }
}

proof fn cells_ignore_rest(start: Reading, bytes: [u8], longer: [u8], ranges: Ranges, count: Int) {
  require is_prefix(bytes, longer), start.after(bytes, ranges, count).is_good, count >= 0
  decreases count
  claim start.after(longer, ranges, count) == start.after(bytes, ranges, count)

  if count > 0 {
    before = start.after(bytes, ranges, count - 1)
    k = low_bits_for(before.mean)
    cells_ignore_rest(start, bytes, longer, ranges, count - 1)
    rice.code_ignores_rest(bytes, longer, before.at, k)
    cell = before.next + number_at(bytes, before.at, k)
    width = offset_bits(ranges.at(cell, before.power[cell]))
    rice.field_ignores_rest(bytes, longer, code_end(bytes, before.at, k), width)
  }
}

proof fn ceilings_ignore_rest(payload: Payload, longer: Payload) {
  require is_prefix(payload.bytes, longer.bytes),
    longer == Payload { ..payload, bytes: longer.bytes }
  require payload.has_good_steps()
  claim longer.has_good_steps() and longer.steps() == payload.steps()
  claim longer.ceilings() == payload.ceilings() and longer.scale() == payload.scale()

  rows = if payload.tolerance.multiple_percent is none { 0 } else { payload.distances }
  series_ignores_rest(payload.bytes, longer.bytes, 0, rows)
}

proof fn start_ignores_rest(payload: Payload, longer: Payload) {
  require is_prefix(payload.bytes, longer.bytes),
    longer == Payload { ..payload, bytes: longer.bytes }
  require payload.start().is_good
  claim longer.ranges() == payload.ranges() and longer.exact_count() == payload.exact_count()
  claim longer.start() == payload.start()

  cells = payload.distances * payload.speeds
  ceilings_ignore_rest(payload, longer)
  series_ignores_rest(payload.bytes, longer.bytes, payload.steps().at, payload.distances)
  level_code.levels_ignore_rest(payload.source(), longer.source(), cells)
  rice.code_ignores_rest(payload.bytes, longer.bytes, payload.levels_end(), 2)
}

// A good payload is read the same, and ends in the same place, whatever follows it.
pub proof fn ignores_rest(payload: Payload, longer: Payload) {
  require is_prefix(payload.bytes, longer.bytes),
    longer == Payload { ..payload, bytes: longer.bytes }
  require payload.reading().is_good
  claim longer.first_reading().is_good and longer.first_reading().power == payload.reading().power
  claim longer.ceilings() == payload.ceilings()
  claim longer.first_reading().at.ceil_div(8) == payload.bytes.size

  (start, bytes, ranges, count) =
    (payload.start(), payload.bytes, payload.ranges(), payload.exact_count())
  cells_were_good(start, bytes, ranges, 0, count)
  start_ignores_rest(payload, longer)
  cells_ignore_rest(start, bytes, longer.bytes, ranges, count)
  end = start.after(bytes, ranges, count).at
  rice.field_ignores_rest(bytes, longer.bytes, end, 8 * bytes.size - end)
}
