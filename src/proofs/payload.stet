part of payload

// The payload as plain definitions, and why it reads back as it was written.

spec fn floor_code(floors: [u8], row: Int) -> u32 {
  fold(floors.get(row) else 0, floors.get(row - 1) else 0)
}

spec fn floor_mean(floors: [u8], rows: Int) -> ScaledMean {
  if rows <= 0 {
    64
  } else {
    learned(floor_mean(floors, rows - 1), floor_code(floors, rows - 1))
  }
}

// The bits of the first few floors.
pub spec fn floor_bits(floors: [u8], rows: Int) -> [Bool] {
  if rows <= 0 { return [] }
  floor_bits(floors, rows - 1)
    + code_bits(floor_code(floors, rows - 1), low_bits_for(floor_mean(floors, rows - 1)))
}

// The cells that are stored exactly, with the powers and the scale that they're stored from.
pub spec data ExactCells { cells: List<Size>, original: List<u32>, scale: Scale }

spec fn ExactCells.cell(self, i: Int) -> Int { @cells.get(i) else -1 }

spec fn ExactCells.gap(self, i: Int) -> u32 { u32.of(@cell(i) - @cell(i - 1) - 1) else 0 }

spec fn ExactCells.mean(self, count: Int) -> ScaledMean {
  if count <= 0 { 64 } else { learned(@mean(count - 1), @gap(count - 1)) }
}

spec fn ExactCells.gap_bits(self, i: Int) -> [Bool] { code_bits(@gap(i), low_bits_for(@mean(i))) }

spec fn ExactCells.power_bits(self, i: Int) -> [Bool] {
  power = @original.get(@cell(i)) else 0
  bits_of(power - @scale.bucket_for(power).low, offset_bits(@scale.bucket_for(power)))
}

// The bits of the count, and of the first few cells.
pub spec fn ExactCells.bits(self, count: Int) -> [Bool] {
  if count <= 0 { return code_bits(u32.of(@cells.size) else 0, 2) }
  @bits(count - 1) + @gap_bits(count - 1) + @power_bits(count - 1)
}

// How far reading the floors has got, and whether all so far was possible.
spec data Floors { at: Int, mean: ScaledMean, floors: List<u8>, is_good: Bool }

spec fn floors_in(bytes: [u8], rows: Int) -> Floors {
  opaque

  claim result.floors.size == max(rows, 0) and (not result.is_good or result.at <= 8 * bytes.size)

  if rows <= 0 { return Floors { at: 0, mean: 64, floors: [], is_good: true } }
  Floors { at, mean, floors, is_good } = floors_in(bytes, rows - 1)
  (found, end) = (number_at(bytes, at, low_bits_for(mean)), code_end(bytes, at, low_bits_for(mean)))
  code = u32.of(found) else 0
  floor = unfold(code, floors.last() else 0)
  Floors {
    at: end,
    mean: learned(mean, code),
    floors: floors + [u8.of(floor) else 0],
    is_good: is_good and code == found and floor < 256 and end <= 8 * bytes.size,
  }
}

// The same for the exact cells.
pub spec data Reading { at: Int, mean: ScaledMean, next: Int, power: List<u32>, is_good: Bool }

spec fn Reading.after(self, bytes: [u8], scale: Scale, count: Int) -> Reading {
  opaque

  claim result.power.size == @power.size
    and (count <= 0 or not result.is_good or result.at <= 8 * bytes.size)

  if count <= 0 { return self }
  Reading { at, mean, next, power, is_good } = @after(bytes, scale, count - 1)
  (found, middle) =
    (number_at(bytes, at, low_bits_for(mean)), code_end(bytes, at, low_bits_for(mean)))
  (gap, cell) = (u32.of(found) else 0, next + found)
  if not (0 <= cell < power.size) { return Reading { at, mean, next, power, is_good: false } }
  bucket = scale.bucket_for(power[cell])
  (exact, end) =
    (bucket.low + field_at(bytes, middle, offset_bits(bucket)), middle + offset_bits(bucket))
  Reading {
    at: end,
    mean: learned(mean, gap),
    next: cell + 1,
    power: power.with_item_at(cell, u32.of(exact) else 0),
    is_good: is_good and gap == found and exact <= bucket.high and end <= 8 * bytes.size,
  }
}

// A payload's bytes, and the shape and the scale that they're read for.
pub spec data Payload { bytes: List<u8>, distances: Extent, speeds: Extent, scale: Scale }

pub spec fn Payload.ceilings(self) -> [u32] {
  range_list(0, @distances).map(_ => @scale.tolerance.noise_ceiling)
}

spec fn Payload.floors(self) -> Floors { floors_in(@bytes, @distances) }

spec fn Payload.source(self) -> Source {
  Source {
    bytes: @bytes,
    first: @floors().at,
    speeds: @speeds,
    cells: @distances * @speeds,
    levels: @scale.buckets.size,
  }
}

spec fn Payload.rounded_at(self, cell: Int) -> u32 {
  level = @source().level(cell)
  if level == 0 {
    floor_at(@ceilings(), @floors().floors, @speeds, cell)
  } else {
    @scale.buckets.get(level)?.value else 0
  }
}

spec fn Payload.rounded(self) -> [u32] {
  opaque

  claim result.size == @distances * @speeds
    and every cell, power in result { power == @rounded_at(cell) }

  range_list(0, @distances * @speeds).map(cell => @rounded_at(cell))
}

spec fn Payload.levels_end(self) -> Int { @source().after(@distances * @speeds).at }

spec fn Payload.exact_count(self) -> Int { number_at(@bytes, @levels_end(), 2) }

// The reading before any exact cell.
spec fn Payload.start(self) -> Reading {
  at = code_end(@bytes, @levels_end(), 2)
  is_good =
    @floors().is_good and @source().is_good() and @exact_count() < 1 << 32 and at <= 8 * @bytes.size
  Reading { at, mean: 64, next: 0, power: @rounded(), is_good }
}

// The reading of it all.
pub spec fn Payload.reading(self) -> Reading {
  opaque
  end = @start().after(@bytes, @scale, @exact_count())
  Reading { ..end, is_good: end.is_good and is_padding(@bytes, end.at) }
}

proof fn floors_were_good(bytes: [u8], rows: Int, all: Int) {
  require floors_in(bytes, all).is_good, 0 <= rows <= all
  decreases all - rows
  claim floors_in(bytes, rows).is_good

  if rows < all { floors_were_good(bytes, rows + 1, all) }
}

proof fn cells_were_good(start: Reading, bytes: [u8], scale: Scale, count: Int, all: Int) {
  require start.after(bytes, scale, all).is_good, 0 <= count <= all
  decreases all - count
  claim start.after(bytes, scale, count).is_good

  if count < all { cells_were_good(start, bytes, scale, count + 1, all) }
}

proof fn floors_read_back(bytes: [u8], floors: [u8], rows: Int) {
  require 0 <= rows <= floors.size, has_bits(bytes, 0, floor_bits(floors, rows))
  decreases rows
  claim floors_in(bytes, rows) == Floors {
    at: floor_bits(floors, rows).size,
    mean: floor_mean(floors, rows),
    floors: floors[..rows],
    is_good: true,
  }

  if rows > 0 {
    (earlier, code, k) = (
      floor_bits(floors, rows - 1),
      floor_code(floors, rows - 1),
      low_bits_for(floor_mean(floors, rows - 1)),
    )
    floors_read_back(bytes, floors, rows - 1)
    rice.code_reads_back(bytes, earlier.size, code, k)
  }
}

// The cells before `next` that are listed have their exact power, and the others their rounded one.
spec fn ExactCells.is_patched(self, power: [u32], rounded: [u32], count: Int) -> Bool {
  0 <= count <= @cells.size
    and power.size == rounded.size
    and @original.size == rounded.size
    and every cell in 0..power.size {
      power[cell] == if @cells[..count].has(cell) { @original[cell] } else { rounded[cell] }
    }
}

proof fn cells_read_back(bytes: [u8], at: Int, exact: ExactCells, start: Reading, count: Int) {
  (scale, original) = (exact.scale, exact.original)

  require 0 <= count <= exact.cells.size,
    has_bits(bytes, at, exact.bits(count)),
    are_in_order(exact.cells, original.size),
    original.size <= 1 << 32
  require start.is_good,
    start.at == at + exact.bits(0).size,
    start.mean == 64,
    start.next == 0,
    start.power.size == original.size
  require every cell, power in original {
    scale.bucket_for(start.power[cell]) == scale.bucket_for(power)
  }

  decreases count

  reading = start.after(bytes, scale, count)
  claim reading.is_good
    and reading.at == at + exact.bits(count).size
    and reading.mean == exact.mean(count)
    and reading.next == exact.cell(count - 1) + 1
  claim exact.is_patched(reading.power, start.power, count)

  if count > 0 {
    (earlier, i) = (exact.bits(count - 1), count - 1)
    cells_read_back(bytes, at, exact, start, i)
    rice.code_reads_back(bytes, at + earlier.size, exact.gap(i), low_bits_for(exact.mean(i)))
    (cell, before) = (exact.cells[i], start.after(bytes, scale, i))
    bucket = scale.bucket_for(original[cell])
    prove before.next + exact.gap(i) == cell and scale.bucket_for(before.power[cell]) == bucket
    rice.field_reads_back(
      bytes,
      at + earlier.size + exact.gap_bits(i).size,
      original[cell] - bucket.low,
      offset_bits(bucket),
    )
    prove reading.is_good and reading.power == before.power.with_item_at(cell, original[cell])
  }
}

proof fn count_is_first(bytes: [u8], at: Int, exact: ExactCells, count: Int) {
  require has_bits(bytes, at, exact.bits(count)), count >= 0
  decreases count
  claim has_bits(bytes, at, exact.bits(0))

  if count > 0 { count_is_first(bytes, at, exact, count - 1) }
}

proof fn cells_are_few(cells: [Size], size: Int, i: Int) {
  require are_in_order(cells, size), 0 <= i < cells.size
  decreases i
  claim i <= cells[i] < size

  if i > 0 { cells_are_few(cells, size, i - 1) }
}

pub proof fn levels_make_a_plane(rounded: Rounded, original: Grid, scale: Scale, ceilings: [u32]) {
  require rounded.is_of(original, scale, ceilings)
  claim Plane { levels: rounded.levels, speeds: original.speeds }.is_valid()
    and every level in rounded.levels { level < scale.buckets.size }
}

// A cell's rounded power is in the same bucket as its exact one.
proof fn rounding_keeps_buckets(rounded: Rounded, original: Grid, scale: Scale, ceilings: [u32]) {
  require rounded.is_of(original, scale, ceilings)
  claim every cell, power in original.power {
    scale.bucket_for(rounded.grid.power[cell]) == scale.bucket_for(power)
  }

  prove every cell, power in original.power {
    scale.bucket_for(rounded.grid.power[cell]) == scale.bucket_for(power)
  } by {
    level = rounded.levels[original.speeds + cell]
    scales.bucket_is_unique(scale, level, rounded.grid.power[cell])
  }
}

// A payload reads back as the rounded grid, with the listed cells exact.
pub proof fn reads_back(bytes: [u8], original: Grid, rounded: Rounded, exact: ExactCells) {
  (scale, speeds) = (exact.scale, original.speeds)
  payload = Payload { bytes, distances: original.distances, speeds, scale }

  require rounded.is_of(original, scale, payload.ceilings()),
    exact.original == original.power,
    are_in_order(exact.cells, original.power.size)
  require is_packed(
    bytes,
    first_bits(rounded.floors, rounded.levels, speeds) + exact.bits(exact.cells.size),
  )

  claim payload.reading().is_good and payload.reading().power.size == original.power.size
  claim every cell, power in payload.reading().power {
    power == if exact.cells.has(cell) { original.power[cell] } else { rounded.grid.power[cell] }
  }

  (plane, floors) =
    (Plane { levels: rounded.levels, speeds }, floor_bits(rounded.floors, rounded.floors.size))
  (at, count) = (floors.size + plane.bits().size, exact.cells.size)
  floors_read_back(bytes, rounded.floors, original.distances)

  levels_make_a_plane(rounded, original, scale, payload.ceilings())
  level_code.levels_read_back(payload.source(), plane)
  prove every cell in 0..original.power.size {
    payload.rounded()[cell] == rounded.grid.power[cell]
  } by {
    prove payload.source().level(cell) == rounded.levels[speeds + cell]
  }

  if count > 0 { cells_are_few(exact.cells, original.power.size, count - 1) }
  count_is_first(bytes, at, exact, count)
  rice.code_reads_back(bytes, at, u32(count), 2)
  rounding_keeps_buckets(rounded, original, scale, payload.ceilings())
  cells_read_back(bytes, at, exact, payload.start(), count)
}
