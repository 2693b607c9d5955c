// The bits that hold a snapshot's cells. Bytes fill from their lowest bit, and numbers are Rice
// codes (rice.stet), with a model for each kind. There are four parts, and then 0s up to a byte:
//
// 1. Only with a multiple, the step of each row's ceiling (ceilings.stet), folded around the one
//    before, or around 0 at first. The scale starts from the lowest ceiling.
// 2. Each row's floor, folded in the same way.
// 3. The cells, in order and ignoring the ends of rows, as runs of background and runs of echoes in
//    turn. A run is its length less one, except that the first is background and may be empty, so
//    it's just its length. A run of echoes is followed by each one's level less one, folded around
//    `guess_from`. There's a model for each bit width of that guess.
// 4. The number of exact cells. For each, in order, how many cells lie between it and the one
//    before, and how far its power is above its bucket's lowest, in as many plain bits as the
//    bucket's highest would need. Here the buckets up to the one that has the row's ceiling count
//    as one, since a power that's just over the ceiling may be rounded to under it.
part proofs/payload

import ./ceilings as row_ceilings { power_of_step, scale_for }
import ./grid { Extent, Grid, are_in_order }
import ./level_code { Plane, Source }
import ./level_reader
import ./level_writer
import ./rice {
  Malformed, Model, Reader, ScaledMean, Writer, bits_of, code_bits, code_end, field_at, fold,
  has_bits, is_field, is_packed, is_padded, is_padding, is_prefix, learned, low_bits_for, number_at,
  unfold,
}
import ./rounding { Rounded, ceiling_over, floor_at, floor_power }
import ./scale as scales { Bucket, Level, LevelFinder, Scale }
import ./tolerance { Tolerance }

// A payload that has its ceilings, floors and levels, and lacks its exact cells.
pub type Draft { pub readonly writer: Writer }

pub spec fn first_bits(steps: [u8], floors: [u8], levels: [Level], speeds: Extent) -> [Bool] {
  series_bits(steps, steps.size)
    + series_bits(floors, floors.size)
    + Plane { levels, speeds }.bits()
}

// Begins a payload after `output`. The levels begin with a row of 0s, as in `Rounded`.
pub fn begin(
  take output: List<u8>,
  steps: [u8],
  floors: [u8],
  levels: [Level],
  speeds: Extent,
) -> Draft {
  proved require Plane { levels, speeds }.is_valid()
  claim never panics
  claim terminates
  claim result.writer.prefix == output
    and result.writer.written == first_bits(steps, floors, levels, speeds)

  var writer = Writer.append_to(output)
  write_series(edit writer, steps)
  write_series(edit writer, floors)
  level_writer.write(edit writer, levels, speeds)
  Draft { writer }
}

// These cells get their power from `original`.
pub fn Draft.finish(
  take self,
  original: Grid,
  ceilings: [u32],
  finder: LevelFinder,
  cells: [Size],
) -> List<u8> {
  spec ranges = Ranges { scale: finder.scale, ceilings, speeds: original.speeds }
  spec exact = ExactCells { cells, original: original.power, ranges }
  spec prefix = (old @writer).prefix
  spec earlier = (old @writer).written

  proved require are_in_order(cells, original.power.size), ceilings.size == original.distances
  claim never panics
  claim terminates
  claim result.size >= prefix.size and result[..prefix.size] == prefix
  claim is_packed(result[prefix.size..], earlier + exact.bits(cells.size))

  var writer = take @writer, counts = Model {}, gaps = Model {}, next = 0, row = Row {}
  spec (first, written) = (writer.prefix, writer.written)
  counts.write(edit writer, u32(cells.size))
  for i, cell in cells {
    invariant writer.prefix == first and writer.written == written + exact.bits(i)
    invariant next == exact.cell(i - 1) + 1 and gaps.scaled_mean == exact.mean(i)

    // The row's top is right for any of its cells that may still come.
    invariant row.is_from(next, ranges)

    gaps.write(edit writer, u32(cell - next))
    bucket = row.range_of(cell, original.power[cell], finder, ceilings, original.speeds)
    writer.put(original.power[cell] - bucket.low, offset_bits(bucket))
    next = cell + 1
  }

  writer.finish()
}

// Reads the payload that the bytes begin with. Returns the grid, the ceiling of each distance, and
// the payload's size.
pub fn read(
  bytes: [u8],
  distances: Extent,
  speeds: Extent,
  tolerance: Tolerance,
) -> (Grid, List<u32>, Size) fails Malformed {
  spec payload = Payload { bytes, distances, speeds, tolerance }

  claim if succeeds {
    result.0.distances == distances and result.0.speeds == speeds and result.1.size == distances
  }

  claim if payload.first_reading().is_good {
    succeeds
      and result.0.power == payload.first_reading().power
      and result.1 == payload.ceilings()
      and result.2 == payload.first_reading().at.ceil_div(8)
  }

  spec (whole, start) = (payload, payload.start())
  proof {
    unfold whole.first_reading()
    if whole.first_reading().is_good {
      cells_were_good(start, bytes, whole.ranges(), 0, whole.exact_count())
    }

    unfold start.after(bytes, whole.ranges(), 0)
  }

  var reader = Reader.new(bytes)
  ceilings = read_ceilings(edit reader, distances, tolerance, proof_only(whole))
  scale = scale_for(ceilings, tolerance)
  prove if start.is_good { scale == whole.scale() }
  floors = rounding.floor_powers(read_series(edit reader, distances), ceilings)
  var power = level_reader.read(edit reader, floors, speeds, scale)
  proof if start.is_good { powers_are_rounded(whole, floors, power) }

  var counts = Model {}
  count = counts.read(edit reader)
  finder = if 4 * Int(count) < scale.buckets.size {
    LevelFinder.without_slots(scale)
  } else {
    LevelFinder.new(scale)
  }

  read_exact(edit reader, finder, ceilings, speeds, count, edit power, proof_only(start))
  (Grid { distances, speeds, power }, ceilings, reader.finish())
}

fn read_exact(
  edit reader: Reader,
  finder: LevelFinder,
  ceilings: [u32],
  speeds: Extent,
  count: u32,
  edit power: [u32],
  start: ProofOnly<Reading>,
) fails Malformed {
  spec bytes = old reader.bytes
  spec ranges = Ranges { scale: finder.scale, ceilings, speeds }
  spec end = start.after(bytes, ranges, count)
  spec is_good = end.is_good
    and start.at == (old reader).at()
    and start.at <= 8 * bytes.size
    and start.mean == 64
    and start.next == 0
    and start.power == old power

  proved require power.size == ceilings.size * speeds
  claim if is_good {
    succeeds and power == end.power and reader.bytes == bytes and reader.at() == end.at
  }

  proof unfold start.after(bytes, ranges, 0)
  var gaps = Model {}, next = 0, row = Row {}
  for i in 0..Int(count) {
    spec now = start.after(bytes, ranges, i)

    invariant 0 <= next <= power.size and row.is_from(next, ranges)
    invariant if is_good {
      power == now.power
        and next == now.next
        and gaps.scaled_mean == now.mean
        and reader.bytes == bytes
        and reader.at() == now.at
        and now.at <= 8 * bytes.size
    }

    proof if is_good { cells_were_good(start, bytes, ranges, i + 1, count) }
    proof unfold start.after(bytes, ranges, i + 1)

    // A cell's rounded power is in the same range as its exact one.
    cell = next + gaps.read(edit reader)
    rounded = power.get(cell) else fail Malformed {}
    bucket = row.range_of(cell, rounded, finder, ceilings, speeds)
    exact = reader.unsigned(offset_bits(bucket)) + bucket.low
    if exact > bucket.high or reader.is_past_end() { fail Malformed {} }
    power[cell] = u32(exact)
    next = cell + 1
  }
}

// The row of the latest exact cell: the cell after its last, and the top of its ceiling's bucket.
// Finding those again for each cell would slow down a grid that fell back by a quarter.
type Row { end: Int = 0, top: u32 = 0 }

// Returns the range that a cell's exact power is stored in. The cells have to come in order.
inline fn Row.range_of(
  edit self,
  cell: Size,
  power: u32,
  finder: LevelFinder,
  ceilings: [u32],
  speeds: Extent,
) -> Bucket {
  spec ranges = Ranges { scale: finder.scale, ceilings, speeds }

  proved require cell < ceilings.size * speeds, @is_from(cell, ranges)
  claim never panics
  claim result == ranges.at(cell, power) and @is_from(cell, ranges)

  if cell >= @end {
    distance = cell / speeds
    proof rounding.cells_have_rows(speeds, distance)
    (@end, @top) = ((distance + 1) * speeds, finder.bucket_of(ceilings[distance]).high)
  }

  if power <= @top { Bucket { low: 0, value: 0, high: @top } } else { finder.bucket_of(power) }
}

fn offset_bits(bucket: Bucket) -> Int { (bucket.high - bucket.low).bit_width() }

// A series has a byte for each row, as the steps and the floors do.
fn write_series(edit writer: Writer, series: [u8]) {
  claim never panics
  claim writer.written == old writer.written + series_bits(series, series.size)
    and writer.prefix == old writer.prefix

  var model = Model {}, previous = u8(0)
  for row, item in series {
    invariant model.scaled_mean == series_mean(series, row)
      and previous == (series.get(row - 1) else 0)

    model.write(edit writer, fold(item, previous))
    previous = item
  }
}

fn read_ceilings(
  edit reader: Reader,
  distances: Extent,
  tolerance: Tolerance,
  payload: ProofOnly<Payload>,
) -> List<u32> fails Malformed {
  proved require reader.at() == 0,
    reader.bytes == payload.bytes,
    distances == payload.distances,
    tolerance == payload.tolerance
  claim if succeeds { result.size == distances }
  claim if payload.has_good_steps() {
    succeeds
      and result == payload.ceilings()
      and reader.bytes == payload.bytes
      and reader.at() == payload.steps().at
  }

  if tolerance.multiple_percent is none { return List.filled(distances, tolerance.noise_ceiling) }
  steps = read_series(edit reader, distances)
  if steps.any(step => power_of_step(step) > tolerance.noise_ceiling) { fail Malformed {} }
  steps.map(step => u32(power_of_step(step)))
}

fn read_series(edit reader: Reader, distances: Extent) -> List<u8> fails Malformed {
  spec bytes = old reader.bytes
  spec first = (old reader).at()
  spec all = series_in(bytes, first, distances)

  claim if succeeds { result.size == distances }
  claim if all.is_good {
    succeeds and reader.bytes == bytes and reader.at() == all.at and result == all.items
  }

  var series = List<u8>(), model = Model {}, previous = u8(0)
  series.reserve_exact(distances)
  for row in 0..distances {
    spec now = series_in(bytes, first, row)

    invariant series.size == row
    invariant if all.is_good {
      now.is_good
        and reader.bytes == bytes
        and reader.at() == now.at
        and model.scaled_mean == now.mean
        and previous == (now.items.last() else 0)
        and series == now.items
    }

    proof if all.is_good { series_was_good(bytes, first, row + 1, distances) }
    previous = u8.of(unfold(model.read(edit reader), previous)) else fail Malformed {}
    series.push(previous)
  }

  if reader.is_past_end() { fail Malformed {} }
  series
}
