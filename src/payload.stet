// The bits that hold a snapshot's cells. Bytes fill from their lowest bit, and numbers are Rice
// codes (rice.stet), with a model for each kind. There are three parts, and then 0s up to a byte:
//
// 1. Each row's floor, folded around the one before, or around 0 at first.
// 2. The cells, in order and ignoring the ends of rows, as runs of background and runs of echoes in
//    turn. A run is its length less one, except that the first is background and may be empty, so
//    it's just its length. A run of echoes is followed by each one's level less one, folded around
//    `guess_from`. There's a model for each bit width of that guess.
// 3. The number of exact cells. For each, in order, how many cells lie between it and the one
//    before, and how far its power is above its bucket's lowest, in as many plain bits as the
//    bucket's highest would need.
part proofs/payload

import ./grid { Extent, Grid, are_in_order }
import ./level_code { Plane, Source }
import ./level_reader
import ./level_writer
import ./rice {
  Malformed, Model, Reader, ScaledMean, Writer, bits_of, code_bits, code_end, field_at, fold,
  has_bits, is_field, is_packed, is_padding, learned, low_bits_for, number_at, unfold,
}
import ./rounding { Rounded, floor_at, floor_power }
import ./scale as scales { Bucket, Level, LevelFinder, Scale }

// A payload that has its floors and levels, and lacks its exact cells.
pub type Draft { pub readonly writer: Writer }

pub spec fn first_bits(floors: [u8], levels: [Level], speeds: Extent) -> [Bool] {
  floor_bits(floors, floors.size) + Plane { levels, speeds }.bits()
}

// Begins a payload after `output`. The levels begin with a row of 0s, as in `Rounded`.
pub fn begin(take output: List<u8>, floors: [u8], levels: [Level], speeds: Extent) -> Draft {
  proved require Plane { levels, speeds }.is_valid()
  claim never panics
  claim terminates
  claim result.writer.prefix == output
    and result.writer.written == first_bits(floors, levels, speeds)

  var writer = Writer.append_to(output)
  write_floors(edit writer, floors)
  level_writer.write(edit writer, levels, speeds)
  Draft { writer }
}

// These cells get their power from `original`.
pub fn Draft.finish(take self, original: [u32], finder: LevelFinder, cells: [Size]) -> List<u8> {
  spec exact = ExactCells { cells, original, scale: finder.scale }
  spec prefix = (old @writer).prefix
  spec earlier = (old @writer).written

  proved require are_in_order(cells, original.size), original.size < 1 << 32
  claim never panics
  claim terminates
  claim result.size >= prefix.size and result[..prefix.size] == prefix
  claim is_packed(result[prefix.size..], earlier + exact.bits(cells.size))

  var writer = take @writer, counts = Model {}, gaps = Model {}, next = 0
  spec (first, written) = (writer.prefix, writer.written)
  counts.write(edit writer, u32(cells.size))
  for i, cell in cells {
    invariant writer.prefix == first and writer.written == written + exact.bits(i)
    invariant next == exact.cell(i - 1) + 1 and gaps.scaled_mean == exact.mean(i)

    gaps.write(edit writer, u32(cell - next))
    bucket = finder.bucket_of(original[cell])
    writer.put(original[cell] - bucket.low, offset_bits(bucket))
    next = cell + 1
  }

  writer.finish()
}

pub fn read(bytes: [u8], distances: Extent, speeds: Extent, take scale: Scale) -> Grid
    fails Malformed {
  spec payload = Payload { bytes, distances, speeds, scale: old scale }

  claim if succeeds { result.distances == distances and result.speeds == speeds }
  claim if payload.reading().is_good { succeeds and result.power == payload.reading().power }

  spec (whole, start) = (payload, payload.start())
  proof {
    unfold whole.reading()
    if whole.reading().is_good { cells_were_good(start, bytes, scale, 0, whole.exact_count()) }
    unfold start.after(bytes, scale, 0)
  }

  var reader = Reader.new(bytes)
  floors = read_floors(edit reader, distances, scale.tolerance.noise_ceiling)
  var power = level_reader.read(edit reader, floors, speeds, scale)
  prove every cell, found in power { not start.is_good or found == start.power[cell] } by {
    unfold level_reader.is_power_of(found, cell, whole.source(), floors, scale.buckets)
  }

  var counts = Model {}
  count = counts.read(edit reader)
  finder = if 4 * Int(count) < scale.buckets.size {
    LevelFinder.without_slots(scale)
  } else {
    LevelFinder.new(scale)
  }

  read_exact(edit reader, finder, count, edit power, proof_only(start))
  if not reader.is_at_end() { fail Malformed {} }
  Grid { distances, speeds, power }
}

fn read_exact(
  edit reader: Reader,
  finder: LevelFinder,
  count: u32,
  edit power: [u32],
  start: ProofOnly<Reading>,
) fails Malformed {
  spec bytes = old reader.bytes
  spec end = start.after(bytes, finder.scale, count)
  spec is_good = end.is_good
    and start.at == (old reader).at()
    and start.at <= 8 * bytes.size
    and start.mean == 64
    and start.next == 0
    and start.power == old power

  claim if is_good {
    succeeds and power == end.power and reader.bytes == bytes and reader.at() == end.at
  }

  proof unfold start.after(bytes, finder.scale, 0)
  var gaps = Model {}, next = 0
  for i in 0..Int(count) {
    spec now = start.after(bytes, finder.scale, i)

    invariant 0 <= next <= power.size
    invariant if is_good {
      power == now.power
        and next == now.next
        and gaps.scaled_mean == now.mean
        and reader.bytes == bytes
        and reader.at() == now.at
        and now.at <= 8 * bytes.size
    }

    proof if is_good { cells_were_good(start, bytes, finder.scale, i + 1, count) }
    proof unfold start.after(bytes, finder.scale, i + 1)

    // A cell's rounded power is in the same bucket as its exact one.
    cell = next + gaps.read(edit reader)
    bucket = finder.bucket_of(power.get(cell) else fail Malformed {})
    exact = reader.unsigned(offset_bits(bucket)) + bucket.low
    if exact > bucket.high or reader.is_past_end() { fail Malformed {} }
    power[cell] = u32(exact)
    next = cell + 1
  }
}

fn offset_bits(bucket: Bucket) -> Int { (bucket.high - bucket.low).bit_width() }

fn write_floors(edit writer: Writer, floors: [u8]) {
  claim never panics
  claim writer.written == old writer.written + floor_bits(floors, floors.size)
    and writer.prefix == old writer.prefix

  var model = Model {}, previous = u8(0)
  for row, floor in floors {
    invariant model.scaled_mean == floor_mean(floors, row)
      and previous == (floors.get(row - 1) else 0)

    model.write(edit writer, fold(floor, previous))
    previous = floor
  }
}

// Returns the power of each row's background.
fn read_floors(edit reader: Reader, distances: Extent, ceiling: u32) -> List<u32> fails Malformed {
  spec bytes = old reader.bytes
  spec all = floors_in(bytes, distances)

  proved require reader.at() == 0
  claim if succeeds { result.size == distances }
  claim if all.is_good {
    succeeds
      and reader.bytes == bytes
      and reader.at() == all.at
      and every row, power in result { power == floor_power(all.floors[row], ceiling) }
  }

  var floors = List<u32>(), model = Model {}, previous = u8(0)
  floors.reserve_exact(distances)
  for row in 0..distances {
    spec now = floors_in(bytes, row)

    invariant floors.size == row
    invariant if all.is_good {
      now.is_good
        and reader.bytes == bytes
        and reader.at() == now.at
        and model.scaled_mean == now.mean
        and previous == (now.floors.last() else 0)
        and every done, power in floors { power == floor_power(now.floors[done], ceiling) }
    }

    proof if all.is_good { floors_were_good(bytes, row + 1, distances) }
    previous = u8.of(unfold(model.read(edit reader), previous)) else fail Malformed {}
    floors.push(floor_power(previous, ceiling))
  }

  if reader.is_past_end() { fail Malformed {} }
  floors
}
