// The bits that hold a snapshot's cells. Bytes fill from their lowest bit, and numbers are Rice
// codes (rice.stet), with a model for each kind. There are three parts, and then 0s up to a byte:
//
// 1. Each row's floor, folded around the one before, or around 0 at first.
// 2. The cells, in order and ignoring the ends of rows, as runs of background and runs of echoes in
//    turn. A run is its length less one, except that the first is background and may be empty, so
//    it's just its length. A run of echoes is followed by each one's level less one, folded around
//    `guess_from`. There's a model for each bit width of that guess.
// 3. The number of exact cells. For each, in order, how many cells lie between it and the one
//    before, and how far its power is above its bucket's lowest, in as many plain bits as the
//    bucket's highest would need.
import ./grid { Extent, Grid }
import ./level_code { Plane }
import ./level_reader
import ./level_writer
import ./rice { Malformed, Model, Reader, Writer, fold, unfold }
import ./rounding { floor_power }
import ./scale { Bucket, Level, LevelFinder, Scale }

// A payload that has its floors and levels, and lacks its exact cells.
pub type Draft { writer: Writer }

// Begins a payload after `output`. The levels begin with a row of 0s, as in `Rounded`.
pub fn begin(take output: List<u8>, floors: [u8], levels: [Level], speeds: Extent) -> Draft {
  proved require Plane { levels, speeds }.is_valid()
  claim terminates

  var writer = Writer.append_to(output)
  write_floors(edit writer, floors)
  level_writer.write(edit writer, levels, speeds)
  Draft { writer }
}

// The cells in `exact` get their power from `original`.
pub fn Draft.finish(take self, original: [u32], finder: LevelFinder, exact: [Size]) -> List<u8> {
  claim terminates

  var writer = take @writer, counts = Model {}, gaps = Model {}, next = 0
  counts.write(edit writer, u32(exact.size))
  for cell in exact {
    gaps.write(edit writer, u32(cell - next))
    bucket = finder.scale.buckets[finder.level_of(original[cell])]
    writer.put(original[cell] - bucket.low, offset_bits(bucket))
    next = cell + 1
  }

  writer.finish()
}

pub fn read(bytes: [u8], distances: Extent, speeds: Extent, take scale: Scale) -> Grid
    fails Malformed {
  var reader = Reader.new(bytes)
  floors = read_floors(edit reader, distances, scale.tolerance.noise_ceiling)
  var power = level_reader.read(edit reader, floors, speeds, scale)

  var counts = Model {}, gaps = Model {}, next = 0
  count = counts.read(edit reader)
  finder = if 4 * Int(count) < scale.buckets.size {
    LevelFinder.without_slots(scale)
  } else {
    LevelFinder.new(scale)
  }

  for _ in 0..count {
    // A cell's rounded power is in the same bucket as its exact one.
    cell = next + gaps.read(edit reader)
    bucket = finder.scale.buckets[finder.level_of(power.get(cell) else fail Malformed {})]
    exact = reader.unsigned(offset_bits(bucket)) + bucket.low
    if exact > bucket.high or reader.is_past_end() { fail Malformed {} }
    power[cell] = u32(exact)
    next = cell + 1
  }

  if not reader.is_at_end() { fail Malformed {} }
  Grid { distances, speeds, power }
}

fn offset_bits(bucket: Bucket) -> Int { (bucket.high - bucket.low).bit_width() }

fn write_floors(edit writer: Writer, floors: [u8]) {
  var model = Model {}, previous = u8(0)
  for floor in floors {
    model.write(edit writer, fold(floor, previous))
    previous = floor
  }
}

// Returns the power of each row's background.
fn read_floors(edit reader: Reader, distances: Extent, ceiling: u32) -> List<u32> {
  var floors = List<u32>(), model = Model {}, previous = u8(0)
  floors.reserve_exact(distances)
  for _ in 0..distances {
    previous = u8.of(unfold(model.read(edit reader), previous)) else fail Malformed {}
    floors.push(floor_power(previous, ceiling))
  }

  if reader.is_past_end() { fail Malformed {} }
  floors
}
