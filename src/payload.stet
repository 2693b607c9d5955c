// The bits that hold a snapshot's cells. Bytes fill from their lowest bit, and numbers are Rice
// codes (rice.stet), with a model for each kind. There are three parts, and then 0s up to a byte:
//
// 1. Each row's floor, folded around the one before, or around 0 at first.
// 2. The cells, in order and ignoring the ends of rows, as runs of background and runs of echoes in
//    turn. A run is its length less one, except that the first is background and may be empty, so
//    it's just its length. A run of echoes is followed by each one's level less one, folded around
//    `guess_at`. There's a model for each bit width of that guess.
// 3. The number of exact cells. For each, in order, how many cells lie between it and the one
//    before, and how far its power is above its bucket's lowest, in as many plain bits as the
//    bucket's highest would need.
import cursor
import cursor/low_bits { Reader, Writer }
import ./grid { Extent, Grid }
import ./rice { Model, fold, unfold }
import ./rounding { Rounded }
import ./scale { Bucket, Level, Scale }

// The bits describe no grid of the given shape and scale.
pub data Malformed {}

// Appends the payload to `output`. The cells in `exact` get their power from `original`.
pub fn write(
  take output: List<u8>,
  rounded: Rounded,
  scale: Scale,
  exact: [Size],
  original: [u32],
) -> List<u8> {
  var writer = Writer.append_to(output)
  write_floors(edit writer, rounded.floors)
  write_levels(edit writer, rounded.levels, rounded.speeds)

  var counts = Model {}, gaps = Model {}, next = 0
  counts.write(edit writer, u32(exact.size))
  for cell in exact {
    bucket = scale.buckets[rounded.levels[cell]]
    gaps.write(edit writer, u32(cell - next))
    writer.put(original[cell] - bucket.low, offset_bits(bucket))
    next = cell + 1
  }

  writer.finish()
}

pub fn read(bytes: [u8], distances: Extent, speeds: Extent, scale: Scale) -> Grid fails Malformed {
  var reader = low_bits.reader(bytes)
  read_grid(edit reader, distances, speeds, scale) catch cursor.Error(_) { fail Malformed {} }
}

fn read_grid(edit reader: Reader, distances: Extent, speeds: Extent, scale: Scale) -> Grid {
  floors = read_floors(edit reader, distances)
  levels = read_levels(edit reader, distances * speeds, speeds, scale.buckets.size)
  rounded = Rounded { distances, speeds, floors, levels }
  var grid = rounded.expand(scale)

  var counts = Model {}, gaps = Model {}, next = 0
  for _ in 0..counts.read(edit reader) {
    cell = next + gaps.read(edit reader)
    level = rounded.levels.get(cell) else fail Malformed {}
    bucket = scale.buckets[level]
    power = reader.unsigned(offset_bits(bucket)) + bucket.low
    if power > bucket.high { fail Malformed {} }
    grid.power[cell] = u32(power)
    next = cell + 1
  }

  if reader.align() != 0 or reader.remaining() > 0 { fail Malformed {} }
  grid
}

fn offset_bits(bucket: Bucket) -> Int { (bucket.high - bucket.low).bit_width() }

fn write_floors(edit writer: Writer, floors: [u8]) {
  var model = Model {}, previous = u8(0)
  for floor in floors {
    model.write(edit writer, fold(floor, previous))
    previous = floor
  }
}

fn read_floors(edit reader: Reader, distances: Extent) -> List<u8> {
  var floors = List<u8>(), model = Model {}, previous = u8(0)
  for _ in 0..distances {
    previous = u8.of(unfold(model.read(edit reader), previous)) else fail Malformed {}
    floors.push(previous)
  }

  floors
}

fn write_levels(edit writer: Writer, levels: [Level], speeds: Extent) {
  var background_runs = Model {}, echo_runs = Model {}, models = [Model {}; 17]
  var at = 0
  while at < levels.size {
    start = at + (levels[at..].find_where(level => level != 0) else levels.size - at)
    background_runs.write(edit writer, u32(start - at - Int(at > 0)))
    if start == levels.size { break }

    at = start + levels[start..].find_unit_or_end(0)
    echo_runs.write(edit writer, u32(at - start - 1))
    for cell in start..at {
      guess = guess_at(levels, cell, speeds)
      models[guess.bit_width()].write(edit writer, fold(levels[cell] - 1, guess))
    }
  }
}

fn read_levels(edit reader: Reader, count: Size, speeds: Extent, level_count: Size) -> List<Level> {
  require level_count >= 1
  claim if succeeds {
    result.size == count and every level in result { level < level_count }
  }

  var background_runs = Model {}, echo_runs = Model {}, models = [Model {}; 17]
  var levels = List.filled(count, Level(0)), at = 0
  while at < count {
    start = at + Int(at > 0) + background_runs.read(edit reader)
    if start == count { break }

    at = start + 1 + echo_runs.read(edit reader)
    if at > count { fail Malformed {} }
    for cell in start..at {
      guess = guess_at(levels, cell, speeds)
      code = models[guess.bit_width()].read(edit reader)
      level = Level.of(1 + Int(unfold(code, guess))) else fail Malformed {}
      if level >= level_count { fail Malformed {} }
      levels[cell] = level
    }
  }

  levels
}

// Guesses an echo's level less one, from the cell before it and the one a row above.
inline fn guess_at(levels: [Level], cell: Size, speeds: Extent) -> u16 {
  require cell < levels.size

  before = if cell >= 1 { Int(levels[cell - 1]) } else { 0 }
  above = if cell >= speeds { Int(levels[cell - speeds]) } else { 0 }
  u16(max((before + above) / 2 - 1, 0))
}
