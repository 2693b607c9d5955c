// Reads a payload's runs and levels, and turns them into powers.
//
// Each level's code depends on the level before it, so this is one long chain, and its speed is
// set by how few instructions a level takes. If a scale's levels fit in a byte, as they do for
// errors from about 4% up, tables do much of the work.
import ./grid { Extent }
import ./rice { Malformed, Model, Reader, guess_from, unfold }
import ./scale { Bucket, Level, Scale }

// Rows are read in bands of about this many cells, which stay in the fastest cache.
const band_cells = 2048

// Returns each cell's power, given that of each row's background.
pub fn read(edit reader: Reader, floors: [u32], speeds: Extent, scale: Scale) -> List<u32>
    fails Malformed {
  require floors.size <= 65_535
  claim if succeeds { result.size == floors.size * speeds }

  var runs = Runs { cells_left: floors.size * speeds }
  if scale.buckets.size > off_scale {
    var models = [Model {}; 17]
    return read_bands(floors, speeds, Level(0), (edit levels, edit power) => {
      read_wide_band(edit reader, edit runs, edit models, scale.buckets, edit levels, edit power)
    })
  }

  var tables = first_tables
  for level, bucket in scale.buckets { tables.values[level] = bucket.value }
  read_bands(floors, speeds, u8(0), (edit levels, edit power) => {
    read_narrow_band(edit reader, edit runs, edit tables, edit levels, edit power)
    if highest(levels) >= scale.buckets.size { fail Malformed {} }
  })
}

// `read_band` is given a band's powers, filled with the floors, and its levels, which are 0 and
// follow those of the row above.
inline fn read_bands<T: Plain>(
  floors: [u32],
  speeds: Extent,
  zero: T,
  read_band: fn(edit [T], edit [u32]) fails Malformed,
) -> List<u32> fails Malformed {
  var power = List<u32>(), levels = List.filled(speeds, zero)
  power.reserve_exact(floors.size * speeds)
  for row, floor in floors {
    power.grow_by(speeds, floor)
    levels.grow_by(speeds, zero)
    size = levels.size - speeds
    if size >= band_cells or row == floors.size - 1 {
      read_band(edit levels[..], edit power[power.size - size..])
      levels.remove_range(0, size)
    }
  }

  power
}

// Positions count from the current band's first cell.
type Runs {
  cells_left: Int,
  // The latest run of echoes. At first there's none, which ends just before the grid.
  start: Int = -1,
  end: Int = -1,
  background: Model = Model {},
  echoes: Model = Model {},
} where end >= -1

// Calls read_echoes with the first cell and the end of each run of echoes in the next band.
inline fn Runs.read_band(
  edit self,
  edit reader: Reader,
  size: Size,
  read_echoes: fn(edit Reader, Size, Size) fails Malformed,
) fails Malformed {
  // Local copies stay in registers.
  Runs { cells_left, .. } = self
  var start = max(@start, 0), end = @end, background = @background, echoes = @echoes, local = reader
  loop {
    invariant start >= 0 and end >= -1

    if start < min(end, size) { read_echoes(edit local, start, min(end, size)) }
    if end >= size { break }

    local.refill()
    start = end + 1 + background.read(edit local)
    end = if start == cells_left { start } else { start + 1 + echoes.read(edit local) }
  }

  if end > cells_left or local.is_past_end() { fail Malformed {} }
  reader = local
  self = Runs {
    cells_left: cells_left - size,
    start: start - size,
    end: end - size,
    background,
    echoes,
  }
}

simd fn read_wide_band(
  edit reader: Reader,
  edit runs: Runs,
  edit models: [Model; 17],
  buckets: [Bucket],
  edit levels: [Level],
  edit power: [u32],
) fails Malformed {
  require levels.size > power.size

  speeds = levels.size - power.size
  runs.read_band(edit reader, power.size, (edit bits, first, end) => {
    var before = levels[speeds + first - 1]
    for cell in first..end {
      guess = guess_from(Int(before) + levels[cell])
      bits.refill()
      code = models[guess.bit_width()].read(edit bits)
      before = Level.of(1 + Int(unfold(code, guess))) else fail Malformed {}
      power[cell] = (buckets.get(before) else fail Malformed {}).value
      levels[speeds + cell] = before
    }
  })
}

// Stands for any level that's too large for a byte.
const off_scale = 255

type LowBits = u8 where it < 32
type ModelIndex = u8 where it <= 8
type KeptMean = u32 where it <= 15 * 512
type Row = u16 where it <= 0xff00

// The level for each guess, which has a row, and each code under 256.
const unfolded = unfolding_table()

fn unfolding_table() -> [u8; 1 << 16] {
  var levels = [u8(0); 1 << 16]
  for i, edit level in levels { level = narrow_level(u32(i % 256), u16(i / 256)) }
  levels
}

inline fn narrow_level(code: u32, guess: u16) -> u8 {
  u8(min(1 + Int(unfold(code, guess)), off_scale))
}

// The first three are indexed by the sum of the level before a cell and the one a row above. Two of
// those have 32 spare items, for `set_low_bits`.
type Tables {
  low_bits: [LowBits; 544] = [2; 544],
  models: [ModelIndex; 544] = [0; 544],
  rows: [Row; 512] = [0; 512],
  // Each model's scaled mean, less the sixteenth that it drops before its next number.
  means: [KeptMean; 9] = [60; 9],
  values: [u32; 256] = [0; 256],
}

const first_tables = Tables.new()

fn Tables.new() -> Tables {
  var tables = Tables {}
  for sum in 0..512 {
    tables.models[sum] = u8(guess_from(sum).bit_width())
    tables.rows[sum] = 256 * guess_from(sum)
  }

  tables
}

simd fn read_narrow_band(
  edit reader: Reader,
  edit runs: Runs,
  edit tables: Tables,
  edit levels: [u8],
  edit power: [u32],
) fails Malformed {
  require levels.size > power.size

  speeds = levels.size - power.size
  runs.read_band(edit reader, power.size, (edit bits, first, end) => {
    var before = levels[speeds + first - 1], at = first

    // A long run is refilled on a count, which the processor can predict.
    while at + 16 <= end {
      bits.refill()
      for _ in 0..6 {
        before = tables.read_level(edit bits, Int(levels[at]) + before)
        (levels[speeds + at], power[at]) = (before, tables.values[before])
        at += 1
      }
    }

    for cell in at..end {
      before = tables.read_level(edit bits, Int(levels[cell]) + before)
      (levels[speeds + cell], power[cell]) = (before, tables.values[before])
    }
  })
}

// Does what `Model.read` and `unfold` would.
inline fn Tables.read_level(edit self, edit reader: Reader, sum: Int) -> u8 fails Malformed {
  require 0 <= sum < 512

  k = Int(@low_bits[sum])
  code = reader.code(k)
  var level = u8(0)
  if code < 256 {
    level = unfolded[Int(@rows[sum])..][code]
  } else {
    if code >= 512 { fail Malformed {} }
    level = narrow_level(u32(code), guess_from(sum))
  }

  model = @models[sum]
  mean = @means[model] + u32(code)
  dropped = mean >> 4
  @means[model] = mean - dropped
  if dropped >> k != 1 { @set_low_bits(model, u8((dropped >> 1).bit_width())) }

  level
}

// A model's sums are next to each other. Its low bits change for about one code in 25.
inline fn Tables.set_low_bits(edit self, model: ModelIndex, low_bits: LowBits) {
  var start = if model == 0 { 0 } else { (1 << model) + 2 }
  while start < min((2 << model) + 2, 512) {
    for k in 0..32 {
      @low_bits[start + k] = if @models[start + k] == model {
        low_bits
      } else {
        @low_bits[start + k]
      }
    }

    start += 32
  }
}

simd fn highest(levels: [u8]) -> u8 {
  var found = u8(0)
  for level in levels { found = max(found, level) }
  found
}
