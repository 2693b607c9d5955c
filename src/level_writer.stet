// Writes a payload's runs and levels.
//
// It takes a chunk of cells through several short loops, with hardly a branch that depends on a
// cell. Only the loop that follows the Rice models has to go a number at a time.
//
// The wrapping operators keep guards out of the vector code. Levels are under 9,000, so nothing
// wraps in a lane that's used.
import masks
import cpu/simd512
import ./grid { Extent }
import ./rice { Model, ScaledMean, Writer, code_of, escape }
import ./scale { Level }
import ./scan { each_bit }

const chunk_size = 1024
const lanes = 16

// A level's model is numbered by the leading zeros of its guess as a u32, which leaves these free.
const background_model = 0
const echo_model = 1

// `levels` begins with a row of 0s, which isn't written.
pub fn write(edit writer: Writer, levels: [Level], speeds: Extent) {
  count = levels.size - speeds
  var chunks = Chunks.new(count)
  for start in speeds..levels.size by chunk_size {
    size = min(chunk_size, levels.size - start)
    (own, before) = (levels[start..][..size], levels[start - 1..][..size])
    chunks.write(edit writer, own, before, levels[start - speeds..][..size], levels[start + size..])
  }

  // The grid may end with a run of background.
  if chunks.run_end < 0 {
    var model = Model { scaled_mean: chunks.means[background_model] }
    model.write(edit writer, u32(-chunks.run_end - 1))
  }
}

type Chunks {
  // The end of the latest run of echoes, counted from the start of the next chunk.
  run_end: Int = -1,
  // Each model's scaled mean. There's one for every u8, so that an index needs no guard.
  means: [ScaledMean; 256] = [Model {}.scaled_mean; 256],
  // The rest is scratch for a chunk, in the order that it's filled. Each list has room for a vector
  // to run past its last item.
  cell_codes: List<u16>,
  cell_models: List<u8>,
  edges: List<u16>,
  numbers: List<u32>,
  models: List<u8>,
  rough_means: List<u32>,
  fields: List<u64>,
  widths: List<u64>,
}

fn Chunks.new(count: Size) -> Chunks {
  cells = min(count, chunk_size).round_up(4 * lanes) + 2 * lanes

  // At worst, every other cell is a run of its own, and takes three numbers.
  numbers = 3 * cells / 2
  Chunks {
    cell_codes: List.filled(cells, u16(0)),
    cell_models: List.filled(cells, u8(0)),
    edges: List.filled(cells, u16(0)),
    numbers: List.filled(numbers, u32(0)),
    models: List.filled(numbers, u8(0)),
    rough_means: List.filled(numbers, u32(0)),
    fields: List.filled(numbers / 4, u64(0)),
    widths: List.filled(numbers / 4, u64(0)),
  }
}

// Takes the chunk's levels, those before and above each of them, and all that come later.
fn Chunks.write(
  edit self,
  edit writer: Writer,
  own: [Level],
  before: [Level],
  above: [Level],
  later: [Level],
) {
  fold_levels(own, before, above, edit @cell_codes[..own.size], edit @cell_models[..own.size])
  count = @line_up(own.size, find_edges(own, before, edit @edges), before[0] != 0, later)
  follow_models(edit @means, @numbers[..count], @models[..count], edit @rough_means[..count])
  @put_numbers(edit writer, count)
}

// Works out each cell's code and model as if it were an echo, as `guess_from` and `fold` would.
simd fn fold_levels(
  own: [Level],
  before: [Level],
  above: [Level],
  edit codes: [u16],
  edit models: [u8],
) {
  require before.size == own.size, above.size == own.size
  require codes.size == own.size, models.size == own.size

  simd512.enable()
  for cell, level in own {
    guess = ((before[cell] +% above[cell]) >> 1).saturating_sub(1)
    value = level -% 1
    twice = (value -% guess) <<% 1
    near = if value < guess { ~twice } else { twice }
    codes[cell] = if value > guess +% guess { value } else { near }
    models[cell] = u8(u32(guess).leading_zeros())
  }
}

// The positions of each byte's set bits.
const set_bits = positions_of_set_bits()

fn positions_of_set_bits() -> [[u16; 8]; 256] {
  var rows = [[u16(0); 8]; 256]
  for byte, edit positions in rows {
    var count = 0
    each_bit(u64(byte), bit => {
      positions[count] = u16(bit)
      count += 1
    })
  }

  rows
}

// Lists the cells that begin a run of either kind, and returns how many there are.
simd fn find_edges(own: [Level], before: [Level], edit edges: [u16]) -> Size {
  require before.size == own.size, own.size <= chunk_size

  simd512.enable()
  var at: Size = 0, count: Size = 0
  while at + 64 <= own.size {
    echoes = u64(masks.bitmask_x32(k => own[at + k] != 0))
      | (u64(masks.bitmask_x32(k => own[at + 32 + k] != 0)) << 32)
    changes = echoes ^ ((echoes <<% 1) | u64(before[at] != 0))
    if changes != 0 {
      edit next = edges[count..][..72]
      var found = 0
      for part in 0..8 {
        byte = u8.wrap(changes >> (8 * part))
        for k in 0..8 {
          next[found + k] = set_bits[byte][k] +% u16.wrap(at + 8 * part)
        }

        found += byte.count_ones()
      }

      count += found
    }

    at += 64
  }

  for cell in at..own.size {
    edges[count] = u16(cell)
    count += Int((own[cell] != 0) != (before[cell] != 0))
  }

  count
}

// Lists the chunk's numbers and their models in the order they're written, and returns how many
// there are. A run's two lengths go with the chunk that has its first echo.
simd fn Chunks.line_up(
  edit self,
  size: Size,
  edge_count: Size,
  starts_in_run: Bool,
  later: [Level],
) -> Size {
  simd512.enable()
  edit numbers = @numbers[..]
  edit models = @models[..numbers.size]
  edit edges = @edges[..edge_count + 1]
  codes = @cell_codes[..]
  cell_models = @cell_models[..codes.size]
  edges[edge_count] = u16(size)

  var count = 0, run_end = @run_end, at: Size = 0
  if starts_in_run {
    copy_run(codes, cell_models, 0, edges[0], edit numbers, edit models, 0)
    (count, at) = (edges[0], 1)
  }

  has_new_run = at < edge_count
  while at < edge_count {
    (start, end) = (Int(edges[at]), Int(edges[at + 1]))
    numbers[count] = u32(start - run_end - 1)
    numbers[count + 1] = u32(end - start - 1)
    models.store_le16(count, background_model | (echo_model << 8))
    copy_run(codes, cell_models, start, end - start, edit numbers, edit models, count + 2)
    count += 2 + end - start
    run_end = end
    at += 2
  }

  // The last run may go on past the chunk.
  if has_new_run and run_end == size {
    more = later.find_unit_or_end(0)
    numbers[count - (size - edges[edge_count - 1]) - 1] += u32(more)
    run_end += more
  }

  @run_end = run_end - size
  count
}

// Copies whole vectors, so it writes a little past the run.
inline fn copy_run(
  codes: [u16],
  cell_models: [u8],
  start: Int,
  length: Int,
  edit numbers: [u32],
  edit models: [u8],
  to: Int,
) {
  var done = 0
  loop {
    (source, target) = (start + done, to + done)
    edit next_numbers = numbers[target..target + lanes]
    edit next_models = models[target..target + lanes]
    (next_codes, next_cell_models) =
      (codes[source..source + lanes], cell_models[source..source + lanes])
    for k in 0..lanes { next_numbers[k] = next_codes[k] }
    for k in 0..lanes { next_models[k] = next_cell_models[k] }
    done += lanes
    if done >= length { break }
  }
}

// Notes each number's unscaled mean, and teaches the number to its model, as `Model.learn` would.
simd fn follow_models(
  edit means: [ScaledMean; 256],
  numbers: [u32],
  models: [u8],
  edit rough_means: [u32],
) {
  require models.size == numbers.size, rough_means.size == numbers.size

  for i, number in numbers {
    mean = means[models[i]]
    rough_means[i] = u32(mean >> 4)
    means[models[i]] = mean + number - (mean >> 4)
  }
}

// Works out the codes, as `code_of` would, and joins each four into one field.
simd fn Chunks.put_numbers(edit self, edit writer: Writer, count: Size) {
  simd512.enable()
  size = count.round_up(lanes)
  (numbers, rough_means) = (@numbers[..size], @rough_means[..size])
  edit fields = @fields[..size / 4]
  edit widths = @widths[..size / 4]
  var widest_code = [u32(0); lanes], widest_field = [u64(0); 4], at: Size = 0
  while at + lanes <= size {
    var bits = [u32(0); lanes], width = [u32(0); lanes]
    used = u32(count - at)
    for k in 0..lanes {
      number = numbers[at + k]
      low_bits = u32((rough_means[at + k] | 1).leading_zeros()) ^ 31
      quotient = number >> low_bits
      short = (((number -% (quotient <<% low_bits)) <<% 1) | 1) <<% (quotient & 31)
      top_bit = u32((number | 1).leading_zeros()) ^ 31
      long = ((number <<% 5) | top_bit) <<% escape
      (code, code_width) = if quotient < escape {
        (short, quotient +% low_bits +% 1)
      } else {
        (long, top_bit +% (escape + 6))
      }

      (bits[k], width[k]) = if u32(k) < used { (code, code_width) } else { (0, 0) }
    }

    var pairs = [u64(0); 8], pair_widths = [u64(0); 8], sums = [u64(0); 4]
    for k in 0..8 {
      pairs[k] = u64(bits[2 * k]) | (u64(bits[2 * k + 1]) <<% Int(u64(width[2 * k]) & 63))
    }

    for k in 0..8 { pair_widths[k] = u64(width[2 * k]) + u64(width[2 * k + 1]) }
    for k in 0..4 { sums[k] = pair_widths[2 * k] +% pair_widths[2 * k + 1] }
    edit next_fields = fields[at / 4..][..4]
    edit next_widths = widths[at / 4..][..4]
    for k in 0..4 {
      next_fields[k] = pairs[2 * k] | (pairs[2 * k + 1] <<% Int(pair_widths[2 * k] & 63))
    }

    for k in 0..4 { next_widths[k] = sums[k] }
    for k in 0..4 { widest_field[k] = max(widest_field[k], sums[k]) }
    for k in 0..lanes { widest_code[k] = max(widest_code[k], width[k]) }
    at += lanes
  }

  // If anything was too wide for its lane, the chunk is written a number at a time.
  if widest_field.any(width => width > 56) or widest_code.any(width => width > 32) {
    for i in 0..count {
      writer.put_code(numbers[i], (rough_means[i] >> 1).bit_width())
    }
  } else {
    writer.put_all(fields, widths)
  }
}
