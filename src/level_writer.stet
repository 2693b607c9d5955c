// Writes a payload's runs and levels.
//
// It takes a chunk of cells through several short loops, with hardly a branch that depends on a
// cell. Only the loop that follows the Rice models has to go a number at a time.
//
// The wrapping operators keep guards out of the vector code.
part proofs/level_writer

import masks
import cpu/simd512
import ./grid { Extent }
import ./level_code { Item, Plane, background_model, codes_of, echo_model, mean_after }
import ./rice {
  Model, ScaledMean, Writer, bits_of, code_bits, code_of, escape, fold, guess_from, is_field,
}
import ./scale { Level }
import ./scan { rank }

const chunk_size = 1024
const lanes = 16

// `levels` begins with a row of 0s, which isn't written.
pub fn write(edit writer: Writer, levels: [Level], speeds: Extent) {
  spec plane = Plane { levels, speeds }

  proved require plane.is_valid()
  claim never panics
  claim writer.written == old writer.written + plane.bits() and writer.prefix == old writer.prefix

  earlier = writer.written
  var chunks = Chunks.new(levels.size - speeds), first: Size = speeds
  while first < levels.size {
    chunk = Chunk { levels, speeds, first, size: min(chunk_size, levels.size - first) }
    chunks.write(edit writer, chunk, earlier)
    first += chunk.size
  }

  // The grid may end with a run of background.
  proof level_code.last_item(plane)
  if chunks.run_end < 0 {
    var model = Model { scaled_mean: chunks.means[background_model] }
    model.write(edit writer, u32(-chunks.run_end - 1))
  }
}

// Some of the levels, from the index `first`.
type Chunk { levels: [Level], speeds: Extent, first: Size, size: Size }

spec fn Chunk.plane(self) -> Plane { Plane { levels: @levels, speeds: @speeds } }

spec fn Chunk.is_valid(self) -> Bool {
  @plane().is_valid()
    and 1 <= @size <= chunk_size
    and @speeds <= @first
    and @first + @size <= @levels.size
}

// The levels that are this far before the chunk's own.
inline fn Chunk.back(self, offset: Size) -> [Level] { @levels[@first - offset..][..@size] }

type Chunks {
  // The end of the latest run of echoes, counted from the start of the next chunk.
  run_end: Int = -1,
  // Each model's scaled mean. There's one for every u8, so that an index needs no guard.
  means: [ScaledMean; 256] = [Model {}.scaled_mean; 256],
  // The rest is scratch for a chunk, in the order that it's filled. Each list has room for a vector
  // to run past its last item.
  cell_codes: List<u16>,
  cell_models: List<u8>,
  edges: List<u16>,
  numbers: List<u32>,
  models: List<u8>,
  rough_means: List<u32>,
  fields: List<u64>,
  widths: List<u64>,
}

// The scratch is large enough for a chunk of this size.
spec fn Chunks.has_room(self, size: Int) -> Bool {
  @cell_codes.size >= size + 2 * lanes
    and @cell_models.size == @cell_codes.size
    and @edges.size == @cell_codes.size
    and 2 * @numbers.size >= 3 * @cell_codes.size
    and @numbers.size <= 2 * chunk_size
    and @models.size == @numbers.size
    and @rough_means.size == @numbers.size
    and @fields.size == @numbers.size / 4
    and @widths.size == @fields.size
}

// All the levels before this index have been written.
spec fn Chunks.is_at(self, plane: Plane, first: Int) -> Bool {
  @run_end == plane.latest_end(first) - first and every model, mean in @means {
    mean == mean_after(plane.items(), plane.count_before(first), model)
  }
}

fn Chunks.new(count: Size) -> Chunks {
  claim never panics
  claim result.has_room(min(count, chunk_size))
    and result.run_end == -1
    and every mean in result.means { mean == 64 }

  cells = min(count, chunk_size).round_up(4 * lanes) + 2 * lanes

  // At worst, every other cell is a run of its own, and takes three numbers.
  numbers = 3 * cells / 2
  Chunks {
    cell_codes: List.filled(cells, u16(0)),
    cell_models: List.filled(cells, u8(0)),
    edges: List.filled(cells, u16(0)),
    numbers: List.filled(numbers, u32(0)),
    models: List.filled(numbers, u8(0)),
    rough_means: List.filled(numbers, u32(0)),
    fields: List.filled(numbers / 4, u64(0)),
    widths: List.filled(numbers / 4, u64(0)),
  }
}

fn Chunks.write(edit self, edit writer: Writer, chunk: Chunk, earlier: ProofOnly<List<Bool>>) {
  spec plane = chunk.plane()
  spec from = plane.count_before(chunk.first)

  proved require chunk.is_valid(), @has_room(chunk.size), @is_at(plane, chunk.first)
  proved require writer.written == earlier + codes_of(plane.items(), from)
  claim never panics
  claim @has_room((old @cell_codes).size - 2 * lanes) and @is_at(plane, chunk.first + chunk.size)
  claim writer.prefix == old writer.prefix
  claim writer.written
    == earlier + codes_of(plane.items(), plane.count_before(chunk.first + chunk.size))

  fold_levels(chunk, edit @cell_codes[..chunk.size], edit @cell_models[..chunk.size])
  count = @line_up(chunk, find_edges(chunk, edit @edges))
  follow_models(
    edit @means,
    @numbers[..count],
    @models[..count],
    edit @rough_means[..count],
    proof_only(plane.items()),
    proof_only(from),
  )
  proof codes_are_items(@numbers, @models, @rough_means, plane.items(), from, count)
  @put_numbers(edit writer, count)
}

// Works out each cell's code and model as if it were an echo.
simd fn fold_levels(chunk: Chunk, edit codes: [u16], edit models: [u8]) {
  require codes.size == chunk.size, models.size == chunk.size
  proved require chunk.is_valid()
  claim never panics
  claim has_levels(codes, models, chunk.plane(), chunk.first, chunk.size)

  simd512.enable()
  (own, before, above) = (chunk.back(0), chunk.back(1), chunk.back(chunk.speeds))
  for cell, level in own {
    (codes[cell], models[cell]) = lane_fold(level, before[cell], above[cell])
  }
}

// Does what `guess_from` and `fold` would, in 16 bits.
inline fn lane_fold(level: Level, before: Level, above: Level) -> (u16, u8) {
  proved require before < scale.most_levels, above < scale.most_levels
  claim never panics
  claim result.1 == level_code.model_for(guess_from(Int(before) + above))
  claim level == 0 or result.0 == fold(level - 1, guess_from(Int(before) + above))

  guess = ((before +% above) >> 1).saturating_sub(1)
  value = level -% 1
  twice = (value -% guess) <<% 1
  near = if value < guess { ~twice } else { twice }
  (if value > guess +% guess { value } else { near }, u8(u32(guess).leading_zeros()))
}

// The positions of each byte's set bits.
const bit_positions = positions_of_set_bits()

fn positions_of_set_bits() -> [[u16; 8]; 256] {
  claim every byte in 0..256 { lists_bits(result[byte], u8(byte), 8) }

  var rows = [[u16(0); 8]; 256]
  for byte in 0..256 {
    var positions = [u16(0); 8], count = 0
    for bit in 0..8 {
      invariant count == rank(u8(byte), bit) and lists_bits(positions, u8(byte), bit)

      if (u64(byte) >> bit) & 1 == 1 {
        positions[count] = u16(bit)
        count += 1
      }
    }

    rows[byte] = positions
  }

  rows
}

// Lists the cells that begin a run of either kind, and returns how many there are.
simd fn find_edges(chunk: Chunk, edit edges: [u16]) -> Size {
  spec plane = chunk.plane()

  require chunk.size <= chunk_size
  proved require chunk.is_valid(), edges.size >= chunk.size + lanes
  claim never panics
  claim result == edges_before(plane, chunk.first, chunk.size)
    and has_edges(edges, plane, chunk.first, chunk.size)

  simd512.enable()
  (own, before) = (chunk.back(0), chunk.back(1))
  var at: Size = 0, count: Size = 0
  while at + 64 <= own.size {
    invariant at <= own.size
      and count == edges_before(plane, chunk.first, at)
      and has_edges(edges, plane, chunk.first, at)

    changes = changes_in(
      masks.bitmask_x32(k => own[at + k] != 0),
      masks.bitmask_x32(k => own[at + 32 + k] != 0),
      before[at] != 0,
    )
    prove marks_edges(changes, plane, chunk.first + at, 64)
    if changes != 0 {
      spec earlier = edges
      edit next = edges[count..][..72]
      var found = 0
      for part in 0..8 {
        invariant 0 <= found <= 8 * part
          and count + found == edges_before(plane, chunk.first, at + 8 * part)
        invariant has_edges(earlier[..count] + next, plane, chunk.first, at + 8 * part)

        byte = u8.wrap(changes >> (8 * part))
        prove every k in 0..8 { has_bit(byte, k) == has_bit(changes, 8 * part + k) }
        spec listed = next
        for k in 0..8 {
          invariant every i in 0..found { next[i] == listed[i] }
          invariant every i in 0..k {
            next[found + i] == bit_positions[byte][i] +% u16(at + 8 * part)
          }

          next[found + k] = bit_positions[byte][k] +% u16.wrap(at + 8 * part)
        }

        proof edges_grow(
          earlier[..count] + listed,
          earlier[..count] + next,
          plane,
          chunk.first,
          at + 8 * part,
          byte,
        )
        found += byte.count_ones()
      }

      prove every i in 0..count + found { edges[i] == (earlier[..count] + edges[count..][..72])[i] }
      count += found
    } else {
      prove every i in chunk.first + at..chunk.first + at + 64 { not is_edge(plane, i) } by {
        prove not has_bit(changes, i - chunk.first - at)
      }

      proof no_edges_between(plane, chunk.first, at, at + 64)
    }

    at += 64
  }

  for cell in at..own.size {
    invariant count == edges_before(plane, chunk.first, cell)
      and has_edges(edges, plane, chunk.first, cell)

    edges[count] = u16(cell)
    count += Int((own[cell] != 0) != (before[cell] != 0))
  }

  count
}

// Returns a bit for each of 64 bits that differs from the one before it.
inline fn changes_in(low: u32, high: u32, before: Bool) -> u64 {
  claim never panics
  claim every k in 0..64 {
    has_bit(result, k)
      == ((has_bit(low, k) or has_bit(high, k - 32))
        != (has_bit(low, k - 1) or has_bit(high, k - 33) or (k == 0 and before)))
  }

  bits = u64(low) | (u64(high) << 32)
  bits ^ ((bits <<% 1) | u64(before))
}

// Lists the chunk's numbers and their models in the order they're written, and returns how many
// there are. A run's two lengths go with the chunk that has its first echo.
simd fn Chunks.line_up(edit self, chunk: Chunk, edge_count: Size) -> Size {
  spec plane = chunk.plane()
  spec from = plane.count_before(chunk.first)

  proved require chunk.is_valid(),
    @has_room(chunk.size),
    @run_end == plane.latest_end(chunk.first) - chunk.first
  proved require edge_count == edges_before(plane, chunk.first, chunk.size),
    has_edges(@edges, plane, chunk.first, chunk.size)
  proved require has_levels(@cell_codes, @cell_models, plane, chunk.first, chunk.size)
  claim never panics
  claim from + result == plane.count_before(chunk.first + chunk.size)
    and result + lanes <= @numbers.size
  claim has_items(@numbers, @models, plane.items(), from, result)
  claim @run_end == plane.latest_end(chunk.first + chunk.size) - chunk.first - chunk.size

  simd512.enable()
  Chunk { levels, first, size, .. } = chunk
  edit numbers = @numbers[..]
  edit models = @models[..numbers.size]
  edit edges = @edges[..edge_count + 1]
  runs = Runs { codes: @cell_codes[..], models: @cell_models[..@cell_codes.size] }
  edges[edge_count] = u16(size)

  var count = 0, run_end = @run_end, at: Size = 0

  // The cells before `done` are lined up, and the edges before `seen` are used.
  spec var done = 0
  spec var seen = 0
  if levels[first - 1] != 0 {
    proof next_edge_is_listed(edges, plane, first, size, 0)
    (count, at) = (Int(edges[0]), 1)
    runs.copy_to(0, count, edit numbers, edit models, 0, proof_only(plane), proof_only(first))
    spec done = count
    spec seen = count + 1
  }

  while at < edge_count {
    invariant 0 <= done <= size and 2 * count <= 3 * seen
    invariant from + count == plane.count_before(first + done)
      and has_items(numbers, models, plane.items(), from, count)
    invariant run_end == plane.latest_end(first + done) - first and -(1 << 33) <= run_end <= 1 << 33
    invariant if done == size {
      at >= edge_count and seen == size + 1
    } else {
      done <= seen <= done + 1
        and at == edges_before(plane, first, seen)
        and not plane.is_echo(first + seen - 1)
    }

    proof next_edge_is_listed(edges, plane, first, size, seen)
    start = Int(edges[at])
    proof next_edge_is_listed(edges, plane, first, size, start + 1)
    end = Int(edges[at + 1])
    proof {
      level_code.background_is_passed(plane, first + done, first + start)
      level_code.items_of_echo(plane, first + start)
      run_ends_once(plane, first + start, first + end)
    }

    numbers[count] = u32(start - run_end - 1)

    // The last run may go on past the chunk.
    run_end = if end == size { size + levels[first + size..].find_unit_or_end(0) } else { end }
    prove first + run_end == plane.run_end(first + start) by {
      if end == size {
        prove every i in first + size..first + run_end { plane.is_echo(i) }

        run_ends_once(plane, first + size, first + run_end)
      }
    }

    numbers[count + 1] = u32(run_end - start - 1)
    models.store_le16(count, background_model | (echo_model << 8))
    runs.copy_to(
      start,
      end - start,
      edit numbers,
      edit models,
      count + 2,
      proof_only(plane),
      proof_only(first),
    )
    count += 2 + end - start
    at += 2
    spec done = end
    spec seen = end + 1
  }

  proof if done < size {
    next_edge_is_listed(edges, plane, first, size, seen)
    level_code.background_is_passed(plane, first + done, first + size)
  }

  @run_end = run_end - size
  count
}

// Each cell's code and model, if it's an echo.
type Runs { codes: [u16], models: [u8] }

// Adds a run of echoes to the numbers. It copies whole vectors, so it writes a little past the run.
inline fn Runs.copy_to(
  self,
  start: Int,
  length: Int,
  edit numbers: [u32],
  edit models: [u8],
  to: Int,
  plane: ProofOnly<Plane>,
  first: ProofOnly<Int>,
) {
  spec from = plane.count_before(first)
  spec lengths = if plane.is_echo(first + start - 1) or length == 0 { 0 } else { 2 }

  proved require 0 <= start, 0 <= length, start + length + lanes <= min(@codes.size, @models.size)
  proved require to + length + lanes <= min(numbers.size, models.size),
    plane.speeds <= first,
    first + start + length <= plane.levels.size
  proved require has_levels(@codes, @models, plane, first, start + length),
    every i in first + start..first + start + length { plane.is_echo(i) }
  proved require has_items(numbers, models, plane.items(), from, to),
    from + to == plane.count_before(first + start) + lengths
  claim never panics
  claim has_items(numbers, models, plane.items(), from, to + length)
    and from + to + length == plane.count_before(first + start + length)

  var done = 0
  loop {
    invariant every i in 0..to {
      numbers[i] == (old numbers)[i] and models[i] == (old models)[i]
    }

    invariant every i in to..to + done {
      numbers[i] == @codes[start + i - to] and models[i] == @models[start + i - to]
    }

    (source, target) = (start + done, to + done)
    edit next_numbers = numbers[target..target + lanes]
    edit next_models = models[target..target + lanes]
    (next_codes, next_cell_models) =
      (@codes[source..source + lanes], @models[source..source + lanes])
    for k in 0..lanes { next_numbers[k] = next_codes[k] }
    for k in 0..lanes { next_models[k] = next_cell_models[k] }
    done += lanes
    if done >= length { break }
  }

  proof run_is_counted(plane, first + start, first + start + length)
}

// Notes each number's unscaled mean, and teaches the number to its model, as `Model.learn` would.
simd fn follow_models(
  edit means: [ScaledMean; 256],
  numbers: [u32],
  models: [u8],
  edit rough_means: [u32],
  items: ProofOnly<List<Item>>,
  from: ProofOnly<Int>,
) {
  require models.size == numbers.size, rough_means.size == numbers.size
  proved require has_items(numbers, models, items, from, numbers.size),
    every model, mean in means { mean == mean_after(items, from, model) }
  claim never panics
  claim has_means(rough_means, items, from, numbers.size)
    and every model, mean in means { mean == mean_after(items, from + numbers.size, model) }

  for i, number in numbers {
    invariant has_means(rough_means, items, from, i)
      and every model, mean in means { mean == mean_after(items, from + i, model) }

    mean = means[models[i]]
    rough_means[i] = u32(mean >> 4)
    means[models[i]] = mean + number - (mean >> 4)
  }
}

// Works out the codes, and joins each four into one field.
simd fn Chunks.put_numbers(edit self, edit writer: Writer, count: Size) {
  proved require @has_room(0), count + lanes <= @numbers.size
  claim never panics
  claim writer.written == old writer.written + codes_for(@numbers, @rough_means, count)
    and writer.prefix == old writer.prefix

  simd512.enable()
  size = count.round_up(lanes)
  spec all = Numbers { numbers: @numbers, rough_means: @rough_means, count }
  (numbers, rough_means) = (@numbers[..size], @rough_means[..size])
  edit fields = @fields[..size / 4]
  edit widths = @widths[..size / 4]
  var widest_code = [u32(0); lanes], widest_field = [u64(0); 4], at: Size = 0
  while at + lanes <= size {
    invariant at % lanes == 0 and at <= size
    invariant is_too_wide(widest_code, widest_field)
      or every i in 0..at / 4 { all.is_four(fields[i], widths[i], 4 * i) }

    var bits = [u32(0); lanes], width = [u32(0); lanes]
    used = u32(count - at)
    for k in 0..lanes {
      (code, code_width) = lane_code(numbers[at + k], rough_means[at + k])
      (bits[k], width[k]) = if u32(k) < used { (code, code_width) } else { (0, 0) }
    }

    (joined, sums) = joined_in_fours(bits, width, proof_only(all), proof_only(at))
    edit next_fields = fields[at / 4..][..4]
    edit next_widths = widths[at / 4..][..4]
    for k in 0..4 { next_fields[k] = joined[k] }
    for k in 0..4 { next_widths[k] = sums[k] }
    for k in 0..4 { widest_field[k] = max(widest_field[k], sums[k]) }
    for k in 0..lanes { widest_code[k] = max(widest_code[k], width[k]) }

    at += lanes
  }

  // If anything was too wide for its lane, the chunk is written a number at a time.
  if widest_field.any(width => width > 56) or widest_code.any(width => width > 32) {
    for i in 0..count {
      invariant writer.written == old writer.written + codes_for(all.numbers, all.rough_means, i)
        and writer.prefix == old writer.prefix

      writer.put_code(numbers[i], (rough_means[i] >> 1).bit_width())
    }
  } else {
    proof fields_are_codes(all, fields, widths, fields.size)
    writer.put_all(fields, widths)
  }
}

spec fn is_too_wide(codes: [u32; lanes], fields: [u64; 4]) -> Bool {
  (any k in 0..lanes { codes[k] > 32 }) or any k in 0..4 { fields[k] > 56 }
}

// Does what `code_of` would, if the code fits in 32 bits.
inline fn lane_code(number: u32, rough_mean: u32) -> (u32, u32) {
  spec k = (rough_mean >> 1).bit_width()

  claim never panics
  claim result.1 < 64
  claim result.1 > 32
    or (is_field(result.0, result.1) and bits_of(result.0, result.1) == code_bits(number, k))

  low_bits = u32((rough_mean | 1).leading_zeros()) ^ 31
  prove low_bits == k
  quotient = number >> low_bits
  short = (((number -% (quotient <<% low_bits)) <<% 1) | 1) <<% (quotient & 31)
  top_bit = u32((number | 1).leading_zeros()) ^ 31
  long = ((number <<% 5) | top_bit) <<% escape
  (code, width) = if quotient < escape {
    (short, quotient +% low_bits +% 1)
  } else {
    (long, top_bit +% (escape + 6))
  }

  prove width == code_of(number, k).1 and (width > 32 or code == code_of(number, k).0) by {
    lane_is_code(number, k)
  }

  (code, width)
}

inline fn joined_in_fours(
  bits: [u32; lanes],
  width: [u32; lanes],
  all: ProofOnly<Numbers>,
  at: ProofOnly<Int>,
) -> ([u64; 4], [u64; 4]) {
  proved require every k in 0..lanes {
    width[k] < 64 and (width[k] > 32 or all.is_one(bits[k], width[k], at + k))
  }

  claim never panics
  claim is_too_wide(width, result.1)
    or every k in 0..4 { all.is_four(result.0[k], result.1[k], at + 4 * k) }

  var pairs = [u64(0); 8], pair_widths = [u64(0); 8], fours = [u64(0); 4], sums = [u64(0); 4]
  for k in 0..8 {
    pairs[k] = u64(bits[2 * k]) | (u64(bits[2 * k + 1]) <<% Int(u64(width[2 * k]) & 63))
  }

  for k in 0..8 { pair_widths[k] = u64(width[2 * k]) + u64(width[2 * k + 1]) }
  for k in 0..4 { sums[k] = pair_widths[2 * k] +% pair_widths[2 * k + 1] }
  for k in 0..4 {
    fours[k] = pairs[2 * k] | (pairs[2 * k + 1] <<% Int(pair_widths[2 * k] & 63))
  }

  prove every k in 0..4 {
    is_too_wide(width, sums) or all.is_four(fours[k], sums[k], at + 4 * k)
  } by {
    if not is_too_wide(width, sums) { four_are_joined(all, bits, width, at, k) }
  }

  (fours, sums)
}
