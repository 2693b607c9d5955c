part of level_writer

// Why the chunks' loops write the plane's items.

// Whether a run of either kind begins at this index.
spec fn is_edge(plane: Plane, i: Int) -> Bool { plane.is_echo(i) != plane.is_echo(i - 1) }

// How many edges there are among a chunk's first few cells.
spec fn edges_before(plane: Plane, first: Int, count: Int) -> Int {
  claim 0 <= result <= max(count, 0)

  if count <= 0 {
    0
  } else {
    edges_before(plane, first, count - 1) + Int(is_edge(plane, first + count - 1))
  }
}

// The list begins with those edges, in order.
spec fn has_edges(edges: [u16], plane: Plane, first: Int, count: Int) -> Bool {
  every cell in 0..count {
    if is_edge(plane, first + cell) {
      edges_before(plane, first, cell) < edges_before(plane, first, count)
        and edges.get(edges_before(plane, first, cell)) == some(u16.wrap(cell))
    }
  }
}

// The mask has a bit for each of the next few cells that's an edge.
spec fn marks_edges(mask: u64, plane: Plane, from: Int, count: Int) -> Bool {
  every k in 0..count { has_bit(mask, k) == is_edge(plane, from + k) }
}

proof fn edges_are_ranked(mask: u64, plane: Plane, first: Int, at: Int, count: Int) {
  require at >= 0, count >= 0, marks_edges(mask, plane, first + at, count)
  decreases count
  claim edges_before(plane, first, at + count) == edges_before(plane, first, at) + rank(mask, count)

  if count > 0 { edges_are_ranked(mask, plane, first, at, count - 1) }
}

// The row begins with the positions of the byte's set bits below `end`.
spec fn lists_bits(positions: [u16; 8], byte: u8, end: Int) -> Bool {
  every bit in 0..end {
    if has_bit(byte, bit) {
      rank(byte, bit) < rank(byte, end) and positions.get(rank(byte, bit)) == some(u16.wrap(bit))
    }
  }
}

proof fn byte_has_rank(byte: u8) {
  claim byte.count_ones() == rank(byte, 8) and rank(byte, 8) <= 8
}

// The edges of eight more cells are added from their byte's row of the table.
proof fn edges_grow(before: [u16], edges: [u16], plane: Plane, first: Int, at: Int, byte: u8) {
  count = edges_before(plane, first, at)

  require 0 <= at <= chunk_size - 8,
    has_edges(before, plane, first, at),
    marks_edges(byte, plane, first + at, 8)
  require edges.size == before.size,
    count + 8 <= edges.size,
    every i in 0..count { edges[i] == before[i] }
  require every k in 0..8 { edges[count + k] == bit_positions[byte][k] +% u16(at) }

  claim has_edges(edges, plane, first, at + 8)
    and edges_before(plane, first, at + 8) == count + byte.count_ones()

  byte_has_rank(byte)
  edges_are_ranked(byte, plane, first, at, 8)
  prove lists_bits(bit_positions[byte], byte, 8)
}

proof fn no_edges_between(plane: Plane, first: Int, low: Int, high: Int) {
  require 0 <= low <= high, every i in first + low..first + high { not is_edge(plane, i) }
  decreases high - low
  claim edges_before(plane, first, high) == edges_before(plane, first, low)

  if low < high { no_edges_between(plane, first, low, high - 1) }
}

// The first edge from this cell on, or the chunk's end.
spec fn next_edge(plane: Plane, first: Int, size: Int, cell: Int) -> Int {
  decreases size - cell
  claim cell <= result <= max(cell, size) and (result >= size or is_edge(plane, first + result))
  claim every i in first + cell..first + result {
    plane.is_echo(i) == plane.is_echo(first + cell - 1)
  }

  if cell >= size or is_edge(plane, first + cell) {
    cell
  } else {
    next_edge(plane, first, size, cell + 1)
  }
}

// The chunk's edges are listed, and then its size.
spec fn has_all_edges(edges: [u16], plane: Plane, first: Int, size: Int) -> Bool {
  opaque
  0 <= size <= chunk_size
    and has_edges(edges, plane, first, size)
    and edges.size == edges_before(plane, first, size) + 1
    and edges[edges.size - 1] == size
}

proof fn next_edge_is_listed(edges: [u16], plane: Plane, first: Int, size: Int, cell: Int) {
  require has_all_edges(edges, plane, first, size), 0 <= cell <= size

  (edge, at) = (next_edge(plane, first, size, cell), edges_before(plane, first, cell))
  claim at < edges.size and edges[at] == edge and (edge == size) == (at == edges.size - 1)
  claim edge == size or edges_before(plane, first, edge + 1) == at + 1

  no_edges_between(plane, first, cell, edge)
}

// The lists begin with the plane's items from `from` on.
spec fn has_items(numbers: [u32], models: [u8], items: [Item], from: Int, count: Int) -> Bool {
  0 <= from
    and 0 <= count <= min(numbers.size, models.size)
    and from + count <= items.size
    and every i in 0..count {
      items[from + i].number == numbers[i] and items[from + i].model == models[i]
    }
}

// The lists have the item for the level of each of the chunk's echoes.
spec fn has_levels(codes: [u16], models: [u8], plane: Plane, first: Int, size: Int) -> Bool {
  size <= min(codes.size, models.size) and every cell in 0..size {
    if plane.is_echo(first + cell) {
      plane.level_item(first + cell).number == codes[cell]
        and plane.level_item(first + cell).model == models[cell]
    }
  }
}

// Each echo of a run has one more item.
proof fn run_is_counted(plane: Plane, start: Int, end: Int) {
  require plane.speeds <= start <= end <= plane.levels.size,
    every i in start..end { plane.is_echo(i) }
  decreases end - start

  from = plane.count_before(start) + if plane.is_echo(start - 1) or start == end { 0 } else { 2 }
  claim plane.count_before(end) == from + end - start
    and plane.count_before(end) <= plane.items().size
  claim every i in start..end { plane.items()[from + i - start] == plane.level_item(i) }

  if start < end {
    run_is_counted(plane, start, end - 1)
    level_code.items_of_echo(plane, end - 1)
  }
}

proof fn run_ends_once(plane: Plane, start: Int, end: Int) {
  require start <= end, every i in start..end { plane.is_echo(i) }
  decreases end - start
  claim plane.run_end(start) == plane.run_end(end)

  if start < end { run_ends_once(plane, start + 1, end) }
}

// The codes of the first few numbers.
spec fn codes_for(numbers: [u32], rough_means: [u32], count: Int) -> [Bool] {
  if count <= 0 {
    []
  } else {
    codes_for(numbers, rough_means, count - 1) + code_for(numbers, rough_means, count - 1)
  }
}

spec fn code_for(numbers: [u32], rough_means: [u32], i: Int) -> [Bool] {
  code_bits(numbers.get(i) else 0, ((rough_means.get(i) else 0) >> 1).bit_width())
}

spec fn has_means(rough_means: [u32], items: [Item], from: Int, count: Int) -> Bool {
  0 <= from and count <= rough_means.size and from + count <= items.size and every i in 0..count {
    rough_means[i] == mean_after(items, from + i, items[from + i].model) / 16
  }
}

proof fn codes_are_items(
  numbers: [u32],
  models: [u8],
  rough_means: [u32],
  items: [Item],
  from: Int,
  count: Int,
) {
  require has_items(numbers, models, items, from, count), has_means(rough_means, items, from, count)
  decreases count
  claim codes_of(items, from + count)
    == codes_of(items, from) + codes_for(numbers, rough_means, count)

  if count > 0 {
    codes_are_items(numbers, models, rough_means, items, from, count - 1)
  }
}

// A chunk's numbers and their means, of which the first `count` are used.
spec data Numbers { numbers: List<u32>, rough_means: List<u32>, count: Int }

spec fn Numbers.code(self, i: Int) -> [Bool] {
  if i < @count { code_for(@numbers, @rough_means, i) } else { [] }
}

// The field has the codes of four numbers.
spec fn Numbers.is_four(self, field: u64, width: Int, first: Int) -> Bool {
  opaque
  is_field(field, width)
    and bits_of(field, width)
      == @code(first) + @code(first + 1) + @code(first + 2) + @code(first + 3)
}

spec fn Numbers.is_one(self, bits: u32, width: Int, i: Int) -> Bool {
  opaque
  is_field(bits, width) and bits_of(bits, width) == @code(i)
}

proof fn joined_bits(first: u64, first_width: Int, second: u64, second_width: Int) {
  require is_field(first, first_width),
    is_field(second, second_width),
    first_width + second_width <= 56

  (joined, width) = (first | (second <<% first_width), first_width + second_width)
  claim is_field(joined, width)
    and bits_of(joined, width) == bits_of(first, first_width) + bits_of(second, second_width)

  rice.fields_join(first, first_width, second, second_width)
}

proof fn four_are_joined(all: Numbers, bits: [u32; lanes], widths: [u32; lanes], at: Int, k: Int) {
  require 0 <= k < 4, every lane in 0..lanes { all.is_one(bits[lane], widths[lane], at + lane) }

  (a, b, c, d) = (4 * k, 4 * k + 1, 4 * k + 2, 4 * k + 3)

  require widths[a] + widths[b] + widths[c] + widths[d] <= 56

  (low, high) =
    (u64(bits[a]) | (u64(bits[b]) <<% widths[a]), u64(bits[c]) | (u64(bits[d]) <<% widths[c]))
  claim all.is_four(
    low | (high <<% (widths[a] + widths[b])),
    widths[a] + widths[b] + widths[c] + widths[d],
    at + a,
  )

  joined_bits(bits[a], widths[a], bits[b], widths[b])
  joined_bits(bits[c], widths[c], bits[d], widths[d])
  joined_bits(low, widths[a] + widths[b], high, widths[c] + widths[d])
}

proof fn fields_are_codes(all: Numbers, fields: [u64], widths: [u64], count: Int) {
  require 0 <= count <= fields.size, widths.size == fields.size, all.count >= 0
  require every i in 0..count { all.is_four(fields[i], widths[i], 4 * i) }
  decreases count
  claim rice.all_bits(fields, widths, count)
    == codes_for(all.numbers, all.rough_means, min(4 * count, all.count))
  claim every i in 0..count { is_field(fields[i], widths[i]) }

  if count > 0 {
    fields_are_codes(all, fields, widths, count - 1)
    unfold all.is_four(fields[count - 1], widths[count - 1], 4 * (count - 1))
    one_more_code(all, 4 * count - 3)
  }
}

proof fn one_more_code(all: Numbers, i: Int) {
  require i >= 0
  claim codes_for(all.numbers, all.rough_means, min(i + 1, all.count))
    == codes_for(all.numbers, all.rough_means, min(i, all.count)) + all.code(i)
}

proof fn lane_is_code(number: u32, k: Int) {
  require 0 <= k <= 31

  (quotient, top_bit) = (number >> k, u32((number | 1).leading_zeros()) ^ 31)
  (code, width) = (code_of(number, k).0, code_of(number, k).1)
  claim if quotient < escape {
    width == quotient + k + 1
      and (width > 32 or code == (((number -% (quotient <<% k)) <<% 1) | 1) <<% (quotient & 31))
  }

  claim if quotient >= escape {
    width == top_bit + escape + 6 and (width > 32 or code == ((number <<% 5) | top_bit) <<% escape)
  }

  if quotient >= escape { prove top_bit + 1 == number.bit_width() }
}
