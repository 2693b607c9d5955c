// A payload's runs and levels, as plain definitions: which numbers are written, and how bits are
// read a cell at a time. The fast writer and reader are each proved to follow theirs, and
// `levels_read_back` shows that one undoes the other.
part proofs/level_code

import ./grid { Extent }
import ./rice {
  ScaledMean, code_bits, code_end, fold, guess_from, has_bits, learned, low_bits_for, number_at,
  unfold,
}
import ./scale { Level, most_levels }

// A level's model is numbered by the leading zeros of its guess as a u32, which leaves these free.
pub const background_model = 0
pub const echo_model = 1
pub const model_count = 33

pub spec fn model_for(guess: u16) -> Int {
  claim 16 <= result < model_count

  32 - guess.bit_width()
}

// A grid's levels, after a row of 0s that stands for what's above it.
pub spec data Plane { levels: List<Level>, speeds: Extent }

pub spec fn Plane.is_valid(self) -> Bool {
  @speeds < @levels.size <= @speeds + 65_535 * 65_535
    and every i, level in @levels { level < most_levels and (i >= @speeds or level == 0) }
}

pub spec fn Plane.level(self, i: Int) -> Level { @levels.get(i) else 0 }

pub spec fn Plane.is_echo(self, i: Int) -> Bool { @level(i) != 0 }

// The first index from this one that isn't an echo.
pub spec fn Plane.run_end(self, i: Int) -> Int {
  decreases @levels.size - i
  claim i <= result <= max(i, @levels.size) and not @is_echo(result)
  claim every j in i..result { @is_echo(j) }

  if @is_echo(i) { @run_end(i + 1) } else { i }
}

// The end of the latest run of echoes that began before an index. At first there's none, which ends
// just before the grid.
pub spec fn Plane.latest_end(self, i: Int) -> Int {
  decreases i
  claim result >= @speeds - 1 and (@is_echo(i - 1) or result < max(i, @speeds))

  if i <= @speeds {
    @speeds - 1
  } else if @is_echo(i - 1) {
    @run_end(i)
  } else {
    @latest_end(i - 1)
  }
}

// A number, and the model that codes it.
pub spec data Item { model: Int, number: u32 }

spec fn item(model: Int, number: Int) -> Item { Item { model, number: u32.of(number) else 0 } }

pub spec fn Plane.background_item(self, i: Int) -> Item {
  item(background_model, i - @latest_end(i) - 1)
}

pub spec fn Plane.echo_item(self, i: Int) -> Item { item(echo_model, @run_end(i) - i - 1) }

pub spec fn Plane.level_item(self, i: Int) -> Item {
  opaque
  guess = guess_from(Int(@level(i - 1)) + @level(i - @speeds))
  Item { model: model_for(guess), number: fold(max(@level(i), 1) - 1, guess) }
}

// The items of the cells before an index. A run's two lengths go with its first echo.
spec fn Plane.items_before(self, end: Int) -> [Item] {
  decreases end
  claim result.size == @count_before(end)

  if end <= @speeds { return [] }
  (earlier, i) = (@items_before(end - 1), end - 1)
  if not @is_echo(i) { return earlier }
  if @is_echo(i - 1) { return earlier + [@level_item(i)] }
  earlier + [@background_item(i), @echo_item(i), @level_item(i)]
}

pub spec fn Plane.count_before(self, end: Int) -> Int {
  decreases end
  claim 0 <= result <= 3 * max(end, 0)

  if end <= @speeds { return 0 }
  @count_before(end - 1) + if not @is_echo(end - 1) { 0 } else if @is_echo(end - 2) { 1 } else { 3 }
}

// The grid may end with a run of background.
pub spec fn Plane.items(self) -> [Item] {
  opaque
  size = @levels.size
  @items_before(size) + if @is_echo(size - 1) { [] } else { [@background_item(size)] }
}

// A model's scaled mean, once it has learned its numbers among the first few items.
pub spec fn mean_after(items: [Item], count: Int, model: Int) -> ScaledMean {
  if count <= 0 { return 64 }
  mean = mean_after(items, count - 1, model)
  if items.get(count - 1) is some(last) and last.model == model {
    learned(mean, last.number)
  } else {
    mean
  }
}

// The codes of the first few items.
pub spec fn codes_of(items: [Item], count: Int) -> [Bool] {
  if count <= 0 { return [] }
  last = items.get(count - 1) else return codes_of(items, count - 1)
  codes_of(items, count - 1)
    + code_bits(last.number, low_bits_for(mean_after(items, count - 1, last.model)))
}

pub spec fn Plane.bits(self) -> [Bool] { codes_of(@items(), @items().size) }

// Bytes whose runs and levels begin at the bit `first`, for a grid and a scale of these sizes.
pub spec data Source { bytes: List<u8>, first: Int, speeds: Extent, cells: Int, levels: Int }

// How far reading has got. Positions of cells count from the grid's first.
pub spec data State {
  at: Int,
  means: List<ScaledMean>,
  // The latest number, run of echoes and level.
  number: u32 = 0,
  start: Int = -1,
  end: Int = -1,
  level: Level = 0,
  // Whether all so far was possible.
  is_good: Bool = true,
}

pub spec fn State.mean(self, model: Int) -> ScaledMean { @means.get(model) else 64 }

pub spec fn State.with_number(self, bytes: [u8], model: Int) -> State {
  require 0 <= model < @means.size

  k = low_bits_for(@means[model])
  (found, at) = (number_at(bytes, @at, k), code_end(bytes, @at, k))
  number = u32.of(found) else 0
  means = @means.with_item_at(model, learned(@means[model], number))
  State {
    ..self,
    at,
    means,
    number,
    is_good: @is_good and found == number and at <= 8 * bytes.size,
  }
}

// The state once the run that has this cell is known.
pub spec fn Source.at_cell(self, cell: Int) -> State {
  opaque

  decreases (max(cell, 0), 1)
  claim result.means.size == model_count

  state = @after(cell)
  if cell < state.end { return state }
  background = state.with_number(@bytes, background_model)
  start = state.end + 1 + background.number
  if start == @cells { return State { ..background, start, end: start } }
  echoes = background.with_number(@bytes, echo_model)
  end = start + 1 + echoes.number
  State { ..echoes, start, end, is_good: echoes.is_good and end <= @cells }
}

// The state after this many cells.
pub spec fn Source.after(self, count: Int) -> State {
  opaque

  decreases (max(count, 0), 0)
  claim result.means.size == model_count

  if count <= 0 {
    return State {
      at: @first,
      means: range_list(0, model_count).map(_ => ScaledMean(64)),
      is_good: @first <= 8 * @bytes.size,
    }
  }

  state = @at_cell(count - 1)
  if count - 1 < state.start { return State { ..state, level: 0 } }
  guess = guess_from(Int(state.level) + @after(count - @speeds).level)
  code = state.with_number(@bytes, model_for(guess))
  level = 1 + unfold(code.number, guess)
  State {
    ..code,
    level: Level.of(level) else 0,
    is_good: code.is_good and level < min(@levels, most_levels),
  }
}

// A cell's level, which is 0 before the grid.
pub spec fn Source.level(self, cell: Int) -> Level { @after(cell + 1).level }

pub spec fn Source.is_good(self) -> Bool { @after(@cells).is_good }

// These bytes have the plane's bits, and are read for its shape and a scale that has its levels.
pub spec fn Source.has(self, plane: Plane) -> Bool {
  opaque
  plane.is_valid()
    and @speeds == plane.speeds
    and @cells == plane.levels.size - plane.speeds
    and (every level in plane.levels { level < @levels })
    and has_bits(@bytes, @first, plane.bits())
}

pub proof fn levels_read_back(source: Source, plane: Plane) {
  require source.has(plane)
  claim source.is_good() and source.after(source.cells).at == source.first + plane.bits().size
  claim every cell in 0..source.cells { source.level(cell) == plane.level(plane.speeds + cell) }

  unfold source.has(plane)
  cells_read_back(source, plane, source.cells)
  last_item(plane)
}
