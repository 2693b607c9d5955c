// Rounds a grid to the levels of a scale, and flattens the background under each row's ceiling.
import cpu/simd
import cpu/simd512
import ./grid { Extent, Grid }
import ./margins
import ./scale { Level, LevelFinder, Scale, key_of }
import ./scan { mask_of, set_bits, span }

const lanes = 16

// Rows are rounded in batches of about this many cells, which stay in the fastest cache. A batch
// has one ceiling, so it ends early where that changes.
const batch_cells = 2048

pub data Rounded {
  // The powers that the floors and levels stand for.
  grid: Grid,
  floors: List<u8>,
  // Each cell's level, after a row of 0s that stands for what's above the grid.
  levels: List<Level>,
}

// It has the original's shape. Each cell's level is 0 for background, or else that of its power's
// bucket, and stands for the cell's rounded power.
pub spec fn Rounded.is_of(self, original: Grid, scale: Scale, ceilings: [u32]) -> Bool {
  Grid { distances, speeds, power } = original
  @grid.distances == distances
    and @grid.speeds == speeds
    and @floors.size == distances
    and @levels.size == speeds + power.size
    and (every i in 0..speeds { @levels[i] == 0 })
    and every cell in 0..power.size {
      is_rounded(
        scale,
        ceiling_over(ceilings, speeds, cell),
        power[cell],
        @levels[speeds + cell],
        @grid.power[cell],
        floor_at(ceilings, @floors, speeds, cell),
      )
    }
}

// The ceiling of a cell's row.
pub spec fn ceiling_over(ceilings: [u32], speeds: Extent, cell: Int) -> u32 {
  ceilings.get(cell / speeds) else 0
}

// The power of the background in a cell's row.
pub spec fn floor_at(ceilings: [u32], floors: [u8], speeds: Extent, cell: Int) -> u32 {
  floor_power(floors.get(cell / speeds) else 0, ceiling_over(ceilings, speeds, cell))
}

pub spec fn is_rounded(
  scale: Scale,
  ceiling: u32,
  power: u32,
  level: Level,
  rounded: u32,
  floor: u32,
) -> Bool {
  if power <= ceiling { return level == 0 and rounded == floor }
  level >= 1 and scale.has(level, power) and rounded == scale.buckets[level].value
}

// The rows share one scale, which has to have a level for any power above any of their ceilings.
pub simd fn round(grid: Grid, finder: LevelFinder, ceilings: [u32]) -> Rounded {
  proved require finder.slots.size >= 1, ceilings.size == grid.distances
  proved require every ceiling in ceilings { ceiling >= finder.scale.lowest_ceiling }
  claim never panics
  claim result.is_of(grid, finder.scale, ceilings)

  simd512.enable()
  Grid { distances, speeds, .. } = grid
  var power = List<u32>(), floors = List<u8>(), levels = List<Level>()
  power.reserve_exact(grid.power.size)
  floors.reserve_exact(distances)
  levels.reserve_exact(speeds + grid.power.size)

  batch_rows = batch_cells.ceil_div(speeds)
  var echoes = grid.row(0).count(cell => cell > ceilings[0]) * batch_rows
  levels.grow_by(speeds, 0)
  while floors.size < distances {
    invariant floors.size <= distances
      and power.size == floors.size * speeds
      and 0 <= echoes <= 1 << 32
    invariant levels.size == speeds + power.size and every i in 0..speeds { levels[i] == 0 }
    invariant every cell in 0..power.size {
      cell < grid.power.size
        and is_rounded(
          finder.scale,
          ceiling_over(ceilings, speeds, cell),
          grid.power[cell],
          levels[speeds + cell],
          power[cell],
          floor_at(ceilings, floors, speeds, cell),
        )
    }

    (first_row, start) = (floors.size, power.size)
    ceiling = ceilings[first_row]
    spec (done_floors, done_power) = (floors, power)
    for distance in first_row..min(first_row + batch_rows, distances) {
      invariant floors.size == distance and power.size == distance * speeds and power.size >= start
      invariant every cell in 0..start {
        power[cell] == done_power[cell]
          and floor_at(ceilings, floors, speeds, cell)
            == floor_at(ceilings, done_floors, speeds, cell)
      }

      invariant every cell in start..power.size {
        power[cell] == floor_at(ceilings, floors, speeds, cell)
          and ceiling_over(ceilings, speeds, cell) == ceiling
      }

      if ceilings[distance] != ceiling { break }
      grid.prefetch_row(distance + batch_rows)
      floor = floor_of(grid.row(distance), ceiling)
      floors.push(floor)
      power.grow_by(speeds, floor_power(floor, ceiling))
    }

    // A batch is likely to have about as many echoes as the one before.
    levels.grow_to(speeds + power.size, 0)
    exact = grid.power[start..power.size]
    echoes = if 4 * echoes > exact.size {
      round_all(exact, finder, ceiling, edit levels[speeds + start..], edit power[start..])
    } else {
      round_echoes(exact, finder, ceiling, edit levels[speeds + start..], edit power[start..])
    }
  }

  Rounded { grid: Grid { distances, speeds, power }, floors, levels }
}

pub proof fn cells_have_rows(speeds: Extent, row: Int) {
  require row >= 0
  claim every cell in 0..row * speeds { cell / speeds < row }
  claim every cell in row * speeds..(row + 1) * speeds { cell / speeds == row }
}

// A row's background is replaced by one power, its floor. That's the background's mean, so that the
// detector's sums hardly move, and is stored in 255ths of the row's ceiling.
inline fn floor_of(row: [u32], ceiling: u32) -> u8 {
  require row.size <= 65_535
  claim never panics

  if ceiling == 0 { return 0 }
  var count = u32(0), total = 0
  if row.size * ceiling <= u32.max_value() {
    // These can't wrap, and a vector holds twice as many of them.
    var narrow_total = u32(0)
    for i, power in row {
      invariant count <= i and narrow_total <= Int(count) * ceiling

      count +%= u32(power <= ceiling)
      narrow_total +%= if power <= ceiling { power } else { 0 }
    }

    total = narrow_total
  } else {
    for i, power in row {
      invariant count <= i and 0 <= total <= Int(count) * ceiling

      count +%= u32(power <= ceiling)
      total += if power <= ceiling { Int(power) } else { 0 }
    }
  }

  if total == 0 { return 0 }
  full = Int(count) * ceiling
  u8((255 * total + full / 2) / full)
}

pub inline fn floor_power(floor: u8, ceiling: u32) -> u32 {
  claim result <= ceiling

  u32((Int(ceiling) * floor + 127) / 255)
}

// Returns the power of each row's background.
pub fn floor_powers(floors: [u8], ceilings: [u32]) -> List<u32> {
  require floors.size == ceilings.size
  claim never panics
  claim result.size == floors.size
    and every row, power in result { power == floor_power(floors[row], ceilings[row]) }

  List.filled_by(floors.size, row => floor_power(floors[row], ceilings[row]))
}

// Writes the level and the rounded power of each echo, and returns how many there are.
simd fn round_echoes(
  power: [u32],
  finder: LevelFinder,
  ceiling: u32,
  edit levels: [Level],
  edit rounded: [u32],
) -> Int {
  require levels.size == power.size, rounded.size == power.size
  proved require ceiling >= finder.scale.lowest_ceiling
  proved require every i in 0..power.size { levels[i] == 0 or power[i] > ceiling }

  claim never panics
  claim 0 <= result <= power.size
  claim every i in 0..power.size {
    is_rounded(finder.scale, ceiling, power[i], levels[i], rounded[i], (old rounded)[i])
  }

  simd512.enable()
  var echoes = 0, start: Size = 0
  while start < power.size {
    invariant start <= power.size and 0 <= echoes <= start
    invariant every i in 0..power.size {
      power[i] > ceiling or (levels[i] == 0 and rounded[i] == (old rounded)[i])
    }

    invariant every i in 0..start {
      is_rounded(finder.scale, ceiling, power[i], levels[i], rounded[i], (old rounded)[i])
    }

    part = power[start..min(start + span, power.size)]
    spec var done = 0
    for bit in set_bits(mask_of(part.size, k => part[k] > ceiling)) {
      invariant 0 <= done <= part.size and 0 <= echoes <= start + done
      invariant every k in 0..span {
        has_bit(_rest.left, k) == (done <= k < part.size and power[start + k] > ceiling)
      }

      invariant every i in 0..power.size {
        power[i] > ceiling or (levels[i] == 0 and rounded[i] == (old rounded)[i])
      }

      invariant every i in 0..start + done {
        is_rounded(finder.scale, ceiling, power[i], levels[i], rounded[i], (old rounded)[i])
      }

      prove every i in start + done..start + bit { power[i] <= ceiling } by {
        prove power[start + (i - start)] <= ceiling
      }

      cell = start + bit
      level = finder.level_of(power[cell])
      (levels[cell], rounded[cell]) = (Level(level), finder.scale.buckets[level].value)
      echoes += 1
      spec done = bit + 1
    }

    prove every i in start + done..start + part.size { power[i] <= ceiling } by {
      prove power[start + (i - start)] <= ceiling
    }

    start += part.size
  }

  echoes
}

// Does the same by looking up every cell, which is faster if many are echoes.
simd fn round_all(
  power: [u32],
  finder: LevelFinder,
  ceiling: u32,
  edit levels: [Level],
  edit rounded: [u32],
) -> Int {
  require levels.size == power.size, rounded.size == power.size
  proved require ceiling >= finder.scale.lowest_ceiling
  proved require finder.slots.size >= 1, power.size <= 1 << 31, every level in levels { level == 0 }
  claim never panics
  claim 0 <= result <= 2 * power.size
  claim every i in 0..power.size {
    is_rounded(finder.scale, ceiling, power[i], levels[i], rounded[i], (old rounded)[i])
  }

  whole = power.size / lanes * lanes
  echoes =
    round_vectors(power[..whole], finder, ceiling, edit levels[..whole], edit rounded[..whole])
  done = if echoes is none { 0 } else { whole }
  rest = round_echoes(power[done..], finder, ceiling, edit levels[done..], edit rounded[done..])

  (echoes else 0) + rest
}

// The slots only propose levels, and the stated error decides. This returns none if one was wrong,
// as it can be for a power over 2^24 that's just under a bucket, whose key is rounded up.
inline fn round_vectors(
  power: [u32],
  finder: LevelFinder,
  ceiling: u32,
  edit levels: [Level],
  edit rounded: [u32],
) -> Int? {
  require levels.size == power.size, rounded.size == power.size
  proved require ceiling >= finder.scale.lowest_ceiling
  proved require finder.slots.size >= 1,
    power.size <= 1 << 31,
    power.size % lanes == 0,
    every level in levels { level == 0 }
  claim never panics
  claim every i in 0..power.size {
    power[i] > ceiling or (levels[i] == 0 and rounded[i] == (old rounded)[i])
  }

  claim if result is some(echoes) {
    0 <= echoes <= power.size and every i in 0..power.size {
      is_rounded(finder.scale, ceiling, power[i], levels[i], rounded[i], (old rounded)[i])
    }
  }

  simd.enable_gathers()
  (slots, buckets, shift) = (finder.slots[..], finder.scale.buckets[..], finder.shift)
  (last_slot, last_level) = (u32(min(slots.size - 1, 1 << 31)), u32(buckets.size - 1))
  error = u32(finder.scale.error)
  last_low = buckets[last_level].low

  // How much of its error each lane's worst power has to spare.
  var slack = [0; lanes], echoes = [u32(0); lanes], at: Size = 0
  while at + lanes <= power.size {
    invariant at % lanes == 0 and at <= power.size and every count in echoes { lanes * count <= at }
    invariant every i in 0..power.size {
      power[i] > ceiling or (levels[i] == 0 and rounded[i] == (old rounded)[i])
    }

    invariant slack.any(spare => spare < 0) or every i in 0..at {
      is_rounded(finder.scale, ceiling, power[i], levels[i], rounded[i], (old rounded)[i])
    }

    var keys = [u32(0); lanes], found = [u32(0); lanes]
    var value = [u32(0); lanes], gaps = [u32(0); lanes]
    for k in 0..lanes { keys[k] = key_of(power[at + k]) }
    for k in 0..lanes {
      found[k] = min((slots[min(keys[k] >> shift, last_slot)] +% keys[k]) >> shift, last_level)
    }

    for k in 0..lanes { value[k] = buckets[found[k]].value }
    for k in 0..lanes {
      // Background has no error to check, and a power under the last bucket can't have its value.
      exact = power[at + k]
      gap = max(value[k], exact) - min(value[k], exact)
      is_under = (found[k] == last_level) & (exact < last_low)
      gaps[k] = if exact <= ceiling { 0 } else if is_under { u32.max_value() } else { gap }
    }

    for k in 0..lanes {
      slack[k] = min(slack[k], Int(error) * Int(power[at + k]) - 1000 * Int(gaps[k]))
    }

    prove every k in 0..lanes {
      slack[k] < 0
        or power[at + k] <= ceiling
        or (found[k] >= 1 and finder.scale.has(found[k], power[at + k]))
    } by {
      if slack[k] >= 0 and power[at + k] > ceiling {
        scale.close_value_has_power(finder.scale, found[k], power[at + k])
      }
    }

    for k in 0..lanes { echoes[k] +%= u32(power[at + k] > ceiling) }
    for k in 0..lanes {
      levels[at + k] = if power[at + k] > ceiling { u16.wrap(found[k]) } else { 0 }
    }

    for k in 0..lanes {
      rounded[at + k] = if power[at + k] > ceiling { value[k] } else { rounded[at + k] }
    }

    at += lanes
  }

  if slack.any(spare => spare < 0) { return none }
  echoes.sum(count => Int(count))
}
