// Rounds a grid to the levels of a scale, and flattens its background.
import cpu/simd
import cpu/simd512
import ./grid { Grid }
import ./scale { Level, LevelFinder, exact_key_limit, key_of }
import ./scan

const lanes = 16

// Rows are rounded in bands of about this many cells, which stay in the fastest cache.
const band_cells = 2048

pub data Rounded {
  // The powers that the floors and levels stand for.
  grid: Grid,
  floors: List<u8>,
  // Each cell's level, after a row of 0s that stands for what's above the grid.
  levels: List<Level>,
}

pub simd fn round(grid: Grid, finder: LevelFinder) -> Rounded {
  simd512.enable()
  Grid { distances, speeds, .. } = grid
  ceiling = finder.scale.tolerance.noise_ceiling
  values = finder.scale.buckets.map(bucket => bucket.value)
  var power = List<u32>(), floors = List<u8>(), levels = List<Level>()
  power.reserve_exact(grid.power.size)
  floors.reserve_exact(distances)
  levels.reserve_exact(speeds + grid.power.size)

  band_rows = band_cells.ceil_div(speeds)
  var echoes = grid.row(0).count(cell => cell > ceiling) * band_rows
  for first_row in 0..distances by band_rows {
    start = power.size
    for distance in first_row..min(first_row + band_rows, distances) {
      grid.prefetch_row(distance + band_rows)
      floor = floor_of(grid.row(distance), ceiling)
      floors.push(floor)
      power.grow_by(speeds, floor_power(floor, ceiling))
    }

    // A band is likely to have about as many echoes as the one before.
    levels.grow_to(speeds + power.size, 0)
    exact = grid.power[start..power.size]
    echoes = if 4 * echoes > exact.size {
      round_all(exact, finder, values, edit levels[speeds + start..], edit power[start..])
    } else {
      round_echoes(exact, finder, ceiling, edit levels[speeds + start..], edit power[start..])
    }
  }

  Rounded { grid: Grid { distances, speeds, power }, floors, levels }
}

// A row's background is replaced by one power, its floor. That's the background's mean, so that the
// detector's sums hardly move, and is stored in 255ths of the noise ceiling.
inline fn floor_of(row: [u32], ceiling: u32) -> u8 {
  require row.size <= 65_535

  if ceiling == 0 { return 0 }
  var count = u32(0), total = 0
  if row.size * ceiling <= u32.max_value() {
    // These can't wrap, and a vector holds twice as many of them.
    var narrow_total = u32(0)
    for power in row {
      count +%= u32(power <= ceiling)
      narrow_total +%= if power <= ceiling { power } else { 0 }
    }

    total = narrow_total
  } else {
    for power in row {
      count +%= u32(power <= ceiling)
      total += if power <= ceiling { Int(power) } else { 0 }
    }
  }

  if total == 0 { return 0 }
  full = Int(count) * ceiling
  u8((255 * total + full / 2) / full)
}

pub inline fn floor_power(floor: u8, ceiling: u32) -> u32 {
  u32((Int(ceiling) * floor + 127) / 255)
}

// Writes the level and the rounded power of each echo over the limit, and returns how many there
// are.
simd fn round_echoes(
  power: [u32],
  finder: LevelFinder,
  limit: u32,
  edit levels: [Level],
  edit rounded: [u32],
) -> Int {
  require levels.size == power.size, rounded.size == power.size

  simd512.enable()
  var echoes = 0
  scan.each_over(power, limit, cell => {
    level = finder.level_of(power[cell])
    (levels[cell], rounded[cell]) = (Level(level), finder.scale.buckets[level].value)
    echoes += 1
  })

  echoes
}

// Does the same for all echoes by looking up every cell, which is faster if many are echoes.
simd fn round_all(
  power: [u32],
  finder: LevelFinder,
  values: [u32],
  edit levels: [Level],
  edit rounded: [u32],
) -> Int {
  require levels.size == power.size, rounded.size == power.size

  simd512.enable()
  simd.enable_gathers()
  (slots, shift, ceiling) = (finder.slots[..], finder.shift, finder.scale.tolerance.noise_ceiling)
  var highest = [u32(0); lanes], echoes = [u32(0); lanes], at: Size = 0
  while at + lanes <= power.size {
    var keys = [u32(0); lanes], found = [u32(0); lanes], value = [u32(0); lanes]
    for k in 0..lanes { highest[k] = max(highest[k], power[at + k]) }
    for k in 0..lanes { keys[k] = key_of(power[at + k]) }
    for k in 0..lanes { found[k] = (slots[keys[k] >> shift] +% keys[k]) >> shift }
    for k in 0..lanes { value[k] = values[found[k]] }
    for k in 0..lanes { echoes[k] +%= u32(power[at + k] > ceiling) }
    for k in 0..lanes {
      levels[at + k] = if power[at + k] > ceiling { u16.wrap(found[k]) } else { 0 }
    }

    for k in 0..lanes {
      rounded[at + k] = if power[at + k] > ceiling { value[k] } else { rounded[at + k] }
    }

    at += lanes
  }

  // Keys are rounded up there, so a power just under a bucket may have been put in it.
  if highest.any(top => top > exact_key_limit) {
    _ = round_echoes(power, finder, max(ceiling, exact_key_limit), edit levels, edit rounded)
  }

  echoes.sum(count => Int(count))
    + round_echoes(power[at..], finder, ceiling, edit levels[at..], edit rounded[at..])
}
