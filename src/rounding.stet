// Rounds a grid to the levels of a scale, and flattens its background.
import ./grid { Extent, Grid }
import ./scale { Level, LevelFinder, Scale }
import ./scan

// A row's background is replaced by one power, its floor. That's the background's mean, so that the
// detector's sums hardly move, and is stored in 255ths of the noise ceiling.
pub data Rounded { distances: Extent, speeds: Extent, floors: List<u8>, levels: List<Level> }
  where floors.size == distances and levels.size == distances * speeds

pub simd fn round(grid: Grid, finder: LevelFinder) -> Rounded {
  claim every level in result.levels { level < finder.scale.buckets.size }

  (power, ceiling) = (grid.power[..], finder.scale.tolerance.noise_ceiling)
  var floors = List.filled(grid.distances, u8(0)), levels = List.filled(power.size, Level(0))
  for distance in 0..grid.distances { floors[distance] = floor_of(grid.row(distance), ceiling) }

  // Most cells are background, which is level 0 already.
  scan.each_where(
    power.size,
    cell => power[cell] > ceiling,
    cell => { levels[cell] = finder.level_of(power[cell]) },
  )

  Rounded { distances: grid.distances, speeds: grid.speeds, floors, levels }
}

inline fn floor_of(row: [u32], ceiling: u32) -> u8 {
  require row.size <= 65_535

  var count = 0, total = 0
  for power in row {
    count += Int(power <= ceiling)
    total += if power <= ceiling { Int(power) } else { 0 }
  }

  if total == 0 { return 0 }
  full = count * ceiling
  u8((255 * total + full / 2) / full)
}

pub inline fn floor_power(floor: u8, ceiling: u32) -> u32 {
  u32((Int(ceiling) * floor + 127) / 255)
}

// Returns the powers that the levels stand for.
pub simd fn Rounded.expand(self, scale: Scale) -> Grid {
  proved require every level in @levels { level < scale.buckets.size }
  claim never panics
  claim result.distances == @distances and result.speeds == @speeds

  var power = List<u32>()
  power.reserve(@levels.size)
  for distance, floor in @floors {
    invariant power.size == distance * @speeds

    power.grow_by(@speeds, floor_power(floor, scale.tolerance.noise_ceiling))
  }

  levels = @levels[..]
  scan.each_where(
    levels.size,
    cell => levels[cell] != 0,
    cell => { power[cell] = scale.buckets[levels[cell]].value },
  )

  Grid { distances: @distances, speeds: @speeds, power }
}
