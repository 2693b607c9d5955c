// Rounds a grid to the levels of a scale, and flattens its background.
import ./grid { Extent, Grid }
import ./scale { Level, LevelFinder, Scale }

// A row's background is replaced by one power, its floor. That's the background's mean, so that the
// detector's sums hardly move, and is stored in 255ths of the noise ceiling.
pub data Rounded { distances: Extent, speeds: Extent, floors: List<u8>, levels: List<Level> }
  where floors.size == distances and levels.size == distances * speeds

pub fn round(grid: Grid, finder: LevelFinder) -> Rounded {
  ceiling = finder.scale.tolerance.noise_ceiling
  floors = List.filled_by(grid.distances, distance => floor_of(grid.row(distance), ceiling))
  levels = grid.power.map(power => finder.level_of(power))
  Rounded { distances: grid.distances, speeds: grid.speeds, floors, levels }
}

fn floor_of(row: [u32], ceiling: u32) -> u8 {
  var count = 0, total = 0
  for power in row {
    count += Int(power <= ceiling)
    total += if power <= ceiling { Int(power) } else { 0 }
  }

  if total == 0 { return 0 }
  full = count * ceiling
  u8((255 * total + full / 2) / full)
}

// Returns the powers that the levels stand for.
pub fn Rounded.expand(self, scale: Scale) -> Grid {
  var values = scale.buckets.map(bucket => bucket.value)
  var power = List<u32>()
  power.reserve(@levels.size)
  for distance, floor in @floors {
    values[0] = u32((Int(scale.tolerance.noise_ceiling) * floor + 127) / 255)
    for level in @levels[distance * @speeds..(distance + 1) * @speeds] { power.push(values[level]) }
  }

  Grid { distances: @distances, speeds: @speeds, power }
}
