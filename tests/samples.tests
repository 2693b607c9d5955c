// Small random grids, settings and snapshots. Many have ties and near misses, which is where
// rounding hurts.
import radarcoder { Settings }
import random { Rng }
import ../src/detector { Band, Detector }
import ../src/grid { Grid }
import ../src/tolerance { Tolerance }

pub fn any_grid(edit rng: Rng) -> Grid {
  // Some are wide, since the vector code takes 32 cells of a row at a time.
  is_wide = rng.chance(0.2)
  distances = 1 + rng.below(if is_wide { 3 } else { 10 })
  speeds = 1 + rng.below(if is_wide { 70 } else { 14 })
  top = 1 << (1 + rng.below(32))
  kind = rng.below(4)
  power = List.filled_by(distances * speeds, _ => u32(match kind {
    0 => rng.below(top)
    1 => top - 1 - rng.below(min(top, 3))
    2 => rng.below(1 << rng.below(33))
    else => if rng.below(12) == 0 { rng.below(top) } else { rng.below(top / 16 + 1) }
  }))

  Grid { distances, speeds, power }
}

// A larger grid of noise, which may rise toward the nearest rows, with a few echoes. It comes with
// the mean of its far noise.
pub fn any_scene(edit rng: Rng) -> (Grid, Int) {
  distances = 1 + rng.below(30)
  speeds = [16, 32, 64, 1 + rng.below(100)][rng.below(4)]
  noise = [3, 1000, 1000, 1 << rng.below(27)][rng.below(4)]
  rise = if rng.chance(0.5) { 1.0 } else { 30.0 }
  power = List.filled_by(distances * speeds, cell => {
    mean = F64(noise) * rise.pow(1.0 - F64(cell / speeds) / F64(distances))
    gain = if rng.chance(0.01) { (10.0 * rng.float()).exp() } else { 1.0 }
    u32((-mean * gain * (1.0 - rng.float()).ln()).to_int_clamped(0, u32.max_value()))
  })

  (Grid { distances, speeds, power }, noise)
}

// A detector that suits a scene. Many have enough rows and a high enough threshold for groups.
pub fn any_radar(edit rng: Rng) -> Detector {
  Detector {
    distance: Band { guard: rng.below(3), training: 1 + rng.below(6) },
    speed: Band { guard: rng.below(3), training: 1 + rng.below(4) },
    threshold_percent: [300, 500, 900, 1260][rng.below(4)],
    wraps_speed: rng.chance(0.5),
  }
}

pub fn any_detector(edit rng: Rng) -> Detector {
  thresholds = [0, 50, 100, 100, 101, 150, 200, 400, 1000, 100_000]
  Detector {
    distance: any_band(edit rng),
    speed: any_band(edit rng),
    threshold_percent: thresholds[rng.below(thresholds.size)],
    wraps_speed: rng.chance(0.5),
  }
}

fn any_band(edit rng: Rng) -> Band {
  Band { guard: rng.below(3), training: rng.below(if rng.chance(0.1) { 33 } else { 4 }) }
}

// The ceiling is often one of the grid's own powers, so that there are cells on both sides of it.
pub fn any_tolerance(edit rng: Rng, grid: Grid) -> Tolerance {
  errors = [1 + rng.below(999), 10, 50, 200, 999]
  Tolerance {
    error_permille: errors[rng.below(errors.size)],
    noise_ceiling: match rng.below(8) {
      0 | 1 => 0
      2 => u32.max_value()
      else => grid.power[rng.below(grid.power.size)]
    },
  }
}

// The tolerance's ceiling often stays as the cap, so that it holds some distances down.
pub fn with_any_multiple(edit rng: Rng, tolerance: Tolerance) -> Tolerance {
  Tolerance {
    ..tolerance,
    noise_ceiling: if rng.chance(0.5) { tolerance.noise_ceiling } else { u32.max_value() },
    multiple_percent: [100, 100 + rng.below(200), 600, 100 + rng.below(9901), 10_000][rng.below(5)],
  }
}

// A tolerance without a multiple, and one with.
pub fn both_tolerances(edit rng: Rng, grid: Grid) -> List<Tolerance> {
  single = any_tolerance(edit rng, grid)
  [single, with_any_multiple(edit rng, single)]
}

// It may be coded with either size of level, may have fallen back, or may be raw.
pub fn any_snapshot(edit rng: Rng, version: Int) -> List<u8> {
  grid = match rng.below(10) {
    0 => Grid.new(1, 1, [u32(rng.below(1 << 32))])
    1 => any_scene(edit rng).0
    else => any_grid(edit rng)
  }

  settings = Settings {
    detector: any_detector(edit rng),
    tolerance: both_tolerances(edit rng, grid)[version - 1],
    repair_effort: [u16(0), 1, 256][rng.below(3)],
  }

  radarcoder.encode(grid, settings).bytes
}

// From one to five, of either version.
pub fn any_snapshots(edit rng: Rng) -> List<List<u8>> {
  List.filled_by(1 + rng.below(5), _ => {
    version = 1 + rng.below(2)
    any_snapshot(edit rng, version)
  })
}
