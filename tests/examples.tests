// The fixed settings, grids and snapshots that many tests use.
import radarcoder { Band, Detector, Grid, Settings, Tolerance }
import ./forging { with_checksum }
import ./plain_coder

// These three are the settings that README.md shows.
pub const detector = Detector {
  distance: Band { guard: 1, training: 4 },
  speed: Band { guard: 1, training: 2 },
  threshold_percent: 1000,
}

pub const one_ceiling = Tolerance { error_permille: 50, noise_ceiling: 4000 }

pub const with_multiple = Tolerance {
  error_permille: 50,
  noise_ceiling: 1_000_000,
  multiple_percent: 600,
}

pub fn encoded(grid: Grid, tolerance: Tolerance) -> List<u8> {
  radarcoder.encode(grid, Settings { detector, tolerance }).bytes
}

// It has 2,048 cells and three echoes. The near half is 30 times as noisy as the far half.
pub fn two_halves() -> Grid {
  var power = List.filled(32 * 32, u32(30_000)) + List.filled(32 * 32, u32(1000))
  power[10 * 32 + 5] = 90_000
  power[50 * 32 + 5] = 8000
  power[55 * 32 + 20] = 20_000
  Grid.new(64, 32, power)
}

// A snapshot of each kind. They take 213, 77 and 31 bytes.
pub fn halves_v1() -> List<u8> { encoded(two_halves(), one_ceiling) }
pub fn halves_v2() -> List<u8> { encoded(two_halves(), with_multiple) }
pub fn one_raw_cell() -> List<u8> { encoded(Grid.new(1, 1, [4_000_000_000]), one_ceiling) }

// A snapshot of one distance, which has these bytes as its raw cells.
pub fn raw_snapshot(cells: [u8]) -> List<u8> {
  var bytes = one_raw_cell()[..23].list()
  bytes.store_le16(6, u16(cells.size / 4))
  bytes.extend(cells)
  with_checksum(bytes)
}

// The snapshot of a grid whose powers are all 0, which may be too large to make.
pub fn blank_snapshot(distances: Int, speeds: Int) -> List<u8> {
  plain_coder.blank(distances, speeds, detector, one_ceiling)
}
