// A few bytes can stand for a huge grid, so `decode` limits its cells, by default to 16,777,216.
import radarcoder { Band, Detector, Grid, Settings, Tolerance }
import tasks { Limits }
import ./plain_coder

// These are from README.md's example.
const detector = Detector {
  distance: Band { guard: 1, training: 4 },
  speed: Band { guard: 1, training: 2 },
  threshold_percent: 1000,
}

const tolerance = Tolerance { error_permille: 50, noise_ceiling: 4000 }

fn blank_grid(distances: Int, speeds: Int) -> Grid {
  Grid.new(distances, speeds, List.filled(distances * speeds, u32(0)))
}

fn blank_snapshot(distances: Int, speeds: Int) -> List<u8> {
  plain_coder.blank(distances, speeds, detector, tolerance)
}

test "8 KB that stand for four billion cells are refused, and the program goes on" {
  bytes = blank_snapshot(65_535, 65_535)
  expect bytes.size == 8228
  tasks.isolated(limits: Limits { memory: 1 << 30 }, () => {
    expect radarcoder.decode(bytes) fails :too_many_cells(4_294_836_225)
  })
}

test "damage is reported as damage, whatever size the header gives" {
  var bytes = blank_snapshot(65_535, 65_535)
  bytes[bytes.size - 1] ^= 1
  expect radarcoder.decode(bytes) fails :bad_checksum
}

test "a grid of 4,096 by 4,096 is read by default" {
  grid = blank_grid(4096, 4096)
  bytes = radarcoder.encode(grid, Settings { detector, tolerance }).bytes
  expect bytes.size == 547 and bytes == blank_snapshot(4096, 4096)

  snapshot = radarcoder.decode(bytes)
  expect snapshot.grid == grid and snapshot.replay() == []
}

test "a grid of one more cell is written, and needs max_cells to be read back" {
  grid = blank_grid(257, 65_281)
  bytes = radarcoder.encode(grid, Settings { detector, tolerance }).bytes
  expect bytes.size == 67
  expect radarcoder.decode(bytes) fails :too_many_cells(16_777_217)
  expect radarcoder.decode(bytes, max_cells: 16_777_217).grid == grid
}

test "the limit counts cells whatever the shape, and a lower one replaces it" {
  bytes = blank_snapshot(256, 65_535)
  expect radarcoder.decode(bytes).grid == blank_grid(256, 65_535)
  expect radarcoder.decode(bytes, max_cells: 1 << 20) fails :too_many_cells(16_776_960)
}
