// A few bytes can stand for a huge grid, so `decode` limits its cells, by default to 16,777,216.
import radarcoder { DecodeError, Detector, Grid, Settings, Tolerance }
import random
import tasks { Limits }
import ./examples { blank_snapshot, detector, encoded, one_ceiling }
import ./forging { with_checksum }
import ./plain_coder
import ./samples

fn blank_grid(distances: Int, speeds: Int) -> Grid {
  Grid.new(distances, speeds, List.filled(distances * speeds, u32(0)))
}

test "8 KB that stand for four billion cells are refused, and the program goes on" {
  bytes = blank_snapshot(65_535, 65_535)
  expect bytes.size == 8228
  tasks.isolated(limits: Limits { memory: 1 << 30 }, () => {
    expect radarcoder.decode(bytes) fails :too_many_cells(4_294_836_225)
  })
}

test "damage is reported as damage, whatever size the header gives" {
  var bytes = blank_snapshot(65_535, 65_535)
  bytes[bytes.size - 1] ^= 1
  expect radarcoder.decode(bytes) fails :bad_checksum
}

test "a grid of 4,096 by 4,096 is read by default" {
  grid = blank_grid(4096, 4096)
  bytes = encoded(grid, one_ceiling)
  expect bytes.size == 547 and bytes == blank_snapshot(4096, 4096)

  snapshot = radarcoder.decode(bytes)
  expect snapshot.grid == grid and snapshot.replay() == []
}

test "a grid of one more cell is written, and needs max_cells to be read back" {
  grid = blank_grid(257, 65_281)
  bytes = encoded(grid, one_ceiling)
  expect bytes.size == 67
  expect radarcoder.decode(bytes) fails :too_many_cells(16_777_217)
  expect radarcoder.decode(bytes, max_cells: 16_777_217).grid == grid
}

test "the limit counts cells whatever the shape, and a lower one replaces it" {
  bytes = blank_snapshot(256, 65_535)
  expect radarcoder.decode(bytes).grid == blank_grid(256, 65_535)
  expect radarcoder.decode(bytes, max_cells: 1 << 20) fails :too_many_cells(16_776_960)
}

// Fails the test if decoding takes more than 4 bytes for each of `cells`, and 2 MB for its tables.
fn cells_read(bytes: [u8], cells: Int) -> Int {
  tasks.isolated(limits: Limits { memory: 4 * cells + (2 << 20) }, () => {
    radarcoder.decode(bytes).grid.power.size
  })
}

test "a grid of any shape takes only its own memory, or is refused before it does" (seed: u64) {
  var rng = random.new(seed)
  distances = 1 + rng.below(65_535 >> rng.below(10))
  most_speeds = 16_777_216 / distances
  speeds = min([1 + rng.below(65_535), most_speeds, most_speeds + 1][rng.below(3)], 65_535)
  error_permille = [1, 50][rng.below(2)]  // There's a reader for each size of level.
  stated = Tolerance { error_permille, multiple_percent: each(none, 600) }
  bytes = plain_coder.blank(distances, speeds, detector, stated)

  cells = distances * speeds
  if cells <= 16_777_216 {
    expect cells_read(bytes, cells) == cells
  } else {
    expect cells_read(bytes, 0) fails DecodeError.too_many_cells(cells)
  }
}

test "a forged count or length takes no more memory than the grid would" (seed: u64) {
  var rng = random.new(seed)
  grid = samples.any_grid(edit rng)
  settings = Settings {
    detector: samples.any_detector(edit rng),
    tolerance: samples.both_tolerances(edit rng, grid)[each(0, 1)],
  }

  snapshot = radarcoder.encode(grid, settings).bytes
  for bit in 8 * 23..8 * (snapshot.size - 4) {
    // From this bit on, the payload is the Rice code of a 32-bit number.
    code = ((u64(rng.below(1 << 32)) << 5) | 31) << 12
    kept = snapshot[bit / 8] & ((u8(1) << (bit % 8)) - 1)
    var bytes = snapshot[..bit / 8].list()
    bytes.put_le64((code << (bit % 8)) | kept)
    bytes = with_checksum(bytes)

    cells = cells_read(bytes, grid.power.size) catch DecodeError.malformed { continue }
    expect cells == grid.power.size
  }
}

test "replay takes at most 22 bytes a cell and 4 MB, even if every cell is flagged" {
  (distances, speeds) = each((256, 65_535), (1025, 1024), (3000, 1000), (65_535, 2), (2, 65_535))
  cells = distances * speeds
  settings = Settings {
    detector: Detector { ..detector, threshold_percent: 99 },
    tolerance: Tolerance { ..one_ceiling, noise_ceiling: 1000 },
  }

  bytes =
    radarcoder.encode(Grid.new(distances, speeds, List.filled(cells, u32(1000))), settings).bytes
  flagged = tasks.isolated(limits: Limits { memory: 22 * cells + (4 << 20) }, () => {
    radarcoder.decode(bytes).replay().size
  })

  expect flagged == cells
}
