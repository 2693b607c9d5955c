// Snapshots that the first version of the package wrote, with all that it read from them.
//
// Logs outlive the code that wrote them. Neither a round trip nor its proof would notice a change
// to the scale or the models, since the encoder and the decoder would change together.
import codec
import radarcoder { Band, Detector, Grid, Settings, Snapshot, Tolerance }

const detector = Detector {
  distance: Band { guard: 0, training: 1 },
  speed: Band { guard: 1, training: 1 },
  threshold_percent: 100,
  wraps_speed: false,
}

fn sample() -> Grid {
  power: List<u32> = [
    900, 1100, 40, 950, 1020, 980,
    1010, 2300, 2250, 990, 3100, 870,
    0, 1000, 3000, 2900, 700, 1200,
    905, 1990, 2010, 970, 30, 4_000_000_000,
  ]

  Grid.new(4, 6, power)
}

fn from_hex(hex: Str) -> List<u8> { codec.from_hex(hex) else panic("a sample is hex") }

fn replayed(snapshot: Snapshot) -> List<(Int, Int)> {
  snapshot.replay().map(cell => (Int(cell.distance), Int(cell.speed)))
}

// The grid is still written as these bytes, and they're still read as these powers.
fn check(original: Grid, settings: Settings, hex: Str, power: List<u32>) {
  expect radarcoder.encode(original, settings).bytes == from_hex(hex)
  grid = Grid.new(original.distances, original.speeds, power)
  expect radarcoder.decode(from_hex(hex))
    == Snapshot { grid, detector, tolerance: settings.tolerance }
}

test "a snapshot with levels of a byte, and a repaired cell" {
  settings = Settings {
    detector,
    tolerance: Tolerance { error_permille: 100, noise_ceiling: 2000 },
  }

  hex = "50525301040006000001010164000000d00700006400000060d4108003085f4ad2da75006090831b"
    + "1f0bd9d376"
  power: List<u32> = [
    831, 831, 831, 831, 831, 831,
    957, 2201, 2201, 957, 3287, 957,
    722, 722, 3287, 2690, 722, 722,
    973, 1990, 2201, 973, 973, 4_143_984_589,
  ]

  check(sample(), settings, hex, power)
  expect replayed(radarcoder.decode(from_hex(hex)))
    == [(1, 1), (1, 2), (1, 4), (2, 2), (3, 1), (3, 2), (3, 5)]
}

test "a snapshot with wider levels" {
  settings = Settings { detector, tolerance: Tolerance { error_permille: 10, noise_ceiling: 1000 } }
  hex = "50525301040006000001010164000000e80300000a000000706e01c0b001f0288b5c52000c801400"
    + "145c0340b1812dd600851f00247c039f9615d8"
  power: List<u32> = [
    718, 1095, 718, 718, 1011, 718,
    1011, 2292, 2247, 929, 3097, 929,
    569, 569, 2975, 2916, 569, 1210,
    635, 1993, 1993, 635, 635, 4_028_159_297,
  ]

  check(sample(), settings, hex, power)
  expect replayed(radarcoder.decode(from_hex(hex)))
    == [(1, 1), (1, 2), (1, 4), (2, 2), (3, 1), (3, 2), (3, 5)]
}

test "a snapshot that fell back" {
  settings = Settings {
    detector,
    tolerance: Tolerance { error_permille: 400, noise_ceiling: 500 },
    repair_effort: 0,
  }

  hex = "50525301040006000001010164000000f401000090010020001e3c4b41559f1649fadd0540e079ac"
    + "2b4351701dd877f5d71acb61e95517c5f57c45c45678cc0fa46ccd266d753dac62ad8703635575bb"
  check(sample(), settings, hex, sample().power)
  expect replayed(radarcoder.decode(from_hex(hex)))
    == [(1, 1), (1, 2), (1, 4), (2, 2), (3, 1), (3, 2), (3, 5)]
}

test "a snapshot of raw cells" {
  settings = Settings { detector, tolerance: Tolerance { error_permille: 1 } }
  check(
    Grid.new(1, 1, [4_000_000_000]),
    settings,
    "505253010100010000010101640000000000000001000200286bee42ddb8eb",
    [4_000_000_000],
  )
}

test "a snapshot of a parking scene" {
  hex = "505253011000100001020102c8000000a00f0000c80001007098017c0013d600c753ccc640d4790c"
    + "5833b1d08d4689eb2c5d6d8827043cd9cfc96f4ed6df924ffdf2ad6622d7c16c244a30a1925917f1"
    + "58bb4328e290e4108a21c9cc2b5cd5ec8c21907646b011aad2b123a144b2112d91c6ce2cb9392606"
    + "de92838f4b08240280f99b2c60f91e03d43e83"
  power: List<u32> = [
    24_307, 36_460, 3200, 16_204, 36_460, 276_873, 24_307, 54_691,
    123_055, 82_036, 3200, 3200, 3200, 36_460, 24_307, 10_803,
    10_803, 1945, 7202, 1945, 1945, 7202, 7202, 45_021,
    123_055, 4801, 7202, 24_307, 36_460, 16_204, 1945, 1945,
    7202, 737, 16_204, 16_204, 10_803, 737, 4801, 24_307,
    36_460, 16_204, 737, 737, 7202, 7202, 737, 18_339,
    7202, 4801, 2337, 2337, 2337, 7202, 2337, 2337,
    16_204, 7202, 2337, 2337, 7202, 2337, 2337, 2337,
    8194, 2337, 2337, 2337, 2337, 2337, 2337, 24_307,
    7202, 10_803, 16_204, 7202, 2337, 2337, 2337, 2337,
    1553, 1553, 1553, 1553, 1553, 1553, 16_204, 54_691,
    24_307, 36_460, 24_307, 10_803, 1553, 1553, 1553, 1553,
    1490, 1490, 1490, 1490, 1490, 1490, 54_691, 82_036,
    82_036, 16_204, 7202, 1490, 1490, 1490, 4801, 4801,
    1506, 1506, 1506, 1506, 1506, 7202, 82_036, 276_873,
    184_582, 36_460, 7202, 1506, 1506, 1506, 1506, 1506,
    1302, 1302, 1302, 1302, 4801, 24_307, 415_310, 1_401_673,
    934_448, 184_582, 16_204, 1302, 1302, 1302, 1302, 1302,
    910, 910, 910, 910, 4801, 36_460, 622_965, 2_102_510,
    1_401_673, 276_873, 16_204, 910, 910, 910, 910, 910,
    910, 910, 910, 4801, 910, 16_204, 276_873, 934_448,
    622_965, 123_055, 7202, 910, 910, 910, 910, 910,
    1224, 1224, 1224, 1224, 1224, 123_055, 1_401_673, 3_153_765,
    2_102_510, 276_873, 10_803, 1224, 1224, 1224, 1224, 1224,
    2854, 1333, 1333, 1333, 16_204, 622_965, 7_095_973, 15_965_941,
    10_643_960, 2_102_510, 82_036, 4801, 1333, 1333, 1333, 1333,
    1020, 1020, 1020, 1020, 24_307, 934_448, 10_643_960, 23_948_912,
    15_965_941, 3_153_765, 123_055, 1020, 1020, 1020, 1020, 1020,
    753, 753, 753, 753, 10_803, 415_310, 4_730_648, 10_643_960,
    7_095_973, 934_448, 54_691, 753, 753, 753, 753, 753,
    1835, 1835, 1835, 1835, 1835, 36_460, 415_310, 934_448,
    622_965, 123_055, 4801, 1835, 1835, 1835, 3964, 1835,
  ]

  snapshot = radarcoder.decode(from_hex(hex))
  band = Band { guard: 1, training: 2 }
  expect snapshot.detector == Detector { distance: band, speed: band, threshold_percent: 200 }
  expect snapshot.tolerance == Tolerance { error_permille: 200, noise_ceiling: 4000 }
  expect snapshot.grid == Grid.new(16, 16, power)
  expect replayed(snapshot) == [
    (0, 0),
    (0, 1),
    (0, 4),
    (0, 5),
    (0, 7),
    (0, 8),
    (0, 9),
    (0, 13),
    (0, 14),
    (1, 7),
    (1, 8),
    (1, 12),
    (1, 13),
    (2, 15),
    (4, 0),
    (6, 15),
    (8, 7),
    (8, 8),
    (12, 0),
    (12, 6),
    (12, 7),
    (12, 8),
    (13, 6),
    (13, 7),
    (13, 8),
    (14, 7),
    (14, 8),
    (15, 14),
  ]
}
