// Snapshots with a multiple, as they were first written, with all that was read from them. As for
// version 1, no round trip would notice a change that the encoder and the decoder made together.
import codec
import radarcoder { Band, Detector, Grid, Settings, Snapshot, Tolerance }

const detector = Detector {
  distance: Band { guard: 0, training: 1 },
  speed: Band { guard: 1, training: 1 },
  threshold_percent: 100,
  wraps_speed: false,
}

const tolerance = Tolerance { error_permille: 100, noise_ceiling: 15_000, multiple_percent: 210 }

// The grid is still written as these bytes, and they're still read as these powers and ceilings.
fn check(original: Grid, hex: Str, power: List<u32>, own_ceilings: List<u32>) {
  bytes = codec.from_hex(hex) else panic("a sample is hex")
  expect radarcoder.encode(original, Settings { detector, tolerance }).bytes == bytes
  grid = Grid.new(original.distances, original.speeds, power)
  expect radarcoder.decode(bytes) == Snapshot { grid, detector, tolerance, own_ceilings }
}

test "a snapshot with a capped distance, a silent one and repaired cells" {
  original: List<u32> = [
    9000, 11_000, 400, 9500, 21_000, 9800,
    1010, 2300, 2250, 990, 3100, 870,
    0, 0, 0, 2900, 7, 1200,
    905, 1990, 2010, 970, 30, 4_000_000_000,
  ]

  hex = "50525302040006000001010164000000983a0000640000d2000060bce000e03cc20380d3080e004e"
    + "3b48120074031ce005880509006507484301f400c0ac352863f86a90411ce5482650e2006d071f0a"
  power: List<u32> = [
    9000, 11_000, 400, 9500, 20_781, 9800,
    956, 2286, 2286, 956, 2795, 956,
    0, 0, 0, 2795, 7, 1251,
    905, 1871, 1871, 632, 632, 4_294_967_295,
  ]

  check(Grid.new(4, 6, original), hex, power, [14_336, 2048, 0, 1920])
}

test "a snapshot of raw cells, whose ceilings are found again" {
  check(
    Grid.new(2, 1, [4_000_000_000, 1000]),
    "50525302020001000001010164000000983a0000640002d20000286beee8030000df158ee7",
    [4_000_000_000, 1000],
    [14_336, 2048],
  )
}
