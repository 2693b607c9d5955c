// Runs the longest sides, a grid of 16 million cells and the worst case for repairs through the
// package, as a user would, and checks each promise on them. Unlike a test, it gets threads and
// vector code.
//
// The checksums are those of the snapshots that the package wrote before it was tuned, or for a
// multiple, when that was added.
import radarcoder { Band, Cell, Detector, Encoded, Grid, Settings, Tolerance }
import random
import ../demo/scene

const widest = Band { guard: 32, training: 32 }

fn main() {
  tolerance = Tolerance { error_permille: 50, noise_ceiling: 4 * scene.noise }
  usual = Settings { detector: scene.detector, tolerance }
  multiple = Tolerance { ..tolerance, noise_ceiling: 1000 * scene.noise, multiple_percent: 600 }
  shapes = [
    (65_535, 1, 0xfbc1_a189, 0x13bd_2b66),
    (1, 65_535, 0x5c79_ee6b, 0xeb17_dd84),
    (65_535, 33, 0x4f71_675a, 0x246b_d241),
    (33, 65_535, 0x9d55_3ad5, 0x5638_57a5),
    (4096, 4096, 0xd756_d370, 0x9b78_47ed),
  ]

  for (distances, speeds, checksum, multiple_checksum) in shapes {
    grid = scene.snapshot(0, distances, speeds)
    encoded = round_trip(grid, usual, checksum)
    followed = round_trip(grid, Settings { ..usual, tolerance: multiple }, multiple_checksum)
    if encoded.fell_back or followed.fell_back { panic("an ordinary scene used up its repairs") }
  }

  // Every cell is all but tied with its threshold, so each repair spoils many others.
  var rng = random.new(1)
  ties = Grid.new(256, 256, List.filled_by(256 * 256, _ => u32.max_value() - u32(rng.below(3))))
  for (wraps_speed, checksum) in [(true, 0xe997_68bc), (false, 0x2bf1_c6b4)] {
    detector = Detector { distance: widest, speed: widest, threshold_percent: 100, wraps_speed }
    encoded = round_trip(ties, Settings { detector, tolerance }, checksum)
    if not encoded.fell_back { panic("the grid of ties should have used up its repairs") }
  }
}

fn round_trip(original: Grid, settings: Settings, checksum: Int) -> Encoded {
  start = Clock.monotonic()
  encoded = radarcoder.encode(original, settings)
  encode_time = Clock.monotonic() - start
  snapshot = radarcoder.decode(encoded.bytes)
  Console.print(
    "{original.distances} by {original.speeds}: {encoded.bytes.size} bytes and "
      + "{encoded.repaired_cells} repairs in {encode_time}"
  )

  if encoded.bytes.load_le32(encoded.bytes.size - 4) != checksum { panic("the bytes changed") }
  if snapshot.replay() != settings.detector.detect(original) { panic("the detections changed") }
  for cell, power in original.power {
    place = Cell { distance: cell / original.speeds, speed: cell % original.speeds }
    if not settings.tolerance.allows(power, snapshot.grid.power[cell])
        or not snapshot.allows(place, power) {
      panic("a cell is outside its error")
    }
  }

  encoded
}
