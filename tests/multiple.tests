// With a noise multiple, each distance gets a ceiling of its own.
import radarcoder { Cell, Detector, Grid, Settings, Snapshot, Tolerance }
import random
import ./examples { detector, halves_v1, halves_v2, two_halves, with_multiple }
import ./plain

fn round_trip(grid: Grid, tolerance: Tolerance) -> Snapshot {
  snapshot = radarcoder.decode(examples.encoded(grid, tolerance))
  expect snapshot.tolerance == tolerance
  snapshot
}

fn cell(distance: Size, speed: Size) -> Cell { Cell { distance, speed } }

const near_echo = cell(10, 5)
const faint_echo = cell(50, 5)
const post = cell(55, 20)

fn expect_ceilings(snapshot: Snapshot, near: (Int, Int), far: (Int, Int)) {
  for distance in 0..64 {
    (least, most) = if distance < 32 { near } else { far }
    expect least <= snapshot.ceiling_at(distance) <= most
  }
}

test "a distance's ceiling follows its middle power, up to the cap" {
  grid = Grid.new(3, 4, [900, 100, 700, 300, 0, 0, 5, 9, 20_000, 10_000, 40_000, 30_000])
  snapshot = round_trip(grid, Tolerance { ..with_multiple, noise_ceiling: 50_000 })
  expect 1575 <= snapshot.ceiling_at(0) <= 1800 and snapshot.ceiling_at(1) == 0
  expect 43_750 <= snapshot.ceiling_at(2) <= 50_000
  expect snapshot.grid.row(1) == [0, 0, 5, 9]
  expect snapshot.replay() == [cell(2, 2), cell(2, 3)]
  expect snapshot.grid.row(2)[2..] == [40_000, 30_000]
}

test "a faint echo far away is kept, and a stronger one in the near noise is background" {
  snapshot = round_trip(two_halves(), with_multiple)
  expect_ceilings(snapshot, (157_500, 180_000), (5250, 6000))
  expect snapshot.replay() == [post] and 19_000 <= snapshot.grid.at(post) <= 21_000
  expect 7600 <= snapshot.grid.at(faint_echo) <= 8400
  expect snapshot.grid.at(near_echo) <= snapshot.ceiling_at(10)

  expect snapshot.allows(near_echo, 90_000) and snapshot.allows(near_echo, 1000)
  expect not snapshot.allows(near_echo, 400_000)
  expect snapshot.allows(faint_echo, 8000) and not snapshot.allows(faint_echo, 1000)
}

test "a detection under its distance's ceiling is exact, and counts as repaired" {
  tolerance = Tolerance { ..with_multiple, multiple_percent: 3000 }
  encoded = radarcoder.encode(two_halves(), Settings { detector, tolerance })
  snapshot = radarcoder.decode(encoded.bytes)
  expect_ceilings(snapshot, (787_500, 900_000), (26_250, 30_000))
  expect snapshot.replay() == [post] and snapshot.grid.at(post) == 20_000
  expect encoded.repaired_cells == 1
}

test "the cap keeps a near echo, and a cap of 0 flattens nothing" {
  grid = two_halves()
  capped = round_trip(grid, Tolerance { ..with_multiple, noise_ceiling: 50_000 })
  expect_ceilings(capped, (43_750, 50_000), (5250, 6000))
  expect 85_500 <= capped.grid.at(near_echo) <= 94_500

  unflattened = round_trip(grid, Tolerance { ..with_multiple, noise_ceiling: 0 })
  expect_ceilings(unflattened, (0, 0), (0, 0))
  for i, power in grid.power {
    expect 95 * power <= 100 * unflattened.grid.power[i] <= 105 * power
  }
}

test "echoes that fill most of a distance are taken for noise, unless they're over the cap" {
  grid = Grid.new(1, 3, [1000, 80_000, 50_000])
  expect round_trip(grid, with_multiple).grid.power.all(power => 43_000 <= power <= 45_000)
  capped = round_trip(grid, Tolerance { ..with_multiple, noise_ceiling: 40_000 })
  expect 76_000 <= capped.grid.power[1] <= 84_000 and 47_500 <= capped.grid.power[2] <= 52_500
}

test "a decoded grid that's encoded again can get a higher ceiling, and lose more" {
  first = round_trip(Grid.new(1, 8, [100, 100, 100, 100, 100, 500, 500, 1000]), with_multiple)
  expect first.ceiling_at(0) == 576 and first.grid.power == List.filled(7, u32(215)) + [996]

  second = round_trip(first.grid, with_multiple)
  expect second.ceiling_at(0) == 1280 and second.grid.power == List.filled(8, u32(311))
  expect first.replay() == [] and second.replay() == []
}

test "noise that rises up close fits in 2,048 bytes at any level" (seed: u64) {
  var rng = random.new(seed)
  noise = each(250.0, 1000.0, 4000.0)
  power = List.filled_by(256 * 128, index => {
    mean = noise * (1.0 + 30.0 * (1.0 - F64(index / 128) / 256.0).powi(4))
    u32((-mean * (1.0 - rng.float()).ln()).floor().to_int() else panic("a power is finite"))
  })

  grid = Grid.new(256, 128, power)
  encoded =
    radarcoder.encode(grid, Settings { detector, tolerance: with_multiple, max_bytes: 2048 })
  expect radarcoder.decode(encoded.bytes).replay() == detector.detect(grid)
}

test "the budget never moves a ceiling" {
  (grid, settings) = (two_halves(), Settings { detector, tolerance: with_multiple })
  _ = radarcoder.encode(grid, Settings { ..settings, max_bytes: 20 }) catch overrun {
    expect overrun.encoded == radarcoder.encode(grid, settings)
    return
  }

  expect false
}

test "damage and too many cells are refused" {
  bytes = halves_v2()
  for at in 0..bytes.size {
    for change in 1..=255 {
      var damaged = copy bytes
      damaged[at] ^= u8(change)
      expect radarcoder.decode(damaged) fails :not_a_snapshot | :unknown_version(_) | :bad_checksum
    }
  }

  expect radarcoder.decode(bytes[..bytes.size - 1]) fails :bad_checksum
  expect radarcoder.decode(bytes + [0]) fails :bad_checksum
  expect radarcoder.decode(bytes, max_cells: 2047) fails :too_many_cells(2048)
}

test "a ceiling for each of 65,535 single cells takes at most 32 bytes more than raw" {
  var rng = random.new(7)
  grid = Grid.new(65_535, 1, List.filled_by(65_535, _ => u32(rng.below(1 << 32))))
  tolerance = Tolerance { error_permille: 1, noise_ceiling: 4_294_967_295, multiple_percent: 100 }
  bytes = radarcoder.encode(grid, Settings { detector, tolerance }).bytes
  expect bytes.size <= 262_172

  snapshot = radarcoder.decode(bytes)
  for distance, power in grid.power {
    expect 7 * Int(power) <= 8 * Int(snapshot.ceiling_at(distance)) <= 8 * Int(power)
    expect snapshot.allows(cell(distance, 0), power)
  }
}

test "a snapshot that fell back, coded or raw, states its tolerance and ceilings" {
  (top, is_raw) = each((20_000, false), (u32.max_value(), true))
  var rng = random.new(1)
  grid = Grid.new(8, 8, List.filled_by(64, _ => u32(rng.below(top))))
  tolerance = Tolerance { ..with_multiple, noise_ceiling: u32.max_value(), multiple_percent: 150 }
  touchy = Detector { ..detector, threshold_percent: 100 }
  encoded = radarcoder.encode(grid, Settings { detector: touchy, tolerance, repair_effort: 0 })
  expect encoded.fell_back and (encoded.bytes.size == 29 + 4 * 64) == is_raw

  snapshot = radarcoder.decode(encoded.bytes)
  expect snapshot.grid == grid and snapshot.tolerance == tolerance
  for distance in 0..8 {
    aim = plain.aim(grid, distance, 150, u32.max_value())
    expect 7 * aim <= 8 * Int(snapshot.ceiling_at(distance)) <= 8 * aim
  }
}

test "without a multiple, the bytes are as they were, and every distance has the one ceiling" {
  bytes = halves_v1()
  expect bytes.size == 213 and bytes[209..] == [0xa3, 0x99, 0xc2, 0x1a]

  snapshot = radarcoder.decode(bytes)
  expect snapshot.tolerance.multiple_percent is none
  expect_ceilings(snapshot, (4000, 4000), (4000, 4000))
  expect snapshot.allows(near_echo, 90_000) and not snapshot.allows(near_echo, 1000)
}
