import random
import ./tests/examples
import ./tests/plain
import ./tests/plain_coder
import ./tests/samples

const near = Band { guard: 0, training: 1 }

fn header_bytes(tolerance: Tolerance) -> Int {
  if tolerance.multiple_percent is none { 23 } else { 25 }
}

// Checks that the plain coder writes the same snapshot and reads it the same way, and returns it.
fn same_as_plain(original: Grid, settings: Settings) -> Encoded {
  Settings { detector, tolerance, repair_effort, .. } = settings
  encoded = encode(original, settings)
  Encoded { bytes, repaired_cells, fell_back } = encoded
  expect plain_coder.Answer { bytes, repaired_cells, fell_back }
    == plain_coder.encode(original, detector, tolerance, repair_effort)

  snapshot = decode(bytes)
  ceilings = List.filled_by(original.distances, distance => snapshot.ceiling_at(distance))
  expect ceilings.map(ceiling => Int(ceiling)) == plain_coder.ceilings_of(original, tolerance)

  payload = bytes[header_bytes(tolerance)..bytes.size - 4]
  is_raw = payload.size == 4 * original.power.size
  if not is_raw {
    expect plain_coder.read_payload(payload, original.distances, original.speeds, tolerance)
      == plain_coder.Cells { power: snapshot.grid.power, ceilings }
  }

  encoded
}

// Holds a snapshot to every promise, by the plain detector, and returns it.
fn checked(original: Grid, settings: Settings) -> Encoded {
  encoded = same_as_plain(original, settings)
  snapshot = decode(encoded.bytes)
  expect snapshot.detector == settings.detector and snapshot.tolerance == settings.tolerance
  expect snapshot.grid.distances == original.distances and snapshot.grid.speeds == original.speeds

  flagged = plain.detect(settings.detector, original)
  expect plain.detect(settings.detector, snapshot.grid) == flagged and snapshot.replay() == flagged
  for cell in plain.all_cells(original) {
    (ceiling, cap) = (snapshot.ceiling_at(cell.distance), settings.tolerance.noise_ceiling)
    if settings.tolerance.multiple_percent is some(multiple) {
      aim = plain.aim(original, cell.distance, multiple, cap)
      expect 7 * aim <= 8 * Int(ceiling) <= 8 * aim
    } else {
      expect ceiling == cap
    }

    expect snapshot.allows(cell, original.at(cell))
    expect settings.tolerance.allows(original.at(cell), snapshot.grid.at(cell))
    expect plain.is_close(
      Tolerance { error_permille: settings.tolerance.error_permille, noise_ceiling: ceiling },
      original.at(cell),
      snapshot.grid.at(cell),
      flagged.has(cell),
    )
  }

  expect encoded.bytes.size <= header_bytes(settings.tolerance) + 4 + 4 * original.power.size
  if encoded.fell_back { expect snapshot.grid == original }
  encoded
}

// Half of its cells are just over the mean of their neighbors, and rounding makes them all equal.
fn near_misses() -> Grid {
  Grid.new(8, 8, List.filled_by(64, cell => u32(1_000_000 + (cell * 7) % 5)))
}

const touchy = Settings {
  detector: Detector { distance: near, speed: near, threshold_percent: 100 },
  tolerance: Tolerance { error_permille: 100 },
}

test "random grids keep their detections and their errors" (seed: u64) {
  var rng = random.new(seed)
  for repair_effort in [u16(0), 1, 256, 256, 256] {
    original = samples.any_grid(edit rng)
    detector = samples.any_detector(edit rng)
    for tolerance in samples.both_tolerances(edit rng, original) {
      _ = checked(original, Settings { detector, tolerance, repair_effort })
    }
  }
}

test "radar scenes are coded as the plain coder codes them" (seed: u64) {
  var rng = random.new(seed)
  (original, noise) = samples.any_scene(edit rng)
  tolerance = Tolerance {
    error_permille: [1, 10, 50, 50, 200][rng.below(5)],
    noise_ceiling: u32(noise * [0, 1, 4, 4, 30][rng.below(5)]),
  }

  detector = samples.any_radar(edit rng)
  _ = same_as_plain(original, Settings { detector, tolerance })
  _ = same_as_plain(original, Settings {
    detector,
    tolerance: samples.with_any_multiple(edit rng, tolerance),
  })
}

test "runs of any length, with leaps of any size, cross rows and batches" (seed: u64) {
  var rng = random.new(seed), power = List<u32>()
  speeds = [1 + rng.below(200), 64, 2048, 2100][rng.below(4)]
  distances = 1 + (2000 + rng.below(2500)) / speeds
  longest = 1 << rng.below(13)
  while power.size < distances * speeds {
    power.grow_by(rng.below(longest + 1), 0)
    top = 1 << (1 + rng.below(32))
    for _ in 0..rng.below(longest + 1) {
      power.push(u32(rng.below(if rng.chance(0.05) { 1 << rng.below(33) } else { top })))
    }
  }

  power.truncate(distances * speeds)
  blind = Band { guard: 0, training: 0 }
  settings = Settings {
    detector: Detector { distance: blind, speed: blind, threshold_percent: 100 },
    tolerance: Tolerance { error_permille: [1, 10, 41, 42, 50][rng.below(5)] },
  }

  _ = same_as_plain(Grid.new(distances, speeds, power), settings)
}

test "a grid that's large enough for threads is coded as the plain coder codes it" {
  var rng = random.new(1)
  power = List.filled_by(least_cells_for_threads, _ => u32(rng.below(1 << rng.below(14))))
  settings = Settings {
    detector: Detector { distance: near, speed: near, threshold_percent: 500 },
    tolerance: Tolerance {
      error_permille: 50,
      noise_ceiling: 100,
      multiple_percent: each(none, 150),
    },
  }

  expect same_as_plain(Grid.new(power.size / 128, 128, power), settings).repaired_cells > 0
}

test "any settings keep the promises" (power: [u32; 12], detector: Detector, tolerance: Tolerance) {
  speeds = each(1, 3, 12)
  _ = checked(Grid.new(12 / speeds, speeds, power.list()), Settings { detector, tolerance })
}

test "every 2 by 3 grid of three powers keeps its detections" {
  powers = [u32(90), 101, 120]
  tolerance = Tolerance {
    error_permille: 100,
    noise_ceiling: each(u32(0), 100, 110),
    multiple_percent: each(none, 110),
  }

  for number in 0..729 {
    original = Grid.new(2, 3, List.filled_by(6, cell => powers[number / 3.pow(cell) % 3]))
    _ = checked(original, Settings { ..touchy, tolerance })
  }
}

test "a grid of near misses is repaired, or falls back and says so" {
  repaired = checked(near_misses(), touchy)
  expect repaired.repaired_cells > 0 and not repaired.fell_back

  hurried = checked(near_misses(), Settings { ..touchy, repair_effort: 1 })
  expect hurried.repaired_cells == 64 and hurried.fell_back
}

test "a threshold of 0 flags any power, so a faint grid comes back exactly" {
  original = Grid.new(1, 4, [0, 1, 0, 3000])
  detector = Detector { ..examples.detector, threshold_percent: 0 }
  encoded = checked(original, Settings { detector, tolerance: examples.one_ceiling })
  expect encoded.repaired_cells == 4 and not encoded.fell_back

  snapshot = decode(encoded.bytes)
  expect snapshot.grid == original
  expect snapshot.replay() == [Cell { distance: 0, speed: 1 }, Cell { distance: 0, speed: 3 }]
}

test "by default there's no budget of bytes, and the repair effort is 256" {
  expect touchy == Settings { ..touchy, max_bytes: none, repair_effort: 256 }
}

test "an overrun of one byte is reported, with the whole snapshot" {
  original = near_misses()
  encoded = encode(original, touchy)
  size = encoded.bytes.size
  expect encode(original, Settings { ..touchy, max_bytes: size }) == encoded

  _ = encode(original, Settings { ..touchy, max_bytes: size - 1 }) catch overrun {
    expect overrun == OverBudget { encoded, max_bytes: size - 1 }
    expect "{overrun}" == "the snapshot takes {size} bytes, and max_bytes is {size - 1}"
    return
  }

  expect false
}

test "a silent grid takes about a bit for each row" {
  expect encode(Grid.new(256, 128, List.filled(256 * 128, u32(0))), touchy).bytes.size < 70
}

test "decode refuses a grid over the caller's limit" {
  bytes = encode(near_misses(), touchy).bytes
  expect decode(bytes, max_cells: 64) succeeds
  expect decode(bytes, max_cells: 63) fails :too_many_cells(64)
}

test "each error says what's wrong" {
  expect "{DecodeError.not_a_snapshot}" == "this isn't a radar snapshot"
  expect "{DecodeError.malformed}"
    == "the snapshot's checksum is right, but its contents are impossible"

  too_large = DecodeError.too_many_cells(2048)
  expect decode(examples.halves_v1(), max_cells: 2047) fails :too_many_cells(2048)
  expect "{too_large}" == "the snapshot has 2048 cells, which is more than max_cells"

  bad_shape = BadShape { distances: 2, speeds: 3, cells: 3 }
  expect Grid.new(2, 3, [1, 2, 3]) fails BadShape { distances: 2, speeds: 3, cells: 3 }
  expect "{bad_shape}" == "3 cells don't make a grid of 2 by 3, with sides from 1 to 65,535"
}

test "background comes back in 255ths of its ceiling" {
  (noise_ceiling, floor) = each((4000, 1004), (400_000, 1569), (1_000_000, 0))
  tolerance = Tolerance { error_permille: 50, noise_ceiling: u32(noise_ceiling) }
  grid = Grid.new(64, 32, List.filled(64 * 32, u32(1000)))
  expect decode(examples.encoded(grid, tolerance)).grid.power.all(power => power == floor)
}

test "background is exact, or within a 510th of its ceiling, and a half, of its mean" (seed: u64) {
  var rng = random.new(seed)
  grid = if rng.chance(0.5) { samples.any_scene(edit rng).0 } else { samples.any_grid(edit rng) }
  settings = Settings {
    detector: samples.any_radar(edit rng),
    tolerance: samples.both_tolerances(edit rng, grid)[each(0, 1)],
  }

  snapshot = decode(encode(grid, settings).bytes)
  for distance in 0..grid.distances {
    ceiling = Int(snapshot.ceiling_at(distance))
    background = grid.row(distance).filter(power => power <= ceiling)
    (count, total) = (background.size, background.sum(power => Int(power)))
    for speed, power in grid.row(distance) {
      decoded = Int(snapshot.grid.row(distance)[speed])
      if power > ceiling or decoded == power { continue }
      expect 510 * (decoded * count - total).abs() <= (ceiling + 255) * count
    }
  }
}
