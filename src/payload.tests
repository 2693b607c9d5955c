import random
import ../tests/plain_coder
import ../tests/samples
import ../tests/stages { tenth, write_payload }

// Reads a payload that has to take all of the bytes, as a single snapshot's does.
fn read_whole(
  bytes: [u8],
  distances: Extent,
  speeds: Extent,
  tolerance: Tolerance,
) -> (Grid, List<u32>) {
  (grid, ceilings, size) = read(bytes, distances, speeds, tolerance)
  if size != bytes.size { fail Malformed {} }
  (grid, ceilings)
}

// Packs 0s and 1s into bytes, first bit lowest.
fn from_bits(fields: [Str]) -> List<u8> {
  var writer = Writer.append_to([])
  for field in fields {
    for digit in field.bytes { writer.put(u64(digit == '1'), 1) }
  }

  writer.finish()
}

// With a new model, 0 is "100", 1 is "110", 2 is "101", 3 is "111" and 4 is "0100".
fn one_row(
  floor: Str = "111",
  runs: Str = "11010011011",
  exact: Str = "1101101010000",
) -> List<u8> {
  from_bits([floor, runs, exact])
}

test "a payload, worked by hand" {
  // The floor is 3. The runs are 1 of background, 1 echo at level 2, and 2 of background, whose
  // model is by then down to one low bit. Cell 1 is exact, at 5 over its bucket's lowest.
  expect write_payload(Grid.new(1, 4, [3, 318, 3, 3]), tenth, [1]).0 == one_row()
  expect read_whole(one_row(), 1, 4, tenth).0.power == [3, 318, 3, 3]
}

test "a payload with a multiple, worked by hand" {
  // The ceiling is 3, so its step is too, and the floor is all of it. Level 1 is just the power 4.
  following = Tolerance { ..tenth, multiple_percent: 100 }
  payload = from_bits(["111", "000000000000" + "11100" + "11111111", "111" + "100" + "100", "100"])
  expect write_payload(Grid.new(1, 4, [3, 3, 3, 4]), following, []).0 == payload
  expect read_whole(payload, 1, 4, following) == (Grid.new(1, 4, [3, 3, 3, 4]), [3])
}

test "an exact cell that was rounded to under its ceiling is read back" {
  // The second ceiling is 288, in the bucket from 257 to 313, whose value is 282.
  tolerance = Tolerance { error_permille: 100, noise_ceiling: 1000, multiple_percent: 100 }
  grid = Grid.new(2, 3, [256, 256, 256, 7, 288, 313])
  expect write_payload(grid, tolerance, []).1.power[5] == 282
  expect read_whole(write_payload(grid, tolerance, [3, 4, 5]).0, 2, 3, tolerance)
    == (grid, [256, 288])
}

test "bits that describe no grid are refused" {
  escape = "000000000000"
  payload = each(
    one_row(floor: escape + "00010" + "000000001"),  // A floor of 256.
    one_row(runs: "0110"),                           // Five cells of background.
    one_row(runs: "110111"),                         // One of background, and four echoes.
    // A level that's off the scale.
    one_row(runs: "110100" + escape + "11100" + "11111111" + "11"),
    one_row(exact: "110" + "0100"),        // Cell 4 is exact.
    one_row(exact: "110110" + "0110001"),  // A power that's just over its bucket.
    one_row(exact: "1001"),                // Padding that isn't 0.
    one_row() + [0],
    one_row()[..3].list(),
  )

  expect read_whole(payload, 1, 4, tenth) fails Malformed {}
}

test "reading undoes writing" (seed: u64) {
  var rng = random.new(seed)
  for _ in 0..10 {
    grid = samples.any_grid(edit rng)
    share = rng.float()
    exact = List<Size>.filled_by(grid.power.size, cell => cell).filter(_ => rng.chance(share))
    for tolerance in samples.both_tolerances(edit rng, grid) {
      (payload, expected, ceilings) = write_payload(grid, tolerance, exact)
      expect read_whole(payload, grid.distances, grid.speeds, tolerance) == (expected, ceilings)
    }
  }
}

test "a payload says where it ends, whatever follows it" (seed: u64, rest: List<u8>) {
  var rng = random.new(seed)
  grid = if rng.chance(0.2) { samples.any_scene(edit rng).0 } else { samples.any_grid(edit rng) }
  exact = List<Size>.filled_by(grid.power.size, cell => cell).filter(_ => rng.chance(0.1))
  for tolerance in samples.both_tolerances(edit rng, grid) {
    (payload, expected, ceilings) = write_payload(grid, tolerance, exact)
    expect read(payload + rest, grid.distances, grid.speeds, tolerance)
      == (expected, ceilings, payload.size)
  }
}

test "a damaged payload is read or refused as the plain coder would" (seed: u64) {
  var rng = random.new(seed)
  grid = if rng.chance(0.2) { samples.any_scene(edit rng).0 } else { samples.any_grid(edit rng) }
  tolerance = samples.both_tolerances(edit rng, grid)[each(0, 1)]
  payload = write_payload(grid, tolerance, [0]).0
  for _ in 0..5 {
    var bytes = copy payload
    bytes[rng.below(bytes.size)] ^= u8(1) << rng.below(8)
    if rng.chance(0.2) { bytes.truncate(rng.below(bytes.size)) }

    expected = plain_coder.read_payload(bytes, grid.distances, grid.speeds, tolerance)
    (decoded, ceilings) = read_whole(bytes, grid.distances, grid.speeds, tolerance) catch _ {
      expect expected is none
      continue
    }

    expect expected == plain_coder.Cells { power: decoded.power, ceilings }
  }
}
