import random
import ../tests/plain_coder
import ../tests/samples
import ./rounding
import ./scale { Tolerance }

// Its buckets begin 0 to 255, 256 to 312, and 313 to 382.
const tenth = Scale.new(Tolerance { error_permille: 100, noise_ceiling: 255 })

fn one_ceiling(grid: Grid, finder: LevelFinder) -> List<u32> {
  List.filled(grid.distances, finder.scale.tolerance.noise_ceiling)
}

fn write(grid: Grid, finder: LevelFinder, exact: [Size]) -> List<u8> {
  rounded = rounding.round(grid, finder, one_ceiling(grid, finder))
  begin([], rounded.floors, rounded.levels, grid.speeds).finish(grid.power, finder, exact)
}

// Packs 0s and 1s into bytes, first bit lowest.
fn from_bits(fields: [Str]) -> List<u8> {
  var writer = Writer.append_to([])
  for field in fields {
    for digit in field.bytes { writer.put(u64(digit == '1'), 1) }
  }

  writer.finish()
}

// With a new model, 0 is "100", 1 is "110", 2 is "101", 3 is "111" and 4 is "0100".
fn one_row(
  floor: Str = "111",
  runs: Str = "11010011011",
  exact: Str = "1101101010000",
) -> List<u8> {
  from_bits([floor, runs, exact])
}

test "a payload, worked by hand" {
  // The floor is 3. The runs are 1 of background, 1 echo at level 2, and 2 of background, whose
  // model is by then down to one low bit. Cell 1 is exact, at 5 over its bucket's lowest.
  expect write(Grid.new(1, 4, [3, 318, 3, 3]), LevelFinder.new(tenth), [1]) == one_row()
  expect read(one_row(), 1, 4, tenth).power == [3, 318, 3, 3]
}

test "bits that describe no grid are refused" {
  escape = "000000000000"
  payload = each(
    one_row(floor: escape + "00010" + "000000001"),  // A floor of 256.
    one_row(runs: "0110"),                           // Five cells of background.
    one_row(runs: "110111"),                         // One of background, and four echoes.
    // A level that's off the scale.
    one_row(runs: "110100" + escape + "11100" + "11111111" + "11"),
    one_row(exact: "110" + "0100"),        // Cell 4 is exact.
    one_row(exact: "110110" + "0110001"),  // A power that's just over its bucket.
    one_row(exact: "1001"),                // Padding that isn't 0.
    one_row() + [0],
    one_row()[..3].list(),
  )

  expect read(payload, 1, 4, tenth) fails Malformed {}
}

test "reading undoes writing" (seed: u64) {
  var rng = random.new(seed)
  for _ in 0..10 {
    grid = samples.any_grid(edit rng)
    finder = LevelFinder.new(Scale.new(samples.any_tolerance(edit rng, grid)))
    share = rng.float()
    exact = List<Size>.filled_by(grid.power.size, cell => cell).filter(_ => rng.chance(share))

    var expected = rounding.round(grid, finder, one_ceiling(grid, finder)).grid
    for cell in exact { expected.power[cell] = grid.power[cell] }
    payload = write(grid, finder, exact)
    expect read(payload, grid.distances, grid.speeds, finder.scale) == expected
  }
}

test "a damaged payload is read or refused as the plain coder would" (seed: u64) {
  var rng = random.new(seed)
  grid = if rng.chance(0.2) { samples.any_scene(edit rng).0 } else { samples.any_grid(edit rng) }
  tolerance = samples.any_tolerance(edit rng, grid)
  finder = LevelFinder.new(Scale.new(tolerance))
  payload = write(grid, finder, [0])
  for _ in 0..5 {
    var bytes = copy payload
    bytes[rng.below(bytes.size)] ^= u8(1) << rng.below(8)
    if rng.chance(0.2) { bytes.truncate(rng.below(bytes.size)) }

    expected = plain_coder.read_payload(bytes, grid.distances, grid.speeds, tolerance)
    decoded = read(bytes, grid.distances, grid.speeds, finder.scale) catch _ {
      expect expected is none
      continue
    }

    expect expected == decoded.power.map(power => Int(power))
  }
}
