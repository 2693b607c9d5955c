import ../tests/forging { forged, with_checksum }
import ../tests/stages { write_payload }
import ./detector { Band, Detector }
import ./scale { Tolerance }

const settings = Detector {
  distance: Band { guard: 1, training: 2 },
  speed: Band { guard: 3, training: 4 },
  threshold_percent: 0x105,
}

const tolerance = Tolerance { error_permille: 100, noise_ceiling: 255 }
const following = Tolerance { ..tolerance, multiple_percent: 600 }

fn written(power: List<u32>, exact: [Size], stated: Tolerance = tolerance) -> List<u8> {
  grid = Grid.new(1, power.size, power)
  (bytes, _, _) = write_payload(grid, stated, exact, before: header.write(grid, settings, stated))
  sealing.seal(bytes, grid, proof_only(Snapshot { grid, detector: settings, tolerance: stated }))
}

fn sample() -> List<u8> { written([2, 318, 3, 4], [1]) }

test "the header, worked by hand" {
  expect sample()[..23]
    == ['P', 'R', 'S', 1, 1, 0, 4, 0, 1, 2, 3, 4, 5, 1, 0, 0, 255, 0, 0, 0, 100, 0, 1]
  expect read(sample(), 4)
    == Snapshot { grid: Grid.new(1, 4, [3, 318, 3, 3]), detector: settings, tolerance }
}

test "the header with a multiple, worked by hand" {
  bytes = written([2, 318, 3, 4], [1], following)
  expect bytes[..25]
    == ['P', 'R', 'S', 2, 1, 0, 4, 0, 1, 2, 3, 4, 5, 1, 0, 0, 255, 0, 0, 0, 100, 0, 1, 0x58, 2]
  expect read(bytes, 4) == Snapshot {
    grid: Grid.new(1, 4, [3, 318, 3, 3]),
    detector: settings,
    tolerance: following,
    own_ceilings: [18],
  }
}

test "raw cells give their ceilings, which aren't stored" {
  bytes = written([0xdead_beef], [0], following)
  expect bytes[25..bytes.size - checksum_size] == [0xef, 0xbe, 0xad, 0xde]
  expect read(bytes, 1).ceiling_at(0) == 240 and read(bytes, 1).tolerance == following
}

test "a multiple that's out of range or cut off, or a ceiling over the cap, is refused" {
  bytes = written([2, 318, 3, 4], [1], following)
  for multiple in [u16(0), 99, 10_001] {
    [low, high] = multiple.le_bytes()
    expect read(forged(forged(bytes, 23, low), 24, high), 4) fails :malformed
  }

  for size in 27..=29 {
    expect read(forged(bytes[..size].list(), 3, 2), 4) fails :malformed
  }

  expect read(forged(bytes, 16, 18), 4) succeeds
  expect read(forged(bytes, 16, 17), 4) fails :malformed
}

test "cells that would grow are stored raw" {
  bytes = written([0xdead_beef], [0])
  expect bytes[header.flags_offset..bytes.size - checksum_size] == [3, 0xef, 0xbe, 0xad, 0xde]
  expect read(bytes, 1).grid.power == [0xdead_beef]
  expect read(forged(bytes, 6, 2), 2) fails :malformed
}

test "a snapshot with any bit flipped is refused" {
  for bit in 0..8 * sample().size {
    var bytes = sample()
    bytes[bit / 8] ^= u8(1) << (bit % 8)
    expect read(bytes, 4) fails :not_a_snapshot | :unknown_version(_) | :bad_checksum
  }
}

test "a snapshot that's cut short or runs on is refused" {
  for size in 0..27 { expect read(sample()[..size], 4) fails :not_a_snapshot }
  for size in 27..sample().size { expect read(sample()[..size], 4) fails :bad_checksum }
  expect read(sample() + [0], 4) fails :bad_checksum
}

test "a later version is told apart from damage" {
  expect read(forged(sample(), 3, 3), 4) fails :unknown_version(3)
  expect read(forged(sample(), 3, 0), 4) fails :unknown_version(0)
}

test "a setting that's out of range is refused" {
  (offset, byte) =
    each((4, 0), (6, 0), (8, 33), (9, 33), (10, 33), (11, 33), (14, 2), (20, 0), (21, 4), (22, 4))
  expect read(forged(sample(), offset, u8(byte)), 4) fails :malformed
}

test "a grid over the caller's limit is refused before it's read" {
  expect read(sample(), 3) fails :too_many_cells(4)
  expect read(forged(forged(sample(), 5, 255), 7, 255), 1 << 20) fails :too_many_cells(_)
}

test "a forged snapshot is read or refused, without a panic" (changes: List<(u8, u8)>) {
  var bytes =
    written([2, 318, 3, 4, 90_000, 70_000, 0, 255, 256], [1, 5, 6], each(tolerance, following))
  for (position, byte) in changes {
    bytes = forged(bytes, 4 + Int(position) % (bytes.size - 8), byte)
    snapshot = read(bytes, 1 << 16) catch _ { continue }
    expect snapshot.grid.power.size <= 1 << 16
  }
}

// It's coded or raw, in either version.
fn each_sample() -> List<u8> {
  stated = each(tolerance, following)
  if each(false, true) {
    written([0xdead_beef, 1 << 31], [0, 1], stated)
  } else {
    written([2, 318, 3, 4], [1], stated)
  }
}

// What can follow a snapshot in a log, if the logger lost power or not.
fn each_rest() -> List<u8> {
  each(List<u8>(), sample(), sample()[..2].list(), sample()[..27].list(), List.filled(100, u8(0)))
}

fn first_error(bytes: [u8], max_cells: Size) -> DecodeError? {
  _ = read_first(bytes, max_cells) catch error { return error }
  none
}

test "the first snapshot is read as it is alone, whatever follows it" {
  bytes = each_sample()
  expect read_first(bytes + each_rest(), 4) == (read(bytes, 4), bytes.size)
}

test "a first snapshot that's cut short is refused as it is alone" {
  bytes = each_sample()
  for size in 0..27 { expect read_first(bytes[..size], 4) fails :not_a_snapshot }
  for size in 27..bytes.size {
    expect read_first(bytes[..size], each(1, 4)) fails :bad_checksum
  }
}

test "a first snapshot with any bit flipped is damaged, whatever size its header gives" {
  (bytes, rest, max_cells) = (each_sample(), each_rest(), each(1, 1 << 32))
  for bit in 8 * 4..8 * bytes.size {
    var damaged = bytes + rest
    damaged[bit / 8] ^= u8(1) << (bit % 8)
    expect read_first(damaged, max_cells) fails :bad_checksum
  }
}

test "a first snapshot that's over the limit says so, whatever follows it" {
  bytes = each_sample()
  cells = read(bytes, 4).grid.power.size
  expect first_error(bytes + each_rest(), 1) == :too_many_cells(cells)
}

test "a forged first snapshot is read or refused as it is alone" (changes: List<(u8, u8)>) {
  var bytes = each_sample()
  rest = each(List<u8>(), sample())
  for (position, byte) in changes {
    bytes = forged(bytes, 4 + Int(position) % (bytes.size - 8), byte)
    snapshot = read(bytes, 1 << 16) catch error {
      expect first_error(bytes + rest, 1 << 16) == error
      continue
    }

    expect read_first(bytes + rest, 1 << 16) == (snapshot, bytes.size)
  }
}

test "a checksum that matches by chance, far into a log, doesn't hide damage" {
  (offset, byte) = each((5, 255), (8, 33), (24, 0))
  var log = sample() + sample() + [0]
  log[offset] = u8(byte)
  expect read_first(with_checksum(log) + [0] + sample(), 4) fails :bad_checksum
}
