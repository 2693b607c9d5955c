import ../tests/forging { forged }
import ../tests/stages { four_cells, row_detector, row_snapshot, tenth, tenth_with_multiple }

test "the header, worked by hand" {
  expect four_cells()[..23]
    == ['P', 'R', 'S', 1, 1, 0, 4, 0, 1, 2, 3, 4, 5, 1, 0, 0, 255, 0, 0, 0, 100, 0, 1]
  expect read(four_cells(), 4)
    == Snapshot { grid: Grid.new(1, 4, [3, 318, 3, 3]), detector: row_detector, tolerance: tenth }
}

test "the header with a multiple, worked by hand" {
  bytes = row_snapshot([2, 318, 3, 4], [1], tenth_with_multiple)
  expect bytes[..25]
    == ['P', 'R', 'S', 2, 1, 0, 4, 0, 1, 2, 3, 4, 5, 1, 0, 0, 255, 0, 0, 0, 100, 0, 1, 0x58, 2]
  expect read(bytes, 4) == Snapshot {
    grid: Grid.new(1, 4, [3, 318, 3, 3]),
    detector: row_detector,
    tolerance: tenth_with_multiple,
    own_ceilings: [18],
  }
}

test "raw cells give their ceilings, which aren't stored" {
  bytes = row_snapshot([0xdead_beef], [0], tenth_with_multiple)
  expect bytes[25..bytes.size - checksum_size] == [0xef, 0xbe, 0xad, 0xde]
  expect read(bytes, 1).ceiling_at(0) == 240 and read(bytes, 1).tolerance == tenth_with_multiple
}

test "a multiple that's out of range or cut off, or a ceiling over the cap, is refused" {
  bytes = row_snapshot([2, 318, 3, 4], [1], tenth_with_multiple)
  for multiple in [u16(0), 99, 10_001] {
    [low, high] = multiple.le_bytes()
    expect read(forged(forged(bytes, 23, low), 24, high), 4) fails :malformed
  }

  for size in 27..=29 {
    expect read(forged(bytes[..size].list(), 3, 2), 4) fails :malformed
  }

  expect read(forged(bytes, 16, 18), 4) succeeds
  expect read(forged(bytes, 16, 17), 4) fails :malformed
}

test "cells that would grow are stored raw" {
  bytes = row_snapshot([0xdead_beef], [0])
  expect bytes[header.flags_offset..bytes.size - checksum_size] == [3, 0xef, 0xbe, 0xad, 0xde]
  expect read(bytes, 1).grid.power == [0xdead_beef]
  expect read(forged(bytes, 6, 2), 2) fails :malformed
}

test "a snapshot with any bit flipped is refused" {
  for bit in 0..8 * four_cells().size {
    var bytes = four_cells()
    bytes[bit / 8] ^= u8(1) << (bit % 8)
    expect read(bytes, 4) fails :not_a_snapshot | :unknown_version(_) | :bad_checksum
  }
}

test "a snapshot that's cut short or runs on is refused" {
  for size in 0..27 { expect read(four_cells()[..size], 4) fails :not_a_snapshot }
  for size in 27..four_cells().size { expect read(four_cells()[..size], 4) fails :bad_checksum }
  expect read(four_cells() + [0], 4) fails :bad_checksum
}

test "a later version is told apart from damage" {
  expect read(forged(four_cells(), 3, 3), 4) fails :unknown_version(3)
  expect read(forged(four_cells(), 3, 0), 4) fails :unknown_version(0)
}

test "a setting that's out of range is refused" {
  (offset, byte) =
    each((4, 0), (6, 0), (8, 33), (9, 33), (10, 33), (11, 33), (14, 2), (20, 0), (21, 4), (22, 4))
  expect read(forged(four_cells(), offset, u8(byte)), 4) fails :malformed
}

test "a grid over the caller's limit is refused before it's read" {
  expect read(four_cells(), 3) fails :too_many_cells(4)
  expect read(forged(forged(four_cells(), 5, 255), 7, 255), 1 << 20) fails :too_many_cells(_)
}

test "a forged snapshot is read or refused, without a panic" (changes: List<(u8, u8)>) {
  var bytes = row_snapshot(
    [2, 318, 3, 4, 90_000, 70_000, 0, 255, 256],
    [1, 5, 6],
    each(tenth, tenth_with_multiple),
  )
  for (position, byte) in changes {
    bytes = forged(bytes, 4 + Int(position) % (bytes.size - 8), byte)
    snapshot = read(bytes, 1 << 16) catch _ { continue }
    expect snapshot.grid.power.size <= 1 << 16
  }
}
