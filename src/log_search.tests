import ../tests/forging { forged, with_checksum }
import ../tests/stages { four_cells, row_snapshot, tenth, tenth_with_multiple }
import ./format { read }

// It's coded or raw, in either version.
fn each_sample() -> List<u8> {
  stated = each(tenth, tenth_with_multiple)
  if each(false, true) {
    row_snapshot([0xdead_beef, 1 << 31], [0, 1], stated)
  } else {
    row_snapshot([2, 318, 3, 4], [1], stated)
  }
}

// What can follow a snapshot in a log, if the logger lost power or not.
fn each_rest() -> List<u8> {
  each(
    List<u8>(),
    four_cells(),
    four_cells()[..2].list(),
    four_cells()[..27].list(),
    List.filled(100, u8(0)),
  )
}

fn first_error(bytes: [u8], max_cells: Size) -> DecodeError? {
  _ = read_first(bytes, max_cells) catch error { return error }
  none
}

test "the first snapshot is read as it is alone, whatever follows it" {
  bytes = each_sample()
  expect read_first(bytes + each_rest(), 4) == (read(bytes, 4), bytes.size)
}

test "a first snapshot that's cut short is refused as it is alone" {
  bytes = each_sample()
  for size in 0..27 { expect read_first(bytes[..size], 4) fails :not_a_snapshot }
  for size in 27..bytes.size {
    expect read_first(bytes[..size], each(1, 4)) fails :bad_checksum
  }
}

test "a first snapshot with any bit flipped is damaged, whatever size its header gives" {
  (bytes, rest, max_cells) = (each_sample(), each_rest(), each(1, 1 << 32))
  for bit in 8 * 4..8 * bytes.size {
    var damaged = bytes + rest
    damaged[bit / 8] ^= u8(1) << (bit % 8)
    expect read_first(damaged, max_cells) fails :bad_checksum
  }
}

test "a first snapshot that's over the limit says so, whatever follows it" {
  bytes = each_sample()
  cells = read(bytes, 4).grid.power.size
  expect first_error(bytes + each_rest(), 1) == :too_many_cells(cells)
}

test "a forged first snapshot is read or refused as it is alone" (changes: List<(u8, u8)>) {
  var bytes = each_sample()
  rest = each(List<u8>(), four_cells())
  for (position, byte) in changes {
    bytes = forged(bytes, 4 + Int(position) % (bytes.size - 8), byte)
    snapshot = read(bytes, 1 << 16) catch error {
      expect first_error(bytes + rest, 1 << 16) == error
      continue
    }

    expect read_first(bytes + rest, 1 << 16) == (snapshot, bytes.size)
  }
}

test "a checksum that matches by chance, far into a log, doesn't hide damage" {
  (offset, byte) = each((5, 255), (8, 33), (24, 0))
  var log = four_cells() + four_cells() + [0]
  log[offset] = u8(byte)
  expect read_first(with_checksum(log) + [0] + four_cells(), 4) fails :bad_checksum
}
