// Finds the snapshots in a log, where nothing marks their ends, and says why one can't be read.
import crc
import ./contents { first_in, is_read_from, is_readable, is_sealed }
import ./format { default_max_cells, read_cells }
import ./header { Header, checksum_size, least_header_size, magic }
import ./sealing { ends_with_checksum }
import ./snapshot { DecodeError, Snapshot }

// Reads the snapshot that the bytes begin with, and gives its size.
pub fn read_first(bytes: [u8], max_cells: Size) -> (Snapshot, Size) fails DecodeError {
  try_first(bytes, max_cells, default_max_cells) else fail fault_in(bytes, max_cells)
}

// Does the same, without taking the time to say why a snapshot can't be read. There's known to be
// memory for a grid of `safe_cells`.
//
// Only its cells show where it ends, so they're read before its checksum. Looking for the checksum
// instead would cut a snapshot short wherever four of its bytes happened to match.
pub fn try_first(bytes: [u8], max_cells: Size, safe_cells: Size) -> (Snapshot, Size)? {
  claim never panics
  claim terminates
  claim if is_readable(bytes, max_cells) { result is not none }
  claim if result is some((snapshot, size)) { is_read_from(snapshot, size, bytes, max_cells) }

  stated = try header.try_read(bytes)
  if stated.cells() > max_cells { return none }

  // Under a raised limit, a damaged header could ask for all of the memory. Raw cells can only ask
  // for as much as the bytes have.
  is_huge = stated.cells() > safe_cells and not stated.is_raw
  if is_huge and not has_checksum_anywhere(bytes) { return none }

  (snapshot, cells_size) = try read_cells(stated, bytes[stated.size()..])
  size = stated.size() + cells_size + checksum_size
  if size > bytes.size or not ends_with_checksum(bytes[..size]) { return none }
  (snapshot, size)
}

// Returns where the next snapshot that can be read starts, or the bytes' size if there's none.
pub fn next_readable(bytes: [u8], from: Size, max_cells: Size, safe_cells: Size) -> Size {
  require from <= bytes.size
  claim never panics
  claim terminates
  claim from <= result <= bytes.size
  claim every at in from..result { not is_readable(bytes[at..], max_cells) }

  var start = next_header(bytes, from)
  while start < bytes.size and try_first(bytes[start..], max_cells, safe_cells) is none {
    start = next_header(bytes, start + 1)
  }

  start
}

// Says why the first snapshot can't be read. Its end isn't known, so this may go through all of the
// bytes.
pub fn fault_in(bytes: [u8], max_cells: Size) -> DecodeError {
  claim never panics
  claim terminates

  found = header.read(bytes) catch error { return error }
  if found is some(stated) and stated.cells() > max_cells {
    if not seems_undamaged(bytes, stated) { return :bad_checksum }
    return :too_many_cells(stated.cells())
  }

  if has_checksum_at_a_boundary(bytes) { :malformed } else { :bad_checksum }
}

// Whether the first snapshot has its checksum, as far as that can be told without its cells.
fn seems_undamaged(bytes: [u8], stated: Header) -> Bool {
  // Raw cells have a known size. Coded ones end before the next header, unless they spell one.
  is_where_expected = if stated.is_raw {
    ends_with_checksum(bytes.first_items(stated.size() + 4 * stated.cells() + checksum_size))
  } else {
    has_checksum_anywhere(bytes[..next_header(bytes, 1)])
  }

  is_where_expected or has_checksum_at_a_boundary(bytes)
}

// Whether some first part of the bytes, of any size, ends with its checksum. It never misses a
// snapshot, but one log of 137 MB in 30 has a match somewhere by chance.
fn has_checksum_anywhere(bytes: [u8]) -> Bool {
  claim never panics
  claim terminates
  claim result or every size in 0..bytes.size + 1 { not is_sealed(bytes[..size]) }

  if bytes.size < least_header_size { return false }
  var sum = crc.crc32(0, bytes[..least_header_size])
  for end in least_header_size..bytes.size - checksum_size + 1 {
    invariant end <= bytes.size and sum == crc.crc32_of(0, bytes[..end])

    if sum == bytes.load_le32(end) { return true }
    sum = crc.crc32(sum, bytes[end..end + 1])
  }

  false
}

// Whether some first part of the bytes ends with its checksum, just before a header or at their
// end. There are few such places, so a match by chance is rare.
fn has_checksum_at_a_boundary(bytes: [u8]) -> Bool {
  claim never panics
  claim terminates

  var sum = u32(0), summed = 0, size = least_header_size + checksum_size
  while size <= bytes.size {
    invariant 0 <= summed <= size - checksum_size
    decreases bytes.size - size

    size = next_header(bytes, size)
    end = size - checksum_size
    sum = crc.crc32(sum, bytes[summed..end])
    if sum == bytes.load_le32(end) { return true }
    (summed, size) = (end, size + 1)
  }

  false
}

// Returns where the next possible header starts, or the bytes' size if there's none.
fn next_header(bytes: [u8], from: Size) -> Size {
  require from <= bytes.size
  claim never panics
  claim terminates
  claim from <= result <= bytes.size
  claim every i in from..result { first_in(bytes[i..]) is none }

  var at = from
  while bytes[at..].find_bytes(magic) is some(skipped) {
    invariant from <= at <= bytes.size and every i in from..at { first_in(bytes[i..]) is none }

    proof none_without_magic(bytes, at, at + skipped)
    if header.try_read(bytes[at + skipped..]) is not none { return at + skipped }
    proof first_has_header(bytes[at + skipped..])
    at += skipped + 1
  }

  proof none_without_magic(bytes, at, bytes.size)
  bytes.size
}

proof fn first_has_header(bytes: [u8]) {
  claim if first_in(bytes) is not none {
    bytes.starts_with(magic) and header.try_read(bytes) is not none
  }
}

// No snapshot starts in the bytes that a search for the magic passes over.
proof fn none_without_magic(bytes: [u8], from: Size, end: Size) {
  require from <= end <= bytes.size
  require every skipped in 0..end - from { not appears_at(bytes[from..], magic, skipped) }
  claim every at in from..end { first_in(bytes[at..]) is none } by {
    prove not appears_at(bytes[from..], magic, at - from)
  }
}
