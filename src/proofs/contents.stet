part of contents

// Why a snapshot is read the same whatever follows it, and why damage shows.

pub proof fn snapshot_has_header(bytes: [u8]) {
  require contents_of(bytes) is not none
  claim is_sealed(bytes)
    and header_size(bytes[3]) <= bytes.size - checksum_size
    and parse_header(bytes[..header_size(bytes[3])]) is not none

  unfold contents_of(bytes)
}

// Bytes that begin with a snapshot's cells give its contents.
pub proof fn cells_come_first(bytes: [u8], stated: Header, longer: [u8]) {
  require is_sealed(bytes), contents_of(bytes) is not none

  (start, end) = (header_size(bytes[3]), bytes.size - checksum_size)

  require start <= end, parse_header(bytes[..start]) == some(stated)
  require end - start <= longer.size, longer[..end - start] == bytes[start..end]

  claim first_cells(stated, longer) is some(first)
    and contents_of(bytes) == some(first.contents)
    and first.size == end - start

  if not stated.is_raw {
    Header { distances, speeds, tolerance, .. } = stated
    coded = Payload { bytes: bytes[start..end], distances, speeds, tolerance }
    payload.ignores_rest(coded, Payload { ..coded, bytes: longer })
  }
}

pub proof fn snapshot_comes_first(bytes: [u8], size: Int) {
  require 0 <= size <= bytes.size, contents_of(bytes[..size]) is not none
  claim first_in(bytes) is some(first)
    and contents_of(bytes[..size]) == some(first.contents)
    and first.size == size

  start = header_size(bytes[3])
  if parse_header(bytes[..start]) is some(stated) {
    cells_come_first(bytes[..size], stated, bytes[start..])
  }
}

pub proof fn change_breaks_seal(bytes: [u8], at: Int, byte: u8) {
  require is_sealed(bytes), 0 <= at < bytes.size, byte != bytes[at]
  claim not is_sealed(bytes.with_item_at(at, byte))

  (damaged, end) = (bytes.with_item_at(at, byte), bytes.size - checksum_size)
  if at < end { crc.crc32_shows_change(0, bytes[..end], at, byte) }
}
