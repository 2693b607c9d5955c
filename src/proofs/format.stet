part of format

// Why a snapshot is read the same whatever follows it.

// What some bytes begin with, and how many of them it takes.
pub spec data First { contents: Contents, size: Int }

spec fn first_cells(stated: Header, bytes: [u8]) -> First? {
  opaque

  claim if result is some(first) {
    first.contents.distances == stated.distances
      and first.contents.speeds == stated.speeds
      and first.size >= 0
  }

  Header { distances, speeds, detector, tolerance, is_raw } = stated
  if is_raw {
    size = 4 * distances * speeds
    if size > bytes.size { return none }
    power = raw_power(bytes[..size])
    ceilings = ceilings_for(power, distances, speeds, tolerance)
    return First {
      contents: Contents { distances, speeds, detector, tolerance, ceilings, power },
      size,
    }
  }

  coded = Payload { bytes, distances, speeds, tolerance }
  (ceilings, reading) = (coded.ceilings(), coded.first_reading())
  size = reading.at.ceil_div(8)
  if not reading.is_good or size < 0 { return none }
  First {
    contents: Contents { distances, speeds, detector, tolerance, ceilings, power: reading.power },
    size,
  }
}

// The snapshot that the bytes begin with.
pub spec fn first_in(bytes: [u8]) -> First? {
  opaque
  if bytes.size < least_header_size + checksum_size { return none }
  start = header_size(bytes[3])
  stated = try parse_header(bytes[..start])
  First { contents, size: cells_size } = try first_cells(stated, bytes[start..])
  size = start + cells_size + checksum_size
  if size > bytes.size or not is_sealed(bytes[..size]) { return none }
  First { contents, size }
}

// The bytes begin with a snapshot that isn't over the limit.
pub spec fn is_readable(bytes: [u8], max_cells: Size) -> Bool {
  first_in(bytes) is some(first) and first.contents.distances * first.contents.speeds <= max_cells
}

proof fn first_has_header(bytes: [u8]) {
  claim if first_in(bytes) is not none {
    bytes.starts_with(magic) and header.try_read(bytes) is not none
  }
}

// No snapshot starts in the bytes that a search for the magic passes over.
proof fn none_without_magic(bytes: [u8], from: Size, end: Size) {
  require from <= end <= bytes.size
  require every skipped in 0..end - from { not appears_at(bytes[from..], magic, skipped) }
  claim every at in from..end { first_in(bytes[at..]) is none } by {
    prove not appears_at(bytes[from..], magic, at - from)
  }
}

proof fn snapshot_has_header(bytes: [u8]) {
  require contents_of(bytes) is not none
  claim is_sealed(bytes)
    and header_size(bytes[3]) <= bytes.size - checksum_size
    and parse_header(bytes[..header_size(bytes[3])]) is not none

  unfold contents_of(bytes)
}

// Bytes that begin with a snapshot's cells give its contents.
proof fn cells_come_first(bytes: [u8], stated: Header, longer: [u8]) {
  require is_sealed(bytes), contents_of(bytes) is not none

  (start, end) = (header_size(bytes[3]), bytes.size - checksum_size)

  require start <= end, parse_header(bytes[..start]) == some(stated)
  require end - start <= longer.size, longer[..end - start] == bytes[start..end]

  claim first_cells(stated, longer) is some(first)
    and contents_of(bytes) == some(first.contents)
    and first.size == end - start

  if not stated.is_raw {
    Header { distances, speeds, tolerance, .. } = stated
    coded = Payload { bytes: bytes[start..end], distances, speeds, tolerance }
    payload.ignores_rest(coded, Payload { ..coded, bytes: longer })
  }
}

pub proof fn snapshot_comes_first(bytes: [u8], size: Int) {
  require 0 <= size <= bytes.size, contents_of(bytes[..size]) is not none
  claim first_in(bytes) is some(first)
    and contents_of(bytes[..size]) == some(first.contents)
    and first.size == size

  start = header_size(bytes[3])
  if parse_header(bytes[..start]) is some(stated) {
    cells_come_first(bytes[..size], stated, bytes[start..])
  }
}
