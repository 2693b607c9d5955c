// What a snapshot's bytes stand for, alone or at the start of a log. These plain definitions give
// the claims on the writer and the readers their meaning.
part proofs/contents

import crc
import ./ceilings as row_ceilings { ceilings_for }
import ./detector { Detector }
import ./grid { Extent, Grid }
import ./header { Header, checksum_size, header_size, least_header_size, parse_header }
import ./payload { Payload }
import ./snapshot { Snapshot }
import ./tolerance { Tolerance }

pub spec data Contents {
  distances: Extent,
  speeds: Extent,
  detector: Detector,
  tolerance: Tolerance,
  ceilings: List<u32>,
  power: List<u32>,
}

pub spec fn Contents.cells(self) -> Int { @distances * @speeds }

pub spec fn Contents.is_within(self, max_cells: Size) -> Bool { @cells() <= max_cells }

pub spec fn contents_for(
  grid: Grid,
  detector: Detector,
  tolerance: Tolerance,
  ceilings: [u32],
) -> Contents {
  Contents {
    distances: grid.distances,
    speeds: grid.speeds,
    detector,
    tolerance,
    ceilings,
    power: grid.power,
  }
}

pub spec fn contents_in(snapshot: Snapshot) -> Contents {
  contents_for(snapshot.grid, snapshot.detector, snapshot.tolerance, snapshot.ceilings())
}

// What the bytes stand for, if they're one whole snapshot.
pub spec fn contents_of(bytes: [u8]) -> Contents? {
  opaque
  if not is_sealed(bytes) or bytes.size > 1 << 47 { return none }
  (start, end) = (header_size(bytes[3]), bytes.size - checksum_size)
  if start > end { return none }
  Header { distances, speeds, detector, tolerance, is_raw } = try parse_header(bytes[..start])
  cells = bytes[start..end]
  if is_raw {
    if cells.size != 4 * distances * speeds { return none }
    power = raw_power(cells)
    ceilings = ceilings_for(power, distances, speeds, tolerance)
    return Contents { distances, speeds, detector, tolerance, ceilings, power }
  }

  coded = Payload { bytes: cells, distances, speeds, tolerance }
  if not coded.reading().is_good { return none }
  Contents {
    distances,
    speeds,
    detector,
    tolerance,
    ceilings: coded.ceilings(),
    power: coded.reading().power,
  }
}

// The bytes are one whole snapshot, as all that `encode` writes are, and it's within the limit.
pub spec fn is_snapshot(bytes: [u8], max_cells: Size) -> Bool {
  contents_of(bytes) is some(contents) and contents.is_within(max_cells)
}

// The bytes begin as a known version's do, and end with their checksum.
pub spec fn is_sealed(bytes: [u8]) -> Bool {
  end = bytes.size - checksum_size
  least_header_size <= end
    and bytes[..3] == ['P', 'R', 'S']
    and 1 <= bytes[3] <= 2
    and has_le32(bytes, end, crc.crc32_of(0, bytes[..end]))
}

pub spec fn raw_power(cells: [u8]) -> [u32] {
  opaque

  claim result.size == cells.size / 4
    and every i, power in result { power == cells.load_le32(4 * i) }

  range_list(0, cells.size / 4).map(i => cells.load_le32(4 * i))
}

// What some bytes begin with, and how many of them it takes.
pub spec data First { contents: Contents, size: Int }

// The snapshot that the bytes begin with.
pub spec fn first_in(bytes: [u8]) -> First? {
  opaque
  if bytes.size < least_header_size + checksum_size { return none }
  start = header_size(bytes[3])
  stated = try parse_header(bytes[..start])
  First { contents, size: cells_size } = try first_cells(stated, bytes[start..])
  size = start + cells_size + checksum_size
  if size > bytes.size or not is_sealed(bytes[..size]) { return none }
  First { contents, size }
}

// The bytes begin with a snapshot that's within the limit. Anything may follow it.
pub spec fn is_readable(bytes: [u8], max_cells: Size) -> Bool {
  first_in(bytes) is some(first) and first.contents.is_within(max_cells)
}

// What a reader promises of a snapshot that it takes from the start of these bytes. It ends with
// its checksum and keeps to the limit, and if the bytes are readable, it's the one that they begin
// with.
pub spec fn is_read_from(snapshot: Snapshot, size: Size, bytes: [u8], max_cells: Size) -> Bool {
  size <= bytes.size
    and is_sealed(bytes[..size])
    and snapshot.grid.power.size <= max_cells
    and snapshot.has_usual_ceilings()
    and if is_readable(bytes, max_cells) {
      first_in(bytes) == some(First { contents: contents_in(snapshot), size })
    }
}

// What the cells after this header stand for, whatever follows them.
pub spec fn first_cells(stated: Header, bytes: [u8]) -> First? {
  opaque

  claim if result is some(first) {
    first.contents.distances == stated.distances
      and first.contents.speeds == stated.speeds
      and first.size >= 0
  }

  Header { distances, speeds, detector, tolerance, is_raw } = stated
  if is_raw {
    size = 4 * distances * speeds
    if size > bytes.size { return none }
    power = raw_power(bytes[..size])
    ceilings = ceilings_for(power, distances, speeds, tolerance)
    return First {
      contents: Contents { distances, speeds, detector, tolerance, ceilings, power },
      size,
    }
  }

  coded = Payload { bytes, distances, speeds, tolerance }
  (ceilings, reading) = (coded.ceilings(), coded.first_reading())
  size = reading.at.ceil_div(8)
  if not reading.is_good or size < 0 { return none }
  First {
    contents: Contents { distances, speeds, detector, tolerance, ceilings, power: reading.power },
    size,
  }
}
