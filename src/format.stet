// Reads one whole snapshot. Its bytes have three parts, whose numbers are little-endian:
//
// 1. A header, as header.stet describes.
// 2. The cells, as payload.stet describes, or in 4 bytes each if they're raw. Raw cells have no
//    ceilings beside them. They're exact, so a reader finds the ceilings again.
// 3. The CRC-32 of all that comes before, in 4 bytes.
import ./ceilings as row_ceilings { ceilings_of }
import ./contents {
  cells_come_first, contents_in, contents_of, first_cells, is_sealed, is_snapshot,
  snapshot_has_header,
}
import ./grid { Grid }
import ./header { Header, checksum_size }
import ./payload
import ./sealing { ends_with_checksum }
import ./snapshot { DecodeError, Snapshot }

pub const default_max_cells = 4096 * 4096

pub fn read(bytes: [u8], max_cells: Size) -> Snapshot fails DecodeError {
  claim if is_snapshot(bytes, max_cells) {
    succeeds and contents_of(bytes) == some(contents_in(result))
  }

  claim if contents_of(bytes) is some(contents) and not contents.is_within(max_cells) {
    fails :too_many_cells(contents.cells())
  }

  claim is_sealed(bytes) or fails :not_a_snapshot | :unknown_version(_) | :bad_checksum
  claim if succeeds { result.has_usual_ceilings() }

  // This spares each importer a long search.
  proof if contents_of(bytes) is not none { snapshot_has_header(bytes) }
  found = header.read(bytes)
  if not ends_with_checksum(bytes) { fail :bad_checksum }

  stated = found else fail :malformed
  (start, end) = (stated.size(), bytes.size - checksum_size)
  if start > end { fail :malformed }
  proof if contents_of(bytes) is not none { cells_come_first(bytes, stated, bytes[start..end]) }
  if stated.cells() > max_cells { fail :too_many_cells(stated.cells()) }

  (snapshot, size) = read_cells(stated, bytes[start..end]) else fail :malformed
  if start + size != end { fail :malformed }
  snapshot
}

// Reads the cells that the bytes begin with, and gives their size. Returns none if they're
// malformed.
pub fn read_cells(stated: Header, bytes: [u8]) -> (Snapshot, Size)? {
  claim never panics
  claim terminates
  claim if result is some((snapshot, _)) {
    snapshot.grid.power.size == stated.cells() and snapshot.has_usual_ceilings()
  }

  claim if first_cells(stated, bytes) is some(first) {
    result is some((snapshot, size))
      and contents_in(snapshot) == first.contents
      and size == first.size
  }

  Header { distances, speeds, detector, tolerance, is_raw } = stated
  (grid, ceilings, size) = if is_raw {
    cells = try bytes.slice(0, 4 * stated.cells())
    raw = Grid { distances, speeds, power: cells.load_le32s(power => power) }
    found = ceilings_of(raw, tolerance)
    (raw, found, cells.size)
  } else {
    payload.read(bytes, distances, speeds, tolerance) catch _ { return none }
  }

  if tolerance.multiple_percent is none { return (Snapshot { grid, detector, tolerance }, size) }

  (Snapshot { grid, detector, tolerance, own_ceilings: ceilings }, size)
}
