// The first bytes of a snapshot, which give its shape and its settings. Numbers are little-endian.
//
//   offset  size
//        0     3  "PRS"
//        3     1  the version, which is 2 with a noise multiple, and otherwise 1
//        4     4  distances and speeds, in 2 bytes each
//        8     4  the guard and training cells in distance, and then those in speed
//       12     4  threshold_percent
//       16     4  noise_ceiling
//       20     2  error_permille
//       22     1  1 if speeds wrap, plus 2 if the cells are raw
//       23     2  multiple_percent, only in version 2
import ./detector { Band, Depth, Detector, Threshold }
import ./grid { Extent, Grid }
import ./snapshot { DecodeError }
import ./tolerance { Multiple, Permille, Tolerance }

pub const magic = "PRS"
pub const flags_offset = 22
const wraps_flag = 1
pub const raw_flag = 2

// Fewer bytes than these two together aren't a snapshot.
pub const least_header_size = 23
pub const checksum_size = 4

pub data Header {
  distances: Extent,
  speeds: Extent,
  detector: Detector,
  tolerance: Tolerance,
  is_raw: Bool,
}

pub fn Header.cells(self) -> Size { @distances * @speeds }

pub fn Header.size(self) -> Size { header_size(version_for(@tolerance)) }

pub fn version_for(tolerance: Tolerance) -> u8 {
  if tolerance.multiple_percent is none { 1 } else { 2 }
}

pub fn header_size(version: u8) -> Size {
  least_header_size + if version == 2 { 2 } else { 0 }
}

pub fn write(grid: Grid, detector: Detector, tolerance: Tolerance) -> List<u8> {
  claim never panics
  claim terminates
  claim is_header(result, grid, detector, tolerance, false)

  var bytes = copy magic.bytes
  bytes.push(version_for(tolerance))
  bytes.put_le16(u16(grid.distances))
  bytes.put_le16(u16(grid.speeds))
  for band in [detector.distance, detector.speed] {
    bytes.extend([u8(band.guard), u8(band.training)])
  }

  bytes.put_le32(u32(detector.threshold_percent))
  bytes.put_le32(tolerance.noise_ceiling)
  bytes.put_le16(u16(tolerance.error_permille))
  bytes.push(if detector.wraps_speed { wraps_flag } else { 0 })
  if tolerance.multiple_percent is some(multiple) { bytes.put_le16(u16(multiple)) }
  bytes
}

// Reads the header that the bytes begin with, and fails unless they begin as a known version's do.
// Returns none if a field is out of its range. Only the checksum can tell whether that's damage.
pub fn read(bytes: [u8]) -> Header? fails DecodeError {
  if bytes.size < least_header_size + checksum_size or not bytes.starts_with(magic) {
    fail :not_a_snapshot
  }

  version = bytes[magic.size]
  if version is not 1..=2 { fail :unknown_version(version) }
  parse_header(bytes[..header_size(version)])
}

// Does the same for a caller that doesn't need to know why there's no header.
pub fn try_read(bytes: [u8]) -> Header? {
  read(bytes) catch _ { none }
}

// Returns none if a field is out of its range.
pub fn parse_header(bytes: [u8]) -> Header? {
  require bytes.size >= least_header_size, bytes.size == header_size(bytes[magic.size])
  claim never panics

  flags = bytes[flags_offset]
  if flags > (wraps_flag | raw_flag) { return none }
  Header {
    distances: try Extent.of(bytes.load_le16(4)),
    speeds: try Extent.of(bytes.load_le16(6)),
    detector: Detector {
      distance: Band { guard: try Depth.of(bytes[8]), training: try Depth.of(bytes[9]) },
      speed: Band { guard: try Depth.of(bytes[10]), training: try Depth.of(bytes[11]) },
      threshold_percent: try Threshold.of(bytes.load_le32(12)),
      wraps_speed: flags & wraps_flag != 0,
    },
    tolerance: Tolerance {
      noise_ceiling: bytes.load_le32(16),
      error_permille: try Permille.of(bytes.load_le16(20)),
      multiple_percent: if bytes[magic.size] == 2 {
        try Multiple.of(bytes.load_le16(23))
      } else {
        none
      },
    },
    is_raw: flags & raw_flag != 0,
  }
}

// The bytes are a header for a grid of this shape and these settings.
pub spec fn is_header(
  bytes: [u8],
  grid: Grid,
  detector: Detector,
  tolerance: Tolerance,
  is_raw: Bool,
) -> Bool {
  bytes.size == header_size(version_for(tolerance))
    and bytes[..4] == ['P', 'R', 'S', version_for(tolerance)]
    and parse_header(bytes) == some(Header {
      distances: grid.distances,
      speeds: grid.speeds,
      detector,
      tolerance,
      is_raw,
    })
}

pub proof fn flag_makes_it_raw(
  coded: [u8],
  raw: [u8],
  grid: Grid,
  detector: Detector,
  tolerance: Tolerance,
) {
  require is_header(coded, grid, detector, tolerance, false),
    raw == coded.with_item_at(flags_offset, coded[flags_offset] | raw_flag)
  claim is_header(raw, grid, detector, tolerance, true)
}
