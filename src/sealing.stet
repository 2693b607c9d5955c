// Ends a snapshot with its checksum, and tells whether some bytes end with theirs.
import crc
import ./ceilings as row_ceilings { ceilings_for }
import ./contents { contents_for, contents_of, is_sealed, raw_power }
import ./grid { Grid }
import ./header {
  checksum_size, flags_offset, header_size, is_header, magic, raw_flag, version_for,
}
import ./payload { Payload }
import ./snapshot { Snapshot }

// Ends a snapshot that has its header and payload. The original's cells replace the payload if
// that takes no more room.
pub fn seal(take bytes: List<u8>, original: Grid, decoded: ProofOnly<Snapshot>) -> List<u8> {
  spec detector = decoded.detector
  spec tolerance = decoded.tolerance
  spec ceilings = ceilings_for(original.power, original.distances, original.speeds, tolerance)
  spec size = header_size(version_for(tolerance))

  proved require bytes.size >= size, is_header(bytes[..size], original, detector, tolerance, false)
  proved require is_payload_of(bytes[size..], decoded, ceilings),
    decoded.grid.distances == original.distances,
    decoded.grid.speeds == original.speeds
  claim never panics
  claim terminates
  claim result.size <= size + 4 * original.power.size + checksum_size
  claim contents_of(result) == some(contents_for(decoded.grid, detector, tolerance, ceilings))
    or contents_of(result) == some(contents_for(original, detector, tolerance, ceilings))

  start = header_size(bytes[magic.size])
  is_raw = bytes.size - start >= 4 * original.power.size
  if is_raw {
    bytes.truncate(start)
    spec coded = bytes
    bytes[flags_offset] |= raw_flag
    proof header.flag_makes_it_raw(coded, bytes, original, detector, tolerance)
    bytes.put_le32s(original.power, power => power)
    prove raw_power(bytes[start..]) == original.power
  }

  prove is_header(bytes[..start], original, detector, tolerance, is_raw)
  bytes.put_le32(crc.crc32(0, bytes))

  // A logger may keep thousands of these, so none has spare room.
  bytes.shrink_to_fit()
  prove is_sealed(bytes)
  bytes
}

pub spec fn is_payload_of(bytes: [u8], snapshot: Snapshot, ceilings: [u32]) -> Bool {
  Grid { distances, speeds, power } = snapshot.grid
  coded = Payload { bytes, distances, speeds, tolerance: snapshot.tolerance }
  coded.reading().is_good and coded.reading().power == power and coded.ceilings() == ceilings
}

pub fn ends_with_checksum(bytes: [u8]) -> Bool {
  require bytes.size >= checksum_size

  end = bytes.size - checksum_size
  crc.crc32(0, bytes[..end]) == bytes.load_le32(end)
}
