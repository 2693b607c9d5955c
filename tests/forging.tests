// Makes bytes whose checksum is right, whatever else is wrong with them.
import crc

pub fn with_checksum(take bytes: List<u8>) -> List<u8> {
  bytes.put_le32(crc.crc32(0, bytes))
  bytes
}

// Changes one byte of a snapshot, and makes its checksum agree.
pub fn forged(take snapshot: List<u8>, offset: Size, byte: u8) -> List<u8> {
  snapshot[offset] = byte
  snapshot.truncate(snapshot.size - 4)
  with_checksum(snapshot)
}
