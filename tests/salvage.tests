// Going on past damage gives every snapshot that can be read, and reports the bytes between them.
import radarcoder { DecodeError, LogEntry, LogPart, Stretch }
import ../demo/scene
import ./log as logs { a, b, c, encoded, one_ceiling }

fn salvage(log: [u8]) -> List<LogPart> { radarcoder.salvage_log(log).list() }

fn entry(start: Size, bytes: [u8]) -> LogPart {
  :entry(LogEntry { start, length: bytes.size, snapshot: radarcoder.decode(bytes) })
}

fn skipped(start: Size, length: Size, reason: DecodeError) -> LogPart {
  :skipped(Stretch { start, length, reason })
}

fn cut(bytes: [u8], size: Size) -> List<u8> { bytes[..size].list() }

test "a logger that restarts doesn't lose the rest of its drive" {
  (left, reason) = each((500, DecodeError.bad_checksum), (3, DecodeError.not_a_snapshot))
  frame = encoded(scene.snapshot(0, 128, 64), one_ceiling)
  parts = salvage(frame.repeat(100) + cut(frame, left) + frame.repeat(1000))
  expect parts.count(part => part is :entry(_)) == 1100
  expect parts.size == 1101 and parts[100] == skipped(100 * frame.size, left, reason)
  expect parts[1100] == entry(1099 * frame.size + left, frame)
}
