// Going on past damage gives every snapshot that can be read, and reports the bytes between them.
import crc
import radarcoder { DecodeError, LogEntry, LogPart, Stretch }
import random { Rng }
import ../demo/scene
import ./log as logs { a, any_snapshots, b, c, encoded, one_ceiling, raw_snapshot }

fn salvage(log: [u8]) -> List<LogPart> { radarcoder.salvage_log(log).list() }

fn entry(start: Size, bytes: [u8]) -> LogPart {
  :entry(LogEntry { start, length: bytes.size, snapshot: radarcoder.decode(bytes) })
}

fn skipped(start: Size, length: Size, reason: DecodeError) -> LogPart {
  :skipped(Stretch { start, length, reason })
}

fn cut(bytes: [u8], size: Size) -> List<u8> { bytes[..size].list() }

test "a logger that restarts doesn't lose the rest of its drive" {
  (left, reason) = each((500, DecodeError.bad_checksum), (3, DecodeError.not_a_snapshot))
  frame = encoded(scene.snapshot(0, 128, 64), one_ceiling)
  parts = salvage(frame.repeat(100) + cut(frame, left) + frame.repeat(1000))
  expect parts.count(part => part is :entry(_)) == 1100
  expect parts.size == 1101 and parts[100] == skipped(100 * frame.size, left, reason)
  expect parts[1100] == entry(1099 * frame.size + left, frame)
}

// Asks `decode` about every size at every byte.
fn plain_salvage(log: [u8], max_cells: Size) -> List<LogPart> {
  var parts = List<LogPart>(), done = 0, at = 0
  while at <= log.size {
    size = snapshot_size(log[at..], max_cells)
    if done < at and (size is not none or at == log.size) {
      parts.push(skipped(done, at - done, stopping_reason(log[done..at], max_cells)))
    }

    if size is some(length) {
      parts.push(entry(at, log[at..at + length]))
      done = at + length
    }

    at += size else 1
  }

  parts
}

fn snapshot_size(bytes: [u8], max_cells: Size) -> Size? {
  if not bytes.starts_with("PRS") { return none }
  for size in 0..=bytes.size {
    _ = radarcoder.decode(bytes[..size], max_cells) catch _ { continue }
    return size
  }

  none
}

fn stopping_reason(log: [u8], max_cells: Size) -> DecodeError {
  _ = radarcoder.read_log(log, max_cells).count() catch error {
    if error.start == 0 { return error.reason }
  }

  panic("a stretch begins with a snapshot")
}

// What may be left in a log of one snapshot that was appended to it.
fn with_any_damage(edit rng: Rng, take bytes: List<u8>) -> List<u8> {
  at = rng.below(if rng.chance(0.5) { 27 } else { bytes.size })
  match rng.below(12) {
    0 | 1 => bytes.truncate(at)
    2 => bytes.truncate(bytes.size - 1 - rng.below(4))
    3 => bytes.remove_range(0, at)
    4 => bytes[at] ^= u8(1) << rng.below(8)
    5 => {
      // The checksum is forged.
      bytes[at] = u8(rng.below(256))
      bytes.truncate(bytes.size - 4)
      bytes.put_le32(crc.crc32(0, bytes))
    }
    6 => bytes.grow_by(at, [u8(0), 'P', 255][rng.below(3)])
    7 => {
      // It's in the cells of another snapshot, which may be cut.
      bytes = raw_snapshot(bytes + List.filled(4 - bytes.size % 4, u8(0)))
      bytes.truncate(bytes.size - rng.below(3))
    }
    else => {}
  }

  bytes
}

test "any damage, under any limit, gives what trying every byte does" (seed: u64) {
  var rng = random.new(seed)
  snapshots = any_snapshots(edit rng) + [c(), b()]
  log = List
    .filled_by(rng.below(9), _ => with_any_damage(edit rng, snapshots[rng.below(snapshots.size)]))
    .join([])
  max_cells = [rng.below(140), 2047, 2048, 4096 * 4096][rng.below(4)]
  expect radarcoder.salvage_log(log, max_cells).list() == plain_salvage(log, max_cells)
}
