// Going on past damage gives every snapshot that can be read, and reports the bytes between them.
import crc
import radarcoder { DecodeError, LogEntry, LogError, LogPart, Stretch }
import random { Rng }
import tasks { Limits }
import ../demo/scene
import ./log as logs { a, any_snapshots, b, blank, c, encoded, one_ceiling, raw_snapshot }

fn salvage(log: [u8]) -> List<LogPart> { radarcoder.salvage_log(log).list() }

fn entry(start: Size, bytes: [u8]) -> LogPart {
  :entry(LogEntry { start, length: bytes.size, snapshot: radarcoder.decode(bytes) })
}

fn skipped(start: Size, length: Size, reason: DecodeError) -> LogPart {
  :skipped(Stretch { start, length, reason })
}

fn cut(bytes: [u8], size: Size) -> List<u8> { bytes[..size].list() }

test "a logger that restarts doesn't lose the rest of its drive" {
  (left, reason) = each((500, DecodeError.bad_checksum), (3, DecodeError.not_a_snapshot))
  frame = encoded(scene.snapshot(0, 128, 64), one_ceiling)
  parts = salvage(frame.repeat(100) + cut(frame, left) + frame.repeat(1000))
  expect parts.count(part => part is :entry(_)) == 1100
  expect parts.size == 1101 and parts[100] == skipped(100 * frame.size, left, reason)
  expect parts[1100] == entry(1099 * frame.size + left, frame)
}

test "a cut snapshot is skipped, where read_log stops" {
  log = a() + cut(a(), 100) + b() + c()
  expect salvage(log)
    == [entry(0, a()), skipped(213, 100, :bad_checksum), entry(313, b()), entry(390, c())]

  var reader = radarcoder.read_log(log)
  expect reader.next()?.length == 213
  expect reader.next() fails LogError { start: 213, reason: :bad_checksum }
}

test "a stretch's reason doesn't depend on the bytes after it" {
  expect salvage(a() + cut(a(), 3) + b())
    == [entry(0, a()), skipped(213, 3, :not_a_snapshot), entry(216, b())]
}

test "a stretch can begin or end a log, and two cut snapshots in a row are one" {
  log = List.filled(100, u8(0)) + a() + cut(b(), 40) + cut(a(), 50) + c() + cut(b(), 76)
  expect salvage(log) == [
    skipped(0, 100, :not_a_snapshot),
    entry(100, a()),
    skipped(313, 90, :bad_checksum),
    entry(403, c()),
    skipped(434, 76, :bad_checksum),
  ]
}

test "a log without damage has no stretch" {
  expect salvage(a() + b() + c()) == [entry(0, a()), entry(213, b()), entry(290, c())]
  expect salvage([]) == []
}

test "an unknown version is skipped" {
  var log = a() + b() + c()
  log[216] = 9
  expect salvage(log) == [entry(0, a()), skipped(213, 77, :unknown_version(9)), entry(290, c())]
}

test "snapshots that are over the limit are skipped" {
  expect radarcoder.salvage_log(c() + a() + b() + c(), max_cells: 2047).list()
    == [entry(0, c()), skipped(31, 290, :too_many_cells(2048)), entry(321, c())]
}

test "a log with 4,000 cut snapshots" {
  parts = salvage((cut(a(), 100) + b() + c()).repeat(4000))
  expect parts.size == 12_000 and parts[11_999] == entry(831_969, c())

  (second, third) = (b(), c())
  for i in 0..4000 {
    start = 208 * i
    expect parts[3 * i..3 * i + 3]
      == [skipped(start, 100, :bad_checksum), entry(start + 100, second), entry(start + 177, third)]
  }
}

test "a snapshot in another's cells is given only if that one can't be read" {
  d = raw_snapshot(c() + [0])
  expect salvage(d + a()) == [entry(0, d), entry(59, a())]
  expect salvage(d[..58])
    == [skipped(0, 23, :not_a_snapshot), entry(23, c()), skipped(54, 4, :not_a_snapshot)]
}

test "a cut snapshot that the next one's first byte completes is given, and the next is lost" {
  ending_in_p = List
      .filled_by(1000, power => raw_snapshot(u32(power).le_bytes()))
      .first_where(bytes => bytes[30] == 'P')
    else panic("none does")
  expect salvage(cut(ending_in_p, 30) + a() + b())
    == [entry(0, ending_in_p), skipped(31, 212, :not_a_snapshot), entry(243, b())]
}

// Asks `decode` about every size at every byte.
fn plain_salvage(log: [u8], max_cells: Size) -> List<LogPart> {
  var parts = List<LogPart>(), done = 0, at = 0
  while at <= log.size {
    size = snapshot_size(log[at..], max_cells)
    if done < at and (size is not none or at == log.size) {
      parts.push(skipped(done, at - done, stopping_reason(log[done..at], max_cells)))
    }

    if size is some(length) {
      parts.push(entry(at, log[at..at + length]))
      done = at + length
    }

    at += size else 1
  }

  parts
}

fn snapshot_size(bytes: [u8], max_cells: Size) -> Size? {
  if not bytes.starts_with("PRS") { return none }
  for size in 0..=bytes.size {
    _ = radarcoder.decode(bytes[..size], max_cells) catch _ { continue }
    return size
  }

  none
}

fn stopping_reason(log: [u8], max_cells: Size) -> DecodeError {
  _ = radarcoder.read_log(log, max_cells).count() catch error {
    if error.start == 0 { return error.reason }
  }

  panic("a stretch begins with a snapshot")
}

// What may be left in a log of one snapshot that was appended to it.
fn with_any_damage(edit rng: Rng, take bytes: List<u8>) -> List<u8> {
  at = rng.below(if rng.chance(0.5) { 27 } else { bytes.size })
  match rng.below(12) {
    0 | 1 => bytes.truncate(at)
    2 => bytes.truncate(bytes.size - 1 - rng.below(4))
    3 => bytes.remove_range(0, at)
    4 => bytes[at] ^= u8(1) << rng.below(8)
    5 => {
      // The checksum is forged.
      bytes[at] = u8(rng.below(256))
      bytes.truncate(bytes.size - 4)
      bytes.put_le32(crc.crc32(0, bytes))
    }
    6 => bytes.grow_by(at, [u8(0), 'P', 255][rng.below(3)])
    7 => {
      // It's in the cells of another snapshot, which may be cut.
      bytes = raw_snapshot(bytes + List.filled(4 - bytes.size % 4, u8(0)))
      bytes.truncate(bytes.size - rng.below(3))
    }
    else => {}
  }

  bytes
}

test "any damage, under any limit, gives what trying every byte does" (seed: u64) {
  var rng = random.new(seed)
  snapshots = any_snapshots(edit rng) + [c(), b()]
  log = List
    .filled_by(rng.below(9), _ => with_any_damage(edit rng, snapshots[rng.below(snapshots.size)]))
    .join([])
  max_cells = [rng.below(140), 2047, 2048, 4096 * 4096][rng.below(4)]
  expect radarcoder.salvage_log(log, max_cells).list() == plain_salvage(log, max_cells)
}

// Fails the test if salvaging takes more than 2 MB of memory. Returns the stretches, and the count
// of snapshots.
fn salvage_in_2_mb(log: [u8], max_cells: Size = 4096 * 4096) -> (List<Stretch>, Int) {
  tasks.isolated(limits: Limits { memory: 2 << 20 }, () => {
    var stretches = List<Stretch>(), count = 0
    for part in radarcoder.salvage_log(log, max_cells) {
      if part is :skipped(stretch) { stretches.push(stretch) } else { count += 1 }
    }

    (stretches, count)
  })
}

test "the default limit is decode's" {
  log = blank(4096, 4096) + blank(257, 65_281) + c()
  expect salvage(log)[1..] == [skipped(547, 67, :too_many_cells(16_777_217)), entry(614, c())]
  expect radarcoder.salvage_log(log, max_cells: 16_777_217).all(part => part is :entry(_))
}

test "four billion cells inside a stretch take no memory" {
  expect salvage_in_2_mb(cut(a(), 100) + blank(65_535, 65_535) + b())
    == ([Stretch { start: 0, length: 8328, reason: :bad_checksum }], 1)
}

test "headers that are damaged to give four billion cells take no memory, under any limit" {
  var damaged = blank(65_535, 1)
  damaged.store_le16(6, 65_535)
  expect salvage_in_2_mb(a() + damaged + damaged + b(), each(4096 * 4096, 1 << 32))
    == ([Stretch { start: 213, length: 2 * damaged.size, reason: :bad_checksum }], 2)
}

test "a long log with many cuts takes the memory of one snapshot" {
  frame = encoded(scene.snapshot(0), one_ceiling)
  (stretches, count) = salvage_in_2_mb((cut(frame, 500) + frame).repeat(100))
  expect stretches.size == 100 and count == 100
}
