// Going on past damage gives every snapshot that can be read, and reports the bytes between them.
import radarcoder { DecodeError, LogEntry, LogError, LogPart, Stretch }
import random { Rng }
import tasks { Limits }
import ../demo/scene
import ./examples {
  blank_snapshot, encoded, halves_v1, halves_v2, one_ceiling, one_raw_cell, raw_snapshot,
}
import ./forging { forged }
import ./samples { any_snapshots }

fn salvage(log: [u8]) -> List<LogPart> { radarcoder.salvage_log(log).list() }

fn entry(start: Size, bytes: [u8]) -> LogPart {
  :entry(LogEntry { start, length: bytes.size, snapshot: radarcoder.decode(bytes) })
}

fn skipped(start: Size, length: Size, reason: DecodeError) -> LogPart {
  :skipped(Stretch { start, length, reason })
}

fn cut(bytes: [u8], size: Size) -> List<u8> { bytes[..size].list() }

test "a logger that restarts doesn't lose the rest of its drive" {
  (left, reason) = each((500, DecodeError.bad_checksum), (3, DecodeError.not_a_snapshot))
  frame = encoded(scene.snapshot(0, 128, 64), one_ceiling)
  parts = salvage(frame.repeat(100) + cut(frame, left) + frame.repeat(1000))
  expect parts.count(part => part is :entry(_)) == 1100
  expect parts.size == 1101 and parts[100] == skipped(100 * frame.size, left, reason)
  expect parts[1100] == entry(1099 * frame.size + left, frame)
}

test "a cut snapshot is skipped, where read_log stops" {
  log = halves_v1() + cut(halves_v1(), 100) + halves_v2() + one_raw_cell()
  expect salvage(log) == [
    entry(0, halves_v1()),
    skipped(213, 100, :bad_checksum),
    entry(313, halves_v2()),
    entry(390, one_raw_cell()),
  ]

  var reader = radarcoder.read_log(log)
  expect reader.next()?.length == 213
  expect reader.next() fails LogError { start: 213, reason: :bad_checksum }
}

test "a stretch's reason doesn't depend on the bytes after it" {
  expect salvage(halves_v1() + cut(halves_v1(), 3) + halves_v2())
    == [entry(0, halves_v1()), skipped(213, 3, :not_a_snapshot), entry(216, halves_v2())]
}

test "a stretch can begin or end a log, and two cut snapshots in a row are one" {
  log = List.filled(100, u8(0))
    + halves_v1()
    + cut(halves_v2(), 40)
    + cut(halves_v1(), 50)
    + one_raw_cell()
    + cut(halves_v2(), 76)
  expect salvage(log) == [
    skipped(0, 100, :not_a_snapshot),
    entry(100, halves_v1()),
    skipped(313, 90, :bad_checksum),
    entry(403, one_raw_cell()),
    skipped(434, 76, :bad_checksum),
  ]
}

test "a log without damage has no stretch" {
  expect salvage(halves_v1() + halves_v2() + one_raw_cell())
    == [entry(0, halves_v1()), entry(213, halves_v2()), entry(290, one_raw_cell())]
  expect salvage([]) == []
}

test "an unknown version is skipped" {
  var log = halves_v1() + halves_v2() + one_raw_cell()
  log[216] = 9
  expect salvage(log)
    == [entry(0, halves_v1()), skipped(213, 77, :unknown_version(9)), entry(290, one_raw_cell())]
}

test "snapshots that are over the limit are skipped" {
  log = one_raw_cell() + halves_v1() + halves_v2() + one_raw_cell()
  expect radarcoder.salvage_log(log, max_cells: 2047).list() == [
    entry(0, one_raw_cell()),
    skipped(31, 290, :too_many_cells(2048)),
    entry(321, one_raw_cell()),
  ]
}

test "a log with 4,000 cut snapshots" {
  parts = salvage((cut(halves_v1(), 100) + halves_v2() + one_raw_cell()).repeat(4000))
  expect parts.size == 12_000 and parts[11_999] == entry(831_969, one_raw_cell())

  (second, third) = (halves_v2(), one_raw_cell())
  for i in 0..4000 {
    start = 208 * i
    expect parts[3 * i..3 * i + 3]
      == [skipped(start, 100, :bad_checksum), entry(start + 100, second), entry(start + 177, third)]
  }
}

test "a snapshot in another's cells is given only if that one can't be read" {
  outer = raw_snapshot(one_raw_cell() + [0])
  expect salvage(outer + halves_v1()) == [entry(0, outer), entry(59, halves_v1())]
  expect salvage(outer[..58])
    == [skipped(0, 23, :not_a_snapshot), entry(23, one_raw_cell()), skipped(54, 4, :not_a_snapshot)]
}

test "a cut snapshot that the next one's first byte completes is given, and the next is lost" {
  ending_in_p = List
      .filled_by(1000, power => raw_snapshot(u32(power).le_bytes()))
      .first_where(bytes => bytes[30] == 'P')
    else panic("none does")
  expect salvage(cut(ending_in_p, 30) + halves_v1() + halves_v2())
    == [entry(0, ending_in_p), skipped(31, 212, :not_a_snapshot), entry(243, halves_v2())]
}

// Fails the test unless `read_log` gives one raw cell, and then stops for this reason.
fn expect_stop_after_raw_cell(log: [u8], reason: DecodeError) {
  var reader = radarcoder.read_log(log)
  expect reader.next()?.snapshot == radarcoder.decode(one_raw_cell())
  expect reader.next() fails LogError { start: 31, reason }
}

// Its guard is 33 cells deep, which is one too many.
fn malformed_snapshot() -> List<u8> { forged(halves_v1(), 8, 33) }

test "an impossible snapshot is malformed if another follows its checksum" {
  log = one_raw_cell() + malformed_snapshot() + halves_v2()
  expect_stop_after_raw_cell(log, :malformed)
  expect salvage(log)
    == [entry(0, one_raw_cell()), skipped(31, 213, :malformed), entry(244, halves_v2())]
}

test "an impossible snapshot is damaged if other bytes follow its checksum" {
  log = one_raw_cell() + malformed_snapshot() + List.filled(5, u8(0)) + halves_v2()
  expect_stop_after_raw_cell(log, :bad_checksum)
  expect salvage(log)
    == [entry(0, one_raw_cell()), skipped(31, 218, :bad_checksum), entry(249, halves_v2())]
}

test "a snapshot in another's cells is given if that one is over the limit" {
  (inner, outer) = (one_raw_cell(), raw_snapshot(one_raw_cell() + [0]))
  log = outer + inner
  expect radarcoder.read_log(log, max_cells: 7).count() fails LogError {
    start: 0,
    reason: :too_many_cells(8),
  }

  expect radarcoder.salvage_log(log, max_cells: 7).list() == [
    skipped(0, 23, :not_a_snapshot),
    entry(23, inner),
    skipped(54, 5, :not_a_snapshot),
    entry(59, inner),
  ]

  both = [entry(0, outer), entry(59, inner)]
  expect radarcoder.read_log(log, max_cells: 8).map(given => LogPart.entry(given)) == both
  expect radarcoder.salvage_log(log, max_cells: 8).list() == both
}

test "it takes 27 bytes for a stretch to be a snapshot that's cut short" {
  expect salvage(cut(halves_v1(), 26) + one_raw_cell() + cut(halves_v1(), 27))
    == [skipped(0, 26, :not_a_snapshot), entry(26, one_raw_cell()), skipped(57, 27, :bad_checksum)]
}

test "a stretch of two snapshots has the reason of the first" {
  (damaged, too_large) = (cut(halves_v1(), 100), halves_v2())
  (stretch, reason) = each(
    (damaged + too_large, DecodeError.bad_checksum),
    (too_large + damaged, DecodeError.too_many_cells(2048)),
  )

  expect radarcoder.salvage_log(stretch + one_raw_cell(), max_cells: 2047).list()
    == [skipped(0, 177, reason), entry(177, one_raw_cell())]
}

// Asks `decode` about every size at every byte.
fn plain_salvage(log: [u8], max_cells: Size) -> List<LogPart> {
  var parts = List<LogPart>(), done = 0, at = 0
  while at <= log.size {
    size = snapshot_size(log[at..], max_cells)
    if done < at and (size is not none or at == log.size) {
      parts.push(skipped(done, at - done, stopping_reason(log[done..at], max_cells)))
    }

    if size is some(length) {
      parts.push(entry(at, log[at..at + length]))
      done = at + length
    }

    at += size else 1
  }

  parts
}

fn snapshot_size(bytes: [u8], max_cells: Size) -> Size? {
  if not bytes.starts_with("PRS") { return none }
  for size in 0..=bytes.size {
    _ = radarcoder.decode(bytes[..size], max_cells) catch _ { continue }
    return size
  }

  none
}

fn stopping_reason(log: [u8], max_cells: Size) -> DecodeError {
  _ = radarcoder.read_log(log, max_cells).count() catch error {
    if error.start == 0 { return error.reason }
  }

  panic("a stretch begins with a snapshot")
}

// What may be left in a log of one snapshot that was appended to it.
fn with_any_damage(edit rng: Rng, take bytes: List<u8>) -> List<u8> {
  at = rng.below(if rng.chance(0.5) { 27 } else { bytes.size })
  match rng.below(12) {
    0 | 1 => bytes.truncate(at)
    2 => bytes.truncate(bytes.size - 1 - rng.below(4))
    3 => bytes.remove_range(0, at)
    4 => bytes[at] ^= u8(1) << rng.below(8)
    5 => bytes = forged(bytes, at, u8(rng.below(256)))
    6 => bytes.grow_by(at, [u8(0), 'P', 255][rng.below(3)])
    7 => {
      // It's in the cells of another snapshot, which may be cut.
      bytes = raw_snapshot(bytes + List.filled(4 - bytes.size % 4, u8(0)))
      bytes.truncate(bytes.size - rng.below(3))
    }
    else => {}
  }

  bytes
}

test "any damage, under any limit, gives what trying every byte does" (seed: u64) {
  var rng = random.new(seed)
  snapshots = any_snapshots(edit rng) + [one_raw_cell(), halves_v2()]
  log = List
    .filled_by(rng.below(9), _ => with_any_damage(edit rng, snapshots[rng.below(snapshots.size)]))
    .join([])
  max_cells = [rng.below(140), 2047, 2048, 4096 * 4096][rng.below(4)]
  expect radarcoder.salvage_log(log, max_cells).list() == plain_salvage(log, max_cells)
}

// Fails the test if salvaging takes more than 2 MB of memory. Returns the stretches, and the count
// of snapshots.
fn salvage_in_2_mb(log: [u8], max_cells: Size = 4096 * 4096) -> (List<Stretch>, Int) {
  tasks.isolated(limits: Limits { memory: 2 << 20 }, () => {
    var stretches = List<Stretch>(), count = 0
    for part in radarcoder.salvage_log(log, max_cells) {
      if part is :skipped(stretch) { stretches.push(stretch) } else { count += 1 }
    }

    (stretches, count)
  })
}

test "the default limit is decode's" {
  log = blank_snapshot(4096, 4096) + blank_snapshot(257, 65_281) + one_raw_cell()
  expect salvage(log)[1..]
    == [skipped(547, 67, :too_many_cells(16_777_217)), entry(614, one_raw_cell())]
  expect radarcoder.salvage_log(log, max_cells: 16_777_217).all(part => part is :entry(_))
}

test "four billion cells inside a stretch take no memory" {
  expect salvage_in_2_mb(cut(halves_v1(), 100) + blank_snapshot(65_535, 65_535) + halves_v2())
    == ([Stretch { start: 0, length: 8328, reason: :bad_checksum }], 1)
}

test "headers that are damaged to give four billion cells take no memory, under any limit" {
  var damaged = blank_snapshot(65_535, 1)
  damaged.store_le16(6, 65_535)
  expect salvage_in_2_mb(halves_v1() + damaged + damaged + halves_v2(), each(4096 * 4096, 1 << 32))
    == ([Stretch { start: 213, length: 2 * damaged.size, reason: :bad_checksum }], 2)
}

test "a long log with many cuts takes the memory of one snapshot" {
  frame = encoded(scene.snapshot(0), one_ceiling)
  (stretches, count) = salvage_in_2_mb((cut(frame, 500) + frame).repeat(100))
  expect stretches.size == 100 and count == 100
}
