// A log is snapshots end to end, and gives them back until it comes to one that can't be read.
import crc
import radarcoder { Cell, Grid, LogEntry, LogError, LogReader, Tolerance }
import random
import tasks { Limits }
import ./examples { blank_snapshot, encoded, halves_v1, halves_v2, one_raw_cell, raw_snapshot }
import ./samples { any_snapshots }

data Reading { entries: List<LogEntry>, error: LogError? = none }

fn read_all(reader: LogReader) -> Reading {
  var entries = List<LogEntry>()
  {
    for entry in copy reader { entries.push(entry) }
  } catch error {
    return Reading { entries, error }
  }

  Reading { entries }
}

fn read_log(log: [u8]) -> Reading { read_all(radarcoder.read_log(log)) }

// What a log that begins with these snapshots should give, by decoding each one alone.
fn reading_of(snapshots: [List<u8>], error: LogError? = none) -> Reading {
  var entries = List<LogEntry>(), start = 0
  for bytes in snapshots {
    entries.push(LogEntry { start, length: bytes.size, snapshot: radarcoder.decode(bytes) })
    start += bytes.size
  }

  Reading { entries, error }
}

test "a log of three kinds of snapshot gives each, with its place" {
  log = halves_v1() + halves_v2() + one_raw_cell()
  expect read_log(log) == reading_of([halves_v1(), halves_v2(), one_raw_cell()])

  entries = radarcoder.read_log(log).list()
  expect entries.map(entry => (entry.start, entry.length)) == [(0, 213), (213, 77), (290, 31)]
  [first, second, third] = entries.map(entry => entry.snapshot) else panic("there are three")
  post = Cell { distance: 55, speed: 20 }
  expect first.replay() == [post] and second.replay() == [post]
  expect second.ceiling_at(0) == 163_840 and second.ceiling_at(63) == 5632
  expect third.grid.power == [4_000_000_000] and third.replay() == []
  expect log.size == 321 and radarcoder.decode(log) fails :bad_checksum
}

test "an empty log has no snapshots, and a snapshot alone is a log of one" {
  expect read_log([]) == Reading { entries: [] }
  expect read_log(halves_v1()) == reading_of([halves_v1()])
}

test "a log of 3,000 snapshots" {
  Reading { entries, error } =
    read_log(List.filled(1000, halves_v1() + halves_v2() + one_raw_cell()).join([]))
  expect entries.size == 3000 and entries[2999].start == 320_969 and error is none
}

test "a log without its last byte gives the snapshots before the last" {
  expect read_log((halves_v1() + halves_v2() + one_raw_cell())[..320])
    == reading_of([halves_v1(), halves_v2()], LogError { start: 290, reason: :bad_checksum })
}

test "0s after a snapshot aren't a snapshot" {
  expect read_log(halves_v1() + List.filled(100, u8(0)))
    == reading_of([halves_v1()], LogError { start: 213, reason: :not_a_snapshot })
}

test "nothing after an unknown version is given, however often it's asked for" {
  var log = halves_v1() + halves_v2() + one_raw_cell()
  log[216] = 9
  error = LogError { start: 213, reason: :unknown_version(9) }
  expect read_log(log) == reading_of([halves_v1()], error)
  expect "{error}"
    == "the log stops at byte 213: the snapshot has version 9, and only 1 and 2 are known"

  var reader = radarcoder.read_log(log)
  expect reader.next() is not none
  for _ in 0..3 {
    expect reader.next() fails LogError { start: 213, reason: :unknown_version(9) }
  }
}

test "the limit on cells is for each snapshot" {
  log = one_raw_cell() + halves_v1() + halves_v2()
  expect read_all(radarcoder.read_log(log, max_cells: 2047))
    == reading_of([one_raw_cell()], LogError { start: 31, reason: :too_many_cells(2048) })
  expect read_all(radarcoder.read_log(log, max_cells: 2048))
    == reading_of([one_raw_cell(), halves_v1(), halves_v2()])
}

test "any snapshots come back as they were appended" (seed: u64) {
  var rng = random.new(seed)
  snapshots = any_snapshots(edit rng)
  expect read_log(snapshots.join([])) == reading_of(snapshots)
}

test "a log that's cut anywhere gives the snapshots that are whole" (seed: u64) {
  var rng = random.new(seed)
  snapshots = any_snapshots(edit rng)
  (whole, last) = (snapshots[..snapshots.size - 1], snapshots[snapshots.size - 1])
  before = whole.join([])
  for size in [1, 26, 27, last.size - 4, last.size - 1, 1 + rng.below(last.size - 1)] {
    error = LogError {
      start: before.size,
      reason: if size < 27 { :not_a_snapshot } else { :bad_checksum },
    }

    expect read_log(before + last[..size].list()) == reading_of(whole, error)
  }
}

test "a log stops at a damaged snapshot, whatever size its header gives" (seed: u64) {
  var rng = random.new(seed)
  snapshots = any_snapshots(edit rng)
  index = rng.below(snapshots.size)
  (start, size) = (snapshots[..index].join([]).size, snapshots[index].size)
  for offset in [4, 6, 4 + rng.below(20), 4 + rng.below(size - 7), size - 4] {
    var log = snapshots.join([])
    log.store_le32(
      start + offset,
      log.load_le32(start + offset) ^ u32(1 + rng.below((1 << (1 + rng.below(32))) - 1)),
    )
    expect read_log(log)
      == reading_of(snapshots[..index], LogError { start, reason: :bad_checksum })
  }
}

test "raw cells that spell a checksum and a snapshot don't end their own" {
  var cells = [u8(0); 4].list() + one_raw_cell() + [0]
  cells.store_le32(0, crc.crc32(0, raw_snapshot(cells)[..23]))
  outer = raw_snapshot(cells)
  expect radarcoder.decode(outer[..27]) fails :malformed
  expect read_log(halves_v1() + outer + halves_v2())
    == reading_of([halves_v1(), outer, halves_v2()])
  expect read_all(radarcoder.read_log(outer + [0], max_cells: 8))
    == reading_of([], LogError { start: 0, reason: :too_many_cells(9) })
}

// Both echoes are flagged under their ceiling, so their powers are kept as they are. A row is too
// wide for one to move its floor.
fn with_echo(speed: Size, power: u32) -> List<u8> {
  var cells = List.filled(4 * 1024, u32(0))
  (cells[speed], cells[4000]) = (power, 90_000)
  encoded(Grid.new(4, 1024, cells), Tolerance {
    error_permille: 50,
    noise_ceiling: u32.max_value(),
  })
}

test "coded cells that spell a checksum don't end their snapshot" {
  // At some speed, the first echo's bits start on a byte.
  marker = u32(0x1234_5678)
  speed = List<Size>
      .filled_by(32, speed => speed)
      .find_where(speed => with_echo(speed, marker).contains(marker.le_bytes()))
    else panic("none does")
  (before, _) = with_echo(speed, marker).cut_bytes(marker.le_bytes())

  bytes = with_echo(speed, crc.crc32(0, before))
  expect radarcoder.decode(bytes[..before.size + 4]) fails :malformed
  expect read_log(bytes + halves_v1()) == reading_of([bytes, halves_v1()])
  expect read_log(bytes[..bytes.size - 1])
    == reading_of([], LogError { start: 0, reason: :bad_checksum })
}

// Fails the test if reading takes more than this many bytes of memory. Returns the count of
// snapshots.
fn count_within(memory: Int, log: [u8], max_cells: Size = 4096 * 4096) -> Int {
  tasks.isolated(limits: Limits { memory }, () => radarcoder.read_log(log, max_cells).count())
}

test "the default limit is decode's" {
  log = blank_snapshot(4096, 4096) + blank_snapshot(257, 65_281)
  expect radarcoder.read_log(log).count() fails LogError {
    start: 547,
    reason: :too_many_cells(16_777_217),
  }

  expect radarcoder.read_log(log, max_cells: 16_777_217).count() == 2
}

test "four billion cells are refused before they take any memory, whatever follows them" {
  log = halves_v1()
    + blank_snapshot(65_535, 65_535)
    + each(List<u8>(), halves_v2(), halves_v2()[..9].list(), List.filled(100, u8(0)))
  expect count_within(2 << 20, log) fails LogError {
    start: 213,
    reason: :too_many_cells(4_294_836_225),
  }
}

test "a header that's damaged to give four billion cells takes no memory, under any limit" {
  var log = halves_v1() + blank_snapshot(65_535, 1) + halves_v2()
  log.store_le16(213 + 6, 65_535)
  expect count_within(2 << 20, log, each(4096 * 4096, 1 << 32)) fails LogError {
    start: 213,
    reason: :bad_checksum,
  }
}

test "a long log takes the memory of one snapshot" {
  expect count_within(2 << 20, List.filled(200, blank_snapshot(256, 128)).join([])) == 200
}
