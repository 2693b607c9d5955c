// A log is snapshots end to end, and gives them back until it comes to one that can't be read.
import radarcoder { Band, Cell, Detector, Grid, LogEntry, LogError, LogReader, Settings, Tolerance }

// These are from README.md's example.
const detector = Detector {
  distance: Band { guard: 1, training: 4 },
  speed: Band { guard: 1, training: 2 },
  threshold_percent: 1000,
}

const one_ceiling = Tolerance { error_permille: 50, noise_ceiling: 4000 }
const multiple = Tolerance { error_permille: 50, noise_ceiling: 1_000_000, multiple_percent: 600 }

fn encoded(grid: Grid, tolerance: Tolerance) -> List<u8> {
  radarcoder.encode(grid, Settings { detector, tolerance }).bytes
}

fn two_halves() -> Grid {
  var power = List.filled(32 * 32, u32(30_000)) + List.filled(32 * 32, u32(1000))
  power[10 * 32 + 5] = 90_000
  power[50 * 32 + 5] = 8000
  power[55 * 32 + 20] = 20_000
  Grid.new(64, 32, power)
}

// These are version 1, version 2 and raw.
fn a() -> List<u8> { encoded(two_halves(), one_ceiling) }
fn b() -> List<u8> { encoded(two_halves(), multiple) }
fn c() -> List<u8> { encoded(Grid.new(1, 1, [4_000_000_000]), one_ceiling) }

data Reading { entries: List<LogEntry>, error: LogError? = none }

fn read_all(reader: LogReader) -> Reading {
  var entries = List<LogEntry>()
  {
    for entry in copy reader { entries.push(entry) }
  } catch error {
    return Reading { entries, error }
  }

  Reading { entries }
}

fn read_log(log: [u8]) -> Reading { read_all(radarcoder.read_log(log)) }

// What a log that begins with these snapshots should give, by decoding each one alone.
fn reading_of(snapshots: [List<u8>], error: LogError? = none) -> Reading {
  var entries = List<LogEntry>(), start = 0
  for bytes in snapshots {
    entries.push(LogEntry { start, length: bytes.size, snapshot: radarcoder.decode(bytes) })
    start += bytes.size
  }

  Reading { entries, error }
}

test "a log of three kinds of snapshot gives each, with its place" {
  log = a() + b() + c()
  expect read_log(log) == reading_of([a(), b(), c()])

  entries = radarcoder.read_log(log).list()
  expect entries.map(entry => (entry.start, entry.length)) == [(0, 213), (213, 77), (290, 31)]
  [first, second, third] = entries.map(entry => entry.snapshot) else panic("there are three")
  post = Cell { distance: 55, speed: 20 }
  expect first.replay() == [post] and second.replay() == [post]
  expect second.ceiling_at(0) == 163_840 and second.ceiling_at(63) == 5632
  expect third.grid.power == [4_000_000_000] and third.replay() == []
  expect log.size == 321 and radarcoder.decode(log) fails :bad_checksum
}

test "an empty log has no snapshots, and a snapshot alone is a log of one" {
  expect read_log([]) == Reading { entries: [] }
  expect read_log(a()) == reading_of([a()])
}

test "a log of 3,000 snapshots" {
  Reading { entries, error } = read_log(List.filled(1000, a() + b() + c()).join([]))
  expect entries.size == 3000 and entries[2999].start == 320_969 and error is none
}

test "a log without its last byte gives the snapshots before the last" {
  expect read_log((a() + b() + c())[..320])
    == reading_of([a(), b()], LogError { start: 290, reason: :bad_checksum })
}

test "0s after a snapshot aren't a snapshot" {
  expect read_log(a() + List.filled(100, u8(0)))
    == reading_of([a()], LogError { start: 213, reason: :not_a_snapshot })
}

test "nothing after an unknown version is given, however often it's asked for" {
  var log = a() + b() + c()
  log[216] = 9
  error = LogError { start: 213, reason: :unknown_version(9) }
  expect read_log(log) == reading_of([a()], error)
  expect "{error}"
    == "the log stops at byte 213: the snapshot has version 9, and only 1 and 2 are known"

  var reader = radarcoder.read_log(log)
  expect reader.next() is not none
  for _ in 0..3 {
    expect reader.next() fails LogError { start: 213, reason: :unknown_version(9) }
  }
}

test "the limit on cells is for each snapshot" {
  log = c() + a() + b()
  expect read_all(radarcoder.read_log(log, max_cells: 2047))
    == reading_of([c()], LogError { start: 31, reason: :too_many_cells(2048) })
  expect read_all(radarcoder.read_log(log, max_cells: 2048)) == reading_of([c(), a(), b()])
}
