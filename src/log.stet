// Goes through a log, which is snapshots end to end with nothing between them.
import ./contents { is_read_from, is_readable }
import ./log_search
import ./snapshot { DecodeError, Snapshot }

// A snapshot, and which of the log's bytes it came from.
pub data LogEntry { start: Size, length: Size, snapshot: Snapshot }

// What both ways of going through a log promise of the entry that they give at this byte.
pub spec fn is_entry_at(entry: LogEntry, log: [u8], start: Size, max_cells: Size) -> Bool {
  entry.start == start
    and start <= log.size
    and is_read_from(entry.snapshot, entry.length, log[start..], max_cells)
}

// No snapshot can be read at this byte of the log.
pub data LogError { start: Size, reason: DecodeError }

LogError is Shown {
  fn text(self) -> Text { "the log stops at byte {@start}: {@reason}" }
}

// Decodes each snapshot only when it's asked for, since a drive's grids take gigabytes.
pub type LogReader {
  pub readonly log: [u8],
  pub readonly max_cells: Size,
  // Where the next snapshot starts.
  pub readonly start: Size = 0,
} where start <= log.size

pub fn LogReader.new(log: [u8], max_cells: Size) -> LogReader { LogReader { log, max_cells } }

pub LogReader is Iterator {
  // Returns none at the log's end. After a failure it stays where it is, and so fails again.
  fn next(edit self) -> LogEntry? fails LogError {
    spec rest = (old @log)[old @start..]

    claim never panics
    claim terminates
    claim @log == old @log and @max_cells == old @max_cells

    // It ends quietly only at the log's end, and never passes over a byte.
    claim (succeeds and result is none) == rest.is_empty()
    claim if fails LogError { start, .. } { start == old @start and @start == old @start }

    // A snapshot that can be read is given.
    claim if is_readable(rest, @max_cells) { succeeds and result is not none }
    claim if succeeds and result is some(entry) {
      is_entry_at(entry, @log, old @start, @max_cells) and @start == entry.start + entry.length
    }

    start = @start
    if start == @log.size { return none }
    (snapshot, length) = log_search.read_first(@log[start..], @max_cells) catch reason {
      fail LogError { start, reason }
    }

    @start += length
    LogEntry { start, length, snapshot }
  }
}
