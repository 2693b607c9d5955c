// Goes through a log that may be damaged anywhere, and accounts for each of its bytes.
import ./contents { is_readable }
import ./format
import ./log { LogEntry, is_entry_at }
import ./log_search
import ./snapshot { DecodeError }

// No snapshot can be read at any of these bytes. A log of just them would stop with this reason.
pub data Stretch { start: Size, length: Size, reason: DecodeError }

pub type LogPart = entry(LogEntry) | skipped(Stretch)

pub type LogSalvager {
  pub readonly log: [u8],
  pub readonly max_cells: Size,
  // Where the next part starts.
  pub readonly start: Size = 0,
  // A damaged snapshot with more cells than this costs a pass over the rest of the log. It rises to
  // the largest grid that's been given, so that a drive of huge grids doesn't pay that at each cut.
  safe_cells: Size = format.default_max_cells,
} where start <= log.size

pub fn LogSalvager.new(log: [u8], max_cells: Size) -> LogSalvager { LogSalvager { log, max_cells } }

pub LogSalvager is Iterator {
  // Returns none at the log's end.
  fn next(edit self) -> LogPart? {
    spec rest = (old @log)[old @start..]

    claim never panics
    claim terminates
    claim @log == old @log and @max_cells == old @max_cells

    // Every byte is in exactly one part.
    claim (result is none) == rest.is_empty()
    claim if result
        is some(:entry(LogEntry { start, length, .. }) | :skipped(Stretch { start, length, .. })) {
      start == old @start and length > 0 and @start == start + length
    }

    // No snapshot that could be read starts inside a stretch.
    claim if result is some(:skipped(_)) {
      every at in old @start..@start { not is_readable(@log[at..], @max_cells) }
    }

    // A snapshot that can be read is given.
    claim if is_readable(rest, @max_cells) { result is some(:entry(_)) }
    claim if result is some(:entry(entry)) { is_entry_at(entry, @log, old @start, @max_cells) }

    start = @start
    if start == @log.size { return none }
    if log_search.try_first(@log[start..], @max_cells, @safe_cells) is some((snapshot, length)) {
      @start += length
      @safe_cells = max(@safe_cells, snapshot.grid.power.size)
      return :entry(LogEntry { start, length, snapshot })
    }

    // The reason comes from the stretch alone. The snapshot that ends it is decoded again by the
    // next call, so no grid is held between calls.
    @start = log_search.next_readable(@log, start + 1, @max_cells, @safe_cells)
    reason = log_search.fault_in(@log[start..@start], @max_cells)
    :skipped(Stretch { start, length: @start - start, reason })
  }
}
