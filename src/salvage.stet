// Goes through a log that may be damaged anywhere, and accounts for each of its bytes.
import ./format { DecodeError }
import ./log { LogEntry }

// No snapshot can be read at any of these bytes. A log of just them would stop with this reason.
pub data Stretch { start: Size, length: Size, reason: DecodeError }

pub type LogPart = entry(LogEntry) | skipped(Stretch)

pub type LogSalvager {
  pub readonly log: [u8],
  pub readonly max_cells: Size,
  // Where the next part starts.
  pub readonly start: Size = 0,
} where start <= log.size

pub fn LogSalvager.new(log: [u8], max_cells: Size) -> LogSalvager { LogSalvager { log, max_cells } }

pub LogSalvager is Iterator {
  // Returns none at the log's end.
  fn next(edit self) -> LogPart? {
    start = @start
    if start == @log.size { return none }
    if format.try_first(@log[start..], @max_cells) is some((snapshot, length)) {
      @start += length
      return :entry(LogEntry { start, length, snapshot })
    }

    @start = @log.size
    reason = format.fault_in(@log[start..@start], @max_cells)
    :skipped(Stretch { start, length: @start - start, reason })
  }
}
