// This file is only here for its proofs, and the package's users can't import it.
import ./radarcoder { LogEntry, decode, read_log, salvage_log }
import ./src/contents { is_snapshot, snapshot_comes_first }

// The log begins with snapshots, end to end, which lie between these bounds. Anything may follow.
spec fn has_snapshots(log: [u8], bounds: [Size], max_cells: Size) -> Bool {
  bounds.first() == some(0) and every i in 1..bounds.size {
    bounds[i - 1] <= bounds[i] <= log.size and is_snapshot(log[bounds[i - 1]..bounds[i]], max_cells)
  }
}

// A log gives back the snapshots that were appended to it, in order, each as `decode` gives it. If
// that's all there is, it then ends with no error.
pub fn log_is_faithful(log: [u8], bounds: [Size], max_cells: Size) -> Bool {
  proved require has_snapshots(log, bounds, max_cells)
  claim succeeds and result

  var reader = read_log(log, max_cells)
  for i in 1..bounds.size {
    invariant reader.log == log and reader.max_cells == max_cells and reader.start == bounds[i - 1]

    (start, length) = (bounds[i - 1], bounds[i] - bounds[i - 1])
    proof snapshot_comes_first(log[start..], length)
    entry = reader.next() else return false
    snapshot = decode(log[start..bounds[i]], max_cells)
    if entry != LogEntry { start, length, snapshot } { return false }
  }

  bounds[bounds.size - 1] < log.size or reader.next() is none
}

// No damage hides a whole snapshot, wherever that is in a log. It's given as `decode` gives it,
// unless its first byte is inside another snapshot that's given.
pub fn whole_snapshot_is_salvaged(log: [u8], start: Size, length: Size, max_cells: Size) -> Bool {
  proved require start + length <= log.size, is_snapshot(log[start..start + length], max_cells)
  claim succeeds and result
  claim terminates

  proof snapshot_comes_first(log[start..], length)
  var salvager = salvage_log(log, max_cells)
  loop {
    invariant salvager.log == log and salvager.max_cells == max_cells and salvager.start <= start
    decreases start - salvager.start

    part = salvager.next() else return false
    if salvager.start <= start { continue }
    :entry(entry) = part else return false
    snapshot = decode(log[start..start + length], max_cells)
    return entry.start < start or entry == LogEntry { start, length, snapshot }
  }
}

// A caller who gives no limit has `decode`'s.
pub proof fn default_limit_is_the_same(log: [u8]) {
  claim read_log(log).max_cells == 16_777_216 and salvage_log(log).max_cells == 16_777_216
}
