// Compresses radar power grids, and keeps exactly which cells a detector flags.
//
// A grid is rounded to a logarithmic scale, and its background is flattened. Then cells are
// restored to their exact power until the detector flags what it did before.

pub module

import parallel
import ./src/ceilings as row_ceilings { aim_of, ceilings_for, ceilings_of, scale_for, steps_of }
import ./src/contents { change_breaks_seal, contents_in, contents_of, is_sealed, is_snapshot }
import ./src/detector
import ./src/format
import ./src/grid
import ./src/header
import ./src/log
import ./src/payload { ExactCells, Ranges }
import ./src/promises { keeps_promises }
import ./src/repair { Repairer }
import ./src/rounding { Rounded }
import ./src/salvage
import ./src/scale { LevelFinder }
import ./src/sealing
import ./src/snapshot
import ./src/tolerance

pub type Grid = grid.Grid
pub type Extent = grid.Extent
pub type Cell = grid.Cell
pub type BadShape = grid.BadShape

pub type Detector = detector.Detector
pub type Band = detector.Band
pub type Depth = detector.Depth
pub type Threshold = detector.Threshold

pub type Tolerance = tolerance.Tolerance
pub type Permille = tolerance.Permille
pub type Multiple = tolerance.Multiple

pub type Effort = repair.Effort

pub type Snapshot = snapshot.Snapshot
pub type DecodeError = snapshot.DecodeError

pub type LogReader = log.LogReader
pub type LogEntry = log.LogEntry
pub type LogError = log.LogError

pub type LogSalvager = salvage.LogSalvager
pub type LogPart = salvage.LogPart
pub type Stretch = salvage.Stretch

pub data Settings {
  detector: Detector,
  tolerance: Tolerance,
  // The budget for one snapshot. It never changes what's written, only whether that's reported.
  max_bytes: Size? = none,
  // How many times over the repairs may cover the grid, at one window each, before they fall back
  // to making every cell exact. This keeps the time in proportion to the grid's size.
  repair_effort: Effort = 256,
}

pub data Encoded {
  bytes: List<u8>,
  // How many cells were restored to their exact power.
  repaired_cells: Size,
  // Whether the repairs used up `repair_effort`, so that every cell is exact.
  fell_back: Bool,
}

// The snapshot is larger than `max_bytes`. It's complete and correct, so it can still be logged.
pub data OverBudget { encoded: Encoded, max_bytes: Size }

OverBudget is Shown {
  fn text(self) -> Text {
    "the snapshot takes {@encoded.bytes.size} bytes, and max_bytes is {@max_bytes}"
  }
}

// Returns a snapshot in which the detector flags the same cells, and each cell is within the
// tolerance.
pub fn encode(original: Grid, settings: Settings) -> Encoded fails OverBudget {
  claim never panics
  claim terminates

  // The promises are kept whether the snapshot fits or not.
  claim if succeeds {
    result.is_of(original, settings.detector, settings.tolerance)
  }

  claim if fails OverBudget { encoded, .. } {
    encoded.is_of(original, settings.detector, settings.tolerance)
  }

  // A snapshot is returned only if it fits, and is reported only if it doesn't.
  claim if succeeds and settings.max_bytes is some(max_bytes) { result.bytes.size <= max_bytes }
  claim if fails OverBudget { encoded, max_bytes } {
    settings.max_bytes == max_bytes and encoded.bytes.size > max_bytes
  }

  // It never takes more than the raw grid, a header and a checksum.
  claim if succeeds {
    result.bytes.size <= most_bytes(original, settings.tolerance)
  }

  claim if fails OverBudget { encoded, .. } {
    encoded.bytes.size <= most_bytes(original, settings.tolerance)
  }

  encoded = compress(original, settings.detector, settings.tolerance, settings.repair_effort)
  if settings.max_bytes is some(max_bytes) and encoded.bytes.size > max_bytes {
    fail OverBudget { encoded, max_bytes }
  }

  encoded
}

pub spec fn most_bytes(original: Grid, tolerance: Tolerance) -> Int {
  4 * original.power.size + if tolerance.multiple_percent is none { 27 } else { 29 }
}

// Reads one whole snapshot. A few kilobytes can stand for billions of cells, so a grid of more than
// `max_cells` is refused before memory is set aside for it. The grid takes 4 bytes a cell.
pub fn decode(bytes: [u8], max_cells: Size = format.default_max_cells) -> Snapshot
    fails DecodeError {
  claim never panics
  claim terminates
  claim if succeeds {
    result.grid.power.size <= max_cells and result.has_usual_ceilings()
  }

  claim is_sealed(bytes) or fails :not_a_snapshot | :unknown_version(_) | :bad_checksum
  claim if is_snapshot(bytes, max_cells) {
    succeeds and contents_of(bytes) == some(contents_in(result))
  }

  claim if contents_of(bytes) is some(contents) and not contents.is_within(max_cells) {
    fails :too_many_cells(contents.cells())
  }

  format.read(bytes, max_cells)
}

// Goes through snapshots that were written end to end, one at a time. A loop over them fails with
// `LogError` at the first place where none can be read. `max_cells` is for each, as in `decode`.
pub fn read_log(bytes: [u8], max_cells: Size = format.default_max_cells) -> LogReader {
  LogReader.new(bytes, max_cells)
}

// Goes through a log as `read_log` does, but goes on past damage. Where no snapshot can be read, it
// reports the stretch up to the first later byte where one can, or up to the log's end.
pub fn salvage_log(bytes: [u8], max_cells: Size = format.default_max_cells) -> LogSalvager {
  LogSalvager.new(bytes, max_cells)
}

// The bytes stand for a grid of the original's shape that keeps every promise, and for these
// settings.
pub spec fn Encoded.is_of(self, original: Grid, detector: Detector, tolerance: Tolerance) -> Bool {
  contents = contents_of(@bytes) else return false
  contents.distances == original.distances
    and contents.speeds == original.speeds
    and contents.detector == detector
    and contents.tolerance == tolerance
    and keeps_promises(detector, tolerance, contents.ceilings, original, contents.power)
    and (not @fell_back or contents.power == original.power)
}

// What an engineer gets from any snapshot that `encode` returns or reports.
pub proof fn replay_is_faithful(
  original: Grid,
  settings: Settings,
  encoded: Encoded,
  max_cells: Size,
) {
  (detector, tolerance) = (settings.detector, settings.tolerance)

  require encoded.is_of(original, detector, tolerance), original.power.size <= max_cells

  snapshot = decode(encoded.bytes, max_cells)
  claim snapshot.grid.distances == original.distances and snapshot.grid.speeds == original.speeds
  claim snapshot.detector == detector and snapshot.tolerance == tolerance
  claim snapshot.replay() == detector.detect(original)
  claim keeps_promises(detector, tolerance, snapshot.ceilings(), original, snapshot.grid.power)
  claim if encoded.fell_back { snapshot.grid == original }

  promises.detections_agree(detector, original, snapshot.grid, original.power.size)
}

// No power above its distance's aim is lost, and neither check calls a cell of such a snapshot
// wrong.
pub proof fn cell_is_faithful(original: Grid, settings: Settings, encoded: Encoded, cell: Cell) {
  tolerance = settings.tolerance

  require encoded.is_of(original, settings.detector, tolerance)
  require cell.distance < original.distances, cell.speed < original.speeds

  snapshot = decode(encoded.bytes, original.power.size)
  (exact, power) = (original.at(cell), snapshot.grid.at(cell))
  claim snapshot.allows(cell, exact) and tolerance.allows(exact, power)
  claim if tolerance.multiple_percent is some(multiple)
      and exact > aim_of(original.row(cell.distance), multiple, tolerance.noise_ceiling) {
    1000 * (Int(power) - exact).abs() <= tolerance.error_permille * exact
  }

  index = cell.distance * original.speeds + cell.speed
  rounding.cells_have_rows(original.speeds, cell.distance)
  prove rounding.ceiling_over(snapshot.ceilings(), original.speeds, index)
    == snapshot.ceiling_at(cell.distance)
}

// A caller who gives no limit never gets a huge grid, and can still read any other.
pub proof fn default_limit_is_safe(bytes: [u8]) {
  claim if decode(bytes) succeeds { decode(bytes).grid.power.size <= 16_777_216 }
  claim if is_snapshot(bytes, 16_777_216) { decode(bytes) succeeds }
}

// Any change to one byte of a snapshot is refused as damage.
pub proof fn damage_is_refused(bytes: [u8], damaged: [u8], at: Size, max_cells: Size) {
  require decode(bytes, max_cells) succeeds, at < bytes.size, damaged.size == bytes.size
  require every i in 0..bytes.size { (damaged[i] != bytes[i]) == (i == at) }
  claim decode(damaged, max_cells) fails :not_a_snapshot | :unknown_version(_) | :bad_checksum

  change_breaks_seal(bytes, at, damaged[at])
}

fn compress(original: Grid, detector: Detector, tolerance: Tolerance, effort: Effort) -> Encoded {
  claim never panics
  claim terminates
  claim result.bytes.size <= most_bytes(original, tolerance)
  claim result.is_of(original, detector, tolerance)

  // A grid is rounded beside its sweep, and then repaired while its levels are written.
  is_large = original.power.size >= least_cells_for_threads
  ((ceilings, finder, rounded), flags) =
    both(is_large, () => round(original, tolerance), () => repair.flags_of(original, detector))

  // Rounding gives levels that the writer can take, and powers that are within the error.
  proof payload.levels_make_a_plane(rounded, original, finder.scale, ceilings)
  proof promises.rounded_is_within_error(rounded, original, finder.scale, ceilings)
  spec unrepaired = rounded
  Rounded { grid: approximate, floors, levels } = take rounded
  floor_powers = rounding.floor_powers(floors, ceilings)
  steps = steps_of(ceilings, tolerance)
  proof row_ceilings.steps_give_ceilings(steps, ceilings, original, tolerance)
  var repairer = Repairer.new(original, flags, approximate, detector, tolerance.error_permille)
  (repairs, draft) = both(
    is_large,
    () => repairer.repair(ceilings, floor_powers, effort),
    () => payload.begin(
      header.write(original, detector, tolerance),
      steps,
      floors,
      levels,
      original.speeds,
    ),
  )

  bytes = draft.finish(original, ceilings, finder, repairs.cells)
  spec ranges = Ranges { scale: finder.scale, ceilings, speeds: original.speeds }
  spec exact = ExactCells { cells: repairs.cells, original: original.power, ranges }
  spec start = header.header_size(header.version_for(tolerance))
  proof payload.reads_back(bytes[start..], original, tolerance, steps, unrepaired, exact)
  prove keeps_promises(detector, tolerance, ceilings, original, repairer.rounded.power)
    and keeps_promises(detector, tolerance, ceilings, original, original.power)
  Encoded {
    bytes: sealing.seal(
      bytes,
      original,
      proof_only(Snapshot { grid: repairer.rounded, detector, tolerance }),
    ),
    repaired_cells: repairs.cells.size,
    fell_back: repairs.fell_back,
  }
}

fn round(original: Grid, tolerance: Tolerance) -> (List<u32>, LevelFinder, Rounded) {
  claim terminates
  claim never panics
  claim result.0 == ceilings_for(original.power, original.distances, original.speeds, tolerance)
  claim result.2.is_of(original, result.1.scale, result.0)
    and result.1.scale == scale_for(result.0, tolerance)

  ceilings = ceilings_of(original, tolerance)
  finder = LevelFinder.new(scale_for(ceilings, tolerance))
  rounded = rounding.round(original, finder, ceilings)
  (ceilings, finder, rounded)
}

// Handing a job to another core takes a few microseconds, which a smaller grid doesn't earn back.
const least_cells_for_threads = 16_384

inline fn both<A: Owned, B: Owned>(
  may_share: Bool,
  first: nonblocking fn() -> A,
  second: pure fn() -> B,
) -> (A, B) {
  if may_share { parallel.both_complete(first, second) } else { (first(), second()) }
}
