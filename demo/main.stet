// Logs a few snapshots of a car that's parking, and then replays them as an engineer would.
// Then it logs a drive whose noise drifts, with one ceiling and with a noise multiple.
import radarcoder { Grid, LogEntry, LogReader, Settings, Tolerance }
import ./scene { Weather }

const budget = 2048
const frames = [0, 20, 40, 60, 80]

const settings = Settings {
  detector: scene.detector,
  tolerance: Tolerance { error_permille: 50, noise_ceiling: 4 * scene.noise },
  max_bytes: budget,
}

const following = Settings {
  ..settings,
  tolerance: Tolerance {
    error_permille: 50,
    noise_ceiling: 1000 * scene.noise,
    multiple_percent: 600,
  },
}

fn main() {
  park()
  Console.print("")
  drive()
}

fn park() {
  // The logger appends each snapshot's bytes, with nothing between them.
  var log = List<u8>(), repairs = List<Int>()
  for frame in frames {
    grid = scene.snapshot(frame)
    encoded = radarcoder.encode(grid, settings) catch overrun {
      Log.line("frame {frame}: {overrun}")
      overrun.encoded
    }

    log.extend(encoded.bytes)
    repairs.push(encoded.repaired_cells)
  }

  Console.print("frame  raw bytes  at byte  logged  repaired  flagged  same on replay")
  var index = 0
  for entry in radarcoder.read_log(log) {
    grid = scene.snapshot(frames[index])
    flagged = entry.snapshot.replay()
    is_same = flagged == settings.detector.detect(grid)
    Console.print(
      "{column(frames[index], 5)}{column(4 * grid.power.size, 11)}{column(entry.start, 9)}"
        + "{column(entry.length, 8)}{column(repairs[index], 10)}{column(flagged.size, 9)}"
        + "  {if is_same { "yes" } else { "NO" }}"
    )
    index += 1
  }
}

fn drive() {
  // Each frame is logged twice, since one log can mix settings.
  var log = List<u8>()
  for frame in frames {
    grid = drifted(frame)
    for chosen in [settings, following] {
      encoded = radarcoder.encode(grid, chosen) catch overrun { overrun.encoded }
      log.extend(encoded.bytes)
    }
  }

  Console.print("frame  noise  one ceiling       multiple of 600%  far ceiling")
  var reader = radarcoder.read_log(log)
  for frame in frames {
    grid = drifted(frame)
    (fixed, _) = replay_next(edit reader, grid)
    (followed, ceiling) = replay_next(edit reader, grid)
    noise = (drift_at(frame) * F64(scene.noise)).to_fixed(0).pad_start(7)
    Console.print(
      "{column(frame, 5)}{noise}  {fixed.pad_end(18)}{followed.pad_end(18)}{column(ceiling, 11)}"
    )
  }
}

fn drift_at(frame: Size) -> F64 { F64(2).powi(frame / 20 - 1) }

fn drifted(frame: Size) -> Grid {
  scene.snapshot(frame, weather: Weather { drift: drift_at(frame) })
}

// Describes the next snapshot's size, and gives its ceiling at the farthest distance.
fn replay_next(edit reader: LogReader, grid: Grid) -> (Text, u32) {
  LogEntry { length, snapshot, .. } = reader.next() else panic("the log lost a snapshot")
  if snapshot.replay() != scene.detector.detect(grid) { panic("the detections changed") }

  verdict = if length <= budget { "fits" } else { "over" }
  ("{column(length, 6)} {verdict}", snapshot.ceiling_at(grid.distances - 1))
}

fn column(number: Int, width: Size) -> Text { "{number}".pad_start(width) }
