// Reads a drive's log of 12,000 snapshots, and one of grids that are over the default limit. Each
// has to give what decoding its snapshots one by one does, in at most three times as long. So
// does salvaging a drive's log that has every tenth snapshot cut.
import radarcoder { Detector, Grid, Settings, Tolerance }
import random
import ../demo/scene

const max_cells = 4100 * 4100

fn main() {
  single = Tolerance { error_permille: 50, noise_ceiling: 4 * scene.noise }
  tolerances = [
    single,
    Tolerance { ..single, noise_ceiling: 0 },
    Tolerance { ..single, noise_ceiling: 1000 * scene.noise, multiple_percent: 600 },
  ]

  frames = List.filled_by(30, frame => {
    settings = Settings { detector: scene.detector, tolerance: tolerances[frame % 3] }
    radarcoder.encode(scene.snapshot(frame), settings).bytes
  })

  drive = List.filled_by(12_000, i => frames[i % frames.size])
  check("a drive", drive)
  check_salvage("a drive", drive)

  // These are the quickest to decode, so any other work weighs the most.
  check_salvage("a quiet drive", List.filled(12_000, frames[0]))

  usual = Settings { detector: scene.detector, tolerance: single }
  huge = radarcoder.encode(scene.snapshot(0, 4100, 4100), usual).bytes
  check("a huge scene", [huge])

  var rng = random.new(1)
  static = Grid.new(4100, 4100, List.filled_by(max_cells, _ => u32(rng.below(1 << 32))))
  detector = Detector { ..scene.detector, threshold_percent: 100 }
  raw = radarcoder.encode(static, Settings { ..usual, detector, repair_effort: 0 }).bytes
  if raw.size != 4 * max_cells + 27 { panic("the static should be stored raw") }
  check("a huge raw grid", [raw])

  // Each cut leaves a huge header, which mustn't cost a pass over the rest of the log.
  check_salvage("huge scenes and raw grids", List.filled(40, huge) + List.filled(3, raw))
}

fn check(title: Str, snapshots: [List<u8>]) {
  log = snapshots.join([])
  var count = 0, start = 0
  for entry in radarcoder.read_log(log, max_cells) {
    bytes = snapshots[count]
    if entry.start != start or entry.length != bytes.size { panic("a snapshot is out of place") }
    if entry.snapshot != radarcoder.decode(bytes, max_cells) { panic("a snapshot changed") }
    (count, start) = (count + 1, start + bytes.size)
  }

  if count != snapshots.size { panic("a snapshot is missing") }

  // The best of a few turns leaves out what other programs take.
  var decoding = 1h, reading = 1h
  for _ in 0..3 {
    began = Clock.monotonic()
    alone = snapshots.sum(bytes => radarcoder.decode(bytes, max_cells).grid.power.size)
    middle = Clock.monotonic()
    logged = radarcoder.read_log(log, max_cells).map(entry => entry.snapshot.grid.power.size).sum()
    reading = min(reading, Clock.monotonic() - middle)
    decoding = min(decoding, middle - began)
    if logged != alone { panic("the grids differ") }
  }

  Console.print("{title}: {log.size} bytes, decoded in {decoding}, and read as a log in {reading}")
  if reading > decoding * 3 { panic("reading the log is too slow") }
}

fn check_salvage(title: Str, snapshots: [List<u8>]) {
  // Each cut leaves out the whole checksum, so that the next snapshot's bytes don't complete it.
  var rng = random.new(1), log = List<u8>(), starts = List<Size>()
  for i, bytes in snapshots {
    most = if rng.chance(0.2) { 30 } else { bytes.size - 4 }
    starts.push(log.size)
    log.extend(if i % 10 == 5 { bytes[..1 + rng.below(most)] } else { bytes })
  }

  var count = 0
  for part in radarcoder.salvage_log(log, max_cells) {
    is_right = match part {
      :skipped(stretch) => count % 10 == 5 and stretch.start == starts[count]
      :entry(entry) => count % 10 != 5
        and entry.start == starts[count]
        and entry.snapshot == radarcoder.decode(snapshots[count], max_cells)
    }

    if not is_right { panic("a part is wrong") }
    count += 1
  }

  if count != snapshots.size { panic("a part is missing") }

  var decoding = 1h, salvaging = 1h
  for _ in 0..3 {
    began = Clock.monotonic()
    for bytes in snapshots { _ = radarcoder.decode(bytes, max_cells) }
    middle = Clock.monotonic()
    if radarcoder.salvage_log(log, max_cells).count() != count { panic("the parts differ") }
    salvaging = min(salvaging, Clock.monotonic() - middle)
    decoding = min(decoding, middle - began)
  }

  Console.print("{title}: decoded in {decoding}, and salvaged with every tenth cut in {salvaging}")
  if salvaging > decoding * 3 { panic("salvaging the log is too slow") }
}
