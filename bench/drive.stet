// Times a test drive's recording: each snapshot is encoded in turn, as a logger would, and then the
// log is decoded and replayed. Last, it's read again with its snapshots end to end. The fingerprint
// covers the answers, so two builds can be compared.
//
// An argument divides the number of snapshots, for a shorter run.
import crc
import radarcoder { Band, Detector, Grid, Settings, Tolerance }
import random { Rng }

// The receiver's mean noise, at the farthest distance.
const noise = 1000.0
const scene_count = 36

fn main() {
  divisor = if Env.args() is [text] { text.to_int() else panic("expected a number") } else { 1 }
  drive(12_000 / divisor, 256, 128)
  drive(1000 / divisor, 1024, 256)
}

fn drive(count: Int, distances: Size, speeds: Size) {
  var rng = random.new(distances)
  scenes = List.filled_by(scene_count, i => scene(edit rng, distances, speeds, i % 2 == 1))

  start = Clock.monotonic()
  var log = List<List<u8>>(), repairs = 0
  for i in 0..count {
    encoded = radarcoder.encode(scenes[i % scene_count], any_settings(edit rng))
    repairs += encoded.repaired_cells
    log.push(take encoded.bytes)
  }

  encoding = Clock.monotonic() - start

  var decoding = 0s, replaying = 0s, flagged = 0, fingerprint = u32(0)
  for bytes in log {
    before = Clock.monotonic()
    snapshot = radarcoder.decode(bytes)
    decoded = Clock.monotonic()
    cells = snapshot.replay()
    replaying += Clock.monotonic() - decoded
    decoding += decoded - before

    flagged += cells.size
    total = cells.sum(cell => cell.distance * speeds + cell.speed + snapshot.grid.at(cell))
    fingerprint = crc.crc32(fingerprint, u64(total).le_bytes())
    fingerprint = crc.crc32(fingerprint, bytes[bytes.size - 4..])
  }

  joined = log.join([])
  before = Clock.monotonic()
  if radarcoder.read_log(joined).count() != count { panic("the log lost a snapshot") }
  reading = Clock.monotonic() - before

  Console.print(
    "{count} of {distances} by {speeds}: {joined.size} bytes, {repairs} repairs, "
      + "{flagged} detections, fingerprint {fingerprint.hex(8)}"
  )
  Log.line(
    "encode {encoding.ms()} ms, decode {decoding.ms()} ms, replay {replaying.ms()} ms, read_log {reading.ms()} ms"
  )
}

fn any_settings(edit rng: Rng) -> Settings {
  Settings {
    detector: Detector {
      distance: Band { guard: 2, training: 8 },
      speed: Band { guard: 2, training: 4 },
      threshold_percent: if rng.below(10) == 0 { 500 } else { 1260 },
    },
    tolerance: Tolerance {
      error_permille: 50,
      noise_ceiling: if rng.below(5) == 0 { 0 } else { whole(4.0 * noise) },
    },
  }
}

// Random noise, a ridge of ground clutter, and 5 to 40 echoes.
fn scene(edit rng: Rng, distances: Size, speeds: Size, noise_rises: Bool) -> Grid {
  noise_at = List.filled_by(distances, distance => {
    nearness = 1.0 - F64(distance) / F64(distances)
    if noise_rises { noise * ratio(15.0 * nearness) } else { noise }
  })

  ridge = (0.4 + 0.2 * rng.float()) * F64(speeds)
  var power = List<u32>()
  power.reserve_exact(distances * speeds)
  for mean in noise_at {
    for speed in 0..speeds {
      clutter = noise * ratio(20.0) * blur(F64(speed) - ridge)
      power.push(whole(-(mean + clutter) * (1.0 - rng.float()).ln()))
    }
  }

  for _ in 0..5 + rng.below(36) {
    (row, column) = (rng.below(distances), rng.below(speeds))
    peak = noise_at[row] * ratio(8.0 + 37.0 * rng.float())
    for distance in max(row - 3, 0)..min(row + 4, distances) {
      for speed in max(column - 3, 0)..min(column + 4, speeds) {
        edit cell = power[distance * speeds + speed]
        cell = whole(F64(cell) + peak * blur(F64(distance - row)) * blur(F64(speed - column)))
      }
    }
  }

  Grid.new(distances, speeds, power)
}

fn ratio(decibels: F64) -> F64 { F64(10).pow(decibels / 10.0) }

// The share of an echo that spills this many cells away.
fn blur(cells: F64) -> F64 {
  if cells.abs() < 6.0 { (-0.7 * cells * cells).exp() } else { 0.0 }
}

fn whole(power: F64) -> u32 { u32(power.to_int_clamped(0, u32.max_value())) }
