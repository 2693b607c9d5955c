// Logs a few snapshots of a car that's parking, and then replays them as an engineer would.
// Then it logs a drive whose noise drifts, with one ceiling and with a noise multiple.
import radarcoder { Grid, Settings, Tolerance }
import ./scene { Weather }

const budget = 2048

const settings = Settings {
  detector: scene.detector,
  tolerance: Tolerance { error_permille: 50, noise_ceiling: 4 * scene.noise },
  max_bytes: budget,
}

const following = Settings {
  ..settings,
  tolerance: Tolerance {
    error_permille: 50,
    noise_ceiling: 1000 * scene.noise,
    multiple_percent: 600,
  },
}

fn main() {
  park()
  Console.print("")
  drive()
}

fn park() {
  Console.print("frame  raw bytes  logged  repaired  flagged  same on replay")
  for frame in 0..100 by 20 {
    grid = scene.snapshot(frame)
    encoded = radarcoder.encode(grid, settings) catch overrun {
      Log.line("frame {frame}: {overrun}")
      overrun.encoded
    }

    flagged = radarcoder.decode(encoded.bytes).replay()
    is_same = flagged == settings.detector.detect(grid)
    Console.print(
      "{column(frame, 5)}{column(4 * grid.power.size, 11)}{column(encoded.bytes.size, 8)}"
        + "{column(encoded.repaired_cells, 10)}{column(flagged.size, 9)}  {if is_same { "yes" } else { "NO" }}"
    )
  }
}

fn drive() {
  Console.print("frame  noise  one ceiling       multiple of 600%  far ceiling")
  for frame in 0..100 by 20 {
    drift = F64(2).powi(frame / 20 - 1)
    grid = scene.snapshot(frame, weather: Weather { drift })
    (fixed, _) = logged(grid, settings)
    (followed, ceiling) = logged(grid, following)
    noise = (drift * F64(scene.noise)).to_fixed(0).pad_start(7)
    Console.print(
      "{column(frame, 5)}{noise}  {fixed.pad_end(18)}{followed.pad_end(18)}{column(ceiling, 11)}"
    )
  }
}

// Describes a snapshot's size, and gives its ceiling at the farthest distance.
fn logged(grid: Grid, chosen: Settings) -> (Text, u32) {
  encoded = radarcoder.encode(grid, chosen) catch overrun { overrun.encoded }
  snapshot = radarcoder.decode(encoded.bytes)
  if snapshot.replay() != chosen.detector.detect(grid) { panic("the detections changed") }

  verdict = if encoded.bytes.size <= budget { "fits" } else { "over" }
  ("{column(encoded.bytes.size, 6)} {verdict}", snapshot.ceiling_at(grid.distances - 1))
}

fn column(number: Int, width: Size) -> Text { "{number}".pad_start(width) }
