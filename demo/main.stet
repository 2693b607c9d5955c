// Logs a few snapshots of a car that's parking, and then replays them as an engineer would.
import radarcoder { Settings, Tolerance }
import ./scene

const settings = Settings {
  detector: scene.detector,
  tolerance: Tolerance { error_permille: 50, noise_ceiling: 4 * scene.noise },
  max_bytes: 2048,
}

fn main() {
  Console.print("frame  raw bytes  logged  repaired  flagged  same on replay")
  for frame in 0..100 by 20 {
    grid = scene.snapshot(frame)
    encoded = radarcoder.encode(grid, settings) catch overrun {
      Log.line("frame {frame}: {overrun}")
      overrun.encoded
    }

    flagged = radarcoder.decode(encoded.bytes).replay()
    is_same = flagged == settings.detector.detect(grid)
    Console.print(
      "{column(frame, 5)}{column(4 * grid.power.size, 11)}{column(encoded.bytes.size, 8)}"
        + "{column(encoded.repaired_cells, 10)}{column(flagged.size, 9)}  {if is_same { "yes" } else { "NO" }}"
    )
  }
}

fn column(number: Int, width: Size) -> Text { "{number}".pad_start(width) }
