// Measures size and speed on the demo's scene, in grids of 256 by 128 cells.
import radarcoder { Grid, Settings, Tolerance }
import extra/timing
import ../demo/scene { Weather }

fn main() {
  grids = frames(Weather {})
  for (error_permille, ceiling) in [(50, 8), (50, 4), (50, 2), (50, 0), (10, 0)] {
    tolerance = Tolerance { error_permille, noise_ceiling: u32(ceiling * scene.noise) }
    measure("error {error_permille}/1000, ceiling {ceiling} x noise", grids, tolerance)
  }

  single = Tolerance { error_permille: 50, noise_ceiling: 4 * scene.noise }
  following = Tolerance { ..single, noise_ceiling: 1000 * scene.noise, multiple_percent: 600 }
  for (drift, rise) in [(1.0, 1.0), (2.0, 1.0), (0.25, 31.0), (1.0, 31.0), (4.0, 31.0)] {
    noisy = frames(Weather { drift, rise })
    measure("noise x {drift}, x {rise} up close, one ceiling", noisy, single)
    measure("noise x {drift}, x {rise} up close, a multiple", noisy, following)
  }
}

fn frames(weather: Weather) -> List<Grid> {
  List.filled_by(16, frame => scene.snapshot(6 * frame, weather: weather))
}

fn measure(title: Str, grids: [Grid], tolerance: Tolerance) {
  settings = Settings { detector: scene.detector, tolerance }
  snapshots = grids.map(grid => radarcoder.encode(grid, settings))
  bytes = snapshots.sum(snapshot => snapshot.bytes.size) / snapshots.size
  repairs = snapshots.sum(snapshot => snapshot.repaired_cells) / snapshots.size
  Console.print("{title}: {bytes} bytes, {repairs} repairs")

  raw = timing.inputs(grids)
  coded = timing.inputs(snapshots)
  report = timing.run((edit bench) => {
    bench.time("encode", raw, grid => radarcoder.encode(grid, settings))
    bench.time("decode", coded, snapshot => radarcoder.decode(snapshot.bytes))
    bench.time("detect", raw, grid => scene.detector.detect(grid))
  })

  Console.print(report.text())
}
