// Measures size and speed on the demo's scene, in grids of 256 by 128 cells.
import radarcoder { Settings, Tolerance }
import extra/timing
import ../demo/scene

fn main() {
  grids = List.filled_by(16, frame => scene.snapshot(6 * frame))
  for (error_permille, ceiling) in [(50, 8), (50, 4), (50, 2), (50, 0), (10, 0)] {
    tolerance = Tolerance { error_permille, noise_ceiling: u32(ceiling * scene.noise) }
    settings = Settings { detector: scene.detector, tolerance }
    snapshots = grids.map(grid => radarcoder.encode(grid, settings))
    bytes = snapshots.sum(snapshot => snapshot.bytes.size) / snapshots.size
    repairs = snapshots.sum(snapshot => snapshot.repaired_cells) / snapshots.size
    Console.print(
      "error {error_permille}/1000, ceiling {ceiling} x noise: {bytes} bytes, {repairs} repairs"
    )

    raw = timing.inputs(grids)
    coded = timing.inputs(snapshots)
    report = timing.run((edit bench) => {
      bench.time("encode", raw, grid => radarcoder.encode(grid, settings))
      bench.time("decode", coded, snapshot => radarcoder.decode(snapshot.bytes))
      bench.time("detect", raw, grid => scene.detector.detect(grid))
    })

    Console.print(report.text())
  }
}
