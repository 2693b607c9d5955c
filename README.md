# radarcoder

Compresses parking radar snapshots, which are grids of echo power by distance and speed, so that a detector flags exactly the same cells afterward. It rounds power to a logarithmic scale, flattens the noisy background, and then restores single cells to their exact power until no detection differs.

Add it to a program with `stet add DIR radar/radarcoder`, where DIR is this folder.

```stet
import radar/radarcoder { Band, Detector, Grid, Settings, Tolerance }

const settings = Settings {
  detector: Detector {
    distance: Band { guard: 1, training: 4 },
    speed: Band { guard: 1, training: 2 },
    threshold_percent: 1000,  // Ten times the neighbors' mean.
  },
  tolerance: Tolerance { error_permille: 50, noise_ceiling: 4000 },
  max_bytes: 200,
}

fn main() {
  // There are 64 distances and 32 speeds, with one echo in the noise.
  var power = List.filled_by(64 * 32, cell => u32(500 + cell * 7919 % 1000))
  power[20 * 32 + 5] = 90_000
  grid = Grid.new(64, 32, power)

  encoded = radarcoder.encode(grid, settings) catch overrun {
    Log.line("{overrun}")
    overrun.encoded  // It's too large, but it's still correct.
  }

  snapshot = radarcoder.decode(encoded.bytes, max_cells: 1 << 20)
  for cell in snapshot.replay() {
    Console.print("distance {cell.distance}, speed {cell.speed}: power {snapshot.grid.at(cell)}")
  }
}
```

demo/ logs and replays a car that's parking. Build and run it with `stet build demo/main.stet -o tmp/demo && tmp/demo`.

## Calls

| Call | What it does |
|-|-|
| `Grid.new(distances, speeds, power)` | Makes a grid of linear `u32` powers, with a row for each distance. Each side is from 1 to 65,535. |
| `detector.detect(grid)` | Lists the flagged cells. |
| `encode(grid, settings)` | Returns the snapshot's `bytes`, the count of `repaired_cells`, and whether it `fell_back`. It fails with `OverBudget` if the bytes exceed `max_bytes`. |
| `decode(bytes, max_cells)` | Returns the `grid`, with the `detector` and `tolerance` that it was encoded for. Give `max_cells` for input that you don't trust, since 9 KB can stand for four billion cells. |
| `snapshot.replay()` | Runs the snapshot's own detector on it. |

**The detector** is a cell-averaging CFAR. Around each cell it skips `guard` cells and averages the next `training`, each from 0 to 32, and flags the cell if it's more than `threshold_percent` of that mean, which can be up to 100,000. Speeds wrap around unless you set `wraps_speed: false`. Only the settings that you encode with are sure to flag the same cells.

**The error** has two parts.
- Power above `noise_ceiling` comes back within `error_permille` thousandths of itself, from 1 to 999.
- Power at or under the ceiling is background, and comes back at or under it, usually as the mean of its row's background. A flagged cell there is kept exactly. About four times the receiver's mean noise is a good ceiling, and the default of 0 flattens nothing.

**The budgets** never weaken either promise. `OverBudget` holds the whole snapshot, so you can log it, or encode again with a looser tolerance. If the repairs' windows would cover the grid more than `repair_effort` times, 256 by default, every cell is stored exactly and `fell_back` is true.

The format is described at the top of src/format.stet and src/payload.stet. A snapshot doesn't hold its own length, so a log of several has to.

## Size and speed

bench/main.stet measures the demo's 256 by 128 grids, which are 131,072 bytes raw. These times are for a shared Xeon with AVX-512, and vary by about a third. The scene is simulated, so measure your own data too.

| Error | Ceiling | Bytes | Repairs | Encode | Decode |
|-|-|-:|-:|-:|-:|
| 5% | 8 × noise | 835 | 43 | 0.06 ms | 0.013 ms |
| 5% | 4 × noise | 1,823 | 14 | 0.06 ms | 0.02 ms |
| 5% | 2 × noise | 5,593 | 5 | 0.10 ms | 0.07 ms |
| 5% | none | 24,895 | 2 | 0.19 ms | 0.18 ms |
| 1% | none | 34,339 | 1 | 0.20 ms | 0.34 ms |

bench/drive.stet records a test drive, of 12,000 such snapshots and 1,000 of 1,024 by 256. It encodes them in 2.6 seconds, decodes them in 2.5 and replays them in 0.6. It peaks at 166 MB, of which 137 MB is the log that it keeps.

- `encode` uses a second core for a grid of 16,384 cells or more, and writes the same bytes either way. Set `STET_CORES=1` to keep a program on one core. The drive then takes about a fifth longer.
- Decoding is fastest for errors of 4.2% or more, where a level fits in a byte.
- Encoding takes about 11 bytes of memory for each cell, counting the grid. A grid of 65,535 by 4,096 took 1.3 seconds, and a 256 by 256 grid of near ties, made to use up its repairs, took 20 ms.

## What's proved, and what's tested

These are proved:
- Each stage of encoding ends: rounding, detection, repairs and writing. That `encode` ends as a whole, with its stages on two threads, is only tested, and so is that it doesn't panic.
- `encode` returns a snapshot only if it fits `max_bytes`, and reports an overrun only if it doesn't.
- No snapshot is more than 27 bytes larger than its raw grid.
- The scale's value for any power above the ceiling is within the stated error of it. Applying the scale to a whole grid, which looks up most levels in vector code, and flattening the background, are only tested.
- `decode` ends and doesn't panic on any input, short of running out of memory, and returns no more than `max_cells` cells.

These are only tested, and aren't checked at run time:
- A decoded snapshot has the same detections as its original, and each cell is within its error. That's tested against a plain detector that compares every pair of cells, on random grids full of ties and on every 2 by 3 grid of three powers. Grids of up to 16 million cells are tested with the package's own detector.
- The sliding sums agree with that plain detector.
- The package writes the same bytes as a plain coder that shares none of its code, and reads or refuses a damaged payload as that coder does. On large grids, the checksums are compared with those from before the package was tuned.
- Snapshots read back as they were written, and one that's cut short or has a flipped bit is refused, by its CRC-32.
