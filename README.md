# radarcoder

This package compresses parking radar snapshots so that a test vehicle can log a whole drive. A snapshot is a grid of echo power by distance and speed, in which a detector flags the cells that stand well above their neighbors. The detector flags exactly the same cells after compression, and every power stays within an error that you choose.

It rounds power to a logarithmic scale, flattens the noisy background, and then *repairs* single cells to their exact power until no detection differs.

Add it to a program with `stet add DIR radar/radarcoder`, where DIR is this folder. The program's first release proves the package's claims again, which takes about two minutes of processor time. That's 35 to 40 seconds on four idle cores, and longer on fewer. Later releases reuse those proofs.

## Encode, decode and replay

```stet
import radar/radarcoder { Band, Detector, Grid, Settings, Tolerance }

const settings = Settings {
  detector: Detector {
    distance: Band { guard: 1, training: 4 },
    speed: Band { guard: 1, training: 2 },
    threshold_percent: 1000,  // Ten times the neighbors' mean.
  },
  tolerance: Tolerance { error_permille: 50, noise_ceiling: 4000 },
}

fn main() {
  // There are 64 distances and 32 speeds, with one echo in the noise.
  var power = List.filled_by(64 * 32, cell => u32(500 + cell * 7919 % 1000))
  power[20 * 32 + 5] = 90_000

  bytes = radarcoder.encode(Grid.new(64, 32, power), settings).bytes
  Console.print("{bytes.size} bytes")

  snapshot = radarcoder.decode(bytes)
  for cell in snapshot.replay() {
    Console.print("distance {cell.distance}, speed {cell.speed}: power {snapshot.grid.at(cell)}")
  }
}
```

It prints:

```text
71 bytes
distance 20, speed 5: power 93544
```

- `Grid.new` takes linear `u32` powers, with a row for each distance. Each side is from 1 to 65,535.
- `encode` returns the `bytes`, the count of `repaired_cells`, and whether it `fell_back` to storing every cell exactly.
- `decode` returns the `grid`, with the `detector` and `tolerance` that it was encoded for. It fails if the bytes are damaged.
- `replay` runs that detector on the decoded grid, and `detector.detect(grid)` runs it on any other.

The demo logs and replays a car that's parking, and then shows noise that drifts. Run it with `stet build demo/main.stet -o tmp/demo && tmp/demo`. The bytes of a snapshot are described at the top of src/format.stet.

## Read a log

A log is snapshots end to end, of any shapes and settings, with nothing between them. `read_log` gives them in order, each with its `start` and `length` in bytes. At the first byte where none can be read, it fails with a `LogError`, whose reason is one of `decode`'s errors.

```stet
import radar/radarcoder { Band, Detector, Grid, Settings, Tolerance }

fn main() {
  band = Band { guard: 0, training: 1 }
  detector = Detector { distance: band, speed: band, threshold_percent: 1000 }
  settings = Settings { detector, tolerance: Tolerance { error_permille: 50 } }
  bytes = radarcoder.encode(Grid.new(1, 4, [10, 900, 10, 10]), settings).bytes

  // The logger loses power while it writes its second snapshot, and then restarts.
  log = concat([bytes, bytes[..30], bytes])

  {
    for entry in radarcoder.read_log(log) {
      Console.print("byte {entry.start}: {entry.snapshot.replay().size} flagged")
    }
  } catch error {
    Console.print("stopped at byte {error.start}: {error.reason}")
  }
}
```

```text
byte 0: 1 flagged
stopped at byte 34: the snapshot is damaged, cut short or followed by other data
```

- An empty log isn't an error.
- A snapshot is decoded when your loop comes to it, so only the ones that you keep take memory. `.list()` fails as a whole at an error, so use a loop for a log that may be cut short.
- A snapshot that's cut short is `bad_checksum`, or `not_a_snapshot` if fewer than 27 of its bytes are left, as it is for `decode`.

## Go on past damage

`salvage_log` gets back the rest of that log, and never fails. Where no snapshot can be read, it skips to the first later byte where one can, or else to the log's end.

```stet
import radar/radarcoder { Band, Detector, Grid, Settings, Tolerance }

fn main() {
  band = Band { guard: 0, training: 1 }
  detector = Detector { distance: band, speed: band, threshold_percent: 1000 }
  settings = Settings { detector, tolerance: Tolerance { error_permille: 50 } }
  bytes = radarcoder.encode(Grid.new(1, 4, [10, 900, 10, 10]), settings).bytes

  for part in radarcoder.salvage_log(concat([bytes, bytes[..30], bytes])) {
    match part {
      :entry(entry) => Console.print("byte {entry.start}: a snapshot of {entry.length} bytes")
      :skipped(lost) => Console.print("byte {lost.start}, {lost.length} skipped: {lost.reason}")
    }
  }
}
```

```text
byte 0: a snapshot of 34 bytes
byte 34, 30 skipped: the snapshot is damaged, cut short or followed by other data
byte 64: a snapshot of 34 bytes
```

- It too gives one part at a time. Damaged snapshots in a row make one skipped *stretch*, along with any that are over `max_cells`. Its reason is the error that `read_log` gives for a log of just that stretch.
- **It can give a snapshot that was never appended,** since skipped bytes may spell a whole one, as a raw snapshot's cells can.
- **A cut snapshot may be completed by the bytes after it,** as about one in 256 is if it lacks just its last byte. It's then given, and the snapshot whose first bytes it took is skipped.
- Each header in a stretch is tried, so forged headers can cost a decoding each.

## Choose your settings

### The detector
The detector is a cell-averaging CFAR. Around each cell it skips `guard` cells and averages the next `training`, each from 0 to 32. It flags the cell if it's more than `threshold_percent` of that mean, which can be up to 100,000. Speeds wrap around unless you set `wraps_speed: false`. Only the settings that you encode with are sure to flag the same cells.

### The error and the noise ceiling
Power above `noise_ceiling` comes back within `error_permille` thousandths of itself, from 1 to 999. Power at or under the ceiling is background, and comes back at or under it, or exactly if it's flagged. About four times the receiver's mean noise is a good ceiling, and the default of 0 flattens nothing.

- **A high ceiling misleads about the noise.** Background that isn't kept exactly comes back as the mean of its row's background, rounded to a 255th of the ceiling and then to a whole power. So it's within a 510th of the ceiling, plus a half, of that mean. A mean of 1,000 comes back as 1,004 under a ceiling of 4,000, and as 0 under 1,000,000.
- A looser tolerance isn't always smaller. An error much over 20%, or a ceiling that hides many detections, can cost more in repairs than it saves.
- `snapshot.allows(cell, original)` says whether a cell came back within its error.

These are the demo's grids of 256 by 128, which take 131,072 bytes raw. The scene is simulated, so measure your own data too. All times on this page are for a shared Xeon with AVX-512, and vary by a third or more.

| Error | Ceiling | Bytes | Repairs | Encode | Decode |
|-|-|-:|-:|-:|-:|
| 5% | 8 × noise | 835 | 43 | 0.05 ms | 0.01 ms |
| 5% | 4 × noise | 1,823 | 14 | 0.05 ms | 0.02 ms |
| 5% | 2 × noise | 5,593 | 5 | 0.08 ms | 0.07 ms |
| 5% | none | 24,895 | 2 | 0.15 ms | 0.16 ms |
| 1% | none | 34,339 | 1 | 0.16 ms | 0.29 ms |

### A noise multiple
If the noise rises up close or drifts, set `multiple_percent`, from 100 to 10,000. Each distance then gets its own ceiling, and `noise_ceiling` becomes a cap. A distance's *aim* is that percent of its median power (the lower of two in the middle), rounded down, or the cap if that's lower. Its ceiling is from seven eighths of its aim up to its aim, and `snapshot.ceiling_at(distance)` returns it.

Start with a multiple of 600% and a cap of about 1,000 times the far noise, as in `Tolerance { error_permille: 50, noise_ceiling: 1_000_000, multiple_percent: 600 }`. You need both. The default cap of 0 flattens nothing, and a cap without its multiple is one high ceiling. Here's the same scene with those settings, which take about 0.15 ms to encode and 0.02 ms to decode.

| Far noise | Up close | Bytes with a ceiling of 4,000 | Bytes with a multiple |
|-:|-|-:|-:|
| 1,000 | the same | 1,823 | 1,803 |
| 2,000 | the same | 5,333 | 1,639 |
| 250 | 15 dB higher | 4,325 | 1,903 |
| 4,000 | 15 dB higher | 17,788 | 1,483 |

- **Where echoes fill most of a distance, they're taken for noise,** as they can be with very few speeds. Only the cap protects the ones that aren't flagged, so keep it under the weakest such echo that you need.
- **Encoding a decoded grid again loses more,** because it can get higher ceilings. On the demo's first frame, about half of the cells above their first ceiling were then no longer within 5% of the original. A tool that crops or joins logs should copy each snapshot's bytes.
- Quieter noise makes a snapshot larger, since more of the ground's clutter stands above it.
- `tolerance.allows(original, decoded)` can't know a cell's ceiling, so it accepts whatever some ceiling up to the cap would. Use `snapshot.allows` instead.
- Such a snapshot is in version 2 of the format, which a reader of only version 1 refuses.

### The budgets
Neither budget changes a detection, loosens the error or moves a ceiling.

- If a snapshot is larger than `max_bytes`, `encode` fails with `OverBudget`. Its field `encoded` holds the whole, correct snapshot, so you can log that, or encode the original again with other settings. There's no such budget by default.
- If the repairs' windows would cover the grid more than `repair_effort` times, 256 by default, `encode` falls back to exact cells. **With a wide window that can happen on an ordinary scene,** and make its snapshot many times larger. An effort as large as the window's area never falls back, but it can be slow. A grid of 1,024 by 1,024 near ties, with the widest window, takes a third of a second by default, and 12 seconds with that effort.

### The limit on cells
`decode`, `read_log` and `salvage_log` take `max_cells`, which keeps a small file from using up your memory. It applies to each snapshot, and a larger one is refused with `too_many_cells` and its count. The default is 16,777,216 cells in any shape, which take 67 MB. `encode` has no such limit, so a larger grid needs a higher one to be read back.

- **If you raise it, you answer for the memory.** 9 KB can stand for four billion cells, and the program ends if it can't get the 17 GB for them.
- **Replay can take five times the grid's memory,** since a snapshot of 79 bytes can flag every cell. That's about 340 MB at the default limit. To replay strangers' files, choose a limit that allows for 22 bytes a cell and 4 MB more.
- In a log, a damaged snapshot can take a grid's memory before it's refused, up to your limit. Above the default, that takes a checksum that matches by chance in the rest of the log, as one does in one log of 137 MB in 30.
- Under a raised limit, `salvage_log` makes a pass over the rest of the log for each damaged snapshot that's larger than the default and than any given so far.

### Time and memory
bench/main.stet measures the tables above. bench/drive.stet records a drive of 12,000 such snapshots and 1,000 of 1,024 by 256. It encodes them in 2.1 seconds, decodes them in 1.9 and replays them in 0.3.

- `read_log` takes about as long as decoding each snapshot, and `salvage_log` up to a quarter longer if every tenth is cut.
- `encode` uses a second core from 16,384 cells up, and writes the same bytes either way. `STET_CORES=1` keeps a program on one core, where encoding takes about a third longer.
- Decoding is fastest for errors of 4.2% or more.
- Encoding an ordinary scene takes about 11 bytes a cell, counting the grid. That rose to 27 with a third of the cells repaired, and to 44 after a fallback. A grid of 65,535 by 4,096 takes 2 seconds.

## What's proved, and what's only tested

These are proved of the code itself, for every grid and all settings, on one core or two:
- **`encode` ends and doesn't panic,** so repairs always finish. Every snapshot that it writes decodes, even one that's over its budget, if `max_cells` allows its size. It has the original's shape, detector and tolerance.
- **Replaying it lists exactly the cells that the detector lists for the original.** `detect` and `replay` end, don't panic, and list in order just the cells that pass the detector's plain definition.
- **Each cell is within its stated error,** and each ceiling is as described above. Background may come back as anything up to its ceiling, unless it's flagged, and then it's exact. If `fell_back` is true, every cell is exact.
- `snapshot.allows` says just whether a cell is within its error. Neither it nor `tolerance.allows` rejects a cell that `encode` wrote, given its original power.
- `encode` reports an overrun just when the snapshot doesn't fit `max_bytes`. No snapshot is more than 27 bytes larger than its raw grid, or 29 with a multiple.
- **`decode` and each step through a log end and don't panic, on any bytes.** Each snapshot that they give ends with its CRC-32 and is within `max_cells`.
- `decode` refuses a well-formed snapshot just when it's over that limit. It refuses a snapshot with any one byte changed, whatever size its header then gives.
- **`read_log` gives back the snapshots that were appended, up to the first that's damaged, cut short or over the limit.** Each has its start and length, and is what `decode` gives for its bytes. It skips no byte, ends without an error just at the log's end, and stays at the byte that an error names.
- **`salvage_log` gives every whole snapshot that's within the limit,** as `decode` gives it, unless it starts inside another that's given. Every byte is in exactly one snapshot or one stretch, in order, and no readable snapshot starts inside a stretch.

Two steps are checked on every call, and their proofs rest on the check. Rounding checks a quick lookup, and searches if that's wrong. The repairs stop only once no detection differs. The proofs don't cover time or running out of memory, and they take the claims of Stet's standard library as given.

These are only tested:
- **The bytes keep their format, and snapshots are small.** The proofs would still hold if the writer and the reader changed together, or stored every cell exactly. So the bytes, `repaired_cells` and `fell_back` are compared with a plain coder that shares none of the package's code, and sample snapshots of both versions are pinned.
- **`max_bytes` doesn't change the bytes,** and background is as close to its mean as stated above.
- **Other damage is refused,** such as a burst of up to four bytes, a cut, or bytes after the end. Wider damage has about one chance in four billion of passing the checksum. If it does, or the checksum is forged, `decode` may return a wrong grid.
- **`read_log` stops at damage, with the right reason.** In a log, even one changed byte has that chance of passing, since it can move a snapshot's end. In a drive's log, a damaged snapshot has a few chances in a million of being called `malformed` or `too_many_cells`.
- **`salvage_log` gives nothing that `decode` would refuse,** and reports each stretch in one piece, with the right reason. It's compared with a plain reader that tries `decode` at every byte.
- **Memory and time keep to their bounds.** Decoding takes at most 4 bytes a cell and 2 MB more, and sets nothing aside for a grid that's over the limit. Replay keeps to the bound above. Reading a drive's log, or salvaging it with every tenth snapshot cut, takes at most three times as long as decoding its snapshots.

To check that the claims say what you need, read these:

| File | What to read |
|-|-|
| radarcoder.stet | The claims on `encode` and `decode`, `Encoded.is_of`, `most_bytes` and the four lemmas |
| proved.stet | All of it, which is the laws about a whole log |
| src/log.stet, src/salvage.stet | The claims on each `next`, and `is_entry_at` |
| src/contents.stet | All of it, including `contents_of`, `is_snapshot`, `first_in` and `is_readable` |
| src/promises.stet | `keeps_promises` and the definitions above it |
| src/snapshot.stet, src/tolerance.stet | The methods of `Snapshot`, and `Tolerance.allows` |
| src/detector.stet | `is_flagged`, `are_neighbors`, `detections` and the claims on `detect` |
| src/ceilings.stet, src/rounding.stet, src/grid.stet | `aim_of`, `middle_power`, `ceiling_over`, `Grid.at` and `Grid.row` |

All that `encode` writes is proved to be well-formed. To see just which other bytes are, also read `parse_header` in src/header.stet, `ceilings_for` in src/ceilings.stet, and `Payload.reading` in src/proofs/payload.stet. That rests on src/level_code.stet, src/scale.stet, `floor_at` in src/rounding.stet and the definitions in src/proofs/rice.stet.
