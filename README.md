# radarcoder

Compresses parking radar snapshots, which are grids of echo power by distance and speed, so that a detector flags exactly the same cells afterward. It rounds power to a logarithmic scale, flattens the noisy background, and then restores single cells to their exact power until no detection differs.

Add it to a program with `stet add DIR radar/radarcoder`, where DIR is this folder. That program's first release takes about half a minute, because it proves the package's claims again.

```stet
import radar/radarcoder { Band, Detector, Grid, Settings, Tolerance }

const settings = Settings {
  detector: Detector {
    distance: Band { guard: 1, training: 4 },
    speed: Band { guard: 1, training: 2 },
    threshold_percent: 1000,  // Ten times the neighbors' mean.
  },
  tolerance: Tolerance { error_permille: 50, noise_ceiling: 4000 },
  max_bytes: 200,
}

fn main() {
  // There are 64 distances and 32 speeds, with one echo in the noise.
  var power = List.filled_by(64 * 32, cell => u32(500 + cell * 7919 % 1000))
  power[20 * 32 + 5] = 90_000
  grid = Grid.new(64, 32, power)

  encoded = radarcoder.encode(grid, settings) catch overrun {
    Log.line("{overrun}")
    overrun.encoded  // It's too large, but it's still correct.
  }

  snapshot = radarcoder.decode(encoded.bytes)
  for cell in snapshot.replay() {
    Console.print("distance {cell.distance}, speed {cell.speed}: power {snapshot.grid.at(cell)}")
  }

  // A log is snapshots end to end. This logger loses power while it writes its third.
  var log = List<u8>()
  for _ in 0..3 { log.extend(encoded.bytes) }
  log.truncate(log.size - 1)

  {
    for entry in radarcoder.read_log(log) {
      flagged = entry.snapshot.replay()
      Console.print("byte {entry.start}, length {entry.length}: {flagged.size} flagged")
    }
  } catch error {
    Console.print("byte {error.start}: {error.reason}")
  }

  // It restarts, and appends a fourth. To get that one too, go on past the damage.
  log.extend(encoded.bytes)
  for part in radarcoder.salvage_log(log) {
    match part {
      :entry(entry) => Console.print("byte {entry.start}: {entry.snapshot.replay().size} flagged")
      :skipped(lost) => Console.print("byte {lost.start}, {lost.length} skipped: {lost.reason}")
    }
  }
}
```

demo/ logs and replays a car that's parking, and then shows noise that drifts during a drive, with and without a noise multiple. Build and run it with `stet build demo/main.stet -o tmp/demo && tmp/demo`.

## Calls

| Call | What it does |
|-|-|
| `Grid.new(distances, speeds, power)` | Makes a grid of linear `u32` powers, with a row for each distance. Each side is from 1 to 65,535. |
| `detector.detect(grid)` | Lists the flagged cells. |
| `encode(grid, settings)` | Returns the snapshot's `bytes`, the count of `repaired_cells`, and whether it `fell_back`. It fails with `OverBudget` if the bytes exceed `max_bytes`. |
| `decode(bytes, max_cells)` | Returns the `grid`, with the `detector` and `tolerance` that it was encoded for. It fails with `too_many_cells` and the snapshot's count of cells if that exceeds `max_cells`, which is 16,777,216 by default. |
| `read_log(bytes, max_cells)` | Goes through snapshots that were written end to end. Each entry has the `snapshot`, the byte that's its `start`, counted from 0, and its `length`. Where none can be read, the loop fails with a `LogError`, which has that `start` and one of `decode`'s errors as its `reason`. |
| `salvage_log(bytes, max_cells)` | Goes through a log past any damage, and never fails. Each part is an `:entry`, as `read_log` gives, or a `:skipped` stretch, which has its `start`, its `length` and a `reason`. |
| `snapshot.replay()` | Runs the snapshot's own detector on it. |
| `snapshot.ceiling_at(distance)` | Returns that distance's noise ceiling. Without a multiple, it's your one ceiling. |
| `snapshot.allows(cell, original)` | Says whether a cell came back within its stated error of that original power. |
| `tolerance.allows(original, decoded)` | Does the same without a snapshot. With a multiple it can't know the cell's ceiling, so it accepts whatever some ceiling up to the cap would. Ask the snapshot instead. |

**The detector** is a cell-averaging CFAR. Around each cell it skips `guard` cells and averages the next `training`, each from 0 to 32, and flags the cell if it's more than `threshold_percent` of that mean, which can be up to 100,000. Speeds wrap around unless you set `wraps_speed: false`. Only the settings that you encode with are sure to flag the same cells.

**The error** has two parts.
- Power above `noise_ceiling` comes back within `error_permille` thousandths of itself, from 1 to 999.
- Power at or under the ceiling is background, and comes back at or under it. A flagged cell there is kept exactly. About four times the receiver's mean noise is a good ceiling, and the default of 0 flattens nothing.
- Background that isn't kept exactly comes back as the mean of its row's background, **rounded to the nearest 255th of the ceiling** and then to a whole power. So it's within a 510th of the ceiling, plus a half, of that mean, and a high ceiling misleads about the noise. A mean of 1,000 comes back as 1,004 under a ceiling of 4,000, as 1,569 under 400,000, and as 0 under 1,000,000.

**A noise multiple** gives each distance of each snapshot its own ceiling, which follows noise that rises up close or drifts. Set `multiple_percent`, from 100 to 10,000, and `noise_ceiling` becomes a cap. Start with a multiple of 600% and a cap of about 1,000 times the far noise, as in `Tolerance { error_permille: 50, noise_ceiling: 1_000_000, multiple_percent: 600 }`. You need both. The default cap of 0 flattens nothing, and a cap without its multiple is one high ceiling, under which the noise may come back as 0.
- A distance's *aim* is that percent of its median power, rounded down, or the cap if that's lower. Of an even number of powers, the median is the lower of the two in the middle.
- Its ceiling is from seven eighths of its aim up to its aim, and both parts of the error go by that ceiling.
- **Where echoes fill most of a distance, they're taken for noise,** as they can be with very few speeds. Only the cap protects the ones that aren't flagged, so keep it under the weakest such echo that you need.
- **Encoding a decoded grid again loses more.** The error is measured from the grid that was encoded, and a decoded one can have higher ceilings. On the demo's first frame, 497 of the 998 cells above their first ceiling were then no longer within 5% of the original. A tool that crops or joins logs should copy each snapshot's bytes.
- Such a snapshot is version 2, which the package refused as unknown before it had multiples. One without a multiple has the same bytes as ever.

**The budgets** never weaken either promise, and never move a ceiling. `OverBudget` holds the whole snapshot, so you can log it, or encode the original again with other settings.
- A looser tolerance isn't always smaller. An error much over 20%, or a ceiling that hides many detections, can cost more in repairs than it saves.
- If the repairs' windows would cover the grid more than `repair_effort` times, 256 by default, every cell is stored exactly and `fell_back` is true. With a wide window that can happen on an ordinary scene, and make its snapshot many times larger. An effort as large as the window's area never falls back, but it can be slow. A grid of 1,024 by 1,024 near ties, with the widest window, took half a second by default, and 14 to 21 seconds with that effort.

**The limit on cells** keeps a small file from using up your memory. Its default is 4,096 by 4,096, in any shape, and a grid of that size takes 67 MB. `encode` has no such limit, so a larger grid needs `max_cells` to be read back. Your `max_cells` replaces the default, whether it's lower or higher. If you raise it, you answer for the memory: 9 KB can stand for four billion cells, and the program ends if it can't get the 17 GB for them.
- **Replay can take five times the grid's memory,** since it lists each flagged cell in 16 bytes, and a snapshot of 79 bytes can flag them all. That's about 340 MB in all at the default limit. To replay strangers' files, choose `max_cells` by allowing 22 bytes a cell and 4 MB more.

**A log** needs no framing: append each snapshot's bytes to a file, whatever their shapes and settings, and give the file's bytes to `read_log`. An empty log has no snapshots, and isn't an error.
- A snapshot is decoded when your loop comes to it, so only the ones that you keep take memory. By the time of an error you've had every snapshot before it, and nothing after it is given. `.list()` fails as a whole at an error, so use a loop for a log that may be cut short.
- `max_cells` is for each snapshot, and has `decode`'s default.
- A snapshot that's cut short is `bad_checksum`, or `not_a_snapshot` if fewer than 27 of its bytes are left, as it is for `decode`.
- Only its cells show where a snapshot ends, so they're read before its checksum. A damaged one can therefore take a grid's memory before it's refused, up to your limit. Above the default limit, that takes a checksum that matches by chance somewhere in the rest of the log, as one does in one log of 137 MB in 30.

**Going on past damage** gets back the rest of a drive, as when a logger lost power and then appended to the same file. Where no snapshot can be read, `salvage_log` goes on at the first later byte where one can, or else skips to the log's end. It too gives one snapshot at a time, and its `max_cells` is for each, with the same default.
- Every byte is in one snapshot or one stretch, and they come in order. Damaged snapshots in a row make one stretch, along with any that are over `max_cells`. Its `reason` is the error that `read_log` gives for a log of just that stretch.
- **It can give a snapshot that was never appended.** Skipped bytes may spell a whole one, as a raw snapshot's cells can, and that's given like any other.
- **A cut snapshot may be completed by the bytes after it,** as about one in 256 is if it lacks just its last byte. It's then given, and the snapshot whose first bytes it took is skipped.
- Each header in a stretch is tried, so bytes that are made of forged headers can cost a decoding for each. Under a raised limit, a damaged snapshot that's larger than the default and than any given so far also costs a pass over the rest of the log.

The format is described at the top of src/format.stet and src/payload.stet.

## Size and speed

bench/main.stet measures the demo's 256 by 128 grids, which are 131,072 bytes raw. These times are for a shared Xeon with AVX-512, and vary by about a third. The scene is simulated, so measure your own data too.

| Error | Ceiling | Bytes | Repairs | Encode | Decode |
|-|-|-:|-:|-:|-:|
| 5% | 8 × noise | 835 | 43 | 0.06 ms | 0.013 ms |
| 5% | 4 × noise | 1,823 | 14 | 0.06 ms | 0.02 ms |
| 5% | 2 × noise | 5,593 | 5 | 0.10 ms | 0.07 ms |
| 5% | none | 24,895 | 2 | 0.19 ms | 0.18 ms |
| 1% | none | 34,339 | 1 | 0.20 ms | 0.34 ms |

These are the same scene at an error of 5%, as its noise changes. The far noise is 1,000 in the table above. The multiple is 600%, with a cap of 1,000,000.

| Far noise | Up close | Bytes with a ceiling of 4,000 | Bytes with a multiple |
|-:|-|-:|-:|
| 1,000 | the same | 1,823 | 1,803 |
| 2,000 | the same | 5,333 | 1,639 |
| 250 | 15 dB higher | 4,325 | 1,903 |
| 1,000 | 15 dB higher | 9,904 | 1,595 |
| 4,000 | 15 dB higher | 17,788 | 1,483 |

With a multiple, each takes about 0.2 ms to encode and 0.02 ms to decode. Quieter noise makes a snapshot larger, since more of the ground's clutter stands above it. Noise alone that's 15 dB higher up close takes about 1,460 bytes at any of those levels, and took at most 1,670 in 3,000 tries.

bench/drive.stet records a test drive, of 12,000 such snapshots and 1,000 of 1,024 by 256. It encodes them in 2.6 seconds, decodes them in 2.5 and replays them in 0.6. These times are from before the code was proved, which made the drive about 3% slower, or 5% without AVX-512. Reading the same snapshots with `read_log` takes as long as decoding them one by one, to within a tenth. The benchmark peaks at 326 MB, since it keeps the log of 137 MB both ways.

- With every tenth snapshot of a drive cut, `salvage_log` takes up to about a quarter longer than decoding the uncut ones.
- `encode` uses a second core for a grid of 16,384 cells or more, and writes the same bytes either way. Set `STET_CORES=1` to keep a program on one core. The drive then takes about a fifth longer.
- Decoding is fastest for errors of 4.2% or more, where a level fits in a byte.
- Encoding an ordinary scene takes about 11 bytes of memory for each cell, counting the grid. Repairs take more: a grid that had a third of its cells repaired took 27, and one that fell back took 44.
- A grid of 65,535 by 4,096 took 1.3 seconds, and a 256 by 256 grid of near ties, made to use up its repairs, took 20 ms.

## What's proved, and what's tested

These are proved for every grid and all settings, of the tuned code itself, on one core or two:
- **`encode` ends and doesn't panic,** so repairs always finish.
- **Every snapshot that it writes decodes,** whether it fits its budget or not, if `max_cells` allows its size. It has the original's shape, and the detector and tolerance that it was encoded for.
- **Replaying it lists exactly the cells that the detector lists for the original.**
- **Each cell is within its stated error.** Power above its distance's ceiling comes back within `error_permille` of itself. Other power may come back as anything up to that ceiling, unless it's flagged, and then it's exact. If `fell_back` is true, every cell is exact.
- **With a multiple, each distance's ceiling is from seven eighths of its aim up to its aim,** so any power above its aim comes back within the error. Without one, it's your ceiling.
- `snapshot.allows` says just whether a cell is within the error for its distance's ceiling. Neither it nor `tolerance.allows` rejects a cell that `encode` wrote, given its original power.
- `detect` and `replay` end, don't panic, and list in order just the cells that pass the detector's plain definition, which compares every pair of cells.
- `encode` returns a snapshot only if it fits `max_bytes`, and reports an overrun only if it doesn't. No snapshot is more than 27 bytes larger than its raw grid, or 29 with a multiple.
- `decode` ends and doesn't panic on any input, and returns no more than `max_cells` cells, or 16,777,216 if you give no limit. It refuses a well-formed snapshot just when it has more, and then gives its count of cells.
- `decode` refuses bytes that don't end with their CRC-32, whatever size their header gives, and so refuses a snapshot with any one byte changed.
- **`read_log` gives back the snapshots that were appended to it, up to the first that's damaged, cut short or over `max_cells`.** They come in order, each with its start and length, and equal to what `decode` gives for its bytes alone. If the log holds nothing else, it ends with no error. That it stops at a damaged snapshot is only tested.
- Reading a log's next snapshot or stretch ends and doesn't panic on any input. Each snapshot that it gives ends with its CRC-32, and keeps to the same limit on cells as in `decode`.
- `read_log` skips no byte, and ends without an error only at the log's end. After an error it stays at the byte that the error names.
- **`salvage_log` gives every whole snapshot that's within `max_cells`, whatever damage is around it,** unless it starts inside another snapshot that's given. It comes with its start and length, and is equal to what `decode` gives for its bytes alone.
- `salvage_log` puts every byte in exactly one snapshot or one stretch, in order, and no well-formed snapshot within `max_cells` starts inside a stretch.

To check that these say what you need, read `encode`, `decode` and the four lemmas in radarcoder.stet, proved.stet, `next` in src/log.stet and src/salvage.stet, their words in src/promises.stet, `aim_of` in src/ceilings.stet, `Snapshot.allows` in src/format.stet, and `is_flagged` in src/detector.stet. The proofs don't cover running out of memory, or how long a call takes. They take as given the claims of Stet's standard library, such as those on its CRC.

Two steps are checked on every call, and their proofs rest on the check. Rounding uses a quick lookup, checks its answer, and does a slower search if that's wrong. The repairs stop only once a last check finds no detection that differs.

These are only tested:
- **The bytes are version 1's, or version 2's with a multiple.** The proofs would still hold if the writer and the reader changed together. So the package is compared, byte for byte, with a plain coder that shares none of its code. Five snapshots from before it was tuned are pinned cell by cell, and seven large ones by their checksums. So are two small and five large ones with a multiple.
- **Snapshots are small.** A coder that stored every cell exactly would keep the promises too. The same comparisons cover the floors, which cells are repaired, `repaired_cells`, and that `fell_back` is true just when the effort has run out.
- **The budget doesn't change the bytes,** and so doesn't move a ceiling.
- **`decode` takes little memory beyond its grid,** and refuses a grid that's over the limit before it sets any aside for it. Snapshots of any shape, and ones with forged counts and lengths, are held to 4 bytes a cell and 2 MB more.
- **Replay's memory, and how close background is to its mean.** Grids whose every cell is flagged are held to the memory above, and drawn grids to the 510th of their ceiling.
- **Other damage is refused:** a burst of up to four bytes, a snapshot that's cut short, or bytes after its end. Wider damage has about one chance in four billion of passing the checksum. If it does, or the checksum is forged, `decode` may return a wrong grid. It's tested to read or refuse such bytes as the plain coder does.
- **Why a log stops, and that it stops at damage.** Logs that are cut anywhere, or have a burst of up to four wrong bytes, are tested to stop there with the right error. Damage can move a snapshot's end, so in a log even one changed byte has about one chance in four billion of passing. A damaged snapshot has a few chances in a million of being called `malformed` or `too_many_cells`, in a drive's log.
- **That `salvage_log` gives nothing that `decode` would refuse, reports each stretch in one piece, and gives the right reason.** Drawn logs with cuts, wrong bytes, forged checksums and snapshots inside others are compared with a plain reader that tries `decode` at every byte.
- **A log's time and memory.** A drive's log is held to three times the time of decoding its snapshots one by one, and so is salvaging it with every tenth snapshot cut. A grid that's over the limit is refused before memory is set aside for it.
