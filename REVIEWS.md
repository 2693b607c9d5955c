# Reviews

## 2027-01-09, at b550560: no bug found

**Tried,** from an optimized program that added the package as a user would, on a machine with AVX-512:
- 4,000 drawn grids of up to 260 by 260, with ties, powers up to 2^32 - 1 and the ends of each setting's range. Their flags, errors and ceilings matched a plain detector and rules written for this review. So did budgets that just fit and just don't, and their logs. Four tasks wrote the same bytes on one core as on several.
- About 690,000 logs with a bit changed or a cut at each byte of a snapshot. After a cut came nothing, 0s, 255s, the same snapshot again or another. Each stopped at that snapshot, except ten where what followed happened to be the missing bytes. With a forged checksum, `read_log` and `decode` always agreed.
- A drive's log of 114 MB through a file, the same log twice, and a log inside a raw snapshot's cells. Reading the drive took as long as decoding it, and grids of 4,100 by 4,100 took at most 2.1 times as long.
- 384 awkward encodings, of about a million cells or the longest sides, with the widest windows. The slowest took half a second.
- README.md's example, released in a new program, and the demo.

**For the owner to decide.** README.md or NOTES.md allows each of these, but they could hurt.
1. **A logger that restarts and appends to the same file hides the rest of the drive.** In a log of 12,000, I cut the 101st snapshot to 500 bytes and left the others after it. `read_log` gave 100 and `bad_checksum`, as the ticket asks. The other 11,899 are whole, and read back from the right byte, but no call finds that byte. If just 3 bytes of the cut one are left, the error is "version 80", which looks like a newer format and not a cut. Should there be a way to go on past damage, or should README.md tell loggers to start a new file?
2. **With a multiple, a wide echo that isn't flagged is flattened.** Take 64 by 32 cells of 1,000, where distances 18 to 23 have 100,000 + 20,000 × speed at speeds 0 to 19. With README.md's detector, multiple and cap, all 32 cells of distance 20 come back as 179,903, both the 480,000 and the 1,000s. The flags are the same, but a wall's shape is gone, and nothing reports it.
3. **With a raised limit, one damaged byte can take more memory than any of the log's snapshots.** I put a snapshot of 1,024 by 256 before the drive's log, set its byte 7 to each of 254 wrong values, and gave a `max_cells` of 2^32. Ten of them asked for 70 MB or more, which ended a task that had 70 MB. With enough memory, or the default limit, each was `bad_checksum`.
4. **A wide window can fall back on an ordinary scene.** The demo's first frame, with a guard of 4 and 32 training cells both ways and a threshold of 300%, takes 54,712 bytes. With more `repair_effort` it takes 7,199. `fell_back` does report it.

## 2027-01-09, at fa2a4da: no bug found

**Tried,** from programs that added the package, where the review above hadn't looked:
- Other builds. 3,000 drawn grids gave the same bytes, cells and flags in a release, a development build, `--min`, `--no-avx512`, Wasm and JavaScript. Valgrind found no fault in 500 more. Nothing was run for ARM, a Mac or Windows, whose runtimes weren't installed.
- About 79,000 grids of up to 24,000 cells, with stripes, ramps, blank rows and fallbacks. They matched the plain coder byte for byte, half of them without AVX-512.
- Other callers: a web page, a snapshot that's encoded in a `const`, settings and grids from JSON that are out of range, and 139 encodings under deadlines or limits on time and memory. None gave wrong bytes, and a stopped one didn't spoil the next.
- About 51,000 logs with 512 bytes zeroed, erased, dropped, swapped or written twice. Each stopped at the first snapshot that had changed. So did a log of 4.6 GB without its last byte, and cut logs in a file that's padded with 1 GB of 0s or 255s.
- The time of 35 more logs, of huge, tiny and poorly compressed snapshots. The worst took 2.5 times as long as decoding them.

**For the owner to decide.** README.md or NOTES.md allows each of these, but they could hurt.
1. **With a multiple, encoding a decoded grid again loses more of it,** as a tool that crops or converts a log would. I did that to the demo's first frame, with the same settings: an error of 5%, 600% and a cap of 1,000,000. The farthest ceiling rose from 3,584 to 4,608, and 497 cells that had come back within 5% no longer did. (232, 39) was 6,846, and came back as 1,175. The flags stayed the same. With one ceiling, six rounds kept every cell within its error. Should README.md say to copy a snapshot's bytes instead?
2. **The limit on cells allows five times the grid's 67 MB once it's replayed.** A grid of 256 by 65,535 cells of 1,000, with a ceiling of 1,000 and the demo's window at a threshold of 99%, takes 79 bytes. It's within the default limit, and every cell is flagged. Decoding and replaying it ended a task that had 300 MB, and fitted in 400 MB. This matters to a tool that replays strangers' files.
3. **A cap without its multiple turns the background to 0.** With a ceiling of 1,000,000 and no `multiple_percent`, the background of the demo's distance 250 comes back as 0, where the row's mean is 1,049. At a ceiling of 400,000 it's 1,569. The flags are the same, but an engineer who reads the noise level from a replay is misled.
4. **The effort that never falls back can take far longer.** Take 1,024 by 1,024 cells from 1,000,000 to 1,000,004, with 32 guard and 32 training cells both ways and a threshold of 100%. They took 20 seconds with a `repair_effort` of 65,535, and 0.6 with the default.
