# Notes

## Open questions
None.

## Rules that must always hold
1. Replaying a snapshot flags exactly the cells that the original grid flagged, with a noise multiple or without. No obstacle is lost, and none is invented.
2. Every value comes back within the error that its snapshot states. With a multiple, no distance's ceiling is above its aim, so any power above that aim comes back within the error.
3. Repairs always finish, with exact values if nothing less will do.
4. A snapshot that's over its budget is always reported, and is never made to fit by breaking rule 1 or 2.
5. `decode` and `read_log` refuse a damaged snapshot as damaged, whatever size its header gives. `decode` also refuses any bytes after a snapshot's end.
6. No bytes crash `decode`, `read_log` or `salvage_log`. Without a limit of the caller's own, they give no grid of more than 16,777,216 cells, and the program goes on. A caller who raises `max_cells` answers for the memory.
7. Logged snapshots stay readable. Every snapshot that `encode` has ever written can be read back, with a `max_cells` that allows its size, and always gives the same answer.
8. No check that the package offers calls a correct cell wrong.
9. Each snapshot that's given from a log is what decoding its bytes alone would give. `read_log` gives just the ones that were appended, in order, while `salvage_log` may also give one that never was.
10. With `salvage_log`, every byte of a log is in exactly one snapshot or one reported stretch, and no snapshot that could be read starts inside a stretch.

## Other rules
- The vehicles run this package's detector, which works in exact integers. Rule 1 doesn't carry over to another kind, such as one that ranks the neighbors, or one that rounds in floats.
- A cell that has no neighbors isn't flagged. At an edge that doesn't wrap, the mean is of the neighbors that exist. A window that's wider than a wrapping grid counts each cell once.
- Detections are listed by distance, and then by speed.
- With a multiple, a distance's ceiling is its aim, rounded down to four significant bits. That goes for an aim that's the cap too, so a cap of 50,000 gives ceilings of at most 49,152.
- If coding wouldn't make the cells smaller, they're stored raw, and so are all exact. That doesn't count as falling back.
- A snapshot that's stored raw, or that fell back, states the same ceilings as it would have otherwise.
- `repaired_cells` includes the flagged cells under the ceiling that had to be restored. Restoring those uses no repair effort.
- `snapshot.allows` and `tolerance.allows` don't also check that a flagged cell under its ceiling is exact.
- A snapshot that states a ceiling above its cap is refused as malformed.
- A snapshot that's over the limit, and whose checksum and header are good, fails with `too_many_cells` even if its cells are malformed, since they aren't read.
- In a log, a snapshot that can't be read is `malformed` only if it ends with its checksum, just before another snapshot's header or at the log's end. Otherwise it's `bad_checksum`.
- In a log, a snapshot that's over the limit is `too_many_cells` if its checksum is found, and otherwise `bad_checksum`. It's found whatever follows, unless the coded cells themselves spell a whole header. Then another snapshot or the log's end has to follow.
