# Notes

## Open questions
None.

## Rules that must always hold
1. Replaying a snapshot flags exactly the cells that the original grid flagged: no obstacle is lost, and none is invented.
2. Every value comes back within the error that its snapshot states.
3. Repairs always finish, with exact values if nothing less will do.
4. A snapshot that's over its budget is always reported, and is never made to fit by breaking rule 1 or 2.
5. A damaged snapshot is refused as damaged, whatever size its header gives.
6. No input crashes the decoder. Without a limit of the caller's own, any bytes give a grid of at most 16,777,216 cells or an error, and the program goes on. A caller who raises `max_cells` answers for the memory.
7. Every snapshot that `encode` has written can be read back, with a `max_cells` that allows its size.
8. With a noise multiple, no distance's ceiling is above its aim, so any power above its distance's aim comes back within the error. Rules 1 and 2 hold with a multiple too.
9. Every snapshot that's already been logged reads back as it did.
10. No check that the package offers calls a correct cell wrong.
11. `read_log` gives back just the snapshots that were appended to it, in order, each as decoding its bytes alone would give it. Rules 5 and 6 hold for each snapshot of a log too.
12. `encode` writes the same bytes as it did before there were logs, and `decode` refuses any bytes after a single snapshot's end.
13. With `salvage_log`, every byte of a log is in exactly one snapshot or one reported stretch, and no snapshot that could be read starts inside a stretch.
14. Each snapshot that `salvage_log` gives is what decoding its bytes alone would give, though it may never have been appended. Under the default limit, no bytes crash it.

## Other rules
- The vehicles run this package's detector, a two-dimensional cell-averaging CFAR in exact integers. Rule 1 doesn't carry over to another kind, such as one that ranks the neighbors, or one that rounds in floats.
- The budget is a size in bytes for each snapshot. It never moves a ceiling.
- The stated error is a share of each cell's whole power, for the cells above their distance's ceiling. Power at or under that ceiling is background.
- With a multiple, a distance's ceiling is its aim, rounded down to four significant bits. That goes for an aim that's the cap too, so a cap of 50,000 gives ceilings of at most 49,152.
- A snapshot that's stored raw, or that fell back, states the same ceilings as it would have otherwise.
- A snapshot that states a ceiling above its cap is refused as malformed.
- Repairs fall back once they've used up `repair_effort`, even if more effort would have finished them. Its default stays at 256, since a fallback is correct and is reported. A caller with a very wide window can raise it.
- A cell that's exactly on its threshold isn't flagged, and nor is one that has no neighbors.
- At an edge that doesn't wrap, the mean is of the neighbors that exist. A window that's wider than a wrapping grid counts each cell once.
- Detections are listed by distance, and then by speed.
- If coding wouldn't make the cells smaller, they're stored raw, and so are all exact. That doesn't count as falling back.
- `repaired_cells` includes the flagged cells under the ceiling that had to be restored. Restoring those uses no repair effort.
- `snapshot.allows` and `tolerance.allows` don't also check that a flagged cell under its ceiling is exact. Such cells are still kept exactly.
- A snapshot that's over the limit, and whose checksum and header are good, fails with `too_many_cells` even if its cells are malformed, since they aren't read.
- A log is snapshots end to end, of any shapes and settings, with nothing between them. An empty one has none, and isn't an error.
- `read_log` stops at the first place where no snapshot can be read, and tells that byte and one of `decode`'s errors. Every snapshot before it is given, and none after it.
- A log's `max_cells` is for each snapshot, and has `decode`'s default.
- Reading a drive's log takes at most three times as long as decoding its snapshots one by one.
- In a log, a last snapshot with fewer than 27 of its bytes is `not_a_snapshot`, as it is for `decode`.
- In a log, a snapshot that can't be read is `malformed` only if it ends with its checksum, just before another snapshot's header or at the log's end. Otherwise it's `bad_checksum`.
- In a log, a snapshot that's over the limit is `too_many_cells` if its checksum is found, and otherwise `bad_checksum`. It's found whatever follows, unless the coded cells themselves spell a whole header. Then another snapshot or the log's end has to follow.
- Where no snapshot can be read, `salvage_log` goes on at the first later byte where one can within `max_cells`, or else at the log's end.
- A stretch is reported once, in order among the snapshots, however many damaged ones it has. Its reason is the error that `read_log` gives for a log of just that stretch.
- Salvaging a drive's log that has every tenth snapshot cut takes at most three times as long as decoding the uncut drive's snapshots one by one.
