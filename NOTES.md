# Notes

## Open questions
- **Which detector do the vehicles run?** SPEC.md only says that it flags cells that stand well above their neighbors. This package has a two-dimensional cell-averaging CFAR detector, in exact integers. Its promise doesn't carry over to another kind, such as one that ranks the neighbors, or one that rounds in floats.
- **What is the budget?** It's taken to be a size in bytes for each snapshot. Repairs have a limit on their work too, and running past either is reported.
- **What is the stated error?** It's taken to be a share of each cell's power, apart from background, where a share of almost nothing would cost more bits than the echoes do. Background is whatever lies at or under a noise ceiling that the caller gives.
- **Is falling back "necessary" when the repairs are only slow?** It's taken to be. With 8 guard and 32 training cells each way and a threshold of 300%, the demo's first frame falls back and takes 54,712 bytes. With a `repair_effort` of 1,024 it takes 6,275, and about a fifth longer. A higher default would save those bytes, but slow the worst case, and change the snapshots that fall back today.

## Rules that must always hold
1. Replaying a snapshot flags exactly the cells that the original grid flagged: no obstacle is lost, and none is invented.
2. Every value comes back within the error that its snapshot states.
3. Repairs always finish, with exact values if nothing less will do.
4. A snapshot that's over its budget is always reported, and is never made to fit by breaking rule 1 or 2.
5. A damaged snapshot is refused as damaged, whatever size its header gives.
6. No input crashes the decoder. Without a limit of the caller's own, any bytes give a grid of at most 16,777,216 cells or an error, and the program goes on. A caller who raises `max_cells` answers for the memory.
7. Every snapshot that `encode` has written can be read back, with a `max_cells` that allows its size.

## Other rules
- A cell that's exactly on its threshold isn't flagged, and nor is one that has no neighbors.
- At an edge that doesn't wrap, the mean is of the neighbors that exist. A window that's wider than a wrapping grid counts each cell once.
- Detections are listed by distance, and then by speed.
- If coding wouldn't make the cells smaller, they're stored raw, and so are all exact. That doesn't count as falling back.
- `repaired_cells` includes the flagged cells under the ceiling that had to be restored. Restoring those uses no repair effort.
- `decode` refuses any bytes after the snapshot's end.
- A snapshot that's over the limit, and whose checksum and header are good, fails with `too_many_cells` even if its cells are malformed, since they aren't read.
