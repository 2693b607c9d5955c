// What decoding gives, which is a snapshot or the reason that there's none.
import ./detector { Detector, detections }
import ./grid { Cell, Grid }
import ./promises { is_within_error }
import ./tolerance { Tolerance }

// A decoded grid, with the settings that it was encoded for.
pub data Snapshot {
  grid: Grid,
  detector: Detector,
  tolerance: Tolerance,
  // Each distance's own ceiling, or nothing without a multiple. `ceiling_at` answers for both.
  own_ceilings: List<u32> = [],
}

// Power at or under this is background at that distance.
pub fn Snapshot.ceiling_at(self, distance: Size) -> u32 {
  require distance < @grid.distances

  @own_ceilings.get(distance) else @tolerance.noise_ceiling
}

// Whether a cell came back within its stated error of this original power.
pub fn Snapshot.allows(self, cell: Cell, original: u32) -> Bool {
  require cell.distance < @grid.distances, cell.speed < @grid.speeds
  claim never panics
  claim result == is_within_error(
    @tolerance.error_permille,
    @ceiling_at(cell.distance),
    original,
    @grid.at(cell),
  )

  @tolerance.with_ceiling(@ceiling_at(cell.distance)).allows(original, @grid.at(cell))
}

// Returns the cells that the detector flags, which are the ones that it flagged in the original.
pub fn Snapshot.replay(self) -> List<Cell> {
  claim never panics
  claim terminates
  claim result == detections(@detector, @grid, @grid.power.size)

  @detector.detect(@grid)
}

// What `ceiling_at` gives for each distance.
pub spec fn Snapshot.ceilings(self) -> [u32] {
  opaque

  claim result.size == @grid.distances
    and every distance, ceiling in result { ceiling == @ceiling_at(distance) }

  range_list(0, @grid.distances)
    .map(distance => @own_ceilings.get(distance) else @tolerance.noise_ceiling)
}

// It has ceilings of its own just if it has a multiple, so its contents say all that's in it.
pub spec fn Snapshot.has_usual_ceilings(self) -> Bool {
  @own_ceilings.size == if @tolerance.multiple_percent is none { 0 } else { @grid.distances }
}

pub type DecodeError =
  | not_a_snapshot
  | unknown_version(u8)
  | bad_checksum
  | malformed
  | too_many_cells(Size)

DecodeError is Shown {
  fn text(self) -> Text {
    match self {
      :not_a_snapshot => "this isn't a radar snapshot"
      :unknown_version(found) => "the snapshot has version {found}, and only 1 and 2 are known"
      :bad_checksum => "the snapshot is damaged, cut short or followed by other data"
      :malformed => "the snapshot's checksum is right, but its contents are impossible"
      :too_many_cells(cells) => "the snapshot has {cells} cells, which is more than max_cells"
    }
  }
}
