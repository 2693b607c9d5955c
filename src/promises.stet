// What a decoded grid owes its original. These are the words of the package's main claims.
import ./detector { Detector, is_flagged }
import ./grid { Grid }
import ./scale { Tolerance }

// No obstacle is lost, and none is invented.
pub spec fn has_same_flags(detector: Detector, original: Grid, power: [u32]) -> Bool {
  power.size == original.power.size and every cell in 0..power.size {
    is_flagged(detector, original.speeds, power, cell)
      == is_flagged(detector, original.speeds, original.power, cell)
  }
}

// A detection at or under the ceiling is exact.
pub spec fn keeps_faint_cells(
  detector: Detector,
  tolerance: Tolerance,
  original: Grid,
  power: [u32],
) -> Bool {
  power.size == original.power.size and every cell, exact in original.power {
    if exact <= tolerance.noise_ceiling
        and is_flagged(detector, original.speeds, original.power, cell) {
      power[cell] == exact
    }
  }
}
