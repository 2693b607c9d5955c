// What a decoded grid owes its original. These are the words of the package's main claims.
import ./detector { Detector, detections, is_flagged }
import ./grid { Grid }
import ./rounding { Rounded }
import ./scale as scales { Scale, Tolerance }

// No obstacle is lost, and none is invented.
pub spec fn has_same_flags(detector: Detector, original: Grid, power: [u32]) -> Bool {
  power.size == original.power.size and every cell in 0..power.size {
    is_flagged(detector, original.speeds, power, cell)
      == is_flagged(detector, original.speeds, original.power, cell)
  }
}

// A detection at or under the ceiling is exact.
pub spec fn keeps_faint_cells(
  detector: Detector,
  tolerance: Tolerance,
  original: Grid,
  power: [u32],
) -> Bool {
  power.size == original.power.size and every cell, exact in original.power {
    if exact <= tolerance.noise_ceiling
        and is_flagged(detector, original.speeds, original.power, cell) {
      power[cell] == exact
    }
  }
}

// Power above the ceiling is within its share of itself, and background is still background.
pub spec fn is_within_error(tolerance: Tolerance, exact: Int, power: Int) -> Bool {
  Tolerance { error_permille, noise_ceiling } = tolerance
  if exact <= noise_ceiling { return power <= noise_ceiling }
  exact * (1000 - error_permille) <= 1000 * power <= exact * (1000 + error_permille)
}

pub spec fn keeps_promises(
  detector: Detector,
  tolerance: Tolerance,
  original: Grid,
  power: [u32],
) -> Bool {
  has_same_flags(detector, original, power)
    and keeps_faint_cells(detector, tolerance, original, power)
    and every cell, exact in original.power { is_within_error(tolerance, exact, power[cell]) }
}

pub proof fn rounded_is_within_error(rounded: Rounded, original: Grid, scale: Scale) {
  require rounded.is_of(original, scale)
  claim every cell, exact in original.power {
    is_within_error(scale.tolerance, exact, rounded.grid.power[cell])
  }

  prove every cell, exact in original.power {
    is_within_error(scale.tolerance, exact, rounded.grid.power[cell])
  } by {
    scales.value_is_within_error(scale, rounded.levels[original.speeds + cell], exact)
  }
}

// Two grids with the same flags give the same list of detections.
pub proof fn detections_agree(detector: Detector, original: Grid, decoded: Grid, count: Int) {
  require decoded.speeds == original.speeds,
    has_same_flags(detector, original, decoded.power),
    0 <= count <= original.power.size
  decreases count
  claim detections(detector, decoded, count) == detections(detector, original, count)

  if count > 0 { detections_agree(detector, original, decoded, count - 1) }
}

// `Tolerance.allows`, which callers can run, is the same rule.
pub proof fn allows_is_the_rule(tolerance: Tolerance, exact: u32, power: u32) {
  claim tolerance.allows(exact, power) == is_within_error(tolerance, exact, power)
}
