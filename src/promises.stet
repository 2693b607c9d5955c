// What a decoded grid owes its original. These are the words of the package's main claims.
import ./ceilings as row_ceilings { aim_of }
import ./detector { Detector, detections, is_flagged }
import ./grid { Grid }
import ./rounding { Rounded, ceiling_over }
import ./scale as scales { Scale }
import ./tolerance { Permille, Tolerance }

// No obstacle is lost, and none is invented.
pub spec fn has_same_flags(detector: Detector, original: Grid, power: [u32]) -> Bool {
  power.size == original.power.size and every cell in 0..power.size {
    is_flagged(detector, original.speeds, power, cell)
      == is_flagged(detector, original.speeds, original.power, cell)
  }
}

// A detection at or under its row's ceiling is exact.
pub spec fn keeps_faint_cells(
  detector: Detector,
  ceilings: [u32],
  original: Grid,
  power: [u32],
) -> Bool {
  power.size == original.power.size and every cell, exact in original.power {
    if exact <= ceiling_over(ceilings, original.speeds, cell)
        and is_flagged(detector, original.speeds, original.power, cell) {
      power[cell] == exact
    }
  }
}

// Power above the ceiling is within its share of itself, and background is still background.
pub spec fn is_within_error(error: Permille, ceiling: u32, exact: Int, power: Int) -> Bool {
  if exact <= ceiling { return power <= ceiling }
  exact * (1000 - error) <= 1000 * power <= exact * (1000 + error)
}

// Each cell goes by its own row's ceiling.
pub spec fn are_within_error(
  error: Permille,
  ceilings: [u32],
  original: Grid,
  power: [u32],
) -> Bool {
  power.size == original.power.size and every cell, exact in original.power {
    is_within_error(error, ceiling_over(ceilings, original.speeds, cell), exact, power[cell])
  }
}

// With a multiple, each distance's ceiling is from seven eighths of its aim up to its aim. Without
// one, it's the caller's ceiling.
pub spec fn has_right_ceilings(tolerance: Tolerance, ceilings: [u32], original: Grid) -> Bool {
  ceilings.size == original.distances and every distance, ceiling in ceilings {
    if tolerance.multiple_percent is some(multiple) {
      aim = aim_of(original.row(distance), multiple, tolerance.noise_ceiling)
      7 * aim <= 8 * ceiling <= 8 * aim
    } else {
      ceiling == tolerance.noise_ceiling
    }
  }
}

pub spec fn keeps_promises(
  detector: Detector,
  tolerance: Tolerance,
  ceilings: [u32],
  original: Grid,
  power: [u32],
) -> Bool {
  has_same_flags(detector, original, power)
    and has_right_ceilings(tolerance, ceilings, original)
    and keeps_faint_cells(detector, ceilings, original, power)
    and are_within_error(tolerance.error_permille, ceilings, original, power)
}

pub proof fn rounded_is_within_error(
  rounded: Rounded,
  original: Grid,
  scale: Scale,
  ceilings: [u32],
) {
  (error, speeds) = (scale.error, original.speeds)

  require rounded.is_of(original, scale, ceilings)

  claim are_within_error(error, ceilings, original, rounded.grid.power)

  prove every cell, exact in original.power {
    is_within_error(error, ceiling_over(ceilings, speeds, cell), exact, rounded.grid.power[cell])
  } by {
    level = rounded.levels[speeds + cell]
    if level > 0 { scales.value_is_within_error(scale, level, exact) }
  }
}

// Two grids with the same flags give the same list of detections.
pub proof fn detections_agree(detector: Detector, original: Grid, decoded: Grid, count: Int) {
  require decoded.speeds == original.speeds,
    has_same_flags(detector, original, decoded.power),
    0 <= count <= original.power.size
  decreases count
  claim detections(detector, decoded, count) == detections(detector, original, count)

  if count > 0 { detections_agree(detector, original, decoded, count - 1) }
}

// `Tolerance.allows`, which callers can run, is the same rule for a single ceiling.
pub proof fn allows_is_the_rule(tolerance: Tolerance, exact: u32, power: u32) {
  require tolerance.multiple_percent is none
  claim tolerance.allows(exact, power)
    == is_within_error(tolerance.error_permille, tolerance.noise_ceiling, exact, power)
}
