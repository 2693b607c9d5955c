// How far a caller lets a value move.

pub type Permille = Int where 1 <= it <= 999
pub type Multiple = Int where 100 <= it <= 10_000

pub data Tolerance {
  // Power above the ceiling comes back within this many thousandths of itself.
  error_permille: Permille,
  // Power at or under this is background, and comes back as some power that's also at or under it.
  // With a multiple, it's only a cap on each distance's own ceiling.
  noise_ceiling: u32 = 0,
  // With this, each distance has its own ceiling, at about this percent of its median power.
  multiple_percent: Multiple? = none,
}

// The same error, with just this ceiling.
pub fn Tolerance.with_ceiling(self, ceiling: u32) -> Tolerance {
  Tolerance { error_permille: @error_permille, noise_ceiling: ceiling }
}

// Whether `decoded` is within the stated error of `original`. With a multiple, the cell's ceiling
// isn't known here, so this says whether it is for some ceiling up to the cap. A snapshot's own
// `allows` does know it.
pub fn Tolerance.allows(self, original: u32, decoded: u32) -> Bool {
  if original <= @noise_ceiling {
    if decoded <= @noise_ceiling { return true }
    if @multiple_percent is none { return false }
  }

  1000 * (Int(decoded) - Int(original)).abs() <= @error_permille * Int(original)
}
