// A logarithmic scale of power, which is all that decides how far a value may move.
//
// Each level stands for a bucket of powers. Level 0 is the background, from 0 to the noise ceiling.
// Each bucket after that is as wide as the error allows, so their widths grow by a constant ratio,
// and no scale with that error has fewer levels.

const max_power = 0xffff_ffff

pub type Permille = Int where 1 <= it <= 999

pub data Tolerance {
  // Power above the ceiling comes back within this many thousandths of itself.
  error_permille: Permille,
  // Power at or under this is background, and comes back as some power that's also at or under it.
  noise_ceiling: u32 = 0,
}

// Whether `decoded` is within the stated error of `original`.
pub fn Tolerance.allows(self, original: u32, decoded: u32) -> Bool {
  if original <= @noise_ceiling { return decoded <= @noise_ceiling }
  1000 * (Int(decoded) - Int(original)).abs() <= @error_permille * Int(original)
}

// Each power from `low` to `high` is rounded to `value`.
pub data Bucket { low: u32, value: u32, high: u32 } where low <= value <= high

// The finest scale has under 9,000 levels.
pub type Level = u16

pub type Scale { pub readonly tolerance: Tolerance, pub readonly buckets: List<Bucket> }

pub fn Scale.new(tolerance: Tolerance) -> Scale {
  var buckets: List<Bucket> = [Bucket { low: 0, value: 0, high: tolerance.noise_ceiling }]
  var high = tolerance.noise_ceiling
  while high < max_power {
    bucket = widest_bucket(high + 1, tolerance.error_permille)
    buckets.push(bucket)
    high = bucket.high
  }

  Scale { tolerance, buckets }
}

fn widest_bucket(low: u32, error: Permille) -> Bucket {
  value = min(Int(low) + Int(low) * error / 1000, max_power)
  high = min(value * 1000 / (1000 - error), max_power)
  Bucket { low, value: u32(value), high: u32(high) }
}

// Finds a power's level in constant time. Powers that have the same width and leading bits share a
// slot, which holds the level of the lowest of them.
pub type LevelFinder { pub readonly scale: Scale, precision: Precision, slots: List<Level> }

// How many bits after the leading one choose a slot.
type Precision = Int where 0 <= it <= 9

pub fn LevelFinder.new(take scale: Scale) -> LevelFinder {
  // This makes a slot about as narrow as a bucket, so few slots reach into a third one.
  precision = (500 / scale.tolerance.error_permille).bit_width()
  var slots = List<Level>()
  for level, bucket in scale.buckets {
    slots.grow_to(slot_of(bucket.high, precision) + 1, u16(level))
  }

  LevelFinder { scale, precision, slots }
}

pub inline fn LevelFinder.level_of(self, power: u32) -> Level {
  var level = Int(@slots[slot_of(power, @precision)])

  // The first step is as likely as not, so it's taken without a branch.
  level += Int(power > @scale.buckets[level].high)
  while power > @scale.buckets[level].high { level += 1 }
  u16(level)
}

inline fn slot_of(power: u32, precision: Precision) -> Size {
  dropped = max(power.bit_width() - precision - 1, 0)
  (dropped << precision) + Int(power >> dropped)
}
