// A logarithmic scale of power, which is all that decides how far a value may move.
//
// Each level stands for a bucket of powers. Level 0 is the background, from 0 to the noise ceiling.
// Each bucket after that is as wide as the error allows, so their widths grow by a constant ratio,
// and no scale with that error has fewer levels.

const max_power = 0xffff_ffff

pub type Permille = Int where 1 <= it <= 999

pub data Tolerance {
  // Power above the ceiling comes back within this many thousandths of itself.
  error_permille: Permille,
  // Power at or under this is background, and comes back as some power that's also at or under it.
  noise_ceiling: u32 = 0,
}

// Whether `decoded` is within the stated error of `original`.
pub fn Tolerance.allows(self, original: u32, decoded: u32) -> Bool {
  if original <= @noise_ceiling { return decoded <= @noise_ceiling }
  1000 * (Int(decoded) - Int(original)).abs() <= @error_permille * Int(original)
}

// Each power from `low` to `high` is rounded to `value`.
pub data Bucket { low: u32, value: u32, high: u32 } where low <= value <= high

// The finest scale has under 9,000 levels.
pub type Level = u16

pub type Scale { pub readonly tolerance: Tolerance, pub readonly buckets: List<Bucket> }
  claim @buckets.size >= 1 and @buckets[@buckets.size - 1].high == max_power
  claim is_start_of_scale(@buckets, @tolerance)

// The buckets begin with the background and leave no gaps, and both ends of each later one are
// within the error.
spec fn is_start_of_scale(buckets: [Bucket], tolerance: Tolerance) -> Bool {
  buckets.size >= 1
    and buckets[0].low == 0
    and buckets[0].high == tolerance.noise_ceiling
    and every level in 1..buckets.size {
      buckets[level].low == buckets[level - 1].high + 1
        and buckets[level].low > tolerance.noise_ceiling
        and is_narrow(buckets[level], tolerance.error_permille)
    }
}

spec fn is_narrow(bucket: Bucket, error: Int) -> Bool {
  1000 * (bucket.value - bucket.low) <= error * bucket.low
    and 1000 * (bucket.high - bucket.value) <= error * bucket.high
}

pub fn Scale.new(tolerance: Tolerance) -> Scale {
  claim result.tolerance == tolerance

  var buckets: List<Bucket> = [Bucket { low: 0, value: 0, high: tolerance.noise_ceiling }]
  var high = tolerance.noise_ceiling
  while high < max_power {
    invariant high == buckets[buckets.size - 1].high and high >= tolerance.noise_ceiling

    bucket = widest_bucket(high + 1, tolerance.error_permille)
    buckets.push(bucket)
    high = bucket.high
  }

  Scale { tolerance, buckets }
}

fn widest_bucket(low: u32, error: Permille) -> Bucket {
  claim result.low == low and is_narrow(result, error)

  value = min(Int(low) + Int(low) * error / 1000, max_power)
  high = min(value * 1000 / (1000 - error), max_power)
  Bucket { low, value: u32(value), high: u32(high) }
}

// Finds a power's level in constant time. Powers that have the same width and leading bits share a
// slot, which holds the level of the lowest of them.
pub type LevelFinder { pub readonly scale: Scale, precision: Precision, slots: List<Level> }
  claim @scale.buckets.size <= 1 << 16
  claim @slots.size > slot_of(max_power, @precision)
  // A slot's level is never past that of any power in the slot.
  claim every slot, level in @slots {
    level < @scale.buckets.size
      and (level == 0 or slot_of(@scale.buckets[level - 1].high, @precision) < slot)
  }

// How many bits after the leading one choose a slot.
type Precision = Int where 0 <= it <= 9

pub fn LevelFinder.new(take scale: Scale) -> LevelFinder {
  // This makes a slot about as narrow as a bucket, so few slots reach into a third one.
  precision = (500 / scale.tolerance.error_permille).bit_width()
  var slots = List<Level>()
  for level, bucket in scale.buckets {
    slots.grow_to(slot_of(bucket.high, precision) + 1, u16(level))
  }

  LevelFinder { scale, precision, slots }
}

pub inline fn LevelFinder.level_of(self, power: u32) -> Level {
  claim never panics
  claim result < @scale.buckets.size
  claim @scale.buckets[result].low <= power <= @scale.buckets[result].high

  proof slots_are_in_order(power, max_power, @precision)
  var level = Int(@slots[slot_of(power, @precision)])
  prove if level > 0 { @scale.buckets[level - 1].high < power } by {
    slots_are_in_order(power, @scale.buckets[level - 1].high, @precision)
  }

  // The first step is as likely as not, so it's taken without a branch.
  level += Int(power > @scale.buckets[level].high)
  while power > @scale.buckets[level].high { level += 1 }
  u16(level)
}

inline fn slot_of(power: u32, precision: Precision) -> Size {
  dropped = max(power.bit_width() - precision - 1, 0)
  (dropped << precision) + Int(power >> dropped)
}

proof fn slots_are_in_order(a: u32, b: u32, precision: Precision) {
  // With the precision fixed, each shift depends on the power's width alone.
  claim if a <= b { slot_of(a, precision) <= slot_of(b, precision) } by { cases precision }
}

// Rounding any power that isn't background keeps it within the stated error.
pub proof fn rounding_is_within_error(finder: LevelFinder, power: u32) {
  require power > finder.scale.tolerance.noise_ceiling

  claim if finder.level_of(power) returns level {
    1000 * (Int(finder.scale.buckets[level].value) - power).abs()
      <= finder.scale.tolerance.error_permille * power
  }
}
