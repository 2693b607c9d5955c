// A logarithmic scale of power, which is all that decides how far a value may move.
//
// Each level stands for a bucket of powers. Each distance may have its own noise ceiling, but they
// all share one scale, so level 0 is from 0 to the lowest of those ceilings. Each bucket after that
// is as wide as the error allows, so their widths grow by a constant ratio, and no scale with that
// error has fewer levels.
import ./tolerance { Permille }

const max_power = 0xffff_ffff

// Each power from `low` to `high` is rounded to `value`.
pub data Bucket { low: u32, value: u32, high: u32 } where low <= value <= high

pub type Level = u16

// The finest scale has under 9,000 levels. This many is easier to prove, and two still add up in a
// Level.
pub const most_levels = 24_000

pub type Scale {
  pub readonly error: Permille,
  pub readonly lowest_ceiling: u32,
  pub readonly buckets: List<Bucket>,
}
  claim @buckets.size >= 1 and @buckets[@buckets.size - 1].high == max_power
  claim is_start_of_scale(@buckets, @error, @lowest_ceiling)
  claim @buckets.size <= most_levels
  claim are_widest(@buckets, @error)

// The buckets begin with the background and leave no gaps, and both ends of each later one are
// within the error.
spec fn is_start_of_scale(buckets: [Bucket], error: Permille, lowest_ceiling: u32) -> Bool {
  buckets.size >= 1
    and buckets[0].low == 0
    and buckets[0].high == lowest_ceiling
    and every level in 1..buckets.size {
      buckets[level].low == buckets[level - 1].high + 1
        and buckets[level].low > lowest_ceiling
        and is_narrow(buckets[level], error)
    }
}

spec fn is_narrow(bucket: Bucket, error: Int) -> Bool {
  1000 * (bucket.value - bucket.low) <= error * bucket.low
    and 1000 * (bucket.high - bucket.value) <= error * bucket.high
}

// Each bucket's value is as high as the error allows, and so is its end.
spec fn are_widest(buckets: [Bucket], error: Permille) -> Bool {
  opaque
  every level, bucket in buckets {
    if level == 0 { bucket.value == 0 } else { is_widest(bucket, error) }
  }
}

spec fn is_widest(bucket: Bucket, error: Permille) -> Bool {
  bucket.value == min(bucket.low + bucket.low * error / 1000, max_power)
    and bucket.high == min(bucket.value * 1000 / (1000 - error), max_power)
}

pub fn Scale.new(error: Permille, lowest_ceiling: u32) -> Scale {
  claim never panics
  claim result.error == error and result.lowest_ceiling == lowest_ceiling

  var buckets: List<Bucket> = [Bucket { low: 0, value: 0, high: lowest_ceiling }]
  var high = lowest_ceiling
  while high < max_power {
    invariant high == buckets[buckets.size - 1].high and high >= lowest_ceiling
    invariant buckets.size <= steps_to(high + 1) and are_widest(buckets, error)

    bucket = widest_bucket(high + 1, error)
    proof steps_grow(high + 1, bucket.high + 1)
    buckets.push(bucket)
    high = bucket.high
  }

  Scale { error, lowest_ceiling, buckets }
}

// How many steps it takes to get from 0 to a power, at 1,024 steps for each doubling.
spec fn steps_to(power: Int) -> Int {
  if power < 2048 { power } else { 1024 + steps_to(power / 2) }
}

spec fn step_at(power: Int) -> Int {
  claim 1 <= result <= max(power / 1024, 1)

  if power < 2048 { 1 } else { 2 * step_at(power / 2) }
}

// A bucket is at least a step wide.
proof fn steps_grow(low: Int, next: Int) {
  require 1 <= low < next <= 1 << 32, next >= min(low + step_at(low), 1 << 32)
  claim steps_to(next) > steps_to(low)

  if next >= low + step_at(low) { steps_are_in_order(low, next) } else { last_step_counts(low, 32) }
}

proof fn steps_are_in_order(low: Int, next: Int) {
  require 0 <= low, next >= low + step_at(low)
  decreases next
  claim steps_to(next) > steps_to(low)

  if low >= 2048 {
    steps_are_in_order(low / 2, next / 2)
  } else if next >= 2048 {
    steps_are_in_order(1023, next / 2)
  }
}

proof fn last_step_counts(low: Int, bits: Int) {
  require 11 <= bits <= 32, 0 <= low < 1 << bits
  decreases bits
  claim steps_to(1 << bits) > steps_to(low)

  if low >= 2048 { last_step_counts(low / 2, bits - 1) } else { steps_are_in_order(low, 1 << bits) }
}

fn widest_bucket(low: u32, error: Permille) -> Bucket {
  claim result.low == low and is_narrow(result, error) and is_widest(result, error)
  claim result.high >= min(low + low / 1000, max_power)

  value = min(Int(low) + Int(low) * error / 1000, max_power)
  high = min(value * 1000 / (1000 - error), max_power)
  Bucket { low, value: u32(value), high: u32(high) }
}

// Finds a power's level in constant time.
//
// A power's *key* is its bits as a float, which rise with it. Keys that have the same leading bits
// share a slot, and no slot holds the start of two buckets. Adding a slot's entry to a key leaves a
// level in those leading bits, with a carry into them if the key has reached that start.
pub type LevelFinder {
  pub readonly scale: Scale,
  pub readonly shift: Shift,
  pub readonly slots: List<u32>,
}

// How many of a key's bits don't choose its slot.
pub type Shift = Int where 14 <= it <= 23

// Silence counts as a half, so that the keys start from 0.
pub inline fn key_of(power: u32) -> u32 {
  max(F32(power).bits(), F32(0.5).bits()) - F32(0.5).bits()
}

pub fn LevelFinder.new(take scale: Scale) -> LevelFinder {
  claim never panics
  claim result.scale == scale and result.slots.size >= 1

  // This makes a slot narrower than a bucket.
  shift = 23 - (500 / scale.error).bit_width()
  width = u32(1) << shift
  var slots = List.filled(Int(key_of(max_power) >> shift) + 1, u32(0))
  for bucket in scale.buckets[1..] {
    key = key_of(bucket.low)
    if edit slots.get(key >> shift) is some(carry) { carry = width - (key & (width - 1)) }
  }

  // An entry is added modulo 2^32, and takes away its own slot's number.
  var base = u32(0)
  for edit slot in slots {
    carry = slot
    slot = base +% carry
    base -%= if carry == 0 { width } else { 0 }
  }

  LevelFinder { scale, shift, slots }
}

// It searches the buckets each time, which is quicker if there are only a few powers to look up.
pub fn LevelFinder.without_slots(take scale: Scale) -> LevelFinder {
  LevelFinder { scale, shift: 23, slots: [] }
}

pub inline fn LevelFinder.level_of(self, power: u32) -> Size {
  claim never panics
  claim result < @scale.buckets.size
  claim @scale.buckets[result].low <= power <= @scale.buckets[result].high

  // The slots only propose a level, and the buckets decide.
  (key, buckets) = (key_of(power), @scale.buckets[..])
  if @slots.get(key >> @shift) is some(slot) {
    level = Int((slot +% key) >> @shift)
    if level < buckets.size and buckets[level].low <= power <= buckets[level].high { return level }
  }

  @scale.search(power)
}

pub inline fn LevelFinder.bucket_of(self, power: u32) -> Bucket {
  claim never panics
  claim result == @scale.bucket_for(power)

  level = @level_of(power)
  proof bucket_is_unique(@scale, level, power)
  @scale.buckets[level]
}

fn Scale.search(self, power: u32) -> Size {
  var low = 0, high = @buckets.size - 1
  while low < high {
    middle = (low + high) / 2
    if power > @buckets[middle].high { low = middle + 1 } else { high = middle }
  }

  low
}

// No power is in two buckets.
proof fn buckets_are_in_order(scale: Scale, first: Int, later: Int) {
  require 0 <= first < later < scale.buckets.size
  decreases later
  claim scale.buckets[first].high < scale.buckets[later].low

  if first < later - 1 { buckets_are_in_order(scale, first, later - 1) }
}

// The power is in this level's bucket.
pub spec fn Scale.has(self, level: Int, power: Int) -> Bool {
  0 <= level < @buckets.size and @buckets[level].low <= power <= @buckets[level].high
}

// The bucket that has this power.
pub spec fn Scale.bucket_for(self, power: u32) -> Bucket {
  opaque

  claim result.low <= power <= result.high

  @buckets[@level_under(power, @buckets.size - 1)]
}

spec fn Scale.level_under(self, power: u32, level: Int) -> Int {
  require 0 <= level < @buckets.size, power <= @buckets[level].high
  claim @has(result, power)

  if @buckets[level].low <= power { level } else { @level_under(power, level - 1) }
}

pub proof fn bucket_is_unique(scale: Scale, level: Int, power: u32) {
  require scale.has(level, power)
  claim scale.bucket_for(power) == scale.buckets[level]

  found = scale.level_under(power, scale.buckets.size - 1)
  if found < level { buckets_are_in_order(scale, found, level) }
  if level < found { buckets_are_in_order(scale, level, found) }
}

// Two powers in one bucket are on the same side of any bucket's end.
pub proof fn bucket_is_on_one_side(scale: Scale, level: Int, other: u32) {
  require 0 <= level < scale.buckets.size

  (bucket, end) = (scale.buckets[level], scale.bucket_for(other).high)
  claim bucket.high <= end or end < bucket.low

  found = scale.level_under(other, scale.buckets.size - 1)
  if found < level { buckets_are_in_order(scale, found, level) }
  if level < found { buckets_are_in_order(scale, level, found) }
}

// A bucket's value is within the stated error of any power in it.
pub proof fn value_is_within_error(scale: Scale, level: Int, power: u32) {
  require scale.has(level, power)
  claim (level == 0) == (power <= scale.lowest_ceiling)
  claim level == 0 or 1000 * (Int(scale.buckets[level].value) - power).abs() <= scale.error * power
}

// Since buckets are as wide as they can be, no other has a value that's within the error of a
// power. The exception is a last one whose value was cut off.
pub proof fn close_value_has_power(scale: Scale, level: Int, power: u32) {
  (error, last) = (scale.error, scale.buckets.size - 1)

  require 0 <= level <= last, power > scale.lowest_ceiling
  require 1000 * (Int(scale.buckets[level].value) - power).abs() <= error * power
  require level < last or power >= scale.buckets[last].low

  claim level >= 1 and scale.has(level, power)

  unfold are_widest(scale.buckets, error)
  bucket = scale.buckets[level]
  if 1 <= level < last { prove bucket.high < scale.buckets[level + 1].low }
}
