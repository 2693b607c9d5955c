import ./tolerance { Tolerance }

test "a scale, worked by hand" {
  // 110 is a tenth over 100, and 122 is the most that it's no more than a tenth under.
  buckets = Scale.new(100, 99).buckets
  expect buckets[0].high == 99
  expect buckets[1] == Bucket { low: 100, value: 110, high: 122 }
  expect buckets[2] == Bucket { low: 123, value: 135, high: 150 }
}

test "every error's scale covers all powers, in fewer than 9,000 levels" {
  for error_permille in 1..=999 {
    buckets = Scale.new(error_permille, 0).buckets
    expect buckets.size < 9000 and buckets.last()?.high == u32.max_value()
  }
}

test "a ceiling at the top makes everything background" {
  finder = LevelFinder.new(Scale.new(1, max_power))
  expect finder.scale.buckets.size == 1 and finder.level_of(max_power) == 0
}

test "both ends of each bucket are found, and are within the error" (drawn: Tolerance) {
  tolerance = drawn.with_ceiling(drawn.noise_ceiling)
  scale = Scale.new(tolerance.error_permille, tolerance.noise_ceiling)
  finder = if each(true, false) { LevelFinder.new(scale) } else { LevelFinder.without_slots(scale) }
  for level, bucket in finder.scale.buckets {
    for power in [bucket.low, bucket.high] {
      expect finder.level_of(power) == level and tolerance.allows(power, bucket.value)
    }
  }
}

test "the slots alone give the level of any power whose key is exact" {
  set_time_limit(120s)
  for error_permille in 1..=999 {
    noise_ceiling = [u32(0), 2, 1000][error_permille % 3]
    LevelFinder { scale, shift, slots } = LevelFinder.new(Scale.new(error_permille, noise_ceiling))
    for level, bucket in scale.buckets {
      for power in [bucket.low, bucket.high] {
        key = key_of(power)
        if power < 1 << 24 { expect (slots[key >> shift] +% key) >> shift == level }
      }
    }
  }
}
