test "it visits each match once, in order, at any size" (pattern: [Bool; 140]) {
  power = pattern.map(matches => 7 + u32(matches))
  for size in 0..=140 {
    var visited = List<Int>()
    each_over(power[..size], 7, index => visited.push(index))
    expect visited == List.filled_by(size, index => index).filter(index => pattern[index])
  }
}
