test "it visits each match once, in order, at any size" (pattern: [Bool; 64]) {
  for size in 0..=span {
    var visited = List<Int>()
    for index in set_bits(mask_of(size, k => pattern[k])) { visited.push(index) }
    expect visited == List.filled_by(size, index => index).filter(index => pattern[index])
  }
}
