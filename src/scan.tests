test "it visits each match once, in order, at any size" (pattern: [Bool; 70]) {
  for size in 0..=70 {
    var visited = List<Int>()
    each_where(size, index => pattern[index], index => visited.push(index))
    expect visited == List.filled_by(size, index => index).filter(index => pattern[index])
  }
}
