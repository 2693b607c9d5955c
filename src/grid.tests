test "a grid has a row for each distance" {
  grid = Grid.new(2, 3, [1, 2, 3, 4, 5, 6])
  expect grid.row(1) == [4, 5, 6]
  expect grid.at(Cell { distance: 1, speed: 0 }) == 4
}

test "a shape that's empty, too long or not the size of the data is refused" {
  expect Grid.new(2, 3, [1, 2, 3]) fails BadShape { distances: 2, speeds: 3, cells: 3 }
  expect Grid.new(0, 0, []) fails BadShape { .. }
  expect Grid.new(-1, -1, [7]) fails BadShape { .. }
  expect Grid.new(1, 65_536, List.filled(65_536, u32(0))) fails BadShape { .. }
}
