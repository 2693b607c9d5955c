// A grid of echo power, by distance and speed.

// The number of cells along one side. A snapshot stores it in 16 bits.
pub type Extent = Int where 1 <= it <= 65_535

// `power` has a row for each distance, nearest first, with a cell for each speed. Power is linear,
// and not in decibels.
pub data Grid { distances: Extent, speeds: Extent, power: List<u32> }
  where power.size == distances * speeds

pub data Cell { distance: Size, speed: Size }

pub data BadShape { distances: Int, speeds: Int, cells: Size }

BadShape is Shown {
  fn text(self) -> Text {
    "{@cells} cells don't make a grid of {@distances} by {@speeds}, with sides from 1 to 65,535"
  }
}

pub fn Grid.new(distances: Int, speeds: Int, take power: List<u32>) -> Grid fails BadShape {
  if Extent.of(distances) is some(rows)
      and Extent.of(speeds) is some(columns)
      and power.size == rows * columns {
    return Grid { distances: rows, speeds: columns, power }
  }

  fail BadShape { distances, speeds, cells: power.size }
}

pub fn Grid.at(self, cell: Cell) -> u32 {
  require cell.distance < @distances, cell.speed < @speeds

  @power[cell.distance * @speeds + cell.speed]
}

pub fn Grid.row(self, distance: Int) -> [u32] {
  require 0 <= distance < @distances
  claim result.size == @speeds

  @power[distance * @speeds..(distance + 1) * @speeds]
}

// Asks for a row to be brought into the cache, if there is such a row.
pub inline fn Grid.prefetch_row(self, distance: Size) {
  if distance >= @distances { return }
  for speed in 0..@speeds by 16 { @power.prefetch(distance * @speeds + speed) }
}

// These indexes of cells are in the grid and in order, and none is there twice.
pub spec fn are_in_order(cells: [Size], size: Int) -> Bool {
  (every cell in cells { cell < size }) and every i in 1..cells.size { cells[i - 1] < cells[i] }
}
