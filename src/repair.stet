// Restores cells of a rounded grid to their exact power, until the detector flags the same cells in
// it as in the original.
//
// A cell is *wrong* if it's flagged in only one of the two. Restoring it or a neighbor mends that,
// but moves the margins of the cells nearby, so those that become wrong are queued in turn. This
// can't go in circles, since a restored cell stays exact, and a cell whose whole window is exact is
// right.
import cpu/simd512
import ./detector { Detector, Threshold, Window }
import ./grid { Grid }
import ./scan
import ./sweep { Sweep }

// How many times over the repairs may cover the grid, where each repair covers one window. This
// keeps the time in proportion to the grid's size, whatever is in it.
pub type Effort = u16

pub data Repairs {
  // The indexes of the cells that have to be exact, in order.
  cells: List<Size>,
  // Whether the effort ran out, so that every cell is exact.
  fell_back: Bool,
}

// Returns the cells of `rounded` that have to be restored, which include any detection at or under
// the ceiling.
pub fn repair(
  original: Grid,
  take rounded: Grid,
  detector: Detector,
  noise_ceiling: u32,
  effort: Effort,
) -> Repairs {
  require rounded.distances == original.distances, rounded.speeds == original.speeds

  var flags = List.filled(original.power.size, false), restored = List<Size>()
  flag(original, detector, edit flags, cell => {
    // A detection is never flattened, however faint it is.
    if original.power[cell] <= noise_ceiling and rounded.power[cell] != original.power[cell] {
      rounded.power[cell] = original.power[cell]
      restored.push(cell)
    }
  })

  var repairer = Repairer.new(original.power, rounded, flags, detector)
  var repairs_left = Int(effort) * original.power.size / repairer.window.area()
  while repairer.next_wrong_cell() is some(cell) {
    decreases repairs_left

    if repairs_left == 0 {
      restored.append(repairer.inexact_cells())
      return Repairs { cells: restored.sorted(), fell_back: true }
    }

    culprit = repairer.culprit_for(cell)
    repairer.restore(culprit)
    restored.push(culprit)
    repairs_left -= 1
  }

  Repairs { cells: restored.sorted(), fell_back: false }
}

// Sets the flag of each cell that the detector flags, and calls visit with it.
simd fn flag(grid: Grid, detector: Detector, edit flags: [Bool], visit: fn(Size)) {
  simd512.enable()
  var sweep = Sweep.new(detector, grid)
  for distance in 0..grid.distances {
    sweep.next_row(grid)
    sweep.each_flagged(grid.row(distance), speed => {
      flags[distance * grid.speeds + speed] = true
      visit(distance * grid.speeds + speed)
    })
  }
}

type Repairer {
  window: Window,
  threshold: Threshold,
  original: [u32],
  // Which cells the detector flags in the original.
  flags: List<Bool>,
  // The grid as it would be decoded so far, and its margins.
  power: List<u32>,
  margins: List<Int>,
  // Every wrong cell is in the queue, and none is there twice.
  queue: List<Size>,
  is_queued: List<Bool>,
}

fn Repairer.new(
  original: [u32],
  take rounded: Grid,
  take flags: List<Bool>,
  detector: Detector,
) -> Repairer {
  var sweep = Sweep.new(detector, rounded), margins = List.filled(original.size, 0)
  for start in 0..original.size by rounded.speeds {
    sweep.next_row(rounded)
    for speed in 0..rounded.speeds {
      margins[start + speed] = sweep.margin(speed, rounded.power[start + speed])
    }
  }

  var repairer = Repairer {
    window: Window.new(detector, rounded),
    threshold: detector.threshold_percent,
    original,
    flags,
    power: take rounded.power,
    margins,
    queue: [],
    is_queued: List.filled(original.size, false),
  }

  repairer.queue_wrong_cells(0, original.size)
  repairer
}

fn Repairer.is_wrong(self, cell: Size) -> Bool { (@margins[cell] > 0) != @flags[cell] }

simd fn Repairer.queue_wrong_cells(edit self, start: Size, end: Size) {
  (margins, flags) = (@margins[start..end], @flags[start..end])
  scan.each_where(
    end - start,
    i => (margins[i] > 0) != flags[i],
    i => {
      if not @is_queued[start + i] {
        @is_queued[start + i] = true
        @queue.push(start + i)
      }
    },
  )
}

// A cell leaves the queue only once it's right, since it may need several repairs.
fn Repairer.next_wrong_cell(edit self) -> Size? {
  while @queue.last() is some(cell) {
    if @is_wrong(cell) { return cell }
    @is_queued[cell] = false
    _ = @queue.pop()
  }

  none
}

// What has to be added to a cell to make it exact.
fn Repairer.error_at(self, cell: Size) -> Int { Int(@original[cell]) - Int(@power[cell]) }

// Returns the cell whose restoring would move a wrong cell's margin furthest the right way.
fn Repairer.culprit_for(self, cell: Size) -> Size {
  direction = if @flags[cell] { 1 } else { -1 }
  var culprit = cell, best_gain = direction * @error_at(cell) * 100 * @window.neighbor_count(cell)
  @window.each_run(cell, (start, end) => {
    for neighbor in start..end {
      gain = -direction * @error_at(neighbor) * @threshold
      if gain > best_gain { (culprit, best_gain) = (neighbor, gain) }
    }
  })

  // The gains add up to the gap between the margin and the original's, so one of them is positive.
  if best_gain <= 0 { panic("a wrong cell has nothing in its window to restore") }
  culprit
}

fn Repairer.restore(edit self, cell: Size) {
  error = @error_at(cell)
  @power[cell] = @original[cell]
  @margins[cell] += error * 100 * @window.neighbor_count(cell)
  @queue_wrong_cells(cell, cell + 1)

  window = @window
  window.each_run(cell, (start, end) => {
    for neighbor in start..end { @margins[neighbor] -= error * @threshold }
    @queue_wrong_cells(start, end)
  })
}

fn Repairer.inexact_cells(self) -> List<Size> {
  var cells = List<Size>()
  for cell, power in @power {
    if power != @original[cell] { cells.push(cell) }
  }

  cells
}
