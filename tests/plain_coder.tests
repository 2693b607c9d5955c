// A slow, obvious coder for both versions of the format, which calls none of the package's code.
// The package has to write the same bytes, and read any bytes the same way.
import crc
import ../src/detector { Detector }
import ../src/grid { Grid }
import ../src/tolerance { Tolerance }
import ./plain

pub data Answer { bytes: List<u8>, repaired_cells: Int, fell_back: Bool }

pub fn encode(grid: Grid, detector: Detector, tolerance: Tolerance, effort: Int) -> Answer {
  ceilings = ceilings_of(grid, tolerance)
  buckets = buckets_of(tolerance.error_permille, ceilings)
  floors = List.filled_by(grid.distances, row => floor_of(grid, row, ceilings[row]))
  levels = List.filled_by(grid.power.size, cell => {
    if grid.power[cell] <= ceilings[cell / grid.speeds] {
      0
    } else {
      level_of(grid.power[cell], buckets)
    }
  })

  rounded = expand(ceilings, floors, levels, grid.speeds, buckets)
  (power, fell_back) = repair(grid, rounded, detector, ceilings, effort)
  exact = indexes(power.size).filter(cell => power[cell] != rounded[cell])

  var bits = Bits {}
  if tolerance.multiple_percent is not none {
    bits.put_series(
      "step",
      ceilings.map(ceiling => step_powers.find(ceiling) else panic("no step")),
    )
  }

  bits.put_series("floor", floors)
  if levels[0] != 0 { bits.put_number("background", 0) }
  var at = 0
  for run in levels.chunks_by(level => level == 0) {
    if run[0] == 0 {
      bits.put_number("background", run.size - Int(at > 0))
    } else {
      bits.put_number("echoes", run.size - 1)
      for cell in at..at + run.size {
        guess = guess_at(levels, cell, grid.speeds)
        bits.put_number("level {guess.bit_width()}", fold(levels[cell] - 1, guess))
      }
    }

    at += run.size
  }

  bits.put_number("count", exact.size)
  var next = 0
  for cell in exact {
    bucket = range_of(levels[cell], ceilings[cell / grid.speeds], buckets)
    bits.put_number("gap", cell - next)
    bits.put(power[cell] - bucket.low, (bucket.high - bucket.low).bit_width())
    next = cell + 1
  }

  is_raw = bits.bytes.size >= 4 * power.size
  var bytes = header(grid.distances, grid.speeds, detector, tolerance, is_raw)
  if is_raw { bytes.put_le32s(grid.power, cell => cell) } else { bytes.extend(bits.bytes) }
  bytes.put_le32(crc.crc32(0, bytes))
  Answer { bytes, repaired_cells: exact.size, fell_back }
}

// The snapshot of a grid whose powers are all 0, which may be too large to make.
pub fn blank(distances: Int, speeds: Int, detector: Detector, tolerance: Tolerance) -> List<u8> {
  var bits = Bits {}
  if tolerance.multiple_percent is not none { bits.put_series("step", List.filled(distances, 0)) }
  bits.put_series("floor", List.filled(distances, 0))
  bits.put_number("background", distances * speeds)
  bits.put_number("count", 0)

  var bytes = header(distances, speeds, detector, tolerance, false) + bits.bytes
  bytes.put_le32(crc.crc32(0, bytes))
  bytes
}

pub data Cells { power: List<u32>, ceilings: List<u32> }

// Returns what a payload holds, or none if it's malformed.
pub fn read_payload(bytes: [u8], distances: Int, speeds: Int, tolerance: Tolerance) -> Cells? {
  var bits = Bits { bytes: bytes.list() }
  var ceilings = List.filled(distances, Int(tolerance.noise_ceiling))
  if tolerance.multiple_percent is not none {
    for row, step in try bits.get_series("step", distances) {
      ceilings[row] = try step_powers.get(step)
      if ceilings[row] > tolerance.noise_ceiling { return none }
    }
  }

  buckets = buckets_of(tolerance.error_permille, ceilings)
  floors = try bits.get_series("floor", distances)
  count = distances * speeds
  var levels = List<Int>()
  while levels.size < count {
    background = Int(levels.size > 0) + (try bits.get_number("background"))
    if levels.size + background > count { return none }
    levels.grow_by(background, 0)
    if levels.size == count { break }

    for _ in 0..=(try bits.get_number("echoes")) {
      guess = guess_at(levels, levels.size, speeds)
      level = 1 + unfold(try bits.get_number("level {guess.bit_width()}"), guess)
      if level >= buckets.size or levels.size == count { return none }
      levels.push(level)
    }
  }

  var power = expand(ceilings, floors, levels, speeds, buckets), next = 0
  for _ in 0..(try bits.get_number("count")) {
    cell = next + (try bits.get_number("gap"))
    bucket = range_of(try levels.get(cell), ceilings[cell / speeds], buckets)
    power[cell] = bucket.low + (try bits.get((bucket.high - bucket.low).bit_width()))
    if power[cell] > bucket.high { return none }
    next = cell + 1
  }

  padding = 8 * bytes.size - bits.position
  if padding >= 8 or bits.get(padding) != 0 { return none }
  Cells { power: power.map(cell => u32(cell)), ceilings: ceilings.map(ceiling => u32(ceiling)) }
}

pub fn ceilings_of(grid: Grid, tolerance: Tolerance) -> List<Int> {
  List.filled_by(grid.distances, row => {
    multiple = tolerance.multiple_percent else return Int(tolerance.noise_ceiling)
    aim = plain.aim(grid, row, multiple, tolerance.noise_ceiling)
    step_powers[step_powers.partition_point(power => power <= aim) - 1]
  })
}

const step_powers: List<Int> = four_bit_powers()

// Every power that has at most four significant bits, in order.
fn four_bit_powers() -> List<Int> {
  var powers = indexes(16)
  while powers.size < 240 { powers.push(2 * powers[powers.size - 8]) }
  powers
}

fn indexes(count: Int) -> List<Int> { List.filled_by(count, index => index) }

fn header(
  distances: Int,
  speeds: Int,
  detector: Detector,
  tolerance: Tolerance,
  is_raw: Bool,
) -> List<u8> {
  var bytes: List<u8> = ['P', 'R', 'S', if tolerance.multiple_percent is none { 1 } else { 2 }]
  bytes.put_le16s([distances, speeds], side => u16(side))
  for band in [detector.distance, detector.speed] {
    bytes.extend([u8(band.guard), u8(band.training)])
  }

  bytes.put_le32(u32(detector.threshold_percent))
  bytes.put_le32(tolerance.noise_ceiling)
  bytes.put_le16(u16(tolerance.error_permille))
  bytes.push(u8(Int(detector.wraps_speed) + 2 * Int(is_raw)))
  if tolerance.multiple_percent is some(multiple) { bytes.put_le16(u16(multiple)) }
  bytes
}

type Bucket { low: Int, value: Int, high: Int }

fn buckets_of(error: Int, ceilings: [Int]) -> List<Bucket> {
  top = Int(u32.max_value())
  var buckets: List<Bucket> = [Bucket { low: 0, value: 0, high: ceilings.sorted()[0] }]
  while buckets[buckets.size - 1].high < top {
    low = buckets[buckets.size - 1].high + 1
    value = min(low + low * error / 1000, top)
    buckets.push(Bucket { low, value, high: min(value * 1000 / (1000 - error), top) })
  }

  buckets
}

fn level_of(power: Int, buckets: [Bucket]) -> Int {
  buckets.partition_point(bucket => bucket.high < power)
}

// What an exact cell is stored in. The levels up to the ceiling's own count as one.
fn range_of(level: Int, ceiling: Int, buckets: [Bucket]) -> Bucket {
  edge = level_of(ceiling, buckets)
  if level <= edge { Bucket { low: 0, value: 0, high: buckets[edge].high } } else { buckets[level] }
}

fn floor_of(grid: Grid, row: Int, ceiling: Int) -> Int {
  background = grid.power[row * grid.speeds..][..grid.speeds].filter(power => power <= ceiling)
  (total, full) = (background.sum(power => Int(power)), background.size * ceiling)
  if total == 0 { 0 } else { (255 * total + full / 2) / full }
}

fn expand(
  ceilings: [Int],
  floors: [Int],
  levels: [Int],
  speeds: Int,
  buckets: [Bucket],
) -> List<Int> {
  List.filled_by(levels.size, cell => {
    if levels[cell] > 0 {
      buckets[levels[cell]].value
    } else {
      (ceilings[cell / speeds] * floors[cell / speeds] + 127) / 255
    }
  })
}

// Returns the repaired powers, and whether the effort ran out. Which cells are restored depends on
// the order of the queue, and so on that of the neighbors.
fn repair(
  grid: Grid,
  take power: List<Int>,
  detector: Detector,
  ceilings: [Int],
  effort: Int,
) -> (List<Int>, Bool) {
  (original, threshold) = (grid.power.map(cell => Int(cell)), detector.threshold_percent)
  cells = indexes(power.size)
  windows = cells.map(cell => neighbors_of(grid, detector, cell))
  flags = cells.map(cell => is_flagged(original, cell, windows[cell], threshold))
  for cell in cells {
    if flags[cell] and original[cell] <= ceilings[cell / grid.speeds] {
      power[cell] = original[cell]
    }
  }

  height = min(2 * (detector.distance.guard + detector.distance.training) + 1, grid.distances)
  width = min(2 * (detector.speed.guard + detector.speed.training) + 1, grid.speeds)
  var repairs_left = effort * power.size / (height * width)
  var queue = cells.filter(cell => is_flagged(power, cell, windows[cell], threshold) != flags[cell])
  while queue.last() is some(cell) {
    if is_flagged(power, cell, windows[cell], threshold) == flags[cell] {
      _ = queue.pop()
      continue
    }

    if repairs_left == 0 { return (original, true) }
    repairs_left -= 1

    direction = if flags[cell] { 1 } else { -1 }
    var culprit = cell, best = direction * (original[cell] - power[cell]) * 100 * windows[cell].size
    for other in windows[cell] {
      gain = direction * (power[other] - original[other]) * threshold
      if gain > best { (culprit, best) = (other, gain) }
    }

    power[culprit] = original[culprit]
    for other in [culprit].list() + windows[culprit] {
      if is_flagged(power, other, windows[other], threshold) != flags[other] {
        queue.push_unique(other)
      }
    }
  }

  (power, false)
}

fn is_flagged(power: [Int], cell: Int, neighbors: [Int], threshold: Int) -> Bool {
  100 * neighbors.size * power[cell] > threshold * neighbors.sum(other => power[other])
}

// Lists a row at a time. In each stretch of a row, the cells that wrap around come last.
fn neighbors_of(grid: Grid, detector: Detector, cell: Int) -> List<Int> {
  Detector { distance, speed, wraps_speed, .. } = detector
  (row, column, speeds) = (cell / grid.speeds, cell % grid.speeds, grid.speeds)
  (rows, columns) = (distance.guard + distance.training, speed.guard + speed.training)
  left = if wraps_speed { min(columns, (speeds - 1) / 2) } else { columns }
  right = if wraps_speed { min(columns, speeds / 2) } else { columns }
  var found = List<Int>()
  for other in max(row - rows, 0)..min(row + rows + 1, grid.distances) {
    stretches: List<(Int, Int)> = if (other - row).abs() > distance.guard {
      [(-left, right + 1)]
    } else {
      [(-left, -speed.guard), (speed.guard + 1, right + 1)]
    }

    for (first, end) in stretches {
      for at in column + first..column + end {
        if 0 <= at < speeds { found.push(other * speeds + at) }
      }

      for at in column + first..column + end {
        if wraps_speed and not (0 <= at < speeds) {
          found.push(other * speeds + at.floor_mod(speeds))
        }
      }
    }
  }

  found
}

fn guess_at(levels: [Int], cell: Int, speeds: Int) -> Int {
  max(((levels.get(cell - 1) else 0) + (levels.get(cell - speeds) else 0)) / 2 - 1, 0)
}

fn fold(value: Int, guess: Int) -> Int {
  if value > 2 * guess { return value }
  if value < guess { 2 * (guess - value) - 1 } else { 2 * (value - guess) }
}

fn unfold(code: Int, guess: Int) -> Int {
  if code > 2 * guess { return code }
  if code % 2 == 1 { guess - (code + 1) / 2 } else { guess + code / 2 }
}

// Writes or reads a bit at a time, and keeps a Rice model for each kind of number.
type Bits { bytes: List<u8> = [], position: Int = 0, means: Map<Text, Int> = Map() }

fn Bits.put(edit self, number: Int, width: Int) {
  for bit in 0..width {
    if @position % 8 == 0 { @bytes.push(0) }
    @bytes[@position / 8] |= u8(((number >> bit) & 1) << (@position % 8))
    @position += 1
  }
}

fn Bits.get(edit self, width: Int) -> Int? {
  var number = 0
  for bit in 0..width {
    number |= Int(((try @bytes.get(@position / 8)) >> (@position % 8)) & 1) << bit
    @position += 1
  }

  number
}

fn Bits.low_bits(self, kind: Str) -> Int { ((@means.get(kind) else 64) / 32).bit_width() }

fn Bits.learn(edit self, kind: Str, number: Int) {
  edit mean = @means.get_or_insert(kind, 64)
  mean += number - mean / 16
}

fn Bits.put_number(edit self, kind: Str, number: Int) {
  k = @low_bits(kind)
  @put(0, min(number >> k, 12))
  if number >> k < 12 {
    @put(1, 1)
    @put(number, k)
  } else {
    @put(number.bit_width() - 1, 5)
    @put(number, number.bit_width())
  }

  @learn(kind, number)
}

fn Bits.get_number(edit self, kind: Str) -> Int? {
  k = @low_bits(kind)
  var quotient = 0
  while quotient < 12 and (try @get(1)) == 0 { quotient += 1 }
  number = if quotient < 12 { (quotient << k) + (try @get(k)) } else { try @get(1 + (try @get(5))) }
  if number > u32.max_value() { return none }
  @learn(kind, number)
  number
}

fn Bits.put_series(edit self, kind: Str, series: [Int]) {
  for row, item in series { @put_number(kind, fold(item, series.get(row - 1) else 0)) }
}

fn Bits.get_series(edit self, kind: Str, rows: Int) -> List<Int>? {
  var series = List<Int>()
  for row in 0..rows {
    series.push(unfold(try @get_number(kind), series.last() else 0))
    if series[row] > 255 { return none }
  }

  series
}
