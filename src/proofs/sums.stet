part of sums

// Why the sums are right, modulo 2^32.

pub spec fn low_bits(number: Int) -> Int { number.floor_mod(1 << 32) }

// The total of one speed in the first few of these rows.
pub spec fn stacked(rows: [u32], count: Int, speeds: Int, speed: Int, shift: Shift) -> Int {
  claim result >= 0

  if count <= 0 { return 0 }
  stacked(rows, count - 1, speeds, speed, shift)
    + ((rows.get((count - 1) * speeds + speed) else 0) >> shift)
}

// The rows from `top` up to `bottom` of a grid's values.
pub spec data Strip { window: Window, values: List<u32>, top: Int, bottom: Int }

// The total of the strip's columns before this one.
pub spec fn Strip.before(self, column: Int) -> Int {
  corner(@window, @values, @bottom, column) - corner(@window, @values, @top, column)
}

pub spec fn Strip.between(self, first: Int, end: Int) -> Int { @before(end) - @before(first) }

pub spec fn Strip.column(self, speed: Int) -> Int { @between(speed, speed + 1) }

pub spec fn Strip.around(self, box: Rectangle, speed: Int) -> Int {
  @between(speed - box.left, speed + box.right + 1)
}

pub spec fn Strip.is_valid(self) -> Bool { covers(@window, @values) and @top <= @bottom }

// Once they're shifted, these rows have the strip's total at each speed.
pub spec fn Strip.is_in(self, rows: [u32], count: Int, shift: Shift) -> Bool {
  opaque
  rows.size >= count * @window.speeds and every speed in 0..@window.speeds {
    stacked(rows, count, @window.speeds, speed, shift) == @column(speed)
  }
}

spec fn reach_of(window: Window) -> Int { (window.outer.width() + lanes - 1) / lanes * lanes }

spec fn size_of(window: Window) -> Int {
  3 * reach_of(window) + (window.speeds + lanes - 1) / lanes * lanes
}

// The list has the strip's columns from `lead` on, and 0s wherever nothing wraps around.
spec fn Strip.has_columns(self, columns: [u32], lead: Int, box: Rectangle) -> Bool {
  opaque
  every i, column in columns {
    if lead <= i < lead + @window.speeds {
      column == low_bits(@column(i - lead))
    } else {
      column == 0 or (box.wraps and i >= lead - box.left)
    }
  }
}

// The total of the columns before an index of that list, once the ends are wrapped around.
spec fn Strip.before_index(self, i: Int, lead: Int, box: Rectangle) -> Int {
  @before(max(i - lead, -box.left))
}

// A box's total, while it's still sliding in from the left or once it's at a speed.
spec fn Strip.slid_in(self, speed: Int, lead: Int, box: Rectangle) -> Int {
  @before_index(lead + speed + box.right + 1, lead, box)
    - @before_index(lead + speed - box.left, lead, box)
}

// The total of the columns before `end` that a box reaches.
spec fn Strip.reached(self, box: Rectangle, speed: Int, end: Int) -> Int {
  opaque
  speeds = @window.speeds
  range_list(0, @values.size).sum(i => {
    is_counted =
      @top <= i / speeds < @bottom and i % speeds < end and reaches(box, speeds, speed, i % speeds)
    if is_counted { @values[i] } else { 0 }
  })
}

proof fn reach_grows(strip: Strip, box: Rectangle, speed: Int, end: Int) {
  require strip.is_valid(), 0 <= end < strip.window.speeds
  claim strip.reached(box, speed, end + 1) - strip.reached(box, speed, end)
    == if reaches(box, strip.window.speeds, speed, end) { strip.column(end) } else { 0 }

  Strip { window, values, top, bottom } = strip
  unfold strip.reached(box, speed, end + 1)
  unfold strip.reached(box, speed, end)
  unfold corner(window, values, top, end)
  unfold corner(window, values, top, end + 1)
  unfold corner(window, values, bottom, end)
  unfold corner(window, values, bottom, end + 1)
  cases reaches(box, strip.window.speeds, speed, end)
}

proof fn reach_ends(strip: Strip, box: Rectangle, speed: Int) {
  require strip.is_valid(), 0 <= speed < strip.window.speeds
  require box == strip.window.outer or box == strip.window.guard
  claim strip.reached(box, speed, 0) == 0
  claim strip.reached(box, speed, strip.window.speeds) == strip.around(box, speed)

  Strip { window, values, top, bottom } = strip
  unfold strip.reached(box, speed, 0)
  unfold strip.reached(box, speed, window.speeds)
  unfold corner(window, values, top, speed - box.left)
  unfold corner(window, values, top, speed + box.right + 1)
  unfold corner(window, values, bottom, speed - box.left)
  unfold corner(window, values, bottom, speed + box.right + 1)
}

// With its ends wrapped around, the list has every column that the box takes in.
spec fn Strip.is_wrapped(self, columns: [u32], lead: Int, box: Rectangle) -> Bool {
  opaque
  columns.size >= lead + @window.speeds + box.right
    and every i in 0..lead + @window.speeds + box.right {
      columns[i] == low_bits(@before_index(i + 1, lead, box) - @before_index(i, lead, box))
    }
}

spec fn repeats_ends(columns: [u32], lead: Int, speeds: Int, box: Rectangle) -> Bool {
  box.left <= lead
    and speeds >= 0
    and columns.size >= lead + speeds + box.right
    and (every i in lead - box.left..lead { columns[i] == columns[i + speeds] })
    and every i in lead..lead + box.right { columns[i + speeds] == columns[i] }
}

proof fn ends_are_wrapped(strip: Strip, columns: [u32], lead: Int, box: Rectangle) {
  speeds = strip.window.speeds

  require strip.is_valid(), box == strip.window.outer or box == strip.window.guard
  require box.left <= lead, columns.size >= lead + speeds + box.right
  require strip.has_columns(columns, lead, box),
    not box.wraps or repeats_ends(columns, lead, speeds, box)

  claim strip.is_wrapped(columns, lead, box)

  prove every i in 0..lead + speeds + box.right {
    columns[i] == low_bits(strip.before_index(i + 1, lead, box) - strip.before_index(i, lead, box))
  } by {
    margins.column_wraps(strip.window, strip.values, strip.top, strip.bottom, i - lead)
  }
}

// The total of the first `count` steps.
spec fn Steps.total(self, count: Int) -> Int {
  if count <= 0 { return 0 }
  @total(count - 1) + @at(count - 1)
}

spec fn Steps.at(self, i: Int) -> Int {
  Int(@outer_in.get(i) else 0)
    - (@outer_out.get(i) else 0)
    - (@guard_in.get(i) else 0)
    + (@guard_out.get(i) else 0)
}

// Each lane has the total of the `count` steps that end with its own, or of as many as there are.
spec fn Steps.are_summed(self, row: [u32; lanes], at: Int, count: Int) -> Bool {
  every k in 0..lanes {
    row[k] == low_bits(@total(at + k + 1) - @total(at + max(k + 1 - count, 0)))
  }
}

// The steps add up to the totals of a window that slides in from the left.
proof fn steps_add_up(steps: Steps, sums: Sums, window: Window, count: Int) {
  speed = count - 1 - reach_of(window)

  require sums.has_shape(window), 0 <= count <= reach_of(window) + window.speeds
  require sums.are_wrapped(window), steps.are_of(sums, window)
  decreases count

  claim low_bits(steps.total(count)) == low_bits(sums.slid_in(speed, window))

  if count > 0 {
    steps_add_up(steps, sums, window, count - 1)
    step_is_slide(steps, sums, window, count - 1)

    // The total so far matches the window before, and this step matches the slide from there.
    low_bits_add(
      steps.total(count - 1),
      sums.slid_in(speed - 1, window),
      steps.at(count - 1),
      sums.slid_in(speed, window) - sums.slid_in(speed - 1, window),
    )
  }
}

// The neighbors' total, for a window that may still be sliding in.
spec fn Sums.slid_in(self, speed: Int, window: Window) -> Int {
  @outer_strip(window).slid_in(speed, @lead, window.outer)
    - @guard_strip(window).slid_in(speed, @lead, window.guard)
}

// A step is what the window gains by sliding one speed to the right.
proof fn step_is_slide(steps: Steps, sums: Sums, window: Window, i: Int) {
  (outer, guard, lead) = (window.outer, window.guard, sums.lead)
  speed = i - reach_of(window)

  require sums.has_shape(window), 0 <= i < reach_of(window) + window.speeds
  require sums.are_wrapped(window), steps.are_of(sums, window)

  claim low_bits(steps.at(i))
    == low_bits(sums.slid_in(speed, window) - sums.slid_in(speed - 1, window))

  (outer_strip, guard_strip) = (sums.outer_strip(window), sums.guard_strip(window))
  box_slides(outer_strip, sums.outer_columns, lead, outer, speed)
  box_slides(guard_strip, sums.guard_columns, lead, guard, speed)
  outer_step = step_of(sums.outer_columns, lead + speed, outer)
  guard_step = step_of(sums.guard_columns, lead + speed, guard)
  prove steps.at(i) == outer_step - guard_step

  // Each box's step matches its own slide, so their differences match too.
  low_bits_add(
    outer_step,
    outer_strip.slid_in(speed, lead, outer) - outer_strip.slid_in(speed - 1, lead, outer),
    guard_step,
    guard_strip.slid_in(speed, lead, guard) - guard_strip.slid_in(speed - 1, lead, guard),
  )
}

// The column that a box takes in as it reaches an index, less the one that it lets go.
spec fn step_of(columns: [u32], i: Int, box: Rectangle) -> Int {
  Int(columns.get(i + box.right) else 0) - (columns.get(i - box.left - 1) else 0)
}

proof fn box_slides(strip: Strip, columns: [u32], lead: Int, box: Rectangle, speed: Int) {
  require strip.is_wrapped(columns, lead, box), box.left - lead < speed < strip.window.speeds
  claim low_bits(step_of(columns, lead + speed, box))
    == low_bits(strip.slid_in(speed, lead, box) - strip.slid_in(speed - 1, lead, box))

  // This column comes in on the right.
  column_is_step(strip, columns, lead, box, lead + speed + box.right)

  // This one is let go on the left.
  column_is_step(strip, columns, lead, box, lead + speed - box.left - 1)
}

proof fn low_bits_add(a: Int, like_a: Int, b: Int, like_b: Int) {
  require low_bits(a) == low_bits(like_a), low_bits(b) == low_bits(like_b)
  claim low_bits(a + b) == low_bits(like_a + like_b)
  claim low_bits(a - b) == low_bits(like_a - like_b)
}

proof fn column_is_step(strip: Strip, columns: [u32], lead: Int, box: Rectangle, i: Int) {
  require strip.is_wrapped(columns, lead, box), 0 <= i < lead + strip.window.speeds + box.right
  claim i < columns.size
  claim columns[i]
    == low_bits(strip.before_index(i + 1, lead, box) - strip.before_index(i, lead, box))
}

spec fn Sums.has_shape(self, window: Window) -> Bool {
  @lead == 2 * reach_of(window)
    and @outer_columns.size == size_of(window)
    and @guard_columns.size == size_of(window)
    and @window_totals.size == size_of(window)
}

spec fn Sums.are_wrapped(self, window: Window) -> Bool {
  @outer_strip(window).is_wrapped(@outer_columns, @lead, window.outer)
    and @guard_strip(window).is_wrapped(@guard_columns, @lead, window.guard)
}

proof fn strip_slides(
  from: Strip,
  to: Strip,
  before: [u32],
  after: [u32],
  lead: Int,
  box: Rectangle,
  entering: [u32],
  leaving: [u32],
  n: Int,
  shift: Shift,
) {
  speeds = from.window.speeds

  require to.window == from.window, to.values == from.values, from.has_columns(before, lead, box)
  require Strip { ..from, top: from.bottom, bottom: to.bottom }.is_in(entering, n, shift)
  require Strip { ..from, bottom: to.top }.is_in(leaving, n, shift)
  require after.size == before.size, 0 <= lead, lead + speeds <= after.size
  require every i in 0..after.size { lead <= i < lead + speeds or after[i] == before[i] }
  require every i in 0..speeds {
    after[lead + i] == low_bits(
      before[lead + i]
        + stacked(entering, n, speeds, i, shift)
        - stacked(leaving, n, speeds, i, shift)
    )
  }

  claim to.has_columns(after, lead, box)
  claim every i in 0..speeds { after[lead + i] == low_bits(to.column(i)) }
}

spec fn Steps.are_of(self, sums: Sums, window: Window) -> Bool {
  (first, outer, guard) = (reach_of(window), window.outer, window.guard)
  size = size_of(window) - 2 * first
  sums.has_shape(window)
    and @outer_in == sums.outer_columns[first + outer.right..][..size]
    and @outer_out == sums.outer_columns[first - outer.left - 1..][..size]
    and @guard_in == sums.guard_columns[first + guard.right..][..size]
    and @guard_out == sums.guard_columns[first - guard.left - 1..][..size]
}
