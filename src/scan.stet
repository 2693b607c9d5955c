// A search for the few cells that pass a test, which becomes vector code in a `simd fn`.
import masks

// Calls visit with each index under `size` that matches, in order. It tests up to 32 indexes before
// it visits any of them.
pub inline fn each_where(size: Size, matches: fn(Size) -> Bool, visit: fn(Size)) {
  var at: Size = 0
  while at + 32 <= size {
    var mask = u64(masks.bitmask_x32(lane => matches(at + lane)))
    while mask != 0 {
      visit(at + masks.first_set_bit(mask))
      mask = masks.clear_first_set_bit(mask)
    }

    at += 32
  }

  for index in at..size {
    if matches(index) { visit(index) }
  }
}
