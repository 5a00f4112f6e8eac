// The search that a query falls back on when its guess has missed.

// Enough for any width that fits in a u16.
const max_halvings = 16

// Returns the last index in `low..=low + width` that `is_reached`. The index `low` counts as
// reached, and no index is reached unless those before it are.
pub inline fn last_reached(low: Int, width: u16, is_reached: fn(Int) -> Bool) -> Int {
  (index, _) = narrow(low, width, is_reached)
  index
}

// Returns the start and the width of the range that's left.
inline fn narrow(low: Int, width: u16, is_reached: fn(Int) -> Bool) -> (Int, Int) {
  // The limit on halvings never cuts a search short.
  claim result.1 == 0

  var index = low, gap = Int(width)
  for halvings in 0..max_halvings {
    invariant 0 <= gap <= 0xffff >> halvings

    if gap == 0 { break }
    step = (gap + 1) >> 1
    index = if is_reached(index + step) { index + step } else { index }
    gap -= step
  }

  (index, gap)
}
