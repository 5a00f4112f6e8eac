// The search that a query falls back on when its guess has missed.

// Enough for any width that fits in a u16.
const max_halvings = 16

// Returns the last index in `low..=low + width` that `is_reached`. The index `low` counts as
// reached, and no index is reached unless those before it are.
pub inline fn last_reached(low: Size, width: u16, is_reached: fn(Int) -> Bool) -> Int {
  // It ends where a reached index meets one that isn't, so the limit on halvings never cuts it
  // short.
  claim low <= result <= low + width
  claim result == low or is_reached(result)
  claim result == low + width or not is_reached(result + 1)

  var index = low, gap = Int(width)
  for halvings in 0..max_halvings {
    invariant 0 <= gap <= Int(width) >> halvings

    // A narrow range takes fewer halvings, which the limits on reads rely on.
    invariant 1 << halvings <= 2 * width + 1
    invariant low <= index and index + gap <= low + width
    invariant index == low or is_reached(index)
    invariant index + gap == low + width
      or not is_reached(index + gap + 1)
      or (gap > 0 and not is_reached(index + gap))

    if gap == 0 { break }
    step = (gap + 1) >> 1
    index = if is_reached(index + step) { index + step } else { index }
    gap -= step
  }

  index
}
