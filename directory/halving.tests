test "every index of a short range is found" {
  for width in 0..70 {
    for last in 5..=5 + width {
      expect last_reached(5, u16(width), index => index <= last) == last
    }
  }
}

test "both ends and the middle of the widest range are found" {
  last = each(0, 1, 32_767, 32_768, 65_534, 65_535)
  expect last_reached(0, 65_535, index => index <= last) == last
}
