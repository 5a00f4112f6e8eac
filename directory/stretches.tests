test choose_layout {
  0, 65_536      => :ones_listed
  2047, 65_536   => :ones_listed
  2048, 65_536   => :crowded
  63_488, 65_536 => :crowded
  63_489, 65_536 => :zeros_listed
  65_536, 65_536 => :zeros_listed
  511, 16_384    => :ones_listed
  512, 16_384    => :crowded
  0, 16_383      => :crowded
  16_383, 16_383 => :crowded
}

test "a stretch gives back what was packed in it" {
  (layout, start, count) = (each(Layout.all), each(0, 1, (1 << 51) - 1), each(u16(0), 1, 2047))
  stretch = Stretch(7, layout, start, count)
  expect (stretch.layout(), stretch.start(), stretch.count()) == (layout, start, count)
}
