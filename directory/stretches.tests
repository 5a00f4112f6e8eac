test choose_layout {
  8192, 16     => :sampled(11)
  8192, 17     => :sampled(10)
  8192, 32     => :sampled(10)
  8192, 16_384 => :sampled(1)
  8192, 32_768 => :sampled(0)
  8192, 32_769 => :listed
  1, 0         => :sampled(11)
  1, 4         => :sampled(0)
  1, 5         => :listed
}

test "a stretch gives back what was packed in it" (block: Size, layout: Layout, entry: Size) {
  stretch = Stretch(block, layout, entry)
  expect (stretch.first_block, stretch.layout(), stretch.first_entry()) == (block, layout, entry)
}
