// Checks the first and the last bit of each stretch, given how many bits each has.
fn expect_found(counts: [Int]) {
  var before: List<Size> = [0]
  for stretch, count in counts { before.push(before[stretch] + count) }

  pieces = Pieces(before)
  for stretch, count in counts {
    if count == 0 { continue }
    piece = Piece { before: before[stretch], stretch }
    expect pieces.find(before[stretch]) == piece and pieces.find(before[stretch + 1] - 1) == piece
  }

  expect pieces.samples.count() <= 2 * pieces.pieces.count()
}

type Magnitude = Int where 0 <= it <= 17

test "stretches of any fullness are found" (magnitudes: List<Magnitude>) {
  expect_found(magnitudes.map(magnitude => (1 << magnitude) / 2))
}

test "the most pieces that can lie between two samples are told apart" {
  expect_found(List.filled(33_000, 1) + List.filled(70_000, 0) + List.filled(34_000, 65_536))
}
