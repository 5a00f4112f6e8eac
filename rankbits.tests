// The scan limits, from outside the count that the claims keep. Each query is repeated on a copy of
// the vector where every word that it isn't meant to read has been inverted, and has to give the
// same answer.
import ./directory/crowded { with_words }
import ./directory/words { stretch_bits }
import ./tests/helpers { Run, Runs, bits_of }

// The claims use these limits, and README.md states them.
expect (get_scan_limit, rank_scan_limit, select_scan_limit, neighbor_scan_limit) == (1, 4, 8, 12)
expect (get_list_limit, rank_list_limit, select_list_limit, neighbor_list_limit) == (28, 27, 27, 82)
expect (get_directory_limit, rank_directory_limit) == (4, 4)
expect (select_directory_limit, neighbor_directory_limit) == (52, 61)

// A position, and the size of the aligned group of words around it that's left intact.
data Spared { position: Int, words: Int }

// Returns where a position is in the crowded words, or none if its stretch is listed.
fn BitVector.word_position(self, position: Int) -> Int? {
  if position / stretch_bits >= @parts.stretches.all.count() { return position }
  stretch = @parts.stretches.all.at(position / stretch_bits)
  if stretch.layout() is :crowded { stretch.start() + position % stretch_bits } else { none }
}

fn damaged(vector: BitVector, spared: [Spared]) -> BitVector {
  var words = List.filled_by(
    vector.parts.crowded.words.count(),
    index => ~vector.parts.crowded.words.at(index),
  )
  for group in spared {
    position = vector.word_position(group.position) else continue
    first = position / 64 / group.words * group.words
    for index in first..min(first + group.words, words.size) {
      words[index] = vector.parts.crowded.words.at(index)
    }
  }

  crowded = with_words(vector.parts.crowded, words)
  BitVector {
    ..vector,
    parts: Parts(vector.parts.lead, crowded, vector.parts.stretches, vector.bits),
  }
}

fn expect_within_limits(vector: BitVector) {
  for position in 0..vector.size by 4099 {
    start = Spared { position, words: rank_scan_limit }
    for_rank = damaged(vector, [start])
    expect for_rank.rank_ones(position) == vector.rank_ones(position)
    expect for_rank.rank_zeros(position) == vector.rank_zeros(position)

    for_select = damaged(vector, [Spared { position, words: select_scan_limit }])
    if vector.get(position) == true {
      expect for_select.select_one(vector.rank_ones(position)) == position
    } else {
      expect for_select.select_zero(vector.rank_zeros(position)) == position
    }

    // A search gets three groups of four words: its own, the one beside that, and the answer's.
    if vector.next_one(position) is some(next) {
      groups = [position, position + 256, next].map(at => Spared { position: at, words: 4 })
      expect damaged(vector, groups).next_one(position) == next
    }

    if vector.previous_one(position) is some(previous) {
      beside = max(position - 256, 0)
      groups = [position, beside, previous].map(at => Spared { position: at, words: 4 })
      expect damaged(vector, groups).previous_one(position) == previous
    }
  }
}

test "a query needs no more words than its limit" (runs: Runs, seed: Int) {
  expect_within_limits(BitVector.from_bits(bits_of(runs, seed)))
}

test "a search doesn't run on into words that are beyond a listed stretch" {
  runs = [
    Run { density: :empty, size: 16_762 },
    Run { density: :full, size: 49_054 },
    Run { density: :scarce, size: 65_353 },
  ]

  expect_within_limits(BitVector.from_bits(bits_of(runs, 0)))
}

test "a listed stretch answers without any word" {
  vector = damaged(BitVector.from_positions([7, 50_000, 99_999], 100_000), [])
  expect List.filled_by(3, n => vector.select_one(n)) == [7, 50_000, 99_999]
}
