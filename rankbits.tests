// The scan limits. Each query is repeated on a copy of the vector where every word that it isn't
// meant to read has been inverted, and has to give the same answer.
import ./tests/samples { Runs, bits_of }

expect (rank_scan_limit, select_scan_limit, neighbor_scan_limit) == (4, 8, 12)

// A position, and the size of the aligned group of words around it that's left intact.
data Spared { position: Int, words: Int }

fn damaged(vector: BitVector, spared: [Spared]) -> BitVector {
  words = List.filled_by(vector.words.size, index => {
    is_spared = spared.any(group => index / group.words == group.position / 64 / group.words)
    if is_spared { vector.words[index] } else { ~vector.words[index] }
  })

  BitVector { ..vector, words }
}

test "a query needs no more words than its limit" (runs: Runs, seed: Int) {
  vector = BitVector.from_bits(bits_of(runs, seed))
  for position in 0..vector.size by 4099 {
    start = Spared { position, words: rank_scan_limit }
    for_rank = damaged(vector, [start])
    expect for_rank.rank_ones(position) == vector.rank_ones(position)
    expect for_rank.rank_zeros(position) == vector.rank_zeros(position)

    for_select = damaged(vector, [Spared { position, words: select_scan_limit }])
    if vector.get(position) == true {
      expect for_select.select_one(vector.rank_ones(position)) == position
    } else {
      expect for_select.select_zero(vector.rank_zeros(position)) == position
    }

    if vector.next_one(position) is some(next) {
      end = Spared { position: next, words: select_scan_limit }
      expect damaged(vector, [start, end]).next_one(position) == next
    }

    if vector.previous_one(position) is some(previous) {
      end = Spared { position: previous, words: select_scan_limit }
      expect damaged(vector, [start, end]).previous_one(position) == previous
    }
  }
}

test "a listed stretch answers without any word" {
  vector = damaged(BitVector.from_positions([7, 50_000, 99_999], 100_000), [])
  expect List.filled_by(3, n => vector.select_one(n)) == [7, 50_000, 99_999]
}
