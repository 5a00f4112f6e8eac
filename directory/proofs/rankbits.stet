// These lemmas turn what the directory's claims say into what a vector's own do.
part of rankbits

proof fn counted_at(vector: BitVector, position: Int) {
  spec (bits, kept) = (vector.bits, vector.parts.crowded.bits())
  spec end = min(max(position, 0), bits.size)
  claim vector.ones == total_of(bits, true)
  claim vector.count_before(true, position) == count_to(bits, true, end)
  claim vector.count_before(false, position) == count_to(bits, false, end)
  claim if 0 <= position <= vector.parts.lead.size {
    ones_to(bits, position) == ones_to(kept, position)
  }

  claim if 0 <= position < vector.parts.lead.size { bits[position] == kept[position] }
}

// A bit that's found in the lead of the crowded words is the same bit of the vector.
proof fn found_in_lead(vector: BitVector, bit: Bool, n: Int, found: Int) {
  require is_nth(vector.parts.crowded.bits(), bit, n, found)
  require found < vector.parts.lead.size or n < count_to(vector.bits, bit, vector.parts.lead.size)
  claim is_nth(vector.bits, bit, n, found)

  counted_at(vector, vector.parts.lead.size)
  counts_compare(vector.parts.crowded.bits(), vector.parts.lead.size, found)
}

spec fn BitVector.is_selected(self, bit: Bool, n: Int, found: Int) -> Bool {
  @holds(bit, found) and @count_before(bit, found) == n
}

proof fn selects_are_right(vector: BitVector, bit: Bool, n: Int) {
  spec (bits, kept) = (vector.bits, vector.parts.crowded.bits())
  spec in_lead = count_to(bits, bit, vector.parts.lead.size)
  claim vector.ones == total_of(bits, true) and in_lead <= total_of(kept, bit)
  claim every found in 0..bits.size {
    if is_nth(bits, bit, n, found) or (n < in_lead and is_nth(kept, bit, n, found)) {
      vector.is_selected(bit, n, found)
    }
  } by {
    if not is_nth(bits, bit, n, found) { found_in_lead(vector, bit, n, found) }
    counted_at(vector, found)
  }

  counts_grow(kept, vector.parts.lead.size, kept.size)
}

// There's no one between two positions of the same rank.
proof fn same_rank_skips_nothing(vector: BitVector, from: Int, to: Int) {
  require ones_to(vector.bits, from) == ones_to(vector.bits, to)
  claim vector.has_no_one(from, to)
}

proof fn ranked_at(vector: BitVector, position: Int) {
  claim vector.ones == total_of(vector.bits, true)
  claim vector.count_before(true, position) == ones_to(vector.bits, position)
  claim if position >= vector.size { ones_to(vector.bits, position) == vector.ones }
}

proof fn searches_ahead_are_right(vector: BitVector, position: Int) {
  spec (bits, kept, lead) = (vector.bits, vector.parts.crowded.bits(), vector.parts.lead.size)
  spec rank = ones_to(bits, position)
  claim vector.ones == total_of(bits, true) and ones_to(bits, lead) == ones_to(kept, lead)
  claim if 0 <= position < lead { ones_to(kept, position) == rank }
  claim if rank == vector.ones or position >= vector.size {
    vector.has_no_one(position, vector.size)
  }

  claim every found in 0..bits.size {
    if is_nth(bits, true, rank, found)
        or vector.is_selected(true, rank, found)
        or (found < lead and is_nth(kept, true, rank, found)) {
      position <= found and vector.holds(true, found) and vector.has_no_one(position, found)
    }
  } by {
    counted_at(vector, found)
    same_rank_skips_nothing(vector, position, found)
  }
}

proof fn searches_back_are_right(vector: BitVector, position: Int) {
  spec (bits, kept, lead) = (vector.bits, vector.parts.crowded.bits(), vector.parts.lead.size)
  spec rank = ones_to(bits, position + 1)
  claim vector.ones == total_of(bits, true)
  claim if 0 <= position < lead { ones_to(kept, position + 1) == rank }
  claim if position >= vector.size { rank == vector.ones }
  claim if rank == 0 { vector.has_no_one(0, position + 1) }
  claim every found in 0..bits.size {
    if is_nth(bits, true, rank - 1, found)
        or vector.is_selected(true, rank - 1, found)
        or (0 <= position < lead and is_nth(kept, true, rank - 1, found)) {
      found <= position and vector.holds(true, found) and vector.has_no_one(found + 1, position + 1)
    }
  } by {
    counted_at(vector, found)
    counts_compare(kept, position + 1, found)
    same_rank_skips_nothing(vector, found + 1, position + 1)
  }

  ranked_at(vector, position + 1)
}

proof fn word_is_in_stretch(word: u64, bits: [Bool], stretch: Int, index: Int) {
  require 0 <= stretch < stretches_for(bits.size), 0 <= index < 1024
  require is_word(word, bits, stretch * 65_536 + 64 * index)
  claim is_word(word, stretch_of(bits, stretch), 64 * index)
}
