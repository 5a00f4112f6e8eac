// The spec's rules that relate two calls. Each is proved of the real queries, for every vector.
import ./directory/form
import ./rankbits { BitVector }

// Selecting the nth one lands on a one whose rank is n.
pub proof fn rank_undoes_select_one(vector: BitVector, n: Int) {
  require 0 <= n < vector.ones
  claim vector.select_one(n) is some(found)
    and vector.get(found) == true
    and vector.rank_ones(found) == n
}

// Selecting the nth zero lands on a zero whose rank is n.
pub proof fn rank_undoes_select_zero(vector: BitVector, n: Int) {
  require 0 <= n < vector.zeros
  claim vector.select_zero(n) is some(found)
    and vector.get(found) == false
    and vector.rank_zeros(found) == n
}

// Padding is never counted: the two ranks add up to the number of real bits before a position.
pub proof fn padding_is_never_counted(vector: BitVector, position: Int) {
  claim vector.rank_ones(position) + vector.rank_zeros(position) == position.clamp(0, vector.size)
  claim if position >= vector.size {
    vector.rank_ones(position) == vector.ones and vector.rank_zeros(position) == vector.zeros
  }
}

// Padding is never found.
pub proof fn padding_is_never_found(vector: BitVector, argument: Int) {
  claim if vector.select_one(argument) is some(found) { 0 <= found < vector.size }
  claim if vector.select_zero(argument) is some(found) { 0 <= found < vector.size }
  claim if vector.next_one(argument) is some(found) { 0 <= found < vector.size }
  claim if vector.previous_one(argument) is some(found) { 0 <= found < vector.size }
  claim (vector.get(argument) is none) == (argument < 0 or argument >= vector.size)
}

// No one is missed: whichever side a search starts from, it stops at this one or before it.
pub proof fn no_one_is_skipped(vector: BitVector, one: Int, start: Int) {
  require vector.get(one) == true
  claim if start <= one {
    vector.next_one(start) is some(found) and start <= found <= one
  }

  claim if start >= one {
    vector.previous_one(start) is some(found) and one <= found <= start
  }
}

// Loading what was saved gives the same bits and uses just the saved bytes, whatever follows them.
pub proof fn loading_undoes_saving(vector: BitVector, saved: [u8], bytes: [u8]) {
  require vector.save() == saved, saved.is_prefix_of(bytes)
  claim not (BitVector.load(bytes) fails _)
  claim if BitVector.load(bytes) returns (loaded, used) {
    loaded.bits == vector.bits and used == saved.size
  }

  form.form_stays(saved, bytes, vector.bits)
  form.form_is_decoded(bytes, vector.bits)
}

// Loading accepts only bytes that saving would write for the vector that it gives.
pub proof fn saving_undoes_loading(bytes: [u8], saved: [u8]) {
  require BitVector.load(bytes) returns (vector, _) and vector.save() == saved
  claim saved == bytes[..BitVector.load(bytes).1]

  form.form_is_unique(saved, bytes, form.decoded(bytes))
}

pub proof fn same_bits_save_alike(a: BitVector, b: BitVector) {
  require a.bits == b.bits
  claim a.save() == b.save()

  form.form_is_unique(a.save(), b.save(), a.bits)
}

// A file that was only partly written is never taken for a vector, or called damaged.
pub proof fn every_beginning_is_cut_short(vector: BitVector, saved: [u8], end: Size) {
  require vector.save() == saved, end < saved.size
  claim not (BitVector.load(saved[..end]) returns _)
  claim if BitVector.load(saved[..end]) fails reason { reason is :cut_short }

  form.beginning_is_short(saved, vector.bits, end)
}

// A largest size changes nothing for bytes that name no more, not even the reason for a failure.
pub proof fn largest_size_only_refuses_more(bytes: [u8], max_size: Size) {
  require form.named_size(bytes) <= max_size
  claim if BitVector.load(bytes) returns free {
    BitVector.load(bytes, max_size) returns limited and identical(limited, free)
  }

  claim if BitVector.load(bytes) fails free {
    BitVector.load(bytes, max_size) fails limited and limited == free
  }
}

// Resizing invents no one, and loses only those that were past the new end.
pub proof fn resizing_keeps_the_ones(vector: BitVector, size: Size) {
  require vector.resized(size) returns _
  claim vector.resized(size).ones == vector.rank_ones(size)

  (after, kept) = (vector.resized(size).bits, min(vector.size, size))
  prove after[..kept] == vector.bits[..kept]
  prove after[kept..].count(bit => bit) == 0
}

// Resizing never renumbers a zero that's still inside the vector.
pub proof fn resizing_keeps_the_nth_zero(vector: BitVector, size: Size, n: Int, found: Int) {
  require vector.resized(size) returns _, vector.select_zero(n) == found, found < size
  claim vector.resized(size).select_zero(n) == found

  after = vector.resized(size)
  prove after.bits[..found] == vector.bits[..found]
  select_undoes_rank_zero(after, found)
}

proof fn select_undoes_rank_zero(vector: BitVector, position: Int) {
  require vector.holds(false, position)
  claim vector.select_zero(vector.rank_zeros(position)) == position

  zero_is_counted(vector, position, vector.size)
}

proof fn zero_is_counted(vector: BitVector, position: Int, end: Int) {
  require vector.holds(false, position), position < end <= vector.size
  claim vector.count_before(false, position) < vector.count_before(false, end)
}
