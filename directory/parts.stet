// What a vector stores. Every way of building gives these parts, and a BitVector keeps them.
import ./crowded { Crowded }
import ./lists { Lists, Span }
import ./model { is_listing, ones_to, start_alike, stretch_of, stretches_for, total_of }
import ./space { are_small }
import ./stretches { Stretches, entry_at, suits }
import ./words { stretch_bits }

// The part of a vector before its first listed stretch, which is often all of it. A query there
// goes straight to the crowded words.
pub data Lead { size: Size, ones: Size, zeros: Size }

// The lead is at the start of both the vector's bits and the crowded ones.
pub spec fn Lead.starts(self, bits: [Bool], kept: [Bool]) -> Bool {
  @size <= kept.size <= bits.size
    and (@size == bits.size or @size % stretch_bits == 0)
    and start_alike(bits, kept, @size)
    and @ones == ones_to(bits, @size)
    and @zeros == @size - @ones
}

pub type Parts {
  pub readonly lead: Lead,
  pub readonly crowded: Crowded,
  pub readonly stretches: Stretches,
} where lead.size <= crowded.size
  claim are_parts(@lead, @crowded, @stretches, @bits())

// The vector's bits. A field for them, though only proofs would read it, makes each vector larger.
pub spec fn Parts.bits(self) -> [Bool] {
  if @stretches.bits.size == 0 { @crowded.bits() } else { @stretches.bits }
}

// The parts hold these bits. The table is only there if the lead isn't the whole vector.
pub spec fn are_parts(lead: Lead, crowded: Crowded, stretches: Stretches, bits: [Bool]) -> Bool {
  lead.starts(bits, crowded.bits())
    and if lead.size == bits.size {
      is_all_crowded(bits) and stretches.bits.size == 0
    } else {
      stretches.bits == bits and stretches.kept == crowded.bits() and stretches.has_neighbors()
    }
}

// The density rule lists none of these bits' stretches.
spec fn is_all_crowded(bits: [Bool]) -> Bool {
  opaque
  every index in 0..stretches_for(bits.size) {
    suits(:crowded, total_of(stretch_of(bits, index), true), stretch_of(bits, index).size)
  }
}

// These are the parts of those bits, and they keep to the limits on space.
pub spec fn Parts.are_finished(self, bits: [Bool]) -> Bool {
  @bits() == bits and are_small(@crowded, @stretches, bits.size)
}

pub inline fn Parts.new(
  lead: Lead,
  take crowded: Crowded,
  take stretches: Stretches,
  bits: ProofOnly<List<Bool>>,
) -> Parts {
  proved require are_parts(lead, crowded, stretches, bits)
  claim result.bits() == bits

  Parts { lead, crowded, stretches }
}

// A vector that's all crowded has no table of stretches, and its lead is the whole of it.
pub inline fn Parts.has_table(self) -> Bool {
  claim result == (@lead.size != @bits().size)

  @stretches.all.count() > 0
}

pub fn Parts.ones(self) -> Size {
  claim result == total_of(@bits(), true)

  if @has_table() { @stretches.ones } else { @lead.ones }
}

pub fn Parts.free_spare_words(edit self) { @crowded.free_spare_words() }

// Where one stretch is kept: from a position in the crowded words, or as a list of its ones or
// zeros.
pub type Location = crowded(start: Size) | listed(bit: Bool, span: Span)

pub inline fn Parts.location_of(self, index: Size) -> Location {
  proved require index < stretches_for(@bits().size)
  spec own = stretch_of(@bits(), index)
  claim match result {
    :crowded(start) =>
      is_kept_at(@crowded, start, own) and suits(:crowded, total_of(own, true), own.size)
    :listed(bit, span) => is_listed_at(@stretches.lists, span, bit, own)
  }

  if not @has_table() { return :crowded(index * stretch_bits) }

  proof entry_at(@stretches, index)
  stretch = @stretches.all.at(index)
  if stretch.layout() is :crowded { return :crowded(stretch.start()) }
  :listed(stretch.layout() is :ones_listed, stretch.span())
}

// These bits are the stretch that's at `start` in the crowded words.
pub spec fn is_kept_at(crowded: Crowded, start: Int, bits: [Bool]) -> Bool {
  start % stretch_bits == 0
    and 0 <= start < crowded.bits().size
    and bits == stretch_of(crowded.bits(), start / stretch_bits)
}

// These bits' ones, or zeros, are scarce enough to be listed, and their list is at `span`.
pub spec fn is_listed_at(lists: Lists, span: Span, bit: Bool, bits: [Bool]) -> Bool {
  suits(if bit { :ones_listed } else { :zeros_listed }, total_of(bits, true), bits.size)
    and span.start + span.count < lists.all().size
    and is_listing(lists.of(span), bits, bit)
}
