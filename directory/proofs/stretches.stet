part of stretches

spec fn Stretches.length(self, index: Int) -> Int {
  min(stretch_bits, @bits.size - index * stretch_bits)
}

// The number of ones, or of zeros, in a stretch before an offset.
spec fn Stretches.within(self, index: Int, bit: Bool, offset: Int) -> Int {
  count_to(@bits, bit, index * stretch_bits + offset) - count_to(@bits, bit, index * stretch_bits)
}

// What an entry says about an offset in its stretch, in terms of the whole vector.
spec fn Stretches.agrees_at(self, index: Int, offset: Int) -> Bool {
  require 0 <= index < @all.all().size

  stretch = @all.all()[index]
  (start, bit) = (stretch.start(), stretch.layout() is :ones_listed)
  (position, length) = (index * stretch_bits + offset, @length(index))
  if stretch.layout() is :crowded {
    start % stretch_bits == 0
      and length == min(stretch_bits, @kept.size - start)
      and ones_to(@kept, start + offset) - ones_to(@kept, start) == @within(index, true, offset)
      and (offset == length or bit_at(@kept, start + offset) == bit_at(@bits, position))
  } else {
    @lists.can_search(stretch.span(), index * stretch_bits)
      and stretch.count() == @within(index, bit, length)
      and listed_below(@lists.of(stretch.span()), offset) == @within(index, bit, offset)
      and (offset == length
        or (bit_at(@bits, position) == bit)
          == (@lists.of(stretch.span()).get(@within(index, bit, offset)) is some(listed)
            and listed == offset))
  }
}

pub proof fn entry_at(table: Stretches, index: Int) {
  require 0 <= index < table.all.all().size

  spec stretch = table.all.all()[index]
  spec own = stretch_of(table.bits, index)
  claim stretch.ones_before == ones_to(table.bits, index * stretch_bits)
  claim suits(stretch.layout(), total_of(own, true), own.size)
  claim if stretch.layout() is :crowded {
    stretch.start() % stretch_bits == 0
      and stretch.start() < table.kept.size
      and stretch_of(table.kept, stretch.start() / stretch_bits) == own
  } else {
    table.lists.can_search(stretch.span(), index * stretch_bits)
      and is_listing(table.lists.of(stretch.span()), own, stretch.layout() is :ones_listed)
  }

  offsets = table.lists.all()[..table.lists.all().size - 16]
  prove stretch.leads_to(table.bits, index, offsets, table.kept)
}

proof fn locate(table: Stretches, index: Int, offset: Int) {
  require 0 <= index < table.all.all().size, 0 <= offset <= table.length(index)
  claim table.all.all()[index].ones_before == ones_to(table.bits, index * stretch_bits)
  claim table.agrees_at(index, offset)

  stretch = table.all.all()[index]
  own = stretch_of(table.bits, index)
  entry_at(table, index)
  stretch_counts(table.bits, index, offset)
  if offset < own.size { stretch_has_bit(table.bits, index, offset) }
  if stretch.layout() is :crowded {
    stretch_counts(table.kept, stretch.start() / stretch_bits, offset)
  } else {
    stretch_counts(table.bits, index, own.size)
    listing_counts(table.lists.of(stretch.span()), own, stretch.layout() is :ones_listed, offset)
  }
}

// A list's nth offset is the place of the nth bit in its stretch.
proof fn listed_at(table: Stretches, index: Int, n: Int) {
  require 0 <= index < table.all.all().size, table.all.all()[index].layout() is not :crowded

  spec span = table.all.all()[index].span()
  spec bit = table.all.all()[index].layout() is :ones_listed
  spec base = index * stretch_bits
  claim span.start + span.count <= table.lists.all().size
  claim if 0 <= n < span.count {
    is_nth(table.bits, bit, count_to(table.bits, bit, base) + n, base + table.lists.of(span)[n])
  }

  entry_at(table, index)
  if 0 <= n < span.count { stretch_counts(table.bits, index, table.lists.of(span)[n]) }
}

// A select in the crowded words stays in its stretch, and finds the vector's nth bit.
proof fn kept_at(table: Stretches, index: Int, bit: Bool, n: Int, found: Int) {
  require 0 <= index < table.all.all().size, table.all.all()[index].layout() is :crowded

  spec start = table.all.all()[index].start()
  spec within = n - count_to(table.bits, bit, index * stretch_bits)

  require 0 <= within < table.within(index, bit, table.length(index))
  require is_nth(table.kept, bit, count_to(table.kept, bit, start) + within, found)

  claim is_nth(table.bits, bit, n, index * stretch_bits - start + found)

  locate(table, index, table.length(index))
  counts_compare(table.kept, found, start)
  locate(table, index, found - start)
}

proof fn stretch_is_counted(before: [Size], bits: [Bool], bit: Bool, index: Int) {
  require counts_stretches(before, bits, bit), 0 <= index < stretches_for(bits.size)
  claim before.size == stretches_for(bits.size) + 1
  claim before[index] == count_to(bits, bit, index * stretch_bits)
  claim before[index + 1] == count_to(bits, bit, min((index + 1) * stretch_bits, bits.size))
  claim before[index] <= before[index + 1] <= total_of(bits, bit)
}

spec fn Stretches.pieces(self, bit: Bool) -> Pieces {
  if bit { @one_pieces } else { @zero_pieces }
}

proof fn pieces_count(table: Stretches, bit: Bool) {
  claim table.pieces(bit).spec_total() == total_of(table.bits, bit)
  claim table.pieces(bit).before.size == table.all.all().size + 1
}

proof fn piece_is_stretch(table: Stretches, bit: Bool, index: Int) {
  require 0 <= index < table.all.all().size

  spec before = table.pieces(bit).before
  spec stretch = table.all.all()[index]
  claim index + 1 < before.size and before[index] == count_to(table.bits, bit, index * stretch_bits)
  claim before[index + 1] - before[index] == table.within(index, bit, table.length(index))
  claim table.agrees_at(index, table.length(index))
  claim if stretch.layout() is :crowded {
    count_to(table.kept, bit, stretch.start() + table.length(index)) <= total_of(table.kept, bit)
  }

  stretch_is_counted(before, table.bits, bit, index)
  locate(table, index, table.length(index))
  counts_compare(table.kept, stretch.start() + table.length(index), table.kept.size)
}

// What a search for a neighbor needs to know about the place that it starts from.
proof fn around(table: Stretches, position: Int) {
  require 0 <= position < table.bits.size, table.has_neighbors()

  spec index = position / stretch_bits
  spec rank = ones_to(table.bits, position)
  claim index < table.neighbors.all().size
    and table.neighbors.all()[index].surround(table.bits, index)
  claim table.agrees_at(index, position % stretch_bits)
  claim table.agrees_at(index, position % stretch_bits + 1)
  claim table.agrees_at(index, table.length(index))
  claim ones_to(table.bits, position + 1) == rank + Int(table.bits[position])
  claim ones_to(table.bits, position + 1) <= table.ones

  locate(table, index, position % stretch_bits)
  locate(table, index, position % stretch_bits + 1)
  locate(table, index, table.length(index))
}

// A one that's found in a crowded stretch's words is in the same place in the vector.
proof fn kept_one_at(table: Stretches, index: Int, from: Int, found: Int) {
  require 0 <= index < table.all.all().size, table.all.all()[index].layout() is :crowded

  spec start = table.all.all()[index].start()

  require start <= from <= start + table.length(index), bit_at(table.kept, found)

  spec ahead = ones_to(table.kept, found) - ones_to(table.kept, from)

  require (ahead == 0 and found < start + table.length(index)) or (ahead == -1 and start <= found)

  spec shift = index * stretch_bits - start
  claim is_nth(table.bits, true, ones_to(table.bits, from + shift) + ahead, found + shift)

  locate(table, index, from - start)
  locate(table, index, found - start)
}
