// Chooses each stretch's layout, and sorts a vector's bits into crowded words and lists.
import ./crowded { Crowded }
import ./lists { OpenLists }
import ./model { unpacked }
import ./stretches { Layout, Stretch, Stretches, choose_layout }
import ./words { padded_word_count, set_bit, stretch_bits, stretch_words, word_bits }

pub data Built { ones: Size, crowded: Crowded, stretches: Stretches }

// Builds from padded words, and moves the crowded ones to the front of that same list. Freeing the
// rest takes a copy, which adds to the peak of memory. That doesn't matter if the words were made
// from an input that's much larger, as `is_packed` says.
pub fn build_from_words(take words: List<u64>, size: Size, is_packed: Bool) -> Built {
  require words.size == padded_word_count(size)

  var builder = Builder { size }
  for index in 0..size.ceil_div(stretch_bits) {
    (from, to) = (index * stretch_words, builder.crowded_size / word_bits)
    count = min(stretch_words, words.size - from)
    layout = builder.add_words(words[from..from + count])
    if layout is :crowded and to < from { words.copy_items(from, to, count) }
  }

  kept = padded_word_count(builder.crowded_size)
  is_copy_small = kept <= words.size / 4
  are_lists_large = builder.lists.offsets.size * 16 > size / 32
  if kept < words.size and (is_packed or is_copy_small or are_lists_large) {
    words.truncate(kept)
    words.shrink_to_fit()
  }

  builder.finish(words)
}

// Builds from positions that are all inside the vector. Unless there are many, it goes a stretch at
// a time, and so never holds the words of a listed one.
pub fn build_from_positions(positions: [Int], size: Size) -> Built {
  // Past this density, the offsets would take more room than all of the words.
  if positions.size * 16 >= size {
    var all_words = List.filled(padded_word_count(size), u64(0))
    for position in positions { set_bit(edit all_words, position) }
    return build_from_words(all_words, size, is_packed: true)
  }

  var builder = Builder { size }, kept = List<u64>(), words = List<u64>()
  for_each_stretch(positions, size, offsets => {
    bits = builder.next_size()
    if is_rising(offsets) and choose_layout(offsets.size, bits) is :ones_listed {
      builder.add(:ones_listed, offsets.size, offsets)
      return
    }

    words.clear()
    words.grow_to(padded_word_count(bits), 0)
    for offset in offsets { set_bit(edit words, offset) }
    if builder.add_words(words) is :crowded { kept.extend(words) }
  })

  kept.shrink_to_fit()
  builder.finish(kept)
}

// Visits each stretch in turn with the offsets of its positions, in the order that they were given.
inline fn for_each_stretch(positions: [Int], size: Size, visit: fn([u16])) {
  if positions.is_sorted() {
    for_each_sorted(positions, size, visit)
  } else {
    for_each_unsorted(positions, size, visit)
  }
}

inline fn for_each_sorted(positions: [Int], size: Size, visit: fn([u16])) {
  var offsets = List<u16>(), start = 0
  for base in 0..size by stretch_bits {
    var end = start
    while end < positions.size and positions[end] - base < stretch_bits { end += 1 }

    offsets.clear()
    for position in positions[start..end] { offsets.push(u16.wrap(position)) }
    visit(offsets)
    start = end
  }
}

// This is a counting sort by stretch.
inline fn for_each_unsorted(positions: [Int], size: Size, visit: fn([u16])) {
  var cursors = List.filled(size.ceil_div(stretch_bits), 0), start = 0
  for position in positions { cursors[position / stretch_bits] += 1 }
  for edit cursor in cursors { (cursor, start) = (start, start + cursor) }

  var offsets = List.filled(positions.size, u16(0))
  for position in positions {
    edit cursor = cursors[position / stretch_bits]
    offsets[cursor] = u16(position % stretch_bits)
    cursor += 1
  }

  // Each cursor has moved from the start of its stretch's offsets to their end.
  start = 0
  for end in cursors {
    visit(offsets[start..end])
    start = end
  }
}

simd fn is_rising(offsets: [u16]) -> Bool {
  var falls: u16 = 0
  for index in 1..offsets.size { falls |= u16(Int(offsets[index - 1] >= offsets[index])) }
  falls == 0
}

type Builder {
  size: Size,
  ones: Size = 0,
  crowded_size: Size = 0,
  stretches: List<Stretch> = [],
  lists: OpenLists = OpenLists.empty(),
  scratch: List<u16> = [],
}

// The number of bits in the stretch that's added next.
fn Builder.next_size(self) -> Int { min(stretch_bits, @size - @stretches.size * stretch_bits) }

// Adds the next stretch. If it's crowded, the caller has to keep its words.
fn Builder.add_words(edit self, words: [u64]) -> Layout {
  (size, ones) = (@next_size(), count_ones(words))
  layout = choose_layout(ones, size)
  listed = match layout {
    :crowded => 0
    :ones_listed => ones
    :zeros_listed => size - ones
  }

  var offsets = @scratch.take()
  if listed > 0 {
    list_offsets(words, layout is :ones_listed, listed, edit offsets)
  }

  @add(layout, ones, offsets[..listed])
  @scratch = offsets
  layout
}

fn Builder.add(edit self, layout: Layout, ones: Size, offsets: [u16]) {
  span = @lists.add(offsets)
  start = if layout is :crowded { @crowded_size } else { span.start }
  if layout is :crowded { @crowded_size += @next_size() }
  @stretches.push(Stretch(@ones, layout, start, span.count))
  @ones += ones
}

fn Builder.finish(take self, take words: List<u64>) -> Built {
  crowded = Crowded(words, @crowded_size, @size, proof_only(unpacked(words, @crowded_size)))
  if @crowded_size == @size {
    return Built { ones: @ones, crowded, stretches: Stretches.empty() }
  }

  @stretches.shrink_to_fit()
  lists = (take @lists).finish()
  stretches = Stretches(take @stretches, lists, crowded, @size, @ones, proof_only([]))
  Built { ones: @ones, crowded, stretches }
}

simd fn count_ones(words: [u64]) -> Int {
  var ones = 0
  for index in 0..words.size / 8 {
    row = words.chunk(index, 8)
    var counts = [u64(0); 8]
    for k in 0..8 { counts[k] = u64(row[k].count_ones()) }
    var sum: u64 = 0
    for k in 0..8 { sum += counts[k] }
    ones += Int(sum)
  }

  for word in words.last_items(words.size % 8) { ones += word.count_ones() }
  ones
}

// Writes the offsets of a stretch's first `count` ones, or zeros, to the start of a list.
simd fn list_offsets(words: [u64], bit: Bool, count: Size, edit offsets: List<u16>) {
  // The last word may go on with padding, which looks like more zeros.
  offsets.grow_to(count + word_bits, 0)
  flip = if bit { 0 } else { u64.max_value() }
  var listed = 0
  for index, word in words {
    if listed >= count { break }

    // Few words have over two, and writing two whether or not they're there saves a branch.
    var rest = word ^ flip
    found = rest.count_ones()
    for k in 0..2 { offsets[listed + k] = take_lowest(index, edit rest) }
    for k in 2..found { offsets[listed + k] = take_lowest(index, edit rest) }
    listed += found
  }
}

// Clears a word's lowest one and returns its offset, which is meaningless if there was none.
inline fn take_lowest(index: Size, edit word: u64) -> u16 {
  offset = u16.wrap(index * word_bits + word.trailing_zeros())
  word &= word -% 1
  offset
}
