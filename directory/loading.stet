// Builds from a saved form, which may be cut short, damaged or made up.
part of builder

// Builds from bytes whose header names this size, and also returns how many of them it used. It
// allocates nothing until it has seen that they're all there, under a right checksum.
pub fn build_from_bytes(bytes: [u8], size: Size) -> (Built, Size) fails LoadError {
  (end, crowded_size) = survey(bytes, size)
  checksum = bytes.le32(end) else fail :cut_short
  if checksum != crc.crc32(0, bytes[..end]) { fail :damaged }

  var loader = Loader { builder: Builder(size, proof_only(form.decoded(bytes))) }
  loader.words.reserve_exact(padded_word_count(crowded_size))
  var at = form.header_bytes
  for _ in 0..size.ceil_div(stretch_bits) {
    saved = read_stretch(bytes, at, loader.builder.next_size())
    loader.add(saved.layout, saved.ones, bytes[at + form.count_bytes..saved.end])
    at = saved.end
  }

  Loader { builder, words, .. } = take loader
  (builder.finish(words), end + form.checksum_bytes)
}

// Steps from count to count. Returns where the stretches end, and how many bits are in crowded
// ones.
fn survey(bytes: [u8], size: Size) -> (Size, Size) fails LoadError {
  var at = form.header_bytes, crowded_size = 0
  for index in 0..size.ceil_div(stretch_bits) {
    own_size = min(stretch_bits, size - index * stretch_bits)
    saved = read_stretch(bytes, at, own_size)
    if saved.layout is :crowded { crowded_size += own_size }
    at = saved.end
  }

  (at, crowded_size)
}

// What a stretch's count says: its layout, and where its body ends.
data SavedStretch { ones: Size, layout: Layout, end: Size }

fn read_stretch(bytes: [u8], at: Size, size: Size) -> SavedStretch fails LoadError {
  ones = Int(bytes.le32(at) else fail :cut_short)
  if ones > size { fail :damaged }
  layout = choose_layout(ones, size)
  body_bytes = match layout {
    :crowded => size.ceil_div(word_bits) * 8
    :ones_listed => ones * 2
    :zeros_listed => (size - ones) * 2
  }

  end = at + form.count_bytes + body_bytes
  if end > bytes.size { fail :cut_short }
  SavedStretch { ones, layout, end }
}

// Builds a stretch at a time from its saved body, and keeps the crowded words.
type Loader { builder: Builder, words: List<u64> = [], offsets: List<u16> = [] }

fn Loader.add(edit self, layout: Layout, ones: Size, body: [u8]) fails LoadError {
  if layout is :crowded { @add_crowded(ones, body) } else { @add_listed(layout, ones, body) }
}

fn Loader.add_crowded(edit self, ones: Size, body: [u8]) fails LoadError {
  (size, start) = (@builder.next_size(), @words.size)
  if size % word_bits != 0 and body.load_le64(body.size - 8) >> (size % word_bits) != 0 {
    fail :damaged
  }

  @words.grow_by(padded_word_count(size), 0)
  read_words(body, edit @words[start..])
  if count_ones(@words[start..], proof_only(@builder.next_bits())) != ones { fail :damaged }
  @builder.add(:crowded, ones, [])
}

fn Loader.add_listed(edit self, layout: Layout, ones: Size, body: [u8]) fails LoadError {
  read_offsets(body, edit @offsets)
  if not is_rising(@offsets) { fail :damaged }
  if @offsets.last() is some(last) and last >= @builder.next_size() { fail :damaged }
  @builder.add(layout, ones, @offsets)
}

fn read_words(body: [u8], edit words: [u64]) {
  for index in 0..body.size / 8 { words[index] = body.load_le64(8 * index) }
}

fn read_offsets(body: [u8], edit offsets: List<u16>) {
  offsets.clear()
  offsets.grow_to(body.size / 2, 0)
  for n in 0..body.size / 2 { offsets[n] = body.load_le16(2 * n) }
}
