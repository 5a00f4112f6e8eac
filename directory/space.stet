// The report on where a vector's memory goes.
import ./crowded { Crowded }
import ./model { words_for }
import ./stretches { Stretch, Stretches, listed_count, listing }
import ./words { stretch_bits, word_bits }

// The size of each of a vector's lists, in bytes. It leaves out the BitVector record itself, whose
// size is fixed, and whatever the allocator adds.
pub data Space {
  // The words that hold the bits of crowded stretches. The other bits are held as positions.
  bits: Size,
  // What follows the last word and the last position, and holds no bits.
  padding: Size,
  // The upper layer of counts, with the table of stretches.
  superblock_counts: Size,
  // The lower layer of counts, for both words and positions.
  block_counts: Size,
  ones: SelectSpace,
  zeros: SelectSpace,
}

// What it takes to select one kind of bit, and how many stretches got each layout.
pub data SelectSpace {
  // The crowded stretches, which are sampled for both kinds.
  sampled_stretches: Size,
  // The stretches that list this kind.
  listed_stretches: Size,
  // These three are in bytes.
  headers: Size,
  samples: Size,
  positions: Size,
}

// What the report's `directory()` and `total()` come to, worked out from the lists themselves. A
// `proved require` can call these, and `accounts_for` checks the report against them.
spec fn spec_directory_bytes(crowded: Crowded, stretches: Stretches) -> Int {
  crowded.spec_directory_bytes() + stretches.spec_directory_bytes()
}

spec fn spec_total_bytes(crowded: Crowded, stretches: Stretches) -> Int {
  crowded.words.all().size * 8
    + stretches.lists.all().size * 2
    + spec_directory_bytes(crowded, stretches)
}

// The bytes of the words that are left over from listed stretches. A loaded vector has none.
spec fn spec_spare_bytes(crowded: Crowded) -> Int {
  (crowded.words.all().size - words_for(crowded.size)) * 8
}

// The vector takes at most a third more than it would without them.
pub spec fn has_few_spare_words(crowded: Crowded, stretches: Stretches) -> Bool {
  3 * spec_spare_bytes(crowded) <= spec_total_bytes(crowded, stretches) - spec_spare_bytes(crowded)
}

pub spec fn has_small_directory(crowded: Crowded, stretches: Stretches, size: Int) -> Bool {
  spec_directory_bytes(crowded, stretches) <= size / 8 / 10 + 128
}

// The limits on space, for a vector of `size` bits.
pub spec fn are_small(crowded: Crowded, stretches: Stretches, size: Int) -> Bool {
  has_small_directory(crowded, stretches, size)
    and spec_total_bytes(crowded, stretches) <= size / 8 * 114 / 100 + 192
    and has_few_spare_words(crowded, stretches)
}

// The report's lines add up to the sizes of the lists.
pub spec fn accounts_for(report: Space, crowded: Crowded, stretches: Stretches) -> Bool {
  report.directory() == spec_directory_bytes(crowded, stretches)
    and report.total() == spec_total_bytes(crowded, stretches)
    and report.padding <= spec_spare_bytes(crowded) + 56
}

pub fn measure(crowded: Crowded, stretches: Stretches) -> Space {
  claim accounts_for(result, crowded, stretches)

  proof both_kinds_are_listed(stretches.all.all())

  used_words = crowded.size.ceil_div(word_bits)
  Space {
    bits: used_words * 8,
    padding: (crowded.words.count() - used_words) * 8 + stretches.lists.padding_bytes(),
    superblock_counts: crowded.counts.superblock_bytes() + stretches.table_bytes(),
    block_counts: crowded.counts.block_bytes() + stretches.lists.mark_bytes(),
    ones: measure_select(crowded, stretches, true),
    zeros: measure_select(crowded, stretches, false),
  }
}

// The number of offsets in the stretches that list ones, or zeros.
spec fn listed_of(all: [Stretch], bit: Bool) -> Int {
  all.sum(stretch => if stretch.layout() == listing(bit) { Int(stretch.count()) } else { 0 })
}

proof fn both_kinds_are_listed(all: [Stretch]) {
  claim listed_of(all, true) + listed_of(all, false) == listed_count(all)
}

fn measure_select(crowded: Crowded, stretches: Stretches, bit: Bool) -> SelectSpace {
  spec own = if bit { stretches.one_pieces } else { stretches.zero_pieces }
  claim result.headers + result.samples
    == own.piece_bytes() + own.sample_bytes() + crowded.sample_bytes(bit)
  claim result.positions == listed_of(stretches.all.all(), bit) * 2

  pieces = if bit { stretches.one_pieces } else { stretches.zero_pieces }
  var listed_stretches = 0, listed_bits = 0
  for index in 0..stretches.all.count() {
    stretch = stretches.all.at(index)
    if stretch.layout() == listing(bit) {
      listed_stretches += 1
      listed_bits += stretch.count()
    }
  }

  SelectSpace {
    sampled_stretches: crowded.size.ceil_div(stretch_bits),
    listed_stretches,
    headers: pieces.piece_bytes(),
    samples: pieces.sample_bytes() + crowded.sample_bytes(bit),
    positions: listed_bits * 2,
  }
}

pub fn SelectSpace.total(self) -> Int { @headers + @samples + @positions }

// The bytes that are there to speed up queries. That leaves out the positions, since they take the
// place of their stretches' words.
pub fn Space.directory(self) -> Int {
  @superblock_counts
    + @block_counts
    + @ones.headers
    + @ones.samples
    + @zeros.headers
    + @zeros.samples
}

pub fn Space.total(self) -> Int {
  @bits + @padding + @superblock_counts + @block_counts + @ones.total() + @zeros.total()
}

Space is Shown {
  fn text(self) -> Text {
    """
      {line("bits", @bits)}
      {line("padding", @padding)}
      {line("superblock counts", @superblock_counts)}
      {line("block counts", @block_counts)}
      {@ones.lines("ones")}
      {@zeros.lines("zeros")}
      {line("total", @total())}
      """
  }
}

fn SelectSpace.lines(self, kind: Str) -> Text {
  """
    {line("{kind}: headers", @headers)}
    {line("{kind}: samples", @samples)} in {stretches(@sampled_stretches)}
    {line("{kind}: positions", @positions)} in {stretches(@listed_stretches)}
    """
}

fn line(name: Str, bytes: Int) -> Text {
  "{name.pad_end(17)} {bytes.with_commas().pad_start(13)} B"
}

fn stretches(count: Size) -> Text { count.with_noun("stretch", "stretches") }
