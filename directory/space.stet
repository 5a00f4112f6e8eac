// The report on where a vector's memory goes.

// The size of each of a vector's lists, in bytes. It leaves out the BitVector record itself, whose
// size is fixed, and whatever the allocator adds.
pub data Space {
  // The words that hold the bits.
  bits: Size,
  // Empty words that fill up the last block.
  padding: Size,
  superblock_counts: Size,
  block_counts: Size,
  ones: SelectSpace,
  zeros: SelectSpace,
}

// What it takes to select one kind of bit, and how many stretches got each layout.
pub data SelectSpace {
  sampled_stretches: Size,
  listed_stretches: Size,
  // These three are in bytes.
  headers: Size,
  samples: Size,
  positions: Size,
}

pub fn SelectSpace.total(self) -> Int { @headers + @samples + @positions }

// The bytes that are there to speed up queries.
pub fn Space.directory(self) -> Int {
  @superblock_counts + @block_counts + @ones.total() + @zeros.total()
}

pub fn Space.total(self) -> Int { @bits + @padding + @directory() }

Space is Shown {
  fn text(self) -> Text {
    """
      {line("bits", @bits)}
      {line("padding", @padding)}
      {line("superblock counts", @superblock_counts)}
      {line("block counts", @block_counts)}
      {@ones.lines("ones")}
      {@zeros.lines("zeros")}
      {line("total", @total())}
      """
  }
}

fn SelectSpace.lines(self, kind: Str) -> Text {
  """
    {line("{kind}: headers", @headers)}
    {line("{kind}: samples", @samples)} in {stretches(@sampled_stretches)}
    {line("{kind}: positions", @positions)} in {stretches(@listed_stretches)}
    """
}

fn line(name: Str, bytes: Int) -> Text {
  "{name.pad_end(17)} {bytes.with_commas().pad_start(13)} B"
}

fn stretches(count: Size) -> Text { count.with_noun("stretch", "stretches") }
