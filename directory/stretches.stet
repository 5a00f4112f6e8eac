// The directory that answers select for one kind of bit. A vector has one for its ones and another
// for its zeros, and "bits" in this file means the bits of that kind.
//
// The bits are cut into stretches of 8,192. A stretch samples the block of every 2^k-th bit, with k
// chosen so that samples are a few blocks apart on average. If its bits are so scarce that even a
// sample for each would be further apart than that, it lists their positions instead.
import ./counts { Counts }
import ./scan { select_in_block }
import ./space { SelectSpace }
import ./words { block_bits, block_words }

const stretch_size = 8192

// The most that a stretch's samples may be apart on average.
const blocks_per_sample = 4

// Even where every bit is of this kind, 2^11 of them fill `blocks_per_sample` blocks.
const max_shift = 11

type Shift = Int where 0 <= it <= max_shift

// A sampled stretch has a sample for every 2^shift bits.
type Layout = listed | sampled(Shift)

// Chooses the layout for `count` bits that are spread over `span` blocks.
fn choose_layout(count: Size, span: Size) -> Layout {
  // Bits are listed exactly when they're scarcer than one in 2,048.
  claim (result is :listed) == (count * 2048 < span * block_bits)

  // Samples are at most 2,048 bits apart on average, and no closer than they need to be.
  claim if result is :sampled(shift) {
    (1 << shift) * span * block_bits <= count * 2048
      and (shift == max_shift or (1 << shift) * span * block_bits > count * 1024)
  }

  // A sample always fits in its u16.
  claim if count <= stretch_size and result is :sampled(_) { span <= u16.max_value() }

  for shift in reverse 0..=max_shift {
    if span <= (count * blocks_per_sample) >> shift { return :sampled(shift) }
  }

  :listed
}

// The layout shares a word with the index of the stretch's first sample or position, which keeps
// this to 16 bytes.
type Stretch { first_block: Size, packed: Int }

const layout_codes = 16
const listed_code = layout_codes - 1

fn Stretch.new(first_block: Size, layout: Layout, first_entry: Size) -> Stretch {
  code = match layout {
    :listed => listed_code
    :sampled(shift) => shift
  }

  Stretch { first_block, packed: first_entry * layout_codes + code }
}

inline fn Stretch.layout(self) -> Layout {
  code = @packed & (layout_codes - 1)
  if code == listed_code { :listed } else { :sampled(code) }
}

inline fn Stretch.first_entry(self) -> Int { @packed >> 4 }

pub type Stretches {
  stretches: List<Stretch> = [],
  // Blocks, counted from their stretch's first block. Each sampled stretch ends with an extra one
  // for its last block, so that every bit lies between two samples.
  samples: List<u16> = [],
  // The position of every bit in the listed stretches.
  positions: List<Size> = [],
}

// Builds the directory for the `total` ones, or zeros, that are in `words`. The total leaves out
// the padding, so that no entry refers to it.
pub fn Stretches.new(words: [u64], counts: Counts, bit: Bool, total: Size) -> Stretches {
  var built = Stretches {}
  built.stretches.reserve_exact(total.ceil_div(stretch_size))

  // A stretch reaches to the block where the next one starts, and together they cover the vector.
  var first_block = 0
  for first in 0..total by stretch_size {
    end = min(first + stretch_size, total)
    last_block = if end < total {
      counts.walk_to(bit, end, first_block)
    } else {
      words.size / block_words - 1
    }

    layout = choose_layout(end - first, last_block - first_block)
    var block = first_block
    match layout {
      :listed => {
        built.stretches.push(Stretch(first_block, layout, built.positions.size))
        for n in first..end {
          block = counts.walk_to(bit, n, block)
          built.positions.push(position_in(words, counts, bit, n, block))
        }
      }
      :sampled(shift) => {
        built.stretches.push(Stretch(first_block, layout, built.samples.size))
        for n in first..end by 1 << shift {
          block = counts.walk_to(bit, n, block)
          built.samples.push(u16(block - first_block))
        }

        built.samples.push(u16(last_block - first_block))
      }
    }

    first_block = last_block
  }

  built.samples.shrink_to_fit()
  built.positions.shrink_to_fit()
  built
}

// Returns the position of the nth bit, which has to exist. The other arguments are the ones that
// this was built from.
pub inline fn Stretches.select(self, words: [u64], counts: Counts, bit: Bool, n: Size) -> Int {
  stretch = @stretches[n / stretch_size]
  within = n % stretch_size
  match stretch.layout() {
    :listed => @positions[stretch.first_entry() + within]
    :sampled(shift) => {
      entry = stretch.first_entry() + (within >> shift)
      low = stretch.first_block + Int(@samples[entry])
      width = @samples[entry + 1] - @samples[entry]

      // If the bits are evenly spread, this is their block. Fetching it now overlaps the wait for
      // it with the search, and a wrong guess does no harm.
      guess = low + ((Int(width) * (within & ((1 << shift) - 1))) >> shift)
      words.prefetch(guess * block_words)
      words.prefetch((guess + 1) * block_words)
      position_in(words, counts, bit, n, counts.search(bit, n, low, width))
    }
  }
}

// Returns the position of the nth bit, given the block that has it.
inline fn position_in(words: [u64], counts: Counts, bit: Bool, n: Size, block: Size) -> Int {
  offset = select_in_block(words.chunk(block, block_words), bit, counts.distance(bit, block, n))
  block * block_bits + offset
}

pub fn Stretches.space(self) -> SelectSpace {
  listed = @stretches.count(stretch => stretch.layout() is :listed)
  SelectSpace {
    sampled_stretches: @stretches.size - listed,
    listed_stretches: listed,
    headers: @stretches.size * 16,
    samples: @samples.size * 2,
    positions: @positions.size * 8,
  }
}
