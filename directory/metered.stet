// The lists that a vector keeps. Their items are private to this module, so a query can only read
// them by the calls below, and a claim that counts those calls covers all that it reads.
//
// Each list's `count` is code, so a `proved require` says `all().size` in its place.
import ./model { is_word, packs, words_for }

// The bits of crowded stretches.
pub type Words { items: List<u64>, pub readonly bits: ProofOnly<List<Bool>> }
  claim packs(@items, @bits)

pub inline fn Words.new(take items: List<u64>, bits: ProofOnly<List<Bool>>) -> Words {
  proved require packs(items, bits)
  claim result.bits == bits and result.all().size == items.size

  Words { items, bits }
}

pub spec fn Words.all(self) -> [u64] { @items }
pub inline fn Words.count(self) -> Size { @items.size }

pub inline fn Words.at(self, index: Int) -> u64 {
  proved require 0 <= index < words_for(@bits.size)
  claim is_word(result, @bits, index * 64)

  @items[index]
}

// Frees all but the first `count` words, by copying those.
pub fn Words.shrink(edit self, count: Size) {
  proved require words_for(@bits.size) <= count <= @items.size
  claim @bits == old @bits and @items.size == count

  @items.truncate(count)
  @items.shrink_to_fit()
}

// This is only a hint to the cache, and reads nothing.
pub inline fn Words.prefetch(self, index: Int) { @items.prefetch(index) }

// The number of offsets that a search compares at once. They fill four words.
pub const offset_window = 16

// The lists of the other stretches.
pub type Offsets { items: List<u16> }

pub inline fn Offsets.new(take items: List<u16>) -> Offsets { Offsets { items } }
pub spec fn Offsets.all(self) -> [u16] { @items }
pub inline fn Offsets.count(self) -> Size { @items.size }

pub inline fn Offsets.at(self, index: Int) -> u16 {
  proved require 0 <= index < @items.size

  @items[index]
}

// The same, for a closure, which can't meet a `proved require`.
pub inline fn Offsets.probe(self, index: Int) -> u16 {
  require 0 <= index < @count()

  @at(index)
}

pub inline fn Offsets.window(self, first: Int) -> [u16] {
  proved require 0 <= first <= @items.size - offset_window

  @items[first..first + offset_window]
}

// The number of counts that a select compares at once. They fill one 16-byte vector.
pub const entry_window = 8

// One list of the directory.
pub type Entries<T: Plain> { items: List<T> }

pub inline fn Entries.new(take items: List<T>) -> Entries<T> { Entries { items } }
pub spec fn Entries.all(self) -> [T] { @items }
pub inline fn Entries.count(self) -> Size { @items.size }

pub inline fn Entries.at(self, index: Int) -> T {
  proved require 0 <= index < @items.size

  @items[index]
}

// The same, for a closure, which can't meet a `proved require`.
pub inline fn Entries.probe(self, index: Int) -> T {
  require 0 <= index < @count()

  @at(index)
}

pub inline fn Entries.window(self, first: Int) -> [T] {
  proved require 0 <= first <= @items.size - entry_window

  @items[first..first + entry_window]
}

// How much of each kind of list the function that asks has read.
pub spec fn words_read() -> Int { Words.at.calls.size }

pub spec fn offsets_read() -> Int {
  Offsets.at.calls.size + offset_window * Offsets.window.calls.size
}

pub spec fn entries_read() -> Int {
  Entries.at.calls.size + entry_window * Entries.window.calls.size
}
