#!/bin/sh
# Adds the package to a new project, which has to prove and release code that relies on its calls
# never panicking. A proof in this project can't show that, since an importer's proofs go by other
# rules. It takes about a minute and a half the first time.
set -eu
package=$(cd "$(dirname "$0")/.." && pwd)
project=$(mktemp -d)
trap 'rm -rf "$project"' EXIT
cd "$project"
stet new . tool empty
stet add "$package" local/rankbits

cat > src/strict.stet <<'END'
must not panic

import local/rankbits { BitVector }

pub fn get(vector: BitVector, position: Int) -> Bool? { vector.get(position) }
pub fn rank_ones(vector: BitVector, position: Int) -> Int { vector.rank_ones(position) }
pub fn rank_zeros(vector: BitVector, position: Int) -> Int { vector.rank_zeros(position) }
pub fn select_one(vector: BitVector, n: Int) -> Int? { vector.select_one(n) }
pub fn select_zero(vector: BitVector, n: Int) -> Int? { vector.select_zero(n) }
pub fn next_one(vector: BitVector, position: Int) -> Int? { vector.next_one(position) }
pub fn previous_one(vector: BitVector, position: Int) -> Int? { vector.previous_one(position) }
pub fn total(vector: BitVector) -> Int { vector.space().total() }
pub fn save(vector: BitVector) -> List<u8> { vector.save() }
pub fn load(bytes: [u8]) -> (BitVector, Size) { BitVector.load(bytes) }

pub fn load_up_to(bytes: [u8], max_size: Size) -> (BitVector, Size) {
  BitVector.load(bytes, max_size)
}
END

cat > src/shared_file.stet <<'END'
must only panic explicitly

import local/rankbits { BitVector }

pub fn load_second(bytes: [u8]) -> BitVector {
  (_, used) = BitVector.load(bytes)
  (second, _) = BitVector.load(bytes[used..])
  second
}
END

# Any call that the program reaches can upset the proofs of the others, so this makes them all.
cat > src/main.stet <<'END'
must only panic explicitly

import local/rankbits { BitVector }
import ./shared_file
import ./strict

fn main() {
  levels = [
    BitVector.from_words([5], 3).resized(100_000),
    BitVector.from_positions([2, 3, 11], 12),
    BitVector.from_bits([true]),
  ]

  second = shared_file.load_second(levels.flat_map(level => level.save()))
  (again, _) = strict.load(strict.save(second))
  (vector, _) = strict.load_up_to(again.save(), 12)
  answers = [
    strict.rank_ones(vector, 11),
    strict.rank_zeros(vector, 11),
    strict.select_one(vector, 2) else -1,
    strict.select_zero(vector, 2) else -1,
    strict.next_one(vector, 4) else -1,
    strict.previous_one(vector, 4) else -1,
  ]

  Console.print("{strict.get(vector, 3) == true} {answers} {strict.total(vector)}")
}
END

stet prove
stet release
test "$(out/main)" = "true [2, 9, 11, 4, 11, 3] 96"
