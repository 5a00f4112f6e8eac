#!/bin/sh
# Adds the package to a new project, which has to prove and release code that relies on its calls
# never panicking. A proof in this project can't show that, since an importer's proofs go by other
# rules.
set -eu
package=$PWD
project=$(mktemp -d)
trap 'rm -rf "$project"' EXIT
cd "$project"
stet new . tool empty
stet add "$package" local/rankbits

cat > src/strict.stet <<'END'
must not panic

import local/rankbits { BitVector }

pub fn get(vector: BitVector, position: Int) -> Bool? { vector.get(position) }
pub fn rank_ones(vector: BitVector, position: Int) -> Int { vector.rank_ones(position) }
pub fn select_zero(vector: BitVector, n: Int) -> Int? { vector.select_zero(n) }
END

cat > src/shared_file.stet <<'END'
must only panic explicitly

import local/rankbits { BitVector }

pub fn load_second(bytes: [u8]) -> BitVector {
  (_, used) = BitVector.load(bytes)
  (second, _) = BitVector.load(bytes[used..])
  second
}
END

cat > src/main.stet <<'END'
import local/rankbits { BitVector }
import ./shared_file
import ./strict

fn main() {
  levels = [BitVector.from_positions([700], 100_000), BitVector.from_positions([2, 3, 11], 12)]
  vector = shared_file.load_second(levels.flat_map(level => level.save()))
  answers = [strict.rank_ones(vector, 11), strict.select_zero(vector, 2) else -1]
  Console.print("{strict.get(vector, 3) == true} {answers}")
}
END

stet prove
stet release
test "$(out/main)" = "true [2, 4]"
