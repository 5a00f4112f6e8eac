import ./model { unpacked }

fn expect_plain_selects(block: [u64]) {
  words = Words(copy block, proof_only(unpacked(block, 256)))
  var seen = [0, 0]
  for offset in 0..block_bits {
    bit = (block[offset / 64] >> (offset % 64)) & 1 == 1
    expect select_in_block(words, 0, bit, u8(seen[Int(bit)])) == offset
    seen[Int(bit)] += 1
  }
}

test "every bit of a block is found" (block: [u64; 4]) { expect_plain_selects(block) }

test "every byte is searched correctly, in each place in a word" {
  for byte in 0..256 {
    expect_plain_selects(List.filled_by(4, index => u64(byte) << (index * 8)))
    expect_plain_selects(List.filled_by(4, index => u64(byte) << (index * 8 + 32)))
    expect_plain_selects([u64(byte) * 0x0101_0101_0101_0101; 4])
  }
}
