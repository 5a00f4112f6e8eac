// The saved form of a vector: a header, each stretch's count of ones and its body, and a checksum.
// A body is the stretch's listed offsets, or its words.

pub const letters = "RKB"
pub const version: u8 = 1

// The header has the letters, the version and the size in bits.
pub const header_bytes = 12
pub const count_bytes = 4
pub const checksum_bytes = 4
