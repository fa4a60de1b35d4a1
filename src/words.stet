// Reads text eight bytes at a time. A word has its first byte in its lowest bits.

// ORing this makes capitals small, and makes nothing else into a letter.
pub const small_letters: u64 = 0x2020_2020_2020_2020

pub inline fn word_of(text: Str) -> u64 { text.bytes.load_le64_padded() }

pub inline fn first_bytes(word: u64, count: Int) -> u64 {
  require 0 <= count <= 8

  word & ~((u64.max_value() <<% (4 * count)) <<% (4 * count))
}

pub inline fn is_digits(four_bytes: u32) -> Bool { first_bytes(non_digits(four_bytes), 4) == 0 }

// The lowest bit that's set is in the first byte that isn't a digit.
inline fn non_digits(word: u64) -> u64 {
  values = word ^ 0x3030_3030_3030_3030
  (values | (values +% 0x7676_7676_7676_7676)) & 0x8080_8080_8080_8080
}

// Reads a number, and moves past it. Returns none unless it has from 1 to 7 digits.
pub inline fn read_digits(text: [u8], edit at: Size) -> Int? {
  word = text.load_le64(at)
  count = non_digits(word).trailing_zeros() / 8
  if not (1 <= count <= 7) { return none }
  at += count

  // Each step joins neighbors, into numbers of two digits, then four and then eight.
  digits = (word & 0x0f0f_0f0f_0f0f_0f0f) <<% (64 - 8 * count)
  pairs = ((digits *% ((10 << 8) + 1)) >> 8) & 0x00ff_00ff_00ff_00ff
  fours = ((pairs *% ((100 << 16) + 1)) >> 16) & 0x0000_ffff_0000_ffff
  Int((fours *% ((10_000 << 32) + 1)) >> 32)
}
