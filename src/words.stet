// Reads text eight bytes at a time. A word has its first byte in its lowest bits.

// ORing this makes capitals small, and makes nothing else into a letter.
pub const small_letters: u64 = 0x2020_2020_2020_2020

pub inline fn word_of(text: Str) -> u64 { text.bytes.load_le64_padded() }

const byte_masks: List<u64> = List.filled_by(9, count => u64.wrap((i128(1) << (8 * count)) - 1))

pub inline fn first_bytes(word: u64, count: Int) -> u64 {
  require 0 <= count <= 8
  claim every k in 0..8 {
    byte_of(result, k) == if k < count { byte_of(word, k) } else { 0 }
  }

  word & byte_masks[count]
}

pub inline fn is_digits(four_bytes: u32) -> Bool {
  // A byte only carries into the next if it isn't a digit itself.
  values = four_bytes ^ 0x3030_3030
  ((values | (values +% 0x7676_7676)) & 0x8080_8080) == 0
}

// Whether these bytes are all digits, and write this number.
pub spec fn is_numeral(digits: [u8], number: Int) -> Bool {
  last = digits.last() else return number == 0
  number >= 0 and last == '0' + number % 10 and is_numeral(digits[..digits.size - 1], number / 10)
}

// Reads up to seven digits, and moves past them. Whether there's one or two takes no branch.
pub inline fn read_digits(text: [u8], edit at: Size) -> Int? {
  claim if result is some(number) {
    old at < at <= text.size and is_numeral(text[old at..at], number)
  }

  (first, second) = (text[at] -% '0', text[at + 1] -% '0')
  if first > 9 { return none }

  has_second = Int(second <= 9)
  var value = Int(first) + has_second * (9 * Int(first) + second)
  at += 1 + has_second
  if not text[at].is_digit() { return value }

  for _ in 0..5 {
    if not text[at].is_digit() { break }
    value = 10 * value + (text[at] - '0')
    at += 1
  }

  value
}

pub proof fn ones_reach(bits: u64, count: Int) {
  claim (count <= (~bits).trailing_zeros()) == every k in 0..count { has_bit(bits, k) }
}
