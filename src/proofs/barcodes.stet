part of barcodes

spec fn hash_from(mixed: u64, barcode: [u8], at: Int) -> u64 {
  decreases barcode.size - at

  next = mix(mixed, word_at(barcode, at), word_at(barcode, at + 8))
  if at + 16 >= barcode.size { next } else { hash_from(next, barcode, at + 16) }
}

spec fn word_at(barcode: [u8], at: Int) -> u64 {
  opaque
  u64(byte_at(barcode, at))
    | (u64(byte_at(barcode, at + 1)) << 8)
    | (u64(byte_at(barcode, at + 2)) << 16)
    | (u64(byte_at(barcode, at + 3)) << 24)
    | (u64(byte_at(barcode, at + 4)) << 32)
    | (u64(byte_at(barcode, at + 5)) << 40)
    | (u64(byte_at(barcode, at + 6)) << 48)
    | (u64(byte_at(barcode, at + 7)) << 56)
}

spec fn byte_at(barcode: [u8], at: Int) -> u8 {
  if 0 <= at < barcode.size { folded_byte(barcode[at]) } else { 0 }
}

spec fn folded_byte(byte: u8) -> u8 { byte | ((byte & 0x40) >> 1) }

proof fn is_folded_word(text: [u8], start: Size, end: Size, at: Size) {
  require start <= at, start <= end <= text.size, at + 8 <= text.size
  claim folded(text.load_le64(at), end - at) == word_at(text[start..end], at - start)

  word = folded(text.load_le64(at), end - at)
  prove every k in 0..8 {
    byte_of(word, k) == byte_at(text[start..end], at - start + k)
  }

  prove word
    == u64(byte_of(word, 0))
      | (u64(byte_of(word, 1)) << 8)
      | (u64(byte_of(word, 2)) << 16)
      | (u64(byte_of(word, 3)) << 24)
      | (u64(byte_of(word, 4)) << 32)
      | (u64(byte_of(word, 5)) << 40)
      | (u64(byte_of(word, 6)) << 48)
      | (u64(byte_of(word, 7)) << 56) by bits
}

spec fn without_leading_zeros(barcode: [u8]) -> [u8] {
  if barcode.size > 1 and barcode[0] == '0' { without_leading_zeros(barcode[1..]) } else { barcode }
}

// Simple barcodes have the same fingerprint if they differ only in case, in their spaces, and in
// that one has some more zeros at its start.
pub proof fn case_spaces_and_zeros_are_ignored(a: [u8], b: [u8], zeros: [u8]) {
  require is_simple_barcode(a), is_simple_barcode(b), every byte in zeros { byte == '0' }
  require a.filter(byte => byte != ' ').map(byte => byte.lower_ascii())
    == zeros + b.filter(byte => byte != ' ').map(byte => byte.lower_ascii())
  claim fingerprint_of(a) == fingerprint_of(b)

  zeros_are_ignored(a.filter(byte => byte != ' '), b.filter(byte => byte != ' '), zeros.size)
}

proof fn zeros_are_ignored(a: [u8], b: [u8], extra: Int) {
  require b.size > 0, extra >= 0, a.size == extra + b.size, every at in 0..extra { a[at] == '0' }
  require every at, byte in b { byte.lower_ascii() == a[extra + at].lower_ascii() }
  decreases a.size
  claim hash_of(without_leading_zeros(a)) == hash_of(without_leading_zeros(b))

  if extra > 0 {
    zeros_are_ignored(a[1..], b, extra - 1)
  } else if b.size > 1 and b[0] == '0' {
    zeros_are_ignored(a[1..], b[1..], 0)
  } else {
    case_is_ignored(a, b)
  }
}

// Barcodes that differ only in the case of ASCII letters have the same hash.
proof fn case_is_ignored(a: [u8], b: [u8]) {
  require a.size == b.size, every at, byte in a { byte.lower_ascii() == b[at].lower_ascii() }
  claim hash_of(a) == hash_of(b)

  same_from(u64(min(a.size, 1 << 56)) *% 0x9e37_79b9_7f4a_7c15, a, b, 0)
}

proof fn same_from(mixed: u64, a: [u8], b: [u8], at: Int) {
  require a.size == b.size, every k, byte in a { folded_byte(byte) == folded_byte(b[k]) }
  decreases a.size - at
  claim hash_from(mixed, a, at) == hash_from(mixed, b, at)

  prove word_at(a, at) == word_at(b, at) and word_at(a, at + 8) == word_at(b, at + 8)

  if at + 16 < a.size {
    same_from(mix(mixed, word_at(a, at), word_at(a, at + 8)), a, b, at + 16)
  }
}

spec fn part_of(hashes: [u64], starts: [Size], number: Int) -> [u64] {
  is_there = 0 <= number < starts.size - 1 and starts[number] <= starts[number + 1] <= hashes.size
  if is_there { hashes[starts[number]..starts[number + 1]] } else { [] }
}

proof fn all_are_in_part(hashes: [u64], parts: [Size], hashed: u64, count: Int) {
  require 0 <= count <= hashes.size == parts.size,
    every at, part in parts { part == hashes[at] >> 56 }
  claim positions_of(parts, Int(hashed >> 56), count)
      .map(at => hashes.get(at) else 0)
      .count_of(hashed)
    == hashes[..count].count_of(hashed)

  if count > 0 { all_are_in_part(hashes, parts, hashed, count - 1) }
}

spec fn times_in(pieces: [Hashes], number: Int, hashed: u64) -> Int {
  claim result >= 0

  pieces.sum(piece => part_of(piece.hashes, piece.starts, number).count_of(hashed))
}

spec fn is_recorded(slots: [u64], last_slot: Size, hashed: u64, times: Int) -> Bool {
  times == 0 or (times == 1 and is_in(slots, last_slot, hashed))
}

// A search for it reaches it before any empty slot.
spec fn is_in(slots: [u64], last_slot: Size, hashed: u64) -> Bool {
  any steps in 0..longest_search + 1 {
    slots.get(slot_at(last_slot, hashed, steps)) == (hashed | 1)
      and every earlier in 0..steps { slots.get(slot_at(last_slot, hashed, earlier)) != 0 }
  }
}

spec fn slot_at(last_slot: Size, hashed: u64, steps: Int) -> Size {
  if steps <= 0 {
    Int(hashed >> 8) & last_slot
  } else {
    (slot_at(last_slot, hashed, steps - 1) + 1) & last_slot
  }
}
