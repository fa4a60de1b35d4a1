// Tells simple barcodes and rewritten ones from others, and shows from hashes alone that none is
// used twice.
part proofs/barcodes

import masks
import parallel
import ./ordering { order_by_key, positions_of }
import ./spelling
import ./words { first_bytes, word_of }

pub const longest_simple = 32
const part_count = 256

// It starts with a letter or a digit, so it's no formula, and has nothing that could end a cell or
// a line.
pub spec fn is_simple_text(barcode: [u8]) -> Bool {
  barcode.size > 0
    and is_alphanumeric(barcode[0])
    and barcode[barcode.size - 1] != ' '
    and not (barcode.size > 1 and barcode[0] == 'I' and barcode[1] == 'D')
    and every at, byte in barcode {
      is_alphanumeric(byte)
        or (byte is '.' | '/' | ':' | '_' | ' ')
        or (byte == '-' and at > 0 and is_alphanumeric(barcode[at - 1]))
    }
}

pub spec fn is_simple_barcode(barcode: [u8]) -> Bool {
  barcode.size <= longest_simple and is_simple_text(barcode)
}

spec fn is_alphanumeric(byte: u8) -> Bool { byte is 'a'..='z' | 'A'..='Z' | '0'..='9' }

// Whether `text[start..end]` has nothing to trim, unquote, escape or replace, and its key is just
// its small letters without any spaces or leading zeros. There must be 32 bytes from `start` on.
pub inline fn is_simple(text: [u8], start: Size, end: Size) -> Bool {
  claim result == (start <= end <= start + longest_simple and is_simple_text(text[start..end]))

  bytes = text[start..start + longest_simple]

  // The CSV writer quotes a cell that starts so, since Excel takes such a file for another format.
  if bytes.load_le16(0) == word_of("ID") and end - start > 1 { return false }

  alphanumeric: u64 =
    masks.bitmask_x32(k => (((bytes[k] | 0x20) -% 'a') < 26) | ((bytes[k] -% '0') < 10))
  prove every k in 0..64 {
    has_bit(alphanumeric, k) == (k < 32 and is_alphanumeric(bytes[k]))
  }

  proof words.ones_reach(alphanumeric, end - start)
  if 0 < end - start <= (~alphanumeric).trailing_zeros() { return true }

  punctuation: u64 =
    masks.bitmask_x32(k => ('.' <= bytes[k] <= ':') | (bytes[k] == ' ') | (bytes[k] == '_'))

  // After anything but a letter or a digit, the CSV writer takes a hyphen for a sign.
  hyphens = (alphanumeric << 1) & masks.bitmask_x32(k => bytes[k] == '-')
  allowed = alphanumeric | punctuation | hyphens
  prove every k in 0..64 {
    has_bit(allowed, k)
      == (k < 32
        and (is_alphanumeric(bytes[k])
          or (bytes[k] is '.' | '/' | ':' | '_' | ' ')
          or (bytes[k] == '-' and k > 0 and is_alphanumeric(bytes[k - 1]))))
  }

  proof words.ones_reach(allowed, end - start)
  prove ((alphanumeric & 1) == 1) == has_bit(alphanumeric, 0)
  0 < end - start <= (~allowed).trailing_zeros()
    and (alphanumeric & 1) == 1
    and text[end - 1] != ' '
}

// Hashes `text[start..end]`, which 16 more bytes must follow. The case of ASCII letters is ignored.
inline fn hash(text: [u8], start: Size, end: Size) -> u64 {
  require start <= end <= text.size
  claim result == hash_of(text[start..end])

  var mixed = u64(end - start) *% 0x9e37_79b9_7f4a_7c15, at = start
  spec barcode = text[start..end]
  loop {
    invariant hash_from(mixed, barcode, at - start) == hash_of(barcode)

    words = text[at..at + 16]
    (low, high) = (folded(words.load_le64(0), end - at), folded(words.load_le64(8), end - at - 8))
    proof {
      is_folded_word(text, start, end, at)
      is_folded_word(text, start, end, at + 8)
    }

    mixed = mix(mixed, low, high)
    at += 16
    if at >= end { return mixed }
  }
}

// The hash of a barcode's key. A simple one is its own key, but for its case, its spaces and its
// leading zeros.
pub spec fn fingerprint_of(barcode: [u8]) -> u64 {
  opaque
  hash_of(
    if is_simple_barcode(barcode) or barcode.size > Size.max_items() {
      without_leading_zeros(barcode.filter(byte => byte != ' '))
    } else {
      key_of(barcode).bytes
    }
  )
}

pub fn fingerprint(barcode: [u8], is_simple_one: Bool) -> u64 {
  proved require is_simple_one == is_simple_barcode(barcode)
  claim result == fingerprint_of(barcode)

  var bytes = if is_simple_one {
    barcode.filter(byte => byte != ' ')
  } else {
    key_of(barcode).into_bytes()
  }

  size = bytes.size
  bytes.grow_by(16, 0)
  hash(bytes, if is_simple_one { past_zeros(bytes, 0, size) } else { 0 }, size)
}

// The same for a simple barcode at `text[start..end]`. 16 more bytes must follow it.
pub inline fn simple_fingerprint(text: [u8], start: Size, end: Size) -> u64 {
  require start <= end <= text.size
  proved require is_simple_barcode(text[start..end])
  claim result == fingerprint_of(text[start..end])

  barcode = text[start..end]
  if barcode.has(' ') { return fingerprint(barcode, true) }
  hash(text, past_zeros(text, start, end), end)
}

// Two barcodes name the same copy if they have the same key. A label has spaces that a scanner
// leaves out, and a spreadsheet drops the zeros at the start.
pub fn key(barcode: Str) -> Text {
  seen = as_seen(barcode)
  seen[past_zeros(seen, 0, seen.size)..]
}

fn as_seen(barcode: Str) -> Text { spelling.key(barcode).replace(" ", "") }

// Whether it's a number as a spreadsheet saves one, such as 123.0, 1.23E+2 or '0123. The key can't
// undo that, since digits may have been lost, and 123.0 may be what some other label says.
pub fn is_rewritten(barcode: Str) -> Bool {
  if not barcode.bytes.any(byte => byte is '.' | '+' | '\'') { return false }

  seen = as_seen(barcode)
  if seen.strip_prefix("'") is some(rest) { return are_digits(rest) }
  (number, some(power)) = seen.cut_text("e+") else return has_zero_fraction(seen)

  unsigned = number.strip_prefix("-") else number.trim_prefix("+")
  (whole, fraction) = unsigned.cut(if unsigned.has(',') { ',' } else { '.' })
  are_digits(whole + (fraction else "")) and are_digits(power)
}

fn are_digits(text: Str) -> Bool {
  not text.is_empty() and text.bytes.all(byte => byte.is_digit())
}

const digits_and_spaces = ascii_set("0123456789 ")
const zeros_and_spaces = ascii_set("0 ")

// Whether it's digits, a point and zeros, which is the only rewritten form that can be simple.
// Spaces may be anywhere but at its ends.
pub inline fn has_zero_fraction(barcode: [u8]) -> Bool {
  if barcode.last() != '0' { return false }

  point = barcode.skip(0, digits_and_spaces)
  point > 0
    and barcode.get(point) == '.'
    and barcode.skip(point + 1, zeros_and_spaces) == barcode.size
}

// Passes over the leading zeros of `text[start..end]`. If it's all zeros, one is left, so that it
// isn't blank.
inline fn past_zeros(text: [u8], start: Size, end: Size) -> Size {
  require start <= end <= text.size
  claim start <= result <= end and text[result..end] == without_leading_zeros(text[start..end])

  var at = start
  while at + 1 < end and text[at] == '0' { at += 1 }
  at
}

fn key_of(barcode: [u8]) -> Text { key(barcode.utf8_lossy()) }

inline fn mix(mixed: u64, low: u64, high: u64) -> u64 {
  stir(stir(mixed ^ low ^ 0xa076_1d64_78bd_642f) ^ high ^ 0xe703_7ed1_a0b4_28db)
}

// It's worked out from the barcode alone, whatever is around it.
pub spec fn hash_of(barcode: [u8]) -> u64 {
  hash_from(u64(min(barcode.size, 1 << 56)) *% 0x9e37_79b9_7f4a_7c15, barcode, 0)
}

inline fn stir(bits: u64) -> u64 {
  (bits *% 0x8ebc_6af0_9c88_c6e3) ^ bits.mul_high(0x8ebc_6af0_9c88_c6e3)
}

// The first `size` bytes of the word, with capitals made small.
inline fn folded(word: u64, size: Int) -> u64 {
  claim every k in 0..8 {
    byte_of(result, k) == if k < size { folded_byte(byte_of(word, k)) } else { 0 }
  }

  first_bytes(word | ((word & 0x4040_4040_4040_4040) >> 1), size.clamp(0, 8))
}

// The hashes of one piece of the file, arranged in parts that can be searched separately.
pub type Hashes { hashes: List<u64>, starts: List<Size>, pub readonly given: ProofOnly<List<u64>> }
  claim every hashed: u64 {
    part_of(@hashes, @starts, Int(hashed >> 56)).count_of(hashed) == @given.count_of(hashed)
  }

pub fn Hashes.new(hashes: [u64]) -> Hashes {
  claim result.given == hashes

  parts = hashes.map(each => Size(each >> 56))
  order = order_by_key(parts, part_count)
  arranged = order.positions.map(at => hashes[at])
  prove every hashed: u64 {
    part_of(arranged, order.starts, Int(hashed >> 56)).count_of(hashed) == hashes.count_of(hashed)
  } by {
    prove part_of(arranged, order.starts, Int(hashed >> 56))
      == positions_of(parts, Int(hashed >> 56), parts.size).map(at => hashes.get(at) else 0)
    all_are_in_part(hashes, parts, hashed, hashes.size)
  }

  Hashes { hashes: arranged, starts: take order.starts, given: proof_only(hashes) }
}

fn Hashes.part(self, number: Size) -> [u64] {
  claim result == part_of(@hashes, @starts, number)

  @hashes[@starts[number]..@starts[number + 1]]
}

// If this is false, the barcodes themselves have to be compared.
pub fn are_surely_distinct(pieces: [Hashes]) -> Bool {
  claim if result {
    every hashed: u64 { pieces.sum(piece => piece.given.count_of(hashed)) <= 1 }
  }

  is_distinct = parallel.filled_by(part_count, number => is_part_distinct(pieces, number))
  prove every hashed: u64 {
    if is_distinct[Int(hashed >> 56)] { pieces.sum(piece => piece.given.count_of(hashed)) <= 1 }
  }

  not is_distinct.has(false)
}

// Only hashes that were made to collide would come near this.
const longest_search = 200

fn is_part_distinct(pieces: [Hashes], number: Size) -> Bool {
  claim if result {
    every hashed: u64 { times_in(pieces, number, hashed) <= 1 }
  }

  var count = 0
  for piece in pieces {
    part = piece.part(number)
    for at in 0..part.size by 8 { part.prefetch(at) }
    count += part.size
  }

  last_slot = (1 << (4 * count).bit_width()) - 1
  var slots = List.filled(last_slot + 1, u64(0))
  for at, piece in pieces {
    part = piece.part(number)
    for done, hashed in part {
      invariant every each: u64 {
        is_recorded(
          slots,
          last_slot,
          each,
          times_in(pieces[..at], number, each) + part[..done].count_of(each),
        )
      }

      if not add_if_new(edit slots, last_slot, hashed) { return false }
    }
  }

  true
}

// An empty slot is 0, so a hash is stored with its lowest bit set. Two that differ only in that bit
// then look the same, which just leaves the file to the general reader.
inline fn add_if_new(edit slots: [u64], last_slot: Size, hashed: u64) -> Bool {
  claim if result {
    is_in(slots, last_slot, hashed) and not is_in(old slots, last_slot, hashed)
  }

  claim every other: u64 {
    if is_in(old slots, last_slot, other) { is_in(slots, last_slot, other) }
  }

  var at = Int(hashed >> 8) & last_slot, steps = 0
  while slots[at] != 0 {
    invariant 0 <= steps <= longest_search and at == slot_at(last_slot, hashed, steps)
    invariant every earlier in 0..steps {
      slots.get(slot_at(last_slot, hashed, earlier)) is some(found)
        and found != 0
        and found != (hashed | 1)
    }

    if slots[at] == (hashed | 1) or steps == longest_search { return false }
    at = (at + 1) & last_slot
    steps += 1
  }

  slots[at] = hashed | 1
  true
}
