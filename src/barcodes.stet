// Tells simple barcodes from others, and shows from hashes alone that none is used twice.
import masks
import parallel
import ./ordering { order_by_key }
import ./words { first_bytes, word_of }

pub const longest_simple = 32
const part_count = 256

// Whether `text[start..end]` has nothing to trim, unquote, escape or replace, and its key is just
// its small letters. There must be 32 bytes from `start` on.
pub inline fn is_simple(text: [u8], start: Size, end: Size) -> Bool {
  bytes = text[start..start + longest_simple]

  // The CSV writer quotes a cell that starts so, since Excel takes such a file for another format.
  if bytes.load_le16(0) == word_of("ID") { return false }

  alphanumeric: u64 =
    masks.bitmask_x32(k => (((bytes[k] | 0x20) -% 'a') < 26) | ((bytes[k] -% '0') < 10))
  if 0 < end - start <= (~alphanumeric).trailing_zeros() { return true }

  punctuation: u64 =
    masks.bitmask_x32(k => ('.' <= bytes[k] <= ':') | (bytes[k] == ' ') | (bytes[k] == '_'))

  // After anything but a letter or a digit, the CSV writer takes a hyphen for a sign.
  hyphens = (alphanumeric << 1) & masks.bitmask_x32(k => bytes[k] == '-')
  0 < end - start <= (~(alphanumeric | punctuation | hyphens)).trailing_zeros()
    and (alphanumeric & 1) == 1
    and text[end - 1] != ' '
}

// Hashes `text[start..end]`, which 16 more bytes must follow. The case of ASCII letters is ignored.
pub inline fn hash(text: [u8], start: Size, end: Size) -> u64 {
  var mixed = u64(end - start) *% 0x9e37_79b9_7f4a_7c15, at = start
  loop {
    words = text[at..at + 16]
    low = folded(words.load_le64(0), end - at) ^ 0xa076_1d64_78bd_642f
    high = folded(words.load_le64(8), end - at - 8) ^ 0xe703_7ed1_a0b4_28db
    mixed = stir(stir(mixed ^ low) ^ high)
    at += 16
    if at >= end { return mixed }
  }
}

inline fn stir(bits: u64) -> u64 {
  (bits *% 0x8ebc_6af0_9c88_c6e3) ^ bits.mul_high(0x8ebc_6af0_9c88_c6e3)
}

// The first `size` bytes of the word, with capitals made small.
inline fn folded(word: u64, size: Int) -> u64 {
  first_bytes(word | ((word & 0x4040_4040_4040_4040) >> 1), size.clamp(0, 8))
}

// The hashes of one piece of the file, arranged in parts that can be searched separately.
pub type Hashes { hashes: List<u64>, starts: List<Size> }

pub fn Hashes.new(hashes: [u64]) -> Hashes {
  order = order_by_key(hashes.map(each => Size(each >> 56)), part_count)
  Hashes { hashes: order.positions.map(at => hashes[at]), starts: take order.starts }
}

fn Hashes.part(self, number: Size) -> [u64] { @hashes[@starts[number]..@starts[number + 1]] }

// If this is false, the barcodes themselves have to be compared.
pub fn are_surely_distinct(pieces: [Hashes]) -> Bool {
  is_distinct = parallel.filled_by(part_count, number => is_part_distinct(pieces, number))
  not is_distinct.has(false)
}

// Only hashes that were made to collide would come near this.
const longest_search = 200

fn is_part_distinct(pieces: [Hashes], number: Size) -> Bool {
  var count = 0
  for piece in pieces {
    part = piece.part(number)
    for at in 0..part.size by 8 { part.prefetch(at) }
    count += part.size
  }

  last_slot = (1 << (4 * count).bit_width()) - 1
  var slots = List.filled(last_slot + 1, u64(0))
  for piece in pieces {
    for hashed in piece.part(number) {
      var at = Int(hashed >> 8) & last_slot, steps = 0
      while slots[at] != 0 {
        if slots[at] == (hashed | 1) or steps == longest_search { return false }
        at = (at + 1) & last_slot
        steps += 1
      }

      slots[at] = hashed | 1
    }
  }

  true
}
