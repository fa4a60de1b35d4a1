// Writes to a buffer that's known to have room. Most functions return where their writing ended.
import ./words { word_of }

// Whether `text` was written at `at..end`. What's after it may have been written over.
pub spec fn wrote(before: [u8], after: [u8], at: Int, end: Int, text: [u8]) -> Bool {
  after.size == before.size
    and 0 <= at
    and end == at + text.size <= after.size
    and after[..end] == before[..at] + text
}

// Short texts are copied as two words that overlap, which is quicker than a call.
pub inline fn bytes(edit out: [u8], at: Size, text: [u8]) -> Size {
  claim wrote(old out, out, at, result, text)

  end = at + text.size
  edit target = out[at..end]
  if 8 <= text.size <= 16 {
    target.store_le64(0, text.load_le64(0))
    target.store_le64(text.size - 8, text.load_le64(text.size - 8))
  } else {
    target.copy_from(text)
  }

  end
}

// `padded` may read and write this many bytes past the end of what it copies.
pub const padding = 96

// Copies `source[start..end]` in whole blocks, so that the usual size takes no branch.
pub inline fn padded(edit out: [u8], at: Size, source: [u8], start: Size, end: Size) -> Size {
  claim if start <= end {
    end <= source.size and wrote(old out, out, at, result, source[start..end])
  }

  size = end - start
  out[at..at + padding].copy_from(source[start..start + padding])
  if size > padding { out[at..at + size].copy_from(source[start..end]) }
  at + size
}

// Makes `buffer` at least `size` bytes long. It grows by a few pages at a time, which are then
// still in the cache when they're written.
pub inline fn make_room(edit buffer: List<u8>, size: Size) {
  claim (old buffer).is_prefix_of(buffer) and buffer.size >= size

  if buffer.size < size { buffer.grow_to(size + 8192, 0) }
}

// Writes a text of at most eight bytes, and may write up to eight.
pub inline fn short(edit out: [u8], at: Size, text: Str) -> Size {
  require text.size <= 8
  claim wrote(old out, out, at, result, text)

  out.store_le64(at, word_of(text))
  at + text.size
}

pub const small_numbers = 10_000

// Whether the word's bytes, up to the highest that isn't zero, are just this text.
pub spec fn spells(word: u64, text: [u8]) -> Bool {
  text.size == (word.bit_width() + 7) / 8 and every k, byte in text { byte_of(word, k) == byte }
}

pub fn word_for(text: Str) -> u64 {
  require text.size <= 8, not text.has(0)
  claim spells(result, text)

  word_of(text)
}

// Writes the text that a word spells, and may write up to eight bytes.
pub inline fn word(edit out: [u8], at: Size, packed: u64, text: ProofOnly<List<u8>>) -> Size {
  proved require spells(packed, text)
  claim wrote(old out, out, at, result, text)

  out.store_le64(at, packed)
  at + (packed.bit_width() + 7) / 8
}

type Numerals { words: List<u32> }
  claim every value, word in @words { spells(word, signed_decimal(value)) }

const numerals = Numerals {
  words: List.filled_by(small_numbers, value => u32(word_for("{value}"))),
}

// Writes a number in decimal, and may write up to three bytes past it. Returns how many digits.
pub inline fn digits(edit out: [u8], at: Size, value: Size) -> Size {
  require value < small_numbers
  claim wrote(old out, out, at, at + result, signed_decimal(value))

  out.store_le32(at, numerals.words[value])
  (numerals.words[value].bit_width() + 7) / 8
}

// Texts that are made once and written many times. Text k is at `bytes[starts[k]..starts[k + 1]]`.
pub type Phrases { bytes: List<u8> = [], starts: List<Size> = [0] }
  claim @starts.size > 0 and every at, start in @starts {
    start <= @bytes.size
      and start <= @starts[@starts.size - 1]
      and (at == 0 or @starts[at - 1] <= start)
  }

pub spec fn Phrases.texts(self) -> [List<u8>] {
  range_list(0, @starts.size - 1).map(at => @bytes[@starts[at]..@starts[at + 1]])
}

pub fn Phrases.new() -> Phrases {
  claim result.texts().is_empty()

  Phrases {}
}

// `write(out, at)` writes a text, of at most `longest` bytes, and returns where it ends.
pub inline fn Phrases.add_with(edit self, longest: Size, write: fn(edit [u8], Size) -> Size) {
  at = @starts[@starts.size - 1]
  make_room(edit @bytes, at + longest + padding)
  @starts.push(write(edit @bytes, at))
}

pub fn Phrases.add(edit self, text: Str) {
  claim @texts() == old @texts() + [text.bytes]

  @add_with(text.size, (edit out, at) => bytes(edit out, at, text))
}

pub fn Phrases.clear(edit self) {
  claim @texts().is_empty()

  @starts.truncate(1)
}

pub inline fn Phrases.size_of(self, phrase: Size) -> Size { @starts[phrase + 1] - @starts[phrase] }

pub inline fn Phrases.put(self, edit out: [u8], at: Size, phrase: Size) -> Size {
  claim phrase < @texts().size and wrote(old out, out, at, result, @texts()[phrase])

  padded(edit out, at, @bytes, @starts[phrase], @starts[phrase + 1])
}
