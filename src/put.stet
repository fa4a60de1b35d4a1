// Writes to a buffer that's known to have room. Most functions return where their writing ended.
import ./words { word_of }

// Short texts are copied as two words that overlap, which is quicker than a call.
pub inline fn bytes(edit out: [u8], at: Size, text: [u8]) -> Size {
  end = at + text.size
  edit target = out[at..end]
  if 8 <= text.size <= 16 {
    target.store_le64(0, text.load_le64(0))
    target.store_le64(text.size - 8, text.load_le64(text.size - 8))
  } else {
    target.copy_from(text)
  }

  end
}

// `padded` may read and write this many bytes past the end of what it copies.
pub const padding = 96

// Copies `source[start..end]` in whole blocks, so that the usual size takes no branch.
pub inline fn padded(edit out: [u8], at: Size, source: [u8], start: Size, end: Size) -> Size {
  size = end - start
  out[at..at + padding].copy_from(source[start..start + padding])
  if size > padding { out[at..at + size].copy_from(source[start..end]) }
  at + size
}

// Makes `buffer` at least `size` bytes long. It grows by a few pages at a time, which are then
// still in the cache when they're written.
pub inline fn make_room(edit buffer: List<u8>, size: Size) {
  if buffer.size < size { buffer.grow_to(size + 8192, 0) }
}

// Writes a text of at most eight bytes, and may write up to eight.
pub inline fn short(edit out: [u8], at: Size, text: Str) -> Size {
  require text.size <= 8

  out.store_le64(at, word_of(text))
  at + text.size
}

pub const small_numbers = 10_000
const digits_of: List<u32> = List.filled_by(small_numbers, value => u32(word_of("{value}")))

// Writes a number in decimal, and may write up to three bytes past it. Returns how many digits.
pub inline fn digits(edit out: [u8], at: Size, value: Size) -> Size {
  require value < small_numbers

  out.store_le32(at, digits_of[value])
  (digits_of[value].bit_width() + 7) / 8
}

// Texts that are made once and written many times. Text k is at `bytes[starts[k]..starts[k + 1]]`.
pub type Phrases { bytes: List<u8> = [], starts: List<Size> = [0] }

pub fn Phrases.new() -> Phrases { Phrases {} }

// `write(out, at)` writes a text, of at most `longest` bytes, and returns where it ends.
pub inline fn Phrases.add_with(edit self, longest: Size, write: fn(edit [u8], Size) -> Size) {
  at = @starts[@starts.size - 1]
  make_room(edit @bytes, at + longest + padding)
  @starts.push(write(edit @bytes, at))
}

pub fn Phrases.add(edit self, text: Str) {
  @add_with(text.size, (edit out, at) => bytes(edit out, at, text))
}

pub fn Phrases.clear(edit self) { @starts.truncate(1) }

pub inline fn Phrases.size_of(self, phrase: Size) -> Size { @starts[phrase + 1] - @starts[phrase] }

pub inline fn Phrases.put(self, edit out: [u8], at: Size, phrase: Size) -> Size {
  padded(edit out, at, @bytes, @starts[phrase], @starts[phrase + 1])
}
