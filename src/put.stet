// Writes to a buffer that's known to have room. Each function returns where its writing ended.

// Short texts are copied as two words that overlap, which is quicker than a call.
pub inline fn bytes(edit out: [u8], at: Size, text: [u8]) -> Size {
  end = at + text.size
  edit target = out[at..end]
  if 8 <= text.size <= 16 {
    target.store_le64(0, text.load_le64(0))
    target.store_le64(text.size - 8, text.load_le64(text.size - 8))
  } else {
    target.copy_from(text)
  }

  end
}

// `padded` may read and write this many bytes past the end of what it copies.
pub const padding = 64

// Copies `source[start..end]` in whole blocks, so that the usual size takes no branch.
pub inline fn padded(edit out: [u8], at: Size, source: [u8], start: Size, end: Size) -> Size {
  size = end - start
  out[at..at + padding].copy_from(source[start..start + padding])
  if size > padding { out[at..at + size].copy_from(source[start..end]) }
  at + size
}

// Makes `buffer` at least `size` bytes long. It grows by a few pages at a time, which are then
// still in the cache when they're written.
pub inline fn make_room(edit buffer: List<u8>, size: Size) {
  if buffer.size < size { buffer.grow_to(size + 8192, 0) }
}
