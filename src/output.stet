// Output that's waiting to be printed.
//
// It's held in blocks of one size, so it's never moved as it grows, and a block that has been
// printed can be used again while it's still in the cache.

const block_size = 1 << 17

// A writer puts bytes in `block` from `size` on, and then moves `size` past them.
pub type Output { full: List<List<u8>> = [], pub block: List<u8> = [], pub size: Size = 0 }

pub fn Output.new() -> Output {
  claim result.text().is_empty()

  Output {}
}

// All that's waiting, if the last block has been written up to `at`.
pub spec fn Output.text_to(self, at: Int) -> [u8] {
  @earlier() + @block[..at.clamp(0, @block.size)]
}

pub spec fn Output.text(self) -> [u8] { @text_to(@size) }

pub spec fn Output.earlier(self) -> [u8] { @full.flat_map(block => block) }

// Returns where in `block` the next `count` bytes go, given that it's been written up to `at`.
pub inline fn Output.make_room(edit self, at: Size, count: Size) -> Size {
  claim @text_to(result) == (old self).text_to(at) and result + count <= @block.size

  if at + count <= @block.size { return at }

  @start_block(at, count)
  0
}

fn Output.start_block(edit self, at: Size, count: Size) {
  @block.truncate(at)
  if at > 0 { @full.push(@block.take()) }
  @block = List.filled(max(count, block_size), 0)
}

pub fn Output.add(edit self, bytes: [u8]) {
  claim @text() == old @text() + bytes

  at = @make_room(@size, bytes.size)
  @block[at..at + bytes.size].copy_from(bytes)
  @size = at + bytes.size
}

pub fn Output.into_blocks(take self) -> List<List<u8>> {
  claim result.flat_map(block => block) == (old self).text()

  var blocks = take @full, last = take @block
  last.truncate(@size)
  if not last.is_empty() { blocks.push(last) }
  blocks
}
