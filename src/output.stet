// Output that's waiting to be printed.
//
// It's held in blocks of one size, so it's never moved as it grows, and a block that has been
// printed can be used again while it's still in the cache.

const block_size = 1 << 17

// A writer puts bytes in `block` from `size` on, and then moves `size` past them.
pub type Output { full: List<List<u8>> = [], pub block: List<u8> = [], pub size: Size = 0 }

pub fn Output.new() -> Output { Output {} }

// Returns where in `block` the next `count` bytes go, given that it's been written up to `at`.
pub inline fn Output.make_room(edit self, at: Size, count: Size) -> Size {
  if at + count <= @block.size { return at }

  @start_block(at, count)
  0
}

fn Output.start_block(edit self, at: Size, count: Size) {
  @block.truncate(at)
  if at > 0 { @full.push(@block.take()) }
  @block = List.filled(max(count, block_size), 0)
}

pub fn Output.add(edit self, bytes: [u8]) {
  at = @make_room(@size, bytes.size)
  @block[at..at + bytes.size].copy_from(bytes)
  @size = at + bytes.size
}

pub fn Output.into_blocks(take self) -> List<List<u8>> {
  var blocks = take @full, last = take @block
  last.truncate(@size)
  if not last.is_empty() { blocks.push(last) }
  blocks
}
