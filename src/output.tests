test "bytes come out in order, across blocks and when they're more than a block" {
  var out = Output(), expected = List<u8>()
  for at, size in [0, 5, block_size - 5, 1, each(0, block_size + 1), 7] {
    out.add(List.filled(size, u8(at)))
    expected.grow_by(size, u8(at))
  }

  expect out.into_blocks().flatten() == expected
}
