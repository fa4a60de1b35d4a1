import ./samples { Sample, bound, plain_issues, random_volumes, volumes_of }

fn expect_plain_answers(samples: [Sample]) {
  built = ShortMasks.of(volumes_of(samples)) else panic("these are short")
  plain = samples.map(sample => Set.of(plain_issues(sample)))
  for at, own in plain {
    issues = List
      .filled_by(reach, k => Int(built.starts[at]) + k)
      .filter(issue => ((built.bits[at] >> (issue - built.starts[at])) & 1) == 1)
    expect issues == own.keys()

    var expected = List<(Int, Int)>(), found = List<(Int, Int)>()
    for other, theirs in plain {
      shared = own.count(issue => theirs.has(issue))
      expect built.shared_with(other, built.starts[at], built.bits[at])[0].count_ones() == shared
      if other > at and shared > 0 { expected.push((other, shared)) }
    }

    var later = built.later_overlaps(at)
    while later.next() is some(each) { found.push((each.other, Int(each.shared))) }
    expect found == expected and found.size <= built.most_later_overlaps(at)
  }
}

type VolumeCount = Int where 0 <= it <= 40

test "masks and overlaps match a plain expansion" (seed: u64, count: VolumeCount) {
  expect_plain_answers(random_volumes(seed, count, [2, 100][Int(seed % 2)], 6))
}

test "a short mask may stretch over all 32 issues, up to the last that can be numbered" {
  base = each(0, Int(u32.max_value()) - 65)
  expect_plain_answers([0, 1, 31, 32, 33].flat_map(offset => {
    start = base + offset
    [bound([(start, start + 32)]), bound([(start, start + 1), (start + 31, start + 32)])].list()
  }))
}

test "a longer volume, or one that's out of order, is left to the other masks" {
  expect ShortMasks.of(volumes_of([bound([(0, 1), (32, 33)])])) is none
  expect ShortMasks.of(volumes_of([bound([(1, 2)]), bound([(0, 2)])])) is none
}
