import ./overlap { Relation, relation_of }
import ./samples { Sample, bound, plain_issues, random_volumes, volumes_of }

type VolumeCount = Int where 0 <= it <= 40  // This is enough for three groups of lanes.

fn plain_relation(own: Set<Int>, other: Set<Int>) -> Relation {
  if own == other { return :same }
  if own.has_all(other) { :contains } else if other.has_all(own) { :within } else { :overlaps }
}

fn expect_plain_answers(volumes: [Sample]) {
  built = IssueMasks(volumes_of(volumes))
  plain = volumes.map(volume => Set.of(plain_issues(volume)))
  var comparer = built.comparer(), found = List<Overlap>()
  for at, own in plain {
    var issues = List<Int>()
    for word in built.mask(at) { word.each_issue(issue => issues.push(issue)) }
    expect issues == own.keys()
    expect built.issue_count(at) == own.size
    for issue in own {
      expect built.holds(at, issue) and built.holds(at, issue + 1) == own.has(issue + 1)
    }

    var expected = List<Overlap>()
    for other, theirs in plain {
      shared = own.count(issue => theirs.has(issue))
      if other != at and shared > 0 { expected.push(Overlap { other, shared: u32(shared) }) }
    }

    comparer.find_overlaps(at, edit found)
    expect found == expected and found.size <= built.most_overlaps(at)
    for overlap in found {
      is_all = [at, overlap.other].map(volume => overlap.shared == built.issue_count(volume))
      expect relation_of(is_all[0], is_all[1]) == plain_relation(own, plain[overlap.other])
    }
  }
}

test "masks, overlaps and containment match a plain expansion" (seed: u64, count: VolumeCount) {
  longest = [2, 12, 40][Int(seed % 3)]
  volumes = random_volumes(seed, count, 100, longest)
  expect_plain_answers(if seed % 2 == 0 { volumes } else { volumes.reversed() })
}

test "masks match a plain expansion for runs that start and end at the edges of words" {
  edges = [0, 1, 31, 32, 33, 63, 64, 65, 128]
  var volumes: List<Sample> = [bound([(0, 1), (31, 32), (4095, 4097)])]
  for at, start in edges {
    for end in edges[at + 1..] { volumes.push(bound([(start, end)])) }
  }

  expect_plain_answers(volumes)
}

test "a count can pass 16 bits" {
  built = IssueMasks(volumes_of([bound([(0, 70_000)]), bound([(5, 80_000)])]))
  var comparer = built.comparer(), found = List<Overlap>()
  comparer.find_overlaps(1, edit found)
  expect found == [Overlap { other: 0, shared: 69_995 }]
}
