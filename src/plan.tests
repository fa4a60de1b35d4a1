import random
import ./samples { Sample, bound, plain_issues, random_volumes, title_of, volumes_of }

// Whether the first volume may go, with these covers, if the rest stay.
fn allows(samples: [Sample], covers: [Size], copies: Int = 1, partners: Int = 0) -> Bool {
  volumes = volumes_of(samples)
  var decisions = Decisions {}
  decisions.withdraw(covers)
  for _ in 1..volumes.size { decisions.keep() }
  title = title_of(volumes, partners)
  not Plan.mended(title, Policy { copies }, decisions).was_mended
}

test "differently bound volumes can cover one together" {
  volumes = [bound([(2, 6)]), bound([(0, 4)]), bound([(4, 8)])]
  expect allows(volumes, [1, 2])
  expect not allows(volumes, [1])
    and not allows(volumes, [])
    and not allows(volumes, [1, 2], copies: 2)
}

test "a cover with a gap doesn't stand in for the missing issue" {
  expect not allows([bound([(0, 4)]), bound([(0, 2), (3, 4)])], [1])
  expect allows([bound([(0, 2), (3, 4)]), bound([(0, 4)])], [1])
}

test "a cover has to be another volume that exists, is sound and is named once" {
  twin = bound([(0, 4)])
  expect not allows([twin, twin], [0]) and not allows([twin, twin], [2])
  expect not allows([twin, twin], [1, 1], copies: 2)
  expect not allows([twin, bound([(0, 4)], grade: :fair)], [1])
}

test "partner copies count toward the copies that covers have to make up" {
  twin = bound([(0, 4)])
  expect allows([twin, twin], [1], copies: 3, partners: 2)
  expect not allows([twin, twin], [1], copies: 3, partners: 1)
}

test "however many copies partners keep, a withdrawal needs a sound cover of our own" {
  (twin, partners) = (bound([(0, 4)]), each(2, 3, 99))
  expect allows([twin, twin], [1], 2, partners)
  expect not allows([twin], [], 2, partners)
  expect not allows([twin, bound([(0, 3)])], [1], 2, partners)
  expect not allows([twin, bound([(0, 4)], grade: :poor)], [1], 2, partners)
}

test "a volume that's marked to keep can't go" {
  twin = bound([(0, 4)])
  expect not allows([Sample { ..twin, must_stay: true }, twin], [1])
}

test "two copies can't each go on the strength of the other, and neither is left undecided" {
  twins = [bound([(0, 4)]), bound([(0, 4)])]
  volumes = volumes_of(twins)
  title = title_of(volumes)
  for by_volume in [[Decision.withdraw(0, 1), :withdraw(1, 2)].list(), [Decision.keep].list()] {
    planned = Plan.mended(title, Policy { copies: 1 }, Decisions { by_volume, covers: [1, 0] })
    expect planned.was_mended and planned.decided.by_volume == [:keep, :keep]
  }
}

test "a withdrawal's covers have to be in the list" {
  twins = [bound([(0, 4)]), bound([(0, 4)])]
  volumes = volumes_of(twins)
  (from, to) = each((0, 1), (0, 2), (1, 0))
  decided = Decisions { by_volume: [:withdraw(from, to), :keep], covers: [1] }
  title = title_of(volumes)
  expect Plan.mended(title, Policy { copies: 1 }, decided).was_mended == (to != 1)
}

test "covers are accepted just when plain counting finds enough copies" (seed: u64) {
  var rng = random.new(seed)
  samples = random_volumes(seed, 12, 6, [3, 12, 40][rng.below(3)])
    .map(each => { Sample { ..each, must_stay: false } })

  for _ in 0..20 {
    var shuffled = copy samples
    rng.shuffle(edit shuffled)
    covers = List<Size>
      .filled_by(11, at => at + 1)
      .filter(at => shuffled[at].grade.wear <= 1 and rng.below(4) > 0)
    held = covers.flat_map(cover => plain_issues(shuffled[cover]))
    fewest = plain_issues(shuffled[0]).map(issue => held.count(each => each == issue)).min() else 0
    expect not allows(shuffled, covers, fewest + 1)
    if fewest > 0 { expect allows(shuffled, covers, fewest) }
  }
}

test "a cover that's 32 issues away doesn't count" {
  far = each(8, 72, 104)
  expect not allows([bound([(40, 42)]), bound([(far, far + 2)])], [1])
  expect not allows([bound([(0, 2), (32, 33)]), bound([(0, 32)])], [1])
}

test "mending keeps just the volumes whose withdrawals fail" {
  samples = [bound([(0, 4)]), bound([(0, 4)]), bound([(0, 5)])]
  volumes = volumes_of(samples)
  title = title_of(volumes)
  decided = Decisions { by_volume: [:withdraw(0, 1), :keep, :withdraw(0, 1)], covers: [1] }
  expect Plan.mended(title, Policy { copies: 1 }, decided).decided.by_volume
    == [:withdraw(0, 1), :keep, :keep]
}
