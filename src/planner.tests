import ./numbering { Span }
import ./plan { Plan }
import ./samples { Sample, bound, plain_issues, random_volumes, title_of, volumes_of }
import ./volume { Grade }

type FewCopies = Int where 1 <= it <= 3

type Outcome = keep | withdraw(covers: List<Size>)

fn decisions_for(samples: [Sample], copies: Int = 1, sound: Grade = :good) -> List<Outcome> {
  volumes = volumes_of(samples)
  title = title_of(volumes)
  policy = Policy { copies, worst_sound_grade: sound }
  decided = propose(title, policy)
  expect not Plan.mended(title, policy, decided).was_mended

  // A title that has short masks gets the same plan from the general steps.
  expect decided == plan_any(title, policy)
  List<Outcome>.filled_by(volumes.size, at => {
    if decided.covers_of(at) is some(covers) { :withdraw(covers) } else { :keep }
  })
}

// A plain model of the rules: whether it's allowed to keep just these volumes.
fn is_allowed(volumes: [Sample], issues: [List<Int>], copies: Int, is_kept: [Bool]) -> Bool {
  var sound_copies = Map<Int, Int>()
  for at, volume in volumes {
    if is_kept[at] and volume.grade is :excellent | :good {
      for issue in issues[at] { sound_copies.increment(issue) }
    }
  }

  for at, volume in volumes {
    if is_kept[at] { continue }
    if volume.must_stay or issues[at].any(issue => (sound_copies.get(issue) else 0) < copies) {
      return false
    }
  }

  true
}

test "a volume goes when two that were bound differently cover it" {
  expect decisions_for([bound([(0, 4)]), bound([(2, 6)]), bound([(4, 8)])])
    == [:keep, :withdraw([0, 2]), :keep]
}

test "one unique issue keeps a whole volume, even a poor one" {
  expect decisions_for([bound([(0, 4)]), bound([(0, 5)], grade: :poor)]) == [:keep, :keep]
}

test "unsound copies stay while their issue is short" {
  volumes = [bound([(0, 4)]), bound([(0, 4)], grade: :fair), bound([(0, 4)], grade: :poor)]
  expect decisions_for(volumes) == [:keep, :withdraw([0]), :withdraw([0])]
  expect decisions_for(volumes, copies: each(2, Int.max_value())) == [:keep, :keep, :keep]
  expect decisions_for(volumes, copies: 2, sound: :fair) == [:keep, :keep, :withdraw([0, 1])]
}

test "the thinner copy stays, and then the one in better condition" {
  expect decisions_for([bound([(0, 4)], 11, :excellent), bound([(0, 4)], 10)])
    == [:withdraw([1]), :keep]
  expect decisions_for([bound([(0, 4)]), bound([(0, 4)], grade: :excellent)])
    == [:withdraw([1]), :keep]
}

test "a volume that's marked to keep counts as a copy" {
  expect decisions_for([bound([(0, 4)]), Sample { ..bound([(0, 4)], 50), must_stay: true }])
    == [:withdraw([1]), :keep]
}

test "only the covers that are needed are named" {
  expect decisions_for([bound([(0, 3)]), bound([(2, 4)]), bound([(1, 9)])])[1] == :withdraw([2])
}

test "a title with no volumes has nothing to decide" { expect decisions_for([]).is_empty() }

fn expect_allowed_with_no_spare(volumes: [Sample], copies: Int) {
  issues = volumes.map(volume => plain_issues(volume))
  var is_kept = decisions_for(volumes, copies).map(decision => decision is :keep)
  expect is_allowed(volumes, issues, copies, is_kept)

  for at in 0..volumes.size {
    if not is_kept[at] { continue }
    is_kept[at] = false
    expect not is_allowed(volumes, issues, copies, is_kept)
    is_kept[at] = true
  }
}

test "a plan is allowed, and no other volume could go" (seed: u64, copies: FewCopies) {
  expect_allowed_with_no_spare(random_volumes(seed, 30, 50, 8), copies)
}

test "a plan is allowed and has no spare, with more choices than the search can follow" {
  expect_allowed_with_no_spare(random_volumes(u64(each(0..8)), 200, 90, 12), each(2, 4))
}

test "a crowded plan from short masks is allowed and has no spare, for few copies or many" {
  volumes = random_volumes(u64(each(0..6)), 200, 60, 6)
  expect ShortMasks.of(volumes_of(volumes)) is not none
  expect_allowed_with_no_spare(volumes, each(1..6))
}

test "a crowded title never keeps more shelf than the search alone would" {
  (samples, policy) = (random_volumes(u64(each(0..6)), 200, 60, 6), Policy { copies: each(4, 5) })
  volumes = volumes_of(samples)
  var searched = select(volumes, policy, IssueMasks(volumes))
  expect searched.was_crowded

  drop_spares(volumes, policy, searched.is_pinned, edit searched.is_kept)
  planned = decisions_for(samples, policy.copies).map(decision => decision is :keep)
  expect shelf_and_wear(samples, planned) <= shelf_and_wear(samples, searched.is_kept)
}

test "the short steps agree with the general ones" (seed: u64, sound: Grade) {
  _ = decisions_for(
    random_volumes(seed, 40, [9, 70, 400][Int(seed % 3)], 6),
    1 + Int(seed % 4),
    sound,
  )
}

test "a volume may have more covers than there are lanes" {
  singles = List.filled_by(64, at => bound([(at / 2, at / 2 + 1)], 1))
  expect decisions_for([bound([(0, 32)], 99)] + singles, 2)[0]
    == :withdraw(List<Size>.filled_by(64, at => at + 1))
}

test "the widest spare is given up first" {
  volumes = [bound([(0, 4)], 10), bound([(0, 4)], 30), bound([(0, 4)], 20)]
  var is_kept = [true, true, true]
  drop_spares(volumes_of(volumes), Policy { copies: 2 }, [false, false, false], edit is_kept)
  expect is_kept == [true, false, true]
}

test "one thick volume stays if the thin ones that would replace it take more shelf" {
  expect decisions_for([bound([(0, 4)], 11), bound([(0, 8)], 20), bound([(4, 8)], 11)])
    == [:withdraw([1]), :keep, :withdraw([1])]
}

// The total width of the kept volumes, and then their total wear.
fn shelf_and_wear(volumes: [Sample], is_kept: [Bool]) -> (Int, Int) {
  var width = 0, wear = 0
  for at, volume in volumes {
    if is_kept[at] {
      width += volume.width.units
      wear += volume.grade.wear
    }
  }

  (width, wear)
}

test "a small title gets the best of all possible plans" (seed: u64, copies: FewCopies) {
  // The issues lie on both sides of the edge between two words.
  volumes = random_volumes(seed, 8, 4, 3).map(volume => {
    Sample {
      ..volume,
      issues: volume.issues.map(span => Span { start: span.start + 27, end: span.end + 27 }),
    }
  })

  issues = volumes.map(volume => plain_issues(volume))
  planned =
    shelf_and_wear(volumes, decisions_for(volumes, copies).map(decision => decision is :keep))

  for subset in 0..1 << volumes.size {
    is_kept = List.filled_by(volumes.size, at => ((subset >> at) & 1) == 1)
    if shelf_and_wear(volumes, is_kept) < planned {
      expect not is_allowed(volumes, issues, copies, is_kept)
    }
  }
}
