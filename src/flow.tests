import random
import ./samples { Sample, bound, plain_issues, random_volumes, volumes_of }
import ./stock { count_copies }

// Returns the set that's kept, with a bit for each volume.
fn cover_of(volumes: [Sample], needs: [u32]) -> Int {
  var kept = 0
  for at in narrowest_cover(volumes_of(volumes), List.filled_by(volumes.size, at => at), needs) {
    kept |= 1 << at
  }

  kept
}

// The set's width and then its wear, or none if it leaves a need.
fn shelf_of(volumes: [Sample], needs: [u32], set: Int) -> (Int, Int)? {
  var left = needs.map(need => Int(need)), width = 0, wear = 0
  for at, volume in volumes {
    if ((set >> at) & 1) == 0 { continue }
    (width, wear) = (width + volume.width.units, wear + volume.grade.wear)
    for issue in plain_issues(volume) { left[issue] -= 1 }
  }

  if left.all(need => need <= 0) { (width, wear) } else { none }
}

test "the flow meets every need, and no set of volumes without gaps is better" (seed: u64) {
  var rng = random.new(seed)
  volumes = random_volumes(seed, 8, 7, 4).map(volume => {
    Sample { ..volume, issues: volume.issues.first_items(if rng.below(4) == 0 { 3 } else { 1 }) }
  })

  most = u32(1 + rng.below(4))
  needs = count_copies(volumes_of(volumes), _ => true).map(copies => {
    if rng.below(4) == 0 { u32(rng.below(copies + 1)) } else { min(copies, most) }
  })

  found = shelf_of(volumes, needs, cover_of(volumes, needs)) else panic("a need is left")

  // It's no gap to lack an issue that needs nothing.
  var with_gaps = 0
  for at, volume in volumes {
    issues = plain_issues(volume)
    for issue in issues[0]..issues[issues.size - 1] {
      if needs[issue] > 0 and not issues.has(issue) { with_gaps |= 1 << at }
    }
  }

  for set in 0..1 << volumes.size {
    if (set & with_gaps) == 0 { expect found <= (shelf_of(volumes, needs, set) else found) }
  }
}

test "a second path may undo a choice of the first" {
  volumes = [bound([(0, 1)], 1), bound([(0, 2)], 5), bound([(1, 2)], 1), bound([(1, 3)], 5)]
  expect cover_of(volumes + [bound([(2, 3)], 1)], [1, 1, 1]) == 0b10101
  expect cover_of(volumes + [bound([(2, 3)], 1)], [2, 2, 2]) == 0b11011
}

test "wear only settles ties, however wide the volumes are" {
  wide = 429_496_728
  expect cover_of([bound([(0, 1)], wide + 1, :excellent), bound([(0, 1)], wide, :poor)], [1]) == 2
  expect cover_of([bound([(0, 1)], wide, :good), bound([(0, 1)], wide, :excellent)], [1]) == 2
}

test "nothing is kept if nothing is needed" {
  expect cover_of([], []) == 0 and cover_of([bound([(0, 2)])], [0, 0]) == 0
}
