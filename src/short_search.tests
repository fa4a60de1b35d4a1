import random
import ./cost { in_tenths, search_cost }
import ./issue_masks { IssueMasks }
import ./samples { Sample, bound, random_volumes, volumes_of }
import ./search { Candidate }
import ./stock { count_copies }
import ./volume { Millimeters }

// Every volume that's marked to keep is pinned, as is each that has an issue with too few copies.
fn both_covers<n>(samples: [Sample]) -> (Cover?, Cover) {
  volumes = volumes_of(samples)
  copies = count_copies(volumes, _ => true)
  is_pinned = volumes.map(each => {
    each.must_stay or each.issues.any(span => copies[span.start..span.end].any(count => count < n))
  })

  all = List.filled_by(volumes.size, at => u32(at))
  free = all.filter(at => not is_pinned[at])
  costs = free.map(at => search_cost(volumes[at]))

  needs = count_copies(volumes, at => is_pinned[at]).map(count => u32(max(n - count, 0)))
  plain = search.cheapest_cover(
    IssueMasks(volumes),
    List.filled_by(free.size, at => Candidate { volume: free[at], cost: in_tenths(costs[at]) }),
    List.filled_by(needs.size, issue => if copies[issue] < n { 0 } else { needs[issue] }),
  )

  short = ShortMasks.of(volumes) else panic("these are short")
  pinned = Tally.of<n>(short, all.filter(at => is_pinned[at]), copies.size)
  found = cheapest_cover<n>(short.select(free), costs, pinned)
  kept = plain.kept.map(volume => u32(free.find(u32(volume)) else panic("it's a candidate")))
  (found, Cover { kept, was_crowded: plain.was_crowded })
}

// Returns whether there were more choices than lanes.
fn expect_same_cover(samples: [Sample], copies: Int) -> Bool {
  (found, plain) = match copies {
    1 => both_covers<1>(samples)
    2 => both_covers<2>(samples)
    3 => both_covers<3>(samples)
    else => both_covers<4>(samples)
  }

  expect found == plain
  plain.was_crowded
}

// Each branch binds the same run in lots of its own. With few prices, many choices tie.
fn bound_runs(seed: u64, branches: Int, issues: Int, prices: Int) -> List<Sample> {
  var rng = random.new(seed), samples = List<Sample>()
  for _ in 0..branches {
    size = [4, 6, 7, 12, 32][rng.below(5)]
    for start in rng.below(size)..issues by size {
      lost = start + 1 + rng.below(8 * size)
      ranges: List<(Int, Int)> = if lost < start + size - 1 {
        [(start, lost), (lost + 1, start + size)]
      } else {
        [(start, start + size)]
      }

      samples.push(
        bound(
          ranges,
          3 * size + rng.below(prices),
          if rng.below(prices) == 0 { :excellent } else { :good },
        )
      )
    }
  }

  samples.sorted_by(each => each.issues[0].start)
}

test "the short search keeps what the general one does, of scattered volumes" (seed: u64) {
  _ = expect_same_cover(random_volumes(seed, 30, [5, 40, 300][Int(seed % 3)], 6), 1 + Int(seed % 4))
}

test "the short search keeps what the general one does, of runs with many ties" (seed: u64) {
  _ = expect_same_cover(bound_runs(seed, 7, 50, 1 + Int(seed % 3)), 1 + Int(seed % 4))
}

test "both searches drop the same choices when there are too many" {
  seed = u64(each(0..6))
  expect expect_same_cover(bound_runs(seed, 40, 60, [1, 2, 9][Int(seed % 3)]), each(3, 4))
}

fn widened(samples: [Sample], factor: Int) -> List<Sample> {
  samples.map(each => Sample { ..each, width: Millimeters.units(each.width.units * factor) })
}

test "costs may add up to more than 32 bits" {
  _ = expect_same_cover(widened(bound_runs(u64(each(0..4)), 6, 300, 3), 501), each(1, 2))
}

test "the short search gives up on costs that are too far apart for 32 bits" {
  expect both_covers<1>(widened(bound_runs(1, 4, 50, 3), 100_000)).0 is none
}
