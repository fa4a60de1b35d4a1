// The search of the module search, for a title with short masks. It keeps exactly the same volumes.
//
// That one sorts the ways to go on by rank, and drops each that an earlier one is as good as. But a
// choice that's better in its cost or its needs, and no worse in the other, always ranks earlier.
// So this one drops the same choices without sorting them, and they can stay in their lanes.
//
// Needs are only held for the 32 issues from the current volume's start. Earlier ones have been
// met, and later ones are the same for every choice.
import masks
import ./histories { Histories, History, empty_history }
import ./short_masks { ShortMasks, Tally, add_copy, reach }

const lanes = 64
type Lane = Int where 0 <= it < lanes

// `needs[l]` has the issues that need more than l more copies, of the n that are required.
type Choices<n> {
  live: u64 = 0,  // The lanes that have a choice. The rest hold nonsense.
  needs: [[u32; lanes]; n],
  costs: [u32; lanes] = [0; lanes],
  histories: [History; lanes] = [empty_history; lanes],
}

// At each step, `choices` become those that withdraw the volume, and `keepers` are the same ones if
// they keep it. A keeper has its lane's old history until it's in `recorded`.
type Search<n> {
  choices: Choices<n>,
  keepers: Choices<n>,
  met: [u32; lanes] = [0; lanes],
  recorded: u64 = 0,
  candidate: Size = 0,
  was_crowded: Bool = false,
}

// `was_crowded` says that there were more choices than it could follow.
pub data Cover { kept: List<u32>, was_crowded: Bool }

// Returns the candidates to keep, so that each of their issues has n copies with the pinned ones.
// It gives up if it can't be sure to agree with the other search, or would be slower.
pub simd fn cheapest_cover<n>(candidates: ShortMasks, costs: [Int], pinned: Tally<n>) -> Cover? {
  last_chances = find_last_chances<n>(candidates)
  unused = Choices<n> { needs: [[0; lanes]; n] }
  var search = Search<n> { choices: Choices<n> { ..unused, live: 1 }, keepers: unused }
  var histories = Histories(candidates, costs), previous_start = -reach

  // The choices' costs are counted from `base`, and none is above `ceiling`.
  var base = 0, ceiling = 0
  if not are_ranks_precise(costs.size, base) { return none }
  for at, cost in costs {
    if ceiling + cost >= u32.max_value() {
      (least, most) = search.choices.count_costs_from_least()
      (base, ceiling) = (base + least, Int(most))
      if ceiling + cost >= u32.max_value() or not are_ranks_precise(costs.size, base) {
        return none
      }
    }

    ceiling += cost
    start = Int(candidates.starts[at])
    shift = min(start - previous_start, reach)
    previous_start = start

    var step = Step<n> {
      bits: candidates.bits[at],
      cost: u32(cost),
      shift: shift % reach,
      staying: u32(u64(u32.max_value()) >> shift),
      arriving: [0; n],
      last_chances: last_chances[at],
    }

    for level in 0..n {
      step.arriving[level] = ~(pinned.above(n - 1 - level, start) | step.staying)
    }

    search.candidate = at
    if search.choices.live < 1 << 16 {
      search.decide<16>(step, edit histories)
    } else if search.choices.live < 1 << 32 {
      search.decide<32>(step, edit histories)
    } else if search.choices.live < 1 << 48 {
      search.decide<48>(step, edit histories)
    } else {
      search.decide<64>(step, edit histories)
    }

    if histories.steps_back > most_steps_back(at) { return none }
  }

  // Nothing is needed now, so only the cheapest choice is left.
  best = search.choices.histories[search.choices.live.trailing_zeros()]
  Cover { kept: histories.kept(best), was_crowded: search.was_crowded }
}

// Settling a tie walks back through two histories, so on a long title with many ties the work can
// grow with the square of its length. The other search's doesn't, so it takes over past this limit.
// Each candidate adds to the limit, and the head start lets a few early ties pass. The numbers only
// affect the speed, since both searches keep the same volumes.
inline fn most_steps_back(candidates_done: Size) -> Int {
  (steps_each, head_start) = (300, 1000)
  steps_each * (candidates_done + head_start)
}

// A rank is rounded twice for each volume that's kept. This says that all those errors in two ranks
// come to less than half of the least difference in cost, so a better choice does rank earlier.
fn are_ranks_precise(steps: Size, base: Int) -> Bool { base + (1 << 32) < (1 << 50) / (steps + 16) }

// For each candidate and each level l, its issues that at most l later candidates have.
inline fn find_last_chances<n>(candidates: ShortMasks) -> List<[u32; n]> {
  var found = List.filled(candidates.count(), [u32(0); n]), supply = [u32(0); n]
  for at in reverse 0..found.size {
    shift = min(Int(candidates.starts[at + 1] - candidates.starts[at]), reach)
    for level in 0..n {
      supply[level] = u32.wrap(u64(supply[level]) << shift)
      found[at][level] = candidates.bits[at] & ~supply[level]
    }

    add_copy(edit supply, candidates.bits[at])
  }

  found
}

// Takes the least cost off them all, and returns it and the highest that's left.
fn Choices.count_costs_from_least(edit self) -> (u32, u32) {
  var least = u32.max_value(), most: u32 = 0
  each_lane(@live, lane => {
    (least, most) = (min(least, @costs[lane]), max(most, @costs[lane]))
  })

  each_lane(@live, lane => { @costs[lane] -= least })
  (least, most - least)
}

// A candidate, and how to move the needs to its start: they're shifted, `staying` has the issues
// that were already among them, and `arriving` the needs of the others.
type Step<n> {
  bits: u32,
  cost: u32,
  shift: Int where 0 <= it < reach,
  staying: u32,
  arriving: [u32; n],
  last_chances: [u32; n],
}

// Tries each choice with the candidate and without it. Only the first `width` lanes are live.
inline fn Search.decide<n, width>(edit self, step: Step<n>, edit histories: Histories) {
  var needs = [[u32(0); width]; n], needs_if_kept = [[u32(0); width]; n], unmet = [u32(0); width]
  for level in 0..n {
    for k in 0..width {
      needs[level][k] =
        ((@choices.needs[level][k] >> step.shift) & step.staying) | step.arriving[level]
    }

    for k in 0..width { unmet[k] |= needs[level][k] & step.last_chances[level] }
    for k in 0..width { @choices.needs[level][k] = needs[level][k] }
  }

  // An issue that gains a copy stays in a level only if it's in the next one too.
  for level in 0..n {
    for k in 0..width { needs_if_kept[level][k] = needs[level][k] & ~step.bits }
    if level + 1 < n {
      for k in 0..width { needs_if_kept[level][k] |= needs[level + 1][k] }
    }

    for k in 0..width { @keepers.needs[level][k] = needs_if_kept[level][k] }
  }

  // Only a lane that isn't live can wrap.
  var costs = [u32(0); width], costs_if_kept = [u32(0); width], met = [u32(0); width]
  for k in 0..width { costs[k] = @choices.costs[k] }
  for k in 0..width { costs_if_kept[k] = costs[k] +% step.cost }
  for k in 0..width { met[k] = needs[0][k] & step.bits }
  for k in 0..width { @keepers.costs[k] = costs_if_kept[k] }
  for k in 0..width { @keepers.histories[k] = @choices.histories[k] }
  for k in 0..width { @met[k] = met[k] }
  @recorded = 0

  var keeping = @choices.live & lanes_where<width>(k => met[k] != 0)
  var withdrawing = @choices.live & lanes_where<width>(k => unmet[k] == 0)

  // For each keeper, the least cost of withdrawing and needing nothing more than it does.
  var rival_costs = [u32.max_value(); width], rivals = withdrawing
  while rivals != 0 {
    rival = rivals.trailing_zeros()
    rivals &= rivals - 1

    var more = [u32(0); width]
    for level in 0..n {
      need = @choices.needs[level][rival]
      for k in 0..width { more[k] |= need & ~needs_if_kept[level][k] }
    }

    cost = @choices.costs[rival]
    for k in 0..width {
      rival_costs[k] = if more[k] == 0 { min(rival_costs[k], cost) } else { rival_costs[k] }
    }
  }

  keeping &= lanes_where<width>(k => costs_if_kept[k] <= rival_costs[k])
  tied = lanes_where<width>(k => costs_if_kept[k] == rival_costs[k])

  // Each keeper that's left drops the choices of either kind that it's as good as.
  var waiting = keeping
  while waiting != 0 {
    lane = waiting.trailing_zeros()
    bit = u64(1) << lane
    var more = [u32(0); width], more_than_kept = [u32(0); width]
    for level in 0..n {
      need = @keepers.needs[level][lane]
      for k in 0..width { more[k] |= need & ~needs[level][k] }
      for k in 0..width { more_than_kept[k] |= need & ~needs_if_kept[level][k] }
    }

    cost = @keepers.costs[lane]
    outdone = lanes_where<width>(k => (more[k] == 0) & (costs[k] >= cost))
    outdone_keepers =
      lanes_where<width>(k => (more_than_kept[k] == 0) & (costs_if_kept[k] >= cost)) & ~bit
    tied_keepers = lanes_where<width>(k => costs_if_kept[k] == cost) & outdone_keepers & keeping
    if ((tied & bit) | tied_keepers) != 0
        and @loses_tie(lane, withdrawing, tied_keepers, edit histories) {
      keeping &= ~bit
    } else {
      withdrawing &= ~outdone
      keeping &= ~outdone_keepers
    }

    waiting &= keeping & ~bit
  }

  if 2 * width > lanes and withdrawing.count_ones() + keeping.count_ones() > lanes {
    (withdrawing, keeping) = @most_promising(withdrawing, keeping, edit histories)
  }

  while keeping != 0 {
    (lane, free) = (keeping.trailing_zeros(), (~withdrawing).trailing_zeros())
    for level in 0..n { @choices.needs[level][free] = @keepers.needs[level][lane] }
    @choices.costs[free] = @keepers.costs[lane]
    @choices.histories[free] = @history_of_keeper(lane, edit histories)
    withdrawing |= u64(1) << free
    keeping &= keeping - 1
  }

  @choices.live = withdrawing
}

inline fn lanes_where<width>(test: fn(Int) -> Bool) -> u64 {
  var found: u64 = 0
  for block in 0..width / 16 {
    found |= u64(masks.bitmask_x16(k => test(16 * block + k))) << (16 * block)
  }

  found
}

inline fn each_lane(set: u64, visit: fn(Lane)) {
  var left = set
  while left != 0 {
    visit(left.trailing_zeros())
    left &= left - 1
  }
}

inline fn Search.history_of_keeper(edit self, lane: Lane, edit histories: Histories) -> History {
  if ((@recorded >> lane) & 1) == 0 {
    @keepers.histories[lane] = histories.keep(@keepers.histories[lane], @candidate, @met[lane])
    @recorded |= u64(1) << lane
  }

  @keepers.histories[lane]
}

// Whether a choice in one of these sets costs the same as the keeper, and either needs less or has
// the same needs and ranks earlier.
simd fn Search.loses_tie(
  edit self,
  lane: Lane,
  withdrawing: u64,
  keeping: u64,
  edit histories: Histories,
) -> Bool {
  cost = @keepers.costs[lane]
  var loses = false
  each_lane(withdrawing & lanes_where<lanes>(k => @choices.costs[k] == cost), rival => {
    (needs_more, needs_less) = @choices.compare_needs(rival, @keepers, lane)
    loses = loses
      or (not needs_more
        and (needs_less
          or histories.is_before(
            @choices.histories[rival],
            @history_of_keeper(lane, edit histories),
          )))
  })

  each_lane(keeping, rival => {
    (needs_more, _) = @keepers.compare_needs(rival, @keepers, lane)
    loses = loses
      or (not needs_more
        and histories.is_before(
          @history_of_keeper(rival, edit histories),
          @history_of_keeper(lane, edit histories),
        ))
  })

  loses
}

// Whether the choice in `lane` needs anything that the other doesn't, and the other way around.
inline fn Choices.compare_needs(self, lane: Lane, others: Choices<n>, other: Lane) -> (Bool, Bool) {
  var more: u32 = 0, less: u32 = 0
  for level in 0..n {
    more |= @needs[level][lane] & ~others.needs[level][other]
    less |= others.needs[level][other] & ~@needs[level][lane]
  }

  (more != 0, less != 0)
}

// Drops the choices that rank last, until there's a lane for each.
simd fn Search.most_promising(
  edit self,
  withdrawing: u64,
  keeping: u64,
  edit histories: Histories,
) -> (u64, u64) {
  @was_crowded = true

  // The choices are in the first half of these, and the keepers in the second.
  var entrants = [empty_history; 2 * lanes], ranks = [-F64.infinity(); 2 * lanes]
  var sets = [withdrawing, keeping]
  each_lane(withdrawing, lane => {
    entrants[lane] = @choices.histories[lane]
    ranks[lane] = histories.rank(entrants[lane])
  })

  var met = [u32(0); lanes]
  for k in 0..lanes { met[k] = @met[k] }
  gains = histories.gains(@candidate, met)
  each_lane(keeping, lane => {
    entrants[lanes + lane] = @history_of_keeper(lane, edit histories)
    ranks[lanes + lane] = histories.rank_with_gain(entrants[lanes + lane], gains[lane])
  })

  var excess = withdrawing.count_ones() + keeping.count_ones() - lanes, last = [u8(0); 2 * lanes]
  while excess > 0 {
    highest = highest_of(ranks)
    var count = 0
    for side in 0..2 {
      each_lane(masks.bitmask_x64(k => ranks[side * lanes + k] == highest), lane => {
        last[count] = u8(side * lanes + lane)
        count += 1
      })
    }

    if count > excess {
      last[..count].sort_with((a, b) => a != b and histories.is_before(entrants[b], entrants[a]))
    }

    for at in last[..min(count, excess)] {
      ranks[at] = -F64.infinity()
      sets[at / lanes] &= ~(u64(1) << (at % lanes))
    }

    excess -= count
  }

  (sets[0], sets[1])
}

inline fn highest_of(ranks: [F64; 2 * lanes]) -> F64 {
  var row = [0.0; 32]
  for k in 0..32 { row[k] = ranks[k] }
  for block in 1..4 {
    for k in 0..32 { row[k] = higher(row[k], ranks[32 * block + k]) }
  }

  var eight = [0.0; 8]
  for k in 0..8 {
    eight[k] = higher(higher(row[k], row[k + 8]), higher(row[k + 16], row[k + 24]))
  }

  var four = [0.0; 4]
  for k in 0..4 { four[k] = higher(eight[k], eight[k + 4]) }
  higher(higher(four[0], four[1]), higher(four[2], four[3]))
}

// No rank is NaN, and this is quicker than a `max` that allows for one.
inline fn higher(a: F64, b: F64) -> F64 {
  if a > b { a } else { b }
}
