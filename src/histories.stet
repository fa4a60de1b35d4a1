// What each choice in short_search has kept, and from that, how it would rank in the module search.
//
// That search sorts its choices by rank at every step. The order only matters between two choices
// that are otherwise the same, and when there are too many. So ranks are only worked out then,
// with the same sums in the same order, which round the same way.
import ./cost { in_tenths }
import ./short_masks { ShortMasks, reach }

// A history is its latest link. Link 0 is the one that has kept nothing.
pub type History = u32
pub const empty_history: History = 0

// It kept the candidate `step - 1`, which met a need for each issue in `met`. Its rank is NaN until
// it's asked for.
type Link { step: u32, previous: History, met: u32, rank: F64 = F64.nan() }

pub type Histories {
  candidates: read ShortMasks,
  costs: [Int],
  links: List<Link> = [Link { step: 0, previous: 0, met: 0, rank: 0.0 }],
  prices: List<F64> = [],
  unranked: List<History> = [],
  pub readonly steps_back: Int = 0,  // How much work it has taken to settle ties.
}

pub fn Histories.new(candidates: ShortMasks, costs: [Int]) -> Histories {
  var histories = Histories { candidates, costs }
  histories.links.reserve(2 * costs.size)
  histories
}

pub inline fn Histories.keep(edit self, previous: History, candidate: Size, met: u32) -> History {
  @links.push(Link { step: u32(candidate + 1), previous, met })
  u32(@links.size - 1)
}

// Returns the candidates that it kept, starting with the last.
pub fn Histories.kept(self, history: History) -> List<u32> {
  var kept = List<u32>(), at = history
  while at != empty_history {
    kept.push(@links[at].step - 1)
    at = @links[at].previous
  }

  kept
}

pub inline fn Histories.rank(edit self, history: History) -> F64 {
  if @links[history].rank.is_nan() { @work_out_rank(history) }
  @links[history].rank
}

// Does the same as `rank`, given the sum of the prices of the needs that its latest link met.
pub inline fn Histories.rank_with_gain(edit self, history: History, gain: F64) -> F64 {
  link = @links[history]
  rank = rank_after(@rank(link.previous), @costs[link.step - 1], gain)
  @links[history].rank = rank
  rank
}

inline fn rank_after(before: F64, cost: Int, gain: F64) -> F64 { before + in_tenths(cost) - gain }

// Returns those sums for many choices at once, if each keeps this candidate.
pub inline fn Histories.gains<count>(
  edit self,
  candidate: Size,
  met: [u32; count],
) -> [F64; count] {
  if @prices.is_empty() { @prices = find_prices(@candidates, @costs) }

  var gains = [0.0; count], left = @candidates.bits[candidate]
  while left != 0 {
    issue = left.trailing_zeros()
    (bit, price) = (u32(1) << issue, @prices[Int(@candidates.starts[candidate]) + issue])
    for k in 0..count {
      gains[k] += if (met[k] & bit) != 0 { price } else { 0.0 }
    }

    left &= left - 1
  }

  gains
}

fn Histories.work_out_rank(edit self, history: History) {
  if @prices.is_empty() { @prices = find_prices(@candidates, @costs) }

  var at = history
  while @links[at].rank.is_nan() {
    @unranked.push(at)
    at = @links[at].previous
  }

  var rank = @links[at].rank
  while @unranked.pop() is some(next) {
    edit link = @links[next]
    start = Int(@candidates.starts[link.step - 1])
    prices = @prices[start..start + reach]
    var gain = 0.0, left = link.met
    while left != 0 {
      gain += prices[left.trailing_zeros()]
      left &= left - 1
    }

    rank = rank_after(rank, @costs[link.step - 1], gain)
    link.rank = rank
  }
}

// For each issue, the least that any candidate costs for each of its issues.
simd fn find_prices(candidates: ShortMasks, costs: [Int]) -> List<F64> {
  var prices = List.filled(Int(candidates.starts[costs.size - 1]) + reach, F64.infinity())
  for at, cost in costs {
    (start, bits) = (Int(candidates.starts[at]), candidates.bits[at])
    price = in_tenths(cost) / F64(bits.count_ones())
    edit window = prices[start..start + reach]
    var row = [0.0; reach]
    for k in 0..reach { row[k] = window[k] }
    for k in 0..reach {
      row[k] = if ((bits >> k) & 1) != 0 and price < row[k] { price } else { row[k] }
    }

    for k in 0..reach { window[k] = row[k] }
  }

  prices
}

// Whether the first of two different choices would be sorted before the second. The sort is stable,
// so equal ranks go by the step before, back to where one withdrew a volume and the other kept it.
pub fn Histories.is_before(edit self, first: History, second: History) -> Bool {
  var a = first, b = second
  loop {
    (rank_a, rank_b) = (@rank(a), @rank(b))
    if rank_a != rank_b { return rank_a < rank_b }

    (link_a, link_b) = (@links[a], @links[b])
    if link_a.step >= link_b.step { a = link_a.previous }
    if link_b.step >= link_a.step { b = link_b.previous }
    if a == b { return link_a.step < link_b.step }
    @steps_back += 1
  }
}
