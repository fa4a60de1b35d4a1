// Searches for the cheapest set of volumes that gives each issue the copies that it needs.
//
// That's a weighted set cover, which is hard in general. But volumes hold issues that lie close
// together, so we go through them in order, and try both keeping and withdrawing each. All that
// matters about the choices so far is their cost, and what the nearby issues still need. A choice
// is forgotten if another is no worse in both. If more than 64 are left, only the most promising
// go on, and only then can the result cost more than the best.
import masks as bitmasks
import ./issue_masks { IssueMasks, Word, word_bits }

// The choices lie side by side, one in each lane, so that a u64 is a set of them.
const lanes = 64
type Lane = Int where 0 <= it < lanes

pub data Candidate { volume: Size, cost: F64 }

// For each choice, the issues in one column of the masks that need more than `level` more copies.
type Row { column: u32, level: u32, needs: [u32; lanes] }

// One kept volume in a choice, and the link for the one that was kept before it.
type Link { volume: Size, previous: Size? }

type Choices {
  count: Int where 0 <= it <= lanes = 0,
  costs: [F64; lanes] = [0.0; lanes],
  ranks: [F64; lanes] = [0.0; lanes],  // The cost, less the prices of the needs that have been met.
  last_links: [Size?; lanes] = [none; lanes],
  rows: List<Row> = [],  // The rows of a column are adjacent, in order of level.
}

// A way to go on from the choice in a lane.
type Move { rank: F64, lane: Lane, keeps: Bool }

type Search {
  masks: read IssueMasks,
  needs: [u32],
  supply: List<u32>,    // For each issue, the number of candidates still to come that hold it.
  prices: List<F64>,    // For each issue, a guess at what one copy costs.
  is_open: List<Bool>,  // For each column, whether its rows have been made.
  choices: Choices = Choices { count: 1 },
  next: Choices = Choices {},
  rows_if_kept: List<Row> = [],
  moves: List<Move> = [],
  links: List<Link> = [],
  was_crowded: Bool = false,
}

// `was_crowded` says that there were more choices than it could follow.
pub data Cover { kept: List<Size>, was_crowded: Bool }

// Returns the volumes to keep. `needs` has the number of copies that each issue needs, which the
// candidates must be able to supply. They should be in order of their first issues.
pub fn cheapest_cover(masks: IssueMasks, candidates: [Candidate], needs: [u32]) -> Cover {
  var search = Search {
    masks,
    needs,
    supply: List.filled(needs.size, 0),
    prices: List.filled(needs.size, F64.infinity()),
    is_open: List.filled(needs.size.ceil_div(word_bits), false),
  }

  for candidate in candidates { search.add_supply(candidate) }
  for candidate in candidates { search.decide(candidate) }

  best = search.choices.costs[..search.choices.count].find_min_by(cost => cost)
    else panic("keeping a volume is always possible, so a choice is always left")
  var kept = List<Size>(), link = search.choices.last_links[best]
  while link is some(at) {
    kept.push(search.links[at].volume)
    link = search.links[at].previous
  }

  Cover { kept, was_crowded: search.was_crowded }
}

fn Search.add_supply(edit self, candidate: Candidate) {
  price = candidate.cost / F64(@masks.issue_count(candidate.volume))
  for word in @masks.mask(candidate.volume) {
    word.each_issue(issue => {
      @supply[issue] += 1
      @prices[issue] = min(@prices[issue], price)
    })
  }
}

simd fn Search.decide(edit self, candidate: Candidate) {
  mask = @masks.mask(candidate.volume)
  for word in mask {
    word.each_issue(issue => { @supply[issue] -= 1 })
    if not replace(edit @is_open[word.column], true) { @open_column(word.column) }
  }

  var must_keep: u64 = 0, gains = [0.0; lanes]
  @rows_if_kept.clear()
  for at, row in @choices.rows {
    word = Word { column: row.column, bits: @masks.bits(candidate.volume, row.column) }
    var last_chances: u32 = 0
    word.each_issue(issue => {
      bit = u32(1) << (issue % word_bits)
      if @supply[issue] <= row.level { last_chances |= bit }
      if row.level == 0 {
        price = @prices[issue]
        for k in 0..lanes {
          gains[k] += if (row.needs[k] & bit) != 0 { price } else { 0.0 }
        }
      }
    })

    must_keep |= bitmasks.bitmask_x64(k => (row.needs[k] & last_chances) != 0)

    // An issue that gains a copy stays in this row only if it's in the next level's too.
    var needs = row.needs
    for k in 0..lanes { needs[k] &= ~word.bits }
    if @choices.rows.get(at + 1) is some(above) and above.column == row.column {
      for k in 0..lanes { needs[k] |= above.needs[k] }
    }

    @rows_if_kept.push(Row { ..row, needs })
  }

  @moves.clear()
  for lane in 0..@choices.count {
    rank = @choices.ranks[lane]
    if ((must_keep >> lane) & 1) == 0 { @moves.push(Move { rank, lane, keeps: false }) }
    if gains[lane] > 0.0 {
      @moves.push(Move { rank: rank + candidate.cost - gains[lane], lane, keeps: true })
    }
  }

  @moves.sort_with((a, b) => a.rank < b.rank)
  @make_best_moves(candidate)
}

// No volume so far has an issue in this column, so every choice has the same needs there.
fn Search.open_column(edit self, column: u32) {
  start = Int(column) * word_bits
  needs = @needs[start..min(start + word_bits, @needs.size)]
  for level in 0..Int(needs.max() else 0) {
    var bits: u32 = 0
    for k, need in needs { bits |= u32(need > level) << k }
    @choices.rows.push(Row { column, level: u32(level), needs: [bits; lanes] })
  }
}

// A choice never ranks after one that it makes pointless, so each move is only compared with those
// that were made before it.
inline fn Search.make_best_moves(edit self, candidate: Candidate) {
  @next.count = 0
  @next.rows.clear()
  for row in @choices.rows { @next.rows.push(Row { ..row, needs: [0; lanes] }) }

  for move in @moves {
    rows = if move.keeps { @rows_if_kept[..] } else { @choices.rows[..] }
    cost = @choices.costs[move.lane] + if move.keeps { candidate.cost } else { 0.0 }
    if @next.has_one_as_good(cost, rows, move.lane) { continue }
    if @next.count == lanes {
      @was_crowded = true
      break
    }

    lane = @next.count
    @next.count += 1
    @next.costs[lane] = cost
    @next.ranks[lane] = move.rank
    @next.last_links[lane] = @choices.last_links[move.lane]
    for at, row in rows { @next.rows[at].needs[lane] = row.needs[move.lane] }
    if move.keeps {
      @links.push(Link { volume: candidate.volume, previous: @next.last_links[lane] })
      @next.last_links[lane] = @links.size - 1
    }
  }

  @next.rows.retain(row => bitmasks.bitmask_x64(k => row.needs[k] != 0) != 0)
  swap(edit @choices, edit @next)
}

// Whether some choice costs no more than `cost`, and needs nothing that the lane of `rows` doesn't.
inline fn Choices.has_one_as_good(self, cost: F64, rows: [Row], lane: Lane) -> Bool {
  if @count == 0 { return false }

  var as_good = bitmasks.bitmask_x64(k => @costs[k] <= cost) & (u64.max_value() >> (lanes - @count))
  for at, row in @rows {
    if as_good == 0 { break }
    met = ~rows[at].needs[lane]
    as_good &= bitmasks.bitmask_x64(k => (row.needs[k] & met) == 0)
  }

  as_good != 0
}
