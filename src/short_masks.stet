// Issue masks for a title in which no volume stretches over more than 32 issues, as in most.
//
// A volume's mask is then one word, whose bit k stands for the issue at `start + k`. The masks lie
// side by side in order of their starts, so a shift, an AND and a bit count compare a volume with
// 16 of its neighbors at once. The module issue_masks does the same for any title.
part proofs/short_masks

import masks
import ./numbering { Span, are_apart, end_of, includes }
import ./overlap { Overlap, issues_in, shared_by }
import ./volume { Volume }

pub const reach = 32
pub const lanes = 16

// After the last volume come `lanes` empty masks, which start after every issue.
pub type ShortMasks {
  pub readonly starts: List<u32>,
  pub readonly bits: List<u32>,
  pub readonly holdings: ProofOnly<List<List<Span>>>,  // Each volume's issues.
} where starts.size == bits.size and starts.size >= lanes
  claim are_masks_of(@starts, @bits, @holdings)

spec fn are_masks_of(starts: [u32], bits: [u32], holdings: [List<Span>]) -> Bool {
  starts.size == holdings.size + lanes
    and bits.size == starts.size
    and every at, issues in holdings { is_mask_of(starts[at], bits[at], issues) }
    and every at in holdings.size..starts.size { starts[at] == u32.max_value() and bits[at] == 0 }
    and every later in 0..starts.size {
      every earlier in 0..later { starts[earlier] <= starts[later] }
    }
}

pub spec fn is_mask_of(start: Int, bits: u32, issues: [Span]) -> Bool {
  are_apart(issues)
    and every span in issues {
      start <= span.start and span.end <= min(start + reach, u32.max_value())
    }
    and every k in 0..32 { has_bit(bits, k) == includes(issues, start + k) }
}

// Returns none if a volume stretches too far, or they aren't in order of their first issues.
pub simd fn ShortMasks.of(volumes: [Volume]) -> ShortMasks? {
  claim if result is some(built) { built.holdings == volumes.map(volume => volume.issues) }

  if volumes.size > u32.max_value() { return none }

  var starts = List.filled(volumes.size + lanes, u32.max_value())
  var bits = List.filled(volumes.size + lanes, u32(0)), previous: Size = 0
  for at, volume in volumes {
    invariant every k in 0..at {
      is_mask_of(starts[k], bits[k], volumes[k].issues) and starts[k] <= previous
    }

    start = volume.start()
    if start < previous or volume.end() - start > reach { return none }
    previous = start

    (starts[at], bits[at]) = (u32(start), mask_of(volume.issues, start))
  }

  ShortMasks { starts, bits, holdings: proof_only(volumes.map(volume => volume.issues)) }
}

inline fn mask_of(issues: [Span], start: Size) -> u32 {
  claim every k in 0..32 { has_bit(result, k) == includes(issues, start + k) }

  var mask: u32 = 0
  for span in issues {
    mask |= overlap.bits_between(span.start - start, span.end - start)
  }

  mask
}

// Returns the masks of just these volumes.
pub fn ShortMasks.select(self, volumes: [u32]) -> ShortMasks {
  proved require are_positions(volumes, @count())
  claim result.holdings == volumes.map(at => @holdings[at])

  var starts = List.filled(volumes.size + lanes, u32.max_value())
  var bits = List.filled(volumes.size + lanes, u32(0))
  for at, volume in volumes { (starts[at], bits[at]) = (@starts[volume], @bits[volume]) }
  ShortMasks { starts, bits, holdings: proof_only(volumes.map(at => @holdings[at])) }
}

// Whether they're in order, and all below `count`.
pub spec fn are_positions(volumes: [u32], count: Int) -> Bool {
  every at, volume in volumes {
    volume < count and every earlier in 0..at { volumes[earlier] < volume }
  }
}

pub inline fn ShortMasks.count(self) -> Size { @starts.size - lanes }

// Where a volume's last issue ends.
pub inline fn ShortMasks.end(self, volume: Size) -> Int {
  claim if volume < @count() {
    result <= u32.max_value() and every span in @holdings[volume] { span.end <= result }
  }

  Int(@starts[volume]) + @bits[volume].bit_width()
}

// Lane k has the issues of the mask `bits`, which begins at `start`, that volume `first + k` holds.
pub inline fn ShortMasks.shared_with(self, first: Size, start: u32, bits: u32) -> [u32; lanes] {
  claim every k in 0..lanes {
    is_shared(result[k], start, bits, @starts[first + k], @bits[first + k])
  }

  starts = @starts[first..first + lanes]
  others = @bits[first..first + lanes]
  var shared = [u32(0); lanes]
  for k in 0..lanes { shared[k] = shared_bits(start, bits, starts[k], others[k]) }
  shared
}

inline fn shared_bits(start: u32, bits: u32, other_start: u32, other: u32) -> u32 {
  claim is_shared(result, start, bits, other_start, other)

  distance = max(other_start, start) -% min(other_start, start)
  shift = Int(distance & 31)
  aligned = if other_start >= start { other <<% shift } else { other >> shift }
  if distance < reach { aligned & bits } else { 0 }
}

spec fn is_shared(shared: u32, start: u32, bits: u32, other_start: u32, other: u32) -> Bool {
  every k in 0..32 {
    has_bit(shared, k) == (has_bit(bits, k) and has_bit(other, Int(start) + k - other_start))
  }
}

pub inline fn ShortMasks.issue_count(self, volume: Size) -> Size {
  claim if volume < @count() { result == issues_in(@holdings[volume]) }

  proof if volume < @count() { counts_shared(self, volume, volume, @bits[volume]) }
  @bits[volume].count_ones()
}

// Finds each later volume that shares issues with one, a block of lanes at a time. The lanes in
// `waiting` are still to come from the block before `next_block`.
pub type LaterOverlaps {
  pub readonly masks: read ShortMasks,
  pub readonly volume: Size,
  pub readonly from: ProofOnly<Size>,  // Those before this have been returned.
  end: Int,
  next_block: Size,
  shared: [u32; lanes] = [0; lanes],
  waiting: u64 = 0,
}
  claim @volume < @masks.count() and @volume < @from <= @next_block
  claim @end <= u32.max_value() and every span in @masks.holdings[@volume] { span.end <= @end }
  claim are_waiting(@masks, @volume, @from, @next_block, @shared, @waiting)

pub inline fn ShortMasks.later_overlaps(self, volume: Size) -> LaterOverlaps {
  require volume < @count()
  claim result.masks.holdings == @holdings and result.volume == volume and result.from == volume + 1

  LaterOverlaps {
    masks: self,
    volume,
    from: proof_only(volume + 1),
    end: @end(volume),
    next_block: volume + 1,
  }
}

pub inline fn LaterOverlaps.next(edit self) -> Overlap? {
  spec holdings = (old @masks).holdings
  claim @masks.holdings == holdings and @volume == old @volume
  claim if result is some(found) {
    old @from <= found.other < holdings.size
      and 0 < found.shared == shared_by(holdings, @volume, found.other)
      and @from == found.other + 1
  }

  claim every other in old @from..(result?.other else holdings.size) {
    shared_by(holdings, @volume, other) == 0
  }

  while @waiting == 0 {
    invariant @from <= @next_block
      and are_waiting(@masks, @volume, @from, @next_block, @shared, @waiting)

    if @masks.starts[@next_block] >= @end { return none }

    shared = @masks.shared_with(@next_block, @masks.starts[@volume], @masks.bits[@volume])
    prove every k in 0..lanes {
      shared[k].count_ones() == shared_by(holdings, @volume, @next_block + k)
        and (shared[k] != 0) == (shared[k].count_ones() > 0)
    } by {
      counts_shared(@masks, @volume, @next_block + k, shared[k])
    }

    @shared = shared
    @waiting = masks.bitmask_x16(k => shared[k] != 0)
    @next_block += lanes
  }

  lane = masks.first_set_bit(@waiting)
  other = @next_block - lanes + lane
  @waiting = masks.clear_first_set_bit(@waiting)
  @from = proof_only(other + 1)
  Overlap { other, shared: u32(@shared[lane].count_ones()) }
}

// No more later volumes than this overlap it.
pub inline fn ShortMasks.most_later_overlaps(self, volume: Size) -> Size {
  end = @end(volume)
  var count: Size = lanes
  while volume + count < @count() and @starts[volume + count + 1] < end { count += lanes }
  count
}

// Counts the copies of each issue, up to n. Level l has the issues with more than l copies.
pub type Tally<n> { columns: List<[u32; n]> }

// Counts these volumes. No volume that's counted or asked about may start after `end`.
pub inline fn Tally.of<n>(all: ShortMasks, volumes: [u32], end: Size) -> Tally<n> {
  var columns = List.filled(end / reach + 2, [u32(0); n])
  for at in volumes {
    start = Int(all.starts[at])
    wide = u64(all.bits[at]) << (start % reach)
    edit pair = columns[start / reach..start / reach + 2]
    add_copy(edit pair[0], u32.wrap(wide))
    add_copy(edit pair[1], u32(wide >> reach))
  }

  Tally { columns }
}

pub inline fn add_copy<n>(edit levels: [u32; n], issues: u32) {
  for level in reverse 1..n { levels[level] |= levels[level - 1] & issues }
  levels[0] |= issues
}

// Which of the 32 issues from `start` on have more than `level` copies.
pub inline fn Tally.above(self, level: Size, start: Size) -> u32 {
  pair = @columns[start / reach..start / reach + 2]
  u32.wrap(((u64(pair[1][level]) << reach) | pair[0][level]) >> (start % reach))
}
