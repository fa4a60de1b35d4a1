// Issue masks for a title in which no volume stretches over more than 32 issues, as in most.
//
// A volume's mask is then one word, whose bit k stands for the issue at `start + k`. The masks lie
// side by side in order of their starts, so a shift, an AND and a bit count compare a volume with
// 16 of its neighbors at once. The module issue_masks does the same for any title.
part proofs/short_masks

import masks
import ./numbering { Span, are_apart, end_of, includes }
import ./overlap { issues_in, shared_by }
import ./volume { Volume }

pub const reach = 32
pub const lanes = 16

// After the last volume come `lanes` empty masks, which start after every issue.
pub type ShortMasks {
  pub readonly starts: List<u32>,
  pub readonly bits: List<u32>,
  pub readonly holdings: ProofOnly<List<List<Span>>>,  // Each volume's issues.
} where starts.size == bits.size and starts.size >= lanes
  claim are_masks_of(@starts, @bits, @holdings)

spec fn are_masks_of(starts: [u32], bits: [u32], holdings: [List<Span>]) -> Bool {
  starts.size == holdings.size + lanes
    and bits.size == starts.size
    and every at, issues in holdings { is_mask_of(starts[at], bits[at], issues) }
    and every at in holdings.size..starts.size { starts[at] == u32.max_value() and bits[at] == 0 }
    and every later in 0..starts.size {
      every earlier in 0..later { starts[earlier] <= starts[later] }
    }
}

pub spec fn is_mask_of(start: Int, bits: u32, issues: [Span]) -> Bool {
  are_apart(issues)
    and every span in issues {
      start <= span.start and span.end <= min(start + reach, u32.max_value())
    }
    and every k in 0..32 { has_bit(bits, k) == includes(issues, start + k) }
}

// Returns none if a volume stretches too far, or they aren't in order of their first issues.
pub simd fn ShortMasks.of(volumes: [Volume]) -> ShortMasks? {
  claim if result is some(built) { built.holdings == volumes.map(volume => volume.issues) }

  if volumes.size > u32.max_value() { return none }

  var starts = List.filled(volumes.size + lanes, u32.max_value())
  var bits = List.filled(volumes.size + lanes, u32(0)), previous: Size = 0
  for at, volume in volumes {
    invariant starts.size == volumes.size + lanes and bits.size == starts.size
    invariant every k in 0..at {
      is_mask_of(starts[k], bits[k], volumes[k].issues) and starts[k] <= previous
    }

    invariant every k in at..starts.size { starts[k] == u32.max_value() and bits[k] == 0 }
    invariant every later in 0..at {
      every earlier in 0..later { starts[earlier] <= starts[later] }
    }

    start = volume.start()
    if start < previous or volume.end() - start > reach { return none }
    previous = start

    (starts[at], bits[at]) = (u32(start), mask_of(volume.issues, start))
  }

  ShortMasks { starts, bits, holdings: proof_only(volumes.map(volume => volume.issues)) }
}

inline fn mask_of(issues: [Span], start: Size) -> u32 {
  claim every k in 0..32 { has_bit(result, k) == includes(issues, start + k) }

  var mask: u32 = 0
  for at, span in issues {
    invariant every k in 0..32 { has_bit(mask, k) == includes(issues[..at], start + k) }

    mask |= overlap.bits_between(span.start - start, span.end - start)
  }

  mask
}

// Returns the masks of just these volumes.
pub fn ShortMasks.select(self, volumes: [u32]) -> ShortMasks {
  proved require are_positions(volumes, @count())
  claim result.holdings == volumes.map(at => @holdings[at])

  var starts = List.filled(volumes.size + lanes, u32.max_value())
  var bits = List.filled(volumes.size + lanes, u32(0))
  for at, volume in volumes { (starts[at], bits[at]) = (@starts[volume], @bits[volume]) }
  ShortMasks { starts, bits, holdings: proof_only(volumes.map(at => @holdings[at])) }
}

// Whether they're in order, and all below `count`.
pub spec fn are_positions(volumes: [u32], count: Int) -> Bool {
  every at, volume in volumes {
    volume < count and every earlier in 0..at { volumes[earlier] < volume }
  }
}

pub inline fn ShortMasks.count(self) -> Size { @starts.size - lanes }

// Where a volume's last issue ends.
pub inline fn ShortMasks.end(self, volume: Size) -> Int {
  claim if volume < @count() {
    result <= u32.max_value() and every span in @holdings[volume] { span.end <= result }
  }

  Int(@starts[volume]) + @bits[volume].bit_width()
}

// Lane k has the issues of the mask `bits`, which begins at `start`, that volume `first + k` holds.
pub inline fn ShortMasks.shared_with(self, first: Size, start: u32, bits: u32) -> [u32; lanes] {
  claim every k in 0..lanes {
    is_shared(result[k], start, bits, @starts[first + k], @bits[first + k])
  }

  starts = @starts[first..first + lanes]
  others = @bits[first..first + lanes]
  var shared = [u32(0); lanes]
  for k in 0..lanes { shared[k] = shared_bits(start, bits, starts[k], others[k]) }
  shared
}

inline fn shared_bits(start: u32, bits: u32, other_start: u32, other: u32) -> u32 {
  claim is_shared(result, start, bits, other_start, other)

  distance = max(other_start, start) -% min(other_start, start)
  shift = Int(distance & 31)
  aligned = if other_start >= start { other <<% shift } else { other >> shift }
  if distance < reach { aligned & bits } else { 0 }
}

spec fn is_shared(shared: u32, start: u32, bits: u32, other_start: u32, other: u32) -> Bool {
  every k in 0..32 {
    has_bit(shared, k) == (has_bit(bits, k) and has_bit(other, Int(start) + k - other_start))
  }
}

pub inline fn ShortMasks.issue_count(self, volume: Size) -> Size {
  claim if volume < @count() { result == issues_in(@holdings[volume]) }

  proof if volume < @count() { counts_shared(self, volume, volume, @bits[volume]) }
  @bits[volume].count_ones()
}

// Calls `visit` with each later volume that shares issues with this one, and how many it shares.
pub inline fn ShortMasks.each_later_overlap(self, volume: Size, visit: fn(Size, u32)) {
  require volume < @count()
  claim before tell(_, other, count) {
    volume < other < @count() and 0 < count == shared_by(@holdings, volume, other)
  }

  claim before tell(_, other, _) {
    every tell(_, earlier, _) returned _ { earlier < other }
  }

  claim every later in volume + 1..@count() {
    if shared_by(@holdings, volume, later) > 0 {
      any tell(_, other, _) returned _ { other == later }
    }
  }

  (start, bits, end) = (@starts[volume], @bits[volume], @end(volume))
  var first = volume + 1
  while @starts[first] < end {
    invariant volume < first
    invariant every tell(_, earlier, _) returned _ { earlier < first }
    invariant every later in volume + 1..first {
      if shared_by(@holdings, volume, later) > 0 {
        any tell(_, other, _) returned _ { other == later }
      }
    }

    shared = @shared_with(first, start, bits)
    prove every k in 0..lanes {
      shared[k].count_ones() == shared_by(@holdings, volume, first + k)
        and (shared[k] != 0) == (shared_by(@holdings, volume, first + k) > 0)
    } by {
      counts_shared(self, volume, first + k, shared[k])
    }

    var sharing: u64 = masks.bitmask_x16(k => shared[k] != 0)
    spec var from = 0
    while sharing != 0 {
      invariant 0 <= from <= lanes
      invariant every k in 0..64 {
        has_bit(sharing, k) == (from <= k < lanes and shared[k] != 0)
      }

      invariant every tell(_, earlier, _) returned _ { earlier < first + from }
      invariant every later in volume + 1..first + from {
        if shared_by(@holdings, volume, later) > 0 {
          any tell(_, other, _) returned _ { other == later }
        }
      }

      lane = masks.first_set_bit(sharing)
      tell(visit, first + lane, u32(shared[lane].count_ones()))
      sharing = masks.clear_first_set_bit(sharing)
      spec from = lane + 1
    }

    first += lanes
  }

  prove every later in first..@count() { shared_by(@holdings, volume, later) == 0 } by {
    shares_nothing(self, volume, later)
  }
}

// Claims can name this function's calls, but not those of `visit`.
inline fn tell(visit: fn(Size, u32), other: Size, count: u32) { visit(other, count) }

// No more later volumes than this overlap it.
pub inline fn ShortMasks.most_later_overlaps(self, volume: Size) -> Size {
  end = @end(volume)
  var count: Size = lanes
  while volume + count < @count() and @starts[volume + count + 1] < end { count += lanes }
  count
}

// Counts the copies of each issue, up to n. Level l has the issues with more than l copies.
pub type Tally<n> { columns: List<[u32; n]> }

// Counts these volumes. No volume that's counted or asked about may start after `end`.
pub inline fn Tally.of<n>(all: ShortMasks, volumes: [u32], end: Size) -> Tally<n> {
  var columns = List.filled(end / reach + 2, [u32(0); n])
  for at in volumes {
    start = Int(all.starts[at])
    wide = u64(all.bits[at]) << (start % reach)
    edit pair = columns[start / reach..start / reach + 2]
    add_copy(edit pair[0], u32.wrap(wide))
    add_copy(edit pair[1], u32(wide >> reach))
  }

  Tally { columns }
}

pub inline fn add_copy<n>(edit levels: [u32; n], issues: u32) {
  for level in reverse 1..n { levels[level] |= levels[level - 1] & issues }
  levels[0] |= issues
}

// Which of the 32 issues from `start` on have more than `level` copies.
pub inline fn Tally.above(self, level: Size, start: Size) -> u32 {
  pair = @columns[start / reach..start / reach + 2]
  u32.wrap(((u64(pair[1][level]) << reach) | pair[0][level]) >> (start % reach))
}
