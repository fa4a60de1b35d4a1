// Issue masks for a title in which no volume stretches over more than 32 issues, as in most.
//
// A volume's mask is then one word, whose bit k stands for the issue at `start + k`. The masks lie
// side by side in order of their starts, so a shift, an AND and a bit count compare a volume with
// 16 of its neighbors at once. The module issue_masks does the same for any title.
import masks
import ./volume { Volume }

pub const reach = 32
pub const lanes = 16

// After the last volume come `lanes` empty masks, which start after every issue.
pub type ShortMasks { pub readonly starts: List<u32>, pub readonly bits: List<u32> }
  where starts.size == bits.size and starts.size >= lanes

// Returns none if a volume stretches too far, or they aren't in order of their first issues.
pub simd fn ShortMasks.of(volumes: [Volume]) -> ShortMasks? {
  if volumes.size > u32.max_value() { return none }

  var starts = List.filled(volumes.size + lanes, u32.max_value())
  var bits = List.filled(volumes.size + lanes, u32(0)), previous: Size = 0
  for at, volume in volumes {
    start = volume.start()
    if start < previous or volume.end() - start > reach { return none }
    previous = start

    var mask: u64 = 0
    for span in volume.issues {
      mask |= (u64(1) << (span.end - start)) - (u64(1) << (span.start - start))
    }

    (starts[at], bits[at]) = (u32(start), u32(mask))
  }

  ShortMasks { starts, bits }
}

// Returns the masks of just these volumes, which must be in order.
pub fn ShortMasks.select(self, volumes: [u32]) -> ShortMasks {
  var starts = List.filled(volumes.size + lanes, u32.max_value())
  var bits = List.filled(volumes.size + lanes, u32(0))
  for at, volume in volumes { (starts[at], bits[at]) = (@starts[volume], @bits[volume]) }
  ShortMasks { starts, bits }
}

pub inline fn ShortMasks.count(self) -> Size { @starts.size - lanes }

// Where a volume's last issue ends.
pub inline fn ShortMasks.end(self, volume: Size) -> Int {
  Int(@starts[volume]) + @bits[volume].bit_width()
}

// Lane k has the issues of the mask `bits`, which begins at `start`, that volume `first + k` holds.
pub inline fn ShortMasks.shared_with(self, first: Size, start: u32, bits: u32) -> [u32; lanes] {
  starts = @starts[first..first + lanes]
  others = @bits[first..first + lanes]
  var shared = [u32(0); lanes]
  for k in 0..lanes {
    distance = max(starts[k], start) -% min(starts[k], start)
    shift = Int(distance & 31)
    aligned = if starts[k] >= start { others[k] <<% shift } else { others[k] >> shift }
    shared[k] = if distance < reach { aligned & bits } else { 0 }
  }

  shared
}

// Calls `visit` with each later volume that shares issues with this one, and how many it shares.
pub inline fn ShortMasks.each_later_overlap(self, volume: Size, visit: fn(Size, u32)) {
  (start, bits, end) = (@starts[volume], @bits[volume], @end(volume))
  var first = volume + 1
  while @starts[first] < end {
    shared = @shared_with(first, start, bits)
    var sharing: u64 = masks.bitmask_x16(k => shared[k] != 0)
    while sharing != 0 {
      lane = masks.first_set_bit(sharing)
      visit(first + lane, u32(shared[lane].count_ones()))
      sharing = masks.clear_first_set_bit(sharing)
    }

    first += lanes
  }
}

// No more later volumes than this overlap it.
pub inline fn ShortMasks.most_later_overlaps(self, volume: Size) -> Size {
  end = @end(volume)
  var count: Size = lanes
  while volume + count < @count() and @starts[volume + count + 1] < end { count += lanes }
  count
}

// Counts the copies of each issue, up to n. Level l has the issues with more than l copies.
pub type Tally<n> { columns: List<[u32; n]> }

// Counts these volumes. No volume that's counted or asked about may start after `end`.
pub inline fn Tally.of<n>(all: ShortMasks, volumes: [u32], end: Size) -> Tally<n> {
  var columns = List.filled(end / reach + 2, [u32(0); n])
  for at in volumes {
    start = Int(all.starts[at])
    wide = u64(all.bits[at]) << (start % reach)
    edit pair = columns[start / reach..start / reach + 2]
    add_copy(edit pair[0], u32.wrap(wide))
    add_copy(edit pair[1], u32(wide >> reach))
  }

  Tally { columns }
}

pub inline fn add_copy<n>(edit levels: [u32; n], issues: u32) {
  for level in reverse 1..n { levels[level] |= levels[level - 1] & issues }
  levels[0] |= issues
}

// Which of the 32 issues from `start` on have more than `level` copies.
pub inline fn Tally.above(self, level: Size, start: Size) -> u32 {
  pair = @columns[start / reach..start / reach + 2]
  u32.wrap(((u64(pair[1][level]) << reach) | pair[0][level]) >> (start % reach))
}
