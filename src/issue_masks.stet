// Issue masks, and the vector code that compares them.
//
// A mask has a bit for each issue of the title. A bound volume holds a tiny part of a long run, so
// only its words that aren't zero are stored. They're stored twice: by volume, and again in tiles
// that put the same word of 16 volumes side by side. One AND and one bit count over a tile then
// compare a volume with 16 others, and volumes that have no tile in common cost nothing.
part proofs/issue_masks

import masks
import ./numbering { Span, are_apart, end_of, includes }
import ./overlap { Overlap, bits_between, issues_in, shared_between, shared_issues }
import ./volume { Volume }

pub const word_bits = 32
const lanes = 16

// Bit k stands for the issue at position `column * word_bits + k`.
pub data Word { column: u32, bits: u32 }

// Lane k belongs to volume `group * lanes + k`.
type Tile { group: Size, bits: [u32; lanes] }

pub type IssueMasks {
  words: List<Word> = [],
  first_words: List<Size> = [0],  // Where each volume's words start, and then where the last ends.
  sizes: List<Size> = [],
  tiles_by_column: List<List<Tile>> = [],
  pub readonly holdings: ProofOnly<List<List<Span>>> = proof_only([]),  // Each volume's issues.
}
  claim are_masks_of(@words, @first_words, @holdings)
  claim @sizes.size == @holdings.size
  claim every at, issues in @holdings { @sizes[at] == issues_in(issues) }
  claim are_tiles_of(@tiles_by_column, @holdings)

spec fn is_word_of(bits: u32, column: Int, issues: [Span]) -> Bool {
  every k in 0..32 { has_bit(bits, k) == includes(issues, column * word_bits + k) }
}

spec fn has_column(issues: [Span], column: Int) -> Bool {
  any span in issues {
    span.start < (column + 1) * word_bits and column * word_bits < span.end
  }
}

pub spec fn is_mask_of(words: [Word], issues: [Span]) -> Bool {
  every at, word in words {
    is_word_of(word.bits, word.column, issues)
      and every earlier in 0..at { words[earlier].column < word.column }
  }
    and every column: u32 {
      if has_column(issues, column) {
        any word in words { word.column == column }
      }
    }
}

spec fn are_masks_of(words: [Word], first_words: [Size], holdings: [List<Span>]) -> Bool {
  first_words.size == holdings.size + 1
    and first_words[holdings.size] == words.size
    and every at, issues in holdings {
      are_apart(issues)
        and end_of(issues) <= u32.max_value()
        and first_words[at] <= first_words[at + 1] <= words.size
        and is_mask_of(words[first_words[at]..first_words[at + 1]], issues)
    }
}

// Any order of volumes gives the right answers, but the tiles are fullest if they're sorted.
pub fn IssueMasks.new(volumes: [Volume]) -> IssueMasks {
  claim result.holdings == volumes.map(volume => volume.issues)

  var built = IssueMasks {}
  for volume in volumes { built.add(volume) }

  built
}

fn IssueMasks.add(edit self, volume: Volume) {
  claim @holdings == old @holdings + [volume.issues]

  first_word = @words.size
  add_words(edit @words, volume.issues)
  add_tiles(
    edit @tiles_by_column,
    @sizes.size,
    @words[first_word..],
    @holdings,
    proof_only(volume.issues),
  )
  @first_words.push(@words.size)
  @sizes.push(count_bits(@words[first_word..], proof_only(volume.issues)))
  @holdings = proof_only(@holdings + [volume.issues])
}

inline fn add_words(edit words: List<Word>, issues: [Span]) {
  proved require are_apart(issues)
  claim (old words).is_prefix_of(words) and is_mask_of(words[(old words).size..], issues)

  first_word = words.size
  for at, span in issues {
    for column in span.start / word_bits..span.end.ceil_div(word_bits) {
      invariant is_mask_below(words[first_word..], issues[..at], span, column)

      base = column * word_bits
      bits = bits_between(max(span.start - base, 0), min(span.end - base, word_bits))
      if words.size > first_word and words[words.size - 1].column == column {
        words[words.size - 1].bits |= bits
      } else {
        words.push(Word { column: u32(column), bits })
      }
    }
  }
}

inline fn add_tiles(
  edit columns: List<List<Tile>>,
  volume: Size,
  mask: [Word],
  before: ProofOnly<List<List<Span>>>,
  issues: ProofOnly<List<Span>>,
) {
  proved require volume == before.size, is_mask_of(mask, issues), are_tiles_of(columns, before)
  claim are_tiles_of(columns, before + [issues])

  for at, word in mask {
    invariant every column: u32 {
      if any k in 0..at { mask[k].column == column } {
        is_column_of(column_at(columns, column), column, before + [issues])
      } else {
        column_at(columns, column) == column_at(old columns, column)
      }
    }

    columns.grow_to(word.column + 1, [])
    add_lane(edit columns[word.column], volume, word, before, issues)
  }
}

inline fn add_lane(
  edit tiles: List<Tile>,
  volume: Size,
  word: Word,
  before: ProofOnly<List<List<Span>>>,
  issues: ProofOnly<List<Span>>,
) {
  proved require volume == before.size, is_word_of(word.bits, word.column, issues)
  proved require is_column_of(tiles, word.column, before)
  claim is_column_of(tiles, word.column, before + [issues])

  group = volume / lanes
  if tiles.last()?.group != group { tiles.push(Tile { group, bits: [0; lanes] }) }
  tiles[tiles.size - 1].bits[volume % lanes] = word.bits
}

inline fn count_bits(mask: [Word], issues: ProofOnly<List<Span>>) -> Size {
  proved require are_apart(issues), end_of(issues) <= u32.max_value(), is_mask_of(mask, issues)
  claim result == issues_in(issues)

  var size = 0
  for at, word in mask {
    invariant size == shared_between(issues, issues, 0, reach_of(mask, at))

    proof next_word_adds(mask, at, issues, issues, word.bits)
    size += word.bits.count_ones()
  }

  proof all_words_suffice(mask, issues, issues)
  size
}

// A volume's words, in order of their columns.
pub fn IssueMasks.mask(self, volume: Size) -> [Word] {
  claim volume < @holdings.size and is_mask_of(result, @holdings[volume])

  @words[@first_words[volume]..@first_words[volume + 1]]
}

pub fn IssueMasks.issue_count(self, volume: Size) -> Size {
  claim volume < @holdings.size and result == issues_in(@holdings[volume])

  @sizes[volume]
}

pub fn IssueMasks.bits(self, volume: Size, column: Size) -> u32 {
  claim volume < @holdings.size and is_word_of(result, column, @holdings[volume])

  words = @mask(volume)
  at = words.partition_point(word => word.column < column)
  if words.get(at) is some(word) and word.column == column { return word.bits }

  prove every k in 0..32 { not includes(@holdings[volume], column * word_bits + k) } by {
    if column < 1 << 32 { is_in_mask(words, @holdings[volume], column * word_bits + k) }
  }

  0
}

pub fn IssueMasks.holds(self, volume: Size, issue: Size) -> Bool {
  claim volume < @holdings.size and result == includes(@holdings[volume], issue)

  ((@bits(volume, issue / word_bits) >> (issue % word_bits)) & 1) == 1
}

// Calls `visit` with the position of each issue in the word.
pub inline fn Word.each_issue(self, visit: fn(Size)) {
  var left = @bits
  while left != 0 {
    visit(Int(@column) * word_bits + left.trailing_zeros())
    left &= left - 1
  }
}

// No more volumes than this overlap it.
pub fn IssueMasks.most_overlaps(self, volume: Size) -> Int {
  min(lanes * @mask(volume).sum(word => @tiles_by_column[word.column].size), @sizes.size)
}

// Scratch space for comparing.
pub type Comparer { pub readonly masks: read IssueMasks, scratch: Scratch }
  // Between calls, every count is zero and no group is touched.
  claim @scratch.touched.is_empty() and is_tracked(@scratch, @masks.holdings.size)

// `touched` lists the groups that `is_touched`, and only those have counts.
type Scratch { counts: List<[u32; lanes]>, is_touched: List<Bool>, touched: List<Size> = [] }

pub fn IssueMasks.comparer(self) -> Comparer {
  claim result.masks.holdings == @holdings

  groups = @sizes.size.ceil_div(lanes)
  scratch = Scratch {
    counts: List.filled(groups, [0; lanes]),
    is_touched: List.filled(groups, false),
  }

  Comparer { masks: self, scratch }
}

// Whether these are all the other volumes below `limit` that share issues with this one, in order.
pub spec fn are_overlaps(
  found: [Overlap],
  volume: Int,
  holdings: [List<Span>],
  limit: Int,
) -> Bool {
  every at, each in found {
    each.other < limit
      and each.other != volume
      and 0 < each.shared == overlap.shared_by(holdings, volume, each.other)
      and every earlier in 0..at { found[earlier].other < each.other }
  }
    and every other in 0..limit {
      if other != volume and overlap.shared_by(holdings, volume, other) > 0 {
        any each in found { each.other == other }
      }
    }
}

// Replaces `found` with all the other volumes that share an issue with this one, in their order.
pub simd fn Comparer.find_overlaps(edit self, volume: Size, edit found: List<Overlap>) {
  claim @masks.holdings == (old @masks).holdings
  claim are_overlaps(found, volume, @masks.holdings, @masks.holdings.size)

  @scratch.count_shared(@masks, volume)
  @scratch.counts[volume / lanes][volume % lanes] = 0
  @scratch.touched.sort()
  @scratch.collect(proof_only(volume), @masks.holdings, edit found)
}

inline fn Scratch.count_shared(edit self, all: IssueMasks, volume: Size) {
  proved require @touched.is_empty(), is_tracked(self, all.holdings.size)
  claim volume < all.holdings.size and is_tracked(self, all.holdings.size)
  claim every group, counts in @counts {
    every k in 0..lanes {
      counts[k] == overlap.shared_by(all.holdings, volume, group * lanes + k)
    }
  }

  mask = all.mask(volume)
  for at in 0..mask.size {
    // Each count is right for the issues up to the end of the words so far.
    invariant every group, counts in @counts {
      are_counts_below(counts, group, all.holdings, volume, reach_of(mask, at))
    }

    @count_word(all.tiles_by_column[mask[at].column], mask, at, all.holdings, proof_only(volume))
  }

  prove every other in 0..@counts.size * lanes {
    shared_below(all.holdings, volume, other, reach_of(mask, mask.size))
      == overlap.shared_by(all.holdings, volume, other)
  } by {
    if other < all.holdings.size {
      all_words_suffice(mask, all.holdings[volume], all.holdings[other])
    }
  }
}

inline fn Scratch.count_word(
  edit self,
  tiles: [Tile],
  mask: [Word],
  at: Size,
  holdings: ProofOnly<List<List<Span>>>,
  volume: ProofOnly<Size>,
) {
  spec done = reach_of(mask, at)
  spec next = reach_of(mask, at + 1)
  proved require at < mask.size, volume < holdings.size, is_mask_of(mask, holdings[volume])
  proved require are_apart(holdings[volume]), end_of(holdings[volume]) <= u32.max_value()
  proved require is_column_of(tiles, mask[at].column, holdings), is_tracked(self, holdings.size)
  proved require every group, counts in @counts {
    are_counts_below(counts, group, holdings, volume, done)
  }

  claim is_tracked(self, holdings.size)
  claim every group, counts in @counts { are_counts_below(counts, group, holdings, volume, next) }

  bits = mask[at].bits
  for number, tile in tiles {
    invariant is_tracked(self, holdings.size)
    invariant every group, counts in @counts {
      if any k in 0..number { tiles[k].group == group } {
        are_counts_below(counts, group, holdings, volume, next)
      } else {
        are_counts_below(counts, group, holdings, volume, done)
      }
    }

    prove every k in 0..lanes {
      @counts[tile.group][k] + (tile.bits[k] & bits).count_ones()
        == shared_below(holdings, volume, tile.group * lanes + k, next)
        <= u32.max_value()
    } by {
      lane_adds(mask, at, holdings, volume, tile.group * lanes + k, tile.bits[k])
    }

    @counts[tile.group] = with_shared(@counts[tile.group], tile.bits, bits)
    if not replace(edit @is_touched[tile.group], true) { @touched.push(tile.group) }
  }

  prove every other in 0..@counts.size * lanes {
    if not any tile in tiles { tile.group == other / lanes } {
      shared_below(holdings, volume, other, next) == shared_below(holdings, volume, other, done)
    }
  } by {
    lane_adds(mask, at, holdings, volume, other, 0)
  }
}

inline fn with_shared(counts: [u32; lanes], others: [u32; lanes], bits: u32) -> [u32; lanes] {
  claim every k in 0..lanes {
    result[k] == counts[k] +% u32((others[k] & bits).count_ones())
  }

  var more = counts
  for k in 0..lanes { more[k] = counts[k] +% u32((others[k] & bits).count_ones()) }
  more
}

// Moves the counts into `found`.
inline fn Scratch.collect(
  edit self,
  volume: ProofOnly<Size>,
  holdings: ProofOnly<List<List<Span>>>,
  edit found: List<Overlap>,
) {
  proved require is_tracked(self, holdings.size)
  proved require every later in 0..@touched.size {
    every earlier in 0..later { @touched[earlier] <= @touched[later] }
  }

  proved require every group, counts in @counts { are_final(counts, group, holdings, volume) }
  claim @touched.is_empty() and is_tracked(self, holdings.size)
  claim are_overlaps(found, volume, holdings, holdings.size)

  found.clear()
  spec var next = 0
  for at, group in @touched {
    invariant next == if at == 0 { 0 } else { @touched[at - 1] + 1 }
    invariant every each, counts in @counts {
      if each < next {
        not @is_touched[each] and every k in 0..lanes { counts[k] == 0 }
      } else {
        @is_touched[each] == (old @is_touched)[each] and counts == (old @counts)[each]
      }
    }

    proof skips_groups(found, volume, holdings, old @counts, next, group)
    counts = replace(edit @counts[group], [0; lanes])
    @is_touched[group] = false
    add_overlaps(edit found, counts, group, volume, holdings)
    spec next = group + 1
  }

  proof skips_groups(found, volume, holdings, old @counts, next, @counts.size)
  @touched.clear()
}

inline fn add_overlaps(
  edit found: List<Overlap>,
  counts: [u32; lanes],
  group: Size,
  volume: ProofOnly<Size>,
  holdings: ProofOnly<List<List<Span>>>,
) {
  proved require are_final(counts, group, holdings, volume),
    are_overlaps(found, volume, holdings, group * lanes)
  claim are_overlaps(found, volume, holdings, (group + 1) * lanes)

  var sharing: u64 = masks.bitmask_x16(k => counts[k] != 0)
  spec var from = 0
  while sharing != 0 {
    invariant 0 <= from <= lanes and are_overlaps(found, volume, holdings, group * lanes + from)
    invariant every k in 0..64 {
      has_bit(sharing, k) == (from <= k < lanes and counts[k] != 0)
    }

    lane = masks.first_set_bit(sharing)
    found.push(Overlap { other: group * lanes + lane, shared: counts[lane] })
    sharing = masks.clear_first_set_bit(sharing)
    spec from = lane + 1
  }
}
