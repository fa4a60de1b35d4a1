// Issue masks, and the vector code that compares them.
//
// A mask has a bit for each issue of the title. A bound volume holds a tiny part of a long run, so
// only its words that aren't zero are stored. They're stored twice: by volume, and again in tiles
// that put the same word of 16 volumes side by side. One AND and one bit count over a tile then
// compare a volume with 16 others, and volumes that have no tile in common cost nothing.
import masks
import ./numbering { Span }
import ./volume { Volume }

pub const word_bits = 32
const lanes = 16

// Bit k stands for the issue at position `column * word_bits + k`.
pub data Word { column: u32, bits: u32 }

// Lane k belongs to volume `group * lanes + k`.
type Tile { group: Size, bits: [u32; lanes] }

pub type IssueMasks {
  words: List<Word> = [],
  first_words: List<Size> = [0],  // Where each volume's words start, and then where the last ends.
  sizes: List<Size> = [],
  tiles_by_column: List<List<Tile>> = [],
}

// Another volume, and the number of issues that it shares with the one being compared.
pub data Overlap { other: Size, shared: u32 }

// Any order of volumes gives the right answers, but the tiles are fullest if they're sorted.
pub fn IssueMasks.new(volumes: [Volume]) -> IssueMasks {
  var built = IssueMasks {}
  for volume in volumes { built.add(volume.issues) }
  built
}

fn IssueMasks.add(edit self, issues: [Span]) {
  group = @sizes.size / lanes
  lane = @sizes.size % lanes
  first_word = @words.size

  for span in issues {
    for column in span.start / word_bits..span.end.ceil_div(word_bits) {
      base = column * word_bits
      bits = bits_between(max(span.start - base, 0), min(span.end - base, word_bits))
      if @words.size > first_word and @words[@words.size - 1].column == column {
        @words[@words.size - 1].bits |= bits
      } else {
        @words.push(Word { column: u32(column), bits })
      }
    }
  }

  var size = 0
  for word in @words[first_word..] {
    @tiles_by_column.grow_to(word.column + 1, [])
    edit tiles = @tiles_by_column[word.column]
    if tiles.last()?.group != group { tiles.push(Tile { group, bits: [0; lanes] }) }
    tiles[tiles.size - 1].bits[lane] = word.bits
    size += word.bits.count_ones()
  }

  @first_words.push(@words.size)
  @sizes.push(size)
}

fn bits_between(low: Int, high: Int) -> u32 {
  require 0 <= low < high <= word_bits
  claim every k in 0..32 { has_bit(result, k) == (low <= k < high) }

  u32((u64(1) << high) - (u64(1) << low))
}

// A volume's words, in order of their columns.
pub fn IssueMasks.mask(self, volume: Size) -> [Word] {
  @words[@first_words[volume]..@first_words[volume + 1]]
}

pub fn IssueMasks.issue_count(self, volume: Size) -> Size { @sizes[volume] }

pub fn IssueMasks.bits(self, volume: Size, column: Size) -> u32 {
  words = @mask(volume)
  at = words.partition_point(word => word.column < column)
  if words.get(at) is some(word) and word.column == column { word.bits } else { 0 }
}

pub fn IssueMasks.holds(self, volume: Size, issue: Size) -> Bool {
  ((@bits(volume, issue / word_bits) >> (issue % word_bits)) & 1) == 1
}

// Calls `visit` with the position of each issue in the word.
pub inline fn Word.each_issue(self, visit: fn(Size)) {
  var left = @bits
  while left != 0 {
    visit(Int(@column) * word_bits + left.trailing_zeros())
    left &= left - 1
  }
}

// How one volume's issues stand to those of another that it overlaps.
pub type Relation = same | contains | within | overlaps

pub table relation_of(shares_all_of_its_own: Bool, shares_all_of_the_other: Bool) -> Relation {
  true  | true  => :same
  false | true  => :contains
  true  | false => :within
  false | false => :overlaps
}

// No more volumes than this overlap it.
pub fn IssueMasks.most_overlaps(self, volume: Size) -> Int {
  min(lanes * @mask(volume).sum(word => @tiles_by_column[word.column].size), @sizes.size)
}

// Scratch space for comparing. Between calls, every count is zero and no group is touched.
pub type Comparer {
  masks: read IssueMasks,
  counts: List<[u32; lanes]>,
  is_touched: List<Bool>,
  touched: List<Size> = [],
}

pub fn IssueMasks.comparer(self) -> Comparer {
  groups = @sizes.size.ceil_div(lanes)
  Comparer {
    masks: self,
    counts: List.filled(groups, [0; lanes]),
    is_touched: List.filled(groups, false),
  }
}

// Replaces `found` with all the other volumes that share an issue with this one, in their order.
pub simd fn Comparer.find_overlaps(edit self, volume: Size, edit found: List<Overlap>) {
  for word in @masks.mask(volume) {
    for tile in @masks.tiles_by_column[word.column] {
      // A title has fewer than 2^32 issues, so a count never wraps.
      var counts = @counts[tile.group]
      for k in 0..lanes {
        counts[k] = counts[k] +% u32((tile.bits[k] & word.bits).count_ones())
      }

      @counts[tile.group] = counts

      if not replace(edit @is_touched[tile.group], true) { @touched.push(tile.group) }
    }
  }

  @counts[volume / lanes][volume % lanes] = 0
  @touched.sort()
  found.clear()
  for group in @touched {
    counts = replace(edit @counts[group], [0; lanes])
    @is_touched[group] = false

    var sharing: u64 = masks.bitmask_x16(k => counts[k] != 0)
    while sharing != 0 {
      lane = masks.first_set_bit(sharing)
      found.push(Overlap { other: group * lanes + lane, shared: counts[lane] })
      sharing = masks.clear_first_set_bit(sharing)
    }
  }

  @touched.clear()
}
