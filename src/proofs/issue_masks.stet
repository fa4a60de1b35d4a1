// What the tiles and a comparer's counts hold at each step, and why they add up.
part of issue_masks

spec fn is_lane_of(bits: u32, column: Int, volume: Int, holdings: [List<Span>]) -> Bool {
  if 0 <= volume < holdings.size { is_word_of(bits, column, holdings[volume]) } else { bits == 0 }
}

spec fn is_column_of(tiles: [Tile], column: Int, holdings: [List<Span>]) -> Bool {
  every at, tile in tiles {
    tile.group * lanes < holdings.size
      and every k in 0..lanes {
        is_lane_of(tile.bits[k], column, tile.group * lanes + k, holdings)
      }
      and every earlier in 0..at { tiles[earlier].group < tile.group }
  }
    and every volume, issues in holdings {
      if has_column(issues, column) {
        any tile in tiles { tile.group == volume / lanes }
      }
    }
}

spec fn column_at(columns: [List<Tile>], column: u32) -> [Tile] {
  if column < columns.size { columns[column] } else { [] }
}

spec fn are_tiles_of(columns: [List<Tile>], holdings: [List<Span>]) -> Bool {
  every column: u32 { is_column_of(column_at(columns, column), column, holdings) }
}

// Whether these are the words of `done`, and of the part of `span` that's before the column `next`.
spec fn is_mask_below(words: [Word], done: [Span], span: Span, next: Int) -> Bool {
  every at, word in words {
    (word.column < next or word.column * word_bits <= span.start)
      and every k in 0..32 {
        has_bit(word.bits, k)
          == (includes(done, word.column * word_bits + k)
            or (word.column < next and span.start <= word.column * word_bits + k < span.end))
      }
      and every earlier in 0..at { words[earlier].column < word.column }
  }
    and every column: u32 {
      if has_column(done, column) or span.start / word_bits <= column < next {
        any word in words { word.column == column }
      }
    }
}

// Where the first `count` words end.
spec fn reach_of(mask: [Word], count: Int) -> Int {
  if 0 < count <= mask.size { (mask[count - 1].column + 1) * word_bits } else { 0 }
}

proof fn next_word_adds(mask: [Word], at: Int, own: [Span], other: [Span], shared: u32) {
  require 0 <= at < mask.size, is_mask_of(mask, own)
  require overlap.has_shared_bits(shared, own, other, mask[at].column * word_bits)
  claim shared_between(own, other, 0, reach_of(mask, at + 1))
    == shared_between(own, other, 0, reach_of(mask, at)) + shared.count_ones()

  (done, start) = (reach_of(mask, at), mask[at].column * word_bits)
  prove every position in done..start { not includes(own, position) } by {
    is_in_mask(mask, own, position)
  }

  overlap.none_are_shared(own, other, done, start)
  overlap.bits_count_shared(shared, own, other, start)
}

proof fn is_in_mask(mask: [Word], issues: [Span], position: Int) {
  require is_mask_of(mask, issues), 0 <= position < word_bits << 32
  claim if includes(issues, position) {
    any word in mask { word.column == position / word_bits }
  }

  prove if includes(issues, position) { has_column(issues, u32(position / word_bits)) }
}

proof fn all_words_suffice(mask: [Word], own: [Span], other: [Span]) {
  require are_apart(own), end_of(own) <= u32.max_value(), is_mask_of(mask, own)
  claim shared_between(own, other, 0, reach_of(mask, mask.size)) == shared_issues(own, other)

  prove every span in own { span.end <= reach_of(mask, mask.size) } by {
    is_in_mask(mask, own, span.end - 1)
  }
}

spec fn is_tracked(scratch: Scratch, volumes: Int) -> Bool {
  scratch.counts.size == volumes.ceil_div(lanes)
    and scratch.is_touched.size == scratch.counts.size
    and every group in scratch.touched { group < scratch.counts.size }
    and every group, counts in scratch.counts {
      scratch.touched.count_of(group) == Int(scratch.is_touched[group])
        and (scratch.is_touched[group] or every k in 0..lanes { counts[k] == 0 })
    }
}

spec fn shared_below(holdings: [List<Span>], volume: Int, other: Int, end: Int) -> Int {
  opaque
  if 0 <= volume < holdings.size and 0 <= other < holdings.size {
    shared_between(holdings[volume], holdings[other], 0, end)
  } else {
    0
  }
}

spec fn are_counts_below(
  counts: [u32; lanes],
  group: Int,
  holdings: [List<Span>],
  volume: Int,
  end: Int,
) -> Bool {
  every k in 0..lanes {
    counts[k] == shared_below(holdings, volume, group * lanes + k, end)
  }
}

// A title has fewer than 2^32 issues, so a count never wraps.
proof fn lane_adds(
  mask: [Word],
  at: Int,
  holdings: [List<Span>],
  volume: Int,
  other: Int,
  bits: u32,
) {
  require 0 <= at < mask.size, 0 <= volume < holdings.size, is_mask_of(mask, holdings[volume])
  require are_apart(holdings[volume]), end_of(holdings[volume]) <= u32.max_value()
  require is_lane_of(bits, mask[at].column, other, holdings)
  claim shared_below(holdings, volume, other, reach_of(mask, at + 1))
    == shared_below(holdings, volume, other, reach_of(mask, at))
      + (bits & mask[at].bits).count_ones()
  claim shared_below(holdings, volume, other, reach_of(mask, at + 1)) <= u32.max_value()

  if not (0 <= other < holdings.size) { return }
  (own, theirs, end) = (holdings[volume], holdings[other], reach_of(mask, at + 1))
  next_word_adds(mask, at, own, theirs, bits & mask[at].bits)
  if end > end_of(own) { overlap.all_are_between(own, theirs, 0, end) }
}

spec fn are_final(counts: [u32; lanes], group: Int, holdings: [List<Span>], volume: Int) -> Bool {
  every k in 0..lanes {
    counts[k]
      == if group * lanes + k == volume {
        0
      } else {
        overlap.shared_by(holdings, volume, group * lanes + k)
      }
  }
}

proof fn skips_groups(
  found: [Overlap],
  volume: Int,
  holdings: [List<Span>],
  counts: [[u32; lanes]],
  from: Int,
  to: Int,
) {
  require 0 <= from <= to <= counts.size, are_overlaps(found, volume, holdings, from * lanes)
  require every group in from..to {
    are_final(counts[group], group, holdings, volume)
      and every k in 0..lanes { counts[group][k] == 0 }
  }

  claim are_overlaps(found, volume, holdings, to * lanes)

  prove every other in from * lanes..to * lanes {
    other == volume or overlap.shared_by(holdings, volume, other) == 0
  } by {
    prove counts[other / lanes][other % lanes] == 0
  }
}
