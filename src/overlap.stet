// What it means for two volumes to share issues. Both kinds of mask are proved against this.
import ./numbering { Span, are_apart, end_of, includes }

// Another volume, and the number of issues that it shares with the one being compared.
pub data Overlap { other: Size, shared: u32 }

// Counts the issues that are in both, one position at a time. The spans are in order.
pub spec fn shared_issues(own: [Span], other: [Span]) -> Int {
  shared_between(own, other, 0, end_of(own))
}

pub spec fn issues_in(own: [Span]) -> Int { shared_issues(own, own) }

// The same, for two of a title's volumes. Lanes past the last volume share nothing.
pub spec fn shared_by(holdings: [List<Span>], volume: Int, other: Int) -> Int {
  opaque

  claim result >= 0 and (other < holdings.size or result == 0)

  if not (0 <= volume < holdings.size and 0 <= other < holdings.size) { return 0 }
  shared_issues(holdings[volume], holdings[other])
}

pub spec fn shared_between(own: [Span], other: [Span], start: Int, end: Int) -> Int {
  claim 0 <= result <= max(end - start, 0)

  range_list(start, end).count(position => includes(own, position) and includes(other, position))
}

// Whether `bits` has just the issues that are in both, among the 32 from `start` on.
pub spec fn has_shared_bits(bits: u32, own: [Span], other: [Span], start: Int) -> Bool {
  every k in 0..32 {
    has_bit(bits, k) == (includes(own, start + k) and includes(other, start + k))
  }
}

pub proof fn bits_count_shared(bits: u32, own: [Span], other: [Span], start: Int) {
  require has_shared_bits(bits, own, other, start)
  claim bits.count_ones() == shared_between(own, other, start, start + 32)

  low_bits_count_shared(bits, own, other, start, 32)
}

proof fn low_bits_count_shared(bits: u32, own: [Span], other: [Span], start: Int, count: Int) {
  require has_shared_bits(bits, own, other, start), 0 <= count <= 32
  claim low_ones(bits, count) == shared_between(own, other, start, start + count)

  if count == 0 { return }
  low_bits_count_shared(bits, own, other, start, count - 1)
  one_more_bit(bits, count)
}

spec fn low_ones(bits: u32, count: Int) -> Int {
  require 0 <= count <= 32

  (u64(bits) & ((u64(1) <<% count) -% 1)).count_ones()
}

proof fn one_more_bit(bits: u32, count: Int) {
  require 1 <= count <= 32
  claim low_ones(bits, count) == low_ones(bits, count - 1) + Int(has_bit(bits, count - 1)) by bits
}

pub proof fn shared_adds_up(own: [Span], other: [Span], start: Int, middle: Int, end: Int) {
  require start <= middle <= end
  claim shared_between(own, other, start, end)
    == shared_between(own, other, start, middle) + shared_between(own, other, middle, end)
}

pub proof fn none_are_shared(own: [Span], other: [Span], start: Int, end: Int) {
  claim (shared_between(own, other, start, end) == 0)
    == every position in start..end { not (includes(own, position) and includes(other, position)) }
}

// It's enough to count over a stretch that has all of the first volume.
pub proof fn all_are_between(own: [Span], other: [Span], start: Int, end: Int) {
  require are_apart(own), 0 <= start <= end
  require every span in own { start <= span.start and span.end <= end }
  claim shared_issues(own, other) == shared_between(own, other, start, end)

  none_are_shared(own, other, 0, start)
  none_are_shared(own, other, end_of(own), end)
}

pub inline fn bits_between(low: Int, high: Int) -> u32 {
  require 0 <= low < high <= 32
  claim every k in 0..32 { has_bit(result, k) == (low <= k < high) }

  u32((u64(1) << high) - (u64(1) << low))
}

// How one volume's issues stand to those of another that it overlaps.
pub type Relation = same | contains | within | overlaps

pub table relation_of(shares_all_of_its_own: Bool, shares_all_of_the_other: Bool) -> Relation {
  true  | true  => :same
  false | true  => :contains
  true  | false => :within
  false | false => :overlaps
}

spec fn is_within(own: [Span], other: [Span]) -> Bool {
  every position in 0..end_of(own) {
    if includes(own, position) { includes(other, position) }
  }
}

pub spec fn relation_between(own: [Span], other: [Span]) -> Relation {
  opaque
  if is_within(own, other) {
    if is_within(other, own) { :same } else { :within }
  } else if is_within(other, own) {
    :contains
  } else {
    :overlaps
  }
}

// The counts are enough to tell whether one volume contains the other.
pub proof fn counts_give_relation(own: [Span], other: [Span]) {
  require are_apart(own), are_apart(other)
  claim relation_between(own, other) == relation_of(
    shared_issues(own, other) == issues_in(own),
    shared_issues(own, other) == issues_in(other),
  )

  end = max(end_of(own), end_of(other))
  all_are_between(own, other, 0, end)
  all_are_between(other, own, 0, end)
  all_are_shared(own, other, end_of(own))
  all_are_shared(other, own, end_of(other))
}

proof fn all_are_shared(own: [Span], other: [Span], end: Int) {
  claim shared_between(own, other, 0, end) <= shared_between(own, own, 0, end)
  claim (shared_between(own, other, 0, end) == shared_between(own, own, 0, end))
    == every position in 0..end {
      if includes(own, position) { includes(other, position) }
    }

  if end > 0 { all_are_shared(own, other, end - 1) }
}
