// The bytes that a volume is packed in, and why unpacking and sorting lose and repeat none.
part of depot

spec data Row { facts: Facts, header: Header }

spec fn Row.is_valid(self, shift: Shift) -> Bool {
  @facts.title >= 0
    and @header.title == @facts.title % (1 << shift)
    and 0 < @header.tenths == @facts.tenths
    and @header.barcode_size == @facts.barcode.size
    and 0 < @header.span_count == @facts.issues.size
    and are_flags_of(@header.flags, @facts)
    and every span in @facts.issues { span.end <= u32.max_value() }
}

spec fn are_flags_of(flags: u8, facts: Facts) -> Bool {
  flags == Int(facts.has_simple_barcode) * 8 + Int(facts.must_stay) * 4 + Int(facts.grade)
}

spec fn Row.bytes(self) -> [u8] {
  opaque

  claim result.size > 0

  @header.bytes() + @facts.barcode + spans_bytes(@facts.issues)
}

spec fn Header.is_short(self) -> Bool {
  @title < 1 << 8
    and @branch < 1 << 12
    and @tenths < 1 << 14
    and @barcode_size < 1 << 6
    and @span_count < 1 << 4
}

spec fn Header.bytes(self) -> [u8] {
  opaque

  claim result.size == if @is_short() { 6 } else { longest_header }

  if @is_short() {
    low = @title + (@barcode_size << 8) + (@span_count << 14) + (Int(@tenths) << 18)
    return u32(low).le_bytes() + u16((Int(@branch) << 4) + (@flags & 15)).le_bytes()
  }

  [u8(0); 6]
    + u64(@title).le_bytes()
    + @branch.le_bytes()
    + @tenths.le_bytes()
    + u64(@barcode_size).le_bytes()
    + u64(@span_count).le_bytes()
    + [@flags]
}

spec fn span_bytes(span: Span) -> [u8] {
  opaque
  if span.start < 1 << 17 and span.end - span.start < 1 << 7 {
    return u32((span.start << 7) + (span.end - span.start)).le_bytes()[..3]
  }

  [u8(0); 3] + u32.wrap(span.start).le_bytes() + u32.wrap(span.end).le_bytes()
}

spec fn spans_bytes(spans: [Span]) -> [u8] { spans.flat_map(span => span_bytes(span)) }

spec fn packed(rows: [Row]) -> [u8] { rows.flat_map(row => row.bytes()) }

spec fn rows_in(rows: [Row], shift: Shift, group: Int) -> [Row] {
  rows.filter(row => row.facts.title / (1 << shift) == group)
}

// Whether part k of `records`, for each k, has the bytes of row k.
spec fn are_laid_out(records: [u8], ends: [Size], rows: [Row]) -> Bool {
  ends.size == rows.size + 1 and ends[rows.size] <= records.size and every at, row in rows {
    ends[at] <= ends[at + 1] <= ends[rows.size] and records[ends[at]..ends[at + 1]] == row.bytes()
  }
}

spec fn rows_at(rows: [Row], positions: [Int]) -> [Row] {
  require every at in positions { 0 <= at < rows.size }
  claim result.size == positions.size and every k, at in positions { result[k] == rows[at] }

  last = positions.last() else return []
  rows_at(rows, positions[..positions.size - 1]) + [rows[last]]
}

proof fn stretch_is_packed(records: [u8], ends: [Size], rows: [Row], low: Int, high: Int) {
  require are_laid_out(records, ends, rows), 0 <= low <= high <= rows.size
  decreases high
  claim ends[low] <= ends[high] <= records.size
    and records[ends[low]..ends[high]] == packed(rows[low..high])

  if low < high { stretch_is_packed(records, ends, rows, low, high - 1) }
}

proof fn positions_give_group(rows: [Row], groups: [Size], shift: Shift, group: Int, count: Int) {
  require 0 <= count <= rows.size == groups.size
  require every at, row in rows { groups[at] == row.facts.title / (1 << shift) }
  claim rows_at(rows, positions_of(groups, group, count)) == rows_in(rows[..count], shift, group)

  if count > 0 { positions_give_group(rows, groups, shift, group, count - 1) }
}

spec fn Entry.is_for(self, facts: Facts, spans: [Span], shift: Shift) -> Bool {
  @title == facts.title % (1 << shift)
    and @barcode == facts.barcode
    and @first_span + @span_count <= spans.size
    and spans[@first_span..@first_span + @span_count] == facts.issues
    and @width == facts.tenths
    and are_flags_of(@flags, facts)
}

spec fn are_entries_for(entries: [Entry], listed: [Facts], spans: [Span], shift: Shift) -> Bool {
  entries.size == listed.size
    and every at, entry in entries { entry.is_for(listed[at], spans, shift) }
}

spec fn in_group(listed: [Facts], shift: Shift, group: Int) -> [Facts] {
  listed.filter(facts => facts.title / (1 << shift) == group)
}

spec fn is_listed_at(volume: Volume, listed: [Facts], index: Int) -> Bool {
  0 <= index < listed.size and facts_of(listed[index].title, volume) == listed[index]
}

proof fn title_is_whole(
  volumes: [Volume],
  order: [Int],
  listed: [Facts],
  titles: [Size],
  first: Int,
  title: Int,
) {
  require volumes.size == order.size,
    every k, each in volumes { is_listed_at(each, listed, order[k]) }
  require titles.size == listed.size, every k, facts in listed { facts.title == first + titles[k] }
  require is_permutation(order, positions_of(titles, title, titles.size))
  claim are_volumes_of(volumes, first + title, listed)

  positions = positions_of(titles, title, titles.size)
  prove volumes.map(volume => facts_of(first + title, volume))
    == order.map(index => facts_at(listed, index))
  permutation_map(order, positions, index => facts_at(listed, index))
  positions_give_title(listed, titles, first, title, titles.size)
}

spec fn facts_at(listed: [Facts], index: Int) -> Facts {
  listed.get(index) else Facts {
    title: 0,
    barcode: [],
    issues: [],
    grade: :poor,
    tenths: 0,
    must_stay: false,
    has_simple_barcode: false,
  }
}

proof fn positions_give_title(listed: [Facts], titles: [Size], first: Int, title: Int, count: Int) {
  require 0 <= count <= titles.size == listed.size,
    every k, facts in listed { facts.title == first + titles[k] }
  claim positions_of(titles, title, count).map(index => facts_at(listed, index))
    == listed[..count].filter(facts => facts.title == first + title)

  if count > 0 {
    positions_give_title(listed, titles, first, title, count - 1)
  }
}

proof fn first_is_next(records: [u8], at: Int, end: Int, rows: [Row]) {
  require 0 <= at <= end <= records.size,
    records[at..end] == packed(rows),
    at < end or rows.size > 0
  claim rows.size > 0 and at + rows[0].bytes().size <= end
  claim appears_at(records, rows[0].bytes(), at)
    and records[at + rows[0].bytes().size..end] == packed(rows[1..])

  prove packed(rows) == rows[0].bytes() + packed(rows[1..])
}

proof fn rows_give_group(rows: [Row], shift: Shift, group: Int) {
  claim rows_in(rows, shift, group).map(row => row.facts)
    == in_group(rows.map(row => row.facts), shift, group)
}

spec fn has_title(order: [Int], starts: [Size], titles: [Size], title: Int) -> Bool {
  0 <= title < starts.size - 1
    and starts[title] <= starts[title + 1] <= order.size
    and is_permutation(
      order[starts[title]..starts[title + 1]],
      positions_of(titles, title, titles.size),
    )
}

spec fn are_buckets_of(buckets: [Size], first_buckets: [Size], titles: [Size]) -> Bool {
  buckets.size == titles.size
    and every later, first in first_buckets {
      every earlier in 0..later { first_buckets[earlier] <= first }
    }
    and every at, title in titles {
      title + 1 < first_buckets.size
        and first_buckets[title] <= buckets[at] < first_buckets[title + 1]
    }
}

proof fn buckets_hold_title(
  dealt: ordering.Order,
  buckets: [Size],
  first_buckets: [Size],
  titles: [Size],
  title: Int,
) {
  require 0 <= title < first_buckets.size - 1, are_buckets_of(buckets, first_buckets, titles)
  require dealt.is_of(buckets, first_buckets[first_buckets.size - 1])
  claim is_permutation(
    dealt.positions[dealt.starts[first_buckets[title]]..dealt.starts[first_buckets[title + 1]]],
    positions_of(titles, title, titles.size),
  )

  (low, high) = (first_buckets[title], first_buckets[title + 1])
  (placed, wanted) = (
    dealt.positions[dealt.starts[low]..dealt.starts[high]],
    positions_of(titles, title, titles.size),
  )
  prove every position in placed + wanted {
    placed.count_of(position) == wanted.count_of(position)
  } by {
    ordering.each_is_placed_once(
      dealt,
      buckets,
      first_buckets[first_buckets.size - 1],
      low,
      high,
      position,
    )
    ordering.is_listed_once(titles, title, titles.size, position)
  }
}
