// All the depot's volumes, packed into about 10 bytes each besides their barcodes.
//
// Rows come in any order, and are packed a piece of the file at a time. Within a piece, they're
// arranged by group, which is a few consecutive titles. A group is then unpacked from all the
// pieces just before it's needed, and is small enough to stay in the cache while it's worked on.
part proofs/depot

import ./numbering { Span }
import ./ordering { order_by_key, positions_of }
import ./put { wrote }
import ./volume { Grade, Journal, Millimeters, Title, Volume }

const most_groups = 1024

// A group has `1 << group_shift` titles.
type Shift = Int where 0 <= it < 56

fn group_shift(titles: Size) -> Shift { (max(titles - 1, 0) / most_groups).bit_width() }

// All that a plan depends on in one row of the volumes file. `title` is a position among the
// journals.
pub spec data Facts {
  title: Int,
  barcode: List<u8>,
  issues: List<Span>,
  grade: Grade,
  tenths: Int,
  must_stay: Bool,
  has_simple_barcode: Bool,
}

pub spec fn facts_of(title: Int, volume: Volume) -> Facts {
  Facts {
    title,
    barcode: volume.barcode,
    issues: volume.issues,
    grade: volume.grade,
    tenths: volume.width.units,
    must_stay: volume.must_stay,
    has_simple_barcode: volume.has_simple_barcode,
  }
}

// The records of group g are at `records[starts[g]..starts[g + 1]]`. They number their branches by
// the piece's own list.
pub type Piece {
  shift: Shift,
  records: List<u8>,
  starts: List<Size>,
  branches: List<Text>,
  rows: ProofOnly<List<Row>>,
}
  claim every row in @rows { row.is_valid(@shift) }
  claim every group in 0..@starts.size - 1 {
    @starts[group] <= @starts[group + 1] <= @records.size
      and @records[@starts[group]..@starts[group + 1]] == packed(rows_in(@rows, @shift, group))
  }

pub spec fn Piece.listed(self) -> [Facts] { @rows.map(row => row.facts) }

// Collects the volumes of one piece.
pub type Packer {
  shift: Shift,
  group_count: Size,
  records: List<u8> = [],
  ends: List<Size> = [0],  // Record k is at `records[ends[k]..ends[k + 1]]`.
  groups: List<Size> = [],
  branches: Map<Text, u32> = Map(),
  rows: ProofOnly<List<Row>> = proof_only([]),
}
  claim are_laid_out(@records, @ends, @rows) and @groups.size == @rows.size
  claim every at, row in @rows {
    row.is_valid(@shift) and @groups[at] == row.facts.title / (1 << @shift)
  }

// The volumes that have been added.
pub spec fn Packer.listed(self) -> [Facts] { @rows.map(row => row.facts) }

pub fn Packer.new(titles: Size, expected_rows: Size = 0) -> Packer {
  claim result.listed().is_empty()

  shift = group_shift(titles)
  var packer = Packer { shift, group_count: titles.ceil_div(1 << shift) }
  packer.records.reserve(32 * expected_rows)
  packer.ends.reserve(expected_rows)
  packer.groups.reserve(expected_rows)
  packer
}

pub fn Packer.count(self) -> Size { @groups.size }

// Returns the number that stands for this branch in a volume that's passed to `add`.
pub fn Packer.branch_number(edit self, name: Str) -> u32 {
  claim @listed() == old @listed()

  @branches.get_or_insert(name, u32(@branches.size))
}

// A record is a header, the barcode and the spans. This is all of a header.
type Header {
  title: Size,
  branch: u32,
  tenths: u32,
  barcode_size: Size,
  span_count: Size,
  flags: u8,
}

// These are the bits of a volume's flags. The lowest two are its grade's position in `Grade.all`.
const grade_mask = 0b0011
const must_stay_flag = 0b0100
const simple_barcode_flag = 0b1000
const flags_mask = 0b1111

// A header takes 6 bytes and a span 3, unless a number is too large for its bits. Then those bytes
// are zero, as a width or a span's size never is, and all the numbers follow in full.
const longest_header = 6 + 33
const longest_span = 3 + 8

pub inline fn Packer.add(edit self, title: Size, volume: Volume) {
  claim @listed() == old @listed() + [facts_of(title, volume)]

  start = @ends[@ends.size - 1]
  room = longest_header + volume.barcode.size + longest_span * volume.issues.size
  put.make_room(edit @records, start + room + put.padding)

  header = Header {
    title: title & ((1 << @shift) - 1),
    branch: volume.branch,
    tenths: u32(volume.width.units),
    barcode_size: volume.barcode.size,
    span_count: volume.issues.size,
    flags: u8(
      Int(volume.has_simple_barcode) * simple_barcode_flag
        + Int(volume.must_stay) * must_stay_flag
        + Int(volume.grade)
    ),
  }

  spec row = Row { facts: facts_of(title, volume), header }
  prove row.is_valid(@shift) and title >> @shift == title / (1 << @shift)
  @ends.push(put_record(edit @records, start, header, volume, proof_only(row)))
  @groups.push(title >> @shift)
  @rows = proof_only(@rows + [row])
}

inline fn put_record(
  edit out: [u8],
  start: Size,
  header: Header,
  volume: Volume,
  row: ProofOnly<Row>,
) -> Size {
  proved require row.header == header,
    row.facts.barcode == volume.barcode,
    row.facts.issues == volume.issues
  claim wrote(old out, out, start, result, row.bytes())

  var at = put.bytes(edit out, put_header(edit out, start, header), volume.barcode)
  for done, span in volume.issues {
    invariant wrote(
      old out,
      out,
      start,
      at,
      header.bytes() + volume.barcode + spans_bytes(volume.issues[..done]),
    )

    at = put_span(edit out, at, span)
  }

  at
}

inline fn put_header(edit out: [u8], at: Size, header: Header) -> Size {
  claim wrote(old out, out, at, result, header.bytes())

  Header { title, branch, tenths, barcode_size, span_count, flags } = header
  edit bytes = out[at..at + longest_header]
  if title < 1 << 8
      and branch < 1 << 12
      and tenths < 1 << 14
      and barcode_size < 1 << 6
      and span_count < 1 << 4 {
    low = title + (barcode_size << 8) + (span_count << 14) + (Int(tenths) << 18)
    bytes.store_le32(0, u32(low))
    bytes.store_le16(4, u16((Int(branch) << 4) + (flags & flags_mask)))
    return at + 6
  }

  bytes.store_le64(0, 0)
  bytes.store_le64(6, u64(title))
  bytes.store_le32(14, branch)
  bytes.store_le32(18, tenths)
  bytes.store_le64(22, u64(barcode_size))
  bytes.store_le64(30, u64(span_count))
  bytes[38] = flags
  at + longest_header
}

inline fn read_header(records: [u8], edit at: Size) -> Header {
  claim every header: Header {
    if header.tenths > 0 and header.flags < 16 and appears_at(records, header.bytes(), old at) {
      result == header and at == old at + header.bytes().size
    }
  }

  bytes = records[at..at + longest_header]
  (low, high) = (bytes.load_le32(0), bytes.load_le16(4))
  if low != 0 {
    at += 6
    return Header {
      title: low & 0xff,
      branch: high >> 4,
      tenths: low >> 18,
      barcode_size: (low >> 8) & 63,
      span_count: (low >> 14) & 15,
      flags: u8(high & flags_mask),
    }
  }

  at += longest_header
  Header {
    title: Int(bytes.load_le64(6)),
    branch: bytes.load_le32(14),
    tenths: bytes.load_le32(18),
    barcode_size: Int(bytes.load_le64(22)),
    span_count: Int(bytes.load_le64(30)),
    flags: bytes[38],
  }
}

inline fn put_span(edit out: [u8], at: Size, span: Span) -> Size {
  claim wrote(old out, out, at, result, span_bytes(span))

  edit bytes = out[at..at + longest_span]
  if span.start < 1 << 17 and span.end - span.start < 1 << 7 {
    bytes.store_le32(0, u32((span.start << 7) + (span.end - span.start)))
    return at + 3
  }

  bytes.store_le32(0, 0)
  bytes.store_le32(3, u32(span.start))
  bytes.store_le32(7, u32(span.end))
  at + longest_span
}

inline fn read_span(records: [u8], edit at: Size) -> Span {
  claim every span: Span {
    if span.end <= u32.max_value() and appears_at(records, span_bytes(span), old at) {
      result == span and at == old at + span_bytes(span).size
    }
  }

  bytes = records[at..at + longest_span]
  short = Int(bytes.load_le32(0) & 0xff_ffff)
  if (short & 127) != 0 {
    at += 3
    return Span { start: short >> 7, end: (short >> 7) + (short & 127) }
  }

  at += longest_span
  Span { start: bytes.load_le32(3), end: bytes.load_le32(7) }
}

pub simd fn Packer.finish(self) -> Piece {
  claim result.listed() == @listed()

  order = order_by_key(@groups, @group_count)
  prove every at in 0..@rows.size { 0 <= order.positions[at] < @rows.size } by {
    ordering.each_has_a_place(order, @groups, @group_count, at)
  }

  spec sorted = rows_at(@rows, order.positions)
  size = @ends[@ends.size - 1]
  var records = List.filled(size + put.padding, u8(0)), at: Size = 0
  var placed = List<Size>.filled(@groups.size + 1, 0)
  for rank, row in order.positions {
    invariant placed.size == @rows.size + 1 and placed[rank] == at
    invariant are_laid_out(records, placed[..rank + 1], sorted[..rank])

    at = put.padded(edit records, at, @records, @ends[row], @ends[row + 1])
    placed[rank + 1] = at
  }

  starts = order.starts.map(rank => placed[rank])
  prove every group in 0..@group_count {
    starts[group] <= starts[group + 1] <= records.size
      and records[starts[group]..starts[group + 1]] == packed(rows_in(@rows, @shift, group))
  } by {
    stretch_is_packed(records, placed, sorted, order.starts[group], order.starts[group + 1])
    prove sorted[order.starts[group]..order.starts[group + 1]]
      == rows_at(@rows, positions_of(@groups, group, @rows.size))
    positions_give_group(@rows, @groups, @shift, group, @rows.size)
  }

  Piece { shift: @shift, records, starts, branches: @branches.keys(), rows: @rows }
}

// `branch_numbers` has, for each piece, the positions of its own branches among the depot's.
pub type Depot {
  pub readonly journals: List<Journal>,
  pub readonly branches: List<Text>,
  pieces: List<Piece>,
  branch_numbers: List<List<u32>>,
} where pieces.all(piece => piece.shift == group_shift(journals.size))

pub spec fn listed_in(pieces: [Piece]) -> [Facts] { pieces.flat_map(piece => piece.listed()) }

pub spec fn Depot.listed(self) -> [Facts] { listed_in(@pieces) }

pub fn Depot.new(take journals: List<Journal>, take pieces: List<Piece>) -> Depot {
  claim result.journals == old journals and result.listed() == listed_in(old pieces)

  var branches = Map<Text, u32>(), branch_numbers = List<List<u32>>()
  for piece in pieces {
    branch_numbers.push(
      piece.branches.map(name => branches.get_or_insert(name, u32(branches.size)))
    )
  }

  Depot { journals, branches: branches.keys(), pieces, branch_numbers }
}

pub fn Depot.groups(self) -> List<Size> {
  claim every at, group in result { group == at }
  claim result.size << group_shift(@journals.size) >= @journals.size

  List<Size>.filled_by(@journals.size.ceil_div(1 << group_shift(@journals.size)), group => group)
}

// The number of bytes that a group's volumes are packed in.
pub fn Depot.packed_size(self, group: Size) -> Int {
  @pieces.sum(piece => piece.starts[group + 1] - piece.starts[group])
}

// A volume as it's unpacked. Its issues are a range of the group's spans.
type Entry {
  title: Size,
  extent: u64,  // Its start and then its end, to sort by.
  barcode: [u8],
  first_span: Size,
  span_count: u32,
  width: u32,
  branch: u32,
  flags: u8,
}

// Whether these are just the volumes that were listed under this title, each once.
pub spec fn are_volumes_of(volumes: [Volume], title: Int, listed: [Facts]) -> Bool {
  is_permutation(
    volumes.map(volume => facts_of(title, volume)),
    listed.filter(facts => facts.title == title),
  )
}

// Calls `visit` with each title of the group, in order. The order of the rows makes no difference.
pub fn Depot.each_title<E>(self, group: Size, visit: fn(Title) fails E) {
  spec first_title = group << group_shift(@journals.size)
  spec next_group = (group + 1) << group_shift(@journals.size)
  claim before show(_, number, _) { number == first_title + show.calls.size }
  claim if succeeds {
    first_title + show.calls.size == min(next_group, @journals.size)
  }

  claim before show(_, number, title) {
    number < @journals.size
      and title.name == @journals[number].name
      and title.numbering == @journals[number].numbering
      and title.partner_copies == @journals[number].partner_copies
      and are_volumes_of(title.volumes, number, @listed())
  }

  shift = group_shift(@journals.size)
  first = group << shift
  journals = @journals[first..min((group + 1) << shift, @journals.size)]

  var spans = List<Span>()
  entries = @unpack(group, edit spans)
  spec listed = in_group(@listed(), shift, group)
  prove first == group * (1 << shift) and journals.size <= 1 << shift
  (volumes, title_starts) = sorted_volumes(
    entries,
    spans,
    journals,
    proof_only(listed),
    proof_only(shift),
    proof_only(group),
  )
  for at, journal in journals {
    show(visit, first + at, Title {
      name: journal.name,
      numbering: journal.numbering,
      partner_copies: journal.partner_copies,
      volumes: volumes[title_starts[at]..title_starts[at + 1]],
    })
  }
}

// Claims can name this function's calls, but not those of `visit`.
inline fn show<E>(visit: fn(Title) fails E, _number: Size, title: Title) { visit(title) }

fn sorted_volumes(
  take entries: List<Entry>,
  spans: [Span],
  journals: [Journal],
  listed: ProofOnly<List<Facts>>,
  shift: ProofOnly<Shift>,
  group: ProofOnly<Size>,
) -> (List<Volume>, List<Size>) {
  proved require are_entries_for(entries, listed, spans, shift)
  proved require every facts in listed { facts.title >= 0 and facts.title / (1 << shift) == group }
  claim result.1.size == journals.size + 1
  claim every at in 0..journals.size {
    result.1[at] <= result.1[at + 1] <= result.0.size
      and are_volumes_of(
        result.0[result.1[at]..result.1[at + 1]],
        group * (1 << shift) + at,
        listed,
      )
  }

  (order, title_starts) = sort_entries(entries, journals)
  var volumes = List<Volume>()
  volumes.reserve(order.size)
  for at, index in order {
    invariant volumes.size == at
      and every k, each in volumes { is_listed_at(each, listed, order[k]) }

    volumes.push(entries[index].volume(spans, proof_only(listed[index]), shift))
  }

  spec titles = entries.map(entry => entry.title)
  prove every at in 0..journals.size {
    are_volumes_of(
      volumes[title_starts[at]..title_starts[at + 1]],
      group * (1 << shift) + at,
      listed,
    )
  } by {
    (low, high) = (title_starts[at], title_starts[at + 1])
    title_is_whole(volumes[low..high], order[low..high], listed, titles, group * (1 << shift), at)
  }

  (volumes, title_starts)
}

inline fn Entry.volume(
  self,
  spans: [Span],
  facts: ProofOnly<Facts>,
  shift: ProofOnly<Shift>,
) -> Volume {
  proved require @is_for(facts, spans, shift)
  claim facts_of(facts.title, result) == facts

  Volume {
    barcode: @barcode,
    branch: @branch,
    issues: spans[@first_span..@first_span + @span_count],
    grade: Grade.all[@flags & grade_mask],
    width: Millimeters.units(@width),
    must_stay: (@flags & must_stay_flag) != 0,
    has_simple_barcode: (@flags & simple_barcode_flag) != 0,
  }
}

fn Depot.unpack(self, group: Size, edit spans: List<Span>) -> List<Entry> {
  from self

  spec shift = group_shift(@journals.size)
  claim are_entries_for(result, in_group(@listed(), shift, group), spans, shift)
  claim every facts in @listed() { facts.title >= 0 }

  var entries = List<Entry>(), size = 0
  for piece in @pieces {
    for at in piece.starts[group]..piece.starts[group + 1] by 64 { piece.records.prefetch(at) }
    size += piece.starts[group + 1] - piece.starts[group]
  }

  entries.reserve(size / 16)
  spans.reserve(size / 16)
  for number, piece in @pieces {
    invariant are_entries_for(
      entries,
      in_group(listed_in(@pieces[..number]), shift, group),
      spans,
      shift,
    )

    spec before = in_group(listed_in(@pieces[..number]), shift, group)
    spec rows = rows_in(piece.rows, shift, group)
    spec var done = 0
    (records, branch_numbers) = (piece.records[..], @branch_numbers[number][..])
    var at = piece.starts[group]
    end = piece.starts[group + 1]
    while at < end {
      // What's left to read is just the rows that are still to come.
      invariant 0 <= done <= rows.size and at <= end and records[at..end] == packed(rows[done..])
      invariant are_entries_for(entries, before + rows[..done].map(row => row.facts), spans, shift)

      proof first_is_next(records, at, end, rows[done..])
      entries.push(
        read_entry(
          records,
          edit at,
          edit spans,
          branch_numbers,
          proof_only(rows[done]),
          proof_only(shift),
        )
      )
      spec done += 1
    }

    proof rows_give_group(piece.rows, shift, group)
  }

  entries
}

inline fn read_entry(
  records: [u8],
  edit at: Size,
  edit spans: List<Span>,
  branch_numbers: [u32],
  row: ProofOnly<Row>,
  shift: ProofOnly<Shift>,
) -> Entry {
  from records

  proved require row.is_valid(shift), appears_at(records, row.bytes(), at)
  claim at == old at + row.bytes().size and spans == old spans + row.facts.issues
  claim result.is_for(row.facts, spans, shift)

  spec issues = row.facts.issues
  header = read_header(records, edit at)
  barcode = records[at..at + header.barcode_size]
  at += header.barcode_size

  first_span = spans.size
  read_spans(records, edit at, header.span_count, edit spans, proof_only(issues))
  Entry {
    title: header.title,
    extent: (u64(u32(spans[first_span].start)) << 32) | u32(spans[spans.size - 1].end),
    barcode,
    first_span,
    span_count: u32(header.span_count),
    width: header.tenths,
    branch: branch_numbers[header.branch],
    flags: header.flags,
  }
}

inline fn read_spans(
  records: [u8],
  edit at: Size,
  count: Size,
  edit spans: List<Span>,
  issues: ProofOnly<List<Span>>,
) {
  proved require count == issues.size, appears_at(records, spans_bytes(issues), at)
  proved require every span in issues { span.end <= u32.max_value() }
  claim at == old at + spans_bytes(issues).size and spans == old spans + issues

  for done in 0..count {
    invariant spans == old spans + issues[..done]
      and at == old at + spans_bytes(issues[..done]).size

    prove spans_bytes(issues)
      == spans_bytes(issues[..done]) + span_bytes(issues[done]) + spans_bytes(issues[done + 1..])
    spans.push(read_span(records, edit at))
  }
}

// Returns the entries' positions in order of title, extent and barcode, and where each title
// starts. They're dealt into buckets by their first issues, which leaves very few to compare.
fn sort_entries(entries: [Entry], journals: [Journal]) -> (List<Int>, List<Size>) {
  spec titles = entries.map(entry => entry.title)
  claim result.1.size == journals.size + 1 and result.0.size == entries.size
  claim every title in 0..journals.size { has_title(result.0, result.1, titles, title) }

  (buckets, first_buckets) = find_buckets(entries, journals)
  dealt = order_by_key(buckets, first_buckets[journals.size])
  title_starts = first_buckets.map(bucket => dealt.starts[bucket])
  prove every title in 0..journals.size {
    has_title(dealt.positions, title_starts, titles, title)
  } by {
    buckets_hold_title(dealt, buckets, first_buckets, titles, title)
  }

  prove every later, start in title_starts {
    every earlier in 0..later { title_starts[earlier] <= start }
  }

  starts = dealt.starts[..]
  var order = take dealt.positions
  for title in 0..journals.size {
    invariant order.size == entries.size
    invariant every each in 0..journals.size { has_title(order, title_starts, titles, each) }

    (low, high) = (title_starts[title], title_starts[title + 1])
    spec before = order
    sort_buckets(edit order[low..high], entries, buckets, starts, low)
    prove every each in 0..journals.size {
      each == title
        or order[title_starts[each]..title_starts[each + 1]]
          == before[title_starts[each]..title_starts[each + 1]]
    }
  }

  (order, title_starts)
}

// Returns each entry's bucket, and where each title's buckets start.
inline fn find_buckets(entries: [Entry], journals: [Journal]) -> (List<Size>, List<Size>) {
  claim result.1.size == journals.size + 1
  claim are_buckets_of(result.0, result.1, entries.map(entry => entry.title))

  issue_count = journals.sum(journal => journal.numbering.issue_count)
  coarseness = (issue_count / (4 * entries.size + 1)).bit_width()
  var first_buckets: List<Size> = [0]
  for at, journal in journals {
    invariant first_buckets.size == at + 1 and are_buckets_of([], first_buckets, [])

    first_buckets.push(first_buckets[at] + (journal.numbering.issue_count >> coarseness) + 1)
  }

  buckets = entries.map(entry => {
    bucket = Size(first_buckets[entry.title] + (Int(entry.extent >> 32) >> coarseness))
    if bucket >= first_buckets[entry.title + 1] { panic("a volume only has published issues") }
    bucket
  })

  (buckets, first_buckets)
}

// `order` is whole buckets, from the place `low` on.
inline fn sort_buckets(
  edit order: [Int],
  entries: [Entry],
  buckets: [Size],
  starts: [Size],
  low: Size,
) {
  claim is_permutation(order, old order)

  var at = 1
  while at < order.size {
    bucket = buckets[order[at]]
    if bucket == buckets[order[at - 1]] {
      end = starts[bucket + 1] - low
      sort_bucket(edit order[at - 1..end], entries)
      at = end
    }

    at += 1
  }
}

inline fn sort_bucket(edit order: [Int], entries: [Entry]) {
  claim is_permutation(order, old order)

  if order.size > 16 {
    order.sort_with((a, b) => entries[a].is_before(entries[b]))
    return
  }

  for next in 1..order.size {
    moving = order[next]
    var at = next
    while at > 0 and entries[moving].is_before(entries[order[at - 1]]) {
      invariant 0 <= at <= next and is_permutation(order.with_item_at(at, moving), old order)

      order[at] = order[at - 1]
      at -= 1
    }

    order[at] = moving
  }
}

inline fn Entry.is_before(self, other: Entry) -> Bool {
  if @extent == other.extent { @barcode.less(other.barcode) } else { @extent < other.extent }
}
