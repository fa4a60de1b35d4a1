// All the depot's volumes, packed into about 10 bytes each besides their barcodes.
//
// Rows come in any order, and are packed a piece of the file at a time. Within a piece, they're
// arranged by group, which is a few consecutive titles. A group is then unpacked from all the
// pieces just before it's needed, and is small enough to stay in the cache while it's worked on.
import ./numbering { Span }
import ./ordering { order_by_key, positions_of }
import ./put { wrote }
import ./volume { Grade, Journal, Millimeters, Title, Volume }

const most_groups = 1024

// A group has `1 << group_shift` titles.
type Shift = Int where 0 <= it < 56

fn group_shift(titles: Size) -> Shift { (max(titles - 1, 0) / most_groups).bit_width() }

// All that a plan depends on in one row of the volumes file. `title` is a position among the
// journals.
pub spec data Facts {
  title: Int,
  barcode: List<u8>,
  issues: List<Span>,
  grade: Grade,
  tenths: Int,
  must_stay: Bool,
  has_simple_barcode: Bool,
}

pub spec fn facts_of(title: Int, volume: Volume) -> Facts {
  Facts {
    title,
    barcode: volume.barcode,
    issues: volume.issues,
    grade: volume.grade,
    tenths: volume.width.units,
    must_stay: volume.must_stay,
    has_simple_barcode: volume.has_simple_barcode,
  }
}

spec data Row { facts: Facts, header: Header }

spec fn Row.is_valid(self, shift: Shift) -> Bool {
  @facts.title >= 0
    and @header.title == @facts.title % (1 << shift)
    and 0 < @header.tenths == @facts.tenths
    and @header.barcode_size == @facts.barcode.size
    and 0 < @header.span_count == @facts.issues.size
    and are_flags_of(@header.flags, @facts)
    and every span in @facts.issues { span.end <= u32.max_value() }
}

spec fn are_flags_of(flags: u8, facts: Facts) -> Bool {
  flags == Int(facts.has_simple_barcode) * 8 + Int(facts.must_stay) * 4 + Int(facts.grade)
}

spec fn Row.bytes(self) -> [u8] {
  opaque

  claim result.size > 0

  @header.bytes() + @facts.barcode + spans_bytes(@facts.issues)
}

spec fn Header.is_short(self) -> Bool {
  @title < 1 << 8
    and @branch < 1 << 12
    and @tenths < 1 << 14
    and @barcode_size < 1 << 6
    and @span_count < 1 << 4
}

spec fn Header.bytes(self) -> [u8] {
  opaque

  claim result.size == if @is_short() { 6 } else { longest_header }

  if @is_short() {
    low = @title + (@barcode_size << 8) + (@span_count << 14) + (Int(@tenths) << 18)
    return u32(low).le_bytes() + u16((Int(@branch) << 4) + (@flags & 15)).le_bytes()
  }

  [u8(0); 6]
    + u64(@title).le_bytes()
    + @branch.le_bytes()
    + @tenths.le_bytes()
    + u64(@barcode_size).le_bytes()
    + u64(@span_count).le_bytes()
    + [@flags]
}

spec fn span_bytes(span: Span) -> [u8] {
  opaque
  if span.start < 1 << 17 and span.end - span.start < 1 << 7 {
    return u32((span.start << 7) + (span.end - span.start)).le_bytes()[..3]
  }

  [u8(0); 3] + u32.wrap(span.start).le_bytes() + u32.wrap(span.end).le_bytes()
}

spec fn spans_bytes(spans: [Span]) -> [u8] { spans.flat_map(span => span_bytes(span)) }

spec fn packed(rows: [Row]) -> [u8] { rows.flat_map(row => row.bytes()) }

spec fn rows_in(rows: [Row], shift: Shift, group: Int) -> [Row] {
  rows.filter(row => row.facts.title / (1 << shift) == group)
}

// Whether part k of `records`, for each k, has the bytes of row k.
spec fn are_laid_out(records: [u8], ends: [Size], rows: [Row]) -> Bool {
  ends.size == rows.size + 1 and ends[rows.size] <= records.size and every at, row in rows {
    ends[at] <= ends[at + 1] <= ends[rows.size] and records[ends[at]..ends[at + 1]] == row.bytes()
  }
}

// The records of group g are at `records[starts[g]..starts[g + 1]]`. They number their branches by
// the piece's own list.
pub type Piece {
  shift: Shift,
  records: List<u8>,
  starts: List<Size>,
  branches: List<Text>,
  rows: ProofOnly<List<Row>>,
}
  claim every row in @rows { row.is_valid(@shift) }
  claim every group in 0..@starts.size - 1 {
    @starts[group] <= @starts[group + 1] <= @records.size
      and @records[@starts[group]..@starts[group + 1]] == packed(rows_in(@rows, @shift, group))
  }

pub spec fn Piece.listed(self) -> [Facts] { @rows.map(row => row.facts) }

// Collects the volumes of one piece.
pub type Packer {
  shift: Shift,
  group_count: Size,
  records: List<u8> = [],
  ends: List<Size> = [0],  // Record k is at `records[ends[k]..ends[k + 1]]`.
  groups: List<Size> = [],
  branches: Map<Text, u32> = Map(),
  rows: ProofOnly<List<Row>> = proof_only([]),
}
  claim are_laid_out(@records, @ends, @rows) and @groups.size == @rows.size
  claim every at, row in @rows {
    row.is_valid(@shift) and @groups[at] == row.facts.title / (1 << @shift)
  }

// The volumes that have been added.
pub spec fn Packer.listed(self) -> [Facts] { @rows.map(row => row.facts) }

pub fn Packer.new(titles: Size, expected_rows: Size = 0) -> Packer {
  claim result.listed().is_empty()

  shift = group_shift(titles)
  var packer = Packer { shift, group_count: titles.ceil_div(1 << shift) }
  packer.records.reserve(32 * expected_rows)
  packer.ends.reserve(expected_rows)
  packer.groups.reserve(expected_rows)
  packer
}

pub fn Packer.count(self) -> Size { @groups.size }

// Returns the number that stands for this branch in a volume that's passed to `add`.
pub fn Packer.branch_number(edit self, name: Str) -> u32 {
  claim @listed() == old @listed()

  @branches.get_or_insert(name, u32(@branches.size))
}

// A record is a header, the barcode and the spans. This is all of a header.
type Header {
  title: Size,
  branch: u32,
  tenths: u32,
  barcode_size: Size,
  span_count: Size,
  flags: u8,
}

// A header takes 6 bytes and a span 3, unless a number is too large for its bits. Then those bytes
// are zero, as a width or a span's size never is, and all the numbers follow in full.
const longest_header = 6 + 33
const longest_span = 3 + 8

pub inline fn Packer.add(edit self, title: Size, volume: Volume) {
  claim @listed() == old @listed() + [facts_of(title, volume)]

  start = @ends[@ends.size - 1]
  room = longest_header + volume.barcode.size + longest_span * volume.issues.size
  put.make_room(edit @records, start + room + put.padding)

  header = Header {
    title: title & ((1 << @shift) - 1),
    branch: volume.branch,
    tenths: u32(volume.width.units),
    barcode_size: volume.barcode.size,
    span_count: volume.issues.size,
    flags: u8(Int(volume.has_simple_barcode) * 8 + Int(volume.must_stay) * 4 + Int(volume.grade)),
  }

  spec row = Row { facts: facts_of(title, volume), header }
  prove row.is_valid(@shift) and title >> @shift == title / (1 << @shift)
  @ends.push(put_record(edit @records, start, header, volume, proof_only(row)))
  @groups.push(title >> @shift)
  @rows = proof_only(@rows + [row])
}

inline fn put_record(
  edit out: [u8],
  start: Size,
  header: Header,
  volume: Volume,
  row: ProofOnly<Row>,
) -> Size {
  proved require row.header == header,
    row.facts.barcode == volume.barcode,
    row.facts.issues == volume.issues
  claim wrote(old out, out, start, result, row.bytes())

  var at = put.bytes(edit out, put_header(edit out, start, header), volume.barcode)
  for done, span in volume.issues {
    invariant wrote(
      old out,
      out,
      start,
      at,
      header.bytes() + volume.barcode + spans_bytes(volume.issues[..done]),
    )

    at = put_span(edit out, at, span)
  }

  at
}

inline fn put_header(edit out: [u8], at: Size, header: Header) -> Size {
  claim wrote(old out, out, at, result, header.bytes())

  Header { title, branch, tenths, barcode_size, span_count, flags } = header
  edit bytes = out[at..at + longest_header]
  if title < 1 << 8
      and branch < 1 << 12
      and tenths < 1 << 14
      and barcode_size < 1 << 6
      and span_count < 1 << 4 {
    low = title + (barcode_size << 8) + (span_count << 14) + (Int(tenths) << 18)
    bytes.store_le32(0, u32(low))
    bytes.store_le16(4, u16((Int(branch) << 4) + (flags & 15)))
    return at + 6
  }

  bytes.store_le64(0, 0)
  bytes.store_le64(6, u64(title))
  bytes.store_le32(14, branch)
  bytes.store_le32(18, tenths)
  bytes.store_le64(22, u64(barcode_size))
  bytes.store_le64(30, u64(span_count))
  bytes[38] = flags
  at + longest_header
}

inline fn read_header(records: [u8], edit at: Size) -> Header {
  claim every header: Header {
    if header.tenths > 0 and header.flags < 16 and appears_at(records, header.bytes(), old at) {
      result == header and at == old at + header.bytes().size
    }
  }

  bytes = records[at..at + longest_header]
  (low, high) = (bytes.load_le32(0), bytes.load_le16(4))
  if low != 0 {
    at += 6
    return Header {
      title: low & 0xff,
      branch: high >> 4,
      tenths: low >> 18,
      barcode_size: (low >> 8) & 63,
      span_count: (low >> 14) & 15,
      flags: u8(high & 15),
    }
  }

  at += longest_header
  Header {
    title: Int(bytes.load_le64(6)),
    branch: bytes.load_le32(14),
    tenths: bytes.load_le32(18),
    barcode_size: Int(bytes.load_le64(22)),
    span_count: Int(bytes.load_le64(30)),
    flags: bytes[38],
  }
}

inline fn put_span(edit out: [u8], at: Size, span: Span) -> Size {
  claim wrote(old out, out, at, result, span_bytes(span))

  edit bytes = out[at..at + longest_span]
  if span.start < 1 << 17 and span.end - span.start < 1 << 7 {
    bytes.store_le32(0, u32((span.start << 7) + (span.end - span.start)))
    return at + 3
  }

  bytes.store_le32(0, 0)
  bytes.store_le32(3, u32(span.start))
  bytes.store_le32(7, u32(span.end))
  at + longest_span
}

inline fn read_span(records: [u8], edit at: Size) -> Span {
  claim every span: Span {
    if span.end <= u32.max_value() and appears_at(records, span_bytes(span), old at) {
      result == span and at == old at + span_bytes(span).size
    }
  }

  bytes = records[at..at + longest_span]
  short = Int(bytes.load_le32(0) & 0xff_ffff)
  if (short & 127) != 0 {
    at += 3
    return Span { start: short >> 7, end: (short >> 7) + (short & 127) }
  }

  at += longest_span
  Span { start: bytes.load_le32(3), end: bytes.load_le32(7) }
}

pub simd fn Packer.finish(self) -> Piece {
  claim result.listed() == @listed()

  order = order_by_key(@groups, @group_count)
  prove every at in 0..@rows.size { 0 <= order.positions[at] < @rows.size } by {
    ordering.each_has_a_place(order, @groups, @group_count, at)
  }

  spec sorted = rows_at(@rows, order.positions)
  size = @ends[@ends.size - 1]
  var records = List.filled(size + put.padding, u8(0)), at: Size = 0
  var placed = List<Size>.filled(@groups.size + 1, 0)
  for rank, row in order.positions {
    invariant placed.size == @rows.size + 1 and placed[rank] == at
    invariant are_laid_out(records, placed[..rank + 1], sorted[..rank])

    at = put.padded(edit records, at, @records, @ends[row], @ends[row + 1])
    placed[rank + 1] = at
  }

  starts = order.starts.map(rank => placed[rank])
  prove every group in 0..@group_count {
    starts[group] <= starts[group + 1] <= records.size
      and records[starts[group]..starts[group + 1]] == packed(rows_in(@rows, @shift, group))
  } by {
    stretch_is_packed(records, placed, sorted, order.starts[group], order.starts[group + 1])
    prove sorted[order.starts[group]..order.starts[group + 1]]
      == rows_at(@rows, positions_of(@groups, group, @rows.size))
    positions_give_group(@rows, @groups, @shift, group, @rows.size)
  }

  Piece { shift: @shift, records, starts, branches: @branches.keys(), rows: @rows }
}

spec fn rows_at(rows: [Row], positions: [Int]) -> [Row] {
  require every at in positions { 0 <= at < rows.size }
  claim result.size == positions.size and every k, at in positions { result[k] == rows[at] }

  last = positions.last() else return []
  rows_at(rows, positions[..positions.size - 1]) + [rows[last]]
}

proof fn stretch_is_packed(records: [u8], ends: [Size], rows: [Row], low: Int, high: Int) {
  require are_laid_out(records, ends, rows), 0 <= low <= high <= rows.size
  decreases high
  claim ends[low] <= ends[high] <= records.size
    and records[ends[low]..ends[high]] == packed(rows[low..high])

  if low < high { stretch_is_packed(records, ends, rows, low, high - 1) }
}

proof fn positions_give_group(rows: [Row], groups: [Size], shift: Shift, group: Int, count: Int) {
  require 0 <= count <= rows.size == groups.size
  require every at, row in rows { groups[at] == row.facts.title / (1 << shift) }
  claim rows_at(rows, positions_of(groups, group, count)) == rows_in(rows[..count], shift, group)

  if count > 0 { positions_give_group(rows, groups, shift, group, count - 1) }
}

// `branch_numbers` has, for each piece, the positions of its own branches among the depot's.
pub type Depot {
  pub readonly journals: List<Journal>,
  pub readonly branches: List<Text>,
  pieces: List<Piece>,
  branch_numbers: List<List<u32>>,
}

pub fn Depot.new(take journals: List<Journal>, take pieces: List<Piece>) -> Depot {
  var branches = Map<Text, u32>(), branch_numbers = List<List<u32>>()
  for edit piece in pieces {
    branch_numbers.push(
      piece.branches.take().map(name => branches.get_or_insert(name, u32(branches.size)))
    )
  }

  Depot { journals, branches: branches.keys(), pieces, branch_numbers }
}

pub fn Depot.groups(self) -> List<Size> {
  List<Size>.filled_by(@journals.size.ceil_div(1 << group_shift(@journals.size)), group => group)
}

// The number of bytes that a group's volumes are packed in.
pub fn Depot.packed_size(self, group: Size) -> Int {
  @pieces.sum(piece => piece.starts[group + 1] - piece.starts[group])
}

// A volume as it's unpacked. Its issues are a range of the group's spans.
type Entry {
  title: Size,
  extent: u64,  // Its start and then its end, to sort by.
  barcode: [u8],
  first_span: Size,
  span_count: u32,
  width: u32,
  branch: u32,
  flags: u8,
}

// Calls `visit` with each title of the group, in order. The order of the rows makes no difference.
pub fn Depot.each_title<E>(self, group: Size, visit: fn(Title) fails E) {
  shift = group_shift(@journals.size)
  journals = @journals[group << shift..min((group + 1) << shift, @journals.size)]

  var spans = List<Span>()
  entries = @unpack(group, edit spans)
  (volumes, title_starts) = sorted_volumes(entries, spans, journals)
  for at, journal in journals {
    visit(Title {
      name: journal.name,
      numbering: journal.numbering,
      volumes: volumes[title_starts[at]..title_starts[at + 1]],
    })
  }
}

fn sorted_volumes(
  take entries: List<Entry>,
  spans: [Span],
  journals: [Journal],
) -> (List<Volume>, List<Size>) {
  (order, title_starts) = sort_entries(entries, journals)
  volumes = order.map(index => {
    entry = entries[index]
    Volume {
      barcode: entry.barcode,
      branch: entry.branch,
      issues: spans[entry.first_span..entry.first_span + entry.span_count],
      grade: Grade.all[entry.flags & 3],
      width: Millimeters.units(entry.width),
      must_stay: (entry.flags & 4) != 0,
      has_simple_barcode: (entry.flags & 8) != 0,
    }
  })

  (volumes, title_starts)
}

fn Depot.unpack(self, group: Size, edit spans: List<Span>) -> List<Entry> {
  from self

  var entries = List<Entry>(), size = 0
  for piece in @pieces {
    for at in piece.starts[group]..piece.starts[group + 1] by 64 { piece.records.prefetch(at) }
    size += piece.starts[group + 1] - piece.starts[group]
  }

  entries.reserve(size / 16)
  spans.reserve(size / 16)
  for number, piece in @pieces {
    (records, branch_numbers) = (piece.records[..], @branch_numbers[number][..])
    var at = piece.starts[group]
    end = piece.starts[group + 1]
    while at < end {
      header = read_header(records, edit at)
      barcode = records[at..at + header.barcode_size]
      at += header.barcode_size

      first_span = spans.size
      first = read_span(records, edit at)
      spans.push(first)
      var last = first
      for _ in 1..header.span_count {
        last = read_span(records, edit at)
        spans.push(last)
      }

      entries.push(Entry {
        title: header.title,
        extent: (u64(u32(first.start)) << 32) | u32(last.end),
        barcode,
        first_span,
        span_count: u32(header.span_count),
        width: header.tenths,
        branch: branch_numbers[header.branch],
        flags: header.flags,
      })
    }
  }

  entries
}

// Returns the entries' positions in order of title, extent and barcode, and where each title
// starts. They're dealt into buckets by their first issues, which leaves very few to compare.
fn sort_entries(entries: [Entry], journals: [Journal]) -> (List<Int>, List<Size>) {
  issue_count = journals.sum(journal => journal.numbering.issue_count)
  coarseness = (issue_count / (4 * entries.size + 1)).bit_width()
  var first_buckets: List<Size> = [0]
  for at, journal in journals {
    first_buckets.push(first_buckets[at] + (journal.numbering.issue_count >> coarseness) + 1)
  }

  buckets =
    entries.map(entry => Size(first_buckets[entry.title] + (Int(entry.extent >> 32) >> coarseness)))
  dealt = order_by_key(buckets, first_buckets[journals.size])
  starts = dealt.starts[..]
  var order = take dealt.positions, at = 1
  while at < order.size {
    bucket = buckets[order[at]]
    if bucket == buckets[order[at - 1]] {
      sort_bucket(edit order[at - 1..starts[bucket + 1]], entries)
      at = starts[bucket + 1]
    }

    at += 1
  }

  (order, first_buckets.map(bucket => starts[bucket]))
}

inline fn sort_bucket(edit order: [Int], entries: [Entry]) {
  if order.size > 16 {
    order.sort_with((a, b) => entries[a].is_before(entries[b]))
    return
  }

  for next in 1..order.size {
    moving = order[next]
    var at = next
    while at > 0 and entries[moving].is_before(entries[order[at - 1]]) {
      order[at] = order[at - 1]
      at -= 1
    }

    order[at] = moving
  }
}

inline fn Entry.is_before(self, other: Entry) -> Bool {
  if @extent == other.extent { @barcode.less(other.barcode) } else { @extent < other.extent }
}
