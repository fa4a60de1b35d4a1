// All the depot's volumes, packed into about 10 bytes each besides their barcodes.
//
// Rows come in any order, and are packed a piece of the file at a time. Within a piece, they're
// arranged by group, which is a few consecutive titles. A group is then unpacked from all the
// pieces just before it's needed, and is small enough to stay in the cache while it's worked on.
import ./numbering { Span }
import ./ordering { Order, order_by_key }
import ./put
import ./volume { Grade, Journal, Millimeters, Title, Volume }

const most_groups = 1024

// A group has `1 << group_shift` titles.
type Shift = Int where 0 <= it < 56

fn group_shift(titles: Size) -> Shift { (max(titles - 1, 0) / most_groups).bit_width() }

// The records of group g are at `records[starts[g]..starts[g + 1]]`. They number their branches by
// the piece's own list.
pub type Piece { records: List<u8>, starts: List<Size>, branches: List<Text> }

// Collects the volumes of one piece.
pub type Packer {
  shift: Shift,
  group_count: Size,
  records: List<u8> = [],
  ends: List<Size> = [0],  // Record k is at `records[ends[k]..ends[k + 1]]`.
  groups: List<Size> = [],
  branches: Map<Text, u32> = Map(),
}

pub fn Packer.new(titles: Size, expected_rows: Size = 0) -> Packer {
  shift = group_shift(titles)
  var packer = Packer { shift, group_count: titles.ceil_div(1 << shift) }
  packer.records.reserve(32 * expected_rows)
  packer.ends.reserve(expected_rows)
  packer.groups.reserve(expected_rows)
  packer
}

pub fn Packer.count(self) -> Size { @groups.size }

// Returns the number that stands for this branch in a volume that's passed to `add`.
pub fn Packer.branch_number(edit self, name: Str) -> u32 {
  @branches.get_or_insert(name, u32(@branches.size))
}

// A record is a header, the barcode and the spans. This is all of a header.
type Header {
  title: Size,
  branch: u32,
  tenths: u32,
  barcode_size: Size,
  span_count: Size,
  flags: u8,
}

// A header takes 6 bytes and a span 3, unless a number is too large for its bits. Then those bytes
// are zero, as a width or a span's size never is, and all the numbers follow in full.
const longest_header = 6 + 33
const longest_span = 3 + 8

pub inline fn Packer.add(edit self, title: Size, volume: Volume) {
  start = @ends[@ends.size - 1]
  room = longest_header + volume.barcode.size + longest_span * volume.issues.size
  put.make_room(edit @records, start + room + put.padding)

  edit out = @records[..]
  var at = put_header(edit out, start, Header {
    title: title & ((1 << @shift) - 1),
    branch: volume.branch,
    tenths: u32(volume.width.units),
    barcode_size: volume.barcode.size,
    span_count: volume.issues.size,
    flags: u8(Int(volume.has_simple_barcode) * 8 + Int(volume.must_stay) * 4 + Int(volume.grade)),
  })

  at = put.bytes(edit out, at, volume.barcode)
  for span in volume.issues { at = put_span(edit out, at, span) }
  @ends.push(at)
  @groups.push(title >> @shift)
}

inline fn put_header(edit out: [u8], at: Size, header: Header) -> Size {
  Header { title, branch, tenths, barcode_size, span_count, flags } = header
  edit bytes = out[at..at + longest_header]
  if title < 1 << 8
      and branch < 1 << 12
      and tenths < 1 << 14
      and barcode_size < 1 << 6
      and span_count < 1 << 4 {
    low = title + (barcode_size << 8) + (span_count << 14) + (Int(tenths) << 18)
    bytes.store_le32(0, u32(low))
    bytes.store_le16(4, u16((Int(branch) << 4) + (flags & 15)))
    return at + 6
  }

  bytes.store_le64(0, 0)
  bytes.store_le64(6, u64(title))
  bytes.store_le32(14, branch)
  bytes.store_le32(18, tenths)
  bytes.store_le64(22, u64(barcode_size))
  bytes.store_le64(30, u64(span_count))
  bytes[38] = flags
  at + longest_header
}

inline fn read_header(records: [u8], edit at: Size) -> Header {
  bytes = records[at..at + longest_header]
  (low, high) = (bytes.load_le32(0), bytes.load_le16(4))
  if low != 0 {
    at += 6
    return Header {
      title: low & 0xff,
      branch: high >> 4,
      tenths: low >> 18,
      barcode_size: (low >> 8) & 63,
      span_count: (low >> 14) & 15,
      flags: u8(high & 15),
    }
  }

  at += longest_header
  Header {
    title: Int(bytes.load_le64(6)),
    branch: bytes.load_le32(14),
    tenths: bytes.load_le32(18),
    barcode_size: Int(bytes.load_le64(22)),
    span_count: Int(bytes.load_le64(30)),
    flags: bytes[38],
  }
}

inline fn put_span(edit out: [u8], at: Size, span: Span) -> Size {
  edit bytes = out[at..at + longest_span]
  if span.start < 1 << 17 and span.end - span.start < 1 << 7 {
    bytes.store_le32(0, u32((span.start << 7) + (span.end - span.start)))
    return at + 3
  }

  bytes.store_le32(0, 0)
  bytes.store_le32(3, u32(span.start))
  bytes.store_le32(7, u32(span.end))
  at + longest_span
}

inline fn read_span(records: [u8], edit at: Size) -> Span {
  bytes = records[at..at + longest_span]
  packed = Int(bytes.load_le32(0) & 0xff_ffff)
  if (packed & 127) != 0 {
    at += 3
    return Span { start: packed >> 7, end: (packed >> 7) + (packed & 127) }
  }

  at += longest_span
  Span { start: bytes.load_le32(3), end: bytes.load_le32(7) }
}

pub simd fn Packer.finish(self) -> Piece {
  Order { positions: order, starts: firsts } = order_by_key(@groups, @group_count)
  size = @ends[@ends.size - 1]
  var records = List.filled(size + put.padding, u8(0)), at: Size = 0
  var placed = List<Size>.filled(order.size + 1, 0)
  for rank, row in order {
    at = put.padded(edit records, at, @records, @ends[row], @ends[row + 1])
    placed[rank + 1] = at
  }

  Piece { records, starts: firsts.map(rank => placed[rank]), branches: @branches.keys() }
}

// `branch_numbers` has, for each piece, the positions of its own branches among the depot's.
pub type Depot {
  pub readonly journals: List<Journal>,
  pub readonly branches: List<Text>,
  pieces: List<Piece>,
  branch_numbers: List<List<u32>>,
}

pub fn Depot.new(take journals: List<Journal>, take pieces: List<Piece>) -> Depot {
  var branches = Map<Text, u32>(), branch_numbers = List<List<u32>>()
  for edit piece in pieces {
    branch_numbers.push(
      piece.branches.take().map(name => branches.get_or_insert(name, u32(branches.size)))
    )
  }

  Depot { journals, branches: branches.keys(), pieces, branch_numbers }
}

pub fn Depot.groups(self) -> List<Size> {
  List<Size>.filled_by(@journals.size.ceil_div(1 << group_shift(@journals.size)), group => group)
}

// The number of bytes that a group's volumes are packed in.
pub fn Depot.packed_size(self, group: Size) -> Int {
  @pieces.sum(piece => piece.starts[group + 1] - piece.starts[group])
}

// A volume as it's unpacked. Its issues are a range of the group's spans.
type Entry {
  title: Size,
  extent: u64,  // Its start and then its end, to sort by.
  barcode: [u8],
  first_span: Size,
  span_count: u32,
  width: u32,
  branch: u32,
  flags: u8,
}

// Calls `visit` with each title of the group, in order. The order of the rows makes no difference.
pub fn Depot.each_title<E>(self, group: Size, visit: fn(Title) fails E) {
  shift = group_shift(@journals.size)
  journals = @journals[group << shift..min((group + 1) << shift, @journals.size)]

  var spans = List<Span>()
  entries = @unpack(group, edit spans)
  (volumes, title_starts) = sorted_volumes(entries, spans, journals)
  for at, journal in journals {
    visit(Title {
      name: journal.name,
      numbering: journal.numbering,
      volumes: volumes[title_starts[at]..title_starts[at + 1]],
    })
  }
}

fn sorted_volumes(
  take entries: List<Entry>,
  spans: [Span],
  journals: [Journal],
) -> (List<Volume>, List<Size>) {
  (order, title_starts) = sort_entries(entries, journals)
  volumes = order.map(index => {
    entry = entries[index]
    Volume {
      barcode: entry.barcode,
      branch: entry.branch,
      issues: spans[entry.first_span..entry.first_span + entry.span_count],
      grade: Grade.all[entry.flags & 3],
      width: Millimeters.units(entry.width),
      must_stay: (entry.flags & 4) != 0,
      has_simple_barcode: (entry.flags & 8) != 0,
    }
  })

  (volumes, title_starts)
}

fn Depot.unpack(self, group: Size, edit spans: List<Span>) -> List<Entry> {
  from self

  var entries = List<Entry>(), size = 0
  for piece in @pieces {
    for at in piece.starts[group]..piece.starts[group + 1] by 64 { piece.records.prefetch(at) }
    size += piece.starts[group + 1] - piece.starts[group]
  }

  entries.reserve(size / 16)
  spans.reserve(size / 16)
  for number, piece in @pieces {
    (records, branch_numbers) = (piece.records[..], @branch_numbers[number][..])
    var at = piece.starts[group]
    end = piece.starts[group + 1]
    while at < end {
      header = read_header(records, edit at)
      barcode = records[at..at + header.barcode_size]
      at += header.barcode_size

      first_span = spans.size
      first = read_span(records, edit at)
      spans.push(first)
      var last = first
      for _ in 1..header.span_count {
        last = read_span(records, edit at)
        spans.push(last)
      }

      entries.push(Entry {
        title: header.title,
        extent: (u64(u32(first.start)) << 32) | u32(last.end),
        barcode,
        first_span,
        span_count: u32(header.span_count),
        width: header.tenths,
        branch: branch_numbers[header.branch],
        flags: header.flags,
      })
    }
  }

  entries
}

// Returns the entries' positions in order of title, extent and barcode, and where each title
// starts. They're dealt into buckets by their first issues, which leaves very few to compare.
fn sort_entries(entries: [Entry], journals: [Journal]) -> (List<Int>, List<Size>) {
  issue_count = journals.sum(journal => journal.numbering.issue_count)
  coarseness = (issue_count / (4 * entries.size + 1)).bit_width()
  var first_buckets: List<Size> = [0]
  for at, journal in journals {
    first_buckets.push(first_buckets[at] + (journal.numbering.issue_count >> coarseness) + 1)
  }

  buckets =
    entries.map(entry => Size(first_buckets[entry.title] + (Int(entry.extent >> 32) >> coarseness)))
  dealt = order_by_key(buckets, first_buckets[journals.size])
  starts = dealt.starts[..]
  var order = take dealt.positions, at = 1
  while at < order.size {
    bucket = buckets[order[at]]
    if bucket == buckets[order[at - 1]] {
      sort_bucket(edit order[at - 1..starts[bucket + 1]], entries)
      at = starts[bucket + 1]
    }

    at += 1
  }

  (order, first_buckets.map(bucket => starts[bucket]))
}

inline fn sort_bucket(edit order: [Int], entries: [Entry]) {
  if order.size > 16 {
    order.sort_with((a, b) => entries[a].is_before(entries[b]))
    return
  }

  for next in 1..order.size {
    moving = order[next]
    var at = next
    while at > 0 and entries[moving].is_before(entries[order[at - 1]]) {
      order[at] = order[at - 1]
      at -= 1
    }

    order[at] = moving
  }
}

inline fn Entry.is_before(self, other: Entry) -> Bool {
  if @extent == other.extent { @barcode.less(other.barcode) } else { @extent < other.extent }
}
