// All the depot's volumes, packed into about 10 bytes each besides their barcodes.
//
// Rows come in any order, and are packed a piece of the file at a time. Within a piece, they're
// arranged by group, which is a few consecutive titles. A group is then unpacked from all the
// pieces just before it's needed, and is small enough to stay in the cache while it's worked on.
import ./numbering { Span }
import ./ordering { order_by_key }
import ./put
import ./volume { Grade, Journal, Millimeters, Title, Volume }

const most_groups = 1024
type Group = u16 where it < most_groups

// A group has `1 << group_shift` titles.
type Shift = Int where 0 <= it < 56

fn group_shift(titles: Size) -> Shift { (max(titles - 1, 0) / most_groups).bit_width() }

// The records of group g are at `records[starts[g]..starts[g + 1]]`. They number their branches by
// the piece's own list.
pub type Piece { records: List<u8>, starts: List<Size>, branches: List<Text> }

// Collects the volumes of one piece.
pub type Packer {
  shift: Shift,
  group_count: Size,
  records: List<u8> = [],
  ends: List<Size> = [0],  // Record k is at `records[ends[k]..ends[k + 1]]`.
  groups: List<Group> = [],
  branches: Map<Text, u32> = Map(),
}

pub fn Packer.new(titles: Size) -> Packer {
  shift = group_shift(titles)
  Packer { shift, group_count: titles.ceil_div(1 << shift) }
}

pub fn Packer.count(self) -> Size { @groups.size }

// Returns the number that stands for this branch in a volume that's passed to `add`.
pub fn Packer.branch_number(edit self, name: Str) -> u32 {
  @branches.get_or_insert(name, u32(@branches.size))
}

pub inline fn Packer.add(edit self, title: Size, volume: Volume) {
  var at = @ends[@ends.size - 1]
  put.make_room(
    edit @records,
    at + (5 + 2 * volume.issues.size) * longest_number + volume.barcode.size + put.padding,
  )

  edit out = @records[..]
  at = put_small(edit out, at, title & ((1 << @shift) - 1))
  at = put_small(edit out, at, volume.branch)
  at = put_large(edit out, at, volume.width.units)
  at = put_small(edit out, at, volume.barcode.size)
  at = put.bytes(edit out, at, volume.barcode)
  at = put_small(
    edit out,
    at,
    volume.issues.size * 16
      + Int(volume.has_simple_barcode) * 8
      + Int(volume.must_stay) * 4
      + Int(volume.grade),
  )
  for span in volume.issues {
    at = put_large(edit out, at, span.start)
    at = put_small(edit out, at, span.end - span.start)
  }

  @ends.push(at)
  @groups.push(u16(title >> @shift))
}

// A number takes one byte or two, if it's below the largest that they can hold. That one says that
// it follows in full.
const longest_number = 10

inline fn put_small(edit out: [u8], at: Size, number: Size) -> Size {
  if number < 0xff {
    out[at] = u8(number)
    return at + 1
  }

  out[at] = 0xff
  out.store_le64(at + 1, u64(number))
  at + 9
}

inline fn put_large(edit out: [u8], at: Size, number: Size) -> Size {
  if number < 0xffff {
    out.store_le16(at, u16(number))
    return at + 2
  }

  out.store_le16(at, 0xffff)
  out.store_le64(at + 2, u64(number))
  at + 10
}

inline fn read_small(records: [u8], edit at: Size) -> Size {
  number = records[at]
  at += 1
  if number < 0xff { number } else { read_in_full(records, edit at) }
}

inline fn read_large(records: [u8], edit at: Size) -> Size {
  number = records.load_le16(at)
  at += 2
  if number < 0xffff { number } else { read_in_full(records, edit at) }
}

inline fn read_in_full(records: [u8], edit at: Size) -> Size {
  at += 8
  Int(records.load_le64(at - 8))
}

pub simd fn Packer.finish(self) -> Piece {
  var order = List.filled(@groups.size, 0)
  firsts =
    order_by_key(order.size, @group_count, at => @groups[at], (place, at) => { order[place] = at })

  size = @ends[@ends.size - 1]
  var records = List.filled(size + put.padding, u8(0)), at: Size = 0
  var placed = List<Size>.filled(order.size + 1, 0)
  for rank, row in order {
    at = put.padded(edit records, at, @records, @ends[row], @ends[row + 1])
    placed[rank + 1] = at
  }

  Piece { records, starts: firsts.map(rank => placed[rank]), branches: @branches.keys() }
}

// `branch_numbers` has, for each piece, the positions of its own branches among the depot's.
pub type Depot {
  pub readonly journals: List<Journal>,
  pub readonly branches: List<Text>,
  pieces: List<Piece>,
  branch_numbers: List<List<u32>>,
}

pub fn Depot.new(take journals: List<Journal>, take pieces: List<Piece>) -> Depot {
  var branches = Map<Text, u32>(), branch_numbers = List<List<u32>>()
  for edit piece in pieces {
    branch_numbers.push(
      piece.branches.take().map(name => branches.get_or_insert(name, u32(branches.size)))
    )
  }

  Depot { journals, branches: branches.keys(), pieces, branch_numbers }
}

pub fn Depot.groups(self) -> List<Size> {
  List<Size>.filled_by(@journals.size.ceil_div(1 << group_shift(@journals.size)), group => group)
}

// The number of bytes that a group's volumes are packed in.
pub fn Depot.packed_size(self, group: Size) -> Int {
  @pieces.sum(piece => piece.starts[group + 1] - piece.starts[group])
}

// A volume as it's unpacked. Its issues are a range of the group's spans.
type Entry {
  title: Size,
  extent: u64,  // Its start and then its end, to sort by.
  barcode: [u8],
  first_span: Size,
  span_count: u32,
  width: u32,
  branch: u32,
  flags: u8,
}

// Calls `visit` with each title of the group, in order. The order of the rows makes no difference.
pub fn Depot.each_title<E>(self, group: Size, visit: fn(Title) fails E) {
  shift = group_shift(@journals.size)
  journals = @journals[group << shift..min((group + 1) << shift, @journals.size)]

  var spans = List<Span>()
  entries = @unpack(group, edit spans)
  (order, title_starts) = sort_entries(entries, journals)

  var volumes = List<Volume>()
  for at, journal in journals {
    volumes.clear()
    for index in order[title_starts[at]..title_starts[at + 1]] {
      entry = entries[index]
      volumes.push(Volume {
        barcode: entry.barcode,
        branch: entry.branch,
        issues: spans[entry.first_span..entry.first_span + entry.span_count],
        grade: Grade.all[entry.flags & 3],
        width: Millimeters.units(entry.width),
        must_stay: (entry.flags & 4) != 0,
        has_simple_barcode: (entry.flags & 8) != 0,
      })
    }

    visit(Title { name: journal.name, numbering: journal.numbering, volumes })
  }
}

fn Depot.unpack(self, group: Size, edit spans: List<Span>) -> List<Entry> {
  from self

  var entries = List<Entry>(), size = 0
  for piece in @pieces {
    for at in piece.starts[group]..piece.starts[group + 1] by 64 { piece.records.prefetch(at) }
    size += piece.starts[group + 1] - piece.starts[group]
  }

  entries.reserve(size / 16)
  spans.reserve(size / 16)
  for number, piece in @pieces {
    records = piece.records[..piece.starts[group + 1]]
    branch_numbers = @branch_numbers[number][..]
    var at = piece.starts[group]
    while at < records.size {
      title = read_small(records, edit at)
      branch = branch_numbers[read_small(records, edit at)]
      width = u32(read_large(records, edit at))
      barcode_size = read_small(records, edit at)
      barcode = records[at..at + barcode_size]
      at += barcode_size
      flags = read_small(records, edit at)

      first_span = spans.size
      for _ in 0..flags / 16 {
        start = read_large(records, edit at)
        spans.push(Span { start, end: start + read_small(records, edit at) })
      }

      entries.push(Entry {
        title,
        extent: (u64(u32(spans[first_span].start)) << 32) | u32(spans[spans.size - 1].end),
        barcode,
        first_span,
        span_count: u32(flags / 16),
        width,
        branch,
        flags: u8(flags & 15),
      })
    }
  }

  entries
}

// Returns the entries' positions in order of title, extent and barcode, and where each title
// starts. They're dealt into buckets by their first issues, which leaves very few to compare.
fn sort_entries(entries: [Entry], journals: [Journal]) -> (List<Int>, List<Size>) {
  issue_count = journals.sum(journal => journal.numbering.issue_count)
  coarseness = (issue_count / (4 * entries.size + 1)).bit_width()
  var first_buckets: List<Size> = [0]
  for at, journal in journals {
    first_buckets.push(first_buckets[at] + (journal.numbering.issue_count >> coarseness) + 1)
  }

  buckets =
    entries.map(entry => first_buckets[entry.title] + (Int(entry.extent >> 32) >> coarseness))
  var order = List.filled(entries.size, 0)
  starts = order_by_key(
    order.size,
    first_buckets[journals.size],
    at => buckets[at],
    (place, at) => { order[place] = at },
  )

  var at = 1
  while at < order.size {
    bucket = buckets[order[at]]
    if bucket == buckets[order[at - 1]] {
      sort_bucket(edit order[at - 1..starts[bucket + 1]], entries)
      at = starts[bucket + 1]
    }

    at += 1
  }

  (order, first_buckets.map(bucket => starts[bucket]))
}

inline fn sort_bucket(edit order: [Int], entries: [Entry]) {
  if order.size > 16 {
    order.sort_with((a, b) => entries[a].is_before(entries[b]))
    return
  }

  for next in 1..order.size {
    moving = order[next]
    var at = next
    while at > 0 and entries[moving].is_before(entries[order[at - 1]]) {
      order[at] = order[at - 1]
      at -= 1
    }

    order[at] = moving
  }
}

inline fn Entry.is_before(self, other: Entry) -> Bool {
  if @extent == other.extent { @barcode.less(other.barcode) } else { @extent < other.extent }
}
