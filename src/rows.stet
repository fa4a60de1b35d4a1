// Reads the rows of the volumes file, once their cells have been found.
//
// A row that's written in the usual way is read from its bytes, with nothing allocated. Any other
// goes to the module volumes_file, which has all the rules.
part proofs/rows

import unicode
import ./barcodes
import ./cell_checks { read_barcode }
import ./cells { buffer_size }
import ./depot { Facts, Packer }
import ./ditto
import ./name_cache { NameCache }
import ./numbering { Span }
import ./records
import ./titles_file { Titles }
import ./usual_statement
import ./volume { Grade, Millimeters, Volume }
import ./volumes_file { Columns }
import ./words { first_bytes, is_numeral, read_digits, small_letters, word_of }

// Finds a title that's spelled just as it is in the titles file.
pub type TitleIndex { titles: read Titles, positions: NameCache }
  claim every (name, number) in @positions.added { is_name_of(name, number, @titles) }

pub fn TitleIndex.new(titles: Titles) -> TitleIndex {
  var positions = NameCache(titles.journals.size)
  for at, journal in titles.journals {
    // In a cell a quote is doubled, so such a name would match the wrong bytes.
    if not journal.name.has('"') and u32.of(at) is some(number) {
      positions.add(journal.name, number)
    }
  }

  TitleIndex { titles, positions }
}

pub type RowReader {
  columns: Columns,
  column_count: Size,
  index: read TitleIndex,
  branches: NameCache = NameCache(200),
  spans: List<Span> = [],
  pub readonly packer: Packer,
  pub readonly hashes: List<u64> = [],
}
  claim @hashes == fingerprints(@packer.listed())
  claim every facts in @packer.listed() {
    if facts.has_simple_barcode { barcodes.is_simple_text(facts.barcode) }
  }

pub spec fn fingerprints(listed: [Facts]) -> [u64] {
  listed.map(facts => barcodes.fingerprint_of(facts.barcode))
}

pub fn RowReader.new(
  columns: Columns,
  column_count: Size,
  index: TitleIndex,
  expected_rows: Size,
) -> RowReader {
  from index

  var reader = RowReader {
    columns,
    column_count,
    index,
    packer: Packer(index.titles.journals.size, expected_rows),
  }

  reader.hashes.reserve(expected_rows)
  reader
}

// The bytes at `start..end` in a block.
type Cell { start: Offset, end: Offset }
type Offset = Int where 0 <= it <= 0x10001

// `before` is where the end before the row is among the block's.
type Row {
  before: Size = 0,
  name: Cell = Cell { start: 0, end: 0 },
  slot: Size = 0,
  title: u32? = none,
}

// This many titles are looked up at a time, so that their waits for memory overlap.
const batch_size = 32

// Reads a block's whole rows, as long as the line feed before one is before `limit`. Returns the
// offset of the last one's own line feed.
pub simd fn RowReader.read_rows(
  edit self,
  text: [u8],
  ends: [u16],
  line_ends: Size,
  limit: Size,
) -> Size? {
  require text.size == buffer_size, @columns.title < @column_count

  if ends.first() != 0 or text[0] != '\n' { return none }

  (columns, titles) = (@column_count, @index.positions)
  var before: Size = 0, line_ends_read = 1, rows = [Row {}; batch_size]
  loop {
    var count = 0
    while count < batch_size and ends[before] < limit {
      invariant every row in rows[..count] { row.is_named(text, ends, @columns.title) }

      is_empty_line = is_line_end(text[Int(ends[before]) + 1])
      last = before + if is_empty_line { 1 } else { columns }
      if last >= ends.size { break }
      has_return = Int(text[ends[last]] == '\r')
      if last + has_return >= ends.size { break }
      if text[ends[last + has_return]] != '\n' { return none }

      if not is_empty_line {
        name = inside_cell(text, ends[before..], @columns.title)
        rows[count] = Row { before, name, slot: titles.first_slot(text, name.start, name.end) }
        count += 1
      }

      before = last + has_return
      line_ends_read += 1 + has_return
    }

    if count == 0 { break }
    for row in rows[..count] { titles.prefetch(row.slot) }
    for edit row in rows[..count] {
      row.title = titles.get(row.slot, text, row.name.start, row.name.end)
      @index.titles.journals.prefetch(row.title else 0)
    }

    for row in rows[..count] {
      row_ends = ends[row.before..row.before + columns + 1]
      if not (@read_usual_row(text, row_ends, row.title) or @read_any_row(text, row_ends)) {
        return none
      }
    }
  }

  // This shows that none of those rows was really several short ones.
  unread = ends[before + 1..].count(end => is_line_end(text[end]))
  if line_ends_read + unread == line_ends { Int(ends[before]) } else { none }
}

inline fn is_line_end(byte: u8) -> Bool { (byte == '\n') | (byte == '\r') }

fn RowReader.read_any_row(edit self, text: [u8], ends: [u16]) -> Bool {
  row = List.filled_by(ends.size - 1, column => cells.unquoted(written_in(text, ends, column)))
  if records.is_blank(row) { return true }

  {
    barcode = read_barcode(records.cell(row, @columns.barcode))
    @hashes.push(volumes_file.add_volume(edit @packer, barcode, row, @columns, @index.titles))
    true
  } catch _ {
    false
  }
}

// `ends` starts with the end before the row.
inline fn cell_at(ends: [u16], column: Size) -> Cell {
  Cell { start: Int(ends[column]) + 1, end: ends[column + 1] }
}

fn written_in(text: [u8], ends: [u16], column: Size) -> [u8] {
  from text

  cell = cell_at(ends, column)
  text[cell.start..cell.end]
}

// The cell without any quotes around it.
inline fn inside_cell(text: [u8], ends: [u16], column: Size) -> Cell {
  claim result == inside_of(text, ends, column)

  cell = cell_at(ends, column)
  quotes = Int(text[cell.start] == '"')
  Cell { start: cell.start + quotes, end: cell.end - quotes }
}

// Returns false, with no volume added, unless the row is good and usual.
inline fn RowReader.read_usual_row(edit self, text: [u8], ends: [u16], known_title: u32?) -> Bool {
  proved require is_title_of(
    known_title,
    text,
    inside_of(text, ends, @columns.title),
    @index.titles,
  )
  claim @columns == old @columns and identical(@index, old @index)
  claim if result {
    @packer.listed().last() is some(added)
      and @packer.listed() == old @packer.listed() + [added]
      and is_read_from(added, text, ends, @columns)
      and (known_title is none or added.title == Int(known_title else 0))
  } else {
    @packer.listed() == old @packer.listed()
  }

  title = known_title else @find_title(written_in(text, ends, @columns.title)) else return false
  holdings = inside_cell(text, ends, @columns.holdings)
  published = @index.titles.journals[title].numbering
  if not usual_statement.expand(
    text,
    holdings.start,
    holdings.end,
    published.ordinary,
    edit @spans,
  ) {
    return false
  }

  if published.has_extras() { @spans = published.positions_of(@spans) }

  barcode = inside_cell(text, ends, @columns.barcode)
  if not barcodes.is_simple(text, barcode.start, barcode.end) { return false }
  if barcodes.has_zero_fraction(text[barcode.start..barcode.end]) { return false }
  grade = usual_grade(text, inside_cell(text, ends, @columns.condition)) else return false
  tenths = usual_width(text, inside_cell(text, ends, @columns.width)) else return false

  var must_stay = false
  if @columns.keep is some(column) {
    must_stay = usual_keep(text, inside_cell(text, ends, column)) else return false
  }

  place = if @columns.branch is some(column) {
    cell_at(ends, column)
  } else {
    Cell { start: 0, end: 0 }
  }

  branch = @branches.get(
    @branches.first_slot(text, place.start, place.end),
    text,
    place.start,
    place.end,
  )
    else @add_branch(text[place.start..place.end])
    else return false

  @hashes.push(barcodes.simple_fingerprint(text, barcode.start, barcode.end))

  // allow(slow-guard): a volume has few spans, and this checks what the fast reader made of them.
  @packer.add(title, Volume {
    barcode: text[barcode.start..barcode.end],
    branch,
    issues: @spans,
    grade,
    width: Millimeters.units(tenths),
    must_stay,
    has_simple_barcode: true,
  })

  true
}

fn RowReader.find_title(self, written: [u8]) -> u32? {
  u32.of(try @index.titles.find(unicode.trim(cells.unquoted(written))))
}

fn RowReader.add_branch(edit self, written: [u8]) -> u32? {
  name = cells.unquoted(written)
  if ditto.is_only_marks(name) { return none }

  number = @packer.branch_number(unicode.trim(name))
  @branches.add(written, number)
  number
}

type Spelling { grade: Grade, size: Size, first_word: u64, last_letter: u8 }

// The grades' first letters differ in their two lowest bits.
const spellings = List.filled_by(4, bits => {
  grade = Grade.all.first_where(each => (each.name[0] & 3) == bits) else panic("they differ")
  name = grade.name
  Spelling { grade, size: name.size, first_word: word_of(name), last_letter: name[name.size - 1] }
})

inline fn usual_grade(text: [u8], cell: Cell) -> Grade? {
  claim if result is some(grade) { says(text, cell, grade.name) }

  word = text.load_le64(cell.start) | small_letters
  proof loaded_word_has_bytes(text, cell.start)
  known = spellings[Int(word & 3)]
  if cell.end - cell.start == known.size
      and first_bytes(word, min(known.size, 8)) == known.first_word
      and (text[cell.end - 1] | 0x20) == known.last_letter {
    return known.grade
  }

  none
}

// Reads a width such as 42 or 42.5, in tenths.
inline fn usual_width(text: [u8], cell: Cell) -> Int? {
  claim if result is some(tenths) {
    cell.start < cell.end <= text.size and is_width(text[cell.start..cell.end], tenths)
  }

  var at: Size = cell.start
  whole = try read_digits(text, edit at)
  has_tenths = Int((text[at] == '.') & text[at + 1].is_digit())
  tenths = whole * 10 + has_tenths * Int(text[at + 1] & 0xf)
  if at + 2 * has_tenths == cell.end and tenths > 0 { tenths } else { none }
}

inline fn usual_keep(text: [u8], cell: Cell) -> Bool? {
  claim if result == true { says(text, cell, "yes") }
  claim if result == false { cell.start == cell.end or says(text, cell, "no") }

  if cell.start == cell.end { return false }
  proof if cell.start + 8 <= text.size { loaded_word_has_bytes(text, cell.start) }
  word =
    first_bytes(text.load_le64(cell.start) | small_letters, (cell.end - cell.start).clamp(0, 8))
  if (word == word_of("yes")) | (word == word_of("no")) { word == word_of("yes") } else { none }
}
