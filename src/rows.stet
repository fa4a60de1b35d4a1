// Reads the rows of the volumes file, once their cells have been found.
//
// A row that's written in the usual way is read from its bytes, with nothing allocated. Any other
// goes to the module catalog, which has all the rules.
import hint
import unicode
import ./barcodes
import ./catalog { Columns, Titles }
import ./cells
import ./depot { Packer }
import ./name_cache { NameCache }
import ./numbering { Span }
import ./usual_statement
import ./volume { Grade, Millimeters, Volume }
import ./words { first_bytes, read_digits, small_letters, word_of }

// Finds a title that's spelled just as it is in the titles file.
pub type TitleIndex { titles: read Titles, positions: NameCache }

pub fn TitleIndex.new(titles: Titles) -> TitleIndex {
  var positions = NameCache(titles.journals.size)
  for at, journal in titles.journals {
    // In a cell a quote is doubled, so such a name would match the wrong bytes.
    if not journal.name.has('"') and u32.of(at) is some(number) {
      positions.add(journal.name, number)
    }
  }

  TitleIndex { titles, positions }
}

pub type RowReader {
  columns: Columns,
  column_count: Size,
  index: read TitleIndex,
  branches: NameCache = NameCache(200),
  spans: List<Span> = [],
  pub readonly packer: Packer,
  pub readonly hashes: List<u64> = [],
}

pub fn RowReader.new(columns: Columns, column_count: Size, index: TitleIndex) -> RowReader {
  from index

  RowReader { columns, column_count, index, packer: Packer(index.titles.journals.size) }
}

// Reads the whole rows of a block that begin before `limit`, and returns where they end.
pub simd fn RowReader.read_rows(
  edit self,
  text: [u8],
  ends: [u16],
  lines: Size,
  limit: Size,
) -> Size? {
  columns = @column_count
  var start: Size = 0, cell: Size = 0, lines_read = 0
  while start < limit and cell < ends.size {
    is_empty_line = text[start] == '\n' or text[start] == '\r'
    if is_empty_line {
      cell += 1
    } else {
      if cell + columns > ends.size { break }
      row = ends[cell..cell + columns]
      if text[row[columns - 1]] != '\n' { return none }
      if not (@read_usual_row(text, start, row) or @read_any_row(text, start, row)) { return none }
      cell += columns
    }

    start = Int(ends[cell - 1]) + 1
    lines_read += 1
  }

  // This shows that none of those rows was really several short ones.
  if lines_read + ends[cell..].count(end => text[end] == '\n') == lines { start } else { none }
}

fn RowReader.read_any_row(edit self, text: [u8], start: Size, ends: [u16]) -> Bool {
  hint.no_inline()
  row = List.filled_by(ends.size, column => {
    (from, to) = cell_at(text, start, ends, column)
    cells.unquoted(text[from..to])
  })

  if catalog.is_blank(row) { return true }
  catalog.add_volume(edit @packer, row, @columns, @index.titles) catch _ { return false }

  var key = unicode.name_key(unicode.trim(row[@columns.barcode])).into_bytes()
  size = key.size
  key.grow_by(16, 0)
  @hashes.push(barcodes.hash(key, 0, size))
  true
}

// Where a cell is written, given where its row starts and where the row's cells end.
inline fn cell_at(text: [u8], start: Size, ends: [u16], column: Size) -> (Size, Size) {
  from = if column == 0 { start } else { Int(ends[column - 1]) + 1 }
  to = Int(ends[column])
  if column == ends.size - 1 { (from, to - Int(text[to - 1] == '\r')) } else { (from, to) }
}

// The same, without any quotes around it.
inline fn inside_cell(text: [u8], start: Size, ends: [u16], column: Size) -> (Size, Size) {
  (from, to) = cell_at(text, start, ends, column)
  quotes = Int(text[from] == '"')
  (from + quotes, to - quotes)
}

// Returns false, with no volume added, unless the row is good and usual.
inline fn RowReader.read_usual_row(edit self, text: [u8], start: Size, ends: [u16]) -> Bool {
  name = inside_cell(text, start, ends, @columns.title)
  title = @index.positions.get(text, name.0, name.1)
    else @find_title(text, cell_at(text, start, ends, @columns.title))
    else return false
  published = @index.titles.journals[title].numbering

  barcode = inside_cell(text, start, ends, @columns.barcode)
  if not barcodes.is_simple(text, barcode.0, barcode.1) { return false }
  grade = usual_grade(text, inside_cell(text, start, ends, @columns.condition)) else return false
  tenths = usual_width(text, inside_cell(text, start, ends, @columns.width)) else return false

  var must_stay = false
  if @columns.keep is some(column) {
    must_stay = usual_keep(text, inside_cell(text, start, ends, column)) else return false
  }

  place = if @columns.branch is some(column) { cell_at(text, start, ends, column) } else { (0, 0) }
  branch = @branches.get(text, place.0, place.1) else @add_branch(text[place.0..place.1])

  holdings = inside_cell(text, start, ends, @columns.holdings)
  if not usual_statement.expand(text, holdings.0, holdings.1, published, edit @spans) {
    return false
  }

  @hashes.push(barcodes.hash(text, barcode.0, barcode.1))
  @packer.add(title, Volume {
    barcode: text[barcode.0..barcode.1],
    branch,
    issues: @spans,
    grade,
    width: Millimeters.units(tenths),
    must_stay,
    has_simple_barcode: true,
  })

  true
}

fn RowReader.find_title(self, text: [u8], cell: (Size, Size)) -> u32? {
  hint.no_inline()
  u32.of(try @index.titles.find(unicode.trim(cells.unquoted(text[cell.0..cell.1]))))
}

fn RowReader.add_branch(edit self, written: [u8]) -> u32 {
  hint.no_inline()
  number = @packer.branch_number(unicode.trim(cells.unquoted(written)))
  @branches.add(written, number)
  number
}

type Spelling { grade: Grade, size: Size, first_word: u64, last_letter: u8 }

// The grades' first letters differ in their two lowest bits.
const spellings = List.filled_by(4, bits => {
  grade = Grade.all.first_where(each => (each.name[0] & 3) == bits) else panic("they differ")
  name = grade.name
  Spelling { grade, size: name.size, first_word: word_of(name), last_letter: name[name.size - 1] }
})

inline fn usual_grade(text: [u8], cell: (Size, Size)) -> Grade? {
  word = text.load_le64(cell.0) | small_letters
  spelling = spellings[Int(word & 3)]
  if cell.1 - cell.0 == spelling.size
      and first_bytes(word, min(spelling.size, 8)) == spelling.first_word
      and (text[cell.1 - 1] | 0x20) == spelling.last_letter {
    return spelling.grade
  }

  none
}

// Reads a width such as 42 or 42.5, in tenths.
inline fn usual_width(text: [u8], cell: (Size, Size)) -> Int? {
  var at = cell.0
  whole = try read_digits(text, edit at)
  has_tenths = Int((text[at] == '.') & text[at + 1].is_digit())
  tenths = whole * 10 + has_tenths * Int(text[at + 1] & 0xf)
  if at + 2 * has_tenths == cell.1 and tenths > 0 { tenths } else { none }
}

inline fn usual_keep(text: [u8], cell: (Size, Size)) -> Bool? {
  if cell.0 == cell.1 { return false }
  word = first_bytes(text.load_le64(cell.0) | small_letters, (cell.1 - cell.0).clamp(0, 8))
  if (word == word_of("yes")) | (word == word_of("no")) { word == word_of("yes") } else { none }
}
