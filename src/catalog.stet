// Reads the two CSV files that staff supply. Every bad row is reported, and none is skipped, since
// a plan that's made from part of the records can't be trusted.
import csv
import unicode
import ./barcodes
import ./depot { Packer, Piece }
import ./ditto
import ./full_numbering { Builder, ExtraError, FullNumbering }
import ./numbering { Numbering, Pattern }
import ./spelling
import ./statement { Extra, Range, Series, Statement, no_volume }
import ./volume { Grade, Journal, PartnerCopies, Volume, Width }

pub data Problem { line: Int, message: Text }
pub data BadRecords { problems: List<Problem> }

pub type BadRow { message: Text }

// The columns that a file must have, and those that it may. Any others are ignored.
pub data Headings { required: List<Text>, optional: List<Text> = [] }

const title_headings = Headings {
  required: ["title", "volumes", "issues"],
  optional: ["partner_copies"],
}

pub const volume_headings = Headings {
  required: ["barcode", "title", "holdings", "condition", "width_mm"],
  optional: ["branch", "keep"],
}

// What one row of the titles file says was published.
type Published = issues(Pattern) | extras(Extra)

// The rows of the titles file that name one title. Each row of extras has its line, and so does
// each that differs from the first in its partner copies.
type Listing {
  name: Text,
  first_line: Int,
  partner_copies: PartnerCopies,
  differing: List<(Int, PartnerCopies)> = [],
  patterns: List<Pattern> = [],
  extras: List<(Int, Extra)> = [],
}

// `positions` has each journal's position, by the key of its name.
pub type Titles { pub journals: List<Journal>, positions: Map<Text, Size> }

pub fn Titles.find(self, name: Str) -> Size? { @positions.get(unicode.name_key(name)) }

pub fn read_titles(text: Str) -> Titles {
  // Many titles are numbered alike, so each pair of cells is only read once.
  var listings = Map<Text, Listing>(), known = Map<(Text, Text), Published>()
  each_row(text, title_headings, row => {
    name = filled(written_out(cell(row, "title"), "title"), "title")
    cells: (Text, Text) = (cell(row, "volumes"), cell(row, "issues"))
    published = known.get_or_insert_by(cells, () => read_published(row))
    partner_copies = read_partner_copies(trimmed(row.cells, row.names.find("partner_copies")))
      else fail BadRow {
        message: "partner_copies: expected a whole number from 0 to 99, or nothing",
      }

    edit listing = listings.get_or_insert(unicode.name_key(name), Listing {
      name,
      first_line: row.line,
      partner_copies,
    })

    if partner_copies != listing.partner_copies {
      listing.differing.push((row.line, partner_copies))
    }

    match published {
      :issues(pattern) => listing.patterns.push(pattern)
      :extras(extra) => listing.extras.push((row.line, extra))
    }
  })

  var titles = Titles { journals: [], positions: Map() }, problems = List<Problem>()
  for key, listing in listings {
    problems.extend(listing.partner_problems())
    numbered = listing.number(edit problems) else continue
    titles.positions[key] = titles.journals.size
    titles.journals.push(Journal {
      name: listing.name,
      numbering: numbered,
      partner_copies: listing.partner_copies,
    })
  }

  if not problems.is_empty() {
    fail BadRecords { problems: problems.sorted_by(problem => problem.line) }
  }

  titles
}

// Adds what's wrong with the title's rows to `problems`. Returns none if its issues can't be
// numbered.
fn Listing.number(self, edit problems: List<Problem>) -> FullNumbering? {
  if @patterns.is_empty() {
    for (line, extra) in @extras {
      problems.push(@problem(line, ExtraError.no_issues(extra.series.first_volume).message()))
    }

    return none
  }

  var builder = Builder(Numbering(@patterns)) catch e {
    problems.push(@problem(@first_line, e.message()))
    return none
  }

  for (line, extra) in @extras {
    builder.add(extra) catch e { problems.push(@problem(line, e.message())) }
  }

  builder.finish()
}

fn Listing.partner_problems(self) -> List<Problem> {
  @differing.map(((line, copies)) => {
    message = "partner_copies is {copies} here but {@partner_copies} on line {@first_line}, "
      + "so give all of its rows the same number"
    @problem(line, message)
  })
}

fn Listing.problem(self, line: Int, message: Str) -> Problem {
  Problem { line, message: "{@name}: {message}" }
}

fn read_partner_copies(text: Str) -> PartnerCopies? {
  if text.is_empty() { return 0 }
  PartnerCopies.of(try text.parse_digits(10))
}

fn read_published(row: Row) -> Published {
  (first_volume, last_volume) = if cell(row, "volumes").is_empty() {
    (no_volume, no_volume)
  } else {
    read_volume_range(row)
  }

  extra = statement.parse_extra(cell(row, "issues")) catch e {
    fail BadRow { message: "issues: {e.message}" }
  }

  if extra is some((kind, numbers)) {
    if first_volume == no_volume {
      fail BadRow {
        message: "volumes: a supplement or an index needs its volumes, such as v.3 or v.1-10",
      }
    }

    series = Series { kind, first_volume: u32(first_volume), last_volume: u32(last_volume) }
    return :extras(Extra { series, numbers })
  }

  if only_range(row, "issues") is some(range)
      and range.last.volume == no_volume
      and range.first.issue is some(first_issue)
      and range.last.issue is some(last_issue) {
    return :issues(Pattern { first_volume, last_volume, first_issue, last_issue })
  }

  fail BadRow { message: "issues: expected one range, such as no.1-12" }
}

fn read_volume_range(row: Row) -> (Int, Int) {
  if only_range(row, "volumes") is some(range)
      and range.first.issue is none
      and range.last.issue is none {
    return (range.first.volume, range.last.volume)
  }

  fail BadRow { message: "volumes: expected one range, such as v.1-20" }
}

// Returns none if the cell has anything besides one range.
fn only_range(row: Row, column: Str) -> Range? {
  stated = read_statement(cell(row, column), column)
  if stated.parts is [part] and part.lacks.is_empty() and stated.extras.is_empty() {
    part.range
  } else {
    none
  }
}

// Where the volumes file has each of its columns.
pub data Columns {
  barcode: Size,
  title: Size,
  holdings: Size,
  condition: Size,
  width: Size,
  branch: Size?,
  keep: Size?,
}

pub fn Columns.of(names: [Text]) -> Columns? {
  Columns {
    barcode: try names.find("barcode"),
    title: try names.find("title"),
    holdings: try names.find("holdings"),
    condition: try names.find("condition"),
    width: try names.find("width_mm"),
    branch: names.find("branch"),
    keep: names.find("keep"),
  }
}

const rows_per_piece = 16_384

// Reads any volumes file, a row at a time. The module pieces is much faster, but can't say what's
// wrong with one.
pub fn read_volumes(text: Str, titles: Titles) -> List<Piece> {
  var pieces = List<Piece>(), packer = Packer(titles.journals.size)
  var barcode_lines = Map<Text, Size>(), columns: Columns? = none
  each_row(text, volume_headings, row => {
    barcode = checked_barcode(cell(row, "barcode"))
    first_line = barcode_lines.get_or_insert(barcodes.key(barcode), row.line)
    if first_line != row.line {
      fail BadRow { message: "barcode: {barcode} is already on line {first_line}" }
    }

    if columns is none { columns = Columns.of(row.names) }
    _ = add_volume(edit packer, row.cells, columns else panic("the header was checked"), titles)
    if packer.count() == rows_per_piece {
      pieces.push(replace(edit packer, Packer(titles.journals.size)).finish())
    }
  })

  pieces.push(packer.finish())
  pieces
}

// Checks all of a row, except that its barcode is new, and returns the barcode's fingerprint.
pub fn add_volume(edit packer: Packer, row: [Text], columns: Columns, titles: Titles) -> u64 {
  claim if fails { packer.listed() == old packer.listed() }
  claim if succeeds {
    packer.listed().last() is some(added)
      and packer.listed() == old packer.listed() + [added]
      and (not added.has_simple_barcode or barcodes.is_simple_text(added.barcode))
      and result == barcodes.fingerprint_of(added.barcode)
  }

  barcode = checked_barcode(trimmed(row, columns.barcode))
  name = filled(written_out(trimmed(row, columns.title), "title"), "title")
  title = titles.find(name) else fail BadRow { message: "title: {name} isn't in the titles file" }

  published = titles.journals[title].numbering
  stated = read_statement(trimmed(row, columns.holdings), "holdings", published.ordinary)
  issues = published.expand(stated) catch failure {
    message = match failure {
      numbering.NumberingError(e) => e.message()
      ExtraError(e) => e.message()
    }

    fail BadRow { message: "holdings: {message}" }
  }

  grade = Grade.from_name(trimmed(row, columns.condition).lower_ascii())
    else fail BadRow { message: "condition: expected excellent, good, fair or poor" }
  width = read_width(trimmed(row, columns.width))
    else fail BadRow { message: "width_mm: expected a width above 0, such as 42 or 42.5" }
  must_stay = match trimmed(row, columns.keep).lower_ascii() {
    "yes" => true
    "no" | "" => false
    else => fail BadRow { message: "keep: expected yes, no or nothing" }
  }

  branch = packer.branch_number(written_out(trimmed(row, columns.branch), "branch"))
  has_simple_barcode =
    barcodes.is_simple(concat([barcode, [0; barcodes.longest_simple]]), 0, barcode.size)

  // allow(slow-guard): a volume has few spans.
  packer.add(title, Volume {
    barcode: barcode.bytes,
    branch,
    issues,
    grade,
    width,
    must_stay,
    has_simple_barcode,
  })

  barcodes.fingerprint(barcode.bytes, has_simple_barcode)
}

fn checked_barcode(barcode: Str) -> Str {
  from barcode

  if not barcode.bytes.any(byte => byte.is_digit() or byte.is_letter()) {
    _ = filled(barcodes.key(written_out(barcode, "barcode")), "barcode")
  }

  if barcodes.is_rewritten(barcode) {
    fail BadRow {
      message: "barcode: {barcode} looks like a number that a spreadsheet rewrote, so import "
        + "barcodes as text, and copy this one from its label",
    }
  }

  barcode
}

fn read_width(text: Str) -> Width? { Width.of(try volume.Millimeters.read(text)) }

fn read_statement(text: Str, column: Str, published: read Numbering? = none) -> Statement {
  statement.parse(text, published) catch e { fail BadRow { message: "{column}: {e.message}" } }
}

// Reads the first row that isn't blank, and returns the keys of its names.
pub fn read_header(edit reader: csv.Reader, headings: Headings) -> List<Text> {
  names = read_names(edit reader, headings)
  if headings.optional.has("keep") and not names.has("keep") {
    similar = reader.row.filter(name => looks_like_keep(name)).map(name => unicode.trim(name))
    if not similar.is_empty() {
      fail BadRow {
        message: "marks under {similar.join(" or ")} would be ignored, so name that column keep, "
          + "or add a keep column if it means something else",
      }
    }
  }

  names
}

fn looks_like_keep(heading: Str) -> Bool {
  key = spelling.key(heading)
  key.contains("keep") or key.contains("retain")
}

// The part of `read_header` that a wrong separator would fail.
fn read_names(edit reader: csv.Reader, headings: Headings) -> List<Text> {
  var names = List<Text>()
  while names.is_empty() and reader.next() {
    if not is_blank(reader.row) { names = reader.row.map(name => spelling.key(name)) }
  }

  missing = headings.required.filter(heading => not names.has(heading))
  if not missing.is_empty() {
    fail BadRow { message: "the header lacks {missing.join(", ")}" }
  }

  for heading in headings.required + headings.optional {
    if names.count(name => name == heading) > 1 {
      fail BadRow { message: "two columns are named {heading}" }
    }
  }

  names
}

const separators: List<csv.Separator> = [',', ';', '\t', '|']

// The one that gives a good header. If none does, a guess makes for the best message.
pub fn separator_of(text: Str, headings: Headings) -> csv.Separator {
  for separator in separators {
    var reader = csv.reader(text, separator)
    _ = read_names(edit reader, headings) catch _ { continue }
    return separator
  }

  // A ditto mark in the header would hide it from the library's guess.
  first_line = text.first_bytes(text.find_or_end('\n') + 1)
  separators.first_where(each => ditto.first_mark(first_line, each) is not none)
    else csv.guess_separator(text)
}

pub fn is_blank(row: [Text]) -> Bool { row.all(each => each.is_blank()) }

const ditto_message = "this quote looks like a ditto mark, so write out what each such mark stands "
  + "for, or else don't begin a cell of several lines with a separator or a line break"

// Handles each row that isn't blank, and then fails if any was bad. After a bad header or a
// misplaced quote there's no telling the cells apart, so it stops there.
fn each_row(text: Str, headings: Headings, handle: fn(Row) fails BadRow) {
  separator = separator_of(text, headings)

  // The text is cut after a ditto mark, so that the reader finds it unclosed and gives its line.
  mark = ditto.first_mark(text, separator)
  readable = if mark is some(at) { text[..at + 1] } else { text }
  var reader = csv.reader(readable, separator), problems = List<Problem>()
  {
    names = read_header(edit reader, headings)
    while reader.next() {
      if is_blank(reader.row) { continue }
      handle(Row.of(reader, names)) catch e {
        problems.push(Problem { line: reader.line, message: e.message })
      }
    }
  } catch failure {
    problems.push(match failure {
      BadRow(e) => Problem { line: reader.line, message: e.message }
      csv.ParseError(e) if e.kind is :unclosed_quote and mark is not none => Problem {
        line: e.line,
        message: ditto_message,
      }
      csv.ParseError(e) => Problem { line: e.line, message: "{e.kind.message()}" }
    })
  }

  if not problems.is_empty() { fail BadRecords { problems } }
}

type Row { line: Size, names: [Text], cells: [Text] } where cells.size == names.size

fn Row.of(reader: csv.Reader, names: [Text]) -> Row {
  from reader, names

  if reader.row.size != names.size {
    fail BadRow { message: "a row has a different number of cells than the header" }
  }

  Row { line: reader.line, names, cells: reader.row }
}

fn cell(row: Row, column: Str) -> Str {
  from row

  trimmed(row.cells, row.names.find(column) else panic("the header was checked"))
}

// An optional column that the file lacks reads as empty.
fn trimmed(row: [Text], column: Size?) -> Str { unicode.trim(row[column else return ""]) }

fn filled(text: Str, column: Str) -> Str {
  from text

  if text.is_empty() { fail BadRow { message: "{column}: it's blank" } }
  text
}

fn written_out(text: Str, column: Str) -> Str {
  from text

  if ditto.is_only_marks(text) {
    fail BadRow { message: "{column}: it looks like a ditto mark, so write out what it stands for" }
  }

  text
}
