// Reads the two CSV files that staff supply. Every bad row is reported, and none is skipped, since
// a plan that's made from part of the records can't be trusted.
import csv
import unicode
import ./depot { Depot, Packer, Piece }
import ./numbering { Numbering, Pattern }
import ./statement { Range, no_volume }
import ./volume { Grade, Journal, Volume, Width }

pub data Problem { line: Int, message: Text }
pub data BadRecords { problems: List<Problem> }

type BadRow { message: Text }

// The rows of the titles file that name one title.
type Listing { name: Text, first_line: Int, patterns: List<Pattern> = [] }

pub fn read_titles(text: Str) -> List<Journal> {
  var listings = Map<Text, Listing>()
  each_row(text, ["title", "volumes", "issues"], row => {
    name = filled_cell(row, "title")
    pattern = read_pattern(row)
    edit listing =
      listings.get_or_insert(unicode.name_key(name), Listing { name, first_line: row.line })
    listing.patterns.push(pattern)
  })

  var titles = List<Journal>(), problems = List<Problem>()
  for _, listing in listings {
    numbered = Numbering(listing.patterns) catch e {
      problems.push(Problem { line: listing.first_line, message: "{listing.name}: {e.message()}" })
      continue
    }

    titles.push(Journal { name: listing.name, numbering: numbered })
  }

  if not problems.is_empty() { fail BadRecords { problems } }
  titles
}

fn read_pattern(row: csv.Reader) -> Pattern {
  (first_volume, last_volume) = if cell(row, "volumes").is_empty() {
    (no_volume, no_volume)
  } else {
    read_volume_range(row)
  }

  if read_ranges(row, "issues") is [range]
      and range.last.volume == no_volume
      and range.first.issue is some(first_issue)
      and range.last.issue is some(last_issue) {
    return Pattern { first_volume, last_volume, first_issue, last_issue }
  }

  fail BadRow { message: "issues: expected one range, such as no.1-12" }
}

fn read_volume_range(row: csv.Reader) -> (Int, Int) {
  if read_ranges(row, "volumes") is [range]
      and range.first.issue is none
      and range.last.issue is none {
    return (range.first.volume, range.last.volume)
  }

  fail BadRow { message: "volumes: expected one range, such as v.1-20" }
}

const rows_per_piece = 16_384

pub fn read_volumes(text: Str, take titles: List<Journal>) -> Depot {
  var title_at = Map<Text, Size>(), barcode_lines = Map<Text, Size>()
  for at, title in titles { title_at[unicode.name_key(title.name)] = at }

  var pieces = List<Piece>(), packer = Packer(titles.size)
  each_row(text, ["barcode", "title", "holdings", "condition", "width_mm"], row => {
    barcode = filled_cell(row, "barcode")
    first_line = barcode_lines.get_or_insert(unicode.name_key(barcode), row.line)
    if first_line != row.line {
      fail BadRow { message: "barcode: {barcode} is already on line {first_line}" }
    }

    name = filled_cell(row, "title")
    at = title_at.get(unicode.name_key(name))
      else fail BadRow { message: "title: {name} isn't in the titles file" }
    add_volume(edit packer, row, barcode, at, titles[at].numbering)
    if packer.count() == rows_per_piece {
      pieces.push(replace(edit packer, Packer(titles.size)).finish())
    }
  })

  pieces.push(packer.finish())
  Depot(titles, pieces)
}

fn add_volume(
  edit packer: Packer,
  row: csv.Reader,
  barcode: Str,
  title: Size,
  published: Numbering,
) {
  issues = published.expand(read_ranges(row, "holdings")) catch numbering.NumberingError(e) {
    fail BadRow { message: "holdings: {e.message()}" }
  }

  grade = Grade.from_name(cell(row, "condition").lower_ascii())
    else fail BadRow { message: "condition: expected excellent, good, fair or poor" }
  width = read_width(cell(row, "width_mm"))
    else fail BadRow { message: "width_mm: expected a width above 0, such as 42 or 42.5" }
  must_stay = match cell(row, "keep").lower_ascii() {
    "yes" => true
    "no" | "" => false
    else => fail BadRow { message: "keep: expected yes, no or nothing" }
  }

  branch = packer.branch_number(cell(row, "branch"))
  packer.add(title, Volume { barcode: barcode.bytes, branch, issues, grade, width, must_stay })
}

fn read_width(text: Str) -> Width? { Width.of(try volume.Millimeters.read(text)) }

fn read_ranges(row: csv.Reader, column: Str) -> List<Range> {
  statement.parse(cell(row, column)) catch e { fail BadRow { message: "{column}: {e.message}" } }
}

// Handles each row that isn't blank, and then fails if any was bad.
fn each_row(text: Str, required_columns: [Str], handle: fn(csv.Reader) fails BadRow) {
  var problems = List<Problem>()
  {
    var row = csv.named_reader(text, csv.guess_separator(text))
    row.rename_columns(name => name.trim().lower_ascii())
    missing = required_columns.filter(column => not row.names.any(name => name == column))
    if not missing.is_empty() {
      fail BadRecords {
        problems: [Problem { line: 1, message: "the header lacks {missing.join(", ")}" }],
      }
    }

    while row.next() {
      if row.row.all(each => each.is_blank()) { continue }
      handle(row) catch e {
        problems.push(Problem { line: row.line, message: e.message })
      }
    }
  } catch csv.ParseError(e) {
    problems.push(Problem { line: e.line, message: "{e.kind.message()}" })
  }

  if not problems.is_empty() { fail BadRecords { problems } }
}

// An optional column that the file lacks reads as empty.
fn cell(row: csv.Reader, column: Str) -> Str {
  from row

  unicode.trim(row.get(column) else "")
}

fn filled_cell(row: csv.Reader, column: Str) -> Str {
  from row

  text = cell(row, column)
  if text.is_empty() { fail BadRow { message: "{column}: it's blank" } }
  text
}
