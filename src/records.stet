// Finds the header and the rows of either CSV file that staff supply. Every bad row is reported,
// and none is skipped, since a plan that's made from part of the records can't be trusted.
import csv
import unicode
import ./ditto
import ./spelling

pub data Problem { line: Int, message: Text }
pub data BadRecords { problems: List<Problem> }

pub data BadRow { message: Text }

// The columns that a file must have, and those that it may. Any others are ignored.
pub data Headings { required: List<Text>, optional: List<Text> = [] }

// A header that has every required heading, and none twice that isn't ignored.
pub type Header { pub readonly written: List<Text>, keys: List<Text> }

pub fn Header.column_count(self) -> Size { @keys.size }

pub fn Header.optional_column(self, heading: Str) -> Size? { @keys.find(heading) }

pub fn Header.required_column(self, heading: Str) -> Size {
  @keys.find(heading) else panic("the header was checked")
}

// Reads the first row that isn't blank.
pub fn read_header(edit reader: csv.Reader, headings: Headings) -> Header {
  var written = List<Text>()
  while written.is_empty() and reader.next() {
    if not is_blank(reader.row) { written = reader.row }
  }

  keys = written.map(heading => spelling.key(heading))
  missing = headings.required.filter(heading => not keys.has(heading))
  if not missing.is_empty() {
    fail BadRow { message: "the header lacks {missing.join(", ")}" }
  }

  for heading in headings.required + headings.optional {
    if keys.count(key => key == heading) > 1 {
      fail BadRow { message: "two columns are named {heading}" }
    }
  }

  Header { written, keys }
}

const separators: List<csv.Separator> = [',', ';', '\t', '|']

// The one that gives a good header. If none does, a guess makes for the best message.
pub fn separator_of(text: Str, headings: Headings) -> csv.Separator {
  for separator in separators {
    var reader = csv.reader(text, separator)
    _ = read_header(edit reader, headings) catch _ { continue }
    return separator
  }

  // A ditto mark in the header would hide it from the library's guess.
  first_line = text.first_bytes(text.find_or_end('\n') + 1)
  separators.first_where(each => ditto.first_mark(first_line, each) is not none)
    else csv.guess_separator(text)
}

pub fn is_blank(row: [Text]) -> Bool { row.all(each => each.is_blank()) }

const ditto_message = "this quote looks like a ditto mark, so write out what each such mark stands "
  + "for, or else don't begin a cell of several lines with a separator or a line break"

// Handles each row that isn't blank, and then fails if any was bad. After a bad header or a
// misplaced quote there's no telling the cells apart, so it stops there.
// `handle` also gets the columns that `find_columns` found in the header.
pub fn each_row<C: Plain>(
  text: Str,
  headings: Headings,
  find_columns: fn(Header) -> C fails BadRow,
  handle: fn(Row, C) fails BadRow,
) {
  separator = separator_of(text, headings)

  // The text is cut after a ditto mark, so that the reader finds it unclosed and gives its line.
  mark = ditto.first_mark(text, separator)
  readable = if mark is some(at) { text[..at + 1] } else { text }
  var reader = csv.reader(readable, separator), problems = List<Problem>()
  {
    header = read_header(edit reader, headings)
    columns = find_columns(header)
    while reader.next() {
      if is_blank(reader.row) { continue }
      handle(Row.of(reader, header), columns) catch e {
        problems.push(Problem { line: reader.line, message: e.message })
      }
    }
  } catch failure {
    problems.push(match failure {
      BadRow(e) => Problem { line: reader.line, message: e.message }
      csv.ParseError(e) if e.kind is :unclosed_quote and mark is not none => Problem {
        line: e.line,
        message: ditto_message,
      }
      csv.ParseError(e) => Problem { line: e.line, message: "{e.kind.message()}" }
    })
  }

  if not problems.is_empty() { fail BadRecords { problems } }
}

pub data Row { line: Size, column_count: Size, cells: [Text] } where cells.size == column_count

fn Row.of(reader: csv.Reader, header: Header) -> Row {
  from reader

  column_count = header.column_count()
  if reader.row.size != column_count {
    fail BadRow { message: "a row has a different number of cells than the header" }
  }

  Row { line: reader.line, column_count, cells: reader.row }
}

// Returns a cell without the spaces around it. An optional column that the file lacks reads as
// empty.
pub fn cell(row: [Text], column: Size?) -> Str { unicode.trim(row[column else return ""]) }
