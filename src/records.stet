// Finds the header and the rows of either CSV file that staff supply. Every bad row is reported,
// and none is skipped, since a plan that's made from part of the records can't be trusted.
import csv
import unicode
import ./ditto
import ./spelling

pub data Problem { line: Int, message: Text }
pub data BadRecords { problems: List<Problem> }

pub data BadRow { message: Text }

// The columns that a file must have, and those that it may. Any others are ignored.
pub data Headings { required: List<Text>, optional: List<Text> = [] }

// Reads the first row that isn't blank, and returns the keys of its names.
pub fn read_header(edit reader: csv.Reader, headings: Headings) -> List<Text> {
  names = read_names(edit reader, headings)
  if headings.optional.has("keep") and not names.has("keep") {
    similar = reader.row.filter(name => looks_like_keep(name)).map(name => unicode.trim(name))
    if not similar.is_empty() {
      fail BadRow {
        message: "marks under {similar.join(" or ")} would be ignored, so name that column keep, "
          + "or add a keep column if it means something else",
      }
    }
  }

  names
}

fn looks_like_keep(heading: Str) -> Bool {
  key = spelling.key(heading)
  key.contains("keep") or key.contains("retain")
}

// The part of `read_header` that a wrong separator would fail.
fn read_names(edit reader: csv.Reader, headings: Headings) -> List<Text> {
  var names = List<Text>()
  while names.is_empty() and reader.next() {
    if not is_blank(reader.row) { names = reader.row.map(name => spelling.key(name)) }
  }

  missing = headings.required.filter(heading => not names.has(heading))
  if not missing.is_empty() {
    fail BadRow { message: "the header lacks {missing.join(", ")}" }
  }

  for heading in headings.required + headings.optional {
    if names.count(name => name == heading) > 1 {
      fail BadRow { message: "two columns are named {heading}" }
    }
  }

  names
}

const separators: List<csv.Separator> = [',', ';', '\t', '|']

// The one that gives a good header. If none does, a guess makes for the best message.
pub fn separator_of(text: Str, headings: Headings) -> csv.Separator {
  for separator in separators {
    var reader = csv.reader(text, separator)
    _ = read_names(edit reader, headings) catch _ { continue }
    return separator
  }

  // A ditto mark in the header would hide it from the library's guess.
  first_line = text.first_bytes(text.find_or_end('\n') + 1)
  separators.first_where(each => ditto.first_mark(first_line, each) is not none)
    else csv.guess_separator(text)
}

pub fn is_blank(row: [Text]) -> Bool { row.all(each => each.is_blank()) }

const ditto_message = "this quote looks like a ditto mark, so write out what each such mark stands "
  + "for, or else don't begin a cell of several lines with a separator or a line break"

// Handles each row that isn't blank, and then fails if any was bad. After a bad header or a
// misplaced quote there's no telling the cells apart, so it stops there.
pub fn each_row(text: Str, headings: Headings, handle: fn(Row) fails BadRow) {
  separator = separator_of(text, headings)

  // The text is cut after a ditto mark, so that the reader finds it unclosed and gives its line.
  mark = ditto.first_mark(text, separator)
  readable = if mark is some(at) { text[..at + 1] } else { text }
  var reader = csv.reader(readable, separator), problems = List<Problem>()
  {
    names = read_header(edit reader, headings)
    while reader.next() {
      if is_blank(reader.row) { continue }
      handle(Row.of(reader, names)) catch e {
        problems.push(Problem { line: reader.line, message: e.message })
      }
    }
  } catch failure {
    problems.push(match failure {
      BadRow(e) => Problem { line: reader.line, message: e.message }
      csv.ParseError(e) if e.kind is :unclosed_quote and mark is not none => Problem {
        line: e.line,
        message: ditto_message,
      }
      csv.ParseError(e) => Problem { line: e.line, message: "{e.kind.message()}" }
    })
  }

  if not problems.is_empty() { fail BadRecords { problems } }
}

pub data Row { line: Size, names: [Text], cells: [Text] } where cells.size == names.size

fn Row.of(reader: csv.Reader, names: [Text]) -> Row {
  from reader, names

  if reader.row.size != names.size {
    fail BadRow { message: "a row has a different number of cells than the header" }
  }

  Row { line: reader.line, names, cells: reader.row }
}

pub fn cell(row: Row, column: Str) -> Str {
  from row

  trimmed(row.cells, row.names.find(column) else panic("the header was checked"))
}

// An optional column that the file lacks reads as empty.
pub fn trimmed(row: [Text], column: Size?) -> Str { unicode.trim(row[column else return ""]) }
