// Writes the parts of a volume that the reports have in common.
import csv
import printf
import ./numbering { Numbering, Span }
import ./put
import ./statement { no_volume }
import ./volume { Grade, Volume }

// Names come from other people's records, and mustn't be able to forge a line or drive a terminal.
pub fn printable(text: Str) -> Text { printf.replace_control_chars(text) }

pub fn barcode_text(bound: Volume) -> Text { printable(bound.barcode.utf8_lossy()) }

// A span is at most two volume numbers and two issue numbers, with their captions.
pub const longest_span = 64

// Writes what `Numbering.describe` returns.
pub inline fn put_issues(
  edit out: [u8],
  start: Size,
  published: Numbering,
  issues: [Span],
) -> Size {
  var at = start
  for span in issues {
    first = published.issue_at(span.start)
    last = published.issue_at(span.end - 1)
    has_volume = first.volume != no_volume
    has_issues = not (has_volume & first.opens_volume & last.closes_volume)
    has_two_volumes = first.volume != last.volume
    has_two_issues = has_issues & (span.end - span.start > 1)

    if has_volume {
      at = put.number(edit out, put.short(edit out, at, "v."), first.volume)
      at = put.only_if(has_issues, at, put.short(edit out, at, ":"))
    }

    at = put.only_if(
      has_issues,
      at,
      put.number(edit out, put.short(edit out, at, "no."), first.number),
    )
    _ = put.short(edit out, at, "-v.")
    at += Int(has_two_volumes | has_two_issues) + 2 * Int(has_two_volumes & has_issues)
    at = put.only_if(has_two_volumes, at, put.number(edit out, at, max(last.volume, 0)))
    at = put.only_if(has_two_volumes & has_issues, at, put.short(edit out, at, ":no."))
    at = put.only_if(has_two_issues, at, put.number(edit out, at, last.number))
    at = put.short(edit out, at, ", ")
  }

  at - 2
}

const grade_names: List<[u8; 16]> = Grade.all.map(grade => {
  var name = [u8(0); 16]
  name[..grade.name.size].copy_from(grade.name)
  name[15] = u8(grade.name.size)
  name
})

pub inline fn put_grade(edit out: [u8], at: Size, grade: Grade) -> Size {
  name = grade_names[Int(grade)]
  out[at..at + 16].copy_from(name)
  at + name[15]
}

// Returns a writer for the rows after a header.
pub fn new_sheet() -> csv.Writer {
  var sheet = csv.Writer.for_people(',', line_ending: :lf)
  sheet.write_row(["title", "volume"])
  _ = sheet.take_text()
  sheet
}

// How the CSV writer writes a cell among ordinary ones, and in a row that's all in quotes.
pub data CellForms { usual: Text, quoted: Text }

// Returns none if the cell changes how the rest of its row is written, as a formula does.
pub fn cell_forms(edit sheet: csv.Writer, cell: Str) -> CellForms? {
  sheet.write_row([cell, "a"])
  usual = sheet.take_text()
  sheet.write_row([cell, "a + b"])
  quoted = sheet.take_text()
  CellForms {
    usual: try usual.strip_suffix(",a\n"),
    quoted: try quoted.strip_suffix(",\"a + b\"\n"),
  }
}
