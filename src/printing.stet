// Writes the parts of a volume that the reports have in common.
import csv
import printf
import ./numbering { Numbering, Span }
import ./put
import ./statement { no_volume }
import ./volume { Grade, Volume }
import ./words { word_of }

// Names come from other people's records, and mustn't be able to forge a line or drive a terminal.
pub fn printable(text: Str) -> Text { printf.replace_control_chars(text) }

pub fn barcode_text(bound: Volume) -> Text { printable(bound.barcode.utf8_lossy()) }

// A span is at most two volume numbers and two issue numbers, with their captions.
pub const longest_span = 64

// A span is written as four parts: its first volume and issue, and its last. Each is a caption and
// a number, and either may be left out, which takes no branch. `digit_mask` is 0 or all ones.
type Part { caption: u32, caption_size: u8 where it <= 4, digit_mask: u8 where it <= 7 }

fn parts_for(
  has_volume: Bool,
  has_issues: Bool,
  has_two_volumes: Bool,
  has_two_issues: Bool,
) -> [Part; 4] {
  [
    part(has_volume, "v."),
    part(has_issues, if has_volume { ":no." } else { "no." }),
    part(has_two_volumes, if has_issues { "-v." } else { "-" }),
    part(has_issues and has_two_issues, if has_two_volumes { ":no." } else { "-" }),
  ]
}

fn part(is_written: Bool, caption: Str) -> Part {
  if not is_written { return Part { caption: 0, caption_size: 0, digit_mask: 0 } }
  Part { caption: u32(word_of(caption)), caption_size: u8(caption.size), digit_mask: 7 }
}

const parts_by_shape: List<[Part; 4]> = List.filled_by(16, shape => {
  parts_for((shape & 1) != 0, (shape & 2) != 0, (shape & 4) != 0, (shape & 8) != 0)
})

// Writes what `Numbering.describe` returns.
pub inline fn put_issues(
  edit out: [u8],
  start: Size,
  published: Numbering,
  issues: [Span],
) -> Size {
  var at = start
  for number, span in issues {
    (first, last) = (published.issue_at(span.start), published.issue_at(span.end - 1))
    numbers = [max(first.volume, 0), Int(first.number), max(last.volume, 0), Int(last.number)]
    if not numbers.all(each => each < put.small_numbers) {
      at = put.bytes(edit out, at, published.describe(issues[number..number + 1]) + ", ")
      continue
    }

    has_volume = first.volume != no_volume
    is_whole = has_volume & first.opens_volume & last.closes_volume
    parts = parts_by_shape[
      Int(has_volume)
        + 2 * Int(not is_whole)
        + 4 * Int(first.volume != last.volume)
        + 8 * Int(span.end - span.start > 1)
    ]

    edit room = out[at..at + longest_span]
    var size: Size = 0
    for k in 0..4 {
      room.store_le32(size, parts[k].caption)
      size += parts[k].caption_size
      size += put.digits(edit room, size, numbers[k]) & parts[k].digit_mask
    }

    at += put.short(edit room, size, ", ")
  }

  at - 2
}

const grade_names: List<[u8; 16]> = Grade.all.map(grade => {
  var name = [u8(0); 16]
  name[..grade.name.size].copy_from(grade.name)
  name[15] = u8(grade.name.size)
  name
})

pub inline fn put_grade(edit out: [u8], at: Size, grade: Grade) -> Size {
  name = grade_names[Int(grade)]
  out[at..at + 16].copy_from(name)
  at + name[15]
}

// Returns a writer for the rows after a header.
pub fn new_sheet() -> csv.Writer {
  var sheet = csv.Writer.for_people(',', line_ending: :lf)
  sheet.write_row(["title", "volume"])
  _ = sheet.take_text()
  sheet
}

// How the CSV writer writes a cell among ordinary ones, and in a row that's all in quotes.
pub data CellForms { usual: Text, quoted: Text }

// Returns none if the cell changes how the rest of its row is written, as a formula does.
pub fn cell_forms(edit sheet: csv.Writer, cell: Str) -> CellForms? {
  sheet.write_row([cell, "a"])
  usual = sheet.take_text()
  sheet.write_row([cell, "a + b"])
  quoted = sheet.take_text()
  CellForms {
    usual: try usual.strip_suffix(",a\n"),
    quoted: try quoted.strip_suffix(",\"a + b\"\n"),
  }
}
