// Writes the parts of a volume that the reports have in common.
part proofs/printing

import csv
import printf
import ./full_numbering { FullNumbering }
import ./holdings { no_volume }
import ./numbering { Numbering, Place, Span }
import ./put { wrote }
import ./volume { Grade, Volume }
import ./words { word_of }

// Names come from other people's records, and mustn't be able to forge a line or drive a terminal.
pub fn printable(text: Str) -> Text { printf.replace_control_chars(text) }

pub fn barcode_text(bound: Volume) -> Text { printable(bound.barcode.utf8_lossy()) }

// A simple barcode is printed as it is, and any other with its control characters replaced.
pub spec fn shown_barcode(bound: Volume) -> [u8] {
  opaque
  if bound.has_simple_barcode { bound.barcode } else { barcode_text(bound).bytes }
}

// A part of a statement is at most two volume numbers and two issue numbers, with their captions.
pub const longest_range = 64

// A span is written as four parts: its first volume and issue, and its last. Each is a caption and
// a number, and either may be left out, which takes no branch. `digit_mask` is 0 or all ones.
type Part { caption: u32, caption_size: u8 where it <= 4, digit_mask: u8 where it is 0 | 7 }

fn parts_for(
  has_volume: Bool,
  has_issues: Bool,
  has_two_volumes: Bool,
  has_two_issues: Bool,
) -> [Part; 4] {
  claim are_parts_for(result, has_volume, has_issues, has_two_volumes, has_two_issues)

  [
    part(has_volume, "v."),
    part(has_issues, if has_volume { ":no." } else { "no." }),
    part(has_two_volumes, if has_issues { "-v." } else { "-" }),
    part(has_issues and has_two_issues, if has_two_volumes { ":no." } else { "-" }),
  ]
}

fn part(is_written: Bool, caption: Str) -> Part {
  if not is_written { return Part { caption: 0, caption_size: 0, digit_mask: 0 } }
  Part { caption: u32(word_of(caption)), caption_size: u8(caption.size), digit_mask: 7 }
}

type Shapes { parts: List<[Part; 4]> }
  claim every shape, each in @parts {
    are_parts_for(each, (shape & 1) != 0, (shape & 2) != 0, (shape & 4) != 0, (shape & 8) != 0)
  }

const shapes = Shapes {
  parts: List.filled_by(16, shape => {
    parts_for((shape & 1) != 0, (shape & 2) != 0, (shape & 4) != 0, (shape & 8) != 0)
  }),
}

// Writes what `FullNumbering.describe` returns.
pub inline fn put_issues(
  edit out: [u8],
  start: Size,
  published: FullNumbering,
  issues: [Span],
) -> Size {
  require not issues.is_empty()
  claim wrote(old out, out, start, result, published.statement_of(issues))

  if published.has_extras() {
    return put.bytes(edit out, start, published.describe(issues))
  }

  put_ordinary_issues(edit out, start, published.ordinary, issues)
}

inline fn put_ordinary_issues(
  edit out: [u8],
  start: Size,
  published: Numbering,
  issues: [Span],
) -> Size {
  require not issues.is_empty()
  claim wrote(old out, out, start, result, published.statement_of(issues))

  var at = start
  for number, span in issues {
    invariant if number > 0 {
      wrote(old out, out, start, at, published.listed(issues[..number]))
    } else {
      out == old out and at == start
    }

    at = put_span(edit out, at, published, span)
  }

  at - 2
}

// Writes a span and a comma.
inline fn put_span(edit out: [u8], at: Size, published: Numbering, span: Span) -> Size {
  claim wrote(old out, out, at, result, published.text_of(span) + ", ")

  (first, last) = (published.issue_at(span.start), published.issue_at(span.end - 1))
  numbers = [max(first.volume, 0), Int(first.number), max(last.volume, 0), Int(last.number)]
  if not numbers.all(each => each < put.small_numbers) or published.first_break(span) is not none {
    return put.bytes(edit out, at, published.describe([span]) + ", ")
  }

  has_volume = first.volume != no_volume
  is_whole = has_volume & first.opens_volume & last.closes_volume
  parts = shapes.parts[
    Int(has_volume)
      + 2 * Int(not is_whole)
      + 4 * Int(first.volume != last.volume)
      + 8 * Int(span.end - span.start > 1)
  ]

  proof numbering.places_are_in_order(published, first, span.start, last, span.end - 1)
  proof parts_spell_span(parts, first.place(), last.place())
  edit room = out[at..at + longest_range]
  at + put_parts(edit room, parts, numbers)
}

inline fn put_parts(edit room: [u8], parts: [Part; 4], numbers: [Int; 4]) -> Size {
  claim wrote(
    old room,
    room,
    0,
    result,
    parts[0].text(numbers[0])
      + parts[1].text(numbers[1])
      + parts[2].text(numbers[2])
      + parts[3].text(numbers[3])
      + ", ",
  )

  var size = parts[0].put(edit room, 0, numbers[0])
  size = parts[1].put(edit room, size, numbers[1])
  size = parts[2].put(edit room, size, numbers[2])
  size = parts[3].put(edit room, size, numbers[3])
  put.short(edit room, size, ", ")
}

inline fn Part.put(self, edit room: [u8], start: Size, number: Size) -> Size {
  claim wrote(old room, room, start, result, @text(number))

  room.store_le32(start, @caption)
  at = start + @caption_size
  at + (put.digits(edit room, at, number) & @digit_mask)
}

const grade_names: List<[u8; 16]> = Grade.all.map(grade => {
  var name = [u8(0); 16]
  name[..grade.name.size].copy_from(grade.name)
  name[15] = u8(grade.name.size)
  name
})

pub inline fn put_grade(edit out: [u8], at: Size, grade: Grade) -> Size {
  claim wrote(old out, out, at, result, grade.name)

  name = grade_names[Int(grade)]
  out[at..at + 16].copy_from(name)
  at + name[15]
}

// Returns a writer for the rows after a header.
pub fn new_sheet() -> csv.Writer {
  claim is_blank_sheet(result)

  var sheet = csv.Writer.for_people(',', line_ending: :lf)
  sheet.write_row(["title", "volume"])
  _ = sheet.take_text()
  sheet
}

pub spec fn is_blank_sheet(sheet: csv.Writer) -> Bool {
  sheet.pending_text() == "" and sheet.separator_byte() == ',' and sheet.row_ending() is :lf
}

// How the CSV writer writes a cell among ordinary ones, and in a row that's all in quotes.
pub data CellForms { usual: Text, quoted: Text }

// Returns none if the cell changes how the rest of its row is written, as a formula does.
pub fn cell_forms(cell: Str) -> CellForms? {
  var sheet = new_sheet()
  sheet.write_row([cell, "a"])
  usual = sheet.take_text()
  sheet.write_row([cell, "a + b"])
  quoted = sheet.take_text()
  CellForms {
    usual: try usual.strip_suffix(",a\n"),
    quoted: try quoted.strip_suffix(",\"a + b\"\n"),
  }
}
