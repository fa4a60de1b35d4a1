// Reads what one cell of either file says, or fails with what's wrong with it.
import ./barcodes
import ./ditto
import ./holdings { Statement }
import ./numbering { Numbering }
import ./records { BadRow }
import ./spelling
import ./statement
import ./volume { Grade, Millimeters, PartnerCopies, Width }

// A barcode that has passed the checks which don't depend on other rows.
pub type Barcode { pub readonly text: Str }

pub fn read_barcode(text: Str) -> Barcode {
  from text

  check_written_out(text, "barcode")
  if spelling.is_blank(text) { fail BadRow { message: "barcode: it's blank" } }
  if barcodes.is_rewritten(text) {
    fail BadRow {
      message: "barcode: {text} looks like a number that a spreadsheet rewrote, so import "
        + "barcodes as text, and copy this one from its label",
    }
  }

  Barcode { text }
}

pub fn read_title(text: Str) -> Str {
  from text

  check_written_out(text, "title")
  if text.is_empty() { fail BadRow { message: "title: it's blank" } }
  text
}

pub fn read_branch(text: Str) -> Str {
  from text

  check_written_out(text, "branch")
  text
}

fn check_written_out(text: Str, column: Str) {
  if ditto.is_only_marks(text) {
    fail BadRow { message: "{column}: it looks like a ditto mark, so write out what it stands for" }
  }
}

pub fn read_statement(text: Str, column: Str, published: read Numbering? = none) -> Statement {
  statement.parse(text, published) catch e { fail BadRow { message: "{column}: {e.message}" } }
}

pub fn read_grade(text: Str) -> Grade {
  Grade.from_name(text.lower_ascii())
    else fail BadRow { message: "condition: expected excellent, good, fair or poor" }
}

pub fn read_width(text: Str) -> Width {
  if Millimeters.read(text) is some(number) and Width.of(number) is some(width) { return width }
  fail BadRow { message: "width_mm: expected a width above 0, such as 42 or 42.5" }
}

pub fn read_keep(text: Str) -> Bool {
  match text.lower_ascii() {
    "yes" => true
    "no" | "" => false
    else => fail BadRow { message: "keep: expected yes, no or nothing" }
  }
}

pub fn read_partner_copies(text: Str) -> PartnerCopies {
  if text.is_empty() { return 0 }
  if text.parse_digits(10) is some(number) and PartnerCopies.of(number) is some(copies) {
    return copies
  }

  fail BadRow { message: "partner_copies: expected a whole number from 0 to 99, or nothing" }
}
