// Reads what one cell of either file says, or finds what's wrong with it.
import ./barcodes
import ./ditto
import ./numbering { Numbering }
import ./records { BadRow }
import ./statement { Statement }
import ./volume { PartnerCopies, Width }

pub fn filled(text: Str, column: Str) -> Str {
  from text

  if text.is_empty() { fail BadRow { message: "{column}: it's blank" } }
  text
}

pub fn written_out(text: Str, column: Str) -> Str {
  from text

  if ditto.is_only_marks(text) {
    fail BadRow { message: "{column}: it looks like a ditto mark, so write out what it stands for" }
  }

  text
}

pub fn checked_barcode(barcode: Str) -> Str {
  from barcode

  if not barcode.bytes.any(byte => byte.is_digit() or byte.is_letter()) {
    _ = filled(barcodes.key(written_out(barcode, "barcode")), "barcode")
  }

  if barcodes.is_rewritten(barcode) {
    fail BadRow {
      message: "barcode: {barcode} looks like a number that a spreadsheet rewrote, so import "
        + "barcodes as text, and copy this one from its label",
    }
  }

  barcode
}

pub fn read_statement(text: Str, column: Str, published: read Numbering? = none) -> Statement {
  statement.parse(text, published) catch e { fail BadRow { message: "{column}: {e.message}" } }
}

pub fn read_width(text: Str) -> Width? { Width.of(try volume.Millimeters.read(text)) }

pub fn read_partner_copies(text: Str) -> PartnerCopies? {
  if text.is_empty() { return 0 }
  PartnerCopies.of(try text.parse_digits(10))
}
