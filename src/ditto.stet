// Finds a quote that was typed to mean "the same as above".
//
// To CSV it opens a cell, which the next such mark closes. That joins the start of one row to the
// end of another, and the result has the right number of cells. A spreadsheet puts quotes around
// the mark, and then it passes for a name.
import ./spelling

// Whether a cell has quotation marks, and nothing else that can be seen.
pub fn is_only_marks(cell: Str) -> Bool {
  var has_mark = false
  for char in cell.chars {
    if char is '"' | '\'' | '“' | '”' | '\u{3003}' {
      has_mark = true
    } else if not spelling.leaves_no_ink(char) {
      return false
    }
  }

  has_mark
}

// Returns where the first ditto mark is. The text starts outside quotes.
pub fn first_mark(text: Str, separator: u8) -> Size? {
  var at: Size = 0
  loop {
    open = at + try text.bytes[at..].find('"')
    if is_mark(text, open, separator) { return open }
    at = min(closing_quote(text, open) + 1, text.size)
  }
}

// Whether the cell at `start` is quoted, runs over several lines, and begins as the rest of a row
// would.
pub inline fn is_mark(text: Str, start: Size, separator: u8) -> Bool {
  text.get(start) == '"'
    and begins_as_rest_of_row(text[start + 1..], separator)
    and text.bytes[start..closing_quote(text, start)].any(byte => byte is '\n' | '\r')
}

// A cell that's never closed runs to the end of the text.
fn closing_quote(text: [u8], open: Size) -> Size {
  var at = open + 1
  loop {
    at += text[at..].find_or_end('"')
    if text.get(at + 1) != '"' { return at }
    at += 2
  }
}

inline fn begins_as_rest_of_row(text: Str, separator: u8) -> Bool {
  for char in text.chars {
    if char == Char(separator) or char is '\n' | '\r' { return true }
    if not char.is_space() { return false }
  }

  false
}
