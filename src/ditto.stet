// Finds a quote that was typed to mean "the same as above".
//
// To CSV it opens a cell, which the next such mark closes. That joins the start of one row to the
// end of another, and the result has the right number of cells.

// Returns where the first ditto mark is. The text starts outside quotes.
pub fn first_mark(text: Str, separator: u8) -> Size? {
  var at: Size = 0
  loop {
    open = at + try text.bytes[at..].find('"')
    close = closing_quote(text, open)
    if follows_mark(text[open + 1..close], separator) { return open }
    at = min(close + 1, text.size)
  }
}

// A cell that's never closed runs to the end of the text.
fn closing_quote(text: [u8], open: Size) -> Size {
  var at = open + 1
  loop {
    at += text[at..].find_or_end('"')
    if text.get(at + 1) != '"' { return at }
    at += 2
  }
}

// Whether a quoted cell runs over several lines, and begins as the rest of a row would.
fn follows_mark(cell: Str, separator: u8) -> Bool {
  for char in cell.chars {
    if char is '\n' | '\r' { return true }
    if char == Char(separator) { return cell.has('\n') or cell.has('\r') }
    if not char.is_space() { return false }
  }

  false
}
