// Compares barcodes and the names of columns as staff see them.
import unicode

// Two texts are the same if they have the same key. It leaves out what can't be seen or told apart
// in print, such as the byte-order mark that's left where two files were joined.
pub fn key(text: Str) -> Text {
  var seen = ""
  for char in text.chars {
    if not is_unseen(char) {
      seen.push_char(if char.is_space() { ' ' } else { char })
    }
  }

  unicode.name_key(seen)
}

fn is_unseen(char: Char) -> Bool {
  char.is_unsafe_to_print() or char == '\u{fffd}' or unicode.is_default_ignorable(char)
}

pub fn leaves_no_ink(char: Char) -> Bool { char.is_space() or is_unseen(char) }

pub fn is_blank(text: Str) -> Bool { text.chars.all(char => leaves_no_ink(char)) }
