import random
import ./printing { CellForms, cell_forms, new_sheet, printable }
import ./readers { header, pick, read_in_pieces, read_plainly }

fn padded(barcode: Str) -> List<u8> { concat([barcode, "a".repeat(longest_simple)]) }

fn expect_safe_if_simple(barcode: Str) {
  if not is_simple(padded(barcode), 0, barcode.size) { return }

  var sheet = new_sheet()
  expect cell_forms(barcode) == CellForms { usual: barcode, quoted: "\"{barcode}\"" }
  sheet.write_row(["a", barcode, "{barcode} + {barcode}"])
  expect sheet.take_text() == "\"a\",\"{barcode}\",\"{barcode} + {barcode}\"\n"
  expect printable(barcode) == barcode

  var plain = barcode.lower_ascii().replace(" ", "")
  while plain != "0" and plain.starts_with("0") { plain = plain.trim_prefix("0") }
  expect key(barcode) == plain
}

test "a simple barcode is printed as it is, whichever bytes are in it" {
  for code in 0..256 {
    letter = "{Char(u8(code))}"
    for barcode in [letter, "a{letter}", "1{letter}1", "a {letter}a"] {
      expect_safe_if_simple(barcode)
    }
  }
}

test "a simple barcode is printed as it is, whichever two bytes it starts with" {
  for first in u8('0')..=u8('z') {
    for second in u8(' ')..=u8('z') { expect_safe_if_simple("{Char(first)}{Char(second)}7") }
  }
}

test "a simple barcode is printed as it is, however its kinds of byte are put together" {
  set_time_limit(120s)
  kinds = "a1 -./:_".chars.map(kind => "{kind}")
  for code in 0..1 << 12 {
    middle = [0, 3, 6, 9].map(shift => kinds[(code >> shift) & 7]).join("")
    expect_safe_if_simple("{if code % 3 == 0 { "7" } else { "B" }}{middle}")
  }
}

test "the usual barcodes are simple" {
  barcode = each("C101", "39015012345678", "3 9015 01234 5678", "Per-12/a.b_c:d", "x".repeat(32))
  expect is_simple(padded(barcode), 0, barcode.size)
  for odd in ["x".repeat(33), "b -7", "b--7", "IDn102"] {
    expect not is_simple(padded(odd), 0, odd.size)
  }
}

test "a number that a spreadsheet rewrote is told from a barcode that only resembles one" {
  rewritten =
    "0.0|12.000|1 2 . 0 0|3.90150E+13|3,9015E+13|4e+13|4.E+13|-4E+13|0E+0|4 E + 1|'0123|' 0"
  for barcode in rewritten.split('|') { expect (barcode, is_rewritten(barcode)) == (barcode, true) }

  others =
    "3901.5|1990.10|A1.0|12E4|12.|.0|1.0.0|12,0|-1.0|E+13|.E+1|4E+|4E-13|4E+1.0|1.2,3E+4|'|'1.0|1'"
  for barcode in others.split('|') { expect (barcode, is_rewritten(barcode)) == (barcode, false) }
}

test "a hash that's in two pieces is noticed, as are hashes that crowd together" {
  spread = List.filled_by(2000, number => hash(padded("b{number}"), 0, "b{number}".size))
  expect are_surely_distinct([Hashes(spread[..900]), Hashes(spread[900..])])
  expect not are_surely_distinct([Hashes(spread[..901]), Hashes(spread[900..])])
  expect not are_surely_distinct([Hashes(List.filled_by(300, number => u64(number) << 32))])
}

test "a barcode that's used twice is noticed, however it's written" {
  (first, second) = each(
    ("b1", "B1"),
    ("b1", "\" b1\""),
    ("É", "e\u{301}"),
    ("k", "\u{212a}"),
    ("b1", "\u{feff}b1"),
    ("b 1", "b\u{a0}1\u{200b}"),
    ("0012345", "12345"),
    ("0", "000"),
    ("0 0 a", "\u{200b}0\u{a0}A"),
    ("0-1", "-1"),
    ("0".repeat(40) + "7", "7"),
  )

  expect read_in_pieces("{header}{first},Acta,v.1,good,9\n{second},Acta,v.2,good,9\n") is none
}

// Writes a barcode's characters in either case, with anything between them that leaves no ink, and
// perhaps with more zeros in front.
fn respelled(edit rng: random.Rng, barcode: Str) -> Text {
  gaps: List<Text> = if rng.below(2) == 0 {
    [" ", "  "]
  } else {
    ["\t", "\n", "\u{a0}", "\u{2009}", "\u{3000}", "\u{200b}", "\u{ad}", "\u{feff}"]
  }

  var written = ""
  for char in ("0".repeat([0, 0, 1, 4][rng.below(4)]) + barcode).chars {
    if rng.below(6) == 0 { written.add(pick(edit rng, gaps)) }
    written.add(pick(edit rng, ["{char}", "{char}".upper_ascii()]))
  }

  written.trim_prefix("\n")  // That would be taken for a ditto mark.
}

test "two rows are one copy just when their barcodes have the same characters" (seed: u64) {
  var rng = random.new(seed)
  characters: List<Text> = ["0", "1", "9", "a", "i", "d", "k", "-", ".", "_"]
  barcode = List.filled_by(1 + rng.below(36), _ => pick(edit rng, characters)).join("")
  are_zeros = barcode.bytes.all(byte => byte == '0')
  for added in ["", pick(edit rng, characters)] {
    other = barcode + added
    is_same = added == "" or (are_zeros and added == "0")
    written = [respelled(edit rng, barcode), respelled(edit rng, other)]
    text = header + written.map(each => "\"{each}\",Acta,v.1,good,9\n").join("")
    is_refused = is_same or written.any(each => is_rewritten(each))
    expect (text, read_plainly(text) is none) == (text, is_refused)
    expect (text, read_in_pieces(text) is none) == (text, is_refused)
  }
}

test "other zeros and all punctuation tell copies apart, which stay in the order of their text" {
  codes: List<Text> = [
    "0.12", "000", "0070", "012", "07", "1.2", "102", "120", "A-12", "A012", "A12",
  ]
  text = header + codes.reversed().map(code => "{code},Acta,v.1,good,9\n").join("")
  expect read_plainly(text) == codes.map(code => "Acta|{code}||0..12|good|9.0|false")
  expect read_in_pieces(text) == read_plainly(text)
}

// Writes a number in one of the ways that a spreadsheet saves it.
fn as_saved(edit rng: random.Rng, digits: Str) -> Text {
  (kept, power) = (1 + rng.below(digits.size), (digits.size - 1).zero_pad(1 + rng.below(2)))
  point = pick(edit rng, if kept > 1 { [".", ","] } else { ["", "", "."] })
  pick(edit rng, [
    "{digits}.{"0".repeat(1 + rng.below(3))}",
    "{digits[..1]}{point}{digits[1..kept]}E+{power}",
    "'{digits}",
  ])
}

test "no copy is counted twice for having been through a spreadsheet" (seed: u64) {
  var rng = random.new(seed)
  digits = List.filled_by(1 + rng.below([3, 36][rng.below(2)]), _ => "{rng.below(10)}").join("")
  saved = as_saved(edit rng, digits)

  // With a letter anywhere in it, it was never a number.
  at = rng.below(saved.size + 1)
  for other in [saved, "{saved[..at]}a{saved[at..]}"] {
    lead = Int(other.starts_with("'"))  // `respelled` may put zeros in front.
    written = other[..lead] + respelled(edit rng, other[lead..])
    text = "{header}{digits},Acta,v.1,good,9\n\"{written}\",Acta,v.1,good,9\n"
    expect (text, read_plainly(text) is none) == (text, other == saved)
    expect (text, read_in_pieces(text)) == (text, read_plainly(text))
  }
}
