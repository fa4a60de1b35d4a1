import ./printing { CellForms, cell_forms, new_sheet, printable }

fn padded(barcode: Str) -> List<u8> { concat([barcode, "a".repeat(longest_simple)]) }

fn expect_safe_if_simple(barcode: Str) {
  if not is_simple(padded(barcode), 0, barcode.size) { return }

  var sheet = new_sheet()
  expect cell_forms(barcode) == CellForms { usual: barcode, quoted: "\"{barcode}\"" }
  sheet.write_row(["a", barcode, "{barcode} + {barcode}"])
  expect sheet.take_text() == "\"a\",\"{barcode}\",\"{barcode} + {barcode}\"\n"
  expect printable(barcode) == barcode

  var plain = barcode.lower_ascii().replace(" ", "")
  while plain != "0" and plain.starts_with("0") { plain = plain.trim_prefix("0") }
  expect key(barcode) == plain
}

test "a simple barcode is printed as it is, whichever bytes are in it" {
  for code in 0..256 {
    letter = "{Char(u8(code))}"
    for barcode in [letter, "a{letter}", "1{letter}1", "a {letter}a"] {
      expect_safe_if_simple(barcode)
    }
  }
}

test "and whichever two it starts with" {
  for first in u8('0')..=u8('z') {
    for second in u8(' ')..=u8('z') { expect_safe_if_simple("{Char(first)}{Char(second)}7") }
  }
}

test "and however they're put together" {
  set_time_limit(120s)
  kinds = "a1 -./:_".chars.map(kind => "{kind}")
  for code in 0..1 << 12 {
    middle = [0, 3, 6, 9].map(shift => kinds[(code >> shift) & 7]).join("")
    expect_safe_if_simple("{if code % 3 == 0 { "7" } else { "B" }}{middle}")
  }
}

test "the usual barcodes are simple" {
  barcode = each("C101", "39015012345678", "3 9015 01234 5678", "Per-12/a.b_c:d", "x".repeat(32))
  expect is_simple(padded(barcode), 0, barcode.size)
  for odd in ["x".repeat(33), "b -7", "b--7", "IDn102"] {
    expect not is_simple(padded(odd), 0, odd.size)
  }
}

test "a number that a spreadsheet rewrote is told from a barcode that only resembles one" {
  rewritten =
    "0.0|12.000|1 2 . 0 0|3.90150E+13|3,9015E+13|4e+13|4.E+13|-4E+13|0E+0|4 E + 1|'0123|' 0"
  for barcode in rewritten.split('|') { expect (barcode, is_rewritten(barcode)) == (barcode, true) }

  others =
    "3901.5|1990.10|A1.0|12E4|12.|.0|1.0.0|12,0|-1.0|E+13|.E+1|4E+|4E-13|4E+1.0|1.2,3E+4|'|'1.0|1'"
  for barcode in others.split('|') { expect (barcode, is_rewritten(barcode)) == (barcode, false) }
}

test "a hash that's in two pieces is noticed, as are hashes that crowd together" {
  spread = List.filled_by(2000, number => hash(padded("b{number}"), 0, "b{number}".size))
  expect are_surely_distinct([Hashes(spread[..900]), Hashes(spread[900..])])
  expect not are_surely_distinct([Hashes(spread[..901]), Hashes(spread[900..])])
  expect not are_surely_distinct([Hashes(List.filled_by(300, number => u64(number) << 32))])
}
