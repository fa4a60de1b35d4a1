import random
import ./readers { header, pick, read_in_pieces, read_plainly }

// Makes a volumes file with nothing wrong, in any of the ways that one may be written.
fn made_up_file(edit rng: random.Rng) -> Text {
  separator = pick(edit rng, [",", ",", ";", "\t", "|"])
  var columns: List<Text> = ["barcode", "Title", "holdings", "condition", "width_mm"]
  for optional in ["branch", "keep", "note"] {
    if rng.below(4) > 0 { columns.push(optional) }
  }

  rng.shuffle(edit columns)
  var text = pick(edit rng, ["", "\u{feff}"]) + columns.join(separator)
  for number in 0..rng.below(12) {
    text.add(pick(edit rng, [
      "\n",
      "\n",
      "\r\n",
      "\n\r\n\n",
      "\n{separator.repeat(columns.size - 1)}\n",
    ]))
    is_leaflet = rng.below(4) == 0
    row = columns.map(column => {
      cell = made_up_cell(edit rng, column, number, is_leaflet)
      has_to_quote = cell.contains(separator) or cell.has('"') or cell.has('\n')
      if has_to_quote or rng.below(8) == 0 { "\"{cell.replace("\"", "\"\"")}\"" } else { cell }
    })

    text.add(row.join(separator))
  }

  text + pick(edit rng, ["", "\n", "\r\n"])
}

fn made_up_cell(edit rng: random.Rng, column: Str, number: Int, is_leaflet: Bool) -> Text {
  usual_and_odd: (List<Text>, List<Text>) = match column {
    "barcode" => (
      ["b{number}", "3901500000{number}", "3 9015 A-{"0".repeat(rng.below(30))}.{number}"],
      [" b{number}", "é\"{number}", "={number}\n2", "b{number}\u{a0}"],
    )
    "Title" if is_leaflet => (["Leaflets, New Series"], ["leaflets, new series "])
    "Title" => (["Acta"], ["ACTA", "The \"Öl\" Times"])
    "holdings" if is_leaflet => (["no.7", "no.1-300", "no.3/4,9"], ["no.9,no.3", "Nr 1 – 2"])
    "holdings" => (["v.2", "v.1:no.3-7,9 (1990)", "v.3:7-4:6; v.6"], ["v.4, v.2", " v.13/14"])
    "condition" => (["excellent", "good", "Fair", "POOR"], [" good"])
    "width_mm" =>
      (["7", "42", "42.5", "0.1", "1234.0", "007"], ["1e2", "+3", "5.", ".5", "4.50", "123456"])
    "branch" =>
      (["", "East", "Malmö Public Library"], [" East", "\"E\", ;", "x".repeat(70), "a\r\nb"])
    "keep" => (["", "", "yes", "No"], [" YES", " "])
    else => (["", "see\nalso", "a,b;c"], ["\"\n\"", "a\n\n"])
  }

  pick(edit rng, if rng.below(12) == 0 { usual_and_odd.1 } else { usual_and_odd.0 })
}

test "a good file reads as it does a row at a time, wherever it's cut" (seed: u64) {
  var rng = random.new(seed)
  text = made_up_file(edit rng)
  expected = read_plainly(text)
  expect expected is not none
  if text.has('\n') {
    expect read_in_pieces(text, 40 + rng.below(500), 300 + rng.below(200)) == expected
  }
}

test "a damaged file is given up on, or reads as it does a row at a time" (seed: u64) {
  var rng = random.new(seed)
  var text = made_up_file(edit rng).into_bytes()
  damage = "\"\"\r\n,;\t 0.9-/:(vB".bytes + [0xc3, 0]
  for _ in 0..=rng.below(2) {
    at = rng.below(text.size)
    match rng.below(3) {
      0 => text.remove(at)
      1 => text.insert(at + rng.below(2), damage[rng.below(damage.size)])
      else => text[at] = damage[rng.below(damage.size)]
    }
  }

  found = read_in_pieces(text, 40 + rng.below(500))
  expect found is none or found == read_plainly(text)
}

test "a fault is noticed wherever it falls among 64 bytes" {
  rows = each(
    "a,Acta,v.1,good,9\r",
    "a\r,Acta,v.1,good,9",
    "a\"b\",Acta,v.1,good,9",
    "\"a\"b,Acta,v.1,good,9",
    "a,Acta,v.1,good,\"9",
    "a,Acta,v.1\ngood,9",
    "a,Acta,v.1,good,9,b,Acta,v.1,good,9",
  )

  expect read_in_pieces("{header}{"x".repeat(each(25..48))},Acta,v.1,good,9\n{rows}", 1000) is none
}

test "a row that's longer than a block is left to the other reader" {
  expect read_in_pieces("{header}{"x".repeat(500)},Acta,v.1,good,9\n") is none
}

test "the separator is the header's, whatever the rows are full of" {
  var text = "barcode;title;holdings;condition;width_mm;note\n"
  for number in 0..40 { text.add("b{number};Acta;v.1;good;9;{"a,".repeat(400)}\n") }
  found = read_in_pieces(text, 10_000, 4000)
  expect found?.size == 40 and found == read_plainly(text)
}
