import random
import ./readers { read_in_pieces, read_plainly }
import ./volumes_file { header, volume_problems }

test "a file that isn't the table that's expected is refused" {
  expect volume_problems("barcode,title,condition\n") == ["1: the header lacks holdings, width_mm"]
  expect volume_problems("")
    == ["1: the header lacks barcode, title, holdings, condition, width_mm"]
  expect volume_problems(header + "a,Acta,v.1:no.1,3,good,9,\n")
    == ["2: a row has a different number of cells than the header"]
}

test "two columns can only have the same name if they're ignored" {
  name = each("note", "barcode", "title", "holdings", "condition", "width_mm", "branch", "keep")
  text = "{name},{name.upper_ascii()},{readers.header},,a,Acta,v.1,good,9\n"
  expect (read_plainly(text) is not none) == (name == "note")
  expect read_in_pieces(text) == read_plainly(text)
}

test "blank rows and other columns are ignored, whatever they look like" {
  row = "a,Acta,v.1,good,9,"
  text = each(
    "{header}  \n{row}\n",
    "{header},,\n{row}\n",
    ",,,,,\n{header}{row}\n",
    "note,Note,{header},,{row}\n",
  )
  expect volume_problems(text).is_empty()
}

test "a comma without quotes doesn't hide the bad rows after it" {
  expect volume_problems(header + "a,Acta,v.1:no.1,3,good,9,\nb,Acta,v.2:no.1,3,good,9,\n") == [
    "2: a row has a different number of cells than the header",
    "3: a row has a different number of cells than the header",
  ]
}

test "just the bad rows are reported, each on its line, whatever is around them" (seed: u64) {
  var rng = random.new(seed), lines = List<Text>(), bad_lines = List<Int>()
  others = List.filled_by(rng.below(4), _ => ["note,", "Note,", "shelf,", ","][rng.below(4)])
  padding = ",".repeat(others.size)
  for number in 0..=rng.below(8) {
    for _ in 0..rng.below(3) {
      lines.push(["", " "][rng.below(2)] + ",".repeat(rng.below(9)))
    }

    if number == 0 {
      lines.push(others.join("") + header.trim())
      continue
    }

    rest = ["v.1,good,9,", "v.9,good,9,", "v.1,good,9", "v.1:no.1,3,good,9,"][rng.below(4)]
    lines.push("{padding}b{number},Acta,{rest}")
    if rest != "v.1,good,9," { bad_lines.push(lines.size) }
  }

  text = lines.join("\n").replace(",", [",", ";", "\t", "|"][rng.below(4)])
  reported = volume_problems(text).map(problem => problem.cut(':').0.to_int() else panic("a line"))
  expect (text, reported) == (text, bad_lines)
}
