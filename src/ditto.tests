import random
import ./readers { header, pick, read_in_pieces, read_plainly, sample_titles }
import ./titles_file { read_titles }
import ./volumes_file { read_volumes }

test "a cell of several lines is a ditto mark if it begins with the separator or a line break" {
  cell = each(",a\nb", "\n", "\r\na", ",a\rb", "  ,\n", "\t\u{a0}\n", ",\"\"\n")
  expect first_mark("\"a\",\"{cell}{each("\",b\n", "")}", ',') == 4
}

test "a cell on one line, or one that begins with other text, isn't a ditto mark" {
  cell = each("", " ", ",a", "a,\nb", ";a\nb", " é\n", "\"\"\n", "a\"\",\n")
  expect first_mark("a,\"{cell}\",\n\"b\"\n", ',') is none
}

test "a tab that separates cells isn't passed over as a space" {
  expect first_mark("\"\ta\nb\"", '\t') == 0
  expect first_mark("\"\ta\nb\"", ',') is none
}

// Types a table by hand, with a ditto mark in one column of the rows that `is_marked` picks. It
// has a column of notes too. Returns the text, and the line of its first mark.
fn typed(edit rng: random.Rng, rows: [List<Text>], is_marked: [Bool]) -> (Text, Int?) {
  separator = pick(edit rng, [",", ";", "\t", "|"])
  ending = pick(edit rng, ["\n", "\r\n"])
  notes: List<Text> = [
    "",
    "",
    "a",
    "see{ending}also",
    " é{separator}{ending}",
    "{separator}b",
    "\"\n",
  ]
  (note_column, marked_column) = (rng.below(rows[0].size + 1), rng.below(rows[0].size + 1))
  var text = pick(edit rng, ["", "\u{feff}"]), first_mark: Int? = none
  for at, row in rows {
    var cells = copy row
    cells.insert(note_column, if at == 0 { "note" } else { pick(edit rng, notes) })
    for column, cell in cells {
      if column > 0 { text.add(separator) }
      if is_marked[at] and column == marked_column {
        if first_mark is none { first_mark = 1 + text.count("\n") }
        text.add(pick(edit rng, ["\"", "\"", "\"", "\"  ", "\"\u{a0}"]))
      } else if cell.contains(separator) or cell.has('\n') {
        text.add("\"{cell.replace("\"", "\"\"")}\"")
      } else {
        text.add(cell)
      }
    }

    text.add(ending)
  }

  (text, first_mark)
}

test "a typed file has a volume for each row, or is refused at its first ditto mark" (seed: u64) {
  var rng = random.new(seed)
  titles = read_titles(sample_titles)
  for _ in 0..10 {
    var rows: List<List<Text>> = [["barcode", "title", "holdings", "condition", "width_mm"]]
    for number in 0..=rng.below(6) { rows.push(["b{number}", "Acta", "v.1", "good", "9"]) }
    (text, first_mark) = typed(edit rng, rows, rows.map(_ => rng.below(4) == 0))

    count = if first_mark is none { some(rows.size - 1) } else { none }
    expect (text, read_plainly(text)?.size) == (text, count)
    expect (text, read_in_pieces(text, 20 + rng.below(200))?.size) == (text, count)
    _ = read_volumes(text, titles) catch e {
      expect (text, some(e.problems[0].line)) == (text, first_mark)
    }
  }
}

test "a typed titles file has a title for each row, or is refused at its first mark" (seed: u64) {
  var rng = random.new(seed)
  for _ in 0..10 {
    var rows: List<List<Text>> = [["title", "volumes", "issues"]]
    for number in 0..=rng.below(6) { rows.push(["T{number}", "v.1", "no.1-4"]) }
    (text, first_mark) = typed(edit rng, rows, rows.map(_ => rng.below(4) == 0))

    titles = read_titles(text) catch e {
      expect (text, some(e.problems[0].line)) == (text, first_mark)
      continue
    }

    expect (text, first_mark, titles.journals.size) == (text, none, rows.size - 1)
  }
}

test "rows that end in a carriage return alone don't hide a ditto mark" {
  text = each(
    "\",{header.trim()}\r\",{header},a,Acta,v.1,good,9\n",
    "note,{header}\",a,Acta,v.1,good,9\r\",b,Acta,v.2,good,9\n",
  )

  expect read_in_pieces(text) is none and read_plainly(text) is none
}

// Returns a cell with quotation marks and spaces, and whether it has anything else that shows.
fn made_up_marks(edit rng: random.Rng) -> (Text, Bool) {
  has_more = rng.below(3) == 0
  var parts =
    List.filled_by(1 + rng.below(3), _ => pick(edit rng, ["\"", "'", "“", "”", "\u{3003}"]))
  for _ in 0..rng.below(3) {
    parts.push(pick(edit rng, [" ", "\t", "\u{a0}", "\u{200b}"]))
  }

  if has_more { parts.push(pick(edit rng, ["a", "é", "-", "«"])) }
  rng.shuffle(edit parts)
  ("\"{parts.join("").replace("\"", "\"\"")}\"", has_more)
}

test "no title, barcode or branch is only quotation marks, though any other cell may be" (
  seed: u64,
) {
  var rng = random.new(seed)
  (cell, has_more) = made_up_marks(edit rng)
  for row in ["{cell},Acta,,", "b,Acta,{cell},", "b,Acta,,{cell}"] {
    text = "barcode,title,branch,note,holdings,condition,width_mm\n"
      + "a,Acta,East,,v.1,good,9\n".repeat(rng.below(2))
      + "{row},v.1,good,9\n"
    expect (text, read_plainly(text) is not none) == (text, has_more or row.ends_with(cell))
    expect (text, read_in_pieces(text)) == (text, read_plainly(text))
  }

  for row in ["{cell},", "Acta,{cell}"] {
    text = "title,note,volumes,issues\n{row},v.1,no.1\n"
    count = read_titles(text).journals.size catch _ { 0 }
    expect (text, count) == (text, Int(has_more or row.ends_with(cell)))
  }
}
