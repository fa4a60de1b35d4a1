import random
import ./depot { Depot }
import ./numbering { Span, add_span }
import ./printing
import ./samples { contents }
import ./statement { Point, no_volume }

const titles_file = """
  title,volumes,issues
  Acta,v.1-9,no.1-12
  "Leaflets, New Series",,no.1-500
  "The ""Öl"" Times",v.1-9,no.1-12
  Acta,v.11-20,no.1-4
  "The ""Öl"" Times",v.11-20,no.1-4
  """

fn pick(edit rng: random.Rng, choices: [Text]) -> Text { choices[rng.below(choices.size)] }

// Makes a volumes file with nothing wrong, in any of the ways that one may be written.
fn made_up_file(edit rng: random.Rng) -> Text {
  separator = pick(edit rng, [",", ",", ";", "\t", "|"])
  var columns: List<Text> = ["barcode", "Title", "holdings", "condition", "width_mm"]
  for optional in ["branch", "keep", "note"] {
    if rng.below(4) > 0 { columns.push(optional) }
  }

  rng.shuffle(edit columns)
  var text = pick(edit rng, ["", "\u{feff}"]) + columns.join(separator)
  for number in 0..rng.below(12) {
    text.add(pick(edit rng, [
      "\n",
      "\n",
      "\r\n",
      "\n\r\n\n",
      "\n{separator.repeat(columns.size - 1)}\n",
    ]))
    is_leaflet = rng.below(4) == 0
    row = columns.map(column => {
      cell = made_up_cell(edit rng, column, number, is_leaflet)
      has_to_quote = cell.contains(separator) or cell.has('"') or cell.has('\n')
      if has_to_quote or rng.below(8) == 0 { "\"{cell.replace("\"", "\"\"")}\"" } else { cell }
    })

    text.add(row.join(separator))
  }

  text + pick(edit rng, ["", "\n", "\r\n"])
}

fn made_up_cell(edit rng: random.Rng, column: Str, number: Int, is_leaflet: Bool) -> Text {
  usual_and_odd: (List<Text>, List<Text>) = match column {
    "barcode" => (
      ["b{number}", "3901500000{number}", "3 9015 A-{"0".repeat(rng.below(30))}.{number}"],
      [" b{number}", "é\"{number}", "={number}\n2", "b{number}\u{a0}"],
    )
    "Title" if is_leaflet => (["Leaflets, New Series"], ["leaflets, new series "])
    "Title" => (["Acta"], ["ACTA", "The \"Öl\" Times"])
    "holdings" if is_leaflet => (["no.7", "no.1-300", "no.3/4,9"], ["no.9,no.3", "Nr 1 – 2"])
    "holdings" => (["v.2", "v.1:no.3-7,9 (1990)", "v.3:7-4:6; v.6"], ["v.4, v.2", " v.13/14"])
    "condition" => (["excellent", "good", "Fair", "POOR"], [" good"])
    "width_mm" =>
      (["7", "42", "42.5", "0.1", "1234.0", "007"], ["1e2", "+3", "5.", ".5", "4.50", "123456"])
    "branch" =>
      (["", "East", "Malmö Public Library"], [" East", "\"E\", ;", "x".repeat(70), "a\r\nb"])
    "keep" => (["", "", "yes", "No"], [" YES", " "])
    else => (["", "see\nalso", "a,b;c"], ["\"\n\"", "a\n\n"])
  }

  pick(edit rng, if rng.below(12) == 0 { usual_and_odd.1 } else { usual_and_odd.0 })
}

fn read_plainly(text: [u8], published: Str = titles_file) -> List<Text>? {
  titles = catalog.read_titles(published)
  found = catalog.read_volumes(try text.utf8(), titles) catch _ { return none }
  contents(Depot(titles.journals, found))
}

fn read_in_pieces(
  text: [u8],
  piece: Size = 64,
  block: Size = 400,
  published: Str = titles_file,
) -> List<Text>? {
  titles = catalog.read_titles(published)
  found = try read_all(:memory(text), text.size, titles, Sizes { piece, block })
  contents(Depot(titles.journals, found))
}

test "a good file reads as it does a row at a time, wherever it's cut" (seed: u64) {
  var rng = random.new(seed)
  text = made_up_file(edit rng)
  expected = read_plainly(text)
  expect expected is not none
  if text.has('\n') {
    expect read_in_pieces(text, 40 + rng.below(500), 300 + rng.below(200)) == expected
  }
}

test "a damaged file is given up on, or reads as it does a row at a time" (seed: u64) {
  var rng = random.new(seed)
  var text = made_up_file(edit rng).into_bytes()
  damage = "\"\"\r\n,;\t 0.9-/:(vB".bytes + [0xc3, 0]
  for _ in 0..=rng.below(2) {
    at = rng.below(text.size)
    match rng.below(3) {
      0 => text.remove(at)
      1 => text.insert(at + rng.below(2), damage[rng.below(damage.size)])
      else => text[at] = damage[rng.below(damage.size)]
    }
  }

  found = read_in_pieces(text, 40 + rng.below(500))
  expect found is none or found == read_plainly(text)
}

const header = "barcode,title,holdings,condition,width_mm\n"

test "a fault is noticed wherever it falls among 64 bytes" {
  rows = each(
    "a,Acta,v.1,good,9\r",
    "a\r,Acta,v.1,good,9",
    "a\"b\",Acta,v.1,good,9",
    "\"a\"b,Acta,v.1,good,9",
    "a,Acta,v.1,good,\"9",
    "a,Acta,v.1\ngood,9",
    "a,Acta,v.1,good,9,b,Acta,v.1,good,9",
  )

  expect read_in_pieces("{header}{"x".repeat(each(25..48))},Acta,v.1,good,9\n{rows}", 1000) is none
}

// Types a table by hand, with a ditto mark in one column of the rows that `is_marked` picks. It
// has a column of notes too. Returns the text, and the line of its first mark.
fn typed(edit rng: random.Rng, rows: [List<Text>], is_marked: [Bool]) -> (Text, Int?) {
  separator = pick(edit rng, [",", ";", "\t", "|"])
  ending = pick(edit rng, ["\n", "\r\n"])
  notes: List<Text> = [
    "",
    "",
    "a",
    "see{ending}also",
    " é{separator}{ending}",
    "{separator}b",
    "\"\n",
  ]
  (note_column, marked_column) = (rng.below(rows[0].size + 1), rng.below(rows[0].size + 1))
  var text = pick(edit rng, ["", "\u{feff}"]), first_mark: Int? = none
  for at, row in rows {
    var cells = copy row
    cells.insert(note_column, if at == 0 { "note" } else { pick(edit rng, notes) })
    for column, cell in cells {
      if column > 0 { text.add(separator) }
      if is_marked[at] and column == marked_column {
        if first_mark is none { first_mark = 1 + text.count("\n") }
        text.add(pick(edit rng, ["\"", "\"", "\"", "\"  ", "\"\u{a0}"]))
      } else if cell.contains(separator) or cell.has('\n') {
        text.add("\"{cell.replace("\"", "\"\"")}\"")
      } else {
        text.add(cell)
      }
    }

    text.add(ending)
  }

  (text, first_mark)
}

test "a typed file has a volume for each row, or is refused at its first ditto mark" (seed: u64) {
  var rng = random.new(seed)
  titles = catalog.read_titles(titles_file)
  for _ in 0..10 {
    var rows: List<List<Text>> = [["barcode", "title", "holdings", "condition", "width_mm"]]
    for number in 0..=rng.below(6) { rows.push(["b{number}", "Acta", "v.1", "good", "9"]) }
    (text, first_mark) = typed(edit rng, rows, rows.map(_ => rng.below(4) == 0))

    count = if first_mark is none { some(rows.size - 1) } else { none }
    expect (text, read_plainly(text)?.size) == (text, count)
    expect (text, read_in_pieces(text, 20 + rng.below(200))?.size) == (text, count)
    _ = catalog.read_volumes(text, titles) catch e {
      expect (text, some(e.problems[0].line)) == (text, first_mark)
    }
  }
}

test "and a typed titles file has a title for each row, or is refused there" (seed: u64) {
  var rng = random.new(seed)
  for _ in 0..10 {
    var rows: List<List<Text>> = [["title", "volumes", "issues"]]
    for number in 0..=rng.below(6) { rows.push(["T{number}", "v.1", "no.1-4"]) }
    (text, first_mark) = typed(edit rng, rows, rows.map(_ => rng.below(4) == 0))

    titles = catalog.read_titles(text) catch e {
      expect (text, some(e.problems[0].line)) == (text, first_mark)
      continue
    }

    expect (text, first_mark, titles.journals.size) == (text, none, rows.size - 1)
  }
}

// Returns a cell with quotation marks and spaces, and whether it has anything else that shows.
fn made_up_marks(edit rng: random.Rng) -> (Text, Bool) {
  has_more = rng.below(3) == 0
  var parts =
    List.filled_by(1 + rng.below(3), _ => pick(edit rng, ["\"", "'", "“", "”", "\u{3003}"]))
  for _ in 0..rng.below(3) {
    parts.push(pick(edit rng, [" ", "\t", "\u{a0}", "\u{200b}"]))
  }

  if has_more { parts.push(pick(edit rng, ["a", "é", "-", "«"])) }
  rng.shuffle(edit parts)
  ("\"{parts.join("").replace("\"", "\"\"")}\"", has_more)
}

test "no title, barcode or branch is only quotation marks, though any other cell may be" (
  seed: u64,
) {
  var rng = random.new(seed)
  (cell, has_more) = made_up_marks(edit rng)
  for row in ["{cell},Acta,,", "b,Acta,{cell},", "b,Acta,,{cell}"] {
    text = "barcode,title,branch,note,holdings,condition,width_mm\n"
      + "a,Acta,East,,v.1,good,9\n".repeat(rng.below(2))
      + "{row},v.1,good,9\n"
    expect (text, read_plainly(text) is not none) == (text, has_more or row.ends_with(cell))
    expect (text, read_in_pieces(text)) == (text, read_plainly(text))
  }

  for row in ["{cell},", "Acta,{cell}"] {
    text = "title,note,volumes,issues\n{row},v.1,no.1\n"
    count = catalog.read_titles(text).journals.size catch _ { 0 }
    expect (text, count) == (text, Int(has_more or row.ends_with(cell)))
  }
}

test "rows that end in a carriage return alone don't hide a ditto mark" {
  text = each(
    "\",{header.trim()}\r\",{header},a,Acta,v.1,good,9\n",
    "note,{header}\",a,Acta,v.1,good,9\r\",b,Acta,v.2,good,9\n",
  )

  expect read_in_pieces(text) is none and read_plainly(text) is none
}

test "a barcode that's used twice is noticed, however it's written" {
  (first, second) = each(
    ("b1", "B1"),
    ("b1", "\" b1\""),
    ("É", "e\u{301}"),
    ("k", "\u{212a}"),
    ("b1", "\u{feff}b1"),
    ("b 1", "b\u{a0}1\u{200b}"),
    ("0012345", "12345"),
    ("0", "000"),
    ("0 0 a", "\u{200b}0\u{a0}A"),
    ("0-1", "-1"),
    ("0".repeat(40) + "7", "7"),
  )

  expect read_in_pieces("{header}{first},Acta,v.1,good,9\n{second},Acta,v.2,good,9\n") is none
}

// Writes a barcode's characters in either case, with anything between them that leaves no ink, and
// perhaps with more zeros in front.
fn respelled(edit rng: random.Rng, barcode: Str) -> Text {
  gaps: List<Text> = if rng.below(2) == 0 {
    [" ", "  "]
  } else {
    ["\t", "\n", "\u{a0}", "\u{2009}", "\u{3000}", "\u{200b}", "\u{ad}", "\u{feff}"]
  }

  var written = ""
  for char in ("0".repeat([0, 0, 1, 4][rng.below(4)]) + barcode).chars {
    if rng.below(6) == 0 { written.add(pick(edit rng, gaps)) }
    written.add(pick(edit rng, ["{char}", "{char}".upper_ascii()]))
  }

  written.trim_prefix("\n")  // That would be taken for a ditto mark.
}

test "two rows are one copy just when their barcodes have the same characters" (seed: u64) {
  var rng = random.new(seed)
  characters: List<Text> = ["0", "1", "9", "a", "i", "d", "k", "-", ".", "_"]
  barcode = List.filled_by(1 + rng.below(36), _ => pick(edit rng, characters)).join("")
  are_zeros = barcode.bytes.all(byte => byte == '0')
  for added in ["", pick(edit rng, characters)] {
    other = barcode + added
    is_same = added == "" or (are_zeros and added == "0")
    written = [respelled(edit rng, barcode), respelled(edit rng, other)]
    text = header + written.map(each => "\"{each}\",Acta,v.1,good,9\n").join("")
    is_refused = is_same or written.any(each => barcodes.is_rewritten(each))
    expect (text, read_plainly(text) is none) == (text, is_refused)
    expect (text, read_in_pieces(text) is none) == (text, is_refused)
  }
}

// Writes a number in one of the ways that a spreadsheet saves it.
fn as_saved(edit rng: random.Rng, digits: Str) -> Text {
  (kept, power) = (1 + rng.below(digits.size), (digits.size - 1).zero_pad(1 + rng.below(2)))
  point = pick(edit rng, if kept > 1 { [".", ","] } else { ["", "", "."] })
  pick(edit rng, [
    "{digits}.{"0".repeat(1 + rng.below(3))}",
    "{digits[..1]}{point}{digits[1..kept]}E+{power}",
    "'{digits}",
  ])
}

test "no copy is counted twice for having been through a spreadsheet" (seed: u64) {
  var rng = random.new(seed)
  digits = List.filled_by(1 + rng.below([3, 36][rng.below(2)]), _ => "{rng.below(10)}").join("")
  saved = as_saved(edit rng, digits)

  // With a letter anywhere in it, it was never a number.
  at = rng.below(saved.size + 1)
  for other in [saved, "{saved[..at]}a{saved[at..]}"] {
    lead = Int(other.starts_with("'"))  // `respelled` may put zeros in front.
    written = other[..lead] + respelled(edit rng, other[lead..])
    text = "{header}{digits},Acta,v.1,good,9\n\"{written}\",Acta,v.1,good,9\n"
    expect (text, read_plainly(text) is none) == (text, other == saved)
    expect (text, read_in_pieces(text)) == (text, read_plainly(text))
  }
}

test "other zeros and all punctuation tell copies apart, which stay in the order of their text" {
  codes: List<Text> = [
    "0.12", "000", "0070", "012", "07", "1.2", "102", "120", "A-12", "A012", "A12",
  ]
  text = header + codes.reversed().map(code => "{code},Acta,v.1,good,9\n").join("")
  expect read_plainly(text) == codes.map(code => "Acta|{code}||0..12|good|9.0|false")
  expect read_in_pieces(text) == read_plainly(text)
}

test "two columns can only have the same name if they're ignored" {
  name = each("note", "barcode", "title", "holdings", "condition", "width_mm", "branch", "keep")
  text = "{name},{name.upper_ascii()},{header},,a,Acta,v.1,good,9\n"
  expect (read_plainly(text) is not none) == (name == "note")
  expect read_in_pieces(text) == read_plainly(text)
}

test "a heading like keep is refused just when there's no keep column" {
  name = each("Keep?", "must_KEEP", "Housekeeping", "retain", "Retained by", "ke\u{200b}ep it")
  expect read_plainly("{name},{header}yes,a,Acta,v.1,good,9\n") is none
  expect read_in_pieces("{name},{header}yes,a,Acta,v.1,good,9\n") is none

  for text in [
    "{name},Keep,{header}yes,,a,Acta,v.1,good,9\n",
    "kept,{header}yes,a,Acta,v.1,good,9\n",
  ] {
    expect read_plainly(text) == some(["Acta|a||0..12|good|9.0|false"])
    expect read_in_pieces(text) == read_plainly(text)
  }
}

test "a row that's longer than a block is left to the other reader" {
  expect read_in_pieces("{header}{"x".repeat(500)},Acta,v.1,good,9\n") is none
}

test "the separator is the header's, whatever the rows are full of" {
  var text = "barcode;title;holdings;condition;width_mm;note\n"
  for number in 0..40 { text.add("b{number};Acta;v.1;good;9;{"a,".repeat(400)}\n") }
  found = read_in_pieces(text, 10_000, 4000)
  expect found?.size == 40 and found == read_plainly(text)
}

test "an issue with no volume is refused in a title that has volumes" {
  text = "{header}a,Acta,no.1,good,9\n"
  expect read_in_pieces(text) is none and read_plainly(text) is none
}

// Both readers have to make the same of a volume of Acta with these holdings.
fn read_holdings(holdings: Str, published: Str) -> List<Text>? {
  text = "{header}a,Acta,\"{holdings}\",good,9\n"
  found = read_plainly(text, published)
  expect (holdings, read_in_pieces(text, block: 4000, published: published)) == (holdings, found)
  found
}

// A title that has some of v.0 to v.11, and may have issues with no volume. Returns its titles
// file, and each issue's volume and citation.
fn made_up_title(edit rng: random.Rng) -> (Text, List<(Int, Text)>) {
  var rows = List<Text>(), issues = List<(Int, Text)>(), first = no_volume + rng.below(3)
  while first < 12 {
    last = if first == no_volume { first } else { min(first + rng.below(3), 11) }
    count = 1 + rng.below(3)
    rows.push("Acta,{if first == no_volume { "" } else { "v.{first}-{last}" }},no.1-{count}\n")
    for volume in first..=last {
      for number in 1..=count {
        issues.push((volume, Point { volume, issue: u32(number) }.text()))
      }
    }

    first = last + [1, 1, 2, 3][rng.below(4)]
  }

  rng.shuffle(edit rows)
  ("title,volumes,issues\n{rows.join("")}", issues)
}

test "a range is refused just when it could hold a volume that was forgotten" (seed: u64) {
  var rng = random.new(seed)
  (published, issues) = made_up_title(edit rng)
  listed = issues.map(issue => issue.0).filter(volume => volume != no_volume)
  for _ in 0..5 {
    first = rng.below(issues.size)
    last = min(first + rng.below(9), issues.size - 1)
    holdings = "{issues[first].1}-{issues[last].1}"
    var forgotten: Int? = none
    for volume in reverse max(issues[first].0, listed[0])..issues[last].0 {
      if not listed.has(volume) { forgotten = volume }
    }

    found = read_holdings(holdings, published)
    if forgotten is some(volume) {
      text = "{header}a,Acta,{holdings},good,9\n"
      expect found is none
      _ = catalog.read_volumes(text, catalog.read_titles(published)) catch e {
        expect e.problems[0].message.contains("passes over v.{volume},")
      }
    } else {
      expect found == some(["Acta|a||{first}..{last + 1}|good|9.0|false"])
    }
  }
}

test "any printed statement is accepted, and reads back as the same issues" (seed: u64) {
  var rng = random.new(seed), spans = List<Span>()
  (published, issues) = made_up_title(edit rng)
  for at in 0..issues.size {
    if at == 0 or rng.below(5) > 0 { add_span(edit spans, Span { start: at, end: at + 1 }) }
  }

  titles = catalog.read_titles(published)
  known = titles.journals[0].numbering
  var out = List.filled(printing.longest_range * (known.count_parts(spans) + 1), u8(0))
  end = printing.put_issues(edit out, 0, known, spans)
  printed = out[..end].utf8_lossy()
  expect printed == known.describe(spans) and printed.count(",") + 1 == known.count_parts(spans)

  expected = spans.map(span => "{span.start}..{span.end}").join(" ")
  expect read_holdings(printed, published) == some(["Acta|a||{expected}|good|9.0|false"])
}

// An ordinary issue has its position among those.
type Item = issue(position: Int) | supplement(volume: Int, number: Int) | index(name: Text)

// Gives a made-up title extras. Returns their rows, and all that was published, in order.
fn made_up_extras(edit rng: random.Rng, issues: [(Int, Text)]) -> (Text, List<Item>) {
  var rows = List<Text>(), items = List<Item>(), volumes = List<Int>()
  for position, (volume, _) in issues {
    items.push(:issue(position))
    if volume == no_volume or issues.get(position + 1)?.0 == volume { continue }

    volumes.push(volume)
    (first, count) = (1 + rng.below(2), rng.below(4))
    if count > 0 {
      rows.push("Acta,v.{volume},suppl.{first}-{first + count - 1}\n")
    }

    for number in first..first + count { items.push(:supplement(volume, number)) }
    for from in volumes {
      if rng.below(5) > 0 { continue }
      name: Text = if from == volume { "v.{volume}" } else { "v.{from}-{volume}" }
      rows.push("Acta,{name},index\n")
      items.push(:index(name))
    }
  }

  rng.shuffle(edit rows)
  (rows.join(""), items)
}

fn plain_statement(ordinary: numbering.Numbering, held: [Item]) -> Text {
  var issues = List<Span>(), extras = List<Text>()
  for item in held {
    match item {
      :issue(start) => add_span(edit issues, Span { start, end: start + 1 })
      :index(name) => extras.push("{name} index")
      :supplement(volume, number) => {
        if held.has(:supplement(volume, number - 1)) { continue }
        var last = number
        while held.has(:supplement(volume, last + 1)) { last += 1 }
        extras.push("v.{volume}:suppl.{number}{if last > number { "-{last}" } else { "" }}")
      }
    }
  }

  ([ordinary.describe(issues)] + extras).filter(part => not part.is_empty()).join(", ")
}

test "so is one with extras, which come last and in order" (seed: u64) {
  var rng = random.new(seed)
  (ordinary_rows, issues) = made_up_title(edit rng)
  (extra_rows, items) = made_up_extras(edit rng, issues)
  published = ordinary_rows + extra_rows
  titles = catalog.read_titles(published)
  known = titles.journals[0].numbering
  expect known.issue_count == items.size

  // With no extras, the fast reader takes the statement.
  for (issue_odds, extra_odds) in [(4, 0), (0, 3), (4, 3), (1, 1)] {
    var spans = List<Span>(), held = List<Item>()
    for at, item in items {
      if rng.below(5) >= if item is :issue(_) { issue_odds } else { extra_odds } { continue }
      add_span(edit spans, Span { start: at, end: at + 1 })
      held.push(item)
    }

    if held.is_empty() { continue }
    var out = List.filled(printing.longest_range * (known.count_parts(spans) + 1), u8(0))
    end = printing.put_issues(edit out, 0, known, spans)
    printed = out[..end].utf8_lossy()
    expect printed == plain_statement(known.ordinary, held)
    expect printed.count(",") + 1 == known.count_parts(spans)

    expected = spans.map(span => "{span.start}..{span.end}").join(" ")
    expect read_holdings(printed, published) == some(["Acta|a||{expected}|good|9.0|false"])
  }
}

// A cataloger who has put the word before one index may not repeat it for the next.
test "an index is never read as the volumes that it's for, however a book lists it" (seed: u64) {
  var rng = random.new(seed)
  published = "title,volumes,issues\nActa,v.1-9,no.1-4\nActa,v.1-9,suppl.\n"
    + "Acta,v.1-3,index\nActa,v.4-6,index\nActa,v.7,index\n"
  for _ in 0..20 {
    var written = List<Text>(), meant = List<Text>(), word_came_first = false, is_unclear = false
    for _ in 0..=rng.below(4) {
      volumes = pick(edit rng, ["v.1-3", "v.4-6", "v.7"])
      index = "{volumes} index"
      match rng.below(5) {
        0 => {
          written.push("{pick(edit rng, ["index", "Index"])} {volumes}")
          word_came_first = true
        }
        1 if word_came_first => {
          written.push(volumes)
          is_unclear = true
        }
        1 | 2 => written.push(index)
        else => {
          other = pick(edit rng, [volumes, "v.8:no.2", "v.9 + suppl.", "v.7 & index", "v.2 suppl."])
          written.push(other)
          meant.push(other)
          is_unclear = is_unclear or (word_came_first and other != "v.2 suppl.")
          continue
        }
      }

      meant.push(index)
    }

    plain = read_holdings(meant.join(", "), published)
    expect plain is not none

    holdings = written.join(pick(edit rng, [", ", ";", " (1999), "]))
    expected = if is_unclear { none } else { plain }
    expect (holdings, read_holdings(holdings, published)) == (holdings, expected)
  }
}

test "a book has just what its ranges leave, or else it's refused" (seed: u64) {
  var rng = random.new(seed)
  published = "title,volumes,issues\nActa,v.1-3,no.1-4\nActa,v.1-3,suppl.1\n"
  names = List.filled_by(12, at => "v.{at / 4 + 1}:no.{at % 4 + 1}")
  for _ in 0..20 {
    var parts = List<Text>(), held = Set<Int>(), lacked = Set<Int>(), is_bad = false
    for _ in 0..=rng.below(3) {
      first = rng.below(12)
      last = min(first + rng.below(7), 11)
      var notes = List<Text>(), gaps = Set<Int>()
      for _ in 0..rng.below(3) {
        from = (first - 1 + rng.below(last - first + 3)).clamp(0, 11)
        to = min(from + rng.below(2), 11)
        notes.push("{names[from]}-{names[to]}")
        for issue in from..=to { gaps.add(issue) }
      }

      left = List.filled_by(last - first + 1, at => first + at).filter(issue => not gaps.has(issue))
      is_bad = is_bad or left.is_empty() or gaps.any(issue => not (first <= issue <= last))
      held.extend(left)
      lacked.add_all(gaps)
      note = if notes.is_empty() { "" } else { " (lacks {notes.join(", ")})" }
      parts.push("{names[first]}-{names[last]}{note}")
    }

    expected = if is_bad or held.has_any(lacked) {
      none
    } else {
      read_holdings(held.map(issue => names[issue]).join(", "), published)
    }

    expect (parts, read_holdings(parts.join(", "), published)) == (parts, expected)
  }
}

// Lists some of the numbers from 2 to 9, in any order, with `caption` before the first item and
// some others. Returns that, the same with every caption, and whether the bare ones all go forward.
fn made_up_list(edit rng: random.Rng, caption: Str) -> (Text, Text, Bool) {
  var written = "", in_full = List<Text>(), end = 0, goes_forward = true
  for at in 0..2 + rng.below(2) {
    first = 2 + rng.below(7)
    last = first + rng.below(2)
    is_bare = at > 0 and rng.below(4) > 0
    if is_bare and first <= end { goes_forward = false }

    if at > 0 {
      written.add(pick(edit rng, [",", ", ", ";", "; ", " (1990), "]))
    }

    written.add(if is_bare { pick(edit rng, ["", "", "00"]) } else { caption })
    written.add(if first == last { "{first}" } else { "{first}{pick(edit rng, ["-", "/"])}{last}" })
    in_full.push("{caption}{first}-{last}")
    end = last
  }

  (written, in_full.join(", "), goes_forward)
}

// Out of order, a bare number may be of another kind, or the rest of a large one.
test "a list is read as if it had every caption, just when its bare numbers go forward" (
  seed: u64,
) {
  var rng = random.new(seed)
  published = "title,volumes,issues\nActa,,no.1-9\nActa,v.1-9,no.11-19\nActa,v.10,no.1-9\n"
  for (form, caption) in [
    ("#", "v."),
    ("#", "no."),
    ("#", "v.10:no."),
    ("v.10, #", "v."),
    ("v.1-10 (lacks #)", "v."),
    ("v.10 (lacks #)", "no."),
    ("v.9-10 (lacks #)", "10:"),
  ] {
    (written, in_full, goes_forward) = made_up_list(edit rng, caption)
    plain = read_holdings(form.replace("#", in_full), published)
    expect plain is not none

    holdings = form.replace("#", written)
    expected = if goes_forward { plain } else { none }
    expect (holdings, read_holdings(holdings, published)) == (holdings, expected)
  }
}

test "an issue with its year isn't taken for a long run of issues" {
  (form, last) = (each("no.3/#", "v.1:no.3/#", "v.1:1,3/#", "no.1-3/#"), each(3..=9))
  published = "title,volumes,issues\nActa,,no.1-120\nActa,v.1,no.1-120\n"
  expect (read_holdings(form.replace("#", "{last}"), published) is none) == (last > 6)
}

// The ways that people cite one issue, whether or not README.md allows them.
fn citations(volume: Int, number: Int, year: Int) -> List<Text> {
  [
    "v.{volume}:no.{number} ({year})",
    "v.{volume}({year}):{number}",
    "v.{volume}({number})",
    "Vol. {volume} ({number})",
    "v.{volume}({number}) ({year})",
    "v.{volume} ({year}) ({number})",
    "v.{volume} ({year}:{number})",
    "v.{volume} ({year}-{number})",
    "v.{volume} ({year}, {number})",
    "v.{volume} ({year}/{number.zero_pad(2)})",
    "v.{volume} ({number}/{year})",
    "v.{volume}/{number}",
    "v.{volume}/{number} ({year})",
    "v.{volume}.{number}",
    "v.{volume} {number}",
    "v.{volume}, no.{number}",
  ]
}

test "however one issue is cited, it's refused or read as just that issue" (seed: u64) {
  var rng = random.new(seed)

  // A weekly that numbers its issues straight through passes the numbers that look like years.
  first = [1, 1, 80, 990, 1590, 1900 + rng.below(200), 9860][rng.below(7)]
  published = "title,volumes,issues\nActa,v.1-120,no.{first}-{first + 25}\n"
  (volume, number, year) = (1 + rng.below(20), first + rng.below(26), 1665 + rng.below(400))
  just_that = read_holdings("v.{volume}:no.{number}", published)
  expect just_that is not none

  // In 2005/06, the standard way to write two years, nothing could show that no.6 was meant.
  if number == (year + 1) % 100 { return }
  for cited in citations(volume, number, year) {
    expect (cited, read_holdings(cited, published) else just_that) == (cited, just_that)
  }
}

test "a whole volume may have any year that isn't one of its issues" (seed: u64) {
  var rng = random.new(seed)
  (year, first) = (1665 + rng.below(400), [1, 1600, 9860][rng.below(3)])
  published = "title,volumes,issues\nActa,v.1-9,no.{first}-{first + 25}\n"
  whole = read_holdings("v.3", published)
  expect whole is not none
  next = year + 1
  for date in ["{year}", "{year}-{next}", "{year}/{next}", "{year}/{(next % 100).zero_pad(2)}"] {
    expect (date, read_holdings("v.3 ({date})", published)) == (date, whole)
  }
}
