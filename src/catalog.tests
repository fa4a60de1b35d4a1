import random
import ./depot { Depot }
import ./readers { read_in_pieces, read_plainly }
import ./samples { contents }

const titles_file = """
  title,volumes,issues
  Acta,v.1-2,no.1-4
  Leaflets,,no.1-50
  acta,v.3,no.1-2
  """

const header = "barcode,title,holdings,condition,width_mm,keep\n"

fn listed(bad: BadRecords) -> List<Text> {
  bad.problems.map(problem => "{problem.line}: {problem.message}")
}

fn title_problems(rows: Str, headings: Str = "title,volumes,issues\n") -> List<Text> {
  _ = read_titles(headings + rows) catch e { return listed(e) }
  []
}

fn volume_problems(text: Str) -> List<Text> {
  _ = read_volumes(text, read_titles(titles_file)) catch e { return listed(e) }
  []
}

test "rows of one title make up its numbering" {
  expect read_titles(titles_file).journals
      .map(title => "{title.name} {title.numbering.issue_count}")
    == ["Acta 10", "Leaflets 50"]
}

test "volumes are read as a spreadsheet saves them, and sorted" {
  text = "\u{feff}Title;Barcode;Branch;Shelf;Holdings;Condition;Width_mm;Keep\r\n"
    + "ACTA ;b2;East;7;v.2-3;Poor;42.5;Yes\r\n;;;;;;;\r\nActa; b1;;;v.1:no.1,3;good;8;\r\n"
  titles = read_titles(titles_file)
  expect contents(Depot(titles.journals, read_volumes(text, titles)))
    == ["Acta|b1||0..1 2..3|good|8.0|false", "Acta|b2|East|4..10|poor|42.5|true"]
}

test "each row is read once, when there are more than one piece holds" {
  set_time_limit(120s)
  var text = header + ""
  for number in 0..=rows_per_piece { text.add("{number.zero_pad(5)},Acta,v.1,good,9,\n") }

  titles = read_titles(titles_file)
  expect contents(Depot(titles.journals, read_volumes(text, titles))) == List.filled_by(
    rows_per_piece + 1,
    number => "Acta|{number.zero_pad(5)}||0..4|good|9.0|false",
  )
}

test "a copy that's listed twice isn't counted twice" {
  expect volume_problems(header + "b1,Acta,v.1,good,9,\n B1,Leaflets,no.1,good,9,\n")
    == ["3: barcode: B1 is already on line 2"]
}

test "a barcode is repeated if it only differs in what can't be seen" {
  again = each("\u{feff}b 1", "b 1\u{200b}", "b\u{a0}1", "b \u{1}1", "b \u{fffd}1", "\u{200e} b 1")
  expect volume_problems(header + "b 1,Acta,v.1,good,9,\n{again},Acta,v.1,good,9,\n")
    == ["3: barcode: {again} is already on line 2"]
}

test "a copy that was both typed from its label and scanned isn't counted twice" {
  again = each("39015012", "3  9015 012", "3\t9015\t012")
  expect volume_problems(header + "3 9015 012,Acta,v.1,good,9,\n{again},Acta,v.1,good,9,\n")
    == ["3: barcode: {again} is already on line 2"]
}

test "a barcode that can't be seen at all is blank" {
  expect volume_problems(header + "\u{200b},Acta,v.1,good,9,\n") == ["2: barcode: it's blank"]
}

test "a saved ditto mark is called one on every row, and not a repeated or unknown name" {
  advice = "it looks like a ditto mark, so write out what it stands for"
  rows = "',Acta,v.1,good,9,\n',Acta,v.1,good,9,\nb,”,v.1,good,9,\n"
  expect volume_problems(header + rows)
    == ["2: barcode: {advice}", "3: barcode: {advice}", "4: title: {advice}"]
}

test "barcodes that a spreadsheet shortened alike are each called rewritten, and not repeated" {
  problems = volume_problems(header + "3.9E+13,Acta,v.1,good,9,\n".repeat(2))
  expect problems.map(problem => problem.contains("import barcodes as text")) == [true, true]
}

test "a barcode of zeros isn't blank, nor the same as one that is" {
  expect volume_problems(header + "\u{200b},Acta,v.1,good,9,\n000,Acta,v.1,good,9,\n")
    == ["2: barcode: it's blank"]
}

test "a mark to keep isn't lost for something unseen in its column's name" {
  name = each("keep\u{a0}", "\u{200b}Keep")
  titles = read_titles(titles_file)
  found = read_volumes(header.replace("keep", name) + "a,Acta,v.1,good,9,yes", titles)
  expect contents(Depot(titles.journals, found)) == ["Acta|a||0..4|good|9.0|true"]
}

test "two columns can only have the same name if they're ignored" {
  name = each("note", "barcode", "title", "holdings", "condition", "width_mm", "branch", "keep")
  text = "{name},{name.upper_ascii()},{readers.header},,a,Acta,v.1,good,9\n"
  expect (read_plainly(text) is not none) == (name == "note")
  expect read_in_pieces(text) == read_plainly(text)
}

test "a heading like keep is refused just when there's no keep column" {
  name = each("Keep?", "must_KEEP", "Housekeeping", "retain", "Retained by", "ke\u{200b}ep it")
  expect read_plainly("{name},{readers.header}yes,a,Acta,v.1,good,9\n") is none
  expect read_in_pieces("{name},{readers.header}yes,a,Acta,v.1,good,9\n") is none

  for text in [
    "{name},Keep,{readers.header}yes,,a,Acta,v.1,good,9\n",
    "kept,{readers.header}yes,a,Acta,v.1,good,9\n",
  ] {
    expect read_plainly(text) == some(["Acta|a||0..12|good|9.0|false"])
    expect read_in_pieces(text) == read_plainly(text)
  }
}

test "a heading like keep is named on the header's line, whatever the rows are full of" {
  var text = "\n;;\nbarcode;title;holdings;condition;width_mm; To Retain ;KEEP?\n"
  for number in 0..40 { text.add("b{number};Acta;v.1;good;9;;{"a,".repeat(400)}\n") }
  expect volume_problems(text) == [
    "3: marks under To Retain or KEEP? would be ignored, so name that column keep, "
      + "or add a keep column if it means something else",
  ]
}

test "the titles file may have any heading" {
  expect read_titles("title,volumes,issues,Keep?\nActa,v.1,no.1,yes\n").journals.size == 1
}

test "every bad volume is reported" {
  rows = """
    ,Acta,v.1,good,9,
    b,Annals,v.1,good,9,
    c,Acta,v.4,good,9,
    d,Acta,,good,9,
    e,Acta,v.1,ok,9,
    f,Acta,v.1,good,9,perhaps
    """
  expect volume_problems(header + rows) == [
    "2: barcode: it's blank",
    "3: title: Annals isn't in the titles file",
    "4: holdings: v.4 isn't among the title's published issues",
    "5: holdings: expected v. or no. at the end",
    "6: condition: expected excellent, good, fair or poor",
    "7: keep: expected yes, no or nothing",
  ]
}

test "an issue that's cited after its volume isn't taken for the whole volume" {
  titles = read_titles("""
    title,volumes,issues
    Lancet,v.381,no.9860-9885
    Scientist,v.146,no.1972-1984
    Scientist,v.147,no.1985-1997
    Monthly,v.1-9,no.1-12
    """)
  cells = each(
    "Lancet,v.381(9860)",
    "Scientist,v.147(1990)",
    "Scientist,v.146-147 (1984-85)",
    "Monthly,v.5(9860)",
    "Monthly,v.5 (1990/06)",
    "Monthly,v.3/7",
  )
  expect read_volumes("{header}a,{cells},good,4,\n", titles) fails BadRecords { .. }
}

test "staff are told how to mend a statement that could mean two things" {
  expect volume_problems(header + "a,Acta,v.1/2,good,9,\n") == [
    "2: holdings: 2 could be an issue of v.1, so write v.1:no.2 if it is, "
      + "or else the volumes alone, as in v.3 or v.3-4",
  ]
}

test "a width has to be above 0, in tenths" {
  width = each("", "0", "-3", "4.25", "4cm", "429496729.6", "99999999999999999999")
  expect volume_problems(header + "a,Acta,v.1,good,{width},")
    == ["2: width_mm: expected a width above 0, such as 42 or 42.5"]
}

test "a file that isn't the table that's expected is refused" {
  expect volume_problems("barcode,title,condition\n") == ["1: the header lacks holdings, width_mm"]
  expect volume_problems("")
    == ["1: the header lacks barcode, title, holdings, condition, width_mm"]
  expect volume_problems(header + "a,Acta,v.1:no.1,3,good,9,\n")
    == ["2: a row has a different number of cells than the header"]
}

test "blank rows and other columns are ignored, whatever they look like" {
  row = "a,Acta,v.1,good,9,"
  text = each(
    "{header}  \n{row}\n",
    "{header},,\n{row}\n",
    ",,,,,\n{header}{row}\n",
    "note,Note,{header},,{row}\n",
  )
  expect volume_problems(text).is_empty()
}

test "a comma without quotes doesn't hide the bad rows after it" {
  expect volume_problems(header + "a,Acta,v.1:no.1,3,good,9,\nb,Acta,v.2:no.1,3,good,9,\n") == [
    "2: a row has a different number of cells than the header",
    "3: a row has a different number of cells than the header",
  ]
}

test "just the bad rows are reported, each on its line, whatever is around them" (seed: u64) {
  var rng = random.new(seed), lines = List<Text>(), bad_lines = List<Int>()
  others = List.filled_by(rng.below(4), _ => ["note,", "Note,", "shelf,", ","][rng.below(4)])
  padding = ",".repeat(others.size)
  for number in 0..=rng.below(8) {
    for _ in 0..rng.below(3) {
      lines.push(["", " "][rng.below(2)] + ",".repeat(rng.below(9)))
    }

    if number == 0 {
      lines.push(others.join("") + header.trim())
      continue
    }

    rest = ["v.1,good,9,", "v.9,good,9,", "v.1,good,9", "v.1:no.1,3,good,9,"][rng.below(4)]
    lines.push("{padding}b{number},Acta,{rest}")
    if rest != "v.1,good,9," { bad_lines.push(lines.size) }
  }

  text = lines.join("\n").replace(",", [",", ";", "\t", "|"][rng.below(4)])
  reported = volume_problems(text).map(problem => problem.cut(':').0.to_int() else panic("a line"))
  expect (text, reported) == (text, bad_lines)
}

test "every bad title is reported" {
  expect title_problems(
    "A,v.1:no.2,no.1\nB,v.1,v.1\nC,v.1,no.1-v.2:no.3\nD,v.1,\"no.1,3\"\n,v.1,no.1"
  )
    == [
      "2: volumes: expected one range, such as v.1-20",
      "3: issues: expected one range, such as no.1-12",
      "4: issues: expected one range, such as no.1-12",
      "5: issues: expected one range, such as no.1-12",
      "6: title: it's blank",
    ]
  expect title_problems("A,v.1-5,no.1-4\nA,v.5-9,no.1-6") == ["2: A: v.5 is in two rows"]
  expect title_problems("A,,no.1-4\nA,,no.3-6")
    == ["2: A: its issues that have no volume have to be in one row"]
  expect title_problems("A,v.1-65536,no.1-65536")
    == ["2: A: it has more issues than 32 bits can number"]
}

test "the titles file can't say that something is lacking or bound in" {
  expect title_problems("A,{each("v.1 + index", "v.1 index")},no.1")
    == ["2: volumes: expected one range, such as v.1-20"]
  expect title_problems("A,v.1-5 (lacks v.3),no.1-4\nB,v.1,no.1-4 (lacks no.2)") == [
    "2: volumes: expected one range, such as v.1-20",
    "3: issues: expected one range, such as no.1-12",
  ]
}

test "rows of extras may come anywhere, and each extra counts as an issue" {
  rows =
    "A,v.1-5,Index\nA,v.1-2,SUPPL 1-3\nA,v.5,suppl.\nA,v.1-2,no.1-4\nA,v.5,no.1\nA,v.5,index (1999)"
  expect read_titles("title,volumes,issues\n{rows}").journals[0].numbering.issue_count == 18
}

test "a row of extras that can't be read is refused" {
  rows = "A,v.1,no.1\nA,,suppl.1\nA,,index\nA,v.1,index 2\nA,v.1,suppl.1;3\nA,v.1,suppl.3-1\nA,v.1,suppl.1-"
  expect title_problems(rows) == [
    "3: volumes: a supplement or an index needs its volumes, such as v.3 or v.1-10",
    "4: volumes: a supplement or an index needs its volumes, such as v.3 or v.1-10",
    `5: issues: expected the end at "2"`,
    `6: issues: expected the end at ";3"`,
    "7: issues: 3 to 1 runs backwards",
    "8: issues: expected a supplement's number at the end",
  ]
}

test "each row of extras that doesn't fit the others is reported on its own line" {
  rows = """
    A,v.1-3,suppl.1
    B,v.1,index
    A,v.1-6,no.1-4
    A,v.3-4,suppl.2
    A,v.1-6,index
    A,v.1-7,index
    A,v.1-6,index
    A,v.5-4000000000,suppl.
    """
  expect title_problems(rows) == [
    "3: B: v.1 has an extra but no ordinary issues, so give it a row of those",
    "5: A: v.3 has two rows of supplements, so list them in one",
    "7: A: v.7 has an extra but no ordinary issues, so give it a row of those",
    "8: A: v.1-6 index is in two rows, so remove one",
    "9: A: v.4000000000 has an extra but no ordinary issues, so give it a row of those",
  ]
}

test "a gap in a title's numbers isn't reported as an issue that's listed twice" {
  expect title_problems("A,,no.1-50\nA,,no.52-99")
    == ["2: A: its issues that have no volume have to be in one row"]
}

const partners_header = "title,volumes,issues,partner_copies\n"

fn partner_copies_in(text: Str) -> List<Int> {
  read_titles(text).journals.map(journal => Int(journal.partner_copies))
}

test "titles that are numbered alike each have their own partner copies" {
  copies = each(0..100)
  expect partner_copies_in("{partners_header}A,v.1,no.1,{copies}\nB,v.1,no.1,\nC,v.1,no.1,3")
    == [copies, 0, 3]
  expect partner_copies_in(titles_file) == [0, 0]
}

test "partner copies are compared as numbers, and a blank is 0" {
  rows = "A,v.1,no.1,7\nA,v.2,no.1, 007 \nB,v.1,no.1,\nB,v.2,no.1,0\nB,v.1,index, "
  expect partner_copies_in(partners_header + rows) == [7, 0]
}

test "the heading of partner copies is matched like the others" {
  heading = each("Partner_Copies", " PARTNER_COPIES\u{a0}", "\u{200b}partner_copies")
  expect partner_copies_in("{heading};title;volumes;issues\n2;A;v.1;no.1") == [2]
  expect read_titles("{heading},{partners_header}") fails BadRecords {
    problems: [Problem { line: 1, message: "two columns are named partner_copies" }],
  }
}

test "partner copies have to be digits, from 0 to 99" {
  copies =
    each("yes", "100", "-1", "-0", "+1", "1.0", "1e1", "1_0", "1 0", "0x1", "２", "9".repeat(30))
  expect title_problems("A,v.1,no.1,{copies}", partners_header)
    == ["2: partner_copies: expected a whole number from 0 to 99, or nothing"]
}

test "each row is refused whose partner copies differ from those of its title's first row" {
  rows = """
    A,v.1,index,1
    B,v.1,no.1,2
    a,v.1,no.1,2
    A,v.2,no.1,2
    A,v.3,no.1,1
    B,v.1,suppl.,
    """
  advice = "so give all of its rows the same number"
  expect title_problems(rows, partners_header) == [
    "4: A: partner_copies is 2 here but 1 on line 2, {advice}",
    "5: A: partner_copies is 2 here but 1 on line 2, {advice}",
    "7: B: partner_copies is 0 here but 2 on line 3, {advice}",
  ]
}

test "a title's other faults don't hide a row whose partner copies differ" {
  expect title_problems("A,v.1,no.1,\nA,v.1,no.1,1", partners_header) == [
    "2: A: v.1 is in two rows",
    "3: A: partner_copies is 1 here but 0 on line 2, so give all of its rows the same number",
  ]
}

test "no row is taken for its title's first because that one can't be read" {
  expect title_problems("A,v.1,no.1,one\nA,v.2,no.1,2\nA,v.3,no.1,1", partners_header)
    == ["2: partner_copies: expected a whole number from 0 to 99, or nothing"]
}

test "a damaged file is read or refused" (position: u8, new_byte: u8?) {
  var bytes = copy "{header}a,Acta,\"v.1:no.1/2,4-v.3 (1990)\",good,9.5,yes\n".bytes
  at = Int(position) % bytes.size
  if new_byte is some(byte) { bytes[at] = byte } else { bytes.truncate(at) }
  expect volume_problems(bytes.utf8_lossy()).size <= 2
}
