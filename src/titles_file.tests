pub const sample_titles = """
  title,volumes,issues
  Acta,v.1-2,no.1-4
  Leaflets,,no.1-50
  acta,v.3,no.1-2
  """

pub fn listed(bad: BadRecords) -> List<Text> {
  bad.problems.map(problem => "{problem.line}: {problem.message}")
}

fn title_problems(rows: Str, headings: Str = "title,volumes,issues\n") -> List<Text> {
  _ = read_titles(headings + rows) catch e { return listed(e) }
  []
}

test "rows of one title make up its numbering" {
  expect read_titles(sample_titles).journals
      .map(title => "{title.name} {title.numbering.issue_count}")
    == ["Acta 10", "Leaflets 50"]
}

test "the titles file may have any heading" {
  expect read_titles("title,volumes,issues,Keep?\nActa,v.1,no.1,yes\n").journals.size == 1
}

test "every bad title is reported" {
  expect title_problems(
    "A,v.1:no.2,no.1\nB,v.1,v.1\nC,v.1,no.1-v.2:no.3\nD,v.1,\"no.1,3\"\n,v.1,no.1"
  )
    == [
      "2: volumes: expected one range, such as v.1-20",
      "3: issues: expected one range, such as no.1-12",
      "4: issues: expected one range, such as no.1-12",
      "5: issues: expected one range, such as no.1-12",
      "6: title: it's blank",
    ]
  expect title_problems("A,v.1-5,no.1-4\nA,v.5-9,no.1-6") == ["2: A: v.5 is in two rows"]
  expect title_problems("A,,no.1-4\nA,,no.3-6")
    == ["2: A: its issues that have no volume have to be in one row"]
  expect title_problems("A,v.1-65536,no.1-65536")
    == ["2: A: it has more issues than 32 bits can number"]
}

test "the titles file can't say that something is lacking or bound in" {
  expect title_problems("A,{each("v.1 + index", "v.1 index")},no.1")
    == ["2: volumes: expected one range, such as v.1-20"]
  expect title_problems("A,v.1-5 (lacks v.3),no.1-4\nB,v.1,no.1-4 (lacks no.2)") == [
    "2: volumes: expected one range, such as v.1-20",
    "3: issues: expected one range, such as no.1-12",
  ]
}

test "rows of extras may come anywhere, and each extra counts as an issue" {
  rows =
    "A,v.1-5,Index\nA,v.1-2,SUPPL 1-3\nA,v.5,suppl.\nA,v.1-2,no.1-4\nA,v.5,no.1\nA,v.5,index (1999)"
  expect read_titles("title,volumes,issues\n{rows}").journals[0].numbering.issue_count == 18
}

test "a row of extras that can't be read is refused" {
  rows = "A,v.1,no.1\nA,,suppl.1\nA,,index\nA,v.1,index 2\nA,v.1,suppl.1;3\nA,v.1,suppl.3-1\nA,v.1,suppl.1-"
  expect title_problems(rows) == [
    "3: volumes: a supplement or an index needs its volumes, such as v.3 or v.1-10",
    "4: volumes: a supplement or an index needs its volumes, such as v.3 or v.1-10",
    `5: issues: expected the end at "2"`,
    `6: issues: expected the end at ";3"`,
    "7: issues: 3 to 1 runs backwards",
    "8: issues: expected a supplement's number at the end",
  ]
}

test "each row of extras that doesn't fit the others is reported on its own line" {
  rows = """
    A,v.1-3,suppl.1
    B,v.1,index
    A,v.1-6,no.1-4
    A,v.3-4,suppl.2
    A,v.1-6,index
    A,v.1-7,index
    A,v.1-6,index
    A,v.5-4000000000,suppl.
    """
  expect title_problems(rows) == [
    "3: B: v.1 has an extra but no ordinary issues, so give it a row of those",
    "5: A: v.3 has two rows of supplements, so list them in one",
    "7: A: v.7 has an extra but no ordinary issues, so give it a row of those",
    "8: A: v.1-6 index is in two rows, so remove one",
    "9: A: v.4000000000 has an extra but no ordinary issues, so give it a row of those",
  ]
}

test "a gap in a title's numbers isn't reported as an issue that's listed twice" {
  expect title_problems("A,,no.1-50\nA,,no.52-99")
    == ["2: A: its issues that have no volume have to be in one row"]
}

const partners_header = "title,volumes,issues,partner_copies\n"

fn partner_copies_in(text: Str) -> List<Int> {
  read_titles(text).journals.map(journal => Int(journal.partner_copies))
}

test "titles that are numbered alike each have their own partner copies" {
  copies = each(0..100)
  expect partner_copies_in("{partners_header}A,v.1,no.1,{copies}\nB,v.1,no.1,\nC,v.1,no.1,3")
    == [copies, 0, 3]
  expect partner_copies_in(sample_titles) == [0, 0]
}

test "partner copies are compared as numbers, and a blank is 0" {
  rows = "A,v.1,no.1,7\nA,v.2,no.1, 007 \nB,v.1,no.1,\nB,v.2,no.1,0\nB,v.1,index, "
  expect partner_copies_in(partners_header + rows) == [7, 0]
}

test "the heading of partner copies is matched like the others" {
  heading = each("Partner_Copies", " PARTNER_COPIES\u{a0}", "\u{200b}partner_copies")
  expect partner_copies_in("{heading};title;volumes;issues\n2;A;v.1;no.1") == [2]
  expect read_titles("{heading},{partners_header}") fails BadRecords {
    problems: [Problem { line: 1, message: "two columns are named partner_copies" }],
  }
}

test "partner copies have to be digits, from 0 to 99" {
  copies =
    each("yes", "100", "-1", "-0", "+1", "1.0", "1e1", "1_0", "1 0", "0x1", "２", "9".repeat(30))
  expect title_problems("A,v.1,no.1,{copies}", partners_header)
    == ["2: partner_copies: expected a whole number from 0 to 99, or nothing"]
}

test "each row is refused whose partner copies differ from those of its title's first row" {
  rows = """
    A,v.1,index,1
    B,v.1,no.1,2
    a,v.1,no.1,2
    A,v.2,no.1,2
    A,v.3,no.1,1
    B,v.1,suppl.,
    """
  advice = "so give all of its rows the same number"
  expect title_problems(rows, partners_header) == [
    "4: A: partner_copies is 2 here but 1 on line 2, {advice}",
    "5: A: partner_copies is 2 here but 1 on line 2, {advice}",
    "7: B: partner_copies is 0 here but 2 on line 3, {advice}",
  ]
}

test "a title's other faults don't hide a row whose partner copies differ" {
  expect title_problems("A,v.1,no.1,\nA,v.1,no.1,1", partners_header) == [
    "2: A: v.1 is in two rows",
    "3: A: partner_copies is 1 here but 0 on line 2, so give all of its rows the same number",
  ]
}

test "no row is taken for its title's first because that one can't be read" {
  expect title_problems("A,v.1,no.1,one\nA,v.2,no.1,2\nA,v.3,no.1,1", partners_header)
    == ["2: partner_copies: expected a whole number from 0 to 99, or nothing"]
}
