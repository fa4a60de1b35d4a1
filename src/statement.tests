// Writes out both ends of each range, or else the reason for refusing the statement.
fn reading(statement: Str) -> Text {
  found = parse(statement) catch e { return e.message }
  parts =
    found.parts.map(part => ([part.range] + part.lacks).map(range => ends_of(range)).join(" less "))
  (parts + found.extras.map(extra => "[{extra.text()}]")).join(" ")
}

fn ends_of(range: Range) -> Text { "{range.first.text()}..{range.last.text()}" }

test "volumes, issues and ranges" {
  expect reading("v.3") == "v.3..v.3"
  expect reading("v.3-5") == "v.3..v.5"
  expect reading("v.3:no.2") == "v.3:no.2..v.3:no.2"
  expect reading("v.3:no.1-6") == "v.3:no.1..v.3:no.6"
  expect reading("v.3:no.7-v.4:no.6") == "v.3:no.7..v.4:no.6"
  expect reading("v.3:no.7-v.5") == "v.3:no.7..v.5"
  expect reading("v.1-3:no.6") == "v.1..v.3:no.6"
  expect reading("no.101-124") == "no.101..no.124"
}

test "a bare number continues at the level before it" {
  expect reading("v.1,3") == "v.1..v.1 v.3..v.3"
  expect reading("v.3:no.1-4,6") == "v.3:no.1..v.3:no.4 v.3:no.6..v.3:no.6"
  expect reading("v.3:no.7-v.4:no.2; no.5") == "v.3:no.7..v.4:no.2 v.4:no.5..v.4:no.5"
  expect reading("v.3:7-4:6") == "v.3:no.7..v.4:no.6"
  expect reading("v.3(1990):7-4(1991):6") == "v.3:no.7..v.4:no.6"
}

test "a bare number has to start after the end of the item before it" {
  (statement, start) = each(
    ("v.3, 3", "3 doesn't come after v.3,"),
    ("v.3/4; 4-5", "4 doesn't come after v.4,"),
    ("v.3, 3 no.2", "3 doesn't come after v.3,"),
    ("v.5, 3-6:2", "3 doesn't come after v.5,"),
    ("v.1:no.1-4,4-5", "4 doesn't come after v.1:no.4,"),
    ("v.1-3:no.6, 5", "5 doesn't come after v.3:no.6,"),
    ("no.1-9 (lacks no.8-9), 9", "9 doesn't come after no.9,"),
    ("v.3 (lacks no.7,2)", "2 doesn't come after v.3:no.7,"),
  )

  expect reading(statement).first_bytes(start.size) == start
}

test "one with a caption or a colon may start anywhere" {
  expect reading("v.5, v.3, 4") == "v.5..v.5 v.3..v.3 v.4..v.4"
  expect reading("no.4, no.4") == "no.4..no.4 no.4..no.4"
  expect reading("v.5:1-4, {each("3", "3 (1990)")}:5-6") == "v.5:no.1..v.5:no.4 v.3:no.5..v.3:no.6"
}

test "a combined number stands for all of its parts" {
  expect reading("v.3:no.7/8") == "v.3:no.7..v.3:no.8"
  expect reading("v.3:no.1/2-11/12") == "v.3:no.1..v.3:no.12"
  expect reading("v.3/4") == "v.3..v.4"
}

test "a slash joins at most four issues or volumes, wherever it is" {
  form = each("no.#", "v.2:no.#", "v.#", "no.1-#", "v.1-#", "no.#-99", "v.2:1,#", "v.1, # (1990)")
  last = each(3, 4, 6, 7, 90, 1990, 4294967295)
  said = reading(form.replace("#", "3/{last}"))
  expect (said.contains(".."), said.contains("use a hyphen")) == (last <= 6, last > 6)
}

test "a slash in a date joins nothing" {
  expect reading("v.5 (2005/06)") == "v.5..v.5"
  expect reading("v.5 (1990/1999)") == "v.5..v.5"
  expect reading("no.3 (1/12/1990)") == "no.3..no.3"
}

test "spelling, spaces and dates don't matter" {
  expect reading(" Vol. 3 Nr. 1 – 6 ") == "v.3:no.1..v.3:no.6"
  expect reading("v3no1") == "v.3:no.1..v.3:no.1"
  expect reading("v.3(1990/91)-v.5 (1992-1993)") == "v.3..v.5"
  expect reading("v.3:no.1-9 (1990:Jan.-Sept.)") == "v.3:no.1..v.3:no.9"
}

test "the date of several whole volumes may end in a two-digit year" {
  date = each("1990-92", "1998-02", "1990 – 90", "1990/91-92", "2010-12")
  expect reading("{each("v.3-5", "v.3-v.5", "v.3/5", "v.3 (1990)-5")} ({date})") == "v.3..v.5"
}

test "no other volume's date may, and it has no other short year" {
  statement = each(
    "v.3 (1990-92)",
    "v.3-3 (1990-92)",
    "v.3, 5 (1990-92)",
    "v.3 (1990-92)-5",
    "v.3:no.2-v.5 (1990-92)",
    "no.9-v.5 (1990-92)",
    "v.3-5 (1990-92):no.2",
    "v.3-5 (90-92)",
    "v.3-5 (1990-2)",
    "v.3-5 (1990-992)",
    "v.3-5 (1990-91-92)",
    "v.3-5 (1990/92)",
    "v.3-5 (2005-03)",
    "v.3-5 (1990-+2)",
  )
  expect reading(statement).contains("isn't a year or a range of years")
}

test "a note says what the range just before it lacks" {
  expect reading("v.3 (1990) (lacks no.2,7-8)")
    == "v.3..v.3 less v.3:no.2..v.3:no.2 less v.3:no.7..v.3:no.8"
  expect reading("v.3-5 (lacks {each("v.4:no.2", "4:2")})") == "v.3..v.5 less v.4:no.2..v.4:no.2"
  expect reading("v.3-5 (1990-92) (Lacks v.4)") == "v.3..v.5 less v.4..v.4"
  expect reading("no.1-24(LACKS no.7 (1990:July))") == "no.1..no.24 less no.7..no.7"
  expect reading("v.1, v.3:1-6 (lacks no.2), 9")
    == "v.1..v.1 v.3:no.1..v.3:no.6 less v.3:no.2..v.3:no.2 v.3:no.9..v.3:no.9"
}

test "the note has to name volumes if the range has several" {
  range = each("v.3-4", "v.3/4", "v.3:no.7-v.4:no.1", "no.1-v.1")
  expect reading("{range} (lacks no.2)").starts_with("say which volume lacks it")
}

test "a note that's unclear or out of place is refused" {
  expect reading("v.3 (lacks 2)") == `expected v. or no. at "2)"`
  expect reading("v.3 (lacks)") == `expected v. or no. at ")"`
  expect reading("v.3-5 (lacks v.4, no.2)") == `expected a volume number at "no.2)"`
  expect reading("v.3 (lacks no.2") == "expected a comma or a closing parenthesis at the end"
  expect reading("v.3 (lacks no.2 & 7)") == `expected a comma or a closing parenthesis at "& 7)"`

  rest = each("(1990)", "-5", ":no.1", "(lacks no.3)")
  expect reading("v.3 (lacks no.2){rest}") == "expected a comma or the end at \"{rest}\""
}

test "an extra that names its volumes is just that extra" {
  expect reading(each("v.3:suppl.1", "v.3 suppl.1", "V.3 SUPPL 1 (1990:May)", "v.3(1990):suppl.1"))
    == "[v.3:suppl.1]"
  expect reading(each("v.3:suppl.1-2", "v.3 suppl.1/2", "v.3:suppl.1 (1990)-suppl.2 (1991)"))
    == "[v.3:suppl.1-2]"
  expect reading(each("v.3 suppl.", "v.3 suppl (1990)")) == "[v.3:suppl.]"
  expect reading(
    each(
      "v.1-10 index",
      "Index v.1-10",
      "index v.1-v.10 (1990-99)",
      "v.1-10 (1990-99) INDEX (2000)",
    )
  ) == "[v.1-10 index]"
  expect reading("v.3-4, v.4:suppl.1, v.5:no.1, index v.3, 6:suppl.2")
    == "v.3..v.4 v.5:no.1..v.5:no.1 [v.4:suppl.1] [v.3 index] [v.6:suppl.2]"
}

test "ordinary issues may come before any index, and after one that has the word last" {
  expect reading("index v.1-5, {each("index v.6-10", "v.6-10 index")}")
    == "[v.1-5 index] [v.6-10 index]"
  expect reading("v.6, index v.1-5") == "v.6..v.6 [v.1-5 index]"
  expect reading("v.1-5 index, v.6-10") == "v.6..v.10 [v.1-5 index]"
}

test "+ or & adds an extra to one whole volume" {
  expect reading("v.3 + suppl.1-2") == "v.3..v.3 [v.3:suppl.1-2]"
  expect reading("v.3 (1990) & index") == "v.3..v.3 [v.3 index]"
  expect reading("v.1, v.3 (lacks no.2)+suppl&index (1991), v.4")
    == "v.1..v.1 v.3..v.3 less v.3:no.2..v.3:no.2 v.4..v.4 [v.3:suppl.] [v.3 index]"
}

test "an extra that could mean several things is refused" {
  (statement, advice) = each(
    ("v.3, suppl.1", "say which volume"),
    ("v.1-10, index", "say which volume"),
    ("suppl. v.3", "say which volume"),
    ("v.1-5, 6-10 index", "say which volume"),
    ("v.3-4 + index", "+ and & only"),
    ("v.3/4 & index", "+ and & only"),
    ("v.3:no.1-4 + suppl.1", "+ and & only"),
    ("no.3 + suppl.1", "+ and & only"),
    ("v.3-4 suppl.", "a supplement belongs to one volume"),
    ("v.3-v.4:suppl.1", "a supplement belongs to one volume"),
    ("v.3:no.2 suppl.", "an extra belongs to whole volumes"),
    ("no.1-24 index", "an extra belongs to whole volumes"),
    ("v.3:no.2-v.4 index", "an extra belongs to whole volumes"),
    ("v.3:suppl.1,2", "expected v. after"),
    ("v.3:suppl.1, no.4", "expected v. after"),
    ("v.3 + suppl.1, 2", "expected v. after"),
    ("index v.1,2", "expected v. after"),
    ("index v.1-5, v.6-10", "what follows an index"),
    ("v.3-4, v.4:suppl.1, index v.3, v.5:no.1, 6:suppl.2", "what follows an index"),
    ("index v.1-5, v.6-10 index; v.3:suppl.1, 7:2", "what follows an index"),
    ("v.3 + v.1-5 index", "expected suppl. or index"),
    ("v.3 + index v.1-5", "expected a comma"),
    ("v.3 suppl.1 + index", "expected a comma"),
    ("v.3:suppl.1-v.4", "expected a supplement's number"),
    ("v.3 suppl. (2)", "(2) isn't a date"),
    ("v.3 (lacks suppl.1)", "expected v. or no."),
    ("v.3 (lacks v.3 index)", "expected a comma or a closing"),
    ("v.3 + suppl.1 (lacks no.2)", "expected a comma"),
    ("v.3 (lacks no.2) suppl.1", "expected a comma"),
  )

  expect reading(statement).first_bytes(advice.size) == advice
}

test "what could be read as more than is held is refused" {
  not_years = "isn't a year or a range of years, such as 1990, 1990/91 or 1990-1992"
  expect reading("v.3 (wants no.2)") == "(wants no.2) {not_years}"
  expect reading("v.3 (1990, lacks no.2)") == "(1990, lacks no.2) {not_years}"
  expect reading("v.3:no.1-6 (1990 lacks 2)") == "(1990 lacks 2) isn't a date"
  expect reading("v.5(3)") == "(3) {not_years}"
  expect reading("v.381(9860)") == "(9860) {not_years}"
  expect reading("v.5 (1990/06)") == "(1990/06) {not_years}"
  expect reading("v.5 (1990:Jan.-June)") == "(1990:jan.-june) {not_years}"
  expect reading("v.3, no.4") == `expected a volume number at "no.4"`
  expect reading("v.3-") == "expected a volume number at the end"
  expect reading("v.1-3:no.1-6") == `expected a comma or the end at "-6"`
}

test "other mistakes are refused" {
  expect reading("") == "expected v. or no. at the end"
  expect reading("3") == `expected v. or no. at "3"`
  expect reading("v.3 + maps") == `expected suppl. or index at "maps"`
  expect reading("v.3:pt.1") == `expected an issue number at "pt.1"`
  expect reading("v.3 (1990") == "expected a closing parenthesis at the end"
  expect reading("v.5-3") == "v.5 to v.3 runs backwards"
  expect reading("no.8/7") == "no.8 to no.7 runs backwards"
  expect reading("no.1/4-3") == "no.4 to no.3 runs backwards"
  expect reading("v.4294967296") == "4294967296 is too large for a volume number"
}

table Token | text: Str {
  volume    | "v."
  issue     | "no."
  one       | "1"
  two       | "2"
  colon     | ":"
  dash      | "-"
  slash     | "/"
  comma     | ","
  open      | "("
  close     | ")"
  lacks     | "(lacks "
  suppl     | "suppl."
  index     | " index "
  plus      | "+"
  accent    | "é"
}

test "any statement is read or refused" (tokens: List<Token>, noise: Text) {
  expect not reading("v.1" + tokens.map(token => token.text).join("")).is_empty()
  expect not reading("no.1 ({noise})").is_empty()
}
