import random
import ./readers { header, made_up_title, pick, read_holdings, read_in_pieces, read_plainly }
import ./titles_file { read_titles }
import ./volumes_file { read_volumes }

// Writes out both ends of each range, or else the reason for refusing the statement.
fn reading(statement: Str) -> Text {
  found = parse(statement) catch e { return e.message }
  parts =
    found.parts.map(part => ([part.range] + part.lacks).map(range => ends_of(range)).join(" less "))
  (parts + found.extras.map(extra => "[{extra.text()}]")).join(" ")
}

fn ends_of(range: Range) -> Text { "{range.first.text()}..{range.last.text()}" }

test "volumes, issues and ranges are read with both of their ends" {
  expect reading("v.3") == "v.3..v.3"
  expect reading("v.3-5") == "v.3..v.5"
  expect reading("v.3:no.2") == "v.3:no.2..v.3:no.2"
  expect reading("v.3:no.1-6") == "v.3:no.1..v.3:no.6"
  expect reading("v.3:no.7-v.4:no.6") == "v.3:no.7..v.4:no.6"
  expect reading("v.3:no.7-v.5") == "v.3:no.7..v.5"
  expect reading("v.1-3:no.6") == "v.1..v.3:no.6"
  expect reading("no.101-124") == "no.101..no.124"
}

test "a bare number continues at the level before it" {
  expect reading("v.1,3") == "v.1..v.1 v.3..v.3"
  expect reading("v.3:no.1-4,6") == "v.3:no.1..v.3:no.4 v.3:no.6..v.3:no.6"
  expect reading("v.3:no.7-v.4:no.2; no.5") == "v.3:no.7..v.4:no.2 v.4:no.5..v.4:no.5"
  expect reading("v.3:7-4:6") == "v.3:no.7..v.4:no.6"
  expect reading("v.3(1990):7-4(1991):6") == "v.3:no.7..v.4:no.6"
}

test "a bare number has to start after the end of the item before it" {
  (statement, start) = each(
    ("v.3, 3", "3 doesn't come after v.3,"),
    ("v.3/4; 4-5", "4 doesn't come after v.4,"),
    ("v.3, 3 no.2", "3 doesn't come after v.3,"),
    ("v.5, 3-6:2", "3 doesn't come after v.5,"),
    ("v.1:no.1-4,4-5", "4 doesn't come after v.1:no.4,"),
    ("v.1-3:no.6, 5", "5 doesn't come after v.3:no.6,"),
    ("no.1-9 (lacks no.8-9), 9", "9 doesn't come after no.9,"),
    ("v.3 (lacks no.7,2)", "2 doesn't come after v.3:no.7,"),
  )

  expect reading(statement).first_bytes(start.size) == start
}

test "an item with a caption or a colon may start before the end of the one before it" {
  expect reading("v.5, v.3, 4") == "v.5..v.5 v.3..v.3 v.4..v.4"
  expect reading("no.4, no.4") == "no.4..no.4 no.4..no.4"
  expect reading("v.5:1-4, {each("3", "3 (1990)")}:5-6") == "v.5:no.1..v.5:no.4 v.3:no.5..v.3:no.6"
}

test "a combined number stands for all of its parts" {
  expect reading("v.3:no.7/8") == "v.3:no.7..v.3:no.8"
  expect reading("v.3:no.1/2-11/12") == "v.3:no.1..v.3:no.12"
  expect reading("v.3/4") == "v.3..v.4"
}

test "a slash joins at most four issues or volumes, wherever it is" {
  form = each("no.#", "v.2:no.#", "v.#", "no.1-#", "v.1-#", "no.#-99", "v.2:1,#", "v.1, # (1990)")
  last = each(3, 4, 6, 7, 90, 1990, 4294967295)
  said = reading(form.replace("#", "3/{last}"))
  expect (said.contains(".."), said.contains("use a hyphen")) == (last <= 6, last > 6)
}

test "a slash in a date joins nothing" {
  expect reading("v.5 (2005/06)") == "v.5..v.5"
  expect reading("v.5 (1990/1999)") == "v.5..v.5"
  expect reading("no.3 (1/12/1990)") == "no.3..no.3"
}

test "spelling, spaces and dates don't matter" {
  expect reading(" Vol. 3 Nr. 1 – 6 ") == "v.3:no.1..v.3:no.6"
  expect reading("v3no1") == "v.3:no.1..v.3:no.1"
  expect reading("v.3(1990/91)-v.5 (1992-1993)") == "v.3..v.5"
  expect reading("v.3:no.1-9 (1990:Jan.-Sept.)") == "v.3:no.1..v.3:no.9"
}

test "the date of several whole volumes may end in a two-digit year" {
  date = each("1990-92", "1998-02", "1990 – 90", "1990/91-92", "2010-12")
  expect reading("{each("v.3-5", "v.3-v.5", "v.3/5", "v.3 (1990)-5")} ({date})") == "v.3..v.5"
}

test "a short year is refused anywhere but at the end of several whole volumes' date" {
  statement = each(
    "v.3 (1990-92)",
    "v.3-3 (1990-92)",
    "v.3, 5 (1990-92)",
    "v.3 (1990-92)-5",
    "v.3:no.2-v.5 (1990-92)",
    "no.9-v.5 (1990-92)",
    "v.3-5 (1990-92):no.2",
    "v.3-5 (90-92)",
    "v.3-5 (1990-2)",
    "v.3-5 (1990-992)",
    "v.3-5 (1990-91-92)",
    "v.3-5 (1990/92)",
    "v.3-5 (2005-03)",
    "v.3-5 (1990-+2)",
  )
  expect reading(statement).contains("isn't a year or a range of years")
}

test "a note says what the range just before it lacks" {
  expect reading("v.3 (1990) (lacks no.2,7-8)")
    == "v.3..v.3 less v.3:no.2..v.3:no.2 less v.3:no.7..v.3:no.8"
  expect reading("v.3-5 (lacks {each("v.4:no.2", "4:2")})") == "v.3..v.5 less v.4:no.2..v.4:no.2"
  expect reading("v.3-5 (1990-92) (Lacks v.4)") == "v.3..v.5 less v.4..v.4"
  expect reading("no.1-24(LACKS no.7 (1990:July))") == "no.1..no.24 less no.7..no.7"
  expect reading("v.1, v.3:1-6 (lacks no.2), 9")
    == "v.1..v.1 v.3:no.1..v.3:no.6 less v.3:no.2..v.3:no.2 v.3:no.9..v.3:no.9"
}

test "a note of what's lacking has to name volumes if the range has several" {
  range = each("v.3-4", "v.3/4", "v.3:no.7-v.4:no.1", "no.1-v.1")
  expect reading("{range} (lacks no.2)").starts_with("say which volume lacks it")
}

test "a note that's unclear or out of place is refused" {
  expect reading("v.3 (lacks 2)") == `expected v. or no. at "2)"`
  expect reading("v.3 (lacks)") == `expected v. or no. at ")"`
  expect reading("v.3-5 (lacks v.4, no.2)") == `expected a volume number at "no.2)"`
  expect reading("v.3 (lacks no.2") == "expected a comma or a closing parenthesis at the end"
  expect reading("v.3 (lacks no.2 & 7)") == `expected a comma or a closing parenthesis at "& 7)"`

  rest = each("(1990)", "-5", ":no.1", "(lacks no.3)")
  expect reading("v.3 (lacks no.2){rest}") == "expected a comma or the end at \"{rest}\""
}

test "an extra that names its volumes is just that extra" {
  expect reading(each("v.3:suppl.1", "v.3 suppl.1", "V.3 SUPPL 1 (1990:May)", "v.3(1990):suppl.1"))
    == "[v.3:suppl.1]"
  expect reading(each("v.3:suppl.1-2", "v.3 suppl.1/2", "v.3:suppl.1 (1990)-suppl.2 (1991)"))
    == "[v.3:suppl.1-2]"
  expect reading(each("v.3 suppl.", "v.3 suppl (1990)")) == "[v.3:suppl.]"
  expect reading(
    each(
      "v.1-10 index",
      "Index v.1-10",
      "index v.1-v.10 (1990-99)",
      "v.1-10 (1990-99) INDEX (2000)",
    )
  ) == "[v.1-10 index]"
  expect reading("v.3-4, v.4:suppl.1, v.5:no.1, index v.3, 6:suppl.2")
    == "v.3..v.4 v.5:no.1..v.5:no.1 [v.4:suppl.1] [v.3 index] [v.6:suppl.2]"
}

test "ordinary issues may come before any index, and after one that has the word last" {
  expect reading("index v.1-5, {each("index v.6-10", "v.6-10 index")}")
    == "[v.1-5 index] [v.6-10 index]"
  expect reading("v.6, index v.1-5") == "v.6..v.6 [v.1-5 index]"
  expect reading("v.1-5 index, v.6-10") == "v.6..v.10 [v.1-5 index]"
}

test "+ or & adds an extra to one whole volume" {
  expect reading("v.3 + suppl.1-2") == "v.3..v.3 [v.3:suppl.1-2]"
  expect reading("v.3 (1990) & index") == "v.3..v.3 [v.3 index]"
  expect reading("v.1, v.3 (lacks no.2)+suppl&index (1991), v.4")
    == "v.1..v.1 v.3..v.3 less v.3:no.2..v.3:no.2 v.4..v.4 [v.3:suppl.] [v.3 index]"
}

test "an extra that could mean several things is refused" {
  (statement, advice) = each(
    ("v.3, suppl.1", "say which volume"),
    ("v.1-10, index", "say which volume"),
    ("suppl. v.3", "say which volume"),
    ("v.1-5, 6-10 index", "say which volume"),
    ("v.3-4 + index", "+ and & only"),
    ("v.3/4 & index", "+ and & only"),
    ("v.3:no.1-4 + suppl.1", "+ and & only"),
    ("no.3 + suppl.1", "+ and & only"),
    ("v.3-4 suppl.", "a supplement belongs to one volume"),
    ("v.3-v.4:suppl.1", "a supplement belongs to one volume"),
    ("v.3:no.2 suppl.", "an extra belongs to whole volumes"),
    ("no.1-24 index", "an extra belongs to whole volumes"),
    ("v.3:no.2-v.4 index", "an extra belongs to whole volumes"),
    ("v.3:suppl.1,2", "expected v. after"),
    ("v.3:suppl.1, no.4", "expected v. after"),
    ("v.3 + suppl.1, 2", "expected v. after"),
    ("index v.1,2", "expected v. after"),
    ("index v.1-5, v.6-10", "what follows an index"),
    ("v.3-4, v.4:suppl.1, index v.3, v.5:no.1, 6:suppl.2", "what follows an index"),
    ("index v.1-5, v.6-10 index; v.3:suppl.1, 7:2", "what follows an index"),
    ("v.3 + v.1-5 index", "expected suppl. or index"),
    ("v.3 + index v.1-5", "expected a comma"),
    ("v.3 suppl.1 + index", "expected a comma"),
    ("v.3:suppl.1-v.4", "expected a supplement's number"),
    ("v.3 suppl. (2)", "(2) isn't a date"),
    ("v.3 (lacks suppl.1)", "expected v. or no."),
    ("v.3 (lacks v.3 index)", "expected a comma or a closing"),
    ("v.3 + suppl.1 (lacks no.2)", "expected a comma"),
    ("v.3 (lacks no.2) suppl.1", "expected a comma"),
  )

  expect reading(statement).first_bytes(advice.size) == advice
}

test "what could be read as more than is held is refused" {
  not_years = "isn't a year or a range of years, such as 1990, 1990/91 or 1990-1992"
  expect reading("v.3 (wants no.2)") == "(wants no.2) {not_years}"
  expect reading("v.3 (1990, lacks no.2)") == "(1990, lacks no.2) {not_years}"
  expect reading("v.3:no.1-6 (1990 lacks 2)") == "(1990 lacks 2) isn't a date"
  expect reading("v.5(3)") == "(3) {not_years}"
  expect reading("v.381(9860)") == "(9860) {not_years}"
  expect reading("v.5 (1990/06)") == "(1990/06) {not_years}"
  expect reading("v.5 (1990:Jan.-June)") == "(1990:jan.-june) {not_years}"
  expect reading("v.3, no.4") == `expected a volume number at "no.4"`
  expect reading("v.3-") == "expected a volume number at the end"
  expect reading("v.1-3:no.1-6") == `expected a comma or the end at "-6"`
}

test "a statement that's malformed, backwards or too large is refused" {
  expect reading("") == "expected v. or no. at the end"
  expect reading("3") == `expected v. or no. at "3"`
  expect reading("v.3 + maps") == `expected suppl. or index at "maps"`
  expect reading("v.3:pt.1") == `expected an issue number at "pt.1"`
  expect reading("v.3 (1990") == "expected a closing parenthesis at the end"
  expect reading("v.5-3") == "v.5 to v.3 runs backwards"
  expect reading("no.8/7") == "no.8 to no.7 runs backwards"
  expect reading("no.1/4-3") == "no.4 to no.3 runs backwards"
  expect reading("v.4294967296") == "4294967296 is too large for a volume number"
}

table Token | text: Str {
  volume    | "v."
  issue     | "no."
  one       | "1"
  two       | "2"
  colon     | ":"
  dash      | "-"
  slash     | "/"
  comma     | ","
  open      | "("
  close     | ")"
  lacks     | "(lacks "
  suppl     | "suppl."
  index     | " index "
  plus      | "+"
  accent    | "é"
}

test "any statement is read or refused" (tokens: List<Token>, noise: Text) {
  expect not reading("v.1" + tokens.map(token => token.text).join("")).is_empty()
  expect not reading("no.1 ({noise})").is_empty()
}

test "an issue with no volume is refused in a title that has volumes" {
  text = "{header}a,Acta,no.1,good,9\n"
  expect read_in_pieces(text) is none and read_plainly(text) is none
}

test "a range is refused just when it could hold a volume that was forgotten" (seed: u64) {
  var rng = random.new(seed)
  (published, issues) = made_up_title(edit rng)
  listed = issues.map(issue => issue.0).filter(volume => volume != no_volume)
  for _ in 0..5 {
    first = rng.below(issues.size)
    last = min(first + rng.below(9), issues.size - 1)
    holdings = "{issues[first].1}-{issues[last].1}"
    var forgotten: Int? = none
    for volume in reverse max(issues[first].0, listed[0])..issues[last].0 {
      if not listed.has(volume) { forgotten = volume }
    }

    found = read_holdings(holdings, published)
    if forgotten is some(volume) {
      text = "{header}a,Acta,{holdings},good,9\n"
      expect found is none
      _ = read_volumes(text, read_titles(published)) catch e {
        expect e.problems[0].message.contains("passes over v.{volume},")
      }
    } else {
      expect found == some(["Acta|a||{first}..{last + 1}|good|9.0|false"])
    }
  }
}

// A cataloger who has put the word before one index may not repeat it for the next.
test "an index is never read as the volumes that it's for, however a book lists it" (seed: u64) {
  var rng = random.new(seed)
  published = "title,volumes,issues\nActa,v.1-9,no.1-4\nActa,v.1-9,suppl.\n"
    + "Acta,v.1-3,index\nActa,v.4-6,index\nActa,v.7,index\n"
  for _ in 0..20 {
    var written = List<Text>(), meant = List<Text>(), word_came_first = false, is_unclear = false
    for _ in 0..=rng.below(4) {
      volumes = pick(edit rng, ["v.1-3", "v.4-6", "v.7"])
      index = "{volumes} index"
      match rng.below(5) {
        0 => {
          written.push("{pick(edit rng, ["index", "Index"])} {volumes}")
          word_came_first = true
        }
        1 if word_came_first => {
          written.push(volumes)
          is_unclear = true
        }
        1 | 2 => written.push(index)
        else => {
          other = pick(edit rng, [volumes, "v.8:no.2", "v.9 + suppl.", "v.7 & index", "v.2 suppl."])
          written.push(other)
          meant.push(other)
          is_unclear = is_unclear or (word_came_first and other != "v.2 suppl.")
          continue
        }
      }

      meant.push(index)
    }

    plain = read_holdings(meant.join(", "), published)
    expect plain is not none

    holdings = written.join(pick(edit rng, [", ", ";", " (1999), "]))
    expected = if is_unclear { none } else { plain }
    expect (holdings, read_holdings(holdings, published)) == (holdings, expected)
  }
}

test "a book has just what its ranges leave, or else it's refused" (seed: u64) {
  var rng = random.new(seed)
  published = "title,volumes,issues\nActa,v.1-3,no.1-4\nActa,v.1-3,suppl.1\n"
  names = List.filled_by(12, at => "v.{at / 4 + 1}:no.{at % 4 + 1}")
  for _ in 0..20 {
    var parts = List<Text>(), held = Set<Int>(), lacked = Set<Int>(), is_bad = false
    for _ in 0..=rng.below(3) {
      first = rng.below(12)
      last = min(first + rng.below(7), 11)
      var notes = List<Text>(), gaps = Set<Int>()
      for _ in 0..rng.below(3) {
        from = (first - 1 + rng.below(last - first + 3)).clamp(0, 11)
        to = min(from + rng.below(2), 11)
        notes.push("{names[from]}-{names[to]}")
        for issue in from..=to { gaps.add(issue) }
      }

      left = List.filled_by(last - first + 1, at => first + at).filter(issue => not gaps.has(issue))
      is_bad = is_bad or left.is_empty() or gaps.any(issue => not (first <= issue <= last))
      held.extend(left)
      lacked.add_all(gaps)
      note = if notes.is_empty() { "" } else { " (lacks {notes.join(", ")})" }
      parts.push("{names[first]}-{names[last]}{note}")
    }

    expected = if is_bad or held.has_any(lacked) {
      none
    } else {
      read_holdings(held.map(issue => names[issue]).join(", "), published)
    }

    expect (parts, read_holdings(parts.join(", "), published)) == (parts, expected)
  }
}

// Lists some of the numbers from 2 to 9, in any order, with `caption` before the first item and
// some others. Returns that, the same with every caption, and whether the bare ones all go forward.
fn made_up_list(edit rng: random.Rng, caption: Str) -> (Text, Text, Bool) {
  var written = "", in_full = List<Text>(), end = 0, goes_forward = true
  for at in 0..2 + rng.below(2) {
    first = 2 + rng.below(7)
    last = first + rng.below(2)
    is_bare = at > 0 and rng.below(4) > 0
    if is_bare and first <= end { goes_forward = false }

    if at > 0 {
      written.add(pick(edit rng, [",", ", ", ";", "; ", " (1990), "]))
    }

    written.add(if is_bare { pick(edit rng, ["", "", "00"]) } else { caption })
    written.add(if first == last { "{first}" } else { "{first}{pick(edit rng, ["-", "/"])}{last}" })
    in_full.push("{caption}{first}-{last}")
    end = last
  }

  (written, in_full.join(", "), goes_forward)
}

// Out of order, a bare number may be of another kind, or the rest of a large one.
test "a list is read as if it had every caption, just when its bare numbers go forward" (
  seed: u64,
) {
  var rng = random.new(seed)
  published = "title,volumes,issues\nActa,,no.1-9\nActa,v.1-9,no.11-19\nActa,v.10,no.1-9\n"
  for (form, caption) in [
    ("#", "v."),
    ("#", "no."),
    ("#", "v.10:no."),
    ("v.10, #", "v."),
    ("v.1-10 (lacks #)", "v."),
    ("v.10 (lacks #)", "no."),
    ("v.9-10 (lacks #)", "10:"),
  ] {
    (written, in_full, goes_forward) = made_up_list(edit rng, caption)
    plain = read_holdings(form.replace("#", in_full), published)
    expect plain is not none

    holdings = form.replace("#", written)
    expected = if goes_forward { plain } else { none }
    expect (holdings, read_holdings(holdings, published)) == (holdings, expected)
  }
}

test "an issue with its year isn't taken for a long run of issues" {
  (form, last) = (each("no.3/#", "v.1:no.3/#", "v.1:1,3/#", "no.1-3/#"), each(3..=9))
  published = "title,volumes,issues\nActa,,no.1-120\nActa,v.1,no.1-120\n"
  expect (read_holdings(form.replace("#", "{last}"), published) is none) == (last > 6)
}

// The ways that people cite one issue, whether or not README.md allows them.
fn citations(volume: Int, number: Int, year: Int) -> List<Text> {
  [
    "v.{volume}:no.{number} ({year})",
    "v.{volume}({year}):{number}",
    "v.{volume}({number})",
    "Vol. {volume} ({number})",
    "v.{volume}({number}) ({year})",
    "v.{volume} ({year}) ({number})",
    "v.{volume} ({year}:{number})",
    "v.{volume} ({year}-{number})",
    "v.{volume} ({year}, {number})",
    "v.{volume} ({year}/{number.zero_pad(2)})",
    "v.{volume} ({number}/{year})",
    "v.{volume}/{number}",
    "v.{volume}/{number} ({year})",
    "v.{volume}.{number}",
    "v.{volume} {number}",
    "v.{volume}, no.{number}",
  ]
}

test "however one issue is cited, it's refused or read as just that issue" (seed: u64) {
  var rng = random.new(seed)

  // A weekly that numbers its issues straight through passes the numbers that look like years.
  first = [1, 1, 80, 990, 1590, 1900 + rng.below(200), 9860][rng.below(7)]
  published = "title,volumes,issues\nActa,v.1-120,no.{first}-{first + 25}\n"
  (volume, number, year) = (1 + rng.below(20), first + rng.below(26), 1665 + rng.below(400))
  just_that = read_holdings("v.{volume}:no.{number}", published)
  expect just_that is not none

  // In 2005/06, the standard way to write two years, nothing could show that no.6 was meant.
  if number == (year + 1) % 100 { return }
  for cited in citations(volume, number, year) {
    expect (cited, read_holdings(cited, published) else just_that) == (cited, just_that)
  }
}

test "a whole volume may have any year that isn't one of its issues" (seed: u64) {
  var rng = random.new(seed)
  (year, first) = (1665 + rng.below(400), [1, 1600, 9860][rng.below(3)])
  published = "title,volumes,issues\nActa,v.1-9,no.{first}-{first + 25}\n"
  whole = read_holdings("v.3", published)
  expect whole is not none
  next = year + 1
  for date in ["{year}", "{year}-{next}", "{year}/{next}", "{year}/{(next % 100).zero_pad(2)}"] {
    expect (date, read_holdings("v.3 ({date})", published)) == (date, whole)
  }
}
