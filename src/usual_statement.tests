import random
import ./numbering { Pattern }

const sample_numbering = Numbering([
  Pattern { first_volume: no_volume, last_volume: no_volume, first_issue: 1, last_issue: 20 },
  Pattern { first_volume: 1, last_volume: 3, first_issue: 1, last_issue: 12 },
  Pattern { first_volume: 5, last_volume: 1990, first_issue: 2, last_issue: 4 },
  Pattern { first_volume: 1991, last_volume: 1991, first_issue: 1985, last_issue: 1997 },
])

fn expanded_quickly(written: Str, after: Str = ",") -> List<Span>? {
  var spans = List<Span>()
  text = concat([written, after, " ".repeat(64)])
  if expand(text, 0, written.size, sample_numbering, edit spans) { spans } else { none }
}

fn expanded_plainly(written: Str) -> List<Span>? {
  stated = statement.parse(written, sample_numbering) catch _ { return none }
  if not stated.extras.is_empty() { return none }
  sample_numbering.expand(stated.parts) catch _ { none }
}

const usual_statements: List<Text> = [
  "v.3",
  "v.1-3",
  "v.3:no.1-4,6",
  "v.1:no.7-v.2:no.6",
  "v.2:7-3:6",
  "v.3:no.7/8",
  "no.11-14",
  "v3no1",
  "no.1, 3-4; no.9",
  "v.3 (1990)",
  "v.3:no.1-6 (1990:Jan.-June)",
  "Vol. 2 No. 11-Vol. 3 Nr. 2",
  "v.1(1990/91)-v.3 (1992-1993)",
  "v.1:no.1/2-11/12, v.2, 3",
  "v.1(1990):7-v.2(1991):6",
  "v.1-3:no.6",
  "v.2:3 (1990:Sept. 3, 1990),5-3:1 (1990-1991)",
  "v.1990:no.2 (2001:Winter)",
  "v.1:no.1-4,5-6",
  "v.1991 (1983-1984/85)",
]

test "the usual statements aren't given up on" {
  written = each(usual_statements)
  expect expanded_quickly(written) is not none
  expect expanded_quickly(written) == expanded_plainly(written)
}

test "every month and season is known, by three letters or more" {
  name = each(parts_of_year)
  for size in 1..=min(name.size, 8) {
    written = "no.1 (1990:{name.first_bytes(size)})"
    expect (expanded_quickly(written) is not none) == (size >= 3)
  }
}

const tokens = (
  "v|V.|vol|no|Nr.|o|l|1|2|3|4|05|13|1990|12345678|:|:|-|-|/|,|;|.| | |(|)| (1990)|"
    + "jan|MAY| (lacks no.2)| suppl.|index| + |e|é|\t|@|\u{e}"
).split('|').map(token => "{token}")

test "a statement is given up on, or expands as the whole grammar says" (seed: u64) {
  var rng = random.new(seed)
  for _ in 0..100 {
    var written = usual_statements[rng.below(usual_statements.size)]
    for _ in 0..=rng.below(2) {
      at = rng.below(written.size + 1)
      before = written.first_bytes(at)
      after = written.last_bytes(max(written.size - at - rng.below(3), 0))
      written =
        "{before}{if rng.below(4) == 0 { "" } else { tokens[rng.below(tokens.size)] }}{after}"
    }

    // What's in the next cell mustn't be taken for more of the statement.
    found = expanded_quickly(written, [",5", ";v.9", ",jan)", ",1990)", "\"", "\n"][rng.below(6)])
    expect found is none or found == expanded_plainly(written)
  }
}

// The issues of a title that changed its numbering three times and skipped volumes twice, listed by
// hand.
const listed_issues: List<(Int, Int)> = [
  (1, 1),
  (1, 2),
  (1, 3),
  (1, 4),
  (2, 1),
  (2, 2),
  (2, 3),
  (2, 4),
  (4, 9),
  (4, 10),
  (4, 11),
  (10, 1),
  (11, 1),
  (12, 1),
  (13, 5),
  (13, 6),
]

const listed_numbering = Numbering([
  Pattern { first_volume: 1, last_volume: 2, first_issue: 1, last_issue: 4 },
  Pattern { first_volume: 4, last_volume: 4, first_issue: 9, last_issue: 11 },
  Pattern { first_volume: 10, last_volume: 12, first_issue: 1, last_issue: 1 },
  Pattern { first_volume: 13, last_volume: 13, first_issue: 5, last_issue: 6 },
])

// Writes a statement from what it should mean, in any of the ways that README.md allows.
// `open_volume` is the one that a bare number would be an issue of.
type Cataloger { rng: random.Rng, text: Text = "", open_volume: Int? = none }

fn Cataloger.add_one_of(edit self, choices: [Text]) { @text.add(choices[@rng.below(choices.size)]) }

// Cites the issue at `position`, or its whole volume if the one at `beyond` isn't in that.
// Returns whether it wrote a number with no caption or colon.
fn Cataloger.cite(edit self, position: Int, beyond: Int) -> Bool {
  var is_bare_issue = false
  (volume, number) = listed_issues[position]
  is_whole = listed_issues.get(beyond)?.0 != volume and @rng.below(2) == 0
  if is_whole or @open_volume != volume or @rng.below(3) == 0 {
    may_be_bare = not @text.is_empty() and (@open_volume is none or not is_whole)
    is_bare = may_be_bare and @rng.below(3) == 0
    if not is_bare { @add_one_of(["v.", "v.", "Vol. ", "V"]) }
    @text.add("{volume}")
    @add_one_of(["", "", "", " (1990)", "(1990/91)"])
    @open_volume = none
    if is_whole { return is_bare }

    if is_bare { @add_one_of([":", ":no."]) } else { @add_one_of([":", ":no.", " No. ", "nr"]) }
    @open_volume = volume
  } else {
    is_bare_issue = @rng.below(3) > 0
    if not is_bare_issue { @text.add("no.") }
  }

  @text.add("{number}")
  @add_one_of(["", "", "", " (1990)", " (1990:Jan.-June)"])
  is_bare_issue
}

test "both readers find just the issues that a statement was written from" (seed: u64) {
  var rng = random.new(seed), read_quickly = 0
  for _ in 0..120 {
    var writer = Cataloger { rng: random.new(u64(rng.below(1 << 30))) }
    var is_held = List.filled(listed_issues.size, false), from = 0, passes_over = false
    var end = -1, goes_back_bare = false
    for range in 0..=rng.below(3) {
      first = from + rng.below(listed_issues.size - from)
      last = first + 1 + rng.below(5)
      if range > 0 { writer.add_one_of([",", ", ", "; "]) }
      is_range = last < listed_issues.size
      is_bare = writer.cite(first, beyond: if is_range { first - 1 } else { first })
      if is_bare and first <= end { goes_back_bare = true }
      end = if is_range { last } else { first }
      if is_range {
        writer.add_one_of(["-", "-", "-", " – "])
        _ = writer.cite(last, beyond: last + 1)
        for position in first..=last { is_held[position] = true }
        for position in first..last {
          if listed_issues[position + 1].0 > listed_issues[position].0 + 1 { passes_over = true }
        }
      } else {
        is_held[first] = true
      }

      from = if rng.below(5) == 0 { 0 } else { min(last, listed_issues.size - 1) }
    }

    var quick = List<Span>()
    text = concat([writer.text, ",", " ".repeat(64)])
    is_read_quickly = expand(text, 0, writer.text.size, listed_numbering, edit quick)
    if goes_back_bare {
      expect statement.parse(writer.text, listed_numbering) fails statement.Unreadable { .. }
      expect (writer.text, is_read_quickly) == (writer.text, false)
      continue
    }

    parts = statement.parse(writer.text, listed_numbering).parts
    if passes_over {
      expect listed_numbering.expand(parts) fails :skipped(_)
      expect (writer.text, is_read_quickly) == (writer.text, false)
      continue
    }

    spans = listed_numbering.expand(parts)
    found = List.filled_by(is_held.size, at => spans.any(span => span.start <= at < span.end))
    expect (writer.text, found) == (writer.text, is_held)

    if is_read_quickly {
      expect (writer.text, quick) == (writer.text, spans)
      read_quickly += 1
    }
  }

  expect read_quickly > 0
}
