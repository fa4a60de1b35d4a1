import ./statement

// It began without volumes, went from 4 issues a year to 2, skipped v.5, and then numbered on.
const sample_patterns: List<Pattern> = [
  Pattern { first_volume: 6, last_volume: 6, first_issue: 3, last_issue: 5 },
  Pattern { first_volume: 1, last_volume: 2, first_issue: 1, last_issue: 4 },
  Pattern { first_volume: no_volume, last_volume: no_volume, first_issue: 1, last_issue: 3 },
  Pattern { first_volume: 3, last_volume: 4, first_issue: 1, last_issue: 2 },
]

const sample_issues: List<Text> = [
  "no.1", "no.2", "no.3", "v.1:no.1", "v.1:no.2", "v.1:no.3", "v.1:no.4", "v.2:no.1", "v.2:no.2",
  "v.2:no.3", "v.2:no.4", "v.3:no.1", "v.3:no.2", "v.4:no.1", "v.4:no.2", "v.6:no.3", "v.6:no.4",
  "v.6:no.5",
]

const first_of_v6 = 15

type Position = Int where 0 <= it < 18

fn expanded(text: Str) -> List<Span> {
  Numbering(sample_patterns).expand(statement.parse(text).parts)
}

fn restated(text: Str) -> Text { Numbering(sample_patterns).describe(expanded(text)) }

test "statements are put in order and merged" {
  expect restated("v.2:no.1-4") == "v.2"
  expect restated("v.4, v.2, v.3") == "v.2-4"
  expect restated("v.1:no.3-4,no.1, v.2:no.1") == "v.1:no.1, v.1:no.3-v.2:no.1"
  expect restated("v.1:no.1-3,no.2") == "v.1:no.1-3"
  expect restated("no.1-3") == "no.1-3"
  expect expanded("v.2-3") == [Span { start: 7, end: 13 }]
}

test "a statement breaks where a volume was skipped, and nowhere else" {
  expect restated("v.4, v.3, v.6") == "v.3-4, v.6"
  expect restated("v.4:no.2, v.6:no.3-4") == "v.4:no.2, v.6:no.3-4"
  expect restated("no.2-v.4, v.6") == "no.2-v.4:no.2, v.6"
}

test "an issue that was never published is refused" {
  text = each("v.0", "v.5", "v.7", "v.3:no.3", "v.6:no.2", "no.4", "v.1-v.4:no.3")
  expect expanded(text) fails NumberingError.not_published(_)
}

test "a range that passes over a skipped volume is refused" {
  text = each("v.4-6", "v.4/6", "no.3-v.6:no.3", "v.1, v.4:no.2-v.6", "v.3/4-6")
  expect expanded(text) fails NumberingError.skipped(5)
}

test "what a range lacks is taken out of it" {
  expect restated("v.1 (lacks no.2)") == "v.1:no.1, v.1:no.3-4"
  expect restated("v.1 (lacks no.4,no.1,no.1-2)") == "v.1:no.3"
  expect restated("v.1-4 (lacks v.2, v.4:no.2), v.6") == "v.1, v.3:no.1-v.4:no.1, v.6"
  expect restated("no.1-3 (lacks no.1)") == "no.2-3"
  expect restated("v.1 (lacks no.4), v.1:no.3-4 (lacks no.4)") == "v.1:no.1-3"
}

fn refusal(text: Str) -> Text {
  _ = Numbering(sample_patterns).expand(statement.parse(text).parts) catch NumberingError(e) {
    return e.message()
  }

  ""
}

test "a range can only lack some of its own issues, and none that's included elsewhere" {
  outside = "it lacks v.2:no.1, which isn't in the volume or range just before that note"
  expect refusal(each("v.1 (lacks v.2:no.1)", "v.2:no.1-2,4 (lacks no.1)", "v.2:2-4 (lacks v.2)"))
    == outside
  expect refusal(each("v.1 (lacks v.1)", "v.2, v.3 (lacks no.2,no.1)"))
    == "it lacks the whole of a volume or range, so leave that out"
  expect refusal(
    each(
      "v.1 (lacks no.2), v.1:no.2",
      "v.1-2, v.1 (lacks no.2)",
      "v.1 (lacks no.2), v.1 (lacks no.3)",
    )
  ) == "it both lacks and includes v.1:no.2, so say just one"
  expect expanded("v.1 (lacks no.5)") fails NumberingError.not_published(_)
  expect expanded("v.4-6 (lacks v.5)") fails NumberingError.skipped(5)
}

test "a volume can't have two patterns" {
  again = Pattern { first_volume: each(2, 4, 6), last_volume: 9, first_issue: 1, last_issue: 9 }
  expect Numbering(sample_patterns + [again]) fails :listed_twice(_)
}

type Few = Int where 0 <= it <= 5

test "what's said to be in two rows is in two rows" (first: (Few, Few), more: List<(Few, Few)>) {
  patterns = ([first] + more.first_items(3)).map(((volume, issue)) => Pattern {
    first_volume: volume - 1,
    last_volume: volume - 1,
    first_issue: u32(issue),
    last_issue: u32(issue + 1),
  })

  _ = Numbering(patterns) catch e {
    rows = match e {
      :listed_twice(point) => patterns.count(each => {
        each.first_volume == point.volume
          and each.first_issue <= (point.issue else each.first_issue) <= each.last_issue
      })
      :numbers_in_two_rows => patterns.count(each => each.first_volume == no_volume)
      else => 0
    }

    expect rows >= 2
    return
  }
}

test "positions fit in 32 bits" {
  most = u32.max_value()
  widest = Pattern { first_volume: 0, last_volume: 0, first_issue: 1, last_issue: most }
  expect Numbering([widest]).issue_count == most
  expect Numbering([Pattern { ..widest, last_volume: most }]) fails :too_many_issues
}

test "ranges expand to the issues between their ends, and are written back" (
  ends: List<(Position, Position)>,
) {
  if ends.is_empty() { return }

  ranges = ends.map(((a, b)) => (min(a, b), max(a, b)))
  text = ranges.map(((low, high)) => {
    joint = if low < first_of_v6 <= high { "-v.4:no.2, v.6:no.3-" } else { "-" }
    "{sample_issues[low]}{joint}{sample_issues[high]}"
  })

  var spans = List<Span>()
  for span in text.flat_map(range => expanded(range)).sorted_by(span => span.start) {
    add_span(edit spans, span)
  }

  for position in 0..sample_issues.size {
    expect spans.count(span => span.start <= position < span.end)
      == Int(ranges.any(((low, high)) => low <= position <= high))
  }

  expect expanded(Numbering(sample_patterns).describe(spans)) == spans
}
