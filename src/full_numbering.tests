import ./holdings { Kind, no_volume }
import ./numbering { Pattern }
import ./statement

fn supplements(first_volume: u32, last_volume: u32, first: u32, last: u32) -> Extra {
  Extra {
    series: Series { kind: :supplement, first_volume, last_volume },
    numbers: Numbers { first, last },
  }
}

fn unnumbered(kind: Kind, first_volume: u32, last_volume: u32) -> Extra {
  Extra { series: Series { kind, first_volume, last_volume }, numbers: none }
}

// It began without volumes, and skipped v.4.
const ordinary = Numbering([
  Pattern { first_volume: no_volume, last_volume: no_volume, first_issue: 1, last_issue: 1 },
  Pattern { first_volume: 1, last_volume: 3, first_issue: 1, last_issue: 2 },
  Pattern { first_volume: 5, last_volume: 6, first_issue: 1, last_issue: 1 },
])

fn numbered(rows: [Extra]) -> FullNumbering {
  var builder = Builder(ordinary)
  for row in rows { builder.add(row) }
  builder.finish()
}

const sample_rows: List<Extra> = [
  unnumbered(:index, 3, 3),
  unnumbered(:index, 1, 5),
  supplements(2, 3, 2, 4),
  unnumbered(:supplement, 6, 6),
  unnumbered(:index, 1, 3),
]

const sample = numbered(sample_rows)

const sample_names: List<Text> = [
  "no.1", "v.1:no.1", "v.1:no.2", "v.2:no.1", "v.2:no.2", "v.2:suppl.2", "v.2:suppl.3",
  "v.2:suppl.4", "v.3:no.1", "v.3:no.2", "v.3:suppl.2", "v.3:suppl.3", "v.3:suppl.4", "v.1-3 index",
  "v.3 index", "v.5", "v.1-5 index", "v.6", "v.6:suppl.1",
]

fn names_in(published: FullNumbering, spans: [Span]) -> List<Text> {
  var names = List<Text>()
  for span in spans {
    for start in span.start..span.end {
      names.push(published.describe([Span { start, end: start + 1 }]))
    }
  }

  names
}

test "an extra follows its last volume, whatever the order of the rows" {
  published = numbered(each(sample_rows, sample_rows.reversed()))
  expect names_in(published, [Span { start: 0, end: published.issue_count }]) == sample_names
}

test "a statement has its ordinary issues first, and then each run of extras" {
  expect sample.describe([Span { start: 0, end: 6 }, Span { start: 7, end: 19 }])
    == "no.1-v.3:no.2, v.5-6, v.2:suppl.2, v.2:suppl.4, v.3:suppl.2-4, v.1-3 index, v.3 index, "
      + "v.1-5 index, v.6:suppl.1"
}

fn held_by(text: Str) -> List<Text> { names_in(sample, sample.expand(statement.parse(text))) }

test "a whole volume or a range never includes an extra" {
  expect held_by("v.2-3, v.5-6") == ["v.2:no.1", "v.2:no.2", "v.3:no.1", "v.3:no.2", "v.5", "v.6"]
}

test "an extra is found by its name, or refused" {
  expect held_by("v.6 suppl., v.3:suppl.3-4, v.1-3 index")
    == ["v.3:suppl.3", "v.3:suppl.4", "v.1-3 index", "v.6:suppl.1"]

  expect held_by("v.3 suppl.") fails ExtraError.several_supplements(3)
  unlisted = each("v.3:suppl.1-2", "v.3:suppl.4-5", "v.1 suppl.", "v.2-3 index", "v.6 index")
  expect held_by(unlisted) fails ExtraError.not_published(_)
}

test "a volume's only supplement needn't be its first" {
  published = numbered([supplements(1, 1, 2, 2)])
  expect published.describe(published.expand(statement.parse("v.1 suppl."))) == "v.1:suppl.2"
}

test "an index may pass over a skipped volume" {
  text = each("v.1-5 index", "index v.1-5", "v.3/5 index")
  published = numbered([unnumbered(:index, 1, 5), unnumbered(:index, 3, 5)])
  expect numbering.count_issues(published.expand(statement.parse(text, ordinary))) == 1
}

test "extras need ordinary issues, and are listed once" {
  expect numbered([supplements(3, 5, 1, 1)]) fails :no_issues(4)
  expect numbered([unnumbered(each(Kind.all), 0, 2)]) fails :no_issues(0)
  expect numbered([unnumbered(:index, 1, 4)]) fails :no_issues(4)
  expect numbered(
    sample_rows + [each(supplements(1, 2, 1, 1), unnumbered(:index, 1, 3))]
  ) fails :listed_twice(_)
}

test "positions fit in 32 bits, with the extras" {
  most = u32.max_value()
  expect numbered([supplements(1, 1, 10, most)]).issue_count == most
  expect numbered([supplements(1, 1, 10, most), unnumbered(:index, 1, 1)]) fails :too_many_issues
  expect numbered([supplements(1, 3, 0, most)]) fails :too_many_issues
}
