import random
import ./numbering { add_span }
import ./readers { made_up_title, read_holdings }
import ./titles_file { read_titles }

// Prints a statement of these issues, which both readers have to read back as the same ones.
fn printed_and_read_back(published: Str, known: FullNumbering, spans: [Span]) -> Text {
  var out = List.filled(longest_range * (known.count_parts(spans) + 1), u8(0))
  end = put_issues(edit out, 0, known, spans)
  printed = out[..end].utf8_lossy()
  expect printed.count(",") + 1 == known.count_parts(spans)

  expected = spans.map(span => "{span.start}..{span.end}").join(" ")
  expect read_holdings(printed, published) == some(["Acta|a||{expected}|good|9.0|false"])
  printed
}

test "any printed statement is accepted, and reads back as the same issues" (seed: u64) {
  var rng = random.new(seed), spans = List<Span>()
  (published, issues) = made_up_title(edit rng)
  for at in 0..issues.size {
    if at == 0 or rng.below(5) > 0 { add_span(edit spans, Span { start: at, end: at + 1 }) }
  }

  titles = read_titles(published)
  known = titles.journals[0].numbering
  expect printed_and_read_back(published, known, spans) == known.describe(spans)
}

// An ordinary issue has its position among those.
type Item = issue(position: Int) | supplement(volume: Int, number: Int) | index(name: Text)

// Gives a made-up title extras. Returns their rows, and all that was published, in order.
fn made_up_extras(edit rng: random.Rng, issues: [(Int, Text)]) -> (Text, List<Item>) {
  var rows = List<Text>(), items = List<Item>(), volumes = List<Int>()
  for position, (volume, _) in issues {
    items.push(:issue(position))
    if volume == no_volume or issues.get(position + 1)?.0 == volume { continue }

    volumes.push(volume)
    (first, count) = (1 + rng.below(2), rng.below(4))
    if count > 0 {
      rows.push("Acta,v.{volume},suppl.{first}-{first + count - 1}\n")
    }

    for number in first..first + count { items.push(:supplement(volume, number)) }
    for from in volumes {
      if rng.below(5) > 0 { continue }
      name: Text = if from == volume { "v.{volume}" } else { "v.{from}-{volume}" }
      rows.push("Acta,{name},index\n")
      items.push(:index(name))
    }
  }

  rng.shuffle(edit rows)
  (rows.join(""), items)
}

fn plain_statement(ordinary: Numbering, held: [Item]) -> Text {
  var issues = List<Span>(), extras = List<Text>()
  for item in held {
    match item {
      :issue(start) => add_span(edit issues, Span { start, end: start + 1 })
      :index(name) => extras.push("{name} index")
      :supplement(volume, number) => {
        if held.has(:supplement(volume, number - 1)) { continue }
        var last = number
        while held.has(:supplement(volume, last + 1)) { last += 1 }
        extras.push("v.{volume}:suppl.{number}{if last > number { "-{last}" } else { "" }}")
      }
    }
  }

  ([ordinary.describe(issues)] + extras).filter(part => not part.is_empty()).join(", ")
}

test "a printed statement has its extras last and in order, and reads back the same" (seed: u64) {
  var rng = random.new(seed)
  (ordinary_rows, issues) = made_up_title(edit rng)
  (extra_rows, items) = made_up_extras(edit rng, issues)
  published = ordinary_rows + extra_rows
  titles = read_titles(published)
  known = titles.journals[0].numbering
  expect known.issue_count == items.size

  // With no extras, the fast reader takes the statement.
  for (issue_odds, extra_odds) in [(4, 0), (0, 3), (4, 3), (1, 1)] {
    var spans = List<Span>(), held = List<Item>()
    for at, item in items {
      if rng.below(5) >= if item is :issue(_) { issue_odds } else { extra_odds } { continue }
      add_span(edit spans, Span { start: at, end: at + 1 })
      held.push(item)
    }

    if held.is_empty() { continue }
    expect printed_and_read_back(published, known, spans) == plain_statement(known.ordinary, held)
  }
}
