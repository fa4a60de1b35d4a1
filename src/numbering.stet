// A title's numbering says which issues were published, and gives each a position, counting from 0
// in the order of publication. A position is also the issue's bit in a mask.
import ./statement { Point, Range, no_volume }

// The issues at positions `start..end`.
pub data Span { start: Size, end: Size } where start < end

// Consecutive volumes whose issues have the same numbers.
pub data Pattern { first_volume: Int, last_volume: Int, first_issue: u32, last_issue: u32 }
  where no_volume <= first_volume <= last_volume <= u32.max_value() and first_issue <= last_issue

// A pattern whose volumes have `size` issues each, at positions `start..end`.
type Era { first_volume: Int, last_volume: Int, first_issue: u32, size: u32, start: u32, end: u32 }
  where no_volume <= first_volume <= last_volume <= u32.max_value() and size > 0

// Most titles have just one era, so the first is also kept at hand.
pub type Numbering { first: Era, eras: List<Era>, pub readonly issue_count: Size }

pub type NumberingError = listed_twice(Point) | too_many_issues | not_published(Point)

pub fn NumberingError.message(self) -> Text {
  match self {
    :listed_twice(point) => "{point.text()} is in two rows"
    :too_many_issues => "it has more issues than 32 bits can number"
    :not_published(point) => "{point.text()} isn't among the title's published issues"
  }
}

pub fn Numbering.new(take patterns: List<Pattern>) -> Numbering {
  require not patterns.is_empty()

  patterns.sort_by(pattern => pattern.first_volume)

  var eras = List<Era>(), issue_count: u32 = 0
  for at, pattern in patterns {
    if at > 0 and pattern.first_volume <= patterns[at - 1].last_volume {
      issue = if pattern.first_volume == no_volume { some(pattern.first_issue) } else { none }
      fail NumberingError.listed_twice(Point { volume: pattern.first_volume, issue })
    }

    Pattern { first_volume, last_volume, first_issue, last_issue } = pattern
    size = Int(last_issue) - first_issue + 1
    volumes: i128 = last_volume - first_volume + 1
    end = u32.of(volumes * size + issue_count) else fail NumberingError.too_many_issues
    eras.push(Era {
      first_volume,
      last_volume,
      first_issue,
      size: u32(size),
      start: issue_count,
      end,
    })

    issue_count = end
  }

  Numbering { first: eras[0], eras, issue_count }
}

// Returns the issues in these ranges, as spans that are in order and don't touch.
pub fn Numbering.expand(self, ranges: [Range]) -> List<Span> {
  var spans = ranges.map(range => {
    Span { start: @locate(range.first).start, end: @locate(range.last).end }
  })

  spans.sort_by(span => span.start)
  var merged = List<Span>()
  for span in spans { add_span(edit merged, span) }
  merged
}

// Adds a span that starts no earlier than the last one, and joins the two if they touch.
pub inline fn add_span(edit spans: List<Span>, span: Span) {
  if spans.last() is some(last) and span.start <= last.end {
    spans[spans.size - 1] = Span { start: last.start, end: max(last.end, span.end) }
  } else {
    spans.push(span)
  }
}

pub fn count_issues(spans: [Span]) -> Int { spans.sum(span => span.end - span.start) }

// The issues of one volume: the first one's position and number, and how many there are.
pub data Run { start: Size, first_issue: u32, size: u32 }

// Returns none if the volume wasn't published.
pub inline fn Numbering.run_of(self, volume: Int) -> Run? {
  if volume <= @first.last_volume { return @first.run_of(volume) }
  (try @eras.get(@eras.partition_point(era => era.last_volume < volume))).run_of(volume)
}

inline fn Era.run_of(self, volume: Int) -> Run? {
  if volume < @first_volume { return none }
  Run { start: @start + (volume - @first_volume) * @size, first_issue: @first_issue, size: @size }
}

fn Numbering.locate(self, point: Point) -> Span {
  run = @run_of(point.volume) else fail NumberingError.not_published(point)
  issue = point.issue else return Span { start: run.start, end: run.start + run.size }
  if not (run.first_issue <= issue < Int(run.first_issue) + run.size) {
    fail NumberingError.not_published(point)
  }

  position = run.start + (issue - run.first_issue)
  Span { start: position, end: position + 1 }
}

// Writes spans as a holdings statement.
pub fn Numbering.describe(self, spans: [Span]) -> Text {
  spans.map(span => @describe_span(span)).join(", ")
}

fn Numbering.describe_span(self, span: Span) -> Text {
  first = @issue_at(span.start)
  last = @issue_at(span.end - 1)
  if first.volume != no_volume and first.opens_volume and last.closes_volume {
    if first.volume == last.volume { return "v.{first.volume}" }
    return "v.{first.volume}-{last.volume}"
  }

  if first == last { return first.text() }
  if first.volume == last.volume { return "{first.text()}-{last.number}" }
  "{first.text()}-{last.text()}"
}

pub data Issue { volume: Int, number: u32, opens_volume: Bool, closes_volume: Bool }

fn Issue.text(self) -> Text { Point { volume: @volume, issue: @number }.text() }

pub inline fn Numbering.issue_at(self, position: Size) -> Issue {
  if position < @first.end { return @first.issue_at(position) }
  @eras[@eras.partition_point(era => era.end <= position)].issue_at(position)
}

inline fn Era.issue_at(self, position: Size) -> Issue {
  offset = u32(position - @start)
  (volumes, issues) = (offset / @size, offset % @size)
  Issue {
    volume: @first_volume + volumes,
    number: @first_issue + issues,
    opens_volume: issues == 0,
    closes_volume: issues == @size - 1,
  }
}
