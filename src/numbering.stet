// A title's numbering says which ordinary issues were published, and gives each a position,
// counting from 0 in the order of publication. Volumes and masks use the positions of
// full_numbering instead, which counts the extras too, so the two only agree in a title that has
// none.
part proofs/numbering

import ./holdings { Part, Point, Range, no_volume }

// The issues at positions `start..end`.
pub data Span { start: Size, end: Size } where start < end

// The plain expansion of some spans, which every claim about issues refers to.
pub spec fn includes(spans: [Span], position: Int) -> Bool {
  any span in spans { span.start <= position < span.end }
}

// Whether they're in order and don't touch.
pub spec fn are_apart(spans: [Span]) -> Bool {
  every later in 0..spans.size {
    every earlier in 0..later { spans[earlier].end < spans[later].start }
  }
}

pub spec fn end_of(spans: [Span]) -> Int { spans.last()?.end else 0 }

// Consecutive volumes whose issues have the same numbers.
pub data Pattern { first_volume: Int, last_volume: Int, first_issue: u32, last_issue: u32 }
  where no_volume <= first_volume <= last_volume <= u32.max_value() and first_issue <= last_issue

// A pattern whose volumes have `size` issues each, at positions `start..end`.
type Era { first_volume: Int, last_volume: Int, first_issue: u32, size: u32, start: u32, end: u32 }
  where no_volume <= first_volume <= last_volume <= u32.max_value() and size > 0

// Most titles have just one era, so the first is also kept at hand.
pub type Numbering { first: Era, eras: List<Era>, pub readonly issue_count: Size }
  claim @eras.size > 0 and @first == @eras[0] and are_consecutive(@eras, @issue_count)

spec fn are_consecutive(eras: [Era], issue_count: Int) -> Bool {
  issue_count == (if eras.is_empty() { 0 } else { eras[eras.size - 1].end })
    and every at, era in eras {
      era.start == (if at == 0 { 0 } else { eras[at - 1].end })
        and era.end == era.start + (era.last_volume - era.first_volume + 1) * era.size
        and era.start < era.end <= issue_count
        and every earlier in 0..at {
          eras[earlier].last_volume < era.first_volume and eras[earlier].end <= era.start
        }
    }
}

// An issue as it's cited. Its volume is `no_volume` if it has only a number.
pub data Citation { volume: Int, number: Int }

spec fn Pattern.lists(self, issue: Citation) -> Bool {
  @first_volume <= issue.volume <= @last_volume and @first_issue <= issue.number <= @last_issue
}

spec fn Era.lists(self, issue: Citation) -> Bool {
  @first_volume <= issue.volume <= @last_volume
    and @first_issue <= issue.number < @first_issue + @size
}

spec fn Era.position_of(self, issue: Citation) -> Int {
  @start + (issue.volume - @first_volume) * @size + (issue.number - @first_issue)
}

pub spec fn Numbering.is_published(self, issue: Citation) -> Bool {
  any era in @eras { era.lists(issue) }
}

pub spec fn Numbering.is_at(self, issue: Citation, position: Int) -> Bool {
  any era in @eras { era.lists(issue) and era.position_of(issue) == position }
}

// Whether this many issues were published up to the end of this volume.
pub spec fn Numbering.ends_volume(self, volume: Int, count: Int) -> Bool {
  any era in @eras {
    era.first_volume <= volume <= era.last_volume
      and count == era.start + (volume - era.first_volume + 1) * era.size
  }
}

spec fn Numbering.has_point(self, point: Point) -> Bool {
  any era in @eras {
    era.lists(Citation { volume: point.volume, number: point.issue else era.first_issue })
  }
}

// Whether the titles file lists a volume before it and one after it, but not this one.
spec fn Numbering.is_skipped(self, volume: Int) -> Bool {
  any era in @eras { no_volume < era.last_volume < volume }
    and any era in @eras { volume < era.first_volume }
    and not any era in @eras { era.first_volume <= volume <= era.last_volume }
}

spec fn Numbering.skips_none(self, first: Int, last: Int) -> Bool {
  every volume in first + 1..last { not @is_skipped(volume) }
}

spec fn Numbering.allows(self, range: Range) -> Bool {
  @has_point(range.first)
    and @has_point(range.last)
    and @skips_none(range.first.volume, range.last.volume)
}

spec fn is_before(issue: Citation, point: Point) -> Bool {
  issue.volume < point.volume
    or (issue.volume == point.volume and point.issue is some(number) and issue.number < number)
}

spec fn is_after(issue: Citation, point: Point) -> Bool {
  issue.volume > point.volume
    or (issue.volume == point.volume and point.issue is some(number) and issue.number > number)
}

spec fn is_within(issue: Citation, range: Range) -> Bool {
  not is_before(issue, range.first) and not is_after(issue, range.last)
}

spec fn is_stated(issue: Citation, ranges: [Range]) -> Bool {
  any range in ranges { is_within(issue, range) }
}

pub spec fn is_held(issue: Citation, parts: [Part]) -> Bool {
  any part in parts {
    is_within(issue, part.range) and not is_stated(issue, part.lacks)
  }
}

pub spec fn is_lacked(issue: Citation, parts: [Part]) -> Bool {
  any part in parts { is_stated(issue, part.lacks) }
}

pub type NumberingError =
  | listed_twice(Point)
  | numbers_in_two_rows
  | too_many_issues
  | not_published(Point)
  | skipped(volume: Int)
  | lacks_outside(Point)
  | lacks_everything
  | lacked_and_held(Point)

pub fn NumberingError.message(self) -> Text {
  match self {
    :listed_twice(point) => "{point.text()} is in two rows"
    :numbers_in_two_rows => "its issues that have no volume have to be in one row"
    :too_many_issues => "it has more issues than 32 bits can number"
    :not_published(point) => "{point.text()} isn't among the title's published issues"
    :skipped(volume) =>
      "it passes over v.{volume}, which the titles file skips, so list v.{volume} "
        + "there if it was published, or else break the statement there with a comma"
    :lacks_outside(point) =>
      "it lacks {point.text()}, which isn't in the volume or range just before that note"
    :lacks_everything => "it lacks the whole of a volume or range, so leave that out"
    :lacked_and_held(point) => "it both lacks and includes {point.text()}, so say just one"
  }
}

pub fn Numbering.new(take patterns: List<Pattern>) -> Numbering {
  require not patterns.is_empty()
  claim if succeeds {
    every issue: Citation {
      result.is_published(issue) == any pattern in old patterns { pattern.lists(issue) }
    }
  }

  patterns.sort_by(pattern => pattern.first_volume)

  var eras = List<Era>(), issue_count: u32 = 0
  for at, pattern in patterns {
    invariant eras.size == at and are_consecutive(eras, issue_count)
    invariant every k, era in eras { is_era_of(era, patterns[k]) }

    if at > 0 and pattern.first_volume <= patterns[at - 1].last_volume {
      if pattern.first_volume == no_volume { fail NumberingError.numbers_in_two_rows }
      fail NumberingError.listed_twice(Point { volume: pattern.first_volume, issue: none })
    }

    Pattern { first_volume, last_volume, first_issue, last_issue } = pattern
    size = Int(last_issue) - first_issue + 1
    volumes: i128 = last_volume - first_volume + 1
    end = u32.of(volumes * size + issue_count) else fail NumberingError.too_many_issues
    eras.push(Era {
      first_volume,
      last_volume,
      first_issue,
      size: u32(size),
      start: issue_count,
      end,
    })

    issue_count = end
  }

  Numbering { first: eras[0], eras, issue_count }
}

spec fn is_era_of(era: Era, pattern: Pattern) -> Bool {
  era.first_volume == pattern.first_volume
    and era.last_volume == pattern.last_volume
    and era.first_issue == pattern.first_issue
    and era.first_issue + era.size - 1 == pattern.last_issue
}

// Returns the issues that these parts hold, as spans that are in order and don't touch.
pub fn Numbering.expand(self, parts: [Part]) -> List<Span> {
  spec are_allowed = every part in parts {
    @allows(part.range) and every range in part.lacks { @allows(range) }
  }

  claim if succeeds { are_allowed }
  claim if are_allowed and every part in parts { part.lacks.is_empty() } { succeeds }
  claim if succeeds {
    are_apart(result) and every span in result { span.end <= @issue_count }
  }

  claim if succeeds {
    every issue: Citation {
      every position in 0..@issue_count {
        if @is_at(issue, position) { includes(result, position) == is_held(issue, parts) }
      }
    }
  }

  // A book never counts as a copy of an issue that it lacks, whatever else its statement says.
  claim if succeeds {
    every issue: Citation {
      every position in 0..@issue_count {
        if @is_at(issue, position) and is_lacked(issue, parts) { not includes(result, position) }
      }
    }
  }

  var held = List<Span>(), lacked = List<Span>()
  held.reserve(parts.size)
  for at, part in parts {
    invariant if every each in parts[..at] { each.lacks.is_empty() } { lacked.is_empty() }
    invariant every issue: Citation {
      every position in 0..@issue_count {
        if @is_at(issue, position) {
          includes(held, position) == is_held(issue, parts[..at])
            and includes(lacked, position) == is_lacked(issue, parts[..at])
        }
      }
    }

    whole = @span_of(part.range)
    if part.lacks.is_empty() {
      held.push(whole)
    } else {
      gaps = @spans_of(part.lacks)
      held.extend(@without(whole, gaps))
      lacked.extend(gaps)
    }
  }

  spans = merged(held)
  for gap in lacked {
    if first_shared(spans, gap) is some(position) {
      fail NumberingError.lacked_and_held(@point_at(position))
    }
  }

  spans
}

// Returns what's left of a range. The gaps are in order and don't touch.
fn Numbering.without(self, whole: Span, gaps: [Span]) -> List<Span> {
  proved require are_apart(gaps)
  claim if succeeds {
    every span in result { span.end <= whole.end }
  }

  claim if succeeds {
    every position: Int {
      includes(result, position)
        == (whole.start <= position < whole.end and not includes(gaps, position))
    }
  }

  var left = List<Span>(), start = whole.start
  for at, gap in gaps {
    invariant start == (if at == 0 { whole.start } else { gaps[at - 1].end })
      and whole.start <= start <= whole.end
    invariant every position: Int {
      includes(left, position)
        == (whole.start <= position < start and not includes(gaps[..at], position))
    }

    if gap.start < whole.start { fail NumberingError.lacks_outside(@point_at(gap.start)) }
    if gap.end > whole.end { fail NumberingError.lacks_outside(@point_at(gap.end - 1)) }
    if start < gap.start { left.push(Span { start, end: gap.start }) }
    start = gap.end
  }

  if start < whole.end { left.push(Span { start, end: whole.end }) }
  if left.is_empty() { fail NumberingError.lacks_everything }
  left
}

// Returns the first position that's both in `span` and in `spans`, which are in order.
fn first_shared(spans: [Span], span: Span) -> Size? {
  proved require are_apart(spans)
  claim if result is some(position) {
    span.start <= position < span.end and includes(spans, position)
  }

  claim if result is none {
    every position in span.start..span.end { not includes(spans, position) }
  }

  next = try spans.get(spans.partition_point(each => each.end <= span.start))
  if next.start < span.end { max(next.start, span.start) } else { none }
}

fn Numbering.point_at(self, position: Size) -> Point { @issue_at(position).point() }

fn Numbering.spans_of(self, ranges: [Range]) -> List<Span> {
  claim succeeds == every range in ranges { @allows(range) }
  claim if succeeds {
    are_apart(result) and every span in result { span.end <= @issue_count }
  }

  claim if succeeds {
    every issue: Citation {
      every position in 0..@issue_count {
        if @is_at(issue, position) { includes(result, position) == is_stated(issue, ranges) }
      }
    }
  }

  merged(ranges.map(range => @span_of(range)))
}

pub fn merged(take spans: List<Span>) -> List<Span> {
  claim are_apart(result)
  claim every position: Int { includes(result, position) == includes(old spans, position) }
  claim every span in result {
    any given in old spans { span.end == given.end }
  }

  spans.sort_by(span => span.start)
  var joined = List<Span>()
  for at, span in spans {
    invariant if joined.last() is some(last) { at > 0 and last.start <= spans[at - 1].start }
    invariant every position: Int {
      includes(joined, position) == includes(spans[..at], position)
    }

    add_span(edit joined, span)
  }

  joined
}

// Adds a span that starts no earlier than the last one, and joins the two if they touch.
pub inline fn add_span(edit spans: List<Span>, span: Span) {
  spec is_in_order = are_apart(old spans)
    and every earlier in old spans { earlier.start <= span.start }
  claim if is_in_order { are_apart(spans) }
  claim if is_in_order {
    every position: Int {
      includes(spans, position)
        == (includes(old spans, position) or span.start <= position < span.end)
    }
  }

  if spans.last() is some(last) and span.start <= last.end {
    spans[spans.size - 1] = Span { start: last.start, end: max(last.end, span.end) }
  } else {
    spans.push(span)
  }
}

pub fn count_issues(spans: [Span]) -> Int {
  claim if are_apart(spans) { result == issues_below(spans, end_of(spans)) }

  proof if are_apart(spans) { sizes_add_up(spans) }
  spans.sum(span => span.end - span.start)
}

pub spec fn issues_below(spans: [Span], end: Int) -> Int {
  range_list(0, end).count(position => includes(spans, position))
}

// The issues of one volume: the first one's position and number, and how many there are.
pub data Run { start: Size, first_issue: u32, size: u32 }

pub inline fn Run.has(self, number: Int) -> Bool {
  @first_issue <= number < Int(@first_issue) + @size
}

// Returns none if the volume wasn't published.
pub inline fn Numbering.run_of(self, volume: Int) -> Run? {
  claim every era in @eras {
    if era.first_volume <= volume <= era.last_volume {
      result is some(run)
        and run.start == era.start + (volume - era.first_volume) * era.size
        and run.first_issue == era.first_issue
        and run.size == era.size
    }
  }

  claim if result is not none {
    any era in @eras { era.first_volume <= volume <= era.last_volume }
  }

  if volume <= @first.last_volume { return @first.run_of(volume) }
  (try @eras.get(@eras.partition_point(era => era.last_volume < volume))).run_of(volume)
}

pub inline fn Numbering.has_issue(self, volume: Int, number: Int) -> Bool {
  claim result == @is_published(Citation { volume, number })

  @run_of(volume) is some(run) and run.has(number)
}

inline fn Era.run_of(self, volume: Int) -> Run? {
  if volume < @first_volume { return none }
  Run { start: @start + (volume - @first_volume) * @size, first_issue: @first_issue, size: @size }
}

fn Numbering.span_of(self, range: Range) -> Span {
  claim succeeds == @allows(range)
  claim if succeeds { result.end <= @issue_count }
  claim if succeeds {
    every issue: Citation {
      every position in 0..@issue_count {
        if @is_at(issue, position) {
          (result.start <= position < result.end)
            == (not is_before(issue, range.first) and not is_after(issue, range.last))
        }
      }
    }
  }

  span = Span { start: @locate(range.first).start, end: @locate(range.last).end }
  if @first_skipped(range.first.volume, range.last.volume) is some(volume) {
    fail NumberingError.skipped(volume)
  }

  span
}

// Returns the first volume between these two that the titles file skips.
pub fn Numbering.first_skipped(self, first: Int, last: Int) -> Int? {
  spec is_listed = any era in @eras { era.first_volume <= first <= era.last_volume }
  claim if result is some(volume) { first < volume < last and @is_skipped(volume) }
  claim if is_listed { @skips_none(first, result else last) }

  for at in @eras.partition_point(era => era.last_volume < first) + 1..@eras.size {
    volume = @eras[at - 1].last_volume + 1
    if volume >= last { break }
    if @eras[at].follows_skip(@eras[at - 1]) { return volume }
  }

  none
}

spec fn Era.is_span_of(self, point: Point, span: Span) -> Bool {
  first = Citation { volume: point.volume, number: point.issue else @first_issue }
  @lists(first)
    and span.start == @position_of(first)
    and span.end == span.start + if point.issue is none { @size } else { 1 }
}

fn Numbering.locate(self, point: Point) -> Span {
  claim succeeds == @has_point(point)
  claim if succeeds {
    any era in @eras { era.is_span_of(point, result) }
  }

  claim if succeeds { result.end <= @issue_count }
  claim if succeeds {
    every issue: Citation {
      every position in 0..@issue_count {
        if @is_at(issue, position) {
          (position < result.start) == is_before(issue, point)
            and (position >= result.end) == is_after(issue, point)
        }
      }
    }
  }

  run = @run_of(point.volume) else fail NumberingError.not_published(point)
  issue = point.issue else return Span { start: run.start, end: run.start + run.size }
  if not run.has(issue) { fail NumberingError.not_published(point) }

  position = run.start + (issue - run.first_issue)
  Span { start: position, end: position + 1 }
}

// Whether the titles file skips a volume just before the issue at `position`.
pub spec fn Numbering.is_break(self, position: Int) -> Bool {
  any at in 1..@eras.size {
    @eras[at].start == position
      and no_volume < @eras[at - 1].last_volume < @eras[at].first_volume - 1
  }
}

// Where the first range of a span's statement ends.
pub spec fn Numbering.end_of_range(self, start: Int, end: Int) -> Int {
  decreases end - start
  claim if start < end {
    start < result <= end and (result == end or @is_break(result))
  }

  claim every position in start + 1..result { not @is_break(position) }

  if start + 1 >= end { return end }
  if @is_break(start + 1) { start + 1 } else { @end_of_range(start + 1, end) }
}

// Returns the position of the span's first issue that comes after a skipped volume.
pub inline fn Numbering.first_break(self, span: Span) -> Size? {
  claim (result else span.end) == @end_of_range(span.start, span.end)
  claim if result is some(position) { span.start < position < span.end }

  if span.end <= @first.end { return none }
  for at in @eras.partition_point(era => era.start <= span.start)..@eras.size {
    invariant every earlier in 1..at {
      @eras[earlier].start <= span.start or not @eras[earlier].follows_skip(@eras[earlier - 1])
    }

    if @eras[at].start >= span.end { break }
    if @eras[at].follows_skip(@eras[at - 1]) {
      position = Size(@eras[at].start)
      prove span.start < position and @is_break(position)
      return position
    }
  }

  none
}

// Issues that have no volume aren't one, so nothing is skipped after them.
inline fn Era.follows_skip(self, earlier: Era) -> Bool {
  earlier.last_volume != no_volume and earlier.last_volume + 1 < @first_volume
}

// How many ranges the statement for some spans has.
pub inline fn Numbering.count_ranges(self, spans: [Span]) -> Size {
  claim result >= spans.size
  claim (result == spans.size)
    == every span in spans { @end_of_range(span.start, span.end) == span.end }

  var count = spans.size
  if @eras.size == 1 { return count }
  for span in spans {
    var rest = span
    while @first_break(rest) is some(position) {
      rest = Span { start: position, end: span.end }
      count += 1
    }
  }

  count
}

// The holdings statement for some spans.
pub spec fn Numbering.statement_of(self, spans: [Span]) -> [u8] {
  last = spans.last() else return []
  @listed(spans[..spans.size - 1]) + @text_of(last)
}

pub spec fn Numbering.listed(self, spans: [Span]) -> [u8] {
  spans.flat_map(span => @text_of(span) + ", ")
}

pub spec fn Numbering.text_of(self, span: Span) -> [u8] {
  opaque

  decreases span.end - span.start

  end = @end_of_range(span.start, span.end)
  range = text_between(@place_of(span.start), @place_of(end - 1))
  if end == span.end { range } else { range + ", " + @text_of(Span { start: end, end: span.end }) }
}

pub spec fn text_between(first: Place, last: Place) -> [u8] {
  if first.volume != no_volume and first.opens_volume and last.closes_volume {
    ending = if first.volume == last.volume { "" } else { "-" + signed_decimal(last.volume) }
    return "v." + signed_decimal(first.volume) + ending
  }

  if first.volume != last.volume { return cited(first) + "-" + cited(last) }
  cited(first) + if first.number == last.number { "" } else { "-" + signed_decimal(last.number) }
}

spec fn cited(place: Place) -> [u8] {
  volume = if place.volume == no_volume { "" } else { "v." + signed_decimal(place.volume) + ":" }
  volume + "no." + signed_decimal(place.number)
}

// An Issue, for proofs.
pub spec data Place { volume: Int, number: Int, opens_volume: Bool, closes_volume: Bool }

pub spec fn Numbering.place_of(self, position: Int) -> Place {
  opaque
  era = @eras.first_where(each => position < each.end) else @first
  (volumes, issues) = ((position - era.start) / era.size, (position - era.start) % era.size)
  Place {
    volume: era.first_volume + volumes,
    number: era.first_issue + issues,
    opens_volume: issues == 0,
    closes_volume: issues == era.size - 1,
  }
}

pub spec fn Issue.place(self) -> Place {
  Place {
    volume: @volume,
    number: @number,
    opens_volume: @opens_volume,
    closes_volume: @closes_volume,
  }
}

// Writes spans as a holdings statement.
pub fn Numbering.describe(self, spans: [Span]) -> Text {
  claim result == @statement_of(spans)

  var text = ""
  for at, span in spans {
    if at > 0 { text.add(", ") }
    text.add(@describe_span(span))
  }

  text
}

fn Numbering.describe_span(self, span: Span) -> Text {
  claim result == @text_of(span)

  var text = "", rest = span
  while @first_break(rest) is some(position) {
    invariant text.bytes + @text_of(rest) == @text_of(span)

    text.add(@describe_range(Span { start: rest.start, end: position }) + ", ")
    rest = Span { start: position, end: rest.end }
  }

  text + @describe_range(rest)
}

fn Numbering.describe_range(self, span: Span) -> Text {
  claim result == text_between(@place_of(span.start), @place_of(span.end - 1))

  first = @issue_at(span.start)
  last = @issue_at(span.end - 1)
  if first.volume != no_volume and first.opens_volume and last.closes_volume {
    if first.volume == last.volume { return "v.{first.volume}" }
    return "v.{first.volume}-{last.volume}"
  }

  if first == last { return first.text() }
  if first.volume == last.volume { return "{first.text()}-{last.number}" }
  "{first.text()}-{last.text()}"
}

pub data Issue { volume: Int, number: u32, opens_volume: Bool, closes_volume: Bool }

fn Issue.point(self) -> Point { Point { volume: @volume, issue: @number } }

fn Issue.text(self) -> Text { @point().text() }

pub inline fn Numbering.issue_at(self, position: Size) -> Issue {
  claim @is_at(Citation { volume: result.volume, number: result.number }, position)
  claim result.place() == @place_of(position)

  if position < @first.end { return @first.issue_at(position) }
  @eras[@eras.partition_point(era => era.end <= position)].issue_at(position)
}

inline fn Era.issue_at(self, position: Size) -> Issue {
  offset = u32(position - @start)
  (volumes, issues) = (offset / @size, offset % @size)
  Issue {
    volume: @first_volume + volumes,
    number: @first_issue + issues,
    opens_volume: issues == 0,
    closes_volume: issues == @size - 1,
  }
}
