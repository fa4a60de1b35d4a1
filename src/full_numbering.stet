// Numbers a title's ordinary issues and its extras together. These are the positions that volumes
// hold, so the planner takes an extra for one more issue.
//
// An extra comes right after the issues of its last volume. That's the order in which books are
// listed, and it keeps a supplement near the issues that it's bound with, as the search needs.
//
// Ranges pass over extras, so they're read and printed by the numbering of the ordinary issues
// alone. A position in that one is called an ordinal here.
import ./numbering { Numbering, NumberingError, Span, add_span, merged }
import ./statement { Extra, Numbers, Series, Statement }

// A series is at positions `start..end`, and follows `issues_before` ordinary issues.
type Slot { series: Series, first_number: u32, issues_before: Size, start: Size, end: Size }
  where start < end

pub type FullNumbering {
  pub readonly ordinary: Numbering,
  slots: List<Slot>,
  pub readonly issue_count: Size,
}

pub inline fn FullNumbering.has_extras(self) -> Bool { not @slots.is_empty() }

pub type ExtraError =
  | no_issues(volume: Int)
  | listed_twice(Series)
  | too_many_issues
  | not_published(Extra)
  | several_supplements(volume: Int)

pub fn ExtraError.message(self) -> Text {
  match self {
    :no_issues(volume) =>
      "v.{volume} has an extra but no ordinary issues, so give it a row of those"
    :listed_twice(series) if series.kind is :index =>
      "{series.text()} is in two rows, so remove one"
    :listed_twice(series) =>
      "v.{series.last_volume} has two rows of supplements, so list them in one"
    :too_many_issues => NumberingError.too_many_issues.message()
    :not_published(extra) =>
      "{extra.text()} isn't in the titles file, so list it there if it was published"
    :several_supplements(volume) =>
      "v.{volume} has several supplements, so say which, as in v.{volume}:suppl.1"
  }
}

// Collects a title's rows of extras, in any order.
pub type Builder { ordinary: Numbering, listed: Map<Series, Numbers> = Map(), issue_count: Size }

pub fn Builder.new(take ordinary: Numbering) -> Builder {
  Builder { issue_count: ordinary.issue_count, ordinary }
}

// A row of supplements gives them to each of its volumes.
pub fn Builder.add(edit self, row: Extra) {
  Series { kind, first_volume, last_volume } = row.series
  for volume in [first_volume, last_volume] {
    if @ordinary.run_of(volume) is none { fail ExtraError.no_issues(volume) }
  }

  numbers = row.numbers else Numbers { first: 1, last: 1 }
  if kind is :index {
    @count(1)
    return @list(row.series, numbers)
  }

  if @ordinary.first_skipped(first_volume, last_volume) is some(volume) {
    fail ExtraError.no_issues(volume)
  }

  @count((i128(last_volume) - first_volume + 1) * numbers.count())
  for volume in first_volume..=last_volume {
    @list(Series { kind, first_volume: volume, last_volume: volume }, numbers)
  }
}

fn Builder.count(edit self, extras: i128) {
  @issue_count = u32.of(extras + @issue_count) else fail ExtraError.too_many_issues
}

fn Builder.list(edit self, series: Series, numbers: Numbers) {
  if @listed.has(series) { fail ExtraError.listed_twice(series) }
  @listed[series] = numbers
}

pub fn Builder.finish(take self) -> FullNumbering {
  var slots = List<Slot>()
  for entry in @listed.entry_list().sorted_by(entry => order_of(entry.key)) {
    run = @ordinary.run_of(entry.key.last_volume) else panic("its row was checked")
    issues_before = run.start + run.size
    start = issues_before + extras_in(slots, slots.size)
    slots.push(Slot {
      series: entry.key,
      first_number: entry.value.first,
      issues_before,
      start,
      end: start + entry.value.count(),
    })
  }

  issue_count = @ordinary.issue_count + extras_in(slots, slots.size)
  FullNumbering { ordinary: take @ordinary, slots, issue_count }
}

fn order_of(series: Series) -> (u32, Bool, u32) {
  (series.last_volume, series.kind is :index, series.first_volume)
}

// How many extras the first `count` slots have.
inline fn extras_in(slots: [Slot], count: Size) -> Int {
  if count == 0 { 0 } else { slots[count - 1].end - slots[count - 1].issues_before }
}

// Returns the positions of all that a statement holds, as spans that are in order and don't touch.
pub inline fn FullNumbering.expand(self, stated: Statement) -> List<Span> {
  ordinals = @ordinary.expand(stated.parts)
  if stated.extras.is_empty() and not @has_extras() { return ordinals }

  merged(@positions_of(ordinals) + stated.extras.map(extra => @locate(extra)))
}

// Returns the positions of these ordinary issues, which leave out any extras among them.
pub fn FullNumbering.positions_of(self, ordinals: [Span]) -> List<Span> {
  var positions = List<Span>()
  for span in ordinals {
    var at = @slots.partition_point(slot => slot.issues_before <= span.start)
    var start = span.start + extras_in(@slots, at)
    while at < @slots.size and @slots[at].issues_before < span.end {
      if start < @slots[at].start { positions.push(Span { start, end: @slots[at].start }) }
      start = @slots[at].end
      at += 1
    }

    positions.push(Span { start, end: span.end + extras_in(@slots, at) })
  }

  positions
}

fn FullNumbering.locate(self, extra: Extra) -> Span {
  at = @slots.partition_point(slot => order_of(slot.series) < order_of(extra.series))
  if at == @slots.size or @slots[at].series != extra.series { fail ExtraError.not_published(extra) }

  slot = @slots[at]
  numbers = extra.numbers else {
    if slot.end - slot.start > 1 {
      fail ExtraError.several_supplements(extra.series.last_volume)
    }

    return Span { start: slot.start, end: slot.end }
  }

  start = slot.start + numbers.first - slot.first_number
  end = start + numbers.count()
  if start < slot.start or end > slot.end { fail ExtraError.not_published(extra) }
  Span { start, end }
}

// What's at some positions. `extras` has each index, and each unbroken run of a volume's
// supplements.
type Contents { ordinals: List<Span> = [], extras: List<Extra> = [] }

fn FullNumbering.contents_of(self, spans: [Span]) -> Contents {
  var found = Contents {}
  for span in spans {
    var at = @slots.partition_point(slot => slot.end <= span.start), start = span.start
    while start < span.end {
      var end = span.end
      if at < @slots.size and @slots[at].start <= start {
        end = min(end, @slots[at].end)
        found.extras.push(@slots[at].extra_at(Span { start, end }))
        at += 1
      } else {
        if at < @slots.size { end = min(end, @slots[at].start) }
        before = extras_in(@slots, at)
        add_span(edit found.ordinals, Span { start: start - before, end: end - before })
      }

      start = end
    }
  }

  found
}

fn Slot.extra_at(self, span: Span) -> Extra {
  first = u32(span.start - @start + @first_number)
  last = u32(span.end - 1 - @start + @first_number)
  Extra { series: @series, numbers: Numbers { first, last } }
}

// Writes spans as a holdings statement, with the ordinary issues first.
pub fn FullNumbering.describe(self, spans: [Span]) -> Text {
  contents = @contents_of(spans)
  var text = @ordinary.describe(contents.ordinals)
  for extra in contents.extras {
    if not text.is_empty() { text.add(", ") }
    text.add(extra.text())
  }

  text
}

pub spec fn FullNumbering.statement_of(self, spans: [Span]) -> [u8] {
  opaque
  if @has_extras() { @describe(spans).bytes } else { @ordinary.statement_of(spans) }
}

pub spec fn FullNumbering.has_comma(self, spans: [Span]) -> Bool {
  if @has_extras() { return @count_parts(spans) > 1 }
  spans.size > 1 or any span in spans { @ordinary.end_of_range(span.start, span.end) < span.end }
}

// How many parts the statement for some spans has, between its commas.
pub inline fn FullNumbering.count_parts(self, spans: [Span]) -> Size {
  if not @has_extras() { return @ordinary.count_ranges(spans) }

  contents = @contents_of(spans)
  @ordinary.count_ranges(contents.ordinals) + contents.extras.size
}
