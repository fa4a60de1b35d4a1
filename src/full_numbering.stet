// Numbers a title's ordinary issues and its extras together. These are the positions that volumes
// hold, so the planner takes an extra for one more issue.
//
// An extra comes right after the issues of its last volume. That's the order in which books are
// listed, and it keeps a supplement near the issues that it's bound with, as the search needs.
//
// Ranges pass over extras, so they're read and printed by the numbering of the ordinary issues
// alone. A position in that one is called an ordinal here.
part proofs/full_numbering

import ./holdings { Extra, Numbers, Series, Statement }
import ./numbering {
  Citation, Numbering, NumberingError, Span, add_span, are_apart, includes, is_held, is_lacked,
  merged,
}

// A series is at positions `start..end`, and follows `issues_before` ordinary issues.
type Slot { series: Series, first_number: u32, issues_before: Size, start: Size, end: Size }
  where start < end

pub type FullNumbering {
  pub readonly ordinary: Numbering,
  slots: List<Slot>,
  pub readonly issue_count: Size,
}
  claim are_in_place(@slots, @ordinary)
    and @issue_count == @ordinary.issue_count + shift(@slots, @slots.size)

pub inline fn FullNumbering.has_extras(self) -> Bool { not @slots.is_empty() }

pub type ExtraError =
  | no_issues(volume: Int)
  | listed_twice(Series)
  | too_many_issues
  | not_published(Extra)
  | several_supplements(volume: Int)

pub fn ExtraError.message(self) -> Text {
  match self {
    :no_issues(volume) =>
      "v.{volume} has an extra but no ordinary issues, so give it a row of those"
    :listed_twice(series) if series.kind is :index =>
      "{series.text()} is in two rows, so remove one"
    :listed_twice(series) =>
      "v.{series.last_volume} has two rows of supplements, so list them in one"
    :too_many_issues => NumberingError.too_many_issues.message()
    :not_published(extra) =>
      "{extra.text()} isn't in the titles file, so list it there if it was published"
    :several_supplements(volume) =>
      "v.{volume} has several supplements, so say which, as in v.{volume}:suppl.1"
  }
}

// Collects a title's rows of extras, in any order.
pub type Builder { ordinary: Numbering, listed: Map<Series, Numbers> = Map(), issue_count: Size }

pub fn Builder.new(take ordinary: Numbering) -> Builder {
  Builder { issue_count: ordinary.issue_count, ordinary }
}

// A row of supplements gives them to each of its volumes.
pub fn Builder.add(edit self, row: Extra) {
  Series { kind, first_volume, last_volume } = row.series
  for volume in [first_volume, last_volume] {
    if @ordinary.run_of(volume) is none { fail ExtraError.no_issues(volume) }
  }

  numbers = row.numbers else Numbers { first: 1, last: 1 }
  if kind is :index {
    @count(1)
    return @list(row.series, numbers)
  }

  if @ordinary.first_skipped(first_volume, last_volume) is some(volume) {
    fail ExtraError.no_issues(volume)
  }

  @count((i128(last_volume) - first_volume + 1) * numbers.count())
  for volume in first_volume..=last_volume {
    @list(Series { kind, first_volume: volume, last_volume: volume }, numbers)
  }
}

fn Builder.count(edit self, extras: i128) {
  @issue_count = u32.of(extras + @issue_count) else fail ExtraError.too_many_issues
}

fn Builder.list(edit self, series: Series, numbers: Numbers) {
  if @listed.has(series) { fail ExtraError.listed_twice(series) }
  @listed[series] = numbers
}

pub fn Builder.finish(take self) -> FullNumbering {
  claim result.ordinary == old @ordinary and result.slots.size == (old @listed).size
  claim every slot in result.slots {
    (old @listed).get(slot.series) is some(numbers) and slot.has_numbers(numbers)
  }

  var slots = List<Slot>()
  entries = @listed.entry_list().sorted_by(entry => order_of(entry.key))
  prove every later, entry in entries {
    every earlier in 0..later { entries[earlier].key != entry.key }
  }

  prove every later, entry in entries {
    every earlier in 0..later { comes_before(entries[earlier].key, entry.key) }
  }

  for at, entry in entries {
    invariant slots.size == at and are_in_place(slots, @ordinary)
    invariant every k, slot in slots {
      slot.series == entries[k].key and slot.has_numbers(entries[k].value)
    }

    run = @ordinary.run_of(entry.key.last_volume) else panic("its row was checked")
    issues_before = run.start + run.size
    prove @ordinary.ends_volume(entry.key.last_volume, issues_before)
    prove every slot in slots { slot.issues_before <= issues_before } by {
      numbering.volumes_end_in_order(
        @ordinary, slot.series.last_volume, slot.issues_before, entry.key.last_volume,
        issues_before,
      )
    }

    start = issues_before + extras_in(slots, slots.size)
    slots.push(Slot {
      series: entry.key,
      first_number: entry.value.first,
      issues_before,
      start,
      end: start + entry.value.count(),
    })
  }

  issue_count = @ordinary.issue_count + extras_in(slots, slots.size)
  FullNumbering { ordinary: take @ordinary, slots, issue_count }
}

fn order_of(series: Series) -> (u32, Bool, u32) {
  (series.last_volume, series.kind is :index, series.first_volume)
}

// How many extras the first `count` slots have.
inline fn extras_in(slots: [Slot], count: Size) -> Int {
  if count == 0 { 0 } else { slots[count - 1].end - slots[count - 1].issues_before }
}

// Returns the positions of all that a statement holds, as spans that are in order and don't touch.
pub inline fn FullNumbering.expand(self, stated: Statement) -> List<Span> {
  claim if succeeds {
    are_apart(result) and has_just(@slots, result, stated.extras)
  }

  claim if succeeds {
    every issue: Citation {
      every position: Int {
        if @is_issue_at(issue, position) {
          includes(result, position) == is_held(issue, stated.parts)
            and not (includes(result, position) and is_lacked(issue, stated.parts))
        }
      }
    }
  }

  ordinals = @ordinary.expand(stated.parts)
  if stated.extras.is_empty() and not @has_extras() { return ordinals }

  merged(@positions_of(ordinals) + stated.extras.map(extra => @locate(extra)))
}

// Returns the positions of these ordinary issues, which leave out any extras among them.
pub fn FullNumbering.positions_of(self, ordinals: [Span]) -> List<Span> {
  claim has_issues(@slots, result, ordinals) and has_just(@slots, result, [])

  var positions = List<Span>()
  for span in ordinals { @add_positions(edit positions, span) }

  positions
}

fn FullNumbering.add_positions(self, edit positions: List<Span>, span: Span) {
  claim every count in 0..@slots.size + 1 {
    every position: Int {
      if is_between(@slots, count, position) {
        includes(positions, position)
          == (includes(old positions, position)
            or span.start <= position - shift(@slots, count) < span.end)
      }
    }
  }

  claim every slot in @slots {
    every position in slot.start..slot.end {
      includes(positions, position) == includes(old positions, position)
    }
  }

  var at = @slots.partition_point(slot => slot.issues_before <= span.start)
  var start = span.start + extras_in(@slots, at)
  spec first = start
  while at < @slots.size and @slots[at].issues_before < span.end {
    invariant at <= @slots.size
      and first <= start
      and span.start <= start - shift(@slots, at) < span.end
    invariant (at == 0 or @slots[at - 1].end <= start)
      and (at == @slots.size or start <= @slots[at].start)
    invariant every position: Int {
      includes(positions, position)
        == (includes(old positions, position)
          or (first <= position < start
            and every slot in @slots { not (slot.start <= position < slot.end) }))
    }

    if start < @slots[at].start { positions.push(Span { start, end: @slots[at].start }) }
    start = @slots[at].end
    at += 1
  }

  positions.push(Span { start, end: span.end + extras_in(@slots, at) })
}

fn FullNumbering.locate(self, extra: Extra) -> Span {
  claim if succeeds {
    any slot in @slots { slot.start <= result.start and result.end <= slot.end }
  }

  claim if succeeds {
    every slot in @slots {
      every position in slot.start..slot.end {
        (result.start <= position < result.end) == slot.is_named(position, extra)
      }
    }
  }

  at = @slots.partition_point(slot => order_of(slot.series) < order_of(extra.series))
  if at == @slots.size or @slots[at].series != extra.series { fail ExtraError.not_published(extra) }

  slot = @slots[at]
  numbers = extra.numbers else {
    if slot.end - slot.start > 1 {
      fail ExtraError.several_supplements(extra.series.last_volume)
    }

    return Span { start: slot.start, end: slot.end }
  }

  start = slot.start + numbers.first - slot.first_number
  end = start + numbers.count()
  if start < slot.start or end > slot.end { fail ExtraError.not_published(extra) }
  Span { start, end }
}

// What's at some positions. `extras` has each index, and each unbroken run of a volume's
// supplements.
type Contents { ordinals: List<Span> = [], extras: List<Extra> = [] }

fn FullNumbering.contents_of(self, spans: [Span]) -> Contents {
  claim if are_apart(spans) {
    are_apart(result.ordinals)
      and has_issues(@slots, spans, result.ordinals)
      and has_just(@slots, spans, result.extras)
  }

  var found = Contents {}
  for done, span in spans {
    invariant if are_apart(spans) {
      found.are_below(@slots, spans, if done == 0 { 0 } else { spans[done - 1].end })
    }

    var at = @slots.partition_point(slot => slot.end <= span.start), start = span.start
    while start < span.end {
      invariant span.start <= start <= span.end
        and at <= @slots.size
        and (start == span.end or at == 0 or @slots[at - 1].end <= start)
      invariant start == span.end or at == @slots.size or start < @slots[at].end
      invariant if are_apart(spans) { found.are_below(@slots, spans, start) }

      var end = span.end
      if at < @slots.size and @slots[at].start <= start {
        end = min(end, @slots[at].end)
        found.extras.push(@slots[at].extra_at(Span { start, end }))
        at += 1
      } else {
        if at < @slots.size { end = min(end, @slots[at].start) }
        before = extras_in(@slots, at)
        prove if are_apart(spans) {
          every earlier in found.ordinals { earlier.start <= start - before }
        } by {
          prove every earlier in found.ordinals { includes(found.ordinals, earlier.start) }
          prove every ordinal: Int {
            if ordinal >= start - before { not includes(found.ordinals, ordinal) }
          } by {
            has_a_position(self, ordinal, @slots.size)
          }
        }

        add_span(edit found.ordinals, Span { start: start - before, end: end - before })
      }

      start = end
    }
  }

  found
}

fn Slot.extra_at(self, span: Span) -> Extra {
  first = u32(span.start - @start + @first_number)
  last = u32(span.end - 1 - @start + @first_number)
  Extra { series: @series, numbers: Numbers { first, last } }
}

// Writes spans as a holdings statement, with the ordinary issues first.
pub fn FullNumbering.describe(self, spans: [Span]) -> Text {
  claim result == @statement_of(spans)

  if not @has_extras() { return @ordinary.describe(spans) }

  contents = @contents_of(spans)
  var text = @ordinary.describe(contents.ordinals)
  for at, extra in contents.extras {
    invariant text == with_extras(@ordinary.statement_of(contents.ordinals), contents.extras[..at])

    if not text.is_empty() { text.add(", ") }
    text.add(extra.text())
  }

  text
}

// How many parts the statement for some spans has, between its commas.
pub inline fn FullNumbering.count_parts(self, spans: [Span]) -> Size {
  claim (result > 1) == @has_comma(spans)

  if not @has_extras() { return @ordinary.count_ranges(spans) }

  contents = @contents_of(spans)
  @ordinary.count_ranges(contents.ordinals) + contents.extras.size
}
