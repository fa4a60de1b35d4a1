// What the positions stand for, and what a statement's text has to be.
part of full_numbering

// How far the first `count` slots move the ordinary issues after them.
spec fn shift(slots: [Slot], count: Int) -> Int {
  if 0 < count <= slots.size { slots[count - 1].end - slots[count - 1].issues_before } else { 0 }
}

spec fn comes_before(a: Series, b: Series) -> Bool {
  a.last_volume < b.last_volume
    or (a.last_volume == b.last_volume and a.kind is :supplement and b.kind is :index)
    or (a.last_volume == b.last_volume and a.kind == b.kind and a.first_volume < b.first_volume)
}

// Whether they're in order, and each comes right after the issues of its last volume and the
// earlier slots.
spec fn are_in_place(slots: [Slot], ordinary: Numbering) -> Bool {
  every at, slot in slots {
    ordinary.ends_volume(slot.series.last_volume, slot.issues_before)
      and slot.issues_before <= ordinary.issue_count
      and slot.start == slot.issues_before + shift(slots, at)
      and slot.issues_before <= slot.start
      and every earlier in 0..at {
        comes_before(slots[earlier].series, slot.series)
          and slots[earlier].issues_before <= slot.issues_before
          and slots[earlier].end - slots[earlier].issues_before <= slot.start - slot.issues_before
      }
  }
}

spec fn Slot.has_numbers(self, numbers: Numbers) -> Bool {
  @first_number == numbers.first and @end - @start == numbers.last - numbers.first + 1
}

// Whether the position is after the first `count` slots, and before the rest.
spec fn is_between(slots: [Slot], count: Int, position: Int) -> Bool {
  0 <= count <= slots.size
    and (count == 0 or slots[count - 1].end <= position)
    and (count == slots.size or position < slots[count].start)
}

// Whether the extra takes in what the slot has at this position.
spec fn Slot.is_named(self, position: Int, extra: Extra) -> Bool {
  extra.series == @series
    and if extra.numbers is some(numbers) {
      numbers.first <= @first_number + position - @start <= numbers.last
    } else {
      @end == @start + 1
    }
}

// Whether the spans have just these ordinary issues.
spec fn has_issues(slots: [Slot], spans: [Span], ordinals: [Span]) -> Bool {
  every count in 0..slots.size + 1 {
    every position: Int {
      if is_between(slots, count, position) {
        includes(spans, position) == includes(ordinals, position - shift(slots, count))
      }
    }
  }
}

// Whether the spans have just these extras.
spec fn has_just(slots: [Slot], spans: [Span], extras: [Extra]) -> Bool {
  every slot in slots {
    every position in slot.start..slot.end {
      includes(spans, position) == any extra in extras { slot.is_named(position, extra) }
    }
  }
}

// Whether these are just what the spans have before the position `end`.
spec fn Contents.are_below(self, slots: [Slot], spans: [Span], end: Int) -> Bool {
  are_apart(@ordinals)
    and every count in 0..slots.size + 1 {
      every position: Int {
        if is_between(slots, count, position) {
          includes(@ordinals, position - shift(slots, count))
            == (position < end and includes(spans, position))
        }
      }
    }
    and every slot in slots {
      every position in slot.start..slot.end {
        (position < end and includes(spans, position))
          == any extra in @extras { slot.is_named(position, extra) }
      }
    }
}

spec fn FullNumbering.is_issue_at(self, issue: Citation, position: Int) -> Bool {
  any count in 0..@slots.size + 1 {
    is_between(@slots, count, position) and @ordinary.is_at(issue, position - shift(@slots, count))
  }
}

spec fn FullNumbering.is_extra_at(self, series: Series, number: Int, position: Int) -> Bool {
  any slot in @slots {
    slot.series == series
      and slot.start <= position < slot.end
      and number == slot.first_number + position - slot.start
  }
}

// Every ordinary issue has a position, so no claim about `is_between` passes one over.
proof fn has_a_position(published: FullNumbering, ordinal: Int, most: Int) {
  spec slots = published.slots

  require 0 <= most <= slots.size, most == slots.size or ordinal < slots[most].issues_before
  decreases most

  claim any count in 0..slots.size + 1 { is_between(slots, count, ordinal + shift(slots, count)) }

  if most > 0 and ordinal < slots[most - 1].issues_before {
    has_a_position(published, ordinal, most - 1)
  }
}

// Covers go by position. So an extra is covered only by copies of itself, and covers nothing else.
pub proof fn an_extra_has_its_own_position(
  published: FullNumbering,
  series: Series,
  number: Int,
  position: Int,
) {
  require published.is_extra_at(series, number, position)
  claim every issue: Citation { not published.is_issue_at(issue, position) }
  claim every other: Series {
    every other_number: Int {
      if published.is_extra_at(other, other_number, position) {
        other == series and other_number == number
      }
    }
  }
}

pub spec fn FullNumbering.statement_of(self, spans: [Span]) -> [u8] {
  opaque
  if not @has_extras() or spans.size > Size.max_items() { return @ordinary.statement_of(spans) }

  contents = @contents_of(spans)
  with_extras(@ordinary.statement_of(contents.ordinals), contents.extras)
}

spec fn with_extras(issues: [u8], extras: [Extra]) -> [u8] {
  last = extras.last() else return issues
  before = with_extras(issues, extras[..extras.size - 1])
  before + (if before.is_empty() { "" } else { ", " }) + name_of(last)
}

spec fn name_of(extra: Extra) -> [u8] {
  volumes = "v." + run_text(extra.series.first_volume, extra.series.last_volume)
  if extra.series.kind is :index { return volumes + " index" }
  volumes
    + ":suppl."
    + if extra.numbers is some(numbers) { run_text(numbers.first, numbers.last) } else { "" }
}

spec fn run_text(first: Int, last: Int) -> [u8] {
  signed_decimal(first) + if first == last { "" } else { "-" + signed_decimal(last) }
}

pub spec fn FullNumbering.has_comma(self, spans: [Span]) -> Bool {
  if not @has_extras() or spans.size > Size.max_items() { return @has_ranges(spans) }

  contents = @contents_of(spans)
  @has_ranges(contents.ordinals) or contents.ordinals.size + contents.extras.size > 1
}

// Whether these ordinary issues take several ranges.
spec fn FullNumbering.has_ranges(self, ordinals: [Span]) -> Bool {
  ordinals.size > 1
    or any span in ordinals { @ordinary.end_of_range(span.start, span.end) < span.end }
}
