part of numbering

// Positions are in the order of publication, so no issue has two, and no two issues have the same.
pub proof fn positions_follow_publication(
  published: Numbering,
  a: Citation,
  a_position: Int,
  b: Citation,
  b_position: Int,
) {
  require published.is_at(a, a_position), published.is_at(b, b_position)
  claim 0 <= a_position < published.issue_count
  claim (a_position < b_position)
    == (a.volume < b.volume or (a.volume == b.volume and a.number < b.number))
}

pub proof fn volumes_end_in_order(published: Numbering, a: Int, a_end: Int, b: Int, b_end: Int) {
  require published.ends_volume(a, a_end), published.ends_volume(b, b_end), a <= b
  claim a_end <= b_end
}

pub proof fn places_are_in_order(
  published: Numbering,
  first: Issue,
  start: Int,
  last: Issue,
  end: Int,
) {
  require published.is_at(Citation { volume: first.volume, number: first.number }, start)
  require published.is_at(Citation { volume: last.volume, number: last.number }, end), start <= end
  claim no_volume <= first.volume <= last.volume
  claim (start == end) == (first.volume == last.volume and first.number == last.number)
}

// A run of issues is printed as one range just when that range would be accepted as holdings.
pub proof fn printed_ranges_are_allowed(published: Numbering, range: Range, span: Span) {
  require range.first.issue is some(number)
    and published.is_at(Citation { volume: range.first.volume, number }, span.start)
  require range.last.issue is some(number)
    and published.is_at(Citation { volume: range.last.volume, number }, span.end - 1)
  claim (published.end_of_range(span.start, span.end) == span.end) == published.allows(range)

  (first, last) = (range.first.volume, range.last.volume)
  prove published.has_point(range.first) and published.has_point(range.last)
  breaks_are_skips(published, span, first, last)
}

// The span goes from an issue of volume `first` to one of volume `last`.
proof fn breaks_are_skips(published: Numbering, span: Span, first: Int, last: Int) {
  spec eras = published.eras

  require every at in 1..eras.size {
    (span.start < eras[at].start) == (first <= eras[at - 1].last_volume)
      and (span.start < eras[at].start) == (first < eras[at].first_volume)
      and (eras[at].start < span.end) == (eras[at].first_volume <= last)
      and (eras[at].start < span.end) == (eras[at - 1].last_volume < last)
  }

  claim (published.end_of_range(span.start, span.end) == span.end)
    == published.skips_none(first, last)

  end = published.end_of_range(span.start, span.end)
  if end < span.end {
    break_follows_skip(published, end)
  } else {
    prove every volume in first + 1..last { not published.is_skipped(volume) } by {
      if published.is_skipped(volume) { skip_precedes_break(published, volume, eras.size - 1) }
    }
  }
}

proof fn break_follows_skip(published: Numbering, position: Int) {
  require published.is_break(position)
  claim any at in 1..published.eras.size {
    published.eras[at].start == position
      and published.is_skipped(published.eras[at - 1].last_volume + 1)
  }
}

proof fn skip_precedes_break(published: Numbering, volume: Int, later: Int) {
  spec eras = published.eras

  require published.is_skipped(volume), 0 <= later < eras.size, volume < eras[later].first_volume
  decreases later

  claim any at in 1..eras.size {
    eras[at - 1].last_volume < volume < eras[at].first_volume and published.is_break(eras[at].start)
  }

  if later > 0 and volume < eras[later - 1].first_volume {
    skip_precedes_break(published, volume, later - 1)
  }
}

proof fn sizes_add_up(spans: [Span]) {
  require are_apart(spans)
  claim spans.sum(span => span.end - span.start) == issues_below(spans, end_of(spans))

  last = spans.last() else return
  rest = spans[..spans.size - 1]
  sizes_add_up(rest)
  prove issues_below(spans, end_of(rest)) == issues_below(rest, end_of(rest))
  prove range_list(end_of(rest), last.start).count(position => includes(spans, position)) == 0
  prove range_list(last.start, last.end).count(position => includes(spans, position))
    == last.end - last.start
}
