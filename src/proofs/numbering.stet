part of numbering

// Positions are in the order of publication, so no issue has two, and no two issues have the same.
pub proof fn positions_follow_publication(
  published: Numbering,
  a: Citation,
  a_position: Int,
  b: Citation,
  b_position: Int,
) {
  require published.is_at(a, a_position), published.is_at(b, b_position)
  claim 0 <= a_position < published.issue_count
  claim (a_position < b_position)
    == (a.volume < b.volume or (a.volume == b.volume and a.number < b.number))
}

pub proof fn places_are_in_order(
  published: Numbering,
  first: Issue,
  start: Int,
  last: Issue,
  end: Int,
) {
  require published.is_at(Citation { volume: first.volume, number: first.number }, start)
  require published.is_at(Citation { volume: last.volume, number: last.number }, end), start <= end
  claim no_volume <= first.volume <= last.volume
  claim (start == end) == (first.volume == last.volume and first.number == last.number)
}

proof fn sizes_add_up(spans: [Span]) {
  require are_apart(spans)
  claim spans.sum(span => span.end - span.start) == issues_below(spans, end_of(spans))

  last = spans.last() else return
  rest = spans[..spans.size - 1]
  sizes_add_up(rest)
  prove issues_below(spans, end_of(rest)) == issues_below(rest, end_of(rest))
  prove range_list(end_of(rest), last.start).count(position => includes(spans, position)) == 0
  prove range_list(last.start, last.end).count(position => includes(spans, position))
    == last.end - last.start
}
