part of numbering

// Positions are in the order of publication, so no issue has two, and no two issues have the same.
pub proof fn positions_follow_publication(
  published: Numbering,
  a: Citation,
  a_position: Int,
  b: Citation,
  b_position: Int,
) {
  require published.is_at(a, a_position), published.is_at(b, b_position)
  claim 0 <= a_position < published.issue_count
  claim (a_position < b_position)
    == (a.volume < b.volume or (a.volume == b.volume and a.number < b.number))
}

pub proof fn places_are_in_order(
  published: Numbering,
  first: Issue,
  start: Int,
  last: Issue,
  end: Int,
) {
  require published.is_at(Citation { volume: first.volume, number: first.number }, start)
  require published.is_at(Citation { volume: last.volume, number: last.number }, end), start <= end
  claim no_volume <= first.volume <= last.volume
  claim (start == end) == (first.volume == last.volume and first.number == last.number)
}
