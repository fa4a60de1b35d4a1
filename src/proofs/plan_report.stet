// What a title's section of the report has to say.
part of plan_report

// Whether these are the sums for the first `count` volumes.
spec fn Totals.is_sum_of(self, volumes: [Volume], decided: Decisions, count: Int) -> Bool {
  0 <= count <= min(volumes.size, decided.by_volume.size)
    and @withdrawn == decided.by_volume[..count].count(decision => decision is not :keep)
    and @width.units == volumes[..count].sum(bound => bound.width.units)
    and @freed.units == freed_by(volumes, decided, count)
}

spec fn freed_by(volumes: [Volume], decided: Decisions, count: Int) -> Int {
  if not (0 < count <= min(volumes.size, decided.by_volume.size)) { return 0 }
  stays = decided.by_volume[count - 1] is :keep
  freed_by(volumes, decided, count - 1) + if stays { 0 } else { volumes[count - 1].width.units }
}

spec fn are_labels_of(labels: [List<u8>], title: Title, branches: Phrases, count: Int) -> Bool {
  labels.size == count <= title.volumes.size and every at, label in labels {
    is_label_of(label, title.volumes[at], title.numbering, branches)
  }
}

spec fn is_label_of(
  label: [u8],
  bound: Volume,
  published: FullNumbering,
  branches: Phrases,
) -> Bool {
  opaque
  bound.branch < branches.texts().size
    and label
      == printing.shown_barcode(bound)
        + branches.texts()[bound.branch]
        + published.statement_of(bound.issues)
        + "] "
        + bound.grade.name
}

spec fn partner_line(copies: Int) -> [u8] {
  opaque
  if copies == 0 { return [] }
  "  Kept by partners: "
    + decimal_with_commas(copies)
    + if copies == 1 { " copy\n" } else { " copies\n" }
}

// The lines for the withdrawals among the first `count` volumes.
spec fn withdrawal_lines(planned: Plan, labels: [List<u8>], count: Int) -> [u8] {
  if not (0 < count <= min(planned.title.volumes.size, labels.size)) { return [] }
  earlier = withdrawal_lines(planned, labels, count - 1)
  :withdraw(from, to) = planned.decided.by_volume[count - 1] else return earlier
  earlier
    + withdraw_line(labels[count - 1], planned.title.volumes[count - 1].width)
    + cover_lines(labels, planned.decided.covers[from..to])
}

spec fn withdraw_line(label: [u8], width: Width) -> [u8] {
  opaque
  "  Withdraw " + label + ", " + width_text(width.units) + "\n"
}

spec fn cover_lines(labels: [List<u8>], covers: [Size]) -> [u8] {
  covers.flat_map(cover => "    covered by " + (labels.get(cover) else []) + "\n")
}

spec fn width_text(tenths: Int) -> [u8] {
  fraction = if tenths % 10 == 0 { "" } else { "." + signed_decimal(tenths % 10) }
  decimal_with_commas(tenths / 10) + fraction + " mm"
}

spec fn issue_list(published: FullNumbering, issues: [Span]) -> [u8] {
  opaque
  if issues.is_empty() { return "none\n" }
  count = issues.sum(span => span.end - span.start)
  published.statement_of(issues)
    + " ("
    + decimal_with_commas(count)
    + if count == 1 { " issue)\n" } else { " issues)\n" }
}
