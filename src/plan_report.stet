// The plan as a report for people.
part proofs/plan_report

import ./full_numbering { FullNumbering }
import ./numbering { Span, count_issues }
import ./output { Output }
import ./plan { Decisions, Plan }
import ./printing { barcode_text, longest_range, printable, put_grade, put_issues }
import ./put { Phrases, wrote }
import ./stock
import ./volume { Millimeters, PartnerCopies, Policy, Title, Volume, Width }

pub data Totals {
  volumes: Int = 0,
  withdrawn: Int = 0,
  width: Millimeters = 0,
  freed: Millimeters = 0,
  unheld_issues: Int = 0,
  short_issues: Int = 0,
}

pub fn Totals.add(edit self, more: Totals) {
  @volumes += more.volumes
  @withdrawn += more.withdrawn
  @width += more.width
  @freed += more.freed
  @unheld_issues += more.unheld_issues
  @short_issues += more.short_issues
}

fn Totals.space_lines(self) -> Text {
  claim if @freed >= 0 and @width >= 0 {
    result
      == "  Withdrawn: "
        + decimal_with_commas(@withdrawn)
        + " of "
        + decimal_with_commas(@volumes)
        + (if @volumes == 1 { " volume\n" } else { " volumes\n" })
        + "  Shelf space freed: "
        + width_text(@freed.units)
        + " of "
        + width_text(@width.units)
        + "\n"
  }

  "  Withdrawn: {@withdrawn.with_commas()} of {counted(@volumes, "volume", "volumes")}\n"
    + "  Shelf space freed: {millimeters(@freed)} of {millimeters(@width)}\n"
}

pub fn heading(policy: Policy) -> Text {
  "Keeping {counted(policy.copies, "sound copy", "sound copies")} of each issue. "
    + "Sound means {policy.worst_sound_grade} or better.\n"
}

pub fn Totals.closing(self) -> Text {
  "\nAll titles\n{@space_lines()}"
    + "  Held by nobody: {counted(@unheld_issues, "issue", "issues")}\n"
    + "  Short of sound copies: {counted(@short_issues, "issue", "issues")}\n"
}

// For each branch, what goes between a volume's barcode and its issues.
pub fn branch_phrases(branches: [Text]) -> Phrases {
  var phrases = Phrases()
  for name in branches {
    phrases.add(if name.is_empty() { " [" } else { " ({printable(name)}) [" })
  }

  phrases
}

// Adds a title's section to `out`, and returns its totals. `labels` is scratch space.
pub fn add_section(
  edit out: Output,
  planned: Plan,
  branches: Phrases,
  edit labels: Phrases,
) -> Totals {
  spec volumes = planned.title.volumes
  spec lacking = stock.find_shortfall(planned.title, planned.policy)
  claim result.volumes == volumes.size and result.is_sum_of(volumes, planned.decided, volumes.size)
  claim result.unheld_issues == count_issues(lacking.unheld)
  claim result.short_issues == count_issues(lacking.short)
  claim are_labels_of(labels.texts(), planned.title, branches, volumes.size)
  claim out.text()
    == old out.text()
      + "\n{printable(planned.title.name)}\n"
      + partner_line(planned.title.partner_copies)
      + withdrawal_lines(planned, labels.texts(), volumes.size)
      + result.space_lines()
      + "  Held by nobody: "
      + issue_list(planned.title.numbering, lacking.unheld)
      + "  Short of sound copies: "
      + issue_list(planned.title.numbering, lacking.short)

  title = planned.title
  shortfall = stock.find_shortfall(title, planned.policy)
  var totals = Totals {
    volumes: title.volumes.size,
    unheld_issues: count_issues(shortfall.unheld),
    short_issues: count_issues(shortfall.short),
  }

  out.add("\n{printable(title.name)}\n")
  add_partner_line(edit out, title.partner_copies)
  make_labels(edit labels, title, branches)
  add_withdrawals(edit out, planned, labels, edit totals)
  out.add(totals.space_lines())
  out.add("  Held by nobody: ")
  add_issue_list(edit out, title.numbering, shortfall.unheld)
  out.add("  Short of sound copies: ")
  add_issue_list(edit out, title.numbering, shortfall.short)
  totals
}

fn add_partner_line(edit out: Output, copies: PartnerCopies) {
  claim out.text() == old out.text() + partner_line(copies)

  if copies > 0 {
    out.add("  Kept by partners: {counted(copies, "copy", "copies")}\n")
  }
}

// A label is written once for a withdrawn volume, and many times for one that covers others.
simd fn make_labels(edit labels: Phrases, title: Title, branches: Phrases) {
  claim are_labels_of(labels.texts(), title, branches, title.volumes.size)

  labels.clear()
  for number, bound in title.volumes {
    invariant are_labels_of(labels.texts(), title, branches, number)

    if title.volumes.get(number + 8) is some(later) { later.barcode.prefetch(0) }

    // A byte that can't be printed becomes three.
    longest = 3 * bound.barcode.size
      + branches.size_of(bound.branch)
      + longest_range * title.numbering.count_parts(bound.issues)
      + 32
    labels.add_with(
      longest,
      (edit out, start) => put_label(edit out, start, bound, title.numbering, branches),
    )
  }
}

inline fn put_label(
  edit out: [u8],
  start: Size,
  bound: Volume,
  published: FullNumbering,
  branches: Phrases,
) -> Size {
  claim start <= result <= out.size and wrote(old out, out, start, result, out[start..result])
  claim is_label_of(out[start..result], bound, published, branches)

  var at = if bound.has_simple_barcode {
    put.bytes(edit out, start, bound.barcode)
  } else {
    put.bytes(edit out, start, barcode_text(bound))
  }

  at = branches.put(edit out, at, bound.branch)
  at = put_issues(edit out, at, published, bound.issues)
  put_grade(edit out, put.short(edit out, at, "] "), bound.grade)
}

// This is enough for all of a line but its label.
const line_room = 64 + put.padding

simd fn add_withdrawals(edit out: Output, planned: Plan, labels: Phrases, edit totals: Totals) {
  spec volumes = planned.title.volumes
  proved require totals.is_sum_of(volumes, planned.decided, 0), labels.texts().size == volumes.size
  claim totals.is_sum_of(volumes, planned.decided, volumes.size)
  claim totals == Totals {
    ..old totals,
    withdrawn: totals.withdrawn,
    width: totals.width,
    freed: totals.freed,
  }

  claim out.text() == old out.text() + withdrawal_lines(planned, labels.texts(), volumes.size)

  var at = out.size
  for number, bound in planned.title.volumes {
    invariant out.text_to(at) == old out.text() + withdrawal_lines(planned, labels.texts(), number)

    totals.width += bound.width
    covers = planned.decided.covers_of(number) else continue

    totals.withdrawn += 1
    totals.freed += bound.width
    at = add_withdraw_line(edit out, at, labels, number, bound.width)
    at = add_cover_lines(edit out, at, labels, covers)
  }

  out.size = at
}

inline fn add_withdraw_line(
  edit out: Output,
  start: Size,
  labels: Phrases,
  number: Size,
  width: Width,
) -> Size {
  claim number < labels.texts().size
  claim out.text_to(result)
    == (old out).text_to(start) + withdraw_line(labels.texts()[number], width)

  var at = out.make_room(start, labels.size_of(number) + line_room)
  at = labels.put(edit out.block, put.bytes(edit out.block, at, "  Withdraw "), number)
  at = put_millimeters(edit out.block, put.short(edit out.block, at, ", "), width)
  put.short(edit out.block, at, "\n")
}

inline fn add_cover_lines(edit out: Output, start: Size, labels: Phrases, covers: [Size]) -> Size {
  claim out.text_to(result) == (old out).text_to(start) + cover_lines(labels.texts(), covers)

  var at = start
  for number, cover in covers {
    invariant out.text_to(at)
      == (old out).text_to(start) + cover_lines(labels.texts(), covers[..number])

    at = out.make_room(at, labels.size_of(cover) + line_room)
    at = labels.put(edit out.block, put.bytes(edit out.block, at, "    covered by "), cover)
    at = put.short(edit out.block, at, "\n")
  }

  at
}

inline fn put_millimeters(edit out: [u8], start: Size, width: Width) -> Size {
  claim wrote(old out, out, start, result, width_text(width.units))

  if width >= 1000 { return put.bytes(edit out, start, millimeters(width)) }

  at = start + put.digits(edit out, start, width.units / 10)
  tenths = width.units % 10
  out.store_le16(at, u16('.' + (('0' + tenths) << 8)))
  put.short(edit out, at + 2 * Int(tenths != 0), " mm")
}

fn add_issue_list(edit out: Output, published: FullNumbering, issues: [Span]) {
  claim out.text() == old out.text() + issue_list(published, issues)

  if issues.is_empty() {
    out.add("none\n")
    return
  }

  start = out.make_room(out.size, longest_range * (published.count_parts(issues) + 1))
  out.size = put_issues(edit out.block, start, published, issues)
  out.add(" ({counted(count_issues(issues), "issue", "issues")})\n")
}

fn counted(count: Int, one: Str, many: Str) -> Text {
  "{count.with_commas()} {if count == 1 { one } else { many }}"
}

fn millimeters(width: Millimeters) -> Text {
  claim if width >= 0 { result == width_text(width.units) }

  (whole, tenths) = (width.units / 10, width.units % 10)
  if tenths == 0 { "{whole.with_commas()} mm" } else { "{whole.with_commas()}.{tenths} mm" }
}
