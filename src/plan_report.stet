// The plan as a report for people.
import ./numbering { Span, count_issues }
import ./output { Output }
import ./plan { Plan }
import ./printing { barcode_text, longest_span, printable, put_grade, put_issues }
import ./put { Phrases }
import ./stock
import ./volume { Millimeters, Policy, Title, Width }

pub data Totals {
  volumes: Int = 0,
  withdrawn: Int = 0,
  width: Millimeters = 0,
  freed: Millimeters = 0,
  unheld_issues: Int = 0,
  short_issues: Int = 0,
}

pub fn Totals.add(edit self, more: Totals) {
  @volumes += more.volumes
  @withdrawn += more.withdrawn
  @width += more.width
  @freed += more.freed
  @unheld_issues += more.unheld_issues
  @short_issues += more.short_issues
}

fn Totals.space_lines(self) -> Text {
  "  Withdrawn: {@withdrawn.with_commas()} of {counted(@volumes, "volume", "volumes")}\n"
    + "  Shelf space freed: {millimeters(@freed)} of {millimeters(@width)}\n"
}

pub fn heading(policy: Policy) -> Text {
  "Keeping {counted(policy.copies, "sound copy", "sound copies")} of each issue. "
    + "Sound means {policy.worst_sound_grade} or better.\n"
}

pub fn Totals.closing(self) -> Text {
  "\nAll titles\n{@space_lines()}"
    + "  Held by nobody: {counted(@unheld_issues, "issue", "issues")}\n"
    + "  Short of sound copies: {counted(@short_issues, "issue", "issues")}\n"
}

// For each branch, what goes between a volume's barcode and its issues.
pub fn branch_phrases(branches: [Text]) -> Phrases {
  var phrases = Phrases()
  for name in branches {
    phrases.add(if name.is_empty() { " [" } else { " ({printable(name)}) [" })
  }

  phrases
}

// Adds a title's section to `out`, and returns its totals. `labels` is scratch space.
pub fn add_section(
  edit out: Output,
  planned: Plan,
  branches: Phrases,
  edit labels: Phrases,
) -> Totals {
  title = planned.title
  shortfall = stock.find_shortfall(title, planned.policy)
  var totals = Totals {
    volumes: title.volumes.size,
    unheld_issues: count_issues(shortfall.unheld),
    short_issues: count_issues(shortfall.short),
  }

  out.add("\n{printable(title.name)}\n")
  make_labels(edit labels, title, branches)
  add_withdrawals(edit out, planned, labels, edit totals)
  out.add(totals.space_lines())
  add_issue_list(edit out, "  Held by nobody: ", title, shortfall.unheld)
  add_issue_list(edit out, "  Short of sound copies: ", title, shortfall.short)
  totals
}

// A label is written once for a withdrawn volume, and many times for one that covers others.
simd fn make_labels(edit labels: Phrases, title: Title, branches: Phrases) {
  labels.clear()
  for number, bound in title.volumes {
    if title.volumes.get(number + 8) is some(later) { later.barcode.prefetch(0) }

    // A byte that can't be printed becomes three.
    longest = 3 * bound.barcode.size
      + branches.size_of(bound.branch)
      + longest_span * bound.issues.size
      + 32
    labels.add_with(longest, (edit out, start) => {
      var at = if bound.has_simple_barcode {
        put.bytes(edit out, start, bound.barcode)
      } else {
        put.bytes(edit out, start, barcode_text(bound))
      }

      at = branches.put(edit out, at, bound.branch)
      at = put_issues(edit out, at, title.numbering, bound.issues)
      put_grade(edit out, put.short(edit out, at, "] "), bound.grade)
    })
  }
}

// This is enough for all of a line but its label.
const line_room = 64 + put.padding

simd fn add_withdrawals(edit out: Output, planned: Plan, labels: Phrases, edit totals: Totals) {
  var at = out.size
  for number, bound in planned.title.volumes {
    totals.width += bound.width
    covers = planned.decided.covers_of(number) else continue

    totals.withdrawn += 1
    totals.freed += bound.width
    at = out.make_room(at, labels.size_of(number) + line_room)
    at = labels.put(edit out.block, put.bytes(edit out.block, at, "  Withdraw "), number)
    at = put_millimeters(edit out.block, put.short(edit out.block, at, ", "), bound.width)
    at = put.short(edit out.block, at, "\n")
    for cover in covers {
      at = out.make_room(at, labels.size_of(cover) + line_room)
      at = labels.put(edit out.block, put.bytes(edit out.block, at, "    covered by "), cover)
      at = put.short(edit out.block, at, "\n")
    }
  }

  out.size = at
}

inline fn put_millimeters(edit out: [u8], start: Size, width: Width) -> Size {
  if width >= 1000 { return put.bytes(edit out, start, millimeters(width)) }

  at = start + put.digits(edit out, start, width.units / 10)
  tenths = width.units % 10
  out.store_le16(at, u16('.' + (('0' + tenths) << 8)))
  put.short(edit out, at + 2 * Int(tenths != 0), " mm")
}

fn add_issue_list(edit out: Output, caption: Str, title: Title, issues: [Span]) {
  out.add(caption)
  if issues.is_empty() {
    out.add("none\n")
    return
  }

  start = out.make_room(out.size, longest_span * (issues.size + 1))
  out.size = put_issues(edit out.block, start, title.numbering, issues)
  out.add(" ({counted(count_issues(issues), "issue", "issues")})\n")
}

fn counted(count: Int, one: Str, many: Str) -> Text {
  "{count.with_commas()} {if count == 1 { one } else { many }}"
}

fn millimeters(width: Millimeters) -> Text {
  "{width.text().without_trailing_zeros().with_commas()} mm"
}
