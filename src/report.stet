// What the commands print.
import cores
import csv
import io
import printf
import ./depot { Depot }
import ./issue_masks { IssueMasks, Overlap }
import ./numbering { Span, count_issues }
import ./plan { Plan }
import ./planner { plan_title }
import ./stock
import ./volume { Millimeters, Policy, Title, Volume }

type Totals {
  volumes: Int = 0,
  withdrawn: Int = 0,
  width: Millimeters = 0,
  freed: Millimeters = 0,
  unheld_issues: Int = 0,
  short_issues: Int = 0,
}

fn Totals.add(edit self, more: Totals) {
  @volumes += more.volumes
  @withdrawn += more.withdrawn
  @width += more.width
  @freed += more.freed
  @unheld_issues += more.unheld_issues
  @short_issues += more.short_issues
}

fn Totals.space_lines(self) -> Text {
  "  Withdrawn: {@withdrawn.with_commas()} of {counted(@volumes, "volume", "volumes")}\n"
    + "  Shelf space freed: {millimeters(@freed)} of {millimeters(@width)}\n"
}

// Plans the groups on all cores, and prints what `add_plan` writes about their titles, in order.
fn print_each_plan(
  depot: Depot,
  policy: Policy,
  add_plan: pure fn(Plan, edit List<u8>, edit Totals),
) -> Totals {
  cores.fold(
    depot.groups(),
    :in_order,
    Totals {},
    group => {
      var out = List<u8>(), totals = Totals {}
      depot.each_title(group, title => add_plan(plan_title(title, policy), edit out, edit totals))
      (out, totals)
    },
    (edit totals, take done) => {
      io.write_stdout(done.0)
      totals.add(done.1)
    },
  )
}

// Prints a section for each title, and then the totals.
pub fn print_plans(depot: Depot, policy: Policy) {
  io.write_stdout("Keeping {counted(policy.copies, "sound copy", "sound copies")} of each issue. ")
  io.write_stdout("Sound means {policy.worst_sound_grade} or better.\n")

  totals = print_each_plan(depot, policy, (planned, edit out, edit sums) => {
    (text, subtotals) = title_section(planned, depot.branches)
    out.extend(text)
    sums.add(subtotals)
  })

  io.write_stdout("\nAll titles\n{totals.space_lines()}")
  io.write_stdout("  Held by nobody: {counted(totals.unheld_issues, "issue", "issues")}\n")
  io.write_stdout("  Short of sound copies: {counted(totals.short_issues, "issue", "issues")}\n")
}

fn title_section(planned: Plan, branches: [Text]) -> (Text, Totals) {
  title = planned.title
  shortfall = stock.find_shortfall(title, planned.policy)
  var text = "\n{printable(title.name)}\n"
  var totals = Totals {
    volumes: title.volumes.size,
    unheld_issues: count_issues(shortfall.unheld),
    short_issues: count_issues(shortfall.short),
  }

  labels = title.volumes.map(each => label(title, each, branches[each.branch]))
  for at, each in title.volumes {
    totals.width += each.width
    :withdraw(covers) = planned.decisions[at] else continue

    totals.withdrawn += 1
    totals.freed += each.width
    text.add("  Withdraw {labels[at]}, {millimeters(each.width)}\n")
    for cover in covers { text.add("    covered by {labels[cover]}\n") }
  }

  text.add(totals.space_lines())
  text.add("  Held by nobody: {issue_list(title, shortfall.unheld)}\n")
  text.add("  Short of sound copies: {issue_list(title, shortfall.short)}\n")
  (text, totals)
}

fn label(title: Title, bound: Volume, branch: Str) -> Text {
  place = if branch.is_empty() { "" } else { " ({printable(branch)})" }
  "{barcode_of(bound)}{place} [{title.numbering.describe(bound.issues)}] {bound.grade}"
}

fn barcode_of(bound: Volume) -> Text { printable(bound.barcode.utf8_lossy()) }

fn issue_list(title: Title, issues: [Span]) -> Text {
  if issues.is_empty() { return "none" }
  "{title.numbering.describe(issues)} ({counted(count_issues(issues), "issue", "issues")})"
}

fn counted(count: Int, one: Str, many: Str) -> Text {
  "{count.with_commas()} {if count == 1 { one } else { many }}"
}

fn millimeters(width: Millimeters) -> Text {
  "{width.text().without_trailing_zeros().with_commas()} mm"
}

// Prints a CSV row for each withdrawal, for a spreadsheet or a catalog.
pub fn print_withdrawals(depot: Depot, policy: Policy) {
  io.write_stdout("title,barcode,branch,holdings,condition,width_mm,covered_by\n")
  _ = print_each_plan(depot, policy, (planned, edit text, edit _totals) => {
    var out = csv.Writer.for_people(',', line_ending: :lf)
    title = planned.title
    for at, each in title.volumes {
      :withdraw(covers) = planned.decisions[at] else continue
      out.write_row([
        printable(title.name),
        barcode_of(each),
        printable(depot.branches[each.branch]),
        title.numbering.describe(each.issues),
        "{each.grade}",
        each.width.text(),
        covers.map(cover => barcode_of(title.volumes[cover])).join(" + "),
      ])
    }

    text.extend(out.take_text())
  })
}

// Prints a CSV row for each pair of volumes that share an issue. There can be far more pairs than
// volumes, so the rows are printed as they're found.
pub fn print_comparison(depot: Depot) {
  io.write_stdout("title,volume,relation,other,shared,volume_issues,other_issues\n")
  io.with_stdout(add => {
    for group in depot.groups() { depot.each_title(group, title => write_pairs(title, add)) }
  })
}

fn write_pairs(title: Title, write: fn([u8]) fails io.Error) {
  var out = csv.Writer.for_people(',', line_ending: :lf), found = List<Overlap>()
  name = printable(title.name)
  barcodes = title.volumes.map(each => barcode_of(each))
  masks = IssueMasks(title.volumes)
  var comparer = masks.comparer()
  for at, barcode in barcodes {
    comparer.find_overlaps(at, edit found)
    for overlap in found {
      if overlap.other < at { continue }

      for cell in [name[..], barcode, masks.relation(at, overlap).name, barcodes[overlap.other]] {
        out.write_cell(cell)
      }

      for count in [Int(overlap.shared), masks.issue_count(at), masks.issue_count(overlap.other)] {
        out.write_cell("{count}")
      }

      out.end_row()
    }

    write(out.take_text())
  }
}

// Names come from other people's records, and mustn't be able to forge a line or drive a terminal.
fn printable(text: Str) -> Text { printf.replace_control_chars(text) }
