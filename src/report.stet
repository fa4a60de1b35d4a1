// What the commands print.
import csv
import io
import parallel
import printf
import ./issue_masks { IssueMasks, Overlap }
import ./numbering { Span, count_issues }
import ./plan { Plan }
import ./stock
import ./volume { Millimeters, Policy, Title, Volume }

type Totals {
  volumes: Int = 0,
  withdrawn: Int = 0,
  width: Millimeters = 0,
  freed: Millimeters = 0,
  unheld_issues: Int = 0,
  short_issues: Int = 0,
}

fn Totals.add(edit self, more: Totals) {
  @volumes += more.volumes
  @withdrawn += more.withdrawn
  @width += more.width
  @freed += more.freed
  @unheld_issues += more.unheld_issues
  @short_issues += more.short_issues
}

fn Totals.space_lines(self) -> Text {
  "  Withdrawn: {@withdrawn.with_commas()} of {counted(@volumes, "volume", "volumes")}\n"
    + "  Shelf space freed: {millimeters(@freed)} of {millimeters(@width)}\n"
}

// Writes a section for each title, and then the totals.
pub fn write_plans(plans: [Plan], policy: Policy, write: fn([u8]) fails io.Error) {
  write("Keeping {counted(policy.copies, "sound copy", "sound copies")} of each issue. ")
  write("Sound means {policy.worst_sound_grade} or better.\n")

  var totals = Totals {}
  for (text, subtotals) in parallel.map(plans, each => title_section(each)) {
    write(text)
    totals.add(subtotals)
  }

  write("\nAll titles\n{totals.space_lines()}")
  write("  Held by nobody: {counted(totals.unheld_issues, "issue", "issues")}\n")
  write("  Short of sound copies: {counted(totals.short_issues, "issue", "issues")}\n")
}

fn title_section(planned: Plan) -> (Text, Totals) {
  title = planned.title
  shortfall = stock.find_shortfall(title, planned.policy)
  var text = "\n{printable(title.name)}\n"
  var totals = Totals {
    volumes: title.volumes.size,
    unheld_issues: count_issues(shortfall.unheld),
    short_issues: count_issues(shortfall.short),
  }

  labels = title.volumes.map(each => label(title, each))
  for at, each in title.volumes {
    totals.width += each.width
    :withdraw(covers) = planned.decisions[at] else continue

    totals.withdrawn += 1
    totals.freed += each.width
    text.add("  Withdraw {labels[at]}, {millimeters(each.width)}\n")
    for cover in covers { text.add("    covered by {labels[cover]}\n") }
  }

  text.add(totals.space_lines())
  text.add("  Held by nobody: {issue_list(title, shortfall.unheld)}\n")
  text.add("  Short of sound copies: {issue_list(title, shortfall.short)}\n")
  (text, totals)
}

fn label(title: Title, bound: Volume) -> Text {
  branch = if bound.branch.is_empty() { "" } else { " ({printable(bound.branch)})" }
  "{printable(bound.barcode)}{branch} [{title.numbering.describe(bound.issues)}] {bound.grade}"
}

fn issue_list(title: Title, issues: [Span]) -> Text {
  if issues.is_empty() { return "none" }
  "{title.numbering.describe(issues)} ({counted(count_issues(issues), "issue", "issues")})"
}

fn counted(count: Int, one: Str, many: Str) -> Text {
  "{count.with_commas()} {if count == 1 { one } else { many }}"
}

fn millimeters(width: Millimeters) -> Text {
  "{width.text().without_trailing_zeros().with_commas()} mm"
}

// Writes a CSV row for each withdrawal, for a spreadsheet or a catalog.
pub fn write_withdrawals(plans: [Plan], write: fn([u8]) fails io.Error) {
  var out = csv.Writer.for_people(',', line_ending: :lf)
  out.write_row(["title", "barcode", "branch", "holdings", "condition", "width_mm", "covered_by"])
  write(out.take_text())

  for planned in plans {
    title = planned.title
    for at, each in title.volumes {
      :withdraw(covers) = planned.decisions[at] else continue
      out.write_row([
        printable(title.name),
        printable(each.barcode),
        printable(each.branch),
        title.numbering.describe(each.issues),
        "{each.grade}",
        each.width.text(),
        covers.map(cover => printable(title.volumes[cover].barcode)).join(" + "),
      ])
    }

    write(out.take_text())
  }
}

// Writes a CSV row for each pair of volumes that share an issue. There can be far more pairs than
// volumes, so the rows are written as they're found.
pub fn write_comparison(titles: [Title], write: fn([u8]) fails io.Error) {
  var out = csv.Writer.for_people(',', line_ending: :lf), found = List<Overlap>()
  out.write_row(["title", "volume", "relation", "other", "shared", "volume_issues", "other_issues"])
  write(out.take_text())

  for title in titles {
    name = printable(title.name)
    barcodes = title.volumes.map(each => printable(each.barcode))
    masks = IssueMasks(title.volumes)
    var comparer = masks.comparer()
    for at, barcode in barcodes {
      comparer.find_overlaps(at, edit found)
      for overlap in found {
        if overlap.other < at { continue }

        for cell in [name[..], barcode, masks.relation(at, overlap).name, barcodes[overlap.other]] {
          out.write_cell(cell)
        }

        for count in [
          Int(overlap.shared),
          masks.issue_count(at),
          masks.issue_count(overlap.other),
        ] {
          out.write_cell("{count}")
        }

        out.end_row()
      }

      write(out.take_text())
    }
  }
}

// Names come from other people's records, and mustn't be able to forge a line or drive a terminal.
fn printable(text: Str) -> Text { printf.replace_control_chars(text) }
