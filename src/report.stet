// Works on the depot's groups of titles on all cores, and prints the results in order.
import cores
import csv
import io
import ./depot { Depot }
import ./issue_masks { IssueMasks, Overlap }
import ./plan_report { Totals }
import ./planner { plan_title }
import ./printing { barcode_text, printable }
import ./put { Phrases }
import ./volume { Policy, Title }
import ./withdrawal_list

// Has room for about as much as a group prints, so that it's seldom moved as it grows.
fn new_output(depot: Depot, group: Size) -> List<u8> {
  var out = List<u8>()
  out.reserve(min(16 * depot.packed_size(group), 1 << 22))
  out
}

// Prints a section for each title, and then the totals.
pub fn print_plans(depot: Depot, policy: Policy) {
  io.write_stdout(plan_report.heading(policy))
  branches = plan_report.branch_phrases(depot.branches)
  totals = cores.fold(
    depot.groups(),
    :in_order,
    Totals {},
    group => {
      var out = new_output(depot, group), sums = Totals {}, labels = Phrases()
      depot.each_title(group, title => {
        sums.add(
          plan_report.add_section(edit out, plan_title(title, policy), branches, edit labels)
        )
      })

      (out, sums)
    },
    (edit sums, take done) => {
      io.write_stdout(done.0)
      sums.add(done.1)
    },
  )

  io.write_stdout(totals.closing())
}

// Prints a CSV row for each withdrawal.
pub fn print_withdrawals(depot: Depot, policy: Policy) {
  io.write_stdout(withdrawal_list.header)
  branches = withdrawal_list.Branches(depot.branches)
  cores.fold(
    depot.groups(),
    :in_order,
    (),
    group => {
      var out = new_output(depot, group)
      depot.each_title(group, title => {
        withdrawal_list.add_rows(edit out, plan_title(title, policy), branches)
      })

      out
    },
    (edit _, take out) => io.write_stdout(out),
  )
}

// Prints a CSV row for each pair of volumes that share an issue. There can be far more pairs than
// volumes, so the rows are printed as they're found.
pub fn print_comparison(depot: Depot) {
  io.write_stdout("title,volume,relation,other,shared,volume_issues,other_issues\n")
  io.with_stdout(add => {
    for group in depot.groups() { depot.each_title(group, title => write_pairs(title, add)) }
  })
}

fn write_pairs(title: Title, write: fn([u8]) fails io.Error) {
  var out = csv.Writer.for_people(',', line_ending: :lf), found = List<Overlap>()
  name = printable(title.name)
  barcodes = title.volumes.map(each => barcode_text(each))
  masks = IssueMasks(title.volumes)
  var comparer = masks.comparer()
  for at, barcode in barcodes {
    comparer.find_overlaps(at, edit found)
    for overlap in found {
      if overlap.other < at { continue }

      for cell in [name[..], barcode, masks.relation(at, overlap).name, barcodes[overlap.other]] {
        out.write_cell(cell)
      }

      for count in [Int(overlap.shared), masks.issue_count(at), masks.issue_count(overlap.other)] {
        out.write_cell("{count}")
      }

      out.end_row()
    }

    write(out.take_text())
  }
}
