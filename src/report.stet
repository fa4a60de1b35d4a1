// Plans the depot's groups of titles on all cores, and prints the plans in order.
import cores
import io
import ./depot { Depot }
import ./output { Output }
import ./plan { Decisions, Plan }
import ./plan_report { Totals }
import ./printer { Printer }
import ./put { Phrases }
import ./volume { Policy, Title }
import ./withdrawal_list

// Has `add_group` write about each group, prints that, and returns the sum of its totals.
fn print_groups(depot: Depot, add_group: pure fn(Size, edit Output) -> Totals) -> Totals {
  // A large group is started early, so that what comes after it doesn't have to be held for long.
  var schedule = List<(Int, Size)>(), before = 0
  for group in depot.groups() {
    size = depot.packed_size(group)
    schedule.push((before - 4 * size, group))
    before += size
  }

  schedule.sort()
  (printer, totals) = cores.fold(
    schedule,
    :any_order,
    (Printer(), Totals {}),
    ((_, group)) => {
      var out = Output()
      sums = add_group(group, edit out)
      (group, out, sums)
    },
    (edit state, take done) => {
      state.1.add(done.2)
      state.0.add(done.0, take done.1)
    },
  )

  printer.finish(schedule.size)
  totals
}

// Prints a section for each title, and then the totals. Returns the titles whose plans were mended.
pub fn print_plans(
  depot: Depot,
  policy: Policy,
  propose: pure fn(Title, Policy) -> Decisions,
) -> List<Text> {
  io.write_stdout(plan_report.heading(policy))
  branches = plan_report.branch_phrases(depot.branches)
  totals = print_groups(depot, (group, edit out) => {
    var sums = Totals {}, labels = Phrases()
    depot.each_title(group, title => {
      planned = Plan.mended(title, policy, propose(title, policy.own_share(title)))
      if planned.was_mended { sums.mended.push(title.name) }
      sums.add(plan_report.add_section(edit out, planned, branches, edit labels))
    })

    sums
  })

  io.write_stdout(totals.closing())
  totals.mended
}

// Prints a CSV row for each withdrawal. Returns the titles whose plans were mended.
pub fn print_withdrawals(
  depot: Depot,
  policy: Policy,
  propose: pure fn(Title, Policy) -> Decisions,
) -> List<Text> {
  io.write_stdout(withdrawal_list.header)
  branches = withdrawal_list.Branches(depot.branches)
  totals = print_groups(depot, (group, edit out) => {
    var sums = Totals {}
    depot.each_title(group, title => {
      planned = Plan.mended(title, policy, propose(title, policy.own_share(title)))
      if planned.was_mended { sums.mended.push(title.name) }
      withdrawal_list.add_rows(edit out, planned, branches)
    })

    sums
  })

  totals.mended
}
