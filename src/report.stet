// Plans the depot's groups of titles on all cores, and prints the plans in order.
import cores
import io
import ./depot { Depot }
import ./output { Output }
import ./plan { Decisions, Plan }
import ./plan_report { Totals }
import ./printer { Printer }
import ./put { Phrases }
import ./volume { Policy, Title }
import ./withdrawal_list

// Prints a section for each title, and then the totals. Returns the titles whose plans were mended.
pub fn print_plans(
  depot: Depot,
  policy: Policy,
  propose: pure fn(Title, Policy) -> Decisions,
) -> List<Text> {
  io.write_stdout(plan_report.heading(policy))
  branches = plan_report.branch_phrases(depot.branches)
  by_group = print_groups(depot, (group, edit out) => {
    var sums = Totals {}, labels = Phrases()
    mended = each_plan(depot, group, policy, propose, planned => {
      sums.add(plan_report.add_section(edit out, planned, branches, edit labels))
    })

    (sums, mended)
  })

  var totals = Totals {}
  for (sums, _) in by_group { totals.add(sums) }
  io.write_stdout(totals.closing())
  by_group.flat_map(((_, mended)) => mended)
}

// Prints a CSV row for each withdrawal. Returns the titles whose plans were mended.
pub fn print_withdrawals(
  depot: Depot,
  policy: Policy,
  propose: pure fn(Title, Policy) -> Decisions,
) -> List<Text> {
  io.write_stdout(withdrawal_list.header)
  branches = withdrawal_list.Branches(depot.branches)
  mended = print_groups(depot, (group, edit out) => {
    each_plan(depot, group, policy, propose, planned => {
      withdrawal_list.add_rows(edit out, planned, branches)
    })
  })

  mended.flatten()
}

// Calls `visit` with the checked plan of each title in a group. Returns the titles for which the
// planner's choices failed the check.
fn each_plan(
  depot: Depot,
  group: Size,
  policy: Policy,
  propose: pure fn(Title, Policy) -> Decisions,
  visit: fn(Plan),
) -> List<Text> {
  var mended = List<Text>()
  depot.each_title(group, title => {
    // The planner knows nothing of partners, so it's only asked for our own share of the copies.
    // A Plan takes the whole policy and counts theirs itself, since its proofs are about the total.
    proposed = propose(title, policy.own_share(title))
    planned = Plan.mended(title, policy, proposed)
    if planned.was_mended { mended.push(title.name) }
    visit(planned)
  })

  mended
}

// Has `add_group` write about each group, and prints that. Returns its results, in any order.
fn print_groups<T: Owned + Copy>(
  depot: Depot,
  add_group: pure fn(Size, edit Output) -> T,
) -> List<T> {
  // A large group is started early, so that what comes after it doesn't have to be held for long.
  var schedule = List<(Int, Size)>(), before = 0
  for group in depot.groups() {
    size = depot.packed_size(group)
    schedule.push((before - 4 * size, group))
    before += size
  }

  schedule.sort()
  (printer, results) = cores.fold(
    schedule,
    :any_order,
    (Printer(), List<T>()),
    ((_, group)) => {
      var out = Output()
      result = add_group(group, edit out)
      (group, out, result)
    },
    (edit state, take done) => {
      state.1.push(take done.2)
      state.0.add(done.0, take done.1)
    },
  )

  printer.finish(schedule.size)
  results
}
