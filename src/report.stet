// Works on the depot's groups of titles on all cores, and prints the results in order.
import cores
import io
import parallel
import ./comparison { Comparison, Stretch }
import ./depot { Depot }
import ./plan_report { Totals }
import ./planner { plan_title }
import ./put { Phrases }
import ./volume { Policy }
import ./withdrawal_list

// Has room for about as much as a group prints, so that it's seldom moved as it grows.
fn new_output(depot: Depot, group: Size) -> List<u8> {
  var out = List<u8>()
  out.reserve(min(16 * depot.packed_size(group), 1 << 22))
  out
}

// Prints a section for each title, and then the totals.
pub fn print_plans(depot: Depot, policy: Policy) {
  io.write_stdout(plan_report.heading(policy))
  branches = plan_report.branch_phrases(depot.branches)
  totals = cores.fold(
    depot.groups(),
    :in_order,
    Totals {},
    group => {
      var out = new_output(depot, group), sums = Totals {}, labels = Phrases()
      depot.each_title(group, title => {
        sums.add(
          plan_report.add_section(edit out, plan_title(title, policy), branches, edit labels)
        )
      })

      (out, sums)
    },
    (edit sums, take done) => {
      io.write_stdout(done.0)
      sums.add(done.1)
    },
  )

  io.write_stdout(totals.closing())
}

// Prints a CSV row for each withdrawal.
pub fn print_withdrawals(depot: Depot, policy: Policy) {
  io.write_stdout(withdrawal_list.header)
  branches = withdrawal_list.Branches(depot.branches)
  cores.fold(
    depot.groups(),
    :in_order,
    (),
    group => {
      var out = new_output(depot, group)
      depot.each_title(group, title => {
        withdrawal_list.add_rows(edit out, plan_title(title, policy), branches)
      })

      out
    },
    (edit _, take out) => io.write_stdout(out),
  )
}

// There can be far more pairs than volumes. So a batch of groups is made ready to compare, and its
// rows are then written in jobs of a limited size.
const batch_size = 1 << 21
const job_size = 1 << 20

// Prints a CSV row for each pair of volumes that share an issue.
pub fn print_comparison(depot: Depot) {
  io.write_stdout(comparison.header)
  groups = depot.groups()
  for batch in batches(groups, batch_size, group => depot.packed_size(group)) {
    titles = parallel.map(batch, group => {
      var found = List<Comparison>()
      depot.each_title(group, title => found.push(Comparison(title, job_size / 2)))
      found
    })

    var stretches = List<(read Comparison, Stretch)>()
    for group in titles {
      for title in group {
        for stretch in title.stretches { stretches.push((title, stretch)) }
      }
    }

    cores.fold(
      batches(stretches, job_size / 2, each => each.1.size),
      :in_order,
      (),
      job => {
        var out = List<u8>()
        out.reserve(job_size)
        for (title, stretch) in job { title.add_rows(edit out, stretch) }
        out
      },
      (edit _, take out) => io.write_stdout(out),
    )
  }
}

// Cuts `items` after each one that brings a batch up to `size`.
fn batches<T: Any>(items: [T], size: Int, size_of: fn(T) -> Int) -> List<[T]> {
  from items

  var found = List<[T]>(), start: Size = 0, total = 0
  for at, item in items {
    total += size_of(item)
    if total >= size or at == items.size - 1 {
      found.push(items[start..at + 1])
      (start, total) = (at + 1, 0)
    }
  }

  found
}
