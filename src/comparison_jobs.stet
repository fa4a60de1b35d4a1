// Compares the depot's titles on all cores, and prints the rows in order.
//
// There can be far more pairs than volumes. So a batch of groups is made ready to compare, and its
// rows are then written in jobs of a limited size, while the next batch is made ready.
import cores
import io
import ./comparison { Comparison, Stretch }
import ./depot { Depot }
import ./output { Output }
import ./printer { Printer }

const batch_size = 1 << 20
const job_size = 1 << 20

type Job = prepare(group: Size) | write(number: Size, stretches: [(read Comparison, Stretch)])
type Done = prepared(group: Size, titles: List<Comparison>) | written(number: Size, rows: Output)
type Round { printer: Printer = Printer(), prepared: List<(Size, List<Comparison>)> = [] }

// Prints a CSV row for each pair of volumes that share an issue.
pub fn print_comparison(depot: Depot) {
  io.write_stdout(comparison.header)
  groups = depot.groups()
  var ready = List<(Size, List<Comparison>)>()
  for batch in batches(groups, batch_size, group => depot.packed_size(group)) + [groups[..0]] {
    ready = compare_round(depot, ready, batch)
    ready.sort_by(each => each.0)
  }
}

// Prints the rows of the groups that are ready, and returns the next ones, in any order.
fn compare_round(
  depot: Depot,
  ready: [(Size, List<Comparison>)],
  next: [Size],
) -> List<(Size, List<Comparison>)> {
  var stretches = List<(read Comparison, Stretch)>()
  for (_, titles) in ready {
    for title in titles {
      for stretch in title.stretches { stretches.push((title, stretch)) }
    }
  }

  // The two kinds take turns, so that there's always something to print.
  parts = batches(stretches, job_size / 2, each => each.1.size)
  largest_first = next.sorted_by(group => -depot.packed_size(group))
  var jobs = List<Job>()
  for at in 0..max(parts.size, next.size) {
    if at < next.size { jobs.push(:prepare(largest_first[at])) }
    if at < parts.size { jobs.push(:write(at, parts[at])) }
  }

  // In any order, rows can pile up behind one slow job, which is fine unless there are very many.
  order: cores.Order = if parts.size <= 150 { :any_order } else { :in_order }
  round = cores.fold(
    jobs,
    order,
    Round {},
    job => run(depot, job),
    (edit state, take done) => {
      match take done {
        :prepared(group, titles) => state.prepared.push((group, titles))
        :written(number, rows) => state.printer.add(number, rows)
      }
    },
  )

  round.printer.finish(parts.size)
  take round.prepared
}

fn run(depot: Depot, job: Job) -> Done {
  match job {
    :prepare(group) => {
      var titles = List<Comparison>()
      depot.each_title(group, title => titles.push(Comparison(title, job_size / 2)))
      :prepared(group, titles)
    }
    :write(number, stretches) => {
      var rows = Output()
      for (title, stretch) in stretches { title.add_rows(edit rows, stretch) }
      :written(number, rows)
    }
  }
}

// Cuts `items` after each one that brings a batch up to `size`.
fn batches<T: Any>(items: [T], size: Int, size_of: fn(T) -> Int) -> List<[T]> {
  from items

  claim result.flat_map(batch => batch) == items

  var found = List<[T]>(), start: Size = 0, total = 0
  for at, item in items {
    invariant start <= at and found.flat_map(batch => batch) == items[..start]

    total += size_of(item)
    if total >= size or at == items.size - 1 {
      found.push(items[start..at + 1])
      (start, total) = (at + 1, 0)
    }
  }

  found
}
