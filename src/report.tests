// Compares what's printed with what plain code prints, which formats every line afresh and passes
// every row through the CSV writer.
import csv
import printf
import random
import ./comparison { Comparison }
import ./issue_masks { IssueMasks }
import ./numbering { Span, count_issues }
import ./overlap { Overlap, relation_of }
import ./planner
import ./samples { random_volumes, title_of, volumes_of }
import ./stock
import ./titles_file { read_titles }
import ./volume { Grade, Millimeters, Title, Volume }
import ./volumes_file { read_volumes }

fn safe(text: [u8]) -> Text { printf.replace_control_chars(text.utf8_lossy()) }

fn text_of(take out: Output) -> Text { out.into_blocks().flatten().utf8_lossy() }

fn plain_counted(count: Int, one: Str, many: Str) -> Text {
  "{count.with_commas()} {if count == 1 { one } else { many }}"
}

fn plain_width(width: Millimeters) -> Text {
  "{width.text().without_trailing_zeros().with_commas()} mm"
}

fn plain_label(title: Title, bound: Volume, branches: [Text]) -> Text {
  name = branches[bound.branch]
  branch = if name.is_empty() { "" } else { " ({safe(name)})" }
  "{safe(bound.barcode)}{branch} [{title.numbering.describe(bound.issues)}] {bound.grade}"
}

fn plain_issue_list(title: Title, issues: [Span]) -> Text {
  if issues.is_empty() { return "none" }
  "{title.numbering.describe(issues)} ({plain_counted(count_issues(issues), "issue", "issues")})"
}

fn plain_section(planned: Plan, branches: [Text]) -> Text {
  title = planned.title
  var text = "\n{safe(title.name)}\n", withdrawn = 0, width: Millimeters = 0, freed: Millimeters = 0
  if title.partner_copies > 0 {
    text.add("  Kept by partners: {plain_counted(title.partner_copies, "copy", "copies")}\n")
  }

  for at, each in title.volumes {
    width += each.width
    covers = planned.decided.covers_of(at) else continue

    withdrawn += 1
    freed += each.width
    text.add("  Withdraw {plain_label(title, each, branches)}, {plain_width(each.width)}\n")
    for cover in covers {
      text.add("    covered by {plain_label(title, title.volumes[cover], branches)}\n")
    }
  }

  shortfall = stock.find_shortfall(title, planned.policy)
  text.add("  Withdrawn: {withdrawn} of {plain_counted(title.volumes.size, "volume", "volumes")}\n")
  text.add("  Shelf space freed: {plain_width(freed)} of {plain_width(width)}\n")
  text.add("  Held by nobody: {plain_issue_list(title, shortfall.unheld)}\n")
  text + "  Short of sound copies: {plain_issue_list(title, shortfall.short)}\n"
}

fn add_plain_withdrawals(edit out: csv.Writer, planned: Plan, branches: [Text]) {
  title = planned.title
  for at, each in title.volumes {
    covers = planned.decided.covers_of(at) else continue
    out.write_row([
      safe(title.name),
      safe(each.barcode),
      safe(branches[each.branch]),
      title.numbering.describe(each.issues),
      "{each.grade}",
      each.width.text(),
      covers.map(cover => safe(title.volumes[cover].barcode)).join(" + "),
    ])
  }
}

// Half of the names are ordinary, and the rest have what a spreadsheet or a terminal might act on.
fn made_up_name(edit rng: random.Rng, ending: Int) -> Text {
  usual = ["ID", "a", "Z", "7", "39015", " ", "-", ".", "/", ":", "_", "x".repeat(30)]
  odd = [",", ";", "\"", "=", "+", "@", "'", "(", "é", "\n", "\u{1b}", "\u{202e}", "＝", "\u{feff}"]
  is_odd = rng.below(2) == 0
  var name = if is_odd { "" } else { "b" }
  for _ in 0..rng.below(5) {
    name.add(
      if is_odd and rng.below(2) == 0 {
        odd[rng.below(odd.size)]
      } else {
        usual[rng.below(usual.size)]
      }
    )
  }

  "{name.trim_start()}n{ending}"
}

fn made_up_depot(seed: u64) -> Depot {
  var rng = random.new(seed)

  // No name has a bar or begins with a line break, so none is taken for a ditto mark.
  var titles = csv.Writer.for_programs('|'), volumes = csv.Writer.for_programs('|')
  titles.write_row(["title", "volumes", "issues", "partner_copies"])
  volumes.write_row(["barcode", "title", "holdings", "condition", "width_mm", "branch"])

  places = (
    "no.98 no.99 no.100 v.9:no.1 v.9:no.2 v.10:no.1 v.10:no.2 v.11:no.9998 "
      + "v.11:no.9999 v.10000:no.9999 "
      + "v.10000:no.10000 v.10001:no.9999 v.10001:no.10000"
  ).words().map(place => "{place}")
  branches: List<Text> = ["", "East", made_up_name(edit rng, 0)]
  for title in 0..2 {
    name = made_up_name(edit rng, title)
    partners: Text = ["", "0", "1", "99"][rng.below(4)]
    titles.write_row([name, "", "no.98-100", partners])
    titles.write_row([name, "v.9-10", "no.1-2", partners])
    titles.write_row([name, "v.11", "no.9998-9999", partners])
    titles.write_row([name, "v.10000-10001", "no.9999-10000", partners])
    has_extras = rng.below(3) == 0
    if has_extras {
      titles.write_row([name, "v.9-10", "suppl.1-2", partners])
      titles.write_row([name, "v.9-10000", "index", partners])
    }

    for number in 0..rng.below(16) {
      ranges = List.filled_by(1 + rng.below(2), at => {
        first = 3 * at + rng.below(places.size - 3 * at)  // After a volume, "no.98" would be in it.
        last = min(first + rng.below(5), places.size - 1)

        // v.12 is skipped.
        joint = if first <= 8 < last { "-{places[8]}, {places[9]}-" } else { "-" }
        "{places[first]}{joint}{places[last]}"
      })

      extra: Text = ["v.9:suppl.1", "v.10:suppl.1-2", "v.9-10000 index"][rng.below(3)]
      choices = [ranges, ranges + [extra], [extra]]
      volumes.write_row([
        if rng.below(4) == 0 {
          made_up_name(edit rng, 100 * title + number)
        } else {
          "c{title}.{number}"
        },
        name,
        choices[if has_extras { rng.below(3) } else { 0 }].join(", "),
        Grade.all[rng.below(3)].name,
        ["7", "0.5", "42.5", "999.9", "1000", "9999.9", "429496729.5"][rng.below(7)],
        branches[rng.below(3)],
      ])
    }
  }

  known = read_titles(titles.take_text())
  Depot(known.journals, read_volumes(volumes.take_text(), known))
}

test "the report and the withdrawal list are what plain code prints" (seed: u64) {
  depot = made_up_depot(seed)
  policy = Policy { copies: 1 + Int(seed % 2) }
  var report = Output(), list = Output(), labels = Phrases()
  list.add(withdrawal_list.header)
  var plain_report = "", plain_list = csv.Writer.for_people(',', line_ending: :lf)
  plain_list.write_row([
    "title", "barcode", "branch", "holdings", "condition", "width_mm", "covered_by",
  ])
  for group in depot.groups() {
    depot.each_title(group, title => {
      planned = Plan.mended(title, policy, planner.propose(title, policy.own_share(title)))
      expect not planned.was_mended
      _ = plan_report.add_section(
        edit report,
        planned,
        plan_report.branch_phrases(depot.branches),
        edit labels,
      )
      withdrawal_list.add_rows(edit list, planned, withdrawal_list.Branches(depot.branches))
      plain_report.add(plain_section(planned, depot.branches))
      add_plain_withdrawals(edit plain_list, planned, depot.branches)
    })
  }

  expect text_of(report) == plain_report
  expect text_of(list) == plain_list.take_text()
}

test "there's room for a statement that breaks many times, and it's one cell of the CSV" {
  numbers = List.filled_by(2500, at => 1_000_000_000 + 2 * at)
  rows = numbers.map(number => "Acta,v.{number},no.1\nAnnals,v.{number},no.1\n").join("")
  known = read_titles("title,volumes,issues\n{rows}")
  all = numbers.map(number => "v.{number}").join(", ")
  volumes = "barcode,title,holdings,condition,width_mm\n"
    + "a,Acta,\"{all}\",good,9\nb,Acta,\"{all}\",poor,9\n"
  depot = Depot(known.journals, read_volumes(volumes, known))

  var report = Output(), list = Output(), labels = Phrases()
  policy = Policy { copies: 1 }
  for group in depot.groups() {
    depot.each_title(group, title => {
      planned = Plan.mended(title, policy, planner.propose(title, policy))
      branches = plan_report.branch_phrases(depot.branches)
      _ = plan_report.add_section(edit report, planned, branches, edit labels)
      withdrawal_list.add_rows(edit list, planned, withdrawal_list.Branches(depot.branches))
    })
  }

  expect text_of(report).count(all) == 3
  expect text_of(list) == "Acta,b,,\"{all}\",poor,9.0,a\n"
}

fn plain_comparison(title: Title) -> Text {
  var out = csv.Writer.for_people(',', line_ending: :lf), found = List<Overlap>()
  out.write_row(["title", "volume"])
  _ = out.take_text()

  masks = IssueMasks(title.volumes)
  var comparer = masks.comparer()
  for at, bound in title.volumes {
    comparer.find_overlaps(at, edit found)
    for overlap in found {
      if overlap.other < at { continue }
      (size, other_size) = (masks.issue_count(at), masks.issue_count(overlap.other))
      out.write_cell(safe(title.name))
      out.write_cell(safe(bound.barcode))
      out.write_cell(relation_of(overlap.shared == size, overlap.shared == other_size).name)
      out.write_cell(safe(title.volumes[overlap.other].barcode))
      for count in [Int(overlap.shared), size, other_size] { out.write_cell("{count}") }
      out.end_row()
    }
  }

  out.take_text()
}

fn expect_plain_comparison(title: Title, stretch_size: Int) {
  var out = Output()
  compared = Comparison(title, stretch_size)
  for stretch in compared.stretches { compared.add_rows(edit out, stretch) }
  expect text_of(out) == plain_comparison(title)
}

test "the comparison is what plain code prints, whatever the names" (seed: u64) {
  depot = made_up_depot(seed)
  for group in depot.groups() {
    depot.each_title(group, title => expect_plain_comparison(title, 3000))
  }
}

test "the comparison is what plain code prints, for short volumes and long ones" (seed: u64) {
  samples = random_volumes(seed, 40, [3, 100][Int(seed % 2)], [2, 6, 40][Int(seed % 3)])
  names = List.filled_by(samples.size, at => "{at}".pad_start(at % 33, 'b'))
  var volumes = volumes_of(samples)
  for at, edit bound in volumes {
    (bound.barcode, bound.has_simple_barcode) = (names[at].bytes, true)
  }

  name = "t".repeat([1, 40, 94, 95][Int(seed / 6 % 4)])
  expect_plain_comparison(Title { ..title_of(volumes), name }, 20_000)
}
