import ./samples { Sample, bound, plain_issues, random_volumes, title_of, volumes_of }

fn stated(samples: [Sample], copies: Int) -> (Text, Text) {
  volumes = volumes_of(samples)
  title = title_of(volumes)
  found = find_shortfall(title, Policy { copies })
  (title.numbering.describe(found.unheld), title.numbering.describe(found.short))
}

test "issues are missing before, between and after the holdings" {
  volumes = [bound([(2, 4), (6, 8)]), bound([(3, 5)], grade: :poor), bound([(7, 8)])]
  expect stated(volumes, 1) == ("no.1-2, no.6, no.9-1000", "no.5")
  expect stated(volumes, 2) == ("no.1-2, no.6, no.9-1000", "no.3-5, no.7")
  expect stated([], 1) == ("no.1-1000", "")
  expect stated([bound([(0, 1000)])], 1) == ("", "")
}

test "unheld and short issues match a plain expansion" (seed: u64) {
  volumes = random_volumes(seed, 10, 40, 6)
  partners = each(0..4)
  found = find_shortfall(title_of(volumes_of(volumes), partners), Policy { copies: 2 })
  plain = volumes.map(volume => (plain_issues(volume), volume.grade))
  for issue in 0..80 {
    grades =
      plain.filter_map(((issues, grade)) => if issues.has(issue) { some(grade) } else { none })
    is_short = grades.size > 0 and grades.count(grade => grade is :good | :excellent) + partners < 2
    expect found.unheld.count(span => span.start <= issue < span.end) == Int(grades.is_empty())
    expect found.short.count(span => span.start <= issue < span.end) == Int(is_short)
  }
}
