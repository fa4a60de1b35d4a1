// Volumes for tests, and the plain expansion that the masks are compared with.
import random
import ./depot { Depot }
import ./full_numbering { Builder }
import ./holdings { no_volume }
import ./numbering { Numbering, Pattern, Span }
import ./volume { Grade, PartnerCopies, Title, Volume, Width }

// A volume that owns its issues.
pub data Sample { issues: List<Span>, grade: Grade, width: Width, must_stay: Bool = false }

pub fn volumes_of(samples: [Sample]) -> List<Volume> {
  samples.map(sample => Volume {
    barcode: "b".bytes,
    issues: sample.issues,
    grade: sample.grade,
    width: sample.width,
    must_stay: sample.must_stay,
  })
}

pub fn plain_issues(volume: Sample) -> List<Int> {
  var issues = List<Int>()
  for span in volume.issues {
    for issue in span.start..span.end { issues.push(issue) }
  }

  issues
}

// A volume of the issues at positions `start..end`, for each pair.
pub fn bound(ranges: [(Int, Int)], width: Int = 10, grade: Grade = :good) -> Sample {
  Sample {
    issues: ranges.map(((start, end)) => Span { start, end }),
    grade,
    width: volume.Millimeters.units(width * 10),
  }
}

// Sorted volumes that start among the first `starts` issues. Each has up to three runs of at most
// `longest` issues, with gaps between them. Most are sound, and a few must stay.
pub fn random_volumes(seed: u64, count: Int, starts: Int, longest: Int) -> List<Sample> {
  var rng = random.new(seed), volumes = List<Sample>()
  for _ in 0..count {
    var ranges = List<(Int, Int)>(), start = Int(rng.below(starts))
    for _ in 0..=rng.below(3) {
      end = start + 1 + rng.below(longest)
      ranges.push((start, end))
      start = end + 1 + rng.below(longest)
    }

    grade = Grade.all[if rng.below(4) == 0 { 2 + rng.below(2) } else { rng.below(2) }]
    made = bound(ranges, 1 + rng.below(9), grade)
    volumes.push(Sample { ..made, must_stay: rng.below(12) == 0 })
  }

  volumes.sorted_by(each => each.issues[0].start)
}

const thousand_issues = Builder(Numbering([
  Pattern { first_volume: no_volume, last_volume: no_volume, first_issue: 1, last_issue: 1000 },
])).finish()

// A title with issues no.1 to no.1000.
pub fn title_of(volumes: [Volume], partner_copies: PartnerCopies = 0) -> Title {
  Title { name: "Acta", numbering: thousand_issues, partner_copies, volumes }
}

pub fn spelled_out(title: Str, bound: Volume, branch: Str) -> Text {
  issues = bound.issues.map(span => "{span.start}..{span.end}").join(" ")
  "{title}|{bound.barcode.utf8_lossy()}|{branch}|{issues}|"
    + "{bound.grade}|{bound.width}|{bound.must_stay}"
}

// A line for each volume, with all that's known about it.
pub fn contents(depot: Depot) -> List<Text> {
  var lines = List<Text>()
  for group in depot.groups() {
    depot.each_title(group, title => {
      for each in title.volumes {
        lines.push(spelled_out(title.name, each, depot.branches[each.branch]))
      }
    })
  }

  lines
}
