// Volumes for tests, and the plain expansion that the masks are compared with.
import random
import ./numbering { Numbering, Pattern, Span }
import ./statement { no_volume }
import ./volume { Grade, Title, Volume }

pub fn plain_issues(volume: Volume) -> List<Int> {
  var issues = List<Int>()
  for span in volume.issues {
    for issue in span.start..span.end { issues.push(issue) }
  }

  issues
}

// A volume of the issues at positions `start..end`, for each pair.
pub fn bound(ranges: [(Int, Int)], width: Int = 10, grade: Grade = :good) -> Volume {
  Volume {
    barcode: "b",
    issues: ranges.map(((start, end)) => Span { start, end }),
    grade,
    width: volume.Millimeters.units(width * 10),
  }
}

// Sorted volumes that start among the first `starts` issues. Each has up to three runs of at most
// `longest` issues, with gaps between them. Most are sound, and a few must stay.
pub fn random_volumes(seed: u64, count: Int, starts: Int, longest: Int) -> List<Volume> {
  var rng = random.new(seed), volumes = List<Volume>()
  for number in 0..count {
    var ranges = List<(Int, Int)>(), start = Int(rng.below(starts))
    for _ in 0..=rng.below(3) {
      end = start + 1 + rng.below(longest)
      ranges.push((start, end))
      start = end + 1 + rng.below(longest)
    }

    grade = Grade.all[if rng.below(4) == 0 { 2 + rng.below(2) } else { rng.below(2) }]
    made = bound(ranges, 1 + rng.below(9), grade)
    volumes.push(Volume { ..made, barcode: "b{number}", must_stay: rng.below(12) == 0 })
  }

  volumes.sorted_by(each => each.start())
}

// A title with issues no.1 to no.1000.
pub fn title_of(volumes: [Volume]) -> Title {
  pattern = Pattern {
    first_volume: no_volume,
    last_volume: no_volume,
    first_issue: 1,
    last_issue: 1000,
  }

  Title { name: "Acta", numbering: Numbering([pattern]), volumes }
}
