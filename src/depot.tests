import random
import ./full_numbering { Builder }
import ./numbering { Numbering, Pattern }
import ./samples { contents, spelled_out }

// Most of these are at the edge of what some part of a record can hold.
const edges = [1, 2, 13, 14, 60, 61, 62, 127, 128, 16_383, 16_384, 131_072, 131_073, 100_000_000]

fn journals_of(count: Int, last_issue: u32) -> List<Journal> {
  pattern = Pattern { first_volume: 1, last_volume: 1, first_issue: 1, last_issue }
  numbering = Numbering([pattern]) catch _ { panic("one volume's issues can be numbered") }
  List.filled_by(count, at => Journal {
    name: "{at}",
    numbering: Builder(numbering).finish(),
    partner_copies: 0,
  })
}

test "volumes come back as they were packed, in order of title, issues and barcode" (seed: u64) {
  var rng = random.new(seed)
  journals = journals_of([1, 3, 1025][rng.below(3)], u32.max_value())
  choices = 1 + rng.below(edges.size)

  var pieces = List<Piece>(), expected = List<(Int, Int, Int, Text, Text)>()
  for piece in 0..3 {
    var packer = Packer(journals.size)
    for row in 0..rng.below(30) {
      var issues = List<Span>(), start = edges[rng.below(choices)] - 1
      for _ in 0..if rng.below(20) == 0 { 15 + rng.below(2) } else { 1 + rng.below(2) } {
        end = start + edges[rng.below(choices)]
        issues.push(Span { start, end })
        start = end + 1
      }

      title = journals.size - 1 - rng.below(min(journals.size, 4))
      barcode = "{rng.below(3)}".repeat(edges[rng.below(8)] - 1) + "{piece}.{row}"
      branch = "branch {rng.below(4)}"
      made = Volume {
        barcode: barcode.bytes,
        branch: packer.branch_number(branch),
        issues,
        grade: Grade.all[rng.below(4)],
        width: Millimeters.units(edges[rng.below(edges.size)]),
        must_stay: rng.below(2) == 0,
      }

      packer.add(title, made)
      expected.push(
        (title, made.start(), made.end(), barcode, spelled_out("{title}", made, branch))
      )
    }

    pieces.push(packer.finish())
  }

  expect contents(Depot(journals, pieces)) == expected.sorted().map(row => row.4)
}

test "a header has room for any number of titles and branches" {
  header = Header {
    title: each(255, 256),
    branch: u32(each(4095, 4096)),
    tenths: 1,
    barcode_size: 1,
    span_count: 1,
    flags: 15,
  }

  var bytes = [u8(0xff); 64], at: Size = 0
  end = put_header(edit bytes, 0, header)
  expect read_header(bytes, edit at) == header and at == end
}

test "a depot may have no titles" { expect contents(Depot([], [Packer(0).finish()])).is_empty() }
