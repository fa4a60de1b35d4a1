import random
import ./numbering { Pattern }

const sample_numbering = Numbering([
  Pattern { first_volume: no_volume, last_volume: no_volume, first_issue: 1, last_issue: 20 },
  Pattern { first_volume: 1, last_volume: 3, first_issue: 1, last_issue: 12 },
  Pattern { first_volume: 5, last_volume: 1990, first_issue: 2, last_issue: 4 },
])

fn expanded_quickly(written: Str, after: Str = ",") -> List<Span>? {
  var spans = List<Span>()
  text = concat([written, after, " ".repeat(64)])
  if expand(text, 0, written.size, sample_numbering, edit spans) { spans } else { none }
}

fn expanded_plainly(written: Str) -> List<Span>? {
  sample_numbering.expand(statement.parse(written)) catch _ { none }
}

const usual_statements: List<Text> = [
  "v.3",
  "v.1-3",
  "v.3:no.1-4,6",
  "v.1:no.7-v.2:no.6",
  "v.2:7-3:6",
  "v.3:no.7/8",
  "no.11-14",
  "v3no1",
  "no.1, 3-4; no.9",
  "v.3 (1990)",
  "v.3:no.1-6 (1990:Jan.-June)",
  "Vol. 2 No. 11-Vol. 3 Nr. 2",
  "v.1(1990/91)-v.5 (1992-1993)",
  "v.1:no.1/2-11/12, v.2, 3",
  "v.1(1990):7-v.2(1991):6",
  "v.1-3:no.6",
  "v.2:3 (1990:Sept. 3, 1990),5-3:1 (1990-1991)",
  "v.1990:no.2 (2001:Winter)",
  "v.1:no.1-4,4-5",
]

test "the usual statements aren't given up on" {
  written = each(usual_statements)
  expect expanded_quickly(written) is not none
  expect expanded_quickly(written) == expanded_plainly(written)
}

test "every month and season is known, by three letters or more" {
  name = each(parts_of_year)
  for size in 1..=min(name.size, 8) {
    written = "no.1 (1990:{name.first_bytes(size)})"
    expect (expanded_quickly(written) is not none) == (size >= 3)
  }
}

const tokens = (
  "v|V.|vol|no|Nr.|o|l|1|2|3|4|05|13|1990|12345678|:|:|-|-|/|,|;|.| | |(|)| (1990)|"
    + "jan|MAY|e|é|\t|@|\u{e}"
).split('|').map(token => "{token}")

test "a statement is given up on, or expands as the whole grammar says" (seed: u64) {
  var rng = random.new(seed)
  for _ in 0..100 {
    var written = usual_statements[rng.below(usual_statements.size)]
    for _ in 0..=rng.below(2) {
      at = rng.below(written.size + 1)
      before = written.first_bytes(at)
      after = written.last_bytes(max(written.size - at - rng.below(3), 0))
      written =
        "{before}{if rng.below(4) == 0 { "" } else { tokens[rng.below(tokens.size)] }}{after}"
    }

    // What's in the next cell mustn't be taken for more of the statement.
    found = expanded_quickly(written, [",5", ";v.9", ",jan)", ",1990)", "\"", "\n"][rng.below(6)])
    expect found is none or found == expanded_plainly(written)
  }
}
