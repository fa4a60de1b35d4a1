// Tries every short way to go on with a statement, and checks that the fast reader gives up on it
// or expands it as the whole grammar does. There are too many for a test that isn't optimized.
import error
import /src/holdings { no_volume }
import /src/numbering { Numbering, Pattern, Span }
import /src/statement
import /src/usual_statement

const published = Numbering([
  Pattern { first_volume: no_volume, last_volume: no_volume, first_issue: 1, last_issue: 20 },
  Pattern { first_volume: 1, last_volume: 3, first_issue: 1, last_issue: 12 },
  Pattern { first_volume: 11, last_volume: 1990, first_issue: 2, last_issue: 3 },
  Pattern { first_volume: 11990, last_volume: 11990, first_issue: 1985, last_issue: 1997 },
])

// These leave the fast reader in each of its states.
const openings: List<Text> = [
  "", "v.1", "no.1", "v.1:no.2", "v.1:2-", "v.1-2,", "v.1-v.2:", "v.1(1990", "v.1:2 (1990",
]

const tokens: List<Text> = [
  "v", "Vol", "no", ".", "1", "3", "1990", ":", "-", "/", ",", "; ", " ", "(1990)", ")", "May",
]

const depth = 6

// The statement is at the start of `text`. What follows it could pass for more of it.
type Trial { text: List<u8> = List.filled(256, ' '), spans: List<Span> = [], accepted: Int = 0 }

fn Trial.go_on(edit self, start: Size, token: Str, tokens_left: Int) {
  end = start + token.size
  @text[start..end].copy_from(token)
  @text[end..end + 4].copy_from(",12)")
  if usual_statement.expand(@text, 0, end, published, edit @spans) {
    written = @text[..end].utf8_lossy()
    if expanded_plainly(written) != @spans { fail error.other("the readers differ on {written}") }
    @accepted += 1
  }

  if tokens_left == 0 { return }
  for next in tokens { @go_on(end, next, tokens_left - 1) }
}

fn expanded_plainly(written: Str) -> List<Span>? {
  published.expand(statement.parse(written, published).parts) catch _ { none }
}

fn main() {
  for opening in openings {
    var trial = Trial {}
    trial.go_on(0, opening, depth)

    // A fast reader that always gave up would pass too.
    if trial.accepted < 100 {
      fail error.other("only {trial.accepted} were read after {opening}")
    }
  }
}
