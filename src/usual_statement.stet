// Expands the statements that are written in the usual ways, straight from a file's bytes.
//
// It gives up on any other, including every one that's wrong. The module statement has the whole
// grammar, and this must agree with it wherever it doesn't give up.
import ./dates { is_year, parts_of_year }
import ./holdings { no_volume }
import ./numbering { Numbering, Run, Span, add_span }
import ./statement { longest_combined }
import ./words { first_bytes, is_digits, read_digits, small_letters, word_of }

// Replaces `spans` with the issues in `text[start..end]`, or returns false. The byte at `end` is a
// separator, a quote or a line ending, and 64 more bytes must follow it.
pub simd fn expand(
  text: [u8],
  start: Size,
  end: Size,
  published: Numbering,
  edit spans: List<Span>,
) -> Bool {
  require end + 64 <= text.size

  spans.clear()
  if start >= end or text[start].is_digit() { return false }

  // A number with no caption continues at the level of the unit before it.
  var at = start, run = Run { start: 0, first_issue: 0, size: 0 }, is_in_issues = false
  var range_start: Size = 0, earliest = 0, is_range_end = false
  while at < end {
    unit_start = at
    var is_volume = text.load_le16(at) == word_of("v."), is_issue = false
    at += 2 * Int(is_volume)
    if not text[at].is_digit() {
      word = text.load_le64(unit_start)
      is_issue = is_issue_caption(word)
      is_volume = u8.wrap(word | small_letters) == 'v'
      is_vol = first_bytes(word | small_letters, 3) == word_of("vol")
      if not (is_issue | is_volume) { return false }
      at = unit_start + past_period(word, 1 + Int(is_issue) + 2 * Int(is_vol))

      if is_issue and unit_start == start {
        run = published.run_of(no_volume) else return false
        is_in_issues = true
      }

      if is_issue and not is_in_issues { return false }
    }

    var number = read_digits(text, edit at) else return false
    if is_volume | (not is_in_issues) | (text[at] == ':') {
      if is_issue { return false }
      run = published.run_of(number) else return false
      if may_start_date(text[at]) and not skip_years(text, edit at, end, run) { return false }

      gap = at
      is_in_issues = text[at] == ':'
      at += Int(is_in_issues) + 3 * Int(text.load_le32(at) == word_of(":no."))
      if (is_in_issues & (not text[at].is_digit())) | (text[gap] == ' ') | (text[gap] >= 'A') {
        at = gap + Int(text[gap] < 'A')
        word = text.load_le64(at)
        is_in_issues = is_issue_caption(word)
        at = if is_in_issues {
          at + past_period(word, 2)
        } else if text[gap] == ':' {
          return false
        } else {
          gap
        }
      }

      if is_in_issues { number = read_digits(text, edit at) else return false }
    }

    // The positions of the unit's first issue and its last.
    var first = Int(run.start), last = run.start + run.size - 1
    if is_in_issues {
      var last_number = number
      if text[at] == '/' {
        at += 1
        last_number = read_digits(text, edit at) else return false
        if last_number - number >= longest_combined { return false }
      }

      if not (run.first_issue <= number <= last_number < Int(run.first_issue) + run.size) {
        return false
      }

      if may_start_date(text[at]) and not skip_date(text, edit at, end) { return false }

      (first, last) = (first + number - run.first_issue, first + last_number - run.first_issue)
    }

    // Going backward is wrong in a range. Between ranges, so is any overlap if the number is bare.
    if first < earliest { return false }
    earliest = last
    if not is_range_end { range_start = first }

    if text[at] == '-' and not is_range_end {
      at += 1
      is_range_end = true
      continue
    }

    span = Span { start: range_start, end: last + 1 }
    if published.first_break(span) is not none { return false }
    add_span(edit spans, span)
    if at >= end { return at == end }
    if text[at] is not ',' | ';' { return false }
    at += 1 + Int(text[at + 1] == ' ')
    earliest += 1
    is_range_end = false
  }

  false
}

inline fn is_issue_caption(word: u64) -> Bool {
  letters = first_bytes(word | small_letters, 2)
  (letters == word_of("no")) | (letters == word_of("nr"))
}

// The size of a caption that has this many letters, with any period and space after it.
inline fn past_period(word: u64, letters: Int) -> Int {
  require 1 <= letters <= 3

  size = letters + Int(u8.wrap(word >> (8 * letters)) == '.')
  size + Int(u8.wrap(word >> (8 * size)) == ' ')
}

inline fn may_start_date(byte: u8) -> Bool { (byte == ' ') | (byte == '(') }

// Passes over a volume's date, if there's one next. Returns false if it isn't a usual one.
inline fn skip_years(text: [u8], edit at: Size, end: Size, volume: Run) -> Bool {
  open = at + Int(text[at] == ' ')
  if text[open] != '(' { return true }

  at = open + 1
  var year = read_year(text, edit at, volume) else return false
  if text[at] == '-' {
    at += 1
    year = read_year(text, edit at, volume) else return false
  }

  if text[at] == '/' {
    at += 1
    start = at
    if read_digits(text, edit at) != (year + 1) % 100 or at != start + 2 { return false }
  }

  if text[at] != ')' { return false }
  at += 1
  at <= end
}

// Returns none unless it's a year that can't be one of the volume's issues.
inline fn read_year(text: [u8], edit at: Size, volume: Run) -> Int? {
  start = at
  year = try read_digits(text, edit at)
  if at == start + 4 and is_year(year) and not volume.has(year) { year } else { none }
}

// The same as `skip_years`, for an issue's date.
inline fn skip_date(text: [u8], edit at: Size, end: Size) -> Bool {
  open = at + Int(text[at] == ' ')
  if text[open] != '(' { return true }

  date = text[open..open + 16]
  if not is_digits(date.load_le32(1)) { return false }
  close = 5 + 5 * Int((date[5] == '-') & is_digits(date.load_le32(6)))
  at = open + close
  if date[close] != ')' and not (skip_months(text, edit at, end) and text[at] == ')') {
    return false
  }

  at += 1
  at <= end
}

// Passes over numbers, months and seasons, each of which follows some punctuation.
inline fn skip_months(text: [u8], edit at: Size, end: Size) -> Bool {
  while at < end and is_date_punctuation(text[at]) {
    at += 1
    if is_date_punctuation(text[at]) { at += 1 }

    word = text.load_le64(at)
    size = (~word & 0x4040_4040_4040_4040).trailing_zeros() / 8
    if size == 0 {
      _ = read_digits(text, edit at)
    } else {
      letters = first_bytes(word | small_letters, size)
      if size < 3 or letters != first_bytes(parts_by_slot[slot_of(letters)], size) { return false }
      at += size
    }
  }

  true
}

inline fn is_date_punctuation(byte: u8) -> Bool {
  (byte is ','..='/') | (byte == ':') | (byte == ' ')
}

// No two months or seasons have the same slot, which depends on just their first three letters.
inline fn slot_of(letters: u64) -> Int { Int((u32.wrap(letters <<% 8) *% 0xb94067) >> 27) }

const parts_by_slot = List.filled_by(32, slot => {
  parts_of_year.map(name => word_of(name)).first_where(word => slot_of(word) == slot) else 0
})
