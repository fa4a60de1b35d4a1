// The dates that a statement may have in parentheses. They're given here in small letters.
import scan

const digits = ascii_set("0123456789")
const punctuation = ascii_set(" -/:.,")

pub const parts_of_year: List<Text> = [
  "january", "february", "march", "april", "may", "june", "july", "august", "september", "october",
  "november", "december", "spring", "summer", "autumn", "fall", "winter",
]

// Reads a date that has only years, such as "1990", "1990/91" or "1990-1992". Two digits can only
// stand for the next year, since "1990/06" is a month or an issue.
pub fn years_in(date: Str) -> List<u32>? {
  var scanner = scan.new(date), years = List<u32>()
  loop {
    year = try year_of(scanner.eat_word(digits))
    years.push(year)
    if scanner.eat_token("/") {
      second = scanner.eat_word(digits)
      if second != ((year + 1) % 100).zero_pad(2) { years.push(try year_of(second)) }
    }

    if not (scanner.eat_token("-") or scanner.eat_token(",")) {
      return if scanner.skip_to_token() is none { years } else { none }
    }
  }
}

// Reads a date such as "1990-92". After one volume, that could be a year and an issue.
pub fn years_with_short_end(date: Str) -> List<u32>? {
  (before, after) = date.cut_last('-')
  written = (try after).trim()
  if written.size != 2 { return none }

  years = try years_in(before)
  previous = Int(try years.last())
  year = previous + (Int(try written.parse_digits(10)) - previous).floor_mod(100)
  if is_year(year) { years + [u32(year)] } else { none }
}

fn year_of(written: Str) -> u32? {
  if written.size == 4 and written.to_int() is some(number) and is_year(number) {
    return u32(number)
  }

  none
}

// The first periodicals came out in the 1600s. Other numbers are issues, as in "v.381(9860)".
pub inline fn is_year(number: Int) -> Bool { 1600 <= number < 2100 }

// Accepts numbers, months and seasons, if there's a year among them.
pub fn is_issue_date(date: Str) -> Bool {
  var has_year = false
  for word in date.split_in(punctuation) {
    if word.bytes.all(byte => byte.is_digit()) {
      if word.size == 4 { has_year = true }
    } else if word.size < 3 or not parts_of_year.any(name => name.starts_with(word)) {
      return false
    }
  }

  has_year
}
