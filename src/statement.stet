// Reads holdings statements, such as "v.3:no.1-4,6 (1990), v.4-5, v.5:suppl.1".
//
// Anything that isn't understood is refused. Skipping a note such as "(no.3 is lost)" would count
// a copy that isn't on the shelf.
import scan
import ./dates { is_issue_date, years_in, years_with_short_end }
import ./holdings {
  Extra, Kind, Numbers, Part, Point, Range, Series, Statement, is_in_order, no_volume,
}
import ./numbering { Numbering, NumberingError }

pub data Unreadable { message: Text }

// The most issues or volumes that a slash may join. "no.3/90" is more likely issue 3 of 1990.
pub const longest_combined = 4

const digits = ascii_set("0123456789")
const letters = ascii_set_where(c => c is 'a'..='z')

const volume_captions: List<Text> = ["vol", "v"]
const issue_captions: List<Text> = ["no", "nr"]
const extra_captions: List<Text> = ["suppl", "index"]

// What a statement has from one comma to the next.
type Item =
  | issues(part: Part, added: List<Extra>)  // Such as "v.3-4" or "v.3 + suppl.1".
  | extra(Extra)                            // Such as "v.3:suppl.1" or "index v.1-10".

fn Item.end(self) -> Point {
  match self {
    :issues(part, _) => part.range.last
    :extra(extra) => Point { volume: extra.series.last_volume, issue: none }
  }
}

fn Item.ends_in_extra(self) -> Bool {
  match self {
    :issues(_, added) => not added.is_empty()
    :extra(_) => true
  }
}

// Given what was `published`, it also refuses a whole volume that could be a citation of one issue,
// and a slash that passes over a skipped volume.
pub fn parse(statement: Str, published: read Numbering? = none) -> Statement {
  text = normalized(statement)
  var scanner = scan.new(text), found = Statement {}, previous: Point? = none
  while not is_at(scanner, extra_captions) {
    item = read_item(edit scanner, previous, published)
    has_more = eat_comma_after(edit scanner, item)
    previous = item.end()
    match take item {
      :issues(part, added) => {
        found.parts.push(part)
        found.extras.extend(added)
      }
      :extra(extra) => found.extras.push(extra)
    }

    if not has_more { return found }
  }

  found.extras.extend(read_closing_extras(edit scanner, published))
  found
}

// Reads the rest of a statement, from an index that has the word first. It may only have extras,
// since "index v.1-5, v.6-10" is more likely two indexes than an index and five volumes.
fn read_closing_extras(edit scanner: scan.Scanner, published: read Numbering?) -> List<Extra> {
  var extras = List<Extra>(), previous: Point? = none
  loop {
    item = if is_at(scanner, extra_captions) {
      Item.extra(read_index_with_word_first(edit scanner))
    } else {
      read_item(edit scanner, previous, published)
    }

    :extra(extra) = item else fail Unreadable {
      message: "what follows an index could be another, so write index before each one, as in "
        + "index v.1-5, index v.6-10, and put any ordinary issues first",
    }

    extras.push(extra)
    if not eat_comma_after(edit scanner, item) { return extras }
    previous = item.end()
  }
}

// Returns false at the end of the statement.
inline fn eat_comma_after(edit scanner: scan.Scanner, item: Item) -> Bool {
  if scanner.skip_to_token() is none { return false }
  if not eat_comma(edit scanner) { fail expected(scanner, "a comma or the end") }

  // In "v.3:suppl.1,2", the 2 could be a supplement, an issue or a volume.
  if item.ends_in_extra() and not (is_at_volume(scanner) or is_at(scanner, extra_captions)) {
    fail expected(scanner, "v. after a supplement or an index,")
  }

  true
}

fn read_index_with_word_first(edit scanner: scan.Scanner) -> Extra {
  if not (eat_caption(edit scanner, ["index"]) and eat_caption(edit scanner, volume_captions)) {
    fail Unreadable { message: no_volume_message }
  }

  volumes = read_numbers(edit scanner, volume_captions, "a volume number")
  series = Series { kind: :index, first_volume: volumes.first, last_volume: volumes.last }
  Extra { series, numbers: none }
}

// Reads an item that begins with a range. `previous` is the end of the item before it.
inline fn read_item(
  edit scanner: scan.Scanner,
  previous: Point?,
  published: read Numbering?,
) -> Item {
  start = copy scanner
  range = read_range(edit scanner, previous, published)
  if is_at_extra(scanner) {
    _ = scanner.eat_token(":")
    extra = read_extra_of(edit scanner, range)

    // "v.1-5, 6-10 index" is more likely two indexes than five volumes and an index.
    if not is_at_volume(start) { fail Unreadable { message: no_volume_message } }
    return :extra(extra)
  }

  part = Part { range, lacks: read_lacks(edit scanner, range, published) }
  var added = List<Extra>()
  while scanner.eat_token("+") or scanner.eat_token("&") {
    if range.first != range.last or range.first.issue is not none {
      fail Unreadable {
        message: "+ and & only add an extra to one whole volume, so name the extra's volume after "
          + "a comma, as in v.3-4, v.4:suppl.1",
      }
    }

    added.push(read_extra_of(edit scanner, range))
  }

  :issues(part, added)
}

const no_volume_message = "say which volume the extra belongs to, as in v.3:suppl.1 or "
  + "v.1-10 index, or v.3 + suppl.1 if the volume is there too"

// Whether an extra comes next, with or without a colon.
inline fn is_at_extra(scanner: scan.Scanner) -> Bool {
  var ahead = copy scanner
  _ = ahead.eat_token(":")
  is_at(ahead, extra_captions)
}

// Reads an extra that belongs to the volumes just before it.
fn read_extra_of(edit scanner: scan.Scanner, volumes: Range) -> Extra {
  (kind, numbers) = read_extra(edit scanner)
  if volumes.first.issue is not none or volumes.last.issue is not none {
    fail Unreadable {
      message: "an extra belongs to whole volumes, so name it after a comma, as in "
        + "v.3:no.1-2, v.3:suppl.1",
    }
  }

  if kind is :supplement and volumes.first != volumes.last {
    fail Unreadable {
      message: "a supplement belongs to one volume, so name each, as in v.3:suppl.1, v.4:suppl.1",
    }
  }

  Extra {
    series: Series {
      kind,
      first_volume: u32(volumes.first.volume),
      last_volume: u32(volumes.last.volume),
    },
    numbers,
  }
}

// Reads a cell of the titles file, such as "suppl.1-2" or "index". Returns none if it isn't an
// extra.
pub fn parse_extra(cell: Str) -> (Kind, Numbers?)? {
  text = normalized(cell)
  var scanner = scan.new(text)
  if not is_at(scanner, extra_captions) { return none }

  found = read_extra(edit scanner)
  if scanner.skip_to_token() is not none { fail expected(scanner, "the end") }
  found
}

fn normalized(text: Str) -> Text { text.lower_ascii().replace("–", "-") }

// Reads an extra from its caption on, with any date.
fn read_extra(edit scanner: scan.Scanner) -> (Kind, Numbers?) {
  kind: Kind = if eat_caption(edit scanner, ["index"]) {
    :index
  } else if eat_caption(edit scanner, ["suppl"]) {
    :supplement
  } else {
    fail expected(scanner, "suppl. or index")
  }

  if kind is :supplement and scanner.skip_to_token() is some(next) and next.is_digit() {
    return (kind, read_numbers(edit scanner, ["suppl"], "a supplement's number"))
  }

  skip_issue_date(edit scanner)
  (kind, none)
}

// Reads a number or a range of them, with any dates. The range's end may repeat the caption.
fn read_numbers(edit scanner: scan.Scanner, captions: [Text], what: Str) -> Numbers {
  from = read_dated(edit scanner, what)
  if not scanner.eat_token("-") { return from }

  _ = eat_caption(edit scanner, captions)
  to = read_dated(edit scanner, what)
  _ = numbers_of(from.last, to.first)
  numbers_of(from.first, to.last)
}

fn read_dated(edit scanner: scan.Scanner, what: Str) -> Numbers {
  (first, second) = read_combined(edit scanner, what)
  skip_issue_date(edit scanner)
  numbers_of(first, second else first)
}

fn numbers_of(first: u32, last: u32) -> Numbers {
  if first > last {
    fail Unreadable { message: "{first} to {last} runs backwards" }
  }

  Numbers { first, last }
}

inline fn eat_comma(edit scanner: scan.Scanner) -> Bool {
  scanner.eat_token(",") or scanner.eat_token(";")
}

// Reads a note such as "(lacks no.2,7-8)", if one follows the range.
inline fn read_lacks(
  edit scanner: scan.Scanner,
  range: Range,
  published: read Numbering?,
) -> List<Range> {
  if not is_at_lacks(scanner) { return [] }
  _ = eat_lacks(edit scanner)

  if not is_at_volume(scanner) {
    if range.first.volume != range.last.volume {
      fail Unreadable {
        message: "say which volume lacks it, as in v.3-5 (lacks v.4:no.2), or else break the "
          + "range with a comma",
      }
    }

    // "(lacks 2)" could be a count.
    if not is_at(scanner, issue_captions) { fail expected(scanner, "v. or no.") }
  }

  // In "v.3 (lacks no.2)", the issue is one of v.3.
  first = read_unit(edit scanner, :issues_of(range.first.volume), published)
  var lacks: List<Range> = [read_rest_of_range(edit scanner, first, published)]
  while not scanner.eat_token(")") {
    if not eat_comma(edit scanner) { fail expected(scanner, "a comma or a closing parenthesis") }
    lacks.push(read_range(edit scanner, lacks.last()?.last, published))
  }

  lacks
}

inline fn eat_lacks(edit scanner: scan.Scanner) -> Bool {
  scanner.eat_token("(") and scanner.eat_keyword("lacks", letters)
}

inline fn is_at_lacks(scanner: scan.Scanner) -> Bool {
  var ahead = copy scanner
  eat_lacks(edit ahead)
}

// `previous` is the end of the item before it.
fn read_range(edit scanner: scan.Scanner, previous: Point?, published: read Numbering?) -> Range {
  start = copy scanner
  from = read_unit(edit scanner, level_after(previous), published)

  // In "v.3, 1-6" the numbers are more likely issues, and "no.7,001" is more likely one number.
  if previous is some(end)
      and is_in_order(from.first, end)
      and bare_number_at(start) is some(written) {
    fail Unreadable {
      message: "{written} doesn't come after {end.text()}, so write v. or no. to say what it is, "
        + "as in v.5, v.3 or v.3:no.1-6",
    }
  }

  read_rest_of_range(edit scanner, from, published)
}

// Reads any hyphen and end that follow a range's first unit.
inline fn read_rest_of_range(
  edit scanner: scan.Scanner,
  from: Range,
  published: read Numbering?,
) -> Range {
  if not scanner.eat_token("-") { return from }

  to = read_unit(edit scanner, level_after(from.last), published, range_start: from.first)
  if to != from { _ = range_of(from.last, to.first) }
  range_of(from.first, to.last)
}

inline fn range_of(first: Point, last: Point) -> Range {
  if not is_in_order(first, last) {
    fail Unreadable { message: "{first.text()} to {last.text()} runs backwards" }
  }

  Range { first, last }
}

// What a number stands for if it isn't marked as a volume. At the start, it needs a caption.
type Level = start | volumes | issues_of(volume: Int)

fn level_after(previous: Point?) -> Level {
  end = previous else return :start
  if end.issue is none { :volumes } else { :issues_of(end.volume) }
}

// Reads one volume or issue, which is a range because it may be a combined one, such as "no.7/8".
fn read_unit(
  edit scanner: scan.Scanner,
  level: Level,
  published: read Numbering?,
  range_start: Point? = none,
) -> Range {
  if eat_caption(edit scanner, volume_captions) {
    return read_volume(edit scanner, published, range_start)
  }

  match level {
    :start => {
      if not eat_issue_caption(edit scanner) { fail expected(scanner, "v. or no.") }
      read_issue(edit scanner, no_volume)
    }
    :issues_of(volume) if not is_at_volume_and_issue(scanner) => {
      _ = eat_issue_caption(edit scanner)
      read_issue(edit scanner, volume)
    }
    // "v.3, no.4" is refused here, since catalogers use it to mean one issue and not all of v.3.
    :volumes | :issues_of(_) => read_volume(edit scanner, published, range_start)
  }
}

// Whether a volume comes next, and is marked as one.
fn is_at_volume(scanner: scan.Scanner) -> Bool {
  is_at(scanner, volume_captions) or is_at_volume_and_issue(scanner)
}

// Returns the number that comes next, unless it has a caption before it or a colon after it.
fn bare_number_at(scanner: scan.Scanner) -> Text? {
  var ahead = copy scanner
  written = ahead.eat_word(digits)
  if written.is_empty() or is_at_volume_and_issue(scanner) { none } else { written }
}

// Whether something like "4:6" or "4(1991):6" comes next.
fn is_at_volume_and_issue(scanner: scan.Scanner) -> Bool {
  var ahead = copy scanner
  if ahead.eat_word(digits).is_empty() { return false }
  if ahead.eat_token("(") {
    _ = ahead.eat_until(')')
    _ = ahead.eat(")")
  }

  ahead.eat_token(":")
}

// A volume as it's written, such as "3" or "3/4 (1990)". `second` is the number after its slash.
type WrittenVolume { first: u32, second: u32?, date: Text? }

inline fn WrittenVolume.last(self) -> u32 { @second else @first }

// Reads a volume from its number on, with any issue that follows.
fn read_volume(
  edit scanner: scan.Scanner,
  published: read Numbering?,
  range_start: Point?,
) -> Range {
  (first, second) = read_combined(edit scanner, "a volume number")
  written = WrittenVolume { first, second, date: read_date(edit scanner) }
  has_extra = is_at_extra(scanner)
  if first == written.last() and not has_extra and eat_before_issue(edit scanner) {
    // The years aren't needed, but this refuses a date that has anything else.
    _ = written.years(may_end_short: false)
    return read_issue(edit scanner, first)
  }

  written.check_whole(range_start, has_extra, published)
  range_of(Point { volume: first, issue: none }, Point { volume: written.last(), issue: none })
}

// Refuses a volume that no issue follows, unless it surely means all that it seems to.
inline fn WrittenVolume.check_whole(
  self,
  range_start: Point?,
  has_extra: Bool,
  published: read Numbering?,
) {
  years = @years(may_end_short: @ends_several(range_start))
  known = published else return

  // An index may pass over a skipped volume. For anything else this comes first, since the advice
  // on a citation would lead to a range that's refused too.
  if not has_extra { @check_none_skipped(known) }

  // "v.147(1990)" and "v.3/7" are also ways to cite one issue.
  for year in years { @check_not_an_issue(year, known) }
  if @second is some(number) { @check_not_an_issue(number, known) }
}

// Whether it's the last of several whole volumes.
inline fn WrittenVolume.ends_several(self, range_start: Point?) -> Bool {
  @first < @last() or (range_start is some(start) and start.issue is none and start.volume < @first)
}

// Returns the years in its date, if it has one. That may have nothing else, since "v.5(3)" is one
// issue and "v.5 (1990:Jan.-June)" is half a volume.
inline fn WrittenVolume.years(self, may_end_short: Bool) -> List<u32> {
  date = @date else return []
  years_in(date)
    else (if may_end_short { years_with_short_end(date) } else { none })
    else fail Unreadable {
      message: "({date}) isn't a year or a range of years, such as 1990, 1990/91 or 1990-1992",
    }
}

inline fn WrittenVolume.check_none_skipped(self, published: Numbering) {
  if published.first_skipped(@first, @last()) is some(volume) {
    fail Unreadable { message: NumberingError.skipped(volume).message() }
  }
}

inline fn WrittenVolume.check_not_an_issue(self, number: u32, published: Numbering) {
  for volume in [@first, @last()] {
    if published.has_issue(volume, number) {
      fail Unreadable {
        message: "{number} could be an issue of v.{volume}, so write v.{volume}:no.{number} "
          + "if it is, or else the volumes alone, as in v.3 or v.3-4",
      }
    }
  }
}

// Eats a colon, a caption or both.
inline fn eat_before_issue(edit scanner: scan.Scanner) -> Bool {
  has_colon = scanner.eat_token(":")
  eat_issue_caption(edit scanner) or has_colon
}

fn read_issue(edit scanner: scan.Scanner, volume: Int) -> Range {
  (first, second) = read_combined(edit scanner, "an issue number")
  skip_issue_date(edit scanner)
  range_of(Point { volume, issue: first }, Point { volume, issue: second else first })
}

inline fn skip_issue_date(edit scanner: scan.Scanner) {
  if read_date(edit scanner) is some(date) and not is_issue_date(date) {
    fail Unreadable { message: "({date}) isn't a date" }
  }
}

fn read_combined(edit scanner: scan.Scanner, what: Str) -> (u32, u32?) {
  first = read_number(edit scanner, what)
  if not scanner.eat_token("/") { return (first, none) }

  last = read_number(edit scanner, what)
  if Int(last) - first >= longest_combined {
    fail Unreadable {
      message: "{first}/{last} joins more than {longest_combined} issues or volumes, so use a "
        + "hyphen if the whole run is meant, as in {first}-{last}",
    }
  }

  (first, last)
}

fn read_number(edit scanner: scan.Scanner, what: Str) -> u32 {
  written = scanner.eat_word(digits)
  if written.is_empty() { fail expected(scanner, what) }
  if written.to_int() is some(wide) and u32.of(wide) is some(number) { return number }
  fail Unreadable { message: "{written} is too large for {what}" }
}

fn eat_issue_caption(edit scanner: scan.Scanner) -> Bool {
  eat_caption(edit scanner, issue_captions)
}

inline fn is_at(scanner: scan.Scanner, captions: [Text]) -> Bool {
  var ahead = copy scanner
  eat_caption(edit ahead, captions)
}

inline fn eat_caption(edit scanner: scan.Scanner, spellings: [Text]) -> Bool {
  next = scanner.skip_to_token()
  for spelling in spellings {
    if next == spelling[0] and scanner.eat_keyword(spelling, letters) {
      _ = scanner.eat(".")
      return true
    }
  }

  false
}

// Returns what's in the parentheses, if they come next and aren't a note of what's lacking.
inline fn read_date(edit scanner: scan.Scanner) -> Text? {
  if is_at_lacks(scanner) or not scanner.eat_token("(") { return none }

  date: Text = scanner.eat_until(')')
  if not scanner.eat(")") { fail expected(scanner, "a closing parenthesis") }
  date
}

fn expected(scanner: scan.Scanner, what: Str) -> Unreadable {
  rest = scanner.rest.trim()
  place = if rest.is_empty() { "the end" } else { "\"{rest}\"" }
  Unreadable { message: "expected {what} at {place}" }
}
