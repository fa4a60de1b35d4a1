// Reads the titles file, which says what each journal published.
import unicode
import ./cell_checks { read_partner_copies, read_statement, read_title }
import ./full_numbering { Builder, ExtraError, FullNumbering }
import ./holdings { Extra, Range, Series, no_volume }
import ./numbering { Numbering, Pattern }
import ./records { BadRecords, BadRow, Header, Headings, Problem, cell, each_row }
import ./statement
import ./volume { Journal, PartnerCopies }

const title_headings = Headings {
  required: ["title", "volumes", "issues"],
  optional: ["partner_copies"],
}

// Where the titles file has each of its columns.
type Columns { title: Size, volumes: Size, issues: Size, partner_copies: Size? }

fn Columns.of(header: Header) -> Columns {
  Columns {
    title: header.required_column("title"),
    volumes: header.required_column("volumes"),
    issues: header.required_column("issues"),
    partner_copies: header.optional_column("partner_copies"),
  }
}

// What one row of the titles file says was published.
type Published = issues(Pattern) | extras(Extra)

// The rows of the titles file that name one title. Each row of extras has its line, and so does
// each that differs from the first in its partner copies.
type Listing {
  name: Text,
  first_line: Int,
  partner_copies: PartnerCopies,
  differing: List<(Int, PartnerCopies)> = [],
  patterns: List<Pattern> = [],
  extras: List<(Int, Extra)> = [],
}

// `positions` has each journal's position, by the key of its name.
pub type Titles { pub journals: List<Journal>, positions: Map<Text, Size> }

pub fn Titles.find(self, name: Str) -> Size? { @positions.get(unicode.name_key(name)) }

pub fn read_titles(text: Str) -> Titles {
  // Many titles are numbered alike, so each pair of cells is only read once.
  var listings = Map<Text, Listing>(), known = Map<(Text, Text), Published>()
  each_row(text, title_headings, Columns.of, (row, columns) => {
    name = read_title(cell(row.cells, columns.title))
    (volumes, issues) = (cell(row.cells, columns.volumes), cell(row.cells, columns.issues))
    cells: (Text, Text) = (volumes, issues)
    published = known.get_or_insert_by(cells, () => read_published(volumes, issues))
    partner_copies = read_partner_copies(cell(row.cells, columns.partner_copies))
    edit listing = listings.get_or_insert(unicode.name_key(name), Listing {
      name,
      first_line: row.line,
      partner_copies,
    })

    if partner_copies != listing.partner_copies {
      listing.differing.push((row.line, partner_copies))
    }

    match published {
      :issues(pattern) => listing.patterns.push(pattern)
      :extras(extra) => listing.extras.push((row.line, extra))
    }
  })

  var titles = Titles { journals: [], positions: Map() }, problems = List<Problem>()
  for key, listing in listings {
    problems.extend(listing.partner_problems())
    numbered = listing.number(edit problems) else continue
    titles.positions[key] = titles.journals.size
    titles.journals.push(Journal {
      name: listing.name,
      numbering: numbered,
      partner_copies: listing.partner_copies,
    })
  }

  if not problems.is_empty() {
    fail BadRecords { problems: problems.sorted_by(problem => problem.line) }
  }

  titles
}

// Adds what's wrong with the title's rows to `problems`. Returns none if its issues can't be
// numbered.
fn Listing.number(self, edit problems: List<Problem>) -> FullNumbering? {
  if @patterns.is_empty() {
    for (line, extra) in @extras {
      problems.push(@problem(line, ExtraError.no_issues(extra.series.first_volume).message()))
    }

    return none
  }

  var builder = Builder(Numbering(@patterns)) catch e {
    problems.push(@problem(@first_line, e.message()))
    return none
  }

  for (line, extra) in @extras {
    builder.add(extra) catch e { problems.push(@problem(line, e.message())) }
  }

  builder.finish()
}

fn Listing.partner_problems(self) -> List<Problem> {
  @differing.map(((line, copies)) => {
    message = "partner_copies is {copies} here but {@partner_copies} on line {@first_line}, "
      + "so give all of its rows the same number"
    @problem(line, message)
  })
}

fn Listing.problem(self, line: Int, message: Str) -> Problem {
  Problem { line, message: "{@name}: {message}" }
}

fn read_published(volumes: Str, issues: Str) -> Published {
  (first_volume, last_volume) = if volumes.is_empty() {
    (no_volume, no_volume)
  } else {
    read_volume_range(volumes)
  }

  extra = statement.parse_extra(issues) catch e { fail BadRow { message: "issues: {e.message}" } }

  if extra is some((kind, numbers)) {
    if first_volume == no_volume {
      fail BadRow {
        message: "volumes: a supplement or an index needs its volumes, such as v.3 or v.1-10",
      }
    }

    series = Series { kind, first_volume: u32(first_volume), last_volume: u32(last_volume) }
    return :extras(Extra { series, numbers })
  }

  if only_range(issues, "issues") is some(range)
      and range.last.volume == no_volume
      and range.first.issue is some(first_issue)
      and range.last.issue is some(last_issue) {
    return :issues(Pattern { first_volume, last_volume, first_issue, last_issue })
  }

  fail BadRow { message: "issues: expected one range, such as no.1-12" }
}

fn read_volume_range(volumes: Str) -> (Int, Int) {
  if only_range(volumes, "volumes") is some(range)
      and range.first.issue is none
      and range.last.issue is none {
    return (range.first.volume, range.last.volume)
  }

  fail BadRow { message: "volumes: expected one range, such as v.1-20" }
}

// Returns none if the cell has anything besides one range.
fn only_range(text: Str, column: Str) -> Range? {
  stated = read_statement(text, column)
  if stated.parts is [part] and part.lacks.is_empty() and stated.extras.is_empty() {
    part.range
  } else {
    none
  }
}
