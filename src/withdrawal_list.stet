// The plan as CSV, for a spreadsheet or a catalog.
//
// A row of ordinary cells is written directly, just as the CSV writer would write it. Any other row
// is left to that writer, which keeps a spreadsheet from running a cell as a formula.
import csv
import ./barcodes
import ./output { Output }
import ./plan { Plan }
import ./printing {
  barcode_text, cell_forms, longest_span, new_sheet, printable, put_grade, put_issues,
}
import ./put { Phrases }
import ./volume { Title, Volume }

pub const header = "title,barcode,branch,holdings,condition,width_mm,covered_by\n"

// `cells` has what goes between a barcode and its holdings: two phrases for each branch, of which
// the second is for a row that's all in quotes.
pub type Branches {
  names: List<Text> = [],
  is_ordinary: List<Bool> = [],
  cells: Phrases = Phrases(),
}

pub fn Branches.new(names: [Text]) -> Branches {
  var branches = Branches {}, sheet = new_sheet()
  for name in names {
    forms = cell_forms(edit sheet, printable(name))
    branches.names.push(printable(name))
    branches.is_ordinary.push(forms is not none)
    branches.cells.add(",{forms?.usual else ""},\"")
    branches.cells.add("\",{forms?.quoted else ""},\"")
  }

  branches
}

pub simd fn add_rows(edit out: Output, planned: Plan, branches: Branches) {
  title = planned.title
  name = printable(title.name)
  var sheet = new_sheet(), openings = Phrases(), at = out.size
  forms = cell_forms(edit sheet, name)
  openings.add("{forms?.usual else ""},")
  openings.add("{forms?.quoted else ""},\"")

  are_all_simple = title.volumes.all(bound => bound.has_simple_barcode)
  for number, bound in title.volumes {
    if title.volumes.get(number + 16) is some(later) { later.barcode.prefetch(0) }
    covers = planned.decided.covers_of(number) else continue
    is_ordinary = forms is not none
      and bound.width.units / 10 < put.small_numbers
      and branches.is_ordinary[bound.branch]
      and (are_all_simple
        or (bound.has_simple_barcode
          and covers.all(cover => title.volumes[cover].has_simple_barcode)))
    if not is_ordinary {
      out.size = at
      out.add(any_row(edit sheet, name, title, bound, branches.names[bound.branch], covers))
      at = out.size
      continue
    }

    // The + between covers makes the writer put every cell in quotes.
    is_quoted = covers.size > 1
    branch = 2 * Int(bound.branch) + Int(is_quoted)
    at = out.make_room(
      at,
      openings.size_of(1)
        + branches.cells.size_of(branch)
        + longest_span * bound.issues.size
        + (barcodes.longest_simple + 3) * (covers.size + 1)
        + 64
        + put.padding,
    )

    edit row = out.block[..]
    at = put.bytes(edit row, openings.put(edit row, at, Int(is_quoted)), bound.barcode)
    is_holdings_quoted = is_quoted | (bound.issues.size > 1)
    at = branches.cells.put(edit row, at, branch) - Int(not is_holdings_quoted)
    at = put_issues(edit row, at, title.numbering, bound.issues)
    at = put_grade(edit row, put_comma(edit row, at, is_holdings_quoted, is_quoted), bound.grade)
    at = put_comma(edit row, at, is_quoted, is_quoted)
    at += put.digits(edit row, at, bound.width.units / 10)
    row.store_le16(at, u16('.' + (('0' + bound.width.units % 10) << 8)))
    at = put_comma(edit row, at + 2, is_quoted, is_quoted)
    for cover in covers {
      at = put.short(edit row, put.bytes(edit row, at, title.volumes[cover].barcode), " + ")
    }

    at = put.short(edit row, put_quote(edit row, at - 3, is_quoted), "\n")
  }

  out.size = at
}

inline fn put_quote(edit out: [u8], at: Size, is_wanted: Bool) -> Size {
  out[at] = '"'
  at + Int(is_wanted)
}

inline fn put_comma(edit out: [u8], start: Size, closes_quotes: Bool, opens_quotes: Bool) -> Size {
  at = put_quote(edit out, start, closes_quotes)
  out[at] = ','
  put_quote(edit out, at + 1, opens_quotes)
}

fn any_row(
  edit sheet: csv.Writer,
  name: Str,
  title: Title,
  bound: Volume,
  branch: Str,
  covers: [Size],
) -> Text {
  sheet.write_row([
    name,
    barcode_text(bound),
    branch,
    title.numbering.describe(bound.issues),
    "{bound.grade}",
    bound.width.text(),
    covers.map(cover => barcode_text(title.volumes[cover])).join(" + "),
  ])

  sheet.take_text()
}
