// The plan as CSV, for a spreadsheet or a catalog.
//
// A row of ordinary cells is written directly, just as the CSV writer would write it. Any other row
// is left to that writer, which keeps a spreadsheet from running a cell as a formula.
part proofs/withdrawal_list

import csv
import ./barcodes
import ./output { Output }
import ./plan { Plan }
import ./printing {
  CellForms, barcode_text, cell_forms, is_blank_sheet, longest_range, new_sheet, printable,
  put_grade, put_issues,
}
import ./put { Phrases, wrote }
import ./volume { Title, Volume }

pub const header = "title,barcode,branch,holdings,condition,width_mm,covered_by\n"

// `cells` has what goes between a barcode and its holdings: two phrases for each branch, of which
// the second is for a row that's all in quotes.
pub type Branches {
  names: List<Text> = [],
  forms: List<CellForms?> = [],
  cells: Phrases = Phrases(),
}
  claim @forms.size == @names.size and @cells.texts().size == 2 * @names.size
  claim every at, each in @forms {
    if each is some(forms) {
      @cells.texts()[2 * at] == "," + forms.usual + ",\""
        and @cells.texts()[2 * at + 1] == "\"," + forms.quoted + ",\""
    }
  }

pub fn Branches.new(names: [Text]) -> Branches {
  claim result.names.size == names.size
  claim every at, name in names { result.names[at] == printable(name) }

  var branches = Branches {}
  for name in names { branches.add(printable(name)) }
  branches
}

fn Branches.add(edit self, name: Str) {
  forms = cell_forms(name)
  @names.push(name)
  @cells.add(",{forms?.usual else ""},\"")
  @cells.add("\",{forms?.quoted else ""},\"")
  @forms.push(forms)
}

// A title's name. If it's ordinary, `openings` has what goes before a barcode, as with a branch.
type Name { text: Text, forms: CellForms?, openings: Phrases }
  claim @openings.texts().size == 2
  claim if @forms is some(forms) {
    @openings.texts()[0] == forms.usual + "," and @openings.texts()[1] == forms.quoted + ",\""
  }

fn Name.of(title: Title) -> Name {
  text = printable(title.name)
  forms = cell_forms(text)
  var openings = Phrases()
  openings.add("{forms?.usual else ""},")
  openings.add("{forms?.quoted else ""},\"")
  Name { text, forms, openings }
}

pub fn add_rows(edit out: Output, planned: Plan, branches: Branches) {
  claim are_rows_of(
    out.text(),
    old out.text(),
    planned,
    Name.of(planned.title),
    branches,
    planned.title.volumes.size,
  )

  add_named_rows(edit out, planned, Name.of(planned.title), branches)
}

simd fn add_named_rows(edit out: Output, planned: Plan, name: Name, branches: Branches) {
  claim are_rows_of(out.text(), old out.text(), planned, name, branches, planned.title.volumes.size)

  title = planned.title
  var sheet = new_sheet(), at = out.size
  are_all_simple = title.volumes.all(bound => bound.has_simple_barcode)
  for number, bound in title.volumes {
    invariant are_rows_of(out.text_to(at), old out.text(), planned, name, branches, number)

    if title.volumes.get(number + 16) is some(later) { later.barcode.prefetch(0) }
    covers = planned.decided.covers_of(number) else continue
    proof plan.withdrawal_names_a_cover(planned, number)
    spec before = out.text_to(at)

    is_ordinary = name.forms is not none
      and bound.width.units / 10 < put.small_numbers
      and branches.forms[bound.branch] is not none
      and (are_all_simple
        or (bound.has_simple_barcode
          and covers.all(cover => title.volumes[cover].has_simple_barcode)))
    if is_ordinary {
      at = add_ordinary_row(edit out, at, title, name, branches, bound, covers)
    } else {
      out.size = at
      out.add(any_row(edit sheet, title, name.text, branches.names[bound.branch], bound, covers))
      at = out.size
    }

    prove is_row_of(out.text_to(at)[before.size..], title, name, branches, bound, covers)
  }

  out.size = at
}

inline fn add_ordinary_row(
  edit out: Output,
  start: Size,
  title: Title,
  name: Name,
  branches: Branches,
  bound: Volume,
  covers: [Size],
) -> Size {
  proved require not covers.is_empty(), bound.branch < branches.forms.size
  claim if name.forms is some(title_cell) and branches.forms[bound.branch] is some(branch_cell) {
    out.text_to(result)
      == (old out).text_to(start) + (
        first_cells(title_cell, bound, branch_cell, title, covers.size > 1)
          + last_cells(bound, title.volumes, covers)
      )
  }

  // The + between covers makes the writer put every cell in quotes.
  is_quoted = covers.size > 1
  var at = out.make_room(
    start,
    name.openings.size_of(1)
      + branches.cells.size_of(2 * Int(bound.branch) + Int(is_quoted))
      + longest_range * title.numbering.count_parts(bound.issues)
      + (barcodes.longest_simple + 3) * (covers.size + 1)
      + 64
      + put.padding,
  )

  edit row = out.block[..]
  at = put_first_cells(edit row, at, title, name, branches, bound, is_quoted)
  put_last_cells(edit row, at, bound, title.volumes, covers)
}

inline fn put_first_cells(
  edit row: [u8],
  start: Size,
  title: Title,
  name: Name,
  branches: Branches,
  bound: Volume,
  is_quoted: Bool,
) -> Size {
  proved require bound.branch < branches.forms.size
  claim if name.forms is some(title_cell) and branches.forms[bound.branch] is some(branch_cell) {
    wrote(
      old row,
      row,
      start,
      result,
      first_cells(title_cell, bound, branch_cell, title, is_quoted),
    )
  }

  var at = put.bytes(edit row, name.openings.put(edit row, start, Int(is_quoted)), bound.barcode)
  is_holdings_quoted = is_quoted | (title.numbering.count_parts(bound.issues) > 1)
  at = branches.cells.put(edit row, at, 2 * Int(bound.branch) + Int(is_quoted))
    - Int(not is_holdings_quoted)
  at = put_issues(edit row, at, title.numbering, bound.issues)
  put.short(edit row, put_quote(edit row, at, is_holdings_quoted), ",")
}

inline fn put_last_cells(
  edit row: [u8],
  start: Size,
  bound: Volume,
  volumes: [Volume],
  covers: [Size],
) -> Size {
  proved require not covers.is_empty()
  claim wrote(old row, row, start, result, last_cells(bound, volumes, covers))

  is_quoted = covers.size > 1
  var at = put_grade(edit row, put_quote(edit row, start, is_quoted), bound.grade)
  at = put_tenths(edit row, put_comma(edit row, at, is_quoted), bound.width.units)
  at = put_covers(edit row, put_comma(edit row, at, is_quoted), volumes, covers)
  put.short(edit row, put_quote(edit row, at, is_quoted), "\n")
}

inline fn put_tenths(edit row: [u8], start: Size, tenths: Size) -> Size {
  claim wrote(
    old row,
    row,
    start,
    result,
    signed_decimal(tenths / 10) + "." + signed_decimal(tenths % 10),
  )

  at = start + put.digits(edit row, start, tenths / 10)
  row.store_le16(at, u16('.' + (('0' + tenths % 10) << 8)))
  at + 2
}

inline fn put_covers(edit row: [u8], start: Size, volumes: [Volume], covers: [Size]) -> Size {
  proved require not covers.is_empty()
  claim wrote(old row, row, start, result, cover_list(volumes, covers))

  var at = start
  for number, cover in covers {
    invariant if number > 0 {
      wrote(old row, row, start, at, cover_list(volumes, covers[..number]) + " + ")
    } else {
      row == old row and at == start
    }

    at = put.short(edit row, put.bytes(edit row, at, volumes[cover].barcode), " + ")
  }

  at - 3
}

inline fn put_quote(edit out: [u8], at: Size, is_wanted: Bool) -> Size {
  claim wrote(old out, out, at, result, quote(is_wanted))

  out[at] = '"'
  at + Int(is_wanted)
}

inline fn put_comma(edit out: [u8], start: Size, is_quoted: Bool) -> Size {
  claim wrote(old out, out, start, result, quote(is_quoted) + "," + quote(is_quoted))

  at = put_quote(edit out, start, is_quoted)
  out[at] = ','
  put_quote(edit out, at + 1, is_quoted)
}

fn any_row(
  edit sheet: csv.Writer,
  title: Title,
  name: Str,
  branch: Str,
  bound: Volume,
  covers: [Size],
) -> Text {
  proved require is_blank_sheet(sheet)
  claim is_blank_sheet(sheet) and is_writers_row(result, title, name, branch, bound, covers)

  named = covers.map(cover => barcode_text(title.volumes[cover]))
  cells: List<Text> = [
    name,
    barcode_text(bound),
    branch,
    title.numbering.describe(bound.issues),
    bound.grade.name,
    bound.width.text(),
    named.join(" + "),
  ]

  sheet.write_row(cells)
  sheet.take_text()
}
