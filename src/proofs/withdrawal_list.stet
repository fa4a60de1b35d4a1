// What a row of the withdrawal list has to say.
part of withdrawal_list

// Whether `text` is `before`, and then a row for each withdrawal among the first `count` volumes.
spec fn are_rows_of(
  text: [u8],
  before: [u8],
  planned: Plan,
  name: Name,
  branches: Branches,
  count: Int,
) -> Bool {
  decreases count

  if not (0 < count <= planned.title.volumes.size) { return text == before }
  :withdraw(from, to) = planned.decided.by_volume[count - 1]
    else return are_rows_of(text, before, planned, name, branches, count - 1)
  any start in 0..text.size + 1 {
    are_rows_of(text[..start], before, planned, name, branches, count - 1)
      and is_row_of(
        text[start..],
        planned.title,
        name,
        branches,
        planned.title.volumes[count - 1],
        planned.decided.covers[from..to],
      )
  }
}

spec fn is_row_of(
  row: [u8],
  title: Title,
  name: Name,
  branches: Branches,
  bound: Volume,
  covers: [Size],
) -> Bool {
  opaque
  if bound.branch >= branches.names.size or any cover in covers { cover >= title.volumes.size } {
    return false
  }

  is_writers_row(row, title, name.text, branches.names[bound.branch], bound, covers)
    or (name.forms is some(title_cell)
      and branches.forms[bound.branch] is some(branch_cell)
      and bound.has_simple_barcode
      and every cover in covers { title.volumes[cover].has_simple_barcode }
      and row
        == first_cells(title_cell, bound, branch_cell, title, covers.size > 1)
          + last_cells(bound, title.volumes, covers))
}

spec fn first_cells(
  name: CellForms,
  bound: Volume,
  branch: CellForms,
  title: Title,
  is_quoted: Bool,
) -> [u8] {
  (if is_quoted { name.quoted } else { name.usual })
    + ","
    + cell(bound.barcode, is_quoted)
    + ","
    + (if is_quoted { branch.quoted } else { branch.usual })
    + ","
    + cell(
      title.numbering.statement_of(bound.issues),
      is_quoted or title.numbering.has_comma(bound.issues),
    )
    + ","
}

spec fn last_cells(bound: Volume, volumes: [Volume], covers: [Size]) -> [u8] {
  is_quoted = covers.size > 1
  width = signed_decimal(bound.width.units / 10) + "." + signed_decimal(bound.width.units % 10)
  cell(bound.grade.name, is_quoted)
    + ","
    + cell(width, is_quoted)
    + ","
    + cell(cover_list(volumes, covers), is_quoted)
    + "\n"
}

spec fn cell(text: [u8], is_quoted: Bool) -> [u8] { quote(is_quoted) + text + quote(is_quoted) }

spec fn quote(is_wanted: Bool) -> [u8] {
  if is_wanted { "\"" } else { "" }
}

spec fn cover_list(volumes: [Volume], covers: [Size]) -> [u8] {
  last = covers.last() else return []
  barcode = if last < volumes.size { volumes[last].barcode } else { [] }
  if covers.size == 1 {
    barcode
  } else {
    cover_list(volumes, covers[..covers.size - 1]) + " + " + barcode
  }
}

// The writer may add quotes and apostrophes.
spec fn is_writers_row(
  row: [u8],
  title: Title,
  name: Str,
  branch: Str,
  bound: Volume,
  covers: [Size],
) -> Bool {
  opaque
  any cells: List<Text> {
    are_cells_of(cells, title, name, branch, bound, covers)
      and csv.appends_ignoring_quotes(row, "", csv.join_cells(cells, cells.size, ',') + "\n")
  }
}

spec fn are_cells_of(
  cells: [Text],
  title: Title,
  name: Str,
  branch: Str,
  bound: Volume,
  covers: [Size],
) -> Bool {
  cells.size == 7
    and cells[0] == name
    and cells[1] == barcode_text(bound)
    and cells[2] == branch
    and cells[3] == title.numbering.statement_of(bound.issues)
    and cells[4] == bound.grade.name
    and cells[5] == bound.width.text()
    and any named: List<Text> {
      named.size == covers.size
        and every at, cover in covers {
          cover < title.volumes.size and named[at] == barcode_text(title.volumes[cover])
        }
        and cells[6] == named.join(" + ")
    }
}
