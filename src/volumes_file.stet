// The general reader of the volumes file, which has a row for each bound volume.
import unicode
import ./barcodes
import ./cell_checks {
  Barcode, read_barcode, read_branch, read_grade, read_keep, read_statement, read_title, read_width,
}
import ./depot { Packer, Piece }
import ./full_numbering { ExtraError, FullNumbering }
import ./numbering { NumberingError, Span }
import ./records { BadRow, Header, Headings, cell, each_row }
import ./spelling
import ./titles_file { Titles }
import ./volume { Volume }

pub const volume_headings = Headings {
  required: ["barcode", "title", "holdings", "condition", "width_mm"],
  optional: ["branch", "keep"],
}

// Where the volumes file has each of its columns.
pub data Columns {
  barcode: Size,
  title: Size,
  holdings: Size,
  condition: Size,
  width: Size,
  branch: Size?,
  keep: Size?,
}

pub fn Columns.of(header: Header) -> Columns {
  keep = header.optional_column("keep")
  if keep is none { check_nothing_like_keep(header.written) }

  Columns {
    barcode: header.required_column("barcode"),
    title: header.required_column("title"),
    holdings: header.required_column("holdings"),
    condition: header.required_column("condition"),
    width: header.required_column("width_mm"),
    branch: header.optional_column("branch"),
    keep,
  }
}

// An unknown column is ignored, so a book that's marked under "Keep?" could be withdrawn.
fn check_nothing_like_keep(headings: [Text]) {
  similar = headings.filter(each => looks_like_keep(each)).map(each => unicode.trim(each))
  if not similar.is_empty() {
    fail BadRow {
      message: "marks under {similar.join(" or ")} would be ignored, so name that column keep, "
        + "or add a keep column if it means something else",
    }
  }
}

fn looks_like_keep(heading: Str) -> Bool {
  key = spelling.key(heading)
  key.contains("keep") or key.contains("retain")
}

const rows_per_piece = 16_384

// Reads any volumes file, a row at a time. The module pieces is much faster, but can't say what's
// wrong with one.
pub fn read_volumes(text: Str, titles: Titles) -> List<Piece> {
  var pieces = List<Piece>(), packer = Packer(titles.journals.size)
  var barcode_lines = Map<Text, Size>()
  each_row(text, volume_headings, Columns.of, (row, columns) => {
    barcode = read_barcode(cell(row.cells, columns.barcode))
    first_line = barcode_lines.get_or_insert(barcodes.key(barcode.text), row.line)
    if first_line != row.line {
      fail BadRow { message: "barcode: {barcode.text} is already on line {first_line}" }
    }

    _ = add_volume(edit packer, barcode, row.cells, columns, titles)
    if packer.count() == rows_per_piece {
      pieces.push(replace(edit packer, Packer(titles.journals.size)).finish())
    }
  })

  pieces.push(packer.finish())
  pieces
}

// Checks the rest of a row, and returns the barcode's fingerprint. It's up to the caller to see
// that the barcode is new.
pub fn add_volume(
  edit packer: Packer,
  barcode: Barcode,
  row: [Text],
  columns: Columns,
  titles: Titles,
) -> u64 {
  claim if fails { packer.listed() == old packer.listed() }
  claim if succeeds {
    packer.listed().last() is some(added)
      and packer.listed() == old packer.listed() + [added]
      and (not added.has_simple_barcode or barcodes.is_simple_text(added.barcode))
      and result == barcodes.fingerprint_of(added.barcode)
  }

  name = read_title(cell(row, columns.title))
  title = titles.find(name) else fail BadRow { message: "title: {name} isn't in the titles file" }
  issues = read_holdings(cell(row, columns.holdings), titles.journals[title].numbering)
  grade = read_grade(cell(row, columns.condition))
  width = read_width(cell(row, columns.width))
  must_stay = read_keep(cell(row, columns.keep))
  branch = packer.branch_number(read_branch(cell(row, columns.branch)))

  bytes = barcode.text.bytes
  has_simple_barcode =
    barcodes.is_simple(concat([bytes, [0; barcodes.longest_simple]]), 0, bytes.size)

  // allow(slow-guard): a volume has few spans.
  packer.add(title, Volume {
    barcode: bytes,
    branch,
    issues,
    grade,
    width,
    must_stay,
    has_simple_barcode,
  })

  barcodes.fingerprint(bytes, has_simple_barcode)
}

fn read_holdings(text: Str, published: FullNumbering) -> List<Span> {
  stated = read_statement(text, "holdings", published.ordinary)
  published.expand(stated) catch failure {
    message = match failure {
      NumberingError(e) => e.message()
      ExtraError(e) => e.message()
    }

    fail BadRow { message: "holdings: {message}" }
  }
}
