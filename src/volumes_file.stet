// The general reader of the volumes file, which has a row for each bound volume.
import unicode
import ./barcodes
import ./cell_checks { checked_barcode, filled, read_statement, read_width, written_out }
import ./depot { Packer, Piece }
import ./full_numbering { ExtraError }
import ./numbering
import ./records { BadRow, Header, Headings, cell, each_row }
import ./spelling
import ./titles_file { Titles }
import ./volume { Grade, Volume }

pub const volume_headings = Headings {
  required: ["barcode", "title", "holdings", "condition", "width_mm"],
  optional: ["branch", "keep"],
}

// Where the volumes file has each of its columns.
pub data Columns {
  barcode: Size,
  title: Size,
  holdings: Size,
  condition: Size,
  width: Size,
  branch: Size?,
  keep: Size?,
}

pub fn Columns.of(header: Header) -> Columns {
  keep = header.optional_column("keep")
  if keep is none { check_nothing_like_keep(header.written) }

  Columns {
    barcode: header.required_column("barcode"),
    title: header.required_column("title"),
    holdings: header.required_column("holdings"),
    condition: header.required_column("condition"),
    width: header.required_column("width_mm"),
    branch: header.optional_column("branch"),
    keep,
  }
}

// An unknown column is ignored, so a book that's marked under "Keep?" could be withdrawn.
fn check_nothing_like_keep(headings: [Text]) {
  similar = headings.filter(each => looks_like_keep(each)).map(each => unicode.trim(each))
  if not similar.is_empty() {
    fail BadRow {
      message: "marks under {similar.join(" or ")} would be ignored, so name that column keep, "
        + "or add a keep column if it means something else",
    }
  }
}

fn looks_like_keep(heading: Str) -> Bool {
  key = spelling.key(heading)
  key.contains("keep") or key.contains("retain")
}

const rows_per_piece = 16_384

// Reads any volumes file, a row at a time. The module pieces is much faster, but can't say what's
// wrong with one.
pub fn read_volumes(text: Str, titles: Titles) -> List<Piece> {
  var pieces = List<Piece>(), packer = Packer(titles.journals.size)
  var barcode_lines = Map<Text, Size>()
  each_row(text, volume_headings, Columns.of, (line, row, columns) => {
    barcode = checked_barcode(cell(row, columns.barcode))
    first_line = barcode_lines.get_or_insert(barcodes.key(barcode), line)
    if first_line != line {
      fail BadRow { message: "barcode: {barcode} is already on line {first_line}" }
    }

    _ = add_volume(edit packer, row, columns, titles)
    if packer.count() == rows_per_piece {
      pieces.push(replace(edit packer, Packer(titles.journals.size)).finish())
    }
  })

  pieces.push(packer.finish())
  pieces
}

// Checks all of a row, except that its barcode is new, and returns the barcode's fingerprint.
pub fn add_volume(edit packer: Packer, row: [Text], columns: Columns, titles: Titles) -> u64 {
  claim if fails { packer.listed() == old packer.listed() }
  claim if succeeds {
    packer.listed().last() is some(added)
      and packer.listed() == old packer.listed() + [added]
      and (not added.has_simple_barcode or barcodes.is_simple_text(added.barcode))
      and result == barcodes.fingerprint_of(added.barcode)
  }

  barcode = checked_barcode(cell(row, columns.barcode))
  name = filled(written_out(cell(row, columns.title), "title"), "title")
  title = titles.find(name) else fail BadRow { message: "title: {name} isn't in the titles file" }

  published = titles.journals[title].numbering
  stated = read_statement(cell(row, columns.holdings), "holdings", published.ordinary)
  issues = published.expand(stated) catch failure {
    message = match failure {
      numbering.NumberingError(e) => e.message()
      ExtraError(e) => e.message()
    }

    fail BadRow { message: "holdings: {message}" }
  }

  grade = Grade.from_name(cell(row, columns.condition).lower_ascii())
    else fail BadRow { message: "condition: expected excellent, good, fair or poor" }
  width = read_width(cell(row, columns.width))
    else fail BadRow { message: "width_mm: expected a width above 0, such as 42 or 42.5" }
  must_stay = match cell(row, columns.keep).lower_ascii() {
    "yes" => true
    "no" | "" => false
    else => fail BadRow { message: "keep: expected yes, no or nothing" }
  }

  branch = packer.branch_number(written_out(cell(row, columns.branch), "branch"))
  has_simple_barcode =
    barcodes.is_simple(concat([barcode, [0; barcodes.longest_simple]]), 0, barcode.size)

  // allow(slow-guard): a volume has few spans.
  packer.add(title, Volume {
    barcode: barcode.bytes,
    branch,
    issues,
    grade,
    width,
    must_stay,
    has_simple_barcode,
  })

  barcodes.fingerprint(barcode.bytes, has_simple_barcode)
}
