// Reads the volumes file in pieces, on all cores, without holding all of it.
//
// This only succeeds with a file that has nothing wrong with it. At the first doubt it gives up,
// and leaves it to the module volumes_file to say what's wrong and on which lines.
import cores
import csv
import io
import ./barcodes { Hashes }
import ./cells { buffer_size, largest_block }
import ./depot { Piece, listed_in }
import ./ditto
import ./records
import ./rows { RowReader, TitleIndex, fingerprints }
import ./titles_file { Titles }
import ./volumes_file { Columns, volume_headings }

pub type Source = file(read io.File) | memory([u8])

fn Source.read_at(self, at: Size, edit buffer: [u8]) -> Size {
  match self {
    :file(file) => file.read_at(at, edit buffer)
    :memory(bytes) => {
      part = bytes[min(at, bytes.size)..].first_items(buffer.size)
      buffer[..part.size].copy_from(part)
      part.size
    }
  }
}

// Tests use smaller sizes.
pub data Sizes { piece: Size = 1 << 20, block: Size = largest_block }
  where piece > 0 and block <= largest_block

type Layout { separator: u8, columns: Columns, column_count: Size, header_size: Size }

// The rows at `start..end` in the file.
type Part { start: Size, end: Size, piece: Piece, hashes: Hashes }
  claim @hashes.given == fingerprints(@piece.listed())

pub fn read_all(
  source: Source,
  size: Size,
  titles: Titles,
  sizes: Sizes = Sizes {},
) -> List<Piece>? {
  // No copy is counted twice.
  claim if succeeds and result is some(found) {
    every hashed: u64 { fingerprints(listed_in(found)).count_of(hashed) <= 1 }
  }

  layout = try read_layout(source)
  index = TitleIndex(titles)
  limits = List<Size>.filled_by(size.ceil_div(sizes.piece), at => (at + 1) * sizes.piece)

  // Each piece supposes that its first line break ends a row. If that was inside a quoted cell, the
  // piece before it ends somewhere else, and it's read again from there.
  guesses = cores.map(limits, limit => {
    start = if limit - sizes.piece <= layout.header_size {
      layout.header_size
    } else {
      try next_line(source, limit - sizes.piece)
    }

    read_part(source, start, limit, layout, index, sizes.block)
  })

  var pieces = List<Piece>(), hashes = List<Hashes>(), end = layout.header_size
  for at, guess in take guesses {
    invariant every hashed: u64 {
      hashes.sum(each => each.given.count_of(hashed))
        == fingerprints(listed_in(pieces)).count_of(hashed)
    }

    part = match take guess {
      some(guessed) if guessed.start == end => guessed
      else => try read_part(source, end, limits[at], layout, index, sizes.block)
    }

    end = part.end
    pieces.push(take part.piece)
    hashes.push(take part.hashes)
  }

  if barcodes.are_surely_distinct(hashes) { pieces } else { none }
}

// Returns none unless the first line is a good header.
fn read_layout(source: Source) -> Layout? {
  var buffer = List.filled(largest_block, u8(0))
  count = source.read_at(0, edit buffer)
  header_size = 1 + try buffer[..count].find('\n')
  line = try buffer[..header_size].utf8()

  separator = records.separator_of(line, volume_headings)
  if ditto.first_mark(line, separator) is not none { return none }

  var reader = csv.reader(line, separator)
  header = records.read_header(edit reader, volume_headings) catch _ { return none }
  columns = Columns.of(header) catch _ { return none }
  Layout { separator, columns, column_count: header.column_count(), header_size }
}

// Returns where the first line starts that's at `from` or after it, if that's nearby.
fn next_line(source: Source, from: Size) -> Size? {
  var buffer = [u8(0); 4096]
  count = source.read_at(from - 1, edit buffer)
  from + try buffer[..count].find('\n')
}

// Reads the rows from `start` on that begin before `limit`.
fn read_part(
  source: Source,
  start: Size,
  limit: Size,
  layout: Layout,
  index: TitleIndex,
  block_size: Size,
) -> Part? {
  var reader = RowReader(layout.columns, layout.column_count, index, max(limit - start, 0) / 64)
  var text = List.filled(buffer_size, u8(0)), at = start
  var ends = List.filled(buffer_size, u16(0))
  while at < limit {
    // A block starts with the line feed before its first row, so that every cell follows an end.
    var size = source.read_at(at - 1, edit text[..block_size])
    if size <= 1 { break }

    // The file's last row needn't have a line ending.
    is_last = size < block_size
    if is_last and text[size - 1] != '\n' {
      if text[size - 1] == '\r' { return none }
      text[size] = '\n'
      size += 1
    }

    counts = try cells.find_ends(text, size, layout.separator, edit ends)
    used = try reader.read_rows(text, ends[..counts.ends], counts.line_ends, limit - at)
    if used == 0 { return none }
    rows_text = try text[..used].utf8()
    if counts.has_quoted_break
        and ends[..counts.ends].any(
          end => ditto.is_mark(rows_text, Int(end) + 1, layout.separator)
        ) {
      return none
    }

    at += used
  }

  Part { start, end: at, piece: reader.packer.finish(), hashes: Hashes(reader.hashes) }
}
