// What a usual row has to say.
part of rows

spec fn is_name_of(name: [u8], number: Int, titles: Titles) -> Bool {
  0 <= number < titles.journals.size and name == titles.journals[number].name and not name.has('"')
}

spec fn Row.is_named(self, text: [u8], ends: [u16], column: Size) -> Bool {
  @before <= ends.size and @name == inside_of(text, ends[@before..], column)
}

spec fn inside_of(text: [u8], ends: [u16], column: Int) -> Cell {
  if not (0 <= column < ends.size - 1) { return Cell { start: 0, end: 0 } }
  quotes = Int(text.get(ends[column] + 1) == '"')
  Cell { start: ends[column] + 1 + quotes, end: max(ends[column + 1] - quotes, 0) }
}

spec fn is_title_of(title: u32?, text: [u8], cell: Cell, titles: Titles) -> Bool {
  if title is some(number) {
    cell.start <= cell.end <= text.size and is_name_of(text[cell.start..cell.end], number, titles)
  }
}

// Whether the volume has the barcode, the grade, the width and the mark that the row's cells give.
spec fn is_read_from(volume: Facts, text: [u8], ends: [u16], columns: Columns) -> Bool {
  (barcode, width) = (inside_of(text, ends, columns.barcode), inside_of(text, ends, columns.width))
  barcode.start <= barcode.end <= text.size
    and volume.barcode == text[barcode.start..barcode.end]
    and barcodes.is_simple_text(volume.barcode)
    and says(text, inside_of(text, ends, columns.condition), volume.grade.name)
    and width.start <= width.end <= text.size
    and is_width(text[width.start..width.end], volume.tenths)
    and volume.must_stay
      == (columns.keep is some(column) and says(text, inside_of(text, ends, column), "yes"))
}

// Whether the cell has just this word, in any case.
spec fn says(text: [u8], cell: Cell, word: [u8]) -> Bool {
  cell.start + word.size == cell.end <= text.size
    and every at, letter in word { text[cell.start + at].lower_ascii() == letter }
}

spec fn is_width(written: [u8], tenths: Int) -> Bool {
  (tenths % 10 == 0 and is_numeral(written, tenths / 10))
    or (written.size > 2
      and is_numeral(written[..written.size - 2], tenths / 10)
      and written[written.size - 2..] == ['.', u8('0' + tenths.floor_mod(10))])
}
