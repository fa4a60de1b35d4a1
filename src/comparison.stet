// The CSV rows for the pairs of a title's volumes that share issues.
part proofs/comparison

import ./barcodes { longest_simple }
import ./issue_masks { IssueMasks }
import ./numbering { Span, are_apart }
import ./output { Output }
import ./overlap { Overlap, Relation, issues_in, relation_of, shared_by }
import ./printing { barcode_text, cell_forms, new_sheet, printable }
import ./put { spells, word_for, wrote }
import ./short_masks { ShortMasks, reach }
import ./volume { Title }

pub const header = "title,volume,relation,other,shared,volume_issues,other_issues\n"

// Some consecutive volumes, whose pairs with later ones take about `size` bytes at most.
pub data Stretch { start: Size, end: Size, size: Int }

// All that's needed to write a title's rows, which can be done a stretch at a time.
pub type Comparison { masks: Masks, cells: Cells, pub readonly stretches: List<Stretch> }
  claim @cells.barcodes().size == @masks.holdings().size

type Masks = short(ShortMasks) | any_length(IssueMasks)

// Ordinary cells are as the CSV writer writes them, and the name has its comma. Others go through
// it.
type Cells = ordinary(name: Text, barcodes: List<Cell>) | other(name: Text, barcodes: List<Text>)

type Cell { bytes: [u8; longest_simple], size: u8 where it <= longest_simple }

// A stretch ends once its rows might take `stretch_size` bytes.
pub fn Comparison.new(title: Title, stretch_size: Int) -> Comparison {
  claim result.subject().holdings == title.volumes.map(bound => bound.issues)
  claim result.cells.are_for(title) and are_end_to_end(result.stretches, title.volumes.size)

  found: Masks = if ShortMasks.of(title.volumes) is some(short) {
    :short(short)
  } else {
    :any_length(IssueMasks(title.volumes))
  }

  var stretches = List<Stretch>(), start: Size = 0, size = 0
  for at, bound in title.volumes {
    invariant are_end_to_end(stretches, start) and start <= at
    invariant at < title.volumes.size or start == at

    rows = match found {
      :short(masks) => masks.most_later_overlaps(at)
      :any_length(masks) => masks.most_overlaps(at)
    }

    size += rows * (title.name.size + 2 * bound.barcode.size + 20)
    if size >= stretch_size or at == title.volumes.size - 1 {
      stretches.push(Stretch { start, end: at + 1, size })
      (start, size) = (at + 1, 0)
    }
  }

  Comparison { masks: found, cells: cells_of(title), stretches }
}

fn cells_of(title: Title) -> Cells {
  claim result.are_for(title)
  claim match result {
    :ordinary(opening, _) =>
      cell_forms(printable(title.name)) is some(forms) and opening == forms.usual + ","
    :other(name, _) => name == printable(title.name)
  }

  name = printable(title.name)
  if cell_forms(name) is some(forms) and title.volumes.all(bound => bound.has_simple_barcode) {
    var cells = List.filled(title.volumes.size, Cell { bytes: [0; longest_simple], size: 0 })
    for at, edit cell in cells {
      cell.size = u8(put.bytes(edit cell.bytes, 0, title.volumes[at].barcode))
    }

    return :ordinary("{forms.usual},", cells)
  }

  :other(name, title.volumes.map(bound => barcode_text(bound)))
}

// Two volumes that share issues, and how many each has.
type Pair { volume: Size, other: Size, shared: u32, size: Size, other_size: Size }

inline fn Pair.relation(self) -> Relation { relation_of(@shared == @size, @shared == @other_size) }

fn short_pairs(masks: ShortMasks, stretch: Stretch, subject: ProofOnly<Subject>) -> List<Pair> {
  proved require subject.holdings == masks.holdings
  claim text_of(result, subject) == subject.rows(stretch.start, stretch.end)

  var pairs = List<Pair>()
  for volume in stretch.start..stretch.end {
    size = masks.issue_count(volume)
    var later = masks.later_overlaps(volume)
    spec var from = volume + 1
    while later.next() is some(found) {
      invariant later.masks.holdings == masks.holdings
        and later.volume == volume
        and later.from == from <= masks.count()
      invariant text_of(pairs, subject)
        == subject.rows(stretch.start, volume) + subject.rows_of(volume, from)

      (other, shared) = (found.other, found.shared)
      pair = Pair { volume, other, shared, size, other_size: masks.issue_count(other) }
      proof is_next_row(subject, pair, from)
      pairs.push(pair)
      spec from = other + 1
    }

    proof skips_unshared(subject, volume, from, masks.count())
  }

  pairs
}

fn any_pairs(masks: IssueMasks, stretch: Stretch, subject: ProofOnly<Subject>) -> List<Pair> {
  proved require subject.holdings == masks.holdings
  claim text_of(result, subject) == subject.rows(stretch.start, stretch.end)

  var pairs = List<Pair>(), comparer = masks.comparer(), overlaps = List<Overlap>()
  for volume in stretch.start..stretch.end {
    invariant comparer.masks.holdings == masks.holdings
    invariant text_of(pairs, subject) == subject.rows(stretch.start, volume)

    size = masks.issue_count(volume)
    comparer.find_overlaps(volume, edit overlaps)
    spec var from = 0
    for at, found in overlaps {
      invariant from == if at == 0 { 0 } else { overlaps[at - 1].other + 1 }
      invariant text_of(pairs, subject)
        == subject.rows(stretch.start, volume) + subject.rows_of(volume, from)

      (other, shared) = (found.other, found.shared)
      if other > volume {
        pair = Pair { volume, other, shared, size, other_size: masks.issue_count(other) }
        proof is_next_row(subject, pair, from)
        pairs.push(pair)
      }

      spec from = other + 1
    }

    proof skips_unshared(subject, volume, from, masks.holdings.size)
  }

  pairs
}

fn Comparison.pairs(self, stretch: Stretch) -> List<Pair> {
  claim text_of(result, @subject()) == @subject().rows(stretch.start, stretch.end)

  match @masks {
    :short(masks) => short_pairs(masks, stretch, proof_only(@subject()))
    :any_length(masks) => any_pairs(masks, stretch, proof_only(@subject()))
  }
}

pub fn Comparison.add_rows(self, edit out: Output, stretch: Stretch) {
  claim if @cells is :ordinary(_, _) {
    out.text() == old out.text() + @subject().rows(stretch.start, stretch.end)
  }

  match @cells {
    :ordinary(name, barcodes) => {
      if @masks is :short(masks) and name.size + longest_simple <= opening_room {
        add_short_rows(edit out, masks, stretch, name, barcodes, proof_only(@subject()))
      } else {
        add_ordinary_rows(edit out, @pairs(stretch), name, barcodes, proof_only(@subject()))
      }
    }
    :other(name, barcodes) => add_any_rows(edit out, @pairs(stretch), name, barcodes)
  }
}

fn add_ordinary_rows(
  edit out: Output,
  pairs: [Pair],
  name: Str,
  barcodes: [Cell],
  subject: ProofOnly<Subject>,
) {
  proved require subject.opening == name, subject.barcodes == texts_of(barcodes)
  claim out.text() == old out.text() + text_of(pairs, subject)

  var row = List<u8>()
  for at, pair in pairs {
    invariant out.text() == old out.text() + text_of(pairs[..at], subject)

    row.clear()
    row.extend(name)
    row.extend(barcodes[pair.volume].text())
    row.push(',')
    row.extend(pair.relation().name)
    row.push(',')
    row.extend(barcodes[pair.other].text())
    add_count(edit row, pair.shared)
    add_count(edit row, pair.size)
    add_count(edit row, pair.other_size)
    row.push('\n')
    out.add(row)
  }
}

inline fn add_count(edit row: List<u8>, count: Int) {
  row.push(',')
  row.extend_number(count, 10)
}

fn add_any_rows(edit out: Output, pairs: [Pair], name: Str, barcodes: [Text]) {
  var sheet = new_sheet()
  for pair in pairs {
    for cell in [name, barcodes[pair.volume], pair.relation().name, barcodes[pair.other]] {
      sheet.write_cell(cell)
    }

    for count in [Int(pair.shared), pair.size, pair.other_size] { sheet.write_cell("{count}") }
    out.add(sheet.take_text())
  }
}

fn Cell.text(self) -> [u8] { @bytes[..@size] }

const opening_room = 128

// Up to 16 bytes of a row.
type Snippet { bytes: [u8; 16], size: u8 where it <= 16 }

fn snippet(text: Str) -> Snippet {
  claim result.bytes[..result.size] == text

  var bytes = [u8(0); 16]
  bytes[..text.size].copy_from(text)
  Snippet { bytes, size: u8(text.size) }
}

// The relations are by the two facts that `relation_of` is given. A row ends with how many issues
// are shared, and then how many each volume has.
type RowParts {
  relations: List<Snippet>,
  shared_counts: List<u32>,
  endings: List<[u64; reach + 1]>,
}
  claim every facts, each in @relations {
    each.bytes[..each.size] == "," + relation_of((facts & 1) != 0, (facts & 2) != 0).name + ","
  }
  claim every count, word in @shared_counts { spells(word, "," + signed_decimal(count)) }
  claim every size, words in @endings { are_endings(words, size) }

fn endings_for(size: Size) -> [u64; reach + 1] {
  claim are_endings(result, size)

  var words = [u64(0); reach + 1]
  for other_size in 0..reach + 1 { words[other_size] = word_for(",{size},{other_size}\n") }

  words
}

const parts = RowParts {
  relations: List.filled_by(
    4,
    facts => snippet(",{relation_of((facts & 1) != 0, (facts & 2) != 0).name},"),
  ),
  shared_counts: List.filled_by(reach + 1, count => u32(word_for(",{count}"))),
  endings: List.filled_by(reach + 1, size => endings_for(size)),
}

const longest_row = opening_room + 16 + longest_simple + 16

simd fn add_short_rows(
  edit out: Output,
  masks: ShortMasks,
  stretch: Stretch,
  name: Str,
  barcodes: [Cell],
  subject: ProofOnly<Subject>,
) {
  require name.size + longest_simple <= opening_room
  proved require subject.opening == name,
    subject.barcodes == texts_of(barcodes),
    subject.holdings == masks.holdings
  claim out.text() == old out.text() + subject.rows(stretch.start, stretch.end)

  var at = out.size, opening = [u8(0); opening_room]
  opening[..name.size].copy_from(name)
  for volume in stretch.start..stretch.end {
    invariant opening[..name.size] == name
    invariant out.text_to(at) == old out.text() + subject.rows(stretch.start, volume)

    opening[name.size..name.size + longest_simple].copy_from(barcodes[volume].bytes)
    opening_size = name.size + barcodes[volume].size
    size = masks.issue_count(volume)
    var later = masks.later_overlaps(volume)
    spec var from = volume + 1
    while later.next() is some(found) {
      invariant later.masks.holdings == masks.holdings
        and later.volume == volume
        and later.from == from <= masks.count()
      invariant out.text_to(at)
        == old out.text() + subject.rows(stretch.start, volume) + subject.rows_of(volume, from)

      (other, shared) = (found.other, found.shared)
      pair = Pair { volume, other, shared, size, other_size: masks.issue_count(other) }
      proof is_next_row(subject, pair, from)
      at = add_short_row(edit out, at, opening, opening_size, pair, barcodes[other])
      spec from = other + 1
    }

    proof skips_unshared(subject, volume, from, masks.count())
  }

  out.size = at
}

inline fn add_short_row(
  edit out: Output,
  start: Size,
  opening: [u8; opening_room],
  opening_size: Size,
  pair: Pair,
  other: Cell,
) -> Size {
  proved require opening_size <= opening_room
  claim out.text_to(result)
    == (old out).text_to(start) + row_text(
      opening[..opening_size],
      pair.relation().name,
      other.bytes[..other.size],
      pair.shared,
      pair.size,
      pair.other_size,
    )

  at = out.make_room(start, longest_row)
  edit row = out.block[at..at + longest_row]
  end = put_names(edit row, opening, opening_size, pair, other)
  at + put_counts(edit row, end, pair)
}

// Every part of a row is copied at a fixed size, and what's too much is written over by the next.
inline fn put_names(
  edit row: [u8],
  opening: [u8; opening_room],
  opening_size: Size,
  pair: Pair,
  other: Cell,
) -> Size {
  proved require opening_size <= opening_room
  claim wrote(
    old row,
    row,
    0,
    result,
    opening[..opening_size] + "," + pair.relation().name + "," + other.bytes[..other.size],
  )

  row[..64].copy_from(opening[..64])
  if opening_size > 64 { row[64..opening_room].copy_from(opening[64..]) }

  relation =
    parts.relations[Int(pair.shared == pair.size) + 2 * Int(pair.shared == pair.other_size)]
  row[opening_size..opening_size + 16].copy_from(relation.bytes)
  at = opening_size + relation.size
  row[at..at + longest_simple].copy_from(other.bytes)
  at + other.size
}

inline fn put_counts(edit row: [u8], start: Size, pair: Pair) -> Size {
  claim wrote(
    old row,
    row,
    start,
    result,
    ","
      + signed_decimal(pair.shared)
      + ","
      + signed_decimal(pair.size)
      + ","
      + signed_decimal(pair.other_size)
      + "\n",
  )

  row.store_le32(start, parts.shared_counts[pair.shared])
  at = start + 2 + Int(pair.shared >= 10)
  prove wrote(old row, row, start, at, "," + signed_decimal(pair.shared))
  put.word(
    edit row,
    at,
    parts.endings[pair.size][pair.other_size],
    proof_only("," + signed_decimal(pair.size) + "," + signed_decimal(pair.other_size) + "\n"),
  )
}
