// The CSV rows for the pairs of a title's volumes that share issues.
import ./barcodes { longest_simple }
import ./issue_masks { IssueMasks, Overlap, Relation, relation_of }
import ./output { Output }
import ./printing { barcode_text, cell_forms, new_sheet, printable }
import ./put { Phrases }
import ./short_masks { ShortMasks, reach }
import ./volume { Title }
import ./words { word_of }

pub const header = "title,volume,relation,other,shared,volume_issues,other_issues\n"

// Some consecutive volumes, whose pairs with later ones take about `size` bytes at most.
pub data Stretch { start: Size, end: Size, size: Int }

// All that's needed to write a title's rows, which can be done a stretch at a time.
pub type Comparison { masks: Masks, cells: Cells, pub readonly stretches: List<Stretch> }

type Masks = short(ShortMasks) | any_length(IssueMasks)

// Ordinary cells are as the CSV writer writes them, and the name has its comma. Others go through
// it.
type Cells = ordinary(name: Text, barcodes: List<Cell>) | other(name: Text, barcodes: List<Text>)

type Cell { bytes: [u8; longest_simple], size: u8 where it <= longest_simple }

// A stretch ends once its rows might take `stretch_size` bytes.
pub fn Comparison.new(title: Title, stretch_size: Int) -> Comparison {
  found: Masks = if ShortMasks.of(title.volumes) is some(short) {
    :short(short)
  } else {
    :any_length(IssueMasks(title.volumes))
  }

  var stretches = List<Stretch>(), start: Size = 0, size = 0
  for at, bound in title.volumes {
    rows = match found {
      :short(masks) => masks.most_later_overlaps(at)
      :any_length(masks) => masks.most_overlaps(at)
    }

    size += rows * (title.name.size + 2 * bound.barcode.size + 20)
    if size >= stretch_size or at == title.volumes.size - 1 {
      stretches.push(Stretch { start, end: at + 1, size })
      (start, size) = (at + 1, 0)
    }
  }

  Comparison { masks: found, cells: cells_of(title), stretches }
}

fn cells_of(title: Title) -> Cells {
  name = printable(title.name)
  if cell_forms(name) is some(forms) and title.volumes.all(bound => bound.has_simple_barcode) {
    var cells = List.filled(title.volumes.size, Cell { bytes: [0; longest_simple], size: 0 })
    for at, edit cell in cells {
      cell.size = u8(put.bytes(edit cell.bytes, 0, title.volumes[at].barcode))
    }

    return :ordinary("{forms.usual},", cells)
  }

  :other(name, title.volumes.map(bound => barcode_text(bound)))
}

// Two volumes that share issues, and how many each has.
type Pair { volume: Size, other: Size, shared: u32, size: Size, other_size: Size }

inline fn Pair.relation(self) -> Relation { relation_of(@shared == @size, @shared == @other_size) }

fn Masks.each_pair(self, stretch: Stretch, visit: fn(Pair)) {
  match self {
    :short(masks) => for volume in stretch.start..stretch.end {
      size = masks.bits[volume].count_ones()
      masks.each_later_overlap(volume, (other, shared) => {
        visit(Pair { volume, other, shared, size, other_size: masks.bits[other].count_ones() })
      })
    }
    :any_length(masks) => {
      var comparer = masks.comparer(), found = List<Overlap>()
      for volume in stretch.start..stretch.end {
        size = masks.issue_count(volume)
        comparer.find_overlaps(volume, edit found)
        for overlap in found {
          (other, shared) = (overlap.other, overlap.shared)
          if other < volume { continue }
          visit(Pair { volume, other, shared, size, other_size: masks.issue_count(other) })
        }
      }
    }
  }
}

pub fn Comparison.add_rows(self, edit out: Output, stretch: Stretch) {
  match @cells {
    :ordinary(name, barcodes) => {
      if @masks is :short(masks) and name.size + longest_simple <= opening_room {
        add_short_rows(edit out, masks, stretch, name, barcodes)
        return
      }

      var row = List<u8>()
      @masks.each_pair(stretch, pair => {
        row.clear()
        row.extend(name)
        row.extend(barcodes[pair.volume].text())
        row.push(',')
        row.extend(pair.relation().name)
        row.push(',')
        row.extend(barcodes[pair.other].text())
        for count in [Int(pair.shared), pair.size, pair.other_size] {
          row.push(',')
          row.extend_number(count, 10)
        }

        row.push('\n')
        out.add(row)
      })
    }
    :other(name, barcodes) => {
      var sheet = new_sheet()
      @masks.each_pair(stretch, pair => {
        for cell in [name[..], barcodes[pair.volume], pair.relation().name, barcodes[pair.other]] {
          sheet.write_cell(cell)
        }

        for count in [Int(pair.shared), pair.size, pair.other_size] { sheet.write_cell("{count}") }
        out.add(sheet.take_text())
      })
    }
  }
}

fn Cell.text(self) -> [u8] { @bytes[..@size] }

const opening_room = 128

// Up to 16 bytes of a row.
type Snippet { bytes: [u8; 16], size: u8 where it <= 16 }

fn snippet(text: Str) -> Snippet {
  var bytes = [u8(0); 16]
  bytes[..text.size].copy_from(text)
  Snippet { bytes, size: u8(text.size) }
}

inline fn Snippet.put(self, edit row: [u8], at: Size) -> Size {
  row[at..at + 16].copy_from(@bytes)
  at + @size
}

// These are by the two facts that `relation_of` is given.
const relations: List<Snippet> = List.filled_by(4, facts => {
  snippet(",{relation_of((facts & 1) != 0, (facts & 2) != 0).name},")
})

// A row ends with how many issues are shared, and then how many each volume has.
const shared_counts: List<u32> = List.filled_by(reach + 1, count => u32(word_of(",{count}")))

const endings: List<[u64; reach + 1]> = List.filled_by(reach + 1, size => {
  var row = [u64(0); reach + 1]
  for other_size, edit ending in row { ending = word_of(",{size},{other_size}\n") }
  row
})

const longest_row = opening_room + 16 + longest_simple + 16

// Every part of a row is copied at a fixed size, and what's too much is written over by the next.
simd fn add_short_rows(
  edit out: Output,
  masks: ShortMasks,
  stretch: Stretch,
  name: Str,
  barcodes: [Cell],
) {
  require name.size + longest_simple <= opening_room

  var at = out.size, opening = [u8(0); opening_room]
  opening[..name.size].copy_from(name)
  for volume in stretch.start..stretch.end {
    opening[name.size..name.size + longest_simple].copy_from(barcodes[volume].bytes)
    opening_size = name.size + barcodes[volume].size
    size = masks.bits[volume].count_ones()
    own_endings = endings[size][..]
    masks.each_later_overlap(volume, (other, shared) => {
      at = out.make_room(at, longest_row)
      edit row = out.block[at..at + longest_row]
      row[..64].copy_from(opening[..64])
      if opening_size > 64 { row[64..opening_room].copy_from(opening[64..]) }

      other_size = masks.bits[other].count_ones()
      var end =
        relations[Int(shared == size) + 2 * Int(shared == other_size)].put(edit row, opening_size)
      row[end..end + longest_simple].copy_from(barcodes[other].bytes)
      end += barcodes[other].size
      row.store_le32(end, shared_counts[shared])
      end += 2 + Int(shared >= 10)
      row.store_le64(end, own_endings[other_size])
      at += end + (own_endings[other_size].bit_width() + 7) / 8
    })
  }

  out.size = at
}
