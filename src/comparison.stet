// The CSV rows for the pairs of a title's volumes that share issues.
import arrays
import ./barcodes { longest_simple }
import ./issue_masks { IssueMasks, Overlap, Relation, relation_of }
import ./printing { barcode_text, cell_forms, new_sheet, printable }
import ./put { Phrases }
import ./short_masks { ShortMasks, reach }
import ./volume { Title }
import ./words { word_of }

pub const header = "title,volume,relation,other,shared,volume_issues,other_issues\n"

// Some consecutive volumes, whose pairs with later ones take about `size` bytes at most.
pub data Stretch { start: Size, end: Size, size: Int }

// All that's needed to write a title's rows, which can be done a stretch at a time.
pub type Comparison { masks: Masks, cells: Cells, pub readonly stretches: List<Stretch> }

type Masks = short(ShortMasks) | any_length(IssueMasks)

// Ordinary cells are as the CSV writer writes them, each with its comma. Others go through it.
type Cells = ordinary(name: Text, barcodes: List<Cell>) | other(name: Text, barcodes: List<Text>)

// A barcode and a comma, and how many bytes those are.
type Cell { bytes: [u8; cell_room], size: u8 where it <= cell_room }
const cell_room = longest_simple + 1

// A stretch ends once its rows might take `stretch_size` bytes.
pub fn Comparison.new(title: Title, stretch_size: Int) -> Comparison {
  found: Masks = if ShortMasks.of(title.volumes) is some(short) {
    :short(short)
  } else {
    :any_length(IssueMasks(title.volumes))
  }

  var stretches = List<Stretch>(), start: Size = 0, size = 0
  for at, bound in title.volumes {
    rows = match found {
      :short(masks) => masks.most_later_overlaps(at)
      :any_length(masks) => masks.most_overlaps(at)
    }

    size += rows * (title.name.size + 2 * bound.barcode.size + 20)
    if size >= stretch_size or at == title.volumes.size - 1 {
      stretches.push(Stretch { start, end: at + 1, size })
      (start, size) = (at + 1, 0)
    }
  }

  Comparison { masks: found, cells: cells_of(title), stretches }
}

fn cells_of(title: Title) -> Cells {
  name = printable(title.name)
  var sheet = new_sheet()
  if cell_forms(edit sheet, name) is some(forms)
      and title.volumes.all(bound => bound.has_simple_barcode) {
    var cells = List.filled(title.volumes.size, Cell { bytes: [','; cell_room], size: 0 })
    for at, edit cell in cells {
      cell.size = u8(put.bytes(edit cell.bytes, 0, title.volumes[at].barcode) + 1)
    }

    return :ordinary("{forms.usual},", cells)
  }

  :other(name, title.volumes.map(bound => barcode_text(bound)))
}

// Two volumes that share issues, and how many each has.
type Pair { volume: Size, other: Size, shared: u32, size: Size, other_size: Size }

inline fn Pair.relation(self) -> Relation { relation_of(@shared == @size, @shared == @other_size) }

fn Masks.each_pair(self, stretch: Stretch, visit: fn(Pair)) {
  match self {
    :short(masks) => for volume in stretch.start..stretch.end {
      size = masks.bits[volume].count_ones()
      masks.each_later_overlap(volume, (other, shared) => {
        visit(Pair { volume, other, shared, size, other_size: masks.bits[other].count_ones() })
      })
    }
    :any_length(masks) => {
      var comparer = masks.comparer(), found = List<Overlap>()
      for volume in stretch.start..stretch.end {
        size = masks.issue_count(volume)
        comparer.find_overlaps(volume, edit found)
        for overlap in found {
          (other, shared) = (overlap.other, overlap.shared)
          if other < volume { continue }
          visit(Pair { volume, other, shared, size, other_size: masks.issue_count(other) })
        }
      }
    }
  }
}

pub fn Comparison.add_rows(self, edit out: List<u8>, stretch: Stretch) {
  match @cells {
    :ordinary(name, barcodes) => {
      if @masks is :short(masks) and name.size + cell_room <= opening_room {
        add_short_rows(edit out, masks, stretch, name, barcodes)
        return
      }

      @masks.each_pair(stretch, pair => {
        out.extend(name)
        out.extend(barcodes[pair.volume].text())
        out.extend(pair.relation().name)
        out.push(',')
        out.extend(barcodes[pair.other].text())
        for count in [Int(pair.shared), pair.size, pair.other_size] {
          out.extend_number(count, 10)
          out.push(',')
        }

        out[out.size - 1] = '\n'
      })
    }
    :other(name, barcodes) => {
      var sheet = new_sheet()
      @masks.each_pair(stretch, pair => {
        for cell in [name[..], barcodes[pair.volume], pair.relation().name, barcodes[pair.other]] {
          sheet.write_cell(cell)
        }

        for count in [Int(pair.shared), pair.size, pair.other_size] { sheet.write_cell("{count}") }
        sheet.end_row()
      })

      out.extend(sheet.take_text())
    }
  }
}

fn Cell.text(self) -> [u8] { @bytes[..@size] }

const opening_room = 128

// Each relation's name and a comma, by the two facts that `relation_of` is given.
type RelationCell { bytes: [u8; 16], size: u8 where it <= 16 }

const relation_cells: [RelationCell; 4] = arrays.map([0, 1, 2, 3], facts => {
  name = relation_of((facts & 1) != 0, (facts & 2) != 0).name
  var bytes = [u8(','); 16]
  bytes[..name.size].copy_from(name)
  RelationCell { bytes, size: u8(name.size + 1) }
})

const count_cells: List<u32> = List.filled_by(reach + 1, count => u32(word_of("{count},")))

// Every part of a row is copied at a fixed size, and what's too much is written over by the next.
simd fn add_short_rows(
  edit out: List<u8>,
  masks: ShortMasks,
  stretch: Stretch,
  name: Str,
  barcodes: [Cell],
) {
  require name.size + cell_room <= opening_room

  var at = out.size, opening = [u8(0); opening_room]
  opening[..name.size].copy_from(name)
  for volume in stretch.start..stretch.end {
    opening[name.size..name.size + cell_room].copy_from(barcodes[volume].bytes)
    opening_size = name.size + barcodes[volume].size
    size = masks.bits[volume].count_ones()
    put.make_room(edit out, at + (masks.most_later_overlaps(volume) + 1) * longest_row)
    edit rows = out[..]
    masks.each_later_overlap(volume, (other, shared) => {
      edit row = rows[at..at + longest_row]
      row[..64].copy_from(opening[..64])
      if opening_size > 64 { row[64..opening_room].copy_from(opening[64..]) }

      other_size = masks.bits[other].count_ones()
      relation = relation_cells[Int(shared == size) + 2 * Int(shared == other_size)]
      row[opening_size..opening_size + 16].copy_from(relation.bytes)
      var end = opening_size + relation.size
      row[end..end + cell_room].copy_from(barcodes[other].bytes)
      end += barcodes[other].size
      end = put_count(
        edit row,
        put_count(edit row, put_count(edit row, end, shared), size),
        other_size,
      )
      row[end - 1] = '\n'
      at += end
    })
  }

  out.truncate(at)
}

const longest_row = opening_room + 16 + cell_room + 12

inline fn put_count(edit row: [u8], at: Size, count: Size) -> Size {
  row.store_le32(at, count_cells[count])
  at + 2 + Int(count >= 10)
}
