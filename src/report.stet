// What the commands print.
import csv
import io
import printf
import ./issue_masks { IssueMasks, Overlap }
import ./volume { Title }

// Writes a CSV row for each pair of volumes that share an issue. There can be far more pairs than
// volumes, so the rows are written as they're found.
pub fn write_comparison(titles: [Title], write: fn([u8]) fails io.Error) {
  var out = csv.Writer.for_people(',', line_ending: :lf), found = List<Overlap>()
  out.write_row(["title", "volume", "relation", "other", "shared", "volume_issues", "other_issues"])
  write(out.take_text())

  for title in titles {
    name = printable(title.name)
    barcodes = title.volumes.map(each => printable(each.barcode))
    masks = IssueMasks(title.volumes)
    var comparer = masks.comparer()
    for at, barcode in barcodes {
      comparer.find_overlaps(at, edit found)
      for overlap in found {
        if overlap.other < at { continue }

        for cell in [name[..], barcode, masks.relation(at, overlap).name, barcodes[overlap.other]] {
          out.write_cell(cell)
        }

        for count in [
          Int(overlap.shared),
          masks.issue_count(at),
          masks.issue_count(overlap.other),
        ] {
          out.write_cell("{count}")
        }

        out.end_row()
      }

      write(out.take_text())
    }
  }
}

// Names come from other people's records, and mustn't be able to forge a line or drive a terminal.
fn printable(text: Str) -> Text { printf.replace_control_chars(text) }
