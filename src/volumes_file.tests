import ./depot { Depot }
import ./readers { read_in_pieces, read_plainly }
import ./records { BadRecords }
import ./samples { contents }
import ./titles_file { listed, read_titles, sample_titles }

pub const header = "barcode,title,holdings,condition,width_mm,keep\n"

pub fn volume_problems(text: Str) -> List<Text> {
  _ = read_volumes(text, read_titles(sample_titles)) catch e { return listed(e) }
  []
}

test "volumes are read as a spreadsheet saves them, and sorted" {
  text = "\u{feff}Title;Barcode;Branch;Shelf;Holdings;Condition;Width_mm;Keep\r\n"
    + "ACTA ;b2;East;7;v.2-3;Poor;42.5;Yes\r\n;;;;;;;\r\nActa; b1;;;v.1:no.1,3;good;8;\r\n"
  titles = read_titles(sample_titles)
  expect contents(Depot(titles.journals, read_volumes(text, titles)))
    == ["Acta|b1||0..1 2..3|good|8.0|false", "Acta|b2|East|4..10|poor|42.5|true"]
}

test "each row is read once, when there are more than one piece holds" {
  set_time_limit(120s)
  var text = header + ""
  for number in 0..=rows_per_piece { text.add("{number.zero_pad(5)},Acta,v.1,good,9,\n") }

  titles = read_titles(sample_titles)
  expect contents(Depot(titles.journals, read_volumes(text, titles))) == List.filled_by(
    rows_per_piece + 1,
    number => "Acta|{number.zero_pad(5)}||0..4|good|9.0|false",
  )
}

test "a copy that's listed twice isn't counted twice" {
  expect volume_problems(header + "b1,Acta,v.1,good,9,\n B1,Leaflets,no.1,good,9,\n")
    == ["3: barcode: B1 is already on line 2"]
}

test "a barcode is repeated if it only differs in what can't be seen" {
  again = each("\u{feff}b 1", "b 1\u{200b}", "b\u{a0}1", "b \u{1}1", "b \u{fffd}1", "\u{200e} b 1")
  expect volume_problems(header + "b 1,Acta,v.1,good,9,\n{again},Acta,v.1,good,9,\n")
    == ["3: barcode: {again} is already on line 2"]
}

test "a copy that was both typed from its label and scanned isn't counted twice" {
  again = each("39015012", "3  9015 012", "3\t9015\t012")
  expect volume_problems(header + "3 9015 012,Acta,v.1,good,9,\n{again},Acta,v.1,good,9,\n")
    == ["3: barcode: {again} is already on line 2"]
}

test "a barcode that can't be seen at all is blank" {
  expect volume_problems(header + "\u{200b},Acta,v.1,good,9,\n") == ["2: barcode: it's blank"]
}

test "a saved ditto mark is called one on every row, and not a repeated or unknown name" {
  advice = "it looks like a ditto mark, so write out what it stands for"
  rows = "',Acta,v.1,good,9,\n',Acta,v.1,good,9,\nb,”,v.1,good,9,\n"
  expect volume_problems(header + rows)
    == ["2: barcode: {advice}", "3: barcode: {advice}", "4: title: {advice}"]
}

test "barcodes that a spreadsheet shortened alike are each called rewritten, and not repeated" {
  problems = volume_problems(header + "3.9E+13,Acta,v.1,good,9,\n".repeat(2))
  expect problems.map(problem => problem.contains("import barcodes as text")) == [true, true]
}

test "a barcode of zeros isn't blank, nor the same as one that is" {
  expect volume_problems(header + "\u{200b},Acta,v.1,good,9,\n000,Acta,v.1,good,9,\n")
    == ["2: barcode: it's blank"]
}

test "a mark to keep isn't lost for something unseen in its column's name" {
  name = each("keep\u{a0}", "\u{200b}Keep")
  titles = read_titles(sample_titles)
  found = read_volumes(header.replace("keep", name) + "a,Acta,v.1,good,9,yes", titles)
  expect contents(Depot(titles.journals, found)) == ["Acta|a||0..4|good|9.0|true"]
}

test "a heading like keep is refused just when there's no keep column" {
  name = each("Keep?", "must_KEEP", "Housekeeping", "retain", "Retained by", "ke\u{200b}ep it")
  expect read_plainly("{name},{readers.header}yes,a,Acta,v.1,good,9\n") is none
  expect read_in_pieces("{name},{readers.header}yes,a,Acta,v.1,good,9\n") is none

  for text in [
    "{name},Keep,{readers.header}yes,,a,Acta,v.1,good,9\n",
    "kept,{readers.header}yes,a,Acta,v.1,good,9\n",
  ] {
    expect read_plainly(text) == some(["Acta|a||0..12|good|9.0|false"])
    expect read_in_pieces(text) == read_plainly(text)
  }
}

test "a heading like keep is named on the header's line, whatever the rows are full of" {
  var text = "\n;;\nbarcode;title;holdings;condition;width_mm; To Retain ;KEEP?\n"
  for number in 0..40 { text.add("b{number};Acta;v.1;good;9;;{"a,".repeat(400)}\n") }
  expect volume_problems(text) == [
    "3: marks under To Retain or KEEP? would be ignored, so name that column keep, "
      + "or add a keep column if it means something else",
  ]
}

test "every bad volume is reported" {
  rows = """
    ,Acta,v.1,good,9,
    b,Annals,v.1,good,9,
    c,Acta,v.4,good,9,
    d,Acta,,good,9,
    e,Acta,v.1,ok,9,
    f,Acta,v.1,good,9,perhaps
    """
  expect volume_problems(header + rows) == [
    "2: barcode: it's blank",
    "3: title: Annals isn't in the titles file",
    "4: holdings: v.4 isn't among the title's published issues",
    "5: holdings: expected v. or no. at the end",
    "6: condition: expected excellent, good, fair or poor",
    "7: keep: expected yes, no or nothing",
  ]
}

test "an issue that's cited after its volume isn't taken for the whole volume" {
  titles = read_titles("""
    title,volumes,issues
    Lancet,v.381,no.9860-9885
    Scientist,v.146,no.1972-1984
    Scientist,v.147,no.1985-1997
    Monthly,v.1-9,no.1-12
    """)
  cells = each(
    "Lancet,v.381(9860)",
    "Scientist,v.147(1990)",
    "Scientist,v.146-147 (1984-85)",
    "Monthly,v.5(9860)",
    "Monthly,v.5 (1990/06)",
    "Monthly,v.3/7",
  )
  expect read_volumes("{header}a,{cells},good,4,\n", titles) fails BadRecords { .. }
}

test "staff are told how to mend a statement that could mean two things" {
  expect volume_problems(header + "a,Acta,v.1/2,good,9,\n") == [
    "2: holdings: 2 could be an issue of v.1, so write v.1:no.2 if it is, "
      + "or else the volumes alone, as in v.3 or v.3-4",
  ]
}

test "a width has to be above 0, in tenths" {
  width = each("", "0", "-3", "4.25", "4cm", "429496729.6", "99999999999999999999")
  expect volume_problems(header + "a,Acta,v.1,good,{width},")
    == ["2: width_mm: expected a width above 0, such as 42 or 42.5"]
}

test "a damaged file is read or refused" (position: u8, new_byte: u8?) {
  var bytes = copy "{header}a,Acta,\"v.1:no.1/2,4-v.3 (1990)\",good,9.5,yes\n".bytes
  at = Int(position) % bytes.size
  if new_byte is some(byte) { bytes[at] = byte } else { bytes.truncate(at) }
  expect volume_problems(bytes.utf8_lossy()).size <= 2
}
