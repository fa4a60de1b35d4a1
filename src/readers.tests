// Helpers for the tests that put a file through both the general reader and the fast one.
import random
import ./depot { Depot }
import ./holdings { Point, no_volume }
import ./pieces { Sizes }
import ./samples { contents }
import ./titles_file { read_titles }
import ./volumes_file { read_volumes }

pub const sample_titles = """
  title,volumes,issues
  Acta,v.1-9,no.1-12
  "Leaflets, New Series",,no.1-500
  "The ""Öl"" Times",v.1-9,no.1-12
  Acta,v.11-20,no.1-4
  "The ""Öl"" Times",v.11-20,no.1-4
  """

pub const header = "barcode,title,holdings,condition,width_mm\n"

pub fn pick(edit rng: random.Rng, choices: [Text]) -> Text { choices[rng.below(choices.size)] }

// Returns a line for each volume that the general reader finds, or none if it refuses the file.
pub fn read_plainly(text: [u8], published: Str = sample_titles) -> List<Text>? {
  titles = read_titles(published)
  found = read_volumes(try text.utf8(), titles) catch _ { return none }
  contents(Depot(titles.journals, found))
}

// The same for the fast reader, which returns none if it gives up.
pub fn read_in_pieces(
  text: [u8],
  piece: Size = 64,
  block: Size = 400,
  published: Str = sample_titles,
) -> List<Text>? {
  titles = read_titles(published)
  found = try pieces.read_all(:memory(text), text.size, titles, Sizes { piece, block })
  contents(Depot(titles.journals, found))
}

// Both readers have to make the same of a volume of Acta with these holdings.
pub fn read_holdings(holdings: Str, published: Str) -> List<Text>? {
  text = "{header}a,Acta,\"{holdings}\",good,9\n"
  found = read_plainly(text, published)
  expect (holdings, read_in_pieces(text, block: 4000, published: published)) == (holdings, found)
  found
}

// A title that has some of v.0 to v.11, and may have issues with no volume. Returns its titles
// file, and each issue's volume and citation.
pub fn made_up_title(edit rng: random.Rng) -> (Text, List<(Int, Text)>) {
  var rows = List<Text>(), issues = List<(Int, Text)>(), first = no_volume + rng.below(3)
  while first < 12 {
    last = if first == no_volume { first } else { min(first + rng.below(3), 11) }
    count = 1 + rng.below(3)
    rows.push("Acta,{if first == no_volume { "" } else { "v.{first}-{last}" }},no.1-{count}\n")
    for volume in first..=last {
      for number in 1..=count {
        issues.push((volume, Point { volume, issue: u32(number) }.text()))
      }
    }

    first = last + [1, 1, 2, 3][rng.below(4)]
  }

  rng.shuffle(edit rows)
  ("title,volumes,issues\n{rows.join("")}", issues)
}
