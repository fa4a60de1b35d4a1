// What a holdings statement says, once it has been parsed: ranges of issues, and extras.

// The volume of an issue that has only a number. It sorts before every numbered volume.
pub const no_volume = -1

// One end of a range. It's the whole volume if it has no issue.
pub data Point { volume: Int where no_volume <= it <= u32.max_value(), issue: u32? }

// Every issue from `first` to `last`, both included.
pub data Range { first: Point, last: Point } where is_in_order(first, last)

// A range, less the issues that it's said to lack.
pub data Part { range: Range, lacks: List<Range> = [] }

pub type Kind = supplement | index

// One index, or all the supplements to a volume.
pub data Series { kind: Kind, first_volume: u32, last_volume: u32 }
  where first_volume <= last_volume

pub data Numbers { first: u32, last: u32 } where first <= last

// An index, or some supplements. With no numbers, it's the only one in its series.
pub data Extra { series: Series, numbers: Numbers? }

pub data Statement { parts: List<Part> = [], extras: List<Extra> = [] }

pub fn Point.text(self) -> Text {
  issue = @issue else return "v.{@volume}"
  if @volume == no_volume { "no.{issue}" } else { "v.{@volume}:no.{issue}" }
}

pub fn Series.text(self) -> Text {
  ending = if @first_volume == @last_volume { "" } else { "-{@last_volume}" }
  "v.{@first_volume}{ending}{if @kind is :index { " index" } else { ":suppl." }}"
}

pub fn Numbers.count(self) -> Size { Int(@last) - @first + 1 }

pub fn Extra.text(self) -> Text {
  if @series.kind is :supplement and @numbers is some(numbers) {
    ending = if numbers.first == numbers.last { "" } else { "-{numbers.last}" }
    return "{@series.text()}{numbers.first}{ending}"
  }

  @series.text()
}

pub fn is_in_order(first: Point, last: Point) -> Bool {
  (Int(first.volume), first.issue else 0) <= (Int(last.volume), last.issue else u32.max_value())
}
