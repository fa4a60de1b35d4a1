// Bound volumes, and the depot's policy on how many sound copies to keep.
import ./numbering { Numbering, Span }

pub table Grade | wear: Int {
  excellent     | 0
  good          | 1
  fair          | 2
  poor          | 3
}

pub type Millimeters = Decimal(1)

// The upper limit is 32 bits of tenths, so that any depot's widths can be added up.
pub type Width = Millimeters where 0 < it <= 429_496_729.5

pub data Volume {
  barcode: Text,
  branch: Text = "",
  issues: List<Span> where it.size > 0,  // These are in order and don't touch.
  grade: Grade,
  width: Width,
  must_stay: Bool = false,
}

pub fn Volume.start(self) -> Size { @issues[0].start }

pub fn Volume.end(self) -> Size { @issues[@issues.size - 1].end }

// Its volumes are in order of their first issues.
pub data Title { name: Text, numbering: Numbering, volumes: List<Volume> }

pub type Copies = Int where it >= 1

pub data Policy { copies: Copies, worst_sound_grade: Grade = :good }

pub fn Policy.is_sound(self, volume: Volume) -> Bool {
  volume.grade.wear <= @worst_sound_grade.wear
}
