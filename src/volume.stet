// Bound volumes, and the depot's policy on how many sound copies to keep.
import ./full_numbering { FullNumbering }
import ./numbering { Span, are_apart, end_of, includes }

pub table Grade | wear: Int {
  excellent     | 0
  good          | 1
  fair          | 2
  poor          | 3
}

pub type Millimeters = Decimal(1)

// The upper limit is 32 bits of tenths, so that any depot's widths can be added up.
pub type Width = Millimeters where 0 < it <= 429_496_729.5

pub data Volume {
  barcode: [u8],    // This is UTF-8.
  branch: u32 = 0,  // This is a position in the depot's list of branches.
  issues: [Span],
  grade: Grade,
  width: Width,
  must_stay: Bool = false,
  has_simple_barcode: Bool = false,  // If so, it can be printed as it is, even in CSV.
} where are_holdings(issues)

// Whether there are some spans, and they're in order and don't touch.
inline fn are_holdings(issues: [Span]) -> Bool {
  claim result == (issues.size > 0 and are_apart(issues) and end_of(issues) <= u32.max_value())

  if issues.is_empty() { return false }
  for at in 1..issues.size {
    if issues[at].start <= issues[at - 1].end { return false }
  }

  issues[issues.size - 1].end <= u32.max_value()
}

pub fn Volume.start(self) -> Size {
  claim includes(@issues, result) and every span in @issues { result <= span.start }

  @issues[0].start
}

pub fn Volume.end(self) -> Size {
  claim result == end_of(@issues) <= u32.max_value()
  claim includes(@issues, result - 1) and every span in @issues { span.end <= result }

  @issues[@issues.size - 1].end
}

// How many complete, sound runs of a title other libraries have promised to keep.
pub type PartnerCopies = Int where 0 <= it <= 99

// What the titles file says about a title.
pub data Journal { numbering: FullNumbering, name: Text, partner_copies: PartnerCopies }

// A journal and its volumes, which are in order of their first issues.
pub data Title {
  name: Str,
  numbering: read FullNumbering,
  partner_copies: PartnerCopies,
  volumes: [Volume],
}

pub type Copies = Int where it >= 1

pub data Policy { copies: Copies, worst_sound_grade: Grade = :good }

// What our own shelves have to keep of a title, beside its partner copies. However many those are,
// we keep one, since we never lose our last copy of an issue and a withdrawal has to name a cover.
pub fn Policy.own_share(self, title: Title) -> Policy {
  claim result == own_share(self, title)

  Policy { ..self, copies: max(@copies - title.partner_copies, 1) }
}

pub spec fn own_share(policy: Policy, title: Title) -> Policy {
  Policy {
    copies: if title.partner_copies < policy.copies {
      policy.copies - title.partner_copies
    } else {
      1
    },
    worst_sound_grade: policy.worst_sound_grade,
  }
}

pub fn Policy.is_sound(self, volume: Volume) -> Bool {
  claim result == is_sound(volume, self)

  volume.grade.wear <= @worst_sound_grade.wear
}

pub spec fn is_sound(volume: Volume, policy: Policy) -> Bool {
  match policy.worst_sound_grade {
    :excellent => volume.grade is :excellent
    :good => volume.grade is :excellent | :good
    :fair => volume.grade is not :poor
    :poor => true
  }
}
