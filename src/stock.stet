// Counts the copies of each issue, to find the issues that nobody holds and those that are short.
part proofs/stock

import ./numbering { Span, are_apart, includes }
import ./volume { Policy, Title, Volume, is_sound }

// Returns how many of the chosen volumes hold each issue, up to the last that any volume holds.
pub fn count_copies(volumes: [Volume], is_chosen: fn(Size) -> Bool) -> List<u32> {
  // A span adds one where it starts and takes it back where it ends, so these wrap until they're
  // summed.
  var copies = List.filled(last_end(volumes) + 1, u32(0)), count: u32 = 0
  for at, volume in volumes {
    if not is_chosen(at) { continue }
    for span in volume.issues {
      copies[span.start] +%= 1
      copies[span.end] -%= 1
    }
  }

  copies.pop()
  for edit each in copies {
    count +%= each
    each = count
  }

  copies
}

fn last_end(volumes: [Volume]) -> Size {
  claim every volume in volumes {
    every span in volume.issues { span.end <= result }
  }

  var end: Size = 0
  for volume in volumes { end = max(end, volume.end()) }
  end
}

pub data Shortfall {
  unheld: List<Span>,  // These were published, but no volume has them.
  short: List<Span>,   // These are held, but even with the partners' have too few sound copies.
}

// How many more copies an issue has than the one before it.
type Change { held: i32, sound: i32 }

type Standing = unheld | short | enough

spec fn copies_of(volumes: [Volume], position: Int) -> Int {
  volumes.count(volume => includes(volume.issues, position))
}

spec fn sound_copies_of(volumes: [Volume], policy: Policy, position: Int) -> Int {
  volumes.count(volume => includes(volume.issues, position) and is_sound(volume, policy))
}

spec fn standing_of(title: Title, policy: Policy, position: Int) -> Standing {
  opaque
  if not any volume in title.volumes { includes(volume.issues, position) } { return :unheld }
  copies = sound_copies_of(title.volumes, policy, position) + title.partner_copies
  if copies < policy.copies { :short } else { :enough }
}

// Whether these are just the unheld and the short issues among the first `count`.
pub spec fn Shortfall.is_of(self, title: Title, policy: Policy, count: Int) -> Bool {
  are_apart(@unheld) and are_apart(@short) and every position: Size {
    standing = standing_of(title, policy, position)
    includes(@unheld, position) == (position < count and standing is :unheld)
      and includes(@short, position) == (position < count and standing is :short)
  }
}

pub fn find_shortfall(title: Title, policy: Policy) -> Shortfall {
  claim result.is_of(title, policy, title.numbering.issue_count)

  changes = find_changes(title.volumes, policy)
  if changes.size - 1 > title.numbering.issue_count { panic("a volume only has published issues") }

  var found = Shortfall { unheld: [], short: [] }, held = 0, sound = 0
  var standing = Standing.enough, start: Size = 0
  for issue, change in changes {
    invariant held == copies_of(title.volumes, issue - 1)
    invariant sound == sound_copies_of(title.volumes, policy, issue - 1)
    invariant if issue == 0 { start == 0 and standing is :enough } else { start < issue }
    invariant found.is_of(title, policy, start) and found.ends_before(standing, start)
    invariant every position in start..issue { standing_of(title, policy, position) == standing }

    (held, sound) = (held + change.held, sound + change.sound)
    next: Standing = if held == 0 {
      :unheld
    } else if sound + title.partner_copies < policy.copies {
      :short
    } else {
      :enough
    }

    prove next == standing_of(title, policy, issue)
    if next == standing { continue }

    found.add(standing, start, issue)
    (standing, start) = (next, issue)
  }

  prove every position: Size {
    if position >= changes.size - 1 { standing_of(title, policy, position) is :unheld }
  }

  found.add(:unheld, start, title.numbering.issue_count)
  found
}

// There's a change for each issue, up to the first that's past every volume.
inline fn find_changes(volumes: [Volume], policy: Policy) -> List<Change> {
  claim result.size > 0 and are_changes_of(result, volumes, policy)
  claim every volume in volumes {
    every span in volume.issues { span.end < result.size }
  }

  var changes = List.filled(last_end(volumes) + 1, Change { held: 0, sound: 0 })
  for at, volume in volumes {
    invariant are_changes_of(changes, volumes[..at], policy)

    add_changes(edit changes, volume.issues, policy.is_sound(volume))
  }

  changes
}

inline fn add_changes(edit changes: [Change], issues: [Span], is_sound_copy: Bool) {
  proved require are_apart(issues)
  claim has_added(old changes, changes, issues, is_sound_copy)

  sound = i32(Int(is_sound_copy))
  for span in issues {
    changes[span.start].held += 1
    changes[span.start].sound += sound
    changes[span.end].held -= 1
    changes[span.end].sound -= sound
  }
}

fn Shortfall.add(edit self, standing: Standing, start: Size, end: Size) {
  if start >= end { return }
  match standing {
    :unheld => @unheld.push(Span { start, end })
    :short => @short.push(Span { start, end })
    :enough => {}
  }
}
