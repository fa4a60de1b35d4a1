// Counts the copies of each issue, to find the issues that nobody holds and those that are short.
import ./numbering { Span }
import ./volume { Policy, Title, Volume }

// Returns how many of the chosen volumes hold each issue, up to the last that any volume holds.
pub fn count_copies(volumes: [Volume], is_chosen: fn(Size) -> Bool) -> List<u32> {
  // A span adds one where it starts and takes it back where it ends, so these wrap until they're
  // summed.
  var copies = List.filled(last_end(volumes) + 1, u32(0)), count: u32 = 0
  for at, volume in volumes {
    if not is_chosen(at) { continue }
    for span in volume.issues {
      copies[span.start] +%= 1
      copies[span.end] -%= 1
    }
  }

  copies.pop()
  for edit each in copies {
    count +%= each
    each = count
  }

  copies
}

fn last_end(volumes: [Volume]) -> Size {
  var end: Size = 0
  for volume in volumes { end = max(end, volume.end()) }
  end
}

pub data Shortfall {
  unheld: List<Span>,  // These were published, but no volume has them.
  short: List<Span>,   // These are held, but in fewer sound copies than are required.
}

// How many more copies an issue has than the one before it.
type Change { held: i32, sound: i32 }

type Standing = unheld | short | enough

pub fn find_shortfall(title: Title, policy: Policy) -> Shortfall {
  var changes = List.filled(last_end(title.volumes) + 1, Change { held: 0, sound: 0 })
  for volume in title.volumes {
    sound = i32(Int(policy.is_sound(volume)))
    for span in volume.issues {
      changes[span.start].held += 1
      changes[span.start].sound += sound
      changes[span.end].held -= 1
      changes[span.end].sound -= sound
    }
  }

  var found = Shortfall { unheld: [], short: [] }, held = 0, sound = 0
  var standing = Standing.enough, start: Size = 0
  for issue, change in changes {
    (held, sound) = (held + change.held, sound + change.sound)
    next: Standing = if held == 0 {
      :unheld
    } else if sound < policy.copies {
      :short
    } else {
      :enough
    }

    if next == standing { continue }

    found.add(standing, start, issue)
    (standing, start) = (next, issue)
  }

  found.add(:unheld, start, title.numbering.issue_count)
  found
}

fn Shortfall.add(edit self, standing: Standing, start: Size, end: Size) {
  if start >= end { return }
  match standing {
    :unheld => @unheld.push(Span { start, end })
    :short => @short.push(Span { start, end })
    :enough => {}
  }
}
