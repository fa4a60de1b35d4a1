// Counts the copies of each issue, to find the issues that nobody holds and those that are short.
import ./numbering { Span, add_span }
import ./volume { Policy, Title, Volume }

// Returns how many of the chosen volumes hold each issue, up to the last that any volume holds.
pub fn count_copies(volumes: [Volume], is_chosen: fn(Size) -> Bool) -> List<u32> {
  var copies = List.filled(volumes.map(volume => volume.end()).max() else 0, u32(0))
  for at, volume in volumes {
    if not is_chosen(at) { continue }
    for span in volume.issues {
      for edit count in copies[span.start..span.end] { count += 1 }
    }
  }

  copies
}

pub data Shortfall {
  unheld: List<Span>,  // These were published, but no volume has them.
  short: List<Span>,   // These are held, but in fewer sound copies than are required.
}

pub fn find_shortfall(title: Title, policy: Policy) -> Shortfall {
  copies = count_copies(title.volumes, _ => true)
  sound_copies = count_copies(title.volumes, at => policy.is_sound(title.volumes[at]))

  var unheld = List<Span>(), short = List<Span>()
  for issue, count in copies {
    if count == 0 {
      add_span(edit unheld, Span { start: issue, end: issue + 1 })
    } else if sound_copies[issue] < policy.copies {
      add_span(edit short, Span { start: issue, end: issue + 1 })
    }
  }

  if copies.size < title.numbering.issue_count {
    add_span(edit unheld, Span { start: copies.size, end: title.numbering.issue_count })
  }

  Shortfall { unheld, short }
}
