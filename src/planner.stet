// Chooses the volumes of a title to keep, and the covers to name for the rest.
import ./issue_masks { IssueMasks, Overlap }
import ./plan { Decision, Plan }
import ./stock { count_copies }
import ./volume { Policy, Title, Volume }

pub fn plan_title(title: Title, policy: Policy) -> Plan {
  from title

  volumes = title.volumes[..]
  masks = IssueMasks(volumes)
  is_pinned = find_pinned(volumes, policy)
  var is_kept = List.filled_by(volumes.size, at => is_pinned[at] or policy.is_sound(volumes[at]))
  drop_spares(volumes, policy, is_pinned, edit is_kept)

  Plan.checked(title, policy, decide(volumes, policy, masks, is_kept))
    else panic("the chosen volumes should cover every withdrawal")
}

// A pinned volume stays whatever else does, because staff said so or it has an issue that's short.
fn find_pinned(volumes: [Volume], policy: Policy) -> List<Bool> {
  sound_copies = count_copies(volumes, at => policy.is_sound(volumes[at]))
  volumes.map(each => each.must_stay or fewest_copies(each, sound_copies) < policy.copies)
}

fn fewest_copies(volume: Volume, copies: [u32]) -> u32 {
  var fewest = u32.max_value()
  for span in volume.issues {
    for count in copies[span.start..span.end] { fewest = min(fewest, count) }
  }

  fewest
}

// Gives up each kept volume that the others can do without, starting with the widest.
fn drop_spares(volumes: [Volume], policy: Policy, is_pinned: [Bool], edit is_kept: [Bool]) {
  var copies = count_copies(volumes, at => is_kept[at] and policy.is_sound(volumes[at]))
  var order = List.filled_by(volumes.size, at => at).filter(at => is_kept[at] and not is_pinned[at])
  order.sort_by(at => (volumes[at].width, volumes[at].grade.wear))

  for at in reverse order {
    if fewest_copies(volumes[at], copies) <= policy.copies { continue }

    is_kept[at] = false
    for span in volumes[at].issues {
      for edit count in copies[span.start..span.end] { count -= 1 }
    }
  }
}

fn decide(volumes: [Volume], policy: Policy, masks: IssueMasks, is_kept: [Bool]) -> List<Decision> {
  var decisions = List<Decision>(), comparer = masks.comparer(), overlaps = List<Overlap>()
  for at in 0..volumes.size {
    if is_kept[at] {
      decisions.push(:keep)
      continue
    }

    comparer.find_overlaps(at, edit overlaps)
    overlaps.retain(overlap => is_kept[overlap.other] and policy.is_sound(volumes[overlap.other]))
    overlaps.sort_by(overlap => -Int(overlap.shared))
    decisions.push(:withdraw(choose_covers(masks, at, overlaps, policy.copies)))
  }

  decisions
}

type Wanted { issue: Size, copies: Int }

// Staff check each cover on the shelf, so an offer is passed over if it adds nothing to those
// before.
fn choose_covers(masks: IssueMasks, withdrawn: Size, offers: [Overlap], copies: Int) -> List<Size> {
  var wanted = List<Wanted>(), covers = List<Size>()
  for word in masks.mask(withdrawn) {
    word.each_issue(issue => wanted.push(Wanted { issue, copies }))
  }

  for offer in offers {
    var helps = false
    for edit want in wanted {
      if masks.holds(offer.other, want.issue) {
        want.copies -= 1
        helps = true
      }
    }

    if helps { covers.push(offer.other) }
    wanted.retain(want => want.copies > 0)
  }

  covers.sorted()
}
