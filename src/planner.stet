// Chooses the volumes of a title to keep, and the covers to name for the rest.
//
// A search selects the volumes, `settle` lets rival plans replace its choice if it was crowded, and
// `decide` names the covers.
//
// The steps here work for any title. Most titles have short masks and take those of short_planner.
import ./cost { Cost, in_tenths, search_cost }
import ./flow
import ./issue_masks { IssueMasks }
import ./numbering { Span }
import ./overlap { Overlap }
import ./plan { Decisions }
import ./search { Candidate, cheapest_cover }
import ./short_masks { ShortMasks }
import ./short_planner { Selection }
import ./stock { count_copies }
import ./volume { Policy, Title, Volume }

// Nothing here is proved, so the result has to go through `Plan.mended`.
pub fn propose(title: Title, policy: Policy) -> Decisions {
  plan_if_short(title, policy) else plan_any(title, policy)
}

fn plan_if_short(title: Title, policy: Policy) -> Decisions? {
  match policy.copies {
    1 => plan_short<1>(title, policy)
    2 => plan_short<2>(title, policy)
    3 => plan_short<3>(title, policy)
    4 => plan_short<4>(title, policy)
    else => none
  }
}

fn plan_short<n>(title: Title, policy: Policy) -> Decisions? {
  masks = try ShortMasks.of(title.volumes)
  selected = try short_planner.select<n>(title.volumes, policy, masks)
  short_planner.decide<n>(title.volumes, policy, masks, settle(title, policy, selected))
}

fn plan_any(title: Title, policy: Policy) -> Decisions {
  masks = IssueMasks(title.volumes)
  selected = select(title.volumes, policy, masks)
  decide(title.volumes, policy, masks, settle(title, policy, selected))
}

fn select(volumes: [Volume], policy: Policy, masks: IssueMasks) -> Selection {
  is_pinned = find_pinned(volumes, policy)
  candidates = find_candidates(volumes, policy, is_pinned)
    .map(at => Candidate { volume: at, cost: in_tenths(search_cost(volumes[at])) })
  cover = cheapest_cover(masks, candidates, find_needs(volumes, policy, is_pinned))

  var is_kept = copy is_pinned
  for at in cover.kept { is_kept[at] = true }
  Selection { is_pinned, is_kept, was_crowded: cover.was_crowded, may_have_spares: true }
}

// Returns the volumes that stay. A crowded search may end far from the best, so then its rivals are
// tried too. The plan that costs least stands, or the earliest of those that tie.
fn settle(title: Title, policy: Policy, take selected: Selection) -> List<Bool> {
  volumes = title.volumes
  Selection { is_pinned, is_kept, was_crowded, may_have_spares } = take selected
  var best = is_kept
  if may_have_spares { drop_spares(volumes, policy, is_pinned, edit best) }
  if not was_crowded { return best }

  var rivals = rival_plans(title, policy, is_pinned)
  for edit rival in rivals {
    drop_spares(volumes, policy, is_pinned, edit rival)
    if Cost.of_kept(volumes, rival) < Cost.of_kept(volumes, best) { best = copy rival }
  }

  best
}

// Returns one plan by a flow, which is near the best unless that has volumes with gaps, and a
// second if the title has extras.
fn rival_plans(title: Title, policy: Policy, is_pinned: [Bool]) -> List<List<Bool>> {
  (volumes, published) = (title.volumes, title.numbering)
  everything = [Span { start: 0, end: published.issue_count }]
  all_at_once = with_cover_of(everything, volumes, policy, is_pinned)
  if not published.has_extras() { return [all_at_once] }

  // An extra that's bound apart looks like a gap in each volume that passes over it, unless the
  // ordinary issues are covered first.
  ordinary = published.positions_of([Span { start: 0, end: published.ordinary.issue_count }])
  ordinary_first = with_cover_of(ordinary, volumes, policy, is_pinned)
  [all_at_once, with_cover_of(everything, volumes, policy, ordinary_first)]
}

// Returns the volumes that are kept already, and those that the flow adds to cover these issues.
fn with_cover_of(issues: [Span], volumes: [Volume], policy: Policy, is_kept: [Bool]) -> List<Bool> {
  all_needs = find_needs(volumes, policy, is_kept)
  var needs = List.filled(all_needs.size, u32(0))
  for span in issues {
    for issue in span.start..min(span.end, needs.size) { needs[issue] = all_needs[issue] }
  }

  candidates = find_candidates(volumes, policy, is_kept)
  var found = copy is_kept
  for at in flow.narrowest_cover(volumes, candidates, needs) { found[at] = true }
  found
}

// A pinned volume stays whatever else does, because staff said so or it has an issue that's short.
fn find_pinned(volumes: [Volume], policy: Policy) -> List<Bool> {
  sound_copies = count_copies(volumes, at => policy.is_sound(volumes[at]))
  volumes.map(each => each.must_stay or fewest_copies(each, sound_copies) < policy.copies)
}

fn fewest_copies(volume: Volume, copies: [u32]) -> u32 {
  var fewest = u32.max_value()
  for span in volume.issues {
    for count in copies[span.start..span.end] { fewest = min(fewest, count) }
  }

  fewest
}

// Returns the number of sound copies that each issue needs beyond those that are kept already.
fn find_needs(volumes: [Volume], policy: Policy, is_kept: [Bool]) -> List<u32> {
  kept = count_copies(volumes, at => policy.is_sound(volumes[at]) and is_kept[at])
  var needs = count_copies(volumes, at => policy.is_sound(volumes[at]))
  for issue, edit need in needs {
    need = u32(max(min(Int(need), policy.copies) - kept[issue], 0))
  }

  needs
}

// Returns the volumes that could meet those needs.
fn find_candidates(volumes: [Volume], policy: Policy, is_kept: [Bool]) -> List<Size> {
  var candidates = List<Size>()
  for at, each in volumes {
    if policy.is_sound(each) and not is_kept[at] { candidates.push(at) }
  }

  candidates
}

// Gives up each kept volume that the others can do without, starting with the widest. The search
// only leaves any if it had too many choices to follow, and the flow if it kept a volume with gaps.
fn drop_spares(volumes: [Volume], policy: Policy, is_pinned: [Bool], edit is_kept: [Bool]) {
  var copies = count_copies(volumes, at => is_kept[at] and policy.is_sound(volumes[at]))
  var order = List.filled_by(volumes.size, at => at).filter(at => is_kept[at] and not is_pinned[at])
  order.sort_by(at => Cost.of(volumes[at]))

  for at in reverse order {
    if fewest_copies(volumes[at], copies) <= policy.copies { continue }

    is_kept[at] = false
    for span in volumes[at].issues {
      for edit count in copies[span.start..span.end] { count -= 1 }
    }
  }
}

fn decide(volumes: [Volume], policy: Policy, masks: IssueMasks, is_kept: [Bool]) -> Decisions {
  var decided = Decisions {}, comparer = masks.comparer(), overlaps = List<Overlap>()
  for at in 0..volumes.size {
    if is_kept[at] {
      decided.keep()
      continue
    }

    comparer.find_overlaps(at, edit overlaps)
    overlaps.retain(overlap => is_kept[overlap.other] and policy.is_sound(volumes[overlap.other]))
    overlaps.sort_by(overlap => -Int(overlap.shared))
    decided.withdraw(choose_covers(masks, at, overlaps, policy.copies))
  }

  decided
}

type Wanted { issue: Size, copies: Int }

// Staff check each cover on the shelf, so an offer is passed over if it adds nothing to those
// before.
fn choose_covers(masks: IssueMasks, withdrawn: Size, offers: [Overlap], copies: Int) -> List<Size> {
  var wanted = List<Wanted>(), covers = List<Size>()
  for word in masks.mask(withdrawn) {
    word.each_issue(issue => wanted.push(Wanted { issue, copies }))
  }

  for offer in offers {
    var helps = false
    for edit want in wanted {
      if masks.holds(offer.other, want.issue) {
        want.copies -= 1
        helps = true
      }
    }

    if helps { covers.push(offer.other) }
    wanted.retain(want => want.copies > 0)
  }

  covers.sorted()
}
