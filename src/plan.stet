// A plan for one title. The only way to make one is through a check that reads the volumes' issues
// directly, so a slip in the masks or the search can't put an unsafe withdrawal in a report.
import masks
import ./numbering { Span }
import ./volume { Policy, Title, Volume, is_sound, own_share }

// A decision is about a whole volume. A withdrawal has a range of the list of covers.
pub type Decision = keep | withdraw(from: Size, to: Size)

// A cover is a position in the title's volumes, and a withdrawal's are in order.
pub data Decisions { by_volume: List<Decision> = [], covers: List<Size> = [] }

pub fn Decisions.keep(edit self) { @by_volume.push(:keep) }

pub fn Decisions.withdraw(edit self, covers: [Size]) {
  @by_volume.push(:withdraw(@covers.size, @covers.size + covers.size))
  @covers.extend(covers)
}

// Returns none if the volume stays.
pub inline fn Decisions.covers_of(self, volume: Size) -> [Size]? {
  :withdraw(from, to) = @by_volume[volume] else return none
  @covers[from..to]
}

pub type Plan {
  pub readonly title: read Title,
  pub readonly policy: Policy,  // Its copies include those that partners keep.
  pub readonly decided: Decisions,
  pub readonly was_mended: Bool = false,  // If so, the planner has a bug.
}
  claim is_safe(@title.volumes, own_share(@policy, @title), @decided)

// Makes a plan of any decisions at all, by keeping each volume whose withdrawal fails the check. So
// a slip in the planner costs some shelf, and doesn't stop a list that's half printed.
pub fn Plan.mended(title: Title, policy: Policy, take decided: Decisions) -> Plan {
  from title

  claim never panics
  claim identical(result.title, title) and result.policy == policy
  claim result.was_mended == not is_safe(title.volumes, own_share(policy, title), old decided)
  claim result.decided.covers == old decided.covers
  claim every at, decision in result.decided.by_volume {
    decision
      == if may_go(title.volumes, own_share(policy, title), old decided, at) {
        (old decided).by_volume[at]
      } else {
        :keep
      }
  }

  share = policy.own_share(title)
  if check_all(title.volumes, share, decided) { return Plan { title, policy, decided } }

  by_volume = List<Decision>.filled_by(title.volumes.size, at => {
    if check_one(title.volumes, share, decided, at) { decided.by_volume[at] } else { :keep }
  })

  Plan { title, policy, decided: Decisions { by_volume, covers: decided.covers }, was_mended: true }
}

fn check_one(volumes: [Volume], policy: Policy, decided: Decisions, at: Size) -> Bool {
  require at < volumes.size
  claim result == may_go(volumes, policy, decided, at)

  if decided.by_volume.size != volumes.size or volumes[at].must_stay { return false }
  :withdraw(from, to) = decided.by_volume[at] else return false
  from <= to <= decided.covers.size
    and check_covers(volumes, policy, decided.by_volume, decided.covers[from..to])
    and check_issues(volumes, policy, volumes[at], decided.covers[from..to])
}

simd fn check_all(volumes: [Volume], policy: Policy, decided: Decisions) -> Bool {
  claim result == is_safe(volumes, policy, decided)

  decisions = decided.by_volume[..]
  if decisions.size != volumes.size { return false }

  windows = windows_of(volumes, policy, decisions)
  for at, decision in decisions {
    :withdraw(from, to) = decision else continue
    if volumes[at].must_stay or not (from <= to <= decided.covers.size) { return false }

    covers = decided.covers[from..to]
    if is_covered_in_windows(volumes, policy, decisions, windows, at, covers) { continue }
    if not check_covers(volumes, policy, decisions, covers) { return false }
    if not check_issues(volumes, policy, volumes[at], covers) { return false }
  }

  true
}

// If bit k is set, the volume holds the issue at `start + k`. If it's whole, it holds no others.
type Window { start: Size, bits: u32, is_whole: Bool, can_cover: Bool }

spec fn is_window_of(window: Window, volume: Volume) -> Bool {
  every k in 0..32 {
    if has_bit(window.bits, k) { holds(volume, window.start + k) }
  }
    and if window.is_whole {
      every span in volume.issues { is_within(span, window.start, window.bits) }
    }
}

spec fn is_within(span: Span, start: Int, bits: u32) -> Bool {
  start <= span.start
    and span.end <= start + 32
    and every issue in span.start..span.end { has_bit(bits, issue - start) }
}

spec fn are_windows_of(
  windows: [Window],
  volumes: [Volume],
  policy: Policy,
  decisions: [Decision],
) -> Bool {
  windows.size == volumes.size and decisions.size == volumes.size and every at, window in windows {
    is_window_of(window, volumes[at])
      and window.can_cover == (decisions[at] is :keep and is_sound(volumes[at], policy))
  }
}

fn windows_of(volumes: [Volume], policy: Policy, decisions: [Decision]) -> List<Window> {
  require decisions.size == volumes.size
  claim are_windows_of(result, volumes, policy, decisions)

  List.filled_by(volumes.size, at => {
    window_of(volumes[at], (decisions[at] is :keep) & policy.is_sound(volumes[at]))
  })
}

inline fn window_of(volume: Volume, can_cover: Bool) -> Window {
  claim is_window_of(result, volume) and result.can_cover == can_cover

  start = volume.issues[0].start
  var bits: u32 = 0, is_whole = true
  for span in volume.issues {
    if start <= span.start and span.end - start <= 32 {
      bits |= bits_between(span.start - start, span.end - start)
    } else {
      is_whole = false
    }
  }

  Window { start, bits, is_whole, can_cover }
}

inline fn bits_between(low: Int, high: Int) -> u32 {
  require 0 <= low < high <= 32
  claim every k in 0..32 { has_bit(result, k) == (low <= k < high) }

  u32((u64(1) << high) - (u64(1) << low))
}

// The quick way to pass a withdrawal, which counts the copies of all its issues at once. If this is
// false, it may still be covered.
inline fn is_covered_in_windows(
  volumes: [Volume],
  policy: Policy,
  decisions: [Decision],
  windows: [Window],
  withdrawn: Size,
  covers: [Size],
) -> Bool {
  proved require withdrawn < windows.size, are_windows_of(windows, volumes, policy, decisions)
  claim if result { are_retained_and_sound(volumes, policy, decisions, covers) }
  claim if result {
    has_enough_copies(volumes, policy, volumes[withdrawn], covers)
  }

  own = windows[withdrawn]
  if not own.is_whole or not (policy.copies <= covers.size <= u32.max_value()) { return false }

  var counts = [u32(0); 32], least: Size = 0
  for at, cover in covers {
    invariant are_retained_and_sound(volumes, policy, decisions, covers[..at])
    invariant if at > 0 { covers[at - 1] < least }
    invariant every k in 0..32 {
      counts[k] <= copies_among(volumes, covers[..at], own.start + k)
    }

    if not (least <= cover < windows.size and windows[cover].can_cover) { return false }
    least = cover + 1
    counts = with_copy(counts, moved(windows[cover].bits, windows[cover].start - own.start))
  }

  required = u32(policy.copies)
  (masks.bitmask_x32(k => counts[k] < required) & own.bits) == 0
}

inline fn moved(bits: u32, distance: Int) -> u32 {
  claim every k in 0..32 {
    if has_bit(result, k) { 0 <= k - distance < 32 and has_bit(bits, k - distance) }
  }

  if -32 < distance < 32 { u32.wrap((u64(bits) <<% (distance + 32)) >> 32) } else { 0 }
}

// No count can wrap, since there are fewer than 2^32 covers.
inline fn with_copy(counts: [u32; 32], bits: u32) -> [u32; 32] {
  claim every k in 0..32 { result[k] <= Int(counts[k]) + Int(has_bit(bits, k)) }

  var more = [u32(0); 32]
  for k in 0..32 { more[k] = counts[k] +% ((bits >> k) & 1) }
  more
}

fn check_covers(volumes: [Volume], policy: Policy, decisions: [Decision], covers: [Size]) -> Bool {
  require decisions.size == volumes.size
  claim result == are_retained_and_sound(volumes, policy, decisions, covers)

  for at, cover in covers {
    if cover >= volumes.size or (at > 0 and covers[at - 1] >= cover) { return false }
    if decisions[cover] is not :keep or not policy.is_sound(volumes[cover]) { return false }
  }

  true
}

fn check_issues(volumes: [Volume], policy: Policy, withdrawn: Volume, covers: [Size]) -> Bool {
  proved require every cover in covers { cover < volumes.size }
  claim result == has_enough_copies(volumes, policy, withdrawn, covers)

  for span in withdrawn.issues {
    for issue in span.start..span.end {
      if covers.count(cover => has_issue(volumes[cover], issue)) < policy.copies { return false }
    }
  }

  true
}

fn has_issue(volume: Volume, issue: Int) -> Bool {
  claim result == holds(volume, issue)

  // A range of whole volumes has a span for each one that has an extra, so there may be many.
  at = volume.issues.partition_point(span => span.end <= issue)
  at < volume.issues.size and volume.issues[at].start <= issue
}

spec fn holds(volume: Volume, issue: Int) -> Bool {
  any span in volume.issues { span.start <= issue < span.end }
}

// Being in order, the covers are different volumes.
spec fn are_retained_and_sound(
  volumes: [Volume],
  policy: Policy,
  decisions: [Decision],
  covers: [Size],
) -> Bool {
  decisions.size == volumes.size
    and every at in 1..covers.size { covers[at - 1] < covers[at] }
    and every cover in covers {
      cover < volumes.size and decisions[cover] is :keep and is_sound(volumes[cover], policy)
    }
}

spec fn copies_among(volumes: [Volume], covers: [Size], issue: Int) -> Int {
  covers.count(cover => cover < volumes.size and holds(volumes[cover], issue))
}

spec fn has_enough_copies(
  volumes: [Volume],
  policy: Policy,
  withdrawn: Volume,
  covers: [Size],
) -> Bool {
  every span in withdrawn.issues {
    every issue in span.start..span.end { copies_among(volumes, covers, issue) >= policy.copies }
  }
}

spec fn is_safe(volumes: [Volume], policy: Policy, decided: Decisions) -> Bool {
  decided.by_volume.size == volumes.size and every at, decision in decided.by_volume {
    if decision is :withdraw(from, to) {
      not volumes[at].must_stay
        and from <= to <= decided.covers.size
        and are_retained_and_sound(volumes, policy, decided.by_volume, decided.covers[from..to])
        and has_enough_copies(volumes, policy, volumes[at], decided.covers[from..to])
    }
  }
}

// Whether the volume is withdrawn, and that meets the rules.
spec fn may_go(volumes: [Volume], policy: Policy, decided: Decisions, at: Int) -> Bool {
  0 <= at < volumes.size == decided.by_volume.size
    and decided.by_volume[at] is :withdraw(from, to)
    and not volumes[at].must_stay
    and from <= to <= decided.covers.size
    and are_retained_and_sound(volumes, policy, decided.by_volume, decided.covers[from..to])
    and has_enough_copies(volumes, policy, volumes[at], decided.covers[from..to])
}

// The number of sound copies of an issue in the first `count` volumes, before any withdrawals.
spec fn sound_copies_before(plan: Plan, issue: Int, count: Int) -> Int {
  if count <= 0 or count > plan.title.volumes.size { return 0 }
  volume = plan.title.volumes[count - 1]
  sound_copies_before(plan, issue, count - 1)
    + Int(holds(volume, issue) and is_sound(volume, plan.policy))
}

// The same, once the plan has been carried out.
spec fn sound_copies_after(plan: Plan, issue: Int, count: Int) -> Int {
  claim result >= 0

  if count <= 0 or count > plan.title.volumes.size { return 0 }
  volume = plan.title.volumes[count - 1]
  stays = plan.decided.by_volume[count - 1] is :keep
  sound_copies_after(plan, issue, count - 1)
    + Int(stays and holds(volume, issue) and is_sound(volume, plan.policy))
}

// An issue ends with the required number of sound copies, counting ours and the partners' together,
// or else with all that it had. Whatever partners keep, our last sound copy stays.
pub proof fn no_issue_is_left_short(plan: Plan, issue: Int) {
  spec had = sound_copies_before(plan, issue, plan.title.volumes.size)
  spec left = sound_copies_after(plan, issue, plan.title.volumes.size)
  claim left + plan.title.partner_copies >= plan.policy.copies or left >= had
  claim left >= min(1, had)

  is_untouched_or_covered(plan, issue, plan.title.volumes.size)
}

// An issue that the depot held, in any condition, is still held afterward.
pub proof fn no_issue_is_lost(plan: Plan, holder: Size, issue: Int) {
  require holder < plan.title.volumes.size, holds(plan.title.volumes[holder], issue)
  claim any at, volume in plan.title.volumes {
    plan.decided.by_volume[at] is :keep and holds(volume, issue)
  }

  if plan.decided.by_volume[holder] is :withdraw(from, to) {
    prove copies_among(plan.title.volumes, plan.decided.covers[from..to], issue) >= 1
  }
}

pub proof fn withdrawal_names_a_cover(plan: Plan, volume: Size) {
  require volume < plan.title.volumes.size
  claim if plan.decided.by_volume[volume] is :withdraw(from, to) { from < to }
}

proof fn is_untouched_or_covered(plan: Plan, issue: Int, count: Int) {
  require 0 <= count <= plan.title.volumes.size
  claim sound_copies_after(plan, issue, count) == sound_copies_before(plan, issue, count)
    or sound_copies_after(plan, issue, plan.title.volumes.size)
      >= own_share(plan.policy, plan.title).copies

  if count == 0 { return }
  is_untouched_or_covered(plan, issue, count - 1)
  if plan.decided.by_volume[count - 1] is :withdraw(from, to)
      and holds(plan.title.volumes[count - 1], issue) {
    covers_are_copies(plan, plan.decided.covers[from..to], issue, plan.title.volumes.size)
  }
}

// Each cover that holds the issue is one of the sound copies that are left.
proof fn covers_are_copies(plan: Plan, covers: [Size], issue: Int, count: Int) {
  require 0 <= count <= plan.title.volumes.size,
    covers.is_empty() or covers[covers.size - 1] < count
  require are_retained_and_sound(plan.title.volumes, plan.policy, plan.decided.by_volume, covers)
  claim copies_among(plan.title.volumes, covers, issue) <= sound_copies_after(plan, issue, count)

  if covers.is_empty() { return }
  rest = if covers[covers.size - 1] == count - 1 { covers[..covers.size - 1] } else { covers }
  covers_are_copies(plan, rest, issue, count - 1)
}
