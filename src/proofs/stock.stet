part of stock

spec fn are_changes_of(changes: [Change], volumes: [Volume], policy: Policy) -> Bool {
  every issue, change in changes {
    change.held == copies_of(volumes, issue) - copies_of(volumes, issue - 1)
      and change.sound
        == sound_copies_of(volumes, policy, issue) - sound_copies_of(volumes, policy, issue - 1)
  }
}

spec fn has_added(before: [Change], after: [Change], issues: [Span], is_sound_copy: Bool) -> Bool {
  after.size == before.size and every issue, change in after {
    step = Int(includes(issues, issue)) - Int(includes(issues, issue - 1))
    change.held == before[issue].held + step
      and change.sound == before[issue].sound + if is_sound_copy { step } else { 0 }
  }
}

// Whether a span with this standing could be added at `start`, and touch no other in its list.
spec fn Shortfall.ends_before(self, standing: Standing, start: Int) -> Bool {
  every span in @unheld { span.end + Int(standing is :unheld) <= start }
    and every span in @short { span.end + Int(standing is :short) <= start }
}
