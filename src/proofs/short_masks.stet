part of short_masks

proof fn counts_shared(all: ShortMasks, volume: Int, other: Int, shared: u32) {
  require 0 <= volume < all.count(), 0 <= other < all.starts.size
  require is_shared(
    shared,
    all.starts[volume],
    all.bits[volume],
    all.starts[other],
    all.bits[other],
  )
  claim shared.count_ones() == shared_by(all.holdings, volume, other)
  claim (shared != 0) == (shared.count_ones() > 0)

  if other >= all.count() { return }
  (own, theirs, start) = (all.holdings[volume], all.holdings[other], Int(all.starts[volume]))
  overlap.bits_count_shared(shared, own, theirs, start)
  overlap.all_are_between(own, theirs, start, start + 32)
}

spec fn are_waiting(
  all: ShortMasks,
  volume: Int,
  from: Int,
  next_block: Int,
  shared: [u32; lanes],
  waiting: u64,
) -> Bool {
  first = next_block - lanes
  every k in 0..64 {
    if has_bit(waiting, k) {
      k < lanes
        and first + k >= from
        and 0 < shared[k].count_ones() == shared_by(all.holdings, volume, first + k)
    }
  }
    and every other in from..next_block {
      if shared_by(all.holdings, volume, other) > 0 { has_bit(waiting, other - first) }
    }
}
