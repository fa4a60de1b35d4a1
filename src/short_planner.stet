// The steps of the module planner, for a title with short masks. They give the same answers.
import masks
import ./cost { search_cost }
import ./plan { Decisions }
import ./short_masks { ShortMasks, Tally, add_copy, are_positions, lanes }
import ./short_search { cheapest_cover }
import ./volume { Policy, Volume }

pub data Selection {
  is_pinned: List<Bool>,
  is_kept: List<Bool>,
  was_crowded: Bool,      // The search had more choices than it could follow.
  may_have_spares: Bool,  // If not, no volume that's kept could be done without.
}

// Chooses the volumes to keep, if n copies are required. Returns none if the search gives up.
pub simd fn select<n>(volumes: [Volume], policy: Policy, all: ShortMasks) -> Selection? {
  require n < 5, all.count() == volumes.size

  end = volumes.last()?.start() else 0
  is_sound = volumes.map(each => policy.is_sound(each))
  sound_copies = Tally.of<n>(all, positions_where(volumes.size, at => is_sound[at]), end)
  is_pinned = List.filled_by(volumes.size, at => {
    volumes[at].must_stay | ((all.bits[at] & ~sound_copies.above(n - 1, all.starts[at])) != 0)
  })

  pinned = positions_where(volumes.size, at => is_sound[at] & is_pinned[at])
  candidates = positions_where(volumes.size, at => is_sound[at] & (not is_pinned[at]))
  costs = candidates.map(at => search_cost(volumes[at]))
  cover = try cheapest_cover<n>(all.select(candidates), costs, Tally.of<n>(all, pinned, end))

  var is_kept = copy is_pinned
  chosen = cover.kept.map(at => candidates[at])
  for at in chosen { is_kept[at] = true }

  var may_have_spares = false
  if cover.was_crowded {
    copies = Tally.of<5>(all, pinned + chosen, end)
    may_have_spares = chosen.any(at => (all.bits[at] & ~copies.above(n, all.starts[at])) == 0)
  }

  Selection { is_pinned, is_kept, was_crowded: cover.was_crowded, may_have_spares }
}

// Every position is written, and the unwanted ones are written over, since a branch would often be
// guessed wrong.
inline fn positions_where(count: Size, is_wanted: fn(Size) -> Bool) -> List<u32> {
  claim are_positions(result, count)

  var found = List.filled(count, u32(0)), size: Size = 0
  for at in 0..count {
    found[size] = u32(at)
    size += Int(is_wanted(at))
  }

  found.truncate(size)
  found
}

// Names the covers of each volume that isn't kept, if n copies are required.
pub simd fn decide<n>(
  volumes: [Volume],
  policy: Policy,
  all: ShortMasks,
  is_kept: [Bool],
) -> Decisions {
  require all.count() == volumes.size

  positions = positions_where(volumes.size, at => is_kept[at] & policy.is_sound(volumes[at]))
  offers = all.select(positions)

  var decisions = List.filled(volumes.size, plan.Decision.keep)
  var covers = List<Size>()
  var first: Size = 0
  covers.reserve((n + 2) * volumes.size)
  for at in positions_where(volumes.size, at => not is_kept[at]) {
    (start, bits) = (all.starts[at], all.bits[at])
    while offers.end(first) <= start { first += 1 }

    from = covers.size
    if offers.starts[first + lanes] < all.end(at) {
      choose_among_many<n>(offers, first, start, bits, positions, edit covers)
    } else {
      var chosen = choose_covers<n>(offers.shared_with(first, start, bits))
      while chosen != 0 {
        covers.push(positions[first + masks.first_set_bit(chosen)])
        chosen = masks.clear_first_set_bit(chosen)
      }
    }

    decisions[at] = :withdraw(from, covers.size)
  }

  Decisions { by_volume: decisions, covers }
}

// Offers take turns, by how much they share and then by position. One is named if it has an issue
// that fewer than n have before it, which every lane can work out at once.
inline fn choose_covers<n>(shared: [u32; lanes]) -> u64 {
  var priorities = [u32(0); lanes], copies = [[u32(0); lanes]; n]
  for k in 0..lanes {
    priorities[k] = u32(shared[k].count_ones() * lanes + (lanes - 1 - k))
  }

  var left: u64 = masks.bitmask_x16(k => shared[k] != 0)
  while left != 0 {
    offer = masks.first_set_bit(left)
    left = masks.clear_first_set_bit(left)

    var given = [u32(0); lanes]
    (priority, issues) = (priorities[offer], shared[offer])
    for k in 0..lanes {
      given[k] = if priority > priorities[k] { issues } else { 0 }
    }

    for level in reverse 1..n {
      for k in 0..lanes { copies[level][k] |= copies[level - 1][k] & given[k] }
    }

    for k in 0..lanes { copies[0][k] |= given[k] }
  }

  masks.bitmask_x16(k => (shared[k] & ~copies[n - 1][k]) != 0)
}

type Offer { volume: u32, shared: u32 }

simd fn choose_among_many<n>(
  offers: ShortMasks,
  first: Size,
  start: u32,
  bits: u32,
  positions: [u32],
  edit covers: List<Size>,
) {
  var found = List<Offer>(), at = first
  found.reserve(2 * lanes)
  while at < offers.count() and offers.starts[at] < Int(start) + bits.bit_width() {
    for lane, shared in offers.shared_with(at, start, bits) {
      if shared != 0 { found.push(Offer { volume: positions[at + lane], shared }) }
    }

    at += lanes
  }

  found.sort_by(offer => -offer.shared.count_ones())
  from = covers.size
  var copies = [u32(0); n]
  for offer in found {
    if (offer.shared & ~copies[n - 1]) != 0 { covers.push(offer.volume) }
    add_copy(edit copies, offer.shared)
  }

  covers[from..].sort()
}
