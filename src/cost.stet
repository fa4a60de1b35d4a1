// What makes one plan better than another: less shelf, and then less wear.
import ./volume { Volume }

// The cost of keeping some volumes, with their width in tenths of a millimeter. Costs are compared
// by width first.
pub data Cost { width: Int = 0, wear: Int = 0 }

Cost is Ordered

pub inline fn Cost.of(volume: Volume) -> Cost {
  Cost { width: volume.width.units, wear: volume.grade.wear }
}

pub fn Cost.of_kept(volumes: [Volume], is_kept: [Bool]) -> Cost {
  var total = Cost {}
  for at, each in volumes {
    if not is_kept[at] { continue }
    cost = Cost.of(each)
    total = Cost { width: total.width + cost.width, wear: total.wear + cost.wear }
  }

  total
}

// The cost as one number, for the searches and the flow to add up. It takes `scale` grades of wear
// to outweigh a tenth of a millimeter, so with a large one, wear only settles ties.
pub inline fn Cost.scaled(self, scale: Int) -> Int { @width * scale + @wear }

// The two searches only keep the same volumes if they have the same scale. It's a power of two, so
// that `in_tenths` is exact, and small enough for the short search to hold its costs in 32 bits.
const search_scale = 1024

pub inline fn search_cost(volume: Volume) -> Int { Cost.of(volume).scaled(search_scale) }

// A search cost in tenths of a millimeter, which is how the searches rank their choices.
pub inline fn in_tenths(cost: Int) -> F64 { F64(cost) / F64(search_scale) }
