part of ordering

spec fn appears(all: [Int], part: [Int], start: Int) -> Bool {
  0 <= start
    and start + part.size <= all.size
    and every at, each in part { all[start + at] == each }
}

spec fn below(keys: [Size], key: Int) -> Int {
  claim 0 <= result <= keys.size

  keys.count(each => each < key)
}

proof fn below_grows(keys: [Size]) {
  claim every high: Size {
    every low in 0..high { below(keys, low) <= below(keys, high) }
  }
}

proof fn has_room(keys: [Size], at: Int) {
  require 0 <= at < keys.size
  claim below(keys, keys[at]) + positions_of(keys, keys[at], at).size < below(keys, keys[at] + 1)
}

// Each position has a place among those of its key.
pub proof fn each_has_a_place(order: Order, keys: [Size], key_count: Int, place: Int) {
  require order.is_of(keys, key_count), 0 <= place < keys.size
  claim 0 <= order.positions[place] < keys.size
  claim order.starts[keys[order.positions[place]]]
    <= place
    < order.starts[keys[order.positions[place]] + 1]

  key = key_at(order.starts, key_count, place)
  prove positions_of(keys, key, keys.size)[place - order.starts[key]] == order.positions[place]
}

spec fn key_at(starts: [Size], key_count: Int, place: Int) -> Int {
  require 0 <= key_count < starts.size, starts[0] <= place < starts[key_count]
  claim 0 <= result < key_count and starts[result] <= place < starts[result + 1]

  if starts[key_count - 1] <= place { key_count - 1 } else { key_at(starts, key_count - 1, place) }
}

// The places of the keys `low..high` have each position with such a key once, and no other.
pub proof fn each_is_placed_once(
  order: Order,
  keys: [Size],
  key_count: Int,
  low: Int,
  high: Int,
  position: Int,
) {
  require order.is_of(keys, key_count), 0 <= low <= high <= key_count
  claim order.positions[order.starts[low]..order.starts[high]].count_of(position)
    == Int(0 <= position < keys.size and low <= keys[position] < high)
  decreases high

  if low == high { return }
  each_is_placed_once(order, keys, key_count, low, high - 1, position)
  is_listed_once(keys, high - 1, keys.size, position)
}

pub proof fn is_listed_once(keys: [Size], key: Int, count: Int, position: Int) {
  require 0 <= count <= keys.size
  claim positions_of(keys, key, count).count_of(position)
    == Int(0 <= position < count and keys[position] == key)
}
