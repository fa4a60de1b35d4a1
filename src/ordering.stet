// A counting sort.
part proofs/ordering

// The positions, in order, of those among the first `count` that have this key.
pub spec fn positions_of(keys: [Size], key: Int, count: Int) -> [Int] {
  claim every at in result { 0 <= at < min(count, keys.size) and keys[at] == key }
  claim if 0 <= count <= keys.size { result.size == keys[..count].count(each => each == key) }

  if not (0 < count <= keys.size) { return [] }
  earlier = positions_of(keys, key, count - 1)
  if keys[count - 1] == key { earlier + [count - 1] } else { earlier }
}

// Key k has `positions[starts[k]..starts[k + 1]]`.
pub data Order { positions: List<Int>, starts: List<Size> }

pub spec fn Order.is_of(self, keys: [Size], key_count: Int) -> Bool {
  @positions.size == keys.size
    and @starts.size == key_count + 1
    and key_count >= 0
    and @starts[0] == 0
    and @starts[key_count] == keys.size
    and every key in keys { key < key_count }
    and every later, start in @starts {
      every earlier in 0..later { @starts[earlier] <= start }
    }
    and every key in 0..key_count {
      @positions[@starts[key]..@starts[key + 1]] == positions_of(keys, key, keys.size)
    }
}

// Puts the positions of `keys` in order of their keys.
pub inline fn order_by_key(keys: [Size], key_count: Size) -> Order {
  claim result.is_of(keys, key_count)

  var starts = first_places(keys, key_count), positions = List.filled(keys.size, 0)
  proof below_grows(keys)
  for at, key in keys {
    invariant starts.size == key_count + 1 and starts[0] == 0 and positions.size == keys.size
    invariant every k in 0..key_count {
      starts[k + 1] == below(keys, k) + positions_of(keys, k, at).size <= below(keys, k + 1)
    }

    invariant every k in 0..key_count {
      appears(positions, positions_of(keys, k, at), below(keys, k))
    }

    proof has_room(keys, at)
    positions[starts[key + 1]] = at
    starts[key + 1] += 1
  }

  prove every k in 0..key_count + 1 { starts[k] == below(keys, k) }
  Order { positions, starts }
}

// Item k + 1 is the first place for key k.
inline fn first_places(keys: [Size], key_count: Size) -> List<Size> {
  claim result.size == key_count + 1 and result[0] == 0 and every key in keys { key < key_count }
  claim every k in 0..key_count { result[k + 1] == below(keys, k) }

  var starts = List<Size>.filled(key_count + 1, 0), total: Size = 0
  for at, key in keys {
    invariant starts.size == key_count + 1
      and starts[0] == 0
      and every each in keys[..at] { each < key_count }
    invariant every k in 0..key_count { starts[k + 1] == keys[..at].count(each => each == k) }

    starts[key + 1] += 1
  }

  for key in 0..key_count {
    invariant starts.size == key_count + 1 and starts[0] == 0 and total == below(keys, key)

    (starts[key + 1], total) = (total, total + starts[key + 1])
  }

  starts
}
