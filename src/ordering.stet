// A counting sort.

// Calls `put(place, at)` to give each of `0..count` its place in order of their keys. Returns where
// each key's places start, and then where the last ends.
pub inline fn order_by_key(
  count: Size,
  key_count: Size,
  key: fn(Size) -> Size,
  put: fn(Size, Size),
) -> List<Size> {
  var starts = List<Size>.filled(key_count + 1, 0), total: Size = 0
  edit next = starts[1..]
  for at in 0..count { next[key(at)] += 1 }
  for edit each in next { (each, total) = (total, total + each) }
  for at in 0..count {
    edit place = next[key(at)]
    put(place, at)
    place += 1
  }

  starts
}
