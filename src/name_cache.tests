fn found_in(cache: NameCache, name: Str) -> u32? {
  (text, end) = (concat(["x", name, "y".repeat(padding)]), 1 + name.size)
  cache.get(cache.first_slot(text, 1, end), text, 1, end)
}

test "a name is found by all of its bytes, and no others" {
  name = "abcdefghij".repeat(10).first_bytes(each(0, 1, 7, 8, 9, 33, 63, 64, 65, 100)) + ""
  var cache = NameCache(1)
  expect found_in(cache, name) is none
  cache.add(name, 7)
  expect found_in(cache, name) == 7 and found_in(cache, name + "y") is none
  for at in 0..name.size {
    expect found_in(cache, "{name.first_bytes(at)}_{name.last_bytes(name.size - at - 1)}") is none
  }
}

test "a full cache forgets names, and doesn't mix them up" {
  var cache = NameCache(1)
  for number in 0..100 { cache.add("name {number}", u32(number)) }
  for number in 0..100 {
    expect (found_in(cache, "name {number}") else u32(number)) == number
  }
}
