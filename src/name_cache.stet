// Remembers a number for each of some names, to find it again by the name's exact bytes.
//
// A name is left out if its few slots are taken, so no choice of names can make a search long.
import masks
import ./words { first_bytes }

// Names are compared this many bytes at a time, so that many must follow one that's looked up.
const padding = 64
const slots_to_try = 4

// An entry in `entries` is a name's size, its number and its bytes. A slot has an entry's offset,
// or 0, where there's an entry that's too long to match anything.
pub type NameCache {
  slots: List<u32>,
  entries: List<u8>,
  pub readonly added: ProofOnly<List<(List<u8>, u32)>> = proof_only([]),
}
  claim @entries.size >= 8 + padding and @entries.load_le32(0) == u32.max_value()
  claim every offset in @slots {
    offset == 0 or any (name, number) in @added { is_entry(@entries, offset, name, number) }
  }

spec fn is_entry(entries: [u8], offset: Int, name: [u8], number: u32) -> Bool {
  0 <= offset
    and offset + 8 + name.size + padding <= entries.size
    and entries.load_le32(offset) == name.size
    and entries.load_le32(offset + 4) == number
    and entries[offset + 8..offset + 8 + name.size] == name
}

pub fn NameCache.new(expected_names: Size) -> NameCache {
  claim result.added.is_empty()

  NameCache {
    slots: List.filled(1 << (6 * expected_names + 4).bit_width(), 0),
    entries: List.filled(8 + padding, 0xff),
  }
}

pub fn NameCache.add(edit self, name: [u8], number: u32) {
  claim @added == old @added or @added == old @added + [(name, number)]

  offset = u32.of(@entries.size - padding) else return
  size = u16.of(name.size) else return
  text = concat([name, [0; padding]])
  hashed = hash(text, 0, name.size)
  for step in 0..slots_to_try {
    edit slot = @slots[(hashed + step) & (@slots.size - 1)]
    if slot != 0 { continue }

    slot = offset
    @entries.truncate(offset)
    @entries.put_le32(size)
    @entries.put_le32(number)
    @entries.extend(text)
    @added = proof_only(@added + [(name, number)])
    prove is_entry(@entries, offset, name, number)
    prove every known in old @slots {
      every (each, its_number) in old @added {
        if is_entry(old @entries, known, each, its_number) {
          is_entry(@entries, known, each, its_number)
        }
      }
    }

    return
  }
}

// A large cache is mostly out of the processor's own. So to look up many names, call this for each,
// then `prefetch` for each, and then `get`.
pub inline fn NameCache.first_slot(self, text: [u8], start: Size, end: Size) -> Size {
  slot = hash(text, start, end - start) & (@slots.size - 1)
  @slots.prefetch(slot)
  slot
}

pub inline fn NameCache.prefetch(self, first_slot: Size) {
  offset = Int(@slots[first_slot])
  @entries.prefetch(offset)
  @entries.prefetch(offset + padding)
}

pub inline fn NameCache.get(self, first_slot: Size, text: [u8], start: Size, end: Size) -> u32? {
  require start <= end < u32.max_value()
  claim if result is some(number) { end <= text.size and @added.has((text[start..end], number)) }

  size = end - start
  for step in 0..slots_to_try {
    offset = Int(@slots[(first_slot + step) & (@slots.size - 1)])
    entry = @entries[offset..offset + 8 + padding]
    if entry.load_le32(0) != size { continue }

    sought = text[start..start + padding]
    var differences = [u8(0); padding]
    for k in 0..padding { differences[k] = entry[8 + k] ^ sought[k] }
    same = masks.bitmask_x64(k => differences[k] == 0)
    if (~same).trailing_zeros() >= size
        or (size > padding and @entries[offset + 8..offset + 8 + size] == text[start..end]) {
      prove every k in 0..min(size, padding) { entry[8 + k] == sought[k] }

      return entry.load_le32(4)
    }
  }

  none
}

// Mixes the name's first 16 bytes and its last 16.
inline fn hash(text: [u8], start: Size, size: Size) -> Size {
  last = max(size - 8, 0)
  name = text[start..start + last + 8]
  head = first_bytes(name.load_le64(0), min(size, 8))
  rest = name.load_le64(min(8, last)).rotate_left(21)
    +% name.load_le64(max(last - 8, 0)).rotate_left(43)
    +% name.load_le64(last) *% 0x9e37_79b9_7f4a_7c15
  mixed = head +% (rest & (u64(0) -% u64(Int(size >= 8))))
  Int(((mixed ^ (mixed >> 32)) *% 0x9e37_79b9_7f4a_7c15) >> 32)
}
