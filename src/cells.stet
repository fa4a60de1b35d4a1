// Finds the cells of CSV text, 64 bytes at a time.
import masks

// Offsets in a block fit in 16 bits.
pub const largest_block = 0xff80

// The size of the buffer for a block, in which any 16-bit offset has 128 bytes after it.
pub const buffer_size = 0x10000 + 128

// How many ends were found, and how many of those are carriage returns and line feeds.
// `has_quoted_break` is true if there's one of those two in quotes.
pub data Counts { ends: Size, line_ends: Size, has_quoted_break: Bool }

// Fills `ends` with the offsets of the separators, carriage returns and line feeds in
// `text[..size]` that aren't in quotes. The text starts outside quotes, and may stop anywhere.
// Returns none if a quote or a carriage return is out of place.
pub simd fn find_ends(text: [u8], size: Size, separator: u8, edit ends: [u16]) -> Counts? {
  require size <= largest_block, text.size == buffer_size, ends.size == buffer_size

  var count: Size = 0, lines: Size = 0, misplaced: u64 = 0, quoted_breaks: u64 = 0

  // These say what the last byte before the 64 was, in their lowest bits.
  var was_inside: u64 = 0, could_open: u64 = 1, had_closed: u64 = 0, had_return: u64 = 0
  for at in 0..size by 64 {
    var bytes = [u8(0); 64]
    for k in 0..64 { bytes[k] = text[at + k] }
    present = u64.max_value() >> max(at + 64 - size, 0)
    quotes = masks.bitmask_x64(k => bytes[k] == '"')
    inside = running_parity(quotes) ^ (u64(0) -% was_inside)
    all_feeds = masks.bitmask_x64(k => bytes[k] == '\n') & present
    all_returns = masks.bitmask_x64(k => bytes[k] == '\r') & present
    (feeds, returns) = (all_feeds & ~inside, all_returns & ~inside)
    quoted_breaks |= (all_feeds | all_returns) & inside
    found = (masks.bitmask_x64(k => bytes[k] == separator) & ~inside & present) | feeds | returns

    // A quote opens a cell or follows a closing one, as the second of "" does.
    closing = quotes & ~inside
    misplaced |= present
      & ((quotes & inside & ~(((found | closing) <<% 1) | could_open))
        | (((closing <<% 1) | had_closed) & ~(found | quotes))
        | (((returns <<% 1) | had_return) & ~feeds))
    (was_inside, could_open) = (inside >> 63, (found | closing) >> 63)
    (had_closed, had_return) = (closing >> 63, returns >> 63)

    // Eight offsets are written at a time, whether or not there are that many.
    var left = found, next = count
    loop {
      edit slots = ends[next..next + 8]
      for k in 0..8 {
        slots[k] = u16(at + left.trailing_zeros())
        left = masks.clear_first_set_bit(left)
      }

      if left == 0 { break }
      next += 8
    }

    count += found.count_ones()
    lines += (feeds | returns).count_ones()
  }

  if misplaced != 0 { return none }
  Counts { ends: count, line_ends: lines, has_quoted_break: quoted_breaks != 0 }
}

// Bit k of the result is set if an odd number of bits 0 to k are.
inline fn running_parity(bits: u64) -> u64 {
  var parity = bits
  for step in 0..6 { parity ^= parity <<% (1 << step) }
  parity
}

// Returns what a cell says, given how it's written.
pub fn unquoted(written: [u8]) -> Text {
  if not written.starts_with("\"") { return written.utf8_lossy() }
  written[1..written.size - 1].utf8_lossy().replace("\"\"", "\"")
}
