// A set of numbers below a fixed limit, which finds the nearest member on either side of a number.
//
// It's a tree of bitmaps. The bottom level has a bit for each number, and each level above has a
// bit for each word below that isn't zero. So a call reads at most two words on each level, and a
// million numbers take four levels.

// Six levels of 64 branches cover 2^36 numbers.
const max_levels = 6

pub type Limit = Int where 0 <= it <= 1 << 32

// The levels lie one after another in `words`, bottom first. The top one is a single word.
pub type NumberSet { words: List<u64>, level_starts: [Size; max_levels], levels: Size }
  where 1 <= levels <= max_levels

pub fn NumberSet.new(limit: Limit) -> NumberSet {
  var level_starts: [Size; max_levels] = [0; max_levels], levels = 0, total = 0, bits: Int = limit
  loop {
    // There's room for one bit too many, so that a search can step past the last word below.
    level_words = bits / 64 + 1
    level_starts[levels] = total
    levels += 1
    total += level_words
    if level_words == 1 { break }
    bits = level_words
  }

  NumberSet { words: List.filled(total, u64(0)), level_starts, levels }
}

fn bit(number: Size) -> u64 { u64(1) << (number & 63) }

// The limit itself may be asked about, and is never a member.
pub fn NumberSet.has(self, number: Size) -> Bool { (@words[number >> 6] & bit(number)) != 0 }

pub fn NumberSet.add(edit self, number: Size) {
  var at = number
  for level in 0..@levels {
    edit word = @words[@level_starts[level] + (at >> 6)]
    was_empty = word == 0
    word |= bit(at)
    if not was_empty { return }
    at >>= 6
  }
}

pub fn NumberSet.remove(edit self, number: Size) {
  var at = number
  for level in 0..@levels {
    edit word = @words[@level_starts[level] + (at >> 6)]
    word &= ~bit(at)
    if word != 0 { return }
    at >>= 6
  }
}

// Returns the smallest member that's at least `number`, which may be as large as the limit.
pub fn NumberSet.first_from(self, number: Size) -> Size? {
  var at = number
  for level in 0..@levels {
    above = @words[@level_starts[level] + (at >> 6)] >> (at & 63)
    if above != 0 {
      at += above.trailing_zeros()
      for lower in reverse 0..level {
        at = at * 64 + @words[@level_starts[lower] + at].trailing_zeros()
      }

      return at
    }

    at = (at >> 6) + 1
  }

  none
}

// Returns the largest member that's at most `number`.
pub fn NumberSet.last_up_to(self, number: Size) -> Size? {
  var at = number
  for level in 0..@levels {
    below = @words[@level_starts[level] + (at >> 6)] <<% (63 - (at & 63))
    if below != 0 {
      at -= below.leading_zeros()
      for lower in reverse 0..level {
        at = at * 64 + 63 - @words[@level_starts[lower] + at].leading_zeros()
      }

      return at
    }

    if at < 64 { return none }
    at = (at >> 6) - 1
  }

  none
}
