// A set of numbers below a fixed limit, which finds the nearest member on either side of a number.
//
// It's a tree of bitmaps. The bottom level has a bit for each number, and each level above has a
// bit for each word below that isn't zero. So a call reads at most two words on each level, and a
// million numbers take four levels.
part proofs/number_set

// Six levels of 64 branches cover 2^36 numbers.
const max_levels = 6

pub type Limit = Int where 0 <= it <= 1 << 32

// The levels lie one after another in `words`, bottom first. The top one is a single word.
pub type NumberSet {
  words: List<u64>,
  level_starts: [Size; max_levels],
  levels: Size,
  pub readonly limit: ProofOnly<Limit>,
} where 1 <= levels <= max_levels
  claim @is_valid()

pub spec fn NumberSet.holds(self, number: Int) -> Bool {
  opaque
  @is_set(0, number)
}

pub fn NumberSet.new(limit: Limit) -> NumberSet {
  claim result.limit == limit
  claim every number: Int { not result.holds(number) }

  var level_starts: [Size; max_levels] = [0; max_levels], levels = 0, total = 0, bits: Int = limit
  loop {
    invariant 0 <= levels <= max_levels and bits / 64 + 1 == width(limit, levels)

    // The levels so far lie one after another.
    invariant is_laid_out(level_starts, levels, limit, total)

    // There's room for one bit too many, so that a search can step past the last word below.
    level_words = bits / 64 + 1
    level_starts[levels] = total
    levels += 1
    total += level_words
    if level_words == 1 { break }
    bits = level_words
  }

  NumberSet { words: List.filled(total, u64(0)), level_starts, levels, limit: proof_only(limit) }
}

fn bit(number: Size) -> u64 { u64(1) << (number & 63) }

// The limit itself may be asked about, and is never a member.
pub fn NumberSet.has(self, number: Size) -> Bool {
  proved require number <= @limit
  claim result == @holds(number)

  (@words[number >> 6] & bit(number)) != 0
}

pub fn NumberSet.add(edit self, number: Size) {
  proved require number < @limit
  claim @limit == old @limit
  claim every other: Int {
    @holds(other) == (other == number or (old self).holds(other))
  }

  var at = number
  for level in 0..@levels {
    invariant @words.size == old @words.size and @is_valid_except(level, at)
    invariant if level == 0 {
      at == number and @words == old @words
    } else {
      @is_used(level - 1, at)
    }

    invariant level == 0 or every other: Int {
      @is_set(0, other) == (other == number or (old self).is_set(0, other))
    }

    edit word = @words[@level_starts[level] + (at >> 6)]
    was_empty = word == 0
    word |= bit(at)
    if not was_empty { return }
    at >>= 6
  }
}

pub fn NumberSet.remove(edit self, number: Size) {
  proved require number < @limit
  claim @limit == old @limit
  claim every other: Int {
    @holds(other) == (other != number and (old self).holds(other))
  }

  var at = number
  for level in 0..@levels {
    invariant @words.size == old @words.size and @is_valid_except(level, at)
    invariant if level == 0 {
      at == number and @words == old @words
    } else {
      not @is_used(level - 1, at)
    }

    invariant level == 0 or every other: Int {
      @is_set(0, other) == (other != number and (old self).is_set(0, other))
    }

    spec before = self
    edit word = @words[@level_starts[level] + (at >> 6)]
    word &= ~bit(at)

    // Just one bit of one word has changed.
    prove every other_level in 0..@levels {
      every other: Int {
        other_level == level and other == at / 64
          or @word(other_level, other) == before.word(other_level, other)
      }
    }

    prove every k in 0..64 {
      has_bit(@word(level, at / 64), k)
        == (k != at % 64 and has_bit(before.word(level, at / 64), k))
    }

    if word != 0 { return }
    at >>= 6
  }
}

// Returns the smallest member that's at least `number`, which may be as large as the limit.
pub fn NumberSet.first_from(self, number: Size) -> Size? {
  proved require number <= @limit
  claim if result is some(found) { found >= number and @holds(found) }
  claim every other: Int {
    if other >= number and @holds(other) { result is some(found) and found <= other }
  }

  var at = number
  for level in 0..@levels {
    // The search has passed no member.
    invariant @skips_none_from(number, level, at)
    invariant if level == 0 { at == number } else { 1 <= at <= width(@limit, level - 1) }

    above = @words[@level_starts[level] + (at >> 6)] >> (at & 63)
    proof search_word_from(self, number, level, at)
    if above != 0 {
      at += above.trailing_zeros()
      for lower in reverse 0..level {
        // The nearest member lies below this bit.
        invariant @is_set(lower, at) and @skips_none_from(number, lower, at)

        proof descend_from(self, number, lower, at)
        at = at * 64 + @words[@level_starts[lower] + at].trailing_zeros()
      }

      return at
    }

    at = (at >> 6) + 1
  }

  proof none_is_past_the_top(self, number, at)
  none
}

// Returns the largest member that's at most `number`.
pub fn NumberSet.last_up_to(self, number: Size) -> Size? {
  proved require number <= @limit
  claim if result is some(found) { found <= number and @holds(found) }
  claim every other: Int {
    if other <= number and @holds(other) { result is some(found) and found >= other }
  }

  var at = number
  for level in 0..@levels {
    // The search has passed no member.
    invariant @skips_none_up_to(number, level, at)
    invariant level < @levels and 0 <= at < width(@limit, level) * 64

    below = @words[@level_starts[level] + (at >> 6)] <<% (63 - (at & 63))
    proof search_word_up_to(self, number, level, at)
    if below != 0 {
      at -= below.leading_zeros()
      for lower in reverse 0..level {
        // The nearest member lies below this bit.
        invariant @is_set(lower, at) and @skips_none_up_to(number, lower, at)

        proof descend_up_to(self, number, lower, at)
        at = at * 64 + 63 - @words[@level_starts[lower] + at].leading_zeros()
      }

      return at
    }

    if at < 64 { return none }
    at = (at >> 6) - 1
  }

  none
}
