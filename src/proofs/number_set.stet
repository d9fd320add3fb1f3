// What a NumberSet's levels mean, and why a search of them misses no member.
part of number_set

// How many words a level has.
spec fn width(limit: Int, level: Int) -> Int {
  if level <= 0 { limit / 64 + 1 } else { width(limit, level - 1) / 64 + 1 }
}

// The levels fit in this many words, and don't overlap.
spec fn is_laid_out(starts: [Size; max_levels], levels: Int, limit: Int, size: Int) -> Bool {
  0 <= levels <= max_levels
    and starts[0] == 0
    and (levels > 0 or size == 0)
    and every level in 0..levels {
      starts[level] + width(limit, level) <= size
        and every lower in 0..level { starts[lower] + width(limit, lower) <= starts[level] }
    }
}

// A level's word, or 0 if it has none there.
spec fn NumberSet.word(self, level: Int, at: Int) -> u64 {
  if 0 <= level < @levels and 0 <= at < width(@limit, level) {
    @words.get(@level_starts[level] + at) else 0
  } else {
    0
  }
}

spec fn NumberSet.is_set(self, level: Int, at: Int) -> Bool {
  at >= 0 and has_bit(@word(level, at / 64), at % 64)
}

spec fn NumberSet.is_used(self, level: Int, at: Int) -> Bool { @word(level, at) != 0 }

spec fn NumberSet.is_valid(self) -> Bool {
  opaque
  is_laid_out(@level_starts, @levels, @limit, @words.size)
    and width(@limit, @levels - 1) == 1
    and @is_valid_except(0, 0)
}

// Each bit above the bottom says whether a word below is used, apart from one that's yet to be
// written.
spec fn NumberSet.is_valid_except(self, stale_level: Int, stale_at: Int) -> Bool {
  (stale_level == 0 or 0 <= stale_at < width(@limit, stale_level - 1))
    and every level in 1..@levels {
      every at: Int {
        level == stale_level and at == stale_at or @is_set(level, at) == @is_used(level - 1, at)
      }
    }
}

// The bit that stands for a number on some level.
spec fn ancestor(number: Int, level: Int) -> Int {
  if level <= 0 { number } else { ancestor(number, level - 1) / 64 }
}

// A search upward from `number` that has got to this bit has passed no member, and whatever it
// finds below the bit is large enough.
spec fn NumberSet.skips_none_from(self, number: Int, level: Int, at: Int) -> Bool {
  (if level == 0 { at >= number } else { at > ancestor(number, level) })
    and at >= 0
    and every other: Int {
      if other >= number and @holds(other) { ancestor(other, level) >= at }
    }
}

spec fn NumberSet.skips_none_up_to(self, number: Int, level: Int, at: Int) -> Bool {
  (if level == 0 { at <= number } else { at < ancestor(number, level) }) and every other: Int {
    if other <= number and @holds(other) { ancestor(other, level) <= at }
  }
}

proof fn members_are_marked(set: NumberSet, level: Int) {
  require 0 <= level < set.levels
  decreases level
  claim every number: Int {
    if set.holds(number) { set.is_set(level, ancestor(number, level)) }
  }

  if level > 0 { members_are_marked(set, level - 1) }
}

// The next lemmas are the moves of a search. Without them its proof is so slow that it can fail in
// a program that imports this package.

// A search finds a bit in its word, or else goes on from the next word's bit on the level above.
proof fn search_word_from(set: NumberSet, number: Int, level: Int, at: Int) {
  require 0 <= level < set.levels and set.skips_none_from(number, level, at)

  spec rest = set.word(level, at / 64) >> (at % 64)
  spec found = at + rest.trailing_zeros()
  claim if rest != 0 {
    set.is_set(level, found) and set.skips_none_from(number, level, found)
  }

  claim if rest == 0 { set.skips_none_from(number, level + 1, at / 64 + 1) }

  lowest_from(set.word(level, at / 64), at % 64)
  members_are_marked(set, level)
}

proof fn search_word_up_to(set: NumberSet, number: Int, level: Int, at: Int) {
  require 0 <= level < set.levels and at >= 0 and set.skips_none_up_to(number, level, at)

  spec rest = set.word(level, at / 64) <<% (63 - at % 64)
  spec found = at - rest.leading_zeros()
  claim if rest != 0 {
    set.is_set(level, found) and set.skips_none_up_to(number, level, found)
  }

  claim if rest == 0 { set.skips_none_up_to(number, level + 1, at / 64 - 1) }
  claim if rest == 0 and at < 64 {
    every other: Int { other > number or not set.holds(other) }
  }

  highest_up_to(set.word(level, at / 64), at % 64)
  members_are_marked(set, level)
}

// Once it has found a bit, it goes on from the nearest one in the word below.
proof fn descend_from(set: NumberSet, number: Int, level: Int, at: Int) {
  require 0 <= level < set.levels - 1
  require set.is_set(level + 1, at) and set.skips_none_from(number, level + 1, at)

  spec found = at * 64 + set.word(level, at).trailing_zeros()
  claim set.words.get(set.level_starts[level] + at) == set.word(level, at)
  claim set.is_set(level, found) and set.skips_none_from(number, level, found)

  search_word_from(set, number, level, at * 64)
}

proof fn descend_up_to(set: NumberSet, number: Int, level: Int, at: Int) {
  require 0 <= level < set.levels - 1
  require set.is_set(level + 1, at) and set.skips_none_up_to(number, level + 1, at)

  spec found = at * 64 + 63 - set.word(level, at).leading_zeros()
  claim set.words.get(set.level_starts[level] + at) == set.word(level, at)
  claim set.is_set(level, found) and set.skips_none_up_to(number, level, found)

  search_word_up_to(set, number, level, at * 64 + 63)
}

proof fn none_is_past_the_top(set: NumberSet, number: Int, at: Int) {
  require at >= 1 and set.skips_none_from(number, set.levels, at)
  claim every other: Int { other < number or not set.holds(other) }

  members_are_marked(set, set.levels - 1)
}

proof fn lowest_from(word: u64, from: Int) {
  require 0 <= from < 64

  spec found = from + (word >> from).trailing_zeros()
  claim every k in 0..64 {
    if from <= k < found { not has_bit(word, k) }
  } by bits

  claim if word >> from == 0 { found >= 64 } else { has_bit(word, found) } by bits
}

proof fn highest_up_to(word: u64, to: Int) {
  require 0 <= to < 64

  spec found = to - (word <<% (63 - to)).leading_zeros()
  claim every k in 0..64 {
    if found < k <= to { not has_bit(word, k) }
  } by bits

  claim if word <<% (63 - to) == 0 { found < 0 } else { has_bit(word, found) } by bits
}
