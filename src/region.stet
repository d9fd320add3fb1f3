// The bytes of the simulated memory, and which of its pages are known to be zero.
//
// Only `lend` and `move` can put data in a page, and both note the pages that get it. So the
// knowledge can't go stale, and no page is ever scanned to get it.
import ./span { Pages, Span, max_pages }

pub type PageSize = Size where it >= 1

pub type Region {
  pub readonly page_size: PageSize,
  pub readonly bytes: List<u8>,
  written: List<u64>,  // A bit for each page.
  pub readonly pages: ProofOnly<Pages>,
}
  claim @bytes.size == @pages * @page_size and @written.size * 64 >= @pages
  // A page that's known to be zero is.
  claim every at in 0..@bytes.size { @bytes[at] == 0 or is_set(@written, at / @page_size) }

spec fn is_set(words: [u64], page: Int) -> Bool {
  0 <= page < words.size * 64 and has_bit(words[page / 64], page % 64)
}

// A page that isn't written is known to be zero.
pub spec fn Region.is_written(self, page: Int) -> Bool { is_set(@written, page) }

pub spec fn Region.count_written(self, span: Span) -> Int {
  range_list(span.first, span.end()).count(page => is_set(@written, page))
}

pub proof fn counts_agree(a: Region, b: Region, span: Span) {
  require every page in span.first..span.end() { a.is_written(page) == b.is_written(page) }
  claim a.count_written(span) == b.count_written(span)
}

pub spec fn Region.holds_same(self, before: Region, span: Span) -> Bool {
  @page_size == before.page_size
    and @bytes.size == before.bytes.size
    and every at in 0..@bytes.size {
      if span.has(at / @page_size) { @bytes[at] == before.bytes[at] }
    }
}

// The pages that start at `to` read as the source's did, and the same is known of them. Every
// other page is as it was.
pub spec fn Region.has_moved(self, before: Region, source: Span, to: Int) -> Bool {
  @page_size == before.page_size
    and @bytes.size == before.bytes.size
    and (every page: Int {
      @is_written(page) == before.is_written(
        if to <= page < to + source.pages { page - to + source.first } else { page }
      )
    })
    and every at in 0..@bytes.size {
      if to * @page_size <= at < (to + source.pages) * @page_size {
        @bytes[at] == before.byte_at(at + (source.first - to) * @page_size)
      } else {
        @bytes[at] == before.bytes[at]
      }
    }
}

spec fn Region.byte_at(self, at: Int) -> u8 { @bytes.get(at) else 0 }

// How many of the pages that start at `to` are written, where the source's are known to be zero.
pub spec fn Region.count_in_the_way(self, source: Span, to: Int) -> Int {
  range_list(to, to + source.pages)
    .count(page => is_set(@written, page) and not is_set(@written, page - to + source.first))
}

pub fn Region.new(pages: Pages, page_size: PageSize) -> Region {
  claim result.page_size == page_size and result.pages == pages
  claim every page: Int { not result.is_written(page) }

  Region {
    page_size,
    bytes: List.filled(pages * page_size, u8(0)),
    written: List.filled(pages.ceil_div(64), u64(0)),
    pages: proof_only(pages),
  }
}

pub fn Region.read(self, span: Span) -> [u8] {
  @bytes[span.first * @page_size..span.end() * @page_size]
}

// Lends the bytes at these offsets for writing. Their pages are no longer known to be zero.
pub fn Region.lend(edit self, from: Size, to: Size) -> edit [u8] {
  require from <= to

  @note_written(from, to)
  @bytes[from..to]
}

fn Region.note_written(edit self, from: Size, to: Size) {
  claim @page_size == old @page_size and @bytes == old @bytes
  claim every at in from..to { @is_written(at / @page_size) }
  claim every page: Int {
    @is_written(page)
      == ((old self).is_written(page)
        or from < to and from / @page_size <= page <= (to - 1) / @page_size)
  }

  if from < to {
    set_bits(edit @written, from / @page_size, to.ceil_div(@page_size))
  }
}

fn set_bits(edit words: List<u64>, first: Size, end: Size) {
  claim words.size == old words.size
  claim every page: Int {
    is_set(words, page) == (is_set(old words, page) or first <= page < end)
  }

  for word in first / 64..end.ceil_div(64) { words[word] |= mask(word, first, end) }
}

pub data Moved { copied_pages: Size = 0, cleared_pages: Size = 0 }

// Makes the pages that start at `to` read as the source's did. Written pages are copied, and the
// rest are known to be zero in their new place too. It works from the front, so the two places may
// overlap if the new one starts first.
pub fn Region.move(edit self, source: Span, to: Pages) -> Moved {
  proved require source.end() <= @pages and to + source.pages <= @pages
  proved require to < source.first or to >= source.end()
  claim never panics
  claim @has_moved(old self, source, to)
  claim result.copied_pages == (old self).count_written(source)
  claim result.cleared_pages == (old self).count_in_the_way(source, to)

  // It leaves clearing to `zero`, which passes over each page that was known to be zero before the
  // move.
  claim never uses clear except [Region.zero]
  claim before Region.zero(region, target) {
    every page in target.first..target.end() {
      region.is_written(page) == (old self).is_written(page)
    }
  }

  claim before Region.copy_pages(_, from, target) {
    every page in from..from + target.pages { (old self).is_written(page) }
  }

  var moved = Moved {}, done: Pages = 0
  while done < source.pages {
    spec front = Span { first: source.first, pages: done }

    invariant done <= source.pages and @has_moved(old self, front, to)
    invariant moved.copied_pages + moved.cleared_pages <= done
    invariant moved.copied_pages == (old self).count_written(front)
    invariant moved.cleared_pages == (old self).count_in_the_way(front, to)
    decreases source.pages - done

    from = source.first + done
    pages = stretch_end(@written, from, source.end()) - from
    target = Span { first: to + done, pages }

    // No earlier pass has touched this stretch.
    prove every page in from..from + pages { (old self).is_written(page) == is_set(@written, from) }

    // Nor has one touched the place where it goes.
    prove every page in target.first..target.end() {
      (old self).is_written(page) == @is_written(page)
    }

    proof count_stretch(old self, self, front, to, pages, is_set(@written, from))
    if read_bit(@written, from) {
      @copy_pages(from, target)
      moved.copied_pages += pages
    } else {
      moved.cleared_pages += @zero(target)
    }

    done += pages
  }

  moved
}

// How a move's counts grow with the next stretch of pages, which are all written or all zero.
proof fn count_stretch(
  before: Region,
  now: Region,
  front: Span,
  to: Int,
  pages: Int,
  is_written: Bool,
) {
  require pages >= 1,
    to >= 0,
    front.end() + pages <= max_pages,
    to + front.pages + pages <= max_pages
  require every page in front.end()..front.end() + pages { before.is_written(page) == is_written }
  require every page in to + front.pages..to + front.pages + pages {
    before.is_written(page) == now.is_written(page)
  }

  spec longer = Span { first: front.first, pages: front.pages + pages }
  spec target = Span { first: to + front.pages, pages }
  claim before.count_written(longer)
    == before.count_written(front) + if is_written { pages } else { 0 }
  claim before.count_in_the_way(longer, to)
    == before.count_in_the_way(front, to) + if is_written { 0 } else { now.count_written(target) }

  range_list_join(to, target.first, target.end())
}

fn Region.copy_pages(edit self, from: Pages, target: Span) {
  proved require target.pages >= 1 and target.end() <= @pages and from + target.pages <= @pages
  proved require every page in from..from + target.pages { @is_written(page) }
  claim never panics
  claim @has_moved(old self, Span { first: from, pages: target.pages }, target.first)

  set_bits(edit @written, target.first, target.end())
  @bytes.copy_items(from * @page_size, target.first * @page_size, target.pages * @page_size)
}

// Returns the first page before `end` whose bit differs from `first`'s, or else `end`.
fn stretch_end(words: [u64], first: Size, end: Size) -> Size {
  proved require first < end <= words.size * 64
  claim never panics
  claim first < result <= end
  claim every page in first..result { is_set(words, page) == is_set(words, first) }

  is_first_set = read_bit(words, first)
  for word in first / 64..end.ceil_div(64) {
    invariant every page in first..min(word * 64, end) { is_set(words, page) == is_first_set }

    others = (if is_first_set { ~words[word] } else { words[word] }) & mask(word, first, end)
    if others != 0 { return word * 64 + others.trailing_zeros() }
  }

  end
}

fn read_bit(words: [u64], page: Size) -> Bool {
  claim result == is_set(words, page)

  ((words[page / 64] >> (page % 64)) & 1) == 1
}

// Makes these pages read as zero, and touches only those that aren't known to already. Returns how
// many it had to clear.
pub fn Region.zero(edit self, span: Span) -> ignorable Size {
  proved require span.pages >= 1 and span.end() <= @pages
  claim never panics
  claim @page_size == old @page_size and @bytes.size == old @bytes.size
  claim every page: Int {
    @is_written(page) == ((old self).is_written(page) and not span.has(page))
  }

  claim every at in 0..@bytes.size {
    @bytes[at] == if span.has(at / @page_size) { 0 } else { (old @bytes)[at] }
  }

  claim result == (old self).count_written(span)

  // Clearing zeros would leave no trace in the bytes, so this is about the calls.
  claim before clear(_, _, first, end) {
    every page in first..end { (old self).is_written(page) }
  }

  var cleared = 0
  for word in span.first / 64..span.end().ceil_div(64) {
    spec done = min(span.end(), max(word * 64, span.first))

    invariant every at in 0..@bytes.size {
      @bytes[at] == if span.first <= at / @page_size < done { 0 } else { (old @bytes)[at] }
    }

    invariant cleared == range_list(span.first, done).count(page => is_set(old @written, page))

    stale = @written[word] & mask(word, span.first, span.end())
    spec next = min(span.end(), word * 64 + 64)
    proof count_in_word(old @written, word * 64, done, next, stale)
    @written[word] &= ~stale
    cleared += clear_pages(edit @bytes, @page_size, word * 64, stale)
  }

  cleared
}

proof fn count_in_word(words: [u64], base: Int, from: Int, to: Int, bits: u64) {
  require base <= from <= to <= base + 64
  require every k in 0..64 {
    has_bit(bits, k) == (from <= base + k < to and is_set(words, base + k))
  }

  claim range_list(0, 64).count(k => has_bit(bits, k))
    == range_list(from, to).count(page => is_set(words, page))

  prove every n in 0..65 {
    range_list(0, n).count(k => has_bit(bits, k))
      == range_list(from, min(to, base + n)).count(page => is_set(words, page))
  }
}

// Clears the page `base + k` for each bit k, and returns how many that was.
fn clear_pages(edit bytes: List<u8>, page_size: PageSize, base: Size, pages: u64) -> Size {
  proved require every k in 0..64 {
    if has_bit(pages, k) { (base + k + 1) * page_size <= bytes.size }
  }

  claim never panics
  claim bytes.size == old bytes.size
  claim every at in 0..bytes.size {
    bytes[at] == if has_bit(pages, at / page_size - base) { 0 } else { (old bytes)[at] }
  }

  claim result == range_list(0, 64).count(k => has_bit(pages, k))
  claim before clear(_, _, first, end) {
    every page in first..end { has_bit(pages, page - base) }
  }

  var stale = pages, cleared = 0
  spec var done = 0

  // Each pass clears one stretch of consecutive pages.
  while stale != 0 {
    invariant bytes.size == old bytes.size and 0 <= cleared <= done <= 64
    invariant every k in 0..64 { has_bit(stale, k) == (k >= done and has_bit(pages, k)) }
    invariant every at in 0..bytes.size {
      spec k = at / page_size - base
      bytes[at] == if k < done and has_bit(pages, k) { 0 } else { (old bytes)[at] }
    }

    invariant cleared == range_list(0, done).count(k => has_bit(pages, k))

    (low, high) = take_lowest_stretch(edit stale)
    prove has_bit(pages, high - 1)
    clear(edit bytes, page_size, base + low, base + high)
    proof range_list_join(0, done, low)
    proof range_list_join(0, low, high)
    prove range_list(done, low).count(k => has_bit(pages, k)) == 0
    prove range_list(low, high).count(k => has_bit(pages, k)) == high - low
    cleared += high - low
    spec done = high
  }

  proof range_list_join(0, done, 64)
  prove range_list(done, 64).count(k => has_bit(pages, k)) == 0

  cleared
}

fn clear(edit bytes: List<u8>, page_size: PageSize, first: Size, end: Size) {
  proved require first <= end and end * page_size <= bytes.size
  claim bytes.size == old bytes.size
  claim every at in 0..bytes.size {
    bytes[at] == if first <= at / page_size < end { 0 } else { (old bytes)[at] }
  }

  bytes[first * page_size..end * page_size].fill(0)
}

// Clears a word's lowest stretch of set bits, and returns where that started and ended.
fn take_lowest_stretch(edit word: u64) -> (Size, Size) {
  require word != 0
  claim result.0 < result.1 <= 64
  claim every k in 0..64 {
    if k < result.1 { has_bit(old word, k) == (k >= result.0) }
  }

  claim every k in 0..64 { has_bit(word, k) == (k >= result.1 and has_bit(old word, k)) } by bits

  low = word.trailing_zeros()
  length = (~(word >> low)).trailing_zeros()
  word &= word +% (u64(1) << low)  // The carry runs through the stretch.
  (low, low + length)
}

// Returns the bits that stand for the pages `first..end` in one word of a bitmap.
fn mask(word: Size, first: Size, end: Size) -> u64 {
  require first < word * 64 + 64, word * 64 < end
  claim every k in 0..64 { has_bit(result, k) == (first <= word * 64 + k < end) }

  low = max(first - word * 64, 0)
  high = min(end - word * 64, 64)
  (u64.max_value() <<% low) & (u64.max_value() >> (64 - high))
}
