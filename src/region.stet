// The bytes of the simulated memory, and which of its pages are known to be zero.
//
// The only way to change a byte is through `lend`, which notes the pages that it lends. So the
// knowledge can't go stale, and no page is ever scanned to get it.
import ./span { Pages, Span }

pub type PageSize = Size where it >= 1

pub type Region {
  pub readonly page_size: PageSize,
  bytes: List<u8>,
  written: List<u64>,  // A bit for each page. A page whose bit is clear holds only zeros.
}

pub fn Region.new(pages: Pages, page_size: PageSize) -> Region {
  Region {
    page_size,
    bytes: List.filled(pages * page_size, u8(0)),
    written: List.filled(pages.ceil_div(64), u64(0)),
  }
}

pub fn Region.read(self, span: Span) -> [u8] {
  @bytes[span.first * @page_size..span.end() * @page_size]
}

// Lends the bytes at these offsets for writing. Their pages are no longer known to be zero.
pub fn Region.lend(edit self, from: Size, to: Size) -> edit [u8] {
  require from <= to

  if from < to {
    first = from / @page_size
    end = to.ceil_div(@page_size)
    for word in first / 64..end.ceil_div(64) { @written[word] |= mask(word, first, end) }
  }

  @bytes[from..to]
}

// Makes these pages read as zero, and touches only those that aren't known to already. Returns how
// many it had to clear.
pub fn Region.zero(edit self, span: Span) -> ignorable Size {
  var cleared = 0
  for word in span.first / 64..span.end().ceil_div(64) {
    var stale = @written[word] & mask(word, span.first, span.end())
    @written[word] &= ~stale
    cleared += stale.count_ones()

    // Each pass clears one stretch of consecutive pages.
    while stale != 0 {
      low = stale.trailing_zeros()
      pages = (~(stale >> low)).trailing_zeros()
      page = word * 64 + low
      @bytes[page * @page_size..(page + pages) * @page_size].fill(0)
      stale &= stale +% (u64(1) << low)  // The carry runs through the stretch.
    }
  }

  cleared
}

// Returns the bits that stand for the pages `first..end` in one word of a bitmap.
fn mask(word: Size, first: Size, end: Size) -> u64 {
  require first < word * 64 + 64, word * 64 < end

  low = max(first - word * 64, 0)
  high = min(end - word * 64, 64)
  (u64.max_value() <<% low) & (u64.max_value() >> (64 - high))
}
