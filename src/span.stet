// Pages are numbered from 0, and the tables store their numbers in 32 bits. That leaves one number
// over, to stand for no page.
pub const max_pages = 0xffff_ffff
pub const no_page: u32 = 0xffff_ffff

pub type Pages = Int where 0 <= it <= max_pages

// Consecutive pages.
pub data Span { first: Pages, pages: Pages }

pub type End = front | back

// The page after the last one.
pub fn Span.end(self) -> Size { @first + @pages }

pub spec fn Span.has(self, page: Int) -> Bool { @first <= page < @first + @pages }

// This many of its pages, at one end.
pub fn Span.part_at(self, end: End, pages: Pages) -> Span {
  proved require pages <= @pages and @end() <= max_pages

  Span { first: if end == :back { @end() - pages } else { @first }, pages }
}

// The part that lies in front of another span, which may be no pages.
pub fn Span.in_front_of(self, other: Span) -> Span {
  Span { first: @first, pages: min(max(other.first - @first, 0), @pages) }
}

// The part that lies behind another span, which may be no pages.
pub fn Span.behind(self, other: Span) -> Span {
  proved require @end() <= max_pages

  first = min(max(other.end(), @first), @end())
  Span { first, pages: @end() - first }
}
