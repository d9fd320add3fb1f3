// The words that the allocator's claims are written in. None of this is compiled.
part of pagereturn

pub spec fn Allocator.is_free(self, page: Int) -> Bool { @free_runs.holds(page) }

pub spec fn Allocator.is_dirty(self, page: Int) -> Bool { @dirty.holds(page) }

pub spec fn Allocator.is_returned(self, page: Int) -> Bool {
  @is_free(page) and not @is_dirty(page)
}

// Whether a page has been lent for writing since it was last cleared or returned. If not, it's
// known to be zero.
pub spec fn Allocator.is_written(self, page: Int) -> Bool { @region.is_written(page) }

pub spec fn Run.has(self, page: Int) -> Bool { @first_page <= page < @first_page + @pages }

// The run is live, none of its pages is free, and its bytes are as they were.
pub spec fn Allocator.keeps(self, before: Allocator, run: Run) -> Bool {
  @is_live(run)
    and (every page in run.span().first..run.span().end() { not @is_free(page) })
    and @region.holds_same(before.region, run.span())
}

// Whether this many free pages lie side by side.
pub spec fn Allocator.has_room(self, pages: Int) -> Bool {
  any span: Span { span.pages == pages and @free_runs.holds_all(span) }
}

// Whether this many dirty pages do.
pub spec fn Allocator.has_dirty_room(self, pages: Int) -> Bool {
  any span: Span { span.pages == pages and @dirty.runs.holds_all(span) }
}

// The span's pages were free and now aren't, and every other page is in the state that it was.
spec fn Allocator.has_taken(self, before: Allocator, span: Span) -> Bool {
  before.free_runs.holds_all(span) and @dirty.is_without(before.dirty, span) and every page: Int {
    @is_free(page) == (before.is_free(page) and not span.has(page))
  }
}

pub proof fn returned_pages_hold_only_zeros(heap: Allocator) {
  claim every at, byte in heap.region.bytes {
    if heap.is_returned(at / heap.page_size()) { byte == 0 }
  }
}
