// The words that the allocator's claims are written in. None of this is compiled.
part of pagereturn

pub spec fn Allocator.is_free(self, page: Int) -> Bool { @free_runs.holds(page) }

pub spec fn Allocator.is_dirty(self, page: Int) -> Bool { @dirty.holds(page) }

pub spec fn Allocator.is_returned(self, page: Int) -> Bool {
  @is_free(page) and not @is_dirty(page)
}

// Whether a page has been lent for writing, or copied to, since it was last cleared or returned. If
// not, it's known to be zero.
pub spec fn Allocator.is_written(self, page: Int) -> Bool { @region.is_written(page) }

// When a dirty page was freed. A later call has a larger number.
pub spec fn Allocator.freed_at(self, page: Int) -> Int { @dirty.freed_at(page) }

// How many of the curve's steps a dirty page has gone down. From 200 on, it's at the end.
pub spec fn Allocator.age(self, page: Int) -> Int { @decay.step() - @dirty.freed_step(page) }

pub spec fn Allocator.count_dirty(self) -> Int {
  opaque

  claim result >= 0

  range_list(0, @pages).count(page => @is_dirty(page))
}

pub spec fn Allocator.count_returned(self) -> Int {
  opaque
  range_list(0, @pages).count(page => @is_returned(page))
}

pub spec fn Allocator.has_id(self, id: Int) -> Bool { @id == id }

pub spec fn Allocator.unreported_faults(self) -> Int { @page_faults - @reported_faults }

// The faults so far, and one for each returned page. A call that leaves this as it was has counted
// a fault for each returned page that it handed out.
spec fn Allocator.possible_faults(self) -> Int { @page_faults + @free_runs.pages - @dirty.pages() }

// Each returned page that has been handed out since then is a fault, and nothing else is.
spec fn Allocator.has_counted_faults(self, before: Allocator) -> Bool {
  @page_faults - before.page_faults == before.count_returned() - @count_returned()
}

pub spec fn Run.has(self, page: Int) -> Bool { @first_page <= page < @first_page + @pages }

// The run isn't live, and no later allocation can return it.
pub spec fn Allocator.has_expired(self, run: Run) -> Bool {
  not @is_live(run) and run.serial <= @allocations
}

// The run is live, and its last change of size made it larger.
pub spec fn Allocator.is_growing(self, run: Run) -> Bool {
  @is_live(run) and @growing.holds(run.span().end() - 1)
}

// The run is live, none of its pages is free, and its bytes are as they were. So is whether it's
// growing.
pub spec fn Allocator.keeps(self, before: Allocator, run: Run) -> Bool {
  @is_live(run)
    and (every page in run.span().first..run.span().end() { not @is_free(page) })
    and @region.holds_same(before.region, run.span())
    and @is_growing(run) == before.is_growing(run)
}

// Whether this many free pages lie side by side.
pub spec fn Allocator.has_room(self, pages: Int) -> Bool {
  any span: Span { span.pages == pages and @free_runs.holds_all(span) }
}

// Whether this many dirty pages do.
pub spec fn Allocator.has_dirty_room(self, pages: Int) -> Bool {
  any span: Span { span.pages == pages and @dirty.runs.holds_all(span) }
}

// Whether the span is the proper end of the shortest dirty run that's long enough, or if there's
// none, of the shortest such stretch of free pages.
spec fn Allocator.is_best_choice(self, span: Span) -> Bool {
  if @has_dirty_room(span.pages) {
    @is_proper_end_of_best_fit(span, @dirty.runs)
  } else {
    @is_proper_end_of_best_fit(span, @free_runs)
  }
}

// The proper end is the back if the stretch begins just behind a growing run, and else the front.
spec fn Allocator.is_proper_end_of_best_fit(self, span: Span, set: RunSet) -> Bool {
  opaque
  any stretch: Span {
    set.is_best_fit(stretch, span.pages)
      and if @is_behind_growing_run(stretch.first) {
        span.end() == stretch.end()
      } else {
        span.first == stretch.first
      }
  }
}

spec fn Allocator.is_behind_growing_run(self, page: Int) -> Bool {
  opaque
  any run: Run { @is_growing(run) and run.span().end() == page }
}

// The span's pages were free and now aren't, and every other page is in the state that it was.
spec fn Allocator.has_taken(self, before: Allocator, span: Span) -> Bool {
  before.free_runs.holds_all(span) and @dirty.is_without(before.dirty, span) and every page: Int {
    @is_free(page) == (before.is_free(page) and not span.has(page))
  }
}

// Whether this many pages lie side by side, each of which is free or the run's own.
pub spec fn Allocator.has_room_to_resize(self, run: Run, pages: Int) -> Bool {
  placement.has_room(pages, run.span(), @free_runs)
}

// A run has gained the pages that only `to` has, and given up those that only `from` has. They're
// now dirty, and every other page is in the state that it was.
spec fn Allocator.has_exchanged(self, before: Allocator, from: Span, to: Span) -> Bool {
  every page: Int {
    @is_free(page) == ((before.is_free(page) or from.has(page)) and not to.has(page))
      and @is_dirty(page) == ((before.is_dirty(page) or from.has(page)) and not to.has(page))
  }
}

// The span's dirty pages are the youngest, as one free. The others are as old as they were.
spec fn Allocator.has_freed_last(self, before: Allocator, span: Span) -> Bool {
  opaque
  (every page: Int {
    if @is_dirty(page) and not span.has(page) { @dirty.has_same_age(before.dirty, page) }
  })
    and every page in span.first..span.end() {
      if @is_dirty(page) {
        @dirty.freed_step(page) == before.decay.step() and every other: Int {
          if @is_dirty(other) {
            if span.has(other) {
              @freed_at(other) == @freed_at(page)
            } else {
              @freed_at(other) < @freed_at(page)
            }
          }
        }
      }
    }
}

// These are the options that can't be set later.
spec fn Allocator.has_same_options(self, before: Allocator) -> Bool {
  @pages == before.pages
    and @page_size() == before.page_size()
    and @max_pages_per_tick == before.max_pages_per_tick
    and @id == before.id
}

// Nothing differs but the bytes, and what's known about them.
pub spec fn Allocator.has_same_books(self, before: Allocator) -> Bool {
  identical(self, Allocator { ..before, region: @region }) and @has_same_options(before)
}

pub proof fn returned_pages_hold_only_zeros(heap: Allocator) {
  claim every at, byte in heap.region.bytes {
    if heap.is_returned(at / heap.page_size()) { byte == 0 }
  }
}
