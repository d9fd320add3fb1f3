// How an Allocator's tables agree with each other.
part of pagereturn

spec fn Allocator.has_tables_for_every_page(self) -> Bool {
  @owners.size == @pages
    and @growing.limit == @pages
    and @free_runs.capacity() == @pages
    and @dirty.runs.capacity() == @pages
    and @region.pages == @pages
}

// Live runs lie in the region, on pages that aren't free, and don't overlap.
spec fn Allocator.owns_only_live_pages(self) -> Bool {
  every first, owner in @owners {
    first + owner.pages <= @pages and every page in first..first + owner.pages {
      not @is_free(page) and (page == first or @owners.get(page)?.pages == 0)
    }
  }
}

// Each page that's marked as growing is the last of a live run.
spec fn Allocator.marks_only_last_pages(self) -> Bool {
  opaque
  every last: Int {
    if @growing.holds(last) {
      any first, owner in @owners { owner.pages > 0 and first + owner.pages == last + 1 }
    }
  }
}

// The span's pages are in the region, and are neither free nor in a live run. That only happens
// partway through a call.
spec fn Allocator.is_loose(self, span: Span) -> Bool {
  span.end() <= @pages
    and (every page in span.first..span.end() { not @is_free(page) })
    and every first, owner in @owners {
      owner.pages == 0 or first + owner.pages <= span.first or span.end() <= first
    }
}

// Dirty pages are free, and the free pages that aren't dirty are known to be zero.
spec fn Allocator.has_wiped_returned_pages(self) -> Bool {
  every page: Int {
    if @is_dirty(page) {
      @is_free(page)
    } else {
      not @is_free(page) or not @region.is_written(page)
    }
  }
}

proof fn marks_find_growing_runs(heap: Allocator, page: Int) {
  claim heap.is_behind_growing_run(page) == heap.growing.holds(page - 1)

  prove every first, owner in heap.owners {
    if owner.pages > 0 and first + owner.pages == page and heap.growing.holds(page - 1) {
      heap.is_behind_growing_run(page)
    }
  } by {
    spec run = Run {
      first_page: u32(first),
      pages: owner.pages,
      serial: owner.serial,
      allocator_id: heap.id,
    }

    prove heap.is_growing(run)
  }
}

proof fn totals_count_pages(heap: Allocator) {
  claim heap.count_dirty() == heap.dirty.pages()
  claim heap.count_returned() == heap.free_runs.pages - heap.dirty.pages()

  run_set.pages_counts_members(heap.free_runs)
  run_set.pages_counts_members(heap.dirty.runs)
  prove every n in 0..Int(heap.pages) + 1 {
    range_list(0, n).count(page => heap.is_returned(page))
        + range_list(0, n).count(page => heap.is_dirty(page))
      == range_list(0, n).count(page => heap.is_free(page))
  }
}

proof fn same_pages_are_returned(a: Allocator, b: Allocator) {
  require a.pages == b.pages, every page: Int { a.is_returned(page) == b.is_returned(page) }
  claim a.free_runs.pages - a.dirty.pages() == b.free_runs.pages - b.dirty.pages()

  totals_count_pages(a)
  totals_count_pages(b)
}
