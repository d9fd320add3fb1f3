// Changes the size of a live run.
part of pagereturn

// When both kinds of resize succeed.
spec fn Allocator.can_resize(self, run: Run, pages: Int) -> Bool {
  // A smaller run is never refused.
  claim if @is_live(run) and 1 <= pages < run.pages { result } by {
    spec front = Span { first: run.first_page, pages }
    prove placement.fits(front.first, pages, run.span(), @free_runs)
  }

  @is_live(run) and pages >= 1 and @has_room_to_resize(run, pages)
}

// What both kinds promise when they do.
spec fn Allocator.has_resized(self, before: Allocator, run: Run, pages: Int, resized: Run) -> Bool {
  resized.pages == pages
    and @has_replaced(before, run, resized)
    and @has_kept_bytes(before, run, resized)
    and @has_placed(before, run, resized)
}

// The same size changes nothing. Any other ends the old run for good, and a larger one is growing.
spec fn Allocator.has_replaced(self, before: Allocator, run: Run, resized: Run) -> Bool {
  @is_live(resized)
    and if resized.pages == run.pages {
      resized == run and identical(self, before)
    } else {
      @has_expired(run) and @is_growing(resized) == (resized.pages > run.pages)
    }
}

// No byte that's kept changes, in this run or in any other.
spec fn Allocator.has_kept_bytes(self, before: Allocator, run: Run, resized: Run) -> Bool {
  spec kept = min(resized.pages, run.pages) * @page_size()
  @page_size() == before.page_size()
    and @bytes(resized) returns now
    and before.bytes(run) returns then
    and now[..kept] == then[..kept]
    and every other: Run {
      if other != run and before.is_live(other) { @keeps(before, other) }
    }
}

// The run has taken the first place that's possible, and paid for just the pages that it gained.
spec fn Allocator.has_placed(self, before: Allocator, run: Run, resized: Run) -> Bool {
  placement.is_followed(resized.span(), run.span(), before.dirty.runs, before.free_runs)
    and @has_exchanged(before, run.span(), resized.span())
    and @has_counted_faults(before)
    // What it gives up is one free.
    and @has_freed_last(before, run.span())
    // If a dirty run fits, nothing faults.
    and (if before.has_dirty_room(resized.pages) { @page_faults == before.page_faults })
    // A smaller run stays in place, and the curve counts all that it gives up.
    and if resized.pages < run.pages {
      resized.first_page == run.first_page
        and @decay.has_gained(before.decay, 0, run.pages - resized.pages)
    }
}

// Returns the run at its new size. The pages that both sizes have read as before, and added ones
// may hold what an earlier run left in them. If the size changes, the old run is refused for good.
// A smaller run stays in place, and src/placement.stet says where a larger one goes.
pub fn Allocator.resize(edit self, run: Run, pages: Int) -> Run fails RunError | AllocateError {
  claim never panics except [count, Decay.note_reused, Decay.note_freed]
  claim never allocates
  claim terminates
  claim (fails :not_live) == not (old self).is_live(run)
  claim (fails :invalid_size) == ((old self).is_live(run) and pages < 1)
  claim succeeds == (old self).can_resize(run, pages)
  claim if fails { not (fails :out_of_bounds) and identical(self, old self) }
  claim if succeeds { @has_resized(old self, run, pages, result) } by {
    totals_count_pages(old self)
    totals_count_pages(self)
    if (old self).has_dirty_room(pages) { same_pages_are_returned(old self, self) }
  }

  // Only a move touches any bytes. It copies the written pages, and clears those in the way of the
  // rest.
  claim never uses Region.note_written
  claim if succeeds and result.first_page != run.first_page {
    @region.has_moved(old @region, run.span(), result.first_page)
      and @copied_pages == old @copied_pages + (old @region).count_written(run.span())
      and @cleared_pages
        == old @cleared_pages + (old @region).count_in_the_way(run.span(), result.first_page)
  } else {
    identical(@region, old @region)
      and @copied_pages == old @copied_pages
      and @cleared_pages == old @cleared_pages
  }

  if not @is_live(run) { fail :not_live }
  if pages < 1 { fail :invalid_size }
  if pages > @pages { fail :out_of_memory }
  if pages == run.pages { return run }

  from = run.span()
  first = placement.choose(from, pages, @dirty.runs, @free_runs) else fail :out_of_memory
  to = Span { first, pages }

  @retire(run)
  @exchange(from, to)
  if to.first != from.first { @move(from, to.first) }
  resized = @new_run(to)
  if pages > run.pages { @growing.add(to.end() - 1) }
  resized
}

// Resizes as `resize` does, and clears the added pages that aren't known to be zero.
pub fn Allocator.resize_zeroed(edit self, run: Run, pages: Int) -> Run
    fails RunError | AllocateError {
  claim never panics except [count, Decay.note_reused, Decay.note_freed]
  claim never allocates
  claim terminates
  claim (fails :not_live) == not (old self).is_live(run)
  claim (fails :invalid_size) == ((old self).is_live(run) and pages < 1)
  claim succeeds == (old self).can_resize(run, pages)
  claim if fails { not (fails :out_of_bounds) and identical(self, old self) }
  claim if succeeds { @has_resized(old self, run, pages, result) }

  // It adds only zeros, which are known to be. Other pages are as `resize` leaves them.
  claim never uses Region.note_written
  claim if succeeds and pages > run.pages {
    @bytes(result)[run.pages * @page_size()..].all(byte => byte == 0)
  }

  claim if succeeds {
    every page: Int {
      spec was = page - result.first_page + run.first_page
      @is_written(page)
        == if result.has(page) {
          run.has(was) and (old self).is_written(was)
        } else {
          (old self).is_written(page)
        }
    }
  }

  claim if succeeds {
    every at in 0..@region.bytes.size {
      result.has(at / @page_size()) or @region.bytes[at] == (old @region).bytes[at]
    }
  }

  claim if succeeds {
    spec has_moved = result.first_page != run.first_page
    spec copied = if has_moved { (old @region).count_written(run.span()) } else { 0 }
    spec in_the_way = if has_moved {
      (old @region).count_in_the_way(run.span(), result.first_page)
    } else {
      0
    }

    spec stale = range_list(result.first_page + run.pages, result.first_page + pages)
      .count(page => (old self).is_written(page))
    @copied_pages == old @copied_pages + copied
      and @cleared_pages == old @cleared_pages + in_the_way + stale
  }

  resized = @resize(run, pages)
  if pages > run.pages {
    added = Span { first: resized.span().first + run.pages, pages: pages - run.pages }

    // The resize left the added pages as they were, and no other run has any of them.
    proof region.counts_agree(old @region, @region, added)
    prove every other: Run {
      if other != run and (old self).is_live(other) {
        other.span().end() <= added.first or added.end() <= other.first_page
      }
    }

    spec before = @region
    count(edit @cleared_pages, @region.zero(added))
    prove every at in 0..added.first * @page_size() { @region.bytes[at] == before.bytes[at] }
    prove every at in added.first * @page_size()..added.end() * @page_size() {
      @region.bytes[at] == 0
    }
  }

  resized
}

// Takes the pages that only `to` has, and then frees those that only `from` has.
fn Allocator.exchange(edit self, from: Span, to: Span) {
  proved require @is_loose(from) and from.pages >= 1 and to.pages >= 1 and to.end() <= @pages
  proved require placement.fits(to.first, to.pages, from, @free_runs)
  proved require to.first == from.first or not @is_dirty(to.first - 1) and not from.has(to.first)
  claim @has_exchanged(old self, from, to) and @has_freed_last(old self, from) and @is_loose(to)
  claim if to.first == from.first and to.pages < from.pages {
    @decay.has_gained(old @decay, 0, from.pages - to.pages)
  }

  claim @possible_faults() == (old self).possible_faults()

  @gain(to.in_front_of(from))
  @gain(to.behind(from))

  // A run that goes further back keeps none of its old pages.
  given_up = if to.first > from.first { from } else { from.behind(to) }
  if given_up.pages > 0 { @release(given_up) }
}

fn Allocator.gain(edit self, span: Span) {
  proved require span.pages == 0 or @free_runs.holds_all(span) and not @is_dirty(span.first - 1)

  if span.pages > 0 { @take_part(span, @free_runs.run_around(span.first)) }
}

fn Allocator.move(edit self, from: Span, to: Pages) {
  proved require from.end() <= @pages and @is_loose(Span { first: to, pages: from.pages })
  proved require to < from.first or to >= from.end()

  moved = @region.move(from, to)
  count(edit @copied_pages, moved.copied_pages)
  count(edit @cleared_pages, moved.cleared_pages)
}
