// The dirty pages, as runs that can be found by length for reuse, and by age for returning.
//
// A page keeps its age whatever happens beside it. Reuse takes one end of a run. Returning takes
// the back of the run that holds the oldest page, so that what's left of a spike stays in one
// piece, but it passes over pages that are too young to go first.
part proofs/dirty_runs, proofs/returning

import ./batches { Batches }
import ./decay { Decay, allows_only_tracked_pages }
import ./overtaking { counts_as_old, is_due_anyway }
import ./promised
import ./return_order
import ./run_set { RunSet }
import ./span { Pages, Span }

pub type DirtyRuns { pub readonly runs: RunSet, batches: Batches }
  claim @batches.capacity() == @runs.capacity()
  claim @has_batches_for_every_run()
  claim @has_steps_in_order()

// Batches end only on dirty pages, and one ends where each run does.
spec fn DirtyRuns.has_batches_for_every_run(self) -> Bool {
  opaque
  every page: Int {
    if @batches.is_last(page) { @holds(page) } else { not @holds(page) or @holds(page + 1) }
  }
}

// A page that was freed later never has an earlier step.
spec fn DirtyRuns.has_steps_in_order(self) -> Bool {
  opaque
  every older: Int {
    every newer: Int {
      if @holds(older) and @holds(newer) and @freed_at(older) <= @freed_at(newer) {
        @freed_step(older) <= @freed_step(newer)
      }
    }
  }
}

proof fn batch_is_dirty(dirty: DirtyRuns, page: Int) {
  require dirty.holds(page)
  decreases dirty.runs.capacity() - page
  claim dirty.batches.is_last(dirty.batches.last_of(page))
  claim every other in page..dirty.batches.last_of(page) + 1 { dirty.holds(other) }

  if not dirty.batches.is_last(page) { batch_is_dirty(dirty, page + 1) }
}

pub spec fn DirtyRuns.holds(self, page: Int) -> Bool { @runs.holds(page) }

// When a page was freed. A later time is a larger number.
pub spec fn DirtyRuns.freed_at(self, page: Int) -> Int {
  opaque
  @batches.added_at(@batches.last_of(page))
}

// The decay's step at that time.
pub spec fn DirtyRuns.freed_step(self, page: Int) -> Int {
  opaque
  @batches.freed_step(@batches.last_of(page))
}

pub spec fn DirtyRuns.has_same_age(self, before: DirtyRuns, page: Int) -> Bool {
  @freed_at(page) == before.freed_at(page) and @freed_step(page) == before.freed_step(page)
}

// The span's pages have gone, and the others are all still there and as old as they were.
pub spec fn DirtyRuns.is_without(self, before: DirtyRuns, span: Span) -> Bool {
  @runs.capacity() == before.runs.capacity()
    and (every page: Int { @holds(page) == (before.holds(page) and not span.has(page)) })
    and every page: Int {
      if @holds(page) { @has_same_age(before, page) }
    }
}

// The span's pages have been added as the youngest, and the others are all as old as they were.
pub spec fn DirtyRuns.has_added_newest(self, before: DirtyRuns, span: Span, step: Int) -> Bool {
  (every page: Int { @holds(page) == (span.has(page) or before.holds(page)) }) and every page: Int {
    if span.has(page) {
      @freed_at(page) == @freed_at(span.first) and @freed_step(page) == step
    } else if @holds(page) {
      @has_same_age(before, page) and @freed_at(page) < @freed_at(span.first)
    }
  }
}

// Whether the pages from `first` to `last` are all dirty.
pub spec fn DirtyRuns.joins(self, first: Int, last: Int) -> Bool {
  opaque
  first <= last and every page in first..last + 1 { @holds(page) }
}

pub spec fn DirtyRuns.has_none_older(self, freed_at: Int) -> Bool {
  opaque
  every page: Int {
    if @holds(page) { freed_at <= @freed_at(page) }
  }
}

pub spec fn DirtyRuns.was_freed_by(self, step: Int) -> Bool {
  every page: Int {
    if @holds(page) { 0 <= @freed_step(page) <= step }
  }
}

// How many dirty pages were freed at this step.
spec fn DirtyRuns.count_freed(self, step: Int) -> Int {
  opaque
  range_list(0, @runs.capacity()).count(page => @holds(page) and @freed_step(page) == step)
}

// The decay's count for each age is the number of dirty pages that are that old. So taking pages
// off a count never leaves it below 0.
pub spec fn DirtyRuns.is_counted_by(self, decay: Decay) -> Bool {
  opaque
  every step: Int {
    if decay.tracks(step) { decay.dirty_from(step) == @count_freed(step) }
  }
}

// Only pages that were freed at most a tenth of the decay time later have gone back in place of a
// dirty one. So it can't live on the allowance of any that are younger still.
pub spec fn DirtyRuns.is_sheltered_only_by_own_spike(self, decay: Decay) -> Bool {
  opaque
  every page: Int {
    every step: Int {
      if @holds(page) and decay.has_unused(step) { step <= @freed_step(page) + promised.tenth() }
    }
  }
}

pub fn DirtyRuns.new(capacity: Pages) -> DirtyRuns {
  claim result.runs.capacity() == capacity and result.pages() == 0
  claim every page: Int { not result.holds(page) }

  DirtyRuns { runs: RunSet.new(capacity), batches: Batches.new(capacity) }
}

pub fn DirtyRuns.pages(self) -> Size { @runs.pages }

// Adds freed pages, as the newest batch.
pub fn DirtyRuns.add(edit self, span: Span, edit decay: Decay) {
  proved require span.pages >= 1 and span.end() <= @runs.capacity()
  proved require every page in span.first..span.end() { not @holds(page) }
  proved require @was_freed_by(decay.step()) and @is_counted_by(decay)
  claim @is_counted_by(decay)
  claim decay.has_same_clock(old decay) and decay.has_no_new_unused(old decay)
  claim @runs.capacity() == old @runs.capacity() and @pages() == old @pages() + span.pages
  claim @has_added_newest(old self, span, decay.step())
  claim decay.has_gained(old decay, 0, span.pages)

  @runs.add(span)
  @batches.add_newest(span.end() - 1, decay.step())
  decay.note_freed(span.pages)

  // Every other page's batch ends where it did.
  prove every page: Int {
    if (old self).holds(page) {
      @batches.last_of(page) == (old @batches).last_of(page)
        and not span.has(@batches.last_of(page))
        and @batches.is_last(@batches.last_of(page))
    }
  } by {
    batch_is_dirty(old self, page)
  }

  // The span is one batch, which is newer than all of those.
  prove every page in span.first..span.end() { @batches.last_of(page) == span.end() - 1 }
  prove every page in span.first..span.end() {
    @freed_at(page) == @batches.added_at(span.end() - 1) and @freed_step(page) == decay.step()
  }

  prove every page: Int {
    if (old self).holds(page) {
      @has_same_age(old self, page) and @freed_at(page) < @batches.added_at(span.end() - 1)
    }
  }

  prove @has_added_newest(old self, span, decay.step())
  proof counts_follow_a_free(old self, self, span, old decay, decay)
}

// Takes all the dirty pages of a span for reuse, and says how many there were. The span mustn't be
// in the middle of a run.
pub fn DirtyRuns.reuse_within(edit self, span: Span, edit decay: Decay) -> Size {
  proved require span.pages >= 1 and span.end() <= @runs.capacity()
  proved require not @holds(span.first - 1) or not @holds(span.end())
  proved require @is_counted_by(decay)
  claim decay.has_same_clock(old decay) and @is_counted_by(decay)
  claim decay.has_no_new_unused(old decay)
  claim @is_without(old self, span) and result == old @pages() - @pages() <= span.pages

  var taken = 0
  while @runs.last_up_to(span.end() - 1) is some(run) and run.end() > span.first {
    invariant @runs.capacity() == old @runs.capacity() and taken == old @pages() - @pages()
    invariant every page: Int {
      if @holds(page) { (old self).holds(page) and @has_same_age(old self, page) }
    }

    invariant every page: Int { span.has(page) or @holds(page) == (old self).holds(page) }

    // It works from the back, so it never counts more pages than it has passed.
    invariant taken <= span.pages
      and every page in span.end() - taken..span.end() { not @holds(page) }

    first = max(run.first, span.first)
    part = Span { first, pages: min(run.end(), span.end()) - first }
    @reuse_end(part, run, edit decay)
    taken += part.pages
  }

  taken
}

// Takes the front or the back of a run, for reuse. What's left of the run keeps its ages.
pub fn DirtyRuns.reuse_end(edit self, taken: Span, run: Span, edit decay: Decay) {
  proved require @runs.is_run(run) and run.first <= taken.first < taken.end() <= run.end()
  proved require taken.first == run.first or taken.end() == run.end()
  proved require @is_counted_by(decay)
  claim decay.has_same_clock(old decay) and @is_counted_by(decay)
  claim decay.has_no_new_unused(old decay)
  claim @is_without(old self, taken) and @pages() == old @pages() - taken.pages

  prove @batches.is_last(run.end() - 1)
  @batches.remove_for_reuse(taken, run.first, edit decay)
  @runs.remove(taken, run)
  proof a_cut_keeps_ages(old self, @batches, taken, run)
  proof counts_follow_reuse(old self, self, taken, old decay, decay)
}

// Takes the next pages for a tick to return. They're a batch from the run that holds the oldest
// page, or as much of its back as the limit allows.
pub fn DirtyRuns.return_next(edit self, limit: Size, edit decay: Decay) -> Span {
  require limit >= 1
  proved require @pages() >= 1 and @was_freed_by(decay.step()) and @is_counted_by(decay)
  proved require @is_sheltered_only_by_own_spike(decay)
  claim @is_sheltered_only_by_own_spike(decay) and decay.has_same_allowance(old decay)
  claim 1 <= result.pages <= limit and @pages() == old @pages() - result.pages
  claim (old @runs).holds_all(result) and @is_without(old self, result)
  claim decay.has_same_clock(old decay) and @is_counted_by(decay)
  claim return_order.is_followed(old self, self, decay)
  claim return_order.leaves_later_spikes_their_share(old decay, decay, self)

  proof has_an_oldest_batch(self)
  oldest = @batches.oldest()
  run = @runs.run_around(oldest)
  (last, most) = @batches.next_to_return(oldest, run.end() - 1, decay)
  step = @batches.step_of(last)
  taken = @batches.remove_for_return(last, run.first, min(limit, most))
  @runs.remove(taken, run)

  proof {
    a_cut_keeps_ages(old self, @batches, taken, run)
    a_batch_has_one_age(old self, taken)
    count_covers_pages(old self, self, taken, step, decay)
  }

  decay.note_returned(taken.pages, step)
  proof {
    no_page_is_older(old self, oldest)
    counts_follow_a_return(old self, self, taken, step, old decay, decay)
    a_return_follows_the_order(old self, self, taken, oldest, run, decay)
  }

  taken
}
