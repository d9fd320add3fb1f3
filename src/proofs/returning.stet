// Why the pages that `return_next` takes follow the order in return_order.stet.
part of dirty_runs

proof fn has_an_oldest_batch(dirty: DirtyRuns) {
  require dirty.pages() >= 1
  claim any last: Int { dirty.batches.is_last(last) }

  run_set.pages_counts_members(dirty.runs)
  prove every page: Int {
    if dirty.holds(page) { dirty.batches.is_last(dirty.batches.last_of(page)) }
  } by {
    batch_is_dirty(dirty, page)
  }
}

spec fn DirtyRuns.is_oldest_batch(self, last: Int) -> Bool {
  @batches.is_last(last) and every other: Int {
    if @batches.is_last(other) { @batches.added_at(last) <= @batches.added_at(other) }
  }
}

proof fn no_page_is_older(dirty: DirtyRuns, oldest: Int) {
  require dirty.is_oldest_batch(oldest)
  claim dirty.has_none_older(dirty.freed_at(oldest))
  claim every page: Int {
    if dirty.holds(page) { dirty.batches.freed_step(oldest) <= dirty.freed_step(page) }
  }

  prove every page: Int {
    if dirty.holds(page) { dirty.freed_at(oldest) <= dirty.freed_at(page) }
  } by {
    batch_is_dirty(dirty, page)
  }
}

// Whether a span is the back of one batch, or all of it.
spec fn DirtyRuns.is_back_of_batch(self, span: Span) -> Bool {
  span.pages >= 1
    and @batches.is_last(span.end() - 1)
    and every page in span.first..span.end() - 1 { not @batches.is_last(page) }
}

proof fn a_batch_has_one_age(dirty: DirtyRuns, span: Span) {
  require dirty.is_back_of_batch(span)

  spec last = span.end() - 1
  claim every page in span.first..span.end() {
    dirty.freed_step(page) == dirty.batches.freed_step(last)
      and dirty.freed_at(page) == dirty.batches.added_at(last)
  }
}

proof fn a_return_follows_the_order(
  before: DirtyRuns,
  after: DirtyRuns,
  taken: Span,
  oldest: Int,
  run: Span,
  decay: Decay,
) {
  spec last = taken.end() - 1
  spec step = before.batches.freed_step(last)
  spec oldest_step = before.batches.freed_step(oldest)

  require after.is_without(before, taken), before.is_back_of_batch(taken)

  // The pages come from the oldest batch, or from behind it in its run.
  require before.is_oldest_batch(oldest)
  require before.runs.is_run(run), run.first <= taken.first, run.first <= oldest <= last < run.end()

  // They may overtake the oldest, and they're the back of the run unless that has to wait.
  require counts_as_old(step, oldest_step, decay.step()) or is_due_anyway(0, step, decay)
  require last == run.end() - 1
    or not counts_as_old(before.batches.freed_step(run.end() - 1), oldest_step, decay.step())

  claim return_order.is_followed(before, after, decay)

  no_page_is_older(before, oldest)

  // They were in the oldest batch, or are joined to it by dirty pages.
  spec front = min(oldest, taken.first)
  prove after.has_none_older(before.freed_at(front))
  prove every gone in taken.first..taken.end() { before.joins(front, gone) }

  // What may overtake the oldest page may overtake any.
  prove return_order.lets_young_pages_wait(before, after, decay)

  // If the run was cut, its back had to wait.
  prove last == run.end() - 1
    or return_order.has_to_wait(before, run.end() - 1, oldest, decay.step())

  // And the cut is between two batches, so no free is split.
  prove before.freed_at(last) != before.freed_at(last + 1) by {
    batches.ages_differ(before.batches, last, before.batches.last_of(last + 1))
  }
}
