// Why pages keep their ages, and the decay's counts by age always agree with the dirty pages.
part of dirty_runs

// When pages leave a run, only a batch that lost its back ends at another page.
proof fn a_cut_keeps_ages(before: DirtyRuns, after: Batches, taken: Span, run: Span) {
  require before.runs.is_run(run), run.first <= taken.first < taken.end() <= run.end()
  require taken.first == run.first or before.batches.is_last(taken.end() - 1)
  require after.is_without(before.batches, taken, run.first)
  claim every page: Int {
    if before.holds(page) and not taken.has(page) {
      spec was = before.batches.last_of(page)
      after.last_of(page) == if taken.has(was) { taken.first - 1 } else { was }
        and after.added_at(after.last_of(page)) == before.batches.added_at(was)
        and after.freed_step(after.last_of(page)) == before.batches.freed_step(was)
    }
  } by {
    batch_is_dirty(before, page)

    // No batch ends between the page and there. Without these steps, the search is a long one.
    spec was = before.batches.last_of(page)
    spec now = if taken.has(was) { taken.first - 1 } else { was }
    prove if before.holds(page) and not taken.has(page) {
      page <= now and after.is_last(now) and every other in page..now { not after.is_last(other) }
    }
  }
}

// A step's count is that of a span's pages, and of all the rest.
proof fn count_splits(whole: DirtyRuns, rest: DirtyRuns, span: Span, step: Int) {
  require whole.runs.holds_all(span), rest.is_without(whole, span), span.pages >= 1
  claim whole.count_freed(step)
    == rest.count_freed(step) + whole.batches.count_freed(span.first, span.end(), step)

  prove whole.holds(span.end() - 1)
  prove every n in 0..whole.runs.capacity() + 1 {
    range_list(0, n).count(page => whole.holds(page) and whole.freed_step(page) == step)
      == range_list(0, n).count(page => rest.holds(page) and rest.freed_step(page) == step)
        + range_list(span.first, min(n, span.end()))
          .count(page => whole.batches.freed_step(whole.batches.last_of(page)) == step)
  }
}

// The same, if the span's pages were all freed at one step.
proof fn count_splits_at_one_step(whole: DirtyRuns, rest: DirtyRuns, span: Span, freed_step: Int) {
  require whole.runs.holds_all(span), rest.is_without(whole, span), span.pages >= 1
  require every page in span.first..span.end() { whole.freed_step(page) == freed_step }
  claim every step: Int {
    whole.count_freed(step)
      == rest.count_freed(step) + if step == freed_step { span.pages } else { 0 }
  } by {
    count_splits(whole, rest, span, step)
    prove every page in span.first..span.end() {
      whole.batches.freed_step(whole.batches.last_of(page)) == freed_step
    }
  }
}

proof fn counts_follow_a_free(
  before: DirtyRuns,
  after: DirtyRuns,
  span: Span,
  decay_before: Decay,
  decay: Decay,
) {
  require before.is_counted_by(decay_before),
    decay.has_counted(decay_before, decay.step(), span.pages)
  require after.runs.holds_all(span), before.is_without(after, span), span.pages >= 1
  require every page in span.first..span.end() { after.freed_step(page) == decay.step() }
  claim after.is_counted_by(decay)

  count_splits_at_one_step(after, before, span, decay.step())
}

proof fn counts_follow_reuse(
  before: DirtyRuns,
  after: DirtyRuns,
  span: Span,
  decay_before: Decay,
  decay: Decay,
) {
  require before.is_counted_by(decay_before), decay.has_same_clock(decay_before)
  require before.runs.holds_all(span), after.is_without(before, span), span.pages >= 1
  require every step: Int {
    if decay.tracks(step) {
      decay.dirty_from(step)
        == decay_before.dirty_from(step) - before.batches.count_freed(span.first, span.end(), step)
    }
  }

  claim after.is_counted_by(decay)

  prove every step: Int {
    before.count_freed(step)
      == after.count_freed(step) + before.batches.count_freed(span.first, span.end(), step)
  } by {
    count_splits(before, after, span, step)
  }
}

// The pages that a tick takes are still in their age's count.
proof fn count_covers_pages(
  before: DirtyRuns,
  after: DirtyRuns,
  span: Span,
  step: Int,
  decay: Decay,
) {
  require before.is_counted_by(decay)
  require before.runs.holds_all(span), after.is_without(before, span), span.pages >= 1
  require every page in span.first..span.end() { before.freed_step(page) == step }
  claim not decay.tracks(step) or span.pages <= decay.dirty_from(step)

  count_splits_at_one_step(before, after, span, step)
}

proof fn counts_follow_a_return(
  before: DirtyRuns,
  after: DirtyRuns,
  span: Span,
  step: Int,
  decay_before: Decay,
  decay: Decay,
) {
  require before.is_counted_by(decay_before), decay.has_counted(decay_before, step, -span.pages)
  require before.runs.holds_all(span), after.is_without(before, span), span.pages >= 1
  require every page in span.first..span.end() { before.freed_step(page) == step }
  claim after.is_counted_by(decay)

  count_splits_at_one_step(before, after, span, step)
}

pub proof fn counts_follow_the_clock(dirty: DirtyRuns, before: Decay, decay: Decay) {
  require dirty.is_counted_by(before),
    dirty.was_freed_by(before.step()),
    decay.step() >= before.step()
  require every step: Int {
    if decay.tracks(step) {
      decay.dirty_from(step) == if step <= before.step() { before.dirty_from(step) } else { 0 }
    }
  }

  claim dirty.is_counted_by(decay)

  // No page has been freed at any of the steps that the clock has just reached.
  prove every step: Int { step <= before.step() or dirty.count_freed(step) == 0 }
}

// A page that's a tenth past the end of the curve leaves no age with unused allowance. So the
// allowance is at most the pages that are still on the curve, and that page is one more.
pub proof fn late_pages_are_over_the_allowance(
  dirty: DirtyRuns,
  decay: Decay,
  allowed: Int,
  late: Int,
) {
  require dirty.is_counted_by(decay), dirty.is_sheltered_only_by_own_spike(decay)
  require decay.allows(allowed),
    dirty.holds(late),
    decay.step() - dirty.freed_step(late) >= promised.too_late()
  claim allowed < dirty.pages()

  allows_only_tracked_pages(decay, allowed)
  counts_add_up(dirty, decay, promised.whole_curve())
  run_set.pages_counts_members(dirty.runs)
  prove every n in 0..dirty.runs.capacity() + 1 {
    dirty.count_younger(promised.whole_curve(), decay.step(), n) + (if late < n { 1 } else { 0 })
      <= range_list(0, n).count(page => dirty.runs.holds(page))
  }
}

// How many of the dirty pages in front of `end` are under this age.
spec fn DirtyRuns.count_younger(self, age: Int, now: Int, end: Int) -> Int {
  range_list(0, end).count(page => @holds(page) and 0 <= now - @freed_step(page) < age)
}

proof fn counts_add_up(dirty: DirtyRuns, decay: Decay, ages: Int) {
  require dirty.is_counted_by(decay), 0 <= ages <= promised.whole_curve()
  decreases ages
  claim range_list(0, ages).sum(age => decay.dirty_from(decay.step() - age))
    == dirty.count_younger(ages, decay.step(), dirty.runs.capacity())

  if ages > 0 {
    counts_add_up(dirty, decay, ages - 1)
    spec step = decay.step() - (ages - 1)
    prove every n in 0..dirty.runs.capacity() + 1 {
      dirty.count_younger(ages, decay.step(), n)
        == dirty.count_younger(ages - 1, decay.step(), n)
          + range_list(0, n).count(page => dirty.holds(page) and dirty.freed_step(page) == step)
    }
  }
}
