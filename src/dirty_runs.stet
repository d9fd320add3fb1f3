// The dirty pages, as runs that can be found by length for reuse, and by age for returning.
//
// Reuse takes the front of a run and returning takes the back, so neither breaks a run in two.
// Freed pages renew those in front of them in their run, and the ones behind keep their ages. So a
// run gets older toward its back, and a busy buffer, which is at the front, renews only itself.
import ./batches { Batches }
import ./decay { Decay }
import ./run_set { RunSet }
import ./span { Pages, Span }

pub type DirtyRuns { pub readonly runs: RunSet, batches: Batches }
  claim @batches.capacity() == @runs.capacity()
  claim @has_batches_for_every_run()
  claim @gets_older_toward_the_back()

// Batches end only on dirty pages, and one ends where each run does.
spec fn DirtyRuns.has_batches_for_every_run(self) -> Bool {
  opaque
  every page: Int {
    if @batches.is_last(page) { @holds(page) } else { not @holds(page) or @holds(page + 1) }
  }
}

spec fn DirtyRuns.gets_older_toward_the_back(self) -> Bool {
  opaque
  every last: Int {
    if @batches.is_last(last) and @holds(last + 1) { @freed_at(last + 1) < @batches.added_at(last) }
  }
}

proof fn batch_is_dirty(dirty: DirtyRuns, page: Int) {
  require dirty.holds(page)
  decreases dirty.runs.capacity() - page
  claim dirty.batches.is_last(dirty.batches.last_of(page))
  claim every other in page..dirty.batches.last_of(page) + 1 { dirty.holds(other) }

  if not dirty.batches.is_last(page) { batch_is_dirty(dirty, page + 1) }
}

pub spec fn DirtyRuns.holds(self, page: Int) -> Bool { @runs.holds(page) }

// When a page was freed, or last renewed. A later time is a larger number.
pub spec fn DirtyRuns.freed_at(self, page: Int) -> Int {
  opaque
  @batches.added_at(@batches.last_of(page))
}

// The span's pages have gone, and the others are all still there and as old as they were.
pub spec fn DirtyRuns.is_without(self, before: DirtyRuns, span: Span) -> Bool {
  @runs.capacity() == before.runs.capacity()
    and (every page: Int { @holds(page) == (before.holds(page) and not span.has(page)) })
    and every page: Int {
      if @holds(page) { @freed_at(page) == before.freed_at(page) }
    }
}

pub fn DirtyRuns.new(capacity: Pages) -> DirtyRuns {
  claim result.runs.capacity() == capacity and result.pages() == 0
  claim every page: Int { not result.holds(page) }

  DirtyRuns { runs: RunSet.new(capacity), batches: Batches.new(capacity) }
}

pub fn DirtyRuns.pages(self) -> Size { @runs.pages }

// Adds freed pages. They and any dirty run just in front of them become the newest batch.
pub fn DirtyRuns.add(edit self, span: Span, edit decay: Decay) {
  proved require span.pages >= 1 and span.end() <= @runs.capacity()
  proved require every page in span.first..span.end() { not @holds(page) }
  claim decay.time == old decay.time
  claim @runs.capacity() == old @runs.capacity() and @pages() == old @pages() + span.pages
  claim every page: Int { @holds(page) == (span.has(page) or (old self).holds(page)) }
  claim every page: Int {
    if @holds(page) {
      if @runs.start_of(span.first) <= page < span.end() {
        @freed_at(page) == @freed_at(span.first)
      } else {
        @freed_at(page) == (old self).freed_at(page) and @freed_at(page) < @freed_at(span.first)
      }
    }
  }

  merged = @runs.add(span)
  @batches.remove_within(Span { first: merged.first, pages: span.first - merged.first })
  @batches.add_newest(span.end() - 1, decay.step)
  decay.note_freed(span.pages)

  // Every other page's batch ends where it did.
  prove every page: Int {
    if @holds(page) and not merged.first <= page < span.end() {
      @batches.last_of(page) == (old @batches).last_of(page)
        and not merged.first <= @batches.last_of(page) < span.end()
        and @batches.is_last(@batches.last_of(page))
    }
  } by {
    batch_is_dirty(old self, page)
  }

  prove every page: Int {
    if @holds(page) and not merged.first <= page < span.end() {
      @freed_at(page) == (old self).freed_at(page)
        and @freed_at(page) < @batches.added_at(span.end() - 1)
    }
  }

  // So does every other batch, and what lies behind it is as it was.
  prove every last: Int {
    if @batches.is_last(last) and last != span.end() - 1 and @holds(last + 1) {
      (old @batches).is_last(last)
        and (old self).holds(last + 1)
        and not merged.first <= last + 1 < span.end()
    }
  }
}

// Takes pages from the shortest run that has enough.
pub fn DirtyRuns.take_best_fit(edit self, pages: Pages, edit decay: Decay) -> Span? {
  proved require 1 <= pages <= @runs.capacity()
  claim decay.time == old decay.time
  claim if result is some(taken) {
    taken.pages == pages
      and (old @runs).holds_all(taken)
      and (old @runs).is_best_fit(taken)
      and not @holds(taken.first - 1)
      and @is_without(old self, taken)
      and @pages() == old @pages() - pages
  } else {
    identical(self, old self) and identical(decay, old decay)
  }

  claim every span: Span {
    if span.pages >= pages and (old @runs).holds_all(span) { result is not none }
  }

  @take_front(try @runs.best_fit(pages), pages, edit decay)
}

// Takes all the dirty pages of a span, and returns how many there were.
pub fn DirtyRuns.take_within(edit self, span: Span, edit decay: Decay) -> Size {
  proved require span.end() <= @runs.capacity() and not @holds(span.first - 1)
  claim decay.time == old decay.time
  claim @is_without(old self, span) and result == old @pages() - @pages()

  var taken = 0
  while @runs.first_from(span.first) is some(run) and run.first < span.end() {
    invariant @runs.capacity() == old @runs.capacity() and taken == old @pages() - @pages()
    invariant every page: Int {
      if @holds(page) {
        (old self).holds(page) and @freed_at(page) == (old self).freed_at(page)
      }
    }

    invariant every page: Int { span.has(page) or @holds(page) == (old self).holds(page) }

    taken += @take_front(run, min(run.pages, span.end() - run.first), edit decay).pages
  }

  taken
}

// Takes the oldest batch, or as much of it as the limit allows.
pub fn DirtyRuns.take_oldest(edit self, limit: Size) -> Span {
  require limit >= 1
  proved require @pages() >= 1
  claim 1 <= result.pages <= limit and @pages() == old @pages() - result.pages
  claim (old @runs).holds_all(result) and @is_without(old self, result)
  claim not (old self).holds(result.end())
  claim every gone in result.first..result.end() {
    every page: Int {
      if (old self).holds(page) { (old self).freed_at(gone) <= (old self).freed_at(page) }
    }
  }

  // Some page is dirty, so there's a batch.
  proof run_set.pages_counts_members(@runs)
  prove any page in 0..@runs.capacity() { @holds(page) }
  prove every page: Int {
    if @holds(page) { @freed_at(page) > 0 }
  } by {
    batch_is_dirty(self, page)
  }

  last = @batches.oldest()
  run = @runs.run_around(last)
  taken = @batches.take_back(last, run.first, limit)
  @runs.remove(taken, run)

  // Only the batch that was cut short ends at another page.
  prove every page: Int {
    if @holds(page) {
      spec was = (old @batches).last_of(page)
      @batches.last_of(page) == if was == last { taken.first - 1 } else { was }
        and @batches.added_at(@batches.last_of(page)) == (old @batches).added_at(was)
    }
  } by {
    batch_is_dirty(old self, page)
  }

  taken
}

// What's left of the run keeps its ages.
fn DirtyRuns.take_front(edit self, run: Span, pages: Pages, edit decay: Decay) -> Span {
  proved require @runs.is_run(run) and 1 <= pages <= run.pages
  claim decay.time == old decay.time
  claim result == Span { first: run.first, pages } and @pages() == old @pages() - pages
  claim @is_without(old self, result)

  taken = Span { first: run.first, pages }
  prove @batches.is_last(run.end() - 1)
  @batches.note_reused(taken, edit decay)
  @runs.remove(taken, run)
  @batches.remove_within(taken)

  // Each page that's left is in the batch that it was.
  prove every page: Int {
    if @holds(page) {
      @batches.last_of(page) == (old @batches).last_of(page)
        and not taken.has(@batches.last_of(page))
    }
  } by {
    batch_is_dirty(old self, page)
  }

  taken
}
