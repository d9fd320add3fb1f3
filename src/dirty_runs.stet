// The dirty pages, as runs that can be found by length for reuse, and by age for returning.
//
// Reuse takes the front of a run and returning takes the back. So when busy pages merge with idle
// ones, the busy end is the last to go.
import ./age_ring { AgeRing }
import ./run_set { RunSet }
import ./span { Pages, Span }

pub type DirtyRuns { pub readonly runs: RunSet, ring: AgeRing }
  claim @ring.capacity() == @runs.capacity()
  claim @ring_has_every_run()

spec fn DirtyRuns.ring_has_every_run(self) -> Bool {
  opaque
  every page: Int {
    (@ring.added_at(page) > 0) == (@holds(page) and @runs.start_of(page) == page)
  }
}

pub spec fn DirtyRuns.holds(self, page: Int) -> Bool { @runs.holds(page) }

// When a page's run last got freed pages. A later time is a larger number.
pub spec fn DirtyRuns.freed_at(self, page: Int) -> Int {
  opaque
  @ring.added_at(@runs.start_of(page))
}

// The span's pages have gone, and the others are all still there and as old as they were.
pub spec fn DirtyRuns.is_without(self, before: DirtyRuns, span: Span) -> Bool {
  @runs.capacity() == before.runs.capacity()
    and (every page: Int { @holds(page) == (before.holds(page) and not span.has(page)) })
    and every page: Int {
      if @holds(page) { @freed_at(page) == before.freed_at(page) }
    }
}

pub fn DirtyRuns.new(capacity: Pages) -> DirtyRuns {
  claim result.runs.capacity() == capacity and result.pages() == 0
  claim every page: Int { not result.holds(page) }

  DirtyRuns { runs: RunSet.new(capacity), ring: AgeRing.new(capacity) }
}

pub fn DirtyRuns.pages(self) -> Size { @runs.pages }

// Adds freed pages. They and the dirty runs that they touch become the newest run.
pub fn DirtyRuns.add(edit self, span: Span) {
  proved require span.pages >= 1 and span.end() <= @runs.capacity()
  proved require every page in span.first..span.end() { not @holds(page) }
  claim @runs.capacity() == old @runs.capacity() and @pages() == old @pages() + span.pages
  claim every page: Int { @holds(page) == (span.has(page) or (old self).holds(page)) }
  claim every page: Int {
    if @holds(page) {
      if @runs.start_of(page) == @runs.start_of(span.first) {
        @freed_at(page) == @freed_at(span.first)
      } else {
        @freed_at(page) == (old self).freed_at(page) and @freed_at(page) < @freed_at(span.first)
      }
    }
  }

  merged = @runs.add(span)
  if merged.first < span.first { @ring.remove(merged.first) }
  if merged.end() > span.end() { @ring.remove(span.end()) }
  @ring.add_newest(merged.first)
}

// Takes pages from the shortest run that has enough.
pub fn DirtyRuns.take_best_fit(edit self, pages: Pages) -> Span? {
  proved require 1 <= pages <= @runs.capacity()
  claim if result is some(taken) {
    taken.pages == pages
      and (old @runs).holds_all(taken)
      and @is_without(old self, taken)
      and @pages() == old @pages() - pages
  } else {
    identical(self, old self)
  }

  claim every span: Span {
    if span.pages >= pages and (old @runs).holds_all(span) { result is not none }
  }

  @take_front(try @runs.best_fit(pages), pages)
}

// Takes all the dirty pages of a span, and returns how many there were.
pub fn DirtyRuns.take_within(edit self, span: Span) -> Size {
  proved require span.end() <= @runs.capacity() and not @holds(span.first - 1)
  claim @is_without(old self, span) and result == old @pages() - @pages()

  var taken = 0
  while @runs.first_from(span.first) is some(run) and run.first < span.end() {
    invariant @runs.capacity() == old @runs.capacity() and taken == old @pages() - @pages()
    invariant every page: Int {
      if @holds(page) {
        (old self).holds(page) and @freed_at(page) == (old self).freed_at(page)
      }
    }

    invariant every page: Int { span.has(page) or @holds(page) == (old self).holds(page) }

    taken += @take_front(run, min(run.pages, span.end() - run.first)).pages
  }

  taken
}

// Takes the oldest run, or as much of it as the limit allows.
pub fn DirtyRuns.take_oldest(edit self, limit: Size) -> Span {
  require limit >= 1
  proved require @pages() >= 1
  claim 1 <= result.pages <= limit and @pages() == old @pages() - result.pages
  claim (old @runs).holds_all(result) and @is_without(old self, result)
  claim every gone in result.first..result.end() {
    every page: Int {
      if (old self).holds(page) { (old self).freed_at(gone) <= (old self).freed_at(page) }
    }
  }

  // Some page is dirty, so the ring isn't empty.
  proof run_set.pages_counts_members(@runs)
  prove any page in 0..@runs.capacity() { @holds(page) }
  prove every page: Int {
    if @holds(page) { @freed_at(page) > 0 }
  }

  run = @runs.run_around(@ring.oldest())
  prove every page in run.first..run.end() { @runs.start_of(page) == run.first }
  pages = min(run.pages, limit)
  taken = Span { first: run.end() - pages, pages }
  @runs.remove(taken, run)

  // Taking the back of a run leaves each other page's run starting where it did.
  prove every page: Int {
    if @holds(page) { @runs.start_of(page) == (old @runs).start_of(page) }
  }

  if pages == run.pages { @ring.remove(run.first) }
  taken
}

// What's left of the run keeps its age.
fn DirtyRuns.take_front(edit self, run: Span, pages: Pages) -> Span {
  proved require @runs.is_run(run) and 1 <= pages <= run.pages
  claim result == Span { first: run.first, pages } and @pages() == old @pages() - pages
  claim @is_without(old self, result)

  taken = Span { first: run.first, pages }
  @runs.remove(taken, run)
  if pages < run.pages { @ring.move_start(run.first, taken.end()) } else { @ring.remove(run.first) }
  taken
}
