// The dirty pages, as runs that can be found by length for reuse, and by age for returning.
//
// Reuse takes the front of a run and returning takes the back. So when busy pages merge with idle
// ones, the busy end is the last to go.
import ./age_ring { AgeRing }
import ./run_set { RunSet }
import ./span { Pages, Span }

pub type DirtyRuns { runs: RunSet, ring: AgeRing }

pub fn DirtyRuns.new(capacity: Pages) -> DirtyRuns {
  DirtyRuns { runs: RunSet.new(capacity), ring: AgeRing.new(capacity) }
}

pub fn DirtyRuns.pages(self) -> Size { @runs.pages }

pub fn DirtyRuns.has(self, page: Size) -> Bool { @runs.has(page) }

// Adds freed pages. They and the dirty runs that they touch become the newest run.
pub fn DirtyRuns.add(edit self, span: Span) {
  merged = @runs.add(span)
  if merged.first < span.first { @ring.remove(merged.first) }
  if merged.end() > span.end() { @ring.remove(span.end()) }
  @ring.add_newest(merged.first)
}

// Takes pages from the shortest run that has enough.
pub fn DirtyRuns.take_best_fit(edit self, pages: Pages) -> Span? {
  @take_front(try @runs.best_fit(pages), pages)
}

// Takes all the dirty pages of a span, and returns how many there were. No run may reach into the
// span from before it.
pub fn DirtyRuns.take_within(edit self, span: Span) -> Size {
  var taken = 0
  while @runs.first_from(span.first) is some(run) and run.first < span.end() {
    taken += @take_front(run, min(run.pages, span.end() - run.first)).pages
  }

  taken
}

// Takes the oldest run, or as much of it as the limit allows. There has to be one.
pub fn DirtyRuns.take_oldest(edit self, limit: Size) -> Span {
  require limit >= 1
  claim result.pages <= limit and @pages() == old @pages() - result.pages

  run = @runs.run_around(@ring.oldest())
  pages = min(run.pages, limit)
  taken = Span { first: run.end() - pages, pages }
  @runs.remove(taken, run)
  if pages == run.pages { @ring.remove(run.first) }
  taken
}

// What's left of the run keeps its age.
fn DirtyRuns.take_front(edit self, run: Span, pages: Pages) -> Span {
  taken = Span { first: run.first, pages }
  @runs.remove(taken, run)
  if pages < run.pages { @ring.move_start(run.first, taken.end()) } else { @ring.remove(run.first) }

  taken
}
