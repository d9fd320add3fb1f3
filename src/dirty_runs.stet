// The dirty pages, as runs that can be found by length for reuse, and by age for returning.
//
// Reuse takes the front of a run and returning takes the back. So when busy pages merge with idle
// ones, the busy end is the last to go.
import ./run_set { RunSet }
import ./span { Pages, Span }

type Link { older: u32 = 0, newer: u32 = 0 }

// The runs form a ring in the order that they were freed. The ring also goes through one spare link
// at the end of the table, which lies between the newest run and the oldest.
pub type DirtyRuns { runs: RunSet, links: List<Link>, anchor: u32 }

pub fn DirtyRuns.new(capacity: Pages) -> DirtyRuns {
  anchor = u32(capacity)
  var links = List.filled(capacity + 1, Link {})
  links[anchor] = Link { older: anchor, newer: anchor }
  DirtyRuns { runs: RunSet.new(capacity), links, anchor }
}

pub fn DirtyRuns.pages(self) -> Size { @runs.pages }

pub fn DirtyRuns.has(self, page: Size) -> Bool { @runs.has(page) }

// Adds freed pages. They and the dirty runs that they touch become the newest run.
pub fn DirtyRuns.add(edit self, span: Span) {
  merged = @runs.add(span)
  if merged.first < span.first { @leave_ring(merged.first) }
  if merged.end() > span.end() { @leave_ring(span.end()) }
  @enter_ring(merged.first, Link { older: @links[@anchor].older, newer: @anchor })
}

// Takes pages from the shortest run that has enough.
pub fn DirtyRuns.take_best_fit(edit self, pages: Pages) -> Span? {
  @take_front(try @runs.best_fit(pages), pages)
}

// Takes all the dirty pages of a span, and returns how many there were. No run may reach into the
// span from before it.
pub fn DirtyRuns.take_within(edit self, span: Span) -> Size {
  var taken = 0
  while @runs.first_from(span.first) is some(run) and run.first < span.end() {
    taken += @take_front(run, min(run.pages, span.end() - run.first)).pages
  }

  taken
}

// Takes the oldest run, or as much of it as the limit allows. There has to be one.
pub fn DirtyRuns.take_oldest(edit self, limit: Size) -> Span {
  require limit >= 1
  claim result.pages <= limit and @pages() == old @pages() - result.pages

  run = @runs.run_around(@links[@anchor].newer)
  pages = min(run.pages, limit)
  taken = Span { first: run.end() - pages, pages }
  @runs.remove(taken, run)
  if pages == run.pages { @leave_ring(run.first) }
  taken
}

// What's left of the run keeps its age.
fn DirtyRuns.take_front(edit self, run: Span, pages: Pages) -> Span {
  taken = Span { first: run.first, pages }
  @runs.remove(taken, run)
  if pages < run.pages {
    @enter_ring(taken.end(), @links[run.first])
  } else {
    @leave_ring(run.first)
  }

  taken
}

// Puts a run between two others, in place of any that was there.
fn DirtyRuns.enter_ring(edit self, first: Size, link: Link) {
  @links[first] = link
  @links[link.older].newer = u32(first)
  @links[link.newer].older = u32(first)
}

fn DirtyRuns.leave_ring(edit self, first: Size) {
  Link { older, newer } = @links[first]
  @links[older].newer = newer
  @links[newer].older = older
}
