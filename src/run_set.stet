// A set of pages, kept as runs that are as long as they can be.
//
// Each length has its own list of runs, and a NumberSet says which lists have any. So the best fit
// is exact, where size classes would overlook a run that only just fits, and no call takes longer
// as runs get longer or more numerous.
import ./number_set { NumberSet }
import ./span { Pages, Span, no_page }

// The links lead to other runs of the same length.
type Node { pages: u32 = 0, previous: u32 = 0, next: u32 = 0 }

// The tables start as zeros, which take no real memory until they're written.
pub type RunSet {
  starts: NumberSet,
  nodes: List<Node>,  // By first page. An entry means something only if it's in `starts`.
  lengths: NumberSet,
  heads: List<u32>,  // By length. An entry means something only if it's in `lengths`.
  pub readonly pages: Size,
}

// Returns an empty set for pages below `capacity`.
pub fn RunSet.new(capacity: Pages) -> RunSet {
  RunSet {
    starts: NumberSet.new(capacity),
    nodes: List.filled(capacity, Node {}),
    lengths: NumberSet.new(capacity + 1),
    heads: List.filled(capacity + 1, u32(0)),
    pages: 0,
  }
}

pub fn RunSet.has(self, page: Size) -> Bool {
  @starts.last_up_to(page) is some(first) and page < @run_at(first).end()
}

// Returns the shortest run that has at least this many pages, which is at most the capacity. Of
// equal runs, it's the newest, which is the likeliest to be in the cache.
pub fn RunSet.best_fit(self, pages: Pages) -> Span? {
  length = try @lengths.first_from(pages)
  Span { first: @heads[length], pages: length }
}

// Returns the run that starts at a page, or else the next one after it.
pub fn RunSet.first_from(self, page: Size) -> Span? { @run_at(try @starts.first_from(page)) }

// Returns the run that holds a page, which has to be in the set.
pub fn RunSet.run_around(self, page: Size) -> Span {
  @run_at(@starts.last_up_to(page) else panic("the page is in the set"))
}

fn RunSet.run_at(self, first: Size) -> Span { Span { first, pages: @nodes[first].pages } }

// Adds pages that aren't in the set, and returns the run that they've become part of.
pub fn RunSet.add(edit self, span: Span) -> ignorable Span {
  var first = span.first, pages = span.pages
  if @starts.has(span.end()) {
    after = @run_at(span.end())
    @unlink(after)
    @starts.remove(after.first)
    pages += after.pages
  }

  if @starts.last_up_to(first) is some(start) and @run_at(start).end() == first {
    before = @run_at(start)
    @unlink(before)
    first = before.first
    pages += before.pages
  } else {
    @starts.add(first)
  }

  merged = Span { first, pages }
  @link(merged)
  @pages += span.pages
  merged
}

// Removes some or all of the pages of one of the set's runs.
pub fn RunSet.remove(edit self, part: Span, run: Span) {
  require run.first <= part.first, part.end() <= run.end()

  @unlink(run)
  if part.end() < run.end() {
    @starts.add(part.end())
    @link(Span { first: part.end(), pages: run.end() - part.end() })
  }

  if run.first < part.first {
    @link(Span { first: run.first, pages: part.first - run.first })
  } else {
    @starts.remove(run.first)
  }

  @pages -= part.pages
}

fn RunSet.link(edit self, run: Span) {
  var next = no_page
  if @lengths.has(run.pages) {
    next = @heads[run.pages]
    @nodes[next].previous = u32(run.first)
  } else {
    @lengths.add(run.pages)
  }

  @nodes[run.first] = Node { pages: u32(run.pages), previous: no_page, next }
  @heads[run.pages] = u32(run.first)
}

fn RunSet.unlink(edit self, run: Span) {
  Node { previous, next, .. } = @nodes[run.first]
  if next != no_page { @nodes[next].previous = previous }
  if previous != no_page {
    @nodes[previous].next = next
  } else if next != no_page {
    @heads[run.pages] = next
  } else {
    @lengths.remove(run.pages)
  }
}
