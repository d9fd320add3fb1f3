// A set of pages, kept as runs that are as long as they can be. They can be found by where they
// are, and by their length.
import ./length_index { LengthIndex }
import ./number_set { NumberSet }
import ./span { Pages, Span }

pub type RunSet { starts: NumberSet, runs: LengthIndex, pub readonly pages: Size }

// Returns an empty set for pages below `capacity`.
pub fn RunSet.new(capacity: Pages) -> RunSet {
  RunSet { starts: NumberSet.new(capacity), runs: LengthIndex.new(capacity), pages: 0 }
}

pub fn RunSet.has(self, page: Size) -> Bool {
  @starts.last_up_to(page) is some(first) and page < @runs.run_at(first).end()
}

// Returns the shortest run that has at least this many pages, which is at most the capacity.
pub fn RunSet.best_fit(self, pages: Pages) -> Span? { @runs.best_fit(pages) }

// Returns the run that starts at a page, or else the next one after it.
pub fn RunSet.first_from(self, page: Size) -> Span? { @runs.run_at(try @starts.first_from(page)) }

// Returns the run that holds a page, which has to be in the set.
pub fn RunSet.run_around(self, page: Size) -> Span {
  @runs.run_at(@starts.last_up_to(page) else panic("the page is in the set"))
}

// Adds pages that aren't in the set, and returns the run that they've become part of.
pub fn RunSet.add(edit self, span: Span) -> ignorable Span {
  var first = span.first, pages = span.pages
  if @starts.has(span.end()) {
    after = @runs.run_at(span.end())
    @runs.remove(after)
    @starts.remove(after.first)
    pages += after.pages
  }

  if @starts.last_up_to(first) is some(start) and @runs.run_at(start).end() == first {
    before = @runs.run_at(start)
    @runs.remove(before)
    first = before.first
    pages += before.pages
  } else {
    @starts.add(first)
  }

  merged = Span { first, pages }
  @runs.add(merged)
  @pages += span.pages
  merged
}

// Removes some or all of the pages of one of the set's runs.
pub fn RunSet.remove(edit self, part: Span, run: Span) {
  require run.first <= part.first, part.end() <= run.end()

  @runs.remove(run)
  if part.end() < run.end() {
    @starts.add(part.end())
    @runs.add(Span { first: part.end(), pages: run.end() - part.end() })
  }

  if run.first < part.first {
    @runs.add(Span { first: run.first, pages: part.first - run.first })
  } else {
    @starts.remove(run.first)
  }

  @pages -= part.pages
}
