// A set of pages, kept as runs that are as long as they can be. They can be found by where they
// are, and by their length.
part proofs/run_set

import ./length_index { LengthIndex }
import ./number_set { NumberSet }
import ./span { Pages, Span }

pub type RunSet {
  starts: NumberSet,
  runs: LengthIndex,
  pub readonly pages: Size,
  members: ProofOnly<List<Bool>>,  // By page.
}
  claim @starts.limit == @capacity() and @runs.capacity() == @capacity()
  claim @pages == @count_members()
  claim @has_exact_runs()

pub spec fn RunSet.capacity(self) -> Int { @members.size }

pub spec fn RunSet.holds(self, page: Int) -> Bool { 0 <= page < @members.size and @members[page] }

pub spec fn RunSet.holds_all(self, span: Span) -> Bool {
  every page in span.first..span.end() { @holds(page) }
}

// Whether these pages are all in the set, and those on either side of them aren't.
pub spec fn RunSet.is_run(self, run: Span) -> Bool {
  run.pages >= 1
    and run.end() <= @capacity()
    and @holds_all(run)
    and not @holds(run.first - 1)
    and not @holds(run.end())
}

// Whether this is a run that has enough pages, and no shorter run has.
pub spec fn RunSet.is_best_fit(self, run: Span, pages: Int) -> Bool {
  opaque
  @is_run(run) and run.pages >= pages and every other: Span {
    if @is_run(other) and other.pages >= pages { other.pages >= run.pages }
  }
}

// The first page of the run that holds this one.
pub spec fn RunSet.start_of(self, page: Int) -> Int {
  decreases page
  claim result <= page and not @holds(result - 1)
  claim every other in result..page { @holds(other) }

  if @holds(page - 1) { @start_of(page - 1) } else { page }
}

pub proof fn pages_counts_members(set: RunSet) {
  claim set.pages == range_list(0, set.capacity()).count(page => set.holds(page))
}

// Returns an empty set for pages below `capacity`.
pub fn RunSet.new(capacity: Pages) -> RunSet {
  claim result.capacity() == capacity and result.pages == 0
  claim every page: Int { not result.holds(page) }

  RunSet {
    starts: NumberSet.new(capacity),
    runs: LengthIndex.new(capacity),
    pages: 0,
    members: proof_only(range_list(0, capacity).map(_ => false)),
  }
}

pub fn RunSet.has(self, page: Size) -> Bool {
  proved require page <= @capacity()
  claim result == @holds(page)

  proof page_is_in_a_run(self, page)
  @starts.last_up_to(page) is some(first) and page < @runs.run_at(first).end()
}

// Returns the shortest run that has at least this many pages.
pub fn RunSet.best_fit(self, pages: Pages) -> Span? {
  proved require 1 <= pages <= @capacity()
  claim if result is some(run) {
    @is_run(run) and run.pages >= pages and @is_best_fit(run, pages)
  }

  claim every span: Span {
    if span.pages >= pages and @holds_all(span) { result is not none }
  } by {
    page_is_in_a_run(self, span.first)
  }

  @runs.best_fit(pages)
}

// Returns the run that holds a page, or else the nearest one in front of it.
pub fn RunSet.last_up_to(self, page: Size) -> Span? {
  proved require page <= @capacity()
  claim if result is some(run) { @is_run(run) and run.first <= page }
  claim every other: Int {
    if other <= page and @holds(other) { result is some(run) and other < run.end() }
  } by {
    page_is_in_a_run(self, other)
  }

  @runs.run_at(try @starts.last_up_to(page))
}

// Returns the run that holds a page.
pub fn RunSet.run_around(self, page: Size) -> Span {
  proved require @holds(page)
  claim @is_run(result) and result.has(page)

  proof page_is_in_a_run(self, page)
  @runs.run_at(@starts.last_up_to(page) else panic("the page is in the set"))
}

// Returns how many of the set's pages lie side by side just behind a span that isn't in it.
pub fn RunSet.pages_behind(self, span: Span) -> Pages {
  proved require span.end() <= @capacity() and not @holds(span.end() - 1)
  claim span.end() + result <= @capacity() and not @holds(span.end() + result)
  claim every page in span.end()..span.end() + result { @holds(page) }

  if @starts.has(span.end()) { @runs.run_at(span.end()).pages } else { 0 }
}

// The same, just in front of the span.
pub fn RunSet.pages_in_front(self, span: Span) -> Pages {
  proved require span.first <= @capacity() and not @holds(span.first)
  claim result <= span.first and span.first - result == @start_of(span.first)

  run = @runs.run_at(@starts.last_up_to(span.first) else return 0)
  if run.end() == span.first { run.pages } else { 0 }
}

// Adds pages that aren't in the set, and returns the run that they've become part of.
pub fn RunSet.add(edit self, span: Span) -> ignorable Span {
  proved require span.pages >= 1 and span.end() <= @capacity()
  proved require every page in span.first..span.end() { not @holds(page) }
  claim @capacity() == old @capacity() and @pages == old @pages + span.pages
  claim every page: Int { @holds(page) == (span.has(page) or (old self).holds(page)) }
  claim @is_run(result) and result.first <= span.first and span.end() <= result.end()

  proof run_ends_before(self, span.first)
  proof count_with_span(@members, span, true)
  var first = span.first, pages = span.pages
  if @starts.has(span.end()) {
    after = @runs.run_at(span.end())
    @runs.remove(after)
    @starts.remove(after.first)
    pages += after.pages
  }

  // What comes before the span is as it was.
  prove every page in 0..span.first + 1 {
    @starts.holds(page) == (old @starts).holds(page)
      and @runs.length_at(page) == (old @runs).length_at(page)
  }

  if @starts.last_up_to(first) is some(start) and @runs.run_at(start).end() == first {
    before = @runs.run_at(start)
    @runs.remove(before)
    first = before.first
    pages += before.pages
  } else {
    @starts.add(first)
  }

  // The merged run has taken the place of the ones that it joins. These steps keep the proof short.
  prove first <= span.first and span.end() <= first + pages <= @capacity()
  prove not @holds(first - 1) and not @holds(first + pages)
  prove every page in first..first + pages { span.has(page) or @holds(page) }
  prove every page in first + 1..first + pages {
    page == span.end() or (old @runs).length_at(page) == 0
  }

  prove @runs.length_at(first) == 0 and (@runs.length_at(span.end()) == 0)
  prove span.end() < first + pages or (old @runs).length_at(span.end()) == 0
  prove every page: Int {
    page == first or page == span.end() or @runs.length_at(page) == (old @runs).length_at(page)
  }

  prove every page: Int {
    @runs.length_at(page)
      == if first <= page < first + pages { 0 } else { (old @runs).length_at(page) }
  }

  prove every page: Int {
    @starts.holds(page) == (page == first or @runs.length_at(page) > 0)
  }

  merged = Span { first, pages }
  @runs.add(merged)
  @pages += span.pages
  @members = proof_only(with_span(@members, span, true))
  merged
}

// Removes some or all of the pages of one of the set's runs.
pub fn RunSet.remove(edit self, part: Span, run: Span) {
  require run.first <= part.first, part.end() <= run.end()
  proved require part.pages >= 1 and @is_run(run)
  claim @capacity() == old @capacity() and @pages == old @pages - part.pages
  claim every page: Int {
    @holds(page) == (not part.has(page) and (old self).holds(page))
  }

  proof count_with_span(@members, part, false)
  @runs.remove(run)
  if part.end() < run.end() {
    @starts.add(part.end())
    @runs.add(Span { first: part.end(), pages: run.end() - part.end() })
  }

  if run.first < part.first {
    @runs.add(Span { first: run.first, pages: part.first - run.first })
  } else {
    @starts.remove(run.first)
  }

  @pages -= part.pages
  @members = proof_only(with_span(@members, part, false))
}
