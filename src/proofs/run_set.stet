// How a RunSet's tables agree with its members.
part of run_set

spec fn RunSet.count_members(self) -> Int {
  opaque
  @members.count(is_member => is_member)
}

// The tables list every longest stretch of members, and nothing else.
spec fn RunSet.has_exact_runs(self) -> Bool {
  opaque
  (every first: Int { @starts.holds(first) == (@runs.length_at(first) > 0) })
    and (every first in 0..@capacity() {
      if @holds(first) and not @holds(first - 1) { @runs.length_at(first) > 0 }
    })
    and every first in 0..@capacity() {
      spec end = first + @runs.length_at(first)
      if end > first {
        end <= @capacity()
          and not @holds(first - 1)
          and not @holds(end)
          and every page in first..end { @holds(page) }
      }
    }
}

proof fn page_is_in_a_run(set: RunSet, page: Int) {
  spec first = set.start_of(page)
  claim if set.holds(page) {
    set.starts.holds(first) and first <= page < first + set.runs.length_at(first)
  }
}

// If a page isn't in the set and the one before it is, that's the end of the nearest run.
proof fn run_ends_before(set: RunSet, page: Int) {
  require not set.holds(page)

  spec first = set.start_of(page - 1)
  claim not set.starts.holds(page)
  claim if set.holds(page - 1) {
    set.starts.holds(first)
      and 0 <= first < page
      and first + set.runs.length_at(first) == page
      and every later in first + 1..page { not set.starts.holds(later) }
  }
}

// Sets the flags of a span's pages.
spec fn with_span(members: [Bool], span: Span, is_member: Bool) -> List<Bool> {
  opaque

  claim result.size == members.size
  claim every page in 0..members.size {
    result[page] == if span.has(page) { is_member } else { members[page] }
  }

  range_list(0, members.size)
    .map(page => if span.has(page) { is_member } else { members.get(page) else false })
}

proof fn count_with_span(members: [Bool], span: Span, is_member: Bool) {
  require span.end() <= members.size
  require every page in span.first..span.end() { members[page] != is_member }

  spec after = with_span(members, span, is_member)
  claim after.count(x => x)
    == members.count(x => x) + if is_member { span.pages } else { -span.pages }

  prove every n in 0..members.size + 1 {
    spec changed = min(max(n - span.first, 0), span.pages)
    after[..n].count(x => x)
      == members[..n].count(x => x) + if is_member { changed } else { -changed }
  }
}
