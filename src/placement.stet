// Decides where a live run goes when it's resized.
import ./run_set { RunSet }
import ./span { Pages, Span }

// Whether each of these pages is the run's own, or else in the set.
pub spec fn fits(first: Int, pages: Int, run: Span, set: RunSet) -> Bool {
  every page in first..first + pages { run.has(page) or set.holds(page) }
}

// Whether some stretch is long enough, counting the run's own pages as free.
pub spec fn has_room(pages: Int, run: Span, free: RunSet) -> Bool {
  opaque
  any span: Span { span.pages == pages and fits(span.first, pages, run, free) }
}

spec fn is_front_of_best_fit(place: Span, set: RunSet) -> Bool {
  opaque
  any stretch: Span {
    set.is_best_fit(stretch, place.pages) and place.first == stretch.first
  }
}

// The whole rule. The run takes the first of five places that's possible.
pub spec fn is_followed(place: Span, run: Span, dirty: RunSet, free: RunSet) -> Bool {
  opaque
  if fits(run.first, place.pages, run, dirty) {
    place.first == run.first
  } else if (any span: Span { span.pages == place.pages and dirty.holds_all(span) }) {
    is_front_of_best_fit(place, dirty)
  } else if fits(run.first, place.pages, run, free) {
    place.first == run.first
  } else if fits(free.start_of(run.first), place.pages, run, free) {
    place.first == free.start_of(run.first)
  } else {
    is_front_of_best_fit(place, free)
  }
}

// Returns the run's first page at its new size, or none if there's no room. Places that cause no
// fault come first, and then those that need no copy. The dirty pages are among the free ones.
pub fn choose(run: Span, pages: Pages, dirty: RunSet, free: RunSet) -> Pages? {
  proved require 1 <= pages <= free.capacity() and dirty.capacity() == free.capacity()
  proved require run.pages >= 1 and run.end() <= free.capacity()
  proved require every page in run.first..run.end() { not free.holds(page) }
  proved require every page: Int { free.holds(page) or not dirty.holds(page) }
  claim (result is not none) == has_room(pages, run, free)
  claim if result is some(first) { is_followed(Span { first, pages }, run, dirty, free) }
  claim if result is some(first) {
    first + pages <= free.capacity() and fits(first, pages, run, free)
  }

  // A run that moves goes to the front of a run of pages, and never back over its own.
  claim if result is some(first) and first != run.first {
    pages > run.pages and not dirty.holds(first - 1) and not run.has(first)
  }

  // If a dirty run fits, it needs no returned page.
  claim every span: Span {
    if span.pages == pages and dirty.holds_all(span) {
      result is some(first) and fits(first, pages, run, dirty)
    }
  }

  needed = pages - run.pages
  if needed <= dirty.pages_behind(run) { return run.first }  // A smaller run needs none.
  if dirty.best_fit(pages) is some(fit) { return fit.first }

  behind = free.pages_behind(run)
  if needed <= behind { return run.first }

  in_front = free.pages_in_front(run)
  if needed <= in_front + behind { return run.first - in_front }
  (try free.best_fit(pages)).first
}
