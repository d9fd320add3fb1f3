// Decides where a live run goes when it's resized.
import ./run_set { RunSet }
import ./span { Pages, Span }

// Returns the run's first page at its new size, or none if there's no room. Places that cause no
// fault come first, and then those that need no copy. The dirty pages are among the free ones.
pub fn choose(run: Span, pages: Pages, dirty: RunSet, free: RunSet) -> Pages? {
  needed = pages - run.pages
  if needed <= dirty.pages_behind(run) { return run.first }  // A smaller run needs none.
  if dirty.best_fit(pages) is some(fit) { return fit.first }

  behind = free.pages_behind(run)
  if needed <= behind { return run.first }

  in_front = free.pages_in_front(run)
  if needed <= in_front + behind { return run.first - in_front }
  (try free.best_fit(pages)).first
}
