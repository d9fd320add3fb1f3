// Changes the size of a live run.
part of pagereturn

// Returns the run at its new size. The pages that both sizes have read as before, and added ones
// may hold what an earlier run left in them. If the size changes, the old run is refused for good.
// A smaller run stays in place, and src/placement.stet says where a larger one goes.
pub fn Allocator.resize(edit self, run: Run, pages: Int) -> Run fails RunError | AllocateError {
  if not @is_live(run) { fail :not_live }
  if pages < 1 { fail :invalid_size }
  if pages > @pages { fail :out_of_memory }
  if pages == run.pages { return run }

  from = run.span()
  first = placement.choose(from, pages, @dirty.runs, @free_runs) else fail :out_of_memory
  to = Span { first, pages }

  @owners[from.first] = Owner {}
  @gain(to.in_front_of(from))
  @gain(to.behind(from))
  if to.first != from.first { @move(from, to.first) }

  // A run that goes further back keeps none of its old pages.
  given_up = if to.first > from.first { from } else { from.behind(to) }
  if given_up.pages > 0 { @release(given_up) }
  @new_run(to)
}

// Resizes as `resize` does, and clears the added pages that aren't known to be zero.
pub fn Allocator.resize_zeroed(edit self, run: Run, pages: Int) -> Run
    fails RunError | AllocateError {
  resized = @resize(run, pages)
  if pages > run.pages {
    added = Span { first: resized.span().first + run.pages, pages: pages - run.pages }
    count(edit @cleared_pages, @region.zero(added))
  }

  resized
}

fn Allocator.gain(edit self, span: Span) {
  if span.pages > 0 { @take_part(span, @free_runs.run_around(span.first)) }
}

fn Allocator.move(edit self, from: Span, to: Pages) {
  moved = @region.move(from, to)
  count(edit @copied_pages, moved.copied_pages)
  count(edit @cleared_pages, moved.cleared_pages)
}
