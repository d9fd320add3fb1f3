// Sorts pages into batches, each of which is consecutive pages that were freed by one call.
//
// Only a batch's last page is stored, and a page belongs to the first batch that ends at it or
// after it. So taking pages from the front of a batch changes nothing here.
import ./age_ring { AgeRing }
import ./decay { Decay }
import ./number_set { NumberSet }
import ./overtaking { counts_as_old }
import ./span { Pages, Span, max_pages }

// How many batches are looked at to choose one for returning. This keeps a tick's work limited.
const max_candidates = 32

pub type Batches {
  lasts: NumberSet,
  ring: AgeRing,
  freed_steps: List<Int>,  // The decay's step when each batch was freed, by its last page.
}
  claim @lasts.limit == @capacity() and @freed_steps.size == @capacity()
  claim every page: Int { @lasts.holds(page) == @is_last(page) }
  claim @has_distinct_ages()

pub spec fn Batches.capacity(self) -> Int { @ring.capacity() }

// It's larger for a newer batch, and 0 if no batch ends at this page.
pub spec fn Batches.added_at(self, last: Int) -> Int { @ring.added_at(last) }

pub spec fn Batches.freed_step(self, last: Int) -> Int { @freed_steps.get(last) else 0 }

pub spec fn Batches.is_last(self, page: Int) -> Bool { @added_at(page) > 0 }

spec fn Batches.has_distinct_ages(self) -> Bool {
  opaque
  every a: Int {
    every b: Int {
      if @is_last(a) and a != b { @added_at(a) != @added_at(b) }
    }
  }
}

pub proof fn ages_differ(batches: Batches, a: Int, b: Int) {
  require batches.is_last(a), a != b
  claim batches.added_at(a) != batches.added_at(b)
}

// Where a page's batch ends. It's past the capacity's last page if there's no such batch.
pub spec fn Batches.last_of(self, page: Int) -> Int {
  decreases @capacity() - page
  claim page <= result <= max(page, @capacity()) and (result >= @capacity() or @is_last(result))
  claim every other in page..result { not @is_last(other) }

  if page >= @capacity() or @is_last(page) { page } else { @last_of(page + 1) }
}

// A span has left the run that began at `floor`, and no batch ends in it any longer. What's left of
// a batch in front of the span now ends there, and every batch is as old as it was.
pub spec fn Batches.is_without(self, before: Batches, span: Span, floor: Int) -> Bool {
  @capacity() == before.capacity() and every page: Int {
    spec was = if floor <= page and page == span.first - 1 { before.last_of(page) } else { page }
    if span.has(page) {
      not @is_last(page)
    } else {
      @added_at(page) == before.added_at(was) and @freed_step(page) == before.freed_step(was)
    }
  }
}

// How many of the pages `first..end` are in batches that were freed at this step.
pub spec fn Batches.count_freed(self, first: Int, end: Int, step: Int) -> Int {
  opaque
  range_list(first, end).count(page => @freed_step(@last_of(page)) == step)
}

// Pages of one batch add only to the count for its step.
pub proof fn count_with_batch(
  batches: Batches,
  start: Int,
  first: Int,
  end: Int,
  last: Int,
  step: Int,
) {
  require start <= first <= end
  require every page in first..end { batches.last_of(page) == last }
  claim batches.count_freed(start, end, step)
    == batches.count_freed(start, first, step)
      + if batches.freed_step(last) == step { end - first } else { 0 }
}

// Returns no batches, for pages below `capacity`.
pub fn Batches.new(capacity: Pages) -> Batches {
  claim result.capacity() == capacity
  claim every page: Int { result.added_at(page) == 0 }

  Batches {
    lasts: NumberSet.new(capacity),
    ring: AgeRing.new(capacity),
    freed_steps: List.filled(capacity, 0),
  }
}

pub fn Batches.add_newest(edit self, last: Size, freed_step: Int) {
  proved require last < @capacity() and not @is_last(last)
  claim @capacity() == old @capacity()
  claim every other: Int { (old self).added_at(other) < @added_at(last) }
  claim every other: Int {
    other == last or @added_at(other) == (old self).added_at(other)
  }

  claim every other: Int {
    @freed_step(other) == if other == last { freed_step } else { (old self).freed_step(other) }
  }

  @lasts.add(last)
  @ring.add_newest(last)
  @freed_steps[last] = freed_step
}

// Returns the decay's step when the batch that ends at this page was freed.
pub fn Batches.step_of(self, last: Size) -> Int {
  proved require @is_last(last)
  claim result == @freed_step(last)

  @freed_steps[last]
}

// Returns the last page of the oldest batch. It means nothing if there are none.
pub fn Batches.oldest(self) -> Size {
  claim every last: Int {
    if @is_last(last) { 0 < @added_at(result) <= @added_at(last) }
  }

  @ring.oldest()
}

// Chooses a batch to return from the run that holds the oldest one. It's the hindmost that may
// overtake the oldest, or the oldest itself if none is found. Returns its last page, and the most
// it may lose.
pub fn Batches.next_to_return(self, oldest: Size, hindmost: Size, decay: Decay) -> (Size, Size) {
  proved require @is_last(oldest) and @is_last(hindmost) and oldest <= hindmost
  claim @is_last(result.0) and oldest <= result.0 <= hindmost
  claim result.1 >= 1
    and result.1 == overtaking.limit(@freed_steps[result.0], @freed_steps[oldest], decay)
  claim if counts_as_old(@freed_step(hindmost), @freed_step(oldest), decay.step()) {
    result.0 == hindmost
  }

  var last = hindmost
  for tried in 0..max_candidates {
    invariant @is_last(last) and oldest <= last <= hindmost
    invariant if counts_as_old(@freed_step(hindmost), @freed_step(oldest), decay.step()) {
      tried == 0 and last == hindmost
    }

    limit = overtaking.limit(@freed_steps[last], @freed_steps[oldest], decay)
    if limit > 0 { return (last, limit) }
    last = @lasts.last_up_to(last - 1) else panic("the oldest batch is further on")
  }

  (oldest, max_pages)
}

// Takes a span off one end of the run that begins at `floor`, and tells the decay how old its pages
// were.
pub fn Batches.remove_for_reuse(edit self, span: Span, floor: Size, edit decay: Decay) {
  proved require span.pages >= 1 and floor <= span.first
  proved require any last in span.end() - 1..@capacity() { @is_last(last) }
  proved require span.first == floor or @is_last(span.end() - 1)
  claim @is_without(old self, span, floor)
  claim decay.has_same_clock(old decay) and decay.has_no_new_unused(old decay)
  claim every step: Int {
    if decay.tracks(step) {
      decay.dirty_from(step)
        == (old decay).dirty_from(step) - (old self).count_freed(span.first, span.end(), step)
    }
  }

  var first: Size = span.first
  while first < span.end() {
    invariant span.first <= first <= span.end()
    invariant if first == span.first {
      identical(self, old self)
    } else {
      @is_without(old self, Span { first: span.first, pages: first - span.first }, floor)
    }

    invariant every step: Int {
      if decay.tracks(step) {
        decay.dirty_from(step)
          == (old decay).dirty_from(step) - (old self).count_freed(span.first, first, step)
      }
    }

    decreases span.end() - first

    last = @lasts.first_from(first) else panic("each page is in a batch")
    end = min(last + 1, span.end())
    prove every step: Int {
      (old self).count_freed(span.first, end, step)
        == (old self).count_freed(span.first, first, step)
          + if @freed_step(last) == step { end - first } else { 0 }
    } by {
      count_with_batch(old self, span.first, first, end, last, step)
    }

    decay.note_reused(end - first, @freed_steps[last])

    // The first batch may begin in front of the span, and the last may end behind it.
    if first == span.first and floor < first and not @lasts.has(first - 1) {
      @cut_short(last, first - 1)
    } else if last < span.end() {
      @forget(last)
    }

    first = end
  }
}

// Takes up to `limit` pages off the back of the batch that ends at `last`, in the run that begins
// at `floor`.
pub fn Batches.remove_for_return(edit self, last: Size, floor: Size, limit: Size) -> Span {
  proved require @is_last(last) and floor <= last and limit >= 1
  claim floor <= result.first and result.end() == last + 1 and 1 <= result.pages <= limit
  claim every page in result.first..last { not (old self).is_last(page) }
  claim @is_without(old self, result, floor)

  before = if floor < last { @lasts.last_up_to(last - 1) } else { none }
  start = if before is some(page) { max(page + 1, floor) } else { floor }
  first = max(start, last + 1 - limit)
  if start < first { @cut_short(last, first - 1) } else { @forget(last) }
  Span { first, pages: last + 1 - first }
}

// Makes a batch end at one of its earlier pages. It keeps its age.
fn Batches.cut_short(edit self, last: Size, new_last: Size) {
  proved require @is_last(last) and new_last < last and not @is_last(new_last)
  claim @capacity() == old @capacity()
  claim every page: Int {
    spec was = if page == new_last { last } else { page }
    @added_at(page) == (if page == last { 0 } else { (old self).added_at(was) })
      and @freed_step(page) == (old self).freed_step(was)
  }

  @lasts.remove(last)
  @lasts.add(new_last)
  @ring.move_last(last, new_last)
  @freed_steps[new_last] = @freed_steps[last]
}

fn Batches.forget(edit self, last: Size) {
  proved require @is_last(last)

  @lasts.remove(last)
  @ring.remove(last)
}
