// Runs the package beside a plain model, which has a state for each page and finds everything by
// looking at all of them. Where the rules leave a choice, the model checks it and then follows it.
import pagereturn { Allocator, NegativeTime, Options, PageState, Run }
import random

const page_size = 2
const decay_ms = 200

data Event { at_ms: Int, pages: Int }

type Model {
  limit: Int,
  states: List<PageState>,
  bytes: List<u8>,
  written: List<Bool>,
  live: List<Run> = [],
  stale: List<Run> = [],
  frees: List<Event> = [],
  reuses: List<Event> = [],
  now_ms: Int = 0,
  faults: Int = 0,
  unreported_faults: Int = 0,
  cleared: Int = 0,
}

// Lists the first page and the length of each longest stretch of pages in these states.
fn Model.stretches(self, states: [PageState]) -> List<(Int, Int)> {
  var found = List<(Int, Int)>(), length = 0
  for page in 0..=@states.size {
    if page < @states.size and states.has(@states[page]) {
      length += 1
    } else if length > 0 {
      found.push((page - length, length))
      length = 0
    }
  }

  found
}

// The pages that a run of this size may start at.
fn Model.choices(self, pages: Int) -> List<Int> {
  var fits = @stretches([:dirty]).filter(stretch => stretch.1 >= pages)
  if fits.is_empty() {
    fits = @stretches([:dirty, :returned]).filter(stretch => stretch.1 >= pages)
  }

  shortest = fits.map(stretch => stretch.1).min()
  fits.filter(stretch => stretch.1 == shortest).map(stretch => stretch.0)
}

fn Model.wipe(edit self, page: Int) {
  @bytes[page * page_size..(page + 1) * page_size].fill(0)
  @written[page] = false
}

fn Model.allocate(edit self, edit heap: Allocator, pages: Int, is_zeroed: Bool) {
  choices = @choices(pages)
  run = (if is_zeroed { heap.allocate_zeroed(pages) } else { heap.allocate(pages) }) catch e {
    expect e == :out_of_memory and choices.is_empty()
    return
  }

  first = Int(run.first_page)
  expect choices.has(first) and run.pages == pages
  faults = @states[first..first + pages].count(state => state == :returned)
  @faults += faults
  @unreported_faults += faults
  @reuses.push(Event { at_ms: @now_ms, pages: pages - faults })
  for page in first..first + pages {
    @states[page] = :live
    if is_zeroed and @written[page] {
      @wipe(page)
      @cleared += 1
    }
  }

  if is_zeroed { expect heap.bytes(run).all(byte => byte == 0) }
  @live.push(run)
}

fn Model.write(edit self, edit heap: Allocator, run: Run, from: Int, to: Int, byte: u8) {
  if to - from == Int(run.pages) * page_size {
    heap.edit_bytes(run).fill(byte)
  } else {
    heap.edit_part(run, from, to).fill(byte)
  }

  for offset in from..to {
    at = Int(run.first_page) * page_size + offset
    @bytes[at] = byte
    @written[at / page_size] = true
  }
}

fn Model.free(edit self, edit heap: Allocator, run: Run) {
  heap.free(run)
  expect heap.free(run) fails :not_live
  @live.retain(other => other != run)
  @stale.push(run)
  @states[run.first_page..run.first_page + run.pages].fill(:dirty)
  @frees.push(Event { at_ms: @now_ms, pages: run.pages })
}

// What the curve keeps of everything that was freed, if none of it is reused.
fn Model.curve(self) -> F64 {
  var kept = 0.0
  for free in @frees {
    x = F64(min(@now_ms - free.at_ms, decay_ms)) / F64(decay_ms)
    kept += F64(free.pages) * (1.0 - (6.0 * x.powi(5) - 15.0 * x.powi(4) + 10.0 * x.powi(3)))
  }

  kept
}

fn Model.count(self, wanted: PageState) -> Int { @states.count(state => state == wanted) }

fn Model.tick(edit self, edit heap: Allocator, elapsed_ms: Int) {
  @now_ms += elapsed_ms
  report = heap.tick(elapsed_ms * 1ms)

  // The allowance is the curve rounded up, less at most a page for each that was reused lately.
  // The 1e-9 covers this model's floats.
  reused = @reuses.filter(reuse => @now_ms - reuse.at_ms < decay_ms).sum(reuse => reuse.pages)
  expect F64(report.allowed_dirty_pages) < @curve() + 1.0
  expect F64(report.allowed_dirty_pages + reused) >= @curve() - 1e-9

  excess = max(@count(:dirty) - report.allowed_dirty_pages, 0)
  var returned = 0
  for page in 0..@states.size {
    if @states[page] == :dirty and heap.page_state(page) == :returned {
      @states[page] = :returned
      @wipe(page)
      returned += 1
    }
  }

  expect returned == min(excess, @limit)
  expect report.pages_returned == returned and report.overdue_pages == excess - returned
  expect report.resident_bytes == (@states.size - @count(:returned)) * page_size
  expect report.page_faults == replace(edit @unreported_faults, 0)
}

fn Model.expect_same(self, heap: Allocator) {
  for page, state in @states { expect heap.page_state(page) == state }
  for run in @live {
    start = Int(run.first_page) * page_size
    expect heap.bytes(run) == @bytes[start..start + Int(run.pages) * page_size]
  }

  expect heap.stats() == pagereturn.Stats {
    live_pages: @count(:live),
    dirty_pages: @count(:dirty),
    returned_pages: @count(:returned),
    resident_bytes: (@count(:live) + @count(:dirty)) * page_size,
    page_faults: @faults,
    cleared_pages: @cleared,
  }
}

// The model doesn't change, so the later steps notice anything that a refused call did.
fn Model.make_refused_calls(self, edit heap: Allocator, edit rng: random.Rng) {
  expect heap.tick(-1ms * (1 + rng.below(decay_ms))) fails NegativeTime {}
  expect heap.allocate(-rng.below(3)) fails :invalid_size
  expect heap.allocate_zeroed(-rng.below(3)) fails :invalid_size

  longest = @stretches([:dirty, :returned]).map(stretch => stretch.1).max() else 0
  expect heap.allocate(longest + 1) fails :out_of_memory
  expect heap.allocate_zeroed(longest + 1) fails :out_of_memory

  if rng.choice(@live) is some(run) {
    size = Int(run.pages) * page_size
    for (from, to) in [(-1, size), (0, size + 1), (size, 0)] {
      expect heap.edit_part(run, from, to) fails :out_of_bounds
    }
  }

  if rng.choice(@stale) is some(run) {
    expect heap.free(run) fails :not_live
    expect heap.bytes(run) fails :not_live
    expect heap.edit_bytes(run) fails :not_live
    expect heap.edit_part(run, 0, 1) fails :not_live
  }
}

fn Model.random_step(edit self, edit heap: Allocator, edit rng: random.Rng) {
  if rng.chance(0.2) { @make_refused_calls(edit heap, edit rng) }

  kind = rng.below(10)
  if kind < 4 {
    largest = if rng.chance(0.8) { 4 } else { @states.size + 1 }
    @allocate(edit heap, 1 + rng.below(largest), rng.chance(0.5))
    run = @live.last() else return
    size = Int(run.pages) * page_size
    from = if rng.chance(0.5) { 0 } else { rng.below(size + 1) }
    to = if rng.chance(0.5) { size } else { from + rng.below(size - from + 1) }
    @write(edit heap, run, from, to, u8(1 + rng.below(255)))
  } else if kind < 7 {
    @free(edit heap, rng.choice(@live) else return)
  } else {
    @tick(edit heap, rng.below(if rng.chance(0.9) { 60 } else { 2 * decay_ms }))
  }
}

test "the allocator agrees with a plain model, and ends by returning everything" (seed: u32) {
  var rng = random.new(seed)
  for pages in [1 + rng.below(20), 63 + rng.below(70)] {
    limit = 1 + rng.below(pages)
    options = Options { pages, page_size, decay_time: decay_ms * 1ms, max_pages_per_tick: limit }
    var heap = Allocator.new(options)
    var model = Model {
      limit,
      states: List.filled(pages, PageState.returned),
      bytes: List.filled(pages * page_size, u8(0)),
      written: List.filled(pages, false),
    }

    for _ in 0..150 {
      model.random_step(edit heap, edit rng)
      model.expect_same(heap)
    }

    for run in copy model.live { model.free(edit heap, run) }
    model.tick(edit heap, decay_ms)
    for _ in 1..pages.ceil_div(limit) { model.tick(edit heap, 0) }
    expect heap.stats().resident_bytes == 0

    // Even without asking for zeros, returned pages have nothing else.
    expect heap.bytes(heap.allocate(pages)).all(byte => byte == 0)
  }
}
