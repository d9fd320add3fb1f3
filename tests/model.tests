// Runs the package beside a plain model, which has a state for each page and finds everything by
// looking at all of them. It works out every answer by itself, and takes none from the package.
import pagereturn { AllocateError, Allocator, NegativeTime, Options, PageState, Run }
import random
import ./helpers { pages_from, smooth_share }

const page_size = 2
const curve_steps = 200

// A millisecond is several of the curve's steps, just one, or part of one.
const decay_times_ms = [30, 200, 777]

// Each of those divides this, so the way along the curve is measured exactly.
const curve_length = 30 * 200 * 777

data Event { step: Int, pages: Int }

type Model {
  limit: Int,
  decay_ms: Int,
  states: List<PageState>,
  bytes: List<u8>,
  written: List<Bool>,

  // These are by page, and hold readings of `changes`.
  freed_at: List<Int>,    // When it was freed.
  dirty_at: List<Int>,    // When its dirty run was last freed, split or merged.
  stretch_at: List<Int>,  // The same for its stretch of free pages of either kind.
  changes: Int = 0,

  // The grains of pages that the curve counts, by the step that they were freed at.
  counted: Map<Int, Int> = Map(),
  freed_step: List<Int>,   // By page. It's the step when it was freed.
  reused: List<Int> = [],  // That step, for each page that's been reused since the last tick.
  live: List<Run> = [],
  growing: List<Run> = [],  // The live runs whose last change of size made them larger.
  stale: List<Run> = [],
  frees: List<Event> = [],
  reuses: List<Event> = [],
  traveled: Int = 0,  // How far the ticks have gone along the curve, in all.
  faults: Int = 0,
  unreported_faults: Int = 0,
  cleared: Int = 0,
  copied: Int = 0,
}

// Lists the first page and the length of each longest stretch of pages in these states.
fn Model.stretches(self, states: [PageState]) -> List<(Int, Int)> {
  var found = List<(Int, Int)>(), length = 0
  for page in 0..=@states.size {
    if page < @states.size and states.has(@states[page]) {
      length += 1
    } else if length > 0 {
      found.push((page - length, length))
      length = 0
    }
  }

  found
}

// Lists the pages of the stretch that holds this page, if it's in one of these states.
fn Model.stretch_around(self, page: Int, states: [PageState]) -> List<Int> {
  for (first, length) in @stretches(states) {
    if first <= page < first + length { return pages_from(first, length) }
  }

  []
}

// Returns where the shortest stretch that fits starts. Of equals, it's the last one to have
// changed.
fn Model.best_fit(self, pages: Int, states: [PageState], changed_at: [Int]) -> Int? {
  fits = @stretches(states).filter(stretch => stretch.1 >= pages)
  (try fits.min_by(((first, length)) => (length, -changed_at[first], first))).0
}

// Returns where an allocation starts, if it comes from a stretch of pages in these states.
fn Model.choice_among(self, pages: Int, states: [PageState], changed_at: [Int]) -> Int? {
  first = try @best_fit(pages, states, changed_at)
  is_in_the_way = @growing.any(run => run.first_page + run.pages == first)
  if is_in_the_way { first + @stretch_around(first, states).size - pages } else { first }
}

fn Model.choice(self, pages: Int) -> Int? {
  @choice_among(pages, [:dirty], @dirty_at)
    else @choice_among(pages, [:dirty, :returned], @stretch_at)
}

// Notes that a page is about to leave its stretches, or has just joined them.
fn Model.note_change(edit self, page: Int) {
  @changes += 1
  for other in @stretch_around(page, [:dirty]) { @dirty_at[other] = @changes }
  for other in @stretch_around(page, [:dirty, :returned]) { @stretch_at[other] = @changes }
}

fn Model.step(self) -> Int { @traveled * curve_steps / curve_length }

fn Model.advance(edit self, elapsed_ms: Int) {
  if @decay_ms == 0 {
    @traveled = (@step() + curve_steps) * curve_length / curve_steps
  } else {
    @traveled += elapsed_ms * curve_length / @decay_ms
  }
}

fn Model.set_decay_time(edit self, edit heap: Allocator, decay_ms: Int) {
  heap.set_decay_time(decay_ms * 1ms)
  @decay_ms = decay_ms
  @expect_same(heap)
}

fn Model.wipe(edit self, page: Int) {
  @bytes[page * page_size..(page + 1) * page_size].fill(0)
  @written[page] = false
}

fn Model.allocate(edit self, edit heap: Allocator, pages: Int, is_zeroed: Bool) {
  choice = @choice(pages)
  run = (if is_zeroed { heap.allocate_zeroed(pages) } else { heap.allocate(pages) }) catch e {
    expect e == :out_of_memory and choice is none
    return
  }

  first = Int(run.first_page)
  expect first == choice and run.pages == pages
  @hand_out(first, pages)
  if is_zeroed {
    for page in first..first + pages { @clear(page) }
    expect heap.bytes(run).all(byte => byte == 0)
  }

  @live.push(run)
}

fn Model.hand_out(edit self, first: Int, pages: Int) {
  for page in [first, first + pages - 1] { @note_change(page) }
  faults = @states[first..first + pages].count(state => state == :returned)
  @faults += faults
  @unreported_faults += faults
  @reuses.push(Event { step: @step(), pages: pages - faults })
  for page in first..first + pages {
    if @states[page] == :dirty { @reused.push(@freed_step[page]) }
    @states[page] = :live
  }
}

fn Model.clear(edit self, page: Int) {
  if @written[page] {
    @wipe(page)
    @cleared += 1
  }
}

// Lists the pages of the stretch that a run forms with its neighbors in these states.
fn Model.stretch_with(self, run: Run, states: [PageState]) -> List<Int> {
  first = Int(run.first_page)
  @stretch_around(first - 1, states)
    + pages_from(first, run.pages)
    + @stretch_around(first + run.pages, states)
}

// Returns where a run goes at another size.
fn Model.place(self, run: Run, pages: Int) -> Int? {
  first = Int(run.first_page)
  if @stretch_with(run, [:dirty]).has(first + pages - 1) { return first }
  if @best_fit(pages, [:dirty], @dirty_at) is some(fit) { return fit }

  stretch = @stretch_with(run, [:dirty, :returned])
  if stretch.has(first + pages - 1) { return first }
  if stretch.size >= pages { return stretch[0] }
  @best_fit(pages, [:dirty, :returned], @stretch_at)
}

// Gives each page at `to` what the run's page held before the call.
fn Model.move(edit self, run: Run, to: Int) {
  bytes = copy @bytes
  written = copy @written
  for offset in 0..run.pages {
    (source, target) = (Int(run.first_page) + offset, to + offset)
    if written[source] {
      for at in 0..page_size {
        @bytes[target * page_size + at] = bytes[source * page_size + at]
      }

      @written[target] = true
      @copied += 1
    } else {
      @clear(target)
    }
  }
}

fn Model.resize(edit self, edit heap: Allocator, run: Run, pages: Int, is_zeroed: Bool) {
  place = @place(run, pages)
  kept = copy heap.bytes(run).first_items(pages * page_size)
  resized = (if is_zeroed {
    heap.resize_zeroed(run, pages)
  } else {
    heap.resize(run, pages)
  }) catch e {
    expect e is AllocateError(:out_of_memory) and place is none
    return
  }

  first = Int(resized.first_page)
  expect first == place and resized.pages == pages and heap.bytes(resized).starts_with(kept)
  expect (resized == run) == (pages == run.pages)
  if resized == run { return }

  before = pages_from(run.first_page, run.pages)
  after = pages_from(first, pages)
  for gained in after.split_where(page => before.has(page)) {
    if gained.first() is some(page) { @hand_out(page, gained.size) }
  }

  if first != run.first_page { @move(run, first) }
  if is_zeroed {
    for page in first + run.pages..first + pages { @clear(page) }
    expect heap.bytes(resized)[kept.size..].all(byte => byte == 0)
  }

  given_up = before.filter(page => not after.has(page))
  if given_up.first() is some(page) { @make_dirty(page, given_up.size) }
  @retire(run)
  @live.push(resized)
  if pages > run.pages { @growing.push(resized) }
}

fn Model.write(edit self, edit heap: Allocator, run: Run, from: Int, to: Int, byte: u8) {
  if to - from == Int(run.pages) * page_size {
    heap.edit_bytes(run).fill(byte)
  } else {
    heap.edit_part(run, from, to).fill(byte)
  }

  for offset in from..to {
    at = Int(run.first_page) * page_size + offset
    @bytes[at] = byte
    @written[at / page_size] = true
  }
}

fn Model.free(edit self, edit heap: Allocator, run: Run) {
  heap.free(run)
  expect heap.free(run) fails :not_live
  @retire(run)
  @make_dirty(run.first_page, run.pages)
}

fn Model.retire(edit self, run: Run) {
  @live.retain(other => other != run)
  @growing.retain(other => other != run)
  @stale.push(run)
}

fn Model.make_dirty(edit self, first: Int, pages: Int) {
  @states[first..first + pages].fill(:dirty)
  @note_change(first)
  @freed_at[first..first + pages].fill(@changes)
  @frees.push(Event { step: @step(), pages })
  @counted.get_or_insert(@step(), 0) += pages * grains
  @freed_step[first..first + pages].fill(@step())
}

const grains = 1 << 30
const whole_page = i128(curve_steps.pow(5)) * grains

fn ceil_div(a: i128, b: i128) -> Int { Int((a + b - 1) / b) }

// How much of a grain the curve keeps now, if it was freed at this step. Since smootherstep is
// symmetric, that's its value for the time that's left.
fn Model.share(self, freed_step: Int) -> Int {
  left = max(freed_step + curve_steps - @step(), 0)
  6 * left.pow(5) - 15 * left.pow(4) * curve_steps + 10 * left.pow(3) * curve_steps.pow(2)
}

// What the curve keeps of the pages that were freed at this step, and how many of them are dirty.
fn Model.kept(self, step: Int) -> i128 { i128(@counted[step]) * @share(step) }

fn Model.dirty_from(self, step: Int) -> Int {
  @dirty_pages().count(page => @freed_step[page] == step)
}

// Takes up to this much off what's kept of a step's pages, which leaves its dirty ones counted.
// Returns how much it took.
fn Model.take_off(edit self, step: Int, most: i128) -> i128 {
  taken = min(most, @kept(step) - i128(@dirty_from(step) * grains) * @share(step))
  if taken > 0 { @counted[step] -= ceil_div(taken, @share(step)) }
  taken
}

// Each reused page costs the allowance a page. Its own age pays first, and then those that keep
// more than they have dirty, from the youngest on.
fn Model.count_reuse(edit self) {
  var owed = @reused.size * whole_page
  for step in @counted.keys() {
    owed -= @take_off(step, @reused.count(freed_step => freed_step == step) * whole_page)
  }

  for step in reverse @counted.keys() {
    unused = max(@kept(step) - @dirty_from(step) * whole_page, 0)
    owed -= @take_off(step, min(owed, unused))
  }

  @reused.clear()
}

fn Model.dirty_pages(self) -> List<Int> {
  List.filled_by(@states.size, page => page).filter(page => @states[page] == :dirty)
}

// Whether the pages that were freed at this step are over their own curve by a whole page.
fn Model.has_due_page(self, step: Int) -> Bool {
  @dirty_from(step) > ceil_div(@kept(step), whole_page)
}

fn Model.may_overtake(self, page: Int, oldest: Int) -> Bool {
  tenth = curve_steps / 10
  later_by = @freed_step[page] - @freed_step[oldest]
  later_by == 0
    or @step() - @freed_step[page] > tenth
      and (later_by <= tenth or @has_due_page(@freed_step[page]))
}

// Finds the oldest page's run. Of its last 32 freed runs, the hindmost that may overtake that page
// loses its back. If none may, the oldest does.
fn Model.next_to_return(self) -> Int {
  oldest = @dirty_pages().min_by(page => (@freed_at[page], -page)) else panic("it's dirty")
  run = @stretch_around(oldest, [:dirty])
  backs = run.filter(page => page == run.last() or @freed_at[page + 1] != @freed_at[page])
  backs.last_items(32).last_where(page => @may_overtake(page, oldest)) else oldest
}

fn Model.return_page(edit self) {
  page = @next_to_return()

  // If this splits a run, the front part counts as the later to have changed.
  @changes += 2
  for other in @stretch_around(page, [:dirty]) {
    @dirty_at[other] = if other < page { @changes } else { @changes - 1 }
  }

  @states[page] = :returned
  @wipe(page)
}

// What the curve keeps of everything that was freed, if none of it is reused.
fn Model.curve(self) -> F64 {
  @frees.sum(free => F64(free.pages) * smooth_share(F64(@step() - free.step) / F64(curve_steps)))
}

fn Model.count(self, wanted: PageState) -> Int { @states.count(state => state == wanted) }

fn Model.tick(edit self, edit heap: Allocator, elapsed_ms: Int) {
  @count_reuse()
  @advance(elapsed_ms)
  report = heap.tick(elapsed_ms * 1ms)
  allowed = ceil_div(@counted.keys().sum(step => @kept(step)), whole_page)
  expect report.allowed_dirty_pages == allowed

  // However reuse is counted, the allowance is the curve rounded up, less at most a page for each
  // that was reused lately. The 1e-9 covers this model's floats.
  reused = @reuses.filter(reuse => @step() - reuse.step < curve_steps).sum(reuse => reuse.pages)
  expect F64(report.allowed_dirty_pages) < @curve() + 1.0
  expect F64(report.allowed_dirty_pages + reused) >= @curve() - 1e-9

  // None of it is left over from pages that are no longer dirty.
  expect report.allowed_dirty_pages <= @count(:dirty)

  excess = max(@count(:dirty) - allowed, 0)
  returned = min(excess, @limit)
  for _ in 0..returned { @return_page() }
  for page, state in @states { expect heap.page_state(page) == state }
  expect report.pages_returned == returned and report.overdue_pages == excess - returned
  expect report.resident_bytes == (@states.size - @count(:returned)) * page_size
  expect report.page_faults == replace(edit @unreported_faults, 0)
}

fn Model.expect_same(self, heap: Allocator) {
  expect heap.decay_time() == @decay_ms * 1ms
  for page, state in @states { expect heap.page_state(page) == state }
  for run in @live {
    start = Int(run.first_page) * page_size
    expect heap.bytes(run) == @bytes[start..start + Int(run.pages) * page_size]
  }

  expect heap.stats() == pagereturn.Stats {
    live_pages: @count(:live),
    dirty_pages: @count(:dirty),
    returned_pages: @count(:returned),
    resident_bytes: (@count(:live) + @count(:dirty)) * page_size,
    page_faults: @faults,
    cleared_pages: @cleared,
    copied_pages: @copied,
  }
}

// Random times are in proportion to this.
fn Model.time_scale_ms(self) -> Int {
  if @decay_ms == 0 { 30 } else { @decay_ms }
}

// The model doesn't change, so the later steps notice anything that a refused call did.
fn Model.make_refused_calls(self, edit heap: Allocator, edit rng: random.Rng) {
  expect heap.tick(-1ms * (1 + rng.below(@time_scale_ms()))) fails NegativeTime {}
  expect heap.set_decay_time(-1ms * (1 + rng.below(@time_scale_ms()))) fails :decay_time
  expect heap.allocate(-rng.below(3)) fails :invalid_size
  expect heap.allocate_zeroed(-rng.below(3)) fails :invalid_size

  longest = @stretches([:dirty, :returned]).map(stretch => stretch.1).max() else 0
  expect heap.allocate(longest + 1) fails :out_of_memory
  expect heap.allocate_zeroed(longest + 1) fails :out_of_memory

  if rng.choice(@live) is some(run) {
    size = Int(run.pages) * page_size
    for (from, to) in [(-1, size), (0, size + 1), (size, 0)] {
      expect heap.edit_part(run, from, to) fails :out_of_bounds
    }

    too_many = max(longest, @stretch_with(run, [:dirty, :returned]).size) + 1
    expect heap.resize(run, -rng.below(3)) fails :invalid_size
    expect heap.resize_zeroed(run, -rng.below(3)) fails :invalid_size
    expect heap.resize(run, too_many) fails :out_of_memory
    expect heap.resize_zeroed(run, too_many) fails :out_of_memory
  }

  if rng.choice(@stale) is some(run) {
    expect heap.free(run) fails :not_live
    expect heap.resize(run, rng.below(5)) fails :not_live
    expect heap.resize_zeroed(run, rng.below(5)) fails :not_live
    expect heap.bytes(run) fails :not_live
    expect heap.edit_bytes(run) fails :not_live
    expect heap.edit_part(run, 0, 1) fails :not_live
  }
}

fn Model.random_step(edit self, edit heap: Allocator, edit rng: random.Rng, resize_chance: F64) {
  if rng.chance(0.2) { @make_refused_calls(edit heap, edit rng) }
  if rng.chance(resize_chance) and rng.choice(@live) is some(run) {
    largest = if rng.chance(0.8) { Int(run.pages) + 6 } else { @states.size + 1 }
    @resize(edit heap, run, 1 + rng.below(largest), rng.chance(0.5))
    @expect_same(heap)
  }

  kind = rng.below(10)
  if kind < 4 {
    largest = if rng.chance(0.8) { 4 } else { @states.size + 1 }
    @allocate(edit heap, 1 + rng.below(largest), rng.chance(0.5))
    run = @live.last() else return
    size = Int(run.pages) * page_size
    from = if rng.chance(0.5) { 0 } else { rng.below(size + 1) }
    to = if rng.chance(0.5) { size } else { from + rng.below(size - from + 1) }
    @write(edit heap, run, from, to, u8(1 + rng.below(255)))
  } else if kind < 7 {
    @free(edit heap, rng.choice(@live) else return)
  } else {
    scale = @time_scale_ms()
    @tick(edit heap, rng.below(if rng.chance(0.9) { scale * 3 / 10 } else { 2 * scale }))
  }
}

fn run_beside_model(seed: u32, set_chance: F64) {
  var rng = random.new(seed)
  for pages in [1 + rng.below(20), 63 + rng.below(70)] {
    limit = 1 + rng.below(pages)
    decay_ms = decay_times_ms[rng.below(3)]
    options = Options { pages, page_size, decay_time: decay_ms * 1ms, max_pages_per_tick: limit }
    var heap = Allocator.new(options)
    var model = Model {
      limit,
      decay_ms,
      states: List.filled(pages, PageState.returned),
      bytes: List.filled(pages * page_size, u8(0)),
      written: List.filled(pages, false),
      freed_at: List.filled(pages, 0),
      freed_step: List.filled(pages, 0),
      dirty_at: List.filled(pages, 0),
      stretch_at: List.filled(pages, 0),
    }

    resize_chance = [0.0, 0.2, 0.5, 0.5][rng.below(4)]
    for _ in 0..150 {
      while rng.chance(set_chance) {
        model.set_decay_time(
          edit heap,
          if rng.chance(0.1) { 0 } else { decay_times_ms[rng.below(3)] },
        )
      }

      model.random_step(edit heap, edit rng, resize_chance)
      model.expect_same(heap)
    }

    for run in copy model.live { model.free(edit heap, run) }
    model.tick(edit heap, model.decay_ms)
    for _ in 1..pages.ceil_div(limit) { model.tick(edit heap, 0) }
    expect heap.stats().resident_bytes == 0

    // Even without asking for zeros, returned pages have nothing else.
    expect heap.bytes(heap.allocate(pages)).all(byte => byte == 0)
  }
}

test "the allocator agrees with a plain model, and ends by returning everything" (seed: u32) {
  run_beside_model(seed, set_chance: 0.0)
}

test "the allocator agrees with a plain model while the decay time keeps changing" (seed: u32) {
  run_beside_model(seed, set_chance: if seed % 2 == 0 { 0.05 } else { 0.5 })
}
