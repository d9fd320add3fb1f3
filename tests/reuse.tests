// Checks when idle pages go back, after others have been reused.
import pagereturn { Allocator, Options, Run, TickReport }
import random
import ./helpers { count_dirty, heap_of, smooth_share, tick_times }

fn allocate_without_faults(edit heap: Allocator, pages: Int) -> ignorable Run {
  faults = heap.stats().page_faults
  run = heap.allocate(pages)
  expect heap.stats().page_faults == faults
  run
}

test "a spike keeps its curve when the one that was freed after it is reused" {
  var heap = heap_of(41_002)
  [first, _, middle, _, last] =
    [20_000, 1, 1000, 1, 20_000].map(pages => heap.allocate(pages)) else panic("there are five")
  for (run, ticks) in [(first, 54), (middle, 1), (last, 19)] {
    heap.free(run)
    tick_times(edit heap, ticks)
  }

  expect [first, middle, last].map(run => count_dirty(heap, run)) == [1219, 1000, 20_000]
  expect allocate_without_faults(edit heap, 20_000).first_page == last.first_page
  for (ticks, kept) in [(10, 837), (10, 683), (6, 575)] {
    tick_times(edit heap, ticks)
    expect count_dirty(heap, middle) >= kept
  }

  allocate_without_faults(edit heap, 500)
}

// It's whole if all its pages have been dirty after each reuse since it was freed.
data Spike { run: Run, freed_at: Duration, is_whole: Bool = true }

// Frees runs, reuses some or all of their pages, and ticks, at random.
type Service {
  heap: Allocator,
  rng: random.Rng,
  live: List<Run>,
  reuse_chance: F64,
  spikes: List<Spike> = [],
  freed_at: Map<Int, Duration> = Map(),  // When each page was last freed.
  now: Duration = 0s,
}

// The runs lie side by side or apart, and the tick's limit may leave pages overdue.
fn Service.new(seed: u32) -> Service {
  var rng = random.new(seed), live = List<Run>()
  max_pages_per_tick = if rng.chance(0.2) { 1 + rng.below(30) } else { 1024 }
  var heap = Allocator.new(Options { pages: 1000, page_size: 1, max_pages_per_tick })
  for _ in 0..3 + rng.below(6) {
    live.push(heap.allocate(1 + rng.below([2, 10, 120][rng.below(3)])))
    if rng.chance(0.5) { _ = heap.allocate(1) }
  }

  reuse_chance = [0.05, 0.3][rng.below(2)]
  Service { heap, rng, live, reuse_chance }
}

fn Service.free_one(edit self) {
  if @live.is_empty() { return }
  run = @live.swap_remove(@rng.below(@live.size))
  @heap.free(run)
  @spikes.push(Spike { run, freed_at: @now })
  for at in 0..run.pages { @freed_at[run.first_page + at] = @now }
}

fn Service.reuse(edit self) {
  spike = @rng.choice(@spikes) else return
  left = count_dirty(@heap, spike.run)
  if left == 0 { return }

  pages = if @rng.chance(0.4) { left } else { 1 + @rng.below(min(left, 3)) }
  run = @heap.allocate(pages) catch :out_of_memory { return }
  if @rng.chance(0.3) { @live.push(run) }
  for edit other in @spikes {
    if count_dirty(@heap, other.run) < other.run.pages { other.is_whole = false }
  }
}

// Ticks are whole steps of the curve, which are 50 ms.
fn Service.act_and_tick(edit self) -> TickReport {
  while @rng.chance(0.2) { @free_one() }
  while @rng.chance(@reuse_chance) { @reuse() }
  longest = if @rng.chance(0.02) { 300 } else { [0, 4, 30][@rng.below(3)] }
  elapsed = 50ms * @rng.below(longest + 1)
  @now += elapsed
  @heap.tick(elapsed)
}

// What the curve keeps of a spike.
fn Spike.kept(self, now: Duration) -> F64 {
  F64(@run.pages) * smooth_share((now - @freed_at).float_seconds() / 10.0)
}

test "spikes that are whole keep their allowance, whatever else is reused" (seed: u32) {
  var service = Service.new(seed)
  for _ in 0..120 {
    allowed = service.act_and_tick().allowed_dirty_pages
    kept = service.spikes.filter(spike => spike.is_whole).sum(spike => spike.kept(service.now))
    expect F64(allowed) >= kept - 1e-9  // The 1e-9 covers the floats.
  }
}

test "a spike keeps its allowance when one of the same step is reused, even if pages are overdue" {
  var heap = Allocator.new(Options { pages: 3001, page_size: 1, max_pages_per_tick: 100 })
  runs = [2000, 1, 1000].map(pages => heap.allocate(pages))
  for at in [0, 2] { heap.free(runs[at]) }
  expect heap.tick(5s).allowed_dirty_pages == 1500

  expect allocate_without_faults(edit heap, 1900).first_page == 0
  expect heap.tick(0s).allowed_dirty_pages == 500
}

test "an idle page is gone in 11 s, though younger ones are reused a few at a time" {
  var heap = heap_of(12)
  runs = [1, 1, 1, 9].map(pages => heap.allocate(pages))
  heap.free(runs[0])
  heap.tick(5s)
  for at in [1, 3] { heap.free(runs[at]) }
  heap.tick(2.5s)
  expect heap.page_state(1) == :returned

  for _ in 0..3 {
    allocate_without_faults(edit heap, 3)
    heap.tick(0s)
  }

  expect count_dirty(heap, runs[3]) == 0
  tick_times(edit heap, 35)
  expect heap.stats().dirty_pages == 0
}

test "an idle page is gone in 11 s, however the younger ones behind it are reused" (seed: u32) {
  var rng = random.new(seed), heap = heap_of(300)
  idle = heap.allocate(1 + rng.below(3))
  younger = List.filled_by(1 + rng.below(3), _ => {
    run = heap.allocate(1 + rng.below(60))
    if rng.chance(0.5) { _ = heap.allocate(1) }
    run
  })

  heap.free(idle)
  freed_at = 100ms * rng.below(60)
  heap.tick(freed_at)
  for run in younger { heap.free(run) }
  reused_at = freed_at + 100ms * rng.below(50)
  heap.tick(reused_at - freed_at)

  // Requests that are larger than the idle run are served from the others first.
  pages = idle.pages + 1 + rng.below(3)
  for _ in 0..rng.below(40) {
    _ = heap.allocate(pages) catch :out_of_memory { break }
    heap.tick(0s)
  }

  tick_times(edit heap, (11s - reused_at).ms() / 100)
  expect count_dirty(heap, idle) == 0
}

test "no page is idle for 11 s, unless the tick says that some are overdue" (seed: u32) {
  var service = Service.new(seed)
  for _ in 0..120 {
    if service.act_and_tick().overdue_pages > 0 { continue }

    for page, freed_at in service.freed_at {
      if service.heap.page_state(page) == :dirty { expect service.now - freed_at < 11s }
    }
  }
}

// Leaves a spike of 10,000 pages dirty, while the one that was freed behind it goes in its place.
// Returns a live run of 1,000.
fn after_two_spikes(edit heap: Allocator, ticks: Int) -> Run {
  runs = [1000, 1, 10_000, 10_000, 1, 1000].map(pages => heap.allocate(pages))
  for at in [0, 2] { heap.free(runs[at]) }
  tick_times(edit heap, 10)
  heap.free(runs[3])
  tick_times(edit heap, ticks)
  runs[5]
}

test "reusing every dirty page leaves no allowance to hold the next spike back" {
  (ticks, dirty) = each((50, 8492), (80, 674))
  var heap = heap_of(22_002)
  next = after_two_spikes(edit heap, ticks)
  expect heap.stats().dirty_pages == dirty

  allocate_without_faults(edit heap, dirty)
  expect heap.tick(0s).allowed_dirty_pages == 0
  heap.free(next)
  tick_times(edit heap, 30)
  expect count_dirty(heap, next) == 837
}

test "nor does reusing pages that are past the end of the curve" {
  var heap = heap_of(1000)
  runs = [5, 995].map(pages => heap.allocate(pages))
  heap.free(runs[0])
  heap.tick(50ms)
  heap.free(runs[1])
  heap.tick(9950ms)

  // The first run has waited for the second, whose curve still keeps a page.
  expect count_dirty(heap, runs[0]) == 1 and heap.stats().dirty_pages == 1
  allocate_without_faults(edit heap, 1)
  expect heap.tick(0s).allowed_dirty_pages == 0
}

test "if nothing is overdue, each page that's reused lowers the allowance by one" (seed: u32) {
  var service = Service.new(seed)
  for _ in 0..120 {
    report = service.act_and_tick()
    dirty = service.heap.stats().dirty_pages
    expect report.allowed_dirty_pages == dirty - report.overdue_pages
    if report.overdue_pages > 0 or not service.rng.chance(service.reuse_chance) { continue }

    service.reuse()
    reused = dirty - service.heap.stats().dirty_pages
    expect service.heap.tick(0s).allowed_dirty_pages == report.allowed_dirty_pages - reused
  }
}
