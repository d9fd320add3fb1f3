// Checks what reuse takes off the allowance, and what it leaves.
import pagereturn { Allocator, Options, Run }
import ./helpers { allocate_without_faults, count_dirty, heap_of, tick_times }
import ./service { Service }

test "a spike keeps its curve when the one that was freed after it is reused" {
  var heap = heap_of(41_002)
  [first, _, middle, _, last] =
    [20_000, 1, 1000, 1, 20_000].map(pages => heap.allocate(pages)) else panic("there are five")
  for (run, ticks) in [(first, 54), (middle, 1), (last, 19)] {
    heap.free(run)
    tick_times(edit heap, ticks)
  }

  expect [first, middle, last].map(run => count_dirty(heap, run)) == [1219, 1000, 20_000]
  expect allocate_without_faults(edit heap, 20_000).first_page == last.first_page
  for (ticks, kept) in [(10, 837), (10, 683), (6, 575)] {
    tick_times(edit heap, ticks)
    expect count_dirty(heap, middle) >= kept
  }

  allocate_without_faults(edit heap, 500)
}

test "spikes that are whole keep their allowance, whatever else is reused" (seed: u32) {
  var service = Service.new(seed)
  for _ in 0..120 {
    allowed = service.act_and_tick().allowed_dirty_pages
    kept = service.spikes.filter(spike => spike.is_whole).sum(spike => spike.kept(service.now))
    expect F64(allowed) >= kept - 1e-9  // The 1e-9 covers the floats.
  }
}

test "a spike keeps its allowance when one of the same step is reused, even if pages are overdue" {
  var heap = Allocator.new(Options { pages: 3001, page_size: 1, max_pages_per_tick: 100 })
  runs = [2000, 1, 1000].map(pages => heap.allocate(pages))
  for at in [0, 2] { heap.free(runs[at]) }
  expect heap.tick(5s).allowed_dirty_pages == 1500

  expect allocate_without_faults(edit heap, 1900).first_page == 0
  expect heap.tick(0s).allowed_dirty_pages == 500
}

// Leaves a spike of 10,000 pages dirty, while the one that was freed behind it goes in its place.
// Returns a live run of 1,000.
fn after_two_spikes(edit heap: Allocator, ticks: Int) -> Run {
  runs = [1000, 1, 10_000, 10_000, 1, 1000].map(pages => heap.allocate(pages))
  for at in [0, 2] { heap.free(runs[at]) }
  tick_times(edit heap, 10)
  heap.free(runs[3])
  tick_times(edit heap, ticks)
  runs[5]
}

test "reusing every dirty page leaves no allowance to hold the next spike back" {
  (ticks, dirty) = each((50, 8492), (80, 674))
  var heap = heap_of(22_002)
  next = after_two_spikes(edit heap, ticks)
  expect heap.stats().dirty_pages == dirty

  allocate_without_faults(edit heap, dirty)
  expect heap.tick(0s).allowed_dirty_pages == 0
  heap.free(next)
  tick_times(edit heap, 30)
  expect count_dirty(heap, next) == 837
}

test "reusing pages that are past the end of the curve leaves no allowance behind" {
  var heap = heap_of(1000)
  runs = [5, 995].map(pages => heap.allocate(pages))
  heap.free(runs[0])
  heap.tick(50ms)
  heap.free(runs[1])
  heap.tick(9950ms)

  // The first run has waited for the second, whose curve still keeps a page.
  expect count_dirty(heap, runs[0]) == 1 and heap.stats().dirty_pages == 1
  allocate_without_faults(edit heap, 1)
  expect heap.tick(0s).allowed_dirty_pages == 0
}

test "if nothing is overdue, each page that's reused lowers the allowance by one" (seed: u32) {
  var service = Service.new(seed)
  for _ in 0..120 {
    report = service.act_and_tick()
    dirty = service.heap.stats().dirty_pages
    expect report.allowed_dirty_pages == dirty - report.overdue_pages
    if report.overdue_pages > 0 or not service.rng.chance(service.reuse_chance) { continue }

    service.reuse()
    reused = dirty - service.heap.stats().dirty_pages
    expect service.heap.tick(0s).allowed_dirty_pages == report.allowed_dirty_pages - reused
  }
}

test "dirty pages that are reused along with returned ones come off the allowance" {
  var heap = heap_of(10, page_size: 4)
  heap.free(heap.allocate(6))
  expect heap.tick(0s).allowed_dirty_pages == 6
  _ = heap.allocate(8)
  expect heap.tick(0s).allowed_dirty_pages == 0
}

test "reuse that its own age can't cover comes off the youngest age that keeps more than is dirty" {
  var heap = heap_of(2202)
  [first, _, middle, _, last] =
    [100, 1, 100, 1, 2000].map(pages => heap.allocate(pages)) else panic("there are five")
  for run in [first, middle] {
    heap.free(run)
    heap.tick(1s)
  }

  heap.free(last)
  expect heap.tick(2s).allowed_dirty_pages == 2037
  expect [first, middle, last].map(run => count_dirty(heap, run)) == [0, 37, 2000]

  expect heap.allocate(1000).first_page == 202
  expect heap.tick(0s).allowed_dirty_pages == 1037
  expect heap.tick(3s).allowed_dirty_pages == 528
}

test "while pages are overdue, reuse may lower the allowance by less than half a page for each" {
  var heap = Allocator.new(Options { pages: 1000, page_size: 1, max_pages_per_tick: 1 })
  heap.free(heap.allocate(1000))
  before = heap.tick(9s)
  expect before.allowed_dirty_pages == 9 and before.overdue_pages == 990

  allocate_without_faults(edit heap, 500)
  after = heap.tick(0s)
  expect after.allowed_dirty_pages == 5 and after.overdue_pages == 493
}
