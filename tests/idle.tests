// Checks that idle pages go back in time, whatever is freed or reused near them. These tests keep
// their own clocks, and don't use the package's idea of a page's age.
import pagereturn { Allocator, Options, Run }
import random
import ./helpers {
  allocate_without_faults, count_dirty, dirty_pages, heap_of, smooth_share, tick_times,
}
import ./service { Service }

// Returns a heap whose spike has just ended. A few of its runs are still live.
fn heap_with_scattered_frees(edit rng: random.Rng) -> Allocator {
  var heap = Allocator.new(Options { pages: 600, page_size: 1, decay_time: 50s })
  var runs = List.filled_by(30, _ => heap.allocate(1 + rng.below(12)))
  rng.shuffle(edit runs)
  for run in runs[rng.below(8)..] { heap.free(run) }
  heap
}

test "pages that a steady service doesn't use are gone in the decay time and a tenth" (seed: u32) {
  var rng = random.new(seed)
  var heap = heap_with_scattered_frees(edit rng)
  var last_used = List.filled(heap.pages, 0s)
  sizes = List.filled_by(1 + rng.below(4), _ => 1 + rng.below(if rng.chance(0.5) { 3 } else { 60 }))
  longest_idle = heap.decay_time() + heap.decay_time() / 10
  for second in 0..200 {
    now = second * 1s
    var buffers = sizes.map(size => heap.allocate(size))
    rng.shuffle(edit buffers)
    for buffer in buffers {
      last_used[buffer.first_page..buffer.first_page + buffer.pages].fill(now)
      heap.free(buffer)
    }

    heap.tick(1s)
    for page in dirty_pages(heap) { expect now + 1s - last_used[page] < longest_idle }
  }
}

data Freed { run: Run, tick: Int }

// What the curve keeps of these runs, with the default decay time and ticks of 100 ms.
fn curve(frees: [Freed], now: Int) -> F64 {
  frees.sum(freed => F64(freed.run.pages) * smooth_share(F64(now - freed.tick) / 100.0))
}

// Allocates some runs side by side, and plans when each is freed. They go all at once or over many
// seconds, and from the front, from the back or in any order.
fn plan_queue(edit heap: Allocator, edit rng: random.Rng) -> List<Freed> {
  (count, largest) = [(1, 300), (10, 30), (100, 3), (150, 1)][rng.below(4)]
  var runs = List.filled_by(count, _ => heap.allocate(1 + rng.below(largest)))
  if rng.chance(0.3) { rng.shuffle(edit runs) } else if rng.chance(0.5) { runs.reverse() }

  start = if rng.chance(0.5) { 0 } else { rng.below(40) }
  ticks = if rng.chance(0.3) { 0 } else { rng.below(150) }
  List.filled_by(count, at => Freed { run: runs[at], tick: start + at * ticks / count })
}

test "idle pages are at most a second behind the curve, whatever is freed around them" (seed: u32) {
  var rng = random.new(seed), heap = heap_of(4000)
  var plan = List<Freed>()
  for _ in 0..2 + rng.below(4) { plan += plan_queue(edit heap, edit rng) }
  _ = heap.allocate(1)
  heap.free(heap.allocate(2000))
  faults = heap.stats().page_faults

  for now in 1..=160 {
    heap.free(heap.allocate(2000))
    expect heap.stats().page_faults == faults
    for freed in plan {
      if freed.tick == now - 1 { heap.free(freed.run) }
    }

    heap.tick(100ms)
    if now % 10 != 0 { continue }

    // Pages that were freed over a second later can't lend these any of their allowance.
    for idle_since in [0, rng.below(now)] {
      idle = plan.filter(freed => freed.tick <= idle_since)
      allowed = curve(plan.filter(freed => freed.tick <= min(idle_since + 10, now - 1)), now)
      expect F64(idle.sum(freed => count_dirty(heap, freed.run))) < allowed + 1.0
    }
  }
}

test "an idle page is gone in 11 s, though younger ones are reused a few at a time" {
  var heap = heap_of(12)
  runs = [1, 1, 1, 9].map(pages => heap.allocate(pages))
  heap.free(runs[0])
  heap.tick(5s)
  for at in [1, 3] { heap.free(runs[at]) }
  heap.tick(2.5s)
  expect heap.page_state(1) == :returned

  for _ in 0..3 {
    allocate_without_faults(edit heap, 3)
    heap.tick(0s)
  }

  expect count_dirty(heap, runs[3]) == 0
  tick_times(edit heap, 35)
  expect heap.stats().dirty_pages == 0
}

test "an idle page is gone in 11 s, however the younger ones behind it are reused" (seed: u32) {
  var rng = random.new(seed), heap = heap_of(300)
  idle = heap.allocate(1 + rng.below(3))
  younger = List.filled_by(1 + rng.below(3), _ => {
    run = heap.allocate(1 + rng.below(60))
    if rng.chance(0.5) { _ = heap.allocate(1) }
    run
  })

  heap.free(idle)
  freed_at = 100ms * rng.below(60)
  heap.tick(freed_at)
  for run in younger { heap.free(run) }
  reused_at = freed_at + 100ms * rng.below(50)
  heap.tick(reused_at - freed_at)

  // Requests that are larger than the idle run are served from the others first.
  pages = idle.pages + 1 + rng.below(3)
  for _ in 0..rng.below(40) {
    _ = heap.allocate(pages) catch :out_of_memory { break }
    heap.tick(0s)
  }

  tick_times(edit heap, (11s - reused_at).ms() / 100)
  expect count_dirty(heap, idle) == 0
}

test "no page is idle for 11 s, unless the tick says that some are overdue" (seed: u32) {
  var service = Service.new(seed)
  for _ in 0..120 {
    if service.act_and_tick().overdue_pages > 0 { continue }

    for page, freed_at in service.freed_at {
      if service.heap.page_state(page) == :dirty { expect service.now - freed_at < 11s }
    }
  }
}
