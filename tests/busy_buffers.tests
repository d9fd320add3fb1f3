// Checks that buffers that are reused over and over are kept, while the idle pages near them go
// back.
import pagereturn { Allocator, Options, Run }
import random
import ./helpers { count_dirty, heap_of, tick_times }

test "idle scraps are returned, and a busy buffer never faults again" {
  var heap = heap_of(100, page_size: 4)
  scraps = List.filled_by(40, _ => heap.allocate(1))
  heap.free(heap.allocate(50))
  for at in 0..scraps.size by 2 { heap.free(scraps[at]) }
  heap.tick(0s)

  for _ in 0..100 {
    heap.free(heap.allocate(50))
    expect heap.tick(100ms).page_faults == 0
  }

  expect heap.stats().dirty_pages == 50
  expect [0, 1, 40].map(page => heap.page_state(page)) == [:returned, :live, :dirty]
  expect heap.page_state(each(-1, 100)) is none
}

test "a busy neighbor doesn't keep idle pages resident, at another buffer's cost" {
  var heap = heap_of(200, page_size: 4)
  runs = [1, 90, 1, 100].map(pages => heap.allocate(pages))
  for at in [1, 3, 0] { heap.free(runs[at]) }
  heap.tick(0s)

  // The page in front of the 90 idle ones is used over and over, and so is the large buffer.
  var faults = 0
  for _ in 0..100 {
    heap.free(heap.allocate(100))
    heap.free(heap.allocate(1))
    faults += heap.tick(100ms).page_faults
  }

  for page in 1..=90 { expect heap.page_state(page) == :returned }
  expect faults == 0
}

test "buffers that are used in turn are all kept" {
  var heap = heap_of(200, page_size: 4)
  runs = [90, 1, 100].map(pages => heap.allocate(pages))
  for at in [0, 2] { heap.free(runs[at]) }
  heap.tick(0s)

  pause = each(0s, 50ms)
  for _ in 0..200 {
    heap.free(heap.allocate(100))
    if pause > 0s { expect heap.tick(pause).pages_returned == 0 }
    heap.free(heap.allocate(90))
    expect heap.tick(100ms - pause).pages_returned == 0
  }
}

test "buffers that are all busy never fault, in any order and with any ticks" (seed: u32) {
  var rng = random.new(seed)
  var heap = Allocator.new(Options { pages: 600, page_size: 1, decay_time: 1s })

  // Each buffer has a hole of its own size, between live pages. The scraps are too small for any.
  var sizes = List.filled_by(2 + rng.below(4), at => 10 * (at + 1) + rng.below(10))
  scraps = List.filled_by(rng.below(10), _ => 1 + rng.below(9))
  holes = (sizes + scraps).map(size => (heap.allocate(size), heap.allocate(1)).0)
  for hole in holes { heap.free(hole) }
  heap.tick(0s)
  faults = heap.stats().page_faults

  // No page waits for more than 20 ms, and after that long the curve keeps 99.99%.
  for _ in 0..250 {
    var held = List<Run>()
    rng.shuffle(edit sizes)
    for size in sizes {
      held.push(heap.allocate(size))
      while rng.chance(0.7) and held.pop() is some(buffer) { heap.free(buffer) }
      if rng.chance(0.5) { heap.tick(1ms) }
    }

    for buffer in held { heap.free(buffer) }
    heap.tick(5ms)
    expect heap.stats().page_faults == faults
  }

  expect heap.stats().dirty_pages == sizes.sum()
}

test "idle pages beside a draining queue go back, and a busy buffer doesn't" {
  in_front = each(0, 600)
  uses_buffer_first = each(true, false)
  pages = in_front + 19_601
  var heap = heap_of(pages)
  var front_queue = List.filled_by(in_front, _ => heap.allocate(1))
  idle = heap.allocate(9000)
  back_queue = List.filled_by(600, _ => heap.allocate(1))
  _ = heap.allocate(1)
  buffer = heap.allocate(10_000)
  heap.free(idle)
  heap.free(buffer)

  for round in 1..=200 {
    if uses_buffer_first { heap.free(heap.allocate(10_000)) }
    if front_queue.pop() is some(run) { heap.free(run) }
    heap.free(back_queue[round - 1])
    if not uses_buffer_first { heap.free(heap.allocate(10_000)) }
    heap.tick(100ms)

    if round == 50 { expect 4400 <= count_dirty(heap, idle) <= 4600 }
    if round == 110 { expect count_dirty(heap, idle) == 0 }
    expect heap.stats().page_faults == pages
  }
}

test "the curve sets the total, so a large buffer that lies idle between uses hurries a spike" {
  var heap = heap_of(101_001)
  runs = [1000, 1, 100_000].map(pages => heap.allocate(pages))
  for at in [0, 2] { heap.free(runs[at]) }
  faults = heap.stats().page_faults

  // The buffer faults only once the spike has gone, whose own curve would keep half of it for 5 s.
  for round in 1..=10 {
    tick_times(edit heap, 5)
    heap.free(heap.allocate(100_000))
    expect (count_dirty(heap, runs[0]) == 0) == (round >= 8)
    expect (heap.stats().page_faults > faults) == (round >= 8)
  }
}
