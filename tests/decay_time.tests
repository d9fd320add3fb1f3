// Checks that setting the decay time changes only the pace.
import pagereturn { Allocator, InvalidOptions, Options }
import ./helpers { heap_of, pages_from }

// Returns a heap whose 1,000 pages have just been freed.
fn heap_with_spike(decay_time: Duration = 10s) -> Allocator {
  var heap = Allocator.new(Options { pages: 1000, page_size: 1, decay_time })
  heap.free(heap.allocate(1000))
  heap
}

data Ticked { allowed: Int, returned: Int }

fn tick(edit heap: Allocator, elapsed: Duration) -> Ticked {
  report = heap.tick(elapsed)
  Ticked { allowed: report.allowed_dirty_pages, returned: report.pages_returned }
}

fn returned_pages(heap: Allocator) -> List<Int> {
  pages_from(0, heap.pages).filter(page => heap.page_state(page) == :returned)
}

test "setting the decay time changes no statistic, and later ticks go by it" {
  var heap = heap_with_spike()
  before = heap.stats()
  expect heap.decay_time() == 10s

  heap.set_decay_time(2s)
  expect heap.decay_time() == 2s and heap.stats() == before and before.dirty_pages == 1000
  expect tick(edit heap, 1s) == Ticked { allowed: 500, returned: 500 }
  expect returned_pages(heap) == pages_from(500, 500)
  expect tick(edit heap, 1s) == Ticked { allowed: 0, returned: 500 }
}

test "pages that are halfway down have half of a shorter or longer time left" {
  (time, quarter) = each((2s, 0.5s), (100s, 25s))
  var heap = heap_with_spike()
  expect heap.tick(5s).pages_returned == 500

  heap.set_decay_time(time)
  expect tick(edit heap, 0s) == Ticked { allowed: 500, returned: 0 }
  expect tick(edit heap, quarter) == Ticked { allowed: 104, returned: 396 }
  expect tick(edit heap, quarter) == Ticked { allowed: 0, returned: 104 }
}

test "pages that are freed after the decay time is set get all of the new time" {
  var heap = heap_of(2001)
  runs = [1000, 1, 1000].map(pages => heap.allocate(pages))
  heap.free(runs[0])
  expect heap.tick(5s).pages_returned == 500

  heap.set_decay_time(4s)
  heap.free(runs[2])
  expect tick(edit heap, 1s) == Ticked { allowed: 1000, returned: 500 }
  expect returned_pages(heap) == pages_from(0, 1000)
  expect tick(edit heap, 1s) == Ticked { allowed: 500, returned: 500 }
  expect returned_pages(heap) == pages_from(0, 1000) + pages_from(1501, 500)
}

test "pages that 0s has made overdue stay so under a longer time" {
  var heap = heap_of(3001)
  large = heap.allocate(3000)
  heap.edit_bytes(large).fill(9)
  small = heap.allocate(1)
  heap.edit_bytes(small).fill(7)
  heap.free(large)

  heap.set_decay_time(0s)
  report = heap.tick(0s)
  expect report.pages_returned == 1024 and report.overdue_pages == 1976

  heap.set_decay_time(10s)
  for returned in [1024, 952] { expect heap.tick(0s).pages_returned == returned }
  expect heap.bytes(small) == [7]

  faults = heap.stats().page_faults
  zeroed = heap.allocate_zeroed(1000)
  expect heap.bytes(zeroed) == [0; 1000]
  expect heap.stats().page_faults == faults + 1000 and heap.stats().cleared_pages == 0
  heap.free(zeroed)
  expect tick(edit heap, 5s) == Ticked { allowed: 500, returned: 500 }
}

test "an allocator that was made with 0s can be given a curve" {
  var heap = Allocator.new(Options { pages: 1000, page_size: 1, decay_time: 0s })
  heap.set_decay_time(10s)
  heap.free(heap.allocate(1000))
  expect tick(edit heap, 5s) == Ticked { allowed: 500, returned: 500 }
}

test "a negative decay time is refused, and changes nothing" {
  var heap = heap_with_spike()
  time = each(-1us, Duration.from_seconds(Int.min_value()))
  expect heap.set_decay_time(time) fails InvalidOptions.decay_time
  expect heap.decay_time() == 10s and heap.tick(5s).pages_returned == 500
}

const longest = Duration.from_seconds(Int.max_value())

test "a time that's replaced before any tick has no effect" {
  var heap = heap_with_spike()
  heap.tick(5049ms)  // This is most of the way through a step.
  time = each(0s, 1us, 7us, 10s, longest)
  for _ in 0..1000 {
    heap.set_decay_time(time)
    heap.set_decay_time(10s)
  }

  expect heap.tick(1ms - 1us).allowed_dirty_pages == 500
  expect heap.tick(1us).allowed_dirty_pages == 491
}

test "setting the time before each of many short ticks neither stops nor hurries the curve" {
  var heap = heap_with_spike()
  for round in 1..=1000 {
    // Each round is a fifth of a step. The time in the middle is too short to measure that in.
    for (time, elapsed) in [(3s, 1ms), (1us, 0s), (21s, 14ms)] {
      heap.set_decay_time(time)
      heap.tick(elapsed)
    }

    if round == 500 { expect heap.stats().dirty_pages == 500 }
    expect (heap.stats().dirty_pages == 0) == (round == 1000)
  }
}

test "parts of the curve at different paces add up, to the microsecond" {
  var heap = heap_with_spike(3s)
  heap.tick(1s)
  time = each(2us, 14us, 10s, longest)
  heap.set_decay_time(time)
  heap.tick(time / 2)

  // A sixth is left.
  heap.set_decay_time(6h)
  expect heap.tick(1h - 1us).allowed_dirty_pages == 1
  expect heap.tick(1us).allowed_dirty_pages == 0
}

test "after a tick at 0s, pages get the whole of the next decay time" {
  var heap = heap_of(1000)
  heap.tick(49ms)
  heap.set_decay_time(0s)
  heap.tick(each(0s, 1h))

  heap.set_decay_time(10s)
  heap.free(heap.allocate(1000))
  expect heap.tick(10s - 1us).allowed_dirty_pages == 1
  expect heap.tick(1us).allowed_dirty_pages == 0
}

test "a tenth is measured along the curve, whatever the pace was" {
  (apart, is_one_spike) = each((100ms, true), (105ms, false))
  var heap = heap_of(200)
  runs = [heap.allocate(100), heap.allocate(100)]
  heap.free(runs[0])
  heap.set_decay_time(1s)
  expect heap.tick(apart).pages_returned == 0  // So the two runs will join.
  heap.free(runs[1])

  // Halfway down, a single spike has gone from its back, and two have each kept their own share.
  heap.set_decay_time(100s)
  heap.tick(45s)
  expect (heap.page_state(100) == :returned) == is_one_spike
}
