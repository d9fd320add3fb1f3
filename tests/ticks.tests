// Checks that ticks follow the curve, keep to their limit, and report what they did.
import pagereturn { Allocator, Options, TickReport }
import ./helpers { heap_of }

test "a spike is returned along the curve, and then reads as zero" {
  var heap = heap_of(1000, page_size: 4)
  spike = heap.allocate(1000)
  heap.edit_bytes(spike).fill(0xff)
  heap.free(spike)
  expect heap.tick(5s) == TickReport {
    resident_bytes: 2000,
    page_faults: 1000,
    pages_returned: 500,
    allowed_dirty_pages: 500,
    overdue_pages: 0,
  }

  last = heap.tick(5s)
  expect last.resident_bytes == 0 and last.page_faults == 0
  expect heap.bytes(heap.allocate_zeroed(1000)) == [0; 4000]
  expect heap.stats().cleared_pages == 0 and heap.tick(0s).page_faults == 1000
}

test "the allowance follows the curve when a large run is freed, and when one is reused" {
  pages = 1_000_000
  var heap = Allocator.new(Options { pages, page_size: 1, max_pages_per_tick: pages })
  heap.free(heap.allocate(pages))
  for (elapsed, allowed, returned) in [
    (0s, pages, 0),
    (1s, 991_440, 8560),
    (4s, 500_000, 491_440),
  ] {
    report = heap.tick(elapsed)
    expect report.allowed_dirty_pages == allowed and report.pages_returned == returned
  }

  _ = heap.allocate(200_000)
  last = heap.tick(0s)
  expect last.allowed_dirty_pages == 300_000 and last.pages_returned == 0 and last.page_faults == 0
}

test "a second spike soon after the first pays for no faults" {
  var heap = heap_of(2000, page_size: 4)
  heap.free(heap.allocate(1000))
  heap.tick(1s)
  _ = heap.allocate(990)
  expect heap.tick(1s).page_faults == 0
}

test "a tick stops at its limit, and later ticks catch up" {
  var heap = Allocator.new(Options { pages: 10, page_size: 1, max_pages_per_tick: 4 })
  heap.free(heap.allocate(10))
  reports = [heap.tick(1h), heap.tick(0s), heap.tick(0s), heap.tick(0s)]
  expect reports.map(report => report.pages_returned) == [4, 4, 2, 0]
  expect reports.map(report => report.overdue_pages) == [6, 2, 0, 0]
}
