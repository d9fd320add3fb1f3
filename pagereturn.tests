import ./tests/helpers { heap_of }

test "options out of range are refused" {
  expect Allocator.new(Options { pages: each(-1, 0, 1 << 32) }) fails :pages
  page_size = each(-1, 0, (1 << 47) + 1, Int.max_value())
  expect Allocator.new(Options { pages: 2, page_size }) fails :page_size
  expect Allocator.new(Options { pages: 1, decay_time: -1us }) fails :decay_time
  expect Allocator.new(Options { pages: 1, max_pages_per_tick: 0 }) fails :max_pages_per_tick
}

test "a size that can't be met is refused" {
  var heap = heap_of(8, page_size: 4)
  expect heap.allocate(each(Int.min_value(), -1, 0)) fails :invalid_size
  expect heap.allocate(each(9, Int.max_value())) fails :out_of_memory
  expect heap.allocate(8).first_page == 0
  expect heap.allocate(1) fails :out_of_memory
}

test "a dirty run is chosen before a returned one that fits better" {
  var heap = heap_of(10, page_size: 4)
  first = heap.allocate(7)
  _ = heap.allocate(1)
  heap.free(first)
  expect heap.allocate(2).first_page == 0
  expect heap.stats() == Stats {
    live_pages: 3,
    dirty_pages: 5,
    returned_pages: 2,
    resident_bytes: 32,
    page_faults: 8,
    cleared_pages: 0,
  }
}

test "dirty and returned neighbors together serve a request that neither fits" {
  var heap = heap_of(10, page_size: 4)
  heap.free(heap.allocate(6))
  expect heap.allocate(10).first_page == 0
  expect heap.stats().page_faults == 10 and heap.stats().dirty_pages == 0
}

test "a freed run is refused, even after its pages are handed out again" {
  var heap = heap_of(4, page_size: 4)
  stale = heap.allocate(2)
  heap.free(stale)
  expect heap.free(stale) fails :not_live

  fresh = heap.allocate(2)
  expect fresh.first_page == stale.first_page
  expect heap.free(stale) fails :not_live
  expect heap.bytes(stale) fails :not_live
  expect heap.edit_bytes(stale) fails :not_live
  expect heap.edit_part(stale, 0, 1) fails :not_live
  expect heap.is_live(fresh)
}

test "another allocator's run is refused if it differs from this one's" {
  var heap = heap_of(2, page_size: 4), other = heap_of(8, page_size: 4)
  _ = heap.allocate(1)
  expect heap.free(other.allocate(4)) fails :not_live
  expect heap.free(other.allocate(1)) fails :not_live
}

test "a run from an allocator with another id is refused, though both did the same work" {
  plain = Options { pages: 8, page_size: 1 }
  (first_options, second_id) = each(
    (Options { ..plain, id: 1 }, 2),
    (plain, 1),
    (Options { ..plain, id: -1 }, 1),
    (Options { ..plain, id: 0 }, 1 << 32),
    (Options { ..plain, id: Int.min_value() }, Int.max_value()),
  )
  var first = Allocator.new(first_options)
  var second = Allocator.new(Options { ..plain, id: second_id })
  foreign = first.allocate(2)
  own = second.allocate(2)
  second.edit_bytes(own).fill(7)

  expect second.free(foreign) fails :not_live
  expect second.bytes(foreign) fails :not_live
  expect second.edit_bytes(foreign) fails :not_live
  for to in [1, 99] { expect second.edit_part(foreign, 0, to) fails :not_live }
  expect foreign != own and not second.is_live(foreign)

  expect second.tick(10s).resident_bytes == 2 and second.bytes(own) == [7, 7]
  first.free(foreign)
}

test "however a run came not to be live, its refusal gives that among the reasons" {
  var heap = heap_of(8, page_size: 4), other = Allocator.new(Options { pages: 8, id: 1 })
  (freed, grown, shrunk) = (heap.allocate(1), heap.allocate(1), heap.allocate(2))
  heap.free(freed)
  _ = heap.resize(grown, 2)
  _ = heap.resize_zeroed(shrunk, 1)

  (run, reason) = each(
    (freed, "freed"),
    (grown, "resized"),
    (shrunk, "resized"),
    (other.allocate(1), "another allocator"),
  )
  heap.free(run) catch e {
    expect "{e}".contains(reason)
    return
  }

  panic("the run isn't live")
}

test "allocators that share an id, which is 0 by default, can't tell their runs apart" {
  var heap = heap_of(8, page_size: 4), twin = Allocator.new(Options { pages: 8, id: 0 })
  run = heap.allocate(2)
  expect twin.allocate(2) == run and twin.is_live(run)
}

test "a write can't reach outside its run" {
  var heap = heap_of(3, page_size: 4)
  runs = [heap.allocate(1), heap.allocate(1), heap.allocate(1)]
  (from, to) = each((-1, 1), (0, 5), (3, 2), (5, 5), (0, Int.max_value()))
  expect heap.edit_part(runs[1], from, to) fails :out_of_bounds

  heap.edit_bytes(runs[1]).fill(1)
  heap.edit_part(runs[1], 2, 4).fill(2)
  expect heap.bytes(runs[1]) == [1, 1, 2, 2]
  expect heap.bytes(runs[0]) == [0; 4] and heap.bytes(runs[2]) == [0; 4]
}

test "a zeroed request clears only the pages that were written" {
  var heap = heap_of(5, page_size: 4)
  first = heap.allocate_zeroed(4)
  expect heap.stats().cleared_pages == 0

  heap.edit_part(first, 7, 9).fill(0xff)  // This crosses from the second page to the third.
  heap.free(first)
  second = heap.allocate_zeroed(5)
  expect heap.bytes(second) == [0; 20] and heap.stats().cleared_pages == 2

  // Reading leaves them known to be zero.
  heap.free(second)
  expect heap.bytes(heap.allocate_zeroed(5)) == [0; 20] and heap.stats().cleared_pages == 2
}

test "old data that passes through a plain allocation is still cleared" {
  var heap = heap_of(2, page_size: 4)
  first = heap.allocate(2)
  heap.edit_bytes(first).fill(0xff)
  heap.free(first)
  heap.free(heap.allocate(2))
  expect heap.bytes(heap.allocate_zeroed(2)) == [0; 8]
}

test "a spike is returned along the curve, and then reads as zero" {
  var heap = heap_of(1000, page_size: 4)
  spike = heap.allocate(1000)
  heap.edit_bytes(spike).fill(0xff)
  heap.free(spike)
  expect heap.tick(5s) == TickReport {
    resident_bytes: 2000,
    page_faults: 1000,
    pages_returned: 500,
    allowed_dirty_pages: 500,
    overdue_pages: 0,
  }

  last = heap.tick(5s)
  expect last.resident_bytes == 0 and last.page_faults == 0
  expect heap.bytes(heap.allocate_zeroed(1000)) == [0; 4000]
  expect heap.stats().cleared_pages == 0 and heap.tick(0s).page_faults == 1000
}

test "the allowance follows the curve when a large run is freed, and when one is reused" {
  pages = 1_000_000
  var heap = Allocator.new(Options { pages, page_size: 1, max_pages_per_tick: pages })
  heap.free(heap.allocate(pages))
  for (elapsed, allowed, returned) in [
    (0s, pages, 0),
    (1s, 991_440, 8560),
    (4s, 500_000, 491_440),
  ] {
    report = heap.tick(elapsed)
    expect report.allowed_dirty_pages == allowed and report.pages_returned == returned
  }

  _ = heap.allocate(200_000)
  last = heap.tick(0s)
  expect last.allowed_dirty_pages == 300_000 and last.pages_returned == 0 and last.page_faults == 0
}

test "a second spike soon after the first pays for no faults" {
  var heap = heap_of(2000, page_size: 4)
  heap.free(heap.allocate(1000))
  heap.tick(1s)
  _ = heap.allocate(990)
  expect heap.tick(1s).page_faults == 0
}

test "a tick stops at its limit, and later ticks catch up" {
  var heap = Allocator.new(Options { pages: 10, page_size: 1, max_pages_per_tick: 4 })
  heap.free(heap.allocate(10))
  reports = [heap.tick(1h), heap.tick(0s), heap.tick(0s), heap.tick(0s)]
  expect reports.map(report => report.pages_returned) == [4, 4, 2, 0]
  expect reports.map(report => report.overdue_pages) == [6, 2, 0, 0]
}

test "the clock can't go back" {
  var heap = heap_of(1, page_size: 4)
  expect heap.tick(-1us) fails NegativeTime {}
}

test "a refused tick keeps the faults that are still to be reported" {
  var heap = heap_of(4, page_size: 4)
  heap.free(heap.allocate(4))
  expect heap.tick(-5s) fails NegativeTime {}
  report = heap.tick(5s)
  expect report.page_faults == 4 and report.pages_returned == 2
}

test "a refused write leaves its pages known to be zero" {
  var heap = heap_of(2, page_size: 4)
  run = heap.allocate(2)
  (from, to) = each((-1, 1), (0, 9), (3, 2))
  expect heap.edit_part(run, from, to) fails :out_of_bounds
  heap.free(run)
  expect heap.edit_part(run, 0, 8) fails :not_live
  expect heap.edit_bytes(run) fails :not_live
  _ = heap.allocate_zeroed(2)
  expect heap.stats().cleared_pages == 0
}
