// Checks which calls are refused, what they say, and that they change nothing.
import pagereturn { Allocator, NegativeTime, Options, RunError }
import ./helpers { heap_of, resized }

// Returns the message that a call is refused with.
fn refusal<E: Shown>(call: fn() fails E) -> Text {
  call() catch e { return "{e}" }
  panic("the call wasn't refused")
}

test "options out of range are refused" {
  expect Allocator.new(Options { pages: each(-1, 0, 1 << 32) }) fails :pages
  page_size = each(-1, 0, (1 << 47) + 1, Int.max_value())
  expect Allocator.new(Options { pages: 2, page_size }) fails :page_size
  expect Allocator.new(Options { pages: 1, decay_time: -1us }) fails :decay_time
  expect Allocator.new(Options { pages: 1, max_pages_per_tick: 0 }) fails :max_pages_per_tick
}

test "of several options that are out of range, the refusal names the first" {
  var options = Options { pages: 0, page_size: 0, decay_time: -1us, max_pages_per_tick: 0 }
  expect refusal(() => { _ = Allocator.new(options) }) == "a region has from 1 to 2^32 - 1 pages"
  options.pages = 1
  expect refusal(() => { _ = Allocator.new(options) })
    == "a page has at least 1 byte, and a region at most 2^48"
  options.page_size = 1
  expect refusal(() => { _ = Allocator.new(options) }) == "the decay time can't be negative"
  options.decay_time = 0s
  expect refusal(() => { _ = Allocator.new(options) })
    == "a tick has to be able to return at least 1 page"
}

test "a refused allocation, write or tick says what was wrong" {
  var heap = heap_of(4)
  expect refusal(() => { _ = heap.allocate(0) }) == "a run has at least 1 page"
  expect refusal(() => { _ = heap.allocate(5) }) == "no stretch of free pages is long enough"
  run = heap.allocate(1)
  expect refusal(() => heap.edit_part(run, 0, 2).fill(1)) == "the bytes aren't inside the run"
  expect refusal(() => { heap.tick(-1us) }) == "the clock can't go back"
}

test "an allocation that can't be met is refused" {
  var heap = heap_of(8, page_size: 4)
  expect heap.allocate(each(Int.min_value(), -1, 0)) fails :invalid_size
  expect heap.allocate(each(9, Int.max_value())) fails :out_of_memory
  expect heap.allocate(8).first_page == 0
  expect heap.allocate(1) fails :out_of_memory
}

test "a resize that can't be met is refused, and one to the same size changes nothing" {
  var heap = heap_of(8)
  run = heap.allocate(2)
  stats = heap.stats()
  is_zeroed = each(false, true)
  for pages in [0, -1, Int.min_value()] {
    expect resized(edit heap, run, pages, is_zeroed) fails :invalid_size
    expect heap.is_live(run) and heap.stats() == stats
  }

  for pages in [9, (1 << 32) + 2, Int.max_value()] {
    expect resized(edit heap, run, pages, is_zeroed) fails :out_of_memory
    expect heap.is_live(run) and heap.stats() == stats
  }

  expect resized(edit heap, run, 2, is_zeroed) == run
  expect heap.is_live(run) and heap.stats() == stats
}

test "a freed run is refused, even after its pages are handed out again" {
  var heap = heap_of(4, page_size: 4)
  stale = heap.allocate(2)
  heap.free(stale)
  expect heap.free(stale) fails :not_live

  fresh = heap.allocate(2)
  expect fresh.first_page == stale.first_page
  expect heap.free(stale) fails :not_live
  expect heap.bytes(stale) fails :not_live
  expect heap.edit_bytes(stale) fails :not_live
  expect heap.edit_part(stale, 0, 1) fails :not_live
  expect heap.is_live(fresh)
}

test "every call refuses a run that was resized, even after a resize back to its size" {
  var heap = heap_of(8)
  stale = heap.allocate(4)
  fresh = heap.resize(heap.resize(stale, each(3, 5)), 4)
  expect fresh.first_page == stale.first_page and fresh != stale
  expect heap.resize(stale, 4) fails :not_live
  expect heap.resize_zeroed(stale, 4) fails :not_live
  expect heap.free(stale) fails :not_live
  expect heap.bytes(stale) fails :not_live
  expect heap.edit_bytes(stale) fails :not_live
  expect heap.edit_part(stale, 0, 1) fails :not_live
  expect heap.is_live(fresh) and not heap.is_live(stale)
}

test "a resize refuses a run that isn't live before it looks at the size" {
  var heap = heap_of(8), other = Allocator.new(Options { pages: 8, page_size: 1, id: 1 })
  run = heap.allocate(2)
  foreign = other.allocate(2)
  pages = each(0, 2, 9)
  is_zeroed = each(false, true)
  expect resized(edit heap, foreign, pages, is_zeroed) fails :not_live
  heap.free(run)
  expect resized(edit heap, run, pages, is_zeroed) fails :not_live
}

test "another allocator's run is refused if it differs from this one's" {
  var heap = heap_of(2, page_size: 4), other = heap_of(8, page_size: 4)
  _ = heap.allocate(1)
  expect heap.free(other.allocate(4)) fails :not_live
  expect heap.free(other.allocate(1)) fails :not_live
}

test "a run from an allocator with another id is refused, though both did the same work" {
  plain = Options { pages: 8, page_size: 1 }
  (first_options, second_id) = each(
    (Options { ..plain, id: 1 }, 2),
    (plain, 1),
    (Options { ..plain, id: -1 }, 1),
    (Options { ..plain, id: 0 }, 1 << 32),
    (Options { ..plain, id: Int.min_value() }, Int.max_value()),
  )
  var first = Allocator.new(first_options)
  var second = Allocator.new(Options { ..plain, id: second_id })
  foreign = first.allocate(2)
  own = second.allocate(2)
  second.edit_bytes(own).fill(7)

  expect second.free(foreign) fails :not_live
  expect second.bytes(foreign) fails :not_live
  expect second.edit_bytes(foreign) fails :not_live
  for to in [1, 99] { expect second.edit_part(foreign, 0, to) fails :not_live }
  expect foreign != own and not second.is_live(foreign)

  expect second.tick(10s).resident_bytes == 2 and second.bytes(own) == [7, 7]
  first.free(foreign)
}

test "allocators that share an id, which is 0 by default, can't tell their runs apart" {
  var heap = heap_of(8, page_size: 4), twin = Allocator.new(Options { pages: 8, id: 0 })
  run = heap.allocate(2)
  expect twin.allocate(2) == run and twin.is_live(run)
}

test "however a run came not to be live, its refusal gives that among the reasons" {
  var heap = heap_of(8, page_size: 4), other = Allocator.new(Options { pages: 8, id: 1 })
  (freed, grown, shrunk) = (heap.allocate(1), heap.allocate(1), heap.allocate(2))
  heap.free(freed)
  _ = heap.resize(grown, 2)
  _ = heap.resize_zeroed(shrunk, 1)

  (run, reason) = each(
    (freed, "freed"),
    (grown, "resized"),
    (shrunk, "resized"),
    (other.allocate(1), "another allocator"),
  )
  expect refusal(() => heap.free(run)).contains(reason)
}

test "the refusal of a resized run says that it may have been resized" {
  var heap = heap_of(8)
  stale = heap.allocate(2)
  _ = heap.resize(stale, 3)
  expect heap.free(stale) fails :not_live
  expect "{RunError.not_live}" == "the run was freed or resized, or came from another allocator"
}

test "a write can't reach outside its run" {
  var heap = heap_of(3, page_size: 4)
  runs = [heap.allocate(1), heap.allocate(1), heap.allocate(1)]
  (from, to) = each((-1, 1), (0, 5), (3, 2), (5, 5), (0, Int.max_value()))
  expect heap.edit_part(runs[1], from, to) fails :out_of_bounds

  heap.edit_bytes(runs[1]).fill(1)
  heap.edit_part(runs[1], 2, 4).fill(2)
  expect heap.bytes(runs[1]) == [1, 1, 2, 2]
  expect heap.bytes(runs[0]) == [0; 4] and heap.bytes(runs[2]) == [0; 4]
}

test "a refused write leaves its pages known to be zero" {
  var heap = heap_of(2, page_size: 4)
  run = heap.allocate(2)
  (from, to) = each((-1, 1), (0, 9), (3, 2))
  expect heap.edit_part(run, from, to) fails :out_of_bounds
  heap.free(run)
  expect heap.edit_part(run, 0, 8) fails :not_live
  expect heap.edit_bytes(run) fails :not_live
  _ = heap.allocate_zeroed(2)
  expect heap.stats().cleared_pages == 0
}

test "the clock can't go back" {
  var heap = heap_of(1, page_size: 4)
  expect heap.tick(-1us) fails NegativeTime {}
}

test "a refused tick keeps the faults that are still to be reported" {
  var heap = heap_of(4, page_size: 4)
  heap.free(heap.allocate(4))
  expect heap.tick(-5s) fails NegativeTime {}
  report = heap.tick(5s)
  expect report.page_faults == 4 and report.pages_returned == 2
}
