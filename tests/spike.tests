// Checks that what's left of a spike of small runs can serve larger requests.
import pagereturn { Allocator }
import random
import ./helpers { heap_of }

const pages = 10_000

// Frees one-page runs in this order, with a tick of 100 ms after each `frees_per_tick` of them, and
// returns the heap after its 50th tick.
fn half_decayed(order: [Int], frees_per_tick: Int) -> Allocator {
  var heap = heap_of(pages)
  runs = List.filled_by(pages, _ => heap.allocate(1))
  for chunk in order.chunks(frees_per_tick) {
    for page in chunk { heap.free(runs[page]) }
    heap.tick(100ms)
  }

  for _ in pages.ceil_div(frees_per_tick)..50 { heap.tick(100ms) }
  heap
}

test "a spike that was freed in scattered order still serves larger requests" {
  (frees_per_tick, left) = each((10_000, 5000), (1000, 5834))
  var heap = half_decayed(List.filled_by(pages, at => at * 3571 % pages), frees_per_tick)
  expect heap.stats().dirty_pages == left
  for _ in 0..250 { _ = heap.allocate(16) }
  expect heap.stats().page_faults == pages
}

test "a spike that was freed over several seconds, in random order, still serves larger requests" {
  var rng = random.new(each(0..3)), order = List.filled_by(pages, page => page)
  rng.shuffle(edit order)
  var heap = half_decayed(order, each(500, 334, 250))
  for _ in 0..250 { _ = heap.allocate(16) }
  expect heap.stats().page_faults == pages
}
