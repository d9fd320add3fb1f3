// Checks which pages an allocation gets. growing.tests covers which end of a stretch it takes.
import pagereturn { Stats }
import ./helpers { heap_of }

test "a dirty run is chosen before a returned one that fits better" {
  var heap = heap_of(10, page_size: 4)
  first = heap.allocate(7)
  _ = heap.allocate(1)
  heap.free(first)
  expect heap.allocate(2).first_page == 0
  expect heap.stats() == Stats {
    live_pages: 3,
    dirty_pages: 5,
    returned_pages: 2,
    resident_bytes: 32,
    page_faults: 8,
    cleared_pages: 0,
  }
}

test "dirty and returned neighbors together serve a request that neither fits" {
  var heap = heap_of(10, page_size: 4)
  heap.free(heap.allocate(6))
  expect heap.allocate(10).first_page == 0
  expect heap.stats().page_faults == 10 and heap.stats().dirty_pages == 0
}

test "of two dirty runs that fit equally well, the one that was freed last is chosen" {
  (order, first_page) = each(([0, 2], 3), ([2, 0], 0))
  var heap = heap_of(5)
  runs = [2, 1, 2].map(pages => heap.allocate(pages))
  for at in order { heap.free(runs[at]) }
  expect heap.allocate(2).first_page == first_page
}

test "if no dirty run fits, the shortest free stretch wins, though a longer one is mostly dirty" {
  var heap = heap_of(2002)
  runs = [1000, 1, 1001].map(pages => heap.allocate(pages))
  heap.free(runs[0])
  heap.tick(10s)
  heap.free(runs[2])
  heap.tick(1.5s)
  expect heap.stats().dirty_pages == 975

  expect heap.allocate(1000).first_page == 0
  expect heap.tick(0s).page_faults == 1000
}
