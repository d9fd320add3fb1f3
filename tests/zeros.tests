// Checks that a zeroed allocation holds only zeros, and clears no more than it has to.
import ./helpers { heap_of }

test "a zeroed request clears only the pages that were written" {
  var heap = heap_of(5, page_size: 4)
  first = heap.allocate_zeroed(4)
  expect heap.stats().cleared_pages == 0

  heap.edit_part(first, 7, 9).fill(0xff)  // This crosses from the second page to the third.
  heap.free(first)
  second = heap.allocate_zeroed(5)
  expect heap.bytes(second) == [0; 20] and heap.stats().cleared_pages == 2

  // Reading leaves them known to be zero.
  heap.free(second)
  expect heap.bytes(heap.allocate_zeroed(5)) == [0; 20] and heap.stats().cleared_pages == 2
}

test "old data that passes through a plain allocation is still cleared" {
  var heap = heap_of(2, page_size: 4)
  first = heap.allocate(2)
  heap.edit_bytes(first).fill(0xff)
  heap.free(first)
  heap.free(heap.allocate(2))
  expect heap.bytes(heap.allocate_zeroed(2)) == [0; 8]
}

test "a zeroed request takes a dirty run that it has to clear, though a returned page fits exactly" {
  var heap = heap_of(4)
  first = heap.allocate(2)
  _ = heap.allocate(1)
  heap.edit_bytes(first).fill(0)  // Writing zeros counts as writing.
  heap.free(first)
  expect heap.page_state(3) == :returned

  faults = heap.stats().page_faults
  expect heap.allocate_zeroed(1).first_page == 0
  expect heap.stats().page_faults == faults and heap.stats().cleared_pages == 1
}
