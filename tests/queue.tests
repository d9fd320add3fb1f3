// Checks that idle pages go back while the runs beside them are still being freed.
import pagereturn { Allocator, Options, Run }

fn count_dirty(heap: Allocator, run: Run) -> Int {
  List
    .filled_by(run.pages, at => heap.page_state(run.first_page + at))
    .count(state => state == :dirty)
}

test "idle pages beside a draining queue go back, and a busy buffer doesn't" {
  in_front = each(0, 600)
  uses_buffer_first = each(true, false)
  pages = in_front + 19_601
  var heap = Allocator.new(Options { pages, page_size: 1 })
  var front_queue = List.filled_by(in_front, _ => heap.allocate(1))
  idle = heap.allocate(9000)
  back_queue = List.filled_by(600, _ => heap.allocate(1))
  _ = heap.allocate(1)
  buffer = heap.allocate(10_000)
  heap.free(idle)
  heap.free(buffer)

  for round in 1..=200 {
    if uses_buffer_first { heap.free(heap.allocate(10_000)) }
    if front_queue.pop() is some(run) { heap.free(run) }
    heap.free(back_queue[round - 1])
    if not uses_buffer_first { heap.free(heap.allocate(10_000)) }
    heap.tick(100ms)

    if round == 50 { expect 4400 <= count_dirty(heap, idle) <= 4600 }
    if round == 110 { expect count_dirty(heap, idle) == 0 }
    expect heap.stats().page_faults == pages
  }
}
