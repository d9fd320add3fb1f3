// Checks when idle pages go back, after others have been reused.
import pagereturn { Allocator, Options, Run }

fn heap_of(pages: Int) -> Allocator { Allocator.new(Options { pages, page_size: 1 }) }

fn tick_times(edit heap: Allocator, times: Int) {
  for _ in 0..times { heap.tick(100ms) }
}

fn count_dirty(heap: Allocator, run: Run) -> Int {
  List
    .filled_by(run.pages, at => heap.page_state(run.first_page + at))
    .count(state => state == :dirty)
}

fn allocate_without_faults(edit heap: Allocator, pages: Int) -> ignorable Run {
  faults = heap.stats().page_faults
  run = heap.allocate(pages)
  expect heap.stats().page_faults == faults
  run
}

test "a spike keeps its curve when the one that was freed after it is reused" {
  var heap = heap_of(41_002)
  [first, _, middle, _, last] =
    [20_000, 1, 1000, 1, 20_000].map(pages => heap.allocate(pages)) else panic("there are five")
  for (run, ticks) in [(first, 54), (middle, 1), (last, 19)] {
    heap.free(run)
    tick_times(edit heap, ticks)
  }

  expect [first, middle, last].map(run => count_dirty(heap, run)) == [1219, 1000, 20_000]
  expect allocate_without_faults(edit heap, 20_000).first_page == last.first_page
  for (ticks, kept) in [(10, 837), (10, 683), (6, 575)] {
    tick_times(edit heap, ticks)
    expect count_dirty(heap, middle) >= kept
  }

  allocate_without_faults(edit heap, 500)
}
