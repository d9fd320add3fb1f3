// Helpers that several files of tests share.
import pagereturn { Allocator, Options, Run }

pub fn heap_of(pages: Int, page_size: Int = 1) -> Allocator {
  Allocator.new(Options { pages, page_size })
}

pub fn pages_from(first: Int, pages: Int) -> List<Int> { List.filled_by(pages, at => first + at) }

pub fn dirty_pages(heap: Allocator) -> List<Int> {
  pages_from(0, heap.pages).filter(page => heap.page_state(page) == :dirty)
}

// How many of the pages that a run had are now dirty.
pub fn count_dirty(heap: Allocator, run: Run) -> Int {
  pages_from(run.first_page, run.pages).count(page => heap.page_state(page) == :dirty)
}

// The share that README.md's curve keeps once this fraction of the decay time has passed. It has no
// steps, and must take nothing from the package's own curve, which it's used to check.
pub fn smooth_share(fraction: F64) -> F64 {
  x = fraction.clamp(0.0, 1.0)
  1.0 - (6.0 * x.powi(5) - 15.0 * x.powi(4) + 10.0 * x.powi(3))
}

// Ticks 100 ms at a time.
pub fn tick_times(edit heap: Allocator, times: Int) {
  for _ in 0..times { heap.tick(100ms) }
}

pub fn allocate_without_faults(edit heap: Allocator, pages: Int) -> ignorable Run {
  faults = heap.stats().page_faults
  run = heap.allocate(pages)
  expect heap.stats().page_faults == faults
  run
}

pub fn resized(edit heap: Allocator, run: Run, pages: Int, is_zeroed: Bool) -> Run {
  if is_zeroed { heap.resize_zeroed(run, pages) } else { heap.resize(run, pages) }
}
