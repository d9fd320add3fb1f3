// Checks where a resized run goes, what it keeps, and what that costs.
import pagereturn { Allocator, Run }
import ./helpers { dirty_pages, heap_of, pages_from, resized }

fn filled(edit heap: Allocator, pages: Int, byte: u8) -> Run {
  run = heap.allocate(pages)
  heap.edit_bytes(run).fill(byte)
  run
}

// Where a resize put a run, and what that cost.
data Placed { first_page: Int, faults: Int = 0, copied: Int = 0, cleared: Int = 0 }

// Resizes a run, and leaves the new one in its place.
fn resize(edit heap: Allocator, edit run: Run, pages: Int, is_zeroed: Bool = false) -> Placed {
  before = heap.stats()
  run = resized(edit heap, run, pages, is_zeroed)
  after = heap.stats()
  expect run.pages == pages
  Placed {
    first_page: run.first_page,
    faults: after.page_faults - before.page_faults,
    copied: after.copied_pages - before.copied_pages,
    cleared: after.cleared_pages - before.cleared_pages,
  }
}

test "a buffer that grows by a quarter at a time fills the region, and is never copied" {
  var heap = heap_of(16_384), run = filled(edit heap, 16, 7)
  while run.pages < 16_384 {
    run = heap.resize(run, min(run.pages + run.pages / 4, 16_384))
    expect run.first_page == 0 and heap.bytes(run)[..16] == [7; 16]
  }

  expect heap.stats().page_faults == 16_384 and heap.stats().copied_pages == 0
  expect heap.resize(run, 16_385) fails :out_of_memory
}

// Leaves a run of two sevens at page 0, with pages 2 to 5 and then 7 to 12 freed behind it. Pages
// 14 to 20 were never used.
fn before_two_holes(edit heap: Allocator, between: Duration = 0s, after: Duration = 0s) -> Run {
  run = filled(edit heap, 2, 7)
  others = [4, 1, 6, 1].map(pages => heap.allocate(pages))
  heap.free(others[0])
  if between > 0s { heap.tick(between) }
  heap.free(others[2])
  if after > 0s { heap.tick(after) }
  run
}

test "a run grows into dirty pages behind it" {
  var heap = heap_of(21), run = before_two_holes(edit heap)
  expect resize(edit heap, edit run, 5) == Placed { first_page: 0 }
  expect heap.bytes(run)[..2] == [7, 7]
}

test "a run moves to a dirty run before it faults on the pages behind it" {
  var heap = heap_of(21), run = before_two_holes(edit heap, between: 10s)
  expect resize(edit heap, edit run, 5) == Placed { first_page: 7, copied: 2 }
  expect heap.bytes(run)[..2] == [7, 7] and dirty_pages(heap) == [0, 1, 12]
}

test "a run grows into returned pages behind it, if no dirty run fits" {
  var heap = heap_of(21), run = before_two_holes(edit heap, after: 10s)
  expect resize(edit heap, edit run, 5) == Placed { first_page: 0, faults: 3 }
  expect heap.bytes(run)[..2] == [7, 7]
}

test "a run moves to a free stretch as a last resort" {
  var heap = heap_of(21), run = before_two_holes(edit heap)
  expect resize(edit heap, edit run, 7) == Placed { first_page: 14, faults: 7, copied: 2 }
  expect heap.bytes(run)[..2] == [7, 7]
}

test "a run that has no room stays as it was" {
  var heap = heap_of(21)
  run = before_two_holes(edit heap)
  expect heap.resize(run, 8) fails :out_of_memory
  expect heap.is_live(run) and heap.bytes(run) == [7, 7]
}

test "a slide reuses what it gains, and then frees what it gives up" {
  var heap = heap_of(2000)
  runs = [400, 400, 1].map(pages => heap.allocate(pages))
  heap.free(runs[0])
  expect heap.tick(5s).pages_returned == 200
  expect dirty_pages(heap) == pages_from(0, 200)

  var run = copy runs[1]
  expect resize(edit heap, edit run, 500) == Placed { first_page: 0, faults: 200 }
  expect dirty_pages(heap) == pages_from(500, 300)
  expect heap.tick(0s).allowed_dirty_pages == 300
  report = heap.tick(5s)
  expect report.allowed_dirty_pages == 150 and report.pages_returned == 150
}

test "what a run gives up decays, and a zeroed resize clears just what's left of it" {
  var heap = heap_of(1000)
  first = filled(edit heap, 1000, 7)
  var run = heap.resize(first, 200)
  expect run.first_page == 0 and not heap.is_live(first) and heap.stats().dirty_pages == 800

  expect heap.tick(5s).resident_bytes == 600
  for page in 600..1000 { expect heap.page_state(page) == :returned }

  expect resize(edit heap, edit run, 700, is_zeroed: true)
    == Placed { first_page: 0, faults: 100, cleared: 400 }
  expect heap.bytes(run)[..200] == [7; 200] and heap.bytes(run)[200..] == [0; 500]
  expect heap.tick(0s).allowed_dirty_pages == 0

  expect heap.resize(run, 1000) != first
  expect heap.bytes(first) fails :not_live
}

// Leaves a run that reads 1, 2, 3, 4 at page 2, with dirty nines on both sides.
fn between_two_holes(edit heap: Allocator) -> Run {
  runs = [2, 4, 1].map(pages => filled(edit heap, pages, 9))
  _ = heap.allocate(1)
  heap.edit_bytes(runs[1]).copy_from([1, 2, 3, 4])
  for at in [0, 2] { heap.free(runs[at]) }
  runs[1]
}

test "a zeroed resize slides over the run's own pages, and clears those that it adds" {
  var heap = heap_of(8), run = between_two_holes(edit heap)
  expect resize(edit heap, edit run, 6, is_zeroed: true)
    == Placed { first_page: 0, copied: 4, cleared: 2 }
  expect heap.bytes(run) == [1, 2, 3, 4, 0, 0] and dirty_pages(heap) == [6]
}

test "a slide can use the whole stretch, and no more" {
  var heap = heap_of(8), run = between_two_holes(edit heap)
  expect heap.resize_zeroed(run, 8) fails :out_of_memory
  expect resize(edit heap, edit run, 7, is_zeroed: true)
    == Placed { first_page: 0, copied: 4, cleared: 3 }
  expect heap.bytes(run) == [1, 2, 3, 4, 0, 0, 0] and dirty_pages(heap).is_empty()
}

// Leaves a run of 100 pages that can't grow in place, of which only byte 41 was written.
fn sparse_run(edit heap: Allocator) -> Run {
  run = heap.allocate(100)
  _ = heap.allocate(1)
  heap.edit_part(run, 41, 42).fill(7)
  run
}

fn sparse_bytes(size: Int) -> List<u8> {
  List.filled_by(size, at => u8(if at == 41 { 7 } else { 0 }))
}

test "a move copies only written pages, and the rest are still known to be zero" {
  var heap = heap_of(300, page_size: 4), run = sparse_run(edit heap)
  expect resize(edit heap, edit run, 150, is_zeroed: true)
    == Placed { first_page: 101, faults: 150, copied: 1 }
  expect heap.bytes(run) == sparse_bytes(600)

  heap.free(run)
  expect heap.allocate_zeroed(150).first_page == 101 and heap.stats().cleared_pages == 1
}

test "a move clears the written pages where its zeros go, even if it isn't a zeroed one" {
  var heap = heap_of(300, page_size: 4), run = sparse_run(edit heap)
  heap.free(filled(edit heap, 199, 9))
  (is_zeroed, cleared, size) = each((true, 149, 600), (false, 99, 400))
  expect resize(edit heap, edit run, 150, is_zeroed)
    == Placed { first_page: 101, copied: 1, cleared }
  expect heap.bytes(run)[..size] == sparse_bytes(size)
}
