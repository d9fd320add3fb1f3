// Checks that allocations keep out of a growing run's way.
import pagereturn { Allocator, Run }
import random
import ./helpers { allocate_without_faults, dirty_pages, heap_of }

fn byte_for(page: Int) -> u8 { u8(1 + page % 255) }

// Adds a page to a buffer, and writes it.
fn grow(edit heap: Allocator, edit buffer: Run) {
  page = Int(buffer.pages)
  buffer = heap.resize(buffer, page + 1)
  heap.edit_part(buffer, page, page + 1).fill(byte_for(page))
}

// Returns a run of 2 at page 0 and a run of 1 at page 12, with dirty pages between them.
fn around_a_hole(edit heap: Allocator) -> (Run, Run) {
  runs = [2, 10, 1, 1].map(pages => heap.allocate(pages))
  heap.free(runs[1])
  (runs[0], runs[2])
}

test "an allocation takes the front of a hole behind a run that never grew" {
  var heap = heap_of(30)
  _ = around_a_hole(edit heap)
  expect heap.allocate(3).first_page == 2
}

test "an allocation takes the back behind a growing run, even after resizes that changed nothing" {
  var heap = heap_of(30)
  run = heap.resize(around_a_hole(edit heap).0, 4)
  if each(false, true) { expect heap.resize(run, 4) == run }
  if each(false, true) { expect heap.resize(run, 99) fails :out_of_memory }

  faults = heap.stats().page_faults
  scratch = if each(false, true) { heap.allocate_zeroed(3) } else { heap.allocate(3) }
  expect scratch.first_page == 9 and heap.stats().page_faults == faults
}

test "a run stops growing when it shrinks" {
  var heap = heap_of(30)
  run = heap.resize(around_a_hole(edit heap).0, 4)
  _ = heap.resize(run, 3)
  expect heap.allocate(3).first_page == 3
}

test "a run stops growing when it's freed, and the next run to get its pages isn't growing" {
  var heap = heap_of(30)
  heap.free(heap.resize(around_a_hole(edit heap).0, 4))
  pages = each(3, 4)
  expect heap.allocate(pages).first_page == 0
  expect heap.allocate(3).first_page == pages
}

test "an allocation takes the front of a stretch that isn't just behind the growing run" {
  var heap = heap_of(30)
  _ = heap.resize(around_a_hole(edit heap).0, 4)
  expect heap.allocate(9).first_page == 14
}

test "a run that moves goes to the front, even behind a growing run" {
  var heap = heap_of(30)
  (first, second) = around_a_hole(edit heap)
  _ = heap.resize(first, 4)
  expect heap.resize(second, 3).first_page == 4
}

test "a run that moves as it grows is growing in its new place, until it shrinks" {
  var heap = heap_of(30)
  first = heap.allocate(2)
  _ = heap.allocate(1)
  moved = heap.resize_zeroed(first, 4)
  expect moved.first_page == 3
  expect heap.allocate(3).first_page == 27
  expect allocate_without_faults(edit heap, 1).first_page == 0

  _ = heap.resize(moved, 3)
  faults = heap.stats().page_faults
  expect heap.allocate(2).first_page == 6 and heap.stats().page_faults == faults + 1
}

test "the back of a free stretch can begin inside a dirty run" {
  var heap = heap_of(12)
  run = heap.allocate(2)
  other = heap.allocate(6)
  heap.edit_bytes(other).fill(9)
  heap.free(other)
  _ = heap.resize(run, 4)

  faults = heap.stats().page_faults
  zeroed = heap.allocate_zeroed(6)
  expect zeroed.first_page == 6 and heap.bytes(zeroed) == [0; 6]
  expect heap.stats().page_faults == faults + 4 and heap.stats().cleared_pages == 2
  expect dirty_pages(heap) == [4, 5]
}

test "a buffer that grows beside scratch pages is seldom copied" {
  has_ticks = each(false, true)
  var heap = heap_of(131_072), buffer = heap.allocate(1), moves = 0
  heap.edit_bytes(buffer).fill(byte_for(0))
  for size in 2..=16_384 {
    was_at = buffer.first_page
    scratch: Run? = if size % 2 == 0 { heap.allocate(4) } else { none }
    grow(edit heap, edit buffer)
    if scratch is some(run) { heap.free(run) }
    if has_ticks { heap.tick(1ms) }
    if buffer.first_page != was_at { moves += 1 }
  }

  expect heap.bytes(buffer) == List.filled_by(16_384, byte_for)
  stats = heap.stats()
  if has_ticks {
    expect stats.copied_pages <= 163_840
  } else {
    expect (moves, stats.copied_pages, stats.page_faults) == (27, 49_134, 32_771)
  }
}

test "a growing buffer's copying is in proportion to its size, despite scratch pages" (seed: u32) {
  size = 1000
  var rng = random.new(seed), heap = heap_of(8 * size), buffer = heap.allocate(1)
  heap.edit_bytes(buffer).fill(byte_for(0))
  scratch_pages = 1 + rng.below(8)
  chance = [0.1, 0.5, 0.9][rng.below(3)]
  var scratch: Run? = none
  while buffer.pages < size {
    if scratch is none and rng.chance(chance) {
      scratch = if rng.chance(0.5) {
        heap.allocate(scratch_pages)
      } else {
        heap.allocate_zeroed(scratch_pages)
      }
    }

    grow(edit heap, edit buffer)
    if rng.chance(0.7) and scratch.take() is some(run) { heap.free(run) }
  }

  expect heap.bytes(buffer) == List.filled_by(size, byte_for)
  expect heap.stats().copied_pages <= 10 * size
}
