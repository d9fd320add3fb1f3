// Checks that allocations keep out of a growing run's way.
import pagereturn { Allocator, Options, Run }
import random

fn heap_of(pages: Int) -> Allocator { Allocator.new(Options { pages, page_size: 1 }) }

fn byte_for(page: Int) -> u8 { u8(1 + page % 255) }

// Adds a page to a buffer, and writes it.
fn grow(edit heap: Allocator, edit buffer: Run) {
  page = Int(buffer.pages)
  buffer = heap.resize(buffer, page + 1)
  heap.edit_part(buffer, page, page + 1).fill(byte_for(page))
}

test "a buffer that grows beside scratch pages is seldom copied" {
  has_ticks = each(false, true)
  var heap = heap_of(131_072), buffer = heap.allocate(1), moves = 0
  heap.edit_bytes(buffer).fill(byte_for(0))
  for size in 2..=16_384 {
    was_at = buffer.first_page
    scratch: Run? = if size % 2 == 0 { heap.allocate(4) } else { none }
    grow(edit heap, edit buffer)
    if scratch is some(run) { heap.free(run) }
    if has_ticks { heap.tick(1ms) }
    if buffer.first_page != was_at { moves += 1 }
  }

  expect heap.bytes(buffer) == List.filled_by(16_384, byte_for)
  stats = heap.stats()
  if has_ticks {
    expect stats.copied_pages <= 163_840
  } else {
    expect (moves, stats.copied_pages, stats.page_faults) == (27, 49_134, 32_771)
  }
}

test "the copying is in proportion to the buffer, whenever scratch pages are held" (seed: u32) {
  size = 1000
  var rng = random.new(seed), heap = heap_of(8 * size), buffer = heap.allocate(1)
  heap.edit_bytes(buffer).fill(byte_for(0))
  scratch_pages = 1 + rng.below(8)
  chance = [0.1, 0.5, 0.9][rng.below(3)]
  var scratch: Run? = none
  while buffer.pages < size {
    if scratch is none and rng.chance(chance) {
      scratch = if rng.chance(0.5) {
        heap.allocate(scratch_pages)
      } else {
        heap.allocate_zeroed(scratch_pages)
      }
    }

    grow(edit heap, edit buffer)
    if rng.chance(0.7) and scratch.take() is some(run) { heap.free(run) }
  }

  expect heap.bytes(buffer) == List.filled_by(size, byte_for)
  expect heap.stats().copied_pages <= 10 * size
}
