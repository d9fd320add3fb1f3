// Checks what a service would notice, without the package's idea of a page's age.
import pagereturn { Allocator, Options }
import random

const pages = 600
const ticks_per_decay = 50

// Returns a heap whose spike has just ended. A few of its runs are still live.
fn heap_with_scattered_frees(edit rng: random.Rng) -> Allocator {
  var heap = Allocator.new(Options { pages, page_size: 1, decay_time: ticks_per_decay * 1s })
  var runs = List.filled_by(30, _ => heap.allocate(1 + rng.below(12)))
  rng.shuffle(edit runs)
  for run in runs[rng.below(8)..] { heap.free(run) }
  heap
}

test "pages that a steady service doesn't use go back, whatever it uses beside them" (seed: u32) {
  var rng = random.new(seed)
  var heap = heap_with_scattered_frees(edit rng)
  var last_used = List.filled(pages, 0)
  sizes = List.filled_by(1 + rng.below(4), _ => 1 + rng.below(if rng.chance(0.5) { 3 } else { 60 }))
  for now in 1..=4 * ticks_per_decay {
    var buffers = sizes.map(size => heap.allocate(size))
    rng.shuffle(edit buffers)
    for buffer in buffers {
      last_used[buffer.first_page..buffer.first_page + buffer.pages].fill(now)
      heap.free(buffer)
    }

    heap.tick(1s)
  }

  // The curve counts pages and doesn't follow each one, so one decay time isn't always enough.
  for page, time in last_used {
    if time <= 2 * ticks_per_decay { expect heap.page_state(page) != :dirty }
  }
}
