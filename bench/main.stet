// Times the allocator on small and large regions. Build it first, since a plain run isn't
// optimized.
import pagereturn { Allocator, Options, Run }
import random

const rounds = 5_000_000

fn print_time(name: Str, start: MonotonicTime, count: Int, unit: Str) {
  nanoseconds = F64((Clock.monotonic() - start).micros()) * 1000.0 / F64(count)
  Console.print("{name.pad_end(44)}{nanoseconds.to_fixed(1).pad_start(10)} ns {unit}")
}

fn reuse_one_run() {
  var heap = Allocator.new(Options { pages: 1 << 20 })
  start = Clock.monotonic()
  for _ in 0..rounds { heap.free(heap.allocate(4)) }
  print_time("one run, over and over", start, rounds, "a free and an allocation")
}

// Keeps the region about half full of runs of 1 to 16 pages, and replaces them in random order.
fn churn(pages: Int) {
  var heap = Allocator.new(Options { pages }), rng = random.new(1)
  var runs = List<Run>()
  for _ in 0..pages / 17 { runs.push(heap.allocate(1 + rng.below(16))) }

  start = Clock.monotonic()
  for round in 0..rounds {
    edit run = runs[rng.below(runs.size)]
    heap.free(run)
    run = heap.allocate(1 + rng.below(16))
    if round % 1000 == 0 { heap.tick(10ms) }
  }

  print_time("random churn in {pages} pages", start, rounds, "a free and an allocation")
}

fn resize_in_place() {
  pages = 1 << 20
  var heap = Allocator.new(Options { pages }), run = heap.allocate(1)
  start = Clock.monotonic()
  for size in 2..=pages { run = heap.resize(run, size) }
  for size in reverse 1..pages { run = heap.resize(run, size) }
  print_time("a page at a time, to {pages} and back", start, 2 * (pages - 1), "a resize")
}

// A tick's worst case: every page that it returns is a run of its own, and has to be wiped.
fn return_scattered_pages() {
  pages = 1 << 18
  var heap = Allocator.new(Options { pages })
  runs = List.filled_by(pages, _ => heap.allocate(1))
  for at in 0..pages by 2 {
    heap.edit_bytes(runs[at]).fill(1)
    heap.free(runs[at])
  }

  var start = Clock.monotonic(), ticks = 1
  while heap.tick(10s).overdue_pages > 0 { ticks += 1 }
  print_time("returning {heap.max_pages_per_tick} scattered, written pages", start, ticks, "a tick")

  start = Clock.monotonic()
  for _ in 0..100_000 { heap.tick(10ms) }
  print_time("nothing to return", start, 100_000, "a tick")
}

fn change_pace() {
  var heap = Allocator.new(Options { pages: 1 << 20 })
  heap.free(heap.allocate(1 << 20))
  heap.tick(1ms)
  start = Clock.monotonic()
  for round in 0..rounds { heap.set_decay_time(1s + round * 1us) }
  print_time("changing the decay time, to {heap.decay_time()}", start, rounds, "a change")
}

fn main() {
  reuse_one_run()
  for pages in [1 << 14, 1 << 20, 1 << 22] { churn(pages) }
  resize_in_place()
  return_scattered_pages()
  change_pace()
}
