// Drives regions that are too large for the plain model. A scan of the runs in any call would make
// this take hours.
import pagereturn { Allocator, Options, Run }

fn check(is_true: Bool, what: Str) {
  if not is_true { panic("expected that {what}") }
}

// Splits two million pages into as many runs as they can hold.
fn fragment_everything() {
  pages = 1 << 21
  var heap = Allocator.new(Options { pages, page_size: 8 })
  runs = List.filled_by(pages, _ => heap.allocate(1))
  for run in runs { heap.edit_bytes(run).fill(0xff) }
  for at in 0..pages by 2 { heap.free(runs[at]) }
  check(heap.tick(5s).overdue_pages == pages / 4 - 1024, "half of the freed pages are due")
  while heap.tick(0s).overdue_pages > 0 {}

  for _ in 0..pages {
    _ = heap.allocate(2) catch :out_of_memory { continue }
    panic("no two free pages touch")
  }

  for at in 1..pages by 2 {
    check(heap.bytes(runs[at]) == [0xff; 8], "live data survives")
    heap.free(runs[at])
  }

  whole = heap.allocate_zeroed(pages)
  check(heap.bytes(whole).all(byte => byte == 0), "the whole region is zeroed")
  check(heap.stats().cleared_pages == pages - pages / 4, "returned pages aren't cleared")
  check(heap.stats().page_faults == pages + pages / 4, "only returned pages fault")
}

// Makes one dirty run from two million ages, by freeing it from the back, and hands it out again.
fn free_backward(request: Int) {
  pages = 1 << 21
  var heap = Allocator.new(Options { pages, page_size: 1 })
  runs = List.filled_by(pages, _ => heap.allocate(1))
  for run in reverse runs { heap.free(run) }
  for at in 0..pages / request {
    check(heap.allocate(request).first_page == at * request, "the front is handed out")
  }

  check(heap.stats().page_faults == pages, "no page faults twice")
}

// Makes one dirty run from a million frees, just behind a growing run, and hands it out again in
// pieces of another size.
fn allocate_from_the_back() {
  pages = 3 << 20
  var heap = Allocator.new(Options { pages: 2 + pages, page_size: 1 })
  _ = heap.resize(heap.allocate(1), 2)
  runs = List.filled_by(pages / 3, _ => heap.allocate(3))
  for run in runs { heap.free(run) }
  for at in reverse 0..pages by 2 {
    check(heap.allocate(2).first_page == 2 + at, "the back is handed out")
  }

  check(heap.stats().page_faults == 2 + pages, "no page faults twice")
}

// Makes one dirty run of a million idle pages, with a million behind them that are too young to go.
fn pass_over_young_pages() {
  half = 1 << 20
  var heap = Allocator.new(Options { pages: 2 * half, page_size: 1 })
  runs = List.filled_by(2 * half, _ => heap.allocate(1))

  // A live page sets apart as many as the first tick returns, so that it leaves the long run whole.
  divider = heap.max_pages_per_tick
  for at, run in runs[..half] {
    if at != divider { heap.free(run) }
  }

  heap.tick(10s)
  for run in runs[half..] { heap.free(run) }
  while heap.tick(0s).overdue_pages > 0 {}

  for page in 0..2 * half {
    check((heap.page_state(page) == :dirty) == (page >= half), "just the idle pages go back")
  }
}

// Uses the last page of a region whose offsets don't fit in 32 bits.
fn reach_past_four_gibibytes() {
  pages = (1 << 20) + 1
  var heap = Allocator.new(Options { pages })
  front = heap.allocate_zeroed(pages - 1)
  last = heap.allocate(1)
  heap.edit_bytes(last).fill(7)
  heap.free(front)
  while heap.tick(10s).overdue_pages > 0 {}
  check(heap.stats().resident_bytes == 4096, "one page is resident")
  check(heap.bytes(last) == [7; 4096], "live data survives")
}

// Grows a run to a million pages and shrinks it again, a page at a time.
fn resize_by_single_pages() {
  pages = 1_000_000
  start = Clock.monotonic()
  var heap = Allocator.new(Options { pages, page_size: 1, max_pages_per_tick: pages })
  var run = heap.allocate(1)
  for size in 2..=pages {
    run = heap.resize_zeroed(run, size)
    check(run.first_page == 0, "it grows in place")
  }

  for size in reverse 1..pages {
    run = heap.resize(run, size)
    check(run.first_page == 0, "it shrinks in place")
  }

  stats = heap.stats()
  check(stats.page_faults == pages, "each page faults once")
  check(stats.copied_pages == 0 and stats.cleared_pages == 0, "nothing is copied or cleared")
  report = heap.tick(5s)
  check(report.allowed_dirty_pages == 500_000, "the curve keeps half, rounded up")
  check(report.pages_returned == 499_999, "the rest go back")
  check(Clock.monotonic() - start < 10s, "it takes under 10 seconds")
}

// Grows a buffer to 256 MiB a page at a time, with scratch pages held across every other resize.
fn grow_beside_scratch() {
  pages = 1 << 16
  var heap = Allocator.new(Options { pages: 8 * pages }), buffer = heap.allocate(1)
  for size in 2..=pages {
    scratch: Run? = if size % 2 == 0 { heap.allocate(4) } else { none }
    buffer = heap.resize(buffer, size)
    heap.edit_part(buffer, (size - 1) * 4096, size * 4096).fill(7)
    if scratch is some(run) { heap.free(run) }
    check(heap.stats().copied_pages <= 10 * size, "the copying is in proportion to the buffer")
  }

  check(heap.bytes(buffer)[4096..].all(byte => byte == 7), "the buffer keeps its bytes")
}

// Slides two million pages forward by one, when every other one is written.
fn slide_alternating_pages() {
  pages = 1 << 21
  var heap = Allocator.new(Options { pages: pages + 1, page_size: 1 })
  front = heap.allocate(1)
  run = heap.allocate(pages)
  for at in 0..pages by 2 { heap.edit_part(run, at, at + 1).fill(u8(1 + at % 255)) }
  expected = concat([heap.bytes(run), [0]])
  heap.free(front)

  check(heap.bytes(heap.resize_zeroed(run, pages + 1)) == expected, "the bytes survive a slide")
  check(heap.stats().copied_pages == pages / 2, "just the written pages are copied")
  check(heap.stats().cleared_pages == pages / 2, "just the written pages are cleared")
}

// Moves a run to offsets that don't fit in 32 bits.
fn move_past_four_gibibytes() {
  half = (1 << 20) + 1
  var heap = Allocator.new(Options { pages: 2 * half + 2 })
  run = heap.allocate(half)
  _ = heap.allocate(1)
  last = half * 4096 - 1
  heap.edit_part(run, last, last + 1).fill(7)

  moved = heap.resize_zeroed(run, half + 1)
  check(moved.first_page == half + 1 and heap.stats().copied_pages == 1, "one page is copied")
  check(heap.bytes(moved)[last - 1..last + 2] == [0, 7, 0], "the bytes survive a move")
}

// Takes a million idle runs down the curve, and changes the pace before every tick.
fn keep_changing_pace() {
  pages = 1 << 21
  var heap = Allocator.new(Options { pages, page_size: 1 })
  runs = List.filled_by(pages, _ => heap.allocate(1))
  for run in runs { heap.edit_bytes(run).fill(7) }
  for at in 0..pages by 2 { heap.free(runs[at]) }

  // Three ticks make a round, which is a 100,000th of the curve.
  rounds = 100_000
  for round in 1..=rounds {
    for time in [3s, 21s, 30_000 * 365 * 24h] {
      heap.set_decay_time(time)
      report = heap.tick(time / (3 * rounds))
      if round < rounds {
        check(report.allowed_dirty_pages > 0, "the curve doesn't end early")
      }
    }

    if round == rounds / 2 {
      check(heap.tick(0s).allowed_dirty_pages == pages / 4, "half may stay, halfway down")
    }
  }

  check(heap.stats().dirty_pages == 0, "the curve ends on time")
  for at in 1..pages by 2 { check(heap.bytes(runs[at]) == [7], "live data survives") }
}

fn main() {
  fragment_everything()
  for request in [1, 1 << 21] { free_backward(request) }
  allocate_from_the_back()
  pass_over_young_pages()
  reach_past_four_gibibytes()
  resize_by_single_pages()
  grow_beside_scratch()
  slide_alternating_pages()
  move_past_four_gibibytes()
  keep_changing_pace()
}
