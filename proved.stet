// This file is only here for its proofs, and the package's users can't import it.
//
// A function that lends bytes can't have claims, so they're on these, which write to what it lends.
import ./pagereturn { Allocator, Options, Run }

pub fn write_all(edit heap: Allocator, run: Run, contents: [u8]) {
  claim fails == not (old heap).is_live(run)
  claim if fails { fails :not_live }
  claim if fails { identical(heap, old heap) }
  claim heap.has_same_books(old heap)
  claim if succeeds { heap.bytes(run) == contents }
  claim every other: Run {
    if other != run and (old heap).is_live(other) { heap.keeps(old heap, other) }
  }

  claim every page: Int {
    heap.is_written(page) == ((old heap).is_written(page) or succeeds and run.has(page))
  }

  heap.edit_bytes(run).copy_from(contents)
}

pub fn write_part(edit heap: Allocator, run: Run, from: Int, to: Int, contents: [u8]) {
  claim succeeds == ((old heap).is_live(run) and 0 <= from <= to <= run.pages * heap.page_size())
  claim (fails :not_live) == not (old heap).is_live(run)
  claim if fails { identical(heap, old heap) }
  claim heap.has_same_books(old heap)
  claim if succeeds {
    heap.bytes(run) == (old heap).bytes(run)[..from] + contents + (old heap).bytes(run)[to..]
  }

  claim every other: Run {
    if other != run and (old heap).is_live(other) { heap.keeps(old heap, other) }
  }

  claim if succeeds {
    every page: Int {
      spec start = (page - run.first_page) * heap.page_size()
      heap.is_written(page)
        == ((old heap).is_written(page) or max(from, start) < min(to, start + heap.page_size()))
    }
  }

  heap.edit_part(run, from, to).copy_from(contents)
}

pub type Call =
  | allocate(Int)
  | allocate_zeroed(Int)
  | resize(Run, Int)
  | resize_zeroed(Run, Int)
  | free(Run)
  | write_all(Run, List<u8>)
  | write_part(Run, Int, Int, List<u8>)
  | tick(Duration)
  | set_decay_time(Duration)

fn Call.changes(self, run: Run) -> Bool {
  match self {
    :free(other) | :write_all(other, _) | :write_part(other, _, _, _) => other == run
    :resize(other, _) | :resize_zeroed(other, _) => other == run
    :allocate(_) | :allocate_zeroed(_) | :tick(_) | :set_decay_time(_) => false
  }
}

fn make_call(edit heap: Allocator, call: Call) {
  match call {
    :allocate(pages) => _ = heap.allocate(pages)
    :allocate_zeroed(pages) => _ = heap.allocate_zeroed(pages)
    :resize(run, pages) => _ = heap.resize(run, pages)
    :resize_zeroed(run, pages) => _ = heap.resize_zeroed(run, pages)
    :free(run) => heap.free(run)
    :write_all(run, contents) => write_all(edit heap, run, contents)
    :write_part(run, from, to, contents) => write_part(edit heap, run, from, to, contents)
    :tick(elapsed) => heap.tick(elapsed)
    :set_decay_time(time) => heap.set_decay_time(time)
  }
}

// Whatever else the allocator is asked to do, and with whatever other runs, mine stays as I left
// it.
pub fn live_data_survives(edit heap: Allocator, mine: Run, calls: [Call]) {
  require heap.is_live(mine)
  claim heap.is_live(mine) and heap.bytes(mine) == (old heap).bytes(mine)
  claim heap.page_size() == (old heap).page_size()
  claim every page: Int {
    if mine.has(page) { not heap.is_free(page) }
  }

  for call in calls {
    invariant heap.keeps(old heap, mine)

    if not call.changes(mine) {
      make_call(edit heap, call) catch _ {}
    }
  }
}

pub fn a_freed_run_never_comes_back(edit heap: Allocator, run: Run, calls: [Call]) {
  claim if succeeds { not heap.is_live(run) }

  heap.free(run)
  for call in calls {
    invariant heap.has_expired(run)

    make_call(edit heap, call) catch _ {}
  }
}

fn resize(edit heap: Allocator, run: Run, pages: Int, is_zeroed: Bool) -> Run {
  if is_zeroed { heap.resize_zeroed(run, pages) } else { heap.resize(run, pages) }
}

// The calls may include a resize back to its size.
pub fn a_resized_run_never_comes_back(
  edit heap: Allocator,
  run: Run,
  pages: Int,
  is_zeroed: Bool,
  calls: [Call],
) {
  claim if succeeds and pages != run.pages { not heap.is_live(run) }

  _ = resize(edit heap, run, pages, is_zeroed)
  for call in calls {
    invariant pages == run.pages or heap.has_expired(run)

    make_call(edit heap, call) catch _ {}
  }
}

pub data Resize { pages: Int, is_zeroed: Bool, calls_before: List<Call> }

// However often my buffer is resized or refused, and whatever else goes on, the pages that it has
// had all along stay as I left them.
pub fn a_buffer_keeps_its_front(
  edit heap: Allocator,
  first: Run,
  kept_pages: Size,
  resizes: [Resize],
) -> Run {
  require heap.is_live(first), kept_pages <= first.pages
  require every step in resizes { step.pages >= kept_pages }

  spec kept = kept_pages * (old heap).page_size()
  claim succeeds and heap.is_live(result) and result.pages >= kept_pages
  claim heap.bytes(result)[..kept] == (old heap).bytes(first)[..kept]

  var buffer = first
  for step in resizes {
    // Each resize hands the bytes on to the next run, and a refusal leaves them in this one.
    invariant heap.is_live(buffer)
      and buffer.pages >= kept_pages
      and heap.page_size() == (old heap).page_size()
    invariant heap.bytes(buffer)[..kept] == (old heap).bytes(first)[..kept]

    live_data_survives(edit heap, buffer, step.calls_before)
    buffer = resize(edit heap, buffer, step.pages, step.is_zeroed) catch _ { continue }
  }

  buffer
}

// Makes an allocator, and puts it through any calls.
fn used_allocator(options: Options, calls: [Call]) -> Allocator {
  claim if succeeds { result.has_id(options.id) }

  var heap = Allocator.new(options)
  for call in calls {
    make_call(edit heap, call) catch _ {}
  }

  heap
}

// Whatever two allocators with different ids have done, no run is live in both. Each call's own
// claims say that it refuses a run that isn't live, and changes nothing.
pub fn is_live_in_both(
  ours: Options,
  our_calls: [Call],
  theirs: Options,
  their_calls: [Call],
  run: Run,
) -> Bool {
  claim if succeeds and ours.id != theirs.id { not result }

  used_allocator(ours, our_calls).is_live(run) and used_allocator(theirs, their_calls).is_live(run)
}

// Freeing a run makes no other page younger, wherever it lies. Otherwise a queue that's draining
// could keep idle pages resident for as long as it lasts.
pub fn a_freed_run_shelters_no_page(edit heap: Allocator, run: Run) {
  claim if succeeds {
    every page: Int {
      if (old heap).is_dirty(page) {
        heap.freed_at(page) == (old heap).freed_at(page)
          and heap.freed_at(page) < heap.freed_at(run.first_page)
      }
    }
  }

  heap.free(run)
}

// Using a buffer makes no other page younger. Otherwise one that's used over and over could keep
// idle pages resident for good.
pub fn a_busy_buffer_shelters_no_page(edit heap: Allocator, pages: Int) -> Run {
  claim if succeeds {
    every page: Int {
      if heap.is_dirty(page) and not result.has(page) {
        heap.freed_at(page) == (old heap).freed_at(page)
          and heap.freed_at(page) < heap.freed_at(result.first_page)
      }
    }
  }

  buffer = heap.allocate(pages)
  heap.free(buffer)
  buffer
}

// Nor does resizing a buffer, whatever it gains or gives up.
pub fn a_resized_run_shelters_no_page(edit heap: Allocator, run: Run, pages: Int, is_zeroed: Bool) {
  claim every page: Int {
    if heap.is_dirty(page) and (old heap).is_dirty(page) {
      heap.freed_at(page) == (old heap).freed_at(page)
    }
  }

  _ = resize(edit heap, run, pages, is_zeroed)
}

// Whatever times I set, no idle page gets older or younger until time passes. Otherwise a service
// that set the time from each memory reading could lose its pages early, or keep them for good.
pub fn setting_the_time_ages_no_page(edit heap: Allocator, times: [Duration], last: Duration) {
  proved require last > 0s
  claim succeeds
  claim every page: Int {
    if heap.is_dirty(page) { heap.age(page) == (old heap).age(page) }
  }

  for time in times {
    heap.set_decay_time(time) catch _ {}
  }

  heap.set_decay_time(last)
  heap.tick(0s)
}

// If it's left alone, ticks of a whole decay time go on until every idle page has gone back.
pub fn all_idle_memory_goes_back(edit heap: Allocator, elapsed: Duration) {
  proved require elapsed >= heap.decay_time()
  claim terminates
  claim succeeds and heap.count_dirty() == 0

  while heap.tick(elapsed).overdue_pages > 0 {
    invariant elapsed >= heap.decay_time()
    decreases heap.count_dirty()
  }
}

pub proof fn live_runs_never_overlap(heap: Allocator, a: Run, b: Run, page: Int) {
  require heap.is_live(a), heap.is_live(b), a != b
  claim not (a.has(page) and b.has(page))
}

pub fn lending_never_panics(edit heap: Allocator, run: Run, from: Int, to: Int) {
  claim never panics

  heap.edit_bytes(run).fill(1) catch _ {}
  heap.edit_part(run, from, to).fill(2)
}
