// This file is only here for its proofs, and the package's users can't import it.
//
// A function that lends bytes can't have claims, so they're on these, which write to what it lends.
import ./pagereturn { Allocator, Run }

pub fn write_all(edit heap: Allocator, run: Run, contents: [u8]) {
  claim fails == not (old heap).is_live(run)
  claim if fails { identical(heap, old heap) }
  claim heap.has_same_books(old heap)
  claim if succeeds { heap.bytes(run) == contents }
  claim every other: Run {
    if other != run and (old heap).is_live(other) { heap.keeps(old heap, other) }
  }

  claim every page: Int {
    heap.is_written(page) == ((old heap).is_written(page) or succeeds and run.has(page))
  }

  heap.edit_bytes(run).copy_from(contents)
}

pub fn write_part(edit heap: Allocator, run: Run, from: Int, to: Int, contents: [u8]) {
  claim succeeds == ((old heap).is_live(run) and 0 <= from <= to <= run.pages * heap.page_size())
  claim if fails { identical(heap, old heap) }
  claim heap.has_same_books(old heap)
  claim if succeeds {
    heap.bytes(run) == (old heap).bytes(run)[..from] + contents + (old heap).bytes(run)[to..]
  }

  claim every other: Run {
    if other != run and (old heap).is_live(other) { heap.keeps(old heap, other) }
  }

  claim if succeeds {
    every page: Int {
      spec start = (page - run.first_page) * heap.page_size()
      heap.is_written(page)
        == ((old heap).is_written(page) or max(from, start) < min(to, start + heap.page_size()))
    }
  }

  heap.edit_part(run, from, to).copy_from(contents)
}

pub type Call =
  | allocate(Int)
  | allocate_zeroed(Int)
  | free(Run)
  | write_all(Run, List<u8>)
  | write_part(Run, Int, Int, List<u8>)
  | tick(Duration)

// Whatever else the allocator is asked to do, and with whatever other runs, mine stays as I left
// it.
pub fn live_data_survives(edit heap: Allocator, mine: Run, calls: [Call]) {
  require heap.is_live(mine)
  claim heap.is_live(mine) and heap.bytes(mine) == (old heap).bytes(mine)
  claim every page: Int {
    if mine.has(page) { not heap.is_free(page) }
  }

  for call in calls {
    invariant heap.keeps(old heap, mine)

    {
      match call {
        :allocate(pages) => _ = heap.allocate(pages)
        :allocate_zeroed(pages) => _ = heap.allocate_zeroed(pages)
        :free(run) => if run != mine { heap.free(run) }
        :write_all(run, contents) => if run != mine { write_all(edit heap, run, contents) }
        :write_part(run, from, to, contents) => if run != mine {
          write_part(edit heap, run, from, to, contents)
        }
        :tick(elapsed) => heap.tick(elapsed)
      }
    } catch _ {}
  }
}

pub proof fn live_runs_never_overlap(heap: Allocator, a: Run, b: Run, page: Int) {
  require heap.is_live(a), heap.is_live(b), a != b
  claim not (a.has(page) and b.has(page))
}
