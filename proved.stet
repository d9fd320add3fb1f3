// This file is only here for its proofs, and the package's users can't import it.
//
// A function that lends bytes can't have claims, so they're on these, which write to what it lends.
import ./pagereturn { Allocator, Run }

pub fn write_all(edit heap: Allocator, run: Run, contents: [u8]) {
  claim fails == not (old heap).is_live(run)
  claim if fails { identical(heap, old heap) }

  heap.edit_bytes(run).copy_from(contents)
}

pub fn write_part(edit heap: Allocator, run: Run, from: Int, to: Int, contents: [u8]) {
  claim succeeds == ((old heap).is_live(run) and 0 <= from <= to <= run.pages * heap.page_size())
  claim if fails { identical(heap, old heap) }

  heap.edit_part(run, from, to).copy_from(contents)
}
