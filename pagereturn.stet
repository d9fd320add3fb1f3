// Hands out runs of pages from a byte region, and gives idle ones back to a simulated operating
// system along a decay curve.
//
// Each page is live (allocated), dirty (free, but still resident) or returned (free, not resident,
// and reading as zero). Every page starts out returned.

pub module

import ./src/dirty_runs { DirtyRuns }
import ./src/region { Region }
import ./src/run_set { RunSet }
import ./src/span { Pages, Span, max_pages }

// A list can't be any longer.
const max_region_bytes = 1 << 48

pub data Options {
  pages: Int,
  page_size: Int = 4096,  // In bytes.
}

pub table InvalidOptions | message: Str {
  pages                  | "a region has from 1 to 2^32 - 1 pages"
  page_size              | "a page has at least 1 byte, and a region at most 2^48"
}

InvalidOptions is Shown {
  fn text(self) -> Text { @message }
}

pub table AllocateError | message: Str {
  invalid_size          | "a run has at least 1 page"
  out_of_memory         | "no stretch of free pages is long enough"
}

AllocateError is Shown {
  fn text(self) -> Text { @message }
}

pub table RunError | message: Str {
  not_live         | "the run was freed, or came from another allocator"
  out_of_bounds    | "the bytes aren't inside the run"
}

RunError is Shown {
  fn text(self) -> Text { @message }
}

// Refers to allocated pages. Once they're freed, it and all its copies are refused, even if the
// same pages are handed out again. Use it only with the allocator that it came from.
pub type Run { pub readonly first_page: u32, pub readonly pages: u32, serial: Int }

Run is Equal

fn Run.span(self) -> Span { Span { first: @first_page, pages: @pages } }

pub data Stats {
  live_pages: Int,
  dirty_pages: Int,
  returned_pages: Int,
  resident_bytes: Int,  // The live and dirty pages.
  page_faults: Int,     // The returned pages that have been handed out, in total.
  cleared_pages: Int,   // The pages that `allocate_zeroed` has had to clear, in total.
}

// What's kept about a live run. It has no pages where no live run starts.
type Owner { pages: u32 = 0, serial: Int = 0 }

// It's unique so that a whole region is never copied by accident.
pub unique type Allocator {
  pub readonly pages: u32,
  region: Region,
  owners: List<Owner>,  // By first page.
  free_runs: RunSet,    // The dirty and the returned pages together.
  dirty: DirtyRuns,
  allocations: Int = 0,
  page_faults: Int = 0,
  cleared_pages: Int = 0,
}

pub fn Allocator.new(options: Options) -> Allocator fails InvalidOptions {
  Options { pages, page_size } = options
  if not 1 <= pages <= max_pages { fail :pages }
  if not 1 <= page_size <= max_region_bytes / pages { fail :page_size }

  var free_runs = RunSet.new(pages)
  free_runs.add(Span { first: 0, pages })
  Allocator {
    pages: u32(pages),
    region: Region.new(pages, page_size),
    owners: List.filled(pages, Owner {}),
    free_runs,
    dirty: DirtyRuns.new(pages),
  }
}

pub fn Allocator.page_size(self) -> Int { @region.page_size }

// Hands out the front of the shortest dirty run that fits, or failing that, of the shortest free
// stretch that does. The pages may still hold what an earlier run left in them.
pub fn Allocator.allocate(edit self, pages: Int) -> Run fails AllocateError {
  if pages < 1 { fail :invalid_size }
  if pages > @pages { fail :out_of_memory }

  taken = @take_dirty(pages) else @take_free(pages) else fail :out_of_memory
  @allocations += 1
  @owners[taken.first] = Owner { pages: u32(pages), serial: @allocations }
  Run { first_page: u32(taken.first), pages: u32(pages), serial: @allocations }
}

// Chooses pages as `allocate` does, and clears those that aren't known to be zero.
pub fn Allocator.allocate_zeroed(edit self, pages: Int) -> Run fails AllocateError {
  run = @allocate(pages)
  @cleared_pages += @region.zero(run.span())
  run
}

fn Allocator.take_dirty(edit self, pages: Pages) -> Span? {
  taken = try @dirty.take_best_fit(pages)
  @free_runs.remove(taken, @free_runs.run_around(taken.first))
  taken
}

fn Allocator.take_free(edit self, pages: Pages) -> Span? {
  stretch = try @free_runs.best_fit(pages)
  taken = Span { first: stretch.first, pages }
  @free_runs.remove(taken, stretch)

  @page_faults += pages - @dirty.take_within(taken)
  taken
}

// Makes a run's pages dirty. They stay resident until a tick returns them.
pub fn Allocator.free(edit self, run: Run) fails RunError {
  if not @is_live(run) { fail :not_live }

  @owners[run.first_page] = Owner {}
  @free_runs.add(run.span())
  @dirty.add(run.span())
}

pub fn Allocator.is_live(self, run: Run) -> Bool {
  @owners.get(run.first_page) is some(owner)
    and owner.serial == run.serial
    and owner.pages == run.pages
}

pub fn Allocator.bytes(self, run: Run) -> [u8] fails RunError {
  if not @is_live(run) { fail :not_live }
  @region.read(run.span())
}

// Lends all of a run's bytes for writing, so none of its pages is known to be zero any longer.
pub fn Allocator.edit_bytes(edit self, run: Run) -> edit [u8] fails RunError {
  if not @is_live(run) { fail :not_live }
  @region.lend(run.span().first * @region.page_size, run.span().end() * @region.page_size)
}

// Lends a run's bytes `from..to` for writing. Its other pages stay known to be zero, if they were.
pub fn Allocator.edit_part(edit self, run: Run, from: Int, to: Int) -> edit [u8] fails RunError {
  size = @bytes(run).size
  if not 0 <= from <= to <= size { fail :out_of_bounds }
  start = run.span().first * @region.page_size
  @region.lend(start + from, start + to)
}

pub fn Allocator.stats(self) -> Stats {
  live_pages = Int(@pages) - @free_runs.pages
  Stats {
    live_pages,
    dirty_pages: @dirty.pages(),
    returned_pages: @free_runs.pages - @dirty.pages(),
    resident_bytes: (live_pages + @dirty.pages()) * @region.page_size,
    page_faults: @page_faults,
    cleared_pages: @cleared_pages,
  }
}
