// Hands out runs of pages from a byte region, and gives idle ones back to a simulated operating
// system along a decay curve.
//
// Each page is live (allocated), dirty (free, but still resident) or returned (free, not resident,
// and reading as zero). Every page starts out returned.

pub module

part resize, words, proofs/allocator

import ./src/decay { Decay }
import ./src/dirty_runs { DirtyRuns }
import ./src/number_set { NumberSet }
import ./src/placement
import ./src/promised
import ./src/region { Region }
import ./src/return_order
import ./src/run_set { RunSet }
import ./src/span { Pages, Span, max_pages }
import ./src/step_clock { StepClock }

// A list can't be any longer.
const max_region_bytes = 1 << 48

pub data Options {
  pages: Int,
  page_size: Int = 4096,  // In bytes.
  decay_time: Duration = 10s,  // How long the curve takes to go from keeping all to keeping none.
  max_pages_per_tick: Int = 1024,  // The most that one tick returns.
  id: Int = 0,  // Give each allocator its own, so that they refuse each other's runs.
}

pub table InvalidOptions | message: Str {
  pages                  | "a region has from 1 to 2^32 - 1 pages"
  page_size              | "a page has at least 1 byte, and a region at most 2^48"
  decay_time             | "the decay time can't be negative"
  max_pages_per_tick     | "a tick has to be able to return at least 1 page"
}

InvalidOptions is Shown {
  fn text(self) -> Text { @message }
}

pub table AllocateError | message: Str {
  invalid_size          | "a run has at least 1 page"
  out_of_memory         | "no stretch of free pages is long enough"
}

AllocateError is Shown {
  fn text(self) -> Text { @message }
}

pub table RunError | message: Str {
  not_live         | "the run was freed or resized, or came from another allocator"
  out_of_bounds    | "the bytes aren't inside the run"
}

RunError is Shown {
  fn text(self) -> Text { @message }
}

pub data NegativeTime {}

NegativeTime is Shown {
  fn text(self) -> Text { "the clock can't go back" }
}

// Refers to allocated pages. Once it's freed or changes size, it and all its copies are refused,
// even if the same pages are handed out again. An allocator with another id always refuses it.
pub type Run {
  pub readonly first_page: u32,
  pub readonly pages: u32,
  serial: Int,
  allocator_id: Int,
} where pages >= 1

Run is Equal

fn Run.span(self) -> Span { Span { first: @first_page, pages: @pages } }

pub data Stats {
  live_pages: Int,
  dirty_pages: Int,
  returned_pages: Int,
  resident_bytes: Int,    // The live and dirty pages.
  page_faults: Int,       // The returned pages that have been handed out, in total.
  cleared_pages: Int,     // The pages that allocating and resizing have had to clear, in total.
  copied_pages: Int = 0,  // The pages that resizing has had to copy, in total.
}

pub data TickReport {
  resident_bytes: Int,       // After this tick.
  page_faults: Int,          // Since the last tick.
  pages_returned: Int,       // By this tick.
  allowed_dirty_pages: Int,  // What the curve lets stay.
  overdue_pages: Int,        // Dirty pages beyond that, which the limit has left for later ticks.
}

pub type PageState = live | dirty | returned

// What's kept about a live run. It has no pages where no live run starts.
type Owner { pages: u32 = 0, serial: Int = 0 }

// It's unique so that a whole region is never copied by accident.
pub unique type Allocator {
  pub readonly pages: u32,
  pub readonly max_pages_per_tick: Int,
  id: Int,
  region: Region,
  owners: List<Owner>,  // By first page.
  growing: NumberSet,   // The last page of each live run whose last change of size made it larger.
  free_runs: RunSet,    // The dirty and the returned pages together.
  dirty: DirtyRuns,
  decay: Decay,
  allocations: Int = 0,
  page_faults: Int = 0,
  reported_faults: Int = 0,
  cleared_pages: Int = 0,
  copied_pages: Int = 0,
} where max_pages_per_tick >= 1
  claim @has_tables_for_every_page()
  claim @owns_only_live_pages()
  claim @marks_only_last_pages()
  claim @has_wiped_returned_pages()
  claim @dirty.was_freed_by(@decay.step())
  claim @dirty.is_counted_by(@decay)
  claim @dirty.is_sheltered_only_by_own_spike(@decay)
  claim 0 <= @reported_faults <= @page_faults
  claim every owner in @owners { owner.pages == 0 or owner.serial <= @allocations }
  // The rest compare the allocator before and after a call. They all let off `edit_bytes` and
  // `edit_part`, since a method that lends bytes can't have claims. proved.stet calls those two and
  // writes to what they lend, and proves that nothing changes but those bytes and what's known of
  // them.
  claim every pub method except [edit_bytes, edit_part] { @has_same_options(old self) }
  claim every pub method except [edit_bytes, edit_part] {
    every run: Run {
      if (old self).has_expired(run) { @has_expired(run) }
    }
  }
  // Only freeing a run, resizing it or writing to it can change it. Each of those calls is proved
  // to keep the other runs.
  claim every pub method except [free, resize, resize_zeroed, edit_bytes, edit_part] {
    every run: Run {
      if (old self).is_live(run) { @keeps(old self, run) }
    }
  }
  claim every pub method except [set_decay_time, edit_bytes, edit_part] {
    @decay_time() == (old self).decay_time()
  }
  claim every pub method except [tick, set_decay_time, edit_bytes, edit_part] {
    @decay.has_same_clock(old @decay)
  }
  // Each counter is changed only by the calls that it's about.
  claim every pub method except [
    allocate,
    allocate_zeroed,
    resize,
    resize_zeroed,
    edit_bytes,
    edit_part,
  ] { @page_faults == old @page_faults }
  claim every pub method except [allocate_zeroed, resize, resize_zeroed, edit_bytes, edit_part] {
    @cleared_pages == old @cleared_pages
  }
  claim every pub method except [resize, resize_zeroed, edit_bytes, edit_part] {
    @copied_pages == old @copied_pages
  }
  claim every pub method except [tick, edit_bytes, edit_part] {
    @reported_faults == old @reported_faults
  }

pub fn Allocator.new(options: Options) -> Allocator fails InvalidOptions {
  claim never panics
  claim succeeds
    == (1 <= options.pages < 1 << 32
      and 1 <= options.page_size
      and options.pages * options.page_size <= 1 << 48
      and options.decay_time >= 0s
      and options.max_pages_per_tick >= 1)
  claim if succeeds {
    result.pages == options.pages
      and result.page_size() == options.page_size
      and result.decay_time() == options.decay_time
      and result.max_pages_per_tick == options.max_pages_per_tick
      and result.id == options.id
      and result.page_faults == 0
      and result.reported_faults == 0
      and result.cleared_pages == 0
      and result.copied_pages == 0
      and every page in 0..options.pages { result.is_returned(page) }
  }

  Options { pages, page_size, decay_time, max_pages_per_tick, id } = options
  if not 1 <= pages <= max_pages { fail :pages }
  if not 1 <= page_size <= max_region_bytes / pages { fail :page_size }
  if decay_time < 0s { fail :decay_time }
  if max_pages_per_tick < 1 { fail :max_pages_per_tick }

  var free_runs = RunSet.new(pages)
  free_runs.add(Span { first: 0, pages })
  Allocator {
    pages: u32(pages),
    max_pages_per_tick,
    id,
    region: Region.new(pages, page_size),
    owners: List.filled(pages, Owner {}),
    growing: NumberSet.new(pages),
    free_runs,
    dirty: DirtyRuns.new(pages),
    decay: Decay.new(decay_time),
  }
}

pub fn Allocator.page_size(self) -> Int { @region.page_size }

pub fn Allocator.decay_time(self) -> Duration { @decay.clock.time }

// Sets the pace of later ticks, and returns no page itself. Idle pages keep their place on the
// curve, so one that was halfway down has half of the new time left.
pub fn Allocator.set_decay_time(edit self, decay_time: Duration) fails InvalidOptions {
  claim never panics
  claim never allocates
  claim terminates
  claim fails == (decay_time < 0s)
  claim if fails { fails :decay_time and identical(self, old self) }
  claim if succeeds {
    @decay_time() == decay_time and @decay.has_same_place(old @decay)
  }

  // No run, byte, page or count changes.
  claim identical(self, Allocator { ..old self, decay: @decay })
  claim @stats() == (old self).stats()

  if decay_time < 0s { fail :decay_time }
  @decay.set_time(decay_time)
}

// What both kinds of allocation promise when they succeed.
spec fn Allocator.has_allocated(self, before: Allocator, pages: Int, run: Run) -> Bool {
  run.pages == pages
    and @is_live(run)
    and not @is_growing(run)
    and @has_taken(before, run.span())
    and @has_counted_faults(before)
    // It takes the best fit, from the end that leaves a growing run its room.
    and before.is_best_choice(run.span())
    // A dirty run that fits is always chosen, so nothing faults.
    and if before.has_dirty_room(pages) {
      before.dirty.runs.holds_all(run.span()) and @page_faults == before.page_faults
    }
}

// Hands out the front of the shortest dirty run that fits, or failing that, of the shortest free
// stretch that does. If that begins just behind a growing run, it hands out the back. The pages may
// still hold what an earlier run left in them.
pub fn Allocator.allocate(edit self, pages: Int) -> Run fails AllocateError {
  claim never panics except [count, Decay.note_reused]
  claim never allocates
  claim terminates
  claim (fails :invalid_size) == (pages < 1)
  claim succeeds == (pages >= 1 and (old self).has_room(pages))
  claim if fails { identical(self, old self) }
  claim if succeeds { @has_allocated(old self, pages, result) } by {
    totals_count_pages(old self)
    totals_count_pages(self)
  }

  // It touches no byte.
  claim identical(@region, old @region)

  if pages < 1 { fail :invalid_size }
  if pages > @pages { fail :out_of_memory }

  taken = @take_best_fit(pages) else fail :out_of_memory
  @new_run(taken)
}

// Chooses pages as `allocate` does, and clears those that aren't known to be zero.
pub fn Allocator.allocate_zeroed(edit self, pages: Int) -> Run fails AllocateError {
  claim never panics except [count, Decay.note_reused]
  claim never allocates
  claim terminates
  claim (fails :invalid_size) == (pages < 1)
  claim succeeds == (pages >= 1 and (old self).has_room(pages))
  claim if fails { identical(self, old self) }
  claim if succeeds { @has_allocated(old self, pages, result) }

  // It holds only zeros, and just the pages that were written are cleared.
  claim never uses Region.note_written
  claim if succeeds { @bytes(result).all(byte => byte == 0) }
  claim if succeeds {
    @cleared_pages == old @cleared_pages + (old @region).count_written(result.span())
  }

  claim if succeeds {
    every page: Int {
      @is_written(page) == ((old self).is_written(page) and not result.has(page))
    }
  }

  run = @allocate(pages)
  count(edit @cleared_pages, @region.zero(run.span()))
  run
}

// This is a function so that claims can allow its overflow, at 2^63, and no other panic.
fn count(edit total: Int, more: Int) { total += more }

// Makes a live run of pages that have been taken. It differs from every earlier run.
fn Allocator.new_run(edit self, span: Span) -> Run {
  proved require @is_loose(span) and span.pages >= 1

  pages = u32(span.pages)
  count(edit @allocations, 1)
  @owners[span.first] = Owner { pages, serial: @allocations }
  Run { first_page: u32(span.first), pages, serial: @allocations, allocator_id: @id }
}

// Takes the pages that an allocation gets, if there's room.
fn Allocator.take_best_fit(edit self, pages: Pages) -> Span? {
  proved require 1 <= pages <= @pages
  claim (result is not none) == (old self).has_room(pages)
  claim if result is some(part) {
    part.pages == pages and (old self).is_best_choice(part) and @has_taken(old self, part)
  } else {
    identical(self, old self)
  }

  claim if result is some(part) and (old self).has_dirty_room(pages) {
    (old @dirty).runs.holds_all(part) and @page_faults == old @page_faults
  } by {
    same_pages_are_returned(old self, self)
  }

  claim @possible_faults() == (old self).possible_faults()

  if @dirty.runs.best_fit(pages) is some(run) {
    part = @part_to_allocate(run, pages)
    @take_part(part, @free_runs.run_around(part.first), dirty_run: run)
    return part
  }

  stretch = try @free_runs.best_fit(pages)
  part = @part_to_allocate(stretch, pages)
  @take_part(part, stretch)
  part
}

// A growing run is likely to want the pages behind it, and would have to move if they were taken.
fn Allocator.part_to_allocate(self, stretch: Span, pages: Pages) -> Span {
  proved require pages <= stretch.pages and stretch.end() <= @pages

  is_in_the_way = stretch.first > 0 and @growing.has(stretch.first - 1)
  proof marks_find_growing_runs(self, stretch.first)
  stretch.part_at(if is_in_the_way { :back } else { :front }, pages)
}

// Takes some pages of a free stretch. The dirty ones are reused, and the returned ones fault. A
// caller that has found a dirty run that holds them all passes it, to save a search. Without
// `inline`, allocating is some 8% slower in a region whose tables miss the cache.
inline fn Allocator.take_part(edit self, part: Span, stretch: Span, dirty_run: Span? = none) {
  proved require @free_runs.is_run(stretch) and stretch.first <= part.first
  proved require part.first < part.end() <= stretch.end()
  proved require not @is_dirty(part.first - 1) or not @is_dirty(part.end())
  proved require if dirty_run is some(run) {
    @dirty.runs.is_run(run) and run.has(part.first) and run.has(part.end() - 1)
  }

  claim @has_taken(old self, part)
  claim @possible_faults() == (old self).possible_faults()

  @free_runs.remove(part, stretch)
  if dirty_run is some(run) {
    @dirty.reuse_end(part, run, edit @decay)
  } else {
    reused = @dirty.reuse_within(part, edit @decay)
    count(edit @page_faults, part.pages - reused)
  }
}

// Makes a run's pages dirty. They stay resident until a tick returns them.
pub fn Allocator.free(edit self, run: Run) fails RunError {
  claim never panics except [Decay.note_freed]
  claim never allocates
  claim terminates
  claim fails == not (old self).is_live(run)
  claim if fails { fails :not_live }
  claim if succeeds { @has_expired(run) } else { identical(self, old self) }
  claim if succeeds {
    every page: Int {
      @is_dirty(page) == (run.has(page) or (old self).is_dirty(page))
        and @is_returned(page) == (old self).is_returned(page)
    }
  }

  // Its pages are now the youngest, and the rest keep their ages.
  claim if succeeds {
    @dirty.has_added_newest(old @dirty, run.span(), @decay.step())
  }

  // The curve counts them all, however many they are.
  claim if succeeds { @decay.has_gained(old @decay, 0, run.pages) }

  claim identical(@region, old @region)
  claim every other: Run {
    if other != run and (old self).is_live(other) { @keeps(old self, other) }
  }

  if not @is_live(run) { fail :not_live }

  @retire(run)
  @release(run.span())
}

// Ends a live run. Its pages aren't free yet.
fn Allocator.retire(edit self, run: Run) {
  proved require @is_live(run)

  @owners[run.first_page] = Owner {}
  last = run.span().end() - 1
  if @growing.has(last) { @growing.remove(last) }
}

// Makes pages that no run owns any longer dirty, as one free.
fn Allocator.release(edit self, span: Span) {
  proved require @is_loose(span) and span.pages >= 1

  @free_runs.add(span)
  @dirty.add(span, edit @decay)
}

// Moves the clock on, and returns the dirty pages that the curve no longer allows, oldest spike
// first. Pages that were freed since the last tick age by all of `elapsed`. To catch up on overdue
// pages without moving the clock, pass 0s.
pub fn Allocator.tick(edit self, elapsed: Duration) -> ignorable TickReport fails NegativeTime {
  claim never panics except [Decay.advance, Decay.settle, StepClock.advance]
  claim never allocates
  claim terminates
  claim fails == (elapsed < 0s)
  claim if fails { identical(self, old self) }
  claim if succeeds {
    result.pages_returned == old @dirty.pages() - @dirty.pages()
      and result.pages_returned <= old @max_pages_per_tick
  }

  // It never goes below the allowance, and stops above it only because of the limit.
  claim if succeeds {
    @dirty.pages() >= min(old @dirty.pages(), result.allowed_dirty_pages)
  }

  claim if succeeds and @dirty.pages() > result.allowed_dirty_pages {
    result.pages_returned == old @max_pages_per_tick
  }

  // Each dirty page has its own share of the allowance, whatever else has been reused.
  claim if succeeds {
    (old @decay).is_covered_by(result.allowed_dirty_pages, @decay.step())
  }

  // After a whole decay time, every page has aged by the whole curve, and none may stay.
  claim if succeeds and elapsed >= (old self).decay_time() {
    @decay.step() == old @decay.step() + promised.whole_curve() and result.allowed_dirty_pages == 0
  }

  // Unless some pages are overdue, none is left a tenth beyond the end of the curve.
  claim if succeeds and result.overdue_pages == 0 {
    every page: Int {
      if @is_dirty(page) { @age(page) < promised.too_late() }
    }
  }

  // A shorter tick moves the clock by its share of the time that was set last.
  claim if succeeds and elapsed < (old self).decay_time() {
    @decay.clock.has_advanced(old @decay.clock, elapsed)
  }

  // Its report is exact.
  claim if succeeds {
    result.pages_returned == @count_returned() - (old self).count_returned()
      and result.pages_returned == (old self).count_dirty() - @count_dirty()
      and result.resident_bytes == (@pages - @count_returned()) * @page_size()
      and result.overdue_pages == max(@count_dirty() - result.allowed_dirty_pages, 0)
      and result.page_faults == (old self).unreported_faults()
      and @unreported_faults() == 0
  } by {
    totals_count_pages(old self)
    totals_count_pages(self)
  }

  // The oldest spike goes first, from the backs of its runs.
  claim return_order.is_followed(old @dirty, @dirty, @decay)

  // Only dirty pages go back, and they become known to be zero.
  claim every page: Int { @is_free(page) == (old self).is_free(page) }
  claim every page: Int {
    @is_written(page) == ((old self).is_written(page) and not @is_returned(page))
  }

  if elapsed < 0s { fail NegativeTime {} }

  allowed = @decay.advance(elapsed)
  proof dirty_runs.counts_follow_the_clock(@dirty, old @decay, @decay)
  excess = max(@dirty.pages() - allowed, 0)
  quota = min(excess, @max_pages_per_tick)
  @return_oldest(quota)
  prove every page: Int {
    if @is_dirty(page) and @age(page) >= promised.too_late() { allowed < @dirty.pages() }
  } by {
    dirty_runs.late_pages_are_over_the_allowance(@dirty, @decay, allowed, page)
  }

  TickReport {
    resident_bytes: @stats().resident_bytes,
    page_faults: @page_faults - replace(edit @reported_faults, @page_faults),
    pages_returned: quota,
    allowed_dirty_pages: allowed,
    overdue_pages: excess - quota,
  }
}

fn Allocator.return_oldest(edit self, pages: Size) {
  proved require pages <= @dirty.pages()
  claim @dirty.pages() == old @dirty.pages() - pages
  claim return_order.is_followed(old @dirty, @dirty, @decay)
  claim @region.page_size == old @region.page_size and @decay.has_same_allowance(old @decay)
  claim every page: Int {
    @is_written(page) == ((old self).is_written(page) and not @is_returned(page))
  }

  claim every at in 0..@region.bytes.size {
    @is_free(at / @page_size()) or @region.bytes[at] == (old @region).bytes[at]
  }

  var returned = 0
  while returned < pages {
    // Each pass takes from the run with the oldest page that's left, and wipes what it took.
    invariant return_order.is_followed(old @dirty, @dirty, @decay)
    invariant @has_tables_for_every_page() and @has_wiped_returned_pages()

    spec before = @dirty
    spec decay_before = @decay
    idle = @dirty.return_next(pages - returned, edit @decay)
    proof return_order.is_transitive(old @dirty, before, @dirty, decay_before, @decay)
    @region.zero(idle)  // This stands for the operating system dropping the pages' contents.
    returned += idle.pages
  }
}

pub fn Allocator.is_live(self, run: Run) -> Bool {
  run.allocator_id == @id
    and @owners.get(run.first_page) is some(owner)
    and owner.serial == run.serial
    and owner.pages == run.pages
}

pub fn Allocator.bytes(self, run: Run) -> [u8] fails RunError {
  claim never panics
  claim fails == not @is_live(run)
  claim if fails { fails :not_live }
  claim if succeeds {
    result
      == @region.bytes[run.first_page * @page_size()..(run.first_page + run.pages) * @page_size()]
  }

  if not @is_live(run) { fail :not_live }
  @region.read(run.span())
}

// Lends all of a run's bytes for writing, so none of its pages is known to be zero any longer.
pub fn Allocator.edit_bytes(edit self, run: Run) -> edit [u8] fails RunError {
  if not @is_live(run) { fail :not_live }
  @region.lend(run.span().first * @region.page_size, run.span().end() * @region.page_size)
}

// Lends a run's bytes `from..to` for writing. Its other pages stay known to be zero, if they were.
pub fn Allocator.edit_part(edit self, run: Run, from: Int, to: Int) -> edit [u8] fails RunError {
  size = @bytes(run).size
  if not 0 <= from <= to <= size { fail :out_of_bounds }
  start = run.span().first * @region.page_size
  @region.lend(start + from, start + to)
}

// Returns none for a page outside the region.
pub fn Allocator.page_state(self, page: Int) -> PageState? {
  claim never panics
  claim (result is none) == not 0 <= page < @pages
  claim (result == :dirty) == @is_dirty(page) and (result == :returned) == @is_returned(page)

  if not 0 <= page < @pages { return none }
  if @dirty.runs.has(page) { :dirty } else if @free_runs.has(page) { :returned } else { :live }
}

pub fn Allocator.stats(self) -> Stats {
  claim never panics
  claim result.dirty_pages == @count_dirty() and result.returned_pages == @count_returned()
  claim result.live_pages == @pages - @count_dirty() - @count_returned()
  claim result.resident_bytes == (@pages - @count_returned()) * @page_size()
  claim result.page_faults == @page_faults and result.cleared_pages == @cleared_pages
  claim result.copied_pages == @copied_pages

  proof totals_count_pages(self)
  live_pages = Int(@pages) - @free_runs.pages
  Stats {
    live_pages,
    dirty_pages: @dirty.pages(),
    returned_pages: @free_runs.pages - @dirty.pages(),
    resident_bytes: (live_pages + @dirty.pages()) * @region.page_size,
    page_faults: @page_faults,
    cleared_pages: @cleared_pages,
    copied_pages: @copied_pages,
  }
}
