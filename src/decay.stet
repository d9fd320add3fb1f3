// Decides how many dirty pages may stay resident.
//
// Freed pages are counted by age, in steps of a 200th of the decay time. Each age may keep a share
// of its pages, which falls from all to none along the smootherstep curve.
//
// Pages that are reused come off the count for their own age. So a working set that's freed and
// reused over and over stays young, and each of its pages is counted just once.
part proofs/decay

import ./curve { Age, full_share, shares, steps }
import ./span { Pages }
import ./step_clock { StepClock }

// Freed pages are counted in this many grains each, since reuse takes part of a page off a count.
const grains = 1 << 30

// What the curve keeps is a count times a share, so one page of it is this much.
const one_page = i128(grains) * full_share

pub type Decay {
  pub readonly clock: StepClock,
  freed: [Int; steps] = [0; steps],    // By age, in grains. Returning a page doesn't change it.
  reused: [Size; steps] = [0; steps],  // By age. `advance` takes these out of `freed`.
  reused_past_end: Size = 0,           // These were too old to have a count.
  dirty: [Size; steps] = [0; steps],   // By age. These haven't been reused or returned.
}
  // A page that's still dirty is still counted, whatever else has been reused.
  claim every age in 0..steps { @freed[age] >= @dirty[age] * grains }

pub spec fn Decay.has_same_clock(self, before: Decay) -> Bool { identical(@clock, before.clock) }

// Every count is as it was, at the same age, and the clock has kept its place.
pub spec fn Decay.has_same_place(self, before: Decay) -> Bool {
  identical(self, Decay { ..before, clock: @clock }) and @clock.has_same_place(before.clock)
}

// The grains of an age that are counted as freed, less those that were reused since the last tick.
spec fn Decay.balance(self, age: Age) -> Int { @freed[age] - @reused[age] * grains }

// One age has gained this many pages, and the others are as they were.
pub spec fn Decay.has_gained(self, before: Decay, age: Int, pages: Int) -> Bool {
  opaque
  every other in 0..steps {
    spec gain = if other == age { pages } else { 0 }
    @balance(other) == before.balance(other) + gain * grains
      and @dirty[other] == before.dirty[other] + gain
  }
}

// Whether the pages that were freed at this step are still on the curve.
pub spec fn Decay.tracks(self, freed_step: Int) -> Bool { 0 <= @step() - freed_step < steps }

// How many of those it counts as dirty.
pub spec fn Decay.dirty_from(self, freed_step: Int) -> Int {
  opaque
  @dirty.get(@step() - freed_step) else 0
}

// Whether an allowance is at least what the curve keeps of these dirty pages, once the clock has
// reached the step `now`.
pub spec fn Decay.is_covered_by(self, allowed: Int, now: Int) -> Bool {
  opaque
  allowed * full_share >= range_list(0, steps).sum(age => @dirty_from(now - age) * shares[age])
}

// Whether the curve keeps more of a step's pages than are dirty, once reuse has been taken off.
// Only that can let other pages stay beyond their own curve.
pub spec fn Decay.has_unused(self, freed_step: Int) -> Bool {
  opaque
  age = @step() - freed_step
  0 <= age < steps and @freed[age] * shares[age] > (@dirty[age] + @reused[age]) * one_page
}

pub spec fn Decay.has_no_new_unused(self, before: Decay) -> Bool {
  every step: Int {
    if @has_unused(step) { before.has_unused(step) }
  }
}

// No reuse is waiting to be taken off, and this is what the curve keeps, rounded up.
pub spec fn Decay.allows(self, pages: Int) -> Bool {
  opaque
  spec kept = range_list(0, steps).sum(age => @freed[age] * shares[age])
  (every reused in @reused { reused == 0 }) and (pages - 1) * one_page < kept <= pages * one_page
}

pub spec fn Decay.has_same_allowance(self, before: Decay) -> Bool {
  identical(self, Decay { ..before, dirty: @dirty })
}

// One step's dirty pages have changed by this many, and the others are as they were.
pub spec fn Decay.has_counted(self, before: Decay, freed_step: Int, change: Int) -> Bool {
  @has_same_clock(before) and every step: Int {
    if @tracks(step) {
      @dirty_from(step) == before.dirty_from(step) + if step == freed_step { change } else { 0 }
    }
  }
}

pub fn Decay.new(time: Duration) -> Decay {
  require time >= 0s
  claim every step: Int { result.dirty_from(step) == 0 and not result.has_unused(step) }

  Decay { clock: StepClock.new(time) }
}

pub fn Decay.step(self) -> Int { @clock.step }

pub fn Decay.set_time(edit self, time: Duration) {
  require time >= 0s
  claim @clock.time == time and @has_same_place(old self) and @has_no_new_unused(old self)
  claim every step: Int { @dirty_from(step) == (old self).dirty_from(step) }

  @clock.set_time(time)
}

pub fn Decay.note_freed(edit self, pages: Pages) {
  claim @has_gained(old self, 0, pages)
  claim @has_counted(old self, @step(), pages) and @has_no_new_unused(old self)

  @freed[0] += pages * grains
  @dirty[0] += pages
}

// Notes that dirty pages were handed out again, and at which step they had been freed.
pub fn Decay.note_reused(edit self, pages: Pages, freed_step: Int) {
  claim @has_gained(old self, @step() - freed_step, -pages)
  claim @has_counted(old self, freed_step, -pages) and @has_no_new_unused(old self)

  age = @step() - freed_step
  if age >= steps {
    @reused_past_end += pages
    return
  }

  // The newest need no rounding. Taking them off at once keeps the counts small if there's no tick.
  if age == 0 { @freed[0] -= pages * grains } else { @reused[age] += pages }
  @dirty[age] -= pages
}

pub fn Decay.note_returned(edit self, pages: Pages, freed_step: Int) {
  proved require 0 <= freed_step <= @step()
  proved require not @tracks(freed_step) or pages <= @dirty_from(freed_step)
  claim never panics
  claim @has_counted(old self, freed_step, -pages) and @has_same_allowance(old self)
  claim every step: Int {
    if @has_unused(step) {
      (old self).has_unused(step) or step == freed_step and not @has_due(0, step)
    }
  }

  claim every step: Int {
    @has_due(0, step) == (old self).has_due(if step == freed_step { pages } else { 0 }, step)
  }

  age = @step() - freed_step
  if age < steps { @dirty[age] -= pages }
}

// Whether this many of a step's dirty pages are due: without them, as many would be left as the
// curve keeps. With 0 pages, it says that the step hasn't fallen below its curve.
pub spec fn Decay.has_due(self, pages: Int, freed_step: Int) -> Bool {
  opaque
  age = @step() - freed_step
  age >= steps or age >= 0 and (@dirty[age] - pages) * one_page >= @freed[age] * shares[age]
}

// Returns how many of a step's dirty pages are due.
pub fn Decay.count_due(self, freed_step: Int) -> Size {
  proved require @tracks(freed_step)
  claim never panics
  claim result == 0 or @has_due(result, freed_step)

  Size(max(-@unused(@step() - freed_step), 0) / one_page)
}

// Moves the clock on, and returns how many dirty pages may now stay.
pub fn Decay.advance(edit self, elapsed: Duration) -> Int {
  require elapsed >= 0s
  claim result >= 0 and @step() >= old @step()
  claim @allows(result) and (old self).is_covered_by(result, @step())
  claim @has_no_new_unused(old self)
  claim if elapsed >= @clock.time {
    result == 0 and @step() == old @step() + steps
  } else {
    @clock.has_advanced(old @clock, elapsed)
  }

  claim every step: Int {
    if @tracks(step) {
      @dirty_from(step) == if step <= old @step() { (old self).dirty_from(step) } else { 0 }
    }
  }

  @settle()
  spec settled = self
  passed = @clock.advance(elapsed)
  @freed.copy_items(0, passed, steps - passed)
  @freed[..passed].fill(0)
  @dirty.copy_items(0, passed, steps - passed)
  @dirty[..passed].fill(0)

  // Each count has moved to a share that's no larger.
  prove every step: Int {
    if @has_unused(step) { settled.has_unused(step) }
  } by {
    spec age = @step() - step
    prove passed <= age < steps
    curve.shares_never_rise(age - passed, age)
    prove @freed[age] * shares[age] <= settled.freed[age - passed] * shares[age - passed]
  }

  // Rounding up keeps the last page until the curve's last step.
  var kept: i128 = 0
  for age, count in @freed {
    invariant kept
      >= grains * range_list(0, age).sum(at => (old self).dirty_from(@step() - at) * shares[at])

    invariant kept == range_list(0, age).sum(at => @freed[at] * shares[at])

    kept += i128(count) * shares[age]
  }

  Int((kept + one_page - 1) / one_page)
}

// Each reused page lowers the allowance by one page. An age that has half decayed counts two pages
// for each that it still keeps, so it loses two. If its count can't cover them, other pages went
// back in their place, so the rest comes off the ages that keep more than they have dirty.
fn Decay.settle(edit self) {
  claim @has_same_clock(old self) and @dirty == old @dirty and @has_no_new_unused(old self)
  claim every reused in @reused { reused == 0 }

  var owed = replace(edit @reused_past_end, 0) * one_page
  for age in 0..steps {
    if @reused[age] > 0 {
      owed += @lower(age, replace(edit @reused[age], 0) * one_page)
    }
  }

  for age in 0..steps {
    if owed == 0 { break }

    covered = min(owed, max(@unused(age), 0))
    @lower(age, covered)
    owed -= covered
  }
}

// How much more the curve keeps of an age than it has dirty pages. It's negative if some are due.
fn Decay.unused(self, age: Int) -> i128 {
  i128(@freed[age]) * shares[age] - i128(@dirty[age]) * one_page
}

// Lowers what the curve keeps of an age, but goes on counting the pages that are still dirty.
// Returns how much of the amount that leaves unpaid.
fn Decay.lower(edit self, age: Int, amount: i128) -> ignorable i128 {
  paid = min(amount, i128(@freed[age] - @dirty[age] * grains) * shares[age])

  // Allowances are rounded up, so even a grain that was left here could shelter an older page.
  @freed[age] -= Int((paid + shares[age] - 1) / shares[age])
  amount - paid
}
