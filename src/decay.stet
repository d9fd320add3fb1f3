// Decides how many dirty pages may stay resident, which is the allowance.
//
// Freed pages are counted by age, and the allowance is what the curve keeps of all those counts. An
// age that has more dirty pages than the curve keeps of it has pages that are due. One that has
// fewer, because its pages went back in place of others, has unused allowance.
//
// A reused page comes off the count for its own age, and what that can't cover comes off the ages
// with unused allowance. So a working set that's freed and reused over and over stays young, and
// each of its pages is counted just once.
part decay_words, proofs/decay

import ./curve { Age, full_share, shares, steps }
import ./span { Pages }
import ./step_clock { StepClock }

// A count of freed pages. It's finer than whole pages, since reuse takes part of a page off one.
type Grains = Int
const grains_per_page = 1 << 30

// What the curve keeps of a count, exactly. It's the count times the share for its age.
type Kept = i128
const kept_per_page = i128(grains_per_page) * full_share

// The arrays are by age.
pub type Decay {
  pub readonly clock: StepClock,
  freed: [Grains; steps] = [0; steps],  // Returning a page doesn't change this.
  reused: [Size; steps] = [0; steps],   // `settle` has yet to take these pages out of `freed`.
  reused_past_end: Size = 0,            // The same, for pages that were too old to have a count.
  dirty: [Size; steps] = [0; steps],    // These pages haven't been reused or returned.
}
  // A page that's still dirty is still counted, whatever else has been reused.
  claim every age in 0..steps { @freed[age] >= @dirty[age] * grains_per_page }

pub fn Decay.new(time: Duration) -> Decay {
  require time >= 0s
  claim every step: Int { result.dirty_from(step) == 0 and not result.has_unused(step) }

  Decay { clock: StepClock.new(time) }
}

// Callers note this when they free pages, and name it when they reuse or return them.
pub fn Decay.step(self) -> Int { @clock.step }

pub fn Decay.set_time(edit self, time: Duration) {
  require time >= 0s
  claim @clock.time == time and @has_same_place(old self) and @has_no_new_unused(old self)
  claim every step: Int { @dirty_from(step) == (old self).dirty_from(step) }

  @clock.set_time(time)
}

pub fn Decay.note_freed(edit self, pages: Pages) {
  claim @has_gained(old self, 0, pages)
  claim @has_counted(old self, @step(), pages) and @has_no_new_unused(old self)

  @freed[0] += pages * grains_per_page
  @dirty[0] += pages
}

// Notes that dirty pages were handed out again, and at which step they had been freed.
pub fn Decay.note_reused(edit self, pages: Pages, freed_step: Int) {
  claim @has_gained(old self, @step() - freed_step, -pages)
  claim @has_counted(old self, freed_step, -pages) and @has_no_new_unused(old self)

  age = @step() - freed_step
  if age >= steps {
    @reused_past_end += pages
    return
  }

  // The newest need no rounding. Taking them off at once keeps the counts small if there's no tick.
  if age == 0 { @freed[0] -= pages * grains_per_page } else { @reused[age] += pages }
  @dirty[age] -= pages
}

pub fn Decay.note_returned(edit self, pages: Pages, freed_step: Int) {
  proved require 0 <= freed_step <= @step()
  proved require not @tracks(freed_step) or pages <= @dirty_from(freed_step)
  claim never panics
  claim @has_counted(old self, freed_step, -pages) and @has_same_allowance(old self)
  claim every step: Int {
    if @has_unused(step) {
      (old self).has_unused(step) or step == freed_step and not @has_due(0, step)
    }
  }

  claim every step: Int {
    @has_due(0, step) == (old self).has_due(if step == freed_step { pages } else { 0 }, step)
  }

  age = @step() - freed_step
  if age < steps { @dirty[age] -= pages }
}

// Returns how many of a step's dirty pages are due.
pub fn Decay.count_due(self, freed_step: Int) -> Size {
  proved require @tracks(freed_step)
  claim never panics
  claim result == 0 or @has_due(result, freed_step)

  Size(max(-@unused(@step() - freed_step), 0) / kept_per_page)
}

// Moves the clock on, and returns how many dirty pages may now stay.
pub fn Decay.advance(edit self, elapsed: Duration) -> Int {
  require elapsed >= 0s
  claim result >= 0 and @step() >= old @step()
  claim @allows(result) and (old self).is_covered_by(result, @step())
  claim @has_no_new_unused(old self)
  claim if elapsed >= @clock.time {
    result == 0 and @step() == old @step() + steps
  } else {
    @clock.has_advanced(old @clock, elapsed)
  }

  claim every step: Int {
    if @tracks(step) {
      @dirty_from(step) == if step <= old @step() { (old self).dirty_from(step) } else { 0 }
    }
  }

  @settle()
  spec settled = self
  passed = @clock.advance(elapsed)
  @freed.copy_items(0, passed, steps - passed)
  @freed[..passed].fill(0)
  @dirty.copy_items(0, passed, steps - passed)
  @dirty[..passed].fill(0)

  // Each count has moved to a share that's no larger.
  prove every step: Int {
    if @has_unused(step) { settled.has_unused(step) }
  } by {
    spec age = @step() - step
    prove passed <= age < steps
    curve.shares_never_rise(age - passed, age)
    prove @freed[age] * shares[age] <= settled.freed[age - passed] * shares[age - passed]
  }

  // Rounding up keeps the last page until the curve's last step.
  var kept: Kept = 0
  for age, count in @freed {
    // The total so far covers the pages that were dirty, and is just what the curve keeps.
    invariant kept
      >= grains_per_page
        * range_list(0, age).sum(at => (old self).dirty_from(@step() - at) * shares[at])

    invariant kept == range_list(0, age).sum(at => @freed[at] * shares[at])

    kept += i128(count) * shares[age]
  }

  Int((kept + kept_per_page - 1) / kept_per_page)
}

// Each reused page lowers the allowance by one page. An age that has half decayed counts two pages
// for each that it still keeps, so it loses two. If its count can't cover them, other pages went
// back in their place, so the rest comes off the ages with unused allowance, youngest first.
fn Decay.settle(edit self) {
  claim @has_same_clock(old self) and @dirty == old @dirty and @has_no_new_unused(old self)
  claim every reused in @reused { reused == 0 }

  var owed = replace(edit @reused_past_end, 0) * kept_per_page
  for age in 0..steps {
    if @reused[age] > 0 {
      owed += @lower(age, replace(edit @reused[age], 0) * kept_per_page)
    }
  }

  for age in 0..steps {
    if owed == 0 { break }

    covered = min(owed, max(@unused(age), 0))
    @lower(age, covered)
    owed -= covered
  }
}

// How much more the curve keeps of an age than it has dirty pages. It's negative if some are due.
fn Decay.unused(self, age: Int) -> Kept {
  i128(@freed[age]) * shares[age] - i128(@dirty[age]) * kept_per_page
}

// Lowers what the curve keeps of an age, but goes on counting the pages that are still dirty.
// Returns how much of the amount that leaves unpaid.
fn Decay.lower(edit self, age: Int, amount: Kept) -> ignorable Kept {
  paid = min(amount, i128(@freed[age] - @dirty[age] * grains_per_page) * shares[age])

  // Allowances are rounded up, so even a grain that was left here could shelter an older page.
  @freed[age] -= Int((paid + shares[age] - 1) / shares[age])
  amount - paid
}
