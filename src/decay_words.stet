// The words that the decay's claims are written in. None of this is compiled.
part of decay

pub spec fn Decay.has_same_clock(self, before: Decay) -> Bool { identical(@clock, before.clock) }

// Every count is as it was, at the same age, and the clock has kept its place.
pub spec fn Decay.has_same_place(self, before: Decay) -> Bool {
  identical(self, Decay { ..before, clock: @clock }) and @clock.has_same_place(before.clock)
}

pub spec fn Decay.has_same_allowance(self, before: Decay) -> Bool {
  identical(self, Decay { ..before, dirty: @dirty })
}

// Whether the pages that were freed at this step are still on the curve.
pub spec fn Decay.tracks(self, freed_step: Int) -> Bool { 0 <= @step() - freed_step < steps }

// How many of those it counts as dirty.
pub spec fn Decay.dirty_from(self, freed_step: Int) -> Int {
  opaque
  @dirty.get(@step() - freed_step) else 0
}

// One step's dirty pages have changed by this many, and the others are as they were.
pub spec fn Decay.has_counted(self, before: Decay, freed_step: Int, change: Int) -> Bool {
  @has_same_clock(before) and every step: Int {
    if @tracks(step) {
      @dirty_from(step) == before.dirty_from(step) + if step == freed_step { change } else { 0 }
    }
  }
}

// The grains of an age that are counted as freed, less those that were reused since the last tick.
spec fn Decay.balance(self, age: Age) -> Int { @freed[age] - @reused[age] * grains_per_page }

// One age has gained this many pages, and the others are as they were.
pub spec fn Decay.has_gained(self, before: Decay, age: Int, pages: Int) -> Bool {
  opaque
  every other in 0..steps {
    spec gain = if other == age { pages } else { 0 }
    @balance(other) == before.balance(other) + gain * grains_per_page
      and @dirty[other] == before.dirty[other] + gain
  }
}

// No reuse is waiting to be taken off, and this is what the curve keeps, rounded up.
pub spec fn Decay.allows(self, pages: Int) -> Bool {
  opaque
  spec kept = range_list(0, steps).sum(age => @freed[age] * shares[age])
  (every reused in @reused { reused == 0 })
    and (pages - 1) * kept_per_page < kept <= pages * kept_per_page
}

// Whether an allowance is at least what the curve keeps of these dirty pages, once the clock has
// reached the step `now`.
pub spec fn Decay.is_covered_by(self, allowed: Int, now: Int) -> Bool {
  opaque
  allowed * full_share >= range_list(0, steps).sum(age => @dirty_from(now - age) * shares[age])
}

// Whether this many of a step's dirty pages are due: without them, as many would be left as the
// curve keeps. With 0 pages, it says that the step hasn't fallen below its curve.
pub spec fn Decay.has_due(self, pages: Int, freed_step: Int) -> Bool {
  opaque
  age = @step() - freed_step
  age >= steps or age >= 0 and (@dirty[age] - pages) * kept_per_page >= @freed[age] * shares[age]
}

// Whether the curve keeps more of a step's pages than are dirty, once reuse has been taken off.
// Only that can let other pages stay beyond their own curve.
pub spec fn Decay.has_unused(self, freed_step: Int) -> Bool {
  opaque
  age = @step() - freed_step
  0 <= age < steps and @freed[age] * shares[age] > (@dirty[age] + @reused[age]) * kept_per_page
}

pub spec fn Decay.has_no_new_unused(self, before: Decay) -> Bool {
  every step: Int {
    if @has_unused(step) { before.has_unused(step) }
  }
}
