// What bounds the allowance.
part of decay

// How many dirty pages are still on the curve.
pub spec fn Decay.count_tracked(self) -> Int {
  range_list(0, steps).sum(age => @dirty_from(@step() - age))
}

pub proof fn allows_only_tracked_pages(decay: Decay, allowed: Int) {
  require decay.allows(allowed), every step: Int { not decay.has_unused(step) }
  claim allowed <= decay.count_tracked()

  prove every age in 0..steps {
    not decay.has_unused(decay.step() - age)
      and decay.freed[age] * shares[age] <= decay.dirty_from(decay.step() - age) * kept_per_page
  }

  prove every n in 0..steps + 1 {
    range_list(0, n).sum(age => decay.freed[age] * shares[age])
      <= range_list(0, n).sum(age => decay.dirty_from(decay.step() - age)) * kept_per_page
  }
}
