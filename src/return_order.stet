// The words for which dirty pages a tick may return. Each compares the dirty pages before and
// after, and `now` is the decay's step. None of this is compiled.
import ./decay { Decay }
import ./dirty_runs { DirtyRuns }
import ./overtaking { counts_as_old, is_due_anyway }

// Each page that's gone, or one in front of it in its run, was as old as any that's left.
pub spec fn takes_from_oldest_runs(before: DirtyRuns, after: DirtyRuns) -> Bool {
  opaque
  every gone: Int {
    if before.holds(gone) and not after.holds(gone) {
      any oldest: Int {
        before.joins(oldest, gone) and after.has_none_older(before.freed_at(oldest))
      }
    }
  }
}

// Each page that's gone counts as being as old as any that's left, or else was due on its own
// curve.
pub spec fn lets_young_pages_wait(before: DirtyRuns, after: DirtyRuns, decay: Decay) -> Bool {
  opaque
  every gone: Int {
    every kept: Int {
      if before.holds(gone) and not after.holds(gone) and after.holds(kept) {
        counts_as_old(before.freed_step(gone), before.freed_step(kept), decay.step())
          or is_due_anyway(0, before.freed_step(gone), decay)
      }
    }
  }
}

// Pages have left runs only at the back, except where younger pages behind them had to wait.
// Pages that were freed by one call are never split.
pub spec fn splits_no_spike(before: DirtyRuns, after: DirtyRuns, now: Int) -> Bool {
  opaque
  every gone: Int {
    if before.holds(gone) and not after.holds(gone) and after.holds(gone + 1) {
      before.freed_at(gone) != before.freed_at(gone + 1) and any older: Int {
        any younger: Int {
          older <= gone < younger and has_to_wait(before, younger, older, now)
        }
      }
    }
  }
}

// A page lies behind another in its run, and doesn't count as being as old.
pub spec fn has_to_wait(dirty: DirtyRuns, younger: Int, older: Int, now: Int) -> Bool {
  opaque
  dirty.joins(older, younger)
    and not counts_as_old(dirty.freed_step(younger), dirty.freed_step(older), now)
}

// No page has been added, or changed its age.
pub spec fn only_removes(before: DirtyRuns, after: DirtyRuns) -> Bool {
  every page: Int {
    if after.holds(page) { before.holds(page) and after.has_same_age(before, page) }
  }
}

// The whole rule.
pub spec fn is_followed(before: DirtyRuns, after: DirtyRuns, decay: Decay) -> Bool {
  only_removes(before, after)
    and takes_from_oldest_runs(before, after)
    and lets_young_pages_wait(before, after, decay)
    and splits_no_spike(before, after, decay.step())
}

// An age has fallen below its own curve only if it counts as being as old as any that's left.
pub spec fn leaves_later_spikes_their_share(before: Decay, after: Decay, left: DirtyRuns) -> Bool {
  opaque
  every step: Int {
    every kept: Int {
      if is_due_anyway(0, step, before) and not is_due_anyway(0, step, after) and left.holds(kept) {
        counts_as_old(step, left.freed_step(kept), after.step())
      }
    }
  }
}

// A tick follows the order if each of its passes does.
pub proof fn is_transitive(
  first: DirtyRuns,
  second: DirtyRuns,
  third: DirtyRuns,
  second_decay: Decay,
  decay: Decay,
) {
  require is_followed(first, second, second_decay), is_followed(second, third, decay)
  require decay.has_same_clock(second_decay),
    leaves_later_spikes_their_share(second_decay, decay, third)
  claim is_followed(first, third, decay)

  // The pages that justify a pass were there from the first, with the same ages.
  prove every a: Int {
    every b: Int {
      if second.joins(a, b) { first.joins(a, b) and second.holds(a) and second.holds(b) }
    }
  }

  prove every page: Int {
    if second.has_none_older(first.freed_at(page)) { third.has_none_older(first.freed_at(page)) }
  }

  prove every a: Int {
    every b: Int {
      if has_to_wait(second, a, b, decay.step()) { has_to_wait(first, a, b, decay.step()) }
    }
  }

  // So each part of the rule carries over.
  prove takes_from_oldest_runs(first, third)
  prove lets_young_pages_wait(first, third, decay)
  prove splits_no_spike(first, third, decay.step())
}
