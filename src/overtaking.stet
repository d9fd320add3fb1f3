// Decides when younger dirty pages may go back ahead of the oldest ones.
//
// That lets a spike go back from one end, so that what's left of it stays in one piece. But a busy
// buffer mustn't go in place of idle pages, and nor may a later spike.
import ./curve { steps }
import ./decay { Decay }
import ./promised
import ./span { max_pages }

// Pages that are freed within this many steps of each other count as one spike.
const spike_steps = steps / 10

// Whether pages that were freed at one step count as being as old as those freed at another. They
// do if they came at most a tenth of the decay time later, and have been idle for more than a
// tenth.
pub spec fn counts_as_old(freed_step: Int, other_step: Int, now: Int) -> Bool {
  freed_step <= other_step or freed_step - other_step <= promised.tenth() < now - freed_step
}

// Whether the pages that were freed at this step have been idle for more than a tenth of the decay
// time, and this many of them are due on their own curve.
pub spec fn is_due_anyway(pages: Int, freed_step: Int, decay: Decay) -> Bool {
  decay.step() - freed_step > promised.tenth() and decay.has_due(pages, freed_step)
}

// Returns how many of the pages that were freed at this step may go back ahead of the oldest ones.
pub fn limit(freed_step: Int, oldest_step: Int, decay: Decay) -> Size {
  claim never panics
  claim if counts_as_old(freed_step, oldest_step, decay.step()) {
    result == max_pages
  } else {
    result == 0 or is_due_anyway(result, freed_step, decay)
  }

  if freed_step <= max(oldest_step, decay.step() - steps) { return max_pages }
  if freed_step >= decay.step() - spike_steps { return 0 }  // They could be a busy buffer.
  if freed_step <= oldest_step + spike_steps { return max_pages }

  // A later spike gives up only what's due on its own curve. If it gave more, older pages would
  // stay in their place.
  decay.count_due(freed_step)
}
