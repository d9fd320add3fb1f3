// Checks that idle pages go back while the runs beside them are still being freed.
import pagereturn { Allocator, Run }
import random
import ./helpers { count_dirty, heap_of, smooth_share }

data Freed { run: Run, tick: Int }

// What the curve keeps of these runs, with the default decay time and ticks of 100 ms.
fn curve(frees: [Freed], now: Int) -> F64 {
  frees.sum(freed => F64(freed.run.pages) * smooth_share(F64(now - freed.tick) / 100.0))
}

// Allocates some runs side by side, and plans when each is freed. They go all at once or over many
// seconds, and from the front, from the back or in any order.
fn plan_queue(edit heap: Allocator, edit rng: random.Rng) -> List<Freed> {
  (count, largest) = [(1, 300), (10, 30), (100, 3), (150, 1)][rng.below(4)]
  var runs = List.filled_by(count, _ => heap.allocate(1 + rng.below(largest)))
  if rng.chance(0.3) { rng.shuffle(edit runs) } else if rng.chance(0.5) { runs.reverse() }

  start = if rng.chance(0.5) { 0 } else { rng.below(40) }
  ticks = if rng.chance(0.3) { 0 } else { rng.below(150) }
  List.filled_by(count, at => Freed { run: runs[at], tick: start + at * ticks / count })
}

test "idle pages are at most a second behind the curve, whatever is freed around them" (seed: u32) {
  var rng = random.new(seed), heap = heap_of(4000)
  var plan = List<Freed>()
  for _ in 0..2 + rng.below(4) { plan += plan_queue(edit heap, edit rng) }
  _ = heap.allocate(1)
  heap.free(heap.allocate(2000))
  faults = heap.stats().page_faults

  for now in 1..=160 {
    heap.free(heap.allocate(2000))
    expect heap.stats().page_faults == faults
    for freed in plan {
      if freed.tick == now - 1 { heap.free(freed.run) }
    }

    heap.tick(100ms)
    if now % 10 != 0 { continue }

    // Pages that were freed over a second later can't lend these any of their allowance.
    for idle_since in [0, rng.below(now)] {
      idle = plan.filter(freed => freed.tick <= idle_since)
      allowed = curve(plan.filter(freed => freed.tick <= min(idle_since + 10, now - 1)), now)
      expect F64(idle.sum(freed => count_dirty(heap, freed.run))) < allowed + 1.0
    }
  }
}
