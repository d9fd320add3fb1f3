// A random service, for tests of what has to hold whatever is reused.
import pagereturn { Allocator, Options, Run, TickReport }
import random
import ./helpers { count_dirty, smooth_share }

// It's whole if all its pages have been dirty after each reuse since it was freed.
pub data Spike { run: Run, freed_at: Duration, is_whole: Bool = true }

// What the curve keeps of a spike.
pub fn Spike.kept(self, now: Duration) -> F64 {
  F64(@run.pages) * smooth_share((now - @freed_at).float_seconds() / 10.0)
}

// Frees runs, reuses some or all of their pages, and ticks, at random.
pub data Service {
  heap: Allocator,
  rng: random.Rng,
  live: List<Run>,
  reuse_chance: F64,
  spikes: List<Spike> = [],
  freed_at: Map<Int, Duration> = Map(),  // When each page was last freed.
  now: Duration = 0s,
}

// The runs lie side by side or apart, and the tick's limit may leave pages overdue.
pub fn Service.new(seed: u32) -> Service {
  var rng = random.new(seed), live = List<Run>()
  max_pages_per_tick = if rng.chance(0.2) { 1 + rng.below(30) } else { 1024 }
  var heap = Allocator.new(Options { pages: 1000, page_size: 1, max_pages_per_tick })
  for _ in 0..3 + rng.below(6) {
    live.push(heap.allocate(1 + rng.below([2, 10, 120][rng.below(3)])))
    if rng.chance(0.5) { _ = heap.allocate(1) }
  }

  reuse_chance = [0.05, 0.3][rng.below(2)]
  Service { heap, rng, live, reuse_chance }
}

fn Service.free_one(edit self) {
  if @live.is_empty() { return }
  run = @live.swap_remove(@rng.below(@live.size))
  @heap.free(run)
  @spikes.push(Spike { run, freed_at: @now })
  for at in 0..run.pages { @freed_at[run.first_page + at] = @now }
}

pub fn Service.reuse(edit self) {
  spike = @rng.choice(@spikes) else return
  left = count_dirty(@heap, spike.run)
  if left == 0 { return }

  pages = if @rng.chance(0.4) { left } else { 1 + @rng.below(min(left, 3)) }
  run = @heap.allocate(pages) catch :out_of_memory { return }
  if @rng.chance(0.3) { @live.push(run) }
  for edit other in @spikes {
    if count_dirty(@heap, other.run) < other.run.pages { other.is_whole = false }
  }
}

// Ticks are whole steps of the curve, which are 50 ms.
pub fn Service.act_and_tick(edit self) -> TickReport {
  while @rng.chance(0.2) { @free_one() }
  while @rng.chance(@reuse_chance) { @reuse() }
  longest = if @rng.chance(0.02) { 300 } else { [0, 4, 30][@rng.below(3)] }
  elapsed = 50ms * @rng.below(longest + 1)
  @now += elapsed
  @heap.tick(elapsed)
}
