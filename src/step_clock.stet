// Turns the time that passes into steps of the curve.
//
// The decay time only sets the pace, and can change. So ages are kept in steps, and a tenth of the
// decay time always means a tenth of the steps.
import ./curve { Age, steps }

// When the decay time changes, a step is measured in this many slivers.
const slivers = 1 << 62

pub type StepClock {
  pub readonly time: Duration,  // The decay time.
  // How many steps have passed. A longer jump than the decay time is cut short.
  pub readonly step: Int = 0,
  progress: Int = 0,  // Toward the next step, which comes when this reaches `time` in microseconds.
  // What a change of time left over, in slivers of a unit of `progress`. Ticks add only whole
  // units, so it matters only to the next change.
  remainder: Int = 0,
}
  claim @time >= 0s and @step >= 0
  claim 0 <= @progress < step_length(@time) and 0 <= @remainder < slivers

// It has gone `elapsed / time` of the way along the curve, exactly.
pub spec fn StepClock.has_advanced(self, before: StepClock, elapsed: Duration) -> Bool {
  opaque

  claim if result and elapsed == 0s and @time == before.time and @time > 0s { @step == before.step }

  @remainder == before.remainder
    and (@step - before.step) * @time.micros() + @progress - before.progress
      == elapsed.micros() * steps
}

// It's at the same step, and the same part of that has passed, to within a sliver.
pub spec fn StepClock.has_same_place(self, before: StepClock) -> Bool {
  spec now = (@progress * slivers + @remainder) * step_length(before.time)
  spec then = (before.progress * slivers + before.remainder) * step_length(@time)
  @step == before.step and (now - then).abs() < step_length(@time) * step_length(before.time)
}

pub fn StepClock.new(time: Duration) -> StepClock {
  require time >= 0s

  StepClock { time }
}

// How many units of `progress` make a step. Even 0s has one, so that it can hold the clock's place.
fn step_length(time: Duration) -> Int { max(time.micros(), 1) }

// Only the part of the current step that has passed needs converting. If that were lost, a caller
// who often set the time could stop the clock.
pub fn StepClock.set_time(edit self, time: Duration) {
  require time >= 0s
  claim @time == time and @has_same_place(old self)

  if time == @time { return }

  // Rounding up lets ticks that add up to a step reach it. But only a tick may finish one.
  before = i128(@progress) * slivers + @remainder
  passed = min((before + step_length(@time) - 1) / step_length(@time), slivers - 1)
  @time = time
  after = passed * step_length(time)
  @progress = Int(after / slivers)
  @remainder = Int(after % slivers)
}

// Returns how many steps pass.
pub fn StepClock.advance(edit self, elapsed: Duration) -> Age {
  require elapsed >= 0s
  claim @time == old @time and @step == old @step + result
  claim if elapsed >= @time { result == steps } else { @has_advanced(old self, elapsed) }

  passed = @count_steps(elapsed)
  @step += passed
  passed
}

// Part of a step is carried over to the next call.
fn StepClock.count_steps(edit self, elapsed: Duration) -> Age {
  require elapsed >= 0s
  claim if elapsed >= @time {
    result == steps
  } else {
    result * @time.micros() + @progress == old @progress + elapsed.micros() * steps
      and @remainder == old @remainder
  }

  if @time == 0s {
    @remainder = 0  // No page is left on the curve, so later ones can have a whole step.
    return steps
  }

  total = i128(elapsed.micros()) * steps + @progress
  @progress = Int(total % @time.micros())
  Int(min(total / @time.micros(), steps))
}
