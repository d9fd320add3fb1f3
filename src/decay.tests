import /tests/helpers { smooth_share }

fn decay_with_spike(pages: Pages, time: Duration) -> Decay {
  var decay = Decay.new(time)
  decay.note_freed(pages)
  decay
}

test "a spike follows the smootherstep curve" {
  var decay = decay_with_spike(100_000, 10s)
  expect decay.advance(0s) == 100_000
  for kept in [99_144, 94_208, 83_692, 68_256, 50_000, 31_744, 16_308, 5_792, 856, 0] {
    expect decay.advance(1s) == kept
  }
}

test "the last page stays for the whole decay time, and no longer" {
  time = each(1us, 7us, 201us, 10s, Duration.from_seconds(Int.max_value()))
  var decay = decay_with_spike(each(1, 0xffff_ffff), time)
  expect decay.advance(time - 1us) > 0
  expect decay.advance(1us) == 0
}

test "how the time is cut into ticks makes no difference" (ticks: List<u16>) {
  var often = decay_with_spike(1_000_000, 333ms), total = 0s
  for micros in ticks {
    total += Int(micros) * 1us
    expect often.advance(Int(micros) * 1us) == decay_with_spike(1_000_000, 333ms).advance(total)
  }
}

test "a spike is within a step of the smooth curve, whenever it ends" (
  start: u16,
  ticks: List<u16>,
) {
  time = 333ms
  step = time / steps
  var decay = Decay.new(time), idle = 0s
  _ = decay.advance(Int(start) * 1us)
  decay.note_freed(1_000_000)
  for micros in ticks {
    idle += Int(micros) * 1us
    kept = F64(decay.advance(Int(micros) * 1us))
    expect kept >= 1e6 * smooth_share((idle + step).float_seconds() / time.float_seconds())
    expect kept <= 1e6 * smooth_share((idle - step).float_seconds() / time.float_seconds()) + 1.0
  }
}

test "pages that are freed late in a step age by all of it" {
  var decay = Decay.new(10s)
  _ = decay.advance(49ms)
  decay.note_freed(1000)
  expect decay.advance(4951ms) == 500
  expect decay.advance(5s) == 0
}

test "each spike decays from when it was freed" {
  var decay = decay_with_spike(1000, 10s)
  expect decay.advance(5s) == 500
  decay.note_freed(200)
  expect decay.advance(0s) == 700
  expect decay.advance(5s) == 100
}

test "a working set is kept, and doesn't shelter the rest of a spike" {
  var decay = decay_with_spike(1000, 10s), kept = 0, freed_step = 0
  for _ in 0..100 {
    for _ in 0..5 {
      decay.note_reused(30, freed_step)
      decay.note_freed(30)
      freed_step = decay.step()
    }

    kept = decay.advance(100ms)
  }

  expect kept == 30
}

test "pages that are reused halfway down start again, and leave no allowance behind" {
  var decay = decay_with_spike(1000, 10s)
  expect decay.advance(5s) == 500
  decay.note_returned(500, 0)
  decay.note_reused(200, 0)
  expect decay.advance(0s) == 300
  decay.note_reused(300, 0)
  decay.note_freed(500)
  expect decay.advance(0s) == 500
  expect decay.advance(5s) == 250
}

test "any number of pages can be freed or reused at once" (kept: u32, reused: u32) {
  var decay = decay_with_spike(2 * (Int(kept / 4) + reused / 4), 10s)
  expect decay.advance(5s) == kept / 4 + reused / 4
  decay.note_returned(kept / 4 + reused / 4, 0)
  decay.note_reused(reused / 4, 0)
  expect decay.advance(0s) == kept / 4
}

test "reusing old pages leaves younger ones their whole curve" {
  var decay = decay_with_spike(1000, 10s)
  expect decay.advance(each(5s, 10s, 1h)) <= 500
  reused = each(500, 1000)
  decay.note_returned(1000 - reused, 0)
  decay.note_freed(400)
  decay.note_reused(reused, 0)
  expect decay.advance(0s) == 400
  expect decay.advance(5s) == 200
}

test "each reused page lowers the allowance by one, however few are reused at a time" {
  var decay = decay_with_spike(100_000, 10s)
  expect decay.advance(4s) == 68_256
  decay.note_returned(31_744, 0)

  // Each counted page now stands for 0.68 of one.
  decay.note_reused(100, 0)
  expect decay.advance(0s) == 68_156
  for reused in 1..=100 {
    decay.note_reused(1, 0)
    expect decay.advance(0s) == 68_156 - reused
  }

  expect decay.advance(6s) == 0
}

test "with no decay time, nothing is kept" { expect decay_with_spike(1000, 0s).advance(0s) == 0 }

test "a jump of thousands of years ends the decay" {
  expect decay_with_spike(1000, 1us).advance(Duration.from_seconds(Int.max_value())) == 0
}
