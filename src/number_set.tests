import random

fn expect_same(set: NumberSet, model: [Int], number: Size) {
  expect set.has(number) == model.has(number)
  expect set.first_from(number) == model.filter(member => member >= number).min()
  expect set.last_up_to(number) == model.filter(member => member <= number).max()
}

test "a NumberSet agrees with a list, at limits on both sides of each new level" (seed: u32) {
  var rng = random.new(seed)
  for limit in [1, 63, 64, 65, 4031, 4032, 4096, 4097, 262_144] {
    var set = NumberSet.new(limit), model = List<Int>()
    for _ in 0..20 {
      number = rng.below(limit)
      if rng.chance(0.4) and rng.choice(model) is some(member) {
        set.remove(member)
        model.retain(other => other != member)
        expect_same(set, model, member)
      } else {
        set.add(number)
        model.push(number)
      }

      for probe in [0, number, number + 1, rng.below(limit), limit] {
        expect_same(set, model, probe)
      }
    }
  }
}

test "a search crosses the whole set in either direction" {
  limit = each(2, 64, 4096, 1 << 18, 1 << 24)
  var set = NumberSet.new(limit)
  set.add(limit - 1)
  expect set.first_from(0) == limit - 1 and set.last_up_to(limit - 2) is none
  set.remove(limit - 1)
  set.add(0)
  expect set.last_up_to(limit) == 0 and set.first_from(1) is none
}
