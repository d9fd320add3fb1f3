import random

// Lists the longest stretches of members.
fn runs_of(members: [Bool]) -> List<Span> {
  var runs = List<Span>()
  for page, is_member in members {
    if not is_member { continue }
    if page > 0 and members[page - 1] {
      runs[runs.size - 1].pages += 1
    } else {
      runs.push(Span { first: page, pages: 1 })
    }
  }

  runs
}

fn part_of(run: Span, edit rng: random.Rng) -> Span {
  pages = 1 + rng.below(run.pages)
  Span { first: run.first + rng.below(run.pages - pages + 1), pages }
}

test "pages that are added between two runs join them" {
  var set = RunSet.new(10)
  set.add(Span { first: 0, pages: 2 })
  set.add(Span { first: 5, pages: 5 })
  expect set.best_fit(6) is none
  expect set.add(Span { first: 2, pages: 3 }) == Span { first: 0, pages: 10 }
  expect set.best_fit(1) == Span { first: 0, pages: 10 }
}

test "a RunSet agrees with a flag for each page" (seed: u32) {
  capacity = 130
  var rng = random.new(seed), set = RunSet.new(capacity), members = List.filled(capacity, false)
  for _ in 0..80 {
    if rng.chance(0.5) and rng.choice(runs_of(members)) is some(run) {
      part = part_of(run, edit rng)
      expect set.run_around(part.first) == run
      set.remove(part, run)
      members[part.first..part.end()].fill(false)
    } else if rng.choice(runs_of(members.map(is_member => not is_member))) is some(gap) {
      part = part_of(gap, edit rng)
      members[part.first..part.end()].fill(true)
      merged = set.add(part)
      expect runs_of(members).has(merged) and merged.first <= part.first < merged.end()
    }

    runs = runs_of(members)
    expect set.pages == members.count(is_member => is_member)
    page = rng.below(capacity + 1)
    expect set.has(page) == (members.get(page) == true)
    expect set.last_up_to(page) == runs.filter(run => run.first <= page).last()
    for pages in [1, 2, 3, 1 + rng.below(capacity)] {
      fit = set.best_fit(pages)
      expect fit?.pages == runs.map(run => run.pages).filter(length => length >= pages).min()
      if fit is some(run) { expect runs.has(run) }
    }
  }
}
