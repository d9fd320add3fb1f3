fn freed_in_order(spans: [(Pages, Pages)]) -> DirtyRuns {
  var dirty = DirtyRuns.new(30), decay = Decay.new(10s)
  for (first, pages) in spans { dirty.add(Span { first, pages }, edit decay) }
  dirty
}

fn drain(edit dirty: DirtyRuns) -> List<(Int, Int)> {
  var spans = List<(Int, Int)>()
  while dirty.pages() > 0 {
    span = dirty.take_oldest(30)
    spans.push((span.first, span.pages))
  }

  spans
}

test "runs leave in the order that they were freed" {
  var dirty = freed_in_order([(10, 2), (0, 5), (27, 3)])
  expect drain(edit dirty) == [(10, 2), (0, 5), (27, 3)]
}

test "freed pages renew the run in front of them, and not the one behind" {
  var dirty = freed_in_order([(0, 2), (20, 1), (4, 2), (10, 1), (2, 2)])
  expect drain(edit dirty) == [(20, 1), (4, 2), (10, 1), (0, 4)]
}

test "a run keeps its age when either end is taken" {
  var dirty = freed_in_order([(0, 10), (20, 1)]), decay = Decay.new(10s)
  expect dirty.take_best_fit(3, edit decay) == Span { first: 0, pages: 3 }
  expect dirty.take_oldest(2) == Span { first: 8, pages: 2 }
  expect drain(edit dirty) == [(3, 5), (20, 1)]
}

test "a request takes whole batches, and the front of the next" {
  var dirty = freed_in_order([(6, 2), (20, 1), (3, 3), (10, 1), (2, 1), (0, 2)])
  var decay = Decay.new(10s)
  expect dirty.take_best_fit(4, edit decay) == Span { first: 0, pages: 4 }
  expect drain(edit dirty) == [(6, 2), (20, 1), (4, 2), (10, 1)]
}

test "a span takes the runs inside it, and the front of one that reaches out of it" {
  var dirty = freed_in_order([(8, 4), (2, 2), (20, 1), (5, 1), (0, 1)]), decay = Decay.new(10s)
  expect dirty.take_within(Span { first: 2, pages: 8 }, edit decay) == 5
  expect drain(edit dirty) == [(10, 2), (20, 1), (0, 1)]
}
