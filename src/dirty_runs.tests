fn freed_in_order(spans: [(Pages, Pages)], edit decay: Decay) -> DirtyRuns {
  var dirty = DirtyRuns.new(30)
  for (first, pages) in spans { dirty.add(Span { first, pages }, edit decay) }
  dirty
}

fn drain(edit dirty: DirtyRuns, edit decay: Decay) -> List<(Int, Int)> {
  var spans = List<(Int, Int)>()
  while dirty.pages() > 0 {
    span = dirty.return_next(30, edit decay)
    spans.push((span.first, span.pages))
  }

  spans
}

test "runs leave in the order that they were freed" {
  var decay = Decay.new(10s)
  var dirty = freed_in_order([(10, 2), (0, 5), (27, 3)], edit decay)
  expect drain(edit dirty, edit decay) == [(10, 2), (0, 5), (27, 3)]
}

test "a run is as old as its oldest page, and leaves from the back" {
  var decay = Decay.new(10s)
  var dirty = freed_in_order([(0, 2), (20, 1), (4, 2), (10, 1), (2, 2)], edit decay)
  expect drain(edit dirty, edit decay) == [(4, 2), (2, 2), (0, 2), (20, 1), (10, 1)]
}

test "a run keeps its age when either end is taken" {
  var decay = Decay.new(10s)
  var dirty = freed_in_order([(0, 10), (20, 1)], edit decay)
  expect dirty.reuse_within(Span { first: 0, pages: 3 }, edit decay) == 3
  expect dirty.return_next(2, edit decay) == Span { first: 8, pages: 2 }
  expect drain(edit dirty, edit decay) == [(3, 5), (20, 1)]
}

test "a request takes whole batches, and the front of the next" {
  var decay = Decay.new(10s)
  var dirty = freed_in_order([(6, 2), (20, 1), (3, 3), (10, 1), (2, 1), (0, 2)], edit decay)
  expect dirty.reuse_within(Span { first: 0, pages: 4 }, edit decay) == 4
  expect drain(edit dirty, edit decay) == [(6, 2), (20, 1), (4, 2), (10, 1)]
}

test "a span takes the runs inside it, and the front of one that reaches out of it" {
  var decay = Decay.new(10s)
  var dirty = freed_in_order([(8, 4), (2, 2), (20, 1), (5, 1), (0, 1)], edit decay)
  expect dirty.reuse_within(Span { first: 2, pages: 8 }, edit decay) == 5
  expect drain(edit dirty, edit decay) == [(10, 2), (20, 1), (0, 1)]
}

test "a page overtakes an older one in its run only if it's of the same spike, and isn't busy" {
  (later_by, idle, first_to_go) =
    each((0s, 0s, 1), (50ms, 1s, 0), (50ms, 1050ms, 1), (1s, 1050ms, 1), (1050ms, 5s, 0))
  var dirty = DirtyRuns.new(2), decay = Decay.new(10s)
  for first, pause in [later_by, idle] {
    dirty.add(Span { first, pages: 1 }, edit decay)
    _ = decay.advance(pause)
  }

  expect dirty.return_next(2, edit decay) == Span { first: first_to_go, pages: 1 }
}

test "a later spike goes first only as far as its own curve has fallen" {
  var dirty = DirtyRuns.new(30), decay = Decay.new(10s)
  dirty.add(Span { first: 0, pages: 10 }, edit decay)
  _ = decay.advance(2s)
  dirty.add(Span { first: 10, pages: 20 }, edit decay)
  _ = decay.advance(5s)
  expect drain(edit dirty, edit decay) == [(20, 10), (0, 10), (10, 10)]
}

test "the search for the back of a spike gives up after 32 batches" {
  (young, first_to_go) = each((31, 1), (32, 0))
  var dirty = DirtyRuns.new(40), decay = Decay.new(10s)
  for first in 0..2 + young {
    if first == 2 { _ = decay.advance(5s) }
    dirty.add(Span { first, pages: 1 }, edit decay)
  }

  expect dirty.return_next(2, edit decay) == Span { first: first_to_go, pages: 1 }
}

test "a span that begins inside a run takes its back, and the batch that's cut keeps its age" {
  var decay = Decay.new(10s)
  var dirty = freed_in_order([(20, 1), (2, 4), (10, 1), (6, 1), (8, 1)], edit decay)
  (first, left) = each((4, 2), (6, 4))
  expect dirty.reuse_within(Span { first, pages: 9 - first }, edit decay) == 6 - left
  expect drain(edit dirty, edit decay) == [(20, 1), (2, left), (10, 1)]
}
