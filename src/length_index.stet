// Runs of pages, which can be found by their length.
//
// Each length has its own list of runs, and a NumberSet says which lists have any. So the best fit
// is exact, where size classes would overlook a run that only just fits, and no call takes longer
// as runs get longer or more numerous.
import ./number_set { NumberSet }
import ./span { Pages, Span, no_page }

// The links lead to other runs of the same length.
type Node { pages: u32 = 0, previous: u32 = 0, next: u32 = 0 }

// When each run was added, by its first page. It's 0 where no run starts.
spec data History { added_at: List<Int>, now: Int }

// The tables start as zeros, which take no real memory until they're written.
pub type LengthIndex {
  nodes: List<Node>,  // By first page. An entry means something only if a run starts there.
  lengths: NumberSet,
  heads: List<u32>,  // By length. An entry means something only if it's in `lengths`.
  history: ProofOnly<History>,
}
  claim @nodes.size <= no_page and @history.added_at.size == @nodes.size
  claim @heads.size == @nodes.size + 1 and @lengths.limit == @nodes.size + 1
  claim @history.now >= 0 and @is_linked()

pub spec fn LengthIndex.capacity(self) -> Int { @nodes.size }

// The length of the run that starts at a page, or 0 if none does.
pub spec fn LengthIndex.length_at(self, first: Int) -> Int {
  opaque

  claim result >= 0
  claim result == 0 or 0 <= first < @capacity()

  if @added_at(first) > 0 and @nodes.get(first) is some(node) { node.pages } else { 0 }
}

spec fn LengthIndex.added_at(self, first: Int) -> Int { @history.added_at.get(first) else 0 }

// Each list goes from its head through ever older runs, so none of them is a loop that's adrift.
spec fn LengthIndex.is_linked(self) -> Bool {
  opaque
  (every first, node in @nodes {
    if @added_at(first) > 0 {
      1 <= node.pages <= @nodes.size
        and @added_at(first) <= @history.now
        and (node.next == no_page or @are_neighbors(first, node.next))
        and if node.previous == no_page {
          @lengths.holds(node.pages) and @heads.get(node.pages) == u32.of(first)
        } else {
          @are_neighbors(node.previous, first)
        }
    }
  })
    and every length: Int {
      if @lengths.holds(length) {
        @heads.get(length) is some(head)
          and @added_at(head) > 0
          and @nodes.get(head) is some(node)
          and node.pages == length
          and node.previous == no_page
      }
    }
}

spec fn LengthIndex.are_neighbors(self, newer: Int, older: Int) -> Bool {
  @added_at(newer) > @added_at(older) > 0
    and @nodes.get(newer) is some(a)
    and @nodes.get(older) is some(b)
    and a.next == older
    and b.previous == newer
    and a.pages == b.pages
}

// Following the links back from any run leads to the head of its list.
proof fn length_is_listed(index: LengthIndex, first: Int) {
  require index.length_at(first) > 0
  decreases index.history.now - index.added_at(first)
  claim index.lengths.holds(index.length_at(first))

  previous = index.nodes[first].previous
  if previous != no_page { length_is_listed(index, previous) }
}

// Returns an empty index for pages below `capacity`.
pub fn LengthIndex.new(capacity: Pages) -> LengthIndex {
  claim result.capacity() == capacity
  claim every first: Int { result.length_at(first) == 0 }

  LengthIndex {
    nodes: List.filled(capacity, Node {}),
    lengths: NumberSet.new(capacity + 1),
    heads: List.filled(capacity + 1, u32(0)),
    history: proof_only(History { added_at: range_list(0, capacity).map(_ => 0), now: 0 }),
  }
}

pub fn LengthIndex.run_at(self, first: Size) -> Span {
  proved require @length_at(first) > 0
  claim result.first == first and result.pages == @length_at(first)

  Span { first, pages: @nodes[first].pages }
}

// Returns the shortest run that has at least this many pages. Of equal runs, it's the newest, which
// is the likeliest to be in the cache.
pub fn LengthIndex.best_fit(self, pages: Pages) -> Span? {
  proved require 1 <= pages <= @capacity()
  claim if result is some(run) { run.pages >= pages and @length_at(run.first) == run.pages }
  claim every first: Int {
    if @length_at(first) >= pages { result is some(run) and run.pages <= @length_at(first) }
  }

  prove every first: Int {
    if @length_at(first) > 0 { @lengths.holds(@length_at(first)) }
  } by {
    length_is_listed(self, first)
  }

  length = try @lengths.first_from(pages)
  Span { first: @heads[length], pages: length }
}

pub fn LengthIndex.add(edit self, run: Span) {
  proved require run.pages >= 1 and run.end() <= @capacity() and @length_at(run.first) == 0
  claim @capacity() == old @capacity()
  claim every first: Int {
    @length_at(first) == if first == run.first { run.pages } else { (old self).length_at(first) }
  }

  var next = no_page
  if @lengths.has(run.pages) {
    next = @heads[run.pages]
    @nodes[next].previous = u32(run.first)
  } else {
    @lengths.add(run.pages)
  }

  @nodes[run.first] = Node { pages: u32(run.pages), previous: no_page, next }
  @heads[run.pages] = u32(run.first)
  spec now = @history.now + 1
  @history = proof_only(History { added_at: @history.added_at.with_item_at(run.first, now), now })
}

pub fn LengthIndex.remove(edit self, run: Span) {
  proved require run.pages >= 1 and @length_at(run.first) == run.pages
  claim @capacity() == old @capacity()
  claim every first: Int {
    @length_at(first) == if first == run.first { 0 } else { (old self).length_at(first) }
  }

  Node { previous, next, .. } = @nodes[run.first]
  if next != no_page { @nodes[next].previous = previous }
  if previous != no_page {
    @nodes[previous].next = next
  } else if next != no_page {
    @heads[run.pages] = next
  } else {
    @lengths.remove(run.pages)
  }

  @history =
    proof_only(History { ..@history, added_at: @history.added_at.with_item_at(run.first, 0) })
}
