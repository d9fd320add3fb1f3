// The last pages of some batches, from the oldest batch to the newest.
import ./span { Pages }

type Link { older: u32 = 0, newer: u32 = 0 }

// When each batch was added, by its last page. It's 0 where no batch ends.
spec data History { added_at: List<Int>, now: Int }

// The batches form a ring, which also goes through one spare link at the end of the table. That's
// the anchor, and lies between the newest batch and the oldest.
pub type AgeRing { links: List<Link>, anchor: u32, history: ProofOnly<History> }
  claim @links.size == @anchor + 1 and @history.added_at.size == @anchor
  claim @history.now >= 0 and @is_linked()

pub spec fn AgeRing.capacity(self) -> Int { @anchor }

// It's larger for a newer batch, and 0 if no batch ends at this page.
pub spec fn AgeRing.added_at(self, last: Int) -> Int { max(@history.added_at.get(last) else 0, 0) }

spec fn AgeRing.has_link(self, at: Int) -> Bool { at == @anchor or @added_at(at) > 0 }

spec fn AgeRing.is_linked(self) -> Bool {
  opaque
  every at, link in @links {
    if @has_link(at) {
      @added_at(at) <= @history.now
        and @are_neighbors(link.older, at)
        and @are_neighbors(at, link.newer)
    }
  }
}

spec fn AgeRing.are_neighbors(self, older: Int, newer: Int) -> Bool {
  @has_link(older)
    and @has_link(newer)
    and (newer == @anchor or @added_at(older) < @added_at(newer))
    and @links.get(older) is some(a)
    and a.newer == newer
    and @links.get(newer) is some(b)
    and b.older == older
}

// Following the links back from any batch leads to the anchor, through ever older batches.
proof fn none_is_older_than_the_first(ring: AgeRing, last: Int) {
  require ring.added_at(last) > 0
  decreases ring.added_at(last)
  claim 0 < ring.added_at(ring.links[ring.anchor].newer) <= ring.added_at(last)

  older = ring.links[last].older
  if older != ring.anchor { none_is_older_than_the_first(ring, older) }
}

// Returns an empty ring for pages below `capacity`.
pub fn AgeRing.new(capacity: Pages) -> AgeRing {
  claim result.capacity() == capacity
  claim every last: Int { result.added_at(last) == 0 }

  anchor = u32(capacity)
  var links = List.filled(capacity + 1, Link {})
  links[anchor] = Link { older: anchor, newer: anchor }
  AgeRing {
    links,
    anchor,
    history: proof_only(History { added_at: range_list(0, capacity).map(_ => 0), now: 0 }),
  }
}

// Returns the last page of the oldest batch. It means nothing if the ring is empty.
pub fn AgeRing.oldest(self) -> Size {
  claim every last: Int {
    if @added_at(last) > 0 { 0 < @added_at(result) <= @added_at(last) }
  }

  spec oldest = @links[@anchor].newer
  prove every last: Int {
    if @added_at(last) > 0 { 0 < @added_at(oldest) <= @added_at(last) }
  } by {
    none_is_older_than_the_first(self, last)
  }

  @links[@anchor].newer
}

pub fn AgeRing.add_newest(edit self, last: Size) {
  proved require last < @capacity() and @added_at(last) == 0
  claim @capacity() == old @capacity()
  claim every other: Int { (old self).added_at(other) < @added_at(last) }
  claim every other: Int {
    other == last or @added_at(other) == (old self).added_at(other)
  }

  insert(edit @links, last, Link { older: @links[@anchor].older, newer: @anchor })
  spec now = @history.now + 1
  @history = proof_only(History { added_at: @history.added_at.with_item_at(last, now), now })
}

// Notes that a batch now ends at another page. It keeps its age.
pub fn AgeRing.move_last(edit self, from: Size, to: Size) {
  proved require @added_at(from) > 0 and to < @capacity() and @added_at(to) == 0
  claim @capacity() == old @capacity()
  claim @added_at(from) == 0 and @added_at(to) == (old self).added_at(from)
  claim every other: Int {
    other == from or other == to or @added_at(other) == (old self).added_at(other)
  }

  spec added_at = @history.added_at.with_item_at(to, @added_at(from)).with_item_at(from, 0)
  insert(edit @links, to, @links[from])
  @history = proof_only(History { ..@history, added_at })
}

pub fn AgeRing.remove(edit self, last: Size) {
  proved require @added_at(last) > 0
  claim @capacity() == old @capacity()
  claim every other: Int {
    @added_at(other) == if other == last { 0 } else { (old self).added_at(other) }
  }

  Link { older, newer } = @links[last]
  @links[older].newer = newer
  @links[newer].older = older
  @history = proof_only(History { ..@history, added_at: @history.added_at.with_item_at(last, 0) })
}

// Puts a batch between two others, in place of any that was there.
fn insert(edit links: List<Link>, last: Size, link: Link) {
  links[last] = link
  links[link.older].newer = u32(last)
  links[link.newer].older = u32(last)
}
