import random

test "a page that's known to be zero isn't touched" {
  var region = Region.new(3, 2)
  region.lend(0, 1).fill(7)
  region.lend(5, 6).fill(7)

  // Nothing outside this module could do this. If the byte survives, its page wasn't cleared.
  region.bytes[2] = 9
  expect region.zero(Span { first: 0, pages: 3 }) == 2
  expect region.bytes == [0, 0, 9, 0, 0, 0]

  region.bytes[0] = 9
  expect region.zero(Span { first: 0, pages: 3 }) == 0
  expect region.bytes == [9, 0, 9, 0, 0, 0]
}

test "lending no bytes spoils no page" {
  var region = Region.new(2, 4)
  at = each(0..=8)
  expect region.lend(at, at).size == 0
  expect region.zero(Span { first: 0, pages: 2 }) == 0
}

test "zeroing clears just the written pages of its span" (seed: u32) {
  pages = 200
  page_size = 3
  var rng = random.new(seed), region = Region.new(pages, page_size)
  var bytes = List.filled(pages * page_size, u8(0)), written = List.filled(pages, false)
  for _ in 0..40 {
    if rng.chance(0.7) {
      from = rng.below(bytes.size)
      to = from + 1 + rng.below(min(bytes.size - from, if rng.chance(0.8) { 5 } else { 500 }))
      region.lend(from, to).fill(1)
      bytes[from..to].fill(1)
      for at in from..to { written[at / page_size] = true }
    } else {
      first = rng.below(pages)
      end = first + 1 + rng.below(pages - first)
      cleared = region.zero(Span { first, pages: end - first })
      expect cleared == written[first..end].count(is_written => is_written)
      bytes[first * page_size..end * page_size].fill(0)
      written[first..end].fill(false)
    }

    expect region.read(Span { first: 0, pages }) == bytes
  }
}

test "a move neither reads nor clears a page that's known to be zero" {
  var region = Region.new(6, 1)
  region.lend(0, 1).fill(7)
  region.lend(4, 5).fill(8)

  // If page 0 was copied and not cleared, it would get the 9. If page 2 was cleared, it would lose
  // its own.
  region.bytes[2] = 9
  region.bytes[3] = 9
  expect region.move(Span { first: 3, pages: 3 }, 0) == Moved { copied_pages: 1, cleared_pages: 1 }
  expect region.bytes == [0, 8, 9, 9, 8, 0]
}

test "a move takes along what's known of each page, and changes no other" (seed: u32) {
  pages = 300
  page_size = 3
  var rng = random.new(seed), region = Region.new(pages, page_size)
  var bytes = List.filled(pages * page_size, u8(0)), written = List.filled(pages, false)
  for _ in 0..rng.below(20) {
    from = rng.below(bytes.size)
    to = from + 1 + rng.below(min(bytes.size - from, if rng.chance(0.8) { 5 } else { 500 }))
    for at in from..to {
      bytes[at] = u8(rng.below(256))
      written[at / page_size] = true
    }

    region.lend(from, to).copy_from(bytes[from..to])
  }

  size = 1 + rng.below(pages)
  var first = rng.below(pages - size + 1), target = rng.below(pages - size + 1)
  if first < target < first + size { swap(edit first, edit target) }
  source = Span { first, pages: size }
  moved = region.move(source, target)

  flags = copy written[source.first..source.end()]
  expect moved.copied_pages == flags.count(is_written => is_written)
  expect moved.cleared_pages
    == List.filled_by(size, at => at).count(at => written[target + at] and not flags[at])

  bytes.copy_items(source.first * page_size, target * page_size, size * page_size)
  written[target..target + size].copy_from(flags)
  expect region.bytes == bytes
  expect List.filled_by(pages, page => region.zero(Span { first: page, pages: 1 }) == 1) == written
}
