import random

test "a page that's known to be zero isn't touched" {
  var region = Region.new(3, 2)
  region.lend(0, 1).fill(7)
  region.lend(5, 6).fill(7)

  // Nothing outside this module could do this. If the byte survives, its page wasn't cleared.
  region.bytes[2] = 9
  expect region.zero(Span { first: 0, pages: 3 }) == 2
  expect region.bytes == [0, 0, 9, 0, 0, 0]

  region.bytes[0] = 9
  expect region.zero(Span { first: 0, pages: 3 }) == 0
  expect region.bytes == [9, 0, 9, 0, 0, 0]
}

test "lending no bytes spoils no page" {
  var region = Region.new(2, 4)
  at = each(0..=8)
  expect region.lend(at, at).size == 0
  expect region.zero(Span { first: 0, pages: 2 }) == 0
}

test "zeroing clears just the written pages of its span" (seed: u32) {
  pages = 200
  page_size = 3
  var rng = random.new(seed), region = Region.new(pages, page_size)
  var bytes = List.filled(pages * page_size, u8(0)), written = List.filled(pages, false)
  for _ in 0..40 {
    if rng.chance(0.7) {
      from = rng.below(bytes.size)
      to = from + 1 + rng.below(min(bytes.size - from, if rng.chance(0.8) { 5 } else { 500 }))
      region.lend(from, to).fill(1)
      bytes[from..to].fill(1)
      for at in from..to { written[at / page_size] = true }
    } else {
      first = rng.below(pages)
      end = first + 1 + rng.below(pages - first)
      cleared = region.zero(Span { first, pages: end - first })
      expect cleared == written[first..end].count(is_written => is_written)
      bytes[first * page_size..end * page_size].fill(0)
      written[first..end].fill(false)
    }

    expect region.read(Span { first: 0, pages }) == bytes
  }
}
