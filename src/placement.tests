// A map has a letter for each page: R for the run, d for dirty, r for returned and # for other
// runs.
fn pages_marked(map: Str, letters: Str) -> RunSet {
  var set = RunSet.new(map.size)
  for first, letter in map.bytes {
    if letters.has(letter) { set.add(Span { first, pages: 1 }) }
  }

  set
}

fn place_in(map: Str, pages: Pages) -> Pages? {
  run = Span { first: map.find('R') else panic("the map has a run"), pages: map.count("R") }
  choose(run, pages, pages_marked(map, "d"), pages_marked(map, "dr"))
}

test "a smaller run stays, though a dirty run fits it exactly" { expect place_in("dd#RRR", 2) == 3 }

test "dirty pages behind the run come before a dirty run that fits" {
  expect place_in("dddd#RRdd", 4) == 5
}

test "the shortest dirty run that fits comes before returned pages behind the run" {
  expect place_in("ddddd#dddd#RRdr", 4) == 6
  expect place_in("ddddRRrd", 4) == 0
}

test "free pages behind the run come before a slide, even over dirty ones" {
  expect place_in("dddRRdr", 4) == 3
}

test "a slide goes to the front of its stretch, and comes before a stretch that fits better" {
  expect place_in("rrrr#rdrRRd", 4) == 5
  expect place_in("rRRd", 4) == 0
  expect place_in("#rrrrrRR", 3) == 1
}

test "the shortest free stretch that fits comes last" {
  expect place_in("rrrrrr#rdrdr#dRRd", 5) == 7
}

test "free pages that don't touch the run give it no room" {
  expect place_in("dd#RR#dd", 3) is none
  expect place_in("rRRd#rrrr", 5) is none
}
