import ../core/traffic {
  Hit, SmallLimits, contains, exact_own, exact_total, name_of, send, tally_of,
}

// Each spot, with the least that it's blamed for.
fn blamed(tally: Tally, threshold: Int) -> Text {
  find_spots(tally, threshold).map(spot => "{name_of(spot.path)}={spot.own.lower}").join(" ")
}

test "one file is blamed, and not its folder or its tenant" {
  expect blamed(tally_of([("/t/d/big", 90), ("/t/d/x", 5), ("/u/y", 4)]), 10) == "/t/d/big=90"
}

test "a folder, a tenant or the root is blamed when nothing under it stands out" {
  expect blamed(tally_of([("/t/d/x", 6), ("/t/d/y", 6)]), 10) == "/t/d=12"
  expect blamed(tally_of([("/t/d/x", 6), ("/t/e/y", 6)]), 10) == "/t=12"
  expect blamed(tally_of([("/t/d/x", 6), ("/u/e/y", 6)]), 10) == "=12"
}

test "a parent is listed only for what its listed descendants don't explain" {
  tally = tally_of([("/t/d/big", 90), ("/t/d/x", 4), ("/t/e/y", 6), ("/u", 9)])
  expect blamed(tally, 10) == "/t/d/big=90 /t=10"
  expect find_spots(tally, 10)[1].total == Bounds { lower: 100, upper: 100 }
  expect blamed(tally, 11) == "/t/d/big=90 =19"
}

test "a name that begins with another isn't its child, and ties go by path" {
  expect blamed(tally_of([("/ab", 10), ("/a/x", 10), ("/a", 10)]), 10) == "/a=10 /a/x=10 /ab=10"
}

test "no traffic has no spots" { expect blamed(tally_of([]), 1) == "" }

test "a parent isn't blamed for what a child had before it was folded" {
  var tally = tally_of([("/t/d/late", 30), ("/t/d/a", 31), ("/t/d/b", 32), ("/t/d/c", 33)], 6)
  expect tally.bounds("/t/d/late").lower == 0
  send(edit tally, "/t/d/late", 500)

  // The folder has 96 bytes of its own, though its counter is 126 above the file's.
  expect blamed(tally, 100) == "/t/d/late=500"
}

test "spots are right, and none is missed" (small: SmallLimits, hits: List<Hit>, extra: u8) {
  threshold = 1 + Int(extra)
  tally = small.tally(hits)

  spots = find_spots(tally, threshold)
  listed = spots.map(spot => name_of(spot.path))
  expect Set.of(listed).size == listed.size
  expect spots.map(spot => -spot.own.lower).is_sorted()
  for spot in spots {
    expect spot.total.lower <= exact_total(hits, name_of(spot.path)) <= spot.total.upper
    expect threshold
      <= spot.own.lower
      <= exact_own(hits, listed, name_of(spot.path))
      <= spot.own.upper
  }

  // A branch's margin comes from its counter and those of the spots below it.
  // If nothing was folded there's none, and then this pins down the whole list.
  for branch in traffic.prefixes(hits) {
    if not traffic.is_in_reach(tally.limits, branch) { continue }
    margin =
      tally.max_error * (1 + listed.count(other => other != branch and contains(branch, other)))
    if spots.first_where(spot => name_of(spot.path) == branch) is some(spot) {
      expect spot.own.upper - spot.own.lower <= margin
    } else {
      expect exact_own(hits, listed, branch) < threshold + margin
    }
  }
}
