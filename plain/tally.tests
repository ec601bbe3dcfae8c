import ../core/traffic { Hit, SmallLimits, limits_of, send }

fn exactly(bytes: Int) -> Bounds { Bounds { lower: bytes, upper: bytes } }

test "counts are exact while the branches fit the budget" {
  var tally = Tally.new(limits_of(5, max_depth: 2))
  for _ in 0..3 {
    send(edit tally, "/a/x", 10)
    send(edit tally, "/a/y", 5)
    send(edit tally, "/ab", 1)
  }

  expect tally.counters_in_use() == 5 and tally.max_error == 0
  expect tally.bounds("") == exactly(48)
  expect tally.bounds("/a") == exactly(45)
  expect tally.bounds("/a/x") == exactly(30)
  expect tally.bounds("/never") == exactly(0)
}

test "a quiet branch is folded into its parent, and comes back with wider bounds" {
  var tally = Tally.new(limits_of(5, max_depth: 2))
  for (path, bytes) in [("/a/busy", 100), ("/a/x", 3), ("/a/y", 2), ("/a/z", 1)] {
    send(edit tally, path, bytes)
  }

  expect tally.bounds("/a") == exactly(106)
  expect tally.bounds("/a/busy") == exactly(100)
  expect tally.bounds("/a/x") == Bounds { lower: 0, upper: 3 }

  send(edit tally, "/a/x", 50)
  expect tally.bounds("/a/x") == Bounds { lower: 50, upper: 53 }
}

test "a path that's out of reach counts toward the ancestors that aren't" {
  var tally = Tally.new(limits_of(100, max_depth: 2, max_path_bytes: 6))
  send(edit tally, "/a/b/c", 7)
  send(edit tally, "/a/too-long", 2)
  send(edit tally, "/too-long", 1)
  send(edit tally, "/a/b", 20)
  expect tally.total == 30 and tally.truncated == 10 and tally.counters_in_use() == 3
  expect tally.bounds("/a") == exactly(29)
  expect tally.bounds("/a/b/c") == Bounds { lower: 0, upper: 27 }
}

test "an empty response takes no counter" {
  var tally = Tally.new(limits_of(100))
  send(edit tally, "/a/b", 0)
  expect tally.counters_in_use() == 1
}

test "a batch that's refused changes nothing" {
  var tally = Tally.new(limits_of(100))
  send(edit tally, "/a", Int.max_value() - 10)
  good = Request { path: "/b".bytes, bytes: 6 }
  expect tally.add([good, Request { ..good, bytes: -1 }]) fails :negative_bytes(1)
  expect tally.add([good, good]) fails :total_too_large
  expect tally.total == Int.max_value() - 10 and tally.bounds("/b") == exactly(0)

  send(edit tally, "/b", 10)
  expect tally.total == Int.max_value()
}

test "the counters stay a tree, within the budget" (small: SmallLimits, hits: List<Hit>) {
  var tally = Tally.new(small.limits())
  for hit in hits {
    send(edit tally, hit.path(), hit.bytes)
    expect tally.counters_in_use() <= tally.limits.budget
    for branch, _ in tally.counters {
      if branch.find_last('/') is some(at) and at > 0 { expect tally.counters.has(branch[..at]) }
    }
  }
}

test "bounds hold the exact totals, and are narrow" (small: SmallLimits, hits: List<Hit>) {
  (limits, tally) = (small.limits(), small.tally(hits))

  expect tally.total == traffic.exact_total(hits, "")
  expect tally.max_error * limits.budget <= 2 * small.depth * tally.total
  for branch in traffic.prefixes(hits) {
    bounds = tally.bounds(branch)
    expect bounds.lower <= traffic.exact_total(hits, branch) <= bounds.upper
    if traffic.is_in_reach(limits, branch) { expect bounds.upper - bounds.lower <= tally.max_error }
  }
}
