import ../core/traffic { Hit, SmallLimits, exact_own, exact_total, name_of, tally_of }

// Each surge, with the bounds on its own growth.
fn grown(baseline: Tally, now: Tally, threshold: Int, scale: Scale = whole_scale) -> Text {
  find_surges(now, baseline, scale, threshold)
    .map(surge => "{name_of(surge.path)}={surge.own_growth.lower}..{surge.own_growth.upper}")
    .join(" ")
}

test "the root is a surge when nothing under it stands out" {
  baseline = tally_of([("/a", 50), ("/b", 50)])
  expect grown(baseline, tally_of([("/a", 56), ("/b", 56)]), 10) == "=12..12"
}

test "a branch that's too deep isn't a surge, and its growth goes to an ancestor" {
  now = tally_of([("/t/d/deep", 10)], max_depth: 2)
  expect grown(tally_of([], max_depth: 2), now, 10) == "/t/d=10..10"
}

test "a child that shrank takes from its parent's own growth" {
  baseline = tally_of([("/t/gone", 8)])
  now = tally_of([("/t/a", 10), ("/t/b", 9), ("/t/c", 9)])
  expect grown(baseline, now, 10) == "/t=10..10 /t/a=10..10"
  expect grown(tally_of([("/t/gone", 9)]), now, 10) == "/t/a=10..10"
}

test "growth is rounded once, however many surges are below" {
  baseline = tally_of([("/t/a", 1), ("/t/b", 1), ("/t/c", 1), ("/t/d", 1)])
  now = tally_of([("/t/a", 20), ("/t/b", 20), ("/t/c", 20), ("/t/d", 20), ("/t", 10)])
  expect grown(baseline, now, 10, whole_scale / 4)
    == "/t/a=19..20 /t/b=19..20 /t/c=19..20 /t/d=19..20 /t=10..10"
}

test "growth that's a millionth short of the threshold doesn't reach it" {
  expect grown(tally_of([("/a", 1)]), tally_of([("/a", 10)]), 10, 1) == ""
}

test "a branch that the baseline folded away isn't taken for a new one" {
  baseline = tally_of([("/a", 30), ("/b", 31), ("/c", 32), ("/d", 33)], budget: 4, max_depth: 2)
  expect baseline.bounds("/a") == Bounds { lower: 0, upper: 31 }
  expect grown(baseline, tally_of([("/a", 30)]), 1) == ""
  expect grown(baseline, tally_of([("/a", 50)]), 1) == "/a=19..50"
}

test "surges are right, and none is missed" (
  small: SmallLimits,
  earlier: List<Hit>,
  hits: List<Hit>,
  extra: u8,
) {
  threshold = 1 + Int(extra)
  (baseline, now) = (small.tally(earlier), small.tally(hits))

  for scale in [1, 333_333, whole_scale, 2_500_000] {
    surges = find_surges(now, baseline, scale, threshold)
    listed = surges.map(surge => name_of(surge.path))
    expect Set.of(listed).size == listed.size
    expect surges.map(surge => (-surge.own_growth.lower, name_of(surge.path))).is_sorted()
    expect listed.all(branch => traffic.is_in_reach(now.limits, branch) or branch == "")

    doubt = now.max_error + (scale * baseline.max_error).ceil_div(whole_scale)
    for branch in traffic.prefixes(hits) {
      if branch != "" and not traffic.is_in_reach(now.limits, branch) { continue }
      below = listed.count(other => other != branch and traffic.contains(branch, other))
      margin = doubt * (1 + below) + 1
      own = whole_scale * exact_own(hits, listed, branch)
        - scale * exact_own(earlier, listed, branch)
      surge = surges.first_where(surge => name_of(surge.path) == branch) else {
        expect own < whole_scale * (threshold + margin)
        expect doubt > 0 or own < whole_scale * threshold
        continue
      }

      (bytes, before) = (exact_total(hits, branch), exact_total(earlier, branch))
      expect surge.now.lower <= bytes <= surge.now.upper
      expect surge.baseline.lower <= before <= surge.baseline.upper
      expect_to_hold(surge.growth, whole_scale * bytes - scale * before, doubt == 0)
      expect_to_hold(surge.own_growth, own, doubt == 0)
      expect surge.own_growth.lower >= max(threshold, surge.own_growth.upper - margin)
    }
  }
}

fn expect_to_hold(bounds: Bounds, millionths: Int, is_exact: Bool) {
  (down, up) = (millionths.floor_div(whole_scale), millionths.ceil_div(whole_scale))
  expect bounds.lower <= down and up <= bounds.upper
  expect not is_exact or bounds == Bounds { lower: down, upper: up }
}
