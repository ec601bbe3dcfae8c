// Why going backward through the sorted candidates blames each for just its own growth.
//
// A branch is *open* while no surge is at or above it. The growth that its surges explain is then
// the sum over the outermost ones that are under it.

part of growth

const most_growth: i128 = i128(Int.max_value()) * whole_scale

pub spec fn is_about(change: Change, scale: Int, threshold: Int) -> Bool {
  change.scale == scale and change.threshold == threshold and is_sensible(change)
}

pub spec fn is_sensible(change: Change) -> Bool {
  change.scale >= 1
    and change.threshold >= 1
    and change.doubt >= 0
    and truth.are_counts(change.requests)
    and truth.are_counts(change.baseline)
}

// True if each candidate is there once with the right bounds, and no other branch could be missed.
pub spec fn are_candidates(change: Change, candidates: [Candidate]) -> Bool {
  opaque
  (every candidate in candidates { is_measured(change, candidate) })
    and (every j in 0..candidates.size {
      every i in 0..j { candidates[i].path != candidates[j].path }
    })
    and every branch: [u8] {
      not change.reach.covers(branch)
        or bytes_under(change.requests, branch) < change.threshold + change.doubt
        or any candidate in candidates { candidate.path == branch }
    }
}

pub spec fn is_measured(change: Change, candidate: Candidate) -> Bool {
  change.reach.covers(candidate.path)
    and candidate.now.hold(bytes_under(change.requests, candidate.path))
    and candidate.baseline.hold(bytes_under(change.baseline, candidate.path))
    and change.are_narrow(candidate.now, candidate.baseline)
}

spec fn key_of(branch: [u8]) -> [u8] {
  if branch.size == 0 { [] } else { branch + ['/'] }
}

spec fn precedes(a: [u8], b: [u8]) -> Bool {
  opaque
  key_of(a) < key_of(b)
}

spec fn are_sorted(candidates: [Candidate]) -> Bool {
  every j in 0..candidates.size {
    every i in 0..j { precedes(candidates[i].path, candidates[j].path) }
  }
}

spec fn is_open(surges: [Surge], branch: [u8]) -> Bool {
  every surge in surges { not is_under(branch, surge.path) }
}

// True if the candidates from `next` on have been decided rightly, and the rest are still open.
spec fn are_chosen(change: Change, candidates: [Candidate], next: Int, surges: [Surge]) -> Bool {
  opaque
  0 <= next <= candidates.size
    and truth.are_distinct(surges)
    and (every surge in surges { change.is_fair(surges, surge) })
    and (every surge in surges {
      every i in 0..next { precedes(candidates[i].path, surge.path) }
    })
    and every i in next..candidates.size { not change.is_missed(surges, candidates[i].path) }
}

// True if the outermost surges are in the order that they were found, all before `next` was
// reached.
spec fn are_stacked(candidates: [Candidate], next: Int, outermost: [Outermost]) -> Bool {
  opaque
  0 <= next <= candidates.size
    and (every top in outermost {
      every i in 0..next { precedes(candidates[i].path, top.path) }
    })
    and every j in 0..outermost.size {
      every i in 0..j { precedes(outermost[j].path, outermost[i].path) }
    }
}

spec fn are_summed(change: Change, surges: [Surge], outermost: [Outermost]) -> Bool {
  opaque
  (every top in outermost { is_right(change, top) }) and every branch: [u8] {
    not is_open(surges, branch) or is_summed(change, surges, outermost, branch)
  }
}

spec fn is_summed(change: Change, surges: [Surge], outermost: [Outermost], branch: [u8]) -> Bool {
  change.growth(branch) - change.own_growth(surges, branch)
      == growth_under(change, outermost, branch)
    and outermost.count(top => is_under(top.path, branch)) <= listed_below(surges, branch)
}

spec fn growth_under(change: Change, outermost: [Outermost], branch: [u8]) -> Int {
  outermost.sum(top => if is_under(top.path, branch) { change.growth(top.path) } else { 0 })
}

spec fn is_right(change: Change, top: Outermost) -> Bool {
  top.growth.is_gain()
    and holds(top.growth.lower, top.growth.upper, change.growth(top.path), change.doubt)
}

spec fn holds(lower: Int, upper: Int, millionths: Int, width: Int) -> Bool {
  lower <= millionths <= upper and upper - lower <= 1_000_000 * width
}

spec fn Growth.is_gain(self) -> Bool { 0 <= @lower <= @upper <= most_growth }
spec fn lowers_of(surges: [Outermost]) -> Int { surges.sum(surge => surge.growth.lower) }
spec fn uppers_of(surges: [Outermost]) -> Int { surges.sum(surge => surge.growth.upper) }

spec fn is_between(growth: Growth, baseline: Bounds, now: Bounds, scale: Int) -> Bool {
  growth.lower == 1_000_000 * now.lower - scale * baseline.upper
    and growth.upper == 1_000_000 * now.upper - scale * baseline.lower
}

spec fn is_first_below(outermost: [Outermost], branch: [u8], first: Int) -> Bool {
  0 <= first <= outermost.size
    and (first == 0 or not is_under(outermost[first - 1].path, branch))
    and every i in first..outermost.size { is_under(outermost[i].path, branch) }
}

// True if the outermost surges that are under a branch are just those from `first` on.
spec fn is_split_at(outermost: [Outermost], branch: [u8], first: Int) -> Bool {
  0 <= first <= outermost.size
    and (every top in outermost[..first] { not is_under(top.path, branch) })
    and every top in outermost[first..] { is_under(top.path, branch) }
}

proof fn keys_nest(path: [u8], branch: [u8]) {
  claim is_under(path, branch) == key_of(branch).is_prefix_of(key_of(path))
}

proof fn ancestors_come_first(path: [u8], branch: [u8]) {
  about precedes(path, branch), is_under(path, branch)
  claim not (precedes(path, branch) and is_under(path, branch))

  keys_nest(path, branch)
}

proof fn subtrees_have_no_gaps(branch: [u8], between: [u8], path: [u8]) {
  require precedes(branch, between), precedes(between, path), is_under(path, branch)
  claim is_under(between, branch)

  keys_nest(path, branch)
}

proof fn candidates_are_sorted(change: Change, given: [Candidate], sorted: [Candidate]) {
  require are_candidates(change, given), is_permutation(given, sorted)
  require every j in 0..sorted.size {
    every i in 0..j { key_of(sorted[i].path) <= key_of(sorted[j].path) }
  }

  claim are_candidates(change, sorted) and are_sorted(sorted)
}

proof fn bounds_add_up(change: Change, below: [Outermost], branch: [u8]) {
  require every top in below { is_right(change, top) and is_under(top.path, branch) }
  claim holds(
    lowers_of(below),
    uppers_of(below),
    growth_under(change, below, branch),
    change.doubt * below.size,
  )

  if below.size > 0 { bounds_add_up(change, below[..below.size - 1], branch) }
}

// Taking away the surges from `first` on gives right and narrow bounds on a candidate's own growth.
proof fn next_is_ready(
  change: Change,
  candidates: [Candidate],
  at: Int,
  surges: [Surge],
  outermost: [Outermost],
  first: Int,
  growth: Growth,
) {
  spec candidate = candidates[at]
  spec path = candidate.path
  spec below = outermost[first..]

  require is_sensible(change),
    are_candidates(change, candidates),
    are_sorted(candidates),
    0 <= at < candidates.size
  require are_chosen(change, candidates, at + 1, surges), are_summed(change, surges, outermost)
  require are_stacked(candidates, at + 1, outermost), is_first_below(outermost, path, first)
  require is_between(growth, candidate.baseline, candidate.now, change.scale)

  claim is_measured(change, candidate)
    and is_open(surges, path)
    and is_split_at(outermost, path, first)
  claim are_stacked(candidates, at, outermost) and every top in below { top.growth.is_gain() }
  claim holds(growth.lower, growth.upper, change.growth(path), change.doubt)
  claim growth.upper <= 1_000_000 * candidate.now.upper
  claim holds(
    growth.lower - uppers_of(below),
    growth.upper - lowers_of(below),
    change.own_growth(surges, path),
    change.unrounded_margin(surges, path),
  )

  prove is_open(surges, path)
  prove every i in 0..first - 1 { not is_under(outermost[i].path, path) } by {
    if is_under(outermost[i].path, path) {
      subtrees_have_no_gaps(path, outermost[first - 1].path, outermost[i].path)
    }
  }

  prove is_summed(change, surges, outermost, path)
  bounds_add_up(change, below, path)
  prove growth_under(change, outermost[..first], path) == 0
  prove below.count(top => is_under(top.path, path)) == below.size
  prove below.size <= listed_below(surges, path)
}

proof fn candidate_is_passed_over(
  change: Change,
  candidates: [Candidate],
  at: Int,
  surges: [Surge],
) {
  require 0 <= at < candidates.size, are_chosen(change, candidates, at + 1, surges)
  require not change.is_missed(surges, candidates[at].path)
  claim are_chosen(change, candidates, at, surges)
}

proof fn surge_below_takes_its_bytes(
  requests: [Request],
  surges: [Surge],
  surge: Surge,
  branch: [u8],
) {
  require is_open(surges, surge.path), is_under(surge.path, branch), surge.path != branch
  claim own_bytes(requests, surges + [surge], branch) + own_bytes(requests, surges, surge.path)
    == own_bytes(requests, surges, branch)

  prove every request in requests {
    if is_under(request.path, surge.path) {
      not is_own(request.path, surges + [surge], branch)
        and is_own(request.path, surges, surge.path) == is_own(request.path, surges, branch)
    } else {
      is_own(request.path, surges + [surge], branch) == is_own(request.path, surges, branch)
    }
  }
}

proof fn surge_is_chosen(
  change: Change,
  candidates: [Candidate],
  at: Int,
  surges: [Surge],
  surge: Surge,
) {
  spec all = surges + [surge]

  require 0 <= at < candidates.size,
    are_sorted(candidates),
    are_chosen(change, candidates, at + 1, surges)
  require surge.path == candidates[at].path, change.is_fair(surges, surge)

  claim are_chosen(change, candidates, at, all)

  prove every other in surges { not is_under(surge.path, other.path) }
  prove every other in all { change.is_fair(all, other) } by {
    listing_elsewhere_changes_nothing(change.requests, surges, surge, other.path)
    listing_elsewhere_changes_nothing(change.baseline, surges, surge, other.path)
  }

  prove every i in at..candidates.size { not change.is_missed(all, candidates[i].path) } by {
    listing_elsewhere_changes_nothing(change.requests, surges, surge, candidates[i].path)
    listing_elsewhere_changes_nothing(change.baseline, surges, surge, candidates[i].path)
  }
}

proof fn surge_is_stacked(
  candidates: [Candidate],
  at: Int,
  outermost: [Outermost],
  first: Int,
  top: Outermost,
) {
  require 0 <= at < candidates.size,
    are_sorted(candidates),
    are_stacked(candidates, at + 1, outermost)
  require 0 <= first <= outermost.size, top.path == candidates[at].path
  claim are_stacked(candidates, at, outermost[..first] + [top])
}

proof fn surge_is_summed(
  change: Change,
  surges: [Surge],
  outermost: [Outermost],
  first: Int,
  surge: Surge,
  top: Outermost,
) {
  spec all = surges + [surge]
  spec tops = outermost[..first] + [top]

  require are_summed(change, surges, outermost), is_open(surges, surge.path)
  require is_split_at(outermost, surge.path, first), top.path == surge.path, is_right(change, top)

  claim are_summed(change, all, tops)

  prove is_summed(change, surges, outermost, surge.path)
  prove every branch: [u8] {
    not is_open(all, branch) or is_summed(change, all, tops, branch)
  } by {
    if is_open(all, branch) {
      prove is_open(surges, branch) and not is_under(branch, surge.path)
      sum_moves_up(change, surges, outermost[..first], outermost[first..], surge, top, branch)
    }
  }
}

proof fn sum_moves_up(
  change: Change,
  surges: [Surge],
  rest: [Outermost],
  below: [Outermost],
  surge: Surge,
  top: Outermost,
  branch: [u8],
) {
  spec path = surge.path

  require is_open(surges, path), not is_under(branch, path), top.path == path
  require every other in rest { not is_under(other.path, path) }
  require every other in below { is_under(other.path, path) }
  require is_summed(change, surges, rest + below, path),
    is_summed(change, surges, rest + below, branch)

  claim is_summed(change, surges + [surge], rest + [top], branch)

  if is_under(path, branch) {
    surge_below_takes_its_bytes(change.requests, surges, surge, branch)
    surge_below_takes_its_bytes(change.baseline, surges, surge, branch)
    prove change.own_growth(surges + [surge], branch)
      == change.own_growth(surges, branch) - change.own_growth(surges, path)
    prove growth_under(change, rest, path) == 0
    prove growth_under(change, below, branch) == growth_under(change, below, path)
  } else {
    listing_elsewhere_changes_nothing(change.requests, surges, surge, branch)
    listing_elsewhere_changes_nothing(change.baseline, surges, surge, branch)
    prove growth_under(change, below, branch) == 0
  }
}

// A branch that's no candidate has too few bytes to be missed.
proof fn all_are_chosen(change: Change, candidates: [Candidate], surges: [Surge]) {
  require is_sensible(change),
    are_candidates(change, candidates),
    are_chosen(change, candidates, 0, surges)
  claim change.is_met_by(surges)

  // The baseline can only take away from a branch's bytes.
  prove every branch: [u8] {
    change.own_growth(surges, branch) <= 1_000_000 * bytes_under(change.requests, branch)
  }
}

proof fn order_does_not_matter(change: Change, a: [Surge], b: [Surge]) {
  require is_permutation(a, b), change.is_met_by(a)
  claim change.is_met_by(b)

  prove every surge in b { change.is_fair(b, surge) } by {
    same_own_bytes(change.requests, a, b, surge.path)
    same_own_bytes(change.baseline, a, b, surge.path)
  }

  prove every branch: [u8] { not change.is_missed(b, branch) } by {
    same_own_bytes(change.requests, a, b, branch)
    same_own_bytes(change.baseline, a, b, branch)
  }
}

pub proof fn surge_has_a_request(change: Change, surges: [Surge], surge: Surge) {
  require is_sensible(change), change.is_fair(surges, surge)
  claim any request in change.requests {
    request.bytes > 0 and is_own(request.path, surges, surge.path)
  }
}
