// Chooses the same surges as plain/growth.stet, without trying each branch against all the others.

must only panic explicitly

part proofs/growth

import ./paths { is_under }
import ./terms { Bounds, Request, Scale, Surge, whole_scale }
import ./truth {
  Change, bytes_under, is_own, listed_below, listing_elsewhere_changes_nothing, own_bytes,
  same_own_bytes,
}

// A branch that may be a surge, with bounds on its bytes in each interval.
pub data Candidate { path: [u8], now: Bounds, baseline: Bounds }

// Bounds on growth, in millionths of a byte. Rounding them any sooner would widen a parent's bounds
// by a byte for each surge below it.
data Growth { lower: i128, upper: i128 }

// A surge that has none above it so far.
data Outermost { path: [u8], growth: Growth }

// Returns the candidates whose own growth is sure to reach `threshold`, highest first.
pub fn find_surges(
  take candidates: List<Candidate>,
  scale: Scale,
  threshold: Int,
  change: ProofOnly<Change>,
) -> List<Surge> {
  proved require is_about(change, scale, threshold) and are_candidates(change, candidates)
  claim change.is_met_by(result) and truth.are_in_order(result)

  spec given = candidates
  candidates.sort_by(candidate => sort_key(candidate.path))
  proof candidates_are_sorted(change, given, candidates)

  var surges = choose_surges(candidates, scale, threshold, change)
  spec unsorted = surges
  surges.sort_by(surge => (-surge.own_growth.lower, surge.path[..]))
  proof order_does_not_matter(change, unsorted, surges)
  surges
}

// In this order, the branches below each one come straight after it. The paths alone wouldn't do,
// as "/a.b" is between "/a" and "/a/b".
fn sort_key(branch: [u8]) -> List<u8> {
  claim result == key_of(branch)

  if branch.is_empty() { [] } else { concat([branch, "/"]) }
}

// It goes backward, so the surges below a candidate are the latest to have been found.
fn choose_surges(
  candidates: [Candidate],
  scale: Scale,
  threshold: Int,
  change: ProofOnly<Change>,
) -> List<Surge> {
  proved require is_about(change, scale, threshold) and are_candidates(change, candidates)
  proved require are_sorted(candidates)
  claim change.is_met_by(result)

  var surges = List<Surge>(), outermost = List<Outermost>()
  for at, Candidate { path, now, baseline } in reverse candidates {
    invariant are_chosen(change, candidates, at, surges) and are_summed(change, surges, outermost)
    invariant are_stacked(candidates, at, outermost)

    growth = growth_between(baseline, now, scale)
    first = first_below(outermost, path)
    proof next_is_ready(change, candidates, at, surges, outermost, first, growth)
    own = own_growth(growth, outermost[first..], threshold) else {
      proof candidate_is_passed_over(change, candidates, at, surges)
      continue
    }

    surge = Surge { path, now, baseline, growth: growth.rounded(), own_growth: own.rounded() }
    top = Outermost { path, growth }
    proof surge_is_chosen(change, candidates, at, surges, surge)
    proof surge_is_summed(change, surges, outermost, first, surge, top)
    proof surge_is_stacked(candidates, at, outermost, first, top)
    surges.push(surge)
    outermost.truncate(first)
    outermost.push(top)
  }

  proof all_are_chosen(change, candidates, surges)
  surges
}

// Returns where the surges at the end that are under `branch` begin.
fn first_below(outermost: [Outermost], branch: [u8]) -> Size {
  claim is_first_below(outermost, branch, result)

  (outermost.find_last_where(surge => not contains(branch, surge.path)) else -1) + 1
}

fn contains(branch: [u8], path: [u8]) -> Bool {
  claim result == is_under(path, branch)

  branch.is_empty()
    or path.starts_with(branch) and (path.size == branch.size or path[branch.size] == '/')
}

fn growth_between(baseline: Bounds, now: Bounds, scale: Scale) -> Growth {
  claim is_between(result, baseline, now, scale)

  Growth {
    lower: i128(now.lower) * whole_scale - i128(baseline.upper) * scale,
    upper: i128(now.upper) * whole_scale - i128(baseline.lower) * scale,
  }
}

// Returns the growth that the surges below don't explain, if that's sure to reach the threshold.
// They're taken at their upper bounds, so that their errors can't be blamed on this branch.
fn own_growth(growth: Growth, below: [Outermost], threshold: Int) -> Growth? {
  proved require threshold >= 1 and growth.lower <= growth.upper <= most_growth
  proved require every surge in below { surge.growth.is_gain() }
  claim (result is not none) == (growth.lower - uppers_of(below) >= whole_scale * threshold)
  claim if result is some(own) {
    own.lower == growth.lower - uppers_of(below)
      and own.upper == growth.upper - lowers_of(below)
      and own.lower <= growth.lower
      and own.is_gain()
  }

  least = i128(threshold) * whole_scale
  var own = growth
  for surge in below {
    // Each surge grew, so the rest could only take more away. Stopping keeps the sums in range.
    if own.lower < least { return none }
    own = Growth { lower: own.lower - surge.growth.upper, upper: own.upper - surge.growth.lower }
  }

  if own.lower >= least { own } else { none }
}

// Rounds outward, to whole bytes.
fn Growth.rounded(self) -> Bounds {
  proved require @is_gain()
  claim whole_scale * result.lower <= @lower < whole_scale * (result.lower + 1)
  claim whole_scale * (result.upper - 1) < @upper <= whole_scale * result.upper

  Bounds { lower: Int(@lower / whole_scale), upper: -Int((-@upper).floor_div(whole_scale)) }
}
