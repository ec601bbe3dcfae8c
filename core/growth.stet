// Chooses the same surges as plain/growth.stet, without trying each branch against all the others.

must only panic explicitly

import ./terms { Bounds, Scale, Surge, whole_scale }

// A branch that may be a surge, with bounds on its bytes in each interval.
pub data Candidate { path: [u8], now: Bounds, baseline: Bounds }

// Bounds on growth, in millionths of a byte. Rounding them any sooner would widen a parent's bounds
// by a byte for each surge below it.
data Growth { lower: i128, upper: i128 }

// A surge that has none above it so far.
data Outermost { path: [u8], growth: Growth }

// Returns the candidates whose own growth is sure to reach `threshold`, highest first.
pub fn find_surges(take candidates: List<Candidate>, scale: Scale, threshold: Int) -> List<Surge> {
  proved require threshold >= 1

  candidates.sort_by(candidate => sort_key(candidate.path))
  var surges = List<Surge>(), outermost = List<Outermost>()
  for Candidate { path, now, baseline } in reverse candidates {
    growth = growth_between(baseline, now, scale)
    first_below = (outermost.find_last_where(other => not contains(path, other.path)) else -1) + 1
    own = own_growth(growth, outermost[first_below..], threshold) else continue

    surges.push(Surge { path, now, baseline, growth: growth.rounded(), own_growth: own.rounded() })
    outermost.truncate(first_below)
    outermost.push(Outermost { path, growth })
  }

  surges.sort_by(surge => (-surge.own_growth.lower, surge.path[..]))
  surges
}

// In this order, the branches below each one come straight after it. The paths alone wouldn't do,
// as "/a.b" is between "/a" and "/a/b".
fn sort_key(branch: [u8]) -> List<u8> {
  if branch.is_empty() { [] } else { concat([branch, "/"]) }
}

// True if `path` is below `branch`.
fn contains(branch: [u8], path: [u8]) -> Bool {
  branch.is_empty() or path.get(branch.size) == '/' and path.starts_with(branch)
}

fn growth_between(baseline: Bounds, now: Bounds, scale: Scale) -> Growth {
  Growth {
    lower: i128(now.lower) * whole_scale - i128(baseline.upper) * scale,
    upper: i128(now.upper) * whole_scale - i128(baseline.lower) * scale,
  }
}

// Returns the growth that the surges below don't explain, if that's sure to reach the threshold.
// They're taken at their upper bounds, so that their doubt can't be blamed on this branch.
fn own_growth(growth: Growth, below: [Outermost], threshold: Int) -> Growth? {
  least = i128(threshold) * whole_scale
  var own = growth
  for surge in below {
    // Each surge grew, so the rest could only take more away.
    if own.lower < least { return none }
    own = Growth { lower: own.lower - surge.growth.upper, upper: own.upper - surge.growth.lower }
  }

  if own.lower >= least { own } else { none }
}

// Rounds outward, to whole bytes.
fn Growth.rounded(self) -> Bounds {
  Bounds { lower: Int(@lower / whole_scale), upper: Int((@upper + whole_scale - 1) / whole_scale) }
}
