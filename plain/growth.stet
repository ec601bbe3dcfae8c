// Decides which branches grew between a baseline and this interval.

import ../core/terms { Bounds, Scale, Surge, whole_scale }
import ./tally { Tally }

// Bounds on growth, in millionths of a byte. Rounding them any sooner would widen a parent's bounds
// by a byte for each surge below it.
data Growth { lower: i128, upper: i128 }

// A surge that has none above it so far.
data Outermost { path: [u8], growth: Growth }

// Returns the branches whose own growth is sure to reach `threshold`, highest first.
pub fn find_surges(now: Tally, baseline: Tally, scale: Scale, threshold: Int) -> List<Surge> {
  require threshold >= 1

  // A branch with no counter may have had no bytes, so it isn't sure to have grown.
  var branches = now.counters.keys()
  branches.push([])
  branches.sort_by_int(branch => -branch.size)

  var surges = List<Surge>(), outermost = List<Outermost>()
  for path in branches {
    (bytes, before) = (now.bounds(path), baseline.bounds(path))
    growth = Growth {
      lower: i128(bytes.lower) * whole_scale - i128(before.upper) * scale,
      upper: i128(bytes.upper) * whole_scale - i128(before.lower) * scale,
    }

    below = outermost.filter(other => contains(path, other.path))
    own = Growth {
      lower: growth.lower - below.sum(other => other.growth.upper),
      upper: growth.upper - below.sum(other => other.growth.lower),
    }

    if own.lower >= i128(threshold) * whole_scale {
      surges.push(Surge {
        path,
        now: bytes,
        baseline: before,
        growth: rounded(growth),
        own_growth: rounded(own),
      })

      outermost.retain(other => not contains(path, other.path))
      outermost.push(Outermost { path, growth })
    }
  }

  surges.sort_by(surge => (-surge.own_growth.lower, surge.path[..]))
  surges
}

// True if `path` is below `branch`.
fn contains(branch: [u8], path: [u8]) -> Bool {
  branch.is_empty() or path.starts_with(branch) and path.get(branch.size) == '/'
}

fn rounded(growth: Growth) -> Bounds {
  Bounds {
    lower: Int(growth.lower.floor_div(whole_scale)),
    upper: -Int((-growth.upper).floor_div(whole_scale)),
  }
}
