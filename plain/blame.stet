// Decides which branches to blame for an interval's traffic.

must only panic explicitly

part proofs/blame

import ../core/paths { is_under }
import ../core/terms { Bounds, Request, Spot }
import ../core/truth { Standard, bytes_under, own_bytes, listed_below }
import ./tally { Tally }

// The library's spots are judged by the same standard.
pub spec fn standard_of(tally: Tally, threshold: Int) -> Standard {
  Standard {
    requests: tally.history,
    reach: tally.limits.reach,
    threshold,
    max_error: tally.max_error,
  }
}

spec fn is_fair(tally: Tally, threshold: Int, spots: [Spot], spot: Spot) -> Bool {
  standard_of(tally, threshold).is_fair(spots, spot)
}

spec fn is_missed(tally: Tally, threshold: Int, spots: [Spot], branch: [u8]) -> Bool {
  standard_of(tally, threshold).is_missed(spots, branch)
}

// The spots in one subtree, and how many bytes they account for together.
type Findings { spots: List<Spot> = [], explained: Bounds = Bounds { lower: 0, upper: 0 } }

// Returns the branches that are sure to have at least `threshold` bytes of their own, busiest
// first.
pub fn find_spots(tally: Tally, threshold: Int) -> List<Spot> {
  require threshold >= 1
  claim standard_of(tally, threshold).is_met_by(result) and truth.are_in_order(result)

  heavy = heavy_branches(tally, threshold)
  var spots = examine(tally, threshold, "", heavy).spots
  spec unsorted = spots
  spots.sort_with(is_listed_before)
  proof truth.order_does_not_matter(standard_of(tally, threshold), unsorted, spots)
  spots
}

// Returns the branches below the root that are sure to have `threshold` bytes in all.
fn heavy_branches(tally: Tally, threshold: Int) -> List<[u8]> {
  claim every branch, counter in tally.counters {
    if counter.lower >= threshold { result.has(branch) }
  }

  claim every branch in result { tally.limits.reach.covers(branch) }

  var heavy = List<[u8]>()
  for branch, counter in tally.counters {
    if counter.lower >= threshold { heavy.push(branch) }
  }

  heavy
}

fn is_listed_before(a: Spot, b: Spot) -> Bool {
  if a.own.lower != b.own.lower { a.own.lower > b.own.lower } else { a.path < b.path }
}

// Finds the spots at or below `branch`. `heavy` has the branches there that are worth a look.
fn examine(tally: Tally, threshold: Int, branch: [u8], heavy: [[u8]]) -> Findings {
  proved require threshold >= 1,
    every path in heavy { is_under(path, branch) and tally.limits.reach.covers(path) }
  proved require tally.limits.reach.covers(branch)
  claim are_sound(tally, threshold, result)
  claim every spot in result.spots { is_under(spot.path, branch) }
  claim not is_missed(tally, threshold, result.spots, branch)
  claim every path in heavy { not is_missed(tally, threshold, result.spots, path) }

  total = tally.bounds(branch)
  var found = Findings {}
  children = by_child(branch, heavy)
  for child, below in children {
    invariant are_sound(tally, threshold, found) and found.explained.upper <= total.upper
    invariant every spot in found.spots {
      is_under(spot.path, branch) and spot.path.size > branch.size
    }

    invariant every other, _ in children {
      if _rest.has(other) {
        every spot in found.spots { not is_under(spot.path, other) }
      }
    }

    invariant every other, group in children {
      if not _rest.has(other) {
        every path in group { not is_missed(tally, threshold, found.spots, path) }
      }
    }

    prove is_under(below[0], child) and tally.limits.reach.covers(below[0])
    more = examine(tally, threshold, child, below)
    proof stay_under_one_child(more.spots, branch, child)
    proof siblings_are_apart(found.spots, more.spots, branch, child)
    proof own_is_the_rest(tally.history, found.spots + more.spots, branch)
    found.absorb(more, total.upper, proof_only(tally), proof_only(threshold))
  }

  // The children are taken at their upper bounds, so that bytes which they had before they got
  // their counters can't be blamed on this branch.
  own = Bounds {
    lower: total.lower - found.explained.upper,
    upper: total.upper - found.explained.lower,
  }

  proof own_is_the_rest(tally.history, found.spots, branch)
  prove not own.lower < threshold or not is_missed(tally, threshold, found.spots, branch)
  prove every path in heavy {
    path == branch or not is_missed(tally, threshold, found.spots, path)
  }

  if own.lower >= threshold {
    spot = Spot { path: branch, total, own }
    proof parent_is_added(tally, threshold, found.spots, spot)
    found.spots.push(spot)
    found.explained = total
  }

  found
}

// Groups the branches that are below `branch` by which of its children they're under.
fn by_child(branch: [u8], heavy: [[u8]]) -> Map<[u8], List<[u8]>> {
  proved require every path in heavy { is_under(path, branch) }
  claim every child, group in result {
    is_child(child, branch)
      and group.size > 0
      and every path in group { is_under(path, child) and heavy.has(path) }
  }

  claim every path in heavy {
    if path.size > branch.size {
      any _, group in result { group.has(path) }
    }
  }

  below = heavy.filter(path => path.size > branch.size)
  below.group_by(path => child_toward(branch, path))
}

// Returns the child of `branch` that `path` is under.
fn child_toward(branch: [u8], path: [u8]) -> [u8] {
  require branch.size < path.size
  claim if is_under(path, branch) { is_child(result, branch) and is_under(path, result) }

  path[..paths.child_end(path, branch.size)]
}

// Adds a sibling subtree's findings. Together they can't explain more than `most`, which is their
// parent's upper bound.
fn Findings.absorb(
  edit self,
  take other: Findings,
  most: Int,
  tally: ProofOnly<Tally>,
  threshold: ProofOnly<Int>,
) {
  proved require are_sound(tally, threshold, self),
    are_sound(tally, threshold, other),
    are_apart(@spots, other.spots)
  proved require assigned_bytes(tally.history, @spots + other.spots) <= most,
    @explained.upper <= most
  claim are_sound(tally, threshold, self) and @explained.upper <= most
  claim identical(@spots, old @spots + (old other).spots)
  claim every branch: [u8] {
    if is_missed(tally, threshold, @spots, branch) {
      is_missed(tally, threshold, old @spots, branch)
        and is_missed(tally, threshold, (old other).spots, branch)
    }
  }

  proof siblings_are_joined(tally, threshold, @spots, other.spots)
  @explained.lower += other.explained.lower
  @explained.upper += min(other.explained.upper, most - @explained.upper)
  @spots.append(take other.spots)
}
