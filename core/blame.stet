// Decides which branches to blame for an interval's traffic.

import ./paths
import ./tally { Bounds, Tally }

// A branch that's heavy even without the traffic of the spots below it.
pub data Spot {
  // The root's is empty.
  path: List<u8>,

  // All the bytes under the branch.
  total: Bounds,

  // The bytes that are under the branch and aren't under a more specific spot.
  own: Bounds,
}

// The spots in one subtree, and how many bytes they account for together.
type Findings { spots: List<Spot> = [], explained: Bounds = Bounds { lower: 0, upper: 0 } }

// Returns the branches that are sure to have at least `threshold` bytes of their own, busiest
// first.
pub fn find_spots(tally: Tally, threshold: Int) -> List<Spot> {
  require threshold >= 1

  var heavy = List<[u8]>()
  for branch, counter in tally.counters {
    if counter.lower >= threshold { heavy.push(branch) }
  }

  var spots = examine(tally, threshold, "", heavy).spots
  spots.sort_with(is_listed_before)
  spots
}

fn is_listed_before(a: Spot, b: Spot) -> Bool {
  if a.own.lower != b.own.lower { a.own.lower > b.own.lower } else { a.path < b.path }
}

// Finds the spots at or below `branch`. `heavy` has the branches there that are worth a look.
fn examine(tally: Tally, threshold: Int, branch: [u8], heavy: [[u8]]) -> Findings {
  total = tally.bounds(branch)
  var found = Findings {}
  for child, below in by_child(branch, heavy) {
    found.absorb(examine(tally, threshold, child, below), total.upper)
  }

  // The children are taken at their upper bounds, so that bytes which they had before they got
  // their counters can't be blamed on this branch.
  own = Bounds {
    lower: total.lower - found.explained.upper,
    upper: total.upper - found.explained.lower,
  }

  if own.lower >= threshold {
    found.spots.push(Spot { path: branch, total, own })
    found.explained = total
  }

  found
}

// Groups the branches that are below `branch` by which of its children they're under.
fn by_child(branch: [u8], heavy: [[u8]]) -> Map<[u8], List<[u8]>> {
  var groups = Map<[u8], List<[u8]>>()
  for path in heavy {
    if path.size > branch.size {
      groups.get_or_insert(path[..paths.child_end(path, branch.size)], []).push(path)
    }
  }

  groups
}

// Adds a sibling subtree's findings. Together they can't explain more than `most`, which is their
// parent's upper bound.
fn Findings.absorb(edit self, take other: Findings, most: Int) {
  @explained.lower += other.explained.lower
  @explained.upper += min(other.explained.upper, most - @explained.upper)
  @spots.append(take other.spots)
}
