// What's really so of an interval's requests. The claims measure a finder's answers against this.

part proofs/truth

import ./paths { Reach, is_under }
import ./terms { Bounds, Limits, Request, Spot, Surge }

pub spec fn all_bytes(requests: [Request]) -> Int { requests.sum(request => request.bytes) }

pub spec fn are_counts(requests: [Request]) -> Bool {
  every request in requests { request.bytes >= 0 }
}

// A branch's true total.
pub spec fn bytes_under(requests: [Request], branch: [u8]) -> Int {
  requests.sum(request => if is_under(request.path, branch) { request.bytes } else { 0 })
}

pub spec fn requests_under(requests: [Request], branch: [u8]) -> Int {
  requests.count(request => is_under(request.path, branch))
}

// True if the root and all the branches that could get a counter are no more than the budget.
pub spec fn all_branches_fit(requests: [Request], limits: Limits) -> Bool {
  any branches: List<List<u8>> {
    branches.size <= limits.budget and has_every_branch(branches, requests, limits.reach)
  }
}

// True if a list has the root, and each branch that's within reach and has had any bytes.
pub spec fn has_every_branch(branches: [List<u8>], requests: [Request], reach: Reach) -> Bool {
  branches.has([]) and every branch: [u8] {
    if reach.covers(branch) and bytes_under(requests, branch) > 0 { branches.has(branch) }
  }
}

// A report lists spots, and a comparison lists surges. The next five terms are the same for both.
pub trait Listed {
  spec branch(self) -> [u8]

  // The lower bound on what it's blamed for.
  spec least_own(self) -> Int
}

Spot is Listed {
  spec fn branch(self) -> [u8] { @path }
  spec fn least_own(self) -> Int { @own.lower }
}

Surge is Listed {
  spec fn branch(self) -> [u8] { @path }
  spec fn least_own(self) -> Int { @own_growth.lower }
}

// True if a path is under a branch, and under no more specific one that's listed.
pub spec fn is_own<T: Listed>(path: [u8], listed: [T], branch: [u8]) -> Bool {
  is_under(path, branch) and not any item in listed {
    item.branch().size > branch.size and is_under(path, item.branch())
  }
}

// The true bytes under a branch that no more specific one in the list accounts for.
pub spec fn own_bytes<T: Listed>(requests: [Request], listed: [T], branch: [u8]) -> Int {
  requests.sum(request => if is_own(request.path, listed, branch) { request.bytes } else { 0 })
}

pub spec fn listed_below<T: Listed>(listed: [T], branch: [u8]) -> Int {
  listed.count(item => is_under(item.branch(), branch) and item.branch() != branch)
}

pub spec fn are_distinct<T: Listed>(listed: [T]) -> Bool {
  every j in 0..listed.size {
    every i in 0..j { listed[i].branch() != listed[j].branch() }
  }
}

// True if a list goes from the highest lower bound on what each is blamed for, and then by path.
pub spec fn are_in_order<T: Listed>(listed: [T]) -> Bool {
  every j in 0..listed.size {
    every i in 0..j {
      (first, second) = (listed[i], listed[j])
      first.least_own() > second.least_own()
        or first.least_own() == second.least_own() and first.branch() < second.branch()
    }
  }
}

// What a report's spots are judged by.
pub spec data Standard { requests: List<Request>, reach: Reach, threshold: Int, max_error: Int }

pub spec fn Standard.is_met_by(self, spots: [Spot]) -> Bool {
  are_distinct(spots)
    and (every spot in spots { @is_fair(spots, spot) })
    and every branch: [u8] { not @is_missed(spots, branch) }
}

// How far apart the bounds on a branch's own bytes may be. Its counter can be off by `max_error`,
// and so can that of each spot below it.
pub spec fn Standard.margin(self, spots: [Spot], branch: [u8]) -> Int {
  @max_error * (1 + listed_below(spots, branch))
}

// True if a spot's bounds are right and narrow, and it really has `threshold` bytes of its own.
pub spec fn Standard.is_fair(self, spots: [Spot], spot: Spot) -> Bool {
  @reach.covers(spot.path)
    and spot.total.hold(bytes_under(@requests, spot.path))
    and spot.total.upper - spot.total.lower <= @max_error
    and spot.own.hold(own_bytes(@requests, spots, spot.path))
    and spot.own.upper - spot.own.lower <= @margin(spots, spot.path)
    and spot.own.lower >= @threshold
}

// True if a branch isn't listed, though it's within reach and passes the threshold by its margin.
pub spec fn Standard.is_missed(self, spots: [Spot], branch: [u8]) -> Bool {
  @reach.covers(branch)
    and not (any spot in spots { spot.path == branch })
    and own_bytes(@requests, spots, branch) >= @threshold + @margin(spots, branch)
}

// What a comparison's surges are judged by. The scale, and so all true growth, is in millionths.
pub spec data Change {
  requests: List<Request>,
  baseline: List<Request>,
  scale: Int,
  reach: Reach,
  threshold: Int,
  doubt: Int,
}

pub spec fn Change.growth(self, branch: [u8]) -> Int {
  1_000_000 * bytes_under(@requests, branch) - @scale * bytes_under(@baseline, branch)
}

pub spec fn Change.own_growth(self, surges: [Surge], branch: [u8]) -> Int {
  1_000_000 * own_bytes(@requests, surges, branch) - @scale * own_bytes(@baseline, surges, branch)
}

// This is a branch's margin, without the one byte that's for rounding.
pub spec fn Change.unrounded_margin(self, surges: [Surge], branch: [u8]) -> Int {
  @doubt * (1 + listed_below(surges, branch))
}

pub spec fn Change.is_met_by(self, surges: [Surge]) -> Bool {
  are_distinct(surges)
    and (every surge in surges { @is_fair(surges, surge) })
    and every branch: [u8] { not @is_missed(surges, branch) }
}

// True if a surge's bounds are right and narrow, and it really grew by `threshold` of its own.
pub spec fn Change.is_fair(self, surges: [Surge], surge: Surge) -> Bool {
  path = surge.path
  @reach.covers(path)
    and surge.now.hold(bytes_under(@requests, path))
    and surge.baseline.hold(bytes_under(@baseline, path))
    and @are_narrow(surge.now, surge.baseline)
    and is_rounded_from(surge.growth, @growth(path), @doubt)
    and is_rounded_from(
      surge.own_growth,
      @own_growth(surges, path),
      @unrounded_margin(surges, path),
    )
    and surge.growth.lower >= surge.own_growth.lower >= @threshold
}

// True if the doubt covers the width of a branch's bounds now, and the scale times the baseline's.
pub spec fn Change.are_narrow(self, now: Bounds, baseline: Bounds) -> Bool {
  1_000_000 * (now.upper - now.lower) + @scale * (baseline.upper - baseline.lower)
    <= 1_000_000 * @doubt
}

// True if some bounds hold a value, and are at most a byte further apart than `width`. If that's 0,
// they're the value rounded down and up.
pub spec fn is_rounded_from(bounds: Bounds, millionths: Int, width: Int) -> Bool {
  1_000_000 * bounds.lower <= millionths <= 1_000_000 * bounds.upper
    and bounds.upper - bounds.lower <= width + 1
    and (width > 0 or 1_000_000 * (bounds.upper - 1) < millionths < 1_000_000 * (bounds.lower + 1))
}

// True if a branch isn't listed, though it's within reach and its own growth passes the threshold
// by its margin.
pub spec fn Change.is_missed(self, surges: [Surge], branch: [u8]) -> Bool {
  @reach.covers(branch)
    and not (any surge in surges { surge.path == branch })
    and @own_growth(surges, branch) >= 1_000_000 * (@threshold + @unrounded_margin(surges, branch))
}
