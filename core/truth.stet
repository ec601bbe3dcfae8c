// What's really so of an interval's requests. The claims measure a finder's answers against this.

part proofs/truth

import ./paths { Reach, is_under }
import ./terms { Bounds, Limits, Request, Spot, Surge }

pub spec fn all_bytes(requests: [Request]) -> Int { requests.sum(request => request.bytes) }

pub spec fn are_counts(requests: [Request]) -> Bool {
  every request in requests { request.bytes >= 0 }
}

// A branch's true total.
pub spec fn bytes_under(requests: [Request], branch: [u8]) -> Int {
  requests.sum(request => if is_under(request.path, branch) { request.bytes } else { 0 })
}

pub spec fn requests_under(requests: [Request], branch: [u8]) -> Int {
  requests.count(request => is_under(request.path, branch))
}

// The true bytes under a branch that no more specific spot accounts for.
pub spec fn own_bytes(requests: [Request], spots: [Spot], branch: [u8]) -> Int {
  requests.sum(request => if is_own(request.path, spots, branch) { request.bytes } else { 0 })
}

pub spec fn is_own(path: [u8], spots: [Spot], branch: [u8]) -> Bool {
  is_under(path, branch)
    and not any spot in spots { spot.path.size > branch.size and is_under(path, spot.path) }
}

// True if the root and all the branches that could get a counter are no more than the budget.
pub spec fn all_branches_fit(requests: [Request], limits: Limits) -> Bool {
  any branches: List<List<u8>> {
    branches.size <= limits.budget and has_every_branch(branches, requests, limits.reach)
  }
}

// True if a list has the root, and each branch that's within reach and has had any bytes.
pub spec fn has_every_branch(branches: [List<u8>], requests: [Request], reach: Reach) -> Bool {
  branches.has([]) and every branch: [u8] {
    if reach.covers(branch) and bytes_under(requests, branch) > 0 { branches.has(branch) }
  }
}

pub spec fn spots_below(spots: [Spot], branch: [u8]) -> Int {
  spots.count(spot => is_under(spot.path, branch) and spot.path != branch)
}

// What a report's spots are judged by.
pub spec data Standard { requests: List<Request>, reach: Reach, threshold: Int, max_error: Int }

pub spec fn Standard.is_met_by(self, spots: [Spot]) -> Bool {
  are_distinct(spots)
    and (every spot in spots { @is_fair(spots, spot) })
    and every branch: [u8] { not @is_missed(spots, branch) }
}

// How far apart the bounds on a branch's own bytes may be. Its counter can be off by `max_error`,
// and so can that of each spot below it.
pub spec fn Standard.margin(self, spots: [Spot], branch: [u8]) -> Int {
  @max_error * (1 + spots_below(spots, branch))
}

// True if a spot's bounds are right and narrow, and it really has `threshold` bytes of its own.
pub spec fn Standard.is_fair(self, spots: [Spot], spot: Spot) -> Bool {
  @reach.covers(spot.path)
    and spot.total.hold(bytes_under(@requests, spot.path))
    and spot.total.upper - spot.total.lower <= @max_error
    and spot.own.hold(own_bytes(@requests, spots, spot.path))
    and spot.own.upper - spot.own.lower <= @margin(spots, spot.path)
    and spot.own.lower >= @threshold
}

// True if a branch isn't listed, though it's within reach and passes the threshold by its margin.
pub spec fn Standard.is_missed(self, spots: [Spot], branch: [u8]) -> Bool {
  @reach.covers(branch)
    and not (any spot in spots { spot.path == branch })
    and own_bytes(@requests, spots, branch) >= @threshold + @margin(spots, branch)
}

pub spec fn are_distinct(spots: [Spot]) -> Bool {
  every j in 0..spots.size {
    every i in 0..j { spots[i].path != spots[j].path }
  }
}

// True if the spots go from the highest lower bound on their own bytes, and then by path.
pub spec fn are_in_order(spots: [Spot]) -> Bool {
  every j in 0..spots.size {
    every i in 0..j {
      spots[i].own.lower > spots[j].own.lower
        or spots[i].own.lower == spots[j].own.lower and spots[i].path < spots[j].path
    }
  }
}

// The true bytes under a branch that no more specific surge accounts for.
pub spec fn bytes_outside(requests: [Request], surges: [Surge], branch: [u8]) -> Int {
  requests.sum(request => if is_outside(request.path, surges, branch) { request.bytes } else { 0 })
}

pub spec fn is_outside(path: [u8], surges: [Surge], branch: [u8]) -> Bool {
  is_under(path, branch)
    and not any surge in surges { surge.path.size > branch.size and is_under(path, surge.path) }
}

pub spec fn surges_below(surges: [Surge], branch: [u8]) -> Int {
  surges.count(surge => is_under(surge.path, branch) and surge.path != branch)
}

// What a comparison's surges are judged by. The scale, and so all true growth, is in millionths.
pub spec data Change {
  requests: List<Request>,
  baseline: List<Request>,
  scale: Int,
  reach: Reach,
  threshold: Int,
  doubt: Int,
}

pub spec fn Change.growth(self, branch: [u8]) -> Int {
  1_000_000 * bytes_under(@requests, branch) - @scale * bytes_under(@baseline, branch)
}

pub spec fn Change.own_growth(self, surges: [Surge], branch: [u8]) -> Int {
  1_000_000 * bytes_outside(@requests, surges, branch)
    - @scale * bytes_outside(@baseline, surges, branch)
}

// This is a branch's margin, without the one byte that's for rounding.
pub spec fn Change.unrounded_margin(self, surges: [Surge], branch: [u8]) -> Int {
  @doubt * (1 + surges_below(surges, branch))
}

pub spec fn Change.is_told_by(self, surges: [Surge]) -> Bool {
  are_distinct_surges(surges)
    and (every surge in surges { @is_fair(surges, surge) })
    and every branch: [u8] { not @is_missed(surges, branch) }
}

// True if a surge's bounds are right and narrow, and it really grew by `threshold` of its own.
pub spec fn Change.is_fair(self, surges: [Surge], surge: Surge) -> Bool {
  path = surge.path
  @reach.covers(path)
    and surge.now.hold(bytes_under(@requests, path))
    and surge.baseline.hold(bytes_under(@baseline, path))
    and @are_narrow(surge.now, surge.baseline)
    and is_rounded_from(surge.growth, @growth(path), @doubt)
    and is_rounded_from(
      surge.own_growth,
      @own_growth(surges, path),
      @unrounded_margin(surges, path),
    )
    and surge.growth.lower >= surge.own_growth.lower >= @threshold
}

// True if the doubt covers the width of a branch's bounds now, and the scale times the baseline's.
pub spec fn Change.are_narrow(self, now: Bounds, baseline: Bounds) -> Bool {
  1_000_000 * (now.upper - now.lower) + @scale * (baseline.upper - baseline.lower)
    <= 1_000_000 * @doubt
}

// True if some bounds hold a value, and are at most a byte further apart than `width`. If that's 0,
// they're the value rounded down and up.
pub spec fn is_rounded_from(bounds: Bounds, millionths: Int, width: Int) -> Bool {
  1_000_000 * bounds.lower <= millionths <= 1_000_000 * bounds.upper
    and bounds.upper - bounds.lower <= width + 1
    and (width > 0 or 1_000_000 * (bounds.upper - 1) < millionths < 1_000_000 * (bounds.lower + 1))
}

// True if a branch isn't listed, though it's within reach and its own growth passes the threshold
// by its margin.
pub spec fn Change.is_missed(self, surges: [Surge], branch: [u8]) -> Bool {
  @reach.covers(branch)
    and not (any surge in surges { surge.path == branch })
    and @own_growth(surges, branch) >= 1_000_000 * (@threshold + @unrounded_margin(surges, branch))
}

pub spec fn are_distinct_surges(surges: [Surge]) -> Bool {
  every j in 0..surges.size {
    every i in 0..j { surges[i].path != surges[j].path }
  }
}

// True if the surges go from the highest lower bound on their own growth, and then by path.
pub spec fn are_surges_in_order(surges: [Surge]) -> Bool {
  every j in 0..surges.size {
    every i in 0..j {
      surges[i].own_growth.lower > surges[j].own_growth.lower
        or surges[i].own_growth.lower == surges[j].own_growth.lower
          and surges[i].path < surges[j].path
    }
  }
}
