// What's really so of an interval's requests. The claims measure a finder's answers against this.

part proofs/truth

import ./paths { Reach, is_under }
import ./terms { Limits, Request, Spot }

pub spec fn all_bytes(requests: [Request]) -> Int { requests.sum(request => request.bytes) }

pub spec fn are_counts(requests: [Request]) -> Bool {
  every request in requests { request.bytes >= 0 }
}

// A branch's true total.
pub spec fn bytes_under(requests: [Request], branch: [u8]) -> Int {
  requests.sum(request => if is_under(request.path, branch) { request.bytes } else { 0 })
}

// The true bytes under a branch that no more specific spot accounts for.
pub spec fn own_bytes(requests: [Request], spots: [Spot], branch: [u8]) -> Int {
  requests.sum(request => if is_own(request.path, spots, branch) { request.bytes } else { 0 })
}

pub spec fn is_own(path: [u8], spots: [Spot], branch: [u8]) -> Bool {
  is_under(path, branch)
    and not any spot in spots { spot.path.size > branch.size and is_under(path, spot.path) }
}

// True if the root and all the branches that could get a counter are no more than the budget.
pub spec fn all_branches_fit(requests: [Request], limits: Limits) -> Bool {
  any branches: List<List<u8>> {
    branches.size <= limits.budget and has_every_branch(branches, requests, limits.reach)
  }
}

// True if a list has the root, and each branch that's within reach and has had any bytes.
pub spec fn has_every_branch(branches: [List<u8>], requests: [Request], reach: Reach) -> Bool {
  branches.has([]) and every branch: [u8] {
    if reach.covers(branch) and bytes_under(requests, branch) > 0 { branches.has(branch) }
  }
}

pub spec fn spots_below(spots: [Spot], branch: [u8]) -> Int {
  spots.count(spot => is_under(spot.path, branch) and spot.path != branch)
}

// What a report's spots are judged by.
pub spec data Standard { requests: List<Request>, reach: Reach, threshold: Int, max_error: Int }

pub spec fn Standard.is_met_by(self, spots: [Spot]) -> Bool {
  are_distinct(spots)
    and (every spot in spots { @is_fair(spots, spot) })
    and every branch: [u8] { not @is_missed(spots, branch) }
}

// The doubt about a branch's own bytes comes from its counter and those of the spots below it.
pub spec fn Standard.doubt_about(self, spots: [Spot], branch: [u8]) -> Int {
  @max_error * (1 + spots_below(spots, branch))
}

// True if a spot's bounds are right and narrow, and it really has `threshold` bytes of its own.
pub spec fn Standard.is_fair(self, spots: [Spot], spot: Spot) -> Bool {
  @reach.covers(spot.path)
    and spot.total.hold(bytes_under(@requests, spot.path))
    and spot.total.upper - spot.total.lower <= @max_error
    and spot.own.hold(own_bytes(@requests, spots, spot.path))
    and spot.own.upper - spot.own.lower <= @doubt_about(spots, spot.path)
    and spot.own.lower >= @threshold
}

// True if a branch isn't listed, though it's within reach and heavy beyond all doubt.
pub spec fn Standard.is_missed(self, spots: [Spot], branch: [u8]) -> Bool {
  @reach.covers(branch)
    and not (any spot in spots { spot.path == branch })
    and own_bytes(@requests, spots, branch) >= @threshold + @doubt_about(spots, branch)
}

pub spec fn are_distinct(spots: [Spot]) -> Bool {
  every j in 0..spots.size {
    every i in 0..j { spots[i].path != spots[j].path }
  }
}

// True if the spots go from the highest lower bound on their own bytes, and then by path.
pub spec fn are_in_order(spots: [Spot]) -> Bool {
  every j in 0..spots.size {
    every i in 0..j {
      spots[i].own.lower > spots[j].own.lower
        or spots[i].own.lower == spots[j].own.lower and spots[i].path < spots[j].path
    }
  }
}
