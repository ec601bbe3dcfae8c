// What's really so of an interval's requests. The claims measure a finder's answers against this.

import ./paths { Reach, is_under }
import ./terms { Request, Spot }

pub spec fn all_bytes(requests: [Request]) -> Int { requests.sum(request => request.bytes) }

pub spec fn are_counts(requests: [Request]) -> Bool {
  every request in requests { request.bytes >= 0 }
}

// A branch's true total.
pub spec fn bytes_under(requests: [Request], branch: [u8]) -> Int {
  requests.sum(request => if is_under(request.path, branch) { request.bytes } else { 0 })
}

// The true bytes under a branch that no more specific spot accounts for.
pub spec fn own_bytes(requests: [Request], spots: [Spot], branch: [u8]) -> Int {
  requests.sum(request => if is_own(request.path, spots, branch) { request.bytes } else { 0 })
}

pub spec fn is_own(path: [u8], spots: [Spot], branch: [u8]) -> Bool {
  is_under(path, branch)
    and not any spot in spots { spot.path.size > branch.size and is_under(path, spot.path) }
}

// True if a list has the root, and each branch that's within reach and has had any bytes.
pub spec fn has_every_branch(branches: [List<u8>], requests: [Request], reach: Reach) -> Bool {
  branches.has([]) and every branch: [u8] {
    if reach.covers(branch) and bytes_under(requests, branch) > 0 { branches.has(branch) }
  }
}

pub proof fn root_has_all(requests: [Request]) {
  claim bytes_under(requests, []) == all_bytes(requests)
}

pub proof fn higher_has_more(requests: [Request], branch: [u8], higher: [u8]) {
  require are_counts(requests), is_under(branch, higher)
  claim 0 <= bytes_under(requests, branch) <= bytes_under(requests, higher) <= all_bytes(requests)
}
