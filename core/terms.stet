// What goes into a finder, and what comes out.

import ./paths { Reach }

// A share of the traffic is given in parts per million.
pub const whole_share = 1_000_000
pub type Share = Int where 1 <= it <= whole_share

// So is the scale that a baseline is multiplied by, which makes growth a whole number of
// millionths.
pub const whole_scale = 1_000_000
pub const largest_scale = 1000 * whole_scale
pub type Scale = Int where 1 <= it <= largest_scale

// The bytes that each request weighs on top of its own.
pub type Charge = Int where it >= 0

pub data Options {
  // The most counters that there may be, including the root's. It's at least twice `max_depth`,
  // or four times with a baseline.
  budget: Int,

  // Branches that are deeper than this get no counters. It's from 1 to `deepest_level`.
  max_depth: Int,

  // Nor do branches whose paths are longer than this. It's at least 1.
  max_path_bytes: Int,

  // If this is true, one ended interval is kept to compare others with. It takes half the budget.
  keeps_baseline: Bool = false,

  // Each request weighs its bytes plus this, which is at least 0. Every answer that's in bytes is
  // in that weight.
  charge: Int = 0,
}

pub type InvalidOption = budget | max_depth | max_path_bytes | charge

// One request that the gateway served.
pub data Request { path: [u8], bytes: Int }

// True if `counted` are just the `given` requests, in order, each with the charge added once.
pub spec fn are_charged(counted: [Request], given: [Request], charge: Int) -> Bool {
  counted.size == given.size and every i in 0..given.size {
    counted[i].path == given[i].path and counted[i].bytes == given[i].bytes + charge
  }
}

// True if `after` is `before` and then a batch, with its charges.
pub spec fn is_added(after: [Request], before: [Request], batch: [Request], charge: Int) -> Bool {
  before.is_prefix_of(after) and are_charged(after[before.size..], batch, charge)
}

// A request whose path is passed apart from it, in a text with those of its batch.
pub data PackedRequest { path_size: Int, bytes: Int }

// Where a packed request's path starts. Each of those before it is followed by one more byte.
pub spec fn path_start(packed: [PackedRequest], i: Int) -> Int {
  require 0 <= i <= packed.size

  packed[..i].sum(request => request.path_size + 1)
}

pub spec fn lies_in(text: [u8], packed: [PackedRequest], i: Int) -> Bool {
  0 <= i < packed.size
    and 0 <= path_start(packed, i) <= path_start(packed, i) + packed[i].path_size <= text.size
}

// True if `requests` are just the packed ones, in order, each with the charge added once.
pub spec fn are_unpacked(
  requests: [Request],
  text: [u8],
  packed: [PackedRequest],
  charge: Int,
) -> Bool {
  requests.size == packed.size
    and every i in 0..packed.size { is_unpacked(requests[i], text, packed, i, charge) }
}

pub spec fn is_unpacked(
  request: Request,
  text: [u8],
  packed: [PackedRequest],
  i: Int,
  charge: Int,
) -> Bool {
  lies_in(text, packed, i)
    and request.bytes == packed[i].bytes + charge
    and request.path == text[path_start(packed, i)..][..packed[i].path_size]
}

// Why a batch was refused. The numbers are the index of the request.
pub type Refusal = negative_bytes(Int) | total_too_large | path_outside_text(Int)

// The bytes of the requests whose paths are too deep or too long.
pub spec fn truncated_bytes(requests: [Request], reach: Reach) -> Int {
  requests.sum(request => if reach.covers(request.path) { 0 } else { request.bytes })
}

// True if a batch has no negative count, and no more than `room` bytes in all with its charges.
pub spec fn fits(batch: [Request], charge: Int, room: Int) -> Bool {
  batch.all(request => request.bytes >= 0) and batch.sum(request => request.bytes + charge) <= room
}

// The root's counter is part of the budget. After a fold, there has to be room for a whole path.
pub data Limits { budget: Int, reach: Reach } where budget >= 2 * reach.max_depth

// A number of bytes that's known to be from `lower` to `upper`, inclusive.
pub data Bounds { lower: Int, upper: Int }

pub spec fn Bounds.hold(self, bytes: Int) -> Bool { 0 <= @lower <= bytes <= @upper }

// A branch that's heavy even without the traffic of the spots below it.
pub data Spot {
  // The root's is empty.
  path: List<u8>,

  // All the bytes under the branch.
  total: Bounds,

  // The bytes that are under the branch and aren't under a more specific spot.
  own: Bounds,
}

pub data Report {
  // The number of requests in the interval, including those of 0 bytes.
  requests: Int,

  // The number of requests in the batches that were refused. They're in no other figure.
  refused: Int,

  // All the bytes in the interval, including the charges.
  total: Int,

  // The bytes of its own that a branch had to be sure of, to be listed.
  threshold: Int,

  // The most that the bounds on any spot's total are apart.
  max_error: Int,

  // The bytes of requests whose paths were too deep or too long to be followed to their ends.
  truncated: Int,

  // The counters that are in use.
  counters: Int,

  // The heavy branches, busiest first.
  spots: List<Spot>,
}

// A branch that grew by the threshold, even without the growth of the surges below it.
pub data Surge {
  // The root's is empty.
  path: List<u8>,

  // All the bytes under the branch, in this interval and in the baseline. Neither is scaled.
  now: Bounds,
  baseline: Bounds,

  // Its bytes now, less the scale times those in the baseline.
  growth: Bounds,

  // The same, but without the bytes of either interval that are under a more specific surge.
  own_growth: Bounds,
}

// How an interval differs from the baseline.
pub data Comparison {
  // All of the baseline's bytes, and the counters that it has.
  baseline_total: Int,
  baseline_counters: Int,

  // This is 1 if the baseline is the interval just before.
  baseline_age: Int,

  // This interval's `max_error` plus the scale times the baseline's, rounded up. Each of those can
  // be nearly the largest total, so their sum needn't fit in an Int.
  doubt: u64,

  // Those with the most growth of their own come first.
  surges: List<Surge>,
}

// Why a comparison was refused. The second is for a scale that takes the baseline's total past the
// largest Int.
pub type ComparisonRefusal = option_is_off | scaled_total_too_large

// Whether an interval that ends becomes the baseline. It's quiet if no surge was listed for it, and
// its total is above 0 and at least half of the scale times any baseline's.
pub type Choice = replace | keep | replace_if_quiet
