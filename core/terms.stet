// What goes into a finder, and what comes out.

import ./paths { Reach }

// One request that the gateway served.
pub data Request { path: [u8], bytes: Int }

// Why a batch was refused. `negative_bytes` has the index of the request.
pub type Refusal = negative_bytes(Int) | total_too_large

// True if a batch has no negative count, and no more than `room` bytes in all.
pub spec fn fits(batch: [Request], room: Int) -> Bool {
  batch.all(request => request.bytes >= 0) and batch.sum(request => request.bytes) <= room
}

// The root's counter is part of the budget. After a fold, there has to be room for a whole path.
pub data Limits { budget: Int, reach: Reach } where budget >= 2 * reach.max_depth

// A number of bytes that's known to be from `lower` to `upper`, inclusive.
pub data Bounds { lower: Int, upper: Int }

pub spec fn Bounds.hold(self, bytes: Int) -> Bool { 0 <= @lower <= bytes <= @upper }

// A branch that's heavy even without the traffic of the spots below it.
pub data Spot {
  // The root's is empty.
  path: List<u8>,

  // All the bytes under the branch.
  total: Bounds,

  // The bytes that are under the branch and aren't under a more specific spot.
  own: Bounds,
}
