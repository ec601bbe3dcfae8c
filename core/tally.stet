// Counts one interval's traffic in a limited tree of counters.
//
// A counter covers all the traffic under its branch, so a request adds to one counter on each
// level. When the budget runs out, the quieter half of the counters are folded into their parents.
// That only takes dropping them, as the parents have counted those bytes already. `max_error`
// remembers the most that a dropped branch can have had, and a new counter starts with that much
// doubt.

import ./paths { Reach }

// One request that the gateway served.
pub data Request { path: [u8], bytes: Int }

// A number of bytes that's known to be from `lower` to `upper`, inclusive.
pub data Bounds { lower: Int, upper: Int }

// Why a batch was refused. `negative_bytes` has the index of the request.
pub type Refusal = negative_bytes(Int) | total_too_large

// The root's counter is part of the budget. After a fold, there has to be room for a whole path.
pub data Limits { budget: Int, reach: Reach } where budget >= 2 * reach.max_depth

pub type Tally {
  pub readonly limits: Limits,

  // The root's counter, which is exact.
  pub readonly total: Int = 0,

  // The other counters, by their branch.
  pub readonly counters: Map<List<u8>, Bounds> = Map(),

  // No branch that's within reach and has no counter has had more than this.
  pub readonly max_error: Int = 0,

  // The bytes of requests whose paths went out of reach.
  pub readonly truncated: Int = 0,
}

pub fn Tally.new(limits: Limits) -> Tally { Tally { limits } }

pub fn Tally.counters_in_use(self) -> Int { 1 + @counters.size }

// Counts all of a batch, or fails and counts none of it.
pub fn Tally.add(edit self, batch: [Request]) fails Refusal {
  check_batch(batch, Int.max_value() - @total)

  var ends = List<Size>()
  for request in batch {
    // An empty response mustn't take counters from branches that have traffic.
    if request.bytes > 0 { @record(request, edit ends) }
  }
}

fn check_batch(batch: [Request], room: Int) fails Refusal {
  var left = room
  for at, request in batch {
    if request.bytes < 0 { fail :negative_bytes(at) }
    if request.bytes > left { fail :total_too_large }
    left -= request.bytes
  }
}

// `ends` is scratch space, which saves an allocation for each request.
fn Tally.record(edit self, request: Request, edit ends: List<Size>) {
  @limits.reach.split(request.path, edit ends)

  // Folding comes first, since halfway down a path it could drop the next counter's parent.
  if not @has_room_for(request.path, ends) { @fold() }

  for end in ends {
    edit counter =
      @counters.get_or_insert(request.path[..end], Bounds { lower: 0, upper: @max_error })
    counter.lower += request.bytes
    counter.upper += request.bytes
  }

  @total += request.bytes
  if (ends.last() else 0) < request.path.size { @truncated += request.bytes }
}

fn Tally.has_room_for(self, path: [u8], ends: [Size]) -> Bool {
  room = @limits.budget - @counters_in_use()

  // The first test nearly always saves the lookups.
  ends.size <= room or ends.count(end => not @counters.has(path[..end])) <= room
}

// Drops the quieter half of the counters. No counter's upper bound is above its parent's, so what's
// left is still a tree.
fn Tally.fold(edit self) {
  kept = (@limits.budget - 1) / 2
  var uppers = @counters.map((_, counter) => counter.upper)
  uppers.sort_by_int(upper => upper)
  cutoff = uppers[uppers.size - 1 - kept]
  @counters.retain((_, counter) => counter.upper > cutoff)
  @max_error = cutoff
}

// Returns bounds on the bytes under any branch, whether or not it has a counter.
pub fn Tally.bounds(self, branch: [u8]) -> Bounds {
  var ends = List<Size>()
  @limits.reach.split(branch, edit ends)
  end = ends.last() else 0
  nearest = if end == 0 {
    Bounds { lower: @total, upper: @total }
  } else {
    @counters.get(branch[..end]) else Bounds { lower: 0, upper: @max_error }
  }

  // A branch that's out of reach may have had any part of its nearest ancestor's traffic.
  if end == branch.size { nearest } else { Bounds { lower: 0, upper: nearest.upper } }
}
