// Counts one interval's traffic in a limited tree of counters.
//
// A counter covers all the traffic under its branch, so a request adds to one counter on each
// level. When the budget runs out, the quieter half of the counters are folded into their parents.
// That only takes dropping them, as the parents have counted those bytes already. `max_error`
// remembers the most that a dropped branch can have had, and a new counter's bounds start that far
// apart.

must only panic explicitly

part proofs/tally

import ../core/paths { is_under }
import ../core/terms { Bounds, Charge, Limits, Refusal, Request, fits }
import ../core/truth { bytes_under }

// The most counters that a fold keeps, apart from the root's.
fn kept(limits: Limits) -> Int { (limits.budget - 1) / 2 }

pub type Counters = Map<List<u8>, Bounds>

pub type Tally {
  pub readonly limits: Limits,

  // The number of requests, including those of 0 bytes.
  pub readonly requests: Int = 0,

  // The root's counter, which is exact.
  pub readonly total: Int = 0,

  // The other counters, by their branch.
  pub readonly counters: Counters = Map(),

  // No branch that's within reach and has no counter has had more than this.
  pub readonly max_error: Int = 0,

  // The bytes of requests whose paths went out of reach.
  pub readonly truncated: Int = 0,

  // Every request of the interval, with its charge. It's only there for the claims, and takes no
  // memory.
  pub readonly history: ProofOnly<List<Request>> = proof_only([]),
}
  claim every request in @history { request.bytes >= 0 }
  claim @requests == @history.size and @total == @history.sum(request => request.bytes)
  claim @truncated == terms.truncated_bytes(@history, @limits.reach)
  claim 0 <= @max_error <= @total and 0 <= @truncated <= @total

  // Memory is bounded.
  claim 1 + @counters.size <= @limits.budget
  claim every branch, _ in @counters { @limits.reach.covers(branch) }

  // Each branch's true total is within its bounds, whether or not it has a counter.
  claim every branch: [u8] {
    if branch.size > 0 and @limits.reach.covers(branch) {
      is_bounded(@counters, @max_error, branch, bytes_under(@history, branch))
    }
  }

  claim every _, counter in @counters {
    @max_error <= counter.upper <= @total
      and 0 <= counter.lower <= counter.upper
      and counter.upper - counter.lower <= @max_error
  }

  // This is why the error stays small. A request adds its bytes to the surplus once for each level,
  // and a fold pays for raising `max_error` out of the surplus of over half the budget's counters.
  claim surplus(@counters, @max_error) + (kept(@limits) + 1) * @max_error
    <= @limits.reach.max_depth * @total

spec fn is_bounded(counters: Counters, max_error: Int, branch: [u8], bytes: Int) -> Bool {
  if counters.get(branch) is some(counter) { counter.hold(bytes) } else { bytes <= max_error }
}

pub fn Tally.new(limits: Limits) -> Tally {
  claim result.limits == limits and result.history.size == 0

  Tally { limits }
}

pub fn Tally.counters_in_use(self) -> Int { 1 + @counters.size }

// A larger budget buys narrower bounds, whatever the traffic is.
pub proof fn error_is_small(tally: Tally) {
  claim tally.max_error * tally.limits.budget <= 2 * tally.limits.reach.max_depth * tally.total
}

// Counts all of a batch, or fails and counts none of it.
pub fn Tally.add(edit self, batch: [Request], charge: Charge = 0) fails Refusal {
  claim succeeds == fits(batch, charge, Int.max_value() - old @total)
  claim if succeeds {
    terms.is_added(@history, old @history, batch, charge)
  } else {
    identical(self, old self)
  }

  claim @limits == old @limits

  check_batch(batch, charge, Int.max_value() - @total)

  var ends = List<Size>()
  for at, request in batch {
    invariant terms.is_added(@history, old @history, batch[..at], charge) and @limits == old @limits
    invariant @total == old @total + batch[..at].sum(request => request.bytes + charge)

    @record(Request { ..request, bytes: request.bytes + charge }, edit ends)
  }
}

fn check_batch(batch: [Request], charge: Charge, room: Int) fails Refusal {
  require room >= 0
  claim succeeds == fits(batch, charge, room)

  var left = room
  for at, request in batch {
    if request.bytes < 0 { fail :negative_bytes(at) }
    if request.bytes > left - charge { fail :total_too_large }
    left -= request.bytes + charge
  }
}

// `ends` is scratch space, which saves an allocation for each request.
fn Tally.record(edit self, request: Request, edit ends: List<Size>) {
  proved require 0 <= request.bytes <= Int.max_value() - @total
  claim identical(@history, old @history + [request]) and @limits == old @limits
  claim @total == old @total + request.bytes

  // A request that weighs nothing mustn't take counters from branches that have traffic.
  if request.bytes > 0 {
    @limits.reach.split(request.path, edit ends)

    // Folding comes first, since halfway down a path it could drop the next counter's parent.
    if not @has_room_for(request.path, ends) { @fold() }

    count_along(edit @counters, @max_error, request, ends)
    prove @limits.reach.covers(request.path) == ((ends.last() else 0) == request.path.size)
    @total += request.bytes
    if (ends.last() else 0) < request.path.size { @truncated += request.bytes }

    prove every branch: [u8] {
      if branch.size > 0 and @limits.reach.covers(branch) {
        is_along(request.path, ends, branch) == is_under(request.path, branch)
      }
    }
  }

  prove every branch: [u8] {
    bytes_under(@history + [request], branch)
      == bytes_under(@history, branch)
        + if is_under(request.path, branch) { request.bytes } else { 0 }
  }

  @requests += 1
  @history = proof_only(@history + [request])
}

// Adds a request to the counter of each branch that ends at one of `ends`, making any that's
// missing.
fn count_along(edit counters: Counters, max_error: Int, request: Request, ends: [Size]) {
  proved require request.bytes >= 0 and max_error + request.bytes <= Int.max_value()
  proved require every _, counter in counters {
    counter.lower <= counter.upper and counter.upper + request.bytes <= Int.max_value()
  }

  proved require every end in ends { end <= request.path.size }
  proved require every i in 0..ends.size {
    every j in 0..i { ends[j] < ends[i] }
  }

  claim counters.size == (old counters).size + missing(old counters, request.path, ends)
  claim surplus(counters, max_error) == surplus(old counters, max_error) + ends.size * request.bytes
  claim every branch: [u8] {
    is_counted(old counters, counters, max_error, request, ends, branch)
  }

  for at, end in ends {
    invariant surplus(counters, max_error) == surplus(old counters, max_error) + at * request.bytes
    invariant counters.size == (old counters).size + missing(old counters, request.path, ends[..at])
    invariant every branch: [u8] {
      is_counted(old counters, counters, max_error, request, ends[..at], branch)
    }

    edit counter =
      counters.get_or_insert(request.path[..end], Bounds { lower: 0, upper: max_error })
    counter.lower += request.bytes
    counter.upper += request.bytes
  }
}

fn Tally.has_room_for(self, path: [u8], ends: [Size]) -> Bool {
  proved require every end in ends { end <= path.size }
  claim result == (1 + @counters.size + missing(@counters, path, ends) <= @limits.budget)

  room = @limits.budget - @counters_in_use()

  // The first test nearly always saves the lookups.
  ends.size <= room or ends.count(end => not @counters.has(path[..end])) <= room
}

// Drops the quieter half of the counters. No counter's upper bound is above its parent's, so what's
// left is still a tree.
fn Tally.fold(edit self) {
  proved require @counters.size > kept(@limits)
  claim @counters.size <= kept(@limits)
  claim identical(@history, old @history) and @limits == old @limits and @total == old @total

  cutoff = upper_at_rank(@counters, kept(@limits))
  proof fold_is_paid_for(@counters.entry_list(), @max_error, cutoff, kept(@limits) + 1)
  @counters.retain((_, counter) => counter.upper > cutoff)
  @max_error = cutoff
}

// Returns the upper bound that has `rank` others ahead of it, when they're sorted from the highest.
fn upper_at_rank(counters: Counters, rank: Int) -> Int {
  require 0 <= rank < counters.size
  claim any _, counter in counters { counter.upper == result }
  claim counters.entry_list().count(entry => entry.value.upper > result) <= rank
  claim counters.entry_list().count(entry => entry.value.upper >= result) > rank

  var uppers = counters.map((_, counter) => counter.upper)
  spec unsorted = uppers
  uppers.sort_by_int(upper => upper)
  at = uppers.size - 1 - rank
  found = uppers[at]

  proof rank_in_sorted(uppers, at)
  prove unsorted.count(upper => upper > found) == uppers.count(upper => upper > found)
  prove unsorted.count(upper => upper >= found) == uppers.count(upper => upper >= found)
  prove unsorted == counters.entry_list().map(entry => entry.value.upper)
  found
}

// Returns bounds on the bytes under any branch, whether or not it has a counter.
pub fn Tally.bounds(self, branch: [u8]) -> Bounds {
  claim result.hold(bytes_under(@history, branch)) and result.upper <= @total
  claim if @limits.reach.covers(branch) {
    result.upper - result.lower <= @max_error
  } else {
    result.lower == 0
  }

  var ends = List<Size>()
  @limits.reach.split(branch, edit ends)
  end = ends.last() else 0
  nearest = if end == 0 {
    Bounds { lower: @total, upper: @total }
  } else {
    @counters.get(branch[..end]) else Bounds { lower: 0, upper: @max_error }
  }

  // A branch that's out of reach may have had any part of its nearest ancestor's traffic.
  proof truth.higher_has_more(@history, branch, branch[..end])
  if end == branch.size { nearest } else { Bounds { lower: 0, upper: nearest.upper } }
}
