// Finds the busiest branches of a path hierarchy in a flood of requests, in fixed memory.

must be proved

import ./core/batch { Batch, most_requests }
import ./core/spelling { HashKey }
import ./core/paths { Reach }
import ./core/terms {
  Bounds, InvalidOption, Limits, Options, PackedRequest, Refusal, Report, Request, Share,
}
import ./core/tree { Tree }

export const deepest_level = paths.deepest_level

// A share of the traffic is given in parts per million.
export const whole_share = terms.whole_share

// The most requests that a `Parcel` holds.
export const parcel_size = most_requests

// How many bytes `Parcel.fill` likes to have after the last path.
export const spare_text = spelling.head_size

// Counts the traffic of the current interval.
pub type Finder {
  // All the bytes so far, and those of requests whose paths went out of reach.
  total: Int = 0,
  truncated: Int = 0,
  tree: Tree,

  // Scratch space for `add`.
  batch: Batch,
} where total >= 0

export fn Finder.new(options: Options) -> Finder fails InvalidOption {
  claim succeeds
    == (1 <= options.max_depth <= 256
      and options.max_path_bytes >= 1
      and options.budget >= 2 * options.max_depth)
  claim if succeeds {
    result.total == 0
      and result.tree.limits.budget == options.budget
      and result.tree.limits.reach.max_depth == options.max_depth
      and result.tree.limits.reach.max_path_bytes == options.max_path_bytes
  }

  Options { budget, max_depth, max_path_bytes } = options
  if not 1 <= max_depth <= deepest_level { fail :max_depth }
  if max_path_bytes < 1 { fail :max_path_bytes }
  if budget < 2 * max_depth { fail :budget }

  limits = Limits { budget, reach: Reach { max_depth, max_path_bytes } }
  tree = Tree.new(limits, HashKey.random())
  Finder { batch: tree.new_batch(), tree }
}

// Counts all of a batch, or fails and counts none of it.
export fn Finder.add(edit self, batch: [Request]) fails Refusal {
  claim succeeds == terms.fits(batch, Int.max_value() - old @total)
  claim if succeeds { @total == old @total + batch.sum(request => request.bytes) }
  claim if fails { identical(self, old self) }
  claim @tree.limits == old @tree.limits

  @total += checked_sum(batch, Int.max_value() - @total)
  var done: Size = 0
  while done < batch.size {
    done += @batch.fill(batch[done..])
    @tree.add(@batch)
    @truncated += @batch.truncated
  }
}

fn checked_sum(batch: [Request], room: Int) -> Int fails Refusal {
  require room >= 0
  claim succeeds == terms.fits(batch, room)
  claim if succeeds {
    result == batch.sum(request => request.bytes) and 0 <= result <= room
  }

  var sum = 0
  for at, request in batch {
    if request.bytes < 0 { fail :negative_bytes(at) }
    if request.bytes > room - sum { fail :total_too_large }
    sum += request.bytes
  }

  sum
}

// Requests that are ready for one finder to count. Filling a parcel doesn't touch the finder, so
// other threads can do that while it's busy.
pub type Parcel { total: Int = 0, batch: Batch } where total >= 0
  claim @batch.is_filled() and @total == @batch.requests.sum(request => request.bytes)

export fn Finder.new_parcel(self) -> Parcel {
  claim result.batch.requests.size == 0
  claim result.batch.key == @tree.key and result.batch.reach == @tree.limits.reach

  Parcel { batch: @tree.new_batch() }
}

// Replaces the contents, or fails and leaves them. `text` has the requests' paths in order, each
// followed by a slash, and is read faster if it then has `spare_text` more bytes. A path may be cut
// off one byte past `max_path_bytes`.
export fn Parcel.fill(edit self, text: [u8], requests: [PackedRequest]) fails Refusal {
  require requests.size <= parcel_size
  claim succeeds == batch.are_ready(text, requests)
  claim if succeeds { terms.are_unpacked(@batch.requests, text, requests) }
  claim if succeeds { @total == requests.sum(request => request.bytes) }
  claim if fails { identical(self, old self) }
  claim @batch.key == old @batch.key and @batch.reach == old @batch.reach

  var total = 0, start = 0
  for at, request in requests {
    invariant start == terms.path_start(requests, at) and 0 <= start <= text.size + 1
    invariant total == requests[..at].sum(request => request.bytes) and total >= 0
    invariant every i in 0..at { terms.lies_in(text, requests, i) and requests[i].bytes >= 0 }

    if request.bytes < 0 { fail :negative_bytes(at) }
    if request.bytes > Int.max_value() - total { fail :total_too_large }
    if not 0 <= request.path_size <= text.size - start { fail :path_outside_text(at) }
    total += request.bytes
    start += request.path_size + 1
  }

  @batch.fill_packed(text, requests)
  @total = total
  prove every n in 0..=requests.size {
    @batch.requests[..n].sum(request => request.bytes)
      == requests[..n].sum(request => request.bytes)
  }
}

// Counts all of a parcel that this finder made, or fails and counts none of it.
export fn Finder.add_parcel(edit self, parcel: Parcel) fails Refusal {
  claim succeeds == (parcel.total <= Int.max_value() - old @total)
  claim if succeeds { @total == old @total + parcel.total } else { identical(self, old self) }
  claim @tree.limits == old @tree.limits

  if parcel.total > Int.max_value() - @total { fail :total_too_large }
  @tree.add(parcel.batch)
  @total += parcel.total
  @truncated += parcel.batch.truncated
}

// Returns bounds on the bytes that any branch has had so far in this interval.
export fn Finder.bounds(self, branch: [u8]) -> Bounds { @tree.bounds(branch, @total) }

// Reports on the interval so far. A branch is heavy if it has `share` of all the bytes.
export fn Finder.report(self, share: Share) -> Report {
  claim result.total == @total
  claim result.threshold == max(1, (@total * share).ceil_div(1_000_000))

  // A branch with no bytes is never heavy.
  threshold = max(1, @total.mul_div(share, whole_share, :ceiling) else never)
  Report {
    total: @total,
    threshold,
    max_error: @tree.max_error,
    truncated: @truncated,
    counters: @tree.counters,
    spots: @tree.find_spots(@total, threshold),
  }
}

// Reports on the interval, and starts the next one from nothing.
export fn Finder.end_interval(edit self, share: Share) -> Report {
  claim result.total == old @total and @total == 0
  claim result.threshold == max(1, (result.total * share).ceil_div(1_000_000))
  claim @tree.limits == old @tree.limits

  report = @report(share)
  (@total, @truncated) = (0, 0)
  @tree.clear()
  report
}
