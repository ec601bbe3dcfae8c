// Finds the busiest branches of a path hierarchy in a flood of requests, in fixed memory.

must be proved
must only panic explicitly

import ./core/paths { Reach, is_under }
import ./core/terms { Bounds, Limits, Refusal, Request, Spot }
import ./plain/blame
import ./plain/tally { Tally }

export const deepest_level = paths.deepest_level

// A share of the traffic is given in parts per million.
export const whole_share = 1_000_000
pub type Share = Int where 1 <= it <= whole_share

pub data Options {
  // The most counters that there may be, including the root's. It's at least twice `max_depth`.
  budget: Int,

  // Branches that are deeper than this get no counters. It's from 1 to `deepest_level`.
  max_depth: Int,

  // Nor do branches whose paths are longer than this. It's at least 1.
  max_path_bytes: Int,
}

pub type InvalidOption = budget | max_depth | max_path_bytes

pub data Report {
  // All the bytes in the interval.
  total: Int,

  // The bytes of its own that a branch had to be sure of, to be listed.
  threshold: Int,

  // The most that the bounds on any spot's total are apart.
  max_error: Int,

  // The bytes of requests whose paths were too deep or too long to be followed to their ends.
  truncated: Int,

  // The counters that are in use.
  counters: Int,

  // The heavy branches, busiest first.
  spots: List<Spot>,
}

// Everything that a report promises about the requests that `counted` has been given.
spec fn Report.is_true_of(self, counted: Tally, share: Share) -> Bool {
  limits = counted.limits
  @total == counted.history.sum(request => request.bytes)
    and @threshold == max(1, (@total * share).ceil_div(1_000_000))
    and @counters == 1 + counted.counters.size
    and @counters <= limits.budget
    and @max_error == counted.max_error
    and @max_error * limits.budget <= 2 * limits.reach.max_depth * @total
    and (every spot in @spots { blame.is_fair(counted, @threshold, @spots, spot) })
    and every branch: [u8] { not blame.is_missed(counted, @threshold, @spots, branch) }
}

// Counts the traffic of the current interval.
pub type Finder { tally: Tally }

export fn Finder.new(options: Options) -> Finder fails InvalidOption {
  claim succeeds
    == (1 <= options.max_depth <= 256
      and options.max_path_bytes >= 1
      and options.budget >= 2 * options.max_depth)
  claim if succeeds {
    result.tally.history.size == 0
      and result.tally.limits.budget == options.budget
      and result.tally.limits.reach.max_depth == options.max_depth
      and result.tally.limits.reach.max_path_bytes == options.max_path_bytes
  }

  Options { budget, max_depth, max_path_bytes } = options
  if not 1 <= max_depth <= deepest_level { fail :max_depth }
  if max_path_bytes < 1 { fail :max_path_bytes }
  if budget < 2 * max_depth { fail :budget }
  Finder { tally: Tally.new(Limits { budget, reach: Reach { max_depth, max_path_bytes } }) }
}

// Counts all of a batch, or fails and counts none of it.
export fn Finder.add(edit self, batch: [Request]) fails Refusal {
  claim succeeds == terms.fits(batch, Int.max_value() - old @tally.total)
  claim if succeeds { identical(@tally.history, old @tally.history + batch) }
  claim if fails { identical(self, old self) }
  claim @tally.limits == old @tally.limits

  @tally.add(batch)
}

// Returns bounds on the bytes that any branch has had so far in this interval.
export fn Finder.bounds(self, branch: [u8]) -> Bounds {
  claim result.lower <= tally.bytes_under(@tally.history, branch) <= result.upper
  claim if @tally.limits.reach.covers(branch) { result.upper - result.lower <= @tally.max_error }

  @tally.bounds(branch)
}

// Reports on the interval so far. A branch is heavy if it has `share` of all the bytes.
export fn Finder.report(self, share: Share) -> Report {
  claim result.is_true_of(@tally, share)

  // Whoever is blamed had a request, with some bytes, that no more specific spot is blamed for.
  claim every spot in result.spots {
    any request in @tally.history {
      request.bytes > 0 and is_under(request.path, spot.path) and every other in result.spots {
        if is_under(request.path, other.path) { other.path.size <= spot.path.size }
      }
    }
  }

  proof tally.error_is_small(@tally)
  threshold = threshold_for(@tally.total, share)
  Report {
    total: @tally.total,
    threshold,
    max_error: @tally.max_error,
    truncated: @tally.truncated,
    counters: @tally.counters_in_use(),
    spots: blame.find_spots(@tally, threshold),
  }
}

// Reports on the interval, and starts the next one from nothing.
export fn Finder.end_interval(edit self, share: Share) -> Report {
  claim result.is_true_of(old @tally, share)
  claim @tally.history.size == 0 and @tally.limits == old @tally.limits

  report = @report(share)
  @tally = Tally.new(@tally.limits)
  report
}

// Returns the fewest bytes that make up `share` of `total`. A branch with no bytes is never heavy.
fn threshold_for(total: Int, share: Share) -> Int {
  max(1, total.mul_div(share, whole_share, :ceiling) else never)
}
