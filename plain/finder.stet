// The plain finder, which is slow and is proved. It isn't part of the library. Tests hold the one
// in hotspot.stet to its answers.

must only panic explicitly

import ../core/paths { Reach, deepest_level, is_under }
import ../core/terms {
  Bounds, InvalidOption, Limits, Options, Refusal, Report, Request, Share, whole_share,
}
import ../core/truth
import ./blame
import ./tally { Tally }

// Everything that a report promises about the requests that `counted` has been given.
spec fn is_true_of(report: Report, counted: Tally, share: Share) -> Bool {
  limits = counted.limits
  report.total == counted.history.sum(request => request.bytes)
    and report.threshold == max(1, (report.total * share).ceil_div(1_000_000))
    and report.counters == 1 + counted.counters.size
    and report.counters <= limits.budget
    and report.max_error == counted.max_error
    and report.max_error * limits.budget <= 2 * limits.reach.max_depth * report.total
    and report.truncated == terms.truncated_bytes(counted.history, limits.reach)
    and blame.standard_of(counted, report.threshold).is_met_by(report.spots)
    and truth.are_in_order(report.spots)
}

// Counts the traffic of the current interval.
pub type Finder { tally: Tally }

pub fn Finder.new(options: Options) -> Finder fails InvalidOption {
  claim succeeds
    == (1 <= options.max_depth <= 256
      and options.max_path_bytes >= 1
      and options.budget >= 2 * options.max_depth)
  claim if succeeds {
    result.tally.history.size == 0
      and result.tally.limits.budget == options.budget
      and result.tally.limits.reach.max_depth == options.max_depth
      and result.tally.limits.reach.max_path_bytes == options.max_path_bytes
  }

  Options { budget, max_depth, max_path_bytes } = options
  if not 1 <= max_depth <= deepest_level { fail :max_depth }
  if max_path_bytes < 1 { fail :max_path_bytes }
  if budget < 2 * max_depth { fail :budget }
  Finder { tally: Tally.new(Limits { budget, reach: Reach { max_depth, max_path_bytes } }) }
}

// Counts all of a batch, or fails and counts none of it.
pub fn Finder.add(edit self, batch: [Request]) fails Refusal {
  claim succeeds == terms.fits(batch, Int.max_value() - old @tally.total)
  claim if succeeds { identical(@tally.history, old @tally.history + batch) }
  claim if fails { identical(self, old self) }
  claim @tally.limits == old @tally.limits

  @tally.add(batch)
}

// Returns bounds on the bytes that any branch has had so far in this interval.
pub fn Finder.bounds(self, branch: [u8]) -> Bounds {
  claim result.lower <= truth.bytes_under(@tally.history, branch) <= result.upper
  claim if @tally.limits.reach.covers(branch) { result.upper - result.lower <= @tally.max_error }

  @tally.bounds(branch)
}

// Reports on the interval so far. A branch is heavy if it has `share` of all the bytes.
pub fn Finder.report(self, share: Share) -> Report {
  claim is_true_of(result, @tally, share)

  // Whoever is blamed had a request, with some bytes, that no more specific spot is blamed for.
  claim every spot in result.spots {
    any request in @tally.history {
      request.bytes > 0 and is_under(request.path, spot.path) and every other in result.spots {
        if is_under(request.path, other.path) { other.path.size <= spot.path.size }
      }
    }
  }

  proof tally.error_is_small(@tally)
  threshold = threshold_for(@tally.total, share)
  Report {
    total: @tally.total,
    threshold,
    max_error: @tally.max_error,
    truncated: @tally.truncated,
    counters: @tally.counters_in_use(),
    spots: blame.find_spots(@tally, threshold),
  }
}

// Reports on the interval, and starts the next one from nothing.
pub fn Finder.end_interval(edit self, share: Share) -> Report {
  claim is_true_of(result, old @tally, share)
  claim @tally.history.size == 0 and @tally.limits == old @tally.limits

  report = @report(share)
  @tally = Tally.new(@tally.limits)
  report
}

// Returns the fewest bytes that make up `share` of `total`. A branch with no bytes is never heavy.
fn threshold_for(total: Int, share: Share) -> Int {
  max(1, total.mul_div(share, whole_share, :ceiling) else never)
}
