// The plain finder, which is slow and is proved. It isn't part of the library. Tests hold the one
// in hotspot.stet to its answers.

must only panic explicitly

import ../core/paths { Reach, deepest_level, is_under }
import ../core/terms {
  Bounds, Charge, Choice, Comparison, ComparisonRefusal, InvalidOption, Limits, Options, Refusal,
  Report, Request, Scale, Share, whole_scale, whole_share,
}
import ../core/truth
import ./blame
import ./growth
import ./tally { Tally }

// Everything that a report promises about the requests that `counted` has been given.
spec fn is_true_of(report: Report, counted: Tally, share: Share) -> Bool {
  limits = counted.limits
  report.requests == counted.history.size
    and report.total == counted.history.sum(request => request.bytes)
    and report.threshold == max(1, (report.total * share).ceil_div(1_000_000))
    and report.counters == 1 + counted.counters.size
    and report.counters <= limits.budget
    and report.max_error == counted.max_error
    and report.max_error * limits.budget <= 2 * limits.reach.max_depth * report.total
    and report.truncated == terms.truncated_bytes(counted.history, limits.reach)
    and blame.standard_of(counted, report.threshold).is_met_by(report.spots)
    and truth.are_in_order(report.spots)
}

// Counts the traffic of the current interval.
pub type Finder {
  tally: Tally,
  refused: Int = 0,
  charge: Charge,
  keeps_baseline: Bool,
  baseline: Baseline? = none,
}

data Baseline { tally: Tally, age: Int }

pub fn Finder.new(options: Options) -> Finder fails InvalidOption {
  claim succeeds
    == (1 <= options.max_depth <= 256
      and options.max_path_bytes >= 1
      and options.charge >= 0
      and options.budget >= (if options.keeps_baseline { 4 } else { 2 }) * options.max_depth)
  claim if succeeds {
    result.tally.history.size == 0
      and result.charge == options.charge
      and result.tally.limits.budget
        == options.budget / (if options.keeps_baseline { 2 } else { 1 })
      and result.tally.limits.reach.max_depth == options.max_depth
      and result.tally.limits.reach.max_path_bytes == options.max_path_bytes
  }

  Options { budget, max_depth, max_path_bytes, keeps_baseline, charge } = options
  if not 1 <= max_depth <= deepest_level { fail :max_depth }
  if max_path_bytes < 1 { fail :max_path_bytes }
  intervals = if keeps_baseline { 2 } else { 1 }
  if budget < 2 * intervals * max_depth { fail :budget }
  if charge < 0 { fail :charge }
  limits = Limits { budget: budget / intervals, reach: Reach { max_depth, max_path_bytes } }
  Finder { tally: Tally.new(limits), charge, keeps_baseline }
}

// Counts all of a batch, or fails and only notes how many requests it had.
pub fn Finder.add(edit self, batch: [Request]) fails Refusal {
  claim succeeds == terms.fits(batch, @charge, Int.max_value() - old @tally.total)
  claim if succeeds {
    terms.is_added(@tally.history, old @tally.history, batch, @charge)
  }

  claim if fails {
    identical(Finder { ..self, refused: old @refused }, old self)
  }

  claim @refused == old @refused + if fails { batch.size } else { 0 }
  claim @tally.limits == old @tally.limits and @charge == old @charge

  @tally.add(batch, @charge) catch refusal {
    @refused = @refused.checked_add(batch.size) else panic("fewer than 2^63 requests are refused")
    fail refusal
  }
}

// Returns bounds on the bytes that any branch has had so far in this interval.
pub fn Finder.bounds(self, branch: [u8]) -> Bounds {
  claim result.lower <= truth.bytes_under(@tally.history, branch) <= result.upper
  claim if @tally.limits.reach.covers(branch) { result.upper - result.lower <= @tally.max_error }

  @tally.bounds(branch)
}

// Reports on the interval so far. A branch is heavy if it has `share` of all the bytes.
pub fn Finder.report(self, share: Share) -> Report {
  claim is_true_of(result, @tally, share)

  // Whoever is blamed had a request, with some bytes, that no more specific spot is blamed for.
  claim every spot in result.spots {
    any request in @tally.history {
      request.bytes > 0 and is_under(request.path, spot.path) and every other in result.spots {
        if is_under(request.path, other.path) { other.path.size <= spot.path.size }
      }
    }
  }

  proof tally.error_is_small(@tally)
  threshold = threshold_for(@tally.total, share)
  Report {
    requests: @tally.requests,
    refused: @refused,
    total: @tally.total,
    threshold,
    max_error: @tally.max_error,
    truncated: @tally.truncated,
    counters: @tally.counters_in_use(),
    spots: blame.find_spots(@tally, threshold),
  }
}

// Compares the interval so far with the baseline, if there is one yet.
pub fn Finder.compare(self, share: Share, scale: Scale) -> Comparison? fails ComparisonRefusal {
  if not @keeps_baseline { fail :option_is_off }
  Baseline { tally: before, age } = try @baseline
  if before.total.mul_div(scale, whole_scale, :ceiling) is none { fail :scaled_total_too_large }

  doubt = i128(@tally.max_error) * whole_scale + i128(before.max_error) * scale
  Comparison {
    baseline_total: before.total,
    baseline_counters: before.counters_in_use(),
    baseline_age: age,
    doubt: u64((doubt + whole_scale - 1) / whole_scale),
    surges: growth.find_surges(@tally, before, scale, threshold_for(@tally.total, share)),
  }
}

// Reports on the interval, and starts the next one from nothing.
pub fn Finder.end_interval(edit self, share: Share) -> Report {
  claim is_true_of(result, old @tally, share)
  claim @tally.history.size == 0 and @tally.limits == old @tally.limits

  report = @report(share)
  @start_interval(is_new_baseline: @keeps_baseline)
  report
}

// The same, but it also compares, and `choice` says whether the interval becomes the baseline.
pub fn Finder.end_and_compare(
  edit self,
  share: Share,
  scale: Scale,
  choice: Choice,
) -> (Report, Comparison?) fails ComparisonRefusal {
  (report, comparison) = (@report(share), @compare(share, scale))
  has_surge = comparison is some(found) and found.surges.size > 0
  normal = comparison?.baseline_total else 0
  least = normal.mul_div(scale, 2 * whole_scale, :ceiling) else never
  is_quiet = not has_surge and report.total > 0 and report.total >= least
  @start_interval(is_new_baseline: choice == :replace or choice == :replace_if_quiet and is_quiet)
  (report, comparison)
}

fn Finder.start_interval(edit self, is_new_baseline: Bool) {
  if is_new_baseline {
    @baseline = Baseline { tally: @tally, age: 1 }
  } else if edit @baseline is some(kept) {
    kept.age += 1
  }

  (@tally, @refused) = (Tally.new(@tally.limits), 0)
}

// Returns the fewest bytes that make up `share` of `total`. A branch with no bytes is never heavy.
fn threshold_for(total: Int, share: Share) -> Int {
  max(1, total.mul_div(share, whole_share, :ceiling) else never)
}
