// Finds the busiest branches of a path hierarchy in a flood of requests, in fixed memory.

import ./core/blame { Spot }
import ./core/paths { Reach }
import ./core/tally { Bounds, Limits, Refusal, Request, Tally }

export const deepest_level = paths.deepest_level

// A share of the traffic is given in parts per million.
export const whole_share = 1_000_000
pub type Share = Int where 1 <= it <= whole_share

pub data Options {
  // The most counters that there may be, including the root's. It's at least twice `max_depth`.
  budget: Int,

  // Branches that are deeper than this get no counters. It's from 1 to `deepest_level`.
  max_depth: Int,

  // Nor do branches whose paths are longer than this. It's at least 1.
  max_path_bytes: Int,
}

pub type InvalidOption = budget | max_depth | max_path_bytes

pub data Report {
  // All the bytes in the interval.
  total: Int,

  // The bytes of its own that a branch had to be sure of, to be listed.
  threshold: Int,

  // The most that the bounds on any spot's total are apart.
  max_error: Int,

  // The bytes of requests whose paths were too deep or too long to be followed to their ends.
  truncated: Int,

  // The counters that are in use.
  counters: Int,

  // The heavy branches, busiest first.
  spots: List<Spot>,
}

// Counts the traffic of the current interval.
pub type Finder { tally: Tally }

export fn Finder.new(options: Options) -> Finder fails InvalidOption {
  Options { budget, max_depth, max_path_bytes } = options
  if not 1 <= max_depth <= deepest_level { fail :max_depth }
  if max_path_bytes < 1 { fail :max_path_bytes }
  if budget < 2 * max_depth { fail :budget }
  Finder { tally: Tally.new(Limits { budget, reach: Reach { max_depth, max_path_bytes } }) }
}

// Counts all of a batch, or fails and counts none of it.
export fn Finder.add(edit self, batch: [Request]) fails Refusal { @tally.add(batch) }

// Returns bounds on the bytes that any branch has had so far in this interval.
export fn Finder.bounds(self, branch: [u8]) -> Bounds { @tally.bounds(branch) }

// Reports on the interval so far. A branch is heavy if it has `share` of all the bytes.
export fn Finder.report(self, share: Share) -> Report {
  threshold = threshold_for(@tally.total, share)
  Report {
    total: @tally.total,
    threshold,
    max_error: @tally.max_error,
    truncated: @tally.truncated,
    counters: @tally.counters_in_use(),
    spots: blame.find_spots(@tally, threshold),
  }
}

// Reports on the interval, and starts the next one from nothing.
export fn Finder.end_interval(edit self, share: Share) -> Report {
  report = @report(share)
  @tally = Tally.new(@tally.limits)
  report
}

// Returns the fewest bytes that make up `share` of `total`. A branch with no bytes is never heavy.
fn threshold_for(total: Int, share: Share) -> Int {
  max(1, total.mul_div(share, whole_share, :ceiling) else panic("a share is at most the whole"))
}
