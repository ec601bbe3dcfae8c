// Finds the busiest branches of a path hierarchy in a flood of requests, in fixed memory.
//
// Go's traffic comes in parcels. Its goroutines call `Parcel.fill` side by side, and one at a time
// calls `Finder.add_parcel`. The other way in, `Finder.add`, takes a whole batch of any size, and
// Go only calls it to have one refused. Both ways check each request by `sum_with`, and end in
// `Figures.count` or `Figures.refuse`.

must be proved

// Strangers choose the paths, and a panic would lose the counts in the middle of an overload.
must only panic explicitly

import ./core/baseline { Baseline }
import ./core/batch { Batch, most_requests }
import ./core/spelling { HashKey }
import ./core/paths { Reach, is_under }
import ./core/terms {
  Bounds, Charge, Choice, Comparison, ComparisonRefusal, InvalidOption, Limits, Options,
  PackedRequest, Refusal, Report, Request, Scale, Share,
}
import ./core/tree { Tree, valid_tree_keeps_the_rules }
import ./core/truth { Standard, all_bytes, bytes_under, is_own, requests_under }

export const deepest_level = paths.deepest_level

// A share of the traffic is given in parts per million.
export const whole_share = terms.whole_share

// So is the scale that a baseline is multiplied by.
export const whole_scale = terms.whole_scale
export const largest_scale = terms.largest_scale

// The most requests that a `Parcel` holds.
export const parcel_size = most_requests

// How many bytes `Parcel.fill` likes to have after the last path.
export const spare_text = spelling.head_size

// What's known exactly about an interval.
type Figures {
  // The number of requests so far, including those of 0 bytes.
  requests: Int = 0,

  // The number in batches that were refused. They're in no other count.
  refused: Int = 0,

  // All the bytes so far, and those of requests whose paths went out of reach.
  total: Int = 0,
  truncated: Int = 0,
} where total >= 0
  claim 0 <= @truncated <= @total

// Counts a batch that was accepted, and whose bytes and charges come to `total`.
inline fn Figures.count(edit self, batch: Batch, total: Int) {
  proved require batch.is_filled() and total == all_bytes(batch.requests)
  proved require 0 <= total <= Int.max_value() - @total

  prove every i in 0..batch.size { batch.holds(i) and batch.requests[i].bytes >= 0 }
  proof truth.truncated_is_part(batch.requests, batch.reach)
  @requests = more_requests(@requests, batch.size)
  @total += total
  @truncated += batch.truncated
}

inline fn Figures.refuse(edit self, requests: Size) { @refused = more_requests(@refused, requests) }

// At a billion requests a second, an interval would have to last 292 years to overflow this.
fn more_requests(requests: Int, more: Size) -> Int {
  requests.checked_add(more) else panic("an interval has fewer than 2^63 requests")
}

// Counts the traffic of the current interval.
pub type Finder {
  figures: Figures = Figures {},
  tree: Tree,

  // What each request weighs on top of its bytes. All the other counts of bytes include it.
  charge: Charge,

  // Scratch space for `add`.
  batch: Batch,

  // Even with the option, there's no baseline until an interval has been chosen for it.
  keeps_baseline: Bool,
  baseline: Baseline? = none,

  // The budget in the options. It's only there for the claims, and takes no memory.
  budget: ProofOnly<Int>,
}
  claim @tree.is_valid() and @batch.key == @tree.key and @batch.reach == @tree.limits.reach

  // The number of requests is exact, as are the grand total and its part that went out of reach.
  claim @figures.requests == @tree.model.history.size
  claim @figures.total == all_bytes(@tree.model.history)
  claim @figures.truncated == terms.truncated_bytes(@tree.model.history, @tree.limits.reach)

  // Each interval has its part of the budget, and the same limits as the other.
  claim @tree.limits.budget == if @keeps_baseline { @budget / 2 } else { @budget }
  claim if @baseline is some(kept) {
    @keeps_baseline and kept.tree.limits == @tree.limits and kept.tree.key == @tree.key
  }

  // No call changes the options, or what the finder's parcels were made for.
  claim every method {
    @tree.limits == old @tree.limits
      and @tree.key == old @tree.key
      and @keeps_baseline == old @keeps_baseline
      and @budget == old @budget
      and @charge == old @charge
  }

  // Only the end of an interval touches the baseline.
  claim every method except [start_interval] { identical(@baseline, old @baseline) }

// Every request that this interval has accepted, in order, with the charge added to its bytes.
spec fn Finder.history(self) -> [Request] { @tree.model.history }

// What a reader gets by taking the charges off a report's total.
spec fn Finder.real_bytes(self) -> Int { @figures.total - @charge * @figures.requests }

// The number of requests that this interval's report accounts for, one way or the other.
spec fn Finder.given(self) -> Int { @history().size + @figures.refused }

// True if all that has changed since `before` is that `count` more requests were refused.
spec fn Finder.only_refused(self, count: Int, before: Finder) -> Bool {
  @figures.refused == before.figures.refused + count
    and Figures { ..@figures, refused: before.figures.refused } == before.figures
    and identical(Finder { ..self, figures: before.figures }, before)
}

// All the bytes that the baseline was given, or 0 if there's none.
spec fn Finder.baseline_bytes(self) -> Int {
  if @baseline is some(kept) { all_bytes(kept.tree.model.history) } else { 0 }
}

// These hold of a finder whatever it has been given.
pub proof fn counters_are_limited_and_narrow(finder: Finder) {
  spec limits = finder.tree.limits
  spec max_error = finder.tree.max_error

  // Memory is bounded.
  claim finder.tree.is_within_limits()

  // A larger budget buys narrower bounds, and counts are exact while the branches fit it.
  claim 0 <= max_error * limits.budget <= 2 * limits.reach.max_depth * finder.figures.total
  claim if truth.all_branches_fit(finder.history(), limits) { max_error == 0 }

  valid_tree_keeps_the_rules(finder.tree)
}

// The baseline is limited as the current interval is, and the budget covers them both.
pub proof fn the_baseline_is_within_the_budget(finder: Finder) {
  claim if finder.baseline is some(kept) {
    kept.tree.is_within_limits()
      and finder.tree.stored_counters() + kept.tree.stored_counters() <= finder.budget
  }

  valid_tree_keeps_the_rules(finder.tree)
  if finder.baseline is some(kept) { valid_tree_keeps_the_rules(kept.tree) }
}

// Everything that a report promises about the requests that `finder` has been given.
spec fn is_true_of(report: Report, finder: Finder, share: Share) -> Bool {
  (requests, limits) = (finder.history(), finder.tree.limits)
  standard = Standard {
    requests,
    reach: limits.reach,
    threshold: report.threshold,
    max_error: report.max_error,
  }

  report.requests == requests.size
    and report.refused == finder.figures.refused
    and report.total == all_bytes(requests)
    and report.threshold == max(1, (report.total * share).ceil_div(1_000_000))
    and report.truncated == terms.truncated_bytes(requests, limits.reach)
    and report.counters == finder.tree.stored_counters()
    and report.counters <= limits.budget
    and report.max_error == finder.tree.max_error
    and standard.is_met_by(report.spots)
    and truth.are_in_order(report.spots)
}

export fn Finder.new(options: Options) -> Finder fails InvalidOption {
  claim succeeds
    == (1 <= options.max_depth <= 256
      and options.max_path_bytes >= 1
      and options.charge >= 0
      and options.budget >= (if options.keeps_baseline { 4 } else { 2 }) * options.max_depth)
  claim if succeeds {
    result.figures.total == 0
      and result.history().is_empty()
      and result.figures.refused == 0
      and result.baseline is none
      and result.keeps_baseline == options.keeps_baseline
      and result.charge == options.charge
      and result.budget == options.budget
      and result.tree.limits.budget == options.budget / (if options.keeps_baseline { 2 } else { 1 })
      and result.tree.limits.reach.max_depth == options.max_depth
      and result.tree.limits.reach.max_path_bytes == options.max_path_bytes
  }

  Options { max_depth, max_path_bytes, keeps_baseline, charge, .. } = options
  budget = if keeps_baseline { options.budget / 2 } else { options.budget }
  if not 1 <= max_depth <= deepest_level { fail :max_depth }
  if max_path_bytes < 1 { fail :max_path_bytes }
  if budget < 2 * max_depth { fail :budget }
  if charge < 0 { fail :charge }

  limits = Limits { budget, reach: Reach { max_depth, max_path_bytes } }
  tree = Tree.new(limits, HashKey.random())
  Finder {
    batch: tree.new_batch(),
    tree,
    charge,
    keeps_baseline,
    budget: proof_only(options.budget),
  }
}

// Requests that are ready for one finder to count. Filling a parcel doesn't touch the finder, so
// other threads can do that while it's busy.
pub type Parcel { total: Int = 0, charge: Charge, batch: Batch } where total >= 0
  claim @batch.is_filled() and @total == @batch.requests.sum(request => request.bytes)

export fn Finder.new_parcel(self) -> Parcel {
  claim result.batch.requests.size == 0 and result.charge == @charge
  claim result.batch.key == @tree.key and result.batch.reach == @tree.limits.reach

  Parcel { charge: @charge, batch: @tree.new_batch() }
}

// Replaces the contents, or fails and leaves them. `text` has the requests' paths in order, each
// followed by a slash, and is read faster if it then has `spare_text` more bytes. A path may be cut
// off one byte past `max_path_bytes`. The finder doesn't hear of a failure here, so to have those
// requests reported as refused, give them to `Finder.add`.
export fn Parcel.fill(edit self, text: [u8], requests: [PackedRequest]) fails Refusal {
  require requests.size <= parcel_size
  claim terminates
  claim succeeds == batch.are_ready(text, requests, @charge)
  claim if succeeds { terms.are_unpacked(@batch.requests, text, requests, @charge) }
  claim if succeeds { @total == requests.sum(request => request.bytes + @charge) }
  claim if succeeds {
    @total - @charge * @batch.size == requests.sum(request => request.bytes)
  }

  claim if fails { identical(self, old self) }
  claim @batch.key == old @batch.key and @batch.reach == old @batch.reach and @charge == old @charge

  var total = 0, start = 0
  for at, request in requests {
    invariant start == terms.path_start(requests, at) and 0 <= start <= text.size + 1
    invariant total == requests[..at].sum(request => request.bytes + @charge) and total >= 0

    total = sum_with(total, at, request.bytes, @charge, Int.max_value())
    if not 0 <= request.path_size <= text.size - start { fail :path_outside_text(at) }
    start += request.path_size + 1
  }

  @batch.fill_packed(text, requests, @charge)
  @total = total
}

// Counts all of a parcel that this finder made, or fails and only notes how many requests it had.
export fn Finder.add_parcel(edit self, parcel: Parcel) fails Refusal {
  require parcel.batch.key == @tree.key, parcel.batch.reach == @tree.limits.reach
  require parcel.charge == @charge
  claim terminates
  claim if succeeds { @history() == (old self).history() + parcel.batch.requests }
  claim succeeds == (parcel.total <= Int.max_value() - old @figures.total)
  claim if succeeds { @figures.total == old @figures.total + parcel.total }
  claim if fails { @only_refused(parcel.batch.requests.size, old self) }
  claim @given() == (old self).given() + parcel.batch.requests.size

  if parcel.total > Int.max_value() - @figures.total {
    @figures.refuse(parcel.batch.size)
    fail :total_too_large
  }

  @tree.add(parcel.batch)
  @figures.count(parcel.batch, parcel.total)
}

// Counts all of a batch, or fails and only notes how many requests it had. It suits a caller with
// one thread, such as a test. Go gives it just the batches that don't fit, without their paths, so
// that the library notes them and says why.
export fn Finder.add(edit self, batch: [Request]) fails Refusal {
  claim terminates
  claim succeeds == terms.fits(batch, @charge, Int.max_value() - old @figures.total)
  claim if succeeds {
    @figures.total == old @figures.total + batch.sum(request => request.bytes + @charge)
  }

  claim if succeeds {
    terms.is_added(@history(), (old self).history(), batch, @charge)
  } else {
    @only_refused(batch.size, old self)
  }

  // No request goes missing, or is both counted and refused.
  claim @given() == (old self).given() + batch.size

  // Taking the charges off the total leaves the real bytes, and a branch gains one charge for each
  // request that's under it.
  claim if succeeds { @real_bytes() == (old self).real_bytes() + all_bytes(batch) }
  claim if succeeds {
    every branch: [u8] {
      bytes_under(@history(), branch)
        == bytes_under((old self).history(), branch)
          + bytes_under(batch, branch)
          + @charge * requests_under(batch, branch)
    }
  } by {
    truth.branch_bears_each_charge(@history(), (old self).history(), batch, @charge, branch)
  }

  proof valid_tree_keeps_the_rules(@tree)
  check_batch(batch, @charge, Int.max_value() - @figures.total) catch refusal {
    @figures.refuse(batch.size)
    fail refusal
  }

  var done: Size = 0
  while done < batch.size {
    invariant done <= batch.size
      and terms.is_added(@tree.model.history, old @tree.model.history, batch[..done], @charge)

    done += @batch.fill(batch[done..], @charge)
    proof truth.total_bears_each_charge(
      @tree.model.history + @batch.requests,
      old @tree.model.history,
      batch[..done],
      @charge,
    )
    prove batch[..done].sum(request => request.bytes + @charge)
      <= batch.sum(request => request.bytes + @charge)
    @tree.add(@batch)
    @figures.count(@batch, @batch.total())
  }

  proof truth.total_bears_each_charge(@tree.model.history, old @tree.model.history, batch, @charge)
}

fn check_batch(batch: [Request], charge: Charge, room: Int) fails Refusal {
  require room >= 0
  claim succeeds == terms.fits(batch, charge, room)

  var sum = 0
  for at, request in batch { sum = sum_with(sum, at, request.bytes, charge, room) }
}

// Adds the bytes and the charge of the request at `at` to the sum of those before it. Fails if its
// count is negative, or the sum would pass `room`.
inline fn sum_with(sum: Int, at: Int, bytes: Int, charge: Charge, room: Int) -> Int fails Refusal {
  proved require 0 <= sum <= room
  claim succeeds == (bytes >= 0 and sum + bytes + charge <= room)
  claim if succeeds { result == sum + bytes + charge }

  if bytes < 0 { fail :negative_bytes(at) }
  if bytes > room - sum - charge { fail :total_too_large }
  sum + bytes + charge
}

// Returns bounds on the bytes that any branch has had so far in this interval.
export fn Finder.bounds(self, branch: [u8]) -> Bounds {
  claim terminates
  claim 0 <= result.lower <= bytes_under(@history(), branch) <= result.upper <= @figures.total
  claim if @tree.limits.reach.covers(branch) {
    result.upper - result.lower <= @tree.max_error
  } else {
    result.lower == 0
  }

  // So the bounds also hold for the whole of any path that its caller cut off.
  claim bytes_under(@history(), @tree.limits.reach.nearest(branch)) <= result.upper

  @tree.bounds(branch, @figures.total)
}

// Reports on the interval so far. A branch is heavy if it has `share` of all the bytes.
export fn Finder.report(self, share: Share) -> Report {
  claim terminates
  claim is_true_of(result, self, share)

  // Whoever is blamed had a request, with some bytes, that no more specific spot is blamed for.
  claim every spot in result.spots {
    any request in @history() {
      request.bytes > 0 and is_under(request.path, spot.path) and every other in result.spots {
        if is_under(request.path, other.path) { other.path.size <= spot.path.size }
      }
    }
  } by {
    truth.spot_has_a_request(@tree.model.standard(result.threshold), result.spots, spot)
  }

  proof valid_tree_keeps_the_rules(@tree)

  threshold = @threshold(share)
  Report {
    requests: @figures.requests,
    refused: @figures.refused,
    total: @figures.total,
    threshold,
    max_error: @tree.max_error,
    truncated: @figures.truncated,
    counters: @tree.counters,
    spots: @tree.find_spots(@figures.total, threshold),
  }
}

// A branch with no bytes is never heavy.
fn Finder.threshold(self, share: Share) -> Int {
  max(1, @figures.total.mul_div(share, whole_share, :ceiling) else never)
}

// Compares the interval so far with `scale` times the baseline, or returns none if there's no
// baseline yet. A surge has to reach the threshold of a report with the same share.
export fn Finder.compare(self, share: Share, scale: Scale) -> Comparison? fails ComparisonRefusal {
  spec threshold = max(1, (all_bytes(@history()) * share).ceil_div(1_000_000))
  claim terminates
  claim fails
    == (not @keeps_baseline
      or @baseline is some(kept) and scale * kept.total > 1_000_000 * Int.max_value())
  claim if succeeds { (result is none) == (@baseline is none) }
  claim if succeeds and result is some(comparison) and @baseline is some(kept) {
    kept.is_compared_in(comparison, @tree, scale, threshold)
  }

  // Whoever is blamed has more bytes than the scaled baseline had, and had a request, with some
  // bytes, that no more specific surge is blamed for.
  claim if succeeds and result is some(comparison) and @baseline is some(kept) {
    every surge in comparison.surges {
      1_000_000 * bytes_under(@history(), surge.path)
          > scale * bytes_under(kept.tree.model.history, surge.path)
        and any request in @history() {
          request.bytes > 0 and is_own(request.path, comparison.surges, surge.path)
        }
    }
  }

  if not @keeps_baseline { fail :option_is_off }
  kept = try @baseline
  kept.compare(@tree, @figures.total, scale, @threshold(share))
}

// Ends the interval, and starts the next one from nothing. If the finder keeps a baseline, `choice`
// says whether the interval replaces it. `scale` is the one that it was compared at, and
// `has_surge` is true if that listed any.
export fn Finder.start_interval(
  edit self,
  choice: Choice = :replace,
  scale: Scale = whole_scale,
  has_surge: Bool = false,
) {
  spec bytes = all_bytes((old self).history())
  spec normal = (old self).baseline_bytes()
  spec is_quiet = not has_surge and bytes > 0 and 2 * 1_000_000 * bytes >= scale * normal
  claim terminates
  claim @history().is_empty()
    and @figures.total == 0
    and @tree.counters == 1
    and @tree.max_error == 0
  claim @figures.refused == 0

  // The baseline is then all of the interval that ended, or else just what it was.
  claim if @keeps_baseline and (choice == :replace or choice == :replace_if_quiet and is_quiet) {
    @baseline is some(kept) and identical(kept.tree, old @tree) and kept.age == 1
  } else if old @baseline is some(before) {
    @baseline is some(kept) and identical(kept.tree, before.tree) and kept.age == before.age + 1
  } else {
    @baseline is none
  }

  // Unless the caller insists, an outage is never taken as normal, whatever was listed for it.
  claim if choice != :replace and @baseline is some(kept) and kept.age == 1 {
    @baseline_bytes() > 0 and 2_000_000 * @baseline_bytes() >= scale * normal
  }

  replaces = match choice {
    :replace => true
    :keep => false
    :replace_if_quiet => not has_surge and not @is_outage(scale)
  }

  if edit @baseline is some(kept) {
    if replaces { kept.replace(edit @tree, @figures.total) } else { kept.keep() }
  } else if replaces and @keeps_baseline {
    fresh = Tree.new(@tree.limits, @tree.key)
    @baseline = Baseline.new(replace(edit @tree, fresh), @figures.total)
  }

  @figures = Figures {}
  @tree.clear()
}

// True if the interval is empty, or has less than half of `scale` times the baseline's total.
// Normal traffic would be a surge against such a baseline.
fn Finder.is_outage(self, scale: Scale) -> Bool {
  @figures.total == 0
    or @baseline is some(kept) and i128(@figures.total) * 2 * whole_scale < i128(kept.total) * scale
}
