// Keeps one ended interval, and compares later ones with it.

must only panic explicitly

import ./growth { Candidate }
import ./terms { Comparison, ComparisonRefusal, Request, Scale, whole_scale }
import ./tree { Tree, valid_tree_keeps_the_rules }
import ./truth { Change, all_bytes }

pub type Baseline {
  // The interval's counters and all of its bytes, as they were when it ended.
  pub readonly tree: Tree,
  pub readonly total: Int,

  // How many intervals have ended since it began.
  pub readonly age: Int = 1,
}
  claim @tree.is_valid() and @total == all_bytes(@tree.model.history) and @age >= 1

pub fn Baseline.new(take tree: Tree, total: Int) -> Baseline {
  proved require tree.is_valid() and total == all_bytes(tree.model.history)

  Baseline { tree, total }
}

// Takes an interval's tree, and gives back the one that it had, so that its memory is used again.
pub fn Baseline.replace(edit self, edit tree: Tree, total: Int) {
  proved require tree.is_valid() and total == all_bytes(tree.model.history)

  swap(edit @tree, edit tree)
  (@total, @age) = (total, 1)
}

// Notes that an interval has ended without replacing it.
pub fn Baseline.keep(edit self) { @age += 1 }

// Everything that a comparison promises about the requests that `now` and the baseline were given.
pub spec fn Baseline.is_compared_in(
  self,
  comparison: Comparison,
  now: Tree,
  scale: Int,
  threshold: Int,
) -> Bool {
  comparison.baseline_total == all_bytes(@tree.model.history)
    and comparison.baseline_counters == @tree.stored_counters()
    and comparison.baseline_age == @age
    and comparison.doubt == now.max_error + (scale * @tree.max_error).ceil_div(1_000_000)
    and @change(now, scale, threshold, comparison.doubt).is_met_by(comparison.surges)
    and truth.are_in_order(comparison.surges)
}

spec fn Baseline.change(self, now: Tree, scale: Int, threshold: Int, doubt: Int) -> Change {
  Change {
    requests: now.model.history,
    baseline: @tree.model.history,
    scale,
    reach: now.limits.reach,
    threshold,
    doubt,
  }
}

// Compares it with the interval in `now`, whose root's count is `total`.
pub fn Baseline.compare(self, now: Tree, total: Int, scale: Scale, threshold: Int) -> Comparison
    fails ComparisonRefusal {
  proved require now.is_valid() and total == all_bytes(now.model.history)
  proved require now.limits == @tree.limits and threshold >= 1
  claim fails == (scale * @total > 1_000_000 * Int.max_value())
  claim if succeeds { @is_compared_in(result, now, scale, threshold) }
  claim if succeeds {
    every surge in result.surges {
      any request in now.model.history {
        request.bytes > 0 and truth.is_own(request.path, result.surges, surge.path)
      }
    }
  } by {
    growth.surge_has_a_request(@change(now, scale, threshold, result.doubt), result.surges, surge)
  }

  if i128(@total) * scale > i128(Int.max_value()) * whole_scale { fail :scaled_total_too_large }

  proof valid_tree_keeps_the_rules(now)
  proof valid_tree_keeps_the_rules(@tree)
  scaled_error = @tree.max_error.mul_div(scale, whole_scale, :ceiling) else never
  doubt = u64(now.max_error) + u64(scaled_error)
  change: ProofOnly<Change> = proof_only(@change(now, scale, threshold, doubt))

  // No branch's own growth is more than its bytes.
  heavy = now.heavy_branches(total, threshold)
  var candidates = List<Candidate>()
  for at, path in heavy {
    invariant candidates.size == at
    invariant every i in 0..at {
      candidates[i].path == heavy[i] and growth.is_measured(change, candidates[i])
    }

    candidate = Candidate {
      path,
      now: now.bounds(path, total),
      baseline: @tree.bounds(path, @total),
    }

    prove growth.is_measured(change, candidate)
    candidates.push(candidate)
  }

  Comparison {
    baseline_total: @total,
    baseline_counters: @tree.counters,
    baseline_age: @age,
    doubt,
    surges: growth.find_surges(candidates, scale, threshold, change),
  }
}
