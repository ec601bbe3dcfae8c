// Keeps one ended interval, and compares later ones with it.

must only panic explicitly

import ./growth { Candidate }
import ./terms { Comparison, ComparisonRefusal, Scale, whole_scale }
import ./tree { Tree }

pub type Baseline {
  // The interval's counters and all of its bytes, as they were when it ended.
  pub readonly tree: Tree,
  pub readonly total: Int,

  // How many intervals have ended since it began.
  pub readonly age: Int = 1,
}

pub fn Baseline.new(take tree: Tree, total: Int) -> Baseline { Baseline { tree, total } }

// Takes an interval's tree, and gives back the one that it had, so that its memory is used again.
pub fn Baseline.replace(edit self, edit tree: Tree, total: Int) {
  swap(edit @tree, edit tree)
  (@total, @age) = (total, 1)
}

// Notes that an interval has ended without replacing it.
pub fn Baseline.keep(edit self) { @age += 1 }

// Compares it with the interval in `now`, whose root's count is `total`.
pub fn Baseline.compare(self, now: Tree, total: Int, scale: Scale, threshold: Int) -> Comparison
    fails ComparisonRefusal {
  if i128(@total) * scale > i128(Int.max_value()) * whole_scale { fail :scaled_total_too_large }

  // No branch's own growth is more than its bytes.
  candidates = now.heavy_branches(total, threshold).map(path => {
    Candidate { path, now: now.bounds(path, total), baseline: @tree.bounds(path, @total) }
  })

  scaled_error = @tree.max_error.mul_div(scale, whole_scale, :ceiling) else never
  Comparison {
    baseline_total: @total,
    baseline_counters: @tree.counters,
    baseline_age: @age,
    doubt: u64(now.max_error) + u64(scaled_error),
    surges: growth.find_surges(candidates, scale, threshold),
  }
}
