// Why a tree doesn't fold while all the branches fit its budget.

part of model

// True if there are more branches with traffic than the budget has counters.
pub spec fn is_crowded(requests: [Request], limits: Limits) -> Bool {
  opaque
  not truth.all_branches_fit(requests, limits)
}

pub proof fn stays_crowded(before: [Request], after: [Request], limits: Limits) {
  require is_crowded(before, limits),
    every branch: [u8] { bytes_under(before, branch) <= bytes_under(after, branch) }
  claim is_crowded(after, limits)
}

// A list that has each branch of a run has as many of them as the run has counters.
proof fn run_is_listed(branches: [List<u8>], path: [u8], above: Int) {
  require 0 <= above <= depth_of(path),
    every level in above + 1..=depth_of(path) { branches.has(branch_at(path, level)) }
  decreases depth_of(path) - above
  claim branches.count(branch => Run { path, above }.has(branch)) >= depth_of(path) - above

  if above < depth_of(path) {
    next = branch_at(path, above + 1)
    run_is_listed(branches, path, above + 1)
    prove branches.count(branch => branch == next) > 0
    prove branches.count(branch => Run { path, above }.has(branch))
      >= branches.count(branch => Run { path, above: above + 1 }.has(branch))
        + branches.count(branch => branch == next)
  }
}

spec fn is_in_runs(runs: [Run], end: Int, branch: [u8]) -> Bool {
  any id in 0..min(end, runs.size) { runs[id].has(branch) }
}

proof fn runs_are_listed(model: Model, branches: [List<u8>], end: Int) {
  require model.is_sound(), 0 <= end <= model.runs.size
  require every branch: [u8] {
    if model.has_counter(branch) { branches.has(branch) }
  }

  claim branches.count(branch => is_in_runs(model.runs, end, branch))
    >= model.runs[..end].sum(run => run.length())

  if end > 0 {
    run = model.runs[end - 1]
    runs_are_listed(model, branches, end - 1)
    prove every level in run.above + 1..=depth_of(run.path) {
      model.has_counter(branch_at(run.path, level))
    }

    run_is_listed(branches, run.path, run.above)
    prove every branch in branches {
      every id in 0..end - 1 { not (run.has(branch) and model.runs[id].has(branch)) }
    } by {
      has_one_counter(model, id, end - 1, branch)
    }

    prove branches.count(branch => is_in_runs(model.runs, end, branch))
      >= branches.count(branch => is_in_runs(model.runs, end - 1, branch))
        + branches.count(branch => Run { path: run.path, above: run.above }.has(branch))
  }
}

// A tree that has never folded has a counter for each branch with traffic, and for no other.
pub proof fn no_room_is_crowded(model: Model, request: Request, level: Int) {
  spec path = model.limits.reach.nearest(request.path)
  spec after = model.history + [request]

  require model.is_sound(),
    model.max_error == 0,
    every run in model.runs { not run.is_used() or run.upper > 0 }
  require request.bytes > 0,
    0 <= level < depth_of(path),
    not model.has_counter(branch_at(path, level + 1))
  require model.counters() + depth_of(path) - level > model.limits.budget

  claim is_crowded(after, model.limits)

  root_is_sound(model)
  prove every branches: List<List<u8>> {
    if truth.has_every_branch(branches, after, model.limits.reach) {
      branches.size > model.limits.budget
    }
  } by {
    prove every branch: [u8] {
      if model.has_counter(branch) { branches.has(branch) }
    } by {
      if branch.size > 0 {
        counter_is_right(model, model.owner(branch), branch)
        run_is_sound(model, model.owner(branch))
        prove bytes_under(after, branch) > 0 and model.limits.reach.covers(branch)
      }
    }

    prove every deeper in level + 1..=depth_of(path) { branches.has(branch_at(path, deeper)) } by {
      prove bytes_under(after, branch_at(path, deeper)) > 0
    }

    runs_are_listed(model, branches, model.runs.size)
    run_is_listed(branches, path, level)
    prove every branch in branches {
      not (is_in_runs(model.runs, model.runs.size, branch)
        and Run { path, above: level }.has(branch))
    }

    prove not is_in_runs(model.runs, model.runs.size, [])
    prove branches.count(branch => branch.size == 0) > 0
    prove branches.count(branch => branch.size == 0)
        + branches.count(branch => is_in_runs(model.runs, model.runs.size, branch))
        + branches.count(branch => Run { path, above: level }.has(branch))
      <= branches.size
  }
}
