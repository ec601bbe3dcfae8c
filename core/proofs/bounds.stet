// Why listing the branches of each heavy run leaves none out, and has none twice.

part of tree

// True if a list's branches are within reach, and it has each that passes the threshold by
// `max_error`, once.
pub spec fn are_all_heavy_branches(model: Model, threshold: Int, branches: [[u8]]) -> Bool {
  are_different_branches(branches)
    and (every branch in branches { model.limits.reach.covers(branch) })
    and every branch: [u8] {
      not model.limits.reach.covers(branch)
        or bytes_under(model.history, branch) < threshold + model.max_error
        or branches.has(branch)
    }
}

spec fn are_different_branches(branches: [[u8]]) -> Bool {
  every j in 0..branches.size {
    every i in 0..j { branches[i] != branches[j] }
  }
}

// True if a list has just the branches that come before a level of the run `next`, once each.
spec fn are_listed(model: Model, threshold: Int, branches: [[u8]], next: Int, level: Int) -> Bool {
  opaque
  are_different_branches(branches)
    and (every branch in branches { is_reached(model, threshold, branch, next, level) })
    and every branch: [u8] {
      not is_reached(model, threshold, branch, next, level) or branches.has(branch)
    }
}

spec fn is_reached(model: Model, threshold: Int, branch: [u8], next: Int, level: Int) -> Bool {
  branch.size == 0
    or model.run(next).has(branch) and depth_of(branch) <= level
    or any id in 0..next { is_heavy(model, threshold, id) and model.run(id).has(branch) }
}

proof fn branch_is_listed(model: Model, threshold: Int, branches: [[u8]], id: Int, level: Int) {
  spec next = branch_at(model.run(id).path, level + 1)

  require model.is_sound(), model.is_used(id), are_listed(model, threshold, branches, id, level)
  require model.run(id).above <= level < depth_of(model.run(id).path)

  claim are_listed(model, threshold, branches + [next], id, level + 1)

  prove every other in 0..id { not model.run(other).has(next) } by {
    if model.run(other).has(next) { has_one_counter(model, id, other, next) }
  }

  prove not is_reached(model, threshold, next, id, level)
  prove every branch: [u8] {
    is_reached(model, threshold, branch, id, level + 1)
      == (is_reached(model, threshold, branch, id, level) or branch == next)
  }
}

proof fn run_is_listed(model: Model, threshold: Int, branches: [[u8]], id: Int, level: Int) {
  require id >= 0, are_listed(model, threshold, branches, id, level)
  require level == if is_heavy(model, threshold, id) { depth_of(model.run(id).path) } else { 0 }
  claim are_listed(model, threshold, branches, id + 1, 0)
}

proof fn all_are_listed(model: Model, threshold: Int, branches: [[u8]]) {
  require model.is_sound(),
    threshold >= 1,
    are_listed(model, threshold, branches, model.runs.size, 0)
  claim are_all_heavy_branches(model, threshold, branches)

  prove every branch in branches { model.limits.reach.covers(branch) }

  prove every branch: [u8] {
    not model.limits.reach.covers(branch)
      or bytes_under(model.history, branch) < threshold + model.max_error
      or is_reached(model, threshold, branch, model.runs.size, 0)
  } by {
    if branch.size > 0 and model.has_counter(branch) {
      counter_is_right(model, model.owner(branch), branch)
      run_is_sound(model, model.owner(branch))
    }
  }
}
