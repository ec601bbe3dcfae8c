// What follows from a sound model, and why each change keeps it sound.

part of model

pub proof fn root_is_sound(model: Model) {
  require model.is_sound()
  claim model.runs.size >= 1 and model.runs[0] == Run {}
  claim are_counts(model.history) and 0 <= model.max_error <= model.total()
}

pub proof fn run_is_sound(model: Model, id: Int) {
  require model.is_sound()
  claim model.is_linked(model.run(id))
  claim if model.is_used(id) { id > 0 and model.has_right_bounds(model.run(id)) }
}

pub proof fn runs_are_apart(model: Model, id: Int, other: Int) {
  require model.is_sound()
  claim id == other or are_apart(model.run(id), model.run(other))
}

// The run that has a branch's counter, which is `id` or one above it.
pub spec fn Model.owner_from(self, id: Int, branch: [u8]) -> Int {
  require @is_sound(), is_under(@run(id).path, branch), branch.size > 0
  decreases depth_of(@run(id).path)
  claim @is_used(result) and @run(result).has(branch)

  run_is_sound(self, id)
  if @run(id).has(branch) { id } else { @owner_from(@run(id).parent, branch) }
}

pub spec fn Model.owner(self, branch: [u8]) -> Int {
  opaque

  require @is_sound(), @has_counter(branch), branch.size > 0
  claim @is_used(result) and @run(result).has(branch)

  @owner_from(@runs.find_where(run => is_under(run.path, branch)) else 0, branch)
}

pub proof fn has_one_counter(model: Model, id: Int, other: Int, branch: [u8]) {
  require model.is_sound(), model.run(id).has(branch), model.run(other).has(branch)
  claim id == other

  runs_are_apart(model, id, other)
  runs_are_apart(model, other, id)
}

// If a path has a counter just below the end of a run, another run starts there.
pub proof fn next_starts_a_run(model: Model, id: Int, path: [u8]) {
  spec next = branch_at(path, depth_of(model.run(id).path) + 1)

  require model.is_sound(),
    is_under(path, model.run(id).path),
    path != model.run(id).path,
    model.has_counter(next)

  claim model.run(model.owner(next)).first() == next

  owner = model.owner(next)
  run_is_sound(model, id)
  if model.run(owner).above < depth_of(model.run(id).path) {
    has_one_counter(model, id, owner, model.run(id).path)
  }
}

// The deepest run that a path enters is the one that it leaves the tree from.
pub proof fn exit_is_found(model: Model, path: [u8], id: Int, level: Int) {
  require model.is_sound(), model.is_run(id), share(path, model.run(id).path, level)
  require id == 0 or level > model.run(id).above
  require every other in 0..model.runs.size {
    if model.is_used(other) and is_under(path, model.run(other).first()) {
      id != 0 and model.run(other).above <= model.run(id).above
    }
  }

  claim model.is_place(path, id, level) and model.is_exit(path, level)

  run_is_sound(model, id)
  next = branch_at(path, level + 1)
  if level < depth_of(path) and model.has_counter(next) {
    owner = model.owner(next)
    run_is_sound(model, owner)
    has_one_counter(model, id, owner, branch_at(path, level))
  }
}

// A branch that has a counter and enters a run either ends in it, or goes on into one just below.
pub proof fn passes_through(model: Model, path: [u8], id: Int) {
  spec run = model.run(id)
  spec next = branch_at(path, depth_of(run.path) + 1)

  require model.is_sound(),
    model.has_counter(path),
    path.size > 0,
    id == 0 or run.is_used() and is_under(path, run.first())

  claim if depth_of(path) <= depth_of(run.path) {
    is_under(run.path, path)
  } else {
    any other in 0..model.runs.size { model.is_used(other) and model.run(other).first() == next }
  }

  owner = model.owner(path)
  runs_are_apart(model, id, owner)
  if depth_of(path) > depth_of(run.path) { next_starts_a_run(model, id, path) }
}

pub proof fn counter_is_right(model: Model, id: Int, branch: [u8]) {
  spec run = model.run(id)

  require model.is_sound(), run.has(branch)

  claim 0 <= run.upper - run.width <= bytes_under(model.history, branch) <= run.upper

  run_is_sound(model, id)
  higher_has_more(model.history, run.path, branch)
}

pub proof fn no_counter_is_quiet(model: Model, branch: [u8]) {
  require model.is_sound(),
    not model.has_counter(branch),
    model.limits.reach.covers(branch),
    branch.size <= 1 << 48
  claim bytes_under(model.history, branch) <= model.max_error
}

// A larger budget buys narrower bounds, whatever the traffic is.
pub proof fn error_is_small(model: Model) {
  require model.is_sound()
  claim model.max_error * model.limits.budget <= 2 * model.limits.reach.max_depth * model.total()

  prove surplus(model.runs, model.max_error) >= 0
}

// Each run has a counter, and some have more.
pub proof fn runs_have_counters(model: Model, id: Int) {
  require model.is_sound()
  claim model.runs.count(run => run.is_used()) + max(1, model.run(id).length()) <= model.counters()

  prove every run in model.runs { run.length() >= Int(run.is_used()) }
}

pub proof fn new_is_sound(limits: Limits) { claim Model { limits }.is_sound() }

pub proof fn grown_is_sound(model: Model, size: Int) {
  spec after = model.grown(size)

  require model.is_sound(), size >= model.runs.size

  claim after.is_sound() and after.counters() == model.counters() and after.runs.size == size
  claim every id: Int { after.run(id) == model.run(id) }

  prove after.is_tree()
  prove after.is_right()
}

pub proof fn split_is_sound(model: Model, id: Int, top: Int, level: Int) {
  spec after = model.split(id, top, level)

  require model.is_sound(),
    0 <= id < model.runs.size,
    0 < top < model.runs.size,
    not model.is_used(top)
  require model.runs[id].above < level < depth_of(model.runs[id].path)

  claim after.is_sound() and after.counters() == model.counters()
  claim after.runs[top].first() == model.runs[id].first()
  claim every branch: [u8] { after.has_counter(branch) == model.has_counter(branch) }

  run = model.runs[id]
  run_is_sound(model, id)
  run_is_sound(model, top)
  prove after.runs[top].first() == run.first() and is_under(after.runs[id].first(), run.first())
  prove every other in 0..after.runs.size { after.is_linked(after.runs[other]) } by {
    run_is_sound(model, other)
  }

  prove every a in 0..after.runs.size {
    every b in 0..after.runs.size { a == b or are_apart(after.runs[a], after.runs[b]) }
  } by {
    runs_are_apart(model, if a == top { id } else { a }, if b == top { id } else { b })
    runs_are_apart(model, id, a)
    run_is_sound(model, a)
  }

  prove every branch: [u8] { after.has_counter(branch) == model.has_counter(branch) } by {
    prove if is_under(after.runs[top].path, branch) { is_under(model.runs[id].path, branch) }
    prove after.runs[id].path == model.runs[id].path
  }

  higher_has_more(model.history, run.path, after.runs[top].path)
  higher_has_more(model.history, after.runs[id].first(), run.first())
  prove every other in 0..after.runs.size {
    not after.is_used(other) or after.has_right_bounds(after.runs[other])
  } by {
    run_is_sound(model, other)
  }

  prove after.is_right()
  prove surplus(after.runs, model.max_error) == surplus(model.runs, model.max_error)
}

pub proof fn leaf_is_sound(model: Model, leaf: Int, parent: Int, path: [u8]) {
  spec after = model.with_leaf(leaf, parent, path)
  spec run = model.leaf(parent, path)

  require model.is_sound(), 0 < leaf < model.runs.size, not model.is_used(leaf)
  require parent == 0 or model.is_used(parent)
  require is_under(path, model.run(parent).path),
    run.length() > 0,
    model.limits.reach.covers(path),
    path.size <= 1 << 48
  require not model.has_counter(run.first())

  claim after.is_sound() and after.counters() == model.counters() + run.length()

  run_is_sound(model, leaf)
  run_is_sound(model, parent)
  prove every other in 0..after.runs.size { after.is_linked(after.runs[other]) } by {
    run_is_sound(model, other)
  }

  prove every a in 0..after.runs.size {
    every b in 0..after.runs.size { a == b or are_apart(after.runs[a], after.runs[b]) }
  } by {
    runs_are_apart(model, a, if b == leaf { parent } else { b })
    run_is_sound(model, a)
    prove not is_under(model.runs[a].path, run.first())
      and not is_under(model.runs[b].path, run.first())
  }

  no_counter_is_quiet(model, run.first())
  higher_has_more(model.history, path, run.first())
  prove every other in 0..after.runs.size {
    not after.is_used(other) or after.has_right_bounds(after.runs[other])
  } by {
    run_is_sound(model, other)
  }

  prove every branch: [u8] {
    if model.has_counter(branch) { after.has_counter(branch) }
  }

  prove after.is_right()
  prove surplus(after.runs, model.max_error) == surplus(model.runs, model.max_error)
}

// The runs that a run's path is under have one counter for each of its levels.
proof fn one_counter_a_level(model: Model, id: Int) {
  spec path = model.run(id).path

  require model.is_sound()
  decreases depth_of(path)

  claim counters_along(model.runs, path) == depth_of(path)

  run_is_sound(model, id)
  if model.is_used(id) {
    parent = model.run(model.run(id).parent).path
    one_counter_a_level(model, model.run(id).parent)
    prove every other, run in model.runs {
      other == id or is_under(path, run.path) == is_under(parent, run.path)
    } by {
      runs_are_apart(model, id, other)
    }

    sum_differs_at(
      model.runs,
      id,
      run => if is_under(path, run.path) { run.length() } else { 0 },
      run => if is_under(parent, run.path) { run.length() } else { 0 },
    )
  }
}

spec fn counters_along(runs: [Run], path: [u8]) -> Int {
  runs.sum(run => if is_under(path, run.path) { run.length() } else { 0 })
}

// What some requests add to the surplus.
spec fn gain(runs: [Run], requests: [Request]) -> Int {
  runs.sum(run => run.length() * bytes_under(requests, run.path))
}

proof fn one_more_gain(runs: [Run], requests: [Request], request: Request) {
  claim gain(runs, requests + [request])
    == gain(runs, requests) + request.bytes * counters_along(runs, request.path)

  if runs.size > 0 { one_more_gain(runs[..runs.size - 1], requests, request) }
}

proof fn gain_is_small(model: Model, requests: [Request]) {
  require model.is_sound(), every request in requests { model.is_ready_for(request) }
  decreases requests.size
  claim gain(model.runs, requests) <= model.limits.reach.max_depth * all_bytes(requests)

  if requests.size > 0 {
    (earlier, request) = (requests[..requests.size - 1], requests[requests.size - 1])
    gain_is_small(model, earlier)
    one_more_gain(model.runs, earlier, request)
    if request.bytes > 0 {
      nearest = model.limits.reach.nearest(request.path)
      one_counter_a_level(model, model.runs.find_where(run => run.path == nearest) else 0)
      prove every id, run in model.runs {
        is_under(request.path, run.path) == is_under(nearest, run.path)
      }

      prove counters_along(model.runs, request.path) == counters_along(model.runs, nearest)
      prove request.bytes * counters_along(model.runs, request.path)
        <= model.limits.reach.max_depth * request.bytes
    }
  }
}

proof fn surplus_gains(runs: [Run], requests: [Request], floor: Int) {
  require every run in runs { run.is_used() or run.length() == 0 }
  claim surplus(runs.map(run => run.counted(requests)), floor)
    == surplus(runs, floor) + gain(runs, requests)

  if runs.size > 0 { surplus_gains(runs[..runs.size - 1], requests, floor) }
}

proof fn counted_run_is_right(model: Model, id: Int, requests: [Request]) {
  spec after = model.counted(requests)

  require model.is_sound(),
    model.is_used(id),
    every request in requests { model.is_ready_for(request) }

  claim after.has_right_bounds(after.run(id))

  run = model.run(id)
  run_is_sound(model, id)
  higher_has_more(requests, run.path, model.run(run.parent).path)

  // A request that enters a run goes all the way through it.
  prove every request in requests {
    request.bytes == 0 or is_under(request.path, run.first()) == is_under(request.path, run.path)
  }

  prove bytes_under(requests, run.first()) == bytes_under(requests, run.path)
}

pub proof fn counted_is_sound(model: Model, requests: [Request]) {
  spec after = model.counted(requests)

  require model.is_sound(), every request in requests { model.is_ready_for(request) }

  claim after.is_sound() and after.counters() == model.counters()
  claim every id: Int { after.run(id) == model.run(id).counted(requests) }

  prove every id in 0..after.runs.size { after.is_linked(after.runs[id]) } by {
    run_is_sound(model, id)
  }

  prove every a in 0..after.runs.size {
    every b in 0..after.runs.size { a == b or are_apart(after.runs[a], after.runs[b]) }
  } by {
    runs_are_apart(model, a, b)
  }

  prove every id in 0..after.runs.size {
    not after.is_used(id) or after.has_right_bounds(after.runs[id])
  } by {
    counted_run_is_right(model, id, requests)
  }

  prove every branch: [u8] {
    after.has_counter(branch)
      or not model.limits.reach.covers(branch)
      or bytes_under(after.history, branch) <= model.max_error
  } by {
    prove every id in 0..model.runs.size {
      not is_under(after.runs[id].path, branch) and not is_under(model.runs[id].path, branch)
    }

    no_counter_is_quiet(model, branch)
    prove every request in requests { request.bytes == 0 or not is_under(request.path, branch) }
    prove bytes_under(requests, branch) == 0
  }

  prove after.is_right()
  surplus_gains(model.runs, requests, model.max_error)
  gain_is_small(model, requests)
}

// Raising `max_error` lowers the surplus by the rise, for each counter that's at least that high.
proof fn fold_is_paid_for(runs: [Run], from: Int, to: Int) {
  require from <= to,
    every run in runs { run.length() == 0 or run.length() > 0 and from <= run.upper }
  claim surplus(runs.map(run => run.folded(to)), to)
      + (to - from) * runs.sum(run => if run.upper > to - 1 { run.length() } else { 0 })
    <= surplus(runs, from)

  if runs.size > 0 { fold_is_paid_for(runs[..runs.size - 1], from, to) }
}

pub proof fn folded_is_sound(model: Model, cutoff: Int) {
  spec after = model.folded(cutoff)

  require model.is_sound(), cutoff > model.max_error, model.counters_over(cutoff - 1) > model.kept()

  claim after.is_sound() and after.counters() == 1 + model.counters_over(cutoff)
  claim every id: Int { after.run(id) == model.run(id).folded(cutoff) }

  prove any run in model.runs { run.upper >= cutoff }
  prove cutoff <= model.total()
  prove every id in 0..after.runs.size { after.is_linked(after.runs[id]) } by {
    run_is_sound(model, id)
    run_is_sound(model, model.run(id).parent)
  }

  prove every a in 0..after.runs.size {
    every b in 0..after.runs.size { a == b or are_apart(after.runs[a], after.runs[b]) }
  } by {
    runs_are_apart(model, a, b)
    run_is_sound(model, a)
  }

  prove every id in 0..after.runs.size {
    not after.is_used(id) or after.has_right_bounds(after.runs[id])
  } by {
    run_is_sound(model, id)
  }

  prove every branch: [u8] {
    after.has_counter(branch)
      or not model.limits.reach.covers(branch)
      or bytes_under(model.history, branch) <= cutoff
  } by {
    prove not is_under(after.runs[0].path, branch)
    if model.has_counter(branch) {
      counter_is_right(model, model.owner(branch), branch)
      prove not is_under(after.runs[model.owner(branch)].path, branch)
    } else {
      no_counter_is_quiet(model, branch)
    }
  }

  prove after.is_right()
  fold_is_paid_for(model.runs, model.max_error, cutoff)
  prove (cutoff - model.max_error) * model.counters_over(cutoff - 1)
    >= (cutoff - model.max_error) * (model.kept() + 1)
}

// Only the totals of the history matter, and not its order.
pub proof fn reordered_is_sound(model: Model, history: [Request]) {
  spec after = Model { ..model, history }

  require model.is_sound(), are_counts(history)
  require every branch: [u8] {
    bytes_under(history, branch) == bytes_under(model.history, branch)
  }

  claim after.is_sound() and after.total() == model.total()

  truth.root_has_all(model.history)
  prove after.is_tree()
}
