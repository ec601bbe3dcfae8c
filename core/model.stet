// What a tree of runs stands for, apart from how it's stored. Only proofs use this.
//
// Each change that tree.stet makes has a function here, and proofs/model.stet shows that it keeps
// the model sound.

part proofs/model, proofs/crowding

import ./paths { branch_at, depth_of, is_under, share }
import ./terms { Limits, Request }
import ./truth { Standard, all_bytes, are_counts, bytes_under, higher_has_more }

// The counters of the branches of `path` that are below the level `above`. The root's run has none,
// and nor does one that isn't in use.
pub spec data Run {
  path: List<u8> = [],
  above: Int = 0,
  parent: Int = 0,

  // Its bounds are from `upper - width` to `upper`.
  upper: Int = 0,
  width: Int = 0,
}

pub spec fn Run.is_used(self) -> Bool { @path.size > 0 }
pub spec fn Run.first(self) -> [u8] { branch_at(@path, @above + 1) }

// How many counters it has.
pub spec fn Run.length(self) -> Int { depth_of(@path) - @above }

pub spec fn Run.has(self, branch: [u8]) -> Bool {
  is_under(@path, branch) and depth_of(branch) > @above
}

pub spec data Model {
  limits: Limits,
  runs: List<Run> = [Run {}],
  max_error: Int = 0,
  history: List<Request> = [],
}

pub spec fn Model.run(self, id: Int) -> Run { @runs.get(id) else Run {} }
pub spec fn Model.is_used(self, id: Int) -> Bool { @run(id).is_used() }
pub spec fn Model.total(self) -> Int { all_bytes(@history) }

// The counters, including the root's.
pub spec fn Model.counters(self) -> Int { 1 + @runs.sum(run => run.length()) }

// The most counters that a fold keeps, apart from the root's.
pub spec fn Model.kept(self) -> Int { (@limits.budget - 1) / 2 }

pub spec fn Model.has_counter(self, branch: [u8]) -> Bool {
  any run in @runs { is_under(run.path, branch) }
}

pub spec fn Model.standard(self, threshold: Int) -> Standard {
  Standard { requests: @history, reach: @limits.reach, threshold, max_error: @max_error }
}

pub spec fn Model.is_sound(self) -> Bool {
  opaque
  @is_tree() and @is_right() and @is_narrow()
}

// True if each run is within reach and just below its parent, and no branch has two counters.
pub spec fn Model.is_tree(self) -> Bool {
  @runs.size >= 1
    and @runs[0] == Run {}
    and (every id in 0..@runs.size { @is_linked(@runs[id]) })
    and every a in 0..@runs.size {
      every b in 0..@runs.size { a == b or are_apart(@runs[a], @runs[b]) }
    }
}

pub spec fn Model.is_linked(self, run: Run) -> Bool {
  if not run.is_used() { return run == Run {} }
  parent = @run(run.parent)
  (run.parent == 0 or parent.is_used())
    and is_under(run.path, parent.path)
    and run.above == depth_of(parent.path) < depth_of(run.path)
    and @limits.reach.covers(run.path)
    and run.path.size <= 1 << 48
}

// True unless `other` ends in `run`, or leaves it partway.
pub spec fn are_apart(run: Run, other: Run) -> Bool {
  if run.is_used() and is_under(other.path, run.first()) {
    is_under(other.path, run.path) and other.path != run.path
  } else {
    true
  }
}

// True if each branch's true total is within its bounds, whether or not it has a counter.
pub spec fn Model.is_right(self) -> Bool {
  are_counts(@history)
    and 0 <= @max_error <= @total()
    and (every run in @runs { not run.is_used() or @has_right_bounds(run) })
    and every branch: [u8] {
      @has_counter(branch)
        or not @limits.reach.covers(branch)
        or bytes_under(@history, branch) <= @max_error
    }
}

pub spec fn Model.has_right_bounds(self, run: Run) -> Bool {
  0 <= run.width <= @max_error <= run.upper <= @total()
    and run.upper - run.width <= bytes_under(@history, run.path)
    and bytes_under(@history, run.first()) <= run.upper
    and (run.parent == 0
      or run.upper <= @run(run.parent).upper and run.width >= @run(run.parent).width)
}

// This is why the error stays small. A request adds its bytes to the surplus once for each level,
// and a fold pays for raising `max_error` out of the surplus of over half the budget's counters.
pub spec fn Model.is_narrow(self) -> Bool {
  surplus(@runs, @max_error) + (@kept() + 1) * @max_error <= @limits.reach.max_depth * @total()
}

// How far the counters' upper bounds are above `floor`, added up.
spec fn surplus(runs: [Run], floor: Int) -> Int {
  runs.sum(run => run.length() * (run.upper - floor))
}

pub spec fn Model.is_run(self, id: Int) -> Bool { id == 0 or @is_used(id) }

// True if the run `id` has the counter of a path's branch at `level`.
pub spec fn Model.is_place(self, path: [u8], id: Int, level: Int) -> Bool {
  0 <= level <= depth_of(path)
    and (id == 0 and level == 0 or @is_used(id) and @run(id).has(branch_at(path, level)))
}

// True if a path has no counter below `level`.
pub spec fn Model.is_exit(self, path: [u8], level: Int) -> Bool {
  level == depth_of(path) or not @has_counter(branch_at(path, level + 1))
}

// True if this has the counters that `before` had, and each of its runs ends where it did.
pub spec fn Model.refines(self, before: Model) -> Bool {
  @history == before.history
    and @counters() == before.counters()
    and (every id in 0..before.runs.size {
      not before.is_used(id) or @run(id).path == before.run(id).path
    })
    and every branch: [u8] { @has_counter(branch) == before.has_counter(branch) }
}

// True if this differs from `before` only in the ids that aren't in use.
pub spec fn Model.is_like(self, before: Model) -> Bool {
  @refines(before) and every id: Int { @run(id) == before.run(id) }
}

// True if the runs are ready for the requests, and their bytes fit.
pub spec fn Model.can_count(self, requests: [Request]) -> Bool {
  opaque
  @total() + all_bytes(requests) <= Int.max_value()
    and every request in requests { @is_ready_for(request) }
}

// With more ids, which aren't in use.
pub spec fn Model.grown(self, size: Int) -> Model {
  Model { ..self, runs: @runs + range_list(@runs.size, size).map(_ => Run {}) }
}

// With the counters of `id` down to `level` moved to a new run.
pub spec fn Model.split(self, id: Int, top: Int, level: Int) -> Model {
  require 0 <= id < @runs.size, 0 <= top < @runs.size

  run = @runs[id]
  upper_part = Run { ..run, path: branch_at(run.path, level) }
  Model {
    ..self,
    runs: @runs
      .with_item_at(top, upper_part)
      .with_item_at(id, Run { ..run, above: level, parent: top }),
  }
}

// With a new run from `parent` down to `path`, which has counted nothing yet.
pub spec fn Model.with_leaf(self, leaf: Int, parent: Int, path: [u8]) -> Model {
  require 0 <= leaf < @runs.size

  Model { ..self, runs: @runs.with_item_at(leaf, @leaf(parent, path)) }
}

pub spec fn Model.leaf(self, parent: Int, path: [u8]) -> Run {
  Run { path, above: depth_of(@run(parent).path), parent, upper: @max_error, width: @max_error }
}

// With some requests added to each counter that they're under.
pub spec fn Model.counted(self, requests: [Request]) -> Model {
  Model { ..self, runs: @runs.map(run => run.counted(requests)), history: @history + requests }
}

pub spec fn Run.counted(self, requests: [Request]) -> Run {
  if @is_used() { Run { ..self, upper: @upper + bytes_under(requests, @path) } } else { self }
}

// True if a request can be counted as the runs are.
pub spec fn Model.is_ready_for(self, request: Request) -> Bool {
  request.bytes == 0
    or request.bytes > 0 and any run in @runs { run.path == @limits.reach.nearest(request.path) }
}

// Without the runs whose upper bounds are at most `cutoff`.
pub spec fn Model.folded(self, cutoff: Int) -> Model {
  Model { ..self, runs: @runs.map(run => run.folded(cutoff)), max_error: cutoff }
}

pub spec fn Run.folded(self, cutoff: Int) -> Run {
  if @upper > cutoff { self } else { Run {} }
}

// How many counters have upper bounds above `cutoff`.
pub spec fn Model.counters_over(self, cutoff: Int) -> Int {
  @runs.sum(run => if run.upper > cutoff { run.length() } else { 0 })
}
