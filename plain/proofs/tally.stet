// The terms and lemmas that tally's private proofs use.

part of tally

// How far the counters' upper bounds are above `max_error`, added up.
spec fn surplus(counters: Counters, max_error: Int) -> Int {
  counters.entry_list().sum(entry => entry.value.upper - max_error)
}

// True if `branch` is `path` cut at one of `ends`.
spec fn is_along(path: [u8], ends: [Size], branch: [u8]) -> Bool {
  branch.size <= path.size
    and path[..branch.size] == branch
    and any end in ends { end == branch.size }
}

// True if the branch's counter gained the request's bytes if it should have, and else is unchanged.
spec fn is_counted(
  before: Counters,
  after: Counters,
  max_error: Int,
  request: Request,
  ends: [Size],
  branch: [u8],
) -> Bool {
  if not is_along(request.path, ends, branch) { return after.get(branch) == before.get(branch) }
  counter = after.get(branch) else return false
  counter.lower == (before.get(branch)?.lower else 0) + request.bytes
    and counter.upper == (before.get(branch)?.upper else max_error) + request.bytes
}

// How many of a path's branches have no counter.
spec fn missing(counters: Counters, path: [u8], ends: [Size]) -> Int {
  ends.count(end => end <= path.size and not counters.has(path[..end]))
}

// Raising `max_error` lowers the surplus by the rise, for each counter that's at least that high.
proof fn fold_is_paid_for(entries: [MapEntry<List<u8>, Bounds>], from: Int, to: Int, payers: Int) {
  require from <= to, every entry in entries { from <= entry.value.upper }
  require entries.count(entry => entry.value.upper >= to) >= payers
  claim entries.filter(entry => entry.value.upper > to).sum(entry => entry.value.upper - to)
      + payers * (to - from)
    <= entries.sum(entry => entry.value.upper - from)

  if entries.size > 0 {
    last = entries[entries.size - 1]
    fold_is_paid_for(entries[..entries.size - 1], from, to, payers - Int(last.value.upper >= to))
  }
}

proof fn rank_in_sorted(numbers: [Int], at: Int) {
  require 0 <= at < numbers.size
  require every i in 0..numbers.size {
    every j in 0..i { numbers[j] <= numbers[i] }
  }

  claim numbers.count(n => n > numbers[at]) < numbers.size - at
  claim numbers.count(n => n >= numbers[at]) >= numbers.size - at
}
