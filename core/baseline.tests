import random
import ../plain/growth as plain
import ../plain/tally { Tally }
import ./terms { Limits, Request }
import ./traffic { Hit, SmallLimits, flood_paths, good_key, limits_of, tangled_paths }

// Counts the requests in both a tree and the plain tally.
fn count(limits: Limits, requests: [Request]) -> (Tree, Tally) {
  var tree = Tree.new(limits, good_key), tally = Tally.new(limits)
  var batch = tree.new_batch(), rest = requests
  while rest.size > 0 {
    rest = rest[batch.fill(rest, charge: 0)..]
    tree.add(batch)
  }

  tally.add(requests)
  (tree, tally)
}

// Returns the most surges that any scale and threshold gave.
fn expect_same_surges(limits: Limits, earlier: [Request], later: [Request]) -> Int {
  (old_tree, before) = count(limits, earlier)
  (tree, now) = count(limits, later)
  baseline = Baseline.new(old_tree, before.total)
  var most = 0
  for scale in [1, 333_333, whole_scale, 2_500_000] {
    for threshold in [1, 1 + now.max_error / 2, 1 + now.total / 50] {
      surges = baseline.compare(tree, now.total, scale, threshold).surges
      expect surges == plain.find_surges(now, before, scale, threshold)
      most = max(most, surges.size)
    }
  }

  most
}

fn requests_for(paths: [Text], hits: [Hit]) -> List<Request> {
  List.filled_by(hits.size, i => Request { path: paths[i].bytes, bytes: hits[i].bytes })
}

test "short paths have the plain surges" (small: SmallLimits, earlier: List<Hit>, hits: List<Hit>) {
  (old_paths, paths) = (earlier.map(hit => hit.path()), hits.map(hit => hit.path()))
  _ = expect_same_surges(
    small.limits(),
    requests_for(old_paths, earlier),
    requests_for(paths, hits),
  )
}

test "tangled paths have the plain surges, up to the largest totals that scales allow" (seed: u32) {
  var rng = random.new(seed)
  max_depth = [1, 3, 9, 20][rng.below(4)]
  budget = 2 * max_depth + [0, 30, 300][rng.below(3)]
  limits = limits_of(budget, max_depth, [20, 64, 1000][rng.below(3)])
  most_bytes = [2, 1000, Int.max_value() / 250][rng.below(3)]
  paths = tangled_paths(seed, 100)
  requests = List.filled_by(350, _ => {
    Request { path: paths[rng.below(paths.size)], bytes: rng.below(most_bytes) }
  })

  _ = expect_same_surges(limits, requests[..100], requests[100..])
}

test "a flood has the plain surges, and hundreds of them" {
  paths = flood_paths(1, 6000)
  requests = List.filled_by(paths.size, i => Request { path: paths[i], bytes: 1 + i * i % 1000 })
  expect expect_same_surges(limits_of(2000), requests[..3000], requests[3000..]) > 200
}

test "a name that sorts between a branch and its child hides neither from the other" {
  requests = ["/a", "/a.b", "/a/b", "/a0"].map(path => Request { path: path.bytes, bytes: 10 })
  expect expect_same_surges(limits_of(100), [], requests) == 4
}

test "the doubt can be more than the largest total" {
  most = Int.max_value() - 1
  requests = [Request { path: "/a", bytes: most }, Request { path: "/b", bytes: 1 }]
  (tree, tally) = count(limits_of(2, max_depth: 1), requests)
  comparison = Baseline.new(tree, tally.total).compare(tree, tally.total, whole_scale, 1)
  expect comparison.doubt == 2 * u64(most) and comparison.surges.is_empty()
}
