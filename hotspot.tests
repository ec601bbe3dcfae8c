import random
import ./core/terms { Spot, Surge }
import ./core/traffic { Hit, SmallLimits, pack, tangled_paths }
import ./plain/finder as plain

const roomy = Options { budget: 100, max_depth: 4, max_path_bytes: 100 }
const tenth = 100_000

fn request(path: Str, bytes: Int) -> Request { Request { path: path.bytes, bytes } }

// Makes the two calls that Go's EndInterval does.
fn Finder.end_interval(edit self, share: Share) -> Report {
  report = @report(share)
  @start_interval()
  report
}

// Makes the three calls that Go's EndAndCompare does.
fn Finder.end_and_compare(
  edit self,
  share: Share,
  scale: Scale,
  choice: Choice,
) -> (Report, Comparison?) {
  (report, comparison) = (@report(share), @compare(share, scale))
  @start_interval(choice, scale, has_surge: (comparison?.surges.size else 0) > 0)
  (report, comparison)
}

test "an option that's out of range is named" {
  expect Finder.new(Options { ..roomy, budget: each(7, 0, Int.min_value()) }) fails :budget
  expect Finder.new(Options { ..roomy, max_path_bytes: 0 }) fails :max_path_bytes
  expect Finder.new(Options { ..roomy, max_depth: each(0, 257, Int.max_value()) }) fails :max_depth
  expect Finder.new(Options { ..roomy, charge: each(-1, Int.min_value()) }) fails :charge
  _ = Finder.new(Options { ..roomy, budget: 8 })
}

// The claims hold for any key, so a fixed one would pass them, and let strangers make paths
// collide.
test "each finder hashes with a key of its own" {
  (one, other) = (Finder.new(roomy).tree.key, Finder.new(roomy).tree.key)
  expect one.first != other.first and one.second != other.second
}

test "a report leaves the interval open, and ending it starts the next from nothing" {
  var finder = Finder.new(roomy)
  finder.add([request("/a/x", 95), request("/b/1/2/3/4", 6)])
  all = Bounds { lower: 95, upper: 95 }
  spots: List<Spot> = [Spot { path: "/a/x".bytes, total: all, own: all }]
  expected = Report {
    requests: 2,
    refused: 0,
    total: 101,
    threshold: 11,
    max_error: 0,
    truncated: 6,
    counters: 7,
    spots,
  }

  expect finder.report(tenth) == expected
  expect finder.bounds("/a") == all
  expect finder.end_interval(tenth) == expected

  expect finder.report(tenth) == Report {
    requests: 0,
    refused: 0,
    total: 0,
    threshold: 1,
    max_error: 0,
    truncated: 0,
    counters: 1,
    spots: [],
  }
}

test "requests of 0 bytes are among a report's requests, and refused ones are apart" {
  var finder = Finder.new(roomy)
  var parcel = finder.new_parcel()
  parcel.fill("/a/", [PackedRequest { path_size: 2, bytes: 0 }])
  finder.add_parcel(parcel)
  finder.add(List.filled(600, request("/a", 0)))
  expect finder.add([request("/a", 0), request("/a", -1)]) fails :negative_bytes(1)

  report = finder.report(tenth)
  expect report.requests == 601
    and report.refused == 2
    and report.total == 0
    and report.counters == 1
}

test "a branch with exactly the share is heavy" {
  var finder = Finder.new(roomy)
  finder.add([request("/a", 10), request("/b", 90)])
  expect finder.report(tenth).spots.size == 2
  expect finder.report(tenth + 1).spots.size == 1
}

test "the largest total can be reported, even with many folds" {
  var finder = Finder.new(Options { ..roomy, budget: 8 })
  part = Int.max_value() / 49
  for i in 0..49 { finder.add([request("/{i % 7}/{i % 3}/{i}", part)]) }

  expect finder.report(each(1, tenth)).total == Int.max_value()
  expect finder.report(whole_share).spots.map(spot => spot.path.size) == [0]
}

test "a path that isn't UTF-8 is counted like any other" {
  var finder = Finder.new(roomy)
  path: List<u8> = ['/', 0xff, 0]
  finder.add([Request { path, bytes: 1 }])
  expect finder.report(tenth).spots[0].path == path
}

test "a file that turns hot late in a flood of unique paths is found" {
  var finder = Finder.new(Options { ..roomy, budget: 64 })
  for i in 0..2000 {
    finder.add([request("/t{i % 50}/d{i % 7}/{i}", 10)])
    if i >= 1500 { finder.add([request("/t3/d1/hot", 40)]) }
  }

  report = finder.end_interval(tenth)
  expect report.spots.map(spot => spot.path.utf8_lossy()) == ["/t3/d1/hot", ""]
  expect report.spots[0].total.lower <= 20_000 <= report.spots[0].total.upper
  expect report.max_error > 0
}

test "a parcel refuses a path that isn't in its text, and keeps what it had" {
  var finder = Finder.new(roomy)
  var parcel = finder.new_parcel()
  first = PackedRequest { path_size: 2, bytes: 5 }
  parcel.fill("/a", [first])

  second = PackedRequest { path_size: each(3, -1, Int.max_value(), Int.min_value()), bytes: 1 }
  expect parcel.fill("/b//c", [first, second]) fails :path_outside_text(1)
  finder.add_parcel(parcel)
  expect finder.bounds("/a") == Bounds { lower: 5, upper: 5 } and finder.report(tenth).total == 5
}

test "a charge doesn't make up for a negative count" {
  var finder = Finder.new(Options { ..roomy, charge: each(1, 100) })
  var parcel = finder.new_parcel()
  expect finder.add([request("/a", 0), request("/a", -1)]) fails :negative_bytes(1)
  expect parcel.fill("/a/", [PackedRequest { path_size: 2, bytes: -1 }]) fails :negative_bytes(0)
}

test "charges may take the total up to the largest, and not past it" {
  var finder = Finder.new(Options { ..roomy, charge: Int.max_value() })
  var parcel = finder.new_parcel()
  empty = PackedRequest { path_size: 2, bytes: 0 }
  expect finder.add([request("/a", each(1, Int.max_value()))]) fails :total_too_large
  expect finder.add([request("/a", 0), request("/a", 0)]) fails :total_too_large
  expect parcel.fill("/a/", [PackedRequest { ..empty, bytes: 1 }]) fails :total_too_large
  expect parcel.fill("/a//a/", [empty, empty]) fails :total_too_large

  parcel.fill("/a/", [empty])
  finder.add_parcel(parcel)
  expect finder.add_parcel(parcel) fails :total_too_large
  report = finder.report(tenth)
  expect report.requests == 1 and report.refused == 4 and report.total == Int.max_value()
}

test "a charge gives the answers of requests that are that much larger" (
  small: SmallLimits,
  charge: u8,
  hits: List<Hit>,
) {
  options = small.options()
  var charged = Finder.new(Options { ..options, charge }), larger = Finder.new(options)
  for hit in hits {
    charged.add([request(hit.path(), hit.bytes)])
    larger.add([request(hit.path(), Int(hit.bytes) + charge)])
  }

  expect charged.report(1) == larger.report(1)
}

const comparing = Options { ..roomy, keeps_baseline: true }

test "a baseline takes half the budget, rounded down" {
  expect Finder.new(Options { ..comparing, budget: each(15, -1, Int.min_value()) }) fails :budget
  var finder = Finder.new(Options { ..comparing, budget: each(16, 17) })
  var half = Finder.new(Options { ..roomy, budget: 8 })
  for interval in 0..3 {
    for i in 0..100 {
      path = "/{i % 7}/{i + interval}"
      finder.add([request(path, i)])
      half.add([request(path, i)])
    }

    expect finder.end_interval(1) == half.end_interval(1)
  }
}

test "an empty interval that replaces the baseline is one like any other" {
  var finder = Finder.new(comparing)
  expect finder.compare(tenth, whole_scale) is none
  finder.start_interval()
  finder.add([request("/a", 5)])

  (nothing, all) = (Bounds { lower: 0, upper: 0 }, Bounds { lower: 5, upper: 5 })
  surge = Surge { path: "/a".bytes, now: all, baseline: nothing, growth: all, own_growth: all }
  expect finder.compare(tenth, each(1, largest_scale)) == Comparison {
    baseline_total: 0,
    baseline_counters: 1,
    baseline_age: 1,
    doubt: 0,
    surges: [surge],
  }
}

test "a scale may take the baseline's total up to the largest, and not a fraction past it" {
  var finder = Finder.new(comparing)
  finder.add([request("/a", Int.max_value())])
  finder.start_interval()
  expect finder.compare(tenth, whole_scale) is not none
  expect finder.compare(tenth, whole_scale + 1) fails :scaled_total_too_large

  // One and a half times this is half a byte over.
  finder.add([request("/a", Int.max_value() / 3 * 2 + 1)])
  finder.start_interval()
  expect finder.compare(tenth, 1_500_000) fails :scaled_total_too_large
}

test "a finder without the option keeps no baseline" {
  var finder = Finder.new(roomy)
  finder.start_interval(each(Choice.all))
  expect finder.baseline is none
  expect finder.compare(tenth, whole_scale) fails :option_is_off
}

// Both finders, which have to give the same answer to every call.
data Pair { fast: Finder, slow: plain.Finder }

fn Pair.new(options: Options) -> Pair {
  Pair { fast: Finder.new(options), slow: plain.Finder.new(options) }
}

fn refusal_of(add: fn() fails Refusal) -> Refusal? {
  add() catch refusal { return refusal }
  none
}

fn Pair.add(edit self, batch: [Request]) {
  expect refusal_of(() => @fast.add(batch)) == refusal_of(() => @slow.add(batch))
  for request in batch.first_items(3) {
    expect @fast.bounds(request.path) == @slow.bounds(request.path)
  }
}

// Gives the fast finder its requests in a parcel, or by `add` if they can't go in one, as Go does.
fn Pair.add_parcel(edit self, edit parcel: Parcel, batch: [Request]) {
  (text, packed) = pack(batch)
  is_filled = refusal_of(() => parcel.fill(text, packed)) is none
  refusal = refusal_of(() => if is_filled { @fast.add_parcel(parcel) } else { @fast.add(batch) })
  expect is_filled or refusal is not none
  expect (refusal is none) == (refusal_of(() => @slow.add(batch)) is none)
}

fn Pair.expect_same_reports(self) {
  for share in [1, 20_000, tenth, whole_share] { expect @fast.report(share) == @slow.report(share) }
}

test "short paths get the plain finder's answers" (small: SmallLimits, hits: List<Hit>) {
  var pair = Pair(small.options())
  for hit in hits { pair.add([request(hit.path(), hit.bytes)]) }
  pair.expect_same_reports()
}

test "tangled paths get the plain finder's answers, across intervals and refusals" (seed: u32) {
  var rng = random.new(seed)
  max_depth = [1, 4, 16, 256][rng.below(4)]
  budget = [2 * max_depth, 2 * max_depth + 200, Int.max_value()][rng.below(3)]
  max_path_bytes = [30, 100, Int.max_value()][rng.below(3)]
  most_bytes = [2, 1000, Int.max_value() / 100][rng.below(3)]
  paths = tangled_paths(seed, 200)

  charge = each(0, [1, 2000, Int.max_value() / 500][seed % 3])
  var pair = Pair(Options { budget, max_depth, max_path_bytes, charge })
  var parcel = pair.fast.new_parcel()
  for _ in 0..8 {
    var batch = List.filled_by(rng.below([5, 100, 600][rng.below(3)]), _ => {
      Request { path: paths[rng.below(paths.size)], bytes: rng.below(most_bytes) }
    })

    if batch.size > 0 and rng.below(6) == 0 { batch[rng.below(batch.size)].bytes = -1 }
    if batch.size <= parcel_size and rng.below(2) == 0 {
      pair.add_parcel(edit parcel, batch)
    } else {
      pair.add(batch)
    }

    if rng.below(4) == 0 {
      expect pair.fast.end_interval(1) == pair.slow.end_interval(1)
    }
  }

  pair.expect_same_reports()
}

data Interval { hits: List<Hit>, choice: Choice? }

test "comparisons get the plain finder's answers, however each interval is ended" (
  small: SmallLimits,
  intervals: List<Interval>,
) {
  half = small.options()
  var pair =
    Pair(Options { ..half, budget: 2 * half.budget + 1, keeps_baseline: true, charge: each(0, 3) })
  scale: Scale = each(whole_scale, 2_500_000)
  for Interval { hits, choice } in intervals {
    for hit in hits { pair.add([request(hit.path(), hit.bytes)]) }
    expect pair.fast.compare(1, 333_333) == pair.slow.compare(1, 333_333)
    if choice is some(chosen) {
      expect pair.fast.end_and_compare(tenth, scale, chosen)
        == pair.slow.end_and_compare(tenth, scale, chosen)
    } else {
      expect pair.fast.end_interval(tenth) == pair.slow.end_interval(tenth)
    }
  }
}
