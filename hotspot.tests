const roomy = Options { budget: 100, max_depth: 4, max_path_bytes: 100 }
const tenth = 100_000

fn request(path: Str, bytes: Int) -> Request { Request { path: path.bytes, bytes } }

test "an option that's out of range is named" {
  expect Finder.new(Options { ..roomy, budget: each(7, 0, Int.min_value()) }) fails :budget
  expect Finder.new(Options { ..roomy, max_path_bytes: 0 }) fails :max_path_bytes
  expect Finder.new(Options { ..roomy, max_depth: each(0, 257, Int.max_value()) }) fails :max_depth
  _ = Finder.new(Options { ..roomy, budget: 8 })
}

test "a report leaves the interval open, and ending it starts the next from nothing" {
  var finder = Finder.new(roomy)
  finder.add([request("/a/x", 95), request("/b/1/2/3/4", 6)])
  all = Bounds { lower: 95, upper: 95 }
  spots: List<Spot> = [Spot { path: "/a/x".bytes, total: all, own: all }]
  expected = Report { total: 101, threshold: 11, max_error: 0, truncated: 6, counters: 7, spots }
  expect finder.report(tenth) == expected
  expect finder.bounds("/a") == all
  expect finder.end_interval(tenth) == expected

  expect finder.report(tenth)
    == Report { total: 0, threshold: 1, max_error: 0, truncated: 0, counters: 1, spots: [] }
}

test "a branch with exactly the share is heavy" {
  var finder = Finder.new(roomy)
  finder.add([request("/a", 10), request("/b", 90)])
  expect finder.report(tenth).spots.size == 2
  expect finder.report(tenth + 1).spots.size == 1
}

test "the largest total can be reported, even with many folds" {
  var finder = Finder.new(Options { ..roomy, budget: 8 })
  part = Int.max_value() / 49
  for i in 0..49 { finder.add([request("/{i % 7}/{i % 3}/{i}", part)]) }

  expect finder.report(each(1, tenth)).total == Int.max_value()
  expect finder.report(whole_share).spots.map(spot => spot.path.size) == [0]
}

test "a path that isn't UTF-8 is counted like any other" {
  var finder = Finder.new(roomy)
  path: List<u8> = ['/', 0xff, 0]
  finder.add([Request { path, bytes: 1 }])
  expect finder.report(tenth).spots[0].path == path
}

test "a file that turns hot late in a flood of unique paths is found" {
  var finder = Finder.new(Options { ..roomy, budget: 64 })
  for i in 0..2000 {
    finder.add([request("/t{i % 50}/d{i % 7}/{i}", 10)])
    if i >= 1500 { finder.add([request("/t3/d1/hot", 40)]) }
  }

  report = finder.end_interval(tenth)
  expect report.spots.map(spot => spot.path.utf8_lossy()) == ["/t3/d1/hot", ""]
  expect report.spots[0].total.lower <= 20_000 <= report.spots[0].total.upper
  expect report.max_error > 0
}
