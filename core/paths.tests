fn branches(path: Str, max_depth: Int = 8, max_path_bytes: Int = 100) -> List<Text> {
  var ends: List<Size> = [99]
  Reach { max_depth, max_path_bytes }.split(path, edit ends)
  ends.map(end => copy path[..end])
}

test "a path is under each of its folders, and itself" {
  expect branches("/acme/img/a.png") == ["/acme", "/acme/img", "/acme/img/a.png"]
  expect branches("acme.test/a") == ["acme.test", "acme.test/a"]
}

test "an empty name is a name like any other" {
  expect branches("").is_empty()
  expect branches("/") == ["/"]
  expect branches("/acme/") == ["/acme", "/acme/"]
  expect branches("//a//b") == ["/", "//a", "//a/", "//a//b"]
}

test "branches that are too deep are left out" {
  expect branches("/a/b/c", max_depth: 2) == ["/a", "/a/b"]
  expect branches("/a/b", max_depth: 2) == ["/a", "/a/b"]
}

test "branches that are too long are left out, and no name is cut in two" {
  expect branches("/a/bcd", max_path_bytes: 6) == ["/a", "/a/bcd"]
  expect branches("/a/bcd", max_path_bytes: 5) == ["/a"]
  expect branches("/a/bcd", max_path_bytes: 1).is_empty()
}
