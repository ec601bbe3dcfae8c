import ./traffic { tangled_paths }

const key = HashKey { first: 0x9e37_79b9_7f4a_7c15, second: 0xbf58_476d_1ce4_e5b9 }

fn filled(requests: [Request], reach: Reach) -> Batch {
  var batch = Batch.new(reach, key)
  expect batch.fill(requests) == requests.size
  batch
}

test "a batch has each path's branches, as `split` finds them" (seed: u32, depth: u8, size: u8) {
  reach = Reach { max_depth: 1 + depth % 24, max_path_bytes: 1 + Int(size) }
  paths = tangled_paths(seed, 40)
  requests = paths.map(path => Request { path, bytes: path.size % 5 })
  batch = filled(requests, reach)

  var ends = List<Size>(), next = 0, truncated = 0
  for request in requests {
    reach.split(request.path, edit ends)
    if (ends.last() else 0) < request.path.size { truncated += request.bytes }
    if request.bytes == 0 or ends.is_empty() { continue }

    item = batch.items[next]
    next += 1
    expect item.bytes == request.bytes and item.depth == ends.size
    expect batch.text[item.start..][..item.size]
      == concat([request.path[..ends[ends.size - 1]], "/"])

    // A branch's hash is the same wherever it lies, and whatever comes after it.
    for level, end in ends {
      alone = concat(["xyz", request.path[..end], "/", "?".repeat(block_size)])
      expect batch.hashes[item.first_hash + level] == key.hash(alone, 3, end)
    }
  }

  expect batch.items.size == next and batch.truncated == truncated
  expect batch.depth == (batch.items.map(item => Int(item.depth)).max() else 0)
}

test "every byte of a branch goes into its hash" {
  var paths = List<List<u8>>()
  for size in [1, 7, 8, 15, 16, 17, 63, 64, 65, 130] {
    paths.push(List.filled(size, u8(0)))
    for at in 0..size { paths.push(List.filled_by(size, i => u8(Int(i == at)))) }
  }

  requests = paths.map(path => Request { path, bytes: 1 })
  batch = filled(requests, Reach { max_depth: 1, max_path_bytes: 200 })
  expect Set.of(batch.hashes[..paths.size]).size == paths.size
}

test "a batch takes a limited part of many requests, or of long ones" {
  var batch = Batch.new(Reach { max_depth: 1, max_path_bytes: 100_000 }, key)
  long = List.filled(20_000, u8('a'))
  expect batch.fill(List.filled(600, Request { path: "/a".bytes, bytes: 1 })) == 512
  expect batch.fill(List.filled(3, Request { path: long, bytes: 1 })) == 2
}
