import ./traffic { good_key, pack, tangled_paths }

fn filled(requests: [Request], reach: Reach, charge: Charge = 0) -> Batch {
  var batch = Batch.new(reach, good_key)
  expect batch.fill(requests, charge) == requests.size
  batch
}

fn packed(requests: [Request], reach: Reach, charge: Charge = 0) -> Batch {
  var batch = Batch.new(reach, good_key)
  (text, packed_requests) = pack(requests)
  batch.fill_packed(text, packed_requests, charge)
  batch
}

test "a batch has each path's branches, as `split` finds them" (seed: u32, depth: u8, size: u8) {
  reach = Reach { max_depth: 1 + depth % 24, max_path_bytes: 1 + Int(size) }
  paths = tangled_paths(seed, 40)
  requests = paths.map(path => Request { path, bytes: path.size % 5 })
  charge = each(0, 7)
  for batch in [filled(requests, reach, charge), packed(requests, reach, charge)] {
    var ends = List<Size>(), truncated = 0, deepest = 0
    for i, request in requests {
      weight = request.bytes + charge
      reach.split(request.path, edit ends)
      if (ends.last() else 0) < request.path.size { truncated += weight }
      if weight == 0 { ends.clear() }
      expect batch.bytes[i] == weight and batch.depths[i] == ends.size
      deepest = max(deepest, ends.size)

      text = concat([request.path[..ends.last() else 0], "/"])
      expect batch.heads[i].starts_with(text.first_items(head_size))
      expect batch.long_path(i) == if text.size > head_size { text[..] } else { none }

      // A branch's hash is the same whatever comes after it.
      for level, end in ends {
        expect batch.hash_below(i, level) == good_key.hash(text[..=end])
      }
    }

    expect batch.truncated == truncated and batch.depth == deepest
  }
}

test "every byte of a branch goes into its hash" {
  var paths = List<List<u8>>()
  for size in [1, 7, 8, 15, 16, 17, 63, 64, 65, 130] {
    paths.push(List.filled(size, u8(0)))
    for at in 0..size { paths.push(List.filled_by(size, i => u8(Int(i == at)))) }
  }

  requests = paths.map(path => Request { path, bytes: 1 })
  batch = filled(requests, Reach { max_depth: 1, max_path_bytes: 200 })
  expect Set.of(batch.hashes[..paths.size]).size == paths.size
}

test "a batch takes a limited part of many requests, or of long ones" {
  var batch = Batch.new(Reach { max_depth: 1, max_path_bytes: 100_000 }, good_key)
  long = List.filled(20_000, u8('a'))
  expect batch.fill(List.filled(600, Request { path: "/a".bytes, bytes: 1 }), charge: 0) == 512
  expect batch.fill(List.filled(3, Request { path: long, bytes: 1 }), charge: 0) == 2
}

test "a huge path is let go of when the batch is next filled" {
  var batch = Batch.new(Reach { max_depth: 1, max_path_bytes: Int.max_value() }, good_key)
  huge = List.filled(200_000, u8('a'))
  _ = batch.fill([Request { path: huge, bytes: 1 }], charge: 0)
  expect batch.long_path(0)?.size == huge.size + 1

  _ = batch.fill([Request { path: "/a".bytes, bytes: 1 }], charge: 0)
  expect batch.long_text.is_empty() and not batch.has_long_paths()
}
