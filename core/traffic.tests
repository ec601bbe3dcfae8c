// What the tests share: set-up, generated traffic, and exact counts that use none of the library.

import random
import ./paths { Reach }
import ./spelling { HashKey }
import ./terms { Limits, Options, PackedRequest, Request }
import ../plain/tally { Tally }

// With this key, hashes collide no more than by chance.
pub const good_key = HashKey { first: 0x9e37_79b9_7f4a_7c15, second: 0xbf58_476d_1ce4_e5b9 }

// These overlap often. One begins with another, one is empty, and "a." sorts between "a" and "a/".
pub table Name | text: Str {
  a            | "a"
  ab           | "ab"
  a_dot        | "a."
  empty        | ""
}

pub type Names = List<Name> where it.size <= 4
pub data Hit { names: Names, is_relative: Bool, bytes: u8 }

// Limits so small that a few requests pass each of them.
pub data SmallLimits { depth: Depth, spare_counters: Spare, path_bytes: PathBytes }
pub type Depth = Int where 1 <= it <= 4
pub type Spare = Int where 0 <= it <= 20
pub type PathBytes = Int where 1 <= it <= 12

pub fn SmallLimits.limits(self) -> Limits {
  limits_of(2 * @depth + @spare_counters, @depth, @path_bytes)
}

pub fn SmallLimits.options(self) -> Options {
  Options { budget: @limits().budget, max_depth: @depth, max_path_bytes: @path_bytes }
}

pub fn limits_of(budget: Int, max_depth: Int = 4, max_path_bytes: Int = 100) -> Limits {
  Limits { budget, reach: Reach { max_depth, max_path_bytes } }
}

pub fn Hit.path(self) -> Text {
  joined = @names.map(name => name.text).join("/")
  if @is_relative { joined } else { "/{joined}" }
}

pub fn send(edit tally: Tally, path: Str, bytes: Int) {
  tally.add([Request { path: path.bytes, bytes }])
}

pub fn tally_of(requests: [(Str, Int)], budget: Int = 100, max_depth: Int = 3) -> Tally {
  var tally = Tally.new(limits_of(budget, max_depth))
  for (path, bytes) in requests { send(edit tally, path, bytes) }
  tally
}

pub fn SmallLimits.tally(self, hits: [Hit]) -> Tally {
  var tally = Tally.new(@limits())
  for hit in hits { send(edit tally, hit.path(), hit.bytes) }
  tally
}

// Returns the text and the requests that fill a parcel.
pub fn pack(requests: [Request]) -> (List<u8>, List<PackedRequest>) {
  text = requests.flat_map(request => concat([request.path, "/"]))
  packed =
    requests.map(request => PackedRequest { path_size: request.path.size, bytes: request.bytes })
  (text, packed)
}

pub fn name_of(branch: [u8]) -> Text { branch.utf8_lossy() }

pub fn contains(branch: Str, path: Str) -> Bool {
  branch == "" or path == branch or path.starts_with("{branch}/")
}

pub fn exact_total(hits: [Hit], branch: Str) -> Int {
  hits.sum(hit => if contains(branch, hit.path()) { Int(hit.bytes) } else { 0 })
}

// The bytes for which `branch` would be the most specific of the listed branches.
pub fn exact_own(hits: [Hit], listed: [Text], branch: Str) -> Int {
  hits.sum(hit => {
    path = hit.path()
    is_explained = listed.any(other => other.size > branch.size and contains(other, path))
    if contains(branch, path) and not is_explained { Int(hit.bytes) } else { 0 }
  })
}

// Every prefix of every path. Those that end inside a name make good branches to ask about too.
pub fn prefixes(hits: [Hit]) -> Set<Text> {
  var found = Set<Text>()
  found.add("")
  for hit in hits {
    path = hit.path()
    for end in 1..=path.size { found.add(path[..end]) }
  }

  found
}

pub fn is_in_reach(limits: Limits, branch: Str) -> Bool {
  depth = branch.count("/") + if branch.starts_with("/") { 0 } else { 1 }
  branch.size <= limits.reach.max_path_bytes and depth <= limits.reach.max_depth
}

// Returns paths that often share branches. Their names end on every side of a hash's 16 bytes and
// of a 64-byte block, and some have more levels than a row of hashes.
pub fn tangled_paths(seed: u32, count: Size) -> List<List<u8>> {
  var rng = random.new(seed), made = List<List<u8>>()
  longest_name = [2, 8, 20, 70][rng.below(4)]
  most_names = [2, 4, 12][rng.below(3)]
  for _ in 0..count {
    var path = List<u8>()
    if made.size > 0 and rng.below(8) > 0 {
      earlier = made[rng.below(made.size)]
      path.extend(earlier.first_items(min(200, rng.below(2 * earlier.size + 1))))
    }

    for _ in 0..rng.below(most_names) {
      if rng.below(10) > 0 { path.push('/') }
      for _ in 0..rng.below(longest_name) { path.push([u8('a'), 'a', 'b', 0, 0xff][rng.below(5)]) }
    }

    made.push(path)
  }

  made
}

// Returns a gateway's paths. Low numbers come up most, half of the paths never come again, and a
// few don't fit in a head.
pub fn flood_paths(seed: u32, count: Size) -> List<List<u8>> {
  var rng = random.new(seed)
  List.filled_by(count, i => {
    tenant = rng.below(1 + rng.below(300))
    folder = "d{rng.below(1 + rng.below(20))}".repeat(if rng.below(20) == 0 { 30 } else { 1 })
    file = if rng.below(2) == 0 { "f{rng.below(1 + rng.below(50))}" } else { "{i}/items/all" }
    "/t{tenant}/{folder}/{file}".into_bytes()
  })
}
