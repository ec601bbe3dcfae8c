// Compares and hashes the branches of paths.
//
// A path is *spelled* here with a slash added at its end. So each of its branches ends at a slash,
// other than one at the very start, and to someone who knows its depth it doesn't matter what comes
// after it. Its *head* is a block with the start of that text, which for most paths is all of it.

must only panic explicitly

part proofs/spelling

import masks
import ./paths { branch_at, depth_of, is_cut, is_under, longer_is_deeper, one_level_down, share }

pub const head_size = 64
pub type Head = [u8; head_size]

// True if a text starts with a spelled path.
pub spec fn spells(text: [u8], path: [u8]) -> Bool {
  is_under(text, path) and path.size < text.size
}

pub spec fn is_head_of(head: [u8], path: [u8]) -> Bool {
  opaque
  head.size == head_size
    and if path.size < head_size { is_under(head, path) } else { head == path[..head_size] }
}

// Returns a mask of where branches end.
pub inline fn ends_in(head: [u8]) -> u64 {
  require head.size == head_size
  claim are_ends(result, head, 0, head_size - 1) and result.count_ones() == depth_of(head) - 1

  ends = masks.bitmask_x64(k => head[k] == '/') & ~1
  proof ends_are_counted(ends, head, head_size - 1)
  ends
}

// Returns a mask of where the branches of a short path end, if it's at the start of `head`. The
// last of them is missing unless a slash follows the path.
pub inline fn ends_through(head: [u8], size: Size) -> u64 {
  require head.size == head_size, size < head_size
  claim are_ends(result, head, 0, size)
  claim if result >> size != 0 {
    size > 0 and is_under(head, head[..size]) and result.count_ones() == depth_of(head[..size])
  }

  ends = ends_in(head) & ((u64(2) <<% size) -% 1)
  proof ends_are_counted(ends, head, size)
  prove (ends >> size != 0) == has_bit(ends, size)
  ends
}

// True if a path's head doesn't have all of it.
pub inline fn is_long(head: Head, depth: Size) -> Bool {
  claim result == (depth_of(head) <= depth)

  ends_in(head).count_ones() < depth
}

// A path's branch is in its head just if it's less deep than the head.
pub proof fn short_branches(head: [u8], path: [u8], branch: [u8]) {
  require is_head_of(head, path), is_under(path, branch)
  claim is_head_of(head, branch)
  claim (branch.size < head_size) == (depth_of(branch) < depth_of(head))
  claim if branch.size < head_size { spells(head, branch) }
}

// Returns how many levels two heads share. It may count past the end of either path.
pub inline fn shared_in_heads(a: Head, b: Head) -> Size {
  claim result < head_size and share_in_heads(a, b, result)

  same = masks.bitmask_x64(k => a[k] == b[k])
  ends = ends_in(a) & same & ~(same +% 1)
  spec end = (~same).trailing_zeros()
  prove same & ~(same +% 1) == low_bits(end)
  prove every k in 0..64 { has_bit(low_bits(end), k) == (k < end) }
  proof ends_are_counted(ends, a, end - 1)
  prove differ_at(a, b, end) and ends.count_ones() == ends_before(a, end)
  ends.count_ones()
}

spec fn differ_at(a: [u8], b: [u8], end: Int) -> Bool {
  0 <= end <= min(a.size, b.size)
    and (every at in 0..end { a[at] == b[at] })
    and (end == min(a.size, b.size) or a[end] != b[end])
}

pub spec fn share_in_heads(a: [u8], b: [u8], levels: Int) -> Bool {
  opaque
  any end in 0..=head_size { differ_at(a, b, end) and levels == ends_before(a, end) }
}

// The heads settle how many levels two paths share, unless both are long and begin alike.
pub proof fn heads_tell(head_a: [u8], head_b: [u8], a: [u8], b: [u8], levels: Int) {
  spec most = min(depth_of(a), depth_of(b))

  require is_head_of(head_a, a), is_head_of(head_b, b), share_in_heads(head_a, head_b, levels)

  claim share(a, b, min(levels, most))
    or levels < most and head_a == head_b and a.size >= head_size and b.size >= head_size

  end = range_list(0, head_size + 1)
      .first_where(end => differ_at(head_a, head_b, end) and levels == ends_before(head_a, end))
    else 0
  prove differ_at(head_a, head_b, end) and levels == ends_before(head_a, end)
  if a.size > 0 and b.size > 0 {
    if not (levels < most and end == head_size and a.size >= head_size and b.size >= head_size) {
      levels_before_a_difference(head_a, end, a, b)
    }
  }
}

// Two paths with one head share all the levels of any that's short.
pub proof fn same_heads_share_more(head: [u8], a: [u8], b: [u8], levels: Int) {
  require is_head_of(head, a),
    is_head_of(head, b),
    share_in_heads(head, head, levels),
    levels < depth_of(b)
  claim b.size >= head_size and (a.size < head_size or a[0] == b[0])
}

// Returns how many levels two spelled paths share, if they have the same head.
pub fn shared_in_texts(a: [u8], b: [u8]) -> Size {
  spec path_a = a[..a.size - 1]
  spec path_b = b[..b.size - 1]
  proved require a.size > 1
    and b.size > 1
    and a[0] == b[0]
    and a[a.size - 1] == '/'
    and b[b.size - 1] == '/'
  claim share(path_a, path_b, result)

  same = a.common_prefix(b)
  proof levels_before_a_difference(a, same.size, path_a, path_b)
  prove ends_before(a, same.size) <= min(depth_of(path_a), depth_of(path_b))

  same[1..].count(byte => byte == '/')
}

// Returns where the branch at `level` ends.
pub inline fn end_of_level(text: [u8], level: Size) -> Size {
  proved require level <= depth_of(text)
  claim result <= text.size and text[..result] == branch_at(text, level)

  var end: Size = 0
  for above in 0..level {
    invariant end <= text.size and text[..end] == branch_at(text, above)

    end = paths.child_end(text, end)
  }

  end
}

// Strangers choose the paths. They mustn't know this, or they could make them all collide.
pub data HashKey { first: u64, second: u64 }

pub fn HashKey.random() -> HashKey {
  bytes = Random.bytes(16)
  HashKey { first: bytes.load_le64(0), second: bytes.load_le64(8) }
}

// Returns the hash of a spelled branch.
pub fn HashKey.hash(self, text: [u8]) -> u32 {
  proved require text.last() == '/'
  claim result == @hash_of(text[..text.size - 1])

  var hasher = Hasher.new(self)
  hasher.hash(text)
}

// Hashes ever longer branches of one path, without going over their starts again.
pub type Hasher { pub readonly key: HashKey, state: u64, done: Size = 0 }

// True if all that the hasher has taken in is from the first `end` bytes of a text.
pub spec fn Hasher.is_within(self, text: [u8], end: Int) -> Bool {
  @done <= end <= text.size and @done % 16 == 0 and @state == @key.state_after(text[..@done])
}

pub fn Hasher.new(key: HashKey) -> Hasher { Hasher { key, state: key.first } }

// Moves `end` on to where a spelled path's next branch ends, and returns that branch's hash.
pub inline fn Hasher.hash_next(
  edit self,
  text: [u8],
  edit end: Size,
  path: ProofOnly<List<u8>>,
) -> u32 {
  proved require spells(text, path)
    and @is_within(text, end)
    and end < path.size
    and is_under(path, text[..end])
  claim @key == old @key and @is_within(text, end) and end <= path.size
  claim text[..end] == branch_at(path, depth_of(text[..old end]) + 1)
    and result == @key.hash_of(text[..end])

  prove is_under(text, text[..end])
  end = paths.child_end(text, end)
  @hash(text[..=end])
}

pub inline fn Hasher.hash(edit self, text: [u8]) -> u32 {
  proved require text.last() == '/' and @is_within(text, text.size - 1)
  claim @key == old @key and @is_within(text, text.size - 1)
  claim result == @key.hash_of(text[..text.size - 1])

  while @done + 16 < text.size {
    proof block_is_mixed(@key, text, @done)
    @state = @key.mix(@state, text.load_le64(@done), text.load_le64(@done + 8))
    @done += 16
  }

  low = text[@done..].load_le64_padded()
  high = text[min(@done + 8, text.size)..].load_le64_padded()
  prove low == word_at(text, @done) and high == word_at(text, @done + 8)
  prove text[..text.size - 1] + ['/'] == text
  u32.wrap(@key.mix(@state, low, high))
}

// Stores the hash of each of a spelled path's `depth` branches, from the top down, at `first` and
// then `stride` apart.
pub inline fn HashKey.hash_text(
  self,
  text: [u8],
  depth: Size,
  edit hashes: [u32],
  first: Size,
  stride: Size,
  path: ProofOnly<List<u8>>,
) {
  proved require spells(text, path)
    and depth == depth_of(path)
    and first < stride
    and depth * stride <= hashes.size
  claim every level in 0..depth {
    hashes[level * stride + first] == @hash_of(branch_at(path, level + 1))
  }

  claim every at in 0..hashes.size { at % stride == first or hashes[at] == (old hashes)[at] }

  var hasher = Hasher.new(self), end: Size = 0
  for level in 0..depth {
    invariant hasher.key == self
      and hasher.is_within(text, end)
      and text[..end] == branch_at(path, level)
    invariant every above in 0..level {
      hashes[above * stride + first] == @hash_of(branch_at(path, above + 1))
    }

    hash = hasher.hash_next(text, edit end, path)
    hashes[level * stride + first] = hash
  }
}

// Stores the hash of each branch that ends at one of `ends`, from the top down, at `first` and then
// `stride` apart. It does two at a time, which saves branches that are hard to predict, so a
// meaningless one may follow.
pub inline fn HashKey.hash_head(
  self,
  head: [u8],
  ends: u64,
  edit hashes: [u32],
  first: Size,
  stride: Size,
  size: ProofOnly<Int>,
) {
  spec depth = ends.count_ones()
  require head.size == head_size
  proved require are_ends(ends, head, 0, size)
    and first < stride
    and (depth + 1) * stride <= hashes.size
  claim every level in 0..depth {
    hashes[level * stride + first] == @hash_of(branch_at(head, level + 1))
  }

  claim every at in 0..hashes.size { at % stride == first or hashes[at] == (old hashes)[at] }

  states = @states_in(head)
  var left = ends, to: Int = first
  spec var from = 0
  spec var done = 0
  while left != 0 {
    invariant to == done * stride + first
      and 0 <= done
      and left.count_ones() == max(0, depth - done)
    invariant left == 0
      or are_ends(left, head, from, size)
        and 0 <= from < head_size
        and is_cut(head, from)
        and depth_of(head[..from]) == done
    invariant every level in 0..min(done, depth) {
      hashes[level * stride + first] == @hash_of(branch_at(head, level + 1))
    }

    invariant every at in 0..hashes.size { at % stride == first or hashes[at] == (old hashes)[at] }

    for k in 0..2 {
      invariant to == done * stride + first
        and 0 <= done < depth + k
        and left.count_ones() == max(0, depth - done)
      invariant left == 0
        or are_ends(left, head, from, size)
          and 0 <= from < head_size
          and is_cut(head, from)
          and depth_of(head[..from]) == done
      invariant every level in 0..min(done, depth) {
        hashes[level * stride + first] == @hash_of(branch_at(head, level + 1))
      }

      invariant every at in 0..hashes.size {
        at % stride == first or hashes[at] == (old hashes)[at]
      }

      proof if left != 0 { next_end(left, head, from, size) }
      prove to % stride == first and to < hashes.size

      // Moving on first is quicker, as the next branch then never waits for this hash.
      next = left
      left = masks.clear_first_set_bit(left)
      hashes[to] = @finish(head, states, next)
      spec from = next.trailing_zeros()
      spec done += 1
      to += stride
    }
  }
}

// Returns the hash of the branch that's just below `level`, which has to end in the head.
pub inline fn HashKey.hash_in_head(self, head: [u8], level: Size) -> u32 {
  require head.size == head_size
  proved require level + 1 < depth_of(head)
  claim result == @hash_of(branch_at(head, level + 1))

  var left = ends_in(head)
  spec var from = 0
  for above in 0..level {
    invariant are_ends(left, head, from, head_size - 1)
      and left.count_ones() == depth_of(head) - 1 - above
    invariant 0 <= from < head_size and is_cut(head, from) and depth_of(head[..from]) == above

    proof next_end(left, head, from, head_size - 1)
    spec from = left.trailing_zeros()
    left = masks.clear_first_set_bit(left)
  }

  proof next_end(left, head, from, head_size - 1)
  @finish(head, @states_in(head), left)
}

// Returns the hasher's state before each 16 bytes of a head. They're at the even positions, so that
// the offset of those bytes is also that of their state.
inline fn HashKey.states_in(self, head: [u8]) -> [u64; 8] {
  require head.size == head_size
  claim every k in 0..4 { result[2 * k] == @state_after(head[..16 * k]) }

  var states = [@first; 8]
  for k in 0..3 {
    invariant every j in 0..=k { states[2 * j] == @state_after(head[..16 * j]) }

    proof block_is_mixed(self, head, 16 * k)
    states[2 * k + 2] = @mix(states[2 * k], head.load_le64(16 * k), head.load_le64(16 * k + 8))
  }

  states
}

inline fn HashKey.finish(self, head: [u8], states: [u64; 8], ends: u64) -> u32 {
  spec first = ends.trailing_zeros()
  require head.size == head_size
  proved require every k in 0..4 { states[2 * k] == @state_after(head[..16 * k]) }
  claim if ends != 0 and head[first] == '/' { result == @hash_of(head[..first]) }

  end = ends.trailing_zeros()
  at = end & 48
  low = head.load_le64(at) & low_masks[end]
  high = head.load_le64(at + 8) & high_masks[end]
  proof if ends != 0 and head[end] == '/' {
    prove at == end - end % 16 and at >> 3 == 2 * (end / 16)
    prove low_masks[end] == low_bytes(end + 1 - at)
      and high_masks[end] == low_bytes(end + 1 - (at + 8))
    word_is_masked(head, at, end + 1)
    word_is_masked(head, at + 8, end + 1)
    prove head[..end] + ['/'] == head[..end + 1]
    prove states[at >> 3] == @state_after(head[..end + 1][..at])
  }

  u32.wrap(@mix(states[at >> 3], low, high))
}

// For a branch that ends at each place in a head, these keep its part of its last 16 bytes.
const low_masks: List<u64> = List.filled_by(head_size + 1, end => low_bytes(end % 16 + 1))
const high_masks: List<u64> = List.filled_by(head_size + 1, end => low_bytes(end % 16 - 7))

fn low_bytes(count: Int) -> u64 {
  if count >= 8 { u64.max_value() } else { (u64(1) << (8 * max(0, count))) - 1 }
}

inline fn HashKey.mix(self, state: u64, low: u64, high: u64) -> u64 {
  (a, b) = (low ^ state, high ^ @second)
  (a *% b) ^ a.mul_high(b)
}
