// What the masks and hashes of a spelled path stand for.

part of spelling

// The slashes before `end` that finish a branch.
spec fn ends_before(text: [u8], end: Int) -> Int {
  if 1 <= end <= text.size { text[1..end].count_of('/') } else { 0 }
}

spec fn low_bits(count: Int) -> u64 {
  if count >= 64 { u64.max_value() } else if count <= 0 { 0 } else { (u64(1) <<% count) -% 1 }
}

pub spec fn are_ends(mask: u64, head: [u8], from: Int, to: Int) -> Bool {
  head.size == head_size
    and every k in 0..head_size { has_bit(mask, k) == (from < k <= to and head[k] == '/') }
}

proof fn one_more_bit(mask: u64, count: Int) {
  require 0 <= count < 64
  claim (mask & low_bits(count + 1)).count_ones()
    == (mask & low_bits(count)).count_ones() + Int(has_bit(mask, count))
}

proof fn low_ends_are_counted(mask: u64, head: [u8], last: Int, end: Int) {
  require are_ends(mask, head, 0, last), 0 <= end <= head_size, last >= -1
  claim (mask & low_bits(end)).count_ones() == ends_before(head, min(end, last + 1))

  if end > 0 {
    low_ends_are_counted(mask, head, last, end - 1)
    one_more_bit(mask, end - 1)
  }
}

proof fn ends_are_counted(mask: u64, head: [u8], last: Int) {
  require are_ends(mask, head, 0, last), -1 <= last < head_size
  claim mask.count_ones() == ends_before(head, last + 1)

  low_ends_are_counted(mask, head, last, head_size)
}

// A branch of a path is finished before `end` just if that many slashes are.
proof fn finished_branches(text: [u8], end: Int, path: [u8], branch: [u8]) {
  require agrees(text, end, path), is_under(path, branch), branch.size > 0
  claim (branch.size < end) == (depth_of(branch) <= ends_before(text, end))

  if branch.size < end {
    prove text[..branch.size] == branch and text[branch.size] == '/'
  } else {
    prove text[..end] == branch[..end]
  }
}

spec fn spelled_byte(path: [u8], at: Int) -> u8 { path.get(at) else '/' }

// True if the first `end` bytes of a text are those of a spelled path, for as far as that goes.
spec fn agrees(text: [u8], end: Int, path: [u8]) -> Bool {
  0 <= end <= text.size
    and every at in 0..min(end, path.size + 1) { text[at] == spelled_byte(path, at) }
}

// Two paths share the levels that are finished before their spellings differ.
proof fn levels_before_a_difference(text: [u8], end: Int, a: [u8], b: [u8]) {
  spec levels = min(ends_before(text, end), min(depth_of(a), depth_of(b)))

  require a.size > 0, b.size > 0, agrees(text, end, a), agrees(text, end, b)
  require levels == min(depth_of(a), depth_of(b))
    or end > a.size
    or end > b.size
    or spelled_byte(a, end) != spelled_byte(b, end)

  claim share(a, b, levels)

  finished_branches(text, end, b, b)
  if levels > 0 {
    (mine, theirs) = (branch_at(a, levels), branch_at(b, levels))
    finished_branches(text, end, b, theirs)
    finished_is_under(text, end, a, mine)
  }

  if levels < min(depth_of(a), depth_of(b)) {
    next = branch_at(a, levels + 1)
    finished_branches(text, end, a, next)
  }
}

proof fn finished_is_under(text: [u8], end: Int, path: [u8], branch: [u8]) {
  require agrees(text, end, path), is_under(path, branch), branch.size < end
  claim is_under(text, branch)
}

spec fn word_at(text: [u8], at: Int) -> u64 {
  opaque

  require at >= 0

  u64(little_endian(text[min(at, text.size)..min(at + 8, text.size)]))
}

// The hasher's state after some whole blocks of 16 bytes.
spec fn HashKey.state_after(self, blocks: [u8]) -> u64 {
  decreases blocks.size

  if blocks.size < 16 { return @first }
  at = blocks.size - 16
  @mixed(@state_after(blocks[..at]), word_at(blocks, at), word_at(blocks, at + 8))
}

spec fn HashKey.mixed(self, state: u64, low: u64, high: u64) -> u64 {
  opaque
  @mix(state, low, high)
}

// The hash of a branch, however it's worked out.
pub spec fn HashKey.hash_of(self, branch: [u8]) -> u32 {
  opaque
  (text, at) = (branch + ['/'], branch.size - branch.size % 16)
  u32.wrap(@mixed(@state_after(text[..at]), word_at(text, at), word_at(text, at + 8)))
}

proof fn block_is_mixed(key: HashKey, text: [u8], at: Int) {
  require 0 <= at, at + 16 <= text.size
  claim key.state_after(text[..at + 16])
    == key.mix(key.state_after(text[..at]), text.load_le64(at), text.load_le64(at + 8))

  prove word_at(text[..at + 16], at) == text.load_le64(at)
}

proof fn mask_pads_with_zeros(text: [u8], at: Int, size: Int) {
  require 0 <= at, at + 8 <= text.size, 0 <= size <= 8
  claim text.load_le64(at) & low_bits(8 * size) == text[at..at + size].load_le64_padded()
}

proof fn word_is_masked(text: [u8], at: Int, end: Int) {
  require 0 <= at, at + 8 <= text.size, 0 <= end <= text.size
  claim text.load_le64(at) & low_bytes(end - at) == word_at(text[..end], at)

  size = max(0, min(end - at, 8))
  mask_pads_with_zeros(text, at, size)
}

// The lowest of the ends is that of the next branch.
proof fn next_end(mask: u64, head: [u8], from: Int, to: Int) {
  spec end = mask.trailing_zeros()

  require are_ends(mask, head, from, to), 0 <= from < head_size, is_cut(head, from), mask != 0

  claim from < end <= to and end < head_size and head[end] == '/'
  claim head[..end] == branch_at(head, depth_of(head[..from]) + 1)
  claim depth_of(head[..end]) == depth_of(head[..from]) + 1
  claim are_ends(masks.clear_first_set_bit(mask), head, end, to)
  claim masks.clear_first_set_bit(mask).count_ones() == mask.count_ones() - 1

  prove end == masks.first_set_bit(mask)
}
