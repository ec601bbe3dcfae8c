// Folds the quieter half of the counters into their parents.

part of tree

// The parents have counted those bytes already, so it only takes dropping the runs. No run's upper
// bound is above its parent's, so what's left is still a tree.
simd fn Tree.fold(edit self) {
  kept = (@limits.budget - 1) / 2
  cutoff = find_cutoff(@uppers[1..@size], @weights[1..@size], kept, @max_error, @last_rise)
  (@max_error, @last_rise) = (cutoff, cutoff - @max_error)

  // A run that stays gets its rank among those as its id.
  var groups = List<Group>(), count: Size = 0
  groups.reserve_exact(@size.ceil_div(64))
  for first in 0..@size by 64 {
    staying = mask_where(@uppers[..@size], first, upper => upper > cutoff) | u64(Int(first == root))
    groups.push(Group { staying, earlier: count })
    count += staying.count_ones()
  }

  var to: Size = 0, text_size: Size = 0, counters = 1
  for number, group in groups {
    var staying = group.staying
    while staying != 0 {
      from = 64 * number + staying.trailing_zeros()
      staying = masks.clear_first_set_bit(staying)

      run = @runs[from]
      size = @end_of(from) - run.start
      move_down(edit @text, run.start, text_size, size)
      @runs[to] = Run { ..run, start: text_size, parent: new_id(groups, run.parent) }
      @uppers[to] = @uppers[from]
      @weights[to] = @weights[from]
      counters += @weights[to]
      text_size += size
      to += 1
    }
  }

  (@size, @text_size, @counters) = (to, text_size, counters)
  @reindex()
}

// Which of 64 runs stay, and how many before them do.
data Group { staying: u64, earlier: Size }

inline fn new_id(groups: [Group], id: u32) -> u32 {
  group = groups[id >> 6]
  u32(group.earlier + (group.staying & first_bytes(id & 63)).count_ones())
}

// Moves text toward the start. It may overwrite what's between its new end and `from`.
inline fn move_down(edit text: [u8], from: Size, to: Size, size: Size) {
  if (from - to >= block_size) & (size <= block_size) {
    text.copy_items(from, to, block_size)
  } else if from != to {
    text.copy_items(from, to, size)
  }
}
