must only panic explicitly

// Makes a list at least `size` long, by adding copies of `filler`. It grows by an eighth and
// doesn't double, since these lists are most of a finder's memory.
pub inline fn grow_to_at_least<T: Plain>(edit list: List<T>, size: Size, filler: T) {
  proved require size <= 1 << 40
  claim list.size >= max(size, old list.size) and identical(list[..old list.size], old list)

  if list.size < size { resize(edit list, size + list.size / 8, filler) }
}

// Makes a list `size` long, with no memory to spare.
pub fn resize<T: Plain>(edit list: List<T>, size: Size, filler: T) {
  require list.size <= size
  claim list.size == size and identical(list[..old list.size], old list)
  claim every at in old list.size..size { identical(list[at], filler) }

  list.reserve_exact(size - list.size)
  list.grow_to(size, filler)
}
