// Makes a list at least `size` long, by adding copies of `filler`. It grows by an eighth and
// doesn't double, since these lists are most of a finder's memory.
pub inline fn make_room<T: Plain>(edit list: List<T>, size: Size, filler: T) {
  if list.size < size { resize(edit list, size + list.size / 8, filler) }
}

// Makes a list `size` long, with no memory to spare.
pub fn resize<T: Plain>(edit list: List<T>, size: Size, filler: T) {
  require list.size <= size

  list.reserve_exact(size - list.size)
  list.grow_to(size, filler)
}
