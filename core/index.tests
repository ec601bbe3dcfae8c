// Few hashes, so that they collide and spill past a row. Some begin at the last slot.
table Hash | value: u32 {
  zero     | 0
  one      | 1
  tagged   | 0x8000_0001
  last     | 0xffff_ffff
  near_end | 0x1234_fffd
}

test "each id is found by its hash, however they collide" (hashes: List<Hash>, moved: u8) {
  var index = Index.new()
  spare = u32(hashes.size + 1)
  index.reset(spare + 1)
  for at, hash in hashes { index.add(hash.value, u32(at + 1)) }
  if hashes.get(moved) is some(hash) { index.reassign(hash.value, u32(moved) + 1, spare) }

  for at, hash in hashes {
    id = if at == moved { spare } else { u32(at + 1) }
    expect index.may_have(hash.value) and index.find(hash.value, other => other == id) == id
    expect index.find(hash.value, other => other == u32(moved) + 1) is none
  }

  row = List.filled_by(row_size, k => Hash.all[k % Hash.all.size].value)
  for k, hash in row {
    expect (index.may_have_row(row, 0) >> k) & 1 == u32(Int(index.may_have(hash)))
  }

  index.reset(1)
  expect index.may_have_row(row, 0) == 0
  for hash in row { expect index.find(hash, _ => true) is none }
}
