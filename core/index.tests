// Few hashes, so that they collide and fill their buckets. Some are for the last bucket.
table Hash  | value: u32 {
  zero      | 0
  same_tag  | 0x0100_0000
  other_tag | 0x8000_0000
  next      | 1
  last      | 0xffff_ffff
}

type Step = add(Hash) | add_if_new(Hash) | move_oldest | remove_every(Every)
type Every = Int where 2 <= it <= 4

// Returns the first id of a search that `is_it` accepts.
fn Index.find(self, hash: u32, is_it: fn(u32) -> Bool) -> u32? {
  var search = @search(hash)
  while @next(edit search) is some(id) {
    if is_it(id) { return id }
  }

  none
}

test "each id is found by its hash, however they collide" (steps: List<Step>) {
  var index = Index.new(), model = List<(u32, u32)>(), gone = List<(u32, u32)>()
  _ = index.grow(steps.size + 1)
  for at, step in steps {
    id = u32(at + 1)
    match step {
      :add(hash) => {
        index.add(hash.value, id)
        model.push((hash.value, id))
      }
      :add_if_new(hash) => {
        (offers, are_new) = index.offer_row(List.filled(row_size, hash.value))
        if are_new == 0 { continue }

        // Only the first of the offers for a bucket can be taken up.
        expect model.all(entry => entry.0 != hash.value)
        for k in 0..2 {
          (slot, before, after) = (offers.slots[k], offers.before[k], offers.after[k])
          expect index.accept(slot, before, after, id, proof_only(hash.value)) == (k == 0)
        }

        model.push((hash.value, id))
      }
      :move_oldest => if model.size > 0 {
        index.reassign(model[0].1, id)
        gone.push(model[0])
        model[0].1 = id
      }
      :remove_every(n) => {
        leaving = model.filter(entry => entry.1 % n == 0)
        index.remove_all(leaving.map(entry => entry.1))
        model.retain(entry => entry.1 % n != 0)
        gone.extend(leaving)
      }
    }
  }

  for (hash, id) in model { expect index.find(hash, other => other == id) == id }
  for (hash, id) in gone { expect index.find(hash, other => other == id) is none }

  index.clear()
  for hash in Hash.all { expect index.find(hash.value, _ => true) is none }
}

test "a guess is for the last of a lane's hashes that's present" {
  var index = Index.new()
  _ = index.grow(64)

  // These share a bucket, so each is in another slot.
  for id in 1..=u32(4) { index.add(id << 24, id) }

  var hashes = List.filled(3 * row_size, u32(9 << 24)), depths = List.filled(row_size, u16(3))
  for k in 0..4 { hashes[row_size + k] = u32(k + 1) << 24 }
  (hashes[0], hashes[4], hashes[2 * row_size + 4]) = (4 << 24, 2 << 24, 3 << 24)
  depths[4] = 2
  expect index.guess_row(hashes, row_size, depths)[..6] == [1, 2, 3, 4, 2, 0]
}
