type Id = u32 where it < 6
type Length = Int where 1 <= it <= 9
type Step = add(Id, Length) | keep_every(Every) | clear
type Every = u32 where 2 <= it <= 4

test "each id has the text that it was given, until it's dropped" (steps: List<Step>) {
  var texts = Texts.new(6, 9), model = Map<u32, List<u8>>()
  for at, step in steps {
    match step {
      :add(id, length) => if not model.has(id) {
        model[id] = List.filled_by(length, i => u8.wrap(10 * at + i))
        texts.add(id, model[id])
      }
      :keep_every(n) => {
        texts.retain(id => id % n == 0)
        model.retain((id, _) => id % n == 0)
      }
      :clear => {
        texts.clear()
        model = Map()
      }
    }

    for id in 0..u32(7) { expect texts.text(id) == (model.get(id) else []) }
  }
}

test "the room between short texts that are kept goes to a long one" {
  var texts = Texts.new(10, 100)
  for id in 0..u32(4) { texts.add(id, "ab") }
  room = texts.bytes.size

  texts.retain(id => id % 2 == 1)
  texts.add(0, "cdef")
  expect texts.bytes.size == room and texts.bytes[..8] == "ababcdef".bytes
}

test "a small gap is only closed if the list can't grow" {
  var texts = Texts.new(each(8, 100), 2)
  for id in 0..u32(8) { texts.add(id, "{id}.") }
  texts.retain(id => id > 0)
  texts.add(0, "ab")

  expected = if texts.id_count == 8 { "1.2.3.4.5.6.7.ab" } else { "0.1.2.3.4.5.6.7.ab" }
  expect texts.bytes[..texts.used] == expected.bytes
}
