// Keeps texts by id, one after another in one list.
//
// If each text had its own block of memory, the few that outlast a fold would keep the memory
// around them from going to texts of other sizes. Here they're moved together, and all the rest is
// free for any text. That waits until a new text needs the room, so dropping one moves nothing.

must only panic explicitly

import ./room { resize }

pub type Texts {
  // Ids are below the first of these, and no text is longer than the second.
  pub readonly id_count: Int,
  pub readonly longest: Int,

  // The texts lie in the first `used` bytes, and take up `filled` of them. The rest are gaps.
  pub readonly bytes: List<u8> = [],
  used: Size = 0,
  filled: Size = 0,

  // By id. An id without a text has an empty span, or none.
  spans: List<Span> = [],

  // The ids that have a text, in the order of their spans.
  order: List<u32> = [],
} where id_count >= 0 and longest >= 0
  // There's never room for more than the longest text for each id, and no byte is lost track of.
  claim @filled <= @used <= @bytes.size <= @id_count * @longest
  claim @filled == @spans.sum(span => span.size)

  claim @spans.size <= min(@id_count, 1 << 33)
  claim every id, span in @spans {
    span.size <= @longest
      and span.end() <= @used
      and (span == Span {} or span.size > 0 and any other in @order { other == id })
  }

  claim lie_one_after_another(@spans, @order, @used)

data Span { start: Size = 0, size: Size = 0 }

spec fn Span.end(self) -> Int { @start + @size }

// True if some ids have texts, which lie one after another, before `end`.
spec fn lie_one_after_another(spans: [Span], ids: [u32], end: Int) -> Bool {
  (every id in ids {
    id < spans.size and spans[id].size > 0 and spans[id].end() <= end
  })
    and every j in 0..ids.size {
      every i in 0..j { spans[ids[i]].end() <= spans[ids[j]].start }
    }
}

// Where the text of `ids[k]` starts, or `end` if that's past the last.
spec fn start_at(spans: [Span], ids: [u32], k: Int, end: Int) -> Int {
  if ids.get(k) is some(id) and spans.get(id) is some(span) { span.start } else { end }
}

pub fn Texts.new(id_count: Int, longest: Int) -> Texts {
  require id_count >= 0, longest >= 0
  claim result.id_count == id_count and result.longest == longest
  claim every id: u32 { result.text(id).is_empty() }

  Texts { id_count, longest }
}

// Returns an id's text, which is empty if it has none.
pub inline fn Texts.text(self, id: u32) -> [u8] {
  span = @spans.get(id) else Span {}
  @bytes[span.start..][..span.size]
}

// Gives a text to an id that has none.
pub fn Texts.add(edit self, id: u32, text: [u8]) {
  require id < @id_count, 1 <= text.size <= @longest
  proved require @text(id).is_empty()
  claim @text(id) == text
  claim every other: u32 { other == id or @text(other) == (old self).text(other) }

  if id >= @spans.size {
    resize(edit @spans, min(Int(id) + 1 + @spans.size / 8, @id_count), Span {})
  }

  // No id has more than the longest text, so room for that much is always enough.
  proof sum_bounds(
    @spans.with_item_at(id, Span { size: text.size }),
    span => span.size,
    0,
    @longest,
  )
  if @used + text.size > @bytes.size { @make_space_at_end(text.size) }

  (start, end) = (@used, @used + text.size)
  @spans[id] = Span { start, size: text.size }
  @order.push(id)
  @bytes[start..end].copy_from(text)
  (@used, @filled) = (end, @filled + text.size)
}

// Closing the gaps may move every text. So it waits until it frees a quarter of the bytes, and no
// more than three are moved for each that was ever added. It can't wait if the list can't grow, but
// a fold leaves at most half of the ids with texts, so by then a quarter of the bytes are new.
fn Texts.make_space_at_end(edit self, size: Size) {
  proved require size <= 1 << 48 and @filled + size <= @id_count * @longest
  claim @used + size <= @bytes.size and @spans.size == old @spans.size and @filled == old @filled
  claim every id: u32 { @text(id) == (old self).text(id) }

  most = @id_count.saturating_mul(@longest)
  if 4 * (@used - @filled) >= @used or @used + size > most { @close_gaps() }
  if @used + size > @bytes.size {
    resize(edit @bytes, min(@used + size + @bytes.size / 8, most), 0)
  }
}

fn Texts.close_gaps(edit self) {
  claim @used == @filled and @filled == old @filled and @spans.size == old @spans.size
  claim every id: u32 { @text(id) == (old self).text(id) }

  spec before = old self
  spec var unmoved = @spans
  var end: Size = 0
  for at in 0..@order.size {
    // The texts from here on are where they were, and the others have been moved below them.
    spec rest = start_at(before.spans, @order, at, @used)

    invariant end <= rest <= @used
    invariant @bytes.size == before.bytes.size and @bytes[rest..] == before.bytes[rest..]
    invariant @spans.size == before.spans.size and unmoved.size == @spans.size
    invariant @filled == @spans.sum(span => span.size)
    invariant @filled == end + unmoved.sum(span => span.size)
    invariant lie_one_after_another(@spans, @order[..at], end)
    invariant every id, span in @spans {
      was = before.spans[id]
      if was.size == 0 or was.start >= rest {
        span == was and unmoved[id] == was
      } else {
        span.end() <= end
          and span.size == was.size
          and @bytes[span.start..span.end()] == before.bytes[was.start..was.end()]
          and unmoved[id] == Span {}
      }
    }

    id = @order[at]
    Span { start, size } = @spans[id]
    @bytes.copy_items(start, end, size)
    @spans[id].start = end
    end += size
    spec unmoved = unmoved.with_item_at(id, Span {})
  }

  @used = end
}

// Drops the texts of the ids that fail a test, and leaves gaps where they were.
pub fn Texts.retain(edit self, keeps: pure fn(u32) -> Bool) {
  claim every id: u32 {
    @text(id) == if (old self).text(id).size > 0 and keeps(id) { (old self).text(id) } else { [] }
  }

  // Whoever sets off a fold waits for this, so it mustn't move any text.
  claim @bytes == old @bytes

  spec before = old self
  var kept: Size = 0
  for at in 0..@order.size {
    // The texts from here on haven't been tested yet.
    spec rest = start_at(before.spans, before.order, at, @used)

    invariant @order.size == before.order.size and @order[at..] == before.order[at..]
    invariant @filled == @spans.sum(span => span.size)
    invariant every id, span in @spans {
      was = before.spans[id]
      if was.size == 0 or was.start >= rest {
        span == was
      } else if keeps(u32.wrap(id)) {
        span == was and any k in 0..kept { @order[k] == id }
      } else {
        span == Span {}
      }
    }

    // The ids that are kept stay in the order of their texts, which closing the gaps relies on.
    invariant lie_one_after_another(@spans, @order[..kept], rest)

    id = @order[at]
    if keeps(id) {
      @order[kept] = id
      kept += 1
    } else {
      @filled -= @spans[id].size
      @spans[id] = Span {}
    }
  }

  @order.truncate(kept)
}

// Drops all the texts, and keeps the memory.
pub fn Texts.clear(edit self) {
  claim every id: u32 { @text(id).is_empty() }

  @spans.fill(Span {})
  @order.clear()
  (@used, @filled) = (0, 0)
}
