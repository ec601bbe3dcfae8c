// What it takes for a batch to hold its requests, and why putting one in leaves the others alone.

part of batch

// True if the batch has some of its requests, and room for the rest.
spec fn Batch.is_partly_filled(self) -> Bool {
  opaque
  @requests.size <= @size <= @stride <= most_requests
    and @has_room()
    and @long_spans.size <= @requests.size
    and (every span in @long_spans { span.end <= @long_text.size })
    and (every i in 0..@requests.size { @holds(i) })
    and @truncated == truncated_bytes(@requests, @reach)
}

// True if a batch has all that `before` had for its requests.
spec fn Batch.keeps(self, before: Batch) -> Bool {
  spec done = before.requests.size
  @reach == before.reach
    and @key == before.key
    and @size == before.size
    and @stride == before.stride
    and @depth >= before.depth
    and @has_room()
    and before.has_room()
    and done < @size
    and (every i in 0..done {
      @bytes[i] == before.bytes[i]
        and @depths[i] == before.depths[i]
        and @heads[i] == before.heads[i]
    })
    and @hashes.size >= before.hashes.size
    and (every at in 0..before.hashes.size {
      at % @stride == done or @hashes[at] == before.hashes[at]
    })
    and before.long_text.is_prefix_of(@long_text)
    and before.long_spans.is_prefix_of(@long_spans)
    and @long_spans.size <= done + 1
    and (every i in before.long_spans.size..min(done, @long_spans.size) { @long_spans[i].end == 0 })
    and every span in @long_spans { span.end <= @long_text.size }
}

proof fn request_is_put(before: Batch, after: Batch, request: Request) {
  require before.is_partly_filled(),
    after.keeps(before),
    after.requests == before.requests + [request]
  require after.holds(before.requests.size)
  require after.truncated
    == before.truncated + if before.reach.covers(request.path) { 0 } else { request.bytes }
  claim after.is_partly_filled()

  prove every i in 0..before.requests.size { after.holds(i) } by {
    request_is_kept(before, after, i)
  }
}

proof fn request_is_kept(before: Batch, after: Batch, i: Int) {
  require after.keeps(before), before.requests.is_prefix_of(after.requests)
  require 0 <= i < before.requests.size, before.holds(i), before.stride >= before.size
  require every span in before.long_spans { span.end <= before.long_text.size }
  claim after.holds(i)

  prove every level in 0..before.depths[i] {
    after.hashes[level * after.stride + i] == before.hashes[level * before.stride + i]
  }
}

// True if this is `before` with one more request.
spec fn Batch.follows(self, before: Batch, path: [u8], bytes: Int) -> Bool {
  @reach == before.reach
    and @key == before.key
    and @size == before.size
    and @requests.size == before.requests.size + 1
    and before.requests.is_prefix_of(@requests)
    and @requests[before.requests.size].path == path
    and @requests[before.requests.size].bytes == bytes
}

// True if the batch has the first `done` of the packed requests, and the next path is at `at`.
spec fn Batch.has_unpacked(
  self,
  text: [u8],
  packed: [PackedRequest],
  charge: Int,
  done: Int,
  at: Int,
) -> Bool {
  @is_partly_filled()
    and @size == packed.size
    and @requests.size == done <= packed.size
    and at == path_start(packed, done)
    and every i in 0..done { is_unpacked(@requests[i], text, packed, i, charge) }
}

proof fn next_fits(batch: Batch, given: [Request], charge: Int) {
  spec done = batch.requests.size

  require charge >= 0, fits(given, charge, Int.max_value()), done < given.size
  require batch.is_partly_filled(), are_charged(batch.requests, given[..done], charge)

  claim 0 <= batch.truncated <= Int.max_value() - given[done].bytes - charge
}

proof fn bytes_fit(
  batch: Batch,
  text: [u8],
  packed: [PackedRequest],
  charge: Int,
  done: Int,
  at: Int,
) {
  require charge >= 0,
    are_ready(text, packed, charge),
    batch.has_unpacked(text, packed, charge, done, at),
    done < packed.size
  claim batch.truncated + packed[done].bytes + charge <= Int.max_value()

  prove every n in 0..=done {
    truncated_bytes(batch.requests[..n], batch.reach)
      <= packed[..n].sum(request => request.bytes + charge)
  }
}

// `size` is that of the longest branch that isn't too long.
proof fn nearest_is_found(reach: Reach, path: [u8], size: Int) {
  require 0 <= size <= min(path.size, reach.max_path_bytes), is_cut(path, size)
  require every end in size + 1..=min(path.size, reach.max_path_bytes) { not is_cut(path, end) }
  claim is_under(path, path[..size])
  claim reach.nearest(path) == branch_at(path[..size], reach.max_depth)
}
