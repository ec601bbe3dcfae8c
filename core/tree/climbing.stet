// Adds requests to the runs that they're under, from the bottom up.
//
// The model counts a request all at once. Until it does, the tree's `climbs` say how far up each
// one has got, and so how far the upper bounds are ahead of the model's.

part of tree

// A request that has been added to its branches below `level`.
spec data Climb { request: Request, level: Int }

spec fn paid(climbs: [Climb], branch: [u8]) -> Int {
  climbs.sum(climb => if is_under(climb.request.path, branch) and depth_of(branch) > climb.level {
    climb.request.bytes
  } else {
    0
  })
}

spec fn requests_of(climbs: [Climb]) -> [Request] { climbs.map(climb => climb.request) }

// True if the next run that a request has to be added to is `id`.
spec fn Climb.is_at(self, model: Model, id: Int) -> Bool {
  model.is_run(id)
    and is_under(@request.path, model.run(id).path)
    and @level == depth_of(model.run(id).path)
}

// True if these are the climbs of `before`, after one of them has gone up to `level`.
spec fn is_one_step(climbs: [Climb], before: [Climb], i: Int, level: Int) -> Bool {
  0 <= i < before.size
    and climbs == before.with_item_at(i, Climb { request: before[i].request, level })
    and requests_of(climbs) == requests_of(before)
}

// True if `stored` is the model's runs, but for some leaves that no request has been added to.
spec fn Tree.is_ahead_of(self, stored: [Run]) -> Bool {
  stored.size == @model.runs.size and every id in 0..stored.size {
    stored[id] == @model.runs[id]
      or stored[id] == Run {} and @model.is_used(id) and paid(@climbs, @model.runs[id].path) == 0
  }
}

// Starts some requests at the bottom. It compiles to nothing.
inline fn Tree.start_climbs(
  edit self,
  requests: ProofOnly<List<Request>>,
  stored: ProofOnly<List<Run>>,
) {
  proved require @has_model()
    and @climbs.is_empty()
    and @stores_all(stored)
    and @is_ahead_of(stored)
  claim @stores_all(stored) and @is_ahead_of(stored) and requests_of(@climbs) == requests
  claim every i, climb in @climbs {
    climb.request == requests[i]
      and climb.level == depth_of(@limits.reach.nearest(climb.request.path))
  }

  @climbs = proof_only(
    requests.map(request => Climb { request, level: depth_of(@limits.reach.nearest(request.path)) })
  )
  prove every id in 0..@size { paid(@climbs, @model.runs[id].path) == 0 }
}

// Fills in a leaf that the model has, and adds the request of climb `i` to it.
inline fn Tree.store_leaf(
  edit self,
  leaf: u32,
  parent: u32,
  level: u16,
  depth: u16,
  head: Head,
  bytes: Int,
  i: ProofOnly<Int>,
  stored: ProofOnly<List<Run>>,
) {
  spec run = (old @model).run(leaf)
  proved require @has_model()
    and @stores_all(stored)
    and @is_ahead_of(stored)
    and @model.can_count(requests_of(@climbs))
  proved require 0 < leaf < @size and stored[leaf] == Run {} and run.is_used()
  proved require run.parent == parent
    and run.above == level
    and depth_of(run.path) == depth
    and run.upper == @max_error == run.width
    and is_head_of(head, run.path)
  proved require 0 <= i < @climbs.size
    and @climbs[i].is_at(@model, leaf)
    and 0 < bytes == @climbs[i].request.bytes
  claim @stores_all(stored.with_item_at(leaf, run)) and @is_ahead_of(stored.with_item_at(leaf, run))
  claim is_one_step(@climbs, old @climbs, i, level) and @climbs[i].is_at(@model, parent)

  proof one_step_up(@model, @climbs, i, leaf)
  prove @counters + run.length() <= @model.counters() by {
    prove every id in 0..@size {
      stored.with_item_at(leaf, run)[id].length() <= @model.runs[id].length()
    } by {
      run_is_sound(@model, id)
    }

    lighter_in_all(stored.with_item_at(leaf, run), @model.runs)
  }

  @heads[leaf] = head
  (@uppers[leaf], @widths[leaf]) = (@max_error + bytes, @max_error)
  (@parents[leaf], @depths[leaf], @lengths[leaf]) = (parent, depth, depth - level)
  @counters += depth - level
  @climbs = proof_only(@climbs.with_item_at(i, Climb { request: @climbs[i].request, level }))
}

// Adds the request of climb `i` to its next run, and returns the one after that.
inline fn Tree.climb(edit self, id: u32, bytes: Int, i: ProofOnly<Int>) -> u32 {
  proved require @has_model()
    and @stores_all(@model.runs)
    and @model.can_count(requests_of(@climbs))
  proved require 0 <= i < @climbs.size
    and @climbs[i].is_at(@model, id)
    and id != root
    and bytes == @climbs[i].request.bytes
  claim @stores_all(@model.runs)
    and depth_of(@model.run(result).path) < depth_of(@model.run(id).path)
  claim is_one_step(@climbs, old @climbs, i, @model.run(id).above)
    and @climbs[i].is_at(@model, result)

  proof one_step_up(@model, @climbs, i, id)
  @uppers[id] += bytes
  @climbs = proof_only(
    @climbs.with_item_at(i, Climb { request: @climbs[i].request, level: @model.run(id).above })
  )
  @parents[id]
}

// Has the model count the requests, which have all reached the root. It compiles to nothing.
inline fn Tree.finish_climbs(edit self) {
  proved require @is_whole() and @model.can_count(requests_of(@climbs))
  proved require every climb in @climbs { climb.level == 0 or climb.request.bytes == 0 }
  claim @is_settled() and @model.history == old @model.history + requests_of(old @climbs)

  spec requests = requests_of(@climbs)
  proof counted_is_sound(@model, requests)
  prove every id in 0..@size {
    not @model.is_used(id)
      or paid(@climbs, @model.runs[id].path) == bytes_under(requests, @model.runs[id].path)
  }

  (@model, @climbs) = (proof_only(@model.counted(requests)), proof_only([]))
  prove are_hashes(@index.hashes, @key, @model)
    and are_free(@free, @model)
    and are_long_texts(@long_texts, @model.runs)
}

// A step adds the request to one run, whose upper bound still fits.
proof fn one_step_up(model: Model, climbs: [Climb], i: Int, id: Int) {
  spec run = model.run(id)
  spec bytes = climbs[i].request.bytes
  spec after = climbs.with_item_at(i, Climb { request: climbs[i].request, level: run.above })

  require model.is_sound(),
    model.can_count(requests_of(climbs)),
    0 <= i < climbs.size,
    model.is_used(id),
    climbs[i].is_at(model, id)

  claim every other in 0..model.runs.size {
    paid(after, model.runs[other].path)
      == paid(climbs, model.runs[other].path) + if other == id { bytes } else { 0 }
  }

  claim bytes >= 0 and run.upper + paid(after, run.path) <= Int.max_value()
  claim requests_of(after) == requests_of(climbs)
    and model.is_linked(run)
    and after[i].is_at(model, run.parent)

  run_is_sound(model, id)
  prove every j in 0..climbs.size {
    requests_of(climbs)[j].bytes >= 0 and after[j].request.bytes >= 0
  }

  prove paid(after, run.path) <= all_bytes(requests_of(after))
  prove every other in 0..model.runs.size {
    (is_under(climbs[i].request.path, model.runs[other].path)
        and run.above < depth_of(model.runs[other].path) <= climbs[i].level)
      == (other == id)
  } by {
    if run.has(model.runs[other].path) { has_one_counter(model, id, other, model.runs[other].path) }
  }
}

proof fn lighter_in_all(light: [Run], heavy: [Run]) {
  require light.size == heavy.size,
    every id in 0..light.size { light[id].length() <= heavy[id].length() }
  claim light.sum(run => run.length()) <= heavy.sum(run => run.length())

  if light.size > 0 {
    lighter_in_all(light[..light.size - 1], heavy[..light.size - 1])
  }
}
