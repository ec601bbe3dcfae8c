// Why going through the heavy runs, deepest first, blames each for just its own bytes.
//
// A *queue* is the runs that are still to come. Each request and each spot *waits at* the deepest
// of them that it's under, and a run's sum is for the requests that wait at it and have a spot
// already.

part of tree

// True if a list has the root and each heavy run before `end`, once.
spec fn are_heavy(model: Model, threshold: Int, ids: [u32], end: Int) -> Bool {
  ids.has(root)
    and (every id in ids { id < end and (id == root or is_heavy(model, threshold, id)) })
    and (every id: u32 {
      if id < end and is_heavy(model, threshold, id) { ids.has(id) }
    })
    and every j in 0..ids.size {
      every i in 0..j { ids[i] != ids[j] }
    }
}

spec fn is_heavy(model: Model, threshold: Int, id: Int) -> Bool {
  model.is_used(id) and model.run(id).upper - model.run(id).width >= threshold
}

spec fn is_queue(model: Model, queue: [u32]) -> Bool {
  opaque
  (every id in queue {
    id == root or model.is_used(id) and any other in queue { other == model.run(id).parent }
  })
    and every j in 0..queue.size {
      every i in 0..j {
        queue[i] != queue[j]
          and depth_of(model.run(queue[i]).path) >= depth_of(model.run(queue[j]).path)
      }
    }
}

// True if no spot that's still to come can be at or below a branch.
spec fn is_decided(model: Model, queue: [u32], branch: [u8]) -> Bool {
  every id in queue { not is_under(model.run(id).path, branch) }
}

// True if the spots so far are right, and none is missed among the branches that are decided.
spec fn are_chosen(model: Model, threshold: Int, queue: [u32], spots: [Spot]) -> Bool {
  standard = model.standard(threshold)
  truth.are_distinct(spots)
    and (every spot in spots {
      is_decided(model, queue, spot.path) and standard.is_fair(spots, spot)
    })
    and every branch: [u8] {
      not (is_decided(model, queue, branch) and standard.is_missed(spots, branch))
    }
}

spec fn waits_at(model: Model, queue: [u32], path: [u8], id: Int) -> Bool {
  opaque
  is_under(path, model.run(id).path) and every other in queue {
    not is_under(path, model.run(other).path)
      or depth_of(model.run(other).path) <= depth_of(model.run(id).path)
  }
}

spec fn has_a_spot(spots: [Spot], path: [u8]) -> Bool {
  any spot in spots { is_under(path, spot.path) }
}

spec fn bytes_waiting(model: Model, queue: [u32], spots: [Spot], id: Int) -> Int {
  model.history.sum(
    request => if has_a_spot(spots, request.path) and waits_at(model, queue, request.path, id) {
      request.bytes
    } else {
      0
    }
  )
}

spec fn spots_waiting(model: Model, queue: [u32], spots: [Spot], id: Int) -> Int {
  spots.count(spot => waits_at(model, queue, spot.path, id))
}

spec fn is_summed(model: Model, queue: [u32], spots: [Spot], id: Int, sum: Bounds) -> Bool {
  sum.hold(bytes_waiting(model, queue, spots, id))
    and sum.upper <= model.total()
    and sum.upper - sum.lower <= model.max_error * spots_waiting(model, queue, spots, id)
}

spec fn are_summed(model: Model, queue: [u32], spots: [Spot], sums: Map<u32, Bounds>) -> Bool {
  every id in queue {
    is_summed(model, queue, spots, id, sums.get(id) else nothing)
  }
}

// True if `spots` is `earlier` with at most one more, which is for the queue's first run.
spec fn is_next_choice(model: Model, queue: [u32], earlier: [Spot], spots: [Spot]) -> Bool {
  queue.size > 0
    and (spots == earlier
      or spots.size == earlier.size + 1
        and spots == earlier + [spots[earlier.size]]
        and spots[earlier.size].path == model.run(queue[0]).path)
}

// True if `explained` bounds the bytes of the spots at or below the queue's first run.
spec fn is_explained(
  model: Model,
  queue: [u32],
  earlier: [Spot],
  spots: [Spot],
  explained: Bounds,
) -> Bool {
  is_next_choice(model, queue, earlier, spots)
    and is_summed(model, queue, spots, queue[0], explained)
}

// True if a run's sum has gained that of the queue's first run just if it's the parent.
spec fn has_moved_up(model: Model, queue: [u32], earlier: [Spot], spots: [Spot], id: Int) -> Bool {
  require queue.size > 0

  is_parent = id == model.run(queue[0]).parent
  bytes_waiting(model, queue[1..], spots, id)
      == bytes_waiting(model, queue, earlier, id)
        + (if is_parent { bytes_waiting(model, queue, spots, queue[0]) } else { 0 })
    and spots_waiting(model, queue[1..], spots, id)
      == spots_waiting(model, queue, earlier, id)
        + (if is_parent { spots_waiting(model, queue, spots, queue[0]) } else { 0 })
    and bytes_waiting(model, queue[1..], spots, id) <= model.total()
}

proof fn heavy_runs_are_queued(model: Model, threshold: Int, queue: [u32]) {
  require model.is_sound(),
    model.runs.size <= most_ids,
    are_heavy(model, threshold, queue, model.runs.size),
    threshold >= 1
  require every j in 0..queue.size {
    every i in 0..j {
      depth_of(model.run(queue[i]).path) >= depth_of(model.run(queue[j]).path)
    }
  }

  claim is_queue(model, queue) and are_chosen(model, threshold, queue, [])

  root_is_sound(model)
  prove every id in queue {
    id == root or any other in queue { other == model.run(id).parent }
  } by {
    run_is_sound(model, id)
  }

  prove every branch: [u8] {
    not (is_decided(model, queue, branch) and model.standard(threshold).is_missed([], branch))
  } by {
    prove truth.own_bytes<Spot>(model.history, [], branch) == bytes_under(model.history, branch)
    if model.has_counter(branch) {
      owner = model.owner(branch)
      counter_is_right(model, owner, branch)
      run_is_sound(model, owner)
      prove not queue.has(u32(owner))
    } else {
      no_counter_is_quiet(model, branch)
    }
  }
}

proof fn parent_comes_later(model: Model, queue: [u32]) {
  require model.is_sound(), is_queue(model, queue), queue.size > 0
  claim is_queue(model, queue[1..]) and model.is_run(queue[0])
  claim if queue[0] == root {
    queue.size == 1
  } else {
    any id in queue[1..] { id == model.run(queue[0]).parent }
  }

  // No later run is at or below the first.
  claim is_decided(model, queue[1..], model.run(queue[0]).path)

  prove every j in 1..queue.size {
    not is_under(model.run(queue[j]).path, model.run(queue[0]).path)
  } by {
    runs_are_apart(model, queue[0], queue[j])
  }
}

// All that's under the first run waits at it, so its sum is for all the spots below it.
proof fn first_has_all(model: Model, queue: [u32], path: [u8]) {
  claim if is_queue(model, queue) and queue.size > 0 {
    waits_at(model, queue, path, queue[0]) == is_under(path, model.run(queue[0]).path)
  }
}

proof fn next_is_summed(
  model: Model,
  threshold: Int,
  queue: [u32],
  spots: [Spot],
  sums: Map<u32, Bounds>,
) {
  spec path = model.run(queue[0]).path

  require model.is_sound(),
    is_queue(model, queue),
    queue.size > 0,
    are_chosen(model, threshold, queue, spots),
    are_summed(model, queue, spots, sums)

  claim model.is_run(queue[0])
    and is_queue(model, queue[1..])
    and (queue[0] != root or queue.size == 1)
  claim is_summed(model, queue, spots, queue[0], sums.get(queue[0]) else nothing)
  claim bytes_waiting(model, queue, spots, queue[0])
    == bytes_under(model.history, path) - truth.own_bytes(model.history, spots, path)
  claim spots_waiting(model, queue, spots, queue[0]) == truth.listed_below(spots, path)
  claim truth.own_bytes(model.history, spots, path) >= 0

  root_is_sound(model)
  parent_comes_later(model, queue)
  prove every spot in spots { not is_under(path, spot.path) }
  prove every request in model.history {
    waits_at(model, queue, request.path, queue[0]) == is_under(request.path, path)
  } by {
    first_has_all(model, queue, request.path)
  }
}

// The branches that a run decides are those that it has the counters of.
proof fn newly_decided(model: Model, queue: [u32], branch: [u8]) {
  spec run = model.run(queue[0])

  require model.is_sound(), is_queue(model, queue), queue.size > 0
  require is_decided(model, queue[1..], branch), not is_decided(model, queue, branch)

  claim branch == run.path or model.is_used(queue[0]) and run.has(branch)
  claim is_under(run.path, branch)
  claim bytes_under(model.history, branch) <= bytes_under(model.history, run.path) + model.max_error
  claim branch == run.path or bytes_under(model.history, branch) <= run.upper

  if branch != run.path { counter_is_right(model, queue[0], branch) }
}

proof fn spot_is_chosen(model: Model, threshold: Int, queue: [u32], spots: [Spot], spot: Spot) {
  spec standard = model.standard(threshold)
  spec all = spots + [spot]

  require model.is_sound(),
    is_queue(model, queue),
    queue.size > 0,
    are_chosen(model, threshold, queue, spots),
    threshold >= 1
  require spot.path == model.run(queue[0]).path, standard.is_fair(spots, spot)

  claim are_chosen(model, threshold, queue[1..], all) and is_next_choice(model, queue, spots, all)
  claim bytes_waiting(model, queue, all, queue[0]) == bytes_under(model.history, spot.path)
    and spots_waiting(model, queue, all, queue[0]) >= 1

  parent_comes_later(model, queue)
  prove every other in spots { not is_under(spot.path, other.path) }
  prove every other in all { standard.is_fair(all, other) } by {
    truth.listing_elsewhere_changes_nothing(model.history, spots, spot, other.path)
  }

  prove every branch: [u8] {
    not (is_decided(model, queue[1..], branch) and standard.is_missed(all, branch))
  } by {
    if is_decided(model, queue, branch) {
      truth.listing_elsewhere_changes_nothing(model.history, spots, spot, branch)
    } else {
      newly_decided(model, queue, branch)
      truth.own_leaves_out_a_spot(model.history, all, spots.size, branch)
    }
  }

  prove every request in model.history {
    (has_a_spot(all, request.path) and waits_at(model, queue, request.path, queue[0]))
      == is_under(request.path, spot.path)
  }

  first_has_all(model, queue, spot.path)
}

proof fn run_is_passed_over(model: Model, threshold: Int, queue: [u32], spots: [Spot]) {
  spec standard = model.standard(threshold)
  spec run = model.run(queue[0])
  spec explained =
    bytes_under(model.history, run.path) - truth.own_bytes(model.history, spots, run.path)

  require model.is_sound(),
    is_queue(model, queue),
    queue.size > 0,
    are_chosen(model, threshold, queue, spots)
  require (if queue[0] == root { bytes_under(model.history, run.path) } else { run.upper })
      - explained
    < threshold + standard.margin(spots, run.path)

  claim are_chosen(model, threshold, queue[1..], spots)

  if queue[0] != root { counter_is_right(model, queue[0], run.path) }
  prove every branch: [u8] {
    not (is_decided(model, queue[1..], branch) and standard.is_missed(spots, branch))
  } by {
    newly_decided(model, queue, branch)
    truth.higher_has_more_spots(model.history, spots, run.path, branch)
  }
}

// What waited at the first run goes on to its parent, and the rest stays where it was.
proof fn waits_move_up(model: Model, queue: [u32], path: [u8], id: u32) {
  spec run = model.run(queue[0])

  require model.is_sound(),
    is_queue(model, queue),
    queue.size > 0,
    queue[0] != root,
    queue[1..].has(id)

  claim if is_under(path, run.path) {
    not waits_at(model, queue, path, id)
      and waits_at(model, queue[1..], path, id) == (id == run.parent)
  } else {
    waits_at(model, queue[1..], path, id) == waits_at(model, queue, path, id)
  }

  parent_comes_later(model, queue)
  if is_under(path, run.path) {
    prove every other in queue[1..] {
      not is_under(path, model.run(other).path) or depth_of(model.run(other).path) <= run.above
    } by {
      has_one_counter(model, queue[0], other, model.run(other).path)
    }

    runs_are_apart(model, id, run.parent)
    prove model.is_run(id)
    prove if waits_at(model, queue[1..], path, id) {
      model.run(id).path == model.run(run.parent).path
    }
  }
}

proof fn sums_move_up(model: Model, queue: [u32], earlier: [Spot], spots: [Spot], id: u32) {
  require model.is_sound(),
    is_queue(model, queue),
    is_next_choice(model, queue, earlier, spots),
    queue[0] != root,
    queue[1..].has(id)
  claim has_moved_up(model, queue, earlier, spots, id)

  root_is_sound(model)
  (first, is_parent) = (queue[0], id == model.run(queue[0]).parent)
  prove every request in model.history {
    waits_at(model, queue[1..], request.path, id)
        == (waits_at(model, queue, request.path, id)
          or is_parent and waits_at(model, queue, request.path, first))
      and not (waits_at(model, queue, request.path, id)
        and waits_at(model, queue, request.path, first))
      and (not waits_at(model, queue, request.path, id)
        or has_a_spot(spots, request.path) == has_a_spot(earlier, request.path))
  } by {
    waits_move_up(model, queue, request.path, id)
  }

  prove every spot in spots {
    waits_at(model, queue[1..], spot.path, id)
        == (waits_at(model, queue, spot.path, id)
          or is_parent and waits_at(model, queue, spot.path, first))
      and not (waits_at(model, queue, spot.path, id) and waits_at(model, queue, spot.path, first))
  }

  waits_move_up(model, queue, model.run(first).path, id)
  prove spots_waiting(model, queue, spots, id) == spots_waiting(model, queue, earlier, id)
}
