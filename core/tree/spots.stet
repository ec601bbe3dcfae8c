// Chooses the same spots as plain/blame.stet.

part of tree

// Returns the branches that are sure to have at least `threshold` bytes of their own, busiest
// first. `total` is the root's count.
pub simd fn Tree.find_spots(self, total: Int, threshold: Int) -> List<Spot> {
  proved require @is_valid() and total == @model.total() and threshold >= 1
  claim @model.standard(threshold).is_met_by(result) and truth.are_in_order(result)

  var spots = @choose_spots(@heavy_runs(total, threshold), total, threshold)
  spec unsorted = spots
  spots.sort_by(spot => (-spot.own.lower, spot.path[..]))
  proof truth.order_does_not_matter(@model.standard(threshold), unsorted, spots)
  spots
}

// Returns the root's run and those that are sure to have `threshold` bytes, deepest first. Only a
// run's last branch can be a spot, as those above it have had no other bytes.
inline fn Tree.heavy_runs(self, total: Int, threshold: Int) -> List<u32> {
  proved require @is_settled() and total == @model.total() and threshold >= 1
  claim is_queue(@model, result) and are_chosen(@model, threshold, result, [])

  proof root_is_sound(@model)
  var heavy: List<u32> = [root]
  for id in 1..u32(@size) {
    invariant are_heavy(@model, threshold, heavy, id)

    if @is_in_use(id) and @last_bounds(id, total).lower >= threshold { heavy.push(id) }
  }

  prove every id in heavy { id < @size and @depths[id] == depth_of(@model.run(id).path) }
  heavy.sort_by_int(id => -Int(@depths[id]))
  proof heavy_runs_are_queued(@model, threshold, heavy)
  heavy
}

// A heavy run's parent is heavy too, and comes after it here.
inline fn Tree.choose_spots(self, heavy: [u32], total: Int, threshold: Int) -> List<Spot> {
  proved require @is_settled() and total == @model.total() and threshold >= 1
  proved require is_queue(@model, heavy) and are_chosen(@model, threshold, heavy, [])
  claim @model.standard(threshold).is_met_by(result)

  // How many of a run's bytes the spots below it account for.
  var explained_under = Map<u32, Bounds>(), spots = List<Spot>()
  for at, id in heavy {
    invariant is_queue(@model, heavy[at..]) and are_chosen(@model, threshold, heavy[at..], spots)
    invariant are_summed(@model, heavy[at..], spots, explained_under)

    spec (queue, earlier, sums) = (heavy[at..], spots, explained_under)
    proof next_is_summed(@model, threshold, queue, spots, explained_under)
    all = @last_bounds(id, total)
    below = explained_under.get(id) else nothing
    var explained = Bounds { lower: below.lower, upper: min(below.upper, all.upper) }

    // The children are taken at their upper bounds, so that bytes which they had before they got
    // their counters can't be blamed on this branch.
    own = Bounds { lower: all.lower - explained.upper, upper: all.upper - explained.lower }
    if own.lower >= threshold {
      spot = Spot { path: @path_of(id), total: all, own }
      proof spot_is_chosen(@model, threshold, queue, spots, spot)
      spots.push(spot)
      explained = all
    } else {
      proof run_is_passed_over(@model, threshold, queue, spots)
    }

    if id != root {
      add_explained(
        edit explained_under,
        @parents[id],
        explained,
        total,
        proof_only(@model),
        proof_only(queue),
        proof_only(earlier),
        proof_only(spots),
      )
    }

    prove queue[1..] == heavy[at + 1..]
  }

  spots
}

const nothing = Bounds { lower: 0, upper: 0 }

// Adds what a run's spots explain to its parent's sum.
inline fn add_explained(
  edit sums: Map<u32, Bounds>,
  parent: u32,
  explained: Bounds,
  total: Int,
  model: ProofOnly<Model>,
  queue: ProofOnly<List<u32>>,
  earlier: ProofOnly<List<Spot>>,
  spots: ProofOnly<List<Spot>>,
) {
  proved require model.is_sound()
    and total == model.total()
    and is_queue(model, queue)
    and queue.size > 0
    and queue[0] != root
  proved require parent == model.run(queue[0]).parent and are_summed(model, queue, earlier, sums)
  proved require is_explained(model, queue, earlier, spots, explained)
  claim are_summed(model, queue[1..], spots, sums)

  prove every id in queue[1..] { has_moved_up(model, queue, earlier, spots, id) } by {
    sums_move_up(model, queue, earlier, spots, id)
  }

  proof parent_comes_later(model, queue)
  prove has_moved_up(model, queue, earlier, spots, parent)
    and is_summed(model, queue, earlier, parent, sums.get(parent) else nothing)
  edit sum = sums.get_or_insert(parent, nothing)
  sum.lower += explained.lower
  sum.upper += min(explained.upper, total - sum.upper)
}

// Returns the bounds of a run's last branch.
inline fn Tree.last_bounds(self, id: u32, total: Int) -> Bounds {
  spec run = @model.run(id)
  proved require @is_settled() and total == @model.total() and @model.is_run(id)
  claim result.hold(bytes_under(@model.history, run.path))
    and result.upper <= total
    and result.upper - result.lower <= @max_error
  claim id == root or result.upper == run.upper and result.lower == run.upper - run.width

  @bounds_of(id, total, proof_only(run.path))
}

inline fn Tree.path_of(self, id: u32) -> [u8] {
  proved require @is_readable() and @model.is_run(id)
  claim result == @model.run(id).path

  text = @text_of(id)
  text[..end_of_level(text, @depths[id])]
}
