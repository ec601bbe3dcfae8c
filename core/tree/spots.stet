// Chooses the same spots as plain/blame.stet.

part of tree

// Returns the branches that are sure to have at least `threshold` bytes of their own, busiest
// first. `total` is the root's count.
pub simd fn Tree.find_spots(self, total: Int, threshold: Int) -> List<Spot> {
  // A heavy run's parent is heavy too, and comes after it here. Only a run's last branch can be a
  // spot, as those above it have had no other bytes.
  var heavy: List<u32> = [root]
  for id in 1..u32(@size) {
    if @is_in_use(id) and @bounds_of(id, total, proof_only([])).lower >= threshold {
      heavy.push(id)
    }
  }

  heavy.sort_by_int(id => -Int(@depths[id]))

  // How many of a run's bytes the spots below it account for.
  var explained_under = Map<u32, Bounds>(), spots = List<Spot>()
  nothing = Bounds { lower: 0, upper: 0 }
  for id in heavy {
    all = @bounds_of(id, total, proof_only([]))
    below = explained_under.get(id) else nothing
    var explained = Bounds { lower: below.lower, upper: min(below.upper, all.upper) }

    // The children are taken at their upper bounds, so that bytes which they had before they got
    // their counters can't be blamed on this branch.
    own = Bounds { lower: all.lower - explained.upper, upper: all.upper - explained.lower }
    if own.lower >= threshold {
      spots.push(Spot { path: @path_of(id), total: all, own })
      explained = all
    }

    if id != root {
      edit sum = explained_under.get_or_insert(@parents[id], nothing)
      sum.lower += explained.lower
      sum.upper += min(explained.upper, total - sum.upper)
    }
  }

  spots.sort_by(spot => (-spot.own.lower, spot.path[..]))
  spots
}

inline fn Tree.path_of(self, id: u32) -> [u8] {
  text = @text_of(id)
  text[..end_of_level(text, @depths[id])]
}
