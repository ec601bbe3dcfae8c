// Why the spots of separate subtrees can be put together, and their parent put on top.

part of blame

spec fn is_child(child: [u8], branch: [u8]) -> Bool {
  is_under(child, branch)
    and child.size > branch.size
    and every at in branch.size + 1..child.size { child[at] != '/' }
}

spec fn is_assigned(path: [u8], spots: [Spot]) -> Bool {
  any spot in spots { is_under(path, spot.path) }
}

// The true bytes that are under any of the spots.
spec fn assigned_bytes(requests: [Request], spots: [Spot]) -> Int {
  requests.sum(request => if is_assigned(request.path, spots) { request.bytes } else { 0 })
}

spec fn are_sound(tally: Tally, threshold: Int, found: Findings) -> Bool {
  found.explained.hold(assigned_bytes(tally.history, found.spots))
    and found.explained.upper - found.explained.lower <= tally.max_error * found.spots.size
    and are_fair(tally, threshold, found.spots)
}

spec fn are_fair(tally: Tally, threshold: Int, spots: [Spot]) -> Bool {
  truth.are_distinct(spots) and every spot in spots { is_fair(tally, threshold, spots, spot) }
}

// True if no spot of one list is under a spot of the other.
spec fn are_apart(a: [Spot], b: [Spot]) -> Bool {
  every x in a {
    every y in b {
      not is_under(x.path, y.path) and not is_under(y.path, x.path)
    }
  }
}

proof fn stay_under_one_child(spots: [Spot], branch: [u8], child: [u8]) {
  require is_child(child, branch), every spot in spots { is_under(spot.path, child) }
  claim every spot in spots { is_under(spot.path, branch) and spot.path.size > branch.size }

  claim every other: [u8] {
    every spot in spots {
      if is_child(other, branch) and is_under(spot.path, other) { other == child }
    }
  }
}

proof fn siblings_are_apart(earlier: [Spot], later: [Spot], branch: [u8], child: [u8]) {
  require is_child(child, branch), every spot in later { is_under(spot.path, child) }
  require every spot in earlier {
    is_under(spot.path, branch) and spot.path.size > branch.size and not is_under(spot.path, child)
  }

  claim are_apart(earlier, later)
}

proof fn own_is_the_rest(requests: [Request], spots: [Spot], branch: [u8]) {
  require every request in requests { request.bytes >= 0 }
  require every spot in spots { is_under(spot.path, branch) and spot.path.size > branch.size }
  claim own_bytes(requests, spots, branch)
    == bytes_under(requests, branch) - assigned_bytes(requests, spots)
  claim own_bytes(requests, spots, branch) >= 0
  claim listed_below(spots, branch) == spots.size
}

// Listing more spots can only take bytes away from a branch's own.
proof fn fewer_are_missed(tally: Tally, threshold: Int, a: [Spot], b: [Spot], branch: [u8]) {
  claim if is_missed(tally, threshold, a + b, branch) {
    is_missed(tally, threshold, a, branch) and is_missed(tally, threshold, b, branch)
  }

  prove tally.max_error * listed_below(a + b, branch) >= tally.max_error * listed_below(a, branch)
  prove tally.max_error * listed_below(a + b, branch) >= tally.max_error * listed_below(b, branch)
}

proof fn siblings_are_joined(tally: Tally, threshold: Int, a: [Spot], b: [Spot]) {
  require are_fair(tally, threshold, a), are_fair(tally, threshold, b), are_apart(a, b)
  claim are_fair(tally, threshold, a + b)
  claim assigned_bytes(tally.history, a + b)
    == assigned_bytes(tally.history, a) + assigned_bytes(tally.history, b)
  claim every branch: [u8] {
    if is_missed(tally, threshold, a + b, branch) {
      is_missed(tally, threshold, a, branch) and is_missed(tally, threshold, b, branch)
    }
  } by {
    fewer_are_missed(tally, threshold, a, b, branch)
  }

  spec requests = tally.history
  prove every request in requests {
    not (is_assigned(request.path, a) and is_assigned(request.path, b))
  }

  prove every spot in a {
    own_bytes(requests, a + b, spot.path) == own_bytes(requests, a, spot.path)
      and listed_below(b, spot.path) == 0
  }

  prove every spot in b {
    own_bytes(requests, a + b, spot.path) == own_bytes(requests, b, spot.path)
      and listed_below(a, spot.path) == 0
  }
}

proof fn parent_is_added(tally: Tally, threshold: Int, spots: [Spot], parent: Spot) {
  require are_fair(tally, threshold, spots), is_fair(tally, threshold, spots, parent)
  require every spot in spots {
    is_under(spot.path, parent.path) and spot.path.size > parent.path.size
  }

  claim are_fair(tally, threshold, spots + [parent])
  claim assigned_bytes(tally.history, spots + [parent]) == bytes_under(tally.history, parent.path)
  claim every branch: [u8] {
    if is_missed(tally, threshold, spots + [parent], branch) {
      is_missed(tally, threshold, spots, branch)
    }
  } by {
    fewer_are_missed(tally, threshold, spots, [parent], branch)
  }

  spec requests = tally.history
  spec all = spots + [parent]

  prove every spot in all {
    own_bytes(requests, all, spot.path) == own_bytes(requests, spots, spot.path)
      and listed_below(all, spot.path) == listed_below(spots, spot.path)
  } by {
    truth.listing_elsewhere_changes_nothing(requests, spots, parent, spot.path)
  }
}
