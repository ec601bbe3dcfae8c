// How the true totals of branches and spots are related.

part of truth

pub proof fn root_has_all(requests: [Request]) {
  claim bytes_under(requests, []) == all_bytes(requests)
}

pub proof fn higher_has_more(requests: [Request], branch: [u8], higher: [u8]) {
  require are_counts(requests), is_under(branch, higher)
  claim 0 <= bytes_under(requests, branch) <= bytes_under(requests, higher) <= all_bytes(requests)
}

pub proof fn listing_elsewhere_changes_nothing<T: Listed>(
  requests: [Request],
  listed: [T],
  item: T,
  branch: [u8],
) {
  require item.branch() == branch or not is_under(item.branch(), branch)
  claim own_bytes(requests, listed + [item], branch) == own_bytes(requests, listed, branch)
  claim listed_below(listed + [item], branch) == listed_below(listed, branch)
}

pub proof fn same_own_bytes<T: Listed>(requests: [Request], a: [T], b: [T], branch: [u8]) {
  require is_permutation(a, b)
  claim own_bytes(requests, a, branch) == own_bytes(requests, b, branch)
  claim listed_below(a, branch) == listed_below(b, branch)
}

pub proof fn own_leaves_out_a_spot(requests: [Request], spots: [Spot], at: Int, branch: [u8]) {
  require are_counts(requests),
    0 <= at < spots.size,
    is_under(spots[at].path, branch),
    spots[at].path != branch
  claim own_bytes(requests, spots, branch) + bytes_under(requests, spots[at].path)
    <= bytes_under(requests, branch)
}

pub proof fn higher_has_more_spots(requests: [Request], spots: [Spot], branch: [u8], higher: [u8]) {
  require are_counts(requests), is_under(branch, higher)
  claim listed_below(spots, branch) <= listed_below(spots, higher)
  claim own_bytes(requests, spots, higher) + bytes_under(requests, branch)
    <= own_bytes(requests, spots, branch) + bytes_under(requests, higher)
}

pub proof fn order_does_not_matter(standard: Standard, a: [Spot], b: [Spot]) {
  require is_permutation(a, b), standard.is_met_by(a)
  claim standard.is_met_by(b)

  prove every spot in b { standard.is_fair(b, spot) } by {
    same_own_bytes(standard.requests, a, b, spot.path)
  }

  prove every branch: [u8] { not standard.is_missed(b, branch) } by {
    same_own_bytes(standard.requests, a, b, branch)
  }
}

pub proof fn spot_has_a_request(standard: Standard, spots: [Spot], spot: Spot) {
  require standard.threshold >= 1, standard.is_fair(spots, spot)
  claim any request in standard.requests {
    request.bytes > 0 and is_own(request.path, spots, spot.path)
  }
}

pub proof fn truncated_is_part(requests: [Request], reach: Reach) {
  require are_counts(requests)
  claim 0 <= terms.truncated_bytes(requests, reach) <= all_bytes(requests)
}

pub proof fn total_bears_each_charge(
  after: [Request],
  before: [Request],
  batch: [Request],
  charge: Int,
) {
  require terms.is_added(after, before, batch, charge)
  claim all_bytes(after) == all_bytes(before) + batch.sum(request => request.bytes + charge)
  claim all_bytes(after) == all_bytes(before) + all_bytes(batch) + charge * batch.size

  if batch.size > 0 {
    total_bears_each_charge(after[..after.size - 1], before, batch[..batch.size - 1], charge)
  }
}

pub proof fn branch_bears_each_charge(
  after: [Request],
  before: [Request],
  batch: [Request],
  charge: Int,
  branch: [u8],
) {
  require terms.is_added(after, before, batch, charge)
  claim bytes_under(after, branch)
    == bytes_under(before, branch)
      + bytes_under(batch, branch)
      + charge * requests_under(batch, branch)

  if batch.size > 0 {
    branch_bears_each_charge(
      after[..after.size - 1],
      before,
      batch[..batch.size - 1],
      charge,
      branch,
    )
  }
}
