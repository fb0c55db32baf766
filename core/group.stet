// A search divides each district's items into two groups, and ranks each group on its own.

import ./rank { Rank, estimate_of, index_of, rank_of }
import ./root { most_districts }

// A rare group's items have one of the query's rare terms, and a plain group's have none.
pub type Kind = plain | rare

pub data Group { district: Int, kind: Kind }

pub spec fn Group.plain(district: Int) -> Group { Group { district, kind: :plain } }

pub spec fn Group.rare(district: Int) -> Group { Group { district, kind: :rare } }

pub inline fn Group.rank(self, estimate: F32, squared_distance: F32) -> Rank {
  claim if 0 <= @district <= most_districts {
    group_in(result) == self and if estimate >= 0.0 { identical(estimate_of(result), estimate) }
  }

  rank_of(estimate, squared_distance, 2 * @district + Int(@kind is :rare))
}

pub inline fn group_in(rank: Rank) -> Group {
  Group { district: index_of(rank) / 2, kind: if index_of(rank) % 2 == 1 { :rare } else { :plain } }
}
