// Terms and lemmas for the claims about a division. The program calls nothing here.
part of division

// Returns the seat of the member that the map is assigned to, if it's assigned to a member.
pub spec fn seat_for(orders: Orders, members: [ComputerId], map: MapId) -> Int? {
  members.find(try orders.assigned.get(map))
}

spec fn is_all_assigned(orders: Orders, members: [ComputerId], seat: Int, share: [MapId]) -> Bool {
  every map in share { seat_for(orders, members, map) == seat }
}

// No map is in two shares.
pub spec fn are_disjoint(shares: [List<MapId>]) -> Bool {
  every a in 0..shares.size {
    every b in 0..shares.size {
      every map in shares[a] { a == b or not shares[b].has(map) }
    }
  }
}

// Each remaining map that's assigned to a member is in its share, which begins with such a map.
spec fn has_assigned_first(
  orders: Orders,
  members: [ComputerId],
  remaining: [MapId],
  shares: [List<MapId>],
) -> Bool {
  shares.size == members.size and every map in remaining {
    if seat_for(orders, members, map) is some(seat) {
      shares[seat].has(map) and seat_for(orders, members, shares[seat][0]) == seat
    }
  }
}

// Each share has only gained maps or only lost them, at its end. None has gained its way past the
// others, or lost its way below them.
spec fn is_evened_from(shares: [List<MapId>], before: [List<MapId>]) -> Bool {
  shares.size == before.size and every at, share in shares {
    if share.size < before[at].size {
      share.is_prefix_of(before[at])
        and (any other in before { other.size < share.size })
        and every seat, other in shares {
          other.size <= share.size + Int(other.size <= before[seat].size)
        }
    } else {
      before[at].is_prefix_of(share)
        and (share.size == before[at].size
          or every other in shares { share.size <= other.size + 1 })
    }
  }
}

proof fn dealt_once_is_disjoint(shares: [List<MapId>], maps: Size) {
  require every share in shares {
    every map in share { map < maps }
  }

  require every map in 0..maps { times_dealt(shares, map) <= 1 }
  claim are_disjoint(shares)

  prove every a in 0..shares.size {
    every b in 0..a {
      every map in 0..maps { not (shares[a].has(map) and shares[b].has(map)) }
    }
  } by {
    two_shares_deal_twice(shares, a, b, map)
  }
}

proof fn two_shares_deal_twice(shares: [List<MapId>], a: Int, b: Int, map: MapId) {
  require 0 <= b < a < shares.size
  claim if shares[a].has(map) and shares[b].has(map) { times_dealt(shares, map) >= 2 }
}

proof fn only_assigned_maps_overflow(
  orders: Orders,
  members: [ComputerId],
  drafted: [List<MapId>],
  shares: [List<MapId>],
) {
  require is_evened_from(shares, drafted)
  require every at, share in drafted {
    is_all_assigned(orders, members, at, share)
      or every other in drafted { share.size <= other.size + 1 }
  }

  claim every seat, shrunk in shares {
    if shrunk.size < drafted[seat].size {
      every at, share in shares {
        if at == seat or share.size > shrunk.size { is_all_assigned(orders, members, at, share) }
      }
    }
  }
}
