// How peers divide the remaining maps, with no leader and no negotiation.
import bitset { BitSet }
import ./ordering { ComputerId, MapId, Orders }

part shares

// Returns a share for each member. It isn't told who is asking, so every peer that passes the same
// arguments gets the same answer.
pub fn divide(orders: Orders, members: [ComputerId], remaining: [MapId]) -> List<List<MapId>> {
  require members.size > 0 and members.all(member => member < orders.by_computer.size)
  claim result.size == members.size

  // Each remaining map is dealt exactly once, and nothing else is dealt.
  claim every map in 0..orders.maps { times_dealt(result, map) == Int(remaining.has(map)) }
  claim every share in result {
    every map in share { map < orders.maps and remaining.has(map) }
  }

  claim are_disjoint(result)

  // The first member gets a map if there's one to be had that isn't assigned to another member.
  claim if remaining.any(map => map < orders.maps and seat_for(orders, members, map) is none) {
    not result[0].is_empty()
  }

  // Shares differ by at most one.
  claim every a in result {
    every b in result { a.size <= b.size + 1 }
  }

  // If any remaining map is assigned to a member, that member's share begins with such a map.
  claim every map in remaining {
    if seat_for(orders, members, map) is some(seat) {
      result[seat].first() is some(first) and seat_for(orders, members, first) == seat
    }
  }

  // A map that's assigned to a member is in its share, unless there's no room: that share has only
  // maps that are assigned to the member, and the same goes for every share that's larger.
  claim every map in remaining {
    if seat_for(orders, members, map) is some(seat) and not result[seat].has(map) {
      every at, share in result {
        if at == seat or share.size > result[seat].size {
          is_all_assigned(orders, members, at, share)
        }
      }
    }
  }

  var shares = draft(orders, members, remaining)
  spec drafted = shares
  even_out(edit shares)
  proof dealt_once_is_disjoint(shares, orders.maps)

  // A share that has lost an assigned map has shrunk, and only such a share can be the larger one.
  prove every map in remaining {
    if seat_for(orders, members, map) is some(seat) and not shares[seat].has(map) {
      shares[seat].size < drafted[seat].size
    }
  }

  proof only_assigned_maps_overflow(orders, members, drafted, shares)
  shares
}

// The members take turns, and each takes the first map in its own order that's left and isn't
// assigned to another member. So a share stays close to its owner's order, and a group keeps
// whatever distance those orders give it from the groups that it can't reach.
fn draft(orders: Orders, members: [ComputerId], remaining: [MapId]) -> List<List<MapId>> {
  proved require members.size > 0 and members.all(member => member < orders.by_computer.size)
  claim result.size == members.size and are_disjoint(result)
  claim every map in 0..orders.maps { times_dealt(result, map) == Int(remaining.has(map)) }
  claim every share in result {
    every map in share { map < orders.maps and remaining.has(map) }
  }

  claim if remaining.any(map => map < orders.maps and seat_for(orders, members, map) is none) {
    not result[0].is_empty()
  }

  claim has_assigned_first(orders, members, remaining, result)

  // Only assigned maps can put a share more than one ahead of another.
  claim every at, share in result {
    is_all_assigned(orders, members, at, share)
      or every other in result { share.size <= other.size + 1 }
  }

  // A member's assigned maps come first in its order, and nobody else may take them. So they can be
  // dealt at once, and stand for its first turns.
  var left = BitSet.of(remaining)
  var shares = deal_assigned(orders, members, edit left)
  var cursors: List<Size> = List.filled(members.size, 0)
  var seat = 0, rounds = 0
  loop {
    invariant 0 <= seat < members.size and shares.size == members.size and rounds >= 0
    invariant every at, share in shares {
      share.size == rounds + Int(at < seat)
        or share.size > rounds + Int(at < seat) and is_all_assigned(orders, members, at, share)
    }

    invariant every map in 0..orders.maps {
      times_dealt(shares, map) + Int(left.has(map)) == Int(remaining.has(map))
    }

    invariant every share in shares {
      every map in share { map < orders.maps and remaining.has(map) }
    }

    invariant every share in shares {
      every map in share { not left.has(map) }
    }

    invariant are_disjoint(shares) and has_assigned_first(orders, members, remaining, shares)
    invariant if shares[0].is_empty() {
      every map in remaining { left.has(map) or seat_for(orders, members, map) is not none }
    }

    invariant cursors.size == members.size
      and every at, cursor in cursors { none_left(orders.by_computer[members[at]], cursor, left) }

    if shares[seat].size <= rounds {
      map = next_left(orders.by_computer[members[seat]], edit cursors[seat], left)
        else return shares
      left.remove(map)
      shares[seat].push(map)
    }

    seat += 1
    if seat == members.size {
      seat = 0
      rounds += 1
    }
  }
}

// Takes out of `left` the maps that are assigned to each member, and returns them by seat.
fn deal_assigned(orders: Orders, members: [ComputerId], edit left: BitSet) -> List<List<MapId>> {
  claim result.size == members.size
  claim every map: MapId {
    left.has(map) == ((old left).has(map) and seat_for(orders, members, map) is none)
  }

  claim every map in 0..orders.maps {
    times_dealt(result, map) + Int(left.has(map)) == Int((old left).has(map))
  }

  claim every seat, share in result {
    every map in share {
      (old left).has(map) and seat_for(orders, members, map) == seat
    }
  }

  claim every map: MapId {
    if (old left).has(map) and seat_for(orders, members, map) is some(seat) {
      result[seat].has(map)
    }
  }

  var shares = List.filled(members.size, List<MapId>())
  for map, computer in orders.assigned {
    if left.has(map) and members.find(computer) is some(seat) {
      left.remove(map)
      shares[seat].push(map)
    }
  }

  shares
}

// Shares must differ by at most one, even if one member is assigned more than that allows. It gives
// up its last maps, which go last in their new shares too, so it may yet get to them first.
fn even_out(edit shares: List<List<MapId>>) {
  claim every a in shares {
    every b in shares { a.size <= b.size + 1 }
  }

  claim is_evened_from(shares, old shares)
  claim every map: Int { times_dealt(shares, map) == times_dealt(old shares, map) }

  while shares.find_max_by(share => share.size) is some(largest)
      and shares.find_min_by(share => share.size) is some(smallest)
      and shares[largest].size > shares[smallest].size + 1 {
    invariant is_evened_from(shares, old shares)
    invariant every map: Int { times_dealt(shares, map) == times_dealt(old shares, map) }

    map = shares[largest].remove(shares[largest].size - 1)
    shares[smallest].push(map)
  }
}

pub spec fn times_dealt(shares: [List<MapId>], map: Int) -> Int {
  shares.sum(share => share.count(each => each == map))
}

// Moves the cursor to the first map in `order` that's left. No map is ever put back, so the cursor
// never has to go backward.
fn next_left(order: [MapId], edit cursor: Size, left: BitSet) -> MapId? {
  proved require none_left(order, cursor, left)
  claim none_left(order, cursor, left)
  claim if result is some(map) { left.has(map) and order.has(map) } else { cursor >= order.size }

  while cursor < order.size {
    if left.has(order[cursor]) { return order[cursor] }
    cursor += 1
  }

  none
}

spec fn none_left(order: [MapId], cursor: Int, left: BitSet) -> Bool {
  every at, map in order {
    if at < cursor { not left.has(map) }
  }
}
