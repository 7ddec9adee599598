// How peers divide the remaining maps, with no leader and no negotiation.
import bitset { BitSet }
import ./ordering { ComputerId, MapId, Orders }

// Returns a share for each member. It isn't told who is asking, so every peer that passes the same
// arguments gets the same answer.
pub fn divide(orders: Orders, members: [ComputerId], remaining: [MapId]) -> List<List<MapId>> {
  require members.size > 0 and members.all(member => member < orders.by_computer.size)
  claim result.size == members.size

  // Each remaining map is dealt exactly once, and nothing else is dealt.
  claim every map in 0..orders.maps { times_dealt(result, map) == Int(remaining.has(map)) }
  claim every share in result {
    every map in share { map < orders.maps and remaining.has(map) }
  }

  // No map is in two shares.
  claim every a in 0..result.size {
    every b in 0..result.size {
      every map in result[a] { a == b or not result[b].has(map) }
    }
  }

  // The first member gets a map if there's one to be had that isn't assigned to another member.
  claim if remaining.any(map => map < orders.maps and not is_reserved(orders, members, map)) {
    not result[0].is_empty()
  }

  // Shares differ by at most one.
  claim every a in result {
    every b in result { a.size <= b.size + 1 }
  }

  var shares = draft(orders, members, remaining)
  even_out(edit shares)
  shares
}

// The map is assigned to one of these members.
pub spec fn is_reserved(orders: Orders, members: [ComputerId], map: MapId) -> Bool {
  orders.assigned.get(map) is some(computer) and members.has(computer)
}

// The members take turns, and each takes the first map in its own order that's left and isn't
// assigned to another member. So a share stays close to its owner's order, and a group keeps
// whatever distance those orders give it from the groups that it can't reach.
fn draft(orders: Orders, members: [ComputerId], remaining: [MapId]) -> List<List<MapId>> {
  // A member's assigned maps come first in its order, and nobody else may take them. So they can be
  // dealt at once, and stand for its first turns.
  var shares = List.filled(members.size, List<MapId>()), left = BitSet.of(remaining)
  for map, computer in orders.assigned {
    if left.has(map) and members.find(computer) is some(seat) {
      left.remove(map)
      shares[seat].push(map)
    }
  }

  var cursors: List<Size> = List.filled(members.size, 0)
  var seat = 0, rounds = 0
  loop {
    invariant 0 <= seat < members.size and shares.size == members.size
    invariant every map in 0..orders.maps {
      times_dealt(shares, map) + Int(left.has(map)) == Int(remaining.has(map))
    }

    invariant every share in shares {
      every map in share { map < orders.maps and remaining.has(map) }
    }

    invariant every share in shares {
      every map in share { not left.has(map) }
    }

    invariant every a in 0..shares.size {
      every b in 0..shares.size {
        every map in shares[a] { a == b or not shares[b].has(map) }
      }
    }

    invariant cursors.size == members.size
      and every at, cursor in cursors { none_left(orders.by_computer[members[at]], cursor, left) }

    if shares[seat].size <= rounds {
      map = next_left(orders.by_computer[members[seat]], edit cursors[seat], left)
        else return shares
      left.remove(map)
      shares[seat].push(map)
    }

    seat += 1
    if seat == members.size {
      seat = 0
      rounds += 1
    }
  }
}

// Shares must differ by at most one, even if one member is assigned more than that allows. It gives
// up its last maps, which go last in their new shares too, so it may yet get to them first.
fn even_out(edit shares: List<List<MapId>>) {
  while shares.find_max_by(share => share.size) is some(largest)
      and shares.find_min_by(share => share.size) is some(smallest)
      and shares[largest].size > shares[smallest].size + 1 {
    map = shares[largest].remove(shares[largest].size - 1)
    shares[smallest].push(map)
  }
}

pub spec fn times_dealt(shares: [List<MapId>], map: Int) -> Int {
  shares.sum(share => share.count(each => each == map))
}

// Moves the cursor to the first map in `order` that's left. No map is ever put back, so the cursor
// never has to go backward.
fn next_left(order: [MapId], edit cursor: Size, left: BitSet) -> MapId? {
  proved require none_left(order, cursor, left)
  claim none_left(order, cursor, left)
  claim if result is some(map) { left.has(map) and order.has(map) } else { cursor >= order.size }

  while cursor < order.size {
    if left.has(order[cursor]) { return order[cursor] }
    cursor += 1
  }

  none
}

spec fn none_left(order: [MapId], cursor: Int, left: BitSet) -> Bool {
  every at, map in order {
    if at < cursor { not left.has(map) }
  }
}
