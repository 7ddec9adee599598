fn orders_of(strategy: Strategy, maps: Size, computers: Size) -> List<List<MapId>> {
  Orders.new(strategy, maps, computers, 1).by_computer
}

expect orders_of(:same, 3, 2) == [[0, 1, 2], [0, 1, 2]]
expect orders_of(:opposite, 3, 3) == [[0, 1, 2], [2, 1, 0], [0, 1, 2]]
expect orders_of(:staggered, 5, 3) == [[0, 1, 2, 3, 4], [1, 2, 3, 4, 0], [3, 4, 0, 1, 2]]

test "a shuffled order depends on the computer and the seed, and on nothing else" {
  orders = Orders.new(:shuffled, 50, 2, 1).by_computer
  expect orders[0] != orders[1]
  expect orders[0] != Orders.new(:shuffled, 50, 2, 2).by_computer[0]
  expect orders[1] == Orders.new(:shuffled, 50, 7, 1).by_computer[1]
}

test "no two computers share a shuffled order" {
  expect Set.of(orders_of(:shuffled, 50, 40)).size == 40
}

test "the plain orders are as described, for an office of any size" (maps: u8, others: u8) {
  computers = 1 + Int(others) % 40
  list: List<MapId> = List.filled_by(maps, map => map)
  expect orders_of(:same, maps, computers) == List.filled(computers, list)
  for id, order in orders_of(:opposite, maps, computers) {
    expect order == if id % 2 == 0 { list } else { list.reversed() }
  }

  for id, order in orders_of(:staggered, maps, computers) {
    first = id * maps / computers
    expect order == list[first..] + list[..first]
  }
}

test "every order has each map once, even with no maps or more computers than maps" {
  maps: Size = each(0, 1, 2, 7, 100)
  for order in orders_of(each(Strategy.all), maps, each(1, 2, 9)) {
    expect order.sorted() == List.filled_by(maps, map => map)
  }
}

test side_of_square {
  0    => 3
  24   => 3
  25   => 5
  120  => 7
  300  => 17
  2500 => 47
}

test "on a grid, any two computers overlap in one map for each pair of lines that they've swept" {
  orders = orders_of(:grid, 49, 6)  // The side is 7.
  for a in 0..6 {
    for b in 0..a {
      for lines_of_a in 0..=7 {
        for lines_of_b in 0..=7 {
          shared = orders[a][..7 * lines_of_a].count(map => orders[b][..7 * lines_of_b].has(map))
          expect shared == lines_of_a * lines_of_b
        }
      }
    }
  }
}

test "a larger grid overlaps as little, and a longer list is dealt over it in layers" {
  (computers, side) = each((3, 3), (7, 7), (13, 13), (14, 17))
  layers = if side <= 7 { each(1, 2) } else { 1 }  // Any more maps would get a larger square.
  orders = orders_of(:grid, layers * side * side, computers)
  for a in 0..computers {
    two_lines = Set.of(orders[a][..2 * side * layers])
    for b in 0..a {
      expect orders[b][..side * layers].count(map => two_lines.has(map)) == 2 * layers
    }

    // The maps in one cell come together.
    expect orders[a].chunks(layers)
      .all(cell => cell.all(map => (map - cell[0]) % (side * side) == 0))
  }
}

test "on a grid, no two computers start with the same map" {
  expect Set.of(orders_of(:grid, 300, 8).map(order => order[0])).size == 8
}

test "on a grid, no two of 50 computers share half of their first 75 maps" {
  starts = orders_of(:grid, 300, 50).map(order => Set.of(order[..75]))
  for a in 0..50 {
    for b in 0..a { expect 2 * starts[a].intersection(starts[b]).size < 75 }
  }
}

// Returns how far two orders ever get above the overlap that random ones would have on average,
// which is done * done / maps when each computer has done that many.
fn excess_overlap(first: [MapId], second: [MapId]) -> Int {
  var visits = List.filled(first.size, 0), shared = 0, excess = 0
  for done in 1..=first.size {
    for map in [first[done - 1], second[done - 1]] {
      visits[map] += 1
      if visits[map] == 2 { shared += 1 }
    }

    excess = max(excess, shared - done * done / first.size)
  }

  excess
}

expect excess_overlap([0, 1, 2, 3], [0, 1, 2, 3]) == 1
expect excess_overlap([0, 1, 2, 3], [3, 2, 1, 0]) == 0

// The overlap of random orders has a standard deviation of at most a quarter of the square root of
// the maps, so chance alone doesn't reach this limit.
fn expect_no_unlucky_pair(maps: Size, computers: Size, seed: Int) {
  orders = Orders.new(:grid, maps, computers, seed).by_computer
  for a in 0..computers {
    for b in 0..a {
      expect excess_overlap(orders[a], orders[b]) <= 2 * maps.isqrt()
    }
  }
}

type ManyMaps = Int where 0 <= it <= 1000
type ManyComputers = Int where 1 <= it <= 60

test "on a grid of any size, no pair ever overlaps much more than random orders do" (
  maps: ManyMaps,
  computers: ManyComputers,
  seed: Int,
) {
  expect_no_unlucky_pair(maps, computers, seed)
}

test "the grid has no unlucky pair in a small office or a crowded one" {
  expect_no_unlucky_pair(each(120, 300, 900), each(2, 3, 8, 50), 1)
}

test "each team on a crowded grid has a square of its own, and overlaps as little on it" {
  orders = orders_of(:grid, 25, 15)  // The side is 5.
  expect Set.of(orders).size == 15
  for team in orders.chunks(5) {
    for a in 0..5 {
      for b in 0..a {
        expect team[a][..10].count(map => team[b][..15].has(map)) == 2 * 3
      }
    }
  }
}
