fn orders_of(strategy: Strategy, maps: Size, computers: Size) -> List<List<MapId>> {
  Orders.new(strategy, maps, computers, 1).by_computer
}

expect orders_of(:same, 3, 2) == [[0, 1, 2], [0, 1, 2]]
expect orders_of(:opposite, 3, 3) == [[0, 1, 2], [2, 1, 0], [0, 1, 2]]
expect orders_of(:staggered, 5, 3) == [[0, 1, 2, 3, 4], [1, 2, 3, 4, 0], [3, 4, 0, 1, 2]]

test "a shuffled order depends on the computer and the seed, and on nothing else" {
  orders = Orders.new(:shuffled, 50, 2, 1).by_computer
  expect orders[0] != orders[1]
  expect orders[0] != Orders.new(:shuffled, 50, 2, 2).by_computer[0]
  expect orders[1] == Orders.new(:shuffled, 50, 7, 1).by_computer[1]
}

test "every order has each map once, even with no maps or more computers than maps" {
  maps: Size = each(0, 1, 2, 7, 100)
  for order in orders_of(each(Strategy.all), maps, each(1, 2, 9)) {
    expect order.sorted() == List.filled_by(maps, map => map)
  }
}

expect [1, 2, 3, 4, 8, 24, 49].map(low => prime_at_least(low)) == [2, 2, 3, 5, 11, 29, 53]

test "on a grid, any two computers overlap in one map for each pair of lines that they've swept" {
  orders = orders_of(:grid, 49, 6)  // The side is 7.
  for a in 0..6 {
    for b in 0..a {
      for lines_of_a in 0..=7 {
        for lines_of_b in 0..=7 {
          shared = orders[a][..7 * lines_of_a].count(map => orders[b][..7 * lines_of_b].has(map))
          expect shared == lines_of_a * lines_of_b
        }
      }
    }
  }
}

test "on a grid, no two computers start with the same map" {
  expect Set.of(orders_of(:grid, 300, 8).map(order => order[0])).size == 8
}
