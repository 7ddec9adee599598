import ./ordering { Strategy }

type SmallMap = Int where 0 <= it < 70
type SmallComputer = Int where 0 <= it < 6

fn shares_of(strategy: Strategy, members: [ComputerId], remaining: [MapId]) -> List<List<MapId>> {
  divide(Orders.new(strategy, 8, 4, 1), members, remaining)
}

expect shares_of(:same, [0, 3], [1, 2, 4, 5, 7]) == [[1, 4, 7], [2, 5]]
expect shares_of(:opposite, [0, 3], [1, 2, 4, 5, 7]) == [[1, 2, 4], [7, 5]]
expect shares_of(:staggered, [3], [1, 2, 4, 5, 7]) == [[7, 1, 2, 4, 5]]
expect shares_of(:same, [0, 1, 2], [6]) == [[6], [], []]
expect shares_of(:same, [1, 2], []) == [[], []]

test "matches a draft that searches each order from the top" (
  strategy: Strategy,
  first: SmallComputer,
  others: List<SmallComputer>,
  finished: List<SmallMap>,
) {
  orders = Orders.new(strategy, 70, 6, 1)
  members =
    List.filled_by(6, id => Size(id)).filter(id => id == first or others.any(other => other == id))
  remaining =
    List.filled_by(70, map => Size(map)).filter(map => not finished.any(done => done == map))

  var expected = List.filled(members.size, List<MapId>()), left = copy remaining
  for turn in 0..remaining.size {
    seat = turn % members.size
    pick = orders.by_computer[members[seat]].filter(map => left.has(map))[0]
    expected[seat].push(pick)
    left.retain(map => map != pick)
  }

  expect divide(orders, members, remaining) == expected
}
