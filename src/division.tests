import ./assignments { by_map }
import ./helpers { Wish, assignments_from, assignments_of }
import ./ordering { Strategy }

type SmallMap = Int where 0 <= it < 70
type SmallComputer = Int where 0 <= it < 6

fn shares_of(strategy: Strategy, members: [ComputerId], remaining: [MapId]) -> List<List<MapId>> {
  divide(Orders.new(strategy, 8, 4, 1), members, remaining)
}

expect shares_of(:same, [0, 3], [1, 2, 4, 5, 7]) == [[1, 4, 7], [2, 5]]
expect shares_of(:opposite, [0, 3], [1, 2, 4, 5, 7]) == [[1, 2, 4], [7, 5]]
expect shares_of(:staggered, [3], [1, 2, 4, 5, 7]) == [[7, 1, 2, 4, 5]]
expect shares_of(:same, [0, 1, 2], [6]) == [[6], [], []]
expect shares_of(:same, [1, 2], []) == [[], []]

test "matches a draft that searches each order from the top" (
  strategy: Strategy,
  first: SmallComputer,
  others: List<SmallComputer>,
  finished: List<SmallMap>,
) {
  orders = Orders.new(strategy, 70, 6, 1)
  members =
    List.filled_by(6, id => Size(id)).filter(id => id == first or others.any(other => other == id))
  remaining =
    List.filled_by(70, map => Size(map)).filter(map => not finished.any(done => done == map))

  var expected = List.filled(members.size, List<MapId>()), left = copy remaining
  for turn in 0..remaining.size {
    seat = turn % members.size
    pick = orders.by_computer[members[seat]].filter(map => left.has(map))[0]
    expected[seat].push(pick)
    left.retain(map => map != pick)
  }

  expect divide(orders, members, remaining) == expected
}

fn shares_with(assignments: [Str], members: [ComputerId], remaining: [MapId]) -> List<List<MapId>> {
  divide(Orders.new(:same, 8, 4, 1, by_map(assignments_of(assignments))), members, remaining)
}

test "a member's share begins with its assigned maps, as they were written" {
  expect shares_with(["1:4,0"], [0, 1], [0, 1, 2, 3, 4, 5]) == [[1, 2, 3], [4, 0, 5]]
  expect shares_with(["1:4", "0:5", "1:7,0"], [0, 1], [0, 1, 2, 4, 5]) == [[5, 1, 2], [4, 0]]
}

test "a member that finds nothing to take misses its turn" {
  expect shares_with(["2:0"], [0, 1, 2], [0, 1]) == [[1], [], [0]]
  expect shares_with(["1:0,1"], [0, 1], [0, 1, 2]) == [[2], [0, 1]]
}

test "a map whose computer isn't a member is like any other" {
  expect shares_with(["2:3,0"], [0, 1], [0, 1, 2, 3]) == [[0, 2], [1, 3]]
}

test "a member that's assigned more than an even share gives up its last maps" {
  expect shares_with(["1:3,2"], [0, 1], [2, 3]) == [[2], [3]]
  expect shares_with(["1:0,1,2,3"], [0, 1], [0, 1, 2, 3, 4, 5]) == [[4, 5, 3], [0, 1, 2]]
  expect shares_with(["2:0,1,2,3,4"], [0, 1, 2], [0, 1, 2, 3, 4]) == [[4, 2], [3], [0, 1]]
  expect shares_with(["1:0,1", "2:2,3"], [0, 1, 2], [0, 1, 2, 3]) == [[1], [0], [2, 3]]
}

type TinyJob = Int where 1 <= it <= 16

test "shares are even, and keep as many assigned maps as any even shares could" (
  strategy: Strategy,
  maps: TinyJob,
  last: SmallComputer,
  wishes: List<Wish>,
) {
  assigned = by_map(assignments_from(wishes, maps, 6))
  members = List.filled_by(last + 1, id => Size(id))
  remaining = List.filled_by(maps, map => Size(map))
  shares = divide(Orders.new(strategy, maps, 6, 1, assigned), members, remaining)
  expect shares.flat_map(share => share).sorted() == remaining

  // Every even share has room for `least` maps, and `maps % members.size` of them for one more.
  least = maps / members.size
  var overflows = 0, extras = 0
  for id, share in shares {
    own = assigned.keys().filter(map => assigned[map] == id)
    kept = share.count(map => own.has(map))
    expect least <= share.size <= least + 1
    expect share[..kept] == own[..kept] and kept >= min(own.size, max(least, 1))
    overflows += Int(own.size > least)
    extras += Int(kept > least)
  }

  expect extras == min(overflows, maps % members.size)
}
