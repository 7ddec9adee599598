// The order in which each computer works through the list of maps.
import random

// Maps and computers are both numbered from 0.
pub type MapId = Size
pub type ComputerId = Size

pub type Strategy =
  | same       // Everyone starts at the top of the list.
  | opposite   // Even computers start at the top, and odd ones at the bottom.
  | staggered  // Starting points are spread evenly, and each computer wraps around.
  | shuffled   // Each computer has its own random order.

// Every computer's order. They follow from the job's settings alone, so each computer knows the
// others' orders without asking.
pub type Orders { pub readonly maps: Size, pub readonly by_computer: List<List<MapId>> }
  // No order leaves a map out, so a computer that's left alone can still finish the job.
  claim every order in @by_computer { lists_every_map(order, @maps) }

pub spec fn lists_every_map(order: [MapId], maps: Int) -> Bool {
  order.size == maps
    and (every map in order { map < maps })
    and every map in 0..maps { order.has(map) }
}

pub fn Orders.new(strategy: Strategy, maps: Size, computers: Size, seed: Int) -> Orders {
  claim result.maps == maps and result.by_computer.size == computers

  var by_computer = List<List<MapId>>()
  for computer in 0..computers {
    by_computer.push(order_for(strategy, maps, computer, computers, seed))
  }

  Orders { maps, by_computer }
}

fn order_for(
  strategy: Strategy,
  maps: Size,
  computer: ComputerId,
  computers: Size,
  seed: Int,
) -> List<MapId> {
  require computer < computers
  claim lists_every_map(result, maps)

  var order: List<MapId> = List.filled_by(maps, map => map)
  match strategy {
    :same => {}
    :opposite => if computer % 2 == 1 { order.reverse() }
    :staggered => {
      first = computer * maps / computers
      order.sort_by(map => map < first)  // The sort is stable, so the earlier maps move to the end.
    }
    :shuffled => {
      var rng = random.stream(seed, computer)
      rng.shuffle(edit order)
    }
  }

  order
}
