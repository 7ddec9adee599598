// The order in which each computer works through the list of maps.
import random

// Maps and computers are both numbered from 0.
pub type MapId = Size
pub type ComputerId = Size

pub type Strategy =
  | same       // Everyone starts at the top of the list.
  | opposite   // Even computers start at the top, and odd ones at the bottom.
  | staggered  // Starting points are spread evenly, and each computer wraps around.
  | shuffled   // Each computer has its own random order.
  | grid       // The maps fill a square, and each computer sweeps it in its own direction.

// Every computer's order. They follow from the job's settings alone, so each computer knows the
// others' orders without asking. An order begins with the maps that `assigned` gives its computer,
// in the order that they're listed there, and the rest follow as `by_computer` has them.
pub type Orders {
  pub readonly maps: Size,
  pub readonly assigned: Map<MapId, ComputerId>,
  pub readonly by_computer: List<List<MapId>>,
}
  claim every map, _ in @assigned { map < @maps }

  // No order leaves a map out, so a computer that's left alone can still finish the job.
  claim every order in @by_computer { lists_every_map(order, @maps) }

pub spec fn lists_every_map(order: [MapId], maps: Int) -> Bool {
  order.size == maps
    and (every map in order { map < maps })
    and every map in 0..maps { order.has(map) }
}

pub fn Orders.new(
  strategy: Strategy,
  maps: Size,
  computers: Size,
  seed: Int,
  assigned: Map<MapId, ComputerId> = Map(),
) -> Orders {
  require assigned.all((map, _) => map < maps)
  claim result.maps == maps and result.by_computer.size == computers
  claim identical(result.assigned, assigned)

  var by_computer = List<List<MapId>>()
  for computer in 0..computers {
    by_computer.push(order_for(strategy, maps, computer, computers, seed))
  }

  Orders { maps, assigned, by_computer }
}

fn order_for(
  strategy: Strategy,
  maps: Size,
  computer: ComputerId,
  computers: Size,
  seed: Int,
) -> List<MapId> {
  require computer < computers
  claim lists_every_map(result, maps)

  var order: List<MapId> = List.filled_by(maps, map => map)
  match strategy {
    :same => {}
    :opposite => if computer % 2 == 1 { order.reverse() }
    :staggered => {
      first = computer * maps / computers
      order.sort_by(map => map < first)  // The sort is stable, so the earlier maps move to the end.
    }
    :shuffled => {
      var rng = random.stream(seed, computer)
      rng.shuffle(edit order)
    }
    :grid => {
      // A square has only `side` slopes, so each further team of that many computers deals the
      // maps onto it in a random way of its own, drawn from the stream of its first computer.
      side = side_of_square(maps)
      slope = computer % side
      var dealt_at = copy order
      if computer >= side {
        var rng = random.stream(seed, computer - slope)
        rng.shuffle(edit dealt_at)
      }

      order.sort_by(map => place_in_sweep(dealt_at[map], slope, side))
    }
  }

  order
}

// The maps are dealt, row by row and in layers, onto a square whose edges wrap around. For the one
// that's dealt at this position, returns which of the parallel lines of this slope it's on, and how
// far along it. The side is prime, so two lines of different slopes cross in exactly one cell. That
// leaves no unlucky pair of computers, as staggered's neighbors are: when any two have swept a and
// b lines, they've overlapped in just a * b cells.
fn place_in_sweep(position: Size, slope: Int, side: Int) -> (Int, Int) {
  x = position % side
  y = position / side % side

  // The offsets keep the first lines from all crossing in one cell, and from starting where they
  // cross.
  ((y - slope * x - slope * slope).floor_mod(side), (x + 2 * slope) % side)
}

// Returns the side of the largest prime square that the maps fill, so that each cell has about the
// same few maps. It's at least 3, since the offsets of a sweep need an odd side.
fn side_of_square(maps: Size) -> Int {
  var side = max(maps.isqrt(), 3)
  while not is_prime(side) { side -= 1 }
  side
}

fn is_prime(number: Int) -> Bool {
  for divisor in 2..=number.isqrt() {
    if number % divisor == 0 { return false }
  }

  number >= 2
}
