// Who can reach whom in one tick. Every message asks, so the answer is worked out only when a split
// begins or ends, and then costs the same however the splits were written.
import ./faults { Faults }
import ./ordering { ComputerId }

// It keeps neither the faults nor the tick. Its owner has those, and claims that it `matches` them.
pub type Partition {
  sides: List<List<Int>>,    // Each computer's side, by split and then by id.
  lowest: List<ComputerId>,  // The lowest id that each computer can reach, which may be its own.
}

// Two computers are in different parts exactly when a split separates them in this tick.
pub spec fn Partition.matches(self, faults: Faults, tick: Int) -> Bool {
  are_sides_of(@sides, faults, @lowest.size) and are_parts_of(@lowest, faults, tick)
}

spec fn are_sides_of(sides: [List<Int>], faults: Faults, computers: Int) -> Bool {
  sides.size == faults.splits.size and every at, split in faults.splits {
    sides[at].size == computers
      and every id in 0..computers { sides[at][id] == split.sides.side_of(id) }
  }
}

spec fn are_parts_of(lowest: [ComputerId], faults: Faults, tick: Int) -> Bool {
  every a in 0..lowest.size {
    every b in 0..lowest.size { (lowest[a] != lowest[b]) == faults.separates(a, b, tick) }
  }
}

// Returns the partition of tick 0.
pub fn Partition.new(faults: Faults, computers: Size) -> Partition {
  claim result.matches(faults, 0)

  sides = faults.splits.map(split => List.filled_by(computers, id => split.sides.side_of(id)))
  Partition { lowest: lowest_in_reach(faults, sides, computers, 0), sides }
}

// Turns the partition of one tick into that of another.
pub fn Partition.move(edit self, faults: Faults, from: Int, to: Int) {
  proved require @matches(faults, from)
  claim @matches(faults, to)

  if faults.splits.any(split => split.span.has(from) != split.span.has(to)) {
    @lowest = lowest_in_reach(faults, @sides, @lowest.size, to)
  }
}

pub fn Partition.separates(self, a: ComputerId, b: ComputerId) -> Bool {
  claim every faults: Faults {
    every tick: Int {
      if @matches(faults, tick) { result == faults.separates(a, b, tick) }
    }
  }

  @lowest[a] != @lowest[b]
}

fn lowest_in_reach(
  faults: Faults,
  sides: [List<Int>],
  computers: Size,
  tick: Int,
) -> List<ComputerId> {
  proved require are_sides_of(sides, faults, computers)
  claim result.size == computers and are_parts_of(result, faults, tick)

  splits = faults.splits
  in_force = List.filled_by(splits.size, at => at).filter(at => splits[at].span.has(tick))
  var lowest = List<ComputerId>()
  for id in 0..computers {
    invariant lowest.size == id
      and every done in 0..id { is_lowest_in_reach(lowest[done], faults, done, tick) }

    var other = 0
    while in_force.any(at => sides[at][other] != sides[at][id]) {
      invariant other <= id and every lower in 0..other { faults.separates(lower, id, tick) }

      other += 1
    }

    lowest.push(other)
  }

  prove every a in 0..computers {
    every b in 0..computers { (lowest[a] != lowest[b]) == faults.separates(a, b, tick) }
  } by {
    lowest_tells_parts_apart(faults, tick, a, lowest[a], b, lowest[b])
  }

  lowest
}

spec fn is_lowest_in_reach(lowest: Int, faults: Faults, id: ComputerId, tick: Int) -> Bool {
  0 <= lowest <= id
    and not faults.separates(lowest, id, tick)
    and every lower in 0..lowest { faults.separates(lower, id, tick) }
}

// Two computers that reach each other reach the same others, and so the same lowest one.
proof fn lowest_tells_parts_apart(
  faults: Faults,
  tick: Int,
  a: ComputerId,
  lowest_of_a: ComputerId,
  b: ComputerId,
  lowest_of_b: ComputerId,
) {
  require is_lowest_in_reach(lowest_of_a, faults, a, tick)
  require is_lowest_in_reach(lowest_of_b, faults, b, tick)
  claim (lowest_of_a != lowest_of_b) == faults.separates(a, b, tick)
}
