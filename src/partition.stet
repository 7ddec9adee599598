// Who can reach whom in the current tick. Every message asks, so the answer is worked out only when
// a split begins or ends, and then costs the same however the splits were written.
import ./faults { Split }
import ./ordering { ComputerId }

pub type Partition {
  pub readonly splits: List<Split>,
  pub readonly tick: Int,
  sides: List<List<Int>>,    // Each computer's side, by split and then by id.
  lowest: List<ComputerId>,  // The lowest id that each computer can reach, which may be its own.
}
  claim are_sides_of(@sides, @splits, @lowest.size)

  // Two computers are in different parts exactly when a split separates them.
  claim are_parts_of(@lowest, @splits, @tick)

pub spec fn are_apart(splits: [Split], a: ComputerId, b: ComputerId, tick: Int) -> Bool {
  any split in splits { split.separates(a, b, tick) }
}

spec fn are_sides_of(sides: [List<Int>], splits: [Split], computers: Int) -> Bool {
  sides.size == splits.size and every at, split in splits {
    sides[at].size == computers
      and every id in 0..computers { sides[at][id] == split.sides.side_of(id) }
  }
}

spec fn are_parts_of(lowest: [ComputerId], splits: [Split], tick: Int) -> Bool {
  every a in 0..lowest.size {
    every b in 0..lowest.size { (lowest[a] != lowest[b]) == are_apart(splits, a, b, tick) }
  }
}

// Returns the partition of tick 0.
pub fn Partition.new(splits: [Split], computers: Size) -> Partition {
  claim result.splits == splits and result.tick == 0

  sides = splits.map(split => List.filled_by(computers, id => split.sides.side_of(id)))
  Partition { splits, tick: 0, lowest: lowest_in_reach(splits, sides, computers, 0), sides }
}

pub fn Partition.move_to(edit self, tick: Int) {
  claim @splits == old @splits and @tick == tick

  if @splits.any(split => split.span.has(tick) != split.span.has(@tick)) {
    @lowest = lowest_in_reach(@splits, @sides, @lowest.size, tick)
  }

  @tick = tick
}

pub fn Partition.separates(self, a: ComputerId, b: ComputerId) -> Bool {
  claim result == are_apart(@splits, a, b, @tick)

  @lowest[a] != @lowest[b]
}

fn lowest_in_reach(
  splits: [Split],
  sides: [List<Int>],
  computers: Size,
  tick: Int,
) -> List<ComputerId> {
  proved require are_sides_of(sides, splits, computers)
  claim result.size == computers and are_parts_of(result, splits, tick)

  in_force = List.filled_by(splits.size, at => at).filter(at => splits[at].span.has(tick))
  var lowest = List<ComputerId>()
  for id in 0..computers {
    invariant lowest.size == id
      and every done in 0..id { is_lowest_in_reach(lowest[done], splits, done, tick) }

    var other = 0
    while in_force.any(at => sides[at][other] != sides[at][id]) {
      invariant other <= id and every lower in 0..other { are_apart(splits, lower, id, tick) }

      other += 1
    }

    lowest.push(other)
  }

  lowest
}

spec fn is_lowest_in_reach(lowest: Int, splits: [Split], id: ComputerId, tick: Int) -> Bool {
  0 <= lowest <= id
    and not are_apart(splits, lowest, id, tick)
    and every lower in 0..lowest { are_apart(splits, lower, id, tick) }
}
