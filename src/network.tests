import bitset { BitSet }
import ./helpers { faults_of }

fn partition_at(tick: Int, faults: Faults, computers: Size) -> Partition {
  var partition = Partition.new(faults, computers)
  partition.move(faults, from: 0, to: tick)
  partition
}

// Has computer 0 broadcast at tick 10, and returns each (tick, receiver) that follows.
fn deliveries(computers: Size, links: Links, splits: [Str] = []) -> List<(Int, ComputerId)> {
  faults = faults_of(splits: splits)
  var network = Network.new(computers, links, 1), arrived = List<(Int, ComputerId)>()
  report = Report {
    from: 0,
    sent_at: 10,
    finished: BitSet.new(),
    held: BitSet.new(),
    activity: :idle,
  }

  network.broadcast(report, partition_at(10, faults, computers))
  while network.next_arrival() is some(tick) {
    partition = partition_at(tick, faults, computers)
    for envelope in network.deliver(partition, tick) { arrived.push((tick, envelope.to)) }
  }

  arrived
}

expect deliveries(3, Links {}) == [(11, 1), (11, 2)]
expect deliveries(3, Links { loss: 100 }) == []

test "a split stops a message if it's there at either end of the trip" {
  expect deliveries(3, Links {}, [each("1@10-11", "1@11-12")]) == [(11, 2)]
  expect deliveries(3, Links {}, ["1@0-10", "1@12"]) == [(11, 1), (11, 2)]
}

test "about the given share is lost, and the rest takes every delay up to the limit" {
  arrived = deliveries(1001, Links { max_delay: 3, loss: 30 })
  expect 650 <= arrived.size <= 750
  expect Set.of(arrived.map(((tick, _)) => tick)).keys() == [11, 12, 13]
}
