// A simulated network, which delays, reorders and loses reports, but never alters one.
import bitset { BitSet }
import random
import sorted { SortedMap }
import ./computer { Report }
import ./faults { Faults }
import ./map_sets { is_subset }
import ./ordering { ComputerId }
import ./partition { Partition }
import ./seeds

pub type Delay = Int where 1 <= it <= 1 << 56  // Any Tick but 0.
pub type Percent = Int where 0 <= it <= 100

// Each message takes from 1 to `max_delay` ticks, unless it's lost.
pub data Links { max_delay: Delay = 1, loss: Percent = 0 }

pub data Envelope { to: ComputerId, report: Frozen<Report> }

pub type Network {
  computers: Size,
  links: Links,
  rng: random.Rng,
  // By the tick of arrival.
  pub readonly in_flight: SortedMap<Int, List<Envelope>> = SortedMap.new(),
}
  claim @in_flight.is_valid()

// Every completion record that's on its way is of one of these maps.
pub spec fn Network.carries_only(self, maps: BitSet) -> Bool {
  every batch in @in_flight.entries() {
    every envelope in batch.value { is_subset(envelope.report.finished, maps) }
  }
}

pub spec fn Network.due_at(self, tick: Int) -> [Envelope] { @in_flight.get(tick) else [] }

// No message is due before this tick.
pub spec fn Network.is_clear_before(self, tick: Int) -> Bool {
  every batch in @in_flight.entries() { batch.key >= tick }
}

pub fn Network.new(computers: Size, links: Links, seed: Int) -> Network {
  Network { computers, links, rng: seeds.generator(seed, :network) }
}

// Sends a report to each other computer that isn't cut off from its sender. It leaves in the tick
// that it bears.
pub fn Network.broadcast(edit self, take report: Report, partition: Partition) {
  claim every maps: BitSet {
    if (old self).carries_only(maps) and is_subset((old report).finished, maps) {
      @carries_only(maps)
    }
  }

  spec next = (old report).sent_at + 1
  claim if (old self).is_clear_before(next) { @is_clear_before(next) }

  sent = Frozen.of(report)
  for to in 0..@computers {
    if to == sent.from or partition.separates(sent.from, to) { continue }
    if @rng.below(100) < @links.loss { continue }
    arrival = sent.sent_at + 1 + @rng.below(@links.max_delay)
    @in_flight.get_or_insert(arrival, []).push(Envelope { to, report: sent })
  }
}

// Removes and returns the messages that arrive in this tick. A split that began while one was on
// its way still stops it.
pub fn Network.deliver(edit self, partition: Partition, now: Int) -> List<Envelope> {
  claim every maps: BitSet {
    if (old self).carries_only(maps) {
      @carries_only(maps) and every envelope in result { is_subset(envelope.report.finished, maps) }
    }
  }

  claim every faults: Faults {
    if partition.matches(faults, now) {
      every envelope in (old self).due_at(now) {
        faults.separates(envelope.report.from, envelope.to, now)
          or any arrived in result { identical(arrived, envelope) }
      }
    }
  }

  claim if (old self).is_clear_before(now) { @is_clear_before(now + 1) }

  var arriving = @in_flight.remove(now) else return []
  arriving.retain(envelope => not partition.separates(envelope.report.from, envelope.to))
  arriving
}

pub fn Network.next_arrival(self) -> Int? {
  claim every tick: Int {
    @is_clear_before(tick) == (result is none or result is some(next) and tick <= next)
  }

  @in_flight.first()?.key
}
