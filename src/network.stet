// A simulated network, which delays, reorders and loses reports, but never alters one.
import random
import ./computer { Report }
import ./faults { Faults }
import ./ordering { ComputerId }
import ./seeds

pub type Delay = Int where 1 <= it <= 1 << 56  // Any Tick but 0.
pub type Percent = Int where 0 <= it <= 100

// Each message takes from 1 to `max_delay` ticks, unless it's lost.
pub data Links { max_delay: Delay = 1, loss: Percent = 0 }

pub data Envelope { to: ComputerId, report: Frozen<Report> }

pub type Network {
  computers: Size,
  links: Links,
  rng: random.Rng,
  in_flight: Map<Int, List<Envelope>> = Map(),  // By the tick of arrival.
}

pub fn Network.new(computers: Size, links: Links, seed: Int) -> Network {
  Network { computers, links, rng: seeds.generator(seed, :network) }
}

// Sends a report to each other computer that isn't cut off from its sender.
pub fn Network.broadcast(edit self, take report: Report, faults: Faults, now: Int) {
  sent = Frozen.of(report)
  for to in 0..@computers {
    if to == sent.from or faults.separates(sent.from, to, now) { continue }
    if @rng.below(100) < @links.loss { continue }
    arrival = now + 1 + @rng.below(@links.max_delay)
    @in_flight.get_or_insert(arrival, []).push(Envelope { to, report: sent })
  }
}

// Removes and returns the messages that arrive in this tick. A split that began while one was on
// its way still stops it.
pub fn Network.deliver(edit self, faults: Faults, now: Int) -> List<Envelope> {
  var arriving = @in_flight.swap_remove(now) else return []
  arriving.retain(envelope => not faults.separates(envelope.report.from, envelope.to, now))
  arriving
}

pub fn Network.next_arrival(self) -> Int? { @in_flight.keys().min() }
