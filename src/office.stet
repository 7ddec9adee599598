// Drives the computers through a scenario, a tick at a time, and logs what they do. The office
// stands for the physical world: it renders, saves, crashes and carries messages, and it makes no
// decision for any computer.
import bitset { BitSet }
import ./assignments { Assignment, by_map }
import ./computer { Activity, Computer, Pick }
import ./faults { Faults, Sides }
import ./map_sets { is_subset }
import ./network { Envelope, Links, Network }
import ./ordering { ComputerId, MapId, Orders, Strategy }
import ./partition { Partition }
import ./seeds

const min_render_ticks = 5
const max_render_ticks = 15

pub data Scenario {
  maps: Size,
  computers: Size,
  faults: Faults = Faults {},
  links: Links = Links {},
  seed: Int = 1,
  drive: ComputerId? = none,  // Who the shared drive sits beside, if there is one.
  assignments: List<Assignment> = [],
}

// What becomes of a render, whether or not its map was held for a while.
pub type Outcome =
  | saved        // It's the map's first saved result.
  | saved_again  // Another computer had saved the map already.
  | dropped      // The computer heard that the map was finished before it could save it.
  | lost         // The computer crashed.

pub type Action =
  | started(Pick)
  | held(MapId)  // The render is complete, but the drive is out of reach.
  | ended(map: MapId, ticks: Int, outcome: Outcome)
  | crashed
  | restarted
  | stopped

pub data Event { tick: Int, computer: ComputerId, action: Action }

type Desk { computer: Computer, is_down: Bool = false, started_at: Int = 0 }

type Office {
  maps: Size,
  faults: Faults,
  partition: Partition,
  drive: ComputerId?,
  render_ticks: List<Int>,  // By map.
  desks: List<Desk>,
  network: Network,
  saved: BitSet = BitSet.new(),  // The maps that really have a result, which no computer can see.
  events: List<Event> = [],
  now: Int = 0,
}
  claim every desk in @desks { desk.computer.orders.maps == @maps }
  claim @partition.matches(@faults, @now)
  claim every method {
    @faults == old @faults and @drive == old @drive and @render_ticks == old @render_ticks
  }

  // Each computer has its own id and the same orders, which peers need if they're to divide alike.
  claim every id, desk in @desks {
    desk.computer.id == id and identical(desk.computer.orders, @desks[0].computer.orders)
  }

  // Every completion record is true, whether a computer holds it or it's still on its way.
  claim every desk in @desks { is_subset(desk.computer.finished, @saved) }
  claim @network.carries_only(@saved)

  // The clock never passes a message that's on its way.
  claim @network.is_clear_before(@now)

  // The log shows each save, and shows no stop until it has shown a save of every map.
  claim every map: Int {
    if @saved.has(map) { shows_save(@events, map) }
  }
  claim nobody_stops_early(@events, @maps)

  // So a map has no record, and doesn't count as finished, until it has got to the drive.
  claim saves_only_in_reach(@events, @faults, @drive)

spec fn shows_save(events: [Event], map: Int) -> Bool {
  any event in events { event.action is :ended(ended, _, :saved) and ended == map }
}

spec fn nobody_stops_early(events: [Event], maps: Int) -> Bool {
  every at, event in events {
    if event.action is :stopped {
      every map in 0..maps { shows_save(events[..at], map) }
    }
  }
}

// The computer is up, and no split separates it from the drive, if there is one.
spec fn is_in_reach(faults: Faults, drive: ComputerId?, id: ComputerId, tick: Int) -> Bool {
  not faults.is_down(id, tick)
    and if drive is some(beside) { not faults.separates(id, beside, tick) }
}

spec fn saves_only_in_reach(events: [Event], faults: Faults, drive: ComputerId?) -> Bool {
  every event in events {
    if event.action is :ended(_, _, :saved | :saved_again) {
      is_in_reach(faults, drive, event.computer, event.tick)
    }
  }
}

// Runs until each computer has stopped or is in a crash that has no end.
pub fn run(scenario: Scenario, strategy: Strategy) -> List<Event> {
  claim nobody_stops_early(result, scenario.maps)
  claim saves_only_in_reach(result, scenario.faults, scenario.drive)
  claim before Office.new(given, chosen) { identical(given, scenario) and chosen == strategy }

  // However long the splits are to write, no tick searches through them.
  claim never uses Sides.side_of except [Partition.new]

  var office = Office.new(scenario, strategy)
  loop {
    is_quiet = office.step()
    if office.is_over() { return office.events }
    office.advance_clock(is_quiet)
  }
}

// Returns how long each map takes, which is the same on every computer.
fn render_ticks_of(scenario: Scenario) -> List<Int> {
  var rng = seeds.generator(scenario.seed, :render_times)
  List.filled_by(scenario.maps, _ => rng.between(min_render_ticks, max_render_ticks))
}

fn Office.new(scenario: Scenario, strategy: Strategy) -> Office {
  claim result.maps == scenario.maps and result.desks.size == scenario.computers

  // The comparison is fair: the strategy decides the orders, and nothing else.
  claim result.faults == scenario.faults and result.render_ticks == render_ticks_of(scenario)
  claim result.drive == scenario.drive
  claim identical(result.network, Network.new(scenario.computers, scenario.links, scenario.seed))
  claim every desk in result.desks {
    desk.computer.orders.by_computer
        == Orders.new(strategy, scenario.maps, scenario.computers, scenario.seed).by_computer
      and identical(desk.computer.orders.assigned, by_map(scenario.assignments))
  }

  assigned = by_map(scenario.assignments)
  orders =
    Frozen.of(Orders.new(strategy, scenario.maps, scenario.computers, scenario.seed, assigned))
  Office {
    maps: scenario.maps,
    faults: scenario.faults,
    partition: Partition.new(scenario.faults, scenario.computers),
    drive: scenario.drive,
    render_ticks: render_ticks_of(scenario),
    desks: List.filled_by(scenario.computers, id => Desk { computer: Computer.new(id, orders) }),
    network: Network.new(scenario.computers, scenario.links, scenario.seed),
  }
}

fn Office.is_over(self) -> Bool {
  @desks.all(desk => {
    desk.computer.activity is :stopped or @faults.is_in_endless_crash(desk.computer.id, @now)
  })
}

// Plays one tick, and returns true if it was quiet: all that are up have stopped, and sent nothing.
fn Office.step(edit self) -> Bool {
  claim @network.is_clear_before(@now + 1)

  // Ticks are never skipped while a computer is working, even if it's silent.
  claim if result {
    every desk in @desks { desk.is_down or desk.computer.activity is :stopped }
  }

  // No computer loses a record, and one that's down gains none.
  claim @keeps_records_of(old self)

  // A computer has the records of every message that reached it in this tick, and starts none of
  // those maps.
  claim @has_taken_in((old @network).due_at(@now))
  claim @starts_nothing_finished((old @events).size)

  // Each report bears the tick in which it's sent.
  claim before Network.broadcast(_, report, _) { report.sent_at == old @now }

  @apply_crashes_and_restarts()
  @deliver_reports()
  has_sent = @take_turns()
  not has_sent and not @is_anybody_working()
}

// A silent computer works without sending anything.
fn Office.is_anybody_working(self) -> Bool {
  @desks.any(desk => not desk.is_down and desk.computer.activity is not :stopped)
}

fn Office.apply_crashes_and_restarts(edit self) {
  claim @knows_who_is_down() and @keeps_records_of(old self) and @starts_nothing_since(old @events)

  for id in 0..@desks.size {
    is_down = @faults.is_down(id, @now)
    if is_down == @desks[id].is_down { continue }
    if is_down { @crash(id) } else { @restart(id) }
  }
}

fn Office.crash(edit self, id: ComputerId) {
  @desks[id].is_down = true
  @log(id, :crashed)
  @log_waste(id, @lost_in_crash(id), @desks[id].computer.activity, :lost)
  @desks[id].computer.crash()
}

// Returns the maps whose work is lost if the computer crashes now, in order.
fn Office.lost_in_crash(self, id: ComputerId) -> List<MapId> {
  computer = @desks[id].computer

  // Held maps are on its disk, so they're lost only if it will never be back to save them. Finding
  // that out searches the crashes, which is needless if it holds nothing.
  if not computer.held.is_empty() and @faults.never_restarts(id, @now) { return computer.unsaved() }

  // A render in progress is only in memory, so any crash loses it.
  if computer.activity is :rendering(map) { [map] } else { [] }
}

fn Office.restart(edit self, id: ComputerId) {
  @desks[id].is_down = false
  @log(id, :restarted)
  @desks[id].computer.restart()
}

fn Office.deliver_reports(edit self) {
  proved require @knows_who_is_down()
  claim @knows_who_is_down() and @keeps_records_of(old self) and @starts_nothing_since(old @events)
  claim @has_taken_in((old @network).due_at(@now)) and @network.is_clear_before(@now + 1)

  arriving = @network.deliver(@partition, @now)
  for at, envelope in arriving {
    invariant @knows_who_is_down() and @has_taken_in(arriving[..at])

    @receive(envelope)
  }
}

fn Office.receive(edit self, envelope: Envelope) {
  proved require is_subset(envelope.report.finished, @saved)

  edit desk = @desks[envelope.to]
  if desk.is_down { return }
  before = desk.computer.activity
  dropped = desk.computer.hear(envelope.report)
  @log_waste(envelope.to, dropped, before, :dropped)
}

// Gives a turn to each computer that's up, in order of id. Returns true if any sent a report.
fn Office.take_turns(edit self) -> Bool {
  proved require @knows_who_is_down() and @network.is_clear_before(@now + 1)
  claim @keeps_records_of(old self) and @network.is_clear_before(@now + 1)
  claim (old @events).is_prefix_of(@events) and @starts_nothing_finished((old @events).size)

  var has_sent = false
  for id in 0..@desks.size {
    // A computer learns nothing more in this tick once it has decided, so its start stays sound.
    invariant every at, event in @events {
      if at >= (old @events).size and event.action is :started(pick) {
        event.computer < id and not @desks[event.computer].computer.finished.has(pick.map)
      }
    }

    if @desks[id].is_down { continue }
    @finish_and_save(id)
    @decide(id)
    if @send_report(id) { has_sent = true }
  }

  has_sent
}

// Finishes a render whose time is up, and then saves all that the computer holds, if it can.
fn Office.finish_and_save(edit self, id: ComputerId) {
  proved require not @faults.is_down(id, @now)

  // A computer that reaches the drive is left holding nothing.
  claim if is_in_reach(@faults, @drive, id, @now) {
    every map: Int { not @desks[id].computer.held.has(map) }
  }

  claim @differs_only_at(id, old self)
  claim is_subset((old @desks)[id].computer.finished, @desks[id].computer.finished)
  claim @starts_nothing_since(old @events)

  can_save = @can_save(id)
  if @desks[id].computer.activity is :rendering(map)
      and @now - @desks[id].started_at >= @render_ticks[map] {
    @desks[id].computer.finish_render(map)
    if not can_save { @log(id, :held(map)) }
  }

  if can_save and not @desks[id].computer.held.is_empty() { @save_held(id) }
}

// With no shared drive, a computer that's up can always save.
fn Office.can_save(self, id: ComputerId) -> Bool {
  beside = @drive else return true
  not @partition.separates(id, beside)
}

fn Office.save_held(edit self, id: ComputerId) {
  proved require is_in_reach(@faults, @drive, id, @now)

  // The maps that gain a result are exactly those that the computer held.
  claim every map: Int {
    @saved.has(map) == ((old @saved).has(map) or (old @desks)[id].computer.held.has(map))
  }

  claim @starts_nothing_since(old @events)

  spec before = self
  held = @desks[id].computer.held.list()
  for at, map in held {
    invariant every other: Int {
      @saved.has(other) == (before.saved.has(other) or any done in held[..at] { done == other })
    }

    @log(id, :ended(map, @render_ticks[map], if @saved.has(map) { :saved_again } else { :saved }))
    @saved.add(map)
  }

  @desks[id].computer.record_saved()
}

fn Office.decide(edit self, id: ComputerId) {
  claim @differs_only_at(id, old self)
  claim identical(@desks[id].computer.finished, (old @desks)[id].computer.finished)
  claim (old @events).is_prefix_of(@events) and every at, event in @events {
    if at >= (old @events).size and event.action is :started(pick) {
      event.computer == id and not @desks[id].computer.finished.has(pick.map)
    }
  }

  match @desks[id].computer.tick() {
    :carry_on => {}
    :start(pick) => {
      @desks[id].started_at = @now
      @log(id, :started(pick))
    }
    :stop => @log(id, :stopped)
  }
}

// Returns false if the computer has nothing to send.
fn Office.send_report(edit self, id: ComputerId) -> Bool {
  proved require @network.is_clear_before(@now + 1)
  claim @network.is_clear_before(@now + 1)

  report = @desks[id].computer.report(@now) else return false
  @network.broadcast(report, @partition)
  true
}

// Moves on to the next tick that has to be played.
fn Office.advance_clock(edit self, is_quiet: Bool) {
  proved require @network.is_clear_before(@now + 1)
  claim @now > old @now and (is_quiet or @now == old @now + 1)

  // The clock passes no crash or restart.
  claim every tick in (old @now)..@now {
    every id in 0..@desks.size { @faults.is_down(id, tick) == @faults.is_down(id, old @now) }
  }

  next = if is_quiet { @next_disturbance() } else { @now + 1 }
  skipped = next - @now - 1
  for edit desk in @desks {
    if skipped > 0 and not desk.is_down { desk.computer.pass_time(skipped) }
  }

  @partition.move(@faults, from: @now, to: next)
  @now = next
}

// After a quiet tick, news only grows old until a message arrives or a computer goes down or comes
// back. Skipping to that tick makes an outage of any length quick to simulate.
fn Office.next_disturbance(self) -> Int {
  proved require @network.is_clear_before(@now + 1)
  claim result > @now and @network.is_clear_before(result)

  // No computer goes down or comes back in a tick that's skipped.
  claim every tick in @now..result {
    every id in 0..@desks.size { @faults.is_down(id, tick) == @faults.is_down(id, @now) }
  }

  change =
    @faults.next_crash_or_restart(@now) else panic("a quiet run waits for a computer that's down")
  min(change, @network.next_arrival() else change)
}

// Logs work that will never be saved, given what the computer was doing. A held map has had all its
// ticks, and a render in progress has had only those so far.
fn Office.log_waste(
  edit self,
  id: ComputerId,
  maps: [MapId],
  activity: Activity,
  outcome: Outcome,
) {
  proved require outcome is :dropped | :lost
  claim @starts_nothing_since(old @events)

  for map in maps {
    ticks = if activity == :rendering(map) {
      @now - @desks[id].started_at
    } else {
      @render_ticks[map]
    }

    @log(id, :ended(map, ticks, outcome))
  }
}

fn Office.log(edit self, id: ComputerId, action: Action) {
  proved require if action is :stopped {
    every map in 0..@maps { @saved.has(map) }
  }

  proved require if action is :ended(_, _, :saved | :saved_again) {
    is_in_reach(@faults, @drive, id, @now)
  }

  claim @events == old @events + [Event { tick: @now, computer: id, action }]

  @events.push(Event { tick: @now, computer: id, action })
}

// The log has only grown, and not by a start.
spec fn Office.starts_nothing_since(self, before: [Event]) -> Bool {
  before.is_prefix_of(@events)
    and every at, event in @events { at < before.size or event.action is not :started(_) }
}

// From this place in the log on, no computer starts a map that it now has a record of.
spec fn Office.starts_nothing_finished(self, first: Int) -> Bool {
  every at, event in @events {
    if at >= first and event.action is :started(pick) {
      @desks.get(event.computer) is some(desk) and not desk.computer.finished.has(pick.map)
    }
  }
}

spec fn Office.knows_who_is_down(self) -> Bool {
  every id in 0..@desks.size { @desks[id].is_down == @faults.is_down(id, @now) }
}

spec fn Office.keeps_records_of(self, before: Office) -> Bool {
  @desks.size == before.desks.size and every id in 0..@desks.size {
    is_subset(before.desks[id].computer.finished, @desks[id].computer.finished)
      and if @faults.is_down(id, @now) {
        is_subset(@desks[id].computer.finished, before.desks[id].computer.finished)
      }
  }
}

// No other desk has changed, and this one hasn't gone down or come back.
spec fn Office.differs_only_at(self, id: Int, before: Office) -> Bool {
  @desks.size == before.desks.size and every other in 0..@desks.size {
    @desks[other].is_down == before.desks[other].is_down
      and (other == id or identical(@desks[other], before.desks[other]))
  }
}

// The receiver of each message has its records, unless it's down or cut off from the sender.
spec fn Office.has_taken_in(self, envelopes: [Envelope]) -> Bool {
  every envelope in envelopes {
    @faults.is_down(envelope.to, @now)
      or @faults.separates(envelope.report.from, envelope.to, @now)
      or envelope.to < @desks.size
        and is_subset(envelope.report.finished, @desks[envelope.to].computer.finished)
  }
}
