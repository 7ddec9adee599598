// A slow, plain version of a whole run, written from the rules in README.md and NOTES.md. It takes
// the strategies' orders from the program, and shares no other code or constant with it. Keep it
// so, or one slip would change both.
import random
import ./computer { Activity, Pick }
import ./faults { Span }
import ./helpers { ShortDelay, Sketch, Wish, assignments_of, faults_of }
import ./network { Links }
import ./office { Action, Event, Outcome, Scenario }
import ./ordering { ComputerId, MapId, Orders, Strategy }
import ./tally { Tally }

data Message { from: ComputerId, to: ComputerId, sent: Int, records: List<Bool>, status: Status }

data Status { activity: Activity, held: List<MapId> }

// All that a peer has said since it was last forgotten, and when it was last heard.
data News { said: Map<Int, Status> = Map(), tick: Int }  // By the tick of sending.

// Only the order of sending counts.
fn News.status(self) -> Status { @said[@said.keys().max() else panic("nothing was said")] }

data Machine {
  records: List<Bool>,  // By map.
  activity: Activity = :idle,
  worked: Int = 0,                // Ticks spent on the current render.
  held: Map<MapId, Int> = Map(),  // The ticks spent on each.
  news: Map<ComputerId, News> = Map(),
  booted_at: Int? = 0,       // None while it's down.
  restarts: List<Int> = [],  // The tick of each.
  last_render: Int = -1,     // The last tick in which a render had run its full time.
}

data Model {
  scenario: Scenario,
  orders: List<List<MapId>>,
  durations: List<Int>,
  chance: random.Rng,
  machines: List<Machine>,
  messages: Map<Int, List<Message>> = Map(),  // By the tick of arrival.
  saved: Set<MapId> = Set(),
  events: List<Event> = [],
  effort: Int = 0,  // Every tick that any machine has spent rendering.
  now: Int = 0,
}

fn play(scenario: Scenario, strategy: Strategy) -> Model {
  var rng = random.stream(scenario.seed, -2)
  var model = Model {
    scenario,
    orders: orders_of(scenario, strategy),
    durations: List.filled_by(scenario.maps, _ => rng.between(5, 15)),
    chance: random.stream(scenario.seed, -1),
    machines: List.filled(scenario.computers, Machine {
      records: List.filled(scenario.maps, false),
    }),
  }

  ids = List.filled_by(scenario.computers, id => Size(id))
  loop {
    for id in ids { model.crash_or_restart(id) }
    for message in model.messages.swap_remove(model.now) else [] { model.deliver(message) }
    for id in ids {
      if not model.is_down(id) { model.work(id) }
    }

    if ids.all(id => model.is_done(id)) { return model }
    model.now += 1
  }
}

fn assigned_to(scenario: Scenario, id: ComputerId) -> List<MapId> {
  scenario.assignments.filter(each => each.computer == id).flat_map(each => each.maps)
}

fn orders_of(scenario: Scenario, strategy: Strategy) -> List<List<MapId>> {
  plain = Orders.new(strategy, scenario.maps, scenario.computers, scenario.seed).by_computer
  List.filled_by(scenario.computers, id => {
    first = assigned_to(scenario, id)
    first + plain[id].filter(map => not first.has(map))
  })
}

fn Model.is_during(self, span: Span) -> Bool {
  span.from <= @now < (span.until else Int.max_value())
}

fn Model.is_down(self, id: ComputerId) -> Bool {
  @scenario.faults.crashes.any(crash => crash.computer == id and @is_during(crash.span))
}

fn Model.is_done(self, id: ComputerId) -> Bool {
  @machines[id].activity is :stopped
    or @scenario.faults.crashes.any(
      crash => crash.computer == id and crash.span.from <= @now and crash.span.until is none
    )
}

// Tries every tick up to the last that any crash names, after which nothing changes.
fn Model.will_restart(self, id: ComputerId) -> Bool {
  crashes = @scenario.faults.crashes.filter(crash => crash.computer == id)
  last = crashes.map(crash => crash.span.until else crash.span.from).max() else panic("it's up")
  for tick in @now..=last {
    if crashes.all(crash => tick < crash.span.from or tick >= (crash.span.until else last + 1)) {
      return true
    }
  }

  false
}

fn Model.reaches_drive(self, id: ComputerId) -> Bool {
  who = @scenario.drive else return true
  id == who or not @are_apart(id, who)
}

fn Model.are_apart(self, a: ComputerId, b: ComputerId) -> Bool {
  @scenario.faults.splits.any(split => {
    if not @is_during(split.span) { return false }
    :groups(groups) = split.sides else return true
    groups.find_where(group => group.has(a)) != groups.find_where(group => group.has(b))
  })
}

fn Model.log(edit self, id: ComputerId, action: Action) {
  @events.push(Event { tick: @now, computer: id, action })
}

fn Model.end_render(edit self, id: ComputerId, map: MapId, outcome: Outcome) {
  @log(id, :ended(map, @machines[id].worked, outcome))
  @machines[id].activity = :idle
  @machines[id].worked = 0
}

fn Model.end_copy(edit self, id: ComputerId, map: MapId, outcome: Outcome) {
  ticks = @machines[id].held.swap_remove(map) else panic("it isn't held")
  @log(id, :ended(map, ticks, outcome))
}

fn Model.crash_or_restart(edit self, id: ComputerId) {
  was_down = @machines[id].booted_at is none
  if @is_down(id) and not was_down {
    @log(id, :crashed)
    for map in 0..@scenario.maps {
      if @machines[id].activity == :rendering(map) { @end_render(id, map, :lost) }
      if @machines[id].held.has(map) and not @will_restart(id) { @end_copy(id, map, :lost) }
    }

    @machines[id].booted_at = none
    @machines[id].news = Map()
  } else if was_down and not @is_down(id) {
    @log(id, :restarted)
    @machines[id].booted_at = @now
    @machines[id].restarts.push(@now)
  }
}

fn Model.deliver(edit self, message: Message) {
  if @is_down(message.to) or @are_apart(message.from, message.to) { return }
  edit machine = @machines[message.to]
  edit news = machine.news.get_or_insert(message.from, News { tick: @now })
  news.said[message.sent] = message.status
  news.tick = @now
  for map, is_finished in message.records {
    if not is_finished { continue }
    @machines[message.to].records[map] = true
    if @machines[message.to].activity == :rendering(map) { @end_render(message.to, map, :dropped) }
    if @machines[message.to].held.has(map) { @end_copy(message.to, map, :dropped) }
  }
}

fn Model.work(edit self, id: ComputerId) {
  if @machines[id].activity is :rendering(map) and @machines[id].worked == @durations[map] {
    @machines[id].held[map] = @machines[id].worked
    @machines[id].activity = :idle
    @machines[id].worked = 0
    @machines[id].last_render = @now
    if not @reaches_drive(id) { @log(id, :held(map)) }
  }

  if @reaches_drive(id) {
    for map in @machines[id].held.keys().sorted() {
      @machines[id].records[map] = true
      is_first = @saved.add(map)
      @end_copy(id, map, if is_first { :saved } else { :saved_again })
    }
  }

  now = @now
  @machines[id].news.retain((_, news) => now - news.tick < 5)
  if @machines[id].activity is :idle { @choose(id) }
  if @machines[id].activity is :rendering(_) {
    @machines[id].worked += 1
    @effort += 1
  }

  if @machines[id].has_something_to_say() { @send(id) }
}

fn Machine.has_something_to_say(self) -> Bool {
  if @activity is :stopped {
    return @news.any((_, news) => news.status().activity is not :stopped)
  }

  @restarts.count(tick => tick > @last_render) < 2
}

fn Model.choose(edit self, id: ComputerId) {
  if not @machines[id].records.has(false) {
    @machines[id].activity = :stopped
    @log(id, :stopped)
  } else if @machines[id].booted_at is some(boot)
      and @now >= boot + 5
      and @draft(id) is some(pick) {
    @machines[id].activity = :rendering(pick.map)
    @log(id, :started(pick))
  }
}

fn Model.draft(self, id: ComputerId) -> Pick? {
  machine = @machines[id]
  members = (machine.news.keys() + [id]).sorted()
  var is_left = machine.records.map(is_finished => not is_finished)
  for map, _ in machine.held { is_left[map] = false }
  for _, news in machine.news {
    if news.status().activity is :rendering(map) { is_left[map] = false }
    for map in news.status().held { is_left[map] = false }
  }

  remaining = is_left.count(each => each)
  var shares = Map.of(members, member => (member, List<MapId>()))
  while is_left.has(true) {
    for member in members {
      of_others =
        members.filter(other => other != member).flat_map(other => assigned_to(@scenario, other))
      map = @orders[member].first_where(each => is_left[each] and not of_others.has(each))
        else continue
      is_left[map] = false
      shares[member].push(map)
    }
  }

  loop {
    largest = members.sorted_by(member => (-shares[member].size, member))[0]
    smallest = members.sorted_by(member => (shares[member].size, member))[0]
    if shares[largest].size - shares[smallest].size <= 1 { break }
    last = shares[largest].pop() else panic("the largest share is empty")
    shares[smallest].push(last)
  }

  share = shares[id]
  Pick { map: try share.first(), share: share.size, remaining, members: members.size }
}

fn Model.send(edit self, from: ComputerId) {
  for to in 0..@scenario.computers {
    if to == from or @are_apart(from, to) { continue }
    if @chance.below(100) < @scenario.links.loss { continue }
    arrival = @now + 1 + @chance.below(@scenario.links.max_delay)
    message = Message {
      from,
      to,
      sent: @now,
      records: @machines[from].records,
      status: Status { activity: @machines[from].activity, held: @machines[from].held.keys() },
    }

    @messages.get_or_insert(arrival, []).push(message)
  }
}

fn expect_same_as_model(scenario: Scenario, strategy: Strategy) {
  model = play(scenario, strategy)
  events = office.run(scenario, strategy)
  expect events == model.events

  // The totals are true of what happened, and not just of the log.
  tally = Tally.of(events)
  expect tally.finished == model.saved.size
  expect tally.useful_ticks == model.saved.keys().sum(map => model.durations[map])
  expect tally.useful_ticks + tally.duplicated_ticks + tally.lost_ticks == model.effort
  expect tally.stopped == model.machines.count(machine => machine.activity is :stopped)
}

test "any run is the same as the plain model's" (
  strategy: Strategy,
  sketch: Sketch,
  delay: ShortDelay?,
) {
  expect_same_as_model(sketch.scenario(delay: delay), strategy)
}

test "any run with a drive is the same as the plain model's" (
  strategy: Strategy,
  sketch: Sketch,
  drive: u8,
  delay: ShortDelay?,
) {
  expect_same_as_model(sketch.scenario(drive, delay: delay), strategy)
}

test "any run with assignments is the same as the plain model's" (
  strategy: Strategy,
  sketch: Sketch,
  drive: u8?,
  wishes: List<Wish>,
  delay: ShortDelay,
) {
  expect_same_as_model(sketch.scenario(drive, wishes, delay), strategy)
}

// Every tick of a short job is tried, so faults fall on each start, save and stop. The lengths lie
// on either side of the time that it takes to give up on a peer.
test "a small job is the same as the model's, whenever a crash or a split hits it" {
  from = each(0..32)
  span = "{from}-{from + each(1, 4, 5, 6, 40)}"
  faults = each(
    faults_of(crashes: ["0@{span}"]),
    faults_of(crashes: ["2@{span}", "0@{from + 9}"]),
    faults_of(splits: ["1@{span}"]),
    faults_of(crashes: ["1@{from + 2}-{from + 4}"], splits: ["0/1@{span}"]),
  )

  expect_same_as_model(Scenario { maps: 5, computers: 3, faults, seed: from }, :shuffled)
}

// The delays lie on either side of the time that it takes to give up on a peer, and the outages
// leave old reports arriving after a restart, and at computers that have stopped.
test "a small job is the same as the model's, however its reports overtake each other" {
  crashes = each([], ["0@13-15"], ["1@0-80"], ["1@0-50", "2@20-22"])
  scenario = Scenario {
    maps: each(1, 4),
    computers: 3,
    faults: faults_of(crashes: crashes),
    links: Links { max_delay: each(2, 5, 8, 20, 60) },
    seed: each(1..=8),
  }

  expect_same_as_model(scenario, :same)
}

// Computers 1 and 2 are cut off from the drive until tick 40, and crashes fall before, on and after
// that tick. Those of computer 1 overlap, touch, or leave it up for a single tick.
test "a small job with a drive is the same as the model's, whenever a holder crashes" {
  from = each(10..45)
  crashes = each(
    ["1@{from}"],
    ["1@{from}-{from + 3}"],
    ["1@{from}-{from + 12}", "0@20"],
    ["1@{from}-{from + 6}", "1@{from + 5}"],
    ["1@{from}-{from + 6}", "1@{from + 6}"],
    ["1@{from}-{from + 6}", "1@{from + 7}"],
  )
  scenario = Scenario {
    maps: 6,
    computers: 3,
    faults: faults_of(crashes: crashes, splits: ["0@0-40"]),
    links: Links { max_delay: each(1, 8) },
    seed: from,
    drive: 0,
  }

  expect_same_as_model(scenario, :shuffled)
}

// Computer 2 has a few maps or too many, and leaves and rejoins the members at each stage of them.
test "a small job is the same as the model's, whenever a computer with assigned maps drops out" {
  from = each(0..32)
  scenario = Scenario {
    maps: 7,
    computers: 3,
    faults: each(
      faults_of(crashes: ["2@{from}"]),
      faults_of(crashes: ["2@{from}-{from + 8}"]),
      faults_of(splits: ["2@{from}-{from + 12}"]),
    ),
    seed: from,
    assignments: assignments_of(each(["2:5,0"], ["2:6,1,0,3,2"], ["2:4,0", "1:1,6,5", "2:2"])),
  }

  expect_same_as_model(scenario, :opposite)
}

// Computer 1 restarts three times. Its spells of being up are too short to start a render, or end
// just before, on or after the tick in which one would finish, and its peers may stop meanwhile.
test "a small job is the same as the model's, however often a computer restarts" {
  first = each(0, 12, 30)
  second = first + 1 + each(1..=21)
  third = second + 2 + each(3, 13, 30)
  scenario = Scenario {
    maps: 5,
    computers: 3,
    faults: faults_of(
      crashes: ["1@{first}-{first + 1}", "1@{second}-{second + 2}", "1@{third}-{third + 1}"],
      splits: each([], ["1@0-45"]),
    ),
    links: Links { max_delay: 1 + second % 2 * 7 },
    seed: second,
    drive: each(none, 0),
  }

  expect_same_as_model(scenario, :shuffled)
}
