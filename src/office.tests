import ./faults { Crash, Span }
import ./helpers { FewComputers, FewMaps, ShortDelay, Sketch, Wish, assignments_from, faults_of }

fn outcomes(events: [Event], wanted: Outcome) -> Int {
  events.count(event => event.action is :ended(_, _, outcome) and outcome == wanted)
}

fn stops(events: [Event]) -> List<ComputerId> {
  events.filter(event => event.action is :stopped).map(event => event.computer).sorted()
}

test "computers that never meet each render everything" {
  events = run(
    Scenario { maps: 10, computers: 3, faults: faults_of(splits: ["all@0"]) },
    each(Strategy.all),
  )
  expect outcomes(events, :saved) == 10 and outcomes(events, :saved_again) == 20
  expect stops(events) == [0, 1, 2]
}

test "the survivor takes over the map of a computer that died" {
  events = run(Scenario { maps: 2, computers: 2, faults: faults_of(crashes: ["0@7"]) }, :same)
  expect events.has(Event { tick: 7, computer: 0, action: :ended(0, 2, :lost) })
  expect outcomes(events, :saved) == 2 and stops(events) == [1]
}

test "if every computer dies, the run ends and nobody claims to be done" {
  events =
    run(Scenario { maps: 50, computers: 2, faults: faults_of(crashes: ["0@30", "1@0"]) }, :same)
  expect 0 < outcomes(events, :saved) < 50 and stops(events) == []
}

test "a computer that comes back ages later learns from a stopped peer, and renders nothing" {
  faults = faults_of(crashes: ["1@0-1000000000000000"])
  events = run(Scenario { maps: 5, computers: 2, faults }, :same)
  expect events.filter(event => event.computer == 1) == [
    Event { tick: 0, computer: 1, action: :crashed },
    Event { tick: 1_000_000_000_000_000, computer: 1, action: :restarted },
    Event { tick: 1_000_000_000_000_002, computer: 1, action: :stopped },
  ]
}

test "a computer that's down hears nothing, so it has to redo the work of a peer that has died" {
  scenario = Scenario { maps: 5, computers: 2, faults: faults_of(crashes: ["1@0-100", "0@90"]) }
  expect outcomes(run(scenario, :same), :saved_again) == 5
  check_run(scenario, :same)
}

test "with no maps, everyone stops at once" {
  expect run(Scenario { maps: 0, computers: 1 }, each(Strategy.all))
    == [Event { tick: 0, computer: 0, action: :stopped }]
}

test "a healthy office renders each map exactly once" (
  strategy: Strategy,
  maps: FewMaps,
  computers: FewComputers,
  seed: Int,
) {
  events = run(Scenario { maps, computers, seed }, strategy)
  expect events.count(event => event.action is :started(_)) == maps
  expect outcomes(events, :saved) == maps and stops(events).size == computers
}

test "a large healthy office duplicates nothing, even with more computers than maps" {
  scenario = Scenario { maps: each(9, 130), computers: each(17, 66) }
  events = run(scenario, each(Strategy.all))
  expect events.count(event => event.action is :started(_)) == scenario.maps
  expect outcomes(events, :saved) == scenario.maps and stops(events).size == scenario.computers
}

// The completion records in a message that reached a computer.
data Delivery { tick: Int, to: ComputerId, records: List<MapId> }
data History { events: List<Event>, deliveries: List<Delivery> }

// Moves to the very next tick, without `advance_clock`, which these tests check.
fn Office.go_to_next_tick(edit self) {
  @partition.move(@faults, from: @now, to: @now + 1)
  @now += 1
}

// Runs a scenario as `run` does, but skips no quiet tick, and watches the network. Which messages
// get through is worked out here, and not taken from the office.
fn play_every_tick(scenario: Scenario, strategy: Strategy) -> History {
  var office = Office.new(scenario, strategy), deliveries = List<Delivery>()
  loop {
    tick = office.now
    for Envelope { to, report } in office.network.in_flight.get(tick) else [] {
      if scenario.faults.is_down(to, tick) or scenario.faults.separates(report.from, to, tick) {
        continue
      }

      deliveries.push(Delivery { tick, to, records: report.finished.list() })
    }

    _ = office.step()
    if office.is_over() { return History { events: office.events, deliveries } }
    office.go_to_next_tick()
  }
}

// Returns, for each computer, the tick in which it first saved each map or was told of it.
fn learned_at(history: History, computers: Size) -> List<Map<MapId, Int>> {
  var learned = List.filled(computers, Map<MapId, Int>())
  for Delivery { tick, to, records } in history.deliveries {
    for map in records { _ = learned[to].get_or_insert(map, tick) }
  }

  for Event { tick, computer, action } in history.events {
    :ended(map, _, :saved | :saved_again) = action else continue
    expect learned[computer].get(map) is none or learned[computer][map] > tick
    learned[computer][map] = tick
  }

  learned
}

fn is_cut_off(scenario: Scenario, computer: ComputerId, tick: Int) -> Bool {
  scenario.drive is some(beside) and scenario.faults.separates(computer, beside, tick)
}

// Checks a run from its log and the messages that arrived, without asking any computer what it
// knows.
fn audit(scenario: Scenario, history: History) {
  render_ticks = render_ticks_of(scenario)
  learned = learned_at(history, scenario.computers)
  var saved = Set<MapId>(), stopped = Set<ComputerId>(), renders = Map<ComputerId, (MapId, Int)>()
  var copies = Set<(ComputerId, MapId)>()
  for Event { tick, computer, action } in history.events {
    is_down = scenario.faults.is_down(computer, tick)
    known = learned[computer].filter_map((map, at) => if at <= tick { map } else { none })
    match action {
      :started(pick) => {
        expect not is_down and not stopped.has(computer) and not renders.has(computer)
        expect not known.has(pick.map) and not copies.has((computer, pick.map))
        expect pick.remaining / pick.members <= pick.share <= pick.remaining.ceil_div(pick.members)
        renders[computer] = (pick.map, tick)
      }
      :held(map) => {
        expect renders.swap_remove(computer) == (map, tick - render_ticks[map])
        expect not is_down and is_cut_off(scenario, computer, tick) and copies.add((computer, map))
      }
      :ended(map, ticks, outcome) => {
        if copies.swap_remove((computer, map)) {
          expect ticks == render_ticks[map]
          if outcome is :lost {
            expect not history.events.any(later => later.computer == computer and later.tick > tick)
          }
        } else {
          expect renders.swap_remove(computer) == (map, tick - ticks)
        }

        expect is_down == (outcome is :lost) and ticks <= render_ticks[map]
        if outcome is :saved_again | :dropped { expect saved.has(map) }
        if outcome is :saved { expect saved.add(map) }
        if outcome is :saved | :saved_again {
          expect ticks == render_ticks[map] and not is_cut_off(scenario, computer, tick)
        }

        // A render goes on until the very tick in which its computer learns that it's finished.
        if outcome is :lost {
          expect not known.has(map)
        } else {
          expect learned[computer].get(map) == tick
        }
      }
      :crashed => expect is_down
      :restarted => expect not is_down
      :stopped => {
        expect not is_down and saved.size == scenario.maps and stopped.add(computer)
        expect known.size == scenario.maps
        if scenario.maps > 0 { expect learned[computer].values().max() == tick }
      }
    }
  }

  expect renders.is_empty() and copies.is_empty()
  for id in 0..scenario.computers {
    dies = scenario.faults.crashes.any(crash => crash.computer == id and crash.span.until is none)
    expect dies or stopped.has(id)
  }
}

// Audits a run, which has to be the same whether or not its quiet ticks are skipped.
fn check_run(scenario: Scenario, strategy: Strategy) {
  history = play_every_tick(scenario, strategy)
  expect run(scenario, strategy) == history.events
  audit(scenario, history)
}

test "whatever fails, nobody stops early and every survivor sees the job through" (
  strategy: Strategy,
  sketch: Sketch,
) {
  check_run(sketch.scenario(), strategy)
}

test "however short the delay, nobody stops early and every survivor sees the job through" (
  strategy: Strategy,
  sketch: Sketch,
  delay: ShortDelay?,
) {
  check_run(sketch.scenario(delay: delay), strategy)
}

test "with a drive too, nobody stops early and every survivor sees the job through" (
  strategy: Strategy,
  sketch: Sketch,
  drive: u8,
) {
  check_run(sketch.scenario(drive), strategy)
}

test "with assignments too, nobody stops early and every survivor sees the job through" (
  strategy: Strategy,
  sketch: Sketch,
  drive: u8?,
  wishes: List<Wish>,
) {
  check_run(sketch.scenario(drive, wishes), strategy)
}

test "a drive that nobody is cut off from changes nothing, whatever else fails" (
  strategy: Strategy,
  sketch: Sketch,
  drive: u8,
) {
  unsplit = Sketch { ..sketch, mishaps: sketch.mishaps.filter(mishap => mishap.kind is :crash(_)) }
  expect run(unsplit.scenario(drive), strategy) == run(unsplit.scenario(), strategy)
}

// Computer 1 holds a map through its outage, and may come back before or after its split ends.
test "skipping the quiet ticks gives the same run when a computer that's down holds a map" {
  faults = faults_of(crashes: ["1@21-150", each("2@0-20", "2@26-27", "2@45")], splits: [
    each("1@0-30", "1@0-150", "1@0-170", "0@0-60"),
  ])
  links = Links { max_delay: each(1, 8, 30, 200) }
  check_run(Scenario { maps: 3, computers: 3, faults, links, seed: each(1..=4), drive: 0 }, :same)
}

// Generated runs are seldom quiet, so these have long outages and slow messages to skip between.
test "skipping the quiet ticks gives the same run as playing them all" {
  crashes = [each("0@3", "0@12-40", "0@30-70"), "1@0-150", each("2@0-20", "2@26-27", "2@45")]
  scenario = Scenario {
    maps: 2,
    computers: 3,
    faults: faults_of(crashes: crashes),
    links: Links { max_delay: each(1, 8, 30, 200) },
    seed: each(1..=4),
  }

  check_run(scenario, :same)
}

// A difference in what a computer remembers may take a rare message to show in the log.
test "skipping the quiet ticks leaves each computer as playing them all would" {
  scenario = Scenario {
    maps: 2,
    computers: 3,
    faults: faults_of(crashes: ["1@0-150"]),
    links: Links { max_delay: each(1, 8, 30, 200) },
    seed: each(1..=4),
  }

  var skipping = Office.new(scenario, :same), playing = Office.new(scenario, :same)
  loop {
    is_quiet = skipping.step()
    if skipping.is_over() { return }
    skipping.advance_clock(is_quiet)
    while playing.now < skipping.now {
      _ = playing.step()
      playing.go_to_next_tick()
    }

    expect skipping.desks == playing.desks
  }
}

test "a healthy office renders each map once, and each computer begins with its assigned maps" (
  strategy: Strategy,
  maps: FewMaps,
  computers: FewComputers,
  wishes: List<Wish>,
  seed: Int,
) {
  assignments = assignments_from(wishes, maps, computers)
  scenario = Scenario { maps, computers, seed, assignments }
  check_run(scenario, strategy)

  var started = List.filled(computers, List<MapId>())
  for event in run(scenario, strategy) {
    if event.action is :started(pick) { started[event.computer].push(pick.map) }
  }

  expect started.sum(each => each.size) == maps
  for id, own_starts in started {
    own = assignments.filter(each => each.computer == id).flat_map(each => each.maps)
    kept = own_starts.count(map => own.has(map))
    expect own_starts[..kept] == own.filter(map => own_starts.has(map))
    expect own.is_empty() or own_starts[0] == own[0]
  }
}

// A computer listens for 5 ticks and a render takes at least 5, so in 10 it finishes nothing.
type ShortSpell = Int where 1 <= it <= 10
data Relapse { down: ShortSpell, up: ShortSpell }
type Relapses = List<Relapse> where it.size > 0

// Repeats the relapses from this tick until long after the others could have done the job.
fn crash_loop(computer: ComputerId, first: Size, relapses: Relapses) -> List<Crash> {
  var crashes = List<Crash>(), from = first
  while from < 1500 {
    Relapse { down, up } = relapses[crashes.size % relapses.size]
    crashes.push(Crash { computer, span: Span { from, until: from + down } })
    from += down + up
  }

  crashes + [Crash { computer, span: Span { from, until: none } }]
}

test "from its second crash, a computer that gets nothing done costs no more time than a dead one" (
  strategy: Strategy,
  maps: FewMaps,
  computers: FewComputers,
  who: u8,
  first: u8,
  relapses: Relapses,
  wishes: List<Wish>,
  links: Links,
  seed: Int,
) {
  assignments = assignments_from(wishes, maps, computers)
  scenario = Scenario { maps, computers, links, seed, assignments }
  looping = crash_loop(who % computers, first, relapses)
  dead = [looping[0], Crash { ..looping[1], span: Span { ..looping[1].span, until: none } }]
  expect first_saves(Scenario { ..scenario, faults: Faults { crashes: looping } }, strategy)
    == first_saves(Scenario { ..scenario, faults: Faults { crashes: dead } }, strategy)
}

fn first_saves(scenario: Scenario, strategy: Strategy) -> List<Event> {
  run(scenario, strategy).filter(event => event.action is :ended(_, _, :saved))
}

// Only the silent computer is left to act, so nobody's reports keep the ticks from being skipped.
test "a silent computer whose peers have stopped or died still sees the job through" {
  crashes = ["1@0-100", "1@{each(101, 108)}-110", each("0@20", "0@90", "0@112-400", "0@0-1")]
  scenario = Scenario {
    maps: 3,
    computers: 2,
    faults: faults_of(crashes: crashes, splits: each([], ["1@0-300"])),
    links: Links { max_delay: each(1, 200) },
    drive: each(none, 0),
  }

  check_run(scenario, :same)
}
