// Returns one of three computers that share four maps, as it boots.
fn booted(id: ComputerId, assigned: Map<MapId, ComputerId> = Map()) -> Computer {
  Computer.new(id, Frozen.of(Orders.new(:same, 4, 3, 1, assigned)))
}

// The same, when it has listened for long enough to start work.
fn ready(id: ComputerId, assigned: Map<MapId, ComputerId> = Map()) -> Computer {
  var computer = booted(id, assigned)
  for _ in 0..patience { expect computer.tick() == :carry_on }
  computer
}

// Has a free computer start and finish these maps, which must be the next that it chooses.
fn Computer.render(edit self, maps: [MapId]) {
  for map in maps {
    expect @tick() is :start(pick) and pick.map == map
    @finish_render(map)
  }
}

fn news(
  from: ComputerId,
  finished: [MapId],
  activity: Activity = :idle,
  sent_at: Int = 0,
  held: [MapId] = [],
) -> Frozen<Report> {
  Frozen.of(Report {
    from,
    sent_at,
    finished: BitSet.of(finished),
    held: BitSet.of(held),
    activity,
  })
}

test "a computer that's alone renders every map, and only then stops" {
  var computer = ready(1)
  for map in 0..4 {
    expect computer.tick() == :start(Pick { map, share: 4 - map, remaining: 4 - map, members: 1 })
    expect computer.tick() == :carry_on
    computer.finish_render(map)
    computer.record_saved()
  }

  expect computer.tick() == :stop
}

test "it skips maps that are finished or being rendered, and takes its share of the rest" {
  var computer = ready(1)
  computer.hear(news(0, [0], :rendering(1)))
  expect computer.tick() == :start(Pick { map: 3, share: 1, remaining: 2, members: 2 })
}

test "peers agree on the members and what remains, whatever order their news came in" {
  var first = ready(0), last = ready(2)
  first.hear(news(2, []))
  first.hear(news(1, [2]))
  last.hear(news(1, [2]))
  last.hear(news(0, []))
  expect first.members() == [0, 1, 2] and last.members() == [0, 1, 2]
  expect first.remaining() == [0, 1, 3] and last.remaining() == [0, 1, 3]
  expect first.tick() == :start(Pick { map: 0, share: 1, remaining: 3, members: 3 })
  expect last.tick() == :start(Pick { map: 3, share: 1, remaining: 3, members: 3 })
}

test "it waits for a peer that has the last map, and takes over if the peer goes quiet" {
  var computer = ready(1)
  computer.hear(news(0, [0, 1, 2], each(Activity.idle, Activity.rendering(3))))
  for _ in 0..patience { expect computer.tick() == :carry_on }
  expect computer.tick() == :start(Pick { map: 3, share: 1, remaining: 1, members: 1 })
}

test "it drops a render when it hears that the map is finished" {
  var computer = ready(0)
  expect computer.tick() is :start(Pick { map: 0, .. })
  computer.hear(news(1, [1]))
  expect computer.activity == :rendering(0)
  computer.hear(news(1, [0]))
  expect computer.tick() is :start(Pick { map: 2, .. })
}

test "a crash loses the render and the peers, and keeps the records" {
  var computer = ready(0)
  computer.hear(news(1, [0]))
  expect computer.tick() is :start(Pick { map: 1, .. })
  computer.crash()
  for _ in 0..patience { expect computer.tick() == :carry_on }
  expect computer.tick() == :start(Pick { map: 1, share: 3, remaining: 3, members: 1 })
}

test "a stopped computer answers a working peer, and otherwise stays quiet" {
  var computer = booted(0)
  computer.hear(news(1, [0, 1, 2, 3], :stopped))
  expect computer.tick() == :stop
  expect computer.report(0) is none

  computer.hear(news(2, []))
  expect computer.tick() == :carry_on
  expect computer.report(1)?.finished.list() == [0, 1, 2, 3]

  for _ in 0..patience { _ = computer.tick() }
  expect computer.report(1 + patience) is none
}

test "two reports from a peer leave a computer the same, whichever arrives first" {
  activities = [Activity.idle, Activity.rendering(2), Activity.rendering(3), Activity.stopped]
  earlier = news(0, [0], each(activities), sent_at: 7)
  later = news(0, [0, 1], each(activities), sent_at: 8)
  var in_order = ready(1), reordered = ready(1)
  for report in [earlier, later] { in_order.hear(report) }
  for report in [later, earlier] { reordered.hear(report) }
  expect reordered == in_order
}

test "a late report gives its records and restarts the wait, and leaves the newer news alone" {
  var computer = ready(1)
  computer.hear(news(0, [], :rendering(3), sent_at: 9))
  for _ in 0..patience { _ = computer.tick() }
  computer.hear(news(0, [0, 1, 2], :idle, sent_at: 7))

  // This is newer than the last to arrive, but it's late too.
  computer.hear(news(0, [], :rendering(2), sent_at: 8))
  for _ in 0..patience {
    expect computer.tick() == :carry_on
    expect computer.members() == [0, 1] and computer.remaining() == []
  }

  expect computer.tick() == :start(Pick { map: 3, share: 1, remaining: 1, members: 1 })
}

test "once a peer is forgotten, its next report is news, however old it is" {
  var computer = ready(1)
  computer.hear(news(0, [], :rendering(3), sent_at: 1_000_000))
  if each(true, false) {
    computer.crash()
  } else {
    for _ in 0..=patience { _ = computer.tick() }
  }

  computer.hear(news(0, [], :rendering(2), sent_at: 0))
  expect computer.remaining() == [0, 1, 3]
}

test "a computer that holds every map has no records, and waits and reports until they're saved" {
  var computer = ready(1)
  computer.render([0, 1, 2, 3])
  for now in 0..20 {
    expect computer.tick() == :carry_on and computer.report(now)?.finished.list() == []
    expect computer.report(now)?.held.list() == [0, 1, 2, 3]
  }

  computer.record_saved()
  expect computer.held.is_empty() and computer.tick() == :stop
}

test "a crash keeps the held maps, which aren't started again" {
  var computer = ready(1)
  computer.render([0, 1])
  expect computer.tick() is :start(Pick { map: 2, .. })
  computer.crash()
  expect computer.unsaved() == [0, 1]
  for _ in 0..patience { expect computer.tick() == :carry_on }
  expect computer.tick() == :start(Pick { map: 2, share: 2, remaining: 2, members: 1 })
}

test "records end the copies and the render that they cover, in order of map" {
  var computer = ready(0)
  computer.hear(news(1, [], :rendering(0)))
  computer.render([1, 2, 3])
  computer.hear(news(1, [], :idle, sent_at: 1))
  expect computer.tick() is :start(Pick { map: 0, .. })
  expect computer.hear(news(2, [2])) == [2] and computer.unsaved() == [0, 1, 3]
  expect computer.hear(news(2, [0, 2, 3])) == [0, 3] and computer.unsaved() == [1]
}

test "it leaves the maps that a peer holds, and takes them back if the peer goes quiet" {
  var computer = ready(0)
  computer.hear(news(1, [0], held: [1, 2, 3]))
  for _ in 0..patience { expect computer.tick() == :carry_on }
  expect computer.tick() == :start(Pick { map: 1, share: 3, remaining: 3, members: 1 })
}

test "a late report doesn't change what a peer is believed to hold, and a newer one does" {
  var computer = ready(1)
  computer.hear(news(0, [], sent_at: 9, held: [0, 1]))
  computer.hear(news(0, [], sent_at: 8, held: [2]))
  expect computer.remaining() == [2, 3]
  computer.hear(news(0, [], sent_at: 10, held: [3]))
  expect computer.remaining() == [0, 1, 2]
}

test "hearing that a peer holds a map ends no render or copy of it, and makes no record" {
  var computer = ready(0)
  computer.render([0])
  expect computer.tick() is :start(Pick { map: 1, .. })
  expect computer.hear(news(1, [], held: [0, 1])) == []
  expect computer.unsaved() == [0, 1] and computer.finished.is_empty()
}

test "alone, it renders its assigned maps as written, and then treats a peer's like any other" {
  var computer = ready(1, Map.of_pairs([(3, 1), (0, 2), (1, 1)]))
  computer.render([3, 1, 0, 2])
}

test "it leaves the last map to the peer that it's assigned to, until the peer goes quiet" {
  var computer = ready(0, Map.of_pairs([(3, 2)]))
  computer.hear(news(2, [0, 1, 2]))
  for _ in 0..patience { expect computer.tick() == :carry_on }
  expect computer.tick() == :start(Pick { map: 3, share: 1, remaining: 1, members: 1 })
}

fn Computer.crash_and_restart(edit self, times: Size) {
  for _ in 0..times {
    @crash()
    @restart()
  }

  for _ in 0..patience { expect @tick() == :carry_on }
}

test "it's silent from its second restart until it finishes a render, and then counts afresh" {
  var computer = ready(0)
  for map in 0..2 {
    computer.crash_and_restart(1)
    expect computer.report(0) is not none
    computer.crash_and_restart(each(1, 3))
    expect computer.report(0) is none
    expect computer.tick() is :start(_) and computer.report(0) is none
    computer.finish_render(map)
    expect computer.report(0) is not none
  }
}

test "saving a held map or dropping a render doesn't end the silence, and stopping does" {
  var computer = ready(0)
  computer.render([0])
  computer.crash_and_restart(2)
  computer.record_saved()
  expect computer.tick() is :start(Pick { map: 1, .. })
  expect computer.hear(news(1, [1])) == [1] and computer.report(0) is none

  computer.hear(news(1, [2, 3]))
  expect computer.tick() == :stop and computer.report(0) is not none

  computer.crash_and_restart(2)
  computer.hear(news(2, []))
  expect computer.report(0) is not none
}
