// The rules that every computer follows. A computer sees nothing but the reports that reach it.
//
// In each tick, whatever drives it calls `hear` for each report that has arrived, `finish_render`
// if a render is complete, `record_saved` if what it holds has been saved, and then `tick`. Last,
// it sends `report` to every other computer. For ticks that it skips, it calls `pass_time`.
// It calls `crash` when the computer goes down, and `restart` when it comes back.
import bitset { BitSet }
import ./division { divide, seat_for }
import ./ordering { ComputerId, MapId, Orders }

part agreement

// A peer that has gone unheard for this many ticks counts as unreachable. A computer also listens
// for this long after it boots, so that it doesn't start work as if it were alone.
const patience = 5

// A working computer goes silent once it has restarted this often without finishing a render.
const restarts_to_go_silent = 2

pub type Activity = idle | rendering(MapId) | stopped

// The only message. It carries all of the sender's records, so one that's lost needs no retry.
// `sent_at` puts one sender's reports in order. It's a tick, since a crash would reset an uptime.
pub data Report {
  from: ComputerId,
  sent_at: Int,
  finished: BitSet,
  held: BitSet,
  activity: Activity,
}

// A map to start, with the sizes of the division that it came from.
pub data Pick { map: MapId, share: Size, remaining: Size, members: Size }
pub type Decision = carry_on | start(Pick) | stop

type Peer {
  latest: Frozen<Report>,  // The last to be sent. Every computer that got it shares the one copy.
  heard_at: Int,           // This computer's uptime when it last got any report from the peer.
}

pub type Computer {
  pub readonly id: ComputerId,
  pub readonly orders: Frozen<Orders>,
  pub readonly finished: BitSet,  // The completion records, which are on disk and survive a crash.
  pub readonly held: BitSet = BitSet.new(),  // Rendered, but not saved yet. These are on disk too.
  pub readonly activity: Activity = :idle,
  peers: List<Peer?>,  // The latest news of each computer, by id.
  uptime: Int = 0,
  restarts: Int = 0,  // Since it last finished a render. The count is on disk.
}
  claim @id < @peers.size and @peers.size == @orders.by_computer.size

  // A computer stops only when it knows that every map has a saved result.
  claim if @activity is :stopped {
    every map in 0..@orders.maps { @finished.has(map) }
  }

  // It never works on a map that it knows is finished, or that it holds.
  claim if @activity is :rendering(map) {
    map < @orders.maps and not @finished.has(map) and not @held.has(map)
  }

  // It keeps no copy of a map that it knows is finished, so a stopped computer holds nothing.
  claim every map: Int {
    if @held.has(map) { map < @orders.maps and not @finished.has(map) }
  }

  // While it has news of a peer, that's never replaced by something that the peer said earlier.
  claim every method {
    every id, peer in old @peers {
      if peer is some(before) and @peers[id] is some(after) {
        after.latest.sent_at >= before.latest.sent_at
      }
    }
  }

// A computer's members are itself and the peers that it has news of.
pub spec fn Computer.has_member(self, id: Int) -> Bool {
  id == @id or @peers.get(id) is some(some(_))
}

// A map remains unless the computer has its record, holds it, or has news that a peer is rendering
// or holding it.
pub spec fn Computer.has_remaining(self, map: Int) -> Bool {
  0 <= map < @orders.maps
    and not @finished.has(map)
    and not @held.has(map)
    and not any_has(@peers, map)
}

// The computer has put work into this map that isn't saved.
pub spec fn Computer.has_unsaved(self, map: Int) -> Bool {
  @held.has(map) or @activity is :rendering(current) and current == map
}

spec fn any_has(peers: [Peer?], map: Int) -> Bool {
  any peer in peers {
    peer is some(news)
      and (news.latest.held.has(map) or news.latest.activity is :rendering(taken) and taken == map)
  }
}

spec fn is_ascending(numbers: [Size]) -> Bool { numbers.strictly_sorted((a, b) => a < b) }

pub fn Computer.new(id: ComputerId, orders: Frozen<Orders>) -> Computer {
  require id < orders.by_computer.size
  claim result.id == id and identical(result.orders, orders) and result.activity is :idle
  claim every other: Int { result.has_member(other) == (other == id) }
  claim every map: Int { not result.finished.has(map) and not result.held.has(map) }

  Computer { id, orders, finished: BitSet.new(), peers: List.filled(orders.by_computer.size, none) }
}

// Takes in a peer's records, and drops any render or held copy that they show isn't needed. Returns
// the maps that it dropped, in order.
pub fn Computer.hear(edit self, report: Frozen<Report>) -> ignorable List<MapId> {
  claim every map: Int {
    @finished.has(map) == ((old @finished).has(map) or report.finished.has(map))
  }

  // Late or not, the report counts as hearing from its sender.
  claim @has_member(report.from) and @peers[report.from]?.heard_at == @uptime

  // The computer believes whichever was sent later, the report or the news that it had.
  claim @peers[report.from] is some(after)
    and if (old @peers)[report.from] is some(before) and before.latest.sent_at > report.sent_at {
      identical(after.latest, before.latest)
    } else {
      identical(after.latest, report)
    }

  // The report says nothing of what anybody else is doing.
  claim every id, peer in @peers { id == report.from or peer == (old @peers)[id] }
  claim @uptime == old @uptime and @restarts == old @restarts

  // It ends a render of a finished map, and nothing else. So a stopped computer stays stopped.
  claim @activity
    == if (old @activity) is :rendering(map) and @finished.has(map) { :idle } else { old @activity }

  // It gives up a copy only for that map's record, and says exactly what it gave up.
  claim every map: Int {
    @held.has(map) == ((old @held).has(map) and not report.finished.has(map))
  }

  claim is_ascending(result)
  claim every map in result { (old self).has_unsaved(map) and report.finished.has(map) }
  claim every map in 0..@orders.maps {
    if (old self).has_unsaved(map) and report.finished.has(map) { result.has(map) }
  }

  dropped = @drop_work_on(report.finished)
  @finished.add_all(report.finished)
  if edit @peers[report.from] is some(news) and news.latest.sent_at > report.sent_at {
    news.heard_at = @uptime
  } else {
    @peers[report.from] = Peer { latest: report, heard_at: @uptime }
  }

  dropped
}

// Gives up any render or copy of these maps, and returns those that it had, in order.
fn Computer.drop_work_on(edit self, maps: BitSet) -> List<MapId> {
  ends_render = @activity is :rendering(map) and maps.has(map)
  if not ends_render and not @held.has_any(maps) { return [] }  // Most reports end nothing.
  dropped = @unsaved().filter(map => maps.has(map))
  @held.remove_all(maps)
  if ends_render { @activity = :idle }
  dropped
}

// Returns the maps that it holds and the one that it's rendering, in order.
pub fn Computer.unsaved(self) -> List<MapId> {
  claim is_ascending(result)
  claim every map in result { @has_unsaved(map) }
  claim every map in 0..@orders.maps {
    if @has_unsaved(map) { result.has(map) }
  }

  var maps = copy @held
  if @activity is :rendering(map) { maps.add(map) }
  maps.list()
}

// Puts the rendered map on the computer's own disk, where it's held until it can be saved.
pub fn Computer.finish_render(edit self, map: MapId) {
  require @activity == :rendering(map)
  claim every other: Int { @held.has(other) == (other == map or (old @held).has(other)) }

  // A render makes no record.
  claim identical(@finished, old @finished)

  // It frees the computer, and leaves its news of peers as it was.
  claim @activity is :idle and @peers == old @peers and @uptime == old @uptime

  // Nothing else clears the count of restarts.
  claim @restarts == 0

  @held.add(map)
  @activity = :idle
  @restarts = 0
}

// Call this only after all that it holds is saved. Other computers will stop on the strength of it.
pub fn Computer.record_saved(edit self) {
  claim every map: Int {
    @finished.has(map) == ((old @held).has(map) or (old @finished).has(map)) and not @held.has(map)
  }

  // It leaves any render in progress, and its news of peers, as they were.
  claim @activity == old @activity and @peers == old @peers and @uptime == old @uptime
  claim @restarts == old @restarts

  @finished.add_all(@held)
  @held = BitSet.new()  // A cleared set would keep its size, and slow every report.
}

// Loses the render in progress and all news of peers, but no records or held maps.
pub fn Computer.crash(edit self) {
  claim identical(@finished, old @finished) and identical(@held, old @held)
  claim every id: Int { @has_member(id) == (id == @id) }
  claim @uptime == 0 and @activity == if (old @activity) is :stopped { :stopped } else { :idle }
  claim @restarts == old @restarts

  if @activity is :rendering(_) { @activity = :idle }
  for edit peer in @peers { peer = none }
  @uptime = 0
}

// The boot in tick 0 isn't a restart.
pub fn Computer.restart(edit self) {
  claim identical(self, Computer { ..old self, restarts: old @restarts + 1 })

  @restarts += 1
}

// Forgets the peers that have gone unheard for too long once these ticks have passed.
pub fn Computer.pass_time(edit self, ticks: Int) {
  claim identical(@finished, old @finished) and identical(@held, old @held)
  claim @activity == old @activity and @uptime == old @uptime + ticks and @restarts == old @restarts
  claim every id, peer in old @peers {
    @peers[id]
      == if peer is some(news) and @uptime - news.heard_at <= patience { peer } else { none }
  }

  @uptime += ticks
  for edit peer in @peers {
    if peer is some(news) and @uptime - news.heard_at > patience { peer = none }
  }
}

pub fn Computer.tick(edit self) -> Decision {
  claim identical(@finished, old @finished) and identical(@held, old @held)
  claim @restarts == old @restarts
  claim match result {
    :carry_on => @activity == old @activity
    :start(pick) => @activity == :rendering(pick.map) and not @finished.has(pick.map)
    :stop => @activity is :stopped
  }

  // A free computer that knows that every map is saved does stop.
  claim if (old @activity) is :idle and (every map in 0..@orders.maps { @finished.has(map) }) {
    result is :stop
  }

  // It starts no map but the first of its own share. Once it's free and has listened for long
  // enough, it waits only if that share is empty.
  claim every seat, member in @members() {
    if member == @id {
      share = divide(@orders, @members(), @remaining())[seat]
      match result {
        :start(pick) =>
          (old @activity) is :idle and @uptime > patience and share.first() == pick.map
        :carry_on => @activity is not :idle or @uptime <= patience or share.is_empty()
        :stop => true
      }
    }
  }

  // It never starts a map that it holds, or that its news says a peer holds.
  claim if result is :start(pick) {
    not @held.has(pick.map) and every peer in @peers {
      if peer is some(news) { not news.latest.held.has(pick.map) }
    }
  }

  // It leaves alone a map that a peer is rendering. And peers never all wait for each other: while
  // a map remains, a free computer leaves it only to a member that it's assigned to, or to one with
  // a lower id.
  claim if result is :start(pick) { @has_remaining(pick.map) }
  claim if result is :carry_on and @activity is :idle and @uptime > patience {
    @members()[0] < @id
      or every map in @remaining() { seat_for(@orders, @members(), map) is not none }
  }

  // While a remaining map is assigned to it, it starts no other, and doesn't wait for anybody.
  claim every map in @remaining() {
    if @orders.assigned.get(map) == @id {
      match result {
        :start(pick) => @orders.assigned.get(pick.map) == @id
        :carry_on => @activity is not :idle or @uptime <= patience
        :stop => true
      }
    }
  }

  // It forgets just the peers that have gone unheard for too long.
  claim @uptime == old @uptime + 1
  claim every id, peer in old @peers {
    @peers[id]
      == if peer is some(news) and @uptime - news.heard_at <= patience { peer } else { none }
  }

  @pass_time(1)
  if @activity is not :idle { return :carry_on }
  if @finished.complement(@orders.maps).is_empty() {
    @activity = :stopped
    return :stop
  }

  if @uptime <= patience { return :carry_on }
  pick = @pick() else return :carry_on
  spec free = self
  @activity = :rendering(pick.map)
  proof same_view_gives_same_lists(free, self)
  :start(pick)
}

// Returns the first map of this computer's share, or none if the share is empty. Dividing again
// for each map lets a fast computer relieve a slow one, and leaves no old plan to go stale.
fn Computer.pick(self) -> Pick? {
  claim if result is some(pick) { @has_remaining(pick.map) }
  claim if result is none {
    @members()[0] < @id
      or every map in @remaining() { seat_for(@orders, @members(), map) is not none }
  }

  claim every map in @remaining() {
    if @orders.assigned.get(map) == @id {
      result is some(pick) and @orders.assigned.get(pick.map) == @id
    }
  }

  claim every seat, member in @members() {
    if member == @id {
      result?.map == divide(@orders, @members(), @remaining())[seat].first()
    }
  }

  members = @members()
  remaining = @remaining()
  seat = members.find(@id) else panic("a computer is always one of its own members")
  share = divide(@orders, members, remaining)[seat]
  map = try share.first()
  Pick { map, share: share.size, remaining: remaining.size, members: members.size }
}

// Returns this computer and the peers that it can hear, in order of id.
fn Computer.members(self) -> List<ComputerId> {
  claim is_ascending(result) and result.has(@id)
  claim every id in result { @has_member(id) }
  claim every id in 0..@peers.size {
    if @has_member(id) { result.has(id) }
  }

  ids = List.filled_by(@peers.size, id => Size(id))
  prove ids[@id] == @id
  ids.filter(id => id == @id or @peers[id] is not none)
}

// Returns the maps that aren't known to be finished or held, and that no peer is rendering. A map
// drops out when it's started and not when it's saved, so peers agree on this list even in the tick
// when only one of them knows of the save. That's why a healthy network duplicates nothing.
fn Computer.remaining(self) -> List<MapId> {
  claim is_ascending(result)
  claim every map in result { @has_remaining(map) }
  claim every map in 0..@orders.maps {
    if @has_remaining(map) { result.has(map) }
  }

  var remaining = @finished.complement(@orders.maps)
  remaining.remove_all(@held)
  for at, peer in @peers {
    invariant every map: Int {
      remaining.has(map)
        == (0 <= map < @orders.maps
          and not @finished.has(map)
          and not @held.has(map)
          and not any_has(@peers[..at], map))
    }

    news = peer else continue
    remaining.remove_all(news.latest.held)
    if news.latest.activity is :rendering(map) { remaining.remove(map) }
  }

  remaining.list()
}

// Returns what to tell the others. A stopped computer speaks only while a peer still needs it.
// One that keeps crashing goes silent, or its peers would wait for a share that it never renders.
pub fn Computer.report(self, now: Int) -> Report? {
  claim if result is some(report) {
    report.from == @id
      and report.sent_at == now
      and identical(report.finished, @finished)
      and identical(report.held, @held)
      and report.activity == @activity
  }

  // A working computer is silent just when it has restarted twice with no render finished since.
  // The 2 is written out, so that the claim checks the constant.
  claim if @activity is not :stopped { (result is none) == (@restarts >= 2) }

  // However often it restarts, a stopped one answers unless every peer in its news has stopped.
  claim if @activity is :stopped {
    (result is none) == every peer in @peers {
      if peer is some(news) { news.latest.activity is :stopped }
    }
  }

  speaks = if @activity is :stopped {
    @peers.any(peer => peer is some(news) and news.latest.activity is not :stopped)
  } else {
    @restarts < restarts_to_go_silent
  }

  if not speaks { return none }
  Report { from: @id, sent_at: now, finished: @finished, held: @held, activity: @activity }
}
