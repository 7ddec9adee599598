// The crashes and network splits that a run has to get through.
import ./notation { read_number }
import ./ordering { ComputerId }

pub type Tick = Size

// The ticks from `from` up to but not including `until`, or forever if that's none.
pub data Span { from: Tick, until: Tick? }

pub data Crash { computer: ComputerId, span: Span }
pub data Split { sides: Sides, span: Span }

pub type Sides =
  | all_alone
  | groups(List<List<ComputerId>>)  // The computers that aren't named make up one more group.

pub data Faults { crashes: List<Crash> = [], splits: List<Split> = [] }

pub fn Span.has(self, tick: Int) -> Bool {
  @from <= tick and (@until is none or @until is some(end) and tick < end)
}

// Returns a number that just the computers on the same side have.
pub fn Sides.side_of(self, computer: ComputerId) -> Int {
  match self {
    :all_alone => computer
    :groups(groups) => groups.find_where(group => group.has(computer)) else groups.size
  }
}

pub fn Split.separates(self, a: ComputerId, b: ComputerId, tick: Int) -> Bool {
  @span.has(tick) and @sides.side_of(a) != @sides.side_of(b)
}

pub fn Faults.is_down(self, computer: ComputerId, tick: Int) -> Bool {
  @crashes.any(crash => crash.computer == computer and crash.span.has(tick))
}

// Returns true once a crash that was written with no end has begun, as 1@80 does in tick 80.
pub fn Faults.is_in_endless_crash(self, computer: ComputerId, tick: Int) -> Bool {
  @crashes.any(
    crash => crash.computer == computer and crash.span.has(tick) and crash.span.until is none
  )
}

// Returns true if the computer is down from this tick on. It looks ahead through crashes that
// overlap or touch, so with 1@27-90 and 1@80 it's true in tick 27, before the endless crash begins.
pub fn Faults.never_restarts(self, computer: ComputerId, tick: Int) -> Bool {
  claim result == every later: Int { later < tick or @is_down(computer, later) }

  var at = tick
  loop {
    invariant at >= tick and every earlier in tick..at { @is_down(computer, earlier) }

    crash = @crashes.first_where(crash => crash.computer == computer and crash.span.has(at))
      else return false
    at = crash.span.until else return true
  }
}

// Where splits overlap in time, any one of them is enough to keep two computers apart. This is the
// plain definition, for claims and tests. A run asks its `Partition`, which is checked against it.
pub fn Faults.separates(self, a: ComputerId, b: ComputerId, tick: Int) -> Bool {
  @splits.any(split => split.separates(a, b, tick))
}

// Returns the first tick after this one in which a crash begins or ends.
pub fn Faults.next_crash_or_restart(self, tick: Int) -> Tick? {
  claim if result is some(change) { change > tick }

  // Until then, every crash that's on stays on, and no other begins.
  claim every later: Int {
    if tick <= later and (result is none or result is some(change) and later < change) {
      every crash in @crashes { crash.span.has(later) == crash.span.has(tick) }
    }
  }

  @crashes
    .filter_map(crash => if crash.span.from > tick { crash.span.from } else { crash.span.until })
    .filter(change => change > tick)
    .min()
}

// Returns a computer that a fault names, but that an office of this size doesn't have.
pub fn Faults.unknown_computer(self, computers: Size) -> ComputerId? {
  named = @crashes.map(crash => crash.computer) + @splits.flat_map(split => split.sides.named())
  named.first_where(computer => computer >= computers)
}

fn Sides.named(self) -> List<ComputerId> {
  match self {
    :all_alone => []
    :groups(groups) => groups.flat_map(group => group)
  }
}

// The notation of the command line, as in 3@40, 3@40-90, 0,1/2,3@10-200 and all@0-50.

Span is Shown {
  fn text(self) -> Text {
    if @until is some(end) { "{@from}-{end}" } else { "{@from}" }
  }
}

Sides is Shown {
  fn text(self) -> Text {
    :groups(groups) = self else return "all"
    groups.map(group => group.map(computer => "{computer}").join(",")).join("/")
  }
}

pub Crash is Shown {
  fn text(self) -> Text { "{@computer}@{@span}" }
}

pub Split is Shown {
  fn text(self) -> Text { "{@sides}@{@span}" }
}

pub Crash is FromText {
  misfit = "must be like 3@40 or 3@40-90, and end after it begins"

  fn read(text: Str) -> Crash? {
    (computer, span) = text.cut('@')
    Crash { computer: try read_number(computer), span: try read_span(try span) }
  }
}

pub Split is FromText {
  misfit = "must be like 0,1/2,3@10-200 or all@10, name no computer twice, and end after it begins"

  fn read(text: Str) -> Split? {
    (sides, span) = text.cut('@')
    Split { sides: try read_sides(sides), span: try read_span(try span) }
  }
}

fn read_span(text: Str) -> Span? {
  (first, rest) = text.cut('-')
  from = try read_number(first)
  last = rest else return Span { from, until: none }
  until = try read_number(last)
  if from < until { Span { from, until } } else { none }
}

fn read_sides(text: Str) -> Sides? {
  if text == "all" { return :all_alone }
  var groups = List<List<ComputerId>>(), named = Set<ComputerId>()
  for part in text.split('/') {
    var group = List<ComputerId>()
    for word in part.split(',') {
      computer = try read_number(word)
      if not named.add(computer) { return none }
      group.push(computer)
    }

    groups.push(group)
  }

  :groups(groups)
}
