// The text that the command prints.
import unicode
import ./office { Action, Event, Scenario }
import ./ordering { Strategy }
import ./tally { Tally }

pub data Row { strategy: Strategy, tally: Tally }

// Describes a scenario, with the options that would repeat its drive, assignments and faults.
pub fn heading(scenario: Scenario) -> Text {
  var text = "{scenario.maps.with_noun("map", "maps")}, "
  text.add("{scenario.computers.with_noun("computer", "computers")}, seed {scenario.seed}, ")
  text.add("delay up to {scenario.links.max_delay}, loss {scenario.links.loss}%\n")
  if scenario.drive is some(beside) { text.add("  --drive {beside}\n") }
  for assignment in scenario.assignments { text.add("  --assign {assignment}\n") }
  for crash in scenario.faults.crashes { text.add("  --crash {crash}\n") }
  for split in scenario.faults.splits { text.add("  --split {split}\n") }
  text
}

pub fn trace_line(strategy: Strategy, event: Event) -> Text {
  "{strategy.name} {event.tick}: computer {event.computer} {describe(event.action)}\n"
}

fn describe(action: Action) -> Text {
  match action {
    :started(pick) => {
      members = pick.members.with_noun("member", "members")
      "starts map {pick.map} (its share is {pick.share} of {pick.remaining}, with {members})"
    }
    :held(map) => "holds map {map}"
    :ended(map, _, :saved) => "saves map {map}"
    :ended(map, _, :saved_again) => "saves map {map}, a duplicate"
    :ended(map, _, :dropped) => "drops map {map}, a duplicate"
    :ended(map, _, :lost) => "loses its work on map {map}"
    :crashed => "crashes"
    :restarted => "restarts"
    :stopped => "stops"
  }
}

pub fn comparison(scenario: Scenario, rows: [Row]) -> Text {
  titles: List<Text> = [
    "strategy", "finished", "duplicates", "duplicated ticks", "overhead", "lost ticks", "done at",
    "stopped",
  ]

  unicode.format_table([titles] + rows.map(row => cells(scenario, row)), [
    :left,
    :right,
    :right,
    :right,
    :right,
    :right,
    :right,
    :right,
  ])
}

fn cells(scenario: Scenario, row: Row) -> List<Text> {
  tally = row.tally
  [
    row.strategy.name,
    "{tally.finished}/{scenario.maps}",
    "{tally.duplicates}",
    "{tally.duplicated_ticks}",
    overhead(tally),
    "{tally.lost_ticks}",
    if tally.finished < scenario.maps { "never" } else { "{tally.last_save else 0}" },
    "{tally.stopped}/{scenario.computers}",
  ]
}

// Returns the duplicated effort as a percentage of the useful effort.
fn overhead(tally: Tally) -> Text {
  if tally.useful_ticks == 0 { return "-" }
  "{(100.0 * F64(tally.duplicated_ticks) / F64(tally.useful_ticks)).to_fixed(1)}%"
}
