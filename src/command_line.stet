// The command's options, the scenario that they describe, and the reasons for refusing them.
import cli
import system
import ./assignments { Assignment, has_no_repeats, repeated_map }
import ./faults { Crash, Faults, Split }
import ./network { Delay, Links, Percent }
import ./office { Scenario }
import ./ordering { ComputerId, Strategy }

const max_quoted_bytes = 1000  // A LogLine cuts off the text that it quotes after this many.

// Counts have 32 bits, which is more than fits in memory, and keeps sums of ticks from overflowing.
type Count = u32
type Computers = Int where 1 <= it <= 4_294_967_295

// Simulates computers that render a list of maps with no coordinator, and compares how much effort
// each ordering strategy duplicates. Computers are numbered from 0, and time is in ticks.
pub data Options {
  maps: Count = 300,  // how many maps to render
  computers: Computers = 8,  // how many computers share them
  drive: ComputerId?,  // finish a map only by saving it to a shared drive beside this computer
  assignments: List<Text>,  // have a computer render these maps first, numbered from 0 (2:10,11,40)
  crashes: List<Crash>,  // take a computer down, for good (3@40) or for a while (3@40-90)
  splits: List<Split>,  // cut groups off from each other and the rest (0,1/2,3@10-200 or all@0-50)
  random_crashes: Count = 0,  // add this many crashes, chosen by the seed
  random_splits: Count = 0,  // add this many splits, chosen by the seed
  delay: Delay = 1,  // the longest that a message takes
  loss: Percent = 0,  // how many messages in 100 are lost
  strategies: List<Strategy>,  // run only this strategy
  seed: Int = 1,  // decides everything that's left to chance
  trace: Bool,  // also print what each computer does
}

pub Options is cli.Cli {
  maps as "--maps N",
  computers as "--computers N",
  drive as "--drive WHO",
  assignments as "--assign WHO:MAPS",
  crashes as "--crash WHO@WHEN",
  splits as "--split GROUPS@WHEN",
  random_crashes as "--random-crashes N",
  random_splits as "--random-splits N",
  delay as "--delay TICKS",
  loss as "--loss PERCENT",
  strategies as "--strategy",
  seed as "--seed N"
}

// Returns the scenario as it's written, before any random faults are added, or refuses the options.
pub fn written_scenario(options: Options) -> Scenario {
  // The scenario is the one that was asked for.
  claim if succeeds {
    result.maps == options.maps
      and result.computers == options.computers
      and result.faults.crashes == options.crashes
      and result.faults.splits == options.splits
      and result.links.max_delay == options.delay
      and result.links.loss == options.loss
      and result.seed == options.seed
      and result.drive == options.drive
  }

  // A drive is beside a computer that's there, and no split keeps anybody from it forever.
  claim if succeeds and options.drive is some(beside) {
    beside < options.computers
      and every split in result.faults.splits { split.span.until is not none }
  }

  // It has the assignments that were written, which fit the job and name no map twice.
  claim if succeeds { are_assignments_of(result.assignments, options) }

  faults = Faults { crashes: options.crashes, splits: options.splits }
  check_faults(faults, options.computers)
  if options.drive is some(beside) { check_drive(beside, faults, options.computers) }
  Scenario {
    maps: options.maps,
    computers: options.computers,
    faults,
    links: Links { max_delay: options.delay, loss: options.loss },
    seed: options.seed,
    drive: options.drive,
    assignments: read_assignments(options),
  }
}

fn check_faults(faults: Faults, computers: Computers) {
  if faults.unknown_computer(computers) is some(id) { fail unknown_computer(id, computers) }
}

fn check_drive(beside: ComputerId, faults: Faults, computers: Computers) {
  if beside >= computers { fail unknown_computer(beside, computers) }
  if faults.splits.first_where(split => split.span.until is none) is some(split) {
    written = system.unquoted_line("{split}")
    fail refusal("--split {written} never ends, so a computer might wait forever for the drive")
  }
}

spec fn are_assignments_of(assignments: [Assignment], options: Options) -> Bool {
  assignments.size == options.assignments.size
    and has_no_repeats(assignments)
    and every at, assignment in assignments {
      Assignment.read(options.assignments[at]) == assignment
        and assignment.computer < options.computers
        and every map in assignment.maps { map < options.maps }
    }
}

// These are read here and not by cli, whose message wouldn't show a map that's too large to read.
fn read_assignments(options: Options) -> List<Assignment> {
  claim if succeeds { are_assignments_of(result, options) }

  var assignments = List<Assignment>()
  for text in options.assignments {
    assignment = Assignment.read(text) else fail unreadable_assignment(text)
    if assignment.computer >= options.computers {
      fail unknown_computer(assignment.computer, options.computers)
    }

    if assignment.maps.first_where(map => map >= options.maps) is some(map) {
      fail refusal("there's no map {map}: the job has {options.maps}, numbered from 0")
    }

    assignments.push(assignment)
  }

  if repeated_map(assignments) is some(map) { fail refusal("map {map} is assigned twice") }
  assignments
}

fn unreadable_assignment(text: Str) -> cli.Error {
  misfit: LogLine = "--assign must be a computer and maps of the job, like 2:10,11,40, and not"

  // Quotes show where the text begins and ends, even if it's empty or has stray spaces. They're
  // given up only for text that they would cut off, since the bad map may be at its end.
  if text.size <= max_quoted_bytes {
    refusal("{misfit} {text}")
  } else {
    refusal("{misfit} {system.unquoted_line(text)}")
  }
}

fn unknown_computer(id: ComputerId, computers: Computers) -> cli.Error {
  refusal("there's no computer {id}: they go from 0 to {computers - 1}")
}

fn refusal(reason: LogLine) -> cli.Error { cli.invalid("mapdesk", reason) }
