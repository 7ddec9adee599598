// The command, which runs one scenario under each ordering strategy and compares them.
import cli
import io
import ./chaos { healthy_ticks, with_random_faults }
import ./command_line { Options, written_scenario }
import ./office { Scenario }
import ./ordering { Strategy }
import ./report { Row }
import ./tally { Tally }

fn main() -> u8 {
  // The comparison is fair: it's made once, with the scenario that the options describe.
  claim before compare(given, _, _) {
    compare never called and any written_scenario(options) returned written {
      identical(given, with_random_faults(written, options.random_crashes, options.random_splits))
    }
  }

  // The only other run is the healthy one. A command pays for it only if it's been accepted, and
  // asks for random faults.
  claim never uses office.run except [compare, healthy_ticks]
  claim before healthy_ticks(_, _, _) {
    any written_scenario(options) returned _ {
      options.random_crashes > 0 or options.random_splits > 0
    }
  }

  options = cli.read<Options>("mapdesk") catch e { return cli.report(e) }
  written = written_scenario(options) catch e { return cli.report(e) }
  scenario = with_random_faults(written, options.random_crashes, options.random_splits)
  strategies = Strategy.all.filter(
    strategy => options.strategies.is_empty() or options.strategies.has(strategy)
  )

  rows = compare(scenario, strategies, options.trace) catch e {
    return io.report(3, "mapdesk: the output is incomplete: {e}")
  }

  exit_code(rows, scenario.maps)
}

// Runs each strategy and prints the report. Returns the rows of its table.
fn compare(scenario: Scenario, strategies: [Strategy], is_traced: Bool) -> List<Row> {
  // Every strategy is given the same scenario.
  claim before office.run(given, _) { identical(given, scenario) }

  var rows = List<Row>()
  io.with_stdout(add => {
    add("{report.heading(scenario)}\n")
    for strategy in strategies {
      events = office.run(scenario, strategy)
      rows.push(Row { strategy, tally: Tally.of(events) })
      if is_traced {
        for event in events { add(report.trace_line(strategy, event)) }
        add("\n")
      }
    }

    add(report.comparison(scenario, rows))
  })

  rows
}

fn exit_code(rows: [Row], maps: Size) -> u8 {
  // One strategy's success doesn't hide another's unfinished maps.
  claim result == if (any row in rows { row.tally.finished != maps }) { 1 } else { 0 }

  if rows.all(row => row.tally.finished == maps) { 0 } else { 1 }
}

// All strategies meet the same random faults, whichever of them are asked for.
pub proof fn strategies_change_no_fault(options: Options, strategies: List<Strategy>) {
  spec other = Options { ..options, strategies }
  claim if written_scenario(options) returns a and written_scenario(other) returns b {
    with_random_faults(a, options.random_crashes, options.random_splits).faults
      == with_random_faults(b, other.random_crashes, other.random_splits).faults
  }
}
