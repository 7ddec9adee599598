// The command, which runs one scenario under each ordering strategy and compares them.
import cli
import io
import ./command_line { Options, scenario_of }
import ./office
import ./ordering { Strategy }
import ./report { Row }
import ./tally { Tally }

fn exit_code(rows: [Row], maps: Size) -> u8 {
  // One strategy's success doesn't hide another's unfinished maps.
  claim result == if (any row in rows { row.tally.finished != maps }) { 1 } else { 0 }

  if rows.all(row => row.tally.finished == maps) { 0 } else { 1 }
}

fn main() -> u8 {
  // The comparison is fair: every strategy is given the one scenario that the options describe.
  claim scenario_of.calls.size <= 1
  claim before office.run(given, _) {
    scenario_of never called or any scenario_of(_) returned asked { identical(given, asked) }
  }

  // A call isn't seen until it ends, so that lets off the healthy run inside it, and no other.
  claim before scenario_of(_) { office.run never called }
  claim office.run never called or scenario_of called

  options = cli.read<Options>("mapdesk") catch e { return cli.report(e) }
  scenario = scenario_of(options) catch e { return cli.report(e) }
  strategies = Strategy.all.filter(
    strategy => options.strategies.is_empty() or options.strategies.has(strategy)
  )

  var rows = List<Row>()
  io.with_stdout(add => {
    add("{report.heading(scenario)}\n")
    for strategy in strategies {
      events = office.run(scenario, strategy)
      rows.push(Row { strategy, tally: Tally.of(events) })
      if options.trace {
        for event in events { add(report.trace_line(strategy, event)) }
        add("\n")
      }
    }

    add(report.comparison(scenario, rows))
  }) catch e {
    return io.report(3, "mapdesk: the output is incomplete: {e}")
  }

  exit_code(rows, scenario.maps)
}
