// These tests run the real main on a simulated machine.
import server/scenarios { CommandResult, run_command }

fn with_tool(scene: fn()) { scenarios.run(main, autostart: false, scene) }

// Returns the cells of a strategy's row.
fn row_of(result: CommandResult, strategy: Str) -> List<Text> {
  line = result.stdout.lines().first_where(line => line.starts_with("{strategy} ")) else return []
  line.words().map(word => "{word}")
}

test "the whole report, for two computers that are apart for a while" with scenarios {
  with_tool(() => {
    expect run_command("--maps 20 --computers 2 --split all@0-60 --crash 1@80") == CommandResult {
      stdout: """
        20 maps, 2 computers, seed 1, delay up to 1, loss 0%
          --crash 1@80
          --split all@0-60

        strategy   finished  duplicates  duplicated ticks  overhead  lost ticks  done at  stopped
        same          20/20           6                56     28.6%           6      188      1/2
        opposite      20/20           0                 0      0.0%           7      133      1/2
        staggered     20/20           0                 0      0.0%           2      128      1/2
        shuffled      20/20           2                14      7.1%           7      147      1/2

        """,
    }
  })
}

test "--strategy picks rows, and doesn't change them" with scenarios {
  with_tool(() => {
    scenario = "--maps 40 --split 0,1@0-90 --delay 3 --loss 20"
    one = run_command("{scenario} --strategy shuffled")
    expect row_of(one, "same") == [] and row_of(one, "shuffled").has("40/40")
    expect row_of(one, "shuffled") == row_of(run_command(scenario), "shuffled")
  })
}

test "a job that nobody is left to finish exits with 1" with scenarios {
  with_tool(() => {
    result = run_command("--maps 5 --computers 1 --crash 0@8")
    expect result.exit_code == 1
    expect row_of(result, "same") == ["same", "0/5", "0", "0", "-", "3", "never", "0/1"]
  })
}

test "an empty list is done at once" with scenarios {
  with_tool(() => {
    result = run_command("--maps 0")
    expect result.exit_code == 0
    expect row_of(result, "same") == ["same", "0/0", "0", "0", "-", "0", "0", "8/8"]
  })
}

test "a fault can't name a computer that isn't there" with scenarios {
  with_tool(() => {
    expect run_command(each("--crash 8@1", "--split 0/8@1")) == CommandResult {
      exit_code: 2,
      stderr: "mapdesk: there's no computer 8: they go from 0 to 7 (see --help)\n",
    }
  })
}

test "a bad value is refused by its option's name" with scenarios {
  option = each(
    "--maps -1",
    "--computers 0",
    "--delay 0",
    "--loss 101",
    "--crash 1@9-5",
    "--split 1",
    "--strategy best",
  )
  with_tool(() => {
    result = run_command(option)
    expect result.exit_code == 2 and result.stdout == ""
    expect result.stderr.starts_with("mapdesk: {option.cut(' ').0}")
  })
}
