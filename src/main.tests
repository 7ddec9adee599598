// These tests run the real main on a simulated machine. So do those in end_to_end/, which has a
// file for each further subject, and shares the helpers here.
import server/scenarios { CommandResult, run_command }

pub fn with_tool(scene: fn()) { scenarios.run(main, autostart: false, scene) }

// Returns the cells of a strategy's row.
pub fn row_of(result: CommandResult, strategy: Str) -> List<Text> {
  line = result.stdout.lines().first_where(line => line.starts_with("{strategy} ")) else return []
  line.words().map(word => "{word}")
}

// Returns the options that the heading lists, such as "--crash 1@80".
pub fn options_in_heading(result: CommandResult) -> List<Text> {
  result.stdout.lines().filter(line => line.starts_with("  --")).map(line => "{line.trim()}")
}

// The report.

test "the whole report, for two computers that are apart for a while" with scenarios {
  with_tool(() => {
    expect run_command("--maps 20 --computers 2 --split all@0-60 --crash 1@80") == CommandResult {
      stdout: """
        20 maps, 2 computers, seed 1, delay up to 1, loss 0%
          --crash 1@80
          --split all@0-60

        strategy   finished  duplicates  duplicated ticks  overhead  lost ticks  done at  stopped
        same          20/20           6                56     28.6%           6      188      1/2
        opposite      20/20           0                 0      0.0%           7      133      1/2
        staggered     20/20           0                 0      0.0%           2      128      1/2
        shuffled      20/20           2                14      7.1%           7      147      1/2
        grid          20/20           0                 0      0.0%           2      128      1/2

        """,
    }
  })
}

test "the whole report, when splits overlap and touch" with scenarios {
  splits = "--split 0,1/2@10-50 --split 1,2,3@30-70 --split all@70-80"
  with_tool(() => {
    expect run_command("--maps 40 --computers 6 {splits}") == CommandResult {
      stdout: """
        40 maps, 6 computers, seed 1, delay up to 1, loss 0%
          --split 0,1/2@10-50
          --split 1,2,3@30-70
          --split all@70-80

        strategy   finished  duplicates  duplicated ticks  overhead  lost ticks  done at  stopped
        same          40/40          30               255     63.4%           0      133      6/6
        opposite      40/40          28               227     56.5%           0      134      6/6
        staggered     40/40           8                58     14.4%           0       85      6/6
        shuffled      40/40          16               130     32.3%           0      112      6/6
        grid          40/40          15               142     35.3%           0      115      6/6

        """,
    }
  })
}

test "a computer that comes back ages later learns that the job is done" with scenarios {
  scenario = "--maps 2 --computers 2 --crash 1@0-1000000000000 --strategy same --trace"
  with_tool(() => {
    expect run_command(scenario) == CommandResult {
      stdout: """
        2 maps, 2 computers, seed 1, delay up to 1, loss 0%
          --crash 1@0-1000000000000

        same 0: computer 1 crashes
        same 5: computer 0 starts map 0 (its share is 2 of 2, with 1 member)
        same 14: computer 0 saves map 0
        same 14: computer 0 starts map 1 (its share is 1 of 1, with 1 member)
        same 24: computer 0 saves map 1
        same 24: computer 0 stops
        same 1000000000000: computer 1 restarts
        same 1000000000002: computer 1 stops

        strategy  finished  duplicates  duplicated ticks  overhead  lost ticks  done at  stopped
        same           2/2           0                 0      0.0%           0       24      2/2

        """,
    }
  })
}

test "--trace tells the story behind a row" with scenarios {
  scenario = "--maps 4 --computers 2 --split all@0-22 --crash 1@27-29"
  with_tool(() => {
    expect run_command("{scenario} --strategy same --trace") == CommandResult {
      stdout: """
        4 maps, 2 computers, seed 1, delay up to 1, loss 0%
          --crash 1@27-29
          --split all@0-22

        same 5: computer 0 starts map 0 (its share is 4 of 4, with 1 member)
        same 5: computer 1 starts map 0 (its share is 4 of 4, with 1 member)
        same 14: computer 0 saves map 0
        same 14: computer 0 starts map 1 (its share is 3 of 3, with 1 member)
        same 14: computer 1 saves map 0, a duplicate
        same 14: computer 1 starts map 1 (its share is 3 of 3, with 1 member)
        same 24: computer 0 saves map 1
        same 24: computer 0 starts map 2 (its share is 1 of 2, with 2 members)
        same 24: computer 1 saves map 1, a duplicate
        same 24: computer 1 starts map 3 (its share is 1 of 2, with 2 members)
        same 27: computer 1 crashes
        same 27: computer 1 loses its work on map 3
        same 29: computer 1 restarts
        same 30: computer 0 saves map 2
        same 30: computer 0 starts map 3 (its share is 1 of 1, with 2 members)
        same 42: computer 0 saves map 3
        same 42: computer 0 stops
        same 43: computer 1 stops

        strategy  finished  duplicates  duplicated ticks  overhead  lost ticks  done at  stopped
        same           4/4           2                19     51.4%           3       42      2/2

        """,
    }

    expect run_command("--maps 1 --computers 2 --split all@0-12 --crash 1@0-3 --trace").stdout
      .contains("same 15: computer 1 drops map 0, a duplicate\n")
  })
}

test "an empty list is done at once" with scenarios {
  with_tool(() => {
    result = run_command("--maps 0")
    expect result.exit_code == 0
    expect row_of(result, "same") == ["same", "0/0", "0", "0", "-", "0", "0", "8/8"]
  })
}

test "with no maps, every computer stops in tick 0" with scenarios {
  scenario = "--maps 0 --computers 2 --strategy grid --trace"
  with_tool(() => {
    expect run_command(scenario) == CommandResult {
      stdout: """
        0 maps, 2 computers, seed 1, delay up to 1, loss 0%

        grid 0: computer 0 stops
        grid 0: computer 1 stops

        strategy  finished  duplicates  duplicated ticks  overhead  lost ticks  done at  stopped
        grid           0/0           0                 0         -           0        0      2/2

        """,
    }
  })
}

test "--help lists --assign" with scenarios {
  with_tool(() => {
    expect run_command("--help").stdout.contains("\n  --assign WHO:MAPS ")
  })
}

// Strategies.

test "--strategy picks rows, and doesn't change them" with scenarios {
  with_tool(() => {
    scenario = "--maps 40 --split 0,1@0-90 --delay 3 --loss 20"
    one = run_command("{scenario} --strategy shuffled")
    expect row_of(one, "same") == [] and row_of(one, "shuffled").has("40/40")
    expect row_of(one, "shuffled") == row_of(run_command(scenario), "shuffled")
  })
}

test "each strategy has one row, in the usual order, however it's asked for" with scenarios {
  scenario = "--maps 20 --computers 2 --crash 0@112 --crash 1@112 --split all@0-60"
  strategies = "--strategy grid --strategy shuffled --strategy grid"
  with_tool(() => {
    expect run_command("{scenario} {strategies}") == CommandResult {
      exit_code: 1,
      stdout: """
        20 maps, 2 computers, seed 1, delay up to 1, loss 0%
          --crash 0@112
          --crash 1@112
          --split all@0-60

        strategy  finished  duplicates  duplicated ticks  overhead  lost ticks  done at  stopped
        shuffled     19/20           2                14      7.4%           3    never      0/2
        grid         20/20           0                 0      0.0%           0      111      1/2

        """,
    }
  })
}

test "--seed decides the shuffled orders" with scenarios {
  with_tool(() => {
    result = run_command("--maps 20 --computers 2 --split all@0-60 --seed 2 --strategy shuffled")
    expect row_of(result, "shuffled") == ["shuffled", "20/20", "3", "17", "8.3%", "0", "119", "2/2"]
  })
}

// Each gets through about 215 of the 300 maps, of which two random orders would share about 155.
test "on a grid, two computers that are long apart don't repeat nearly all of each other's work"
    with scenarios {
  with_tool(() => {
    row = row_of(run_command("--computers 2 --split all@0-2200 --strategy grid"), "grid")
    expect row[2].to_int() is some(duplicates) and duplicates <= 170
  })
}

// The exit code.

test "a job that nobody is left to finish exits with 1" with scenarios {
  with_tool(() => {
    result = run_command("--maps 5 --computers 1 --crash 0@8")
    expect result.exit_code == 1
    expect row_of(result, "same") == ["same", "0/5", "0", "0", "-", "3", "never", "0/1"]
  })
}

test "it exits with 1 if even one of the strategies that ran is left unfinished" with scenarios {
  with_tool(() => {
    scenario = "--maps 20 --computers 2 --split all@0-60 --crash 0@120 --crash 1@120"
    result = run_command(scenario)
    expect result.exit_code == 1
    expect row_of(result, "same") == ["same", "17/20", "6", "56", "35.7%", "17", "never", "0/2"]
    expect row_of(result, "grid") == ["grid", "20/20", "0", "0", "0.0%", "0", "111", "2/2"]
    expect run_command("{scenario} --strategy grid --strategy opposite").exit_code == 0
  })
}

test "a strategy that's named counts toward the exit code, wherever its row is" with scenarios {
  scenario = "--maps 20 --computers 2 --split all@0-60 --crash 0@112 --crash 1@112"
  with_tool(() => {
    result = run_command("{scenario} --strategy opposite --strategy shuffled --strategy grid")
    expect result.exit_code == 1
    expect Strategy.all.map(strategy => row_of(result, strategy.name).get(1) else "no row")
      == ["no row", "20/20", "no row", "19/20", "20/20"]
  })
}
