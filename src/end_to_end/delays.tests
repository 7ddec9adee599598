// A slow network, on which reports can overtake each other.
import server/scenarios { CommandResult, run_command }
import /src/main { row_of, with_tool }

test "--delay slows the network, so that peers act on old news" with scenarios {
  with_tool(() => {
    expect row_of(run_command("--delay 6 --strategy same"), "same")
      == ["same", "300/300", "28", "300", "9.8%", "0", "442", "8/8"]
  })
}

// In tick 7, computer 0 hears that 1 is rendering map 1. In ticks 8 and 9 it hears that 1 was idle.
test "a late report doesn't make a computer start a map that its peer is rendering" with scenarios {
  scenario = "--maps 2 --computers 2 --seed 102 --delay 6 --strategy same --trace"
  with_tool(() => {
    expect run_command(scenario) == CommandResult {
      stdout: """
        2 maps, 2 computers, seed 102, delay up to 6, loss 0%

        same 5: computer 0 starts map 0 (its share is 1 of 2, with 2 members)
        same 5: computer 1 starts map 1 (its share is 1 of 2, with 2 members)
        same 10: computer 0 saves map 0
        same 13: computer 1 saves map 1
        same 14: computer 1 stops
        same 15: computer 0 stops

        strategy  finished  duplicates  duplicated ticks  overhead  lost ticks  done at  stopped
        same           2/2           0                 0      0.0%           0       13      2/2

        """,
    }
  })
}

test "a report from after a restart is newer than any from before the crash" with scenarios {
  scenario = "--maps 3 --computers 2 --seed 4 --delay 3"
  with_tool(() => {
    expect run_command("{scenario} --crash 1@13-15 --strategy same --trace") == CommandResult {
      stdout: """
        3 maps, 2 computers, seed 4, delay up to 3, loss 0%
          --crash 1@13-15

        same 5: computer 0 starts map 0 (its share is 2 of 3, with 2 members)
        same 5: computer 1 starts map 1 (its share is 1 of 3, with 2 members)
        same 13: computer 1 crashes
        same 13: computer 1 loses its work on map 1
        same 15: computer 1 restarts
        same 16: computer 0 saves map 0
        same 16: computer 0 starts map 1 (its share is 1 of 2, with 2 members)
        same 25: computer 0 saves map 1
        same 25: computer 0 starts map 2 (its share is 1 of 1, with 2 members)
        same 32: computer 0 saves map 2
        same 32: computer 0 stops
        same 34: computer 1 stops

        strategy  finished  duplicates  duplicated ticks  overhead  lost ticks  done at  stopped
        same           3/3           0                 0      0.0%           8       32      2/2

        """,
    }
  })
}

test "late reports, with delays that are longer than a computer waits for a peer" with scenarios {
  with_tool(() => {
    expect row_of(run_command("--maps 4 --computers 2 --seed 15 --delay 12"), "same")
      == ["same", "4/4", "0", "0", "0.0%", "0", "27", "2/2"]
    expect row_of(run_command("--maps 5 --computers 2 --seed 8 --delay 40"), "same")
      == ["same", "5/5", "3", "11", "35.5%", "0", "27", "2/2"]
  })
}

test "a slow message still arrives while no computer has anything to say" with scenarios {
  scenario = "--maps 2 --computers 3 --delay 30 --crash 1@0-1000 --crash 2@0-20"
  with_tool(() => {
    expect row_of(run_command(scenario), "same")
      == ["same", "2/2", "2", "11", "57.9%", "0", "24", "3/3"]
  })
}

test "the whole report, when many reports are late" with scenarios {
  with_tool(() => {
    expect run_command("--delay 10") == CommandResult {
      stdout: """
        300 maps, 8 computers, seed 1, delay up to 10, loss 0%

        strategy   finished  duplicates  duplicated ticks  overhead  lost ticks  done at  stopped
        same        300/300          64               645     21.0%           0      480      8/8
        opposite    300/300          24               226      7.4%           0      435      8/8
        staggered   300/300           3                33      1.1%           0      407      8/8
        shuffled    300/300           0                 0      0.0%           0      404      8/8
        grid        300/300           2                16      0.5%           0      399      8/8

        """,
    }
  })
}

test "the whole report, when late reports meet losses, crashes and a split" with scenarios {
  scenario = "--maps 60 --computers 5 --seed 5 --delay 8 --loss 20"
  faults = "--crash 2@60 --crash 4@30-33 --split 0,1@20-90"
  with_tool(() => {
    expect run_command("{scenario} {faults}") == CommandResult {
      stdout: """
        60 maps, 5 computers, seed 5, delay up to 8, loss 20%
          --crash 2@60
          --crash 4@30-33
          --split 0,1@20-90

        strategy   finished  duplicates  duplicated ticks  overhead  lost ticks  done at  stopped
        same          60/60          17               170     26.7%          12      206      4/5
        opposite      60/60          18               175     27.5%           9      201      4/5
        staggered     60/60           1                 5      0.8%          17      169      4/5
        shuffled      60/60           9                88     13.8%           9      178      4/5
        grid          60/60           9                80     12.6%          15      179      4/5

        """,
    }
  })
}

test "the whole report, with a delay of 1, at which no report is late" with scenarios {
  scenario = "--crash 2@100 --crash 5@50-300 --split 0,1,2,3@0-400"
  with_tool(() => {
    expect run_command(scenario) == CommandResult {
      stdout: """
        300 maps, 8 computers, seed 1, delay up to 1, loss 0%
          --crash 2@100
          --crash 5@50-300
          --split 0,1,2,3@0-400

        strategy   finished  duplicates  duplicated ticks  overhead  lost ticks  done at  stopped
        same        300/300         129              1280     41.7%          10      665      7/8
        opposite    300/300         105              1019     33.2%           9      631      7/8
        staggered   300/300           9                70      2.3%          11      491      7/8
        shuffled    300/300          47               502     16.4%          21      559      7/8
        grid        300/300          61               613     20.0%          23      563      7/8

        """,
    }
  })
}
