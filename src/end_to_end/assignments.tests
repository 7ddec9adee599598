// Maps that are assigned to a computer with --assign.
import server/scenarios { CommandResult, run_command }
import /src/main { with_tool }

test "a computer renders its assigned maps first, and its peer passes over them" with scenarios {
  scenario = "--maps 6 --computers 2 --assign 1:4,0 --strategy same --trace"
  with_tool(() => {
    expect run_command(scenario) == CommandResult {
      stdout: """
        6 maps, 2 computers, seed 1, delay up to 1, loss 0%
          --assign 1:4,0

        same 5: computer 0 starts map 1 (its share is 3 of 6, with 2 members)
        same 5: computer 1 starts map 4 (its share is 3 of 6, with 2 members)
        same 14: computer 1 saves map 4
        same 14: computer 1 starts map 0 (its share is 2 of 4, with 2 members)
        same 15: computer 0 saves map 1
        same 15: computer 0 starts map 2 (its share is 2 of 3, with 2 members)
        same 21: computer 0 saves map 2
        same 21: computer 0 starts map 3 (its share is 1 of 2, with 2 members)
        same 23: computer 1 saves map 0
        same 33: computer 0 saves map 3
        same 33: computer 0 starts map 5 (its share is 1 of 1, with 2 members)
        same 43: computer 0 saves map 5
        same 43: computer 0 stops
        same 44: computer 1 stops

        strategy  finished  duplicates  duplicated ticks  overhead  lost ticks  done at  stopped
        same           6/6           0                 0      0.0%           0       43      2/2

        """,
    }
  })
}

test "a member with nothing to take misses its turn, and waits" with scenarios {
  scenario = "--maps 2 --computers 3 --assign 2:0 --strategy same --trace"
  with_tool(() => {
    expect run_command(scenario) == CommandResult {
      stdout: """
        2 maps, 3 computers, seed 1, delay up to 1, loss 0%
          --assign 2:0

        same 5: computer 0 starts map 1 (its share is 1 of 2, with 3 members)
        same 5: computer 2 starts map 0 (its share is 1 of 2, with 3 members)
        same 14: computer 2 saves map 0
        same 15: computer 0 saves map 1
        same 15: computer 0 stops
        same 16: computer 1 stops
        same 16: computer 2 stops

        strategy  finished  duplicates  duplicated ticks  overhead  lost ticks  done at  stopped
        same           2/2           0                 0      0.0%           0       15      3/3

        """,
    }
  })
}

test "a dead computer's assigned maps are like any others" with scenarios {
  scenario = "--maps 6 --computers 3 --assign 2:3,0 --crash 2@8 --strategy same --trace"
  with_tool(() => {
    expect run_command(scenario) == CommandResult {
      stdout: """
        6 maps, 3 computers, seed 1, delay up to 1, loss 0%
          --assign 2:3,0
          --crash 2@8

        same 5: computer 0 starts map 1 (its share is 2 of 6, with 3 members)
        same 5: computer 1 starts map 2 (its share is 2 of 6, with 3 members)
        same 5: computer 2 starts map 3 (its share is 2 of 6, with 3 members)
        same 8: computer 2 crashes
        same 8: computer 2 loses its work on map 3
        same 11: computer 1 saves map 2
        same 11: computer 1 starts map 5 (its share is 1 of 3, with 3 members)
        same 15: computer 0 saves map 1
        same 15: computer 0 starts map 0 (its share is 2 of 3, with 2 members)
        same 21: computer 1 saves map 5
        same 21: computer 1 starts map 4 (its share is 1 of 2, with 2 members)
        same 24: computer 0 saves map 0
        same 24: computer 0 starts map 3 (its share is 1 of 1, with 2 members)
        same 30: computer 1 saves map 4
        same 36: computer 0 saves map 3
        same 36: computer 0 stops
        same 37: computer 1 stops

        strategy  finished  duplicates  duplicated ticks  overhead  lost ticks  done at  stopped
        same           6/6           0                 0      0.0%           3       36      2/3

        """,
    }
  })
}

test "a computer's assignments add up, and don't hold back a peer that can't hear it"
    with scenarios {
  scenario = "--maps 4 --computers 2 --assign 1:2 --assign 1:0 --drive 0"
  faults = "--split all@0-30 --strategy same --trace"
  with_tool(() => {
    expect run_command("{scenario} {faults}") == CommandResult {
      stdout: """
        4 maps, 2 computers, seed 1, delay up to 1, loss 0%
          --drive 0
          --assign 1:2
          --assign 1:0
          --split all@0-30

        same 5: computer 0 starts map 0 (its share is 4 of 4, with 1 member)
        same 5: computer 1 starts map 2 (its share is 4 of 4, with 1 member)
        same 11: computer 1 holds map 2
        same 11: computer 1 starts map 0 (its share is 3 of 3, with 1 member)
        same 14: computer 0 saves map 0
        same 14: computer 0 starts map 1 (its share is 3 of 3, with 1 member)
        same 20: computer 1 holds map 0
        same 20: computer 1 starts map 1 (its share is 2 of 2, with 1 member)
        same 24: computer 0 saves map 1
        same 24: computer 0 starts map 2 (its share is 2 of 2, with 1 member)
        same 30: computer 0 saves map 2
        same 30: computer 0 starts map 3 (its share is 1 of 1, with 1 member)
        same 30: computer 1 saves map 0, a duplicate
        same 30: computer 1 saves map 1, a duplicate
        same 30: computer 1 saves map 2, a duplicate
        same 30: computer 1 starts map 3 (its share is 1 of 1, with 1 member)
        same 42: computer 0 saves map 3
        same 42: computer 0 stops
        same 42: computer 1 saves map 3, a duplicate
        same 42: computer 1 stops

        strategy  finished  duplicates  duplicated ticks  overhead  lost ticks  done at  stopped
        same           4/4           4                37    100.0%           0       42      2/2

        """,
    }
  })
}

// SPEC.md's even shares outrank the assignment here.
test "a computer that's assigned the whole job still gets only an even share" with scenarios {
  with_tool(() => {
    result = run_command("--maps 4 --computers 2 --assign 1:0,1,2,3 --strategy same --trace")
    expect result.stdout.lines().filter(line => line.contains(" starts ")) == [
      "same 5: computer 0 starts map 3 (its share is 2 of 4, with 2 members)",
      "same 5: computer 1 starts map 0 (its share is 2 of 4, with 2 members)",
      "same 14: computer 1 starts map 1 (its share is 1 of 2, with 2 members)",
      "same 24: computer 1 starts map 2 (its share is 1 of 1, with 2 members)",
    ]
  })
}

test "the maps that don't fit in an even share are dealt to the others, last first" with scenarios {
  scenario = "--maps 5 --computers 3 --assign 2:0,1,2,3,4 --strategy same --trace"
  with_tool(() => {
    expect run_command(scenario) == CommandResult {
      stdout: """
        5 maps, 3 computers, seed 1, delay up to 1, loss 0%
          --assign 2:0,1,2,3,4

        same 5: computer 0 starts map 4 (its share is 2 of 5, with 3 members)
        same 5: computer 1 starts map 3 (its share is 1 of 5, with 3 members)
        same 5: computer 2 starts map 0 (its share is 2 of 5, with 3 members)
        same 14: computer 0 saves map 4
        same 14: computer 0 starts map 2 (its share is 1 of 2, with 3 members)
        same 14: computer 2 saves map 0
        same 14: computer 2 starts map 1 (its share is 1 of 2, with 3 members)
        same 17: computer 1 saves map 3
        same 20: computer 0 saves map 2
        same 24: computer 2 saves map 1
        same 24: computer 2 stops
        same 25: computer 0 stops
        same 25: computer 1 stops

        strategy  finished  duplicates  duplicated ticks  overhead  lost ticks  done at  stopped
        same           5/5           0                 0      0.0%           0       24      3/3

        """,
    }
  })
}

test "the whole report, with assignments and a drive" with scenarios {
  scenario = "--assign 2:10,11,40 --assign 7:0,299 --drive 4"
  faults = "--crash 2@300 --crash 5@50-300 --split 0,1,2,3@0-400"
  with_tool(() => {
    expect run_command("{scenario} {faults}") == CommandResult {
      stdout: """
        300 maps, 8 computers, seed 1, delay up to 1, loss 0%
          --drive 4
          --assign 2:10,11,40
          --assign 7:0,299
          --crash 2@300
          --crash 5@50-300
          --split 0,1,2,3@0-400

        strategy   finished  duplicates  duplicated ticks  overhead  lost ticks  done at  stopped
        same        300/300         120              1188     38.7%         304      670      7/8
        opposite    300/300          97               922     30.0%         297      632      7/8
        staggered   300/300           9                70      2.3%         298      507      7/8
        shuffled    300/300          47               503     16.4%         305      574      7/8
        grid        300/300          56               565     18.4%         303      573      7/8

        """,
    }
  })
}

test "the whole report, when assignments meet late reports, losses, a crash and a split"
    with scenarios {
  scenario = "--maps 60 --computers 5 --seed 5 --delay 8 --loss 20"
  options = "--assign 4:7,3,50 --assign 0:59,30 --crash 4@10-33 --split 0,1@20-90"
  with_tool(() => {
    expect run_command("{scenario} {options}") == CommandResult {
      stdout: """
        60 maps, 5 computers, seed 5, delay up to 8, loss 20%
          --assign 4:7,3,50
          --assign 0:59,30
          --crash 4@10-33
          --split 0,1@20-90

        strategy   finished  duplicates  duplicated ticks  overhead  lost ticks  done at  stopped
        same          60/60          18               166     26.1%           5      175      5/5
        opposite      60/60          20               185     29.1%           5      183      5/5
        staggered     60/60           3                19      3.0%           5      150      5/5
        shuffled      60/60           5                43      6.8%           5      157      5/5
        grid          60/60           8                72     11.3%           5      164      5/5

        """,
    }
  })
}
