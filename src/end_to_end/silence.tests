// A computer that keeps crashing, and so goes silent.
import server/scenarios { CommandResult, run_command }
import /src/main { with_tool }

test "a computer that keeps crashing doesn't hold up the job" with scenarios {
  crashes = List.filled_by(100, at => "--crash 0@{10 * at}-{10 * at + 1}")
  heading = crashes.map(crash => "  {crash}").join("\n")
  with_tool(() => {
    expect run_command(crashes.join(" ")) == CommandResult {
      stdout: """
        300 maps, 8 computers, seed 1, delay up to 1, loss 0%
        {heading}

        strategy   finished  duplicates  duplicated ticks  overhead  lost ticks  done at  stopped
        same        300/300           0                 0      0.0%         176      459      8/8
        opposite    300/300           0                 0      0.0%         180      463      8/8
        staggered   300/300           0                 0      0.0%         180      462      8/8
        shuffled    300/300           0                 0      0.0%         184      475      8/8
        grid        300/300           0                 0      0.0%         176      449      8/8

        """,
    }
  })
}

test "a peer takes over from a computer that goes silent at its second restart" with scenarios {
  faults = "--crash 0@10-11 --crash 0@20-21 --crash 0@30-31 --crash 0@40-41"
  with_tool(() => {
    expect run_command("--maps 2 --computers 2 {faults} --strategy same --trace") == CommandResult {
      stdout: """
        2 maps, 2 computers, seed 1, delay up to 1, loss 0%
          --crash 0@10-11
          --crash 0@20-21
          --crash 0@30-31
          --crash 0@40-41

        same 5: computer 0 starts map 0 (its share is 1 of 2, with 2 members)
        same 5: computer 1 starts map 1 (its share is 1 of 2, with 2 members)
        same 10: computer 0 crashes
        same 10: computer 0 loses its work on map 0
        same 11: computer 0 restarts
        same 15: computer 1 saves map 1
        same 16: computer 0 starts map 0 (its share is 1 of 1, with 2 members)
        same 20: computer 0 crashes
        same 20: computer 0 loses its work on map 0
        same 21: computer 0 restarts
        same 25: computer 1 starts map 0 (its share is 1 of 1, with 1 member)
        same 30: computer 0 crashes
        same 31: computer 0 restarts
        same 34: computer 1 saves map 0
        same 34: computer 1 stops
        same 39: computer 0 starts map 0 (its share is 1 of 1, with 1 member)
        same 40: computer 0 crashes
        same 40: computer 0 loses its work on map 0
        same 41: computer 0 restarts
        same 46: computer 0 starts map 0 (its share is 1 of 1, with 1 member)
        same 55: computer 0 saves map 0, a duplicate
        same 55: computer 0 stops

        strategy  finished  duplicates  duplicated ticks  overhead  lost ticks  done at  stopped
        same           2/2           1                 9     47.4%          10       34      2/2

        """,
    }
  })
}

test "two computers that crash in turn both go silent, and a third finishes the job"
    with scenarios {
  faults = "--crash 0@10-11 --crash 1@15-16 --crash 0@20-21 --crash 1@25-26"
    + " --crash 0@30-31 --crash 1@35-36 --crash 0@40-41 --crash 1@45-46"
  with_tool(() => {
    expect run_command("--maps 1 --computers 3 {faults} --strategy same --trace") == CommandResult {
      stdout: """
        1 map, 3 computers, seed 1, delay up to 1, loss 0%
          --crash 0@10-11
          --crash 1@15-16
          --crash 0@20-21
          --crash 1@25-26
          --crash 0@30-31
          --crash 1@35-36
          --crash 0@40-41
          --crash 1@45-46

        same 5: computer 0 starts map 0 (its share is 1 of 1, with 3 members)
        same 10: computer 0 crashes
        same 10: computer 0 loses its work on map 0
        same 11: computer 0 restarts
        same 15: computer 1 crashes
        same 16: computer 1 restarts
        same 16: computer 0 starts map 0 (its share is 1 of 1, with 3 members)
        same 20: computer 0 crashes
        same 20: computer 0 loses its work on map 0
        same 21: computer 0 restarts
        same 25: computer 1 crashes
        same 26: computer 1 restarts
        same 26: computer 0 starts map 0 (its share is 1 of 1, with 3 members)
        same 30: computer 0 crashes
        same 30: computer 0 loses its work on map 0
        same 30: computer 2 starts map 0 (its share is 1 of 1, with 1 member)
        same 31: computer 0 restarts
        same 35: computer 1 crashes
        same 36: computer 1 restarts
        same 39: computer 2 saves map 0
        same 39: computer 2 stops
        same 40: computer 0 crashes
        same 41: computer 0 restarts
        same 44: computer 1 starts map 0 (its share is 1 of 1, with 1 member)
        same 45: computer 1 crashes
        same 45: computer 1 loses its work on map 0
        same 46: computer 1 restarts
        same 46: computer 0 starts map 0 (its share is 1 of 1, with 1 member)
        same 51: computer 1 starts map 0 (its share is 1 of 1, with 1 member)
        same 55: computer 0 saves map 0, a duplicate
        same 55: computer 0 stops
        same 60: computer 1 saves map 0, a duplicate
        same 60: computer 1 stops

        strategy  finished  duplicates  duplicated ticks  overhead  lost ticks  done at  stopped
        same           1/1           2                18    200.0%          14       39      3/3

        """,
    }
  })
}

test "a computer that finishes a render between two restarts doesn't go silent" with scenarios {
  faults = "--crash 1@1-2 --crash 1@14-15"
  with_tool(() => {
    expect run_command("--maps 3 --computers 2 {faults} --strategy same --trace") == CommandResult {
      stdout: """
        3 maps, 2 computers, seed 1, delay up to 1, loss 0%
          --crash 1@1-2
          --crash 1@14-15

        same 1: computer 1 crashes
        same 2: computer 1 restarts
        same 5: computer 0 starts map 0 (its share is 2 of 3, with 2 members)
        same 7: computer 1 starts map 2 (its share is 1 of 2, with 2 members)
        same 13: computer 1 saves map 2
        same 14: computer 1 crashes
        same 14: computer 0 saves map 0
        same 14: computer 0 starts map 1 (its share is 1 of 1, with 2 members)
        same 15: computer 1 restarts
        same 24: computer 0 saves map 1
        same 24: computer 0 stops
        same 25: computer 1 stops

        strategy  finished  duplicates  duplicated ticks  overhead  lost ticks  done at  stopped
        same           3/3           0                 0      0.0%           0       24      2/2

        """,
    }
  })
}

test "a render ends the silence even if its map is only held" with scenarios {
  faults = "--crash 1@3-4 --crash 1@6-7 --split all@0-19"
  with_tool(() => {
    expect run_command("--maps 3 --computers 2 --drive 0 {faults} --strategy opposite --trace")
      == CommandResult {
        stdout: """
          3 maps, 2 computers, seed 1, delay up to 1, loss 0%
            --drive 0
            --crash 1@3-4
            --crash 1@6-7
            --split all@0-19

          opposite 3: computer 1 crashes
          opposite 4: computer 1 restarts
          opposite 5: computer 0 starts map 0 (its share is 3 of 3, with 1 member)
          opposite 6: computer 1 crashes
          opposite 7: computer 1 restarts
          opposite 12: computer 1 starts map 2 (its share is 3 of 3, with 1 member)
          opposite 14: computer 0 saves map 0
          opposite 14: computer 0 starts map 1 (its share is 2 of 2, with 1 member)
          opposite 18: computer 1 holds map 2
          opposite 18: computer 1 starts map 1 (its share is 2 of 2, with 1 member)
          opposite 19: computer 1 saves map 2
          opposite 24: computer 0 saves map 1
          opposite 24: computer 0 stops
          opposite 25: computer 1 drops map 1, a duplicate
          opposite 25: computer 1 stops

          strategy  finished  duplicates  duplicated ticks  overhead  lost ticks  done at  stopped
          opposite       3/3           1                 7     28.0%           0       24      2/2

          """,
      }
  })
}

test "a silent computer still hears its peers, and reports again when it stops" with scenarios {
  faults = "--crash 1@12-13 --crash 1@18-19 --split all@0-23"
  with_tool(() => {
    expect run_command("--maps 3 --computers 2 {faults} --strategy opposite --trace")
      == CommandResult {
        stdout: """
          3 maps, 2 computers, seed 1, delay up to 1, loss 0%
            --crash 1@12-13
            --crash 1@18-19
            --split all@0-23

          opposite 5: computer 0 starts map 0 (its share is 3 of 3, with 1 member)
          opposite 5: computer 1 starts map 2 (its share is 3 of 3, with 1 member)
          opposite 11: computer 1 saves map 2
          opposite 11: computer 1 starts map 1 (its share is 2 of 2, with 1 member)
          opposite 12: computer 1 crashes
          opposite 12: computer 1 loses its work on map 1
          opposite 13: computer 1 restarts
          opposite 14: computer 0 saves map 0
          opposite 14: computer 0 starts map 1 (its share is 2 of 2, with 1 member)
          opposite 18: computer 1 crashes
          opposite 19: computer 1 restarts
          opposite 24: computer 0 saves map 1
          opposite 24: computer 0 starts map 2 (its share is 1 of 1, with 1 member)
          opposite 25: computer 1 stops
          opposite 26: computer 0 drops map 2, a duplicate
          opposite 26: computer 0 stops

          strategy  finished  duplicates  duplicated ticks  overhead  lost ticks  done at  stopped
          opposite       3/3           1                 2      8.0%           1       24      2/2

          """,
      }
  })
}

test "no stopped peer answers a silent computer, so it waits for the drive" with scenarios {
  scenario = "--maps 1 --computers 3 --drive 0"
  faults = "--crash 1@16-17 --crash 1@18-19 --split 1@0-20 --split 0@20-60"
  with_tool(() => {
    expect run_command("{scenario} {faults} --strategy same --trace") == CommandResult {
      stdout: """
        1 map, 3 computers, seed 1, delay up to 1, loss 0%
          --drive 0
          --crash 1@16-17
          --crash 1@18-19
          --split 1@0-20
          --split 0@20-60

        same 5: computer 0 starts map 0 (its share is 1 of 1, with 2 members)
        same 5: computer 1 starts map 0 (its share is 1 of 1, with 1 member)
        same 14: computer 0 saves map 0
        same 14: computer 0 stops
        same 14: computer 1 holds map 0
        same 15: computer 2 stops
        same 16: computer 1 crashes
        same 17: computer 1 restarts
        same 18: computer 1 crashes
        same 19: computer 1 restarts
        same 60: computer 1 saves map 0, a duplicate
        same 60: computer 1 stops

        strategy  finished  duplicates  duplicated ticks  overhead  lost ticks  done at  stopped
        same           1/1           1                 9    100.0%           0       14      3/3

        """,
    }
  })
}
