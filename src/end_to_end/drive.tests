// Saving maps to a shared drive, and holding them while it is out of reach.
import server/scenarios { CommandResult, run_command }
import /src/main { with_tool }

test "a computer that's cut off holds its maps, and the first copy to be saved is the useful one"
    with scenarios {
  scenario = "--maps 4 --computers 2 --drive 0 --split all@0-30 --strategy opposite --trace"
  with_tool(() => {
    expect run_command(scenario) == CommandResult {
      stdout: """
        4 maps, 2 computers, seed 1, delay up to 1, loss 0%
          --drive 0
          --split all@0-30

        opposite 5: computer 0 starts map 0 (its share is 4 of 4, with 1 member)
        opposite 5: computer 1 starts map 3 (its share is 4 of 4, with 1 member)
        opposite 14: computer 0 saves map 0
        opposite 14: computer 0 starts map 1 (its share is 3 of 3, with 1 member)
        opposite 17: computer 1 holds map 3
        opposite 17: computer 1 starts map 2 (its share is 3 of 3, with 1 member)
        opposite 23: computer 1 holds map 2
        opposite 23: computer 1 starts map 1 (its share is 2 of 2, with 1 member)
        opposite 24: computer 0 saves map 1
        opposite 24: computer 0 starts map 2 (its share is 2 of 2, with 1 member)
        opposite 30: computer 0 saves map 2
        opposite 30: computer 0 starts map 3 (its share is 1 of 1, with 1 member)
        opposite 30: computer 1 saves map 2, a duplicate
        opposite 30: computer 1 saves map 3
        opposite 31: computer 1 drops map 1, a duplicate
        opposite 31: computer 0 drops map 3, a duplicate
        opposite 31: computer 0 stops
        opposite 31: computer 1 stops

        strategy  finished  duplicates  duplicated ticks  overhead  lost ticks  done at  stopped
        opposite       4/4           3                15     40.5%           0       30      2/2

        """,
    }
  })
}

test "a dead peer's held map is rendered again, and the drive outlives its computer"
    with scenarios {
  scenario = "--maps 4 --computers 3 --drive 0"
  faults = "--crash 0@0 --crash 2@25 --split 0@0-100"
  with_tool(() => {
    expect run_command("{scenario} {faults} --strategy same --trace") == CommandResult {
      stdout: """
        4 maps, 3 computers, seed 1, delay up to 1, loss 0%
          --drive 0
          --crash 0@0
          --crash 2@25
          --split 0@0-100

        same 0: computer 0 crashes
        same 5: computer 1 starts map 0 (its share is 2 of 4, with 2 members)
        same 5: computer 2 starts map 1 (its share is 2 of 4, with 2 members)
        same 14: computer 1 holds map 0
        same 14: computer 1 starts map 2 (its share is 1 of 2, with 2 members)
        same 15: computer 2 holds map 1
        same 20: computer 1 holds map 2
        same 20: computer 1 starts map 3 (its share is 1 of 1, with 2 members)
        same 25: computer 2 crashes
        same 25: computer 2 loses its work on map 1
        same 32: computer 1 holds map 3
        same 32: computer 1 starts map 1 (its share is 1 of 1, with 1 member)
        same 42: computer 1 holds map 1
        same 100: computer 1 saves map 0
        same 100: computer 1 saves map 1
        same 100: computer 1 saves map 2
        same 100: computer 1 saves map 3
        same 100: computer 1 stops

        strategy  finished  duplicates  duplicated ticks  overhead  lost ticks  done at  stopped
        same           4/4           0                 0      0.0%          10      100      1/3

        """,
    }
  })
}

test "held maps survive a crash, and are dropped or saved in the tick of the restart"
    with scenarios {
  scenario = "--maps 5 --computers 2 --drive 0"
  faults = "--crash 1@28-45 --split all@0-40"
  with_tool(() => {
    expect run_command("{scenario} {faults} --strategy opposite --trace") == CommandResult {
      stdout: """
        5 maps, 2 computers, seed 1, delay up to 1, loss 0%
          --drive 0
          --crash 1@28-45
          --split all@0-40

        opposite 5: computer 0 starts map 0 (its share is 5 of 5, with 1 member)
        opposite 5: computer 1 starts map 4 (its share is 5 of 5, with 1 member)
        opposite 14: computer 0 saves map 0
        opposite 14: computer 0 starts map 1 (its share is 4 of 4, with 1 member)
        opposite 14: computer 1 holds map 4
        opposite 14: computer 1 starts map 3 (its share is 4 of 4, with 1 member)
        opposite 24: computer 0 saves map 1
        opposite 24: computer 0 starts map 2 (its share is 3 of 3, with 1 member)
        opposite 26: computer 1 holds map 3
        opposite 26: computer 1 starts map 2 (its share is 3 of 3, with 1 member)
        opposite 28: computer 1 crashes
        opposite 28: computer 1 loses its work on map 2
        opposite 30: computer 0 saves map 2
        opposite 30: computer 0 starts map 3 (its share is 2 of 2, with 1 member)
        opposite 42: computer 0 saves map 3
        opposite 42: computer 0 starts map 4 (its share is 1 of 1, with 1 member)
        opposite 45: computer 1 restarts
        opposite 45: computer 1 drops map 3, a duplicate
        opposite 45: computer 1 saves map 4
        opposite 45: computer 1 stops
        opposite 46: computer 0 drops map 4, a duplicate
        opposite 46: computer 0 stops

        strategy  finished  duplicates  duplicated ticks  overhead  lost ticks  done at  stopped
        opposite       5/5           2                16     34.8%           2       45      2/2

        """,
    }
  })
}

test "held maps are lost in the crash that a computer never comes back from" with scenarios {
  scenario = "--maps 4 --computers 2 --drive 0"
  faults = "--crash 0@20 --crash 1@27-90 --crash 1@80 --split all@0-100"
  with_tool(() => {
    expect run_command("{scenario} {faults} --strategy same --trace") == CommandResult {
      exit_code: 1,
      stdout: """
        4 maps, 2 computers, seed 1, delay up to 1, loss 0%
          --drive 0
          --crash 0@20
          --crash 1@27-90
          --crash 1@80
          --split all@0-100

        same 5: computer 0 starts map 0 (its share is 4 of 4, with 1 member)
        same 5: computer 1 starts map 0 (its share is 4 of 4, with 1 member)
        same 14: computer 0 saves map 0
        same 14: computer 0 starts map 1 (its share is 3 of 3, with 1 member)
        same 14: computer 1 holds map 0
        same 14: computer 1 starts map 1 (its share is 3 of 3, with 1 member)
        same 20: computer 0 crashes
        same 20: computer 0 loses its work on map 1
        same 24: computer 1 holds map 1
        same 24: computer 1 starts map 2 (its share is 2 of 2, with 1 member)
        same 27: computer 1 crashes
        same 27: computer 1 loses its work on map 0
        same 27: computer 1 loses its work on map 1
        same 27: computer 1 loses its work on map 2

        strategy  finished  duplicates  duplicated ticks  overhead  lost ticks  done at  stopped
        same           1/4           0                 0      0.0%          28    never      0/2

        """,
    }
  })
}

test "the whole report, with a drive" with scenarios {
  scenario = "--drive 4 --crash 2@300 --crash 5@50-300 --split 0,1,2,3@0-400"
  with_tool(() => {
    expect run_command(scenario) == CommandResult {
      stdout: """
        300 maps, 8 computers, seed 1, delay up to 1, loss 0%
          --drive 4
          --crash 2@300
          --crash 5@50-300
          --split 0,1,2,3@0-400

        strategy   finished  duplicates  duplicated ticks  overhead  lost ticks  done at  stopped
        same        300/300         120              1188     38.7%         302      665      7/8
        opposite    300/300          97               926     30.2%         302      631      7/8
        staggered   300/300           9                70      2.3%         298      507      7/8
        shuffled    300/300          45               492     16.0%         305      567      7/8
        grid        300/300          56               565     18.4%         303      573      7/8

        """,
    }
  })
}

test "the whole report, when a drive meets late reports, losses, crashes and a split"
    with scenarios {
  scenario = "--maps 60 --computers 5 --seed 5 --delay 8 --loss 20 --drive 4"
  faults = "--crash 2@60 --crash 4@30-33 --crash 1@85-95 --split 0,1,2@20-90"
  with_tool(() => {
    expect run_command("{scenario} {faults}") == CommandResult {
      stdout: """
        60 maps, 5 computers, seed 5, delay up to 8, loss 20%
          --drive 4
          --crash 2@60
          --crash 4@30-33
          --crash 1@85-95
          --split 0,1,2@20-90

        strategy   finished  duplicates  duplicated ticks  overhead  lost ticks  done at  stopped
        same          60/60          17               167     26.3%          53      216      4/5
        opposite      60/60          14               143     22.5%          54      212      4/5
        staggered     60/60           3                35      5.5%          52      179      4/5
        shuffled      60/60           7                68     10.7%          57      201      4/5
        grid          60/60           6                64     10.1%          52      187      4/5

        """,
    }
  })
}
