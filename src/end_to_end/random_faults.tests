// The crashes and splits that the seed makes up.
import server/scenarios { CommandResult, run_command }
import /src/chaos { with_random_faults }
import /src/faults { Crash, Span }
import /src/helpers { SmallOffice }
import /src/main { options_in_heading, row_of, with_tool }
import /src/notation { read_number }
import /src/office { Scenario }
import /src/ordering { Strategy }

type QuickJob = u32 where it <= 8

// Returns the different values, in order.
fn spread(values: [Int]) -> List<Int> { Set.of(values).keys().sorted() }

fn expect_to_fill(spans: [Span], healthy_ticks: Size) {
  lengths = spans.filter_map(span => span.until.map(end => end - span.from))
  expect spread(spans.map(span => Int(span.from))) == List.filled_by(healthy_ticks, tick => tick)
  expect spread(lengths) == List.filled_by(healthy_ticks, tick => tick + 1)
}

test "the whole report, when the seed decides the faults, the delays and the losses"
    with scenarios {
  chance = "--random-crashes 2 --random-splits 1 --seed 5 --delay 3 --loss 20"
  with_tool(() => {
    expect run_command("--maps 40 --computers 4 {chance}") == CommandResult {
      stdout: """
        40 maps, 4 computers, seed 5, delay up to 3, loss 20%
          --crash 3@107
          --crash 3@14-64
          --split 0/1/2/3@45-50

        strategy   finished  duplicates  duplicated ticks  overhead  lost ticks  done at  stopped
        same          40/40           0                 0      0.0%          10      141      3/4
        opposite      40/40           1                 4      1.0%          19      137      3/4
        staggered     40/40           1                 5      1.2%          17      142      3/4
        shuffled      40/40           0                 0      0.0%           4      133      3/4
        grid          40/40           0                 0      0.0%          12      140      3/4

        """,
    }
  })
}

test "the whole report, when random faults meet a written one and a drive" with scenarios {
  scenario = "--maps 30 --computers 5 --seed 9 --delay 3 --loss 10 --drive 2"
  faults = "--crash 1@20-30 --random-crashes 2 --random-splits 2"
  with_tool(() => {
    expect run_command("{scenario} {faults}") == CommandResult {
      stdout: """
        30 maps, 5 computers, seed 9, delay up to 3, loss 10%
          --drive 2
          --crash 1@20-30
          --crash 3@66-120
          --crash 4@61
          --split 0,4/1/2/3@13-16
          --split 0,1,2/3/4@43-66

        strategy   finished  duplicates  duplicated ticks  overhead  lost ticks  done at  stopped
        same          30/30           3                26      9.3%          38       99      4/5
        opposite      30/30           5                34     12.1%          33      103      4/5
        staggered     30/30           2                20      7.1%          32       87      4/5
        shuffled      30/30           3                29     10.4%          28       94      4/5
        grid          30/30           5                38     13.6%          23       92      4/5

        """,
    }
  })
}

test "the faults in the heading repeat a run whose faults were random" with scenarios {
  with_tool(() => {
    scenario = "--maps 40 --seed 7 --delay 2 --loss 10"
    first = run_command("{scenario} --random-crashes 2 --random-splits 3 --crash 0@9-20")
    faults = options_in_heading(first)
    expect faults.size == 6
    expect run_command("{scenario} {faults.join(" ")}") == first
  })
}

test "a drive can be used with random faults, and its line in the heading repeats the run"
    with scenarios {
  with_tool(() => {
    first = run_command("--maps 40 --drive 7 --random-crashes 2 --random-splits 3")
    options = options_in_heading(first)
    expect options.size == 6 and options[0] == "--drive 7"
    expect run_command("--maps 40 {options.join(" ")}") == first
  })
}

// Without faults, `same` is done at tick 83.
test "random crashes reach the last maps of a large office" with scenarios {
  with_tool(() => {
    result = run_command("--computers 100 --random-crashes 2000 --strategy grid")
    crashes = options_in_heading(result)
      .filter_map(option => Crash.read(try option.strip_prefix("--crash ")))
    expect_to_fill(crashes.map(crash => crash.span), 83)
  })
}

// A run is over within 125 ticks, so this many faults all but surely show every start and length.
test "random faults begin in any tick of a healthy run, and last up to as long" (
  maps: QuickJob,
  computers: SmallOffice,
  seed: Int,
) with scenarios {
  drawn = with_random_faults(Scenario { maps, computers, seed }, 6000, 3000).faults
  with_tool(() => {
    healthy = run_command("--maps {maps} --computers {computers} --seed {seed} --strategy same")
    done_at = read_number(row_of(healthy, "same")[6]) else panic("it's never done")
    expect_to_fill(drawn.crashes.map(crash => crash.span), if maps == 0 { 1 } else { done_at })
    expect_to_fill(drawn.splits.map(split => split.span), if maps == 0 { 1 } else { done_at })
  })
}

test "the strategies and the other options don't change the random faults" with scenarios {
  job = "--maps 20 --computers 4 --seed 3 --random-crashes 3 --random-splits 2"
  other = each(
    "--strategy {each(Strategy.all).name}",
    "--delay 9",
    "--loss 90",
    "--drive 1 --split 1@0-300",
    "--crash 0@0",
    "--assign 3:19,0,7",
  )
  with_tool(() => {
    plain = options_in_heading(run_command(job))
    expect plain.size == 5
    listed = options_in_heading(run_command("{job} {other}"))
    expect plain.all(option => listed.has(option))
  })
}
