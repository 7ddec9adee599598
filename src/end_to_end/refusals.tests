// Options that the command refuses, and what it says about them.
import server/scenarios { CommandResult, run_command }
import /src/main { with_tool }

test "a bad value is refused by its option's name" with scenarios {
  option = each(
    "--maps -1",
    "--maps 72057594037927936",
    "--computers 0",
    "--computers 72057594037927936",
    "--random-splits 72057594037927936",
    "--drive -1",
    "--drive all",
    "--delay 0",
    "--loss 101",
    "--crash 1@9-5",
    "--split 1",
    "--strategy best",
  )
  with_tool(() => {
    result = run_command(option)
    expect result.exit_code == 2 and result.stdout == ""
    expect result.stderr.starts_with("mapdesk: {option.cut(' ').0}")
  })
}

test "a fault or a drive can't name a computer that isn't there" with scenarios {
  with_tool(() => {
    expect run_command(each("--crash 8@1", "--split 0/8@1", "--drive 8")) == CommandResult {
      exit_code: 2,
      stderr: "mapdesk: there's no computer 8: they go from 0 to 7 (see --help)\n",
    }
  })
}

test "with a drive, any split that never ends is refused" with scenarios {
  split = each("6,7@40", "all@0", "0,1,2,3,4,5,6,7@9000")
  with_tool(() => {
    expect run_command("--drive 0 --split 1@0-9 --split {split}") == CommandResult {
      exit_code: 2,
      stderr: "mapdesk: --split {split} never ends, so a computer might wait forever for the drive (see --help)\n",
    }

    expect run_command("--maps 9 --split {split}").exit_code == 0
  })
}

test "a bad assignment is refused, with the reason" with scenarios {
  misfit = "--assign must be a computer and maps of the job, like 2:10,11,40, and not"
  (options, message) = each(
    ("--assign 8:1", "there's no computer 8: they go from 0 to 7"),
    ("--assign 2:10,300", "there's no map 300: the job has 300, numbered from 0"),
    ("--maps 0 --assign 0:0", "there's no map 0: the job has 0, numbered from 0"),
    ("--assign 2:10,11 --assign 5:11", "map 11 is assigned twice"),
    ("--assign 2:10,11 --assign 2:10", "map 10 is assigned twice"),
    ("--assign 2:7,07", "map 7 is assigned twice"),
    ("--assign 2:99999999999999999999", "{misfit} 2:99999999999999999999"),
    ("--assign 1:0 --assign 2:", "{misfit} 2:"),
  )
  with_tool(() => {
    expect run_command(options)
      == CommandResult { exit_code: 2, stderr: "mapdesk: {message} (see --help)\n" }
  })
}

// Of these lists, the longest is far past the 1,000 bytes at which a message may cut its text off.
test "a refusal shows the bad map, whatever is wrong with it and wherever it comes" with scenarios {
  bad = each("77777", "99999999999999999999", "9".repeat(1200), "-1", "4x")
  size = each(0, 270, 275, 276, 277, 278, 3000)
  var words = List.filled_by(size, map => "{map}")
  words.insert(each(0, size / 2, size), bad)
  with_tool(() => {
    result = run_command("--maps 3000 --assign 2:{words.join(",")}")
    expect result.exit_code == 2 and result.stdout == "" and result.stderr.contains(bad)
  })
}

// The healthy run of so many maps would take hours.
test "a bad option is refused before the healthy run that random faults need" with scenarios {
  with_tool(() => {
    result = run_command("--maps 1000000 --random-crashes 1 --assign 2:1,4x")
    expect result.exit_code == 2 and result.stdout == "" and result.stderr.contains("4x")
  })
}
