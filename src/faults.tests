import ./helpers { faults_of }

test "a crash lasts from its first tick up to its last, or for good" {
  faults = faults_of(crashes: ["1@5-8", "1@7-9", "2@6"])
  expect [4, 5, 8, 9].map(tick => faults.is_down(1, tick)) == [false, true, true, false]
  expect not faults.is_down(0, 6) and not faults.is_in_endless_crash(1, 6)
  expect not faults.is_in_endless_crash(2, 5) and faults.is_in_endless_crash(2, 6)
  expect [0, 5, 7, 8, 9].map(tick => faults.next_crash_or_restart(tick)) == [5, 6, 8, 9, none]
}

test "a computer never restarts if its crashes leave no gap, in whatever order they're written" {
  faults = faults_of(crashes: ["1@40", "1@20-40", "1@10-25", "1@3-9", "2@0-50", "0@9-10"])
  expect [2, 3, 9, 10, 39, 40].map(tick => faults.never_restarts(1, tick))
    == [false, false, false, true, true, true]
  expect not faults.never_restarts(2, 10)
}

test "a computer may be known never to restart before its endless crash begins" {
  faults = faults_of(crashes: ["1@27-90", "1@80"])
  expect [26, 27, 79, 80].map(tick => faults.never_restarts(1, tick)) == [false, true, true, true]
  expect [27, 79, 80].map(tick => faults.is_in_endless_crash(1, tick)) == [false, false, true]
}

test "the computers that a split doesn't name stay together" {
  faults = faults_of(splits: ["0,1/2@10-20"])
  expect not faults.separates(0, 1, 10) and not faults.separates(3, 4, 10)
  expect faults.separates(1, 2, 10) and faults.separates(3, 2, 19) and faults.separates(0, 3, 10)
  expect not faults.separates(1, 2, each(9, 20))
}

test "splits that overlap add up" {
  faults = faults_of(splits: ["0,1@0-20", "0,2@10-30", "all@40"])
  expect [5, 15, 35, 40].map(tick => faults.separates(0, 1, tick)) == [false, true, false, true]
}

expect faults_of(crashes: ["2@1"], splits: ["0/1@1"]).unknown_computer(3) is none
expect faults_of(crashes: ["3@1"]).unknown_computer(3) == 3
expect faults_of(splits: ["0/1,7@1"]).unknown_computer(3) == 7

test "a fault prints as it was written" {
  crash = each("0@0", "3@40-90")
  split = each("all@0-50", "3@7", "4,0/2/1,3@10-200")
  faults = faults_of(crashes: [crash], splits: [split])
  expect "{faults.crashes[0]}" == crash and "{faults.splits[0]}" == split
}

test "a fault that makes no sense is refused" {
  text = each(
    "",
    "1",
    "@1",
    "1@",
    "1@5-",
    "1@5-5",
    "1@9-5",
    "-1@5",
    "+1@5",
    "1@-5",
    "1@2@3",
    "1,1@5",
    "1/1@5",
    "1,@5",
    "1/@5",
    "1@99999999999999999999",
  )
  expect Crash.read(text) is none and Split.read(text) is none
}
