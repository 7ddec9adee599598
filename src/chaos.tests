import ./helpers { SmallOffice }

test healthy_ticks {
  0, 8, 1     => 1
  1, 8, 1     => 14
  300, 100, 1 => 83
}

test "a made-up fault is one that the user could have written" (
  computers: SmallOffice,
  horizon: u8,
  seed: Int,
) {
  chaos = Chaos { computers, horizon: Int(horizon) + 1, seed }
  for crash in chaos.crashes(3) {
    expect Crash.read("{crash}") == crash and crash.computer < computers
    expect crash.span.from < chaos.horizon
  }

  for split in chaos.splits(3) {
    expect Split.read("{split}") == split and split.span.until is not none
    expect split.sides is :groups(groups)
      and groups.size >= min(2, computers)
      and groups.flat_map(group => group).sorted() == List.filled_by(computers, id => Size(id))
  }
}

test "made-up crashes hit every computer, fill the horizon, and are for good about half the time" {
  crashes = Chaos { computers: 3, horizon: 4, seed: 1 }.crashes(1000)
  lengths = crashes.filter_map(crash => crash.span.until.map(end => end - crash.span.from))
  expect Set.of(crashes.map(crash => crash.computer)).keys().sorted() == [0, 1, 2]
  expect Set.of(crashes.map(crash => crash.span.from)).keys().sorted() == [0, 1, 2, 3]
  expect Set.of(lengths).keys().sorted() == [1, 2, 3, 4]
  expect 450 <= lengths.size <= 550
}

test "a made-up split may group the computers in any way" {
  splits = Chaos { computers: 4, horizon: 9, seed: 1 }.splits(500)

  // Four computers can be grouped in 15 ways, one of which leaves them all together.
  expect Set.of(splits.map(split => "{split.sides}")).size == 14
}
