import ./helpers { FewComputers, Mishap, faults_from, faults_of }

fn expect_same_as_written(faults: Faults, computers: Size, ticks: [u8]) {
  var partition = Partition.new(faults, computers), now = 0
  for tick in ticks {
    partition.move(faults, from: now, to: tick)
    now = tick
    for a in 0..computers {
      for b in 0..computers {
        expect partition.separates(a, b) == faults.separates(a, b, tick)
      }
    }
  }
}

test "a partition separates just the computers that the splits do, in any tick" (
  computers: FewComputers,
  mishaps: List<Mishap>,
  ticks: List<u8>,
) {
  expect_same_as_written(faults_from(mishaps, computers), computers, ticks)
}

test "a partition follows splits that overlap, touch, or leave computers unnamed" {
  faults = faults_of(splits: ["5,0/3/1@0-4", "4,0,1@2-6", "2/3@6-7", "all@9"])
  expect_same_as_written(faults, 7, [0, 1, 2, 3, 4, 5, 6, 7, 8, 9, 200])
}
