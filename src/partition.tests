import ./helpers { FewComputers, Mishap, faults_from, faults_of }

fn expect_same_as_written(splits: [Split], computers: Size, ticks: [u8]) {
  var partition = Partition.new(splits, computers)
  for tick in ticks {
    partition.move_to(tick)
    for a in 0..computers {
      for b in 0..computers {
        expect partition.separates(a, b) == splits.any(split => split.separates(a, b, tick))
      }
    }
  }
}

test "a partition separates just the computers that the splits do, in any tick" (
  computers: FewComputers,
  mishaps: List<Mishap>,
  ticks: List<u8>,
) {
  expect_same_as_written(faults_from(mishaps, computers).splits, computers, ticks)
}

test "a partition follows splits that overlap, touch, or leave computers unnamed" {
  splits = faults_of(splits: ["5,0/3/1@0-4", "4,0,1@2-6", "2/3@6-7", "all@9"]).splits
  expect_same_as_written(splits, 7, [0, 1, 2, 3, 4, 5, 6, 7, 8, 9, 200])
}
