const two_maps = Scenario { maps: 2, computers: 3 }

test "a job is done at its last save, even if every computer died before it knew" {
  tally = Tally { finished: 2, useful_ticks: 20, lost_ticks: 4, last_save: 17, stopped: 0 }
  expect cells(two_maps, Row { strategy: :grid, tally })
    == ["grid", "2/2", "0", "0", "0.0%", "4", "17", "0/3"]
}

test "a job that's one map short is never done, but still has its overhead" {
  tally = Tally { finished: 1, duplicates: 2, useful_ticks: 6, duplicated_ticks: 10, last_save: 11 }
  expect cells(two_maps, Row { strategy: :same, tally })
    == ["same", "1/2", "2", "10", "166.7%", "0", "never", "0/3"]
}

expect heading(Scenario { maps: 1, computers: 1, seed: -3 })
  == "1 map, 1 computer, seed -3, delay up to 1, loss 0%\n"

expect trace_line(:grid, Event { tick: 9, computer: 2, action: :stopped })
  == "grid 9: computer 2 stops\n"
