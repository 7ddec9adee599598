// Adds up what a run achieved, and what it wasted.
import ./office { Event }

pub data Tally {
  finished: Int = 0,    // Maps with a saved result.
  duplicates: Int = 0,  // Renders, whole or dropped, of a map that another computer saved first.

  // Ticks of rendering, over all computers.
  useful_ticks: Int = 0,
  duplicated_ticks: Int = 0,
  lost_ticks: Int = 0,

  last_save: Int? = none,  // The tick in which the last of the finished maps was first saved.
  stopped: Int = 0,        // Computers that came to know that the job was done.
}

pub fn Tally.of(events: [Event]) -> Tally {
  // Each tick of rendering is counted once.
  claim result.useful_ticks + result.duplicated_ticks + result.lost_ticks
    == events.sum(event => if event.action is :ended(_, ticks, _) { ticks } else { 0 })

  // And it's counted in the right total.
  claim result.useful_ticks
    == events.sum(event => if event.action is :ended(_, ticks, :saved) { ticks } else { 0 })
  claim result.lost_ticks
    == events.sum(event => if event.action is :ended(_, ticks, :lost) { ticks } else { 0 })

  claim result.finished == events.count(event => event.action is :ended(_, _, :saved))
  claim result.duplicates
    == events.count(event => event.action is :ended(_, _, :saved_again | :dropped))
  claim result.stopped == events.count(event => event.action is :stopped)

  var tally = Tally {}
  for event in events {
    match event.action {
      :ended(_, ticks, :saved) => {
        tally.finished += 1
        tally.useful_ticks += ticks
        tally.last_save = event.tick
      }
      :ended(_, ticks, :saved_again | :dropped) => {
        tally.duplicates += 1
        tally.duplicated_ticks += ticks
      }
      :ended(_, ticks, :lost) => tally.lost_ticks += ticks
      :stopped => tally.stopped += 1
      :started(_) | :held(_) | :crashed | :restarted => {}
    }
  }

  tally
}

test "each way that a render can end has its own total" {
  events = [
    Event { tick: 10, computer: 0, action: :ended(0, 5, :saved) },
    Event { tick: 11, computer: 1, action: :ended(0, 5, :saved_again) },
    Event { tick: 12, computer: 2, action: :ended(0, 3, :dropped) },
    Event { tick: 13, computer: 1, action: :ended(1, 2, :lost) },
    Event { tick: 17, computer: 0, action: :ended(1, 7, :saved) },
    Event { tick: 17, computer: 0, action: :stopped },
  ]

  expect Tally.of(events) == Tally {
    finished: 2,
    duplicates: 2,
    useful_ticks: 12,
    duplicated_ticks: 8,
    lost_ticks: 2,
    last_save: 17,
    stopped: 1,
  }
}
