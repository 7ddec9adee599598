# mapdesk

Simulated desktops finish a shared list of maps with no coordinator. Given crashes and network
splits, the command reports the finished maps and duplicated effort of several ordering strategies.

Build it with `stet build`, and then:

    $ tmp/main --split 0,1,2,3@0-400 --crash 2@100 --crash 5@50-300
    300 maps, 8 computers, seed 1, delay up to 1, loss 0%
      --crash 2@100
      --crash 5@50-300
      --split 0,1,2,3@0-400

    strategy   finished  duplicates  duplicated ticks  overhead  lost ticks  done at  stopped
    same        300/300         129              1280     41.7%          10      665      7/8
    opposite    300/300         105              1019     33.2%           9      631      7/8
    staggered   300/300           9                70      2.3%          11      491      7/8
    shuffled    300/300          47               502     16.4%          21      559      7/8
    grid        300/300          67               633     20.6%           9      570      7/8

Here 0 to 3 are cut off from the rest until tick 400, computer 2 dies at tick 100, and 5 is down
from 50 to 300. More to try, and `--help` lists every option:

    tmp/main --split all@0-300                  # everyone works alone for a while
    tmp/main --random-crashes 3 --random-splits 2 --seed 5 --delay 3 --loss 20
    tmp/main --maps 4 --computers 2 --split all@0-22 --strategy same --trace

| Column | Meaning |
|-|-|
| finished | Maps with a saved result |
| duplicates, duplicated ticks | Renders, whole or dropped partway, of a map that another computer saved first, and the time they took |
| overhead | Duplicated ticks as a share of the ticks that went into first results |
| lost ticks | Rendering that a crash cut short |
| done at | The tick in which every map had a result, though no computer may know it yet |
| stopped | Computers that learned that the job was done |

It exits with 0 if every strategy finished every map, 1 if all the computers died first, 2 for a bad
option, and 3 if the report couldn't be written.

## How it works
In each tick, a computer broadcasts its completion records and the map that it's rendering. Its
members are itself and the peers that it has heard lately. When it's free, it divides the remaining
maps by a draft, in which the members take turns to pick the first that's left in their own orders,
and it starts the first map of its share. Alone, that's just the next map in its own order.

| Strategy | Each computer's order |
|-|-|
| same | From the top of the list. This is the baseline. |
| opposite | From the top or the bottom. It's ideal for one even and one odd computer. |
| staggered | From its own starting point, wrapping around. It's usually the best, until a computer runs into its neighbor's work. |
| shuffled | At random. |
| grid | Along parallel lines through a square of maps, each at its own slope, so that no pair overlaps much. |

A computer's rules are in src/computer.stet, src/division.stet and src/ordering.stet.
src/office.stet and src/network.stet simulate the world around them.

## What's proved
- In every run, whatever the faults, no computer stops until every map has really been saved.
- A computer never starts a map that it knows is finished, and never forgets a record. When it's
  free and knows that every map is saved, it stops.
- A division gives each remaining map to exactly one member, and shares differ by at most one. It's
  a pure function of the job's orders, the members and the remaining list, so it's the same for
  every peer that has the same ones. Working out those lists, and taking one's own share, is only
  tested.
- Every strategy's order has every map.
- The totals agree with the run's log: the finished maps are its first saves, and useful, duplicated
  and lost ticks add up to all of its rendering. Which total a render belongs to, the log's ticks
  and the printing are only tested.

## What's only tested
- Every survivor stops, so the job is finished if one computer stays alive. This is tried on
  generated crashes, splits, delays and losses, by an audit of the log.
- With no faults, no loss and a delay of 1, nothing is duplicated.
- The draft follows each member's order, and the orders are the ones described above.
- The network's behavior, the options, and that a command always prints the same report.

Indexes and arithmetic that the compiler couldn't prove safe are checked at run time.
