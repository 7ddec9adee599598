# mapdesk

A newspaper's graphics desk needs hundreds of local maps, each a graphic that has to be rendered.
The office's computers share that job with no coordinator, although any of them may crash or be cut
off from the others. Rendering a map twice is harmless, but it wastes time.

mapdesk simulates such an office, and renders nothing itself. You tell it which crashes and network
splits happen, and it shows which way of ordering the work wastes the least.

## Running it
Time is counted in *ticks*, which are the steps of the simulation. A map takes 5 to 15 ticks to
render, and takes as long on every computer. `--seed` decides how long, and all else that's left to
chance. Maps, computers and ticks are all numbered from 0.

A *strategy* gives each computer its own order for working through the maps. Computers that can't
hear each other repeat less work if their orders differ. There are five strategies:

| Strategy | Each computer's order |
|-|-|
| same | It starts from the top of the list. This is the baseline. |
| opposite | It starts from the top or the bottom, which is ideal for one even and one odd computer. |
| staggered | It has its own starting point, and wraps around. This is usually the best, until a computer runs into its neighbor's work. |
| shuffled | It's random. |
| grid | It follows parallel lines through a square of maps, at its own slope, so that no pair overlaps much more than two random orders do on average. |

Run `stet build` to make tmp/main. The following command gives the usual 300 maps to the usual 8
computers, once for each strategy. Computers 0 to 3 are cut off from the rest until tick 400,
computer 2 dies at tick 100, and computer 5 is down from tick 50 to tick 300.

    $ tmp/main --split 0,1,2,3@0-400 --crash 2@100 --crash 5@50-300
    300 maps, 8 computers, seed 1, delay up to 1, loss 0%
      --crash 2@100
      --crash 5@50-300
      --split 0,1,2,3@0-400

    strategy   finished  duplicates  duplicated ticks  overhead  lost ticks  done at  stopped
    same        300/300         129              1280     41.7%          10      665      7/8
    opposite    300/300         105              1019     33.2%           9      631      7/8
    staggered   300/300           9                70      2.3%          11      491      7/8
    shuffled    300/300          47               502     16.4%          21      559      7/8
    grid        300/300          61               613     20.0%          23      563      7/8

Every strategy finished the job, but `same` made 129 duplicate renders, and `staggered` only 9.

| Column | What it shows |
|-|-|
| finished | These maps have a saved result. A result is permanent, even if the computer that saved it never comes back. |
| duplicates, duplicated ticks | These renders, whether saved or dropped, were of a map that another computer saved first, and they took this long. |
| overhead | This is the duplicated ticks, as a share of the ticks that went into first results. |
| lost ticks | Crashes cut this much rendering short. With a shared drive, it includes all that went into maps held by a computer that never restarts. |
| done at | In this tick every map had a result, though no computer may have known it yet. |
| stopped | These computers learned that the job was done. |

The command exits with 0 if every strategy finished every map, 1 if all the computers died first, 2
for a bad option, 3 if the report couldn't be written, and 102 if it was refused more memory.

Here are some more to try. `--trace` prints what each computer does, and `--help` lists every
option.

    tmp/main --split all@0-300
    tmp/main --random-crashes 3 --random-splits 2 --seed 5 --delay 3 --loss 20
    tmp/main --maps 4 --computers 2 --split all@0-22 --strategy same --trace

## Crashes and splits
A crash or a split is called a *fault*. One that's written `@40-90` covers ticks 40 to 89, and one
that's written `@40` never ends.
- `--crash 3@40-90` takes computer 3 down. It loses the render in progress, but not what it knows to
  be finished.
- `--split 0,1/2,3@10-200` cuts two groups off from each other. The computers that it doesn't name
  form one more group, and `all@10-200` leaves every computer alone. Splits that overlap all apply.
- `--random-crashes N` and `--random-splits N` have the seed make up faults. The output's heading
  lists them, so that you can repeat them.

Random faults are spread over a *healthy run*. Let H be the "done at" of `same` with the given maps,
computers and seed and no other option, or 1 if there are no maps. A random crash or split begins in
any tick from 0 to H−1, and one that ends lasts from 1 to H ticks, all equally likely. Finding H
costs one more run.

## How the computers share the job
In each tick, a computer broadcasts a *report*. That has its *completion records*, which name the
maps that it knows are finished, and it says which map the computer is rendering. `--delay` slows
the reports, and `--loss` loses some.

A computer's *members* are itself and the peers that it has heard in the last 5 ticks, and it
listens for that long after it boots or restarts. When it's free, it divides the remaining maps by a
*draft*, in which the members take turns to pick the first that's left in their own orders. It then
starts the first map of its share, or waits if that's empty. For a computer that's alone, that's
just the next map in its own order.

A computer drops its work on a map as soon as it hears that the map is finished. It stops when it
has a record of every map, and from then on it reports only to answer a peer that's still working.

A computer's *news* of a peer is the newest report that it has from that peer. With a delay above 1,
reports can overtake each other, and one that was sent before the news is *late*. It gives its
records and counts as hearing from the sender, but it doesn't change what the sender is believed to
be doing or holding.

Expect "done at" to be later in a large office than an even spread of the work would give. A
division depends only on the members and the remaining maps, so a busy computer is still dealt its
share of the last ones, and free computers wait for it. With 100 computers and no faults, the 300
maps are done at tick 75 to 85, depending on the strategy, where an even spread would be done at
about 40.

## A shared drive
Without a drive, a map is finished as soon as it's rendered, wherever that is. With `--drive WHO`,
it isn't finished until it's on a drive that sits beside computer WHO:

    $ tmp/main --drive 4 --crash 2@300 --crash 5@50-300 --split 0,1,2,3@0-400
    300 maps, 8 computers, seed 1, delay up to 1, loss 0%
      --drive 4
      --crash 2@300
      --crash 5@50-300
      --split 0,1,2,3@0-400

    strategy   finished  duplicates  duplicated ticks  overhead  lost ticks  done at  stopped
    same        300/300         120              1188     38.7%         302      665      7/8
    opposite    300/300          97               926     30.2%         302      631      7/8
    staggered   300/300           9                70      2.3%         298      507      7/8
    shuffled    300/300          45               492     16.0%         305      567      7/8
    grid        300/300          56               565     18.4%         303      573      7/8

Computers 0 to 3 can't reach the drive until tick 400, so they *hold* what they render on their own
disks, say so in their reports, and save it then. Computer 2 dies first, so all its work is lost and
has to be done again.

The drive never fails, even while WHO is down, and only a split cuts a computer off from it. Held
maps survive a crash if the computer restarts. Peers leave a held map alone while they hear from its
holder. A split that never ends is refused with `--drive`, since a computer might wait forever. A
long wait is slow to simulate: see "How large a job can be".

## Assigning maps
`--assign WHO:MAPS` has some maps rendered early and at a particular desk. The option can be
repeated, also for the same computer:

    $ tmp/main --maps 6 --computers 2 --assign 1:4,0 --strategy same --trace
    6 maps, 2 computers, seed 1, delay up to 1, loss 0%
      --assign 1:4,0

    same 5: computer 0 starts map 1 (its share is 3 of 6, with 2 members)
    same 5: computer 1 starts map 4 (its share is 3 of 6, with 2 members)
    same 14: computer 1 saves map 4
    same 14: computer 1 starts map 0 (its share is 2 of 4, with 2 members)
    ...

WHO renders its maps first, in the order written, and then follows its strategy. In the draft, the
other members pass over those maps, and miss their turns if that leaves them none. There are two
cases in which another computer may render one:
- It doesn't hear from WHO, which may be down or cut off. The map is then like any other.
- WHO has more assigned maps left than fit in an even share. Shares still differ by at most one, so
  WHO's last maps go to the end of the others' shares.

## A computer that keeps crashing
A computer that restarts, having finished no render since its previous restart, goes *silent*: it
sends no reports until it finishes a render or stops. Its peers treat it like any that they can't
hear, and divide the maps without it, so it can't keep them waiting.
- The boot in tick 0 isn't a restart, so a first restart changes nothing.
- A render is finished when it runs its full time, whether the map is then saved or held. Dropping a
  render, or saving a map held earlier, doesn't count.
- A silent computer still hears reports, chooses maps and renders.
- A stopped computer never goes silent.

The price is that a silent computer's work may be duplicated. Its peers don't learn what it's
rendering, holding or has saved. And peers that have stopped don't know to answer it, so it may
render a map again after the job is done.

## How large a job can be
Nothing checks that a job fits in memory, or will end soon. The figures here are rough. They're for
all five strategies, on one machine, and yours may differ.
- With no faults and the usual delay, 900 maps on 100 computers take about a second.
- Time grows with the square of the maps. 10,000 take about 5 seconds, and 20,000 about 20.
- Time and memory grow with the square of the computers. 2,000 take about 20 seconds and 140 MB.
- A split costs about the same however it's written, but may make the job longer. 200 computers that
  never meet take about 2 seconds.
- A huge delay is costly by itself, with no outage or drive, since every report is kept until it
  arrives. `--maps 900 --computers 100 --delay 1000000` takes 2 to 3 minutes and 2.2 GB. With
  `--delay 100000` it takes about 25 seconds and 1 GB, and with `--delay 1000` about a second.
- During a long outage it's costly even in a small office, since old reports make stopped computers
  answer. `--computers 20 --delay 100000 --crash 1@0-1000000` takes about 20 seconds and 270 MB.
- While a computer waits for the drive, every tick is played, so time grows with the length of the
  wait. `--drive 0 --split 0@0-1000000` takes 15 to 20 seconds, so a billion ticks would take about
  5 hours. With 100 computers, 10,000 ticks take about as long as those million. With a huge delay,
  the wait's reports also pile up in memory.

## What's proved
These rules hold for every input. It isn't proved that a run ends, and the rules rely on the parts
of the simulation that the next section lists first.

**Stopping**
- Whatever the faults, no computer stops until every map has really been saved.
- A free computer that knows that every map is saved does stop.

**Starting**
- A computer never starts a map that it knows is finished, and never forgets a completion record.
- If a report arrives while its receiver is up and not cut off from the sender, the receiver gets
  its records, and starts none of those maps from that tick on. A computer that's down gets none.

**The drive**
- No map has a completion record, or counts as finished, until it has been saved by a computer that
  was up and could reach the drive in that tick.
- A computer that reaches the drive in its turn saves all that it holds.
- A computer never starts a map that it holds, or that its news says a peer holds.
- A computer keeps a held map, even through a crash, until it saves it or gets its record.
- A run with a drive is refused if a split never ends, or if the drive's computer doesn't exist.

**Late reports**
- Each report bears the tick in which it's sent.
- While a computer has news of a peer, that's never replaced by something that the peer said
  earlier. Any other report from the peer becomes the news, however old it is.
- Late or not, a report gives the computer all its records, keeps the sender among its members, and
  starts the wait for that sender again.

**Going silent**
- A working computer has no report to send exactly when it has counted two restarts or more since it
  last finished a render.
- However often it has restarted, a stopped computer answers while it has news of a working peer.

**Dividing**
- A computer's members are exactly itself and the peers that it has heard lately.
- Its remaining maps are exactly those that it has no record of and doesn't hold, less any that its
  news says a peer is rendering or holding.
- A division gives each remaining map to exactly one member, and shares differ by at most one.
- All the computers in a run know the same orders, and every order has every map.
- Peers with the same members and remaining maps divide them identically. Each starts only the first
  map of its own share, so they never start the same map. Peers whose news differs still can.
- A free computer that has listened after booting starts a map, unless its share is empty. If it has
  the lowest id of its members, it waits only when nothing remains but maps assigned to the others.

**Assigning**
- While one of a computer's remaining maps is assigned to it, it starts only maps that are, and it
  doesn't wait once it's free and has listened.
- A remaining map that's assigned to a member goes into that member's share, unless even shares
  leave no room for it. So another computer may still render it: see "Assigning maps".
- Every computer begins the run with exactly the assignments that were read from the options. None
  names a computer or a map that isn't there, or a map twice.

**Simulating and reporting**
- The scenario has the maps, computers, drive, delay, loss, seed and faults that were read from the
  options, and the right number of random faults.
- The faults don't depend on which strategies are asked for.
- The healthy run is made only for a command that's accepted and asks for random faults.
- Every strategy is given that same scenario, and the same time for each map.
- In every tick, who can reach whom is exactly what the splits say, and no tick searches through
  their groups to find out.
- Skipping quiet ticks passes over no message, crash or restart, and a tick isn't quiet if a
  computer is working, even in silence.
- The counts of finished maps, duplicates and stopped computers agree with the run's log, which is
  what `--trace` prints, and so do the totals of useful, duplicated and lost ticks.
- The exit code for a table is 0 if every row finished every map, and otherwise 1.

## What's only tested
**What the proofs rely on**
- A crash or a split covers the ticks and the computers that it names.
- Each computer that's up gets a turn in every tick, and is told of each restart and each finished
  render.
- Its reports are sent, and still say what it was rendering and holding when they arrive.
- The options are read correctly, and valid ones are accepted.

**Whole runs**
- Every survivor stops, so the job is finished if one computer stays alive. src/office.tests tries
  this on generated crashes, splits, delays and losses, with and without a drive and assignments. It
  audits each start, drop and stop against the records that were delivered.
- A run that skips its quiet ticks is the same as one that plays them all.
- A run has the same log as a slow, plain version of the rules, and the totals match that version's
  own count of the effort, with and without a drive and assignments. It's in src/model.tests, and
  shares only the strategies' orders.
- With no faults, no loss and a delay of 1, nothing is duplicated, whatever is assigned.
- With no splits, a drive changes nothing in a run.
- A silent computer's peers go on as if it were dead. So from its second crash on, a computer that
  never stays up long enough to finish a render delays no map more than a dead one would. This is
  tried without a drive.

**Dividing and assigning**
- A peer counts as heard lately for 5 ticks, and a computer listens for as long after booting.
- The orders are the ones described above. On the grid, every pair's overlap is checked after every
  map, for up to 1,000 maps and 60 computers.
- A share follows its member's order, and so the strategy.
- A computer takes its assigned maps in the order written.
- When shares are evened out, the maps move as NOTES.md says.

**Simulating and reporting**
- A render takes its map's time, and the network delays and loses reports as it's asked to.
- Random faults are spread as described above, and depend only on the maps, computers and seed.
- A split costs about the same however it's written, which test/splits.sh times.
- The log has every render once, with its true length and outcome, including the held maps that are
  lost with a computer that never restarts.
- Each row is run with the strategy that it names, and the exit code is worked out from all the
  printed rows.
- The report is printed as shown, with the right "overhead" and "done at", and a command always
  prints the same one.
- A bad option exits with 2, and a report that can't be written with 3.

## What's checked at run time
Indexes and arithmetic that the compiler couldn't prove safe are checked as the program runs. So are
four assumptions: that a computer is one of its own members, that every assigned map is in the job,
that a healthy run saves its maps, and that a quiet run which isn't over has a crash or a restart
ahead of it.

## Where the code is
- src/computer.stet, src/division.stet and src/ordering.stet have a computer's rules.
- src/office.stet, src/network.stet and src/partition.stet simulate the world around them.
- src/main.stet is the command, and src/command_line.stet reads or refuses its options.
- A module's tests are beside it. Those of the whole command are in src/main.tests and
  src/end_to_end/, by subject, and the scripts in test/ try the built program.

To check a change, run `stet prove --thorough` and then `stet test --thorough --scripts`. NOTES.md
has the rules that must always hold, and the finer ones that this page leaves out.
