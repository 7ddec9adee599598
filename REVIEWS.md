# Reviews

## 2027-01-09, of 44bbf9c
I found no wrong answer, and one case of minutes of work where seconds would do.

### What I tried
- The 23 given cases and README.md's tables. They all match.
- 20,000 random traced commands, with up to 40 maps and 7 computers, mixing all strategies, drives,
  assignments, delay, loss, and crashes and splits that overlap or touch. In each, no computer
  stopped early, every survivor stopped, and the table and exit code agreed with the trace. For one
  in five, I also repeated the run from its heading.
- The 11,000 of those with no delay or loss matched, line for line, a separate model of NOTES.md's
  rules and the ticket's draft. It took only the orders and render times from the program.
- About 50 odd or malformed options, no maps, the largest ticks and seeds, a closed output, and
  running out of memory.
- The times of about 30 large jobs.

### Bugs
**1. A split into many groups makes a large office take minutes.** The reports aren't known to be
wrong, and small offices aren't affected.

    tmp/main --computers 2000 --random-splits 3

- Right answer: a time not far from the 23 seconds that it takes with no splits, or the 27 with
  `--split all@0-15`. All three jobs are done at about tick 20, and README.md says that time grows
  with the square of the computers.
- What it did: it took 306 seconds. With 500 computers it took 5, and with 1,000 it took 37, so each
  doubling costs 7 or 8 times as much, and not 4.

A split that's written out shows it too. These two describe the same network and print the same
table, but the first took 3 seconds and the second 74:

    tmp/main --computers 200 --split all@0
    tmp/main --computers 200 --split "$(seq -s/ 0 199)@0"

With `--maps 900 --computers 100`, the same pair took 3 and 28 seconds, where README.md says
"seconds at most".

### For the owner to decide
README.md or NOTES.md names each of these, so I don't count them as bugs.

1. **An assigned map may be rendered at another desk while its own is up and in reach.** This is the
   open question in NOTES.md: the ticket puts the map in its computer's share, and SPEC.md wants
   even shares. It doesn't take an extreme assignment, and only `--trace` shows that it happened.
   With no faults, over 20 seeds and 5 strategies:

   | Options | Runs in 100 where another desk saved an assigned map |
   |-|-|
   | `--assign 2:10,11,40` | 0 |
   | `--assign 2:10,11,40 --computers 100` | 3 |
   | `--assign 2:10,11,40 --computers 150` | 46 |
   | `--assign 2:10,11,14 --maps 16` | 49 |
   | maps 0 to 36 assigned to computer 2, which fit its first share | 24 |

   For one of them, see map 14 in `--maps 16 --assign 2:10,11,14 --strategy opposite --trace`.
2. **So may one whose desk goes unheard for a moment.** With
   `--assign 2:0,1,2 --crash 2@0-5 --strategy same`, computer 2 is back in tick 5, but others start
   all three maps in that tick. A slow link is enough: with
   `--assign 2:0,1,2 --delay 8 --seed 3 --strategy opposite`, computer 6 renders map 2. The ticket
   asks for this, but the table doesn't say how many assigned maps went elsewhere.
3. **Without `--drive`, a job counts as finished even if no file can be reached.**
   `--maps 4 --computers 2 --split all@0 --crash 0@30 --crash 1@30 --strategy opposite` reports 4/4
   and exits with 0, though both computers died cut off. An earlier ticket accepted this.
4. **A long wait for the drive, or a huge delay in an outage, is slow, with no warning.**
   `--drive 0 --split 0@0-1000000` took 23 seconds, where README.md has 13.
   `--computers 100 --delay 10000 --crash 1@0-100000` took 82 seconds and 1.1 GB. Earlier tickets
   accepted both kinds.

## 2027-01-09, second review, of 04d6937
I looked where the review above didn't. I found no wrong report, one more slow case, and one error
message that leaves out what the ticket asks for.

### What I tried
- About 6,500 random traced commands against a separate model of NOTES.md's rules, with up to 400
  maps and 70 computers. About 6,200 had delay or loss, and 5,900 were larger than the last
  review's. Every trace, row and exit code matched. The model has its own generator and counts
  effort tick by tick. It takes random faults from the heading, and the grid's formula from the
  source.
- 400 commands moved to just under tick 2^56, and the same 400 with their options reordered and all
  five strategies run together. No run changed.
- The grid's overlap for up to 10,000 maps, and the order of 1,000 maps assigned to one computer.
- A slow, non-blocking pipe, a file that fills up partway, another locale, and options with control
  characters or bad UTF-8.
- The times of about 35 more large jobs, and computers that keep crashing.

### Bugs
**1. A huge delay takes minutes and gigabytes, even with no outage or drive.** It's minor, since few
users would ask for such a delay.

    tmp/main --maps 900 --computers 100 --delay 1000000

- Right answer: a report in seconds. README.md says that hundreds of maps on a hundred computers
  take "seconds at most", and warns of a huge delay only during an outage or a wait for the drive.
  The run is short: the grid's last computer stops in tick 1,018. With `--loss 100` in place of the
  delay, the job takes 4 seconds and 14 MB.
- What it did: it took 148 seconds and 2.2 GB. With the usual 300 maps it took 50 seconds and 880
  MB. With 900 maps and `--delay 100000` it took 23 seconds and 970 MB, and with `--delay 1000`
  about 1.

**2. In a long `--assign`, a map with a huge number is refused without being named.** It's trivial.

    tmp/main --assign "2:$(seq -s, 0 299),99999999999999999999"

- Right answer: exit code 2, with 99999999999999999999 in the message. The ticket refuses "a map
  that isn't in the job, with its number in the message", and `--assign 2:0,99999999999999999999`
  does show it.
- What it did: it exited with 2, but the message ends `275,276,..."`, so it shows only valid maps.

**More on the last review's bug, which is still there.** It doesn't take many groups. With two
halves it took 62 seconds, against 12 with no split and 15 with `--split all@0-15`:

    tmp/main --computers 2000 --split "$(seq -s, 0 999)/$(seq -s, 1000 1999)@0-15"

### For the owner to decide
The first two follow from NOTES.md's rule that a busy peer is still dealt its share of the last
maps.

1. **One computer that keeps crashing can hold up the job for as long as it does so.** Here computer
   0 is down for one tick in every ten, until tick 5,000:

       tmp/main $(for t in $(seq 0 10 4999); do echo --crash 0@$t-$((t+1)); done)

   The job is done at tick 5,005 or 5,006, against 449 to 475 if computer 0 is simply dead. Under
   `same`, seven healthy computers sit idle from tick 458, while 0 starts the last map over and
   over. The same crashes on computer 7 hold nothing up, since the last map goes to the lowest id.
   On computer 2 they do, if it has assigned maps: with `--assign 2:10,11,40`, map 10 waits until
   5,004.
2. **In a large office, a bad network can finish sooner than a perfect one.** With `--computers
   100`, the grid is done at tick 84, and with `--loss 90` added, at 52. README.md explains the 84,
   but someone who compares the two may conclude that losing messages helps.
3. **In a large office, random faults begin only early in the run.** NOTES.md says that they begin
   within about the time that a healthy run takes. With `--computers 100`, that's 75 to 85 ticks,
   but none of 2,000 random crashes began after tick 30. With 8 computers they cover nearly all the
   run.
