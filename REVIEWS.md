# Reviews

## 2027-01-09, of 44bbf9c
I found no wrong answer, and one case of minutes of work where seconds would do.

### What I tried
- The 23 given cases and README.md's tables. They all match.
- 20,000 random traced commands, with up to 40 maps and 7 computers, mixing all strategies, drives,
  assignments, delay, loss, and crashes and splits that overlap or touch. In each, no computer
  stopped early, every survivor stopped, and the table and exit code agreed with the trace. For one
  in five, I also repeated the run from its heading.
- The 11,000 of those with no delay or loss matched, line for line, a separate model of NOTES.md's
  rules and the ticket's draft. It took only the orders and render times from the program.
- About 50 odd or malformed options, no maps, the largest ticks and seeds, a closed output, and
  running out of memory.
- The times of about 30 large jobs.

### Bugs
**1. A split into many groups makes a large office take minutes.** The reports aren't known to be
wrong, and small offices aren't affected.

    tmp/main --computers 2000 --random-splits 3

- Right answer: a time not far from the 23 seconds that it takes with no splits, or the 27 with
  `--split all@0-15`. All three jobs are done at about tick 20, and README.md says that time grows
  with the square of the computers.
- What it did: it took 306 seconds. With 500 computers it took 5, and with 1,000 it took 37, so each
  doubling costs 7 or 8 times as much, and not 4.

A split that's written out shows it too. These two describe the same network and print the same
table, but the first took 3 seconds and the second 74:

    tmp/main --computers 200 --split all@0
    tmp/main --computers 200 --split "$(seq -s/ 0 199)@0"

With `--maps 900 --computers 100`, the same pair took 3 and 28 seconds, where README.md says
"seconds at most".

### For the owner to decide
README.md or NOTES.md names each of these, so I don't count them as bugs.

1. **An assigned map may be rendered at another desk while its own is up and in reach.** This is the
   open question in NOTES.md: the ticket puts the map in its computer's share, and SPEC.md wants
   even shares. It doesn't take an extreme assignment, and only `--trace` shows that it happened.
   With no faults, over 20 seeds and 5 strategies:

   | Options | Runs in 100 where another desk saved an assigned map |
   |-|-|
   | `--assign 2:10,11,40` | 0 |
   | `--assign 2:10,11,40 --computers 100` | 3 |
   | `--assign 2:10,11,40 --computers 150` | 46 |
   | `--assign 2:10,11,14 --maps 16` | 49 |
   | maps 0 to 36 assigned to computer 2, which fit its first share | 24 |

   For one of them, see map 14 in `--maps 16 --assign 2:10,11,14 --strategy opposite --trace`.
2. **So may one whose desk goes unheard for a moment.** With
   `--assign 2:0,1,2 --crash 2@0-5 --strategy same`, computer 2 is back in tick 5, but others start
   all three maps in that tick. A slow link is enough: with
   `--assign 2:0,1,2 --delay 8 --seed 3 --strategy opposite`, computer 6 renders map 2. The ticket
   asks for this, but the table doesn't say how many assigned maps went elsewhere.
3. **Without `--drive`, a job counts as finished even if no file can be reached.**
   `--maps 4 --computers 2 --split all@0 --crash 0@30 --crash 1@30 --strategy opposite` reports 4/4
   and exits with 0, though both computers died cut off. An earlier ticket accepted this.
4. **A long wait for the drive, or a huge delay in an outage, is slow, with no warning.**
   `--drive 0 --split 0@0-1000000` took 23 seconds, where README.md has 13.
   `--computers 100 --delay 10000 --crash 1@0-100000` took 82 seconds and 1.1 GB. Earlier tickets
   accepted both kinds.
