# Notes

## Rules that must always hold
They hold with and without a drive and assignments.

1. No computer stops while any map lacks a saved result. With a drive, no map has a completion
   record or counts as finished until it's on the drive.
2. No computer starts a map that it knows is finished, whether it saved that map or was sent its
   record. Nor does it start one that it holds, or that its news says a peer holds.
3. Peers with the same membership and remaining list divide it identically. Each remaining map goes
   to exactly one of them, and their shares differ by at most one. Each starts from its own share,
   so no two of them start the same map, and it starts no other while that share has one that's
   assigned to it.
4. If even one computer stays alive, every map gets finished, and every survivor stops.
5. With no crashes and a perfect network, no effort is duplicated.
6. Every report that reaches a computer, late or not, gives it all its completion records and keeps
   the sender among its members. But while it has news of a peer, that news is never replaced by
   something that the peer said earlier.
7. A working computer that has restarted twice, with no render finished in between, sends nothing
   until it finishes one or stops, so it can't keep the others waiting.
8. The table is true: each tick of rendering is counted once, as useful, duplicated or lost.
9. The comparison is fair: every strategy meets the same maps, crashes and splits, whichever of
   them are asked for, and the same command always prints the same report.
10. Skipping quiet ticks gives the same run as playing every one.
11. Only a command with random faults pays for the healthy run that they're spread over.

## Other rules
SPEC.md and README.md don't give these.

**Computers**
- A computer forgets its news of a peer that's no longer a member, and all its news when it crashes.
  The next report from that peer is then news, however old it is.
- What's sent after a restart is newer than all that was sent before the crash.
- Two computers that find themselves on the same map both carry on until one saves it, even if one
  hears that the other holds it.
- A stopped computer stays stopped, even through a crash.
- A render that's lost or dropped in the very tick in which it would have finished isn't finished,
  so it neither prevents nor ends a silence.
- Reports that were on their way when a computer went silent still arrive.

**Orders and shares**
- The grid's side is the largest prime whose square the maps fill, and at least 3. That's 17 for 300
  maps. If there are more computers than that, each further team of as many gets its own square,
  shuffled by the seed, so computers in different teams overlap as shuffled orders do.
- If assignments leave shares that differ by more than one, the largest gives its last map to the
  end of the smallest, until they don't. In a tie, the lower id gives or gets. So a member always
  keeps the first of its assigned maps, and gives up as few as it can.

**Faults**
- A message is lost if a split separates its ends when it's sent or when it arrives, or if its
  receiver is down then.
- Crashes that overlap or touch count as one, with one restart. The end of a crash that began in
  tick 0 is a restart.
- About half of the random crashes are for good, so they may leave no survivor. One may also hit a
  computer that's down already, and change nothing. Every random split ends.
- A run ends when every computer has stopped or is in a crash that has no end. With `1@27-90` and
  `1@80`, computer 1 is in such a crash from tick 80.

**The drive**
- Delay and loss don't apply to the drive, and it tells nobody what's on it.
- A computer saves what it holds even in the tick of a restart. That comes after it hears the tick's
  reports and finishes any render, and before it chooses a map or stops.
- A computer that has nothing to start, but lacks a record, keeps reporting unless it's silent. If a
  silent one holds all the maps that it has no record of, it may have to wait for the drive.
- Within a tick the lower id saves first. A held copy that's saved second, or dropped, is a
  duplicate with all its ticks.
- Maps held by a computer that never restarts are lost in the tick of its crash, so `1@27-90` with
  `1@80` loses them in tick 27.

**What's printed**
- The heading has a line for the drive, then one for each `--assign`, as written, and then the
  faults.
- In the trace, a render that ends without reaching the drive is `holds map 3`, and the map is later
  saved, dropped or lost. Where one crash, report or visit to the drive ends several maps, their
  lines go in order of map number, any render in progress among them.

**What's refused**
- Counts of maps, computers and random faults must fit in 32 bits, and ticks go up to 2^56. There
  are no further limits on size.
- With a drive, a split that never ends is refused even if it cuts nobody off.
- An assignment is refused if it isn't a computer, a colon and maps with commas between them, if its
  computer or one of its maps isn't there, or if a map is assigned twice, even to the same computer.
  One that can't be read is shown in full, however long it is.
