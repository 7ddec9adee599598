# Notes

## Rules that must always hold
1. No computer stops while any map lacks a saved result.
2. No computer starts a map that it knows is finished, whether it saved that map or was sent its
   record.
3. Peers with the same membership and remaining list divide it identically. Each remaining map goes
   to exactly one of them, and their shares differ by at most one, whatever is assigned. Each
   starts from its own share, so no two of them start the same map.
4. If even one computer stays alive, every map gets finished, and every survivor stops.
5. With no crashes and a perfect network, no effort is duplicated.
6. The report is true: each tick of rendering is counted once, as useful, duplicated or lost.
7. The comparison is fair: every strategy meets the same maps, crashes and splits, whichever of
   them are asked for, and the same command always prints the same report.
8. Skipping quiet ticks gives the same run as playing every one.
9. While a computer has news of a peer, that news is never replaced by something that the peer said
   earlier.
10. Every report that reaches a computer, late or not, gives it all its completion records and keeps
    the sender among its members.
11. With a drive, no map has a completion record or counts as finished until it's on the drive.
12. No computer starts a map that it holds, or that its news says a peer holds.
13. A computer starts no other map while its share has one that's assigned to it.
14. A working computer that has restarted twice, with no render finished in between, sends nothing
    until it finishes one or stops, so it can't keep the others waiting.
15. Assignments and silence change no answer of a run that has neither, and only a command with
    random faults pays for the healthy run that they're spread over.

They all hold with a drive and with assignments too.

## Other rules
- A map takes 5 to 15 ticks, as the seed decides, and takes the same on every computer.
- A peer that's unheard for 5 ticks counts as unreachable. After it boots or restarts, a computer
  listens for 5 ticks before it starts a map.
- A report is late if the receiver still has news of its sender from a report that was sent in a
  later tick. It doesn't change whether the sender is believed to be idle, rendering some map or
  stopped, or which maps it's believed to hold, but it starts the 5 ticks again. What's sent after a
  restart is newer than all that was sent before the crash.
- A computer forgets its news of a peer after those 5 ticks, or when it crashes itself.
  The next report from that peer is then news, however old it is.
- A crash loses the render in progress, but no completion records or held maps. A stopped computer
  stays stopped.
- A saved result is permanent, even if the computer that saved it never comes back.
- A stopped computer renders nothing more, but it still sends its records while it has news of a
  peer that's working.
- A render that's lost or dropped in the very tick in which it would have finished isn't finished,
  so it neither prevents nor ends a silence. Crashes that overlap or touch make one restart, and the
  end of a crash that began in tick 0 is a restart.
- Reports that were on their way when a computer went silent still arrive.
- A map isn't in the remaining list while the computer holds it, or has news that a peer is
  rendering it or holds it. It comes back to the list if the peer goes quiet.
- A busy peer is still dealt its share of the last maps, because a division must depend only on the
  members and the remaining list. A free computer with an empty share waits.
- A computer drops a render or a held copy as soon as it hears that the map is finished. Two that
  find themselves on the same map both carry on until one saves it, even if one hears that the other
  holds it.
- The grid's side is the largest prime whose square the maps fill, and at least 3. That's 17 for 300
  maps. If there are more computers than that, each further team of as many gets its own square,
  shuffled by the seed, so computers in different teams overlap as shuffled orders do.
- A fault written `@40-90` covers ticks 40 to 89, and one written `@40` never ends.
- The computers that a split doesn't name form one more group. Splits that overlap all apply.
- A message is lost if a split separates its ends when it's sent or when it arrives, or if its
  receiver is down then.
- About half of the random crashes are for good, so they may leave no survivor. One may also hit a
  computer that's down already, and change nothing. Every random split ends.
- A run ends when every computer has stopped or is down for good.
- Counts of maps, computers and random faults must fit in 32 bits, and ticks go up to 2^56. There
  are no further limits on size.

## Other rules, with a drive
- The drive sits beside one computer, and never fails, even while that computer is down. A computer
  reaches it in any tick in which it's up and no split separates it from that one. Delay and loss
  don't apply, and the drive tells nobody what's on it.
- A computer that finishes a render without reaching the drive holds the map, and carries on.
- Whenever a computer reaches the drive, it saves all that it holds, even in the tick of a restart.
  That comes after it hears the tick's reports and finishes any render, and before it chooses a map
  or stops.
- A computer that has nothing to start, but lacks a record, waits, and keeps reporting unless it's
  silent. No stopped peer answers a silent one, so if it holds all the maps that it has no record
  of, it may have to wait for the drive.
- The first copy of a map to be saved is the useful one, and within a tick the lower id saves first.
  A later copy, or a dropped one, is a duplicate, with all its ticks.
- Maps held by a computer that crashes and never restarts are lost in the tick of that crash, with
  all their ticks. Crashes that overlap or touch count as one, so `1@27-90` with `1@80` loses them
  in tick 27.
- In the trace, a render that ends without reaching the drive is `holds map 3`, and the map is later
  saved, dropped or lost. Where one crash, report or visit to the drive ends several maps, their
  lines go in order of map number, any render in progress among them.
- The heading names the drive before the faults.
- A drive beside a computer that isn't there is refused, and so is any split that never ends, even
  one that cuts nobody off. Both exit with 2.

## Other rules, with assignments
- A computer's order begins with its assigned maps, as written, across all its `--assign` options.
  The rest follow as the strategy has them. Every computer knows the assignments from the start.
- In the draft, each member passes over the maps that are assigned to another member, and one that
  finds nothing misses its turn. A map whose computer isn't a member is like any other.
- If that leaves shares that differ by more than one, the largest gives its last map to the end of
  the smallest, until they don't. In a tie, the lower id gives or gets. So a member always keeps the
  first of its assigned maps, and gives up as few as it can.
- The heading has a line for each `--assign`, as written, after the drive and before the faults.
- An assignment is refused, with exit code 2, if it isn't a computer, a colon and maps with commas
  between them, if its computer or one of its maps isn't there, or if a map is assigned twice, even
  to the same computer. One that can't be read is shown in full, however long it is.
