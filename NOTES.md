# Notes

## Open questions about the spec
- **Do kinds limit what goes where?** The spec speaks of objects, trays, crates and rooms, but if
  each only fitted in the next, no container could ever end up inside itself. So items have no
  kinds, and any item may hold any other.
- **What about a move that already makes a loop on the device that records it?** The spec says that
  such a move is "skipped but remembered", with no exception. So it's confirmed as skipped and not
  refused, and it can take effect later, if an older move arrives that clears the way.
- **Where does an item start?** The spec has no catalogue. An item exists once a move names it, and
  it stands at the top level, as a room does, until a move puts it inside something.
- **Should moves that arrive together share one replay?** As the spec says, each older move that
  arrives causes a replay. So thousands of moves with no `wait` between them take time in proportion
  to their number squared: with `delay 30s` and three devices, 20,000 take about 25 seconds, and
  60,000 about 9 minutes. Sharing would be much quicker, but would change the reports and the points
  where a device can crash.
- **Should a restart repeat a report that a crash cut off?** It doesn't, so someone whose move was
  confirmed may never be told that it's now skipped, unless they read `history`. Listing every
  skipped move at each restart would tell them, but would repeat old reports too.
- **Should staff be told when their move is overruled?** Counters don't follow the clock. A move on
  a device that's been offline can lose to one of the same item that was made hours earlier on a
  busier device. It isn't skipped, so nothing is reported, and the item shows in its earlier place.

## Rules that must always hold
1. Once all messages get through, every device shows the same arrangement.
2. Every item is in exactly one place, and no container is inside itself, however indirectly.
3. What a device shows is what its moves give when they're made in timestamp order, whatever order
   they arrived in.
4. A move is skipped only if it would put a container inside itself. It's remembered, and judged
   afresh on every replay.
5. A move that was confirmed to me stays in the history, even if my device crashes.
6. A repeated message changes nothing.
7. A timestamp names one move for good, even across crashes.
8. `now skips` and `now applies` name just the moves that are newly skipped or no longer skipped,
   and only once the moves that caused that are saved.
9. On a network with no loss or delay, when two devices are both running and online for 10 seconds,
   each then has every move that the other had when those seconds began. That holds however many
   devices there are, whichever others are down or offline, and whatever restarts came before.
10. A script with a mistake in it records nothing.

## Other rules
- Names are compared exactly, so `Vase` and `vase` are two items. One with a control character in
  it is a mistake.
- A line ends with LF or CR LF. Any other line break within a line is a mistake, even in a comment.
- A script is read in full first, and only its first mistake is named.
- A time in a script is at most 4,294,967,295 seconds, which is about 136 years.
- A move on a device that's down isn't recorded. The run says so, and goes on.
- A move that was saved but not yet confirmed when its device crashed still takes effect.
- A message is lost if its sender is offline when it's sent, or if its receiver is offline or down
  when it arrives. One that's on its way outlives a crash of its sender.
- A repeated summary is answered again, since the first answer may have been lost.
- Every running device's timer fires at each tenth second of the run, however lately it restarted.
- A restart doesn't report skipped moves again, even if a crash cut a report off. `history` has them.
- `restart` on a running device crashes it first, and leaves it online or offline as it was.
- `crash`, `restart` and `settle` each cancel a `crash … after` that hasn't happened yet.
- After `settle`, every device stays online, and the network is as bad as it was before.
- Nothing is ever dropped from a history, so a restart takes time in proportion to all moves so far.
