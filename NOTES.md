# Notes

## Rules that must always hold
Comments in src/ cite these by number, as in "Rule 9".

1. A device's arrangement, skips and disputes are what its moves give when they're made in timestamp
   order, whatever order they arrived in, and through any crash. So devices with the same moves show
   and list the same, and once all messages get through, every device does.
2. Every item is in exactly one place, and no container is inside itself, however indirectly. A move
   is skipped only if it would break that. It's remembered, and judged afresh on every replay.
3. A move that was confirmed to me stays in the history, even if my device crashes.
4. A timestamp names one move for good, even across crashes.
5. A repeated message changes nothing.
6. On a network with no loss or delay, when two devices are both running and online for 10 seconds,
   each then has every move that the other had when those seconds began. That holds however many
   devices there are, whichever others are down or offline, and whatever restarts came before.
7. A device is never answered with a move that it had when it asked, even if it lacks earlier ones.
8. A move replaces another of the same item just if its device had that other move when recording
   it, and it isn't itself skipped now. Having a peer's later move doesn't mean having an earlier.
   A move is open whenever no move on the device replaces it, even if one once did.
9. An item is in dispute just if one of its open moves names a place other than where it's shown.
   The top level is a place. So no move is overruled in silence: each move on a device is replaced
   there, or names the place where its item is shown, or is listed by `disputes`.
10. A device tells its staff just what a whole message changed, and only once its moves are saved.
    First come the reports, `now skips` and `now applies`, for the moves that are newly skipped or
    no longer skipped. Then come the warnings, `now disputes` and `no longer disputes`, in order of
    item name, for the items whose state differs before and after the message.
11. A restart or a copy prints no report or warning, then or later, and one that a crash cuts off
    isn't repeated. A restart's counts are those that `show` and `disputes` then give.
12. After `copy ann to bob`, bob has every move that ann had, and still has them after a crash. A
    copy erases nothing, makes no new move, and changes neither its source nor any timestamp.
13. A script with a mistake in it records nothing.
14. Names with the same composed form (NFC) are one name, in every command.

## Other rules
Items and moves:
- Items have no kinds, so any item may hold any other.
- An item exists once a move names it, and stands at the top level until a move puts it somewhere.
- The move with the later timestamp wins, even if it was made earlier by the clock. The move that it
  overrules isn't skipped.
- A move that makes a loop on its own device is confirmed as skipped, and can take effect later.
- A skipped move can start a dispute.
- Only the item in dispute is marked `(disputed)`, and not what it holds or what holds it.

Scripts:
- A script is read in full first, and only its first mistake is named.
- A line ends with LF or CR LF. Any other line break within a line is a mistake, even in a comment.
- A name with a control character in it is a mistake, and a mark that changes the direction of text
  is reported as one.
- Names are ordered by the code points of their composed form, so `caff` comes before `café`.
- A time in a script is at most 4,294,967,295 seconds, which is about 136 years.

Crashes:
- A move on a device that's down isn't recorded. The run says so, and goes on.
- A move that was saved but not yet confirmed when its device crashed still takes effect.
- `restart` on a running device crashes it first, and leaves it online or offline as it was.
- `crash`, `restart` and `settle` each cancel a `crash … after` that hasn't happened yet.
- A copy isn't an action for `crash … after`, and doesn't cancel one, so no crash cuts it short.

The network:
- Every running device's timer fires at each tenth second of the run, however lately it restarted.
  But none fires while `settle` waits for delayed messages, and then each fires once.
- A message is lost if its sender is offline when it's sent, or if its receiver is offline or down
  when it arrives. One that's on its way outlives a crash of its sender.
- A repeated summary is answered again, since the first answer may have been lost.
- Moves that were copied by cable reach other devices when those next ask.
- After `settle`, every device stays online, and the network is as bad as it was before.

Speed:
- Each older move that arrives causes its own replay. Only moves in one message share a replay.
- Nothing is ever dropped from a history, so a restart takes time in proportion to all moves so far.
- One item moved 50,000 times, by three devices in turn with `wait 1s` after each move, runs in
  under 10 seconds. So does the script from `generate --nodes 5 --moves 10000`.
- Twenty devices get through a quiet `wait 40h` in under 3 seconds, even while they lack one move
  and have 500 later ones by the same device.
- With twenty devices, a backlog of 50,000 moves under `delay 5m` takes under 10 seconds and 2 GB.
  So do 5,000 moves, one a second, under `delay 30m`.
