# Notes

## Open questions about the spec
None.

## Rules that must always hold
1. Once all messages get through, every device shows the same arrangement.
2. Every item is in exactly one place, and no container is inside itself, however indirectly.
3. What a device shows is what its moves give when they're made in timestamp order, whatever order
   they arrived in.
4. A move is skipped only if it would put a container inside itself. It's remembered, and judged
   afresh on every replay.
5. A move that was confirmed to me stays in the history, even if my device crashes.
6. A repeated message changes nothing.
7. A timestamp names one move for good, even across crashes.
8. `now skips` and `now applies` name just the moves that are newly skipped or no longer skipped,
   and only once the moves that caused that are saved.
9. On a network with no loss or delay, when two devices are both running and online for 10 seconds,
   each then has every move that the other had when those seconds began. That holds however many
   devices there are, whichever others are down or offline, and whatever restarts came before.
10. A script with a mistake in it records nothing.
11. No move is overruled in silence. Each move on a device is replaced there, or names the place
    where its item is shown, or is listed by `disputes`.
12. Devices with the same moves list the same disputes, whatever order the moves came in, and
    through any crash.
13. A move replaces another of the same item just if its device had that other move when recording
    it, and it isn't itself skipped now. Having a peer's later move doesn't mean having an earlier.
14. An item is in dispute just if one of its open moves, which are those that no move on the device
    replaces, names a place other than where it's shown. The top level is a place.
15. `now disputes` and `no longer disputes` name just the items whose state differs before and after
    a whole message. They follow its saves and its other reports, in order of item name.
16. After `copy ann to bob`, bob has every move that ann had, and still has them after a crash.
17. A copy erases nothing, and doesn't change its source. It makes no new move, and changes no
    timestamp.
18. Names with the same composed form (NFC) are one name, in every command.
19. A device is never answered with a move that it had when it asked, even if it lacks earlier ones.
20. A restart's counts are those that `show` and `disputes` then give.

## Other rules
- Items have no kinds, so any item may hold any other.
- An item exists once a move names it, and stands at the top level until a move puts it somewhere.
- A move that makes a loop on its own device is confirmed as skipped. It can take effect later.
- Each older move that arrives causes its own replay. Only moves in one message share a replay.
- The move with the later timestamp wins, even if it was made earlier by the clock. The move that it
  overrules isn't skipped. It stays open until a move replaces it.
- A skipped move replaces nothing, so it settles no dispute, and it can start one. On its own device
  that prints only `confirms`.
- A move that was replaced is open again if every move that replaced it comes to be skipped.
- Only the item in dispute is marked `(disputed)`, and not what it holds or what holds it.
- `history NODE ITEM` leaves out the moves of other items into that item.
- Names are ordered by the code points of their composed form, so `caff` comes before `café`.
- A name with a control character in it is a mistake. A mark that changes the direction of text gets
  that message too, and not the one for other default ignorable characters.
- A line ends with LF or CR LF. Any other line break within a line is a mistake, even in a comment.
- A script is read in full first, and only its first mistake is named.
- A time in a script is at most 4,294,967,295 seconds, which is about 136 years.
- A move on a device that's down isn't recorded. The run says so, and goes on.
- A move that was saved but not yet confirmed when its device crashed still takes effect.
- A message is lost if its sender is offline when it's sent, or if its receiver is offline or down
  when it arrives. One that's on its way outlives a crash of its sender.
- A repeated summary is answered again, since the first answer may have been lost.
- Every running device's timer fires at each tenth second of the run, however lately it restarted.
- A report or a warning that a crash cuts off isn't repeated, and a restart makes none. `history`
  has the skips, and `disputes` the disputes.
- `restart` on a running device crashes it first, and leaves it online or offline as it was.
- `crash`, `restart` and `settle` each cancel a `crash … after` that hasn't happened yet.
- A copy isn't an action for `crash … after`, and doesn't cancel one, so no crash cuts it short.
- A copy prints no report or warning, then or later. Copied moves reach other devices when those
  next ask.
- After `settle`, every device stays online, and the network is as bad as it was before.
- One item moved 50,000 times, by three devices in turn with `wait 1s` after each move, runs in
  under 10 seconds. So does the script from `generate --nodes 5 --moves 10000`.
- Twenty devices get through a quiet `wait 40h` in under 3 seconds, even while they lack one move
  and have 500 later ones by the same device.
- With twenty devices, a backlog of 50,000 moves under `delay 5m` takes under 10 seconds and 2 GB.
  So do 5,000 moves, one a second, under `delay 30m`.
- Nothing is ever dropped from a history, so a restart takes time in proportion to all moves so far.
