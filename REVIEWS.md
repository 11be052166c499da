# Reviews

## 2027-01-06, at 7ec265d
One bug, of speed. I found no lost move, wrong answer or panic. Times are of a release build.

### Bug: one missing move makes a quiet `wait` take minutes
A device records one move with no signal, records 500 with signal, and loses signal again before
the next timer. The network has no loss or delay.

    { echo nodes $(seq -f 'd%g' 0 19)
      printf 'offline d0\nmove d0 vase into tray\nonline d0\n'
      seq -f 'move d0 object%g into crate' 0 499
      printf 'wait 1s\noffline d0\nwait 40h\nsettle\n'; } | out/movesync run

**Right:** about a second. README.md says that "twenty devices take about a second for `wait 40h`",
and that a device "gets back what it lacks". Nothing changes during the wait, and the 19 devices in
touch all have the same moves. README.md's warning about loading thousands of moves doesn't cover
this, since these are fewer and arrive in order. Without the first `offline d0`, it takes 0.5 s.

**Seen:** 303 s, with the right answer. With 100 moves it takes 54 s, and with just 8, each followed
by `wait 1s`, 5 s. Five devices and 1,000 moves take 20 s, against 0.2 s. In a small run, `--trace`
shows the devices in touch sending each other the moves that they already have, every 10 seconds.

### For the owner to decide
README.md or NOTES.md names each of these. I tried them, and each could hurt a user.
1. **A copy doesn't always make the two devices match,** though the ticket says that it does. With
   both offline, `move bob cup into shelf`, `move bob vase into shelf`, `move ann vase into trolley`
   and `copy ann to bob` leave the vase on the trolley for ann, and on the shelf, disputed, for bob.
   The copy's line doesn't say that the two differ. Keeping bob's moves is right by SPEC.md, which
   never lets a confirmed move go. This is the open question in NOTES.md.
2. **Staff can miss a skip or a dispute for good,** unless they ask for `disputes`. After
   `move ann vase into tray`, `move bob vase into shelf`, `crash bob after 1`, `wait 1s` and
   `restart bob`, bob has the vase in dispute, and never warns of it or counts it at the restart.
   A copy can start a dispute too, but its line at least has the count.
3. **Names that look the same can be two items.** If one device writes `café` with U+00E9, and
   another with `e` and U+0301, `show` has it in two places, with no dispute. `vase` with an unseen
   U+00AD (soft hyphen), U+200C, U+200D or U+FE0F is a second vase too. README.md's list of refused
   characters leaves those out.
4. **`into tray # 4` and `into tray # 5` name one tray,** since the number is a comment.
5. **Some large scripts take minutes.** 20,000 moves by three online devices with no `wait` take
   50 s on a perfect network, and 184 s with `delay 30s`. The script from
   `generate --nodes 5 --moves 50000` takes 97 s, against 3 s for 10,000. A copy after each of
   20,000 moves of different items takes 21 s.

### What I tried
- 3,000 random scripts with copies, crashes between actions, loss, repeats and delay, against a
  separate model. After each command it checked every device's `history`, `show`, `disputes` and
  `where`. It also checked the copy's line, and that reports and warnings add up. All agreed.
- Devices named `to` and `copy`, and items named `into` and `out`. Odd characters, line endings and
  byte order marks. Wrong copies, the largest times and seeds, an empty script, a folder, a full
  output, and the program's output as its input.
- Backlogs of 50,000 moves, an hour's delay, 99% loss, 1,000 devices and the longest `wait`.
- README.md's first example, which prints `crate (disputed)` where README.md had `crate`. The
  program is right.

## 2027-01-06, at ba00b54
A second review of the same code. One more bug, of speed and memory. I found no lost move or wrong
answer. Times are of a release build, and memory is the peak.

### Bug: a long network delay takes minutes and many gigabytes
Twenty devices take turns to record one move a second. Nothing is lost, and none is offline or down.

    { echo nodes $(seq -f 'd%g' 0 19); echo 'network delay 30m'
      for i in $(seq 0 19999); do echo "move d$((i % 20)) object$i into crate"; echo 'wait 1s'; done
      echo settle; } | out/movesync run

Or one of them comes back from a shift offline:

    { echo nodes $(seq -f 'd%g' 0 19); printf 'network delay 5m\noffline d0\n'
      seq -f 'move d0 object%g into crate' 0 49999
      printf 'online d0\nwait 2h\nsettle\n'; } | out/movesync run

**Right:** seconds, in about the memory that the moves need. Delay is what SPEC.md asks to simulate,
and each script follows README.md's advice for thousands of moves: "take their device `offline`
first, or put a `wait` after each". Neither README.md nor NOTES.md warns of a cost of delay.

**Seen:** each run settles, with the right count of moves.

| Script | Moves | Delay | With that delay | With none |
|-|-|-|-|-|
| First | 20,000 | `30m` | 119 s, 3.9 GB | 0.9 s, 0.4 GB |
| First | 5,000 | `1h` | 66 s, 12.5 GB | 0.3 s, 0.1 GB |
| Second | 50,000 | `5m` | 34 s, 11.5 GB | 1.3 s, 0.9 GB |
| Second | 10,000 | `1h` | 36 s, 12.6 GB | not run |

With `delay 30s`, the first takes only 4 s and 0.4 GB. In the second, with 100 moves, `--trace` shows
d1 getting the whole backlog once with no delay, 196 times with `5m`, and 1,445 times with `1h`.
There, unlike in the last review's bug, no device has a later move while it lacks an earlier one.

### For the owner to decide
1. **Recording where an object really is doesn't always settle its dispute,** though README.md says
   to do that. After `move ann tray into crate`, `move bob crate into tray` and `settle`, only the
   crate is disputed. If bob was right, repeating his move is skipped too, and the dispute stays. He
   has to record `move bob tray out` first, and nothing tells him so. NOTES.md has the rule.
2. **A `wait` after each move isn't always enough, even with no delay.** Of 20 devices, d0 is offline
   while d1 records 10,000 moves, one a second. It then repeats `online`, a move, `wait 5s`,
   `offline` and `wait 25s` 1,000 times, and so misses every timer. That takes 116 s, against 0.9 s
   if it stays offline. NOTES.md says that each older move causes its own replay.
3. **A move that staff never saw confirmed can take effect.** `crash ann after 1`,
   `move ann vase into tray` and `settle` put the vase in the tray, and no line names that move.
   NOTES.md has the rule.
4. **`vase` and `Vase` are two items,** so moves of them to two places start no dispute. NOTES.md
   has the rule.

Three small things that I don't count as bugs:
- No timer fires while `settle` waits for delayed messages, which was 34 minutes of one run.
  NOTES.md says that timers fire "at each tenth second of the run".
- `network loss 100% loss 0%` isn't a mistake, and the last rate wins.
- `generate --nodes 9223372036854775807` stops at once, out of memory, with exit code 102.

### What I tried
- 1,500 random scripts of 2 to 12 devices. Ten seconds of good signal always caught two devices up,
  whatever the others did meanwhile (rule 9). After `settle`, restarts, a copy and another `settle`
  changed no listing. `--trace` only added lines, and the plain and release builds printed the same.
- The network's rates of loss and repeats, over 100,000 messages each, and its spread of delays. All
  were as set. The 23 given cases pass.
- A script through a link, a broken link, a loop of links and a pipe. One that's cut short, isn't
  UTF-8, or has the output added to its own end. Closed input, odd times, and direction marks.
- `generate` with one device, one item, no moves, and 100 devices (11 s to run 1,000 moves).
- A stocktake of 50,000 objects, with `where` for each (8 s) or `history` for each (16 s).
