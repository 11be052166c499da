# Reviews

## 2027-01-06, at 7ec265d
One bug, of speed. I found no lost move, wrong answer or panic. Times are of a release build.

### Bug: one missing move makes a quiet `wait` take minutes
A device records one move with no signal, records 500 with signal, and loses signal again before
the next timer. The network has no loss or delay.

    { echo nodes $(seq -f 'd%g' 0 19)
      printf 'offline d0\nmove d0 vase into tray\nonline d0\n'
      seq -f 'move d0 object%g into crate' 0 499
      printf 'wait 1s\noffline d0\nwait 40h\nsettle\n'; } | out/movesync run

**Right:** about a second. README.md says that "twenty devices take about a second for `wait 40h`",
and that a device "gets back what it lacks". Nothing changes during the wait, and the 19 devices in
touch all have the same moves. README.md's warning about loading thousands of moves doesn't cover
this, since these are fewer and arrive in order. Without the first `offline d0`, it takes 0.5 s.

**Seen:** 303 s, with the right answer. With 100 moves it takes 54 s, and with just 8, each followed
by `wait 1s`, 5 s. Five devices and 1,000 moves take 20 s, against 0.2 s. In a small run, `--trace`
shows the devices in touch sending each other the moves that they already have, every 10 seconds.

### For the owner to decide
README.md or NOTES.md names each of these. I tried them, and each could hurt a user.
1. **A copy doesn't always make the two devices match,** though the ticket says that it does. With
   both offline, `move bob cup into shelf`, `move bob vase into shelf`, `move ann vase into trolley`
   and `copy ann to bob` leave the vase on the trolley for ann, and on the shelf, disputed, for bob.
   The copy's line doesn't say that the two differ. Keeping bob's moves is right by SPEC.md, which
   never lets a confirmed move go. This is the open question in NOTES.md.
2. **Staff can miss a skip or a dispute for good,** unless they ask for `disputes`. After
   `move ann vase into tray`, `move bob vase into shelf`, `crash bob after 1`, `wait 1s` and
   `restart bob`, bob has the vase in dispute, and never warns of it or counts it at the restart.
   A copy can start a dispute too, but its line at least has the count.
3. **Names that look the same can be two items.** If one device writes `café` with U+00E9, and
   another with `e` and U+0301, `show` has it in two places, with no dispute. `vase` with an unseen
   U+00AD (soft hyphen), U+200C, U+200D or U+FE0F is a second vase too. README.md's list of refused
   characters leaves those out.
4. **`into tray # 4` and `into tray # 5` name one tray,** since the number is a comment.
5. **Some large scripts take minutes.** 20,000 moves by three online devices with no `wait` take
   50 s on a perfect network, and 184 s with `delay 30s`. The script from
   `generate --nodes 5 --moves 50000` takes 97 s, against 3 s for 10,000. A copy after each of
   20,000 moves of different items takes 21 s.

### What I tried
- 3,000 random scripts with copies, crashes between actions, loss, repeats and delay, against a
  separate model. After each command it checked every device's `history`, `show`, `disputes` and
  `where`. It also checked the copy's line, and that reports and warnings add up. All agreed.
- Devices named `to` and `copy`, and items named `into` and `out`. Odd characters, line endings and
  byte order marks. Wrong copies, the largest times and seeds, an empty script, a folder, a full
  output, and the program's output as its input.
- Backlogs of 50,000 moves, an hour's delay, 99% loss, 1,000 devices and the longest `wait`.
- README.md's first example, which prints `crate (disputed)` where README.md had `crate`. The
  program is right.
