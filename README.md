# movesync

Museum staff move objects into trays, trays into crates and crates into rooms. They record each move
on a handheld device that may be offline for hours, so two people's moves can conflict. This project
has the rules that the devices follow to merge their moves, so that they all end up showing each
item in the same place, with no container inside itself.

The `movesync` command lets you try those rules. It plays a script of moves on several simulated
devices, whose network can lose, delay and repeat messages, and whose power can fail.

## Running it

In examples/crossed-moves.txt, two people put a tray and a crate inside each other:

    # Two people put the same two containers inside each other, while one of them is offline.
    nodes ann bob
    network loss 20% repeat 20% delay 5s
    move ann vase into tray
    move ann crate into room
    settle

    offline bob
    move ann tray into crate
    move bob crate into tray
    crash bob
    wait 3h
    restart bob
    settle
    show bob

Build the command, and play that script:

    stet release -o out/movesync
    out/movesync run examples/crossed-moves.txt

It prints:

    0:00:00 ann confirms 1@ann vase into tray
    0:00:00 ann confirms 2@ann crate into room
    0:00:03 settled: all nodes agree on 2 moves, 0 skipped
    0:00:03 ann confirms 3@ann tray into crate
    0:00:03 bob confirms 3@bob crate into tray
    0:00:03 bob crashes
    3:00:03 bob restarts with 3 moves, 0 skipped, 0 disputes
    3:00:03 ann now skips 3@bob crate into tray
    3:00:03 ann now disputes crate
    3:00:03 bob now skips 3@bob crate into tray
    3:00:03 bob now disputes crate
    3:00:03 settled: all nodes agree on 4 moves, 1 skipped
    3:00:03 bob has 4 moves, 1 skipped
      room
        crate (disputed)
          tray
            vase

Each event begins with the simulated time. A device `confirms` a move once it has saved it, and
gives it a timestamp such as `3@bob`. When the devices hear from each other, both skip bob's move,
which has the later timestamp and would put the crate inside itself. They mark the crate as
disputed, so that someone goes to see where it really is.

`run` plays a script from a file or standard input. The same script and `--seed` give the same run,
and `--trace` also prints each message. It exits with 1 if the nodes break a promise, and with 2 if
the script has a mistake or can't be read. `generate` prints a random script:

    out/movesync generate --nodes 5 --moves 200 | out/movesync run --seed 7 --trace

## How moves are merged

The part of a device that follows the rules is called a *node*. A node saves a new move, confirms it
and sends it to its peers. Every 10 seconds it also sends every peer a *summary* of what it has, and
gets back what it lacks. So 10 seconds of good signal between two running devices gives each all the
moves that the other had.

A timestamp is a counter, with ties broken by node. When an older move arrives, a node undoes the
later ones, applies it and replays the rest. A move that would put a container inside itself is
skipped, but remembered and judged afresh on every replay.

## Scripts

A script has one command on each line. A name is one word, and a time is written as `30s`, `5m` or
`2h`.

A line whose first word begins with `#` is a comment. After a command, only a `#` that's a word by
itself starts a comment, and any other word before that which begins with `#` is a mistake. So
`tray#4` is a name, `tray #4` is refused, and `tray # 4` means `tray`.

Every name, of an item or a device, is compared, ordered and printed in Unicode's composed form,
NFC. So `café` is one name, whether its `é` is one character or two. **Other look-alikes stay
different.** `Vase` and `vase` are two items, and moving them to two places starts no dispute.

Pasted text can hold characters that look like a space or like nothing. Outside a comment, each of
these is a mistake: U+00A0, U+1680, U+2000 to U+200A, U+202F, U+205F, U+3000, and any character that
Unicode calls default ignorable, such as U+00AD, U+200B to U+200D, U+FE0F and U+FEFF. One U+FEFF at
the very start of a script is passed over.

| Command | What it does |
|-|-|
| `nodes ann bob` | Names the devices, and comes first. In a tie, the one named first has the older move. |
| `network loss 20% repeat 10% delay 30s` | Sets how often messages are lost and repeated, and the longest delay. What's left out is 0, as it is at the start. |
| `move ann vase into tray` | Records a move on ann's device. |
| `move ann vase out` | Records a move to the top level. |
| `offline ann`, `online ann` | Cuts a device off, or connects it again. |
| `crash ann`, `restart ann` | Cuts a device's power, or starts it from the moves that it has saved. |
| `crash ann after 2` | Crashes it as it begins its third action from now. Each save, confirmation, report, warning and message sent is an action. |
| `copy ann to bob` | Gives bob every move that ann has, by cable. See below. |
| `wait 5m` | Lets time pass. Messages only travel during `wait` and `settle`. |
| `settle` | Brings every device back, lets all messages get through, and checks that the nodes agree. |
| `show ann` | Prints ann's arrangement, with `(disputed)` after each item in dispute. |
| `history ann` | Prints ann's moves, oldest first, and marks those that are skipped. |
| `history ann vase` | Prints just the moves of vase itself. |
| `where ann vase` | Prints the lines of `show` for vase and the containers around it. |
| `disputes ann` | Lists the items in dispute on ann's device, each with its open moves, oldest first. |

To load thousands of moves at once, take their device `offline` first, or put a `wait` after each.
Otherwise they can arrive out of order and each cause a long replay, which may take minutes in all.
Since every device asks every other, the messages of a `wait` grow as the square of the number of
devices. Twenty devices take about a second for `wait 40h`. A device goes on asking while its
answers are on their way, so with a long delay `--trace` shows the same moves arriving many times.
Those answers share their memory, and only the moves that are news take time.

A run prints `confirms` when a move is recorded, `now skips` when a node gets a move that it has to
skip or a replay turns against one, and `now applies` when a skipped move takes effect after all.
Those last two are called *reports*.

## Disputes

When two people move one object without hearing of each other's move, the later timestamp decides
where it's shown, but it may really be in either place. So each move says exactly which moves its
device had. It *replaces* those that are of the same item, unless it's skipped. A move that no move
on the device replaces is *open*, and an item is *in dispute* if one of its open moves names a place
other than where it's shown:

    0:00:01 ann has 1 dispute
      cup, shown in crate
        3@ann cup into tray
        3@bob cup into crate

To settle it, find the object and record an ordinary `move`, even to where it's already shown.

**A skipped move settles nothing.** After `move ann tray into crate`, `move bob crate into tray` and
`settle`, the tray is shown in the crate, and the crate is in dispute. If bob finds the crate in the
tray and records just that, his move is skipped too. He has to take the tray out first:

    move bob tray out
    move bob crate into tray

A device prints `now disputes` when a message puts an item in dispute, and `no longer disputes` when
a message ends that. Its own moves and its restarts print no such warning. Since a crash can cut a
warning off, every restart, including one by `settle`, gives the counts of `show` and `disputes`:

    0:00:01 bob restarts with 2 moves, 0 skipped, 1 dispute

## Copying by cable

At a handover where there's no signal, `copy ann to bob` saves on bob every move that ann has,
whoever recorded it. It prints what bob now has, and no report or warning:

    0:00:00 bob copies ann: 4 moves, 1 skipped, 1 dispute

bob keeps its name, and its next move is later than the copied ones and counts as having had them.
A copy works online or offline, takes no time, sends no message and doesn't change ann. If either
device is down, it only says so, as in `ann is down`. Copying a device to itself is a mistake.

**A copy erases nothing.** If ann has all of bob's moves, the two then list the same. If bob has
moves that ann lacks, it keeps them, and `copy bob to ann` then makes the two match.

## What's proved, and what isn't

These promises to staff are proved of the rules that the devices follow:
- A move that was confirmed to you stays in your device's history, even through a crash.
- Each item is in exactly one place, and no container is ever inside itself.
- Once messages get through, every device shows the same arrangement and the same disputes.
- No move is overruled in silence. Either its item is shown where it said, or the item was moved
  again on a device that had that move, or the move is listed as part of a dispute.

The simulator, the reading of scripts, all printing and the speed are only tested. The rest of this
section gives the detail, and says what the proofs assume.

### Proved of one node

These are claims in src/node.stet and what it imports.
- Timestamps are ordered by counter and then by node, so two different ones never tie.
- A node's arrangement is what its moves give in that order. A move is skipped exactly when it
  would put a container inside itself, given the older moves that the node knows now.
- Two nodes that know the same moves have the same arrangement, and skip the same moves.
- Each item has one place, which leads out to the top level, so no container is inside itself.
- A new move takes effect at once unless it's skipped. It's saved, then confirmed, and then sent to
  every peer. Each move that the node learns from a peer is saved too.
- No message removes a move, and a message with no new move changes nothing in the node.
- When a message arrives, a node reports just the moves that it newly skips or no longer skips. It
  reports each once, with its new outcome, oldest first and after all the saves.
- A new move says exactly which moves its device had, and is later than all of them.
- A node finds an item in dispute exactly when one of its open moves names a place other than where
  it's shown. It lists just those items, in order of name, and just their open moves, oldest first.
- No move is overruled in silence: each is replaced, or names the place where its item is shown, or
  is in that list.
- Two nodes that know the same moves list the same disputes, with the same open moves.
- After a device records a move that isn't skipped, that item isn't in dispute there.
- When a message arrives, a node warns of just the disputes that it begins or ends. It warns of each
  once, in order of name and after all the saves and reports. Its own moves cause no warning.
- Each time that its timer fires, a node tells every one of its peers exactly which moves it has.
  An answer has none of those moves.

### Proved of any number of nodes together

These are claims in src/fleet.stet. They hold whatever messages are lost, delayed or repeated, and
with a crash between any two actions.
- A timestamp names one move for good, wherever it's held, saved, sent or confirmed.
- A move is confirmed unless its device crashes first. It then stays in that device's history, with
  its item and its place, through any later crash.
- After every event and every restart, a device's history has just the moves that it has saved.
- When a device asks a peer for what it lacks, it never says that it has a move that it doesn't.
- Unless a device crashes while handling a message, it keeps every move in the message, and answers
  a question, however late, with every move that it has and the asker still lacks.
- If two devices' timers each fire once, and just their questions and answers to each other get
  through, each has every move that the other had. That holds whatever went wrong before.
- After `copy ann to bob`, bob has every move that ann had and every one that it had itself, and
  keeps them through any later crash. It has no other, so no move is made and no timestamp changed.
  No other device changes, and no message is sent.
- If ann had all of bob's moves before that copy, the two then have the same moves, show the same
  arrangement and skip the same moves.
- Once messages get through, every device has every move that any device saved, and they all show
  the same arrangement and skip the same moves. That holds whatever went wrong before. Since they
  have the same moves, they then have the same disputes too.

### Proved of `run`

A script isn't played unless reading it found no mistake. Finding the mistakes is only tested.

### Where the proofs stop

- The proofs of one node are about what it asks its device to do, and a crash can stop that partway.
  A report or a warning that's cut off is never repeated, and a restart or a copy makes none.
  `history` and `disputes` still list every skip and dispute.
- The proofs of nodes together are about a model, which runs the real nodes but stands in for their
  devices and the network. It assumes that a device does what its node asks, in order, that a disk
  saves each move whole or not at all and never loses one, and that no message is altered or forged.
  It also assumes that a copy by cable is never cut short.
- The model has no clock, and its two devices take turns with nothing else happening meanwhile. That
  any 10 seconds of good signal are enough, whatever the other devices do, is only tested.
- "Once messages get through" means that each device in turn asks each of its peers and gets the
  answers, with no new move or crash meanwhile. Agreement in the end under other timings is only
  tested.
- The claims are about calls that return. That no call panics or runs forever is only tested.

### Checked on every run

The simulator checks that a restarted device has all the moves that it confirmed, and that after
`settle` all nodes have the same history and arrangement, with every confirmed move.

### Only tested

- The simulator that `run` uses is separate from the model, and is only tested. That includes
  whether it really saves each recorded, received or copied move, and does what a node asks in
  order.
- Reading scripts is only tested, including that names with the same composed form are one name.
- All printing is only tested, including the words of `disputes`, the marks in `show`, the counts
  for a copy or a restart, and which lines `where` and `history` pick.
- What a copy does when a device is down, offline or about to crash is only tested.
- Speed is only tested, and memory is only measured by hand.
