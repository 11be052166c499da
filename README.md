# movesync

Museum staff record storage moves on handheld devices that may be offline for hours. This is the
rules that each device follows to merge those moves, and a command that runs several devices on a
simulated network, where messages are lost, delayed and repeated, and devices crash.

Each move has a timestamp such as `3@bob`: a counter, with ties broken by node. When an older move
arrives, a node undoes the later ones, applies it and replays the rest. A move that would put a
container inside itself is skipped, but remembered and judged afresh on every replay. A node saves
a new move, confirms it and sends it to its peers. Every 10 seconds it also tells the next peer in
turn what it has, and gets back what it lacks.

## Running it

    stet release -o out/movesync
    out/movesync run examples/crossed-moves.txt
    out/movesync generate --nodes 5 --moves 200 | out/movesync run --seed 7 --trace

In the first example, two people put a tray and a crate inside each other. It ends:

    3:00:03 settled: all nodes agree on 4 moves, 1 skipped
    3:00:03 bob has 4 moves, 1 skipped
      room
        crate
          tray
            vase

`run` plays a script from a file or standard input. The same script and `--seed` give the same run,
and `--trace` also prints each message. It exits with 1 if the nodes break a promise, and with 2 if
the script has a mistake or can't be read. `generate` prints a random script.

## Scripts

A script has one command on each line. A name is one word, and a word that begins with `#` starts a
comment. A time is written as `30s`, `5m` or `2h`.

| Command | What it does |
|-|-|
| `nodes ann bob` | Names the devices, and comes first. In a tie, the one named first has the older move. |
| `network loss 20% repeat 10% delay 30s` | Sets how often messages are lost and repeated, and the longest delay. What's left out is 0, as it is at the start. |
| `move ann vase into tray` | Records a move on ann's device. |
| `move ann vase out` | Records a move to the top level. |
| `offline ann`, `online ann` | Cuts a device off, or connects it again. |
| `crash ann`, `restart ann` | Cuts a device's power, or starts it from the moves that it has saved. |
| `crash ann after 2` | Crashes it as it begins its third action from now. Each save, confirmation, report and message sent is an action. |
| `wait 5m` | Lets time pass. Messages only travel during `wait` and `settle`. |
| `settle` | Brings every device back, lets all messages get through, and checks that the nodes agree. |
| `show ann` | Prints ann's arrangement. |
| `history ann` | Prints ann's moves, oldest first, and marks those that are skipped. |

A run prints `confirms` when a move is recorded, `now skips` when a node gets a move that it has to
skip or a replay turns against one, and `now applies` when a skipped move takes effect after all.

## What's proved, and what isn't

Proved, for a node's rules (src/node.stet and the modules that it imports):
- A node's arrangement is what its moves give in timestamp order. A move is skipped exactly when it
  would put a container inside itself, given the older moves that the node knows now.
- Two nodes that know the same moves have the same arrangement, and skip the same moves.
- Each item has one place, which leads out to the top level, so no container is inside itself.
- A node asks for a new move to be saved before it's confirmed or sent, and for each move that it
  learns to be saved too. No message removes a move, and a restarted node has a move for every
  timestamp that it saved, and none that it didn't save.
- A node remembers every move that it receives, and a message with no new move changes nothing in it.
- Each node files its moves in an inventory, for catching up. The moves that one inventory picks in
  answer to another's summary include all that it has and the other lacks.

Checked on every run: a restarted device has all the moves that it confirmed, and after `settle`
all nodes have the same history and arrangement, with every confirmed move.

Only tested: that a node's inventory keeps up with its history and its answers are sent, that no
timestamp is used twice across crashes, and so that all nodes come to know the same moves. So are
the reports of skipped moves, the simulator, the scripts and the printing. The simulated disk saves
each move whole or not at all, and never loses one.
The proofs take the order of timestamps from the code, so that order is only tested too.
