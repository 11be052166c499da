#!/bin/sh
# Runs twenty devices on networks with long delays, through the built program, $PROGRAM.
set -e
. "$(dirname "$0")/helpers.sh"

# Makes standard input into a script for twenty devices under the conditions $1, which then settles.
on_network() {
  printf '%s\n' "$twenty_nodes" "network $1"
  cat
  echo settle
}

# The first $1 devices record $2 moves in all while offline, and then come back for two hours.
backlog() {
  awk -v authors="$1" -v moves="$2" 'BEGIN {
    for (i = 0; i < authors; i++) print "offline d" i
    for (i = 0; i < moves; i++) printf "move d%d object%d into crate\n", i % authors, i
    for (i = 0; i < authors; i++) print "online d" i
    print "wait 2h"
  }'
}

# The first $1 devices take turns to record $2 moves in all, one a second.
in_turn() {
  awk -v authors="$1" -v moves="$2" 'BEGIN {
    for (i = 0; i < moves; i++) printf "move d%d object%d into crate\nwait 1s\n", i % authors, i
  }'
}

backlog 1 50000 | on_network 'delay 5m' |
  play 'a backlog of 50,000 moves' 10 "$settled_on 50,000 moves, 0 skipped"
in_turn 20 5000 | on_network 'delay 30m' |
  play '5,000 moves in turn' 10 "$settled_on 5,000 moves, 0 skipped"

# However late or often an answer comes, it mustn't cost time for the moves that aren't news.
for delay in 5m 1h; do
  for faults in '' 'loss 25% repeat 50%'; do
    for authors in 1 20; do
      conditions="delay $delay $faults"
      backlog "$authors" 10000 | on_network "$conditions" |
        play "a backlog on $authors with $conditions" 10 "$settled_on 10,000 moves, 0 skipped"
      in_turn "$authors" 1500 | on_network "$conditions" |
        play "$authors in turn with $conditions" 10 "$settled_on 1,500 moves, 0 skipped"
    done
  done
done
