#!/bin/sh
# Runs twenty devices on networks with long delays, through the built program, $PROGRAM.
set -e

# Plays standard input under the conditions $1. It has to settle on $2 moves in under 10 seconds.
settles_quickly() {
  { echo "nodes $(seq -s ' ' -f 'd%g' 0 19)"; echo "network $1"; cat; echo settle; } > script
  timeout 10 "$PROGRAM" run script > out || { echo "$2 moves with $1 failed, or took too long"; exit 1; }
  grep -qF "settled: all nodes agree on $2 moves, 0 skipped" out
}

# The first $1 devices record $2 moves in all while offline, and then come back for two hours.
backlog() {
  awk -v authors="$1" -v moves="$2" 'BEGIN {
    for (i = 0; i < authors; i++) print "offline d" i
    for (i = 0; i < moves; i++) printf "move d%d object%d into crate\n", i % authors, i
    for (i = 0; i < authors; i++) print "online d" i
    print "wait 2h"
  }'
}

# The first $1 devices take turns to record $2 moves in all, one a second.
in_turn() {
  awk -v authors="$1" -v moves="$2" 'BEGIN {
    for (i = 0; i < moves; i++) printf "move d%d object%d into crate\nwait 1s\n", i % authors, i
  }'
}

backlog 1 50000 | settles_quickly 'delay 5m' 50,000
in_turn 20 5000 | settles_quickly 'delay 30m' 5,000

# However late or often an answer comes, it mustn't cost time for the moves that aren't news.
for delay in 5m 1h; do
  for faults in '' 'loss 25% repeat 50%'; do
    for authors in 1 20; do
      backlog "$authors" 10000 | settles_quickly "delay $delay $faults" 10,000
      in_turn "$authors" 1500 | settles_quickly "delay $delay $faults" 1,500
    done
  done
done
