#!/bin/sh
# Runs large simulations through the built program, $PROGRAM. It exits with 1 if its audit fails.
set -e

# Plays standard input, and checks how it settled.
expect_settled() {
  "$PROGRAM" run > out
  grep -qF "settled: all nodes agree on $1" out || { echo "expected $1, but got: $(grep settled out)"; exit 1; }
}

# Two devices are offline for a shift, with a large backlog each. Trays never move, so none loops.
{
  printf 'nodes a b c\nnetwork loss 25%% repeat 20%% delay 40s\noffline a\noffline b\n'
  awk 'BEGIN { for (i = 0; i < 60000; i++) printf "move %c object%d into tray%d\n", 97 + i % 3, i % 9999, i % 777 }'
  printf 'wait 8h\nonline a\nonline b\nwait 10m\nrestart a\nsettle\nshow a\n'
} | expect_settled '60,000 moves, 0 skipped'
test "$(grep -c '^    object' out)" = 9999

# A loop that runs through 3,000 containers is skipped.
{
  echo 'nodes a b'
  awk 'BEGIN { for (i = 0; i < 3000; i++) printf "move a box%d into box%d\n", i + 1, i }'
  printf 'settle\nmove b box0 into box3000\nsettle\nshow a\n'
} | expect_settled '3,001 moves, 1 skipped'

# Many devices crash and go offline, with few items to fight over.
for seed in 1 2 3; do
  "$PROGRAM" generate --seed "$seed" --nodes 20 --items 12 --moves 1500 > script
  "$PROGRAM" run --seed "$seed" script > out
  grep -q 'settled: all nodes agree' out
done

# Twenty devices with one move each get through 40 hours in under 10 seconds.
for conditions in '' 'loss 25% repeat 20% delay 40s'; do
  awk -v conditions="$conditions" 'BEGIN {
    printf "nodes"
    for (i = 0; i < 20; i++) printf " d%d", i
    print "\nnetwork " conditions
    for (i = 0; i < 20; i++) printf "move d%d object%d into tray\n", i, i
    print "wait 40h"
    for (i = 0; i < 20; i++) printf "show d%d\n", i
  }' > script
  timeout 10 "$PROGRAM" run script > out || { echo "40 hours failed, or took too long"; exit 1; }
  test "$(grep -c '^40:00:00 d[0-9]* has 20 moves' out)" = 20
done

# Plays the file script in under $2 seconds, or 10.
play_quickly() {
  timeout "${2:-10}" "$PROGRAM" run script > out || { echo "$1 failed, or took too long"; exit 1; }
}

# Three devices in turn move one item 50,000 times. $1 comes first, and $2 is where a puts it.
move_in_turn() {
  awk -v first="$1" -v place="$2" 'BEGIN {
    print "nodes a b c\n" first
    for (i = 0; i < 50000; i++) {
      printf "move %c vase into %s\nwait 1s\n", 97 + i % 3, i % 3 ? "tray" i % 7 : place
    }
    print "settle\ndisputes b"
  }' > script
  play_quickly "50,000 moves of one item"
}

move_in_turn '' crate
grep -q 'b has 0 disputes' out
test "$(grep -c 'disputes vase' out)" = 0

move_in_turn 'network loss 25% repeat 20% delay 40s' crate
grep -q 'agree on 50,000 moves' out

# None of a's 16,667 skipped moves is replaced, since no other device had them.
move_in_turn 'offline a' vase
grep -q 'b has 1 dispute' out
test "$(grep -c '^    [0-9]*@' out)" = 16668

"$PROGRAM" generate --nodes 5 --moves 10000 > script
play_quickly "10,000 generated moves"
grep -q 'settled: all nodes agree' out

# With no signal, a handheld takes over 50,000 objects by cable and shelves them, with no dispute.
awk 'BEGIN {
  print "nodes a b\noffline a\noffline b"
  for (i = 0; i < 50000; i++) printf "move a object%d into trolley\n", i
  print "copy a to b"
  for (i = 0; i < 50000; i++) printf "move b object%d into shelf\n", i
  print "restart b\ncopy b to a\nshow a"
}' > script
play_quickly "a handover of 50,000 objects"
grep -q 'a copies b: 100,000 moves, 0 skipped, 0 disputes' out
test "$(tail -n 1 out)" = '  trolley'

# Three devices hand one item on by cable 20,000 times, so a copy mustn't replay every move.
awk 'BEGIN {
  print "nodes a b c\noffline a\noffline b\noffline c"
  for (i = 0; i < 20000; i++) {
    printf "move %c vase into tray%d\n", 97 + i % 3, i % 7
    printf "copy %c to %c\n", 97 + i % 3, 97 + (i + 1) % 3
  }
}' > script
play_quickly "20,000 copies"
grep -q 'c copies b: 20,000 moves, 0 skipped, 0 disputes' out

twenty_nodes="nodes $(seq -s ' ' -f 'd%g' 0 19)"

# Nineteen devices have 500 of d0's moves, and lack its first, through a quiet 40 hours.
{
  echo "$twenty_nodes"
  printf 'offline d0\nmove d0 vase into tray\nonline d0\n'
  seq -f 'move d0 object%g into crate' 0 499
  printf 'wait 1s\noffline d0\nwait 40h\nwhere d19 vase\nwhere d19 object499\nsettle\n'
} > script
play_quickly "a quiet wait with a move missing" 3
grep -q "^40:00:01 d19 doesn't know vase" out
grep -q '^40:00:01 d19 finds object499' out
grep -q '^40:00:01 settled: all nodes agree on 501 moves' out
