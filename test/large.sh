#!/bin/sh
# Runs large simulations through the built program, $PROGRAM.
set -e
. "$(dirname "$0")/helpers.sh"

# Prints a script in which three devices in turn move one item 50,000 times. $1 comes first, and $2
# is where a puts it.
one_item_in_turn() {
  awk -v first="$1" -v place="$2" 'BEGIN {
    print "nodes a b c\n" first
    for (i = 0; i < 50000; i++) {
      printf "move %c vase into %s\nwait 1s\n", 97 + i % 3, i % 3 ? "tray" i % 7 : place
    }
    print "settle\ndisputes b"
  }'
}

# Two devices are offline for a shift, with a large backlog each. Trays never move, so none loops.
{
  printf 'nodes a b c\n%s\noffline a\noffline b\n' "$bad_network"
  awk 'BEGIN { for (i = 0; i < 60000; i++) printf "move %c object%d into tray%d\n", 97 + i % 3, i % 9999, i % 777 }'
  printf 'wait 8h\nonline a\nonline b\nwait 10m\nrestart a\nsettle\nshow a\n'
} | play 'two backlogs' "$no_time_limit" "$settled_on 60,000 moves, 0 skipped"
test "$(grep -c '^    object' out)" = 9999

# A loop that runs through 3,000 containers is skipped.
{
  echo 'nodes a b'
  awk 'BEGIN { for (i = 0; i < 3000; i++) printf "move a box%d into box%d\n", i + 1, i }'
  printf 'settle\nmove b box0 into box3000\nsettle\nshow a\n'
} | play 'a long loop' "$no_time_limit" "$settled_on 3,001 moves, 1 skipped"

# Many devices crash and go offline, with few items to fight over.
for seed in 1 2 3; do
  "$PROGRAM" generate --seed "$seed" --nodes 20 --items 12 --moves 1500 > generated
  play "twenty devices with seed $seed" "$no_time_limit" "$settled_on" --seed "$seed" < generated
done

# Twenty devices with one move each get through 40 hours.
for network in network "$bad_network"; do
  {
    printf '%s\n' "$twenty_nodes" "$network"
    awk 'BEGIN { for (i = 0; i < 20; i++) printf "move d%d object%d into tray\n", i, i }'
    echo 'wait 40h'
    seq -f 'show d%g' 0 19
  } | play '40 hours' 10 '^40:00:00 d19 has 20 moves'
  test "$(grep -c '^40:00:00 d[0-9]* has 20 moves' out)" = 20
done

one_item_in_turn '' crate | play 'one item on a good network' 10 'b has 0 disputes'
test "$(grep -c 'disputes vase' out)" = 0

one_item_in_turn "$bad_network" crate |
  play 'one item on a bad network' 10 "$settled_on 50,000 moves"

# None of a's 16,667 skipped moves is replaced, since no other device had them.
one_item_in_turn 'offline a' vase | play 'one item with skipped moves' 10 'b has 1 dispute'
test "$(grep -c '^    [0-9]*@' out)" = 16668

"$PROGRAM" generate --nodes 5 --moves 10000 > generated
play '10,000 generated moves' 10 "$settled_on" < generated

# With no signal, a handheld takes over 50,000 objects by cable and shelves them, with no dispute.
awk 'BEGIN {
  print "nodes a b\noffline a\noffline b"
  for (i = 0; i < 50000; i++) printf "move a object%d into trolley\n", i
  print "copy a to b"
  for (i = 0; i < 50000; i++) printf "move b object%d into shelf\n", i
  print "restart b\ncopy b to a\nshow a"
}' | play 'a handover of 50,000 objects' 10 'a copies b: 100,000 moves, 0 skipped, 0 disputes'
test "$(tail -n 1 out)" = '  trolley'

# Three devices hand one item on by cable 20,000 times, so a copy mustn't replay every move.
awk 'BEGIN {
  print "nodes a b c\noffline a\noffline b\noffline c"
  for (i = 0; i < 20000; i++) {
    printf "move %c vase into tray%d\n", 97 + i % 3, i % 7
    printf "copy %c to %c\n", 97 + i % 3, 97 + (i + 1) % 3
  }
}' | play '20,000 copies' 10 'c copies b: 20,000 moves, 0 skipped, 0 disputes'

# Nineteen devices have 500 of d0's moves, and lack its first, through a quiet 40 hours.
{
  echo "$twenty_nodes"
  printf 'offline d0\nmove d0 vase into tray\nonline d0\n'
  seq -f 'move d0 object%g into crate' 0 499
  printf 'wait 1s\noffline d0\nwait 40h\nwhere d19 vase\nwhere d19 object499\nsettle\n'
} | play 'a quiet wait with a move missing' 3 "^40:00:01 $settled_on 501 moves"
grep -q "^40:00:01 d19 doesn't know vase" out
grep -q '^40:00:01 d19 finds object499' out
