#!/bin/sh
# Runs large simulations through the built program, $PROGRAM. It exits with 1 if its audit fails.
set -e

# Plays standard input, and checks how it settled.
expect_settled() {
  "$PROGRAM" run > out
  grep -qF "settled: all nodes agree on $1" out || { echo "expected $1, but got: $(grep settled out)"; exit 1; }
}

# Two devices are offline for a shift, with a large backlog each. Trays never move, so none loops.
{
  printf 'nodes a b c\nnetwork loss 25%% repeat 20%% delay 40s\noffline a\noffline b\n'
  awk 'BEGIN { for (i = 0; i < 60000; i++) printf "move %c object%d into tray%d\n", 97 + i % 3, i % 9999, i % 777 }'
  printf 'wait 8h\nonline a\nonline b\nwait 10m\nrestart a\nsettle\nshow a\n'
} | expect_settled '60,000 moves, 0 skipped'
test "$(grep -c '^    object' out)" = 9999

# A loop that runs through 3,000 containers is skipped.
{
  echo 'nodes a b'
  awk 'BEGIN { for (i = 0; i < 3000; i++) printf "move a box%d into box%d\n", i + 1, i }'
  printf 'settle\nmove b box0 into box3000\nsettle\nshow a\n'
} | expect_settled '3,001 moves, 1 skipped'

# Many devices crash and go offline, with few items to fight over.
for seed in 1 2 3; do
  "$PROGRAM" generate --seed "$seed" --nodes 20 --items 12 --moves 1500 > script
  "$PROGRAM" run --seed "$seed" script > out
  grep -q 'settled: all nodes agree' out
done
