#!/bin/sh
# Tests the output and exit codes of the built program, $PROGRAM. It runs in an empty folder.
set -e
set -u

# Runs a command, saves what it prints in the files out and err, and checks its exit code.
expect_exit() {
  expected_code=$1
  shift
  code=0
  "$@" > out 2> err || code=$?
  if [ "$code" != "$expected_code" ]; then
    echo "$*: expected exit code $expected_code, but got $code: $(cat err)"
    exit 1
  fi
}

expect_text() {
  grep -qF -- "$2" "$1" || { echo "expected '$2' in $1, but got: $(cat "$1")"; exit 1; }
}

cat > script <<'END'
nodes ann bob
offline bob
move ann tray into crate
move bob crate into tray
wait 3h
settle
show bob
END
cat > expected <<'END'
0:00:00 ann confirms 1@ann tray into crate
0:00:00 bob confirms 1@bob crate into tray
3:00:00 ann now skips 1@bob crate into tray
3:00:00 ann now disputes crate
3:00:00 bob now skips 1@bob crate into tray
3:00:00 bob now disputes crate
3:00:00 settled: all nodes agree on 2 moves, 1 skipped
3:00:00 bob has 2 moves, 1 skipped
  crate (disputed)
    tray
END
expect_exit 0 "$PROGRAM" run script
diff expected out

expect_exit 2 "$PROGRAM" run missing
expect_text err 'no such file or folder'

expect_exit 0 "$PROGRAM" --help
expect_text out usage
