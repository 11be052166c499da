# What large.sh and slow_network.sh share. It has no #! line, so it isn't run as a test.

twenty_nodes="nodes $(seq -s ' ' -f 'd%g' 0 19)"
bad_network='network loss 25% repeat 20% delay 40s'
settled_on='settled: all nodes agree on'
no_time_limit=0

# Usage: play TITLE SECONDS EXPECTED [OPTION...]
# Plays standard input through the built program, $PROGRAM, and leaves what it prints in the file
# out. The run has to pass its audit, end within SECONDS and print a line that matches EXPECTED.
play() {
  title=$1 seconds=$2 expected=$3
  shift 3
  cat > script
  if ! timeout "$seconds" "$PROGRAM" run "$@" script > out; then
    echo "$title failed, or took too long"
    exit 1
  fi

  grep -q "$expected" out || { echo "$title didn't print: $expected"; exit 1; }
}
