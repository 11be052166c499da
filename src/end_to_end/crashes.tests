// What survives a crash, and what a restart says.
import server/scenarios { CommandResult, run_command }
import ../main { printed, with_tool }

test "a move that was confirmed just before a crash reaches the other node" with scenarios {
  input = """
    nodes ann bob
    crash ann after 2
    move ann vase into tray
    move ann lamp into tray
    show ann
    settle
    show bob
    """
  with_tool(() => {
    expect run_command("run", input: input) == printed("""
      0:00:00 ann confirms 1@ann vase into tray
      0:00:00 ann crashes
      0:00:00 ann is down, and can't record lamp into tray
      0:00:00 ann is down
      0:00:00 ann restarts with 1 move, 0 skipped, 0 disputes
      0:00:00 settled: all nodes agree on 1 move, 0 skipped
      0:00:00 bob has 1 move, 0 skipped
        tray
          vase
      """)
  })
}

test "a device that crashes misses a move, and catches up after its restart" with scenarios {
  input = """
    nodes ann bob
    crash bob
    move ann vase into tray
    wait 1s
    restart bob
    wait 9s
    history bob
    """
  with_tool(() => {
    expect run_command("run", input: input) == printed("""
      0:00:00 bob crashes
      0:00:00 ann confirms 1@ann vase into tray
      0:00:01 bob restarts with 0 moves, 0 skipped, 0 disputes
      0:00:10 bob has 1 move, 0 skipped
        1@ann vase into tray
      """)
  })
}

test "a warning that a crash cuts off isn't repeated, and the dispute is still listed"
    with scenarios {
  input = """
    nodes ann bob
    move ann vase into tray
    move bob vase into crate
    crash bob after 1
    wait 1s
    disputes bob
    where bob vase
    history bob vase
    restart bob
    move bob vase into vase
    disputes bob
    where bob tray
    where bob urn
    history bob tray
    """
  with_tool(() => {
    expect run_command("run", input: input) == printed("""
      0:00:00 ann confirms 1@ann vase into tray
      0:00:00 bob confirms 1@bob vase into crate
      0:00:00 bob crashes
      0:00:00 ann now disputes vase
      0:00:01 bob is down
      0:00:01 bob is down
      0:00:01 bob is down
      0:00:01 bob restarts with 2 moves, 0 skipped, 1 dispute
      0:00:01 bob confirms 2@bob vase into vase (skipped: vase would be inside itself)
      0:00:01 bob has 1 dispute
        vase, shown in crate
          1@ann vase into tray
          1@bob vase into crate
          2@bob vase into vase (skipped: vase would be inside itself)
      0:00:01 bob finds tray
        tray
      0:00:01 bob doesn't know urn
      0:00:01 bob has 0 moves of tray, 0 skipped
      """)
  })
}

test "a restart counts the dispute whose warning a crash cut off" with scenarios {
  input = """
    nodes ann bob
    restart ann
    move ann vase into tray
    move bob vase into shelf
    crash bob after 1
    wait 1s
    restart bob
    disputes bob
    """
  with_tool(() => {
    expect run_command("run", input: input) == printed("""
      0:00:00 ann crashes
      0:00:00 ann restarts with 0 moves, 0 skipped, 0 disputes
      0:00:00 ann confirms 1@ann vase into tray
      0:00:00 bob confirms 1@bob vase into shelf
      0:00:00 bob crashes
      0:00:00 ann now disputes vase
      0:00:01 bob restarts with 2 moves, 0 skipped, 1 dispute
      0:00:01 bob has 1 dispute
        vase, shown in shelf
          1@ann vase into tray
          1@bob vase into shelf
      """)
  })
}

test "whatever came before, a restart gives the counts that show and disputes then give" (seed: u8)
    with scenarios {
  with_tool(() => {
    generated = run_command("generate --seed {seed} --items 4 --moves {seed % 20}").stdout
    start = "{generated.cut_text("settle\n").0}crash device1\n"
    asked = run_command("run", input: "{start}restart device1\nshow device1\ndisputes device1\n")
    [totals, disputed] = words_after(" device1 has ", asked) else panic("both have a heading")

    settled = run_command("run", input: "{start}settle\n")
    for played in [asked, settled] {
      expect words_after(" device1 restarts with ", played).last() == "{totals}, {disputed}"
    }
  })
}

// Returns the rest of each printed line that has this phrase.
fn words_after(phrase: Str, played: CommandResult) -> List<Text> {
  played.stdout.lines().filter_map(line => "{try line.cut_text(phrase).1}")
}

test "an answer is saved an author at a time, so a crash can leave out an older move"
    with scenarios {
  input = """
    nodes ann bob cy
    offline cy
    move bob urn into crate
    wait 1s
    move ann vase into tray
    move bob cup into crate
    wait 1s
    crash bob
    online cy
    crash cy after 4
    wait 8s
    restart cy
    history cy
    wait 10s
    history cy
    """
  with_tool(() => {
    expect run_command("run", input: input) == printed("""
      0:00:00 bob confirms 1@bob urn into crate
      0:00:01 ann confirms 2@ann vase into tray
      0:00:01 bob confirms 2@bob cup into crate
      0:00:02 bob crashes
      0:00:10 cy crashes
      0:00:10 cy restarts with 2 moves, 0 skipped, 0 disputes
      0:00:10 cy has 2 moves, 0 skipped
        1@bob urn into crate
        2@bob cup into crate
      0:00:20 cy has 3 moves, 0 skipped
        1@bob urn into crate
        2@ann vase into tray
        2@bob cup into crate
      """)
  })
}

test "a lone device's timer takes no action, so it brings no crash nearer" with scenarios {
  input = """
    nodes ann
    crash ann after 0
    wait 1h
    show ann
    move ann vase into tray
    restart ann
    crash ann after 1
    move ann cup into tray
    settle
    history ann cup
    """
  with_tool(() => {
    expect run_command("run", input: input) == printed("""
      1:00:00 ann has 0 moves, 0 skipped
      1:00:00 ann crashes
      1:00:00 ann restarts with 0 moves, 0 skipped, 0 disputes
      1:00:00 ann crashes
      1:00:00 ann restarts with 1 move, 0 skipped, 0 disputes
      1:00:00 settled: all nodes agree on 1 move, 0 skipped
      1:00:00 ann has 1 move of cup, 0 skipped
        1@ann cup into tray
      """)
  })
}
