// Copying one device to another by cable.
import server/scenarios { run_command }
import ../main { lines_for, printed, refused, with_tool }

test "after a handover by cable, the next move causes no dispute" with scenarios {
  input = """
    nodes ann bob
    offline ann
    offline bob
    move ann cup into trolley
    move ann vase into trolley
    wait 2h
    copy ann to bob
    where bob vase
    move bob vase into shelf
    wait 1m
    where ann vase
    settle
    show ann
    disputes ann
    """
  with_tool(() => {
    expect run_command("run", input: input) == printed("""
      0:00:00 ann confirms 1@ann cup into trolley
      0:00:00 ann confirms 2@ann vase into trolley
      2:00:00 bob copies ann: 2 moves, 0 skipped, 0 disputes
      2:00:00 bob finds vase
        trolley
          vase
      2:00:00 bob confirms 3@bob vase into shelf
      2:01:00 ann finds vase
        trolley
          vase
      2:01:00 settled: all nodes agree on 3 moves, 0 skipped
      2:01:00 ann has 3 moves, 0 skipped
        shelf
          vase
        trolley
          cup
      2:01:00 ann has 0 disputes
      """)
  })
}

test "a copy has every device's moves, with their skips and disputes" with scenarios {
  input = """
    nodes ann bob cy
    offline cy
    move ann tray into crate
    move bob crate into tray
    move bob vase into tray
    move ann cup into tray
    wait 1s
    copy ann to cy
    history cy
    show cy
    disputes cy
    """
  with_tool(() => {
    expect run_command("run", input: input) == printed("""
      0:00:00 ann confirms 1@ann tray into crate
      0:00:00 bob confirms 1@bob crate into tray
      0:00:00 bob confirms 2@bob vase into tray
      0:00:00 ann confirms 2@ann cup into tray
      0:00:00 bob now skips 1@bob crate into tray
      0:00:00 bob now disputes crate
      0:00:00 ann now skips 1@bob crate into tray
      0:00:00 ann now disputes crate
      0:00:01 cy copies ann: 4 moves, 1 skipped, 1 dispute
      0:00:01 cy has 4 moves, 1 skipped
        1@ann tray into crate
        1@bob crate into tray (skipped: crate would be inside itself)
        2@ann cup into tray
        2@bob vase into tray
      0:00:01 cy has 4 moves, 1 skipped
        crate (disputed)
          tray
            cup
            vase
      0:00:01 cy has 1 dispute
        crate, shown at the top level
          1@bob crate into tray (skipped: crate would be inside itself)
      """)
  })
}

test "copied moves outlast a restart, and are passed on" with scenarios {
  input = """
    nodes ann bob cy
    offline ann
    move ann vase into tray
    move ann tray into room
    online ann
    network loss 100% delay 1h
    copy ann to bob
    crash ann
    restart bob
    network loss 0%
    wait 10s
    show cy
    """
  with_tool(() => {
    expect run_command("run", input: input) == printed("""
      0:00:00 ann confirms 1@ann vase into tray
      0:00:00 ann confirms 2@ann tray into room
      0:00:00 bob copies ann: 2 moves, 0 skipped, 0 disputes
      0:00:00 ann crashes
      0:00:00 bob crashes
      0:00:00 bob restarts with 2 moves, 0 skipped, 0 disputes
      0:00:10 cy has 2 moves, 0 skipped
        room
          tray
            vase
      """)
  })
}

test "a copy with a device that's down says which, and changes nothing" with scenarios {
  input = """
    nodes ann bob cy
    copy bob to cy
    offline ann
    move ann vase into tray
    crash bob
    copy ann to bob
    copy bob to ann
    crash ann
    copy ann to bob
    copy bob to ann
    restart bob
    copy ann to bob
    show bob
    """
  with_tool(() => {
    expect run_command("run", input: input) == printed("""
      0:00:00 cy copies bob: 0 moves, 0 skipped, 0 disputes
      0:00:00 ann confirms 1@ann vase into tray
      0:00:00 bob crashes
      0:00:00 bob is down
      0:00:00 bob is down
      0:00:00 ann crashes
      0:00:00 ann is down
      0:00:00 bob is down
      0:00:00 bob restarts with 0 moves, 0 skipped, 0 disputes
      0:00:00 ann is down
      0:00:00 bob has 0 moves, 0 skipped
      """)
  })
}

test "a copy isn't an action, and doesn't cancel a crash that's still to come" with scenarios {
  input = """
    nodes ann bob
    offline ann
    move ann vase into tray
    move ann cup into tray
    crash ann after 0
    crash bob after 1
    copy ann to bob
    move bob cup out
    move ann urn into tray
    restart bob
    history bob
    """
  with_tool(() => {
    expect run_command("run", input: input) == printed("""
      0:00:00 ann confirms 1@ann vase into tray
      0:00:00 ann confirms 2@ann cup into tray
      0:00:00 bob copies ann: 2 moves, 0 skipped, 0 disputes
      0:00:00 bob crashes
      0:00:00 ann crashes
      0:00:00 bob restarts with 3 moves, 0 skipped, 0 disputes
      0:00:00 bob has 3 moves, 0 skipped
        1@ann vase into tray
        2@ann cup into tray
        3@bob cup out
      """)
  })
}

test "a second copy, a copy back and a late message add nothing" with scenarios {
  input = """
    nodes ann bob
    move ann vase into tray
    move ann tray into vase
    copy ann to bob
    copy ann to bob
    copy bob to ann
    wait 20s
    restart bob
    history bob
    """
  with_tool(() => {
    expect run_command("run", input: input) == printed("""
      0:00:00 ann confirms 1@ann vase into tray
      0:00:00 ann confirms 2@ann tray into vase (skipped: tray would be inside itself)
      0:00:00 bob copies ann: 2 moves, 1 skipped, 1 dispute
      0:00:00 bob copies ann: 2 moves, 1 skipped, 1 dispute
      0:00:00 ann copies bob: 2 moves, 1 skipped, 1 dispute
      0:00:20 bob crashes
      0:00:20 bob restarts with 2 moves, 1 skipped, 1 dispute
      0:00:20 bob has 2 moves, 1 skipped
        1@ann vase into tray
        2@ann tray into vase (skipped: tray would be inside itself)
      """)
  })
}

test "a copy to itself, or with a word missing, is refused, and nothing is recorded"
    with scenarios {
  start = "nodes ann bob\nmove ann vase into tray\n"
  with_tool(() => {
    expect run_command("run", input: "{start}copy ann to ann\n")
      == refused("line 3: ann can't be copied to itself")
    expect run_command("run", input: "{start}copy ann to bob\ncopy ann bob\n")
      == refused("line 4: expected: copy NODE to NODE")
  })
}

test "a copy erases no move that its source lacks, and no stamp is used again" with scenarios {
  input = """
    nodes ann bob cy
    offline ann
    move cy urn into room
    wait 1s
    offline bob
    move bob vase into crate
    move ann vase into tray
    copy ann to bob
    restart bob
    move bob cup out
    history bob
    history ann
    copy bob to ann
    """
  with_tool(() => {
    expect run_command("run", input: input) == printed("""
      0:00:00 cy confirms 1@cy urn into room
      0:00:01 bob confirms 2@bob vase into crate
      0:00:01 ann confirms 1@ann vase into tray
      0:00:01 bob copies ann: 3 moves, 0 skipped, 1 dispute
      0:00:01 bob crashes
      0:00:01 bob restarts with 3 moves, 0 skipped, 1 dispute
      0:00:01 bob confirms 3@bob cup out
      0:00:01 bob has 4 moves, 0 skipped
        1@ann vase into tray
        1@cy urn into room
        2@bob vase into crate
        3@bob cup out
      0:00:01 ann has 1 move, 0 skipped
        1@ann vase into tray
      0:00:01 ann copies bob: 4 moves, 0 skipped, 1 dispute
      """)
  })
}

test "a copy, a restart and settling all write a thousand with a comma" with scenarios {
  input = """
    nodes a b
    offline a
    {lines_for(1000, n => "move a {n} into {n}")}
    copy a to b
    restart b
    settle
    history b 999
    """
  confirmations = lines_for(1000, n => {
    "0:00:00 a confirms {n + 1}@a {n} into {n} (skipped: {n} would be inside itself)"
  })

  with_tool(() => {
    expect run_command("run", input: input) == printed("""
      {confirmations}
      0:00:00 b copies a: 1,000 moves, 1,000 skipped, 1,000 disputes
      0:00:00 b crashes
      0:00:00 b restarts with 1,000 moves, 1,000 skipped, 1,000 disputes
      0:00:00 settled: all nodes agree on 1,000 moves, 1,000 skipped
      0:00:00 b has 1 move of 999, 1 skipped
        1000@a 999 into 999 (skipped: 999 would be inside itself)
      """)
  })
}
