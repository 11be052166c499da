// How disputes begin, are listed and are settled.
import server/scenarios { run_command }
import ../main { printed, with_tool }

test "a skipped move puts its item in dispute, until an ordinary move settles it" with scenarios {
  input = """
    nodes ann
    move ann vase into tray
    move ann tray into vase
    disputes ann
    move ann tray out
    disputes ann
    crash ann
    disputes ann
    """
  with_tool(() => {
    expect run_command("run", input: input) == printed("""
      0:00:00 ann confirms 1@ann vase into tray
      0:00:00 ann confirms 2@ann tray into vase (skipped: tray would be inside itself)
      0:00:00 ann has 1 dispute
        tray, shown at the top level
          2@ann tray into vase (skipped: tray would be inside itself)
      0:00:00 ann confirms 3@ann tray out
      0:00:00 ann has 0 disputes
      0:00:00 ann crashes
      0:00:00 ann is down
      """)
  })
}

test "a move replaces an earlier one on a device that lacks the move between them" with scenarios {
  input = """
    nodes ann bob cy
    move ann vase into tray
    wait 1s
    offline cy
    move ann vase into crate
    wait 1s
    online cy
    move bob vase into shelf
    wait 1s
    history cy vase
    disputes cy
    """
  with_tool(() => {
    expect run_command("run", input: input) == printed("""
      0:00:00 ann confirms 1@ann vase into tray
      0:00:01 ann confirms 2@ann vase into crate
      0:00:02 bob confirms 3@bob vase into shelf
      0:00:03 cy has 2 moves of vase, 0 skipped
        1@ann vase into tray
        3@bob vase into shelf
      0:00:03 cy has 0 disputes
      """)
  })
}

test "an object that was moved offline is disputed, through a restart, until it's found"
    with scenarios {
  input = """
    nodes ann bob
    move ann tray into room
    wait 1s
    offline ann
    move bob vase into crate
    move bob cup into shelf
    move bob vase into shelf
    wait 1h
    move ann vase into tray
    online ann
    wait 10s
    restart ann
    disputes ann
    show ann
    move ann vase into tray
    disputes ann
    wait 1s
    where bob vase
    history bob vase
    """
  with_tool(() => {
    expect run_command("run", input: input) == printed("""
      0:00:00 ann confirms 1@ann tray into room
      0:00:01 bob confirms 2@bob vase into crate
      0:00:01 bob confirms 3@bob cup into shelf
      0:00:01 bob confirms 4@bob vase into shelf
      1:00:01 ann confirms 2@ann vase into tray
      1:00:10 ann now disputes vase
      1:00:10 bob now disputes vase
      1:00:11 ann crashes
      1:00:11 ann restarts with 5 moves, 0 skipped, 1 dispute
      1:00:11 ann has 1 dispute
        vase, shown in shelf
          2@ann vase into tray
          4@bob vase into shelf
      1:00:11 ann has 5 moves, 0 skipped
        crate
        room
          tray
        shelf
          cup
          vase (disputed)
      1:00:11 ann confirms 5@ann vase into tray
      1:00:11 ann has 0 disputes
      1:00:11 bob no longer disputes vase
      1:00:12 bob finds vase
        room
          tray
            vase
      1:00:12 bob has 4 moves of vase, 0 skipped
        2@ann vase into tray
        2@bob vase into crate
        4@bob vase into shelf
        5@ann vase into tray
      """)
  })
}

test "two people who name the same place cause no dispute, even when they settle one"
    with scenarios {
  input = """
    nodes ann bob
    move ann vase into tray
    move bob vase into tray
    move ann urn into crate
    move bob urn out
    move ann cup into tray
    move bob cup into crate
    wait 1s
    disputes ann
    move ann urn out
    move bob urn out
    move ann cup into shelf
    move bob cup into tray
    wait 1s
    disputes bob
    """
  with_tool(() => {
    expect run_command("run", input: input) == printed("""
      0:00:00 ann confirms 1@ann vase into tray
      0:00:00 bob confirms 1@bob vase into tray
      0:00:00 ann confirms 2@ann urn into crate
      0:00:00 bob confirms 2@bob urn out
      0:00:00 ann confirms 3@ann cup into tray
      0:00:00 bob confirms 3@bob cup into crate
      0:00:00 bob now disputes urn
      0:00:00 ann now disputes urn
      0:00:00 bob now disputes cup
      0:00:00 ann now disputes cup
      0:00:01 ann has 2 disputes
        cup, shown in crate
          3@ann cup into tray
          3@bob cup into crate
        urn, shown at the top level
          2@ann urn into crate
          2@bob urn out
      0:00:01 ann confirms 4@ann urn out
      0:00:01 bob confirms 4@bob urn out
      0:00:01 ann confirms 5@ann cup into shelf
      0:00:01 bob confirms 5@bob cup into tray
      0:00:01 bob now disputes cup
      0:00:01 ann now disputes cup
      0:00:02 bob has 1 dispute
        cup, shown in tray
          5@ann cup into shelf
          5@bob cup into tray
      """)
  })
}

test "a device that has a peer's later move doesn't replace the earlier one that it lacks"
    with scenarios {
  input = """
    nodes ann bob
    offline bob
    move bob vase into tray
    online bob
    move bob urn into tray
    wait 1s
    move ann vase into crate
    move ann urn into crate
    wait 10s
    disputes ann
    disputes bob
    """
  with_tool(() => {
    expect run_command("run", input: input) == printed("""
      0:00:00 bob confirms 1@bob vase into tray
      0:00:00 bob confirms 2@bob urn into tray
      0:00:01 ann confirms 3@ann vase into crate
      0:00:01 ann confirms 4@ann urn into crate
      0:00:01 bob now disputes vase
      0:00:10 ann now disputes vase
      0:00:11 ann has 1 dispute
        vase, shown in crate
          1@bob vase into tray
          3@ann vase into crate
      0:00:11 bob has 1 dispute
        vase, shown in crate
          1@bob vase into tray
          3@ann vase into crate
      """)
  })
}

test "a replay of one item's move begins and ends the dispute of another" with scenarios {
  input = """
    nodes ann bob cy
    move bob crate into room
    wait 1s
    offline cy
    move ann tray into crate
    move ann cup into tray
    move bob urn into room
    move bob crate into tray
    move cy tray out
    wait 1s
    disputes bob
    where bob cup
    online cy
    wait 10s
    disputes bob
    """
  with_tool(() => {
    expect run_command("run", input: input) == printed("""
      0:00:00 bob confirms 1@bob crate into room
      0:00:01 ann confirms 2@ann tray into crate
      0:00:01 ann confirms 3@ann cup into tray
      0:00:01 bob confirms 2@bob urn into room
      0:00:01 bob confirms 3@bob crate into tray
      0:00:01 cy confirms 2@cy tray out
      0:00:01 bob now skips 3@bob crate into tray
      0:00:01 bob now disputes crate
      0:00:01 ann now skips 3@bob crate into tray
      0:00:01 ann now disputes crate
      0:00:02 bob has 1 dispute
        crate, shown in room
          1@bob crate into room
          3@bob crate into tray (skipped: crate would be inside itself)
      0:00:02 bob finds cup
        room
          crate (disputed)
            tray
              cup
      0:00:10 ann now applies 3@bob crate into tray
      0:00:10 ann no longer disputes crate
      0:00:10 ann now disputes tray
      0:00:10 bob now applies 3@bob crate into tray
      0:00:10 bob no longer disputes crate
      0:00:10 bob now disputes tray
      0:00:10 cy now disputes tray
      0:00:12 bob has 1 dispute
        tray, shown at the top level
          2@ann tray into crate
          2@cy tray out
      """)
  })
}

test "a skipped move settles nothing, so crossed moves need the container taken out first"
    with scenarios {
  input = """
    nodes ann bob
    move ann tray into crate
    move bob crate into tray
    crash bob after 1
    wait 1s
    settle
    move bob crate into tray
    disputes bob
    move bob tray out
    move bob crate into tray
    settle
    show ann
    restart ann
    """
  with_tool(() => {
    expect run_command("run", input: input) == printed("""
      0:00:00 ann confirms 1@ann tray into crate
      0:00:00 bob confirms 1@bob crate into tray
      0:00:00 bob crashes
      0:00:00 ann now skips 1@bob crate into tray
      0:00:00 ann now disputes crate
      0:00:01 bob restarts with 2 moves, 1 skipped, 1 dispute
      0:00:01 settled: all nodes agree on 2 moves, 1 skipped
      0:00:01 bob confirms 2@bob crate into tray (skipped: crate would be inside itself)
      0:00:01 bob has 1 dispute
        crate, shown at the top level
          1@bob crate into tray (skipped: crate would be inside itself)
          2@bob crate into tray (skipped: crate would be inside itself)
      0:00:01 bob confirms 3@bob tray out
      0:00:01 bob confirms 4@bob crate into tray
      0:00:01 ann now skips 2@bob crate into tray
      0:00:01 ann no longer disputes crate
      0:00:01 settled: all nodes agree on 5 moves, 2 skipped
      0:00:01 ann has 5 moves, 2 skipped
        tray
          crate
      0:00:01 ann crashes
      0:00:01 ann restarts with 5 moves, 2 skipped, 0 disputes
      """)
  })
}

test "open moves that tie are listed in the order that their devices were named" with scenarios {
  input = """
    nodes zoe ann
    move ann vase into tray
    move zoe vase into crate
    settle
    disputes ann
    """
  with_tool(() => {
    expect run_command("run", input: input) == printed("""
      0:00:00 ann confirms 1@ann vase into tray
      0:00:00 zoe confirms 1@zoe vase into crate
      0:00:00 zoe now disputes vase
      0:00:00 ann now disputes vase
      0:00:00 settled: all nodes agree on 2 moves, 0 skipped
      0:00:00 ann has 1 dispute
        vase, shown in tray
          1@zoe vase into crate
          1@ann vase into tray
      """)
  })
}
