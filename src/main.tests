// These tests run the real main on a simulated machine.
import server/scenarios { CommandResult, run_command, start_command, write_file }

fn with_tool(scene: fn()) {
  scenarios.run(main, autostart: false, files: [("quiet", "nodes ann\nshow ann\n")], scene)
}

fn printed(lines: Str) -> CommandResult { CommandResult { stdout: "{lines}\n" } }

fn refused(message: Str) -> CommandResult {
  CommandResult { exit_code: 2, stderr: "movesync: {message}\n" }
}

test "a move is skipped when an older one arrives, and applied again after another" with scenarios {
  input = """
    nodes ann bob cy
    offline bob
    offline cy
    move ann tray into crate
    move bob tray out
    move cy crate into tray
    online cy
    wait 10s
    show cy
    settle
    history cy
    show ann
    """
  with_tool(() => {
    expect run_command("run", input: input) == printed("""
      0:00:00 ann confirms 1@ann tray into crate
      0:00:00 bob confirms 1@bob tray out
      0:00:00 cy confirms 1@cy crate into tray
      0:00:00 cy now skips 1@cy crate into tray
      0:00:00 cy now disputes crate
      0:00:10 ann now skips 1@cy crate into tray
      0:00:10 ann now disputes crate
      0:00:10 cy has 2 moves, 1 skipped
        crate (disputed)
          tray
      0:00:10 ann now applies 1@cy crate into tray
      0:00:10 ann no longer disputes crate
      0:00:10 ann now disputes tray
      0:00:10 bob now disputes tray
      0:00:10 cy now applies 1@cy crate into tray
      0:00:10 cy no longer disputes crate
      0:00:10 cy now disputes tray
      0:00:10 settled: all nodes agree on 3 moves, 0 skipped
      0:00:10 cy has 3 moves, 0 skipped
        1@ann tray into crate
        1@bob tray out
        1@cy crate into tray
      0:00:10 ann has 3 moves, 0 skipped
        tray (disputed)
          crate
      """)
  })
}

test "in a tie, the device that's named first has the older move" with scenarios {
  input = "nodes zoe ann\nmove ann vase into tray\nmove zoe vase into crate\nsettle\nhistory ann"
  with_tool(() => {
    expect run_command("run", input: input) == printed("""
      0:00:00 ann confirms 1@ann vase into tray
      0:00:00 zoe confirms 1@zoe vase into crate
      0:00:00 zoe now disputes vase
      0:00:00 ann now disputes vase
      0:00:00 settled: all nodes agree on 2 moves, 0 skipped
      0:00:00 ann has 2 moves, 0 skipped
        1@zoe vase into crate
        1@ann vase into tray
      """)
  })
}

test "a move that was confirmed just before a crash reaches the other node" with scenarios {
  input = """
    nodes ann bob
    crash ann after 2
    move ann vase into tray
    move ann lamp into tray
    show ann
    settle
    show bob
    """
  with_tool(() => {
    expect run_command("run", input: input) == printed("""
      0:00:00 ann confirms 1@ann vase into tray
      0:00:00 ann crashes
      0:00:00 ann is down, and can't record lamp into tray
      0:00:00 ann is down
      0:00:00 ann restarts with 1 move, 0 skipped, 0 disputes
      0:00:00 settled: all nodes agree on 1 move, 0 skipped
      0:00:00 bob has 1 move, 0 skipped
        tray
          vase
      """)
  })
}

test "a device that crashes misses a move, and catches up after its restart" with scenarios {
  input = """
    nodes ann bob
    crash bob
    move ann vase into tray
    wait 1s
    restart bob
    wait 9s
    history bob
    """
  with_tool(() => {
    expect run_command("run", input: input) == printed("""
      0:00:00 bob crashes
      0:00:00 ann confirms 1@ann vase into tray
      0:00:01 bob restarts with 0 moves, 0 skipped, 0 disputes
      0:00:10 bob has 1 move, 0 skipped
        1@ann vase into tray
      """)
  })
}

test "a moment of signal is enough to catch up, while other devices are down" with scenarios {
  input = """
    nodes ann bob cy dee
    crash bob
    crash dee
    offline ann
    move ann vase into tray
    move cy urn into crate
    wait 1h
    online ann
    wait 15s
    show ann
    show cy
    """
  with_tool(() => {
    expect run_command("run", input: input) == printed("""
      0:00:00 bob crashes
      0:00:00 dee crashes
      0:00:00 ann confirms 1@ann vase into tray
      0:00:00 cy confirms 1@cy urn into crate
      1:00:15 ann has 2 moves, 0 skipped
        crate
          urn
        tray
          vase
      1:00:15 cy has 2 moves, 0 skipped
        crate
          urn
        tray
          vase
      """)
  })
}

test "a device that restarts every 10 seconds catches up" with scenarios {
  input = """
    nodes ann bob cy
    crash bob
    offline ann
    move cy vase into tray
    wait 1m
    online ann
    restart ann
    wait 10s
    show ann
    restart ann
    wait 10s
    show ann
    """
  with_tool(() => {
    expect run_command("run", input: input) == printed("""
      0:00:00 bob crashes
      0:00:00 cy confirms 1@cy vase into tray
      0:01:00 ann crashes
      0:01:00 ann restarts with 0 moves, 0 skipped, 0 disputes
      0:01:10 ann has 1 move, 0 skipped
        tray
          vase
      0:01:10 ann crashes
      0:01:10 ann restarts with 1 move, 0 skipped, 0 disputes
      0:01:20 ann has 1 move, 0 skipped
        tray
          vase
      """)
  })
}

test "two of eight devices swap their moves in 10 seconds" with scenarios {
  input = """
    nodes a b c d e f g h
    offline a
    offline b
    offline c
    offline d
    offline f
    offline g
    offline h
    move a vase into tray
    move e tray into crate
    move h urn into crate
    wait 3613s
    online a
    wait 10s
    offline a
    history a
    history e
    history h
    """
  with_tool(() => {
    expect run_command("run", input: input) == printed("""
      0:00:00 a confirms 1@a vase into tray
      0:00:00 e confirms 1@e tray into crate
      0:00:00 h confirms 1@h urn into crate
      1:00:23 a has 2 moves, 0 skipped
        1@a vase into tray
        1@e tray into crate
      1:00:23 e has 2 moves, 0 skipped
        1@a vase into tray
        1@e tray into crate
      1:00:23 h has 1 move, 0 skipped
        1@h urn into crate
      """)
  })
}

test "a device passes on a move that it got in an earlier moment of signal" with scenarios {
  input = """
    nodes ann bob cy dee eve
    offline ann
    offline bob
    offline cy
    offline dee
    offline eve
    move ann vase into tray
    online ann
    online cy
    wait 10s
    offline ann
    offline cy
    wait 1h
    online cy
    online eve
    wait 10s
    show eve
    show bob
    """
  with_tool(() => {
    expect run_command("run", input: input) == printed("""
      0:00:00 ann confirms 1@ann vase into tray
      1:00:20 eve has 1 move, 0 skipped
        tray
          vase
      1:00:20 bob has 0 moves, 0 skipped
      """)
  })
}

test "a move is passed on while an earlier one by its device is out of reach" with scenarios {
  input = """
    nodes ann bob cy
    offline cy
    offline ann
    move ann vase into tray
    online ann
    move ann cup into tray
    wait 1s
    offline ann
    wait 1h
    online cy
    wait 10s
    history cy
    """
  with_tool(() => {
    expect run_command("run", input: input) == printed("""
      0:00:00 ann confirms 1@ann vase into tray
      0:00:00 ann confirms 2@ann cup into tray
      1:00:11 cy has 1 move, 0 skipped
        2@ann cup into tray
      """)
  })
}

fn twenty_nodes() -> Text { "nodes {List.filled_by(20, id => "d{id}").join(" ")}" }

fn lines_for(count: Size, line: fn(Int) -> Text) -> Text {
  List.filled_by(count, number => line(number)).join("\n")
}

test "a move that twenty devices miss through a quiet wait arrives in the end" with scenarios {
  // test/large.sh has this with a wait of 40 hours.
  input = """
    {twenty_nodes()}
    offline d0
    move d0 vase into tray
    online d0
    {lines_for(100, n => "move d0 object{n} into crate")}
    wait 1s
    offline d0
    wait 10m
    where d19 vase
    where d19 object99
    settle
    where d19 vase
    """
  with_tool(() => {
    expect run_command("run", input: input) == printed("""
      0:00:00 d0 confirms 1@d0 vase into tray
      {lines_for(100, n => "0:00:00 d0 confirms {n + 2}@d0 object{n} into crate")}
      0:10:01 d19 doesn't know vase
      0:10:01 d19 finds object99
        crate
          object99
      0:10:01 settled: all nodes agree on 101 moves, 0 skipped
      0:10:01 d19 finds vase
        tray
          vase
      """)
  })
}

test "a backlog reaches twenty devices through an hour's delay" with scenarios {
  input = """
    {twenty_nodes()}
    network delay 1h
    offline d0
    {lines_for(20, n => "move d0 object{n} into crate")}
    online d0
    wait 3h
    where d19 object19
    network delay 0s
    wait 2h
    settle
    """
  with_tool(() => {
    expect run_command("run", input: input) == printed("""
      {lines_for(20, n => "0:00:00 d0 confirms {n + 1}@d0 object{n} into crate")}
      3:00:00 d19 finds object19
        crate
          object19
      5:00:00 settled: all nodes agree on 20 moves, 0 skipped
      """)
  })
}

test "a skipped move puts its item in dispute, until an ordinary move settles it" with scenarios {
  input = """
    nodes ann
    move ann vase into tray
    move ann tray into vase
    disputes ann
    move ann tray out
    disputes ann
    crash ann
    disputes ann
    """
  with_tool(() => {
    expect run_command("run", input: input) == printed("""
      0:00:00 ann confirms 1@ann vase into tray
      0:00:00 ann confirms 2@ann tray into vase (skipped: tray would be inside itself)
      0:00:00 ann has 1 dispute
        tray, shown at the top level
          2@ann tray into vase (skipped: tray would be inside itself)
      0:00:00 ann confirms 3@ann tray out
      0:00:00 ann has 0 disputes
      0:00:00 ann crashes
      0:00:00 ann is down
      """)
  })
}

test "a move replaces an earlier one on a device that lacks the move between them" with scenarios {
  input = """
    nodes ann bob cy
    move ann vase into tray
    wait 1s
    offline cy
    move ann vase into crate
    wait 1s
    online cy
    move bob vase into shelf
    wait 1s
    history cy vase
    disputes cy
    """
  with_tool(() => {
    expect run_command("run", input: input) == printed("""
      0:00:00 ann confirms 1@ann vase into tray
      0:00:01 ann confirms 2@ann vase into crate
      0:00:02 bob confirms 3@bob vase into shelf
      0:00:03 cy has 2 moves of vase, 0 skipped
        1@ann vase into tray
        3@bob vase into shelf
      0:00:03 cy has 0 disputes
      """)
  })
}

test "where with no item is refused, and nothing is recorded" with scenarios {
  with_tool(() => {
    expect run_command("run", input: "nodes ann\nmove ann vase into tray\nwhere ann\n")
      == refused("line 3: expected: where NODE ITEM")
  })
}

test "an object that was moved offline is disputed, through a restart, until it's found"
    with scenarios {
  input = """
    nodes ann bob
    move ann tray into room
    wait 1s
    offline ann
    move bob vase into crate
    move bob cup into shelf
    move bob vase into shelf
    wait 1h
    move ann vase into tray
    online ann
    wait 10s
    restart ann
    disputes ann
    show ann
    move ann vase into tray
    disputes ann
    wait 1s
    where bob vase
    history bob vase
    """
  with_tool(() => {
    expect run_command("run", input: input) == printed("""
      0:00:00 ann confirms 1@ann tray into room
      0:00:01 bob confirms 2@bob vase into crate
      0:00:01 bob confirms 3@bob cup into shelf
      0:00:01 bob confirms 4@bob vase into shelf
      1:00:01 ann confirms 2@ann vase into tray
      1:00:10 ann now disputes vase
      1:00:10 bob now disputes vase
      1:00:11 ann crashes
      1:00:11 ann restarts with 5 moves, 0 skipped, 1 dispute
      1:00:11 ann has 1 dispute
        vase, shown in shelf
          2@ann vase into tray
          4@bob vase into shelf
      1:00:11 ann has 5 moves, 0 skipped
        crate
        room
          tray
        shelf
          cup
          vase (disputed)
      1:00:11 ann confirms 5@ann vase into tray
      1:00:11 ann has 0 disputes
      1:00:11 bob no longer disputes vase
      1:00:12 bob finds vase
        room
          tray
            vase
      1:00:12 bob has 4 moves of vase, 0 skipped
        2@ann vase into tray
        2@bob vase into crate
        4@bob vase into shelf
        5@ann vase into tray
      """)
  })
}

test "two people who name the same place cause no dispute, even when they settle one"
    with scenarios {
  input = """
    nodes ann bob
    move ann vase into tray
    move bob vase into tray
    move ann urn into crate
    move bob urn out
    move ann cup into tray
    move bob cup into crate
    wait 1s
    disputes ann
    move ann urn out
    move bob urn out
    move ann cup into shelf
    move bob cup into tray
    wait 1s
    disputes bob
    """
  with_tool(() => {
    expect run_command("run", input: input) == printed("""
      0:00:00 ann confirms 1@ann vase into tray
      0:00:00 bob confirms 1@bob vase into tray
      0:00:00 ann confirms 2@ann urn into crate
      0:00:00 bob confirms 2@bob urn out
      0:00:00 ann confirms 3@ann cup into tray
      0:00:00 bob confirms 3@bob cup into crate
      0:00:00 bob now disputes urn
      0:00:00 ann now disputes urn
      0:00:00 bob now disputes cup
      0:00:00 ann now disputes cup
      0:00:01 ann has 2 disputes
        cup, shown in crate
          3@ann cup into tray
          3@bob cup into crate
        urn, shown at the top level
          2@ann urn into crate
          2@bob urn out
      0:00:01 ann confirms 4@ann urn out
      0:00:01 bob confirms 4@bob urn out
      0:00:01 ann confirms 5@ann cup into shelf
      0:00:01 bob confirms 5@bob cup into tray
      0:00:01 bob now disputes cup
      0:00:01 ann now disputes cup
      0:00:02 bob has 1 dispute
        cup, shown in tray
          5@ann cup into shelf
          5@bob cup into tray
      """)
  })
}

test "a device that has a peer's later move doesn't replace the earlier one that it lacks"
    with scenarios {
  input = """
    nodes ann bob
    offline bob
    move bob vase into tray
    online bob
    move bob urn into tray
    wait 1s
    move ann vase into crate
    move ann urn into crate
    wait 10s
    disputes ann
    disputes bob
    """
  with_tool(() => {
    expect run_command("run", input: input) == printed("""
      0:00:00 bob confirms 1@bob vase into tray
      0:00:00 bob confirms 2@bob urn into tray
      0:00:01 ann confirms 3@ann vase into crate
      0:00:01 ann confirms 4@ann urn into crate
      0:00:01 bob now disputes vase
      0:00:10 ann now disputes vase
      0:00:11 ann has 1 dispute
        vase, shown in crate
          1@bob vase into tray
          3@ann vase into crate
      0:00:11 bob has 1 dispute
        vase, shown in crate
          1@bob vase into tray
          3@ann vase into crate
      """)
  })
}

test "a replay of one item's move begins and ends the dispute of another" with scenarios {
  input = """
    nodes ann bob cy
    move bob crate into room
    wait 1s
    offline cy
    move ann tray into crate
    move ann cup into tray
    move bob urn into room
    move bob crate into tray
    move cy tray out
    wait 1s
    disputes bob
    where bob cup
    online cy
    wait 10s
    disputes bob
    """
  with_tool(() => {
    expect run_command("run", input: input) == printed("""
      0:00:00 bob confirms 1@bob crate into room
      0:00:01 ann confirms 2@ann tray into crate
      0:00:01 ann confirms 3@ann cup into tray
      0:00:01 bob confirms 2@bob urn into room
      0:00:01 bob confirms 3@bob crate into tray
      0:00:01 cy confirms 2@cy tray out
      0:00:01 bob now skips 3@bob crate into tray
      0:00:01 bob now disputes crate
      0:00:01 ann now skips 3@bob crate into tray
      0:00:01 ann now disputes crate
      0:00:02 bob has 1 dispute
        crate, shown in room
          1@bob crate into room
          3@bob crate into tray (skipped: crate would be inside itself)
      0:00:02 bob finds cup
        room
          crate (disputed)
            tray
              cup
      0:00:10 ann now applies 3@bob crate into tray
      0:00:10 ann no longer disputes crate
      0:00:10 ann now disputes tray
      0:00:10 bob now applies 3@bob crate into tray
      0:00:10 bob no longer disputes crate
      0:00:10 bob now disputes tray
      0:00:10 cy now disputes tray
      0:00:12 bob has 1 dispute
        tray, shown at the top level
          2@ann tray into crate
          2@cy tray out
      """)
  })
}

test "a warning that a crash cuts off isn't repeated, and the dispute is still listed"
    with scenarios {
  input = """
    nodes ann bob
    move ann vase into tray
    move bob vase into crate
    crash bob after 1
    wait 1s
    disputes bob
    where bob vase
    history bob vase
    restart bob
    move bob vase into vase
    disputes bob
    where bob tray
    where bob urn
    history bob tray
    """
  with_tool(() => {
    expect run_command("run", input: input) == printed("""
      0:00:00 ann confirms 1@ann vase into tray
      0:00:00 bob confirms 1@bob vase into crate
      0:00:00 bob crashes
      0:00:00 ann now disputes vase
      0:00:01 bob is down
      0:00:01 bob is down
      0:00:01 bob is down
      0:00:01 bob restarts with 2 moves, 0 skipped, 1 dispute
      0:00:01 bob confirms 2@bob vase into vase (skipped: vase would be inside itself)
      0:00:01 bob has 1 dispute
        vase, shown in crate
          1@ann vase into tray
          1@bob vase into crate
          2@bob vase into vase (skipped: vase would be inside itself)
      0:00:01 bob finds tray
        tray
      0:00:01 bob doesn't know urn
      0:00:01 bob has 0 moves of tray, 0 skipped
      """)
  })
}

test "a restart counts the dispute whose warning a crash cut off" with scenarios {
  input = """
    nodes ann bob
    restart ann
    move ann vase into tray
    move bob vase into shelf
    crash bob after 1
    wait 1s
    restart bob
    disputes bob
    """
  with_tool(() => {
    expect run_command("run", input: input) == printed("""
      0:00:00 ann crashes
      0:00:00 ann restarts with 0 moves, 0 skipped, 0 disputes
      0:00:00 ann confirms 1@ann vase into tray
      0:00:00 bob confirms 1@bob vase into shelf
      0:00:00 bob crashes
      0:00:00 ann now disputes vase
      0:00:01 bob restarts with 2 moves, 0 skipped, 1 dispute
      0:00:01 bob has 1 dispute
        vase, shown in shelf
          1@ann vase into tray
          1@bob vase into shelf
      """)
  })
}

test "a skipped move settles nothing, so crossed moves need the container taken out first"
    with scenarios {
  input = """
    nodes ann bob
    move ann tray into crate
    move bob crate into tray
    crash bob after 1
    wait 1s
    settle
    move bob crate into tray
    disputes bob
    move bob tray out
    move bob crate into tray
    settle
    show ann
    restart ann
    """
  with_tool(() => {
    expect run_command("run", input: input) == printed("""
      0:00:00 ann confirms 1@ann tray into crate
      0:00:00 bob confirms 1@bob crate into tray
      0:00:00 bob crashes
      0:00:00 ann now skips 1@bob crate into tray
      0:00:00 ann now disputes crate
      0:00:01 bob restarts with 2 moves, 1 skipped, 1 dispute
      0:00:01 settled: all nodes agree on 2 moves, 1 skipped
      0:00:01 bob confirms 2@bob crate into tray (skipped: crate would be inside itself)
      0:00:01 bob has 1 dispute
        crate, shown at the top level
          1@bob crate into tray (skipped: crate would be inside itself)
          2@bob crate into tray (skipped: crate would be inside itself)
      0:00:01 bob confirms 3@bob tray out
      0:00:01 bob confirms 4@bob crate into tray
      0:00:01 ann now skips 2@bob crate into tray
      0:00:01 ann no longer disputes crate
      0:00:01 settled: all nodes agree on 5 moves, 2 skipped
      0:00:01 ann has 5 moves, 2 skipped
        tray
          crate
      0:00:01 ann crashes
      0:00:01 ann restarts with 5 moves, 2 skipped, 0 disputes
      """)
  })
}

test "after a handover by cable, the next move causes no dispute" with scenarios {
  input = """
    nodes ann bob
    offline ann
    offline bob
    move ann cup into trolley
    move ann vase into trolley
    wait 2h
    copy ann to bob
    where bob vase
    move bob vase into shelf
    wait 1m
    where ann vase
    settle
    show ann
    disputes ann
    """
  with_tool(() => {
    expect run_command("run", input: input) == printed("""
      0:00:00 ann confirms 1@ann cup into trolley
      0:00:00 ann confirms 2@ann vase into trolley
      2:00:00 bob copies ann: 2 moves, 0 skipped, 0 disputes
      2:00:00 bob finds vase
        trolley
          vase
      2:00:00 bob confirms 3@bob vase into shelf
      2:01:00 ann finds vase
        trolley
          vase
      2:01:00 settled: all nodes agree on 3 moves, 0 skipped
      2:01:00 ann has 3 moves, 0 skipped
        shelf
          vase
        trolley
          cup
      2:01:00 ann has 0 disputes
      """)
  })
}

test "a copy has every device's moves, with their skips and disputes" with scenarios {
  input = """
    nodes ann bob cy
    offline cy
    move ann tray into crate
    move bob crate into tray
    move bob vase into tray
    move ann cup into tray
    wait 1s
    copy ann to cy
    history cy
    show cy
    disputes cy
    """
  with_tool(() => {
    expect run_command("run", input: input) == printed("""
      0:00:00 ann confirms 1@ann tray into crate
      0:00:00 bob confirms 1@bob crate into tray
      0:00:00 bob confirms 2@bob vase into tray
      0:00:00 ann confirms 2@ann cup into tray
      0:00:00 bob now skips 1@bob crate into tray
      0:00:00 bob now disputes crate
      0:00:00 ann now skips 1@bob crate into tray
      0:00:00 ann now disputes crate
      0:00:01 cy copies ann: 4 moves, 1 skipped, 1 dispute
      0:00:01 cy has 4 moves, 1 skipped
        1@ann tray into crate
        1@bob crate into tray (skipped: crate would be inside itself)
        2@ann cup into tray
        2@bob vase into tray
      0:00:01 cy has 4 moves, 1 skipped
        crate (disputed)
          tray
            cup
            vase
      0:00:01 cy has 1 dispute
        crate, shown at the top level
          1@bob crate into tray (skipped: crate would be inside itself)
      """)
  })
}

test "copied moves outlast a restart, and are passed on" with scenarios {
  input = """
    nodes ann bob cy
    offline ann
    move ann vase into tray
    move ann tray into room
    online ann
    network loss 100% delay 1h
    copy ann to bob
    crash ann
    restart bob
    network loss 0%
    wait 10s
    show cy
    """
  with_tool(() => {
    expect run_command("run", input: input) == printed("""
      0:00:00 ann confirms 1@ann vase into tray
      0:00:00 ann confirms 2@ann tray into room
      0:00:00 bob copies ann: 2 moves, 0 skipped, 0 disputes
      0:00:00 ann crashes
      0:00:00 bob crashes
      0:00:00 bob restarts with 2 moves, 0 skipped, 0 disputes
      0:00:10 cy has 2 moves, 0 skipped
        room
          tray
            vase
      """)
  })
}

test "a copy with a device that's down says which, and changes nothing" with scenarios {
  input = """
    nodes ann bob cy
    copy bob to cy
    offline ann
    move ann vase into tray
    crash bob
    copy ann to bob
    copy bob to ann
    crash ann
    copy ann to bob
    copy bob to ann
    restart bob
    copy ann to bob
    show bob
    """
  with_tool(() => {
    expect run_command("run", input: input) == printed("""
      0:00:00 cy copies bob: 0 moves, 0 skipped, 0 disputes
      0:00:00 ann confirms 1@ann vase into tray
      0:00:00 bob crashes
      0:00:00 bob is down
      0:00:00 bob is down
      0:00:00 ann crashes
      0:00:00 ann is down
      0:00:00 bob is down
      0:00:00 bob restarts with 0 moves, 0 skipped, 0 disputes
      0:00:00 ann is down
      0:00:00 bob has 0 moves, 0 skipped
      """)
  })
}

test "a copy isn't an action, and doesn't cancel a crash that's still to come" with scenarios {
  input = """
    nodes ann bob
    offline ann
    move ann vase into tray
    move ann cup into tray
    crash ann after 0
    crash bob after 1
    copy ann to bob
    move bob cup out
    move ann urn into tray
    restart bob
    history bob
    """
  with_tool(() => {
    expect run_command("run", input: input) == printed("""
      0:00:00 ann confirms 1@ann vase into tray
      0:00:00 ann confirms 2@ann cup into tray
      0:00:00 bob copies ann: 2 moves, 0 skipped, 0 disputes
      0:00:00 bob crashes
      0:00:00 ann crashes
      0:00:00 bob restarts with 3 moves, 0 skipped, 0 disputes
      0:00:00 bob has 3 moves, 0 skipped
        1@ann vase into tray
        2@ann cup into tray
        3@bob cup out
      """)
  })
}

test "a second copy, a copy back and a late message add nothing" with scenarios {
  input = """
    nodes ann bob
    move ann vase into tray
    move ann tray into vase
    copy ann to bob
    copy ann to bob
    copy bob to ann
    wait 20s
    restart bob
    history bob
    """
  with_tool(() => {
    expect run_command("run", input: input) == printed("""
      0:00:00 ann confirms 1@ann vase into tray
      0:00:00 ann confirms 2@ann tray into vase (skipped: tray would be inside itself)
      0:00:00 bob copies ann: 2 moves, 1 skipped, 1 dispute
      0:00:00 bob copies ann: 2 moves, 1 skipped, 1 dispute
      0:00:00 ann copies bob: 2 moves, 1 skipped, 1 dispute
      0:00:20 bob crashes
      0:00:20 bob restarts with 2 moves, 1 skipped, 1 dispute
      0:00:20 bob has 2 moves, 1 skipped
        1@ann vase into tray
        2@ann tray into vase (skipped: tray would be inside itself)
      """)
  })
}

test "a copy to itself, or with a word missing, is refused, and nothing is recorded"
    with scenarios {
  start = "nodes ann bob\nmove ann vase into tray\n"
  with_tool(() => {
    expect run_command("run", input: "{start}copy ann to ann\n")
      == refused("line 3: ann can't be copied to itself")
    expect run_command("run", input: "{start}copy ann to bob\ncopy ann bob\n")
      == refused("line 4: expected: copy NODE to NODE")
  })
}

test "a copy erases no move that its source lacks, and no stamp is used again" with scenarios {
  input = """
    nodes ann bob cy
    offline ann
    move cy urn into room
    wait 1s
    offline bob
    move bob vase into crate
    move ann vase into tray
    copy ann to bob
    restart bob
    move bob cup out
    history bob
    history ann
    copy bob to ann
    """
  with_tool(() => {
    expect run_command("run", input: input) == printed("""
      0:00:00 cy confirms 1@cy urn into room
      0:00:01 bob confirms 2@bob vase into crate
      0:00:01 ann confirms 1@ann vase into tray
      0:00:01 bob copies ann: 3 moves, 0 skipped, 1 dispute
      0:00:01 bob crashes
      0:00:01 bob restarts with 3 moves, 0 skipped, 1 dispute
      0:00:01 bob confirms 3@bob cup out
      0:00:01 bob has 4 moves, 0 skipped
        1@ann vase into tray
        1@cy urn into room
        2@bob vase into crate
        3@bob cup out
      0:00:01 ann has 1 move, 0 skipped
        1@ann vase into tray
      0:00:01 ann copies bob: 4 moves, 0 skipped, 1 dispute
      """)
  })
}

test "a trace shows repeated and lost messages" with scenarios {
  input =
    "nodes ann bob\nnetwork repeat 100%\nmove ann box into box\nwait 1s\nnetwork loss 100%\nwait 9s"
  with_tool(() => {
    expect run_command("run --trace", input: input) == printed("""
      0:00:00 ann confirms 1@ann box into box (skipped: box would be inside itself)
      0:00:00 delivered: 1 move from ann to bob
      0:00:00 bob now skips 1@ann box into box
      0:00:00 bob now disputes box
      0:00:00 delivered: 1 move from ann to bob
      0:00:10 lost: a summary from ann to bob
      0:00:10 lost: a summary from bob to ann
      """)
  })
}

test "a script is read from a file, and nothing runs if it has a mistake" with scenarios {
  with_tool(() => {
    expect run_command("run quiet") == printed("0:00:00 ann has 0 moves, 0 skipped")
    expect run_command("run x") == refused("\"x\": no such file or folder")
    expect run_command("run", input: "nodes ann\nshow ann\nshow bob")
      == refused("line 3: there's no node named bob")

    write_file("binary", [u8(0xff)])
    expect run_command("run binary") == refused("the script isn't UTF-8")
    expect run_command("--help").stdout.contains("usage")
  })
}

test "a script whose lines end with CR alone is refused, and doesn't pass unplayed" with scenarios {
  with_tool(() => {
    expect run_command("run", input: "nodes ann bob  # two\rmove ann vase into tray\rsettle\r")
      == refused("line 1: a line has to end with LF or CR LF")
  })
}

test "tray #4 is refused, and nothing is recorded" with scenarios {
  input = "nodes ann\nmove ann urn into shelf\nmove ann vase into tray #4\nshow ann\n"
  with_tool(() => {
    expect run_command("run", input: input) == refused(
      "line 3: a word can't begin with #: write a name as in tray#4, or a comment as in # a note"
    )
  })
}

test "a name with a no-break space is refused, and nothing is recorded" with scenarios {
  twins = "nodes ann\nmove ann cup into shelf\nmove ann cup\u{a0} into tray\nshow ann\n"
  with_tool(() => {
    expect run_command("run", input: twins)
      == refused("line 3: U+00A0 looks like a space or like nothing: remove it, or type a space")
    expect run_command("run", input: "nodes ann\nmove ann vase into tray\u{202f}\nshow ann\n")
      == refused("line 2: U+202F looks like a space or like nothing: remove it, or type a space")
  })
}

test "a comment may have a # or a no-break space in it, and a name an accent" with scenarios {
  input = """
    #4 is the blue tray
    nodes ann # just one
    move ann vase into tray#4 # was in #5
    move ann urn into tray # 4
    move ann café into tray #
      #note\u{a0}to self
    show ann # no\u{a0}harm here
    """
  with_tool(() => {
    expect run_command("run", input: input) == printed("""
      0:00:00 ann confirms 1@ann vase into tray#4
      0:00:00 ann confirms 2@ann urn into tray
      0:00:00 ann confirms 3@ann café into tray
      0:00:00 ann has 3 moves, 0 skipped
        tray
          café
          urn
        tray#4
          vase
      """)
  })
}

test "an accent makes one name, however it's written" with scenarios {
  input = """
    nodes ann zoe\u{308}
    move ann caf\u{e9} into tray
    move zo\u{eb} cafe\u{301} into shelf # soft\u{ad}hyphen
    move ann caff into shelf
    move ann Caf\u{e9} into shelf
    settle
    show ann
    disputes zoe\u{308}
    where ann cafe\u{301}
    history ann cafe\u{301}
    """
  with_tool(() => {
    expect run_command("run", input: input) == printed("""
      0:00:00 ann confirms 1@ann caf\u{e9} into tray
      0:00:00 zo\u{eb} confirms 1@zo\u{eb} caf\u{e9} into shelf
      0:00:00 ann confirms 2@ann caff into shelf
      0:00:00 ann confirms 3@ann Caf\u{e9} into shelf
      0:00:00 zo\u{eb} now disputes caf\u{e9}
      0:00:00 ann now disputes caf\u{e9}
      0:00:00 settled: all nodes agree on 4 moves, 0 skipped
      0:00:00 ann has 4 moves, 0 skipped
        shelf
          Caf\u{e9}
          caff
          caf\u{e9} (disputed)
        tray
      0:00:00 zo\u{eb} has 1 dispute
        caf\u{e9}, shown in shelf
          1@ann caf\u{e9} into tray
          1@zo\u{eb} caf\u{e9} into shelf
      0:00:00 ann finds caf\u{e9}
        shelf
          caf\u{e9} (disputed)
      0:00:00 ann has 2 moves of caf\u{e9}, 0 skipped
        1@ann caf\u{e9} into tray
        1@zo\u{eb} caf\u{e9} into shelf
      """)
  })
}

test "two devices can't share a name by writing its accent differently" with scenarios {
  with_tool(() => {
    expect run_command("run", input: "nodes zo\u{eb} zoe\u{308}\nmove zo\u{eb} vase into tray\n")
      == refused("line 1: two nodes are named zo\u{eb}")
  })
}

test "a name with a soft hyphen is refused, and nothing is recorded" with scenarios {
  twins = "nodes ann\nmove ann vase into tray\nmove ann va\u{ad}se into shelf\n"
  with_tool(() => {
    expect run_command("run", input: twins)
      == refused("line 3: U+00AD looks like a space or like nothing: remove it, or type a space")
  })
}

test "a generated script settles, and the same seed repeats a run" with scenarios {
  with_tool(() => {
    input = run_command("generate --seed {each(1..4)} --nodes 4 --moves 60").stdout
    played = run_command("run --seed 5", input: input)
    expect played.exit_code == 0 and played.stdout.contains("settled: all nodes agree")
    expect run_command("run --seed 5", input: input) == played
    expect run_command("run --seed 6", input: input) != played
    expect run_command("generate --nodes 0").exit_code == 2
  })
}

test "whatever came before, a restart gives the counts that show and disputes then give" (seed: u8)
    with scenarios {
  with_tool(() => {
    generated = run_command("generate --seed {seed} --items 4 --moves {seed % 20}").stdout
    start = "{generated.cut_text("settle\n").0}crash device1\n"
    asked = run_command("run", input: "{start}restart device1\nshow device1\ndisputes device1\n")
    [totals, disputed] = words_after(" device1 has ", asked) else panic("both have a heading")

    settled = run_command("run", input: "{start}settle\n")
    for played in [asked, settled] {
      expect words_after(" device1 restarts with ", played).last() == "{totals}, {disputed}"
    }
  })
}

// Returns the rest of each printed line that has this phrase.
fn words_after(phrase: Str, played: CommandResult) -> List<Text> {
  played.stdout.lines().filter_map(line => "{try line.cut_text(phrase).1}")
}

test "a reader that goes away ends the tool with 141" with scenarios {
  with_tool(() => {
    process = start_command("run quiet")
    process.close_output()
    expect process.wait_for_exit(1m) == 141
  })
}
