// Which move wins, and which is skipped.
import server/scenarios { run_command }
import ../main { printed, with_tool }

test "a move is skipped when an older one arrives, and applied again after another" with scenarios {
  input = """
    nodes ann bob cy
    offline bob
    offline cy
    move ann tray into crate
    move bob tray out
    move cy crate into tray
    online cy
    wait 10s
    show cy
    settle
    history cy
    show ann
    """
  with_tool(() => {
    expect run_command("run", input: input) == printed("""
      0:00:00 ann confirms 1@ann tray into crate
      0:00:00 bob confirms 1@bob tray out
      0:00:00 cy confirms 1@cy crate into tray
      0:00:00 cy now skips 1@cy crate into tray
      0:00:00 cy now disputes crate
      0:00:10 ann now skips 1@cy crate into tray
      0:00:10 ann now disputes crate
      0:00:10 cy has 2 moves, 1 skipped
        crate (disputed)
          tray
      0:00:10 ann now applies 1@cy crate into tray
      0:00:10 ann no longer disputes crate
      0:00:10 ann now disputes tray
      0:00:10 bob now disputes tray
      0:00:10 cy now applies 1@cy crate into tray
      0:00:10 cy no longer disputes crate
      0:00:10 cy now disputes tray
      0:00:10 settled: all nodes agree on 3 moves, 0 skipped
      0:00:10 cy has 3 moves, 0 skipped
        1@ann tray into crate
        1@bob tray out
        1@cy crate into tray
      0:00:10 ann has 3 moves, 0 skipped
        tray (disputed)
          crate
      """)
  })
}

test "in a tie, the device that's named first has the older move" with scenarios {
  input = "nodes zoe ann\nmove ann vase into tray\nmove zoe vase into crate\nsettle\nhistory ann"
  with_tool(() => {
    expect run_command("run", input: input) == printed("""
      0:00:00 ann confirms 1@ann vase into tray
      0:00:00 zoe confirms 1@zoe vase into crate
      0:00:00 zoe now disputes vase
      0:00:00 ann now disputes vase
      0:00:00 settled: all nodes agree on 2 moves, 0 skipped
      0:00:00 ann has 2 moves, 0 skipped
        1@zoe vase into crate
        1@ann vase into tray
      """)
  })
}
