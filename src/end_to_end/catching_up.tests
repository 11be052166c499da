// How devices get the moves that they missed, and what a trace shows of that.
import server/scenarios { run_command }
import ../main { lines_for, printed, with_tool }

test "a moment of signal is enough to catch up, while other devices are down" with scenarios {
  input = """
    nodes ann bob cy dee
    crash bob
    crash dee
    offline ann
    move ann vase into tray
    move cy urn into crate
    wait 1h
    online ann
    wait 15s
    show ann
    show cy
    """
  with_tool(() => {
    expect run_command("run", input: input) == printed("""
      0:00:00 bob crashes
      0:00:00 dee crashes
      0:00:00 ann confirms 1@ann vase into tray
      0:00:00 cy confirms 1@cy urn into crate
      1:00:15 ann has 2 moves, 0 skipped
        crate
          urn
        tray
          vase
      1:00:15 cy has 2 moves, 0 skipped
        crate
          urn
        tray
          vase
      """)
  })
}

test "a device that restarts every 10 seconds catches up" with scenarios {
  input = """
    nodes ann bob cy
    crash bob
    offline ann
    move cy vase into tray
    wait 1m
    online ann
    restart ann
    wait 10s
    show ann
    restart ann
    wait 10s
    show ann
    """
  with_tool(() => {
    expect run_command("run", input: input) == printed("""
      0:00:00 bob crashes
      0:00:00 cy confirms 1@cy vase into tray
      0:01:00 ann crashes
      0:01:00 ann restarts with 0 moves, 0 skipped, 0 disputes
      0:01:10 ann has 1 move, 0 skipped
        tray
          vase
      0:01:10 ann crashes
      0:01:10 ann restarts with 1 move, 0 skipped, 0 disputes
      0:01:20 ann has 1 move, 0 skipped
        tray
          vase
      """)
  })
}

test "two of eight devices swap their moves in 10 seconds" with scenarios {
  input = """
    nodes a b c d e f g h
    offline a
    offline b
    offline c
    offline d
    offline f
    offline g
    offline h
    move a vase into tray
    move e tray into crate
    move h urn into crate
    wait 3613s
    online a
    wait 10s
    offline a
    history a
    history e
    history h
    """
  with_tool(() => {
    expect run_command("run", input: input) == printed("""
      0:00:00 a confirms 1@a vase into tray
      0:00:00 e confirms 1@e tray into crate
      0:00:00 h confirms 1@h urn into crate
      1:00:23 a has 2 moves, 0 skipped
        1@a vase into tray
        1@e tray into crate
      1:00:23 e has 2 moves, 0 skipped
        1@a vase into tray
        1@e tray into crate
      1:00:23 h has 1 move, 0 skipped
        1@h urn into crate
      """)
  })
}

test "a device passes on a move that it got in an earlier moment of signal" with scenarios {
  input = """
    nodes ann bob cy dee eve
    offline ann
    offline bob
    offline cy
    offline dee
    offline eve
    move ann vase into tray
    online ann
    online cy
    wait 10s
    offline ann
    offline cy
    wait 1h
    online cy
    online eve
    wait 10s
    show eve
    show bob
    """
  with_tool(() => {
    expect run_command("run", input: input) == printed("""
      0:00:00 ann confirms 1@ann vase into tray
      1:00:20 eve has 1 move, 0 skipped
        tray
          vase
      1:00:20 bob has 0 moves, 0 skipped
      """)
  })
}

test "a move is passed on while an earlier one by its device is out of reach" with scenarios {
  input = """
    nodes ann bob cy
    offline cy
    offline ann
    move ann vase into tray
    online ann
    move ann cup into tray
    wait 1s
    offline ann
    wait 1h
    online cy
    wait 10s
    history cy
    """
  with_tool(() => {
    expect run_command("run", input: input) == printed("""
      0:00:00 ann confirms 1@ann vase into tray
      0:00:00 ann confirms 2@ann cup into tray
      1:00:11 cy has 1 move, 0 skipped
        2@ann cup into tray
      """)
  })
}

fn twenty_nodes() -> Text { "nodes {List.filled_by(20, id => "d{id}").join(" ")}" }

test "a move that twenty devices miss through a quiet wait arrives in the end" with scenarios {
  // test/large.sh has this with a wait of 40 hours.
  input = """
    {twenty_nodes()}
    offline d0
    move d0 vase into tray
    online d0
    {lines_for(100, n => "move d0 object{n} into crate")}
    wait 1s
    offline d0
    wait 10m
    where d19 vase
    where d19 object99
    settle
    where d19 vase
    """
  with_tool(() => {
    expect run_command("run", input: input) == printed("""
      0:00:00 d0 confirms 1@d0 vase into tray
      {lines_for(100, n => "0:00:00 d0 confirms {n + 2}@d0 object{n} into crate")}
      0:10:01 d19 doesn't know vase
      0:10:01 d19 finds object99
        crate
          object99
      0:10:01 settled: all nodes agree on 101 moves, 0 skipped
      0:10:01 d19 finds vase
        tray
          vase
      """)
  })
}

test "a backlog reaches twenty devices through an hour's delay" with scenarios {
  input = """
    {twenty_nodes()}
    network delay 1h
    offline d0
    {lines_for(20, n => "move d0 object{n} into crate")}
    online d0
    wait 3h
    where d19 object19
    network delay 0s
    wait 2h
    settle
    """
  with_tool(() => {
    expect run_command("run", input: input) == printed("""
      {lines_for(20, n => "0:00:00 d0 confirms {n + 1}@d0 object{n} into crate")}
      3:00:00 d19 finds object19
        crate
          object19
      5:00:00 settled: all nodes agree on 20 moves, 0 skipped
      """)
  })
}

test "a trace shows repeated and lost messages" with scenarios {
  input =
    "nodes ann bob\nnetwork repeat 100%\nmove ann box into box\nwait 1s\nnetwork loss 100%\nwait 9s"
  with_tool(() => {
    expect run_command("run --trace", input: input) == printed("""
      0:00:00 ann confirms 1@ann box into box (skipped: box would be inside itself)
      0:00:00 delivered: 1 move from ann to bob
      0:00:00 bob now skips 1@ann box into box
      0:00:00 bob now disputes box
      0:00:00 delivered: 1 move from ann to bob
      0:00:10 lost: a summary from ann to bob
      0:00:10 lost: a summary from bob to ann
      """)
  })
}

test "a trace shows one answer with the moves past a gap, and then none" with scenarios {
  input = """
    nodes ann bob cy
    offline cy
    offline ann
    move ann vase into tray
    online ann
    move ann cup into tray
    move ann urn into tray
    wait 1s
    offline ann
    online cy
    wait 19s
    history cy
    """
  with_tool(() => {
    expect run_command("run --trace", input: input) == printed("""
      0:00:00 ann confirms 1@ann vase into tray
      0:00:00 lost: 1 move from ann to bob
      0:00:00 lost: 1 move from ann to cy
      0:00:00 ann confirms 2@ann cup into tray
      0:00:00 ann confirms 3@ann urn into tray
      0:00:00 delivered: 1 move from ann to bob
      0:00:00 lost: 1 move from ann to cy
      0:00:00 delivered: 1 move from ann to bob
      0:00:00 lost: 1 move from ann to cy
      0:00:10 lost: a summary from ann to bob
      0:00:10 lost: a summary from ann to cy
      0:00:10 lost: a summary from bob to ann
      0:00:10 delivered: a summary from bob to cy
      0:00:10 lost: a summary from cy to ann
      0:00:10 delivered: a summary from cy to bob
      0:00:10 delivered: 2 moves from bob to cy
      0:00:20 lost: a summary from ann to bob
      0:00:20 lost: a summary from ann to cy
      0:00:20 lost: a summary from bob to ann
      0:00:20 delivered: a summary from bob to cy
      0:00:20 lost: a summary from cy to ann
      0:00:20 delivered: a summary from cy to bob
      0:00:20 cy has 2 moves, 0 skipped
        2@ann cup into tray
        3@ann urn into tray
      """)
  })
}

test "no timer fires while settle waits for a message, and then each fires once" with scenarios {
  input = """
    nodes ann bob
    network delay 1h
    move ann vase into tray
    settle
    """
  with_tool(() => {
    expect run_command("run --trace --seed 7", input: input) == printed("""
      0:00:00 ann confirms 1@ann vase into tray
      0:50:23 delivered: 1 move from ann to bob
      0:50:23 delivered: a summary from ann to bob
      0:50:23 delivered: a summary from bob to ann
      0:50:23 settled: all nodes agree on 1 move, 0 skipped
      """)
  })
}
